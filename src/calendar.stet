// The depot's days and hours, which are those of the server's time zone.
import time
import zone { LocalTime }
import server/backend { ServerZone }
import ../share/lateness { three_pm }
import ./visit { Hours }

pub fn today(depot: ServerZone, now: Moment) -> time.Date { depot.to_local(now).date }

pub fn hours_on(depot: ServerZone, date: time.Date) -> Hours {
  closes = depot.start_of_day(date.plus_days(1) else panic("the calendar has ended"))

  // Some zones change their clocks late in the evening, so 3 pm isn't always 9 hours before that.
  last_call = match depot.to_moment(LocalTime { date, time: three_pm }) {
    :unique(moment) | :ambiguous(moment, _) | :skipped(moment, _) => moment
  }

  Hours { last_call, closes }
}

// The hours for a visit that's being posted.
pub fn hours_today(depot: ServerZone, now: Moment) -> Hours {
  claim result.could_be_current(today(depot, now), now)

  date = today(depot, now)
  hours = hours_on(depot, date)
  if not hours.could_be_current(date, now) { panic("TZ isn't a zone that's in use on Earth") }
  hours
}

// The dates that a visit may still be open on, whatever the depot's zone was when it was posted.
pub fn possible_todays(now: Moment) -> [time.Date; 3] {
  [time.date(now - 24h), time.date(now), time.date(now + 24h)]
}

pub proof fn no_open_visit_is_missed(date: time.Date, hours: Hours, posted: Moment, now: Moment) {
  require hours.could_be_current(date, posted) and posted <= now < hours.closes
  claim possible_todays(now).has(date)
}
