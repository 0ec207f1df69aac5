// The depot's days and hours, which are those of the server's time zone.
import time
import server/backend { ServerZone }
import ./visit { Hours }

pub fn today(zone: ServerZone, now: Moment) -> time.Date { zone.to_local(now).date }

pub fn hours_on(zone: ServerZone, date: time.Date) -> Hours {
  closes = zone.start_of_day(date.plus_days(1) else panic("the calendar has ended"))

  // Clocks change at night, so counting back from midnight gives 3 pm on those days too.
  Hours { last_call: closes - 9h, closes }
}
