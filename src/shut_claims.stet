// What closing a site does, and what a shut day is worth. Nothing calls these functions, which are
// only here to be proved.
import time
import server/backend { Now, ServerZone, Staff }
import ../share/capacity { Capacity }
import ../share/load { Day }
import ../share/shelf { Shelf }
import ./calendar
import ./sites
import ./state { Site, State }
import ./visit { Visit }

// No crate gets room from a day that's closed or has no sales, whether or not it's late.
pub proof fn a_shut_day_adds_no_room(
  site: Site,
  date: time.Date,
  capacity: Capacity,
  earlier: Shelf,
  day: Day,
  shut: time.Date,
) {
  require day > 0 and date.plus_days(day) == shut
  require site.closed.has(shut) or site.details.week.sales[shut.weekday() - 1] == 0
  claim if site.outlook_from(date) returns outlook and capacity.outlook == outlook {
    capacity.sellable_by(day, earlier) <= capacity.sellable_by(day - 1, earlier)
      and capacity.sellable_late_by(day) == capacity.sellable_late_by(day - 1)
  }
}

// Every other day counts for its own weekday's figure.
pub proof fn an_open_day_sells_as_usual(site: Site, date: time.Date, day: Day, open: time.Date) {
  require date.plus_days(day) == open and not site.closed.has(open)
  claim if site.outlook_from(date) returns outlook {
    outlook.sales_on(day) == site.details.week.sales[open.weekday() - 1]
  }
}

pub proof fn earlier_food_alone_breaks_no_cap(visit: Visit, earlier: Shelf) {
  require visit.entries.size == 0
  claim visit.is_within_caps(earlier)
}

// A run that's accepted is within its limits, and changes just its own dates at its own site.
pub fn set_closed(
  staff: Staff,
  edit db: State,
  now: Now,
  zone: ServerZone,
  id: Text,
  first: time.Date,
  last: time.Date,
  is_closed: Bool,
) {
  claim if succeeds {
    calendar.today(zone, now) <= first <= last
      and last.day_number() <= calendar.today(zone, now).day_number() + 365
  }

  claim db.sites.differs_only_at((old db).sites, id)
  claim if succeeds {
    (old db).sites.row(id) is some(was)
      and db.sites.row(id) is some(site)
      and every date: time.Date {
        site.closed.has(date)
          == if first <= date <= last { is_closed } else { was.closed.has(date) }
      }
  }

  sites.set_closed(staff, edit db, now, zone, id, first, last, is_closed)
}
