// How the dispatcher puts a site on today's roster, corrects it and takes it off again.
import calls { Edit, Seen }
import time
import server/backend { Now, ServerZone, Staff }
import ../share/capacity { Capacity, Space }
import ../share/wording
import ./access
import ./calendar
import ./dispatch_notices
import ./earlier_food
import ./entries { Signup }
import ./site_rules
import ./state { State }
import ./visit { Visit }

// `date` is the day that the dispatcher's screen was showing, which may be over by now.
export mutation post(
  _: Staff,
  edit db: State,
  now: Now,
  zone: ServerZone,
  date: time.Date,
  site_id: Text,
  space: Space,
) {
  site = access.site(db, site_id)
  name = site.details.name
  if date != calendar.today(zone, now) {
    fail calls.invalid("A site can only be posted for today.")
  }

  if site.is_retired { fail calls.invalid("{name} has been retired.") }
  if site.is_shut_on(date) { fail calls.invalid("{name} is shut today.") }
  if db.visits.has((date, site_id)) { fail calls.invalid("{name} is already on today's roster.") }
  if site_rules.visit_in_the_way(db, date, site_id, now) is some(other) {
    fail calls.invalid("{name} has a visit dated {other}, whose day overlaps this one.")
  }

  db.visits.insert((date, site_id), Visit {
    capacity: Capacity { space, outlook: site.outlook_from(date) },
    hours: calendar.hours_today(zone, now),
    earlier_food: earlier_food.estimate(db, date, site_id),
  })
}

export mutation set_space(
  _: Staff,
  edit db: State,
  now: Now,
  date: time.Date,
  site_id: Text,
  space: Edit<Space>,
) -> Space {
  var visit = access.open_visit(db, date, site_id, now)
  visit.capacity.space = space.over(visit.capacity.space)
  if not visit.is_within_caps(earlier_food.at(db, date, site_id, visit)) {
    fail calls.invalid(
      "Drivers have pledged {wording.crates(visit.pledged())}. Release someone first."
    )
  }

  db.visits.put((date, site_id), visit)
  visit.capacity.space
}

// Marks the site's earlier food as sold out, or undoes that.
export mutation set_sold_out(
  _: Staff,
  edit db: State,
  now: Now,
  date: time.Date,
  site_id: Text,
  is_sold_out: Bool,
) {
  var visit = access.open_visit(db, date, site_id, now)
  if visit.is_sold_out == is_sold_out { return }
  visit.is_sold_out = is_sold_out
  if not is_sold_out and not visit.is_within_caps(earlier_food.at(db, date, site_id, visit)) {
    fail calls.invalid(
      "The pledges wouldn't sell along with the earlier food. Release someone first."
    )
  }

  db.visits.put((date, site_id), visit)
}

// `crew` is the entries that the dispatcher saw on the visit, in the order of their drivers' ids.
export mutation cancel(
  _: Staff,
  edit db: State,
  now: Now,
  date: time.Date,
  site_id: Text,
  crew: Seen<List<Signup>>,
) {
  visit = access.open_visit(db, date, site_id, now)
  driver_ids = visit.entries.keys().sorted()
  crew.check_unchanged(driver_ids.map(driver_id => Signup {
    driver_id,
    entry: visit.entries[driver_id].entry(),
  }))

  db.visits.remove((date, site_id))
  dispatch_notices.tell_of_cancellation(edit db, driver_ids, date, site_id, visit)
}
