// What's left at a site from its earlier top-ups, by the sales estimate.
import time
import ../share/capacity { halves_per_crate }
import ../share/load { Day, Load, day_count }
import ../share/shelf { Shelf }
import ./state { State }
import ./visit { Visit }

// The earlier food that this visit's pledges have to share the sales with.
pub fn at(db: State, date: time.Date, site_id: Str, visit: Visit) -> Shelf {
  as_saved(visit) else estimate(db, date, site_id)
}

fn as_saved(visit: Visit) -> Shelf? {
  if visit.is_sold_out { Shelf {} } else { visit.earlier_food }
}

// What the site's earlier visits leave at noon on this date.
pub fn estimate(db: State, date: time.Date, site_id: Str) -> Shelf {
  history = deciding_visits(db, date, site_id)
  oldest = history.last() else return Shelf {}
  var shelf = as_saved(oldest.visit) else Shelf {}
  closed = db.sites.get(site_id)?.closed else Set<time.Date>()
  for past in reverse history { run_until_next_visit(edit shelf, past, closed) }
  shelf
}

data PastVisit { date: time.Date, visit: Visit, days_to_next: Day }

// The visits that the estimate depends on, latest first. Food that has expired by now still took
// sales from newer food, so they go back to one that saved its own earlier food, or to a gap that
// no food outlasts.
fn deciding_visits(db: State, date: time.Date, site_id: Str) -> List<PastVisit> {
  var history = List<PastVisit>(), looked_at = date, days_to_next = 1
  while days_to_next < day_count {
    looked_at = looked_at.plus_days(-1) else break
    if db.visits.get((looked_at, site_id)) is some(visit) {
      history.push(PastVisit { date: looked_at, visit, days_to_next })
      if as_saved(visit) is not none { break }
      days_to_next = 0
    }

    days_to_next += 1
  }

  history
}

// Goes from this visit's noon to the next one's, at its own figures but by the dates that turned
// out to be closed.
fn run_until_next_visit(edit shelf: Shelf, past: PastVisit, closed: Set<time.Date>) {
  var sales = copy past.visit.capacity.outlook.usual
  for day in 0..day_count {
    if past.date.plus_days(day) is some(date) and closed.has(date) { sales[day] = 0 }
  }

  delivered = if past.visit.is_confirmed() { past.visit.entries.values() } else { [] }
  for entry in delivered { stock(edit shelf, entry.on_time()) }
  for day in 0..past.days_to_next {
    shelf.sell_for_half_a_day(sales[day])
    if day == 0 {
      for entry in delivered { stock(edit shelf, entry.late()) }
    }

    shelf.pass_midnight()
    shelf.sell_for_half_a_day(sales[day + 1])
  }
}

fn stock(edit shelf: Shelf, load: Load) {
  for day in 0..day_count { shelf.halves[day] += halves_per_crate * load.by_day[day] }
}
