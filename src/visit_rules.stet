// What may happen to a visit. `State.rules` asks each of these about every visit that a change
// touches. `before` is none for one that's being posted, and `after` for one that's being canceled.
import time
import ../share/load { day_count }
import ./earlier_food
import ./state { State }
import ./visit { Visit }

// A visit that was saved under a looser estimate may be over its caps. Drivers can still leave it,
// and it can be marked sold out, but any other change has to bring it within them.
pub fn stays_within_caps(db: State, key: (time.Date, Text), before: Visit?, after: Visit?) -> Bool {
  later = after else return true
  later.is_within_caps(earlier_food.at(db, key.0, key.1, later))
    or (before is some(earlier) and only_loses_food(earlier, later))
}

fn only_loses_food(earlier: Visit, later: Visit) -> Bool {
  later.capacity == earlier.capacity
    and (later.is_sold_out or not earlier.is_sold_out)
    and every id, entry in later.entries { earlier.entries.get(id) == entry }
}

pub fn saves_only_the_estimate(
  db: State,
  key: (time.Date, Text),
  before: Visit?,
  after: Visit?,
) -> Bool {
  later = after else return true
  if before is some(earlier) { return later.earlier_food == earlier.earlier_food }
  later.earlier_food is none or later.earlier_food == earlier_food.estimate(db, key.0, key.1)
}

pub fn gains_no_second_key_holder(before: Visit?, after: Visit?) -> Bool {
  (after?.key_holder_count() else 0) <= max(1, before?.key_holder_count() else 0)
}

pub fn gains_no_empty_filler(before: Visit?, after: Visit?) -> Bool {
  later = after else return true
  every id, entry in later.entries {
    before?.entries.get(id) == entry
      or entry.duty is :key_holder
      or entry.load.by_day.any(crates => crates > 0)
  }
}

// From the last call, nobody has more crates that expire that day than they had before.
pub fn heeds_the_last_call(before: Visit?, after: Visit?, now: Moment) -> Bool {
  later = after else return true
  now < later.hours.last_call or every id, entry in later.entries {
    entry.load.by_day[0] <= (before?.entries.get(id)?.load.by_day[0] else 0)
  }
}

// From the last call, whatever is added is late, and a late crate stays late.
pub fn gains_no_on_time_crates(before: Visit?, after: Visit?, now: Moment) -> Bool {
  later = after else return true
  now < later.hours.last_call or every id, entry in later.entries {
    every day in 0..day_count {
      entry.on_time().by_day[day] <= (before?.on_time_from(id).by_day[day] else 0)
    }
  }
}

// A visit is posted during its own day, and is only changed or canceled before that ends.
pub fn keeps_to_its_day(date: time.Date, before: Visit?, after: Visit?, now: Moment) -> Bool {
  if before is some(earlier) {
    now < earlier.hours.closes and (after?.hours else earlier.hours) == earlier.hours
  } else {
    after?.hours.could_be_current(date, now) else true
  }
}

// However a mutation dates a visit or sets its hours, it can't post one for a day that has ended
// everywhere on Earth, or that's still a day away.
pub proof fn no_visit_is_backdated(date: time.Date, visit: Visit, now: Moment) {
  require keeps_to_its_day(date, none, visit, now)
  claim now < visit.hours.closes
  claim date.start_of_day() - 16h <= now < date.start_of_day() + 36h
}

pub fn keeps_its_terms(before: Visit?, after: Visit?) -> Bool {
  before?.capacity == after?.capacity and before?.hours == after?.hours
}

pub fn keeps_its_sold_out_mark(before: Visit?, after: Visit?) -> Bool {
  (before?.is_sold_out else false) == (after?.is_sold_out else false)
}

pub fn writes_no_entry_but(user_id: Str, before: Visit?, after: Visit?) -> Bool {
  later = after else return true
  every id, entry in later.entries { id == user_id or before?.entries.get(id) == entry }
}

pub fn removes_no_entry_but(user_id: Str, before: Visit?, after: Visit?) -> Bool {
  earlier = before else return true
  every id, _ in earlier.entries { id == user_id or after?.entries.has(id) == true }
}

pub fn removes_only_those(before: Visit?, after: Visit?, may_go: fn(Str) -> Bool) -> Bool {
  earlier = before else return true
  earlier.entries.all((id, _) => after?.entries.has(id) == true or may_go(id))
}
