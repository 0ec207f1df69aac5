// What may happen to a visit. `State.rules` asks each of these about every visit that a change
// touches. `before` is none for one that's being posted, and `after` for one that's being canceled.
import time
import ../share/load { day_count }
import ./earlier_food
import ./state { State }
import ./visit { Visit }

// A visit that was saved under a looser estimate may be over its caps. Drivers can still leave it,
// and it can be marked sold out, but any other change has to bring it within them.
pub fn stays_within_caps(db: State, key: (time.Date, Text), before: Visit?, after: Visit?) -> Bool {
  new_visit = after else return true
  new_visit.is_within_caps(earlier_food.at(db, key.0, key.1, new_visit))
    or (before is some(old_visit) and only_loses_food(old_visit, new_visit))
}

fn only_loses_food(old_visit: Visit, new_visit: Visit) -> Bool {
  new_visit.capacity == old_visit.capacity
    and (new_visit.is_sold_out or not old_visit.is_sold_out)
    and every id, entry in new_visit.entries { old_visit.entries.get(id) == entry }
}

pub fn saves_only_the_estimate(
  db: State,
  key: (time.Date, Text),
  before: Visit?,
  after: Visit?,
) -> Bool {
  new_visit = after else return true
  if before is some(old_visit) { return new_visit.earlier_food == old_visit.earlier_food }
  new_visit.earlier_food is none
    or new_visit.earlier_food == earlier_food.estimate(db, key.0, key.1)
}

pub fn gains_no_second_key_holder(before: Visit?, after: Visit?) -> Bool {
  (after?.key_holder_count() else 0) <= max(1, before?.key_holder_count() else 0)
}

pub fn gains_no_empty_filler(before: Visit?, after: Visit?) -> Bool {
  new_visit = after else return true
  every id, entry in new_visit.entries {
    before?.entries.get(id) == entry
      or entry.duty is :key_holder
      or entry.load.by_day.any(crates => crates > 0)
  }
}

// From the last call, nobody has more crates that expire that day than they had before.
pub fn heeds_the_last_call(before: Visit?, after: Visit?, now: Moment) -> Bool {
  new_visit = after else return true
  now < new_visit.hours.last_call or every id, entry in new_visit.entries {
    entry.load.by_day[0] <= (before?.entries.get(id)?.load.by_day[0] else 0)
  }
}

// From the last call, whatever is added is late, and a late crate stays late.
pub fn gains_no_on_time_crates(before: Visit?, after: Visit?, now: Moment) -> Bool {
  new_visit = after else return true
  now < new_visit.hours.last_call or every id, entry in new_visit.entries {
    every day in 0..day_count {
      entry.on_time().by_day[day] <= (before?.on_time_from(id).by_day[day] else 0)
    }
  }
}

// A visit is posted during its own day, and is only changed or canceled before that ends.
pub fn keeps_to_its_day(date: time.Date, before: Visit?, after: Visit?, now: Moment) -> Bool {
  if before is some(old_visit) {
    now < old_visit.hours.closes and (after?.hours else old_visit.hours) == old_visit.hours
  } else {
    after?.hours.could_be_current(date, now) else true
  }
}

// However a mutation dates a visit or sets its hours, it can't post one for a day that has ended
// everywhere on Earth, or that's still a day away.
pub proof fn no_visit_is_backdated(date: time.Date, visit: Visit, now: Moment) {
  require keeps_to_its_day(date, none, visit, now)
  claim now < visit.hours.closes
  claim date.start_of_day() - 16h <= now < date.start_of_day() + 36h
}

pub fn keeps_its_terms(before: Visit?, after: Visit?) -> Bool {
  before?.capacity == after?.capacity and before?.hours == after?.hours
}

pub fn keeps_its_sold_out_mark(before: Visit?, after: Visit?) -> Bool {
  (before?.is_sold_out else false) == (after?.is_sold_out else false)
}

pub fn writes_no_entry_but(user_id: Str, before: Visit?, after: Visit?) -> Bool {
  new_visit = after else return true
  every id, entry in new_visit.entries { id == user_id or before?.entries.get(id) == entry }
}

pub fn removes_no_entry_but(user_id: Str, before: Visit?, after: Visit?) -> Bool {
  old_visit = before else return true
  every id, _ in old_visit.entries { id == user_id or after?.entries.has(id) == true }
}

pub fn removes_only_those(before: Visit?, after: Visit?, may_go: fn(Str) -> Bool) -> Bool {
  old_visit = before else return true
  old_visit.entries.all((id, _) => after?.entries.has(id) == true or may_go(id))
}
