// What may happen to a visit. `State.rules` asks each of these about every visit that a change
// touches. `before` is none for one that's being posted, and `after` for one that's being canceled.
import ./visit { Visit }

// If the sales estimate is ever made stricter, drivers can still leave a visit that's over it.
pub fn stays_within_caps(before: Visit?, after: Visit?) -> Bool {
  if before is some(earlier) and not earlier.is_within_caps() { return true }
  if after is some(later) { later.is_within_caps() } else { true }
}

pub fn gains_no_second_key_holder(before: Visit?, after: Visit?) -> Bool {
  (after?.key_holder_count() else 0) <= max(1, before?.key_holder_count() else 0)
}

pub fn keeps_its_terms(before: Visit?, after: Visit?) -> Bool {
  before?.capacity == after?.capacity and before?.hours == after?.hours
}

pub fn writes_no_entry_but(user_id: Str, before: Visit?, after: Visit?) -> Bool {
  later = after else return true
  every id, entry in later.entries { id == user_id or before?.entries.get(id) == entry }
}

pub fn removes_no_entry_but(user_id: Str, before: Visit?, after: Visit?) -> Bool {
  earlier = before else return true
  every id, _ in earlier.entries { id == user_id or after?.entries.has(id) == true }
}
