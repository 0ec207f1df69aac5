// Which of an entry's crates are late. Those don't go on sale until the next morning.
import time
import ./load { Load }

pub const three_pm = time.TimeOfDay { hour: 15, minute: 0, second: 0, ms: 0 }

pub fn is_late_arrival(arrives: time.TimeOfDay?) -> Bool {
  arrives is some(at) and at.hour >= three_pm.hour
}

// How many of an entry's crates can be on time, for each use-by day, given those that are so far.
// It's none if they all can. From the last call it never grows, so whatever is added is late, and
// lowering a count takes its late crates off first.
pub fn on_time_limit(
  arrives: time.TimeOfDay?,
  is_past_last_call: Bool,
  on_time_so_far: Load,
) -> Load? {
  if is_late_arrival(arrives) { return Load {} }
  if is_past_last_call { on_time_so_far } else { none }
}
