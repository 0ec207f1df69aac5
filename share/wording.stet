// Words for crates and use-by days, which the page and the server's refusals share.
import time
import ./load { Day, last_day }

const weekdays: [Str; 7] = [
  "Monday", "Tuesday", "Wednesday", "Thursday", "Friday", "Saturday", "Sunday",
]

fn weekday(date: time.Date, day: Day) -> Str { weekdays[(date.weekday() - 1 + day) % 7] }

// For a sentence about today's roster, as in "use by tomorrow".
pub fn day_name(today: time.Date, day: Day) -> Text {
  if day == 0 { return "today" }
  if day == 1 { return "tomorrow" }
  if day == last_day { "{weekday(today, day)} or later" } else { weekday(today, day) }
}

// For a column's heading, as in "Tue".
pub fn short_day_name(date: time.Date, day: Day) -> Text {
  name = weekday(date, day).first_bytes(3)
  if day == last_day { "{name}+" } else { name }
}

pub fn crates(count: Int) -> Text { count.with_noun("crate", "crates") }

pub fn items(count: Int) -> Text { count.with_noun("item", "items") }
