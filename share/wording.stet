// Words for crates and use-by days, which the page and the server's refusals share.
import time
import ./load { Day, last_day }
import ./week { DailySales }

pub const weekdays: [Str; 7] = [
  "Monday", "Tuesday", "Wednesday", "Thursday", "Friday", "Saturday", "Sunday",
]

fn weekday(date: time.Date, day: Day) -> Str { weekdays[(date.weekday() - 1 + day) % 7] }

// For a sentence about today's roster, as in "use by tomorrow".
pub fn day_name(today: time.Date, day: Day) -> Text {
  if day == 0 { return "today" }
  if day == 1 { return "tomorrow" }
  if day == last_day { "{weekday(today, day)} or later" } else { weekday(today, day) }
}

// As in "Saturday, Sunday and Monday".
pub fn weekday_list(date: time.Date, days: [Day]) -> Text {
  var names = days.map(day => Text(weekday(date, day)))
  last = names.pop() else return ""
  if names.is_empty() { last } else { "{names.join(", ")} and {last}" }
}

// For a column's heading, as in "Tue".
pub fn short_day_name(date: time.Date, day: Day) -> Text {
  name = weekday(date, day).first_bytes(3)
  if day == last_day { "{name}+" } else { name }
}

// A week's figures from Monday on, as in "Mon–Fri 28, Sat–Sun shut", or just "28" if they're alike.
pub fn week_in_brief(sales: [DailySales]) -> Text {
  if sales.all(figure => figure == sales[0]) { return "{sales[0]}" }
  var runs = List<Text>(), first = 0
  for last, figure in sales {
    if sales.get(last + 1) == figure { continue }
    (from, to) = (weekdays[first].first_bytes(3), weekdays[last].first_bytes(3))
    days = if first == last { "{from}" } else { "{from}–{to}" }
    runs.push(if figure == 0 { "{days} shut" } else { "{days} {figure}" })
    first = last + 1
  }

  runs.join(", ")
}

pub fn crates(count: Int) -> Text { count.with_noun("crate", "crates") }

pub fn items(count: Int) -> Text { count.with_noun("item", "items") }
