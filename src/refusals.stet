// What a driver is told when their entry is refused.
import time
import ../share/capacity { Room }
import ../share/lateness
import ../share/load { Day, Load, day_count }
import ../share/shelf { Shelf }
import ../share/week { Outlook }
import ../share/wording
import ./account
import ./state { State }
import ./visit { Refusal, SavedEntry, Visit }

const over_caps = "This site already has more pledged than it can take."

// `others` is the visit without this driver, and `offered` is their entry as it would have been
// saved.
pub fn explain(
  db: State,
  refusal: Refusal,
  others: Visit,
  earlier: Shelf,
  offered: SavedEntry,
  today: time.Date,
) -> Text {
  match refusal {
    :no_crates => "Pledge at least one crate, or join as the key holder."
    :key_taken => {
      holder = account.name_of(db, others.key_holder() else "")
      "{holder} already holds the key. You can still join as a filler."
    }
    :too_late | :no_room if not others.is_within_caps(earlier) => over_caps
    :too_late => explain_lateness(others, earlier, offered, today)
    :no_room => explain_lack_of_room(others, earlier, offered.load, today)
  }
}

fn explain_lateness(others: Visit, earlier: Shelf, offered: SavedEntry, today: time.Date) -> Text {
  // An older release may have taken more on-time crates than fit, and then no cut in the late ones
  // would help.
  if not others.room(earlier).fits(offered.on_time()) { return over_caps }
  cause = if lateness.is_late_arrival(offered.arrives) {
    "Crates that arrive from 3 pm on are late"
  } else {
    "It's past 3 pm, so added crates are late"
  }

  room = others.room(earlier).after(offered.on_time()).within(others.late_room())
  shortfall =
    explain_slow_sales(room, others.capacity.outlook, offered.late(), "late crates", today)
  "{cause}, and don't go on sale until tomorrow. {shortfall}"
}

fn explain_lack_of_room(others: Visit, earlier: Shelf, offered: Load, today: time.Date) -> Text {
  space = others.capacity.space - others.pledged()
  if space == 0 { return "This site is full." }
  if offered.total() > space { return "There's only space for {wording.crates(space)}." }
  explain_slow_sales(others.room(earlier), others.capacity.outlook, offered, "crates", today)
}

// Names the first use-by day whose crates wouldn't all sell, and any shut days up to the last.
fn explain_slow_sales(
  room: Room,
  outlook: Outlook,
  offered: Load,
  noun: Str,
  today: time.Date,
) -> Text {
  share = room.share_of(offered)
  days = List.filled_by(day_count, day => Day(day))
  unsold = days.filter(day => share.by_day[day] < offered.by_day[day])
  first = unsold.first() else panic("crates that were refused for lack of room all fit")
  how_many = if share.by_day[first] == 0 { "None" } else { "Only {share.by_day[first]}" }
  shortfall =
    "{how_many} of your {noun} dated {wording.day_name(today, first)} would sell in time here."
  shut = days.filter(day => outlook.is_shut_on(day) and unsold.any(use_by => day <= use_by))
  if shut.is_empty() { return shortfall }
  "{shortfall} The site is shut on {wording.weekday_list(today, shut)}."
}
