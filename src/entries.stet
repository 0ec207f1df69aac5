// Joining a visit, and leaving it.
import calls { Edit, Seen }
import time
import server/backend { Now, Tx, User }
import ../share/capacity { Room }
import ../share/lateness
import ../share/load { Day, Load, day_count }
import ../share/shelf { Shelf }
import ../share/week { Outlook }
import ../share/wording
import ./access
import ./account
import ./calendar
import ./earlier_food
import ./state { SavedNotice, State }
import ./visit { Refusal, SavedEntry, Visit }

pub type Duty = visit.Duty
pub type Entry = visit.Entry

// Someone's entry, as it was shown to whoever is removing it.
pub data Signup { driver_id: Text, entry: Entry }

// Adds or replaces the user's own entry. The Edit begins from none if they haven't joined, so a
// screen that's out of date can't bring back an entry that has been released.
export mutation save(
  edit db: State,
  edit tx: Tx,
  date: time.Date,
  site_id: Text,
  change: Edit<Entry?>,
) -> Entry? {
  var visit = access.open_visit(db, date, site_id, tx.now)
  entry = change.over(visit.entries.get(tx.user_id)?.entry()) else Entry {}
  earlier = earlier_food.at(db, date, site_id, visit)
  visit.sign_up(tx.user_id, entry, earlier, tx.now) catch refusal {
    others = visit.without(tx.user_id)
    fail calls.invalid(
      explain(db, refusal, others, earlier, visit.to_save(tx.user_id, entry, tx.now), date)
    )
  }

  db.visits.put((date, site_id), visit)

  // After TZ is changed, a notice about this site may have another date.
  spec earlier_notices = db.notices
  for key in db.notices.all().under(tx.user_id).keys() {
    invariant every any_key: (Text, time.Date, Text) {
      identical(db.notices.row(any_key), earlier_notices.row(any_key))
        or (any_key.0 == tx.user_id and db.notices.row(any_key) is none)
    }

    if key.2 == site_id { db.notices.remove(key) }
  }

  entry
}

// A driver withdraws their own entry, or the dispatcher releases anyone's.
export mutation remove(
  edit db: State,
  edit tx: Tx,
  date: time.Date,
  site_id: Text,
  seen: Seen<Signup>,
) {
  driver_id = seen.value.driver_id
  access.check_may_remove(tx, driver_id)
  visit = access.open_visit(db, date, site_id, tx.now)
  entry = visit.entries.get(driver_id)?.entry() else return
  seen.check_unchanged(Signup { driver_id, entry })
  db.visits.put((date, site_id), visit.without(driver_id))
  if driver_id != tx.user_id {
    db.notices.put((driver_id, date, site_id), release_from(visit))
  }
}

fn release_from(visit: Visit) -> SavedNotice {
  SavedNotice { reason: :released, closes: visit.hours.closes }
}

// A driver who can no longer sign in mustn't keep a visit confirmed, or hold room that others need.
pub fn release_everywhere(edit db: State, tx: Tx, driver_id: Str) {
  original = copy db.visits
  spec earlier_notices = db.notices
  keys = visits_on(db, calendar.possible_todays(tx.now))
  prove every key: (time.Date, Text) {
    if original.row(key) is some(visit) and visit.hours.could_be_current(key.0, tx.now) {
      keys.has(key)
    }
  } by {
    if original.row(key) is some(visit) and visit.hours.could_be_current(key.0, tx.now) {
      calendar.no_open_visit_is_missed(key.0, visit.hours, tx.now, tx.now)
    }
  }

  for done, key in keys {
    invariant every seen in keys[..done] {
      if db.visits.row(seen) is some(left) and tx.now < left.hours.closes {
        not left.entries.has(driver_id)
      }
    }

    // Each visit is either as it was, or is still open and has lost just this driver, who is told.
    invariant every any_key: (time.Date, Text) {
      identical(db.visits.row(any_key), original.row(any_key))
        or (original.row(any_key) is some(was)
          and tx.now < was.hours.closes
          and identical(db.visits.row(any_key), some(was.without(driver_id)))
          and db.notices.row((driver_id, any_key.0, any_key.1)) == release_from(was))
    }

    invariant every notice_key: (Text, time.Date, Text) {
      earlier_notices.row(notice_key) is none or db.notices.row(notice_key) is not none
    }

    visit = original.get(key) else continue
    if tx.now >= visit.hours.closes or not visit.entries.has(driver_id) { continue }
    db.visits.put(key, visit.without(driver_id))
    db.notices.put((driver_id, key.0, key.1), release_from(visit))
  }
}

fn visits_on(db: State, dates: [time.Date]) -> List<(time.Date, Text)> {
  claim every key: (time.Date, Text) {
    db.visits.row(key) is none or not dates.has(key.0) or result.has(key)
  }

  var keys = List<(time.Date, Text)>()
  for done, date in dates {
    invariant every key: (time.Date, Text) {
      db.visits.row(key) is none or not dates[..done].has(key.0) or keys.has(key)
    }

    keys.append(db.visits.all().under(date).keys())
  }

  keys
}

const over_caps = "This site already has more pledged than it can take."

fn explain(
  db: State,
  refusal: Refusal,
  others: Visit,
  earlier: Shelf,
  offered: SavedEntry,
  today: time.Date,
) -> Text {
  match refusal {
    :no_crates => "Pledge at least one crate, or join as the key holder."
    :key_taken => {
      holder = account.name_of(db, others.key_holder() else "")
      "{holder} already holds the key. You can still join as a filler."
    }
    :too_late | :no_room if not others.is_within_caps(earlier) => over_caps

    // An older release may have taken more on-time crates than fit, and then no cut in the late
    // ones would help.
    :too_late if not others.room(earlier).fits(offered.on_time()) => over_caps
    :too_late => {
      cause = if lateness.is_late_arrival(offered.arrives) {
        "Crates that arrive from 3 pm on are late"
      } else {
        "It's past 3 pm, so added crates are late"
      }

      room = others.room(earlier).after(offered.on_time()).within(others.late_room())
      shortfall =
        explain_slow_sales(room, others.capacity.outlook, offered.late(), "late crates", today)
      "{cause}, and don't go on sale until tomorrow. {shortfall}"
    }
    :no_room => {
      space = others.capacity.space - others.pledged()
      if space == 0 { return "This site is full." }
      if offered.load.total() > space { return "There's only space for {wording.crates(space)}." }
      explain_slow_sales(
        others.room(earlier),
        others.capacity.outlook,
        offered.load,
        "crates",
        today,
      )
    }
  }
}

// Names the first use-by day whose crates wouldn't all sell, and any shut days up to the last.
fn explain_slow_sales(
  room: Room,
  outlook: Outlook,
  offered: Load,
  noun: Str,
  today: time.Date,
) -> Text {
  share = room.share_of(offered)
  days = List.filled_by(day_count, day => Day(day))
  unsold = days.filter(day => share.by_day[day] < offered.by_day[day])
  first = unsold.first() else panic("crates that were refused for lack of room all fit")
  how_many = if share.by_day[first] == 0 { "None" } else { "Only {share.by_day[first]}" }
  shortfall =
    "{how_many} of your {noun} dated {wording.day_name(today, first)} would sell in time here."
  shut = days.filter(day => outlook.is_shut_on(day) and unsold.any(use_by => day <= use_by))
  if shut.is_empty() { return shortfall }
  "{shortfall} The site is shut on {wording.weekday_list(today, shut)}."
}
