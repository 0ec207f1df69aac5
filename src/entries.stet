// Joining a visit, and leaving it.
import calls { Edit, Seen }
import time
import server/backend { Tx }
import ./access
import ./calendar
import ./dispatch_notices
import ./earlier_food
import ./refusals
import ./state { State }
import ./visit { Visit }

pub type Duty = visit.Duty
pub type Entry = visit.Entry

// Someone's entry, as it was shown to whoever is removing it.
pub data Signup { driver_id: Text, entry: Entry }

// Adds or replaces the user's own entry. The Edit begins from none if they haven't joined, so a
// screen that's out of date can't bring back an entry that has been released.
export mutation save(
  edit db: State,
  edit tx: Tx,
  date: time.Date,
  site_id: Text,
  change: Edit<Entry?>,
) -> Entry? {
  var visit = access.open_visit(db, date, site_id, tx.now)
  entry = change.over(visit.entries.get(tx.user_id)?.entry()) else Entry {}
  earlier = earlier_food.at(db, date, site_id, visit)
  visit.sign_up(tx.user_id, entry, earlier, tx.now) catch refusal {
    others = visit.without(tx.user_id)
    offered = visit.to_save(tx.user_id, entry, tx.now)
    fail calls.invalid(refusals.explain(db, refusal, others, earlier, offered, date))
  }

  db.visits.put((date, site_id), visit)
  dispatch_notices.clear_on_joining(edit db, tx.user_id, site_id)
  entry
}

// A driver withdraws their own entry, or the dispatcher releases anyone's.
export mutation remove(
  edit db: State,
  edit tx: Tx,
  date: time.Date,
  site_id: Text,
  seen: Seen<Signup>,
) {
  driver_id = seen.value.driver_id
  access.check_may_remove(tx, driver_id)
  visit = access.open_visit(db, date, site_id, tx.now)
  entry = visit.entries.get(driver_id)?.entry() else return
  seen.check_unchanged(Signup { driver_id, entry })
  db.visits.put((date, site_id), visit.without(driver_id))
  if driver_id != tx.user_id {
    dispatch_notices.tell_of_release(edit db, driver_id, date, site_id, visit)
  }
}

// A driver who can no longer sign in mustn't keep a visit confirmed, or hold room that others need.
pub fn release_everywhere(edit db: State, tx: Tx, driver_id: Str) {
  original = copy db.visits
  spec old_notices = db.notices
  keys = visits_on(db, calendar.possible_todays(tx.now))
  prove every key: (time.Date, Text) {
    if original.row(key) is some(visit) and visit.hours.could_be_current(key.0, tx.now) {
      keys.has(key)
    }
  } by {
    if original.row(key) is some(visit) and visit.hours.could_be_current(key.0, tx.now) {
      calendar.no_open_visit_is_missed(key.0, visit.hours, tx.now, tx.now)
    }
  }

  for done, key in keys {
    invariant every seen in keys[..done] {
      if db.visits.row(seen) is some(left) and tx.now < left.hours.closes {
        not left.entries.has(driver_id)
      }
    }

    // Each visit is either as it was, or is still open and has lost just this driver, who is told.
    invariant every any_key: (time.Date, Text) {
      identical(db.visits.row(any_key), original.row(any_key))
        or (original.row(any_key) is some(was)
          and tx.now < was.hours.closes
          and identical(db.visits.row(any_key), some(was.without(driver_id)))
          and db.notices.row((driver_id, any_key.0, any_key.1))?.closes == was.hours.closes)
    }

    invariant every notice_key: (Text, time.Date, Text) {
      old_notices.row(notice_key) is none or db.notices.row(notice_key) is not none
    }

    visit = original.get(key) else continue
    if tx.now >= visit.hours.closes or not visit.entries.has(driver_id) { continue }
    db.visits.put(key, visit.without(driver_id))
    dispatch_notices.tell_of_release(edit db, driver_id, key.0, key.1, visit)
  }
}

fn visits_on(db: State, dates: [time.Date]) -> List<(time.Date, Text)> {
  claim every key: (time.Date, Text) {
    db.visits.row(key) is none or not dates.has(key.0) or result.has(key)
  }

  var keys = List<(time.Date, Text)>()
  for done, date in dates {
    invariant every key: (time.Date, Text) {
      db.visits.row(key) is none or not dates[..done].has(key.0) or keys.has(key)
    }

    keys.append(db.visits.all().under(date).keys())
  }

  keys
}
