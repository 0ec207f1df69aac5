// A driver who can no longer sign in mustn't keep a visit confirmed, or hold room that others need.
import time
import server/backend { Tx }
import ./calendar
import ./dispatch_notices
import ./state { State }

pub fn release_everywhere(edit db: State, tx: Tx, driver_id: Str) {
  original = copy db.visits
  spec old_notices = db.notices
  keys = visits_on(db, calendar.possible_todays(tx.now))
  prove every key: (time.Date, Text) {
    if original.row(key) is some(visit) and visit.hours.could_be_current(key.0, tx.now) {
      keys.has(key)
    }
  } by {
    if original.row(key) is some(visit) and visit.hours.could_be_current(key.0, tx.now) {
      calendar.no_open_visit_is_missed(key.0, visit.hours, tx.now, tx.now)
    }
  }

  for done, key in keys {
    invariant every seen in keys[..done] {
      if db.visits.row(seen) is some(left) and tx.now < left.hours.closes {
        not left.entries.has(driver_id)
      }
    }

    // Each visit is either as it was, or is still open and has lost just this driver, who is told.
    invariant every any_key: (time.Date, Text) {
      identical(db.visits.row(any_key), original.row(any_key))
        or (original.row(any_key) is some(was)
          and tx.now < was.hours.closes
          and identical(db.visits.row(any_key), some(was.without(driver_id)))
          and db.notices.row((driver_id, any_key.0, any_key.1))
            == dispatch_notices.notice_about(was, :released))
    }

    invariant every notice_key: (Text, time.Date, Text) {
      old_notices.row(notice_key) is none or db.notices.row(notice_key) is not none
    }

    visit = original.get(key) else continue
    if tx.now >= visit.hours.closes or not visit.entries.has(driver_id) { continue }
    db.visits.put(key, visit.without(driver_id))
    dispatch_notices.tell_of_release(edit db, driver_id, key.0, key.1, visit)
  }
}

fn visits_on(db: State, dates: [time.Date]) -> List<(time.Date, Text)> {
  claim every key: (time.Date, Text) {
    db.visits.row(key) is none or not dates.has(key.0) or result.has(key)
  }

  var keys = List<(time.Date, Text)>()
  for done, date in dates {
    invariant every key: (time.Date, Text) {
      db.visits.row(key) is none or not dates[..done].has(key.0) or keys.has(key)
    }

    keys.append(db.visits.all().under(date).keys())
  }

  keys
}
