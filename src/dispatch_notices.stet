// Tells a driver that they're no longer wanted at a site, so that they don't drive there. A
// notice's whole life is here: how it's left, how long it's shown, and the two ways to remove it.
import time
import server/backend { Now, ServerZone, User }
import ./access
import ./calendar
import ./state { SavedNotice, State }
import ./visit { Visit }

pub type Reason = state.Reason

pub data Notice { site_id: Text, date: time.Date, site_name: Text, reason: Reason }

pub fn tell_of_release(
  edit db: State,
  driver_id: Str,
  date: time.Date,
  site_id: Str,
  visit: Visit,
) {
  db.notices.put((driver_id, date, site_id), notice_about(visit, :released))
}

pub fn tell_of_cancellation(
  edit db: State,
  driver_ids: [Text],
  date: time.Date,
  site_id: Str,
  visit: Visit,
) {
  notice = notice_about(visit, :canceled)
  spec old_notices = db.notices
  for done, id in driver_ids {
    invariant every key: (Text, time.Date, Text) {
      old_notices.row(key) is none or db.notices.row(key) is not none
    }

    invariant every told in driver_ids[..done] { db.notices.row((told, date, site_id)) == notice }

    db.notices.put((id, date, site_id), notice)
  }
}

pub fn notice_about(visit: Visit, reason: Reason) -> SavedNotice {
  SavedNotice { reason, closes: visit.hours.closes }
}

// A notice lasts until its date is over and its visit would have closed. Those are both at
// midnight, unless TZ has been changed.
export query mine(user: User, db: State, now: Now, zone: ServerZone) -> List<Notice> {
  claim if succeeds {
    every key: (Text, time.Date, Text) {
      if key.0 == user.id and db.notices.row(key) is some(saved) {
        is_told(result, key, saved, now)
      }
    }
  }

  today = calendar.today(zone, now)
  var found = List<Notice>()
  for row in db.notices.all().under(user.id) {
    invariant every key: (Text, time.Date, Text) {
      if key.0 == user.id and db.notices.row(key) is some(saved) {
        _rest.rows_left().has(key) or is_told(found, key, saved, now)
      }
    }

    ((_, date, site_id), saved) = (row.key(), row.value())
    is_within_hours = saved.closes is some(closes) and now < closes
    if date < today and not is_within_hours { continue }
    site_name = access.site(db, site_id).details.name
    found.push(Notice { site_id, date, site_name, reason: saved.reason })
  }

  found
}

// Whatever the depot's zone is, this notice is among those sent until its visit would have closed.
spec fn is_told(
  sent: [Notice],
  key: (Text, time.Date, Text),
  saved: SavedNotice,
  now: Moment,
) -> Bool {
  now >= (saved.closes else now) or any notice in sent {
    notice.date == key.1 and notice.site_id == key.2 and notice.reason == saved.reason
  }
}

export mutation dismiss(user: User, edit db: State, date: time.Date, site_id: Text) {
  db.notices.remove((user.id, date, site_id))
}

// A driver who joins a site again is wanted there. After TZ is changed, their notice about it may
// have another date than the visit that they've joined.
pub fn clear_on_joining(edit db: State, driver_id: Str, site_id: Str) {
  spec old_notices = db.notices
  for key in db.notices.all().under(driver_id).keys() {
    invariant every any_key: (Text, time.Date, Text) {
      identical(db.notices.row(any_key), old_notices.row(any_key))
        or (any_key.0 == driver_id and db.notices.row(any_key) is none)
    }

    if key.2 == site_id { db.notices.remove(key) }
  }
}
