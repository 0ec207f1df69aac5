// Tells a driver that they're no longer wanted at a site, so that they don't drive there.
import time
import server/backend { Now, ServerZone, User }
import ./access
import ./calendar
import ./state { SavedNotice, State }

pub type Reason = state.Reason

pub data Notice { site_id: Text, date: time.Date, site_name: Text, reason: Reason }

// A notice lasts until its date is over and its visit would have closed. Those are both at
// midnight, unless TZ has been changed.
export query mine(user: User, db: State, now: Now, zone: ServerZone) -> List<Notice> {
  claim if succeeds {
    every key: (Text, time.Date, Text) {
      if key.0 == user.id and db.notices.row(key) is some(saved) {
        is_told(result, key, saved, now)
      }
    }
  }

  today = calendar.today(zone, now)
  var found = List<Notice>()
  for row in db.notices.all().under(user.id) {
    invariant every key: (Text, time.Date, Text) {
      if key.0 == user.id and db.notices.row(key) is some(saved) {
        _rest.rows_left().has(key) or is_told(found, key, saved, now)
      }
    }

    ((_, date, site_id), saved) = (row.key(), row.value())
    is_within_hours = saved.closes is some(closes) and now < closes
    if date < today and not is_within_hours { continue }
    site_name = access.site(db, site_id).details.name
    found.push(Notice { site_id, date, site_name, reason: saved.reason })
  }

  found
}

// Whatever the depot's zone is, this notice is among those sent until its visit would have closed.
spec fn is_told(
  sent: [Notice],
  key: (Text, time.Date, Text),
  saved: SavedNotice,
  now: Moment,
) -> Bool {
  now >= (saved.closes else now) or any notice in sent {
    notice.date == key.1 and notice.site_id == key.2 and notice.reason == saved.reason
  }
}

export mutation dismiss(user: User, edit db: State, date: time.Date, site_id: Text) {
  db.notices.remove((user.id, date, site_id))
}
