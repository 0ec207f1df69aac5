// Tells a driver that they're no longer wanted at a site, so that they don't drive there.
import time
import server/backend { Now, ServerZone, User }
import ./access
import ./calendar
import ./state { State }

pub type Reason = state.Reason

pub data Notice { key site_id: Text, date: time.Date, site_name: Text, reason: Reason }

export query mine(user: User, db: State, now: Now, zone: ServerZone) -> List<Notice> {
  date = calendar.today(zone, now)
  var found = List<Notice>()
  for row in db.notices.all().under((user.id, date)) {
    site_id = row.key().2
    site_name = access.site(db, site_id).details.name
    found.push(Notice { site_id, date, site_name, reason: row.value() })
  }

  found
}

export mutation dismiss(user: User, edit db: State, date: time.Date, site_id: Text) {
  db.notices.remove((user.id, date, site_id))
}
