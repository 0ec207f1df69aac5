// Who may see and do what. Queries and mutations get their rows from these functions, and don't
// test the user themselves. An export that takes `Staff` is for dispatchers.
import calls
import time
import server/backend { Tx, User }
import server/private_rows { Private }
import ./roles { Role }
import ./state { Site, State, Van }
import ./visit { Visit }

pub fn site(db: State, id: Str) -> Site {
  db.sites.get(id) else fail calls.not_found("There's no such site.")
}

// Everyone who is signed in may read every visit.
pub fn visit(db: State, date: time.Date, site_id: Str) -> Visit {
  db.visits.get((date, site_id))
    else fail calls.not_found("That visit isn't on the roster. It may have been canceled.")
}

// A visit can be changed until its day is over.
pub fn open_visit(db: State, date: time.Date, site_id: Str, now: Moment) -> Visit {
  found = visit(db, date, site_id)
  if now >= found.hours.closes {
    fail calls.forbidden("That day is over, so its roster can't be changed.")
  }

  found
}

pub fn may_remove(user_id: Str, rank: Int, driver_id: Str) -> Bool {
  user_id == driver_id or rank >= Role.dispatcher.rank()
}

pub fn check_may_remove(tx: Tx, driver_id: Str) {
  if not may_remove(tx.user_id, tx.role, driver_id) {
    fail calls.forbidden("Only the dispatcher can release someone else's entry.")
  }
}

// Returns none unless the van is the user's own, or they're a dispatcher.
pub fn van(user: User, stored: Private<Van>) -> read Van? {
  from stored

  claim if result is not none {
    stored.owner == user.id or user.role >= Role.dispatcher.rank()
  }

  if stored.owner != user.id and user.role < Role.dispatcher.rank() { return none }
  stored.read(private_rows.read_as(stored.owner))
}
