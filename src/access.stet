// Who may see and do what. Queries and mutations get their rows from these functions, and don't
// test the user themselves. An export that takes `Staff` is for dispatchers.
import calls
import time
import ./state { Site, State }
import ./visit { Visit }

pub fn site(db: State, id: Str) -> Site {
  db.sites.get(id) else fail calls.not_found("There's no such site.")
}

// Everyone who is signed in may read every visit.
pub fn visit(db: State, date: time.Date, site_id: Str) -> Visit {
  db.visits.get((date, site_id))
    else fail calls.not_found("That visit isn't on the roster. It may have been canceled.")
}

// A visit can be changed until its day is over.
pub fn open_visit(db: State, date: time.Date, site_id: Str, now: Moment) -> Visit {
  found = visit(db, date, site_id)
  if now >= found.hours.closes {
    fail calls.forbidden("That day is over, so its roster can't be changed.")
  }

  found
}
