// What the mutations do to entries. Nothing calls these functions, which are only here to be
// proved. If the mutations had the claims themselves, the proofs of `State.rules` would go by those
// and not by their code, and would be much harder to find.
import calls { Edit, Seen }
import time
import server/backend { Staff, Tx }
import ./earlier_food
import ./entries { Entry, Signup }
import ./people
import ./state { State }

pub fn save(edit db: State, edit tx: Tx, date: time.Date, site_id: Text, change: Edit<Entry?>) {
  claim if fails { identical(db, old db) }
  claim db.visits.differs_only_at((old db).visits, (date, site_id))

  // If the screen was up to date, a valid entry for an open visit is saved just as it was sent.
  claim if (old db).visits.row((date, site_id)) is some(was) {
    if change.over(was.entries.get(tx.user_id)?.entry()) returns sent {
      succeeds
          == (tx.now < was.hours.closes
            and was.should_accept(
              tx.user_id,
              sent else Entry {},
              earlier_food.at(old db, date, site_id, was),
              tx.now,
            ))
        and if succeeds {
          db.visits.row((date, site_id))?.entries.get(tx.user_id)?.entry() == (sent else Entry {})
        }
    }
  }

  _ = entries.save(edit db, edit tx, date, site_id, change)
}

pub fn remove(edit db: State, edit tx: Tx, date: time.Date, site_id: Text, seen: Seen<Signup>) {
  claim if succeeds {
    db.visits.row((date, site_id)) is some(left) and not left.entries.has(seen.value.driver_id)
  }

  entries.remove(edit db, edit tx, date, site_id, seen)
}

// Someone who can't sign in is left on no visit that's under way, in whichever zone it was posted.
pub fn disable(staff: Staff, edit db: State, edit tx: Tx, id: Text) {
  claim if succeeds {
    every key: (time.Date, Text) {
      if db.visits.row(key) is some(visit) and visit.hours.could_be_current(key.0, tx.now) {
        not visit.entries.has(id)
      }
    }
  }

  people.set_disabled(staff, edit db, edit tx, id, true)
}
