// Joining a visit, and leaving it.
import calls { Edit, Seen }
import time
import server/backend { Tx }
import ./access
import ./dispatch_notices
import ./earlier_food
import ./refusals
import ./state { State }
import ./visit

pub type Duty = visit.Duty
pub type Entry = visit.Entry

// Someone's entry, as it was shown to whoever is removing it.
pub data Signup { driver_id: Text, entry: Entry }

// Adds or replaces the user's own entry. The Edit begins from none if they haven't joined, so a
// screen that's out of date can't bring back an entry that has been released.
export mutation save(
  edit db: State,
  edit tx: Tx,
  date: time.Date,
  site_id: Text,
  change: Edit<Entry?>,
) -> Entry? {
  var visit = access.open_visit(db, date, site_id, tx.now)
  entry = change.over(visit.entries.get(tx.user_id)?.entry()) else Entry {}
  earlier = earlier_food.at(db, date, site_id, visit)
  visit.sign_up(tx.user_id, entry, earlier, tx.now) catch refusal {
    others = visit.without(tx.user_id)
    offered = visit.to_save(tx.user_id, entry, tx.now)
    fail calls.invalid(refusals.explain(db, refusal, others, earlier, offered, date))
  }

  db.visits.put((date, site_id), visit)
  dispatch_notices.clear_on_joining(edit db, tx.user_id, site_id)
  entry
}

// A driver withdraws their own entry, or the dispatcher releases anyone's.
export mutation remove(
  edit db: State,
  edit tx: Tx,
  date: time.Date,
  site_id: Text,
  seen: Seen<Signup>,
) {
  driver_id = seen.value.driver_id
  access.check_may_remove(tx, driver_id)
  visit = access.open_visit(db, date, site_id, tx.now)
  entry = visit.entries.get(driver_id)?.entry() else return
  seen.check_unchanged(Signup { driver_id, entry })
  db.visits.put((date, site_id), visit.without(driver_id))
  if driver_id != tx.user_id {
    dispatch_notices.tell_of_release(edit db, driver_id, date, site_id, visit)
  }
}
