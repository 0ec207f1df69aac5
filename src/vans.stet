// What's in each driver's van today. The driver's plan and the dispatcher's lists are built on
// that. They're parts of this module, since a query's address comes from its module's name.
import calls { Edit }
import time
import extra/text_order
import server/backend { Now, Request, ServerZone, Staff, Tx, User }
import server/private_rows { Private }
import ../share/capacity { Room }
import ../share/load { Day, Load }
import ./access
import ./account
import ./calendar
import ./earlier_food
import ./plan
import ./state { database, State, Van }
import ./visit { Visit }

part vans/advice, vans/dispatch_lists

export mutation save(
  user: User,
  edit db: State,
  edit tx: Tx,
  zone: ServerZone,
  date: time.Date,
  change: Edit<Load>,
) -> Load {
  if date != calendar.today(zone, tx.now) {
    fail calls.invalid("That day is over. Reload the page to list today's crates.")
  }

  stock = change.over(stock_of(db, user, user.id, date))
  db.vans.put(tx.user_id, Private(tx.user_id, Van { date, stock }))
  stock
}

// A list from an earlier day counts as empty.
fn stock_of(db: State, reader: User, driver_id: Str, date: time.Date) -> Load {
  stored = db.vans.get(driver_id) else return Load {}
  if access.van(reader, stored) is some(van) and van.date == date { van.stock } else { Load {} }
}

// The crates that they've listed, less those that they've pledged at any of that day's visits.
fn spare_of(db: State, reader: User, driver_id: Str, date: time.Date) -> Load {
  var spare = stock_of(db, reader, driver_id, date)
  for row in db.visits.all().under(date) {
    if row.value().entries.get(driver_id) is some(entry) { spare = spare.minus(entry.load) }
  }

  spare
}

// A visit that spare crates could go to, with the key that it's saved under.
data Destination { date: time.Date, site_id: Text, visit: Visit }

// What this driver could add, with the arrival that they've saved there.
fn Destination.room_for(self, db: State, driver_id: Str, now: Moment) -> Room {
  earlier = earlier_food.at(db, @date, @site_id, @visit)
  @visit.room_at(@visit.entries.get(driver_id)?.arrives, earlier, now)
}
