// What's in each driver's van today, and where it would sell.
import calls { Edit }
import time
import extra/text_order
import server/backend { Now, Request, ServerZone, Staff, Tx, User }
import server/private_rows { Private }
import ../share/capacity { Room }
import ../share/load { Day, Load }
import ./access
import ./account
import ./calendar
import ./earlier_food
import ./plan
import ./state { database, State, Van }
import ./visit { Visit }

// Some of a driver's spare crates, which would sell at this site.
pub data Suggestion { key site_id: Text, site_name: Text, is_confirmed: Bool, load: Load }

pub data Advice {
  date: time.Date,
  stock: Load,  // This includes the crates that they've pledged.
  spare: Load,
  stops: List<Suggestion>,         // Together, these place as many crates as can be.
  alternatives: List<Suggestion>,  // Each of the other sites, with what it would take instead.
  left_over: Load,
}

export query advice(user: User, db: State, now: Now, zone: ServerZone) -> Advice {
  claim if succeeds { are_sound(db, user.id, result.date, now, result.stops) }
  claim if succeeds {
    are_sound(db, user.id, result.date, now, result.alternatives)
  }

  // Every spare crate is either in a stop or left over.
  claim if succeeds {
    every day: Day {
      result.stops.sum(stop => Int(stop.load.by_day[day])) + result.left_over.by_day[day]
        == result.spare.by_day[day]
    }
  }

  // A crate is only left over if no visit would take it.
  claim if succeeds {
    every day: Day {
      result.left_over.by_day[day] == 0
        or fill_every_visit(db, user.id, result.date, now, result.stops, day)
    }
  }

  date = calendar.today(zone, now)
  stock = stock_of(db, user, user.id, date)
  spare = unpledged(db, stock, user.id, date)
  visits = by_preference(db, date, user.id)
  var found = Advice { date, stock, spare, stops: [], alternatives: [], left_over: spare }
  stops = plan.stops_for(
    spare,
    visits.map(((site_id, visit)) => room_at(db, user.id, date, site_id, visit, now)),
  )
  for done, stop in stops {
    invariant are_sound(db, user.id, date, now, found.stops) and found.stops.size == done
    invariant every i in 0..done {
      found.stops[i].site_id == visits[stops[i].site].0 and found.stops[i].load == stops[i].load
    }

    invariant every day: Day {
      found.stops.sum(made => Int(made.load.by_day[day]))
        == stops[..done].sum(made => Int(made.load.by_day[day]))
    }

    invariant every day: Day {
      found.left_over.by_day[day]
        == max(0, found.spare.by_day[day] - stops[..done].sum(made => Int(made.load.by_day[day])))
    }

    (site_id, visit) = visits[stop.site]
    found.stops.push(suggest(db, site_id, visit, stop.load))
    found.left_over = found.left_over.minus(stop.load)
  }

  for site, (site_id, visit) in visits {
    invariant are_sound(db, user.id, date, now, found.alternatives)

    load = room_at(db, user.id, date, site_id, visit, now).share_of(spare)
    if load.is_empty() or stops.any(stop => stop.site == site) { continue }
    found.alternatives.push(suggest(db, site_id, visit, load))
  }

  found
}

// What this driver could add, with the arrival that they've saved there.
fn room_at(
  db: State,
  driver_id: Str,
  date: time.Date,
  site_id: Str,
  visit: Visit,
  now: Moment,
) -> Room {
  visit.room_at(
    visit.entries.get(driver_id)?.arrives,
    earlier_food.at(db, date, site_id, visit),
    now,
  )
}

// The day's visits, each with its site's id. This order settles a tie in the plan, so a site that
// the driver is going to anyway comes first, and then one that's confirmed.
fn by_preference(db: State, date: time.Date, driver_id: Str) -> List<(Text, Visit)> {
  claim every (site_id, visit) in result { identical(db.visits.row((date, site_id)), some(visit)) }

  claim every site_id: Text {
    db.visits.row((date, site_id)) is none or any listed in result { listed.0 == site_id }
  }

  var visits = List<(Text, Visit)>()
  for row in db.visits.all().under(date) { visits.push((row.key().1, row.value())) }
  visits.sort_by(((_, visit)) => (not visit.entries.has(driver_id), not visit.is_confirmed()))
  visits
}

// Each is for a visit on that day's roster, and has some crates, which it would take now. It's
// called confirmed exactly if the visit has a key holder.
spec fn are_sound(
  db: State,
  driver_id: Str,
  date: time.Date,
  now: Moment,
  suggestions: [Suggestion],
) -> Bool {
  every suggestion in suggestions {
    db.visits.row((date, suggestion.site_id)) is some(visit)
      and not suggestion.load.is_empty()
      and visit.would_take(
        suggestion.load,
        visit.entries.get(driver_id)?.arrives,
        earlier_food.at(db, date, suggestion.site_id, visit),
        now,
      )
      and suggestion.is_confirmed == any _, entry in visit.entries { entry.duty is :key_holder }
  }
}

// After these stops, no visit on the roster has room for a crate with this use-by day.
spec fn fill_every_visit(
  db: State,
  driver_id: Str,
  date: time.Date,
  now: Moment,
  stops: [Suggestion],
  day: Day,
) -> Bool {
  every site_id: Text {
    if db.visits.row((date, site_id)) is some(visit) {
      room_at(db, driver_id, date, site_id, visit, now).offered_for(day) == 0 or any stop in stops {
        stop.site_id == site_id
          and stop.load.due_by(day)
            == room_at(db, driver_id, date, site_id, visit, now).offered_for(day)
      }
    }
  }
}

fn suggest(db: State, site_id: Str, visit: Visit, load: Load) -> Suggestion {
  site_name = access.site(db, site_id).details.name
  Suggestion { site_id, site_name, is_confirmed: visit.is_confirmed(), load }
}

export mutation save(
  user: User,
  edit db: State,
  edit tx: Tx,
  zone: ServerZone,
  date: time.Date,
  change: Edit<Load>,
) -> Load {
  if date != calendar.today(zone, tx.now) {
    fail calls.invalid("That day is over. Reload the page to list today's crates.")
  }

  stock = change.over(stock_of(db, user, user.id, date))
  db.vans.put(tx.user_id, Private(tx.user_id, Van { date, stock }))
  stock
}

pub data SpareCrates { key driver_id: Text, name: Text, load: Load }

// Tells the dispatcher whether it's worth posting more sites.
export query still_to_place(
  staff: Staff,
  db: State,
  now: Now,
  zone: ServerZone,
) -> List<SpareCrates> {
  date = calendar.today(zone, now)
  var vans = List<SpareCrates>()
  for driver_id in db.vans.all().keys() {
    load = unpledged(db, stock_of(db, User.of_staff(staff), driver_id, date), driver_id, date)
    if load.is_empty() { continue }
    vans.push(SpareCrates { driver_id, name: account.name_of(db, driver_id), load })
  }

  vans.sorted_by(van => van.name[..])
}

// Tells the dispatcher whom to ring about this visit. A query that takes `db` can't read the
// accounts, so this one takes the request, and a screen asks it again every 2 seconds.
export query could_bring_more(
  staff: Staff,
  request: Request,
  now: Now,
  date: time.Date,
  site_id: Text,
) -> List<SpareCrates> {
  enabled = database.members().list().items.filter(it => not it.disabled).map(it => it.id)
  database.read(request, db => {
    visit = access.visit(db, date, site_id)
    lines_for(db, User.of_staff(staff), enabled, date, site_id, visit, now)
  })
}

// Each line stands alone, as if nobody else added anything.
fn lines_for(
  db: State,
  reader: User,
  driver_ids: [Text],
  date: time.Date,
  site_id: Str,
  visit: Visit,
  now: Moment,
) -> List<SpareCrates> {
  claim every line in result {
    driver_ids.has(line.driver_id)
      and not line.load.is_empty()
      and line.load == could_bring(db, reader, line.driver_id, date, site_id, visit, now)
  }

  claim every id in driver_ids {
    could_bring(db, reader, id, date, site_id, visit, now).is_empty()
      or any line in result { line.driver_id == id }
  }

  claim every i in 1..result.size { result[i - 1].load.total() >= result[i].load.total() }

  var lines = List<SpareCrates>()
  for done, driver_id in driver_ids {
    invariant every id in driver_ids[..done] {
      could_bring(db, reader, id, date, site_id, visit, now).is_empty()
        or any line in lines { line.driver_id == id }
    }

    load = could_bring(db, reader, driver_id, date, site_id, visit, now)
    if load.is_empty() { continue }
    lines.push(SpareCrates { driver_id, name: account.name_of(db, driver_id), load })
  }

  lines.sorted_by(line => (-line.load.total(), text_order.sort_key(line.name)))
}

fn could_bring(
  db: State,
  reader: User,
  driver_id: Str,
  date: time.Date,
  site_id: Str,
  visit: Visit,
  now: Moment,
) -> Load {
  spec arrives = visit.entries.get(driver_id)?.arrives
  spec earlier = earlier_food.at(db, date, site_id, visit)
  spec spare = unpledged(db, stock_of(db, reader, driver_id, date), driver_id, date)
  claim result.is_empty() or visit.would_take(result, arrives, earlier, now)
  claim every day: Day { result.by_day[day] <= spare.by_day[day] }

  // A spare crate is only left out if those that are due by its day already fill the room.
  claim every day: Day {
    result.by_day[day] == spare.by_day[day]
      or result.due_by(day) == visit.room_at(arrives, earlier, now).offered_for(day)
  }

  stock = stock_of(db, reader, driver_id, date)
  room_at(db, driver_id, date, site_id, visit, now).share_of(unpledged(db, stock, driver_id, date))
}

// A list from an earlier day counts as empty.
fn stock_of(db: State, reader: User, driver_id: Str, date: time.Date) -> Load {
  stored = db.vans.get(driver_id) else return Load {}
  if access.van(reader, stored) is some(van) and van.date == date { van.stock } else { Load {} }
}

fn unpledged(db: State, stock: Load, driver_id: Str, date: time.Date) -> Load {
  var spare = copy stock
  for row in db.visits.all().under(date) {
    if row.value().entries.get(driver_id) is some(entry) { spare = spare.minus(entry.load) }
  }

  spare
}
