// The dispatcher's two lists of spare crates: "Still in vans" and "Could bring more".
part of vans

pub data SpareCrates { key driver_id: Text, name: Text, load: Load }

// Tells the dispatcher whether it's worth posting more sites.
export query still_to_place(
  staff: Staff,
  db: State,
  now: Now,
  zone: ServerZone,
) -> List<SpareCrates> {
  date = calendar.today(zone, now)
  var vans = List<SpareCrates>()
  for driver_id in db.vans.all().keys() {
    load = spare_of(db, User.of_staff(staff), driver_id, date)
    if load.is_empty() { continue }
    vans.push(SpareCrates { driver_id, name: account.name_of(db, driver_id), load })
  }

  vans.sorted_by(van => van.name[..])
}

// Tells the dispatcher whom to ring about this visit. A query that takes `db` can't read the
// accounts, so this one takes the request, and a screen asks it again every 2 seconds.
export query could_bring_more(
  staff: Staff,
  request: Request,
  now: Now,
  date: time.Date,
  site_id: Text,
) -> List<SpareCrates> {
  enabled = database.members().list().items.filter(it => not it.disabled).map(it => it.id)
  database.read(request, db => {
    destination = Destination { date, site_id, visit: access.visit(db, date, site_id) }
    lines_for(db, User.of_staff(staff), enabled, destination, now)
  })
}

// Each line stands alone, as if nobody else added anything.
fn lines_for(
  db: State,
  reader: User,
  driver_ids: [Text],
  destination: Destination,
  now: Moment,
) -> List<SpareCrates> {
  claim every line in result {
    driver_ids.has(line.driver_id)
      and not line.load.is_empty()
      and line.load == could_bring(db, reader, line.driver_id, destination, now)
  }

  claim every id in driver_ids {
    could_bring(db, reader, id, destination, now).is_empty()
      or any line in result { line.driver_id == id }
  }

  claim every i in 1..result.size { result[i - 1].load.total() >= result[i].load.total() }

  var lines = List<SpareCrates>()
  for done, driver_id in driver_ids {
    invariant every id in driver_ids[..done] {
      could_bring(db, reader, id, destination, now).is_empty()
        or any line in lines { line.driver_id == id }
    }

    load = could_bring(db, reader, driver_id, destination, now)
    if load.is_empty() { continue }
    lines.push(SpareCrates { driver_id, name: account.name_of(db, driver_id), load })
  }

  lines.sorted_by(line => (-line.load.total(), text_order.sort_key(line.name)))
}

fn could_bring(
  db: State,
  reader: User,
  driver_id: Str,
  destination: Destination,
  now: Moment,
) -> Load {
  spec visit = destination.visit
  spec arrives = visit.entries.get(driver_id)?.arrives
  spec earlier = earlier_food.at(db, destination.date, destination.site_id, visit)
  spec spare = spare_of(db, reader, driver_id, destination.date)
  claim result.is_empty() or visit.would_take(result, arrives, earlier, now)
  claim every day: Day { result.by_day[day] <= spare.by_day[day] }

  // A spare crate is only left out if those that are due by its day already fill the room.
  claim every day: Day {
    result.by_day[day] == spare.by_day[day]
      or result.due_by(day) == visit.room_at(arrives, earlier, now).offered_for(day)
  }

  room = destination.room_for(db, driver_id, now)
  room.share_of(spare_of(db, reader, driver_id, destination.date))
}
