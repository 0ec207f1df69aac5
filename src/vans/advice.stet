// A driver's plan: where their spare crates would sell in time.
part of vans

// Some of a driver's spare crates, which would sell at this site.
pub data Placement { key site_id: Text, site_name: Text, is_confirmed: Bool, load: Load }

pub data Advice {
  date: time.Date,
  stock: Load,  // This includes the crates that they've pledged.
  spare: Load,
  stops: List<Placement>,         // Together, these place as many crates as can be.
  alternatives: List<Placement>,  // Each of the other sites, with what it would take instead.
  left_over: Load,
}

export query advice(user: User, db: State, now: Now, zone: ServerZone) -> Advice {
  claim if succeeds { are_sound(db, user.id, result.date, now, result.stops) }
  claim if succeeds {
    are_sound(db, user.id, result.date, now, result.alternatives)
  }

  // Every spare crate is either in a stop or left over.
  claim if succeeds {
    every day: Day {
      result.stops.sum(stop => Int(stop.load.by_day[day])) + result.left_over.by_day[day]
        == result.spare.by_day[day]
    }
  }

  // A crate is only left over if no visit would take it.
  claim if succeeds {
    every day: Day {
      result.left_over.by_day[day] == 0
        or fill_every_visit(db, user.id, result.date, now, result.stops, day)
    }
  }

  date = calendar.today(zone, now)
  stock = stock_of(db, user, user.id, date)
  spare = spare_of(db, user, user.id, date)
  destinations = by_preference(db, date, user.id)
  var found = Advice { date, stock, spare, stops: [], alternatives: [], left_over: spare }
  stops = plan.stops_for(spare, destinations.map(it => it.room_for(db, user.id, now)))
  for done, stop in stops {
    invariant are_sound(db, user.id, date, now, found.stops) and found.stops.size == done
    invariant every i in 0..done {
      found.stops[i].site_id == destinations[stops[i].site].site_id
        and found.stops[i].load == stops[i].load
    }

    invariant every day: Day {
      found.stops.sum(made => Int(made.load.by_day[day]))
        == stops[..done].sum(made => Int(made.load.by_day[day]))
    }

    invariant every day: Day {
      found.left_over.by_day[day]
        == max(0, found.spare.by_day[day] - stops[..done].sum(made => Int(made.load.by_day[day])))
    }

    found.stops.push(placement_at(db, destinations[stop.site], stop.load))
    found.left_over = found.left_over.minus(stop.load)
  }

  for site, destination in destinations {
    invariant are_sound(db, user.id, date, now, found.alternatives)

    load = destination.room_for(db, user.id, now).share_of(spare)
    if load.is_empty() or stops.any(stop => stop.site == site) { continue }
    found.alternatives.push(placement_at(db, destination, load))
  }

  found
}

// The day's visits. This order settles a tie in the plan, so a site that the driver is going to
// anyway comes first, and then one that's confirmed.
fn by_preference(db: State, date: time.Date, driver_id: Str) -> List<Destination> {
  claim every listed in result {
    listed.date == date and identical(db.visits.row((date, listed.site_id)), some(listed.visit))
  }

  claim every site_id: Text {
    db.visits.row((date, site_id)) is none or any listed in result { listed.site_id == site_id }
  }

  var found = List<Destination>()
  for row in db.visits.all().under(date) {
    found.push(Destination { date, site_id: row.key().1, visit: row.value() })
  }

  found.sort_by(it => (not it.visit.entries.has(driver_id), not it.visit.is_confirmed()))
  found
}

fn placement_at(db: State, destination: Destination, load: Load) -> Placement {
  Destination { site_id, visit, .. } = destination
  site_name = access.site(db, site_id).details.name
  Placement { site_id, site_name, is_confirmed: visit.is_confirmed(), load }
}

// Each is for a visit on that day's roster, and has some crates, which it would take now. It's
// called confirmed exactly if the visit has a key holder.
spec fn are_sound(
  db: State,
  driver_id: Str,
  date: time.Date,
  now: Moment,
  placements: [Placement],
) -> Bool {
  every placement in placements {
    db.visits.row((date, placement.site_id)) is some(visit)
      and not placement.load.is_empty()
      and visit.would_take(
        placement.load,
        visit.entries.get(driver_id)?.arrives,
        earlier_food.at(db, date, placement.site_id, visit),
        now,
      )
      and placement.is_confirmed == any _, entry in visit.entries { entry.duty is :key_holder }
  }
}

// After these stops, no visit on the roster has room for a crate with this use-by day.
spec fn fill_every_visit(
  db: State,
  driver_id: Str,
  date: time.Date,
  now: Moment,
  stops: [Placement],
  day: Day,
) -> Bool {
  every site_id: Text {
    if db.visits.row((date, site_id)) is some(visit) {
      room = Destination { date, site_id, visit }.room_for(db, driver_id, now).offered_for(day)
      room == 0 or any stop in stops { stop.site_id == site_id and stop.load.due_by(day) == room }
    }
  }
}
