// A driver's plan: where their spare crates would sell in time.
part of vans

// Some of a driver's spare crates, which would sell at this site.
pub data Suggestion { key site_id: Text, site_name: Text, is_confirmed: Bool, load: Load }

pub data Advice {
  date: time.Date,
  stock: Load,  // This includes the crates that they've pledged.
  spare: Load,
  stops: List<Suggestion>,         // Together, these place as many crates as can be.
  alternatives: List<Suggestion>,  // Each of the other sites, with what it would take instead.
  left_over: Load,
}

export query advice(user: User, db: State, now: Now, zone: ServerZone) -> Advice {
  claim if succeeds { are_sound(db, user.id, result.date, now, result.stops) }
  claim if succeeds {
    are_sound(db, user.id, result.date, now, result.alternatives)
  }

  // Every spare crate is either in a stop or left over.
  claim if succeeds {
    every day: Day {
      result.stops.sum(stop => Int(stop.load.by_day[day])) + result.left_over.by_day[day]
        == result.spare.by_day[day]
    }
  }

  // A crate is only left over if no visit would take it.
  claim if succeeds {
    every day: Day {
      result.left_over.by_day[day] == 0
        or fill_every_visit(db, user.id, result.date, now, result.stops, day)
    }
  }

  date = calendar.today(zone, now)
  stock = stock_of(db, user, user.id, date)
  spare = unpledged(db, stock, user.id, date)
  visits = by_preference(db, date, user.id)
  var found = Advice { date, stock, spare, stops: [], alternatives: [], left_over: spare }
  stops = plan.stops_for(
    spare,
    visits.map(((site_id, visit)) => room_at(db, user.id, date, site_id, visit, now)),
  )
  for done, stop in stops {
    invariant are_sound(db, user.id, date, now, found.stops) and found.stops.size == done
    invariant every i in 0..done {
      found.stops[i].site_id == visits[stops[i].site].0 and found.stops[i].load == stops[i].load
    }

    invariant every day: Day {
      found.stops.sum(made => Int(made.load.by_day[day]))
        == stops[..done].sum(made => Int(made.load.by_day[day]))
    }

    invariant every day: Day {
      found.left_over.by_day[day]
        == max(0, found.spare.by_day[day] - stops[..done].sum(made => Int(made.load.by_day[day])))
    }

    (site_id, visit) = visits[stop.site]
    found.stops.push(suggest(db, site_id, visit, stop.load))
    found.left_over = found.left_over.minus(stop.load)
  }

  for site, (site_id, visit) in visits {
    invariant are_sound(db, user.id, date, now, found.alternatives)

    load = room_at(db, user.id, date, site_id, visit, now).share_of(spare)
    if load.is_empty() or stops.any(stop => stop.site == site) { continue }
    found.alternatives.push(suggest(db, site_id, visit, load))
  }

  found
}

// The day's visits, each with its site's id. This order settles a tie in the plan, so a site that
// the driver is going to anyway comes first, and then one that's confirmed.
fn by_preference(db: State, date: time.Date, driver_id: Str) -> List<(Text, Visit)> {
  claim every (site_id, visit) in result { identical(db.visits.row((date, site_id)), some(visit)) }

  claim every site_id: Text {
    db.visits.row((date, site_id)) is none or any listed in result { listed.0 == site_id }
  }

  var visits = List<(Text, Visit)>()
  for row in db.visits.all().under(date) { visits.push((row.key().1, row.value())) }
  visits.sort_by(((_, visit)) => (not visit.entries.has(driver_id), not visit.is_confirmed()))
  visits
}

// Each is for a visit on that day's roster, and has some crates, which it would take now. It's
// called confirmed exactly if the visit has a key holder.
spec fn are_sound(
  db: State,
  driver_id: Str,
  date: time.Date,
  now: Moment,
  suggestions: [Suggestion],
) -> Bool {
  every suggestion in suggestions {
    db.visits.row((date, suggestion.site_id)) is some(visit)
      and not suggestion.load.is_empty()
      and visit.would_take(
        suggestion.load,
        visit.entries.get(driver_id)?.arrives,
        earlier_food.at(db, date, suggestion.site_id, visit),
        now,
      )
      and suggestion.is_confirmed == any _, entry in visit.entries { entry.duty is :key_holder }
  }
}

// After these stops, no visit on the roster has room for a crate with this use-by day.
spec fn fill_every_visit(
  db: State,
  driver_id: Str,
  date: time.Date,
  now: Moment,
  stops: [Suggestion],
  day: Day,
) -> Bool {
  every site_id: Text {
    if db.visits.row((date, site_id)) is some(visit) {
      room_at(db, driver_id, date, site_id, visit, now).offered_for(day) == 0 or any stop in stops {
        stop.site_id == site_id
          and stop.load.due_by(day)
            == room_at(db, driver_id, date, site_id, visit, now).offered_for(day)
      }
    }
  }
}

fn suggest(db: State, site_id: Str, visit: Visit, load: Load) -> Suggestion {
  site_name = access.site(db, site_id).details.name
  Suggestion { site_id, site_name, is_confirmed: visit.is_confirmed(), load }
}
