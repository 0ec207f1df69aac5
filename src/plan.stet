// Works out where a van's spare crates would sell in time.
import ../share/capacity { Room }
import ../share/load { Day, Load, last_day }
import ./best_plan

// `site` is a position in the list of rooms that was given.
pub data Stop { site: Size, load: Load }

// Each stop is the site that takes the most of what's left, so there are few of them. Of two that
// take as much, the earlier in `rooms` is chosen.
pub fn stops_for(spare: Load, rooms: [Room]) -> List<Stop> {
  claim every stop in result {
    stop.site < rooms.size and not stop.load.is_empty() and rooms[stop.site].fits(stop.load)
  }

  claim every i in 0..result.size {
    every j in 0..i { result[i].site != result[j].site }
  }

  claim every day: Day {
    result.sum(stop => Int(stop.load.by_day[day])) <= spare.by_day[day]
  }

  claim leaves_no_room_unused(spare, rooms, result)

  // No other choice of a load for each site would place more crates.
  claim every rival: List<Load> {
    if is_possible(spare, rooms, rival) {
      rival.sum(load => load.total()) <= result.sum(stop => stop.load.total())
    }
  } by {
    best_plan.is_never_behind(spare, rooms, result, rival, last_day)
  }

  var stops = List<Stop>(), left = copy spare
  while best_stop(left, rooms, stops) is some(stop) {
    invariant every day: Day {
      stops.sum(made => Int(made.load.by_day[day])) + left.by_day[day] == spare.by_day[day]
    }

    invariant every day: Day {
      left.by_day[day] == 0
        or every made in stops { made.load.due_by(day) == rooms[made.site].offered_for(day) }
    }

    left = left.minus(stop.load)
    stops.push(stop)
  }

  stops
}

// A crate stays in the van only if the stops leave no site with room for its use-by day.
pub spec fn leaves_no_room_unused(spare: Load, rooms: [Room], stops: [Stop]) -> Bool {
  every day: Day {
    stops.sum(stop => Int(stop.load.by_day[day])) == spare.by_day[day]
      or every site, room in rooms {
        room.offered_for(day) == 0 or any stop in stops {
          stop.site == site and stop.load.due_by(day) == room.offered_for(day)
        }
      }
  }
}

pub spec fn is_possible(spare: Load, rooms: [Room], loads: [Load]) -> Bool {
  loads.size == rooms.size
    and (every site, load in loads { load.is_empty() or rooms[site].fits(load) })
    and every day: Day {
      loads.sum(load => Int(load.by_day[day])) <= spare.by_day[day]
    }
}

fn best_stop(spare: Load, rooms: [Room], earlier: [Stop]) -> Stop? {
  claim if result is some(found) {
    found.site < rooms.size
      and every stop in earlier { stop.site != found.site }
      and every day: Day { found.load.by_day[day] <= spare.by_day[day] }
      and not found.load.is_empty()
      and rooms[found.site].fits(found.load)
      and every day: Day {
        found.load.by_day[day] == spare.by_day[day]
          or found.load.due_by(day) == rooms[found.site].offered_for(day)
      }
  }

  claim if result is none {
    every site, room in rooms {
      (any stop in earlier { stop.site == site })
        or every day: Day { spare.by_day[day] == 0 or room.offered_for(day) == 0 }
    }
  }

  var best: Stop? = none
  for site, room in rooms {
    if earlier.any(stop => stop.site == site) { continue }
    load = room.share_of(spare)
    if load.total() > (best?.load.total() else 0) { best = Stop { site, load } }
  }

  best
}
