// Works out where a van's spare crates would sell in time.
import ../share/capacity { Room }
import ../share/load { Day, Load }

// `site` is a position in the list of rooms that was given.
pub data Stop { site: Size, load: Load }

// Each stop is the site that takes the most of what's left, so there are few of them. Of two that
// take as much, the earlier in `rooms` is chosen.
pub fn stops_for(spare: Load, rooms: [Room]) -> List<Stop> {
  claim every stop in result {
    stop.site < rooms.size
      and if rooms[stop.site].fits(Load {}) { rooms[stop.site].fits(stop.load) }
  }

  claim every i in 0..result.size {
    every j in 0..i { result[i].site != result[j].site }
  }

  claim every day: Day {
    result.sum(stop => Int(stop.load.by_day[day])) <= spare.by_day[day]
  }

  var stops = List<Stop>(), left = copy spare
  while best_stop(left, rooms, stops) is some(stop) {
    invariant every day: Day {
      stops.sum(made => Int(made.load.by_day[day])) + left.by_day[day] == spare.by_day[day]
    }

    left = left.minus(stop.load)
    stops.push(stop)
  }

  stops
}

fn best_stop(spare: Load, rooms: [Room], earlier: [Stop]) -> Stop? {
  claim if result is some(found) {
    found.site < rooms.size
      and every stop in earlier { stop.site != found.site }
      and every day: Day { found.load.by_day[day] <= spare.by_day[day] }
      and if rooms[found.site].fits(Load {}) { rooms[found.site].fits(found.load) }
  }

  var best: Stop? = none
  for site, room in rooms {
    if earlier.any(stop => stop.site == site) { continue }
    load = room.share_of(spare)
    if load.total() > (best?.load.total() else 0) { best = Stop { site, load } }
  }

  best
}
