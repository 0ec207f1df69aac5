// The proof that a plan which leaves no room unused places as many crates as any rival could.
import ../share/capacity { Room }
import ../share/load { Day, Load }
import ./plan { Stop, is_possible, leaves_no_room_unused }

// Either all of a day's crates are placed, or every site is full up to that day.
pub proof fn is_never_behind(spare: Load, rooms: [Room], stops: [Stop], rival: [Load], day: Day) {
  require leaves_no_room_unused(spare, rooms, stops)
  require is_possible(spare, rooms, rival)
  decreases day
  claim rival.sum(load => load.due_by(day)) <= stops.sum(stop => stop.load.due_by(day))

  if stops.sum(stop => Int(stop.load.by_day[day])) == spare.by_day[day] {
    if day > 0 { is_never_behind(spare, rooms, stops, rival, day - 1) }
    loads_grow_by_one_day(rival, day)
    stops_grow_by_one_day(stops, day)
  } else {
    full_sites_hold_the_most(rooms, stops, rival, day, rooms.size)
  }
}

proof fn full_sites_hold_the_most(
  rooms: [Room],
  stops: [Stop],
  rival: [Load],
  day: Day,
  count: Int,
) {
  require 0 <= count <= rooms.size and rival.size == rooms.size
  require every site, load in rival { load.is_empty() or rooms[site].fits(load) }
  require every site, room in rooms {
    room.offered_for(day) == 0 or any stop in stops {
      stop.site == site and stop.load.due_by(day) == room.offered_for(day)
    }
  }

  decreases count
  claim rival[..count].sum(load => load.due_by(day))
    <= stops.sum(stop => if stop.site < count { stop.load.due_by(day) } else { 0 })

  if count > 0 {
    last = count - 1
    full_sites_hold_the_most(rooms, stops, rival, day, last)
    takes_no_more_than_is_offered(rooms[last], rival[last], day)
  }
}

proof fn takes_no_more_than_is_offered(room: Room, load: Load, day: Day) {
  require load.is_empty() or room.fits(load)
  claim load.due_by(day) <= room.offered_for(day)
}

proof fn loads_grow_by_one_day(loads: [Load], day: Day) {
  claim loads.sum(load => load.due_by(day))
    == loads.sum(load => Int(load.by_day[day]))
      + if day == 0 { 0 } else { loads.sum(load => load.due_by(day - 1)) }

  if loads.size > 0 { loads_grow_by_one_day(loads[1..], day) }
}

proof fn stops_grow_by_one_day(stops: [Stop], day: Day) {
  claim stops.sum(stop => stop.load.due_by(day))
    == stops.sum(stop => Int(stop.load.by_day[day]))
      + if day == 0 { 0 } else { stops.sum(stop => stop.load.due_by(day - 1)) }

  if stops.size > 0 { stops_grow_by_one_day(stops[1..], day) }
}
