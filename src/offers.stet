// The proof that the room that's offered is the room that's accepted.
import time
import ../share/lateness
import ../share/load { Day, Load }
import ../share/shelf { Shelf }
import ../share/standing { Standing }
import ./visit { Entry, SavedEntry, Visit }

// What's offered to a driver who hasn't joined is just what's then accepted from them.
pub proof fn offers_are_honored(
  visit: Visit,
  driver_id: Text,
  load: Load,
  arrives: time.TimeOfDay?,
  earlier: Shelf,
  now: Moment,
) {
  require not visit.entries.has(driver_id) and not load.is_empty()
  claim visit.would_take(load, arrives, earlier, now)
    == (now < visit.hours.closes
      and visit.should_accept(driver_id, Entry { load, arrives }, earlier, now))

  late = visit.to_save(driver_id, Entry { load, arrives }, now).late()
  is_late = now >= visit.hours.last_call or (arrives?.hour else 0) >= 15
  prove every day: Day {
    late.due_by(day) == if is_late { load.due_by(day) } else { 0 }
  }

  prove identical(visit.without(driver_id), visit)
}

// Likewise for crates that a driver adds to their entry. Before the last call, only a late arrival
// can have put a limit on that.
pub proof fn offers_to_add_are_honored(
  visit: Visit,
  driver_id: Text,
  saved: SavedEntry,
  more: Load,
  total: Load,
  earlier: Shelf,
  now: Moment,
) {
  require visit.entries.get(driver_id) == saved
    and visit.key_holder_count() <= 1
    and not more.is_empty()
  require every day: Day {
    total.by_day[day] == saved.load.by_day[day] + more.by_day[day]
  }

  spec is_late = now >= visit.hours.last_call or (saved.arrives?.hour else 0) >= 15

  require is_late or saved.on_time_limit is none

  spec entry = Entry { ..saved.entry(), load: total }
  claim visit.would_take(more, saved.arrives, earlier, now)
    == (now < visit.hours.closes and visit.should_accept(driver_id, entry, earlier, now))

  (late, more_late) =
    (visit.to_save(driver_id, entry, now).late(), if is_late { more } else { Load {} })
  loads_add_up(total, saved.load, more)
  loads_add_up(late, saved.late(), more_late)
  entries_add_up(visit, driver_id, saved)
}

// So a driver who adds just what's offered, and changes nothing else, is accepted, whether or not
// they've joined, and whichever of their crates were late.
pub proof fn adding_an_offer_is_accepted(
  visit: Visit,
  driver_id: Text,
  more: Load,
  total: Load,
  earlier: Shelf,
  now: Moment,
) {
  spec saved = visit.entries.get(driver_id) else SavedEntry {}

  require visit.key_holder_count() <= 1 and not more.is_empty()
  require visit.would_take(more, visit.entries.get(driver_id)?.arrives, earlier, now)
  require every day: Day {
    total.by_day[day] == saved.load.by_day[day] + more.by_day[day]
  }

  spec entry = Entry { ..saved.entry(), load: total }
  claim now < visit.hours.closes and visit.should_accept(driver_id, entry, earlier, now)

  loads_add_up(total, saved.load, more)
  if not visit.entries.has(driver_id) {
    offers_are_honored(visit, driver_id, total, none, earlier, now)
  } else if now >= visit.hours.last_call or (saved.arrives?.hour else 0) >= 15 {
    offers_to_add_are_honored(visit, driver_id, saved, more, total, earlier, now)
  } else {
    prove every day: Day { visit.to_save(driver_id, entry, now).late().due_by(day) == 0 }
    entries_add_up(visit, driver_id, saved)
  }
}

// The room that the form's suggestion goes by is just what's accepted on top of the driver's saved
// crates, whichever arrival they've saved and whichever they type.
pub proof fn room_to_add_is_exact(
  visit: Visit,
  driver_id: Text,
  more: Load,
  entry: Entry,
  earlier: Shelf,
  now: Moment,
) {
  spec others = visit.without(driver_id)
  spec standing = Standing {
    room: others.room(earlier),
    late_room: others.late_room(),
    saved: visit.entries.get(driver_id)?.load else Load {},
    on_time: visit.on_time_from(driver_id),
    is_past_last_call: now >= visit.hours.last_call,
  }

  require not more.is_empty() and (entry.duty is :filler or others.key_holder_count() == 0)
  require every day: Day {
    entry.load.by_day[day] == standing.saved.by_day[day] + more.by_day[day]
  }

  claim standing.room_to_add(entry.arrives).fits(more)
    == visit.should_accept(driver_id, entry, earlier, now)

  late = visit.to_save(driver_id, entry, now).late()
  loads_add_up(entry.load, standing.saved, more)
  if lateness.on_time_limit(entry.arrives, standing.is_past_last_call, standing.on_time)
      is some(limit) {
    loads_add_up(late, standing.saved.minus(limit), more)
  } else {
    prove every day: Day { late.due_by(day) == 0 }
    prove every day: Day { standing.saved.minus(standing.saved).due_by(day) == 0 }
    prove standing.late_room.fits(Load {}) or not standing.late_room.fits(more)
  }

  prove standing.room_to_add(entry.arrives).fits(more)
    == (standing.room.fits(entry.load) and standing.late_room.fits(late))
}

proof fn loads_add_up(total: Load, one: Load, other: Load) {
  require every day: Day { total.by_day[day] == one.by_day[day] + other.by_day[day] }
  claim every day: Day { total.due_by(day) == one.due_by(day) + other.due_by(day) }
}

proof fn entries_add_up(visit: Visit, driver_id: Text, saved: SavedEntry) {
  require visit.entries.get(driver_id) == saved

  spec others = visit.without(driver_id)
  claim every day: Day {
    visit.due_by(day) == others.due_by(day) + saved.load.due_by(day)
  }

  claim every day: Day {
    visit.late_due_by(day) == others.late_due_by(day) + saved.late().due_by(day)
  }

  claim if saved.duty is :key_holder { visit.key_holder_count() == others.key_holder_count() + 1 }
}
