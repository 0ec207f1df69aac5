// One day's top-up of one site, and the drivers who have joined it. Its caps also depend on the
// `earlier` food that's still there, which `earlier_food.at` gives.
import time
import ../share/capacity { Capacity, Room }
import ../share/lateness
import ../share/load { Day, Load, day_count, last_day }
import ../share/shelf { Shelf }

pub type Duty = filler | key_holder

pub data Entry { duty: Duty = :filler, load: Load = Load {}, arrives: time.TimeOfDay? = none }

// An entry, and which of its crates are on time. That's never the driver's to say.
pub data SavedEntry {
  duty: Duty = :filler,
  load: Load = Load {},
  arrives: time.TimeOfDay? = none,
  on_time_limit: Load? = none,  // Any crates beyond these are late.
}

pub fn SavedEntry.entry(self) -> Entry { Entry { duty: @duty, load: @load, arrives: @arrives } }

pub fn SavedEntry.late(self) -> Load {
  // An older release saved a late arrival with no limit.
  if lateness.is_late_arrival(@arrives) { return @load }
  @load.minus(@on_time_limit else @load)
}

pub fn SavedEntry.on_time(self) -> Load { @load.minus(@late()) }

// A crate that's added from `last_call` on is late. `closes` is the day's end.
pub data Hours { last_call: Moment, closes: Moment }

pub data Visit {
  capacity: Capacity,
  hours: Hours,
  entries: Map<Text, SavedEntry> = Map(),  // by driver id

  // `earlier_food.estimate`, saved at posting so that no query has to go through the site's whole
  // history. If it's none, as in a visit from an older release, it's worked out when it's needed.
  earlier_food: Shelf? = none,
  is_sold_out: Bool = false,  // The dispatcher has said that the earlier food is gone.
}

pub type Refusal = no_crates | too_late | key_taken | no_room

// The crates that all the drivers together have to have sold by this day.
pub fn Visit.due_by(self, day: Day) -> Int {
  @entries.values().sum(entry => entry.load.due_by(day))
}

pub fn Visit.late_due_by(self, day: Day) -> Int {
  @entries.values().sum(entry => entry.late().due_by(day))
}

pub fn Visit.on_time_from(self, driver_id: Str) -> Load {
  @entries.get(driver_id)?.on_time() else Load {}
}

pub fn Visit.pledged(self) -> Int { @due_by(last_day) }

pub fn Visit.key_holder_count(self) -> Int {
  claim (result == 0) == every _, entry in @entries { entry.duty is :filler }
  claim if result <= 1 {
    every one, first in @entries {
      every other, second in @entries {
        one == other or first.duty is :filler or second.duty is :filler
      }
    }
  }

  @entries.values().count(entry => entry.duty is :key_holder)
}

pub fn Visit.key_holder(self) -> Text? {
  claim match result {
    some(id) => @entries.get(id)?.duty == :key_holder
    none => every _, entry in @entries { entry.duty is :filler }
  }

  for id, entry in @entries {
    if entry.duty is :key_holder { return id }
  }

  none
}

pub fn Visit.is_confirmed(self) -> Bool {
  claim result == any _, entry in @entries { entry.duty is :key_holder }

  @key_holder() is not none
}

pub fn Visit.is_within_caps(self, earlier: Shelf) -> Bool {
  every day in 0..day_count {
    @due_by(day) <= min(@capacity.space, @capacity.sellable_by(day, earlier))
      and @late_due_by(day) <= @capacity.sellable_late_by(day)
  }
}

// The first use-by day whose food wouldn't all fit and sell, with these pledges.
pub fn Visit.first_day_over_caps(self, earlier: Shelf) -> Day? {
  claim (result is none) == @is_within_caps(earlier)

  room = @room(earlier).within(@late_room())
  for day in 0..day_count {
    if room.slack[day] < 0 { return day }
  }

  none
}

// What's left after everyone's pledges.
pub fn Visit.room(self, earlier: Shelf) -> Room {
  claim every day: Day {
    result.slack[day] == @capacity.limit(day, earlier) - @due_by(day)
  }

  var room = @capacity.empty_room(earlier)
  for day in 0..day_count { room.slack[day] -= @due_by(day) }
  room
}

// Late crates have to fit this as well.
pub fn Visit.late_room(self) -> Room {
  claim every day: Day {
    result.slack[day] == @capacity.sellable_late_by(day) - @late_due_by(day)
  }

  var room = Room { slack: [0; day_count] }
  for day in 0..day_count {
    room.slack[day] = @capacity.sellable_late_by(day) - @late_due_by(day)
  }

  room
}

// What can still be added to an entry with this arrival. The grid and the plan go by this.
pub fn Visit.room_at(self, arrives: time.TimeOfDay?, earlier: Shelf, now: Moment) -> Room {
  claim result.fits(Load {})
  claim every load: Load {
    load.is_empty() or result.fits(load) == @would_take(load, arrives, earlier, now)
  }

  if now >= @hours.closes or not @is_within_caps(earlier) { return Room { slack: [0; day_count] } }
  is_late = now >= @hours.last_call or lateness.is_late_arrival(arrives)
  if is_late { @room(earlier).within(@late_room()) } else { @room(earlier) }
}

// The most crates that may now be due by each day. From the last call, only late ones can be added.
// Once the day is over, these are the caps that it began with.
pub fn Visit.limits_at(self, earlier: Shelf, now: Moment) -> Room {
  claim if now < @hours.closes and @is_within_caps(earlier) {
    every day: Day {
      result.slack[day] == @due_by(day) + @room_at(none, earlier, now).slack[day]
    }
  }

  var limits = @capacity.empty_room(earlier)
  if now < @hours.last_call or now >= @hours.closes { return limits }
  late_room = @late_room()
  for day in 0..day_count {
    limits.slack[day] = min(limits.slack[day], @due_by(day) + late_room.slack[day])
  }

  limits
}

pub fn Visit.without(self, driver_id: Str) -> Visit {
  claim every id: Text {
    result.entries.get(id) == if id == driver_id { none } else { @entries.get(id) }
  }

  claim identical(result, Visit { ..self, entries: result.entries })
  claim every earlier: Shelf {
    if @is_within_caps(earlier) { result.is_within_caps(earlier) }
  }

  claim result.key_holder_count() <= @key_holder_count()

  var rest = copy self
  _ = rest.entries.swap_remove(driver_id)
  rest
}

// Whether some depot could have these hours on this date, with its day under way. `State.rules`
// can't read the server's zone, so this allows for any from 12 hours behind UTC to 14 ahead, and
// for a change of the clocks.
pub fn Hours.could_be_current(self, date: time.Date, now: Moment) -> Bool {
  end_in_utc = date.start_of_day() + 24h
  end_in_utc - 14h <= @closes <= end_in_utc + 12h
    and @closes - 10h <= @last_call <= @closes - 8h
    and @closes - 26h <= now < @closes
}

// The driver's entry as it would be saved now, in place of any that they have.
pub fn Visit.to_save(self, driver_id: Str, entry: Entry, now: Moment) -> SavedEntry {
  claim result.duty == entry.duty and result.load == entry.load and result.arrives == entry.arrives
  claim every day: Day {
    result.late().by_day[day]
      == if (entry.arrives?.hour else 0) >= 15 {
        entry.load.by_day[day]
      } else if now < @hours.last_call {
        0
      } else {
        max(0, entry.load.by_day[day] - @on_time_from(driver_id).by_day[day])
      }
  }

  Entry { duty, load, arrives } = entry
  on_time_limit = lateness.on_time_limit(arrives, now >= @hours.last_call, @on_time_from(driver_id))
  SavedEntry { duty, load, arrives, on_time_limit }
}

// Whether these crates could still be pledged with this arrival, on top of all the others.
pub spec fn Visit.would_take(
  self,
  load: Load,
  arrives: time.TimeOfDay?,
  earlier: Shelf,
  now: Moment,
) -> Bool {
  is_late = now >= @hours.last_call or (arrives?.hour else 0) >= 15
  now < @hours.closes and every day: Day {
    @due_by(day) + load.due_by(day) <= min(@capacity.space, @capacity.sellable_by(day, earlier))
      and @late_due_by(day) + (if is_late { load.due_by(day) } else { 0 })
        <= @capacity.sellable_late_by(day)
  }
}

// Nothing is refused without one of these reasons, so whatever would sell is accepted.
pub spec fn Visit.should_accept(
  self,
  driver_id: Str,
  entry: Entry,
  earlier: Shelf,
  now: Moment,
) -> Bool {
  others = @without(driver_id)
  late = @to_save(driver_id, entry, now).late()
  (entry.duty is :key_holder or entry.load.total() > 0)
    and (entry.duty is :filler or others.key_holder_count() == 0)
    and every day: Day {
      others.due_by(day) + entry.load.due_by(day)
          <= min(@capacity.space, @capacity.sellable_by(day, earlier))
        and others.late_due_by(day) + late.due_by(day) <= @capacity.sellable_late_by(day)
    }
}

// Adds the driver's entry, or replaces the one that they have.
pub fn Visit.sign_up(edit self, driver_id: Str, entry: Entry, earlier: Shelf, now: Moment) {
  claim succeeds == (old self).should_accept(driver_id, entry, earlier, now)
  claim if fails { identical(self, old self) }
  claim if succeeds {
    @entries.get(driver_id) == (old self).to_save(driver_id, entry, now)
  }

  claim if succeeds { @is_within_caps(earlier) }
  claim if succeeds and now >= @hours.last_call {
    entry.load.by_day[0] <= ((old @entries).get(driver_id)?.load.by_day[0] else 0)
  }

  claim if succeeds { @key_holder_count() <= max(1, old @key_holder_count()) }
  claim every id: Text {
    id == driver_id or @entries.get(id) == (old @entries).get(id)
  }

  claim identical(self, Visit { ..old self, entries: @entries })

  saved = @to_save(driver_id, entry, now)
  late = saved.late()
  rest = @without(driver_id)
  prove rest.late_room().fits(late) == every day: Day {
    rest.late_due_by(day) + late.due_by(day) <= @capacity.sellable_late_by(day)
  }

  if entry.duty is :filler and entry.load.is_empty() { fail Refusal.no_crates }
  if not rest.late_room().fits(late) { fail Refusal.too_late }
  if entry.duty is :key_holder and rest.key_holder_count() > 0 { fail Refusal.key_taken }
  if not rest.room(earlier).fits(entry.load) { fail Refusal.no_room }
  prove late.due_by(0) == 0
  proof entry_replaces_the_old_one(self, driver_id, saved)
  @entries[driver_id] = saved
  prove every day: Day { @due_by(day) == rest.due_by(day) + entry.load.due_by(day) }
  prove every day: Day {
    @late_due_by(day) == rest.late_due_by(day) + late.due_by(day)
  }
}

fn Visit.having(self, driver_id: Str, saved: SavedEntry) -> Visit {
  var next = copy self
  next.entries[driver_id] = saved
  next
}

proof fn entry_replaces_the_old_one(visit: Visit, driver_id: Str, saved: SavedEntry) {
  claim every day: Day {
    visit.having(driver_id, saved).late_due_by(day)
      == visit.without(driver_id).late_due_by(day) + saved.late().due_by(day)
  }
}
