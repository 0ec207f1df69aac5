// One day's top-up of one site, and the drivers who have joined it. Its caps also depend on the
// `earlier` food that's still there, which `earlier_food.at` gives.
import time
import ../share/capacity { Capacity, Room }
import ../share/load { Day, Load, day_count, last_day }
import ../share/shelf { Shelf }

pub type Duty = filler | key_holder

pub data Entry { duty: Duty = :filler, load: Load = Load {}, arrives: time.TimeOfDay? = none }

// After `last_call` it's too late to sell food that expires that day. `closes` is the day's end.
pub data Hours { last_call: Moment, closes: Moment }

pub data Visit {
  capacity: Capacity,
  hours: Hours,
  entries: Map<Text, Entry> = Map(),  // by driver id

  // `earlier_food.estimate`, saved at posting so that no query has to go through the site's whole
  // history. If it's none, as in a visit from an older release, it's worked out when it's needed.
  earlier_food: Shelf? = none,
  is_sold_out: Bool = false,  // The dispatcher has said that the earlier food is gone.
}

pub type Refusal = no_crates | too_late | key_taken | no_room

// The crates that all the drivers together have to have sold by this day.
pub fn Visit.due_by(self, day: Day) -> Int {
  @entries.values().sum(entry => entry.load.due_by(day))
}

pub fn Visit.pledged(self) -> Int { @due_by(last_day) }

pub fn Visit.key_holder_count(self) -> Int {
  claim (result == 0) == every _, entry in @entries { entry.duty is :filler }
  claim if result <= 1 {
    every one, first in @entries {
      every other, second in @entries {
        one == other or first.duty is :filler or second.duty is :filler
      }
    }
  }

  @entries.values().count(entry => entry.duty is :key_holder)
}

pub fn Visit.key_holder(self) -> Text? {
  claim match result {
    some(id) => @entries.get(id)?.duty == :key_holder
    none => every _, entry in @entries { entry.duty is :filler }
  }

  for id, entry in @entries {
    if entry.duty is :key_holder { return id }
  }

  none
}

pub fn Visit.is_confirmed(self) -> Bool {
  claim result == any _, entry in @entries { entry.duty is :key_holder }

  @key_holder() is not none
}

pub fn Visit.is_within_caps(self, earlier: Shelf) -> Bool {
  @pledged() <= @capacity.space
    and every day in 0..day_count { @due_by(day) <= @capacity.sellable_by(day, earlier) }
}

// What's left after everyone's pledges.
pub fn Visit.room(self, earlier: Shelf) -> Room {
  claim every day: Day {
    result.slack[day] == @capacity.limit(day, earlier) - @due_by(day)
  }

  var room = @capacity.empty_room(earlier)
  for day in 0..day_count { room.slack[day] -= @due_by(day) }
  room
}

// The part of that which can still be pledged. The grid and the plan go by this.
pub fn Visit.room_at(self, earlier: Shelf, now: Moment) -> Room {
  claim result.fits(Load {})
  claim every load: Load {
    load.is_empty() or result.fits(load) == @would_take(load, earlier, now)
  }

  var room = @room(earlier)
  if now >= @hours.closes or not room.fits(Load {}) { return Room { slack: [0; day_count] } }
  if now >= @hours.last_call { room.slack[0] = 0 }
  room
}

pub fn Visit.without(self, driver_id: Str) -> Visit {
  claim every id: Text {
    result.entries.get(id) == if id == driver_id { none } else { @entries.get(id) }
  }

  claim result.capacity == @capacity and result.hours == @hours
  claim every earlier: Shelf {
    if @is_within_caps(earlier) { result.is_within_caps(earlier) }
  }

  claim result.key_holder_count() <= @key_holder_count()

  var rest = copy self
  _ = rest.entries.swap_remove(driver_id)
  rest
}

// Whether some depot could have these hours on this date, with its day under way. `State.rules`
// can't read the server's zone, so this allows for any from 12 hours behind UTC to 14 ahead, and
// for a change of the clocks.
pub fn Hours.could_be_current(self, date: time.Date, now: Moment) -> Bool {
  end_in_utc = date.start_of_day() + 24h
  end_in_utc - 14h <= @closes <= end_in_utc + 12h
    and @closes - 10h <= @last_call <= @closes - 8h
    and @closes - 26h <= now < @closes
}

// The earliest use-by day that can still be pledged.
pub fn Hours.first_day(self, now: Moment) -> Day {
  if now < @last_call { 0 } else { 1 }
}

// Whether these crates could still be pledged, on top of all the others.
pub spec fn Visit.would_take(self, load: Load, earlier: Shelf, now: Moment) -> Bool {
  now < @hours.closes and (now < @hours.last_call or load.by_day[0] == 0) and every day: Day {
    @due_by(day) + load.due_by(day) <= min(@capacity.space, @capacity.sellable_by(day, earlier))
  }
}

// Nothing is refused without one of these reasons, so whatever would sell is accepted.
pub spec fn Visit.should_accept(
  self,
  driver_id: Str,
  entry: Entry,
  earlier: Shelf,
  now: Moment,
) -> Bool {
  others = @without(driver_id)
  crates_for_today = @entries.get(driver_id)?.load.by_day[0] else 0
  (entry.duty is :key_holder or entry.load.total() > 0)
    and (now < @hours.last_call or entry.load.by_day[0] <= crates_for_today)
    and (entry.duty is :filler or others.key_holder_count() == 0)
    and every day: Day {
      others.due_by(day) + entry.load.due_by(day)
        <= min(@capacity.space, @capacity.sellable_by(day, earlier))
    }
}

// What's offered to a driver who hasn't joined is just what's then accepted from them.
pub proof fn offers_are_honored(
  visit: Visit,
  driver_id: Text,
  load: Load,
  earlier: Shelf,
  now: Moment,
) {
  require not visit.entries.has(driver_id) and not load.is_empty()
  claim visit.would_take(load, earlier, now)
    == (now < visit.hours.closes and visit.should_accept(driver_id, Entry { load }, earlier, now))
}

// Adds the driver's entry, or replaces the one that they have.
pub fn Visit.sign_up(edit self, driver_id: Str, entry: Entry, earlier: Shelf, now: Moment) {
  claim succeeds == (old self).should_accept(driver_id, entry, earlier, now)
  claim if fails { identical(self, old self) } else { @entries.get(driver_id) == entry }
  claim if succeeds { @is_within_caps(earlier) }
  claim if succeeds and old @key_holder_count() <= 1 { @key_holder_count() <= 1 }
  claim every id: Text {
    id == driver_id or @entries.get(id) == (old @entries).get(id)
  }

  claim @capacity == old @capacity and @hours == old @hours

  had_for_today = @entries.get(driver_id)?.load.by_day[0] else 0
  rest = @without(driver_id)
  if entry.duty is :filler and entry.load.is_empty() { fail Refusal.no_crates }
  if now >= @hours.last_call and entry.load.by_day[0] > had_for_today { fail Refusal.too_late }
  if entry.duty is :key_holder and rest.key_holder_count() > 0 { fail Refusal.key_taken }
  if not rest.room(earlier).fits(entry.load) { fail Refusal.no_room }
  @entries[driver_id] = entry
  prove every day: Day { @due_by(day) == rest.due_by(day) + entry.load.due_by(day) }
}
