// The room that a driver has at a visit, while they're still choosing their crates and their
// arrival. The form's hints and its suggestion both go by this.
import time
import ./capacity { Room }
import ./lateness
import ./load { Day, Load }

// The two rooms are what the other drivers leave. Only an older release can have overfilled one.
pub data Standing {
  room: Room,
  late_room: Room,
  saved: Load,
  on_time: Load,
  is_past_last_call: Bool,
}

fn Standing.on_time_limit(self, arrives: time.TimeOfDay?) -> Load? {
  lateness.on_time_limit(arrives, @is_past_last_call, @on_time)
}

// What an entry with these crates would leave of the room, and of the late room.
fn Standing.left_by(self, load: Load, arrives: time.TimeOfDay?) -> (Room, Room) {
  late = load.minus(@on_time_limit(arrives) else load)
  (@room.after(load), @late_room.after(late))
}

// What they could add to their saved crates, which may themselves be late with this arrival. The
// suggestion has to fit this.
pub fn Standing.room_to_add(self, arrives: time.TimeOfDay?) -> Room {
  (room, late_room) = @left_by(@saved, arrives)

  // On-time crates take none of the late room, but none are accepted if it's already overfull.
  is_on_time = @on_time_limit(arrives) is none
  if is_on_time and late_room.fits(Load {}) { room } else { room.within(late_room) }
}

// The most crates that one day can have, along with those that are chosen for the other days.
fn Standing.most_for(self, day: Day, chosen: Load, arrives: time.TimeOfDay?) -> Int {
  (room, late_room) = @left_by(chosen.except_for(day), arrives)

  // Where the others have overfilled a room, no day has room for more than is chosen.
  var most = max(0, room.for_day(day))
  if not @room.within(@late_room).fits(Load {}) { most = min(most, chosen.by_day[day]) }

  // Only the crates beyond the limit need late room, and they aren't blamed if it's overfull.
  if @on_time_limit(arrives) is some(limit) and @late_room.fits(Load {}) {
    most = min(most, limit.by_day[day] + max(0, late_room.for_day(day)))
  }

  most
}

// How a day's chosen crates compare with the most that it can have.
pub type Hint = room_for(Int) | no_room | too_late | too_many(Int)

pub fn Standing.hint(self, day: Day, chosen: Load, arrives: time.TimeOfDay?) -> Hint {
  more = @most_for(day, chosen, arrives) - chosen.by_day[day]
  if more < 0 { return :too_many(-more) }
  if more > 0 { return :room_for(more) }
  would_be_late = @on_time_limit(arrives) is some(limit) and chosen.by_day[day] >= limit.by_day[day]
  if day == 0 and would_be_late { :too_late } else { :no_room }
}

// While the form has the saved crates, and those fit with the typed arrival, each hint gives just
// the room that the suggestion goes by. They part once other crates are typed, which only the hints
// follow.
pub proof fn hints_agree_with_the_suggestion(
  standing: Standing,
  day: Day,
  arrives: time.TimeOfDay?,
) {
  spec room = standing.room_to_add(arrives)

  require room.fits(Load {}) and standing.on_time.by_day[day] <= standing.saved.by_day[day]

  claim match standing.hint(day, standing.saved, arrives) {
    :room_for(more) => more == room.offered_for(day)
    :no_room | :too_late => room.offered_for(day) == 0
    :too_many(_) => false
  }

  (saved, other_days) = (standing.saved, standing.saved.except_for(day))
  (left, late_left) = standing.left_by(saved, arrives)
  frees_its_crates(standing.room, saved, other_days, day)
  prove standing.room.fits(Load {}) and standing.late_room.fits(Load {})
  if standing.on_time_limit(arrives) is some(limit) {
    frees_its_crates(standing.late_room, saved.minus(limit), other_days.minus(limit), day)
    is_the_smaller(left, late_left, day)
  }
}

// Taking a day's crates off gives that day just as much more room.
proof fn frees_its_crates(room: Room, load: Load, rest: Load, day: Day) {
  require every other: Day {
    rest.by_day[other] == if other == day { 0 } else { load.by_day[other] }
  }

  claim room.after(rest).for_day(day) == room.after(load).for_day(day) + load.by_day[day]

  prove every later: Day {
    later < day or load.due_by(later) == rest.due_by(later) + load.by_day[day]
  }
}

proof fn is_the_smaller(one: Room, other: Room, day: Day) {
  claim one.within(other).for_day(day) == min(one.for_day(day), other.for_day(day))
}
