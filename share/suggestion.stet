// Which of a van's spare crates the form suggests, while its driver is still choosing an arrival.
import ./capacity { Room }
import ./load { Day, Load, last_day }

// The rooms are `Standing.room_to_add` for the saved arrival and the typed one. The plan went by
// the first, and it stands unless the second takes different crates.
pub fn for_arrival(spare: Load, planned: Load, as_saved: Room, as_typed: Room) -> Load {
  claim if is_good_advice(planned, spare, as_saved) { is_good_advice(result, spare, as_typed) }

  (taken_before, taken) = (as_saved.share_of(spare), as_typed.share_of(spare))
  prove every day: Day {
    taken_before.by_day[day] == spare.by_day[day]
      or taken_before.due_by(day) == as_saved.offered_for(day)
  }

  proof if is_good_advice(planned, spare, as_saved) and not planned.is_empty() {
    share_is_never_behind(as_saved, spare, taken_before, planned, last_day)
  }

  if taken == taken_before { planned } else { taken }
}

// These are spare crates that fit, and there are some unless no spare crate would.
spec fn is_good_advice(advised: Load, spare: Load, room: Room) -> Bool {
  if advised.is_empty() {
    every day: Day { spare.by_day[day] == 0 or room.offered_for(day) == 0 }
  } else {
    room.fits(advised) and every day: Day { advised.by_day[day] <= spare.by_day[day] }
  }
}

// No other choice of spare crates that fits has more of them due by any day than `share_of` gives.
proof fn share_is_never_behind(room: Room, spare: Load, share: Load, rival: Load, through: Day) {
  require every day: Day {
    share.by_day[day] == spare.by_day[day] or share.due_by(day) == room.offered_for(day)
  }

  require room.fits(rival) and every day: Day { rival.by_day[day] <= spare.by_day[day] }
  decreases through
  claim every day: Day { day > through or rival.due_by(day) <= share.due_by(day) }

  if through > 0 {
    share_is_never_behind(room, spare, share, rival, through - 1)
  }

  prove rival.due_by(through) <= room.offered_for(through)
}
