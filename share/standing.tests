// src/entry_form.tests has the hints at visits that are within their caps.
const plenty = Room { slack: [9; 7] }
const overfull = Room { slack: [-1, 1, 9, 9, 9, 9, 9] }

fn newcomer(room: Room, late_room: Room) -> Standing {
  Standing { room, late_room, saved: Load {}, on_time: Load {}, is_past_last_call: true }
}

test "where the others have overfilled the room, the hints still point out too many crates" {
  standing = newcomer(overfull, plenty)
  expect standing.hint(1, Load.of(3, 1), none) == :too_many(2)
  expect standing.hint(2, Load.of(3, 2), none) == :no_room
}

test "where they've overfilled the late room, no day has room, and no late crate is blamed" {
  standing = newcomer(plenty, overfull)
  expect standing.hint(0, Load.of(1, 0), none) == :too_late
  expect standing.hint(1, Load.of(3, 1), none) == :no_room
  expect standing.hint(2, Load {}, none) == :no_room
}
