import ../share/week { Outlook }

const noon = Moment.epoch() + 12h
const bare = Shelf {}

// An office lobby, which can sell 0, 1, 2, 2, 3, 4 and 5 crates by each day.
fn lobby(space: Int = 6, daily_sales: Int = 10) -> Visit {
  hours = Hours { last_call: noon + 3h, closes: noon + 12h }
  Visit { capacity: Capacity { space, outlook: Outlook.all_alike(daily_sales) }, hours }
}

fn filling(crates: Int, day: Day) -> Entry { Entry { load: Load.of(crates, day) } }

const key_only = Entry { duty: :key_holder }

test "drivers share what a site can sell" {
  var visit = lobby()
  visit.sign_up("ann", filling(1, 1), bare, noon)
  expect visit.sign_up("bo", filling(1, 1), bare, noon) fails Refusal.no_room
  expect visit.sign_up("bo", filling(3, 4), bare, noon) fails Refusal.no_room
  visit.sign_up("bo", filling(2, 4), bare, noon)
  expect visit.pledged() == 3
}

test "long-dated crates stop at the space" {
  var visit = lobby(space: 2)
  expect visit.sign_up("ann", filling(3, 6), bare, noon) fails Refusal.no_room
  visit.sign_up("ann", filling(2, 6), bare, noon)
}

test "a driver's new pledge takes the place of their old one, and a refused one leaves it" {
  var visit = lobby()
  visit.sign_up("ann", filling(4, 6), bare, noon)
  visit.sign_up("ann", filling(5, 6), bare, noon)
  expect visit.sign_up("ann", filling(5, 5), bare, noon) fails Refusal.no_room
  expect visit.entries.values().map(saved => saved.entry()) == [filling(5, 6)]
}

test "a full site can still get a key holder, but only one" {
  var visit = lobby()
  visit.sign_up("ann", filling(5, 6), bare, noon)
  expect visit.key_holder() is none
  visit.sign_up("bo", key_only, bare, noon)
  visit.sign_up("bo", key_only, bare, noon)
  expect visit.key_holder() == "bo"
  expect visit.sign_up("cy", key_only, bare, noon) fails Refusal.key_taken
}

test "a filler has to bring something" {
  var visit = lobby()
  expect visit.sign_up("ann", Entry {}, bare, noon) fails Refusal.no_crates
}

test "after the last call, crates that expire today can be kept but not added" {
  var visit = lobby(daily_sales: 120)
  visit.sign_up("ann", filling(2, 0), bare, noon + 3h - 1ms)
  expect visit.sign_up("bo", filling(1, 0), bare, noon + 3h) fails Refusal.too_late
  expect visit.sign_up("ann", filling(3, 0), bare, noon + 3h) fails Refusal.too_late
  visit.sign_up("ann", Entry { ..filling(2, 0), duty: :key_holder }, bare, noon + 3h)
  visit.sign_up("bo", filling(1, 1), bare, noon + 3h)
}

test "the room on offer shrinks at the last call, and goes at closing or if it's over a cap" {
  var visit = lobby(daily_sales: 120)
  visit.sign_up("ann", filling(2, 0), bare, noon)
  expect room_by_day(visit, noon + 3h - 1ms) == [3, 4, 4, 4, 4, 4, 4]
  expect room_by_day(visit, noon + 3h) == [0, 4, 4, 4, 4, 4, 4]
  expect room_by_day(visit, noon + 12h) == [0, 0, 0, 0, 0, 0, 0]
  visit.capacity = each(Capacity { space: 1, outlook: Outlook.all_alike(120) }, lobby().capacity)
  expect room_by_day(visit, noon) == [0, 0, 0, 0, 0, 0, 0]
}

fn room_by_day(visit: Visit, now: Moment) -> List<Int> {
  List.filled_by(7, day => visit.room_at(none, bare, now).for_day(day))
}
