const lobby = Capacity { space: 6, outlook: Outlook.all_alike(10) }
const station = Capacity { space: 8, outlook: Outlook.all_alike(120) }

fn room_by_day(room: Room) -> List<Int> { List.filled_by(7, day => room.for_day(day)) }

test "a slow lobby takes several long-dated crates, but only one that expires tomorrow" {
  expect room_by_day(lobby.empty_room(Shelf {})) == [0, 1, 2, 2, 3, 4, 5]
}

test "a busy site is limited by its space, except on the afternoon itself" {
  expect room_by_day(station.empty_room(Shelf {})) == [5, 8, 8, 8, 8, 8, 8]
}

test "a short-dated crate uses up sales that later ones would have had" {
  expect room_by_day(lobby.empty_room(Shelf {}).after(Load.of(1, 1))) == [0, 0, 1, 1, 2, 3, 4]
}

test "a short-dated crate can't push out later ones that were pledged first" {
  expect room_by_day(lobby.empty_room(Shelf {}).after(Load.of(3, 4))) == [0, 0, 0, 0, 0, 1, 2]
}

// Sells the food half a day at a time, oldest first, and says whether any is thrown away. It counts
// in halves of an item, so that an odd number of sales divides evenly.
fn is_any_wasted(daily_sales: Int, load: Load) -> Bool {
  var shelves = load.by_day.map(crates => crates * 24)
  for today in 0..7 {
    var customers = if today == 0 { daily_sales } else { 2 * daily_sales }
    for use_by in today..7 {
      sold = min(customers, shelves[use_by])
      shelves[use_by] -= sold
      customers -= sold
    }

    if shelves[today] > 0 { return true }
  }

  false
}

type Few = Int where 0 <= it <= 3
type Modest = Int where 1 <= it <= 100

test "a load fits exactly if there's space and a day-by-day sale wastes none of it" (
  crates: [Few; 7],
  space: Modest,
  daily_sales: Modest,
) {
  var load = Load {}
  for day in 0..7 { load.by_day[day] = crates[day] }
  is_fine = crates.sum(count => Int(count)) <= space and not is_any_wasted(daily_sales, load)
  expect Capacity { space, outlook: Outlook.all_alike(daily_sales) }.empty_room(Shelf {}).fits(load)
    == is_fine
}

test "a site that's over one day's cap has no room for any day" {
  overfull = lobby.empty_room(Shelf {}).after(Load.of(2, 1))
  expect every day in 0..7 { overfull.offered_for(day) == 0 }
  expect overfull.share_of(Load.of(1, 6)).is_empty()
}
