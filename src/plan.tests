import ../share/week { Outlook }

import ../share/capacity { Capacity }
import ../share/shelf { Shelf }

const lobby = Capacity { space: 6, outlook: Outlook.all_alike(10) }.empty_room(Shelf {})
const kiosk = Capacity { space: 2, outlook: Outlook.all_alike(120) }.empty_room(Shelf {})

test "short-dated crates go to the busy site, and long-dated ones to the slow one" {
  expect stops_for(Load { by_day: [2, 0, 0, 0, 0, 0, 4] }, [kiosk, lobby])
    == [Stop { site: 1, load: Load.of(4, 6) }, Stop { site: 0, load: Load.of(2, 0) }]
}

test "a tie goes to the earlier site, and no stop is made for nothing" {
  expect stops_for(Load.of(1, 3), [lobby, kiosk]) == [Stop { site: 0, load: Load.of(1, 3) }]
  expect stops_for(Load.of(3, 0), [lobby]).is_empty()
  expect stops_for(Load {}, [lobby]).is_empty() and stops_for(Load.of(1, 3), []).is_empty()
}

// Tries each crate at every site, and at none.
fn most_that_can_be_placed(use_by: [Day], rooms: [Room]) -> Int {
  day = use_by.first() else return 0
  var most = most_that_can_be_placed(use_by[1..], rooms)
  for site, room in rooms {
    if not room.fits(Load.of(1, day)) { continue }
    var rest = rooms.list()
    rest[site] = room.after(Load.of(1, day))
    most = max(most, 1 + most_that_can_be_placed(use_by[1..], rest))
  }

  most
}

type Tight = Int where 1 <= it <= 4
type Slow = Int where 1 <= it <= 30

test "no other way of sharing out the crates places more of them" (
  use_by: [Day; 6],
  sites: [(Tight, Slow); 3],
) {
  rooms = sites.map(
    ((space, daily_sales)) => Capacity {
      space,
      outlook: Outlook.all_alike(daily_sales),
    }.empty_room(Shelf {})
  )
  var spare = Load {}
  for day in use_by { spare.by_day[day] += 1 }
  expect stops_for(spare, rooms).sum(stop => stop.load.total())
    == most_that_can_be_placed(use_by, rooms)
}
