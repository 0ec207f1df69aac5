import time
import server/scenarios { TestClient, move_clock }
import ./account { joined, signed_in }
import ./entries { filling, join, joining, opening, room_of, seen_by }
import ./main { play }
import ./posting { monday, posted_lobby, tuesday }
import ./roster

// Goes on to this many days after Monday, and posts the site again.
pub fn post_again(dispatcher: TestClient, site_id: Str, days: Int, space: Int = 6) -> time.Date {
  date = monday.plus_days(days) else panic("no such date")
  while dispatcher.send(Server.roster.on_date(none)).date < date { move_clock(24h) }
  dispatcher.send(Server.posting.post(date, site_id, space))
  date
}

test "sales that Monday's food needs aren't promised again on Tuesday" with scenarios {
  play(() => {
    (dispatcher, ann) = (signed_in("admin"), joined("ann"))
    lobby = posted_lobby(dispatcher)
    join(ann, lobby, opening(5, 6))
    before = seen_by(ann, lobby, post_again(dispatcher, lobby, 1))
    expect ann.send(joining(lobby, opening(4, 5), date: tuesday)) fails e
      and e.message == "None of your crates dated Sunday would sell in time here."
    expect seen_by(ann, lobby, tuesday) == before
    expect room_of(before) == [0, 0, 0, 0, 0, 0, 1]
    join(ann, lobby, filling(1, 6), date: tuesday)
  })
}
