import time
import server/scenarios { move_clock }
import ./account { joined, signed_in }
import ./entries { Entry, filling, join, joining, room_of, seen_by }
import ./main { play }
import ./posting { posted }

fn big_station() -> Text { posted(signed_in("admin"), "Station", 30, 120) }

fn arriving(hour: Int, minute: Int, entry: Entry) -> Entry {
  Entry { ..entry, arrives: time.TimeOfDay.of(hour, minute, 0) }
}

test "crates that are added from 3 pm get none of the afternoon's sales" with scenarios {
  play(() => {
    (station, ann, bo) = (big_station(), joined("ann"), joined("bo"))
    move_clock(5h + 59m)
    expect room_of(seen_by(ann, station)) == [5, 15, 25, 30, 30, 30, 30]
    move_clock(each(1m, 8h + 51m))
    expect ann.send(joining(station, filling(each(11, 15), 1))) fails e
      and e.message.contains("late")
    expect room_of(seen_by(ann, station)) == [0, 10, 20, 30, 30, 30, 30]
    join(ann, station, filling(10, 1))
    expect bo.send(joining(station, filling(1, 1))) fails e and e.message.contains("late")
  })
}

test "crates that arrive from 3 pm can't be dated today" with scenarios {
  play(() => {
    (station, ann) = (big_station(), joined("ann"))
    late = each(arriving(23, 30, filling(5, 0)), arriving(15, 0, filling(5, 0)))
    in_time = arriving(14, 59, filling(5, 0))
    expect ann.send(joining(station, late)) fails e and e.message.contains("late")
    join(ann, station, in_time)
    expect ann.send(joining(station, late, was: in_time)) fails e and e.message.contains("late")
  })
}
