import test_tabs { css }
import server/scenarios { move_clock }
import ../share/load { Load }
import ./entries { Entry }
import ./main { play }
import ./scenes {
  arriving, filling, join, joined, joining, listing, opening, post_again, posted_big_station,
  posted_lobby, room_of, seen_by, signed_in, visit_tab,
}
import ./vans

test "crates that are added from 3 pm get none of the afternoon's sales" with scenarios {
  play(() => {
    (station, ann, bo) = (posted_big_station(signed_in("admin")), joined("ann"), joined("bo"))
    move_clock(5h + 59m)
    expect room_of(seen_by(ann, station)) == [5, 15, 25, 30, 30, 30, 30]
    move_clock(each(1m, 8h + 51m))
    expect ann.send(joining(station, filling(each(11, 15), 1))) fails e
      and e.message.contains("late")
    expect room_of(seen_by(ann, station)) == [0, 10, 20, 30, 30, 30, 30]
    join(ann, station, filling(10, 1))
    expect bo.send(joining(station, filling(1, 1))) fails e and e.message.contains("late")
  })
}

test "crates that arrive from 3 pm can't be dated today" with scenarios {
  play(() => {
    (station, ann) = (posted_big_station(signed_in("admin")), joined("ann"))
    late = each(arriving(23, 30, filling(5, 0)), arriving(15, 0, filling(5, 0)))
    in_time = arriving(14, 59, filling(5, 0))
    expect ann.send(joining(station, late)) fails e and e.message.contains("late")
    join(ann, station, in_time)
    expect ann.send(joining(station, late, was: in_time)) fails e and e.message.contains("late")
  })
}

test "crates that were on time still are after 3 pm" with scenarios {
  play(() => {
    (station, ann, bo) = (posted_big_station(signed_in("admin")), joined("ann"), joined("bo"))
    join(ann, station, filling(15, 1))
    move_clock(7h)
    with_key = Entry { duty: :key_holder, load: Load { by_day: [0, 15, 0, 0, 0, 0, 1] } }
    join(ann, station, with_key, was: filling(15, 1))
    join(
      ann,
      station,
      Entry { ..with_key, load: Load { by_day: [0, 5, 0, 0, 0, 0, 1] } },
      was: with_key,
    )
    join(bo, station, filling(10, 1))
  })
}

test "late crates come off first, and on-time ones that come off can't be put back" with scenarios {
  play(() => {
    (station, ann) = (posted_big_station(signed_in("admin")), joined("ann"))
    var pledged = 2
    join(ann, station, filling(pledged, 1))
    move_clock(6h)
    for (crates, room) in [(8, 4), (3, 9), (1, 10), (2, 9)] {
      join(ann, station, filling(crates, 1), was: filling(pledged, 1))
      pledged = crates
      expect room_of(seen_by(ann, station))[1] == room
    }
  })
}

test "an earlier or blank arrival makes crates on time again, but only before 3 pm" with scenarios {
  play(() => {
    (station, ann) = (posted_big_station(signed_in("admin")), joined("ann"))
    late = arriving(18, 0, filling(10, 1))
    join(ann, station, late)
    (delay, room) = each((5h, 5), (6h, 0))
    move_clock(delay)
    join(ann, station, each(filling(10, 1), arriving(14, 0, filling(10, 1))), was: late)
    move_clock(1h)
    expect room_of(seen_by(ann, station))[1] == room
  })
}

test "late crates leave more earlier food" with scenarios {
  play(() => {
    (dispatcher, ann) = (signed_in("admin"), joined("ann"))
    lobby = posted_lobby(dispatcher)
    move_clock(7h)
    join(ann, lobby, opening(5, 6))
    expect seen_by(ann, lobby, post_again(dispatcher, lobby, 3)).earlier_items
      == [0, 0, 0, 35, 0, 0, 0]
  })
}

test "a driver's plan allows for their own saved arrival" with scenarios {
  play(() => {
    (station, ann, bo) = (posted_big_station(signed_in("admin")), joined("ann"), joined("bo"))
    join(ann, station, arriving(18, 0, opening(0, 0)))
    for (driver, planned) in [(ann, [0, 10]), (bo, [2, 12])] {
      _ = driver.send(listing([2, 12, 0, 0, 0, 0, 0]))
      expect driver.send(Server.vans.advice()).stops[0].load.by_day[..2] == planned
    }
  })
}

// ## Through the page

test "from 3 pm, the chart only leaves room for late crates" with scenarios, test_tabs {
  play(() => {
    (station, ann, bo) = (posted_big_station(signed_in("admin")), joined("ann"), joined("bo"))
    join(ann, station, filling(2, 0))
    move_clock(6h)
    join(bo, station, filling(3, 1))
    tab = visit_tab(ann, station)
    expect tab.texts(css(".sales-chart b"))[..4] == ["2 of 2", "5 of 12", "5 of 22", "5 of 30"]
    expect tab.is_visible("Late, and on sale from the next morning: 3 crates")
  })
}
