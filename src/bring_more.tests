// The list of who could bring more to a visit.
import calls { Edit }
import time
import server/scenarios { TestClient, kill, move_clock, start }
import ./account { joined, signed_in }
import ./earlier_food { post_again }
import ./entries { filling, join, opening, seen_by }
import ./lateness { arriving }
import ./main { play }
import ./people { invited }
import ./posting { monday, posted, posted_lobby, posted_station, tuesday }
import ./vans { listing }

// Each is a name, and then a digit for each use-by day.
fn lines(dispatcher: TestClient, site_id: Str, date: time.Date = monday) -> List<Text> {
  found = dispatcher.send(Server.vans.could_bring_more(date, site_id))
  found.map(line => "{line.name} {line.load.by_day.map(crates => "{crates}").join("")}")
}

test "only a dispatcher gets the list, since it shows what's in the vans" with scenarios {
  play(() => {
    (station, ann, bo) = (posted_station(signed_in("admin")), joined("ann"), joined("bo"))
    (clerk, _) = invited("clerk", :dispatcher)
    _ = ann.send(listing([0, 3, 0, 0, 0, 0, 0]))
    _ = clerk.send(listing([0, 0, 2, 0, 0, 0, 0]))
    expect lines(clerk, station) == ["ann 0300000", "clerk 0020000"]
    expect lines(bo, station) fails e and e.kind is :forbidden
  })
}

test "the largest total that fits is first, and ties go by name, whatever its case" with scenarios {
  play(() => {
    dispatcher = signed_in("admin")
    lobby = posted_lobby(dispatcher)
    _ = joined("Di").send(listing([0, 9, 0, 0, 0, 0, 0]))
    _ = joined("zed").send(listing([0, 0, 0, 0, 2, 0, 0]))
    _ = joined("ann").send(listing([0, 0, 1, 0, 0, 0, 0]))
    _ = joined("cy").send(listing([9, 0, 0, 0, 0, 0, 0]))
    expect lines(dispatcher, lobby) == ["zed 0000200", "ann 0010000", "Di 0100000"]
  })
}

test "the list holds no room, and looking at it changes nothing" with scenarios {
  play(() => {
    (dispatcher, ann, bo) = (signed_in("admin"), joined("ann"), joined("bo"))
    station = posted_station(dispatcher)
    _ = ann.send(listing([0, 8, 0, 0, 0, 0, 0]))
    before = (seen_by(bo, station), ann.send(Server.vans.advice()))
    expect lines(dispatcher, station) == ["ann 0800000"]
    expect (seen_by(bo, station), ann.send(Server.vans.advice())) == before
    join(bo, station, filling(8, 1))
    expect lines(dispatcher, station).is_empty()
  })
}

test "a line allows for earlier food, until that's marked sold out" with scenarios {
  play(() => {
    (dispatcher, ann) = (signed_in("admin"), joined("ann"))
    lobby = posted_lobby(dispatcher)
    join(ann, lobby, opening(5, 6))
    _ = post_again(dispatcher, lobby, 1)
    _ = ann.send(listing([0, 0, 0, 0, 0, 4, 4], tuesday))
    expect lines(dispatcher, lobby, tuesday) == ["ann 0000001"]
    dispatcher.send(Server.posting.set_sold_out(tuesday, lobby, true))
    expect lines(dispatcher, lobby, tuesday) == ["ann 0000041"]
  })
}

test "a late arrival at one site doesn't count at another" with scenarios {
  play(() => {
    (dispatcher, ann) = (signed_in("admin"), joined("ann"))
    (station, depot) = (posted_station(dispatcher), posted(dispatcher, "Depot", 8, 120))
    _ = ann.send(listing([2, 1, 0, 0, 0, 0, 0]))
    join(ann, station, arriving(15, 0, opening(0, 0)))
    expect lines(dispatcher, station) == ["ann 0100000"]
    expect lines(dispatcher, depot) == ["ann 2100000"]
  })
}

test "after TZ is corrected, a visit goes by the vans that were listed on its own date"
    with scenarios {
  play(() => {
    (dispatcher, ann, bo) = (signed_in("admin"), joined("ann"), joined("bo"))
    station = posted_station(dispatcher)
    _ = ann.send(listing([0, 0, 2, 0, 0, 0, 0]))
    kill()
    start(["TZ=AEST-10"])
    move_clock(5h + 30m)  // It's Tuesday in Brisbane, and Monday's visit is still open.
    _ = bo.send(listing([0, 0, 3, 0, 0, 0, 0], tuesday))
    expect lines(dispatcher, station) == ["ann 0020000"]
    move_clock(10h)
    expect lines(dispatcher, station).is_empty()
  })
}
