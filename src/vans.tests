import test_tabs { css }
import server/scenarios { anonymous, becomes_true, move_clock, wait }
import server/two_worlds
import ./entries { Entry }
import ./main { play }
import ./scenes {
  crates_field, filling, join, joined, listing, monday, opening, posted, posted_lobby,
  posted_station, signed_in,
}

fn summary(placements: [Placement]) -> List<Text> {
  placements.map(it => "{it.site_name} {it.load.by_day.map(crates => "{crates}").join("")}")
}

test "the advice allows for everyone's pledges, and says what can't be sold" with scenarios {
  play(() => {
    (dispatcher, ann, bo) = (signed_in("admin"), joined("ann"), joined("bo"))
    (lobby, station) = (posted_lobby(dispatcher), posted_station(dispatcher))
    join(bo, station, opening(4, 0))
    join(ann, lobby, filling(1, 4))
    _ = ann.send(listing([3, 4, 0, 0, 3, 0, 0]))

    found = ann.send(Server.vans.advice())
    expect found.spare.by_day == [3, 4, 0, 0, 2, 0, 0]
    expect summary(found.stops) == ["Station 1300000", "Lobby 0100100"]
    expect found.left_over.by_day == [2, 0, 0, 0, 1, 0, 0]
  })
}

test "what's spare is the van less the driver's pledges at every site" with scenarios {
  play(() => {
    (dispatcher, ann) = (signed_in("admin"), joined("ann"))
    join(ann, posted_lobby(dispatcher), filling(1, 1))
    join(ann, posted_station(dispatcher), opening(2, 1))
    join(ann, posted(dispatcher, "Kiosk", 9, 99), filling(3, 2))
    _ = ann.send(listing([0, 7, 1, 0, 0, 0, 0]))
    expect ann.send(Server.vans.advice()).spare == Load.of(4, 1)
    expect dispatcher.send(Server.vans.still_to_place()).map(van => van.load) == [Load.of(4, 1)]
  })
}

test "of sites that take as much, their own comes first, and then a confirmed one" with scenarios {
  play(() => {
    (dispatcher, ann, bo) = (signed_in("admin"), joined("ann"), joined("bo"))
    [_, second, third] = ["A", "B", "C"].map(name => posted(dispatcher, name, 9, 99)) else never
    _ = ann.send(listing([0, 2, 0, 0, 0, 0, 0]))
    join(bo, second, opening(1, 1))
    expect summary(ann.send(Server.vans.advice()).stops) == ["B 0200000"]
    join(ann, third, filling(1, 1))
    found = ann.send(Server.vans.advice())
    expect summary(found.stops) == ["C 0100000"]
    expect summary(found.alternatives) == ["B 0100000", "A 0100000"]
  })
}

test "today's crates have nowhere to go from 3 pm, and the van starts empty the next day"
    with scenarios {
  play(() => {
    (_, ann) = (posted_station(signed_in("admin")), joined("ann"))
    _ = ann.send(listing([2, 1, 0, 0, 0, 0, 0]))
    wait(6h)
    found = ann.send(Server.vans.advice())
    expect summary(found.stops) == ["Station 0100000"] and found.left_over == Load.of(2, 0)
    wait(9h)
    expect ann.send(Server.vans.advice()).stock.is_empty()
    expect ann.send(listing([1, 0, 0, 0, 0, 0, 0])) fails e and e.message.contains("day is over")
  })
}

test "another driver can't tell what's in a van" with scenarios {
  set_time_limit(5m)
  two_worlds.run(play, worlds => {
    (station, ann, bo) = (posted_station(signed_in("admin")), joined("ann"), joined("bo"))
    secret = listing([0, 3, 0, 0, 0, 0, 0])
    _ = worlds.secretly(owner: ann, outsiders: [bo, anonymous()], () => ann.post_call(secret))
    join(bo, station, filling(1, 1))
  })
}

// ## Through the page

test "a driver lists their van, and follows the plan" with scenarios, test_tabs {
  play(() => {
    dispatcher = signed_in("admin")
    _ = (posted_lobby(dispatcher), posted(dispatcher, "Kiosk", 2, 120))
    tab = joined("ann").open_tab("/van")
    expect tab.is_visible("You haven't joined a visit today.")
    tab.type("Crates for tomorrow", "4")
    tab.type("Crates for Friday", "2")
    tab.click("Save and find sites")
    expect tab.texts(css(".plan strong")) == ["Lobby", "Kiosk"]
    expect tab.texts(css(".plan .badge")) == ["1 × Tue", "2 × Fri", "2 × Tue"]
    expect tab.texts(css(".left-over .badge")) == ["1 × Tue"]

    tab.click("Pledge to Lobby")
    tab.click("Add them")
    tab.click("Join")
    expect tab.count(css(".from-van")) == 0
    tab.click("My van")
    expect tab.texts(css(".plan strong")) == ["Kiosk"]
    expect tab.texts(css(".plan small")) == ["Needs a key holder"]
    expect tab.texts(css(".my-visits a")) == ["Lobby"]
    expect tab.texts(css(".my-visits .load .badge")) == ["1 × Tue", "2 × Fri"]
    expect tab.texts(css(".hint")).filter(hint => hint != "") == ["1 pledged", "2 pledged"]
  })
}

test "My van gives all that's pledged, whether it lists none, fewer or more"
    with scenarios, test_tabs {
  play(() => {
    (dispatcher, ann) = (signed_in("admin"), joined("ann"))
    join(ann, posted_station(dispatcher), filling(3, 1))
    join(ann, posted(dispatcher, "Kiosk", 10, 24), filling(2, 1))
    tab = ann.open_tab("/van")
    five_for_tomorrow: List<Text> = ["", "5 pledged", "", "", "", "", ""]
    expect tab.texts(css(".hint")) == five_for_tomorrow

    tab.type("Crates for tomorrow", "3")
    tab.click("Save and find sites")
    expect tab.texts(css(".hint")) == five_for_tomorrow
    expect tab.is_visible("Every crate in your van is pledged.") and tab.count(css(".plan")) == 0

    tab.type("Crates for tomorrow", "7")
    tab.click("Save and find sites")
    expect tab.texts(css(".hint")) == five_for_tomorrow
    expect tab.texts(css(".plan strong, .plan .badge")) == ["Station", "2 × Tue"]
  })
}

test "crates that are counted but not saved outlast a reload, or a look at another screen"
    with scenarios, test_tabs {
  play(() => {
    (station, ann) = (posted_station(signed_in("admin")), joined("ann"))
    tab = ann.open_tab(each("/van", "/days/{monday}/{station}"))
    tab.click("One more for Friday")
    tab.type("Crates for tomorrow", "3")
    wait(2s)
    if each(true, false) {
      tab.reload()
    } else {
      tab.click("Your account")
      tab.back()
    }

    expect [1, 4].map(day => tab.value(crates_field(day))) == ["3", "1"]
  })
}

test "yesterday's unsaved counts don't come back as today's" with scenarios, test_tabs {
  play(() => {
    tab = joined("ann").open_tab("/van")
    tab.click("One more for tomorrow")
    wait(2s)
    move_clock(24h)
    if each(true, false) { tab.reload() } else { wait(2m) }
    expect tab.value("Crates for tomorrow") == "0"
  })
}

test "a stop in the plan says whether it has a key holder" with scenarios, test_tabs {
  play(() => {
    (station, ann, bo) = (posted_station(signed_in("admin")), joined("ann"), joined("bo"))
    _ = ann.send(listing([0, 2, 0, 0, 0, 0, 0]))
    join(bo, station, filling(1, 1))
    tab = ann.open_tab("/van")
    expect tab.texts(css(".plan small")) == ["Needs a key holder"]
    join(bo, station, opening(1, 1), was: filling(1, 1))
    expect becomes_true(15s, () => tab.texts(css(".plan small")) == ["Has a key holder"])
  })
}

type Few = Int where 0 <= it <= 2

// Two sites together can take more of a day's crates than a van's list can hold.
test "whatever is listed, each row of My van adds up the driver's own pledges for that day" (
  pledges: [[Few; 7]; 2],
  listed: [Few; 7]?,
  is_huge: Bool,
) with scenarios, test_tabs {
  set_time_limit(5m)
  play(() => {
    (dispatcher, ann, bo) = (signed_in("admin"), joined("ann"), joined("bo"))
    var totals = [0; 7]
    for i, crates in pledges {
      var load = Load { by_day: crates.map(count => count) }
      if is_huge { load.by_day[6] += 900 }
      depot = posted(dispatcher, "Depot {i}", 999, 9_999)
      join(ann, depot, Entry { duty: :key_holder, load })
      join(bo, depot, filling(1, i))
      for day in 0..7 { totals[day] += load.by_day[day] }
    }

    if listed is some(crates) { _ = ann.send(listing(crates.map(count => count))) }
    expect ann.open_tab("/van").texts(css(".hint"))
      == totals.map(total => if total == 0 { Text("") } else { "{total} pledged" })
  })
}

test "the grid points each driver to where their own stock would sell" with scenarios, test_tabs {
  play(() => {
    (dispatcher, ann, bo) = (signed_in("admin"), joined("ann"), joined("bo"))
    _ = (posted(dispatcher, "Gym", 3, 24), posted_lobby(dispatcher), posted_station(dispatcher))
    _ = ann.send(listing([6, 0, 0, 0, 0, 0, 0]))
    _ = bo.send(listing([0, 4, 0, 0, 0, 0, 0]))
    (anns, bos) = (ann.open_tab("/"), bo.open_tab("/"))
    expect anns.texts(css(".van-fit")) == ["Take 1 here", "No room", "Take 5 here"]
    expect anns.texts(css(".my-van p"))
      == ["You have 6 crates to place. Station can sell 5 in time."]
    expect bos.texts(css(".van-fit")) == ["Could take 3", "Could take 1", "Take 4 here"]
    bos.click("Gym")
    expect bos.texts(css(".from-van .badge")) == ["3 × Tue"]
  })
}

test "only the dispatcher sees what's still in the vans" with scenarios, test_tabs {
  play(() => {
    (dispatcher, ann, bo) = (signed_in("admin"), joined("ann"), joined("bo"))
    station = posted_station(dispatcher)
    _ = ann.send(listing([0, 5, 0, 1, 0, 0, 0]))
    _ = bo.send(listing([0, 2, 0, 0, 0, 0, 0]))
    join(ann, station, filling(3, 1))
    join(bo, station, filling(2, 1))
    office = dispatcher.open_tab("/")
    expect becomes_true(5s, () => office.texts(css(".spare-vans strong")) == ["ann"])
    expect office.texts(css(".spare-vans .badge")) == ["2 × Tue", "1 × Thu"]
    expect office.is_visible("Drivers have 3 crates that they haven't pledged.")
    expect not bo.open_tab("/").is_visible("Still in vans")
    expect bo.send(Server.vans.still_to_place()) fails e and e.kind is :forbidden
  })
}
