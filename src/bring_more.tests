// The list of who could bring more to a visit.
import test_tabs { BrowserTab, css }
import time
import server/scenarios { TestClient, becomes_true, move_clock, wait }
import ../share/load { Load }
import ../share/week { Week }
import ./entries { Entry }
import ./main { play }
import ./people
import ./posting
import ./scenes {
  add_site, arriving, filling, invited, join, joined, listing, march, monday, opening, post_again,
  posted, posted_lobby, posted_station, posted_warehouse, restart_in, seen_by, set_sales, signed_in,
  tuesday, visit_tab,
}
import ./sites
import ./vans

// Each is a name, and then a digit for each use-by day.
fn lines(dispatcher: TestClient, site_id: Str, date: time.Date = monday) -> List<Text> {
  found = dispatcher.send(Server.vans.could_bring_more(date, site_id))
  found.map(line => "{line.name} {line.load.by_day.map(crates => "{crates}").join("")}")
}

test "only a dispatcher gets the list, since it shows what's in the vans" with scenarios {
  play(() => {
    (station, ann, bo) = (posted_station(signed_in("admin")), joined("ann"), joined("bo"))
    (clerk, _) = invited("clerk", :dispatcher)
    _ = ann.send(listing([0, 3, 0, 0, 0, 0, 0]))
    _ = clerk.send(listing([0, 0, 2, 0, 0, 0, 0]))
    expect lines(clerk, station) == ["ann 0300000", "clerk 0020000"]
    expect lines(bo, station) fails e and e.kind is :forbidden
  })
}

test "the largest total that fits is first, and ties go by name, whatever its case" with scenarios {
  play(() => {
    dispatcher = signed_in("admin")
    lobby = posted_lobby(dispatcher)
    _ = joined("Di").send(listing([0, 9, 0, 0, 0, 0, 0]))
    _ = joined("zed").send(listing([0, 0, 0, 0, 2, 0, 0]))
    _ = joined("ann").send(listing([0, 0, 1, 0, 0, 0, 0]))
    _ = joined("cy").send(listing([9, 0, 0, 0, 0, 0, 0]))
    expect lines(dispatcher, lobby) == ["zed 0000200", "ann 0010000", "Di 0100000"]
  })
}

test "the list holds no room, and looking at it changes nothing" with scenarios {
  play(() => {
    (dispatcher, ann, bo) = (signed_in("admin"), joined("ann"), joined("bo"))
    station = posted_station(dispatcher)
    _ = ann.send(listing([0, 8, 0, 0, 0, 0, 0]))
    before = (seen_by(bo, station), ann.send(Server.vans.advice()))
    expect lines(dispatcher, station) == ["ann 0800000"]
    expect (seen_by(bo, station), ann.send(Server.vans.advice())) == before
    join(bo, station, filling(8, 1))
    expect lines(dispatcher, station).is_empty()
  })
}

test "a line allows for earlier food, until that's marked sold out" with scenarios {
  play(() => {
    (dispatcher, ann) = (signed_in("admin"), joined("ann"))
    lobby = posted_lobby(dispatcher)
    join(ann, lobby, opening(5, 6))
    _ = post_again(dispatcher, lobby, 1)
    _ = ann.send(listing([0, 0, 0, 0, 0, 4, 4], tuesday))
    expect lines(dispatcher, lobby, tuesday) == ["ann 0000001"]
    dispatcher.send(Server.posting.set_sold_out(tuesday, lobby, true))
    expect lines(dispatcher, lobby, tuesday) == ["ann 0000041"]
  })
}

test "a late arrival at one site doesn't count at another" with scenarios {
  play(() => {
    (dispatcher, ann) = (signed_in("admin"), joined("ann"))
    (station, depot) = (posted_station(dispatcher), posted(dispatcher, "Depot", 8, 120))
    _ = ann.send(listing([2, 1, 0, 0, 0, 0, 0]))
    join(ann, station, arriving(15, 0, opening(0, 0)))
    expect lines(dispatcher, station) == ["ann 0100000"]
    expect lines(dispatcher, depot) == ["ann 2100000"]
  })
}

test "after TZ is corrected, a visit goes by the vans that were listed on its own date"
    with scenarios {
  play(() => {
    (dispatcher, ann, bo) = (signed_in("admin"), joined("ann"), joined("bo"))
    station = posted_station(dispatcher)
    _ = ann.send(listing([0, 0, 2, 0, 0, 0, 0]))
    restart_in("AEST-10")
    move_clock(5h + 30m)  // It's Tuesday in Brisbane, and Monday's visit is still open.
    _ = bo.send(listing([0, 0, 3, 0, 0, 0, 0], tuesday))
    expect lines(dispatcher, station) == ["ann 0020000"]
    move_clock(10h)
    expect lines(dispatcher, station).is_empty()
  })
}

// ## Through the page

const no_lines = "No listed crates would fit and sell here."

// Each line's name, total and crates, or else what's said in their place.
fn shown(tab: BrowserTab) -> Text {
  tab.texts(css(".could-bring-more :is(strong, small, .badge, p)")).join(", ")
}

fn soon_shows(tab: BrowserTab, text: Str) -> Bool { becomes_true(5s, () => shown(tab) == text) }

test "the list follows a pledge and the site's space, without a reload" with scenarios, test_tabs {
  play(() => {
    (dispatcher, friday) = (signed_in("admin"), march(5))
    warehouse = posted_warehouse(dispatcher, 5)
    (ann, bo, _) = (joined("Ann"), joined("Bo"), joined("Cy"))
    _ = ann.send(listing([0, 0, 7, 0, 0, 0, 0], friday))
    _ = bo.send(listing([0, 0, 0, 2, 0, 4, 0], friday))
    tab = visit_tab(dispatcher, warehouse, friday)
    expect tab.texts(css("h2"))[..3] == ["Dispatch", "Drivers", "Could bring more"]
    expect shown(tab) == "Bo, 6 crates, 2 × Mon, 4 × Wed, Ann, 1 crate, 1 × Sun"

    join(bo, warehouse, Entry { load: Load { by_day: [0, 0, 0, 2, 0, 4, 0] } }, date: friday)
    expect soon_shows(tab, "Ann, 1 crate, 1 × Sun")
    tab.type("Space, in crates", "6")
    tab.click("Save space")
    expect shown(tab) == no_lines
  })
}

test "the same crates show at two sites, until they're pledged at either"
    with scenarios, test_tabs {
  play(() => {
    (dispatcher, friday) = (signed_in("admin"), march(5))
    warehouse = posted_warehouse(dispatcher, 5)
    (gym, ann) =
      (add_site(dispatcher, "Gym", Week { sales: [16, 16, 16, 16, 16, 30, 30] }), joined("Ann"))
    dispatcher.send(Server.posting.post(friday, gym, 6))
    _ = ann.send(listing([0, 0, 0, 3, 0, 0, 0], friday))
    tabs = [warehouse, gym].map(site => visit_tab(dispatcher, site, friday))
    for tab in tabs { expect shown(tab) == "Ann, 3 crates, 3 × Mon" }
    join(ann, gym, filling(2, 3), date: friday)
    for tab in tabs { expect soon_shows(tab, "Ann, 1 crate, 1 × Mon") }
  })
}

test "each line has as many as fit, earliest first, and is then accepted"
    with scenarios, test_tabs {
  play(() => {
    move_clock(3h)
    (dispatcher, bo, ann) = (signed_in("admin"), joined("Bo"), joined("Ann"))
    lobby = posted_lobby(dispatcher)
    _ = bo.send(listing([0, 0, 0, 0, 0, 0, 5]))
    _ = ann.send(listing([1, 2, 0, 0, 0, 0, 9]))
    tab = visit_tab(dispatcher, lobby)
    expect shown(tab) == "Ann, 5 crates, 1 × Tue, 4 × Sun+, Bo, 5 crates, 5 × Sun+"
    join(ann, lobby, Entry { load: Load { by_day: [0, 1, 0, 0, 0, 0, 4] } })
    expect soon_shows(tab, no_lines)
  })
}

test "a line goes by the driver's saved arrival, and from 3 pm all are late"
    with scenarios, test_tabs {
  play(() => {
    (dispatcher, ann, bo) = (signed_in("admin"), joined("Ann"), joined("Bo"))
    warehouse = posted_warehouse(dispatcher, 1)
    for driver in [ann, bo] { _ = driver.send(listing([1, 4, 0, 0, 0, 0, 0])) }
    join(ann, warehouse, arriving(16, 0, opening(0, 0)))
    move_clock(2h + 59m)
    tab = visit_tab(dispatcher, warehouse)
    expect shown(tab) == "Bo, 3 crates, 1 × Mon, 2 × Tue, Ann, 2 crates, 2 × Tue"
    wait(1m)
    expect soon_shows(tab, "Ann, 2 crates, 2 × Tue, Bo, 2 crates, 2 × Tue")
  })
}

test "a disabled account has no line, a finished visit no list, and yesterday's van no crates"
    with scenarios, test_tabs {
  play(() => {
    (dispatcher, ann, (bo, bo_id)) = (signed_in("admin"), joined("Ann"), invited("Bo"))
    warehouse = posted_warehouse(dispatcher, 1)
    for driver in [ann, bo] { _ = driver.send(listing([0, 0, 0, 0, 2, 0, 0])) }
    tab = visit_tab(dispatcher, warehouse)
    expect shown(tab) == "Ann, 2 crates, 2 × Fri, Bo, 2 crates, 2 × Fri"
    dispatcher.send(Server.people.set_disabled(bo_id, true))
    expect soon_shows(tab, "Ann, 2 crates, 2 × Fri")

    move_clock(24h)
    expect becomes_true(2m, () => not tab.is_visible("Could bring more"))
    expect tab.is_visible("Drivers") and shown(tab) == ""
    tab.visit("/days/{post_again(dispatcher, warehouse, 1, space: 12)}/{warehouse}")
    expect shown(tab) == no_lines
    _ = ann.send(listing([0, 0, 0, 2, 0, 0, 0], tuesday))
    expect soon_shows(tab, "Ann, 2 crates, 2 × Fri")
  })
}

test "the list follows the site's figures and closed dates, and an account that's enabled again"
    with scenarios, test_tabs {
  play(() => {
    (dispatcher, (ann, ann_id)) = (signed_in("admin"), invited("Ann"))
    warehouse = posted_warehouse(dispatcher, 1)
    _ = ann.send(listing([0, 9, 0, 0, 0, 0, 0]))
    dispatcher.send(Server.people.set_disabled(ann_id, true))
    tab = visit_tab(dispatcher, warehouse)
    expect shown(tab) == no_lines
    dispatcher.send(Server.people.set_disabled(ann_id, false))
    expect soon_shows(tab, "Ann, 3 crates, 3 × Tue")
    set_sales(dispatcher, 60, weekdays: [1])
    expect soon_shows(tab, "Ann, 6 crates, 6 × Tue")
    dispatcher.send(Server.sites.set_closed(warehouse, tuesday, tuesday, true))
    expect soon_shows(tab, "Ann, 1 crate, 1 × Tue")
  })
}

test "a driver's screen has their own crates in the form, and no list" with scenarios, test_tabs {
  play(() => {
    (station, ann, bo) = (posted_station(signed_in("admin")), joined("Ann"), joined("Bo"))
    _ = ann.send(listing([0, 3, 0, 0, 0, 0, 0]))
    _ = bo.send(listing([0, 0, 2, 0, 0, 0, 0]))
    tab = visit_tab(bo, station)
    expect tab.texts(css(".from-van .badge")) == ["2 × Wed"]
    expect not tab.is_visible("Could bring more") and not tab.screen().contains("Ann")
  })
}

test "this list ignores a name's case, but Still in vans and Drivers put capitals first"
    with scenarios, test_tabs {
  play(() => {
    dispatcher = signed_in("admin")
    station = posted_station(dispatcher)
    for driver in ["bo", "Zed", "Ann"].map(name => joined(name)) {
      _ = driver.send(listing([0, 3, 0, 0, 0, 0, 0]))
      join(driver, station, filling(1, 1))
    }

    tab = visit_tab(dispatcher, station)
    expect shown(tab) == "Ann, 2 crates, 2 × Tue, bo, 2 crates, 2 × Tue, Zed, 2 crates, 2 × Tue"
    expect tab.texts(css(".crew strong")) == ["Ann", "Zed", "bo"]
    tab.visit("/")
    expect becomes_true(5s, () => tab.texts(css(".spare-vans strong")) == ["Ann", "Zed", "bo"])
    expect tab.texts(css(".spare-vans .badge")) == ["2 × Tue", "2 × Tue", "2 × Tue"]
  })
}
