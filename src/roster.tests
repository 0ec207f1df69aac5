import test_tabs { BoundingBox, BrowserTab, css }
import server/scenarios { TestClient, anonymous, becomes_true, checkpoint, wait }
import ../share/week { Week }
import ./entries { Entry }
import ./main { play }
import ./people
import ./posting
import ./reset
import ./samples
import ./scenes {
  add_site, arriving, filling, join, joined, listing, mailed_code, monday, opening, posted,
  posted_lobby, posted_station, signed_in, tuesday,
}

// The station is confirmed, and has 5 of its 8 crates. The lobby has 3, but no key holder, and
// nobody has joined the gym. This returns Ann.
fn busy_monday() -> TestClient {
  (dispatcher, ann, bo) = (signed_in("admin"), joined("ann"), joined("bo"))
  (station, lobby) = (posted_station(dispatcher), posted_lobby(dispatcher))
  _ = posted(dispatcher, "Gym", 3, 16)
  join(ann, station, filling(2, 0))
  join(bo, station, Entry { ..opening(3, 2), arrives: time.TimeOfDay.of(14, 30, 0) })
  join(ann, lobby, filling(3, 4))
  ann
}

// The room at each site, as seven digits.
fn room_shown(tab: BrowserTab) -> List<Text> {
  tab.texts(css(".room-strip b")).chunks(7).list().map(digits => digits.join(""))
}

test "the grid shows pledges, room and the sites that lack a key holder" with scenarios, test_tabs {
  play(() => {
    tab = busy_monday().open_tab("/")
    expect tab.texts(css(".stats dd")) == ["1 of 3", "2", "8", "8"]
    expect tab.texts(css(".site-name")) == ["Gym", "Lobby", "Station"]
    expect tab.texts(css(".key-status > span"))
      == ["Needs a key holder", "Needs a key holder", "Confirmed"]
    expect tab.has_text(css(".key-status small"), "bo, 2:30")
    expect tab.texts(css(".chips > span")) == ["Nobody", "You 3", "bo 3", "You 2"]
    expect tab.texts(css(".space span")) == ["0 of 3", "3 of 6", "5 of 8"]
    expect tab.count(css(`.bar [style*="width: 62%"]`)) == 1
    expect room_shown(tab) == ["0233333", "0000012", "3333333"]

    tab.type("Search sites or drivers", "bo")
    expect becomes_true(2s, () => tab.texts(css(".site-name")) == ["Station"])
  })
}

test "every screen names whoever has the key now, and stops when they give it up"
    with scenarios, test_tabs {
  play(() => {
    (station, ann, bo) = (posted_station(signed_in("admin")), joined("ann"), joined("bo"))
    join(ann, station, opening(1, 1))
    join(bo, station, filling(1, 1))
    tab = bo.open_tab(each("/", "/van", "/days/{monday}/{station}"))
    expect tab.texts(css(".key-status small")) == ["ann"]
    join(ann, station, filling(1, 1), was: opening(1, 1))
    expect becomes_true(15s, () => tab.texts(css(".key-status > span")) == ["Needs a key holder"])
    expect tab.count(css(".key-status small")) == 0
    join(bo, station, opening(1, 1), was: filling(1, 1))
    expect becomes_true(15s, () => tab.texts(css(".key-status small")) == ["bo"])
    expect tab.texts(css(".key-status > span")) == ["Confirmed"]
  })
}

test "the sites that lack a key holder come first, and can be shown alone"
    with scenarios, test_tabs {
  play(() => {
    (dispatcher, ann) = (signed_in("admin"), joined("ann"))
    join(ann, posted_lobby(dispatcher), opening(0, 1))
    join(ann, posted_station(dispatcher), filling(2, 1))
    tab = ann.open_tab("/")
    expect tab.texts(css(".site-name")) == ["Station", "Lobby"]
    tab.click(css(".grid-tools button"))
    tab.click(css("[role=menuitemcheckbox], label", showing: "No key holder"))
    expect tab.texts(css(".site-name")) == ["Station"]
  })
}

test "no day's room is cut off, on a desk or a phone" with scenarios, test_tabs {
  play(() => {
    ann = busy_monday()
    _ = ann.send(listing([0, 2, 0, 0, 0, 0, 0]))
    (tab, width) = (ann.open_tab("/"), each(1280, 360))
    tab.resize(width, 800)
    expect not tab.overflows_horizontally(css("body"))
    cells = tab.bounding_boxes(css("td:has(.room-strip)"))
    sundays = tab.bounding_boxes(css(".room-strip li:last-child"))
    expect cells.size == 3
    for i, cell in cells {
      expect sundays[i].x + sundays[i].width <= cell.x + cell.width + 0.5 <= F64(width)
    }
  })
}

// Someone whose name couldn't be part of an email address.
fn driver_named(name: Str) -> TestClient {
  since = checkpoint()
  signed_in("admin").send(Server.people.invite(name, "cy@example.com", :driver))
  anonymous().send(Server.reset.set_password(mailed_code("cy", since), "a-password"))
  signed_in("cy")
}

fn is_inside(inner: BoundingBox, outer: BoundingBox, window_width: Int) -> Bool {
  outer.x <= inner.x
    and inner.x + inner.width <= min(outer.x + outer.width, F64(window_width)) + 0.5
    and outer.y <= inner.y
    and inner.y + inner.height <= outer.y + outer.height + 0.5
}

const status_cell = css("td:has(.key-status)")
const drivers_cell = css("td:has(.driver)")

test "a long name doesn't cut off the key holder's arrival or their crates"
    with scenarios, test_tabs {
  set_time_limit(2m)
  play(() => {
    (station, ann) = (posted(signed_in("admin"), "Central Station", 20, 400), joined("ann"))
    holder = driver_named(each("Christopher Montgomery", "W".repeat(100)))
    join(holder, station, arriving(16, 30, opening(12, 2)))
    _ = ann.send(listing([0, 0, 3, 0, 0, 0, 0]))
    tab = ann.open_tab("/")
    for width in [1440, 1024, 820, 360] {
      tab.resize(width, 900)
      expect tab.has_text(status_cell, "4:30 PM") and not tab.overflows_horizontally(status_cell)
      count = tab.bounding_box(css(".driver b", text: "12"))
      expect is_inside(count, tab.bounding_box(drivers_cell), width)
    }
  })
}

// The widest time and count, with each way that a name of the greatest length can break, or can't.
test "on every screen, at any width, no name pushes an arrival or a count out of sight"
    with scenarios, test_tabs {
  set_time_limit(5m)
  play(() => {
    (depot, ann) = (posted(signed_in("admin"), "Depot", 999, 9_999), joined("ann"))
    name = each("W", "Ana María ", "王", "مريم ")
    holder = driver_named(name.repeat(100 / name.char_count()))
    join(holder, depot, arriving(22, 48, opening(888, 2)))
    join(ann, depot, filling(100, 2))
    viewer = each(ann, holder)
    _ = viewer.send(listing([0, 0, 0, 3, 0, 0, 0]))
    tab = viewer.open_tab("/")
    for address in ["/", "/van", "/days/{monday}/{depot}"] {
      tab.visit(address)
      for width in 360..=1440 by 60 {
        tab.resize(width, 900)
        arrival = tab.bounding_box(css(".arrival", text: "10:48 PM"))
        expect is_inside(arrival, tab.bounding_box(css(".key-status")), width)
        expect not tab.overflows_horizontally(css("html, .card, .key-status, .key-status small"))
        if address != "/" { continue }
        cell = tab.bounding_box(status_cell)
        expect is_inside(tab.bounding_box(css(".key-status small")), cell, width)
        for count in ["888", "100"] {
          box = tab.bounding_box(css(".driver b", text: count))
          expect is_inside(box, tab.bounding_box(drivers_cell), width)
        }
      }
    }
  })
}

test "a short name's row is no taller than one with no drivers" with scenarios, test_tabs {
  play(() => {
    tab = busy_monday().open_tab("/")
    for width in [1440, 1024, 820] {
      tab.resize(width, 900)
      heights = tab.bounding_boxes(css("tr:has(.site-name)")).map(row => row.height)
      expect heights == List.filled(3, heights[0])
    }
  })
}

test "an open grid follows other drivers, the last call and midnight" with scenarios, test_tabs {
  play(() => {
    (station, ann, bo) = (posted_station(signed_in("admin")), joined("ann"), joined("bo"))
    wait(5h + 55m)
    tab = ann.open_tab("/")
    join(bo, station, opening(1, 1))
    expect becomes_true(15s, () => room_shown(tab) == ["5777777"])
    wait(7m)
    expect room_shown(tab) == ["0777777"]

    tab.close()
    wait(8h + 55m)
    late = ann.open_tab("/")
    expect late.is_visible("Monday, March 1, 2027")
    wait(5m)
    expect late.is_visible("Tuesday, March 2, 2027") and late.has_text(css(".empty"), "Nothing is")
  })
}

test "a visit shows who brings what, and what's due by each day" with scenarios, test_tabs {
  play(() => {
    tab = busy_monday().open_tab("/")
    tab.click("Station")
    expect tab.texts(css(".crew strong")) == ["bo", "ann"]
    expect tab.texts(css(".crew .load")) == ["3 × Wed", "2 × Mon"]
    expect tab.texts(css(".sales-chart b"))
      == ["2 of 5", "2 of 8", "5 of 8", "5 of 8", "5 of 8", "5 of 8", "5 of 8"]
    expect tab.count(css(`.limit[style*="height: 100%"]`)) == 6
    expect tab.count(css(`.due[style*="height: 25%"]`)) == 2
    expect tab.is_visible(
      "It has space for 8 crates, and sells about 120 items a day. A crate holds 12."
    )
  })
}

test "a driver withdraws, and the dispatcher releases the key holder" with scenarios, test_tabs {
  play(() => {
    (tab, office) = (busy_monday().open_tab("/"), signed_in("admin").open_tab("/"))
    tab.click("Station")
    expect not tab.is_visible("Release bo")
    tab.click("Withdraw ann")
    tab.click(css("dialog .danger"))
    expect tab.texts(css(".crew strong")) == ["bo"]

    office.click("Station")
    office.click("Release bo")
    expect office.is_visible("The visit won't be confirmed until someone else takes the key.")
    office.click(css("dialog .danger"))
    expect becomes_true(15s, () => tab.is_visible("Needs a key holder"))
  })
}

test "an earlier day's roster can be read, and offers no room" with scenarios, test_tabs {
  play(() => {
    ann = busy_monday()
    wait(24h)
    dispatcher = signed_in("admin")
    court = add_site(dispatcher, "Court", Week.all_alike(20))
    dispatcher.send(Server.posting.post(tuesday, court, 4))
    wait(48h)
    tab = ann.open_tab("/")
    tab.click("Mar 2")
    expect tab.texts(css(".site-name")) == ["Court"]
    tab.click("Mar 1")
    expect tab.texts(css(".stats dd")) == ["1 of 3", "2", "8"]
    expect tab.texts(css(".key-status > span"))
      == ["Had no key holder", "Had no key holder", "Confirmed"]
    expect room_shown(tab).is_empty()
    tab.click("Station")
    expect tab.texts(css(".crew strong")) == ["bo", "ann"] and tab.count(css("main button")) == 0
  })
}

test "only a dispatcher loads the samples, and only once" with scenarios, test_tabs {
  play(() => {
    (dispatcher, ann) = (signed_in("admin"), joined("ann"))
    expect not ann.open_tab("/").is_visible("Load sample sites")
    expect ann.send(Server.samples.load()) fails e and e.kind is :forbidden
    tab = dispatcher.open_tab("/")
    tab.click("Load sample sites")
    expect tab.texts(css(".stats dd")) == ["0 of 6", "6", "0", "37"]
    expect dispatcher.send(Server.samples.load()) fails e and e.message.contains("no sites")
  })
}

test "a visitor can't see the roster" with scenarios {
  play(() => {
    expect anonymous().send(Server.roster.on_date(none)) fails e and e.kind is :signed_out
  })
}
