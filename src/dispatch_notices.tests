import calls { Seen }
import test_tabs { css }
import server/scenarios { becomes_true, kill, move_clock, start, wait }
import ./account { joined, signed_in }
import ./entries { Signup, filling, join, opening, removing_first, seen_by, visit_tab }
import ./main { play }
import ./people { invited }
import ./posting { add_site, monday, posted_lobby, posted_station, tuesday }

test "a released driver is told, until they dismiss the notice" with scenarios, test_tabs {
  play(() => {
    (dispatcher, ann, bo) = (signed_in("admin"), joined("ann"), joined("bo"))
    station = posted_station(dispatcher)
    join(ann, station, filling(3, 1))
    tab = visit_tab(ann, station)
    dispatcher.send(removing_first(seen_by(dispatcher, station)))
    expect becomes_true(15s, () => tab.is_visible("The dispatcher released you from Station."))
    expect bo.send(Server.dispatch_notices.mine()).is_empty()
    bo.send(Server.dispatch_notices.dismiss(monday, station))
    expect ann.send(Server.dispatch_notices.mine()).size == 1
    tab.click("Dismiss the notice about Station")
    expect tab.count(css(".alert")) == 0
  })
}

test "a notice goes if they join again or the day ends, and withdrawing brings none"
    with scenarios {
  play(() => {
    (dispatcher, ann) = (signed_in("admin"), joined("ann"))
    station = posted_station(dispatcher)
    join(ann, station, filling(3, 1))
    dispatcher.send(removing_first(seen_by(dispatcher, station)))
    if each(true, false) {
      join(ann, station, filling(2, 1))
      ann.send(removing_first(seen_by(ann, station)))
    } else {
      wait(15h)
    }

    expect ann.send(Server.dispatch_notices.mine()).is_empty()
  })
}

test "the dispatcher resizes and cancels a visit, and its drivers are told"
    with scenarios, test_tabs {
  play(() => {
    (dispatcher, ann) = (signed_in("admin"), joined("ann"))
    station = posted_station(dispatcher)
    join(ann, station, opening(3, 1))
    (office, tab) = (visit_tab(dispatcher, station), visit_tab(ann, station))
    expect not tab.is_visible("Cancel visit") and not tab.is_visible("Save space")

    office.type("Space, in crates", "2")
    office.click("Save space")
    expect office.is_visible("Drivers have pledged 3 crates. Release someone first.")
    office.type("Space, in crates", "3")
    office.click("Save space")
    expect seen_by(ann, station).capacity.space == 3

    office.click("Cancel visit")
    office.click("Cancel it")
    expect office.address() == "/" and office.has_text(css(".empty"), "Nothing is posted")
    expect becomes_true(15s, () => tab.has_text(css("h1"), "It may have been canceled."))
    tab.click("Go to today's roster")
    expect tab.is_visible("The dispatcher canceled the visit to Station.")
  })
}

test "a visit isn't canceled by a driver, or if someone has joined it unseen" with scenarios {
  play(() => {
    (dispatcher, ann) = (signed_in("admin"), joined("ann"))
    station = posted_station(dispatcher)
    canceling = Server.posting.cancel(monday, station, Seen.of(List<Signup>()))
    expect ann.send(canceling) fails e and e.kind is :forbidden
    join(ann, station, filling(3, 1))
    expect dispatcher.send(canceling) fails e and e.code == "changed_elsewhere"
  })
}

test "a visit that's confirmed while the dispatcher is canceling it is kept, until they press again"
    with scenarios, test_tabs {
  play(() => {
    (dispatcher, ann) = (signed_in("admin"), joined("ann"))
    station = posted_station(dispatcher)
    join(ann, station, filling(1, 1))
    office = visit_tab(dispatcher, station)
    office.click("Cancel visit")
    join(ann, station, opening(8, 1), was: filling(1, 1))
    wait(each(0s, 15s))
    office.click("Cancel it")
    expect seen_by(ann, station).is_confirmed

    wait(15s)
    office.click("Cancel visit")
    office.click("Cancel it")
    expect ann.send(Server.dispatch_notices.mine()).map(notice => notice.reason) == [:canceled]
  })
}

test "disabling a driver releases their entries, and nobody else's" with scenarios {
  play(() => {
    (dispatcher, (ann, ann_id), bo) = (signed_in("admin"), invited("ann"), joined("bo"))
    (lobby, station) = (posted_lobby(dispatcher), posted_station(dispatcher))
    join(ann, lobby, filling(1, 1))
    join(ann, station, opening(3, 1))
    join(bo, station, filling(2, 1))
    dispatcher.send(Server.people.set_disabled(ann_id, true))
    expect seen_by(bo, lobby).pledged == 0
    expect seen_by(bo, station).pledged == 2 and not seen_by(bo, station).is_confirmed
  })
}

// ## After TZ is corrected

fn restart_in(zone: Str) {
  kill()
  start(["TZ={zone}"])
}

test "a driver is told that yesterday's open visit is canceled, until they join today's"
    with scenarios, test_tabs {
  play(() => {
    move_clock(13h)  // It's 10 pm on Monday in UTC, and 8 am on Tuesday in Brisbane.
    (dispatcher, ann) = (signed_in("admin"), joined("ann"))
    station = posted_station(dispatcher)
    join(ann, station, opening(2, 1))
    restart_in("AEST-10")
    tab = ann.open_tab("/")
    crew = Seen.of([seen_by(dispatcher, station).crew[0].signup].list())
    dispatcher.send(Server.posting.cancel(monday, station, crew))
    expect becomes_true(15s, () => tab.is_visible("The dispatcher canceled the visit to Station."))

    dispatcher.send(Server.posting.post(tuesday, station, 8))
    join(ann, station, opening(2, 1), date: tuesday)
    expect becomes_true(15s, () => tab.count(css(".notice-list .alert")) == 0)
  })
}

test "a driver who is released from tomorrow's open visit is told at once, and only once"
    with scenarios, test_tabs {
  play(() => {
    move_clock(16h)  // It's 1 am on Tuesday in UTC, and 8 pm on Monday in New York.
    (dispatcher, ann, bo) = (signed_in("admin"), joined("ann"), joined("bo"))
    station = add_site(dispatcher, "Station", 120)
    dispatcher.send(Server.posting.post(tuesday, station, 8))
    join(ann, station, opening(2, 1), date: tuesday)
    restart_in("EST5")
    tab = ann.open_tab("/")
    signup = Seen.of(seen_by(dispatcher, station, tuesday).crew[0].signup)
    dispatcher.send(Server.entries.remove(tuesday, station, signup))
    expect becomes_true(15s, () => tab.is_visible("The dispatcher released you from Station."))
    expect bo.open_tab("/").count(css(".notice-list .alert")) == 0

    tab.click("Dismiss the notice about Station")
    expect tab.count(css(".notice-list .alert")) == 0
    move_clock(12h)
    tab.reload()
    expect tab.is_visible("Tuesday, March 2, 2027") and tab.count(css(".notice-list .alert")) == 0
  })
}
