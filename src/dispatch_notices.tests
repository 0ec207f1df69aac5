import calls { Seen }
import test_tabs { css }
import server/scenarios { becomes_true, move_clock, wait }
import ../share/week { Week }
import ./entries { Signup }
import ./main { play }
import ./people
import ./posting
import ./scenes {
  add_site, filling, invited, join, joined, joining, monday, opening, posted, posted_lobby,
  posted_station, removing_first, restart_in, seen_by, signed_in, today_for, tuesday, visit_tab,
}

fn notices_of(name: Str) -> List<Notice> { signed_in(name).send(Server.dispatch_notices.mine()) }

test "a released driver is told, until they dismiss the notice" with scenarios, test_tabs {
  play(() => {
    (dispatcher, ann, bo) = (signed_in("admin"), joined("ann"), joined("bo"))
    station = posted_station(dispatcher)
    join(ann, station, filling(3, 1))
    tab = visit_tab(ann, station)
    dispatcher.send(removing_first(seen_by(dispatcher, station)))
    expect becomes_true(15s, () => tab.is_visible("The dispatcher released you from Station."))
    expect bo.send(Server.dispatch_notices.mine()).is_empty()
    bo.send(Server.dispatch_notices.dismiss(monday, station))
    expect ann.send(Server.dispatch_notices.mine()).size == 1
    tab.click("Dismiss the notice about Station")
    expect tab.count(css(".alert")) == 0
  })
}

test "a notice goes if they join again or the day ends, and withdrawing brings none"
    with scenarios {
  play(() => {
    (dispatcher, ann) = (signed_in("admin"), joined("ann"))
    station = posted_station(dispatcher)
    join(ann, station, filling(3, 1))
    dispatcher.send(removing_first(seen_by(dispatcher, station)))
    if each(true, false) {
      join(ann, station, filling(2, 1))
      ann.send(removing_first(seen_by(ann, station)))
    } else {
      wait(15h)
    }

    expect ann.send(Server.dispatch_notices.mine()).is_empty()
  })
}

test "a refused entry clears no notice, and an accepted one only its own site's" with scenarios {
  play(() => {
    (dispatcher, ann) = (signed_in("admin"), joined("ann"))
    (station, kiosk) = (posted_station(dispatcher), posted(dispatcher, "Kiosk", 10, 24))
    for site in [station, kiosk] {
      join(ann, site, filling(1, 1))
      dispatcher.send(removing_first(seen_by(dispatcher, site)))
    }

    expect ann.send(joining(station, filling(9, 1))) fails e and e.kind is :invalid
    expect notices_of("ann").map(notice => notice.site_name).sorted() == ["Kiosk", "Station"]
    join(ann, station, filling(8, 1))
    expect notices_of("ann").map(notice => notice.site_name) == ["Kiosk"]
  })
}

test "the dispatcher resizes and cancels a visit, and its drivers are told"
    with scenarios, test_tabs {
  play(() => {
    (dispatcher, ann) = (signed_in("admin"), joined("ann"))
    station = posted_station(dispatcher)
    join(ann, station, opening(3, 1))
    (office, tab) = (visit_tab(dispatcher, station), visit_tab(ann, station))
    expect not tab.is_visible("Cancel visit") and not tab.is_visible("Save space")

    office.type("Space, in crates", "2")
    office.click("Save space")
    expect office.is_visible("Drivers have pledged 3 crates. Release someone first.")
    office.type("Space, in crates", "3")
    office.click("Save space")
    expect seen_by(ann, station).capacity.space == 3

    office.click("Cancel visit")
    office.click("Cancel it")
    expect office.address() == "/" and office.has_text(css(".empty"), "Nothing is posted")
    expect becomes_true(15s, () => tab.has_text(css("h1"), "It may have been canceled."))
    tab.click("Go to today's roster")
    expect tab.is_visible("The dispatcher canceled the visit to Station.")
  })
}

test "a visit isn't canceled by a driver, or if someone has joined it unseen" with scenarios {
  play(() => {
    (dispatcher, ann) = (signed_in("admin"), joined("ann"))
    station = posted_station(dispatcher)
    canceling = Server.posting.cancel(monday, station, Seen.of(List<Signup>()))
    expect ann.send(canceling) fails e and e.kind is :forbidden
    join(ann, station, filling(3, 1))
    expect dispatcher.send(canceling) fails e and e.code == "changed_elsewhere"
  })
}

test "a visit that's confirmed while the dispatcher is canceling it is kept, until they press again"
    with scenarios, test_tabs {
  play(() => {
    (dispatcher, ann) = (signed_in("admin"), joined("ann"))
    station = posted_station(dispatcher)
    join(ann, station, filling(1, 1))
    office = visit_tab(dispatcher, station)
    office.click("Cancel visit")
    join(ann, station, opening(8, 1), was: filling(1, 1))
    wait(each(0s, 15s))
    office.click("Cancel it")
    expect seen_by(ann, station).is_confirmed

    wait(15s)
    office.click("Cancel visit")
    office.click("Cancel it")
    expect ann.send(Server.dispatch_notices.mine()).map(notice => notice.reason) == [:canceled]
  })
}

test "disabling a driver releases their entries, and nobody else's" with scenarios {
  play(() => {
    (dispatcher, (ann, ann_id), bo) = (signed_in("admin"), invited("ann"), joined("bo"))
    (lobby, station) = (posted_lobby(dispatcher), posted_station(dispatcher))
    join(ann, lobby, filling(1, 1))
    join(ann, station, opening(3, 1))
    join(bo, station, filling(2, 1))
    dispatcher.send(Server.people.set_disabled(ann_id, true))
    expect seen_by(bo, lobby).pledged == 0
    expect seen_by(bo, station).pledged == 2 and not seen_by(bo, station).is_confirmed
  })
}

// ## After TZ is corrected

test "a driver is told that yesterday's open visit is canceled, until they join today's"
    with scenarios, test_tabs {
  play(() => {
    move_clock(13h)  // It's 10 pm on Monday in UTC, and 8 am on Tuesday in Brisbane.
    (dispatcher, ann) = (signed_in("admin"), joined("ann"))
    station = posted_station(dispatcher)
    join(ann, station, opening(2, 1))
    restart_in("AEST-10")
    tab = ann.open_tab("/")
    crew = Seen.of([seen_by(dispatcher, station).crew[0].signup].list())
    dispatcher.send(Server.posting.cancel(monday, station, crew))
    expect becomes_true(15s, () => tab.is_visible("The dispatcher canceled the visit to Station."))

    dispatcher.send(Server.posting.post(tuesday, station, 8))
    join(ann, station, opening(2, 1), date: tuesday)
    expect becomes_true(15s, () => tab.count(css(".notice-list .alert")) == 0)
  })
}

test "a driver who is released from tomorrow's open visit is told at once, and only once"
    with scenarios, test_tabs {
  play(() => {
    move_clock(16h)  // It's 1 am on Tuesday in UTC, and 8 pm on Monday in New York.
    (dispatcher, ann, bo) = (signed_in("admin"), joined("ann"), joined("bo"))
    station = add_site(dispatcher, "Station", Week.all_alike(120))
    dispatcher.send(Server.posting.post(tuesday, station, 8))
    join(ann, station, opening(2, 1), date: tuesday)
    restart_in("EST5")
    tab = ann.open_tab("/")
    signup = Seen.of(seen_by(dispatcher, station, tuesday).crew[0].signup)
    dispatcher.send(Server.entries.remove(tuesday, station, signup))
    expect becomes_true(15s, () => tab.is_visible("The dispatcher released you from Station."))
    expect bo.open_tab("/").count(css(".notice-list .alert")) == 0

    tab.click("Dismiss the notice about Station")
    expect tab.count(css(".notice-list .alert")) == 0
    move_clock(12h)
    tab.reload()
    expect tab.is_visible("Tuesday, March 2, 2027") and tab.count(css(".notice-list .alert")) == 0
  })
}

test "a notice that's showing outlasts the depot's new midnight" with scenarios {
  play(() => {
    (dispatcher, ann) = (signed_in("admin"), joined("ann"))
    station = posted_station(dispatcher)
    join(ann, station, filling(3, 1))
    dispatcher.send(removing_first(seen_by(dispatcher, station)))
    restart_in("CET-1")
    move_clock(15h - 1m)
    expect ann.send(Server.dispatch_notices.mine()).size == 1
    move_clock(1m)
    expect ann.send(Server.dispatch_notices.mine()).is_empty()
  })
}

type HoursAhead = Int where -12 <= it <= 14
type Hour = Int where 0 <= it <= 23
type Loss = released | canceled | disabled
type Ending = left_alone | dismissed | joined_again

fn restart_ahead_by(hours: HoursAhead) { restart_in("DEPOT{-hours}") }

test "in any zones, a driver who loses their entry is told for as long as the visit would be open" (
  zones: [HoursAhead; 3],
  posted_after: Hour,
  loss: Loss,
  ending: Ending,
  is_zone_changed: Bool,
) with scenarios {
  set_time_limit(5m)
  play(() => {
    restart_ahead_by(zones[0])
    move_clock(posted_after * 1h)
    hours_left = 24 - (9 + posted_after + zones[0]).floor_mod(24)
    (dispatcher, (ann, ann_id), _) = (signed_in("admin"), invited("ann"), joined("bo"))
    (date, station) = (today_for(dispatcher), add_site(dispatcher, "Station", Week.all_alike(120)))
    dispatcher.send(Server.posting.post(date, station, 8))
    join(ann, station, opening(0, 1), date: date)
    signup = seen_by(dispatcher, station, date).crew[0].signup

    if is_zone_changed { restart_ahead_by(zones[1]) }
    match loss {
      :released => dispatcher.send(Server.entries.remove(date, station, Seen.of(signup)))
      :canceled => dispatcher.send(Server.posting.cancel(date, station, Seen.of([signup].list())))
      :disabled => {
        dispatcher.send(Server.people.set_disabled(ann_id, true))
        dispatcher.send(Server.people.set_disabled(ann_id, false))
      }
    }

    reason: Reason = if loss is :canceled { :canceled } else { :released }
    notice = Notice { site_id: station, date, site_name: "Station", reason }
    expect notices_of("ann") == [notice] and notices_of("bo").is_empty()

    match ending {
      // Joining another site doesn't count.
      :left_alone => {
        (today, gym) = (today_for(dispatcher), add_site(dispatcher, "Gym", Week.all_alike(120)))
        dispatcher.send(Server.posting.post(today, gym, 8))
        join(signed_in("ann"), gym, opening(0, 1), date: today)
      }
      :dismissed => signed_in("ann").send(Server.dispatch_notices.dismiss(date, station))
      :joined_again => {
        open_date = if loss is :canceled { today_for(dispatcher) } else { date }
        if loss is :canceled { dispatcher.send(Server.posting.post(open_date, station, 8)) }
        join(signed_in("ann"), station, opening(0, 1), date: open_date)
      }
    }

    if is_zone_changed { restart_ahead_by(zones[2]) }
    move_clock(hours_left * 1h - 1m)
    expect notices_of("ann") == if ending is :left_alone { [notice].list() } else { [] }
    move_clock(1m)
    if not is_zone_changed { expect notices_of("ann").is_empty() }
  })
}
