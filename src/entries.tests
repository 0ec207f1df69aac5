import tasks
import test_tabs { BrowserTab, css }
import server/scenarios { anonymous, becomes_true, kill, start, wait }
import ../share/capacity { Capacity }
import ../share/week { Outlook }
import ./main { play }
import ./posting
import ./scenes {
  Lag, Typed, crates_field, drawn_entry, filling, join, joined, joining, listing, monday, opening,
  posted, posted_lobby, posted_station, removing_first, seen_by, send_after, signed_in, visit_tab,
}
import ./visit { Hours }

test "a refused pledge says why, and changes nothing" with scenarios {
  play(() => {
    (lobby, ann, bo) = (posted_lobby(signed_in("admin")), joined("ann"), joined("bo"))
    join(ann, lobby, opening(1, 1))
    join(bo, lobby, filling(1, 6))
    before = seen_by(bo, lobby)
    refusals: List<(Entry, Text)> = [
      (filling(1, 1), "None of your crates dated tomorrow would sell in time here."),
      (filling(3, 4), "Only 2 of your crates dated Friday would sell in time here."),
      (filling(6, 6), "There's only space for 5 crates."),
      (opening(1, 6), "ann already holds the key. You can still join as a filler."),
      (filling(0, 6), "Pledge at least one crate, or join as the key holder."),
    ]
    for (entry, reason) in refusals {
      expect bo.send(joining(lobby, entry, was: filling(1, 6))) fails e and e.message == reason
      expect seen_by(bo, lobby) == before
    }
  })
}

test "a site that's over a cap says so, whatever is offered" {
  hours = Hours { last_call: Moment.epoch(), closes: Moment.epoch() }
  var others = Visit {
    capacity: Capacity { space: each(1, 6), outlook: Outlook.all_alike(10) },
    hours,
  }

  others.entries["ann"] = SavedEntry { load: Load.of(2, 1) }
  offered = SavedEntry { load: Load.of(each(0, 1), 6) }
  expect explain(State {}, each(:no_room, :too_late), others, Shelf {}, offered, monday)
    == "This site already has more pledged than it can take."
}

test "a driver whose on-time crates are over a cap isn't told to cut their late ones" {
  hours = Hours { last_call: Moment.epoch(), closes: Moment.epoch() + 9h }
  var visit = Visit { capacity: Capacity { space: 6, outlook: Outlook.all_alike(10) }, hours }
  visit.entries["ann"] = SavedEntry { load: Load.of(2, 1) }
  expect refusal_of(visit, filling(3, 1), Shelf {}, hours.last_call)
    == "This site already has more pledged than it can take."
}

type Count = Int where 0 <= it <= 3
type HalfCrates = Int where 0 <= it <= 6

// What Ann is told if she sends this entry as the key holder, or none if it's accepted.
fn refusal_of(take visit: Visit, entry: Entry, earlier: Shelf, now: Moment) -> Text? {
  visit.sign_up("ann", Entry { ..entry, duty: :key_holder }, earlier, now) catch refusal {
    offered = visit.to_save("ann", entry, now)
    return explain(State {}, refusal, visit.without("ann"), earlier, offered, monday)
  }

  none
}

// The use-by day that a refusal names, and the number that it gives for that day.
fn day_and_number(refusal: Str) -> (Day, Int)? {
  day = try [0, 1, 2, 3].first_where(
    day => refusal.contains("dated {wording.day_name(monday, day)}")
  )
  rest = refusal.cut_text("Only ").1 else return (day, 0)
  (day, rest.cut(' ').0.to_int() else panic("no number"))
}

test "the number that a refusal gives for a day is the most that's accepted for it" (
  sales: [HalfCrates; 7],
  earlier_crates: [Count; 2],
  morning_entries: [([Count; 4], Bool); 2],
  added: [Count; 4],
) {
  morning = Moment.epoch()
  outlook = Outlook { usual: sales.map(halves => 12 + 6 * halves) }
  var visit = Visit {
    capacity: Capacity { space: each(5, 99), outlook },
    hours: Hours { last_call: morning + 6h, closes: morning + 15h },
  }

  // An older release took pledges with no regard for the earlier food.
  earlier = Shelf { halves: [0, 12 * earlier_crates[0], 24 * earlier_crates[1], 0, 0, 0, 0] }
  heeded = each(earlier, Shelf {})
  for i, (crates, arrives_late) in morning_entries {
    pledged = drawn_entry(crates.map(count => count), arrives_late)
    _ = visit.sign_up(["ann", "bo"][i], pledged, heeded, morning) catch _ {}
  }

  (now, arrives_late) = each((morning, false), (morning, true), (morning + 7h, false))
  var entry = drawn_entry(added.map(count => count), arrives_late)
  entry.load = entry.load.plus(visit.entries.get("ann")?.load else Load {})
  while refusal_of(visit, entry, earlier, now) is some(refusal) {
    (day, number) = day_and_number(refusal) else return
    is_about_late = refusal.contains("your late crates")
    uncounted = if is_about_late { visit.to_save("ann", entry, now).on_time() } else { Load {} }
    entry.load.by_day[day] = uncounted.by_day[day] + number
    if refusal_of(visit, entry, earlier, now) is some(next) {
      expect (day_and_number(next)?.0 else day_count) > day
    }

    var trial = copy entry
    for later in day + 1..day_count { trial.load.by_day[later] = uncounted.by_day[later] }
    expect refusal_of(visit, trial, earlier, now) is none
    trial.load.by_day[day] += 1
    expect refusal_of(visit, trial, earlier, now) is not none
  }
}

test "a full site refuses more crates, but takes a key holder" with scenarios {
  play(() => {
    (station, ann, bo) = (posted_station(signed_in("admin")), joined("ann"), joined("bo"))
    join(ann, station, filling(8, 2))
    expect bo.send(joining(station, opening(1, 6))) fails e and e.message == "This site is full."
    join(bo, station, opening(0, 6))
    expect seen_by(ann, station).is_confirmed
  })
}

test "of five drivers who pledge at once, only as many as fit get in" (lags: [Lag; 5])
    with scenarios {
  set_time_limit(2m)
  play(() => {
    dispatcher = signed_in("admin")
    (lobby, station) = (posted_lobby(dispatcher), posted_station(dispatcher))
    drivers = ["ann", "bo", "cy", "di", "ed"].map(name => joined(name))
    (site, entry, winners) =
      each((lobby, filling(1, 2), 2), (station, filling(2, 6), 4), (station, opening(1, 6), 1))
    simulate(only: [], () => {
      replies =
        tasks.map_index(drivers.size, i => send_after(lags[i], drivers[i], joining(site, entry)))
      expect replies.count(reply => reply.status() == 200) == winners
      expect seen_by(dispatcher, site).pledged == winners * entry.load.total()
    })
  })
}

test "of a pledge and a cut in space that arrive together, only one is saved" (lags: [Lag; 2])
    with scenarios {
  set_time_limit(2m)
  play(() => {
    (dispatcher, ann) = (signed_in("admin"), joined("ann"))
    station = posted_station(dispatcher)
    simulate(only: [], () => {
      replies = tasks.map_index(2, i => match i {
        0 => send_after(lags[0], ann, joining(station, filling(6, 2)))
        else =>
          send_after(lags[1], dispatcher, Server.posting.set_space(monday, station, Edit.of(8, 4)))
      })

      expect replies.count(reply => reply.status() == 200) == 1
      visit = seen_by(ann, station)
      expect (visit.pledged, visit.capacity.space) is (6, 8) | (0, 4)
    })
  })
}

test "a visit is confirmed only while it has a key holder" with scenarios {
  play(() => {
    (station, ann, bo) = (posted_station(signed_in("admin")), joined("ann"), joined("bo"))
    join(ann, station, filling(3, 1))
    expect not seen_by(ann, station).is_confirmed
    join(bo, station, opening(2, 1))
    expect seen_by(ann, station).is_confirmed
    bo.send(removing_first(seen_by(bo, station)))
    expect not seen_by(ann, station).is_confirmed and seen_by(ann, station).pledged == 3
    join(ann, station, opening(3, 1), was: filling(3, 1))
    expect seen_by(ann, station).is_confirmed
    join(ann, station, filling(3, 1), was: opening(3, 1))
    expect not seen_by(ann, station).is_confirmed
  })
}

test "an entry is removed by its driver or a dispatcher, and by nobody else" with scenarios {
  play(() => {
    (dispatcher, ann, bo) = (signed_in("admin"), joined("ann"), joined("bo"))
    station = posted_station(dispatcher)
    join(ann, station, filling(3, 1))
    removing = removing_first(seen_by(bo, station))
    expect not seen_by(bo, station).crew[0].may_remove
    expect bo.send(removing) fails e and e.kind is :forbidden
    expect anonymous().send(removing) fails e and e.kind is :signed_out
    remover = each(ann, dispatcher)
    expect seen_by(remover, station).crew[0].may_remove
    remover.send(removing)
    expect seen_by(bo, station).crew.is_empty()
  })
}

test "an old screen can't release an entry that has changed, or revive a released one"
    with scenarios {
  play(() => {
    (dispatcher, ann) = (signed_in("admin"), joined("ann"))
    station = posted_station(dispatcher)
    join(ann, station, filling(3, 1))
    stale = removing_first(seen_by(dispatcher, station))
    join(ann, station, opening(3, 1), was: filling(3, 1))
    expect dispatcher.send(stale) fails e and e.code == "changed_elsewhere"
    dispatcher.send(removing_first(seen_by(dispatcher, station)))
    expect ann.send(joining(station, opening(4, 1), was: opening(3, 1))) fails e
      and e.code == "changed_elsewhere"
  })
}

test "today's crates are refused from 3 pm, and everything is from midnight" with scenarios {
  play(() => {
    (station, ann) = (posted_station(signed_in("admin")), joined("ann"))
    wait(6h)
    expect ann.send(joining(station, filling(1, 0))) fails e and e.message.contains("past 3 pm")
    join(ann, station, filling(1, 1))
    wait(9h)
    over = "That day is over, so its roster can't be changed."
    expect ann.send(joining(station, filling(2, 1), was: filling(1, 1))) fails e
      and e.message == over
    expect ann.send(removing_first(seen_by(ann, station))) fails e and e.message == over
  })
}

test "a pledge is saved once, even if the server crashes or its disk fails" with scenarios {
  play(() => {
    (station, ann) = (posted_station(signed_in("admin")), joined("ann"))
    same_call = ann.with_header("idempotency-key", "first-pledge")
    _ = simulate(() => same_call.post_call(joining(station, opening(5, 1))))
    join(same_call, station, opening(5, 1))
    kill()
    start([])
    visit = seen_by(ann, station)
    expect visit.pledged == 5 and visit.is_confirmed
  })
}

// ## Through the page

test "a driver joins as the key holder, and sees the room shrink as they choose"
    with scenarios, test_tabs {
  play(() => {
    (lobby, ann) = (posted_lobby(signed_in("admin")), joined("ann"))
    tab = visit_tab(ann, lobby)
    expect tab.texts(css(".hint"))[..3] == ["No room", "Room for 1", "Room for 2"]
    tab.click("Key holder")
    tab.click("One more for tomorrow")
    tab.type("Crates for Friday", "1")
    expect tab.texts(css(".hint")) == [
      "No room", "No more room", "Room for 1", "Room for 1", "Room for 1 more", "Room for 2",
      "Room for 3",
    ]
    expect tab.is_disabled("One more for tomorrow")
    tab.type("Arriving at (optional)", "14:30")
    tab.click("Join")

    load = Load { by_day: [0, 1, 0, 0, 1, 0, 0] }
    expect seen_by(ann, lobby).crew[0].signup.entry
      == Entry { duty: :key_holder, load, arrives: time.TimeOfDay.of(14, 30, 0) }
    expect tab.is_visible("Confirmed")

    tab.click("One fewer for Friday")
    tab.click("Save changes")
    expect tab.texts(css(".crew .load")) == ["1 × Tue"]
  })
}

test "too many crates are pointed out, then refused, and what was typed stays"
    with scenarios, test_tabs {
  play(() => {
    tab = visit_tab(joined("ann"), posted_lobby(signed_in("admin")))
    tab.click("Join")
    expect tab.is_visible("Pledge at least one crate, or join as the key holder.")
    tab.type("Crates for tomorrow", "3")
    expect tab.is_visible("2 too many")
    tab.click("Join")
    expect tab.is_visible("Only 1 of your crates dated tomorrow would sell in time here.")
    expect tab.value("Crates for tomorrow") == "3"
    tab.type("Crates for tomorrow", "-1")
    tab.click("Join")
    expect tab.is_visible("Enter a number of crates from 0 to 999.")
  })
}

test "clearing one day's field doesn't free the room that the others take"
    with scenarios, test_tabs {
  play(() => {
    tab = visit_tab(joined("ann"), posted_station(signed_in("admin")))
    tab.type("Crates for Friday", "8")
    tab.type("Crates for tomorrow", "")
    expect tab.texts(css(".hint"))[3..5] == ["No room", "No more room"]
    expect tab.is_disabled("One more for Friday")
  })
}

test "whatever is in the fields, the form offers one more crate just where it would fit" (
  typed: [Typed; 7],
) with scenarios, test_tabs {
  set_time_limit(2m)
  play(() => {
    tab = visit_tab(joined("ann"), posted(signed_in("admin"), "Kiosk", 6, 60))
    for day in 0..7 { tab.type(crates_field(day), typed[day].text) }

    // The kiosk can sell 2 crates on Monday, and then runs out of space.
    (for_today, total) = (typed[0].crates, typed.sum(field => field.crates))
    is_too_many = for_today > 2 or total > 6
    expect tab.texts(css(".hint")).any(hint => hint.ends_with("too many")) == is_too_many
    for day in 0..7 {
      has_room = total < 6 and (day > 0 or for_today < 2)
      expect tab.is_disabled("One more for {wording.day_name(monday, day)}") == not has_room
    }
  })
}

test "of two drivers who both see the key as free, the second can still join as a filler"
    with scenarios, test_tabs {
  play(() => {
    station = posted_station(signed_in("admin"))
    (ann, bo) = (visit_tab(joined("ann"), station), visit_tab(joined("bo"), station))
    for tab in [ann, bo] {
      tab.click("Key holder")
      tab.click("One more for tomorrow")
    }

    // Ann presses first, on a slow connection, and Bo's request overtakes hers.
    ann.set_network(:late_request(2s))
    ann.click("Join")
    bo.click("Join")
    expect becomes_true(15s, () => ann.is_visible("bo has the key."))
    expect becomes_true(5s, () => {
      ann.is_visible("bo already holds the key. You can still join as a filler.")
    })

    ann.set_network(:ok)
    ann.click("Filler")
    ann.click("Join")
    expect becomes_true(15s, () => ann.texts(css(".crew small")) == ["Key holder", "Filler"])
  })
}

test "the key holder can choose to be a filler, and change their mind" with scenarios, test_tabs {
  play(() => {
    (station, ann, bo) = (posted_station(signed_in("admin")), joined("ann"), joined("bo"))
    join(ann, station, opening(1, 1))
    expect visit_tab(bo, station).is_disabled("Key holder")
    tab = visit_tab(ann, station)
    tab.click("Filler")
    tab.click("Key holder")
    expect tab.is_checked("Key holder") and not tab.is_visible("ann has the key.")
  })
}

test "after 3 pm the form offers no more of today's crates than were pledged"
    with scenarios, test_tabs {
  play(() => {
    (station, ann) = (posted_station(signed_in("admin")), joined("ann"))
    join(ann, station, filling(2, 0))
    wait(6h)
    tab = visit_tab(ann, station)
    expect tab.texts(css(".hint"))[..2] == ["Too late to sell", "Room for 6"]
    tab.click("One fewer for today")
    tab.click("One more for today")
    expect tab.value("Crates for today") == "2" and tab.is_disabled("One more for today")
  })
}

test "a dispatcher can join in their own name" with scenarios, test_tabs {
  play(() => {
    dispatcher = signed_in("admin")
    tab = visit_tab(dispatcher, posted_station(dispatcher))
    tab.click("Join this visit yourself")
    tab.click("Key holder")
    tab.click("Join")
    expect tab.texts(css(".crew .load")) == ["No crates"] and tab.is_visible("Confirmed")
  })
}

test "a pledge is made once, whatever the network does" with scenarios, test_tabs {
  play(() => {
    (station, ann) = (posted_station(signed_in("admin")), joined("ann"))
    tab = visit_tab(ann, station)
    tab.type("Crates for tomorrow", "3")
    tab.set_network(each(:lost_request(1), :lost_reply(1), :repeat(5s)))
    tab.click("Join")
    wait(45s)
    expect seen_by(ann, station).pledged == 3
    expect tab.is_visible("Save changes") and tab.count(css(".form-error")) == 0
  })
}

test "a driver who has withdrawn gets an empty form, and can join again" with scenarios, test_tabs {
  play(() => {
    (station, ann) = (posted_station(signed_in("admin")), joined("ann"))
    join(ann, station, opening(3, 1))
    tab = visit_tab(ann, station)
    tab.click("Withdraw ann")
    tab.click(css("dialog .danger"))
    expect tab.value("Crates for tomorrow") == "0" and tab.is_checked("Filler")
    tab.click("One more for Friday")
    tab.click("Join")
    expect seen_by(ann, station).crew[0].signup.entry == filling(1, 4)
  })
}

fn bottom_of(tab: BrowserTab, target: Str) -> F64 {
  box = tab.bounding_box(target)
  box.y + box.height
}

// A dispatcher's tools and a van's suggestion push the form furthest down.
test "Join is in view without scrolling, and covers no refusal or field, on a desk or a phone"
    with scenarios, test_tabs {
  set_time_limit(2m)
  play(() => {
    dispatcher = signed_in("admin")
    (lobby, driver) = (posted_lobby(dispatcher), each(joined("ann"), dispatcher))
    _ = driver.send(listing([0, 1, 0, 0, 0, 0, 0]))
    (tab, (width, height)) = (visit_tab(driver, lobby), each((1280, 800), (375, 667)))
    tab.resize(width, height)
    fold = if width == 1280 { 800.0 } else { tab.bounding_box(css(".shell nav")).y }
    expect 0.0 < bottom_of(tab, "Join") <= fold

    expect bottom_of(tab, "Arriving at (optional)") <= fold
    tab.focus(crates_field(0))
    for day in 1..7 {
      while not tab.is_focused(crates_field(day)) { tab.press("tab") }
      expect bottom_of(tab, crates_field(day)) <= tab.bounding_box(css(".save-bar")).y
    }

    tab.reload()
    tab.click("Join")
    expect bottom_of(tab, css(".form-error")) <= fold
  })
}
