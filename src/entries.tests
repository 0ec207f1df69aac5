import tasks
import server/scenarios { anonymous, kill, start, wait }
import ../share/capacity { Capacity }
import ../share/week { Outlook }
import ./main { play }
import ./scenes {
  arriving, drawn_entry, filling, join, joined, joining, monday, opening, posted_lobby,
  posted_station, removing_first, seen_by, signed_in,
}
import ./visit { Hours }

test "a refused pledge says why, and changes nothing" with scenarios {
  play(() => {
    (lobby, ann, bo) = (posted_lobby(signed_in("admin")), joined("ann"), joined("bo"))
    join(ann, lobby, opening(1, 1))
    join(bo, lobby, filling(1, 6))
    before = seen_by(bo, lobby)
    refusals: List<(Entry, Text)> = [
      (filling(1, 1), "None of your crates dated tomorrow would sell in time here."),
      (filling(3, 4), "Only 2 of your crates dated Friday would sell in time here."),
      (filling(6, 6), "There's only space for 5 crates."),
      (opening(1, 6), "ann already holds the key. You can still join as a filler."),
      (filling(0, 6), "Pledge at least one crate, or join as the key holder."),
    ]
    for (entry, reason) in refusals {
      expect bo.send(joining(lobby, entry, was: filling(1, 6))) fails e and e.message == reason
      expect seen_by(bo, lobby) == before
    }
  })
}

test "an entry with several faults is told of lateness, then the key, the space and the sales"
    with scenarios {
  play(() => {
    (lobby, ann, bo) = (posted_lobby(signed_in("admin")), joined("Ann"), joined("Bo"))
    join(bo, lobby, opening(0, 0))
    refusals: List<(Entry, Text)> = [
      (
        arriving(16, 0, opening(7, 4)),
        "Crates that arrive from 3 pm on are late, and don't go on sale until tomorrow. "
          + "Only 3 of your late crates dated Friday would sell in time here.",
      ),
      (opening(7, 4), "Bo already holds the key. You can still join as a filler."),
      (filling(7, 4), "There's only space for 6 crates."),
      (filling(6, 4), "Only 3 of your crates dated Friday would sell in time here."),
    ]
    for (entry, reason) in refusals {
      expect ann.send(joining(lobby, entry)) fails e and e.message == reason
    }

    join(ann, lobby, filling(3, 4))
  })
}

test "a site that's over a cap says so, whatever is offered" {
  hours = Hours { last_call: Moment.epoch(), closes: Moment.epoch() }
  var others = Visit {
    capacity: Capacity { space: each(1, 6), outlook: Outlook.all_alike(10) },
    hours,
  }

  others.entries["ann"] = SavedEntry { load: Load.of(2, 1) }
  offered = SavedEntry { load: Load.of(each(0, 1), 6) }
  expect explain(State {}, each(:no_room, :too_late), others, Shelf {}, offered, monday)
    == "This site already has more pledged than it can take."
}

test "a driver whose on-time crates are over a cap isn't told to cut their late ones" {
  hours = Hours { last_call: Moment.epoch(), closes: Moment.epoch() + 9h }
  var visit = Visit { capacity: Capacity { space: 6, outlook: Outlook.all_alike(10) }, hours }
  visit.entries["ann"] = SavedEntry { load: Load.of(2, 1) }
  expect refusal_of(visit, filling(3, 1), Shelf {}, hours.last_call)
    == "This site already has more pledged than it can take."
}

type Count = Int where 0 <= it <= 3
type HalfCrates = Int where 0 <= it <= 6

// What Ann is told if she sends this entry as the key holder, or none if it's accepted.
fn refusal_of(take visit: Visit, entry: Entry, earlier: Shelf, now: Moment) -> Text? {
  visit.sign_up("ann", Entry { ..entry, duty: :key_holder }, earlier, now) catch refusal {
    offered = visit.to_save("ann", entry, now)
    return explain(State {}, refusal, visit.without("ann"), earlier, offered, monday)
  }

  none
}

// The use-by day that a refusal names, and the number that it gives for that day.
fn day_and_number(refusal: Str) -> (Day, Int)? {
  day = try [0, 1, 2, 3].first_where(
    day => refusal.contains("dated {wording.day_name(monday, day)}")
  )
  rest = refusal.cut_text("Only ").1 else return (day, 0)
  (day, rest.cut(' ').0.to_int() else panic("no number"))
}

test "the number that a refusal gives for a day is the most that's accepted for it" (
  sales: [HalfCrates; 7],
  earlier_crates: [Count; 2],
  morning_entries: [([Count; 4], Bool); 2],
  added: [Count; 4],
) {
  morning = Moment.epoch()
  outlook = Outlook { usual: sales.map(halves => 12 + 6 * halves) }
  var visit = Visit {
    capacity: Capacity { space: each(5, 99), outlook },
    hours: Hours { last_call: morning + 6h, closes: morning + 15h },
  }

  // An older release took pledges with no regard for the earlier food.
  earlier = Shelf { halves: [0, 12 * earlier_crates[0], 24 * earlier_crates[1], 0, 0, 0, 0] }
  heeded = each(earlier, Shelf {})
  for i, (crates, arrives_late) in morning_entries {
    pledged = drawn_entry(crates.map(count => count), arrives_late)
    _ = visit.sign_up(["ann", "bo"][i], pledged, heeded, morning) catch _ {}
  }

  (now, arrives_late) = each((morning, false), (morning, true), (morning + 7h, false))
  var entry = drawn_entry(added.map(count => count), arrives_late)
  entry.load = entry.load.plus(visit.entries.get("ann")?.load else Load {})
  while refusal_of(visit, entry, earlier, now) is some(refusal) {
    (day, number) = day_and_number(refusal) else return
    is_about_late = refusal.contains("your late crates")
    uncounted = if is_about_late { visit.to_save("ann", entry, now).on_time() } else { Load {} }
    entry.load.by_day[day] = uncounted.by_day[day] + number
    if refusal_of(visit, entry, earlier, now) is some(next) {
      expect (day_and_number(next)?.0 else day_count) > day
    }

    var trial = copy entry
    for later in day + 1..day_count { trial.load.by_day[later] = uncounted.by_day[later] }
    expect refusal_of(visit, trial, earlier, now) is none
    trial.load.by_day[day] += 1
    expect refusal_of(visit, trial, earlier, now) is not none
  }
}

test "a full site refuses more crates, but takes a key holder" with scenarios {
  play(() => {
    (station, ann, bo) = (posted_station(signed_in("admin")), joined("ann"), joined("bo"))
    join(ann, station, filling(8, 2))
    expect bo.send(joining(station, opening(1, 6))) fails e and e.message == "This site is full."
    join(bo, station, opening(0, 6))
    expect seen_by(ann, station).is_confirmed
  })
}

test "a visit is confirmed only while it has a key holder" with scenarios {
  play(() => {
    (station, ann, bo) = (posted_station(signed_in("admin")), joined("ann"), joined("bo"))
    join(ann, station, filling(3, 1))
    expect not seen_by(ann, station).is_confirmed
    join(bo, station, opening(2, 1))
    expect seen_by(ann, station).is_confirmed
    bo.send(removing_first(seen_by(bo, station)))
    expect not seen_by(ann, station).is_confirmed and seen_by(ann, station).pledged == 3
    join(ann, station, opening(3, 1), was: filling(3, 1))
    expect seen_by(ann, station).is_confirmed
    join(ann, station, filling(3, 1), was: opening(3, 1))
    expect not seen_by(ann, station).is_confirmed
  })
}

test "an entry is removed by its driver or a dispatcher, and by nobody else" with scenarios {
  play(() => {
    (dispatcher, ann, bo) = (signed_in("admin"), joined("ann"), joined("bo"))
    station = posted_station(dispatcher)
    join(ann, station, filling(3, 1))
    removing = removing_first(seen_by(bo, station))
    expect not seen_by(bo, station).crew[0].may_remove
    expect bo.send(removing) fails e and e.kind is :forbidden
    expect anonymous().send(removing) fails e and e.kind is :signed_out
    remover = each(ann, dispatcher)
    expect seen_by(remover, station).crew[0].may_remove
    remover.send(removing)
    expect seen_by(bo, station).crew.is_empty()
  })
}

test "an old screen can't release an entry that has changed, or revive a released one"
    with scenarios {
  play(() => {
    (dispatcher, ann) = (signed_in("admin"), joined("ann"))
    station = posted_station(dispatcher)
    join(ann, station, filling(3, 1))
    stale = removing_first(seen_by(dispatcher, station))
    join(ann, station, opening(3, 1), was: filling(3, 1))
    expect dispatcher.send(stale) fails e and e.code == "changed_elsewhere"
    dispatcher.send(removing_first(seen_by(dispatcher, station)))
    expect ann.send(joining(station, opening(4, 1), was: opening(3, 1))) fails e
      and e.code == "changed_elsewhere"
  })
}

test "today's crates are refused from 3 pm, and everything is from midnight" with scenarios {
  play(() => {
    (station, ann) = (posted_station(signed_in("admin")), joined("ann"))
    wait(6h)
    expect ann.send(joining(station, filling(1, 0))) fails e and e.message.contains("past 3 pm")
    join(ann, station, filling(1, 1))
    wait(9h)
    over = "That day is over, so its roster can't be changed."
    expect ann.send(joining(station, filling(2, 1), was: filling(1, 1))) fails e
      and e.message == over
    expect ann.send(removing_first(seen_by(ann, station))) fails e and e.message == over
  })
}

test "a pledge is saved once, even if the server crashes or its disk fails" with scenarios {
  play(() => {
    (station, ann) = (posted_station(signed_in("admin")), joined("ann"))
    same_call = ann.with_header("idempotency-key", "first-pledge")
    _ = simulate(() => same_call.post_call(joining(station, opening(5, 1))))
    join(same_call, station, opening(5, 1))
    kill()
    start([])
    visit = seen_by(ann, station)
    expect visit.pledged == 5 and visit.is_confirmed
  })
}
