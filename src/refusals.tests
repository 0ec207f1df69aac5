import server/scenarios { move_clock }
import ../share/capacity { Capacity }
import ./main { play }
import ./scenes {
  arriving, closing, drawn_entry, filling, join, joined, joining, march, monday, opening, posted,
  posted_big_station, posted_lobby, posted_warehouse, seen_by, signed_in,
}
import ./visit { Entry, Hours }

test "a refused pledge says why, and changes nothing" with scenarios {
  play(() => {
    (lobby, ann, bo) = (posted_lobby(signed_in("admin")), joined("ann"), joined("bo"))
    join(ann, lobby, opening(1, 1))
    join(bo, lobby, filling(1, 6))
    before = seen_by(bo, lobby)
    cases: List<(Entry, Text)> = [
      (filling(1, 1), "None of your crates dated tomorrow would sell in time here."),
      (filling(3, 4), "Only 2 of your crates dated Friday would sell in time here."),
      (filling(6, 6), "There's only space for 5 crates."),
      (opening(1, 6), "ann already holds the key. You can still join as a filler."),
      (filling(0, 6), "Pledge at least one crate, or join as the key holder."),
    ]
    for (entry, reason) in cases {
      expect bo.send(joining(lobby, entry, was: filling(1, 6))) fails e and e.message == reason
      expect seen_by(bo, lobby) == before
    }
  })
}

test "an entry with several faults is told of lateness, then the key, the space and the sales"
    with scenarios {
  play(() => {
    (lobby, ann, bo) = (posted_lobby(signed_in("admin")), joined("Ann"), joined("Bo"))
    join(bo, lobby, opening(0, 0))
    cases: List<(Entry, Text)> = [
      (
        arriving(16, 0, opening(7, 4)),
        "Crates that arrive from 3 pm on are late, and don't go on sale until tomorrow. "
          + "Only 3 of your late crates dated Friday would sell in time here.",
      ),
      (opening(7, 4), "Bo already holds the key. You can still join as a filler."),
      (filling(7, 4), "There's only space for 6 crates."),
      (filling(6, 4), "Only 3 of your crates dated Friday would sell in time here."),
    ]
    for (entry, reason) in cases {
      expect ann.send(joining(lobby, entry)) fails e and e.message == reason
    }

    join(ann, lobby, filling(3, 4))
  })
}

test "a refusal says why the crates are late, and how many would sell" with scenarios {
  play(() => {
    (station, ann) = (posted_big_station(signed_in("admin")), joined("ann"))
    expect ann.send(joining(station, arriving(18, 0, filling(1, 0)))) fails e
      and e.message
        == "Crates that arrive from 3 pm on are late, and don't go on sale until tomorrow. "
          + "None of your late crates dated today would sell in time here."
    move_clock(6h)
    expect ann.send(joining(station, filling(each(11, 31), 1))) fails e
      and e.message
        == "It's past 3 pm, so added crates are late, and don't go on sale until tomorrow. "
          + "Only 10 of your late crates dated tomorrow would sell in time here."
  })
}

test "a refusal only counts the late crates that would sell along with the on-time ones"
    with scenarios {
  play(() => {
    (kiosk, ann) = (posted(signed_in("admin"), "Kiosk", 10, 24), joined("ann"))
    (on_time, how_many) = each((3, "None"), (2, "Only 1"))
    was = filling(on_time, 1)
    join(ann, kiosk, was)
    move_clock(6h + 5m)
    expect ann.send(joining(kiosk, filling(6, 1), was)) fails e
      and e.message
        == "It's past 3 pm, so added crates are late, and don't go on sale until tomorrow. "
          + "{how_many} of your late crates dated tomorrow would sell in time here."
    expect ann.send(joining(kiosk, filling(4, 1), was)) fails e and e.kind is :invalid
    join(ann, kiosk, filling(3, 1), was)
  })
}

test "crates that wouldn't sell are told of the shut days up to their date" with scenarios {
  play(() => {
    (dispatcher, ann) = (signed_in("admin"), joined("ann"))
    warehouse = posted_warehouse(dispatcher, 5)
    dispatcher.send(closing(warehouse, 9, 9))
    late = Entry { ..opening(1, 1), arrives: time.TimeOfDay.of(16, 0, 0) }
    mixed = Entry { load: Load { by_day: [2, 0, 0, 3, 0, 0, 0] } }
    cases: List<(Entry, Text)> = [
      (opening(2, 0), "dated today would sell in time here."),
      (opening(2, 1), "dated tomorrow would sell in time here. The site is shut on Saturday."),
      (opening(4, 3), "The site is shut on Saturday and Sunday."),
      (opening(9, 6), "The site is shut on Saturday, Sunday and Tuesday."),
      (late, "late crates dated tomorrow would sell in time here. The site is shut on Saturday."),
      (mixed, "dated today would sell in time here. The site is shut on Saturday and Sunday."),
      (opening(13, 6), "There's only space for 12 crates."),
    ]
    for (entry, ending) in cases {
      expect ann.send(joining(warehouse, entry, date: march(5))) fails e
        and e.message.ends_with(ending)
    }
  })
}

test "a site that's over a cap says so, whatever is offered" {
  hours = Hours { last_call: Moment.epoch(), closes: Moment.epoch() }
  var others = Visit {
    capacity: Capacity { space: each(1, 6), outlook: Outlook.all_alike(10) },
    hours,
  }

  others.entries["ann"] = SavedEntry { load: Load.of(2, 1) }
  offered = SavedEntry { load: Load.of(each(0, 1), 6) }
  expect explain(State {}, each(:no_room, :too_late), others, Shelf {}, offered, monday)
    == "This site already has more pledged than it can take."
}

test "a driver whose on-time crates are over a cap isn't told to cut their late ones" {
  hours = Hours { last_call: Moment.epoch(), closes: Moment.epoch() + 9h }
  var visit = Visit { capacity: Capacity { space: 6, outlook: Outlook.all_alike(10) }, hours }
  visit.entries["ann"] = SavedEntry { load: Load.of(2, 1) }
  expect refusal_of(visit, filling(3, 1), Shelf {}, hours.last_call)
    == "This site already has more pledged than it can take."
}

type Count = Int where 0 <= it <= 3
type HalfCrates = Int where 0 <= it <= 6

// What Ann is told if she sends this entry as the key holder, or none if it's accepted.
fn refusal_of(take visit: Visit, entry: Entry, earlier: Shelf, now: Moment) -> Text? {
  visit.sign_up("ann", Entry { ..entry, duty: :key_holder }, earlier, now) catch refusal {
    offered = visit.to_save("ann", entry, now)
    return explain(State {}, refusal, visit.without("ann"), earlier, offered, monday)
  }

  none
}

// The use-by day that a refusal names, and the number that it gives for that day.
fn day_and_number(refusal: Str) -> (Day, Int)? {
  day = try [0, 1, 2, 3].first_where(
    day => refusal.contains("dated {wording.day_name(monday, day)}")
  )
  rest = refusal.cut_text("Only ").1 else return (day, 0)
  (day, rest.cut(' ').0.to_int() else panic("no number"))
}

test "the number that a refusal gives for a day is the most that's accepted for it" (
  sales: [HalfCrates; 7],
  earlier_crates: [Count; 2],
  morning_entries: [([Count; 4], Bool); 2],
  added: [Count; 4],
) {
  morning = Moment.epoch()
  outlook = Outlook { usual: sales.map(halves => 12 + 6 * halves) }
  var visit = Visit {
    capacity: Capacity { space: each(5, 99), outlook },
    hours: Hours { last_call: morning + 6h, closes: morning + 15h },
  }

  // An older release took pledges with no regard for the earlier food.
  earlier = Shelf { halves: [0, 12 * earlier_crates[0], 24 * earlier_crates[1], 0, 0, 0, 0] }
  heeded = each(earlier, Shelf {})
  for i, (crates, arrives_late) in morning_entries {
    pledged = drawn_entry(crates.map(count => count), arrives_late)
    _ = visit.sign_up(["ann", "bo"][i], pledged, heeded, morning) catch _ {}
  }

  (now, arrives_late) = each((morning, false), (morning, true), (morning + 7h, false))
  var entry = drawn_entry(added.map(count => count), arrives_late)
  entry.load = entry.load.plus(visit.entries.get("ann")?.load else Load {})
  while refusal_of(visit, entry, earlier, now) is some(refusal) {
    (day, number) = day_and_number(refusal) else return
    is_about_late = refusal.contains("your late crates")
    uncounted = if is_about_late { visit.to_save("ann", entry, now).on_time() } else { Load {} }
    entry.load.by_day[day] = uncounted.by_day[day] + number
    if refusal_of(visit, entry, earlier, now) is some(next) {
      expect (day_and_number(next)?.0 else day_count) > day
    }

    var trial = copy entry
    for later in day + 1..day_count { trial.load.by_day[later] = uncounted.by_day[later] }
    expect refusal_of(visit, trial, earlier, now) is none
    trial.load.by_day[day] += 1
    expect refusal_of(visit, trial, earlier, now) is not none
  }
}
