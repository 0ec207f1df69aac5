import test_tabs { BrowserTab, css }
import time
import server/scenarios { TestClient, move_clock }
import ../share/capacity { Capacity }
import ../share/load { Load }
import ../share/shelf { Shelf }
import ../share/week { Outlook }
import ../share/wording
import ./entries { Entry }
import ./main { play }
import ./scenes {
  arriving, crates_field, drawn_entry, filling, join, joined, joining, listing, monday, opening,
  post_again, posted, posted_lobby, posted_station, removing_first, restart_in, room_in_form,
  room_of, seen_by, signed_in, tuesday, visit_tab,
}
import ./vans
import ./visit { Hours, Visit }

fn big_station() -> Text { posted(signed_in("admin"), "Station", 30, 120) }

test "crates that are added from 3 pm get none of the afternoon's sales" with scenarios {
  play(() => {
    (station, ann, bo) = (big_station(), joined("ann"), joined("bo"))
    move_clock(5h + 59m)
    expect room_of(seen_by(ann, station)) == [5, 15, 25, 30, 30, 30, 30]
    move_clock(each(1m, 8h + 51m))
    expect ann.send(joining(station, filling(each(11, 15), 1))) fails e
      and e.message.contains("late")
    expect room_of(seen_by(ann, station)) == [0, 10, 20, 30, 30, 30, 30]
    join(ann, station, filling(10, 1))
    expect bo.send(joining(station, filling(1, 1))) fails e and e.message.contains("late")
  })
}

test "crates that arrive from 3 pm can't be dated today" with scenarios {
  play(() => {
    (station, ann) = (big_station(), joined("ann"))
    late = each(arriving(23, 30, filling(5, 0)), arriving(15, 0, filling(5, 0)))
    in_time = arriving(14, 59, filling(5, 0))
    expect ann.send(joining(station, late)) fails e and e.message.contains("late")
    join(ann, station, in_time)
    expect ann.send(joining(station, late, was: in_time)) fails e and e.message.contains("late")
  })
}

test "a refusal says why the crates are late, and how many would sell" with scenarios {
  play(() => {
    (station, ann) = (big_station(), joined("ann"))
    expect ann.send(joining(station, arriving(18, 0, filling(1, 0)))) fails e
      and e.message
        == "Crates that arrive from 3 pm on are late, and don't go on sale until tomorrow. "
          + "None of your late crates dated today would sell in time here."
    move_clock(6h)
    expect ann.send(joining(station, filling(each(11, 31), 1))) fails e
      and e.message
        == "It's past 3 pm, so added crates are late, and don't go on sale until tomorrow. "
          + "Only 10 of your late crates dated tomorrow would sell in time here."
  })
}

test "a refusal only counts the late crates that would sell along with the on-time ones"
    with scenarios {
  play(() => {
    (kiosk, ann) = (posted(signed_in("admin"), "Kiosk", 10, 24), joined("ann"))
    (on_time, how_many) = each((3, "None"), (2, "Only 1"))
    was = filling(on_time, 1)
    join(ann, kiosk, was)
    move_clock(6h + 5m)
    expect ann.send(joining(kiosk, filling(6, 1), was)) fails e
      and e.message
        == "It's past 3 pm, so added crates are late, and don't go on sale until tomorrow. "
          + "{how_many} of your late crates dated tomorrow would sell in time here."
    expect ann.send(joining(kiosk, filling(4, 1), was)) fails e and e.kind is :invalid
    join(ann, kiosk, filling(3, 1), was)
  })
}

test "crates that were on time still are after 3 pm" with scenarios {
  play(() => {
    (station, ann, bo) = (big_station(), joined("ann"), joined("bo"))
    join(ann, station, filling(15, 1))
    move_clock(7h)
    with_key = Entry { duty: :key_holder, load: Load { by_day: [0, 15, 0, 0, 0, 0, 1] } }
    join(ann, station, with_key, was: filling(15, 1))
    join(
      ann,
      station,
      Entry { ..with_key, load: Load { by_day: [0, 5, 0, 0, 0, 0, 1] } },
      was: with_key,
    )
    join(bo, station, filling(10, 1))
  })
}

test "late crates come off first, and on-time ones that come off can't be put back" with scenarios {
  play(() => {
    (station, ann) = (big_station(), joined("ann"))
    var pledged = 2
    join(ann, station, filling(pledged, 1))
    move_clock(6h)
    for (crates, room) in [(8, 4), (3, 9), (1, 10), (2, 9)] {
      join(ann, station, filling(crates, 1), was: filling(pledged, 1))
      pledged = crates
      expect room_of(seen_by(ann, station))[1] == room
    }
  })
}

test "an earlier or blank arrival makes crates on time again, but only before 3 pm" with scenarios {
  play(() => {
    (station, ann) = (big_station(), joined("ann"))
    late = arriving(18, 0, filling(10, 1))
    join(ann, station, late)
    (delay, room) = each((5h, 5), (6h, 0))
    move_clock(delay)
    join(ann, station, each(filling(10, 1), arriving(14, 0, filling(10, 1))), was: late)
    move_clock(1h)
    expect room_of(seen_by(ann, station))[1] == room
  })
}

test "late crates leave more earlier food" with scenarios {
  play(() => {
    (dispatcher, ann) = (signed_in("admin"), joined("ann"))
    lobby = posted_lobby(dispatcher)
    move_clock(7h)
    join(ann, lobby, opening(5, 6))
    expect seen_by(ann, lobby, post_again(dispatcher, lobby, 3)).earlier_items
      == [0, 0, 0, 35, 0, 0, 0]
  })
}

test "a driver's plan allows for their own saved arrival" with scenarios {
  play(() => {
    (station, ann, bo) = (big_station(), joined("ann"), joined("bo"))
    join(ann, station, arriving(18, 0, opening(0, 0)))
    for (driver, planned) in [(ann, [0, 10]), (bo, [2, 12])] {
      _ = driver.send(listing([2, 12, 0, 0, 0, 0, 0]))
      expect driver.send(Server.vans.advice()).stops[0].load.by_day[..2] == planned
    }
  })
}

// ## Through the page

const arrival_field = "Arriving at (optional)"

test "the grid's room is for no arrival, and the form's follows the one that's typed"
    with scenarios, test_tabs {
  play(() => {
    (station, ann, bo) = (big_station(), joined("ann"), joined("bo"))
    join(ann, station, arriving(14, 59, filling(5, 0)))
    join(bo, station, arriving(18, 0, filling(10, 1)))
    ann.send(removing_first(seen_by(ann, station)))
    expect ann.open_tab("/").texts(css(".room-strip b")).join(" ") == "5 5 15 20 20 20 20"
    tab = visit_tab(ann, station)
    tab.type(arrival_field, "18:00")
    expect room_in_form(tab) == [0, 0, 10, 20, 20, 20, 20]
    expect tab.is_visible("Too late to sell") and tab.is_disabled("One more for tomorrow")
    tab.type(arrival_field, each("", "14:59"))
    expect room_in_form(tab) == [5, 5, 15, 20, 20, 20, 20]
  })
}

test "a late arrival that's typed cuts down what's suggested from the van"
    with scenarios, test_tabs {
  play(() => {
    (station, ann) = (big_station(), joined("ann"))
    _ = ann.send(listing([2, 12, 0, 0, 0, 0, 0]))
    tab = visit_tab(ann, station)
    tab.type(arrival_field, "18:00")
    expect tab.texts(css(".from-van .badge")) == ["10 × Tue"]
    tab.click("Add them")
    tab.click("Join")
    expect seen_by(ann, station).pledged == 10
  })
}

fn suggested_in(tab: BrowserTab) -> List<Text> { tab.texts(css(".from-van .badge")) }

test "a late arrival that's typed swaps today's crates for later ones" with scenarios, test_tabs {
  play(() => {
    (station, ann) = (posted(signed_in("admin"), "Station", 3, 120), joined("ann"))
    _ = ann.send(listing([3, 3, 0, 0, 0, 0, 0]))
    tab = visit_tab(ann, station)
    expect suggested_in(tab) == ["3 × Mon"]
    tab.type(arrival_field, "16:00")
    expect suggested_in(tab) == ["3 × Tue"]
    tab.click("Add them")
    tab.click("Join")
    expect seen_by(ann, station).crew[0].signup.entry == arriving(16, 0, filling(3, 1))
  })
}

test "an earlier arrival that's typed brings in today's crates, before it's saved"
    with scenarios, test_tabs {
  play(() => {
    (station, ann) = (posted_station(signed_in("admin")), joined("ann"))
    _ = ann.send(listing([3, 0, 0, 0, 0, 0, 0]))
    join(ann, station, arriving(16, 0, opening(0, 0)))
    tab = visit_tab(ann, station)
    expect suggested_in(tab).is_empty()
    tab.type(arrival_field, "13:00")
    expect suggested_in(tab) == ["3 × Mon"]
    tab.click("Add them")
    tab.click("Save changes")
    expect seen_by(ann, station).crew[0].signup.entry == arriving(13, 0, opening(3, 0))
  })
}

test "an arrival that makes no difference leaves the suggestion to the plan"
    with scenarios, test_tabs {
  play(() => {
    (dispatcher, ann) = (signed_in("admin"), joined("ann"))
    (_, gym) = (posted(dispatcher, "Station", 4, 120), posted(dispatcher, "Gym", 3, 120))
    _ = ann.send(listing([0, 0, 0, 0, 0, 0, 6]))
    tab = visit_tab(ann, gym)
    expect suggested_in(tab) == ["2 × Sun+"]
    tab.type(arrival_field, "16:00")
    expect suggested_in(tab) == ["2 × Sun+"]
  })
}

test "today's van isn't suggested at a visit that has another date" with scenarios, test_tabs {
  play(() => {
    move_clock(13h)  // It's 10 pm on Monday in UTC, and 8 am on Tuesday in Brisbane.
    (station, ann) = (big_station(), joined("ann"))
    join(ann, station, opening(1, 1))
    restart_in("AEST-10")
    _ = ann.send(listing([0, 12, 0, 0, 0, 0, 0], tuesday))
    tab = visit_tab(ann, station)
    tab.type(arrival_field, each("", "23:00"))
    expect tab.is_visible("Save changes") and suggested_in(tab).is_empty()
  })
}

test "from 3 pm, the chart only leaves room for late crates" with scenarios, test_tabs {
  play(() => {
    (station, ann, bo) = (big_station(), joined("ann"), joined("bo"))
    join(ann, station, filling(2, 0))
    move_clock(6h)
    join(bo, station, filling(3, 1))
    tab = visit_tab(ann, station)
    expect tab.texts(css(".sales-chart b"))[..4] == ["2 of 2", "5 of 12", "5 of 22", "5 of 30"]
    expect tab.is_visible("Late, and on sale from the next morning: 3 crates")
  })
}

type Few = Int where 0 <= it <= 2

// Crates for today and the next two days.
data Choice { crates: [Few; 3], arrives_late: Bool }

fn is_signed_up(edit visit: Visit, name: Str, entry: Entry, now: Moment) -> Bool {
  visit.sign_up(name, entry, Shelf {}, now) catch _ { return false }
  true
}

fn would_accept(take visit: Visit, entry: Entry, now: Moment) -> Bool {
  is_signed_up(edit visit, "ann", Entry { ..entry, duty: :key_holder }, now)
}

const morning = Moment.epoch()

// Posts a kiosk, pledges whichever of these fit, and returns its id and a twin of its visit. Saving
// an entry would change which of its crates are late, so each offer is tried on the twin.
fn kiosk_with(ann: TestClient, anns: Choice, bos: Choice) -> (Text, Visit) {
  kiosk = posted(signed_in("admin"), "Kiosk", 9, 36)
  hours = Hours { last_call: morning + 6h, closes: morning + 15h }
  var twin = Visit { capacity: Capacity { space: 9, outlook: Outlook.all_alike(36) }, hours }
  for (name, driver, choice) in [("ann", ann, anns), ("bo", joined("bo"), bos)] {
    entry = drawn_entry(choice.crates.map(count => count), choice.arrives_late)
    if is_signed_up(edit twin, name, entry, morning) { join(driver, kiosk, entry) }
  }

  (kiosk, twin)
}

test "whatever is saved and typed, the form offers just what would be accepted" (
  anns: Choice,
  bos: Choice,
  typed: Choice,
  is_evening: Bool,
) with scenarios, test_tabs {
  set_time_limit(2m)
  play(() => {
    ann = joined("ann")
    (kiosk, twin) = kiosk_with(ann, anns, bos)
    delay = if is_evening { 7h } else { 1h }
    move_clock(delay)
    tab = visit_tab(ann, kiosk)
    for day, count in typed.crates { tab.type(crates_field(day), "{count}") }
    tab.type(arrival_field, if typed.arrives_late { "18:00" } else { "" })

    chosen = drawn_entry(typed.crates.map(count => count), typed.arrives_late)
    is_too_many = tab.texts(css(".hint")).any(hint => hint.ends_with("too many"))
    expect is_too_many != would_accept(twin, chosen, morning + delay)
    if is_too_many { return }
    for day, offered in room_in_form(tab) {
      for more in [offered, offered + 1] {
        var entry = copy chosen
        entry.load.by_day[day] += more
        expect would_accept(twin, entry, morning + delay) == (more == offered)
      }
    }
  })
}

// Adds each spare crate to Ann's entry in turn, earliest first, and keeps it if it's accepted.
fn taken_one_by_one(twin: Visit, entry: Entry, spare: Load, now: Moment) -> Load {
  var taken = Load {}
  for day, count in spare.by_day {
    for _ in 0..count {
      more = taken.plus(Load.of(1, day))
      if would_accept(twin, Entry { ..entry, load: entry.load.plus(more) }, now) { taken = more }
    }
  }

  taken
}

test "whatever arrival is saved and typed, the form suggests crates if and as they'd be accepted" (
  anns: Choice,
  bos: Choice,
  spare_by_day: [Few; 7],
  has_rival_site: Bool,
  is_evening: Bool,
) with scenarios, test_tabs {
  set_time_limit(5m)
  play(() => {
    ann = joined("ann")
    (kiosk, twin) = kiosk_with(ann, anns, bos)
    if has_rival_site { _ = posted_station(signed_in("admin")) }
    saved = twin.entries.get("ann")?.entry() else Entry {}
    spare = Load { by_day: spare_by_day.map(count => count) }
    _ = ann.send(listing(saved.load.plus(spare).by_day))
    delay = if is_evening { 7h } else { 1h }
    move_clock(delay)
    advice = ann.send(Server.vans.advice())
    planned = (advice.stops + advice.alternatives).first_where(it => it.site_id == kiosk)?.load
    as_saved = taken_one_by_one(twin, saved, spare, morning + delay)

    tab = visit_tab(ann, kiosk)
    for typed in ["15:00", "14:59", "18:00", ""] {
      tab.type(arrival_field, typed)
      entry = Entry { ..saved, arrives: time.TimeOfDay.parse("{typed}:00") }
      as_typed = taken_one_by_one(twin, entry, spare, morning + delay)
      expected = if as_typed == as_saved { planned else Load {} } else { as_typed }
      days = [0, 1, 2, 3, 4, 5, 6].filter(day => expected.by_day[day] > 0)
      expect suggested_in(tab)
        == days.map(day => "{expected.by_day[day]} × {wording.short_day_name(monday, day)}")

      expect expected.is_empty() == as_typed.is_empty()
      raised = Entry { ..entry, load: saved.load.plus(expected) }
      expect expected.is_empty() or would_accept(twin, raised, morning + delay)
    }
  })
}
