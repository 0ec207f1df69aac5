// The form in which a driver joins a visit: saving it, its hints about room, and what it suggests
// from their van.
import test_tabs { BrowserTab, css }
import time
import server/scenarios { TestClient, becomes_true, move_clock, wait }
import ../share/capacity { Capacity }
import ../share/load { Load }
import ../share/shelf { Shelf }
import ../share/week { Outlook }
import ../share/wording
import ./entries { Entry }
import ./main { play }
import ./scenes {
  arriving, crates_field, drawn_entry, filling, join, joined, listing, monday, opening, posted,
  posted_big_station, posted_lobby, posted_station, removing_first, restart_in, room_in_form,
  seen_by, signed_in, tuesday, visit_tab,
}
import ./vans
import ./visit { Hours, Visit }

const arrival_field = "Arriving at (optional)"

type Few = Int where 0 <= it <= 2

// What a driver may have left in a field, and the crates that it stands for.
table Typed | text: Str | crates: Int {
  zero      | "0"       | 0
  one       | "1"       | 1
  three     | "3"       | 3
  blank     | ""        | 0
  mistyped  | "2x"      | 0
}

// ## Joining, and changing an entry

test "a driver joins as the key holder, and sees the room shrink as they choose"
    with scenarios, test_tabs {
  play(() => {
    (lobby, ann) = (posted_lobby(signed_in("admin")), joined("ann"))
    tab = visit_tab(ann, lobby)
    expect tab.texts(css(".hint"))[..3] == ["No room", "Room for 1", "Room for 2"]
    tab.click("Key holder")
    tab.click("One more for tomorrow")
    tab.type("Crates for Friday", "1")
    expect tab.texts(css(".hint")) == [
      "No room", "No more room", "Room for 1", "Room for 1", "Room for 1 more", "Room for 2",
      "Room for 3",
    ]
    expect tab.is_disabled("One more for tomorrow")
    tab.type(arrival_field, "14:30")
    tab.click("Join")

    load = Load { by_day: [0, 1, 0, 0, 1, 0, 0] }
    expect seen_by(ann, lobby).crew[0].signup.entry
      == Entry { duty: :key_holder, load, arrives: time.TimeOfDay.of(14, 30, 0) }
    expect tab.is_visible("Confirmed")

    tab.click("One fewer for Friday")
    tab.click("Save changes")
    expect tab.texts(css(".crew .load")) == ["1 × Tue"]
  })
}

test "of two drivers who both see the key as free, the second can still join as a filler"
    with scenarios, test_tabs {
  play(() => {
    station = posted_station(signed_in("admin"))
    (ann, bo) = (visit_tab(joined("ann"), station), visit_tab(joined("bo"), station))
    for tab in [ann, bo] {
      tab.click("Key holder")
      tab.click("One more for tomorrow")
    }

    // Ann presses first, on a slow connection, and Bo's request overtakes hers.
    ann.set_network(:late_request(2s))
    ann.click("Join")
    bo.click("Join")
    expect becomes_true(15s, () => ann.is_visible("bo has the key."))
    expect becomes_true(5s, () => {
      ann.is_visible("bo already holds the key. You can still join as a filler.")
    })

    ann.set_network(:ok)
    ann.click("Filler")
    ann.click("Join")
    expect becomes_true(15s, () => ann.texts(css(".crew small")) == ["Key holder", "Filler"])
  })
}

test "the key holder can choose to be a filler, and change their mind" with scenarios, test_tabs {
  play(() => {
    (station, ann, bo) = (posted_station(signed_in("admin")), joined("ann"), joined("bo"))
    join(ann, station, opening(1, 1))
    expect visit_tab(bo, station).is_disabled("Key holder")
    tab = visit_tab(ann, station)
    tab.click("Filler")
    tab.click("Key holder")
    expect tab.is_checked("Key holder") and not tab.is_visible("ann has the key.")
  })
}

test "a dispatcher can join in their own name" with scenarios, test_tabs {
  play(() => {
    dispatcher = signed_in("admin")
    tab = visit_tab(dispatcher, posted_station(dispatcher))
    tab.click("Join this visit yourself")
    tab.click("Key holder")
    tab.click("Join")
    expect tab.texts(css(".crew .load")) == ["No crates"] and tab.is_visible("Confirmed")
  })
}

test "a pledge is made once, whatever the network does" with scenarios, test_tabs {
  play(() => {
    (station, ann) = (posted_station(signed_in("admin")), joined("ann"))
    tab = visit_tab(ann, station)
    tab.type("Crates for tomorrow", "3")
    tab.set_network(each(:lost_request(1), :lost_reply(1), :repeat(5s)))
    tab.click("Join")
    wait(45s)
    expect seen_by(ann, station).pledged == 3
    expect tab.is_visible("Save changes") and tab.count(css(".form-error")) == 0
  })
}

test "a driver who has withdrawn gets an empty form, and can join again" with scenarios, test_tabs {
  play(() => {
    (station, ann) = (posted_station(signed_in("admin")), joined("ann"))
    join(ann, station, opening(3, 1))
    tab = visit_tab(ann, station)
    tab.click("Withdraw ann")
    tab.click(css("dialog .danger"))
    expect tab.value("Crates for tomorrow") == "0" and tab.is_checked("Filler")
    tab.click("One more for Friday")
    tab.click("Join")
    expect seen_by(ann, station).crew[0].signup.entry == filling(1, 4)
  })
}

fn bottom_of(tab: BrowserTab, target: Str) -> F64 {
  box = tab.bounding_box(target)
  box.y + box.height
}

// A dispatcher's tools and a van's suggestion push the form furthest down.
test "Join is in view without scrolling, and covers no refusal or field, on a desk or a phone"
    with scenarios, test_tabs {
  set_time_limit(2m)
  play(() => {
    dispatcher = signed_in("admin")
    (lobby, driver) = (posted_lobby(dispatcher), each(joined("ann"), dispatcher))
    _ = driver.send(listing([0, 1, 0, 0, 0, 0, 0]))
    (tab, (width, height)) = (visit_tab(driver, lobby), each((1280, 800), (375, 667)))
    tab.resize(width, height)
    fold = if width == 1280 { 800.0 } else { tab.bounding_box(css(".shell nav")).y }
    expect 0.0 < bottom_of(tab, "Join") <= fold

    expect bottom_of(tab, arrival_field) <= fold
    tab.focus(crates_field(0))
    for day in 1..7 {
      while not tab.is_focused(crates_field(day)) { tab.press("tab") }
      expect bottom_of(tab, crates_field(day)) <= tab.bounding_box(css(".save-bar")).y
    }

    tab.reload()
    tab.click("Join")
    expect bottom_of(tab, css(".form-error")) <= fold
  })
}

// ## The hints about room

test "too many crates are pointed out, then refused, and what was typed stays"
    with scenarios, test_tabs {
  play(() => {
    tab = visit_tab(joined("ann"), posted_lobby(signed_in("admin")))
    tab.click("Join")
    expect tab.is_visible("Pledge at least one crate, or join as the key holder.")
    tab.type("Crates for tomorrow", "3")
    expect tab.is_visible("2 too many")
    tab.click("Join")
    expect tab.is_visible("Only 1 of your crates dated tomorrow would sell in time here.")
    expect tab.value("Crates for tomorrow") == "3"
    tab.type("Crates for tomorrow", "-1")
    tab.click("Join")
    expect tab.is_visible("Enter a number of crates from 0 to 999.")
  })
}

test "clearing one day's field doesn't free the room that the others take"
    with scenarios, test_tabs {
  play(() => {
    tab = visit_tab(joined("ann"), posted_station(signed_in("admin")))
    tab.type("Crates for Friday", "8")
    tab.type("Crates for tomorrow", "")
    expect tab.texts(css(".hint"))[3..5] == ["No room", "No more room"]
    expect tab.is_disabled("One more for Friday")
  })
}

test "whatever is in the fields, the form offers one more crate just where it would fit" (
  typed: [Typed; 7],
) with scenarios, test_tabs {
  set_time_limit(2m)
  play(() => {
    tab = visit_tab(joined("ann"), posted(signed_in("admin"), "Kiosk", 6, 60))
    for day in 0..7 { tab.type(crates_field(day), typed[day].text) }

    // The kiosk can sell 2 crates on Monday, and then runs out of space.
    (for_today, total) = (typed[0].crates, typed.sum(field => field.crates))
    is_too_many = for_today > 2 or total > 6
    expect tab.texts(css(".hint")).any(hint => hint.ends_with("too many")) == is_too_many
    for day in 0..7 {
      has_room = total < 6 and (day > 0 or for_today < 2)
      expect tab.is_disabled("One more for {wording.day_name(monday, day)}") == not has_room
    }
  })
}

test "after 3 pm the form offers no more of today's crates than were pledged"
    with scenarios, test_tabs {
  play(() => {
    (station, ann) = (posted_station(signed_in("admin")), joined("ann"))
    join(ann, station, filling(2, 0))
    wait(6h)
    tab = visit_tab(ann, station)
    expect tab.texts(css(".hint"))[..2] == ["Too late to sell", "Room for 6"]
    tab.click("One fewer for today")
    tab.click("One more for today")
    expect tab.value("Crates for today") == "2" and tab.is_disabled("One more for today")
  })
}

test "the grid's room is for no arrival, and the form's follows the one that's typed"
    with scenarios, test_tabs {
  play(() => {
    (station, ann, bo) = (posted_big_station(signed_in("admin")), joined("ann"), joined("bo"))
    join(ann, station, arriving(14, 59, filling(5, 0)))
    join(bo, station, arriving(18, 0, filling(10, 1)))
    ann.send(removing_first(seen_by(ann, station)))
    expect ann.open_tab("/").texts(css(".room-strip b")).join(" ") == "5 5 15 20 20 20 20"
    tab = visit_tab(ann, station)
    tab.type(arrival_field, "18:00")
    expect room_in_form(tab) == [0, 0, 10, 20, 20, 20, 20]
    expect tab.is_visible("Too late to sell") and tab.is_disabled("One more for tomorrow")
    tab.type(arrival_field, each("", "14:59"))
    expect room_in_form(tab) == [5, 5, 15, 20, 20, 20, 20]
  })
}

test "after 3 pm the hints count only the added crates as late, until a late arrival is typed"
    with scenarios, test_tabs {
  play(() => {
    (kiosk, ann) = (posted(signed_in("admin"), "Kiosk", 10, 24), joined("ann"))
    join(ann, kiosk, filling(2, 1))
    move_clock(6h + 5m)
    tab = visit_tab(ann, kiosk)
    tab.type("Crates for tomorrow", "6")
    expect tab.texts(css(".hint")) == [
      "Too late to sell", "3 too many", "No room", "Room for 1", "Room for 3", "Room for 4",
      "Room for 4",
    ]
    tab.type(arrival_field, "16:00")
    expect tab.texts(css(".hint")) == [
      "Too late to sell", "4 too many", "No room", "No room", "Room for 2", "Room for 4",
      "Room for 4",
    ]
  })
}

// ## What is suggested from the van

fn suggested_in(tab: BrowserTab) -> List<Text> { tab.texts(css(".from-van .badge")) }

test "crates from the van are added to those already pledged" with scenarios, test_tabs {
  play(() => {
    (station, ann) = (posted_station(signed_in("admin")), joined("ann"))
    join(ann, station, opening(2, 1))
    _ = ann.send(listing([0, 5, 0, 0, 0, 0, 0]))
    tab = visit_tab(ann, station)
    tab.click("Add them")
    tab.click("Save changes")
    expect seen_by(ann, station).crew[0].signup.entry == opening(5, 1)
    tab.click("My van")
    expect tab.is_visible("Every crate in your van is pledged.")
  })
}

test "adding crates from the van keeps those that were typed" with scenarios, test_tabs {
  play(() => {
    (station, ann) = (posted_station(signed_in("admin")), joined("ann"))
    _ = ann.send(listing([0, 2, 0, 0, 0, 0, 0]))
    tab = visit_tab(ann, station)
    tab.type("Crates for Friday", "3")
    tab.click("Add them")
    tab.click("Join")
    expect seen_by(ann, station).crew[0].signup.entry.load.by_day == [0, 2, 0, 0, 3, 0, 0]
  })
}

test "whatever was typed, adding from the van only raises the days that have crates to spare" (
  days: [(Few, Few, Typed); 3],
) with scenarios, test_tabs {
  set_time_limit(2m)
  play(() => {
    (depot, ann) = (posted(signed_in("admin"), "Depot", 99, 999), joined("ann"))
    var pledged = Load {}, stock = Load.of(1, 6)
    for day, (already, spare, _) in days {
      pledged.by_day[day] = already
      stock.by_day[day] = already + spare
    }

    join(ann, depot, Entry { duty: :key_holder, load: pledged })
    _ = ann.send(listing(stock.by_day))
    tab = visit_tab(ann, depot)
    for day, (_, _, typed) in days { tab.type(crates_field(day), typed.text) }
    tab.click("Add them")

    for day, (already, spare, typed) in days {
      is_raised = spare > 0 and typed.crates < already + spare
      expect tab.value(crates_field(day))
        == if is_raised { "{already + spare}" } else { typed.text }
    }

    expect tab.value(crates_field(6)) == "1" and tab.is_disabled("Add them")
  })
}

test "a late arrival that's typed cuts down what's suggested from the van"
    with scenarios, test_tabs {
  play(() => {
    (station, ann) = (posted_big_station(signed_in("admin")), joined("ann"))
    _ = ann.send(listing([2, 12, 0, 0, 0, 0, 0]))
    tab = visit_tab(ann, station)
    tab.type(arrival_field, "18:00")
    expect tab.texts(css(".from-van .badge")) == ["10 × Tue"]
    tab.click("Add them")
    tab.click("Join")
    expect seen_by(ann, station).pledged == 10
  })
}

test "a late arrival that's typed swaps today's crates for later ones" with scenarios, test_tabs {
  play(() => {
    (station, ann) = (posted(signed_in("admin"), "Station", 3, 120), joined("ann"))
    _ = ann.send(listing([3, 3, 0, 0, 0, 0, 0]))
    tab = visit_tab(ann, station)
    expect suggested_in(tab) == ["3 × Mon"]
    tab.type(arrival_field, "16:00")
    expect suggested_in(tab) == ["3 × Tue"]
    tab.click("Add them")
    tab.click("Join")
    expect seen_by(ann, station).crew[0].signup.entry == arriving(16, 0, filling(3, 1))
  })
}

test "an earlier arrival that's typed brings in today's crates, before it's saved"
    with scenarios, test_tabs {
  play(() => {
    (station, ann) = (posted_station(signed_in("admin")), joined("ann"))
    _ = ann.send(listing([3, 0, 0, 0, 0, 0, 0]))
    join(ann, station, arriving(16, 0, opening(0, 0)))
    tab = visit_tab(ann, station)
    expect suggested_in(tab).is_empty()
    tab.type(arrival_field, "13:00")
    expect suggested_in(tab) == ["3 × Mon"]
    tab.click("Add them")
    tab.click("Save changes")
    expect seen_by(ann, station).crew[0].signup.entry == arriving(13, 0, opening(3, 0))
  })
}

test "an arrival that makes no difference leaves the suggestion to the plan"
    with scenarios, test_tabs {
  play(() => {
    (dispatcher, ann) = (signed_in("admin"), joined("ann"))
    (_, gym) = (posted(dispatcher, "Station", 4, 120), posted(dispatcher, "Gym", 3, 120))
    _ = ann.send(listing([0, 0, 0, 0, 0, 0, 6]))
    tab = visit_tab(ann, gym)
    expect suggested_in(tab) == ["2 × Sun+"]
    tab.type(arrival_field, "16:00")
    expect suggested_in(tab) == ["2 × Sun+"]
  })
}

test "today's van isn't suggested at a visit that has another date" with scenarios, test_tabs {
  play(() => {
    move_clock(13h)  // It's 10 pm on Monday in UTC, and 8 am on Tuesday in Brisbane.
    (station, ann) = (posted_big_station(signed_in("admin")), joined("ann"))
    join(ann, station, opening(1, 1))
    restart_in("AEST-10")
    _ = ann.send(listing([0, 12, 0, 0, 0, 0, 0], tuesday))
    tab = visit_tab(ann, station)
    tab.type(arrival_field, each("", "23:00"))
    expect tab.is_visible("Save changes") and suggested_in(tab).is_empty()
  })
}

// ## Both, compared with what a visit accepts

// Crates for today and the next two days.
data Choice { crates: [Few; 3], arrives_late: Bool }

fn is_signed_up(edit visit: Visit, name: Str, entry: Entry, now: Moment) -> Bool {
  visit.sign_up(name, entry, Shelf {}, now) catch _ { return false }
  true
}

fn would_accept(take visit: Visit, entry: Entry, now: Moment) -> Bool {
  is_signed_up(edit visit, "ann", Entry { ..entry, duty: :key_holder }, now)
}

const morning = Moment.epoch()

// Posts a kiosk, pledges whichever of these fit, and returns its id and a twin of its visit. Saving
// an entry would change which of its crates are late, so each offer is tried on the twin.
fn kiosk_with(ann: TestClient, anns: Choice, bos: Choice) -> (Text, Visit) {
  kiosk = posted(signed_in("admin"), "Kiosk", 9, 36)
  hours = Hours { last_call: morning + 6h, closes: morning + 15h }
  var twin = Visit { capacity: Capacity { space: 9, outlook: Outlook.all_alike(36) }, hours }
  for (name, driver, choice) in [("ann", ann, anns), ("bo", joined("bo"), bos)] {
    entry = drawn_entry(choice.crates.map(count => count), choice.arrives_late)
    if is_signed_up(edit twin, name, entry, morning) { join(driver, kiosk, entry) }
  }

  (kiosk, twin)
}

test "whatever is saved and typed, the form offers just what would be accepted" (
  anns: Choice,
  bos: Choice,
  typed: Choice,
  is_evening: Bool,
) with scenarios, test_tabs {
  set_time_limit(2m)
  play(() => {
    ann = joined("ann")
    (kiosk, twin) = kiosk_with(ann, anns, bos)
    delay = if is_evening { 7h } else { 1h }
    move_clock(delay)
    tab = visit_tab(ann, kiosk)
    for day, count in typed.crates { tab.type(crates_field(day), "{count}") }
    tab.type(arrival_field, if typed.arrives_late { "18:00" } else { "" })

    chosen = drawn_entry(typed.crates.map(count => count), typed.arrives_late)
    is_too_many = tab.texts(css(".hint")).any(hint => hint.ends_with("too many"))
    expect is_too_many != would_accept(twin, chosen, morning + delay)
    if is_too_many { return }
    for day, offered in room_in_form(tab) {
      for more in [offered, offered + 1] {
        var entry = copy chosen
        entry.load.by_day[day] += more
        expect would_accept(twin, entry, morning + delay) == (more == offered)
      }
    }
  })
}

// Adds each spare crate to Ann's entry in turn, earliest first, and keeps it if it's accepted.
fn taken_one_by_one(twin: Visit, entry: Entry, spare: Load, now: Moment) -> Load {
  var taken = Load {}
  for day, count in spare.by_day {
    for _ in 0..count {
      more = taken.plus(Load.of(1, day))
      if would_accept(twin, Entry { ..entry, load: entry.load.plus(more) }, now) { taken = more }
    }
  }

  taken
}

test "whatever arrival is saved and typed, the form suggests crates if and as they'd be accepted" (
  anns: Choice,
  bos: Choice,
  spare_by_day: [Few; 7],
  has_rival_site: Bool,
  is_evening: Bool,
) with scenarios, test_tabs {
  set_time_limit(5m)
  play(() => {
    ann = joined("ann")
    (kiosk, twin) = kiosk_with(ann, anns, bos)
    if has_rival_site { _ = posted_station(signed_in("admin")) }
    saved = twin.entries.get("ann")?.entry() else Entry {}
    spare = Load { by_day: spare_by_day.map(count => count) }
    _ = ann.send(listing(saved.load.plus(spare).by_day))
    delay = if is_evening { 7h } else { 1h }
    move_clock(delay)
    advice = ann.send(Server.vans.advice())
    planned = (advice.stops + advice.alternatives).first_where(it => it.site_id == kiosk)?.load
    as_saved = taken_one_by_one(twin, saved, spare, morning + delay)

    tab = visit_tab(ann, kiosk)
    for typed in ["15:00", "14:59", "18:00", ""] {
      tab.type(arrival_field, typed)
      entry = Entry { ..saved, arrives: time.TimeOfDay.parse("{typed}:00") }
      as_typed = taken_one_by_one(twin, entry, spare, morning + delay)
      expected = if as_typed == as_saved { planned else Load {} } else { as_typed }
      days = [0, 1, 2, 3, 4, 5, 6].filter(day => expected.by_day[day] > 0)
      expect suggested_in(tab)
        == days.map(day => "{expected.by_day[day]} × {wording.short_day_name(monday, day)}")

      expect expected.is_empty() == as_typed.is_empty()
      raised = Entry { ..entry, load: saved.load.plus(expected) }
      expect expected.is_empty() or would_accept(twin, raised, morning + delay)
    }
  })
}
