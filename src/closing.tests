// Closing a site for some dates, and reopening it.
import calls { Seen }
import test_tabs { BrowserTab, css }
import time
import server/scenarios { anonymous, becomes_true, move_clock }
import ../share/week { Week }
import ./entries { Signup }
import ./main { play }
import ./posting
import ./scenes {
  add_site, closed_runs, closing, join, joined, march, monday, opening, post_again, posted_lobby,
  posted_warehouse, removing_first, reopening, restart_in, room_in_form, room_of, seen_by,
  signed_in, tuesday, visit_tab,
}
import ./sites

test "an open visit follows the dispatcher's closing and reopening, even if they're repeated"
    with scenarios {
  play(() => {
    (dispatcher, ann) = (signed_in("admin"), joined("ann"))
    warehouse = posted_warehouse(dispatcher, 4)
    expect ann.send(closing(warehouse, 8, 9)) fails e and e.kind is :forbidden
    expect anonymous().send(closing(warehouse, 8, 9)) fails e and e.kind is :signed_out
    expect room_of(seen_by(ann, warehouse, march(4))) == [1, 3, 3, 3, 5, 8, 10]
    for _ in 0..2 { dispatcher.send(closing(warehouse, 8, 9)) }
    expect ann.send(reopening(warehouse, 8, 9)) fails e and e.kind is :forbidden
    expect room_of(seen_by(ann, warehouse, march(4))) == [1, 3, 3, 3, 3, 3, 5]
    for _ in 0..2 { dispatcher.send(reopening(warehouse, 9, 9)) }
    expect room_of(seen_by(ann, warehouse, march(4))) == [1, 3, 3, 3, 3, 5, 8]
  })
}

test "a run goes forward, from today to 365 days ahead, or is refused whole" with scenarios {
  play(() => {
    dispatcher = signed_in("admin")
    warehouse = posted_warehouse(dispatcher, 4)
    last_allowed = time.Date { year: 2028, month: 3, day: 3 }
    too_far = time.Date { ..last_allowed, day: 4 }
    dispatcher.send(Server.sites.set_closed(warehouse, last_allowed, last_allowed, true))
    refusals: List<(time.Date, time.Date, Text)> = [
      (march(3), march(5), "A day that's over can't be closed or reopened."),
      (march(12), march(11), "The last date can't be before the first."),
      (too_far, too_far, "The last date can be at most 365 days ahead."),
      (
        march(5),
        time.Date { year: 9999, month: 12, day: 31 },
        "The last date can be at most 365 days ahead.",
      ),
    ]
    is_closed = each(true, false)
    for (first, last, reason) in refusals {
      expect dispatcher.send(Server.sites.set_closed(warehouse, first, last, is_closed)) fails e
        and e.message == reason
      expect closed_runs(dispatcher) == ["2028-03-03 2028-03-03"]
    }
  })
}

test "a closing can't leave pledges unsold, or shut an open visit's day" with scenarios {
  play(() => {
    (dispatcher, ann) = (signed_in("admin"), joined("ann"))
    warehouse = posted_warehouse(dispatcher, 1)
    join(ann, warehouse, opening(5, 2))
    before = seen_by(ann, warehouse)
    expect dispatcher.send(closing(warehouse, 2, 4)) fails e
      and e.message.contains("dated Wednesday wouldn't all sell")
    expect closed_runs(dispatcher).is_empty() and seen_by(ann, warehouse) == before
    dispatcher.send(closing(warehouse, 4, 4))

    ann.send(removing_first(before))
    expect dispatcher.send(closing(warehouse, 1, 1)) fails e
      and e.message == "Warehouse is on today's roster. Cancel its visit first."
    dispatcher.send(Server.posting.cancel(monday, warehouse, Seen.of(List<Signup>())))
    dispatcher.send(closing(warehouse, 1, 1))
    expect post_again(dispatcher, warehouse, 0) fails e and e.message == "Warehouse is shut today."
  })
}

test "a date that's closed after a visit sells none of its food, and leaves it as it was"
    with scenarios {
  play(() => {
    (dispatcher, ann) = (signed_in("admin"), joined("ann"))
    warehouse = posted_warehouse(dispatcher, 1)
    join(ann, warehouse, opening(8, 3))
    move_clock(24h)
    before = seen_by(ann, warehouse)
    dispatcher.send(closing(warehouse, 3, 3))
    expect seen_by(ann, warehouse) == before
    (is_reopened, items) = each((false, 40), (true, 12))
    if is_reopened { dispatcher.send(reopening(warehouse, 3, 3)) }
    visit = seen_by(ann, warehouse, post_again(dispatcher, warehouse, 3, space: 12))
    expect visit.earlier_items == [items, 0, 0, 0, 0, 0, 0]
    expect room_of(visit) == [0, 2, 2, 2, 4, 7, 9]
    expect dispatcher.send(reopening(warehouse, 3, 3)) fails e and e.message.contains("that's over")
  })
}

test "a date that was closed during a visit, and reopened after it, sells as usual" with scenarios {
  play(() => {
    (dispatcher, ann) = (signed_in("admin"), joined("ann"))
    warehouse = posted_warehouse(dispatcher, 1)
    dispatcher.send(closing(warehouse, 3, 3))
    join(ann, warehouse, opening(8, 4))
    move_clock(24h)
    before = seen_by(ann, warehouse)
    dispatcher.send(reopening(warehouse, 3, 3))
    expect seen_by(ann, warehouse) == before
    expect seen_by(ann, warehouse, post_again(dispatcher, warehouse, 3)).earlier_items
      == [0, 12, 0, 0, 0, 0, 0]
  })
}

// Monday leaves 44 items dated Thursday. A crate dated Tuesday would sell, but ahead of those.
test "earlier food only stops a closing along with pledges that would make more of it expire"
    with scenarios {
  play(() => {
    (dispatcher, ann) = (signed_in("admin"), joined("ann"))
    warehouse = posted_warehouse(dispatcher, 1)
    join(ann, warehouse, opening(6, 3))
    _ = post_again(dispatcher, warehouse, 1)
    (entry, is_accepted) =
      each((opening(0, 0), true), (opening(2, 3), true), (opening(1, 0), false))
    join(ann, warehouse, entry, date: tuesday)
    reply = dispatcher.post_call(closing(warehouse, 3, 4))
    expect (reply.status() == 200) == is_accepted
    expect reply.contains("dated Thursday") == not is_accepted
  })
}

test "after TZ is corrected, a date that a site's visits have moved past stays as it was"
    with scenarios {
  play(() => {
    dispatcher = signed_in("admin")
    (finished, ahead, unposted) = (
      posted_lobby(dispatcher),
      add_site(dispatcher, "Gym", Week.all_alike(10)),
      add_site(dispatcher, "Court", Week.all_alike(10)),
    )
    move_clock(16h)  // It's 1 am on Tuesday in UTC, and Monday evening in New York.
    dispatcher.send(Server.posting.post(tuesday, ahead, 6))
    expect dispatcher.send(closing(unposted, 1, 1)) fails e and e.message.contains("that's over")
    restart_in("EST5")
    expect dispatcher.send(closing(each(finished, ahead), 1, 1)) fails e
      and e.message.contains("that's over")
    expect dispatcher.send(closing(ahead, 2, 2)) fails e and e.message.contains("Cancel its visit")
    dispatcher.send(closing(unposted, 1, 1))
  })
}

// ## Through the page

fn enter_run(tab: BrowserTab, first: Str, last: Str, button: Str) {
  tab.click("More for Lobby")
  tab.click("Close or reopen")
  tab.type("First date", first)
  tab.type("Last date (blank for one day)", last)
  tab.click(button)
}

test "the dispatcher closes and reopens dates, and sees those to come as runs"
    with scenarios, test_tabs {
  play(() => {
    dispatcher = signed_in("admin")
    _ = add_site(dispatcher, "Lobby", Week.all_alike(10))
    tab = dispatcher.open_tab("/sites")
    expect tab.texts(css(".closed-runs")) == ["None"]
    enter_run(tab, "2027-12-24", "2028-01-02", "Close these dates")
    enter_run(tab, "2027-03-04", "2027-03-07", "Close these dates")
    enter_run(tab, "2027-03-02", "2027-03-03", "Close these dates")
    enter_run(tab, "2027-03-06", "", "Reopen them")
    expect tab.texts(css(".closed-runs .badge"))
      == ["Mar 2 to Mar 5", "Mar 7", "Dec 24 to Jan 2, 2028"]
    expect tab.is_visible("Post Lobby")
    enter_run(tab, "2027-03-12", "2027-03-11", "Close these dates")
    expect tab.is_visible("The last date can't be before the first.")

    tab.close()
    move_clock(72h)
    later = dispatcher.open_tab("/sites")
    expect later.texts(css(".closed-runs .badge"))[0] == "Mar 4 to Mar 5"
    expect later.is_visible("Shut today") and not later.is_visible("Post Lobby")
  })
}

test "the grid, the form and the chart say which days are shut" with scenarios, test_tabs {
  play(() => {
    (dispatcher, ann) = (signed_in("admin"), joined("ann"))
    warehouse = posted_warehouse(dispatcher, 5)
    (grid, tab) = (ann.open_tab("/"), visit_tab(ann, warehouse, march(5)))
    expect grid.texts(css(".room-strip b")) == ["1", "1", "1", "3", "5", "8", "10"]
    expect grid.texts(css(".room-strip .shut small")) == ["Sat", "shut", "Sun", "shut"]
    expect tab.texts(css(".crate-picker:has(.badge) strong")) == ["Tomorrow", "Sunday"]

    dispatcher.send(closing(warehouse, 9, 9))
    marks: List<Text> = ["Sat", "shut", "Sun", "shut", "Tue", "shut"]
    expect becomes_true(15s, () => grid.texts(css(".room-strip .shut small")) == marks)
    expect becomes_true(15s, () => tab.texts(css(".sales-chart .shut small")) == marks)
    expect tab.texts(css(".crate-picker .badge")) == ["Shut", "Shut", "Shut"]
    expect room_in_form(tab) == [1, 1, 1, 3, 3, 5, 8]
    expect tab.texts(css(".sales-chart b"))
      == ["0 of 1", "0 of 1", "0 of 1", "0 of 3", "0 of 3", "0 of 5", "0 of 8"]
    expect tab.screen().contains("items a day: Mon–Fri 28, Sat–Sun shut.")
  })
}
