// Sites whose sales differ by weekday.
import test_tabs { css }
import server/scenarios { move_clock }
import ../share/load { Load }
import ../share/week { Week }
import ./main { play }
import ./posting
import ./roster
import ./samples
import ./scenes {
  add_site, filling, join, joined, joining, listing, march, monday, opening, post_again,
  posted_warehouse, room_of, seen_by, set_sales, signed_in, visit_tab,
}
import ./sites
import ./vans

test "on a Friday, a site that's shut at weekends has no more room until Monday" with scenarios {
  play(() => {
    (warehouse, ann) = (posted_warehouse(signed_in("admin"), 5), joined("ann"))
    expect room_of(seen_by(ann, warehouse, march(5))) == [1, 1, 1, 3, 5, 8, 10]
    expect ann.send(joining(warehouse, filling(2, 2), date: march(5))) fails e
      and e.message
        == "Only 1 of your crates dated Sunday would sell in time here. The site is shut on Saturday and Sunday."
    join(ann, warehouse, filling(1, 2), date: march(5))
  })
}

test "late crates get each later day's own sales, and none of today's" with scenarios {
  play(() => {
    (warehouse, ann) = (posted_warehouse(signed_in("admin"), 5), joined("ann"))
    move_clock(3h)
    expect room_of(seen_by(ann, warehouse, march(5))) == [0, 0, 0, 2, 4, 7, 9]
  })
}

test "a van is sent to where the weekend's sales are" with scenarios, test_tabs {
  play(() => {
    (dispatcher, ann) = (signed_in("admin"), joined("ann"))
    _ = posted_warehouse(dispatcher, 5)
    gym = add_site(dispatcher, "Gym", Week { sales: [16, 16, 16, 16, 16, 30, 30] })
    dispatcher.send(Server.posting.post(march(5), gym, 6))
    expect room_of(seen_by(ann, gym, march(5))) == [0, 3, 5, 6, 6, 6, 6]
    _ = ann.send(listing([0, 0, 7, 0, 0, 0, 0], march(5)))
    advice = ann.send(Server.vans.advice())
    expect advice.stops.map(stop => (stop.site_name, stop.load))
      == [("Gym", Load.of(5, 2)), ("Warehouse", Load.of(1, 2))]
    expect advice.left_over == Load.of(1, 2)
    expect visit_tab(ann, gym, march(5)).is_visible(
      "It has space for 6 crates, and sells about this many items a day: Mon–Fri 16, Sat–Sun 30. A crate holds 12."
    )
  })
}

test "a site isn't posted while it's shut, and its food waits until it opens"
    with scenarios, test_tabs {
  play(() => {
    (dispatcher, ann) = (signed_in("admin"), joined("ann"))
    warehouse = posted_warehouse(dispatcher, 5)
    join(ann, warehouse, opening(5, 4), date: march(5))
    move_clock(24h)
    office = dispatcher.open_tab("/sites")
    expect office.is_visible("Shut today") and office.count(css(".post-form")) == 0
    office.close()
    expect post_again(dispatcher, warehouse, 5) fails e and e.message == "Warehouse is shut today."
    visit = seen_by(ann, warehouse, post_again(dispatcher, warehouse, 7, space: 12))
    expect visit.earlier_items == [0, 32, 0, 0, 0, 0, 0]
    expect room_of(visit) == [0, 0, 3, 5, 7, 7, 7]
  })
}

test "a figure can't be lowered past the pledges, or to 0 on an open visit's day" with scenarios {
  play(() => {
    (dispatcher, ann) = (signed_in("admin"), joined("ann"))
    warehouse = posted_warehouse(dispatcher, 1)
    expect set_sales(dispatcher, 0, weekdays: [0]) fails e
      and e.message == "Warehouse is on today's roster. Cancel its visit first."
    join(ann, warehouse, opening(5, 2))
    expect set_sales(dispatcher, 17, weekdays: [2]) fails e
      and e.message
        == "With today's pledges, the food dated Wednesday wouldn't all sell. Release someone first."
    expect dispatcher.send(Server.sites.list()).sites[0].week_in_brief == "Mon–Fri 28, Sat–Sun shut"
    set_sales(dispatcher, 18, weekdays: [2])
    expect room_of(seen_by(ann, warehouse, monday)) == [0, 0, 0, 2, 4, 4, 4]
  })
}

test "the server refuses a week of zeros, a figure of 10,000 and a missing day" with scenarios {
  play(() => {
    (sales, status) = each(
      ("0,0,0,0,0,0,9999", 200),
      ("0,0,0,0,0,0,0", 400),
      ("1,1,1,1,1,1,10000", 400),
      ("1,1,1,1,1,1,-1", 400),
      ("1,1,1,1,1,1", 400),
    )
    body = `{"details":{"name":"Gym","address":"","week":{"sales":[` + sales + "]}}}"
    expect signed_in("admin").post("/_calls/sites/add", body).status() == status
  })
}

test "on a Saturday, the samples add eight sites and post four" with scenarios {
  play(() => {
    move_clock(5 * 24h + 3h)
    dispatcher = signed_in("admin")
    dispatcher.send(Server.samples.load())
    listed = dispatcher.send(Server.sites.list()).sites
    expect listed.size == 8 and dispatcher.send(Server.roster.on_date(none)).visits.size == 4
    expect listed
        .filter(site => site.is_shut_today)
        .map(site => (site.details.name, site.week_in_brief))
        .sorted()
      == [
        ("Alder House Offices", "Mon–Fri 10, Sat–Sun shut"),
        ("County Court", "Mon–Fri 20, Sat–Sun shut"),
        ("Northgate Warehouse", "Mon–Fri 28, Sat–Sun shut"),
      ]
  })
}
