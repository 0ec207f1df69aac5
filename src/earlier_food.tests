import test_tabs { css }
import server/scenarios { becomes_true, move_clock }
import ../share/load { Load }
import ./main { play }
import ./scenes {
  filling, join, joined, joining, listing, marking, opening, post_again, posted, posted_lobby,
  room_of, seen_by, set_sales, signed_in, stocked_lobby, tuesday, visit_tab,
}
import ./vans

test "sales that Monday's food needs aren't promised again on Tuesday" with scenarios {
  play(() => {
    (dispatcher, ann) = (signed_in("admin"), joined("ann"))
    lobby = posted_lobby(dispatcher)
    join(ann, lobby, opening(5, 6))
    before = seen_by(ann, lobby, post_again(dispatcher, lobby, 1))
    expect ann.send(joining(lobby, opening(4, 5), date: tuesday)) fails e
      and e.message == "None of your crates dated Sunday would sell in time here."
    expect seen_by(ann, lobby, tuesday) == before
    expect room_of(before) == [0, 0, 0, 0, 0, 0, 1]
    join(ann, lobby, filling(1, 6), date: tuesday)
  })
}

test "no plan sends crates to where earlier food needs the sales" with scenarios {
  play(() => {
    (dispatcher, ann) = (signed_in("admin"), joined("ann"))
    _ = post_again(dispatcher, stocked_lobby(dispatcher, ann), 1)
    _ = ann.send(listing([0, 0, 0, 0, 0, 4, 1], tuesday))
    advice = ann.send(Server.vans.advice())
    expect advice.stops.map(stop => stop.load) == [Load.of(1, 6)]
    expect advice.left_over == Load.of(4, 5)
  })
}

test "earlier food sells between visits, and only comes from a confirmed one" with scenarios {
  play(() => {
    (dispatcher, ann) = (signed_in("admin"), joined("ann"))
    lobby = posted_lobby(dispatcher)
    (entry, items, room) =
      each((opening(5, 6), 30, [0, 0, 0, 0, 1, 2, 2]), (filling(5, 6), 0, [0, 1, 2, 2, 3, 4, 5]))
    join(ann, lobby, entry)
    visit = seen_by(ann, lobby, post_again(dispatcher, lobby, 3))
    expect visit.earlier_items == [0, 0, 0, items, 0, 0, 0] and room_of(visit) == room
  })
}

test "earlier food that would expire anyway takes no sales after its date" with scenarios {
  play(() => {
    (dispatcher, ann) = (signed_in("admin"), joined("ann"))
    station = posted(dispatcher, "Station", 30, 120)
    join(ann, station, opening(15, 1))
    move_clock(24h)
    set_sales(dispatcher, 24)
    visit = seen_by(ann, station, post_again(dispatcher, station, 1, space: 30))
    expect visit.earlier_items == [60, 0, 0, 0, 0, 0, 0]
    expect room_of(visit) == [0, 2, 4, 6, 8, 10, 12]
    join(ann, station, opening(0, 0), date: tuesday)
  })
}

test "sales can't be lowered below what the earlier food and the pledges need" with scenarios {
  play(() => {
    (dispatcher, ann) = (signed_in("admin"), joined("ann"))
    lobby = stocked_lobby(dispatcher, ann)
    join(ann, lobby, filling(1, 6), date: post_again(dispatcher, lobby, 1))
    expect set_sales(dispatcher, 9) fails e and e.message.contains("Release someone first")
  })
}

test "food that the dispatcher marks as sold out counts neither there nor later" with scenarios {
  play(() => {
    (dispatcher, ann) = (signed_in("admin"), joined("ann"))
    lobby = stocked_lobby(dispatcher, ann)
    _ = post_again(dispatcher, lobby, 1)
    expect ann.send(marking(lobby, true)) fails e and e.kind is :forbidden
    dispatcher.send(marking(lobby, true))
    expect room_of(seen_by(ann, lobby, tuesday)) == [0, 1, 2, 2, 3, 4, 5]
    join(ann, lobby, opening(4, 5), date: tuesday)
    expect dispatcher.send(marking(lobby, false)) fails e
      and e.message.contains("Release someone first")

    expect seen_by(ann, lobby, post_again(dispatcher, lobby, 2)).earlier_items
      == [0, 0, 0, 0, 38, 0, 0]
    expect dispatcher.send(marking(lobby, each(true, false))) fails e
      and e.message.contains("day is over")
  })
}

// ## Through the page

test "the dispatcher sees the earlier items when posting, and everyone does on the visit"
    with scenarios, test_tabs {
  play(() => {
    (dispatcher, ann) = (signed_in("admin"), joined("ann"))
    lobby = stocked_lobby(dispatcher, ann)
    move_clock(24h)
    office = dispatcher.open_tab("/sites")
    expect office.texts(css(".post-form small")) == ["Earlier food at noon: 50 items"]
    office.type("Free space at Lobby", "6")
    office.click("Post Lobby")

    tab = visit_tab(ann, lobby, tuesday)
    expect tab.texts(css(".earlier-food .badge")) == ["50 items dated Sun"]
    expect tab.texts(css(".hint")) == List.filled(6, Text("No room")) + ["Room for 1"]
    expect tab.texts(css(".sales-chart b")) == List.filled(6, Text("0 of 0")) + ["0 of 1"]
    expect not visit_tab(ann, lobby).is_visible("Earlier food")
  })
}

test "the dispatcher marks a visit sold out and undoes it, and a driver sees both"
    with scenarios, test_tabs {
  play(() => {
    (dispatcher, ann) = (signed_in("admin"), joined("ann"))
    lobby = stocked_lobby(dispatcher, ann)
    _ = post_again(dispatcher, lobby, 1)
    (office, tab) = (visit_tab(dispatcher, lobby, tuesday), visit_tab(ann, lobby, tuesday))
    expect not tab.is_visible("Earlier food has sold out")
    expect not tab.is_visible("Mark earlier food sold out")
    office.click("Mark earlier food sold out")
    expect becomes_true(
      15s,
      () => tab.texts(css(".earlier-food h2")) == ["Earlier food has sold out"],
    )
    expect tab.count(css(".earlier-food .badge")) == 0 and tab.is_visible("0 of 5")
    office.click("Undo the sold-out mark")
    expect becomes_true(15s, () => tab.is_visible("50 items dated Sun"))
  })
}
