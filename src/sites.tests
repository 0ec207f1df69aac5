import test_tabs { css }
import server/scenarios { anonymous, wait }
import ../share/week { Outlook, Week }
import ./main { play }
import ./posting
import ./scenes {
  add_site, filling, join, joined, monday, opening, posted, posted_lobby, posted_station, seen_by,
  signed_in,
}

const lobby = SiteDetails { name: "Lobby", address: "1 Quay Street", week: Week.all_alike(10) }

test "a dispatcher adds a site, and is told of a mistake" with scenarios, test_tabs {
  play(() => {
    tab = signed_in("admin").open_tab("/sites")
    tab.click("Add a site")
    tab.type("Name", "Lobby")
    tab.type("Address", "1 Quay Street")
    tab.type("Usual daily sales", "0")
    tab.click("Save site")
    expect tab.is_visible("At least one day has to sell something.")
    tab.type("Usual daily sales", "10000")
    tab.click("Save site")
    expect tab.is_visible("Enter the items sold a day, from 0 to 9,999.")
    tab.type("Usual daily sales", "10")
    tab.click("Save site")
    expect tab.texts(css("tbody .site-name")) == ["Lobby"]
    expect tab.texts(css("tbody .sales")) == ["10"]
  })
}

test "a dispatcher types one figure for the week, and then changes some days"
    with scenarios, test_tabs {
  play(() => {
    dispatcher = signed_in("admin")
    _ = add_site(dispatcher, "Lobby", Week.all_alike(10))
    tab = dispatcher.open_tab("/sites")
    tab.click("More for Lobby")
    tab.click("Edit")
    expect tab.value("Usual daily sales") == "10"
    tab.type("Usual daily sales", "28")
    tab.type("Friday's sales", "9999")
    tab.type("Saturday's sales", "0")
    tab.type("Sunday's sales", "0")
    expect tab.value("Usual daily sales") == ""
    tab.click("Save site")
    expect tab.texts(css("tbody .sales")) == ["Mon–Thu 28, Fri 9999, Sat–Sun shut"]
  })
}

test "no two sites have the same name, however it's typed" with scenarios {
  play(() => {
    dispatcher = signed_in("admin")
    _ = dispatcher.send(Server.sites.add(lobby))
    expect dispatcher.send(Server.sites.add(SiteDetails { ..lobby, name: " LOBBY " })) fails e
      and e.message == "There's already a site called Lobby."
    depot = SiteDetails { ..lobby, name: "Depot" }
    id = dispatcher.send(Server.sites.add(depot))
    expect dispatcher.send(Server.sites.update(id, Edit.of(depot, lobby))) fails e
      and e.message == "There's already a site called Lobby."
  })
}

test "a doubled space doesn't make a second site" with scenarios {
  play(() => {
    dispatcher = signed_in("admin")
    _ = add_site(dispatcher, "Alder House", Week.all_alike(10))
    expect add_site(dispatcher, "Alder  House", Week.all_alike(10)) fails e
      and e.message == "There's already a site called Alder House."
  })
}

test "a dispatcher edits, retires, brings back and posts a site" with scenarios, test_tabs {
  play(() => {
    dispatcher = signed_in("admin")
    id = add_site(dispatcher, "Lobby", Week.all_alike(10))
    tab = dispatcher.open_tab("/sites")
    tab.click("More for Lobby")
    tab.click("Edit")
    tab.type("Usual daily sales", "14")
    tab.click("Save site")

    tab.click("More for Lobby")
    tab.click("Retire")
    expect tab.is_visible("Retired")
    expect dispatcher.send(Server.posting.post(monday, id, 6)) fails e
      and e.message == "Lobby has been retired."
    tab.click("More for Lobby")
    tab.click("Bring back")

    tab.type("Free space at Lobby", "6")
    tab.click("Post Lobby")
    expect tab.is_visible("Posted with space for 6 crates")
    expect seen_by(dispatcher, id).capacity.outlook == Outlook.all_alike(14)
    expect dispatcher.send(Server.sites.set_retired(id, true)) fails e
      and e.message == "Lobby is on today's roster. Cancel its visit first."
  })
}

test "new sales apply to today's visit, unless its pledges wouldn't then sell" with scenarios {
  play(() => {
    (dispatcher, ann) = (signed_in("admin"), joined("ann"))
    id = posted_lobby(dispatcher)
    join(ann, id, filling(1, 1))
    (too_slow, just_enough) = (
      SiteDetails { ..lobby, week: Week.all_alike(7) },
      SiteDetails { ..lobby, week: Week.all_alike(8) },
    )
    expect dispatcher.send(Server.sites.update(id, Edit.of(lobby, too_slow))) fails e
      and e.message.contains("Release someone first")
    _ = dispatcher.send(Server.sites.update(id, Edit.of(lobby, just_enough)))
    expect seen_by(ann, id).capacity.outlook == Outlook.all_alike(8)

    wait(24h)
    _ = dispatcher.send(Server.sites.update(id, Edit.of(just_enough, too_slow)))
    expect seen_by(ann, id).capacity.outlook == Outlook.all_alike(8)
  })
}

test "the dispatcher is only told of confirmed top-ups that haven't sold"
    with scenarios, test_tabs {
  play(() => {
    (dispatcher, ann, bo) = (signed_in("admin"), joined("ann"), joined("bo"))
    (unconfirmed, station) = (posted_lobby(dispatcher), posted_station(dispatcher))
    gym = posted(dispatcher, "Gym", 8, 25)
    join(ann, unconfirmed, filling(1, 6))
    join(ann, station, opening(3, 6))
    join(ann, gym, opening(3, 1))
    join(bo, gym, filling(2, 2))
    wait(48h)
    expect dispatcher.open_tab("/sites").texts(css(".post-form small"))
      == ["Earlier food at noon: 10 items"]
  })
}

test "a driver or a stranger can't add or change a site" with scenarios {
  play(() => {
    (id, ann) = (add_site(signed_in("admin"), "Depot", Week.all_alike(30)), joined("ann"))
    expect ann.send(Server.sites.add(lobby)) fails e and e.kind is :forbidden
    expect ann.send(Server.sites.update(id, Edit.of(lobby, lobby))) fails e and e.kind is :forbidden
    expect ann.send(Server.sites.set_retired(id, true)) fails e and e.kind is :forbidden
    expect anonymous().send(Server.sites.add(lobby)) fails e and e.kind is :signed_out
  })
}
