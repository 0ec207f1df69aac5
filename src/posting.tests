import server/scenarios { TestClient, wait }
import ../share/week { Week }
import ./account { joined, signed_in }
import ./main { play }
import ./state { SiteDetails }
import ./sites

// Every scene starts just after 9 am on this day.
pub const monday = time.Date { year: 2027, month: 3, day: 1 }
pub const tuesday = time.Date { year: 2027, month: 3, day: 2 }

pub fn add_site(dispatcher: TestClient, name: Str, daily_sales: Int) -> Text {
  dispatcher.send(Server.sites.add(SiteDetails {
    name,
    address: "1 Quay Street",
    week: Week.all_alike(daily_sales),
  }))
}

// Adds a site, posts it for Monday, and returns its id.
pub fn posted(dispatcher: TestClient, name: Str, space: Int, daily_sales: Int) -> Text {
  id = add_site(dispatcher, name, daily_sales)
  dispatcher.send(Server.posting.post(monday, id, space))
  id
}

// It can sell 0, 1, 2, 2, 3, 4 and 5 crates by each day.
pub fn posted_lobby(dispatcher: TestClient) -> Text { posted(dispatcher, "Lobby", 6, 10) }

// It can sell 5 crates on Monday, and then runs out of space.
pub fn posted_station(dispatcher: TestClient) -> Text { posted(dispatcher, "Station", 8, 120) }

test "a site is posted once a day, and only for that day" with scenarios {
  play(() => {
    dispatcher = signed_in("admin")
    lobby = posted_lobby(dispatcher)
    expect dispatcher.send(Server.posting.post(monday, lobby, 9)) fails e
      and e.message == "Lobby is already on today's roster."
    expect dispatcher.send(Server.posting.post(tuesday, lobby, 9)) fails e
      and e.message == "A site can only be posted for today."
    wait(15h)
    signed_in("admin").send(Server.posting.post(tuesday, lobby, 9))
  })
}

test "the space can be corrected, but not over someone else's change or after midnight"
    with scenarios {
  play(() => {
    dispatcher = signed_in("admin")
    lobby = posted_lobby(dispatcher)
    expect dispatcher.send(Server.posting.set_space(monday, lobby, Edit.of(6, 4))) == 4
    expect dispatcher.send(Server.posting.set_space(monday, lobby, Edit.of(6, 5))) fails e
      and e.code == "changed_elsewhere"
    wait(15h)
    expect signed_in("admin").send(Server.posting.set_space(monday, lobby, Edit.of(4, 5))) fails e
      and e.message == "That day is over, so its roster can't be changed."
  })
}

test "a driver can't post a site or change its space" with scenarios {
  play(() => {
    (dispatcher, ann) = (signed_in("admin"), joined("ann"))
    (lobby, depot) = (posted_lobby(dispatcher), add_site(dispatcher, "Depot", 30))
    expect ann.send(Server.posting.post(monday, depot, 9)) fails e and e.kind is :forbidden
    expect ann.send(Server.posting.set_space(monday, lobby, Edit.of(6, 9))) fails e
      and e.kind is :forbidden
  })
}
