import test_tabs { css }
import server/scenarios { anonymous }
import ./account { joined, signed_in }
import ./main { play }

const lobby = SiteDetails { name: "Lobby", address: "1 Quay Street", daily_sales: 10 }

test "a dispatcher adds a site, and is told of a mistake" with scenarios, test_tabs {
  play(() => {
    tab = signed_in("admin").open_tab("/sites")
    tab.click("Add a site")
    tab.type("Name", "Lobby")
    tab.type("Address", "1 Quay Street")
    tab.type("Usual daily sales", "0")
    tab.click("Save site")
    expect tab.is_visible("Enter the items sold a day, from 1 to 9,999.")
    tab.type("Usual daily sales", "10")
    tab.click("Save site")
    expect tab.texts(css("tbody .site-name")) == ["Lobby"]
    expect tab.texts(css("tbody .sales")) == ["10"]
  })
}

test "no two sites have the same name, however it's typed" with scenarios {
  play(() => {
    dispatcher = signed_in("admin")
    _ = dispatcher.send(Server.sites.add(lobby))
    expect dispatcher.send(Server.sites.add(SiteDetails { ..lobby, name: " LOBBY " })) fails e
      and e.message == "There's already a site called Lobby."
  })
}

test "a driver or a stranger can't add a site" with scenarios {
  play(() => {
    expect joined("ann").send(Server.sites.add(lobby)) fails e and e.kind is :forbidden
    expect anonymous().send(Server.sites.add(lobby)) fails e and e.kind is :signed_out
  })
}
