// Rosters that were saved before earlier food, lateness and weekdays counted. No mutation can make
// one that's over a cap, so these scenes first write them to a store that has no rules.
import test_tabs { css }
import time
import server/members
import server/rules
import server/saved_state
import server/scenarios
import server/store
import ../share/load { Load }
import ./dispatch_notices
import ./main
import ./posting
import ./roles { Role }
import ./scenes {
  filling, joined, joining, listing, monday, post_again, removing_first, room_in_form, room_of,
  seen_by, signed_in, visit_tab,
}
import ./sites
import ./state { Reason, store_options }
import ./vans
import ./visit { Hours, SavedEntry }

// These are as those releases saved them.
data SiteDetails { name: Text, address: Text, daily_sales: Int }
data Site { details: SiteDetails, is_retired: Bool = false }
data Capacity { space: Int, daily_sales: Int }
data Visit { capacity: Capacity, hours: Hours, entries: Map<Text, SavedEntry> = Map() }

type Unruled {
  sites: store.Table<Text, Site> = store.Table(),
  visits: store.Table<(time.Date, Text), Visit> = store.Table(),
  notices: store.Table<(Text, time.Date, Text), Reason> = store.Table(),
}

Unruled is store.Tables

Unruled is saved_state.Stored {
  keeps_members = true
  keeps_jobs = true

  fn rules(_before: Unruled, _after: Unruled, edit _tx: saved_state.Tx) {}
}

// Each site's id is its name, and its visits have space for 6.
fn Unruled.add(edit self, name: Str, daily_sales: Int, days_ago: Int, entry: SavedEntry) {
  date = monday.plus_days(-days_ago) else panic("no such date")
  hours = Hours { last_call: date.start_of_day() + 15h, closes: date.start_of_day() + 24h }
  var visit = Visit { capacity: Capacity { space: 6, daily_sales }, hours }
  visit.entries["zed"] = SavedEntry { ..entry, duty: :key_holder }
  @sites.put(name, Site { details: SiteDetails { name, address: "", daily_sales } })
  @visits.put((date, name), visit)
}

fn save_old_rosters() {
  database = saved_state.Database<Unruled>.new()
  with saved_state.Store = database.open(store_options) {
    database.change(rules.no_caller(), (saved, _) => {
      saved.add("Lobby", 10, 0, SavedEntry { load: Load.of(2, 1) })
      saved.add("Station", 120, 0, SavedEntry {
        load: Load.of(5, 0),
        arrives: time.TimeOfDay.of(23, 30, 0),
      })

      for days_ago in 1..=9 {
        saved.add("Gym", 10, days_ago, SavedEntry { load: Load.of(1, 6) })
      }

      saved.add("Gym", 10, 0, SavedEntry {})
    })

    rank = Role.admin.rank()
    members.add_admin_from_env_with(
      "ADMIN_EMAIL",
      "ADMIN_PASSWORD",
      database,
      rank,
      (draft, admin) => {
        draft.state.notices.put(
          (admin.id, time.Date { year: 2027, month: 2, day: 28 }, "Gym"),
          :released,
        )
        draft.state.notices.put((admin.id, monday, "Lobby"), :canceled)
      },
    )
  }
}

fn upgraded_server() -> u8 {
  save_old_rosters() catch _ { return 1 }
  main.main()
}

fn play(scene: fn()) {
  settings = main.scene_settings()
  scenarios.run(upgraded_server, settings: settings.map(setting => setting[..]), scene)
}

test "a saved visit that's over a cap offers another driver no room" with scenarios, test_tabs {
  play(() => {
    (site, ann) = (each("Lobby", "Station"), joined("ann"))
    tab = visit_tab(ann, site)
    expect tab.texts(css(".hint")) == List.filled(7, Text("No room"))
    expect tab.is_disabled("One more for Sunday or later")
    expect ann.send(joining(site, filling(1, 6))) fails e
      and e.message == "This site already has more pledged than it can take."

    // The pledges stand, and all of the room that's left is the gym's.
    expect ann.open_tab("/").texts(css(".stats dd")) == ["3 of 3", "0", "7", "3"]
  })
}

test "nobody is listed as able to bring more to such a visit" with scenarios {
  play(() => {
    _ = joined("ann").send(listing([0, 0, 0, 0, 0, 0, 1]))
    dispatcher = signed_in("admin")
    expect ["Lobby", "Station", "Gym"].map(
      site => dispatcher.send(Server.vans.could_bring_more(monday, site)).size
    ) == [0, 0, 1]
  })
}

test "such a visit can be marked sold out, and has room again after a release" with scenarios {
  play(() => {
    (site, room) = each(("Lobby", 5), ("Station", 6))
    dispatcher = signed_in("admin")
    dispatcher.send(Server.posting.set_sold_out(monday, site, true))
    dispatcher.send(removing_first(seen_by(dispatcher, site)))
    expect room_of(seen_by(dispatcher, site))[6] == room
  })
}

test "such a visit only stops a closing that falls in its seven days" with scenarios {
  play(() => {
    (dispatcher, (day, status)) = (signed_in("admin"), each((7, 400), (8, 200)))
    date = time.Date { ..monday, day }
    expect dispatcher.post_call(Server.sites.set_closed("Lobby", date, date, true)).status()
      == status
  })
}

// The gym was given 2 items more than it sold on each of nine days.
test "earlier food is worked out from a saved site's whole history" with scenarios, test_tabs {
  play(() => {
    (dispatcher, ann) = (signed_in("admin"), joined("ann"))
    expect seen_by(ann, "Gym").earlier_items == [0, 0, 0, 0, 6, 12, 0]
    expect room_in_form(visit_tab(ann, "Gym")) == [0, 1, 2, 2, 3, 3, 3]
    expect ann.send(joining("Gym", filling(4, 6))) fails e and e.message.starts_with("Only 3")
    _ = ann.send(joining("Gym", filling(3, 6)))
    expect seen_by(ann, "Gym", post_again(dispatcher, "Gym", 1)).earlier_items
      == [0, 0, 0, 0, 8, 36, 0]
  })
}

test "a saved site and its visit have their one figure on all seven days" with scenarios {
  play(() => {
    dispatcher = signed_in("admin")
    dispatcher.send(removing_first(seen_by(dispatcher, "Lobby")))
    (site, visit) = (dispatcher.send(Server.sites.list()).sites[1], seen_by(dispatcher, "Lobby"))
    expect site.details.name == "Lobby" and site.details.week.sales == [10, 10, 10, 10, 10, 10, 10]
    expect visit.capacity.outlook.usual == [10, 10, 10, 10, 10, 10, 10]
    expect room_of(visit) == [0, 1, 2, 2, 3, 4, 5]
  })
}

test "a saved notice keeps its reason, and goes at midnight" with scenarios {
  play(() => {
    scenarios.move_clock(15h - 1m)
    admin = signed_in("admin")
    expect admin.send(Server.dispatch_notices.mine()).map(it => (it.site_name, it.reason))
      == [("Lobby", :canceled)]
    scenarios.move_clock(1m)
    expect admin.send(Server.dispatch_notices.mine()).is_empty()
  })
}
