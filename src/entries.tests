import calls { ExportCall }
import tasks
import server/scenarios { TestClient, anonymous, kill, start, wait }
import ./account { joined, signed_in }
import ./main { play }
import ./posting { monday, posted_lobby, posted_station }
import ./roster { ShownVisit }

pub fn filling(crates: Int, day: Int) -> Entry { Entry { load: Load.of(crates, day) } }

pub fn opening(crates: Int, day: Int) -> Entry {
  Entry { ..filling(crates, day), duty: :key_holder }
}

pub fn joining(site_id: Str, entry: Entry, was: Entry? = none) -> ExportCall<Entry?> {
  Server.entries.save(monday, site_id, Edit<Entry?>.of(was, entry))
}

pub fn join(driver: TestClient, site_id: Str, entry: Entry, was: Entry? = none) {
  _ = driver.send(joining(site_id, entry, was))
}

pub fn seen_by(client: TestClient, site_id: Str) -> ShownVisit {
  client.send(Server.roster.one(monday, site_id))
}

// The call that removes whoever is listed first.
pub fn removing_first(visit: ShownVisit) -> ExportCall<()> {
  Server.entries.remove(monday, visit.site_id, Seen.of(visit.crew[0].signup))
}

test "a refused pledge says why, and changes nothing" with scenarios {
  play(() => {
    (lobby, ann, bo) = (posted_lobby(signed_in("admin")), joined("ann"), joined("bo"))
    join(ann, lobby, opening(1, 1))
    join(bo, lobby, filling(1, 6))
    before = seen_by(bo, lobby)
    refusals: List<(Entry, Text)> = [
      (filling(1, 1), "None of your crates dated tomorrow would sell in time here."),
      (filling(3, 4), "Only 2 of your crates dated Friday would sell in time here."),
      (filling(6, 6), "There's only space for 5 crates."),
      (opening(1, 6), "ann already holds the key. You can still join as a filler."),
      (filling(0, 6), "Pledge at least one crate, or join as the key holder."),
    ]
    for (entry, reason) in refusals {
      expect bo.send(joining(lobby, entry, was: filling(1, 6))) fails e and e.message == reason
      expect seen_by(bo, lobby) == before
    }
  })
}

test "of five drivers who pledge at once, only as many as fit get in" with scenarios {
  play(() => {
    dispatcher = signed_in("admin")
    (lobby, station) = (posted_lobby(dispatcher), posted_station(dispatcher))
    drivers = ["ann", "bo", "cy", "di", "ed"].map(name => joined(name))
    (site, entry, winners) =
      each((lobby, filling(1, 2), 2), (station, filling(2, 6), 4), (station, opening(1, 6), 1))
    simulate(only: [], () => {
      replies = tasks.map_index(drivers.size, i => drivers[i].post_call(joining(site, entry)))
      expect replies.count(reply => reply.status() == 200) == winners
      expect seen_by(dispatcher, site).pledged == winners * entry.load.total()
    })
  })
}

test "of a pledge and a cut in space that arrive together, only one is saved" with scenarios {
  play(() => {
    (dispatcher, ann) = (signed_in("admin"), joined("ann"))
    station = posted_station(dispatcher)
    simulate(only: [], () => {
      replies = tasks.map_index(2, i => match i {
        0 => ann.post_call(joining(station, filling(6, 2)))
        else => dispatcher.post_call(Server.posting.set_space(monday, station, Edit.of(8, 4)))
      })

      expect replies.count(reply => reply.status() == 200) == 1
      visit = seen_by(ann, station)
      expect (visit.pledged, visit.capacity.space) is (6, 8) | (0, 4)
    })
  })
}

test "a visit is confirmed only while it has a key holder" with scenarios {
  play(() => {
    (station, ann, bo) = (posted_station(signed_in("admin")), joined("ann"), joined("bo"))
    join(ann, station, filling(3, 1))
    expect not seen_by(ann, station).is_confirmed
    join(bo, station, opening(2, 1))
    expect seen_by(ann, station).is_confirmed
    bo.send(removing_first(seen_by(bo, station)))
    expect not seen_by(ann, station).is_confirmed and seen_by(ann, station).pledged == 3
    join(ann, station, opening(3, 1), was: filling(3, 1))
    expect seen_by(ann, station).is_confirmed
    join(ann, station, filling(3, 1), was: opening(3, 1))
    expect not seen_by(ann, station).is_confirmed
  })
}

test "an entry is removed by its driver or a dispatcher, and by nobody else" with scenarios {
  play(() => {
    (dispatcher, ann, bo) = (signed_in("admin"), joined("ann"), joined("bo"))
    station = posted_station(dispatcher)
    join(ann, station, filling(3, 1))
    removing = removing_first(seen_by(bo, station))
    expect not seen_by(bo, station).crew[0].may_remove
    expect bo.send(removing) fails e and e.kind is :forbidden
    expect anonymous().send(removing) fails e and e.kind is :signed_out
    remover = each(ann, dispatcher)
    expect seen_by(remover, station).crew[0].may_remove
    remover.send(removing)
    expect seen_by(bo, station).crew.is_empty()
  })
}

test "an old screen can't release an entry that has changed, or revive a released one"
    with scenarios {
  play(() => {
    (dispatcher, ann) = (signed_in("admin"), joined("ann"))
    station = posted_station(dispatcher)
    join(ann, station, filling(3, 1))
    stale = removing_first(seen_by(dispatcher, station))
    join(ann, station, opening(3, 1), was: filling(3, 1))
    expect dispatcher.send(stale) fails e and e.code == "changed_elsewhere"
    dispatcher.send(removing_first(seen_by(dispatcher, station)))
    expect ann.send(joining(station, opening(4, 1), was: opening(3, 1))) fails e
      and e.code == "changed_elsewhere"
  })
}

test "today's crates are refused from 3 pm, and everything is from midnight" with scenarios {
  play(() => {
    (station, ann) = (posted_station(signed_in("admin")), joined("ann"))
    wait(6h)
    expect ann.send(joining(station, filling(1, 0))) fails e and e.message.contains("past 3 pm")
    join(ann, station, filling(1, 1))
    wait(9h)
    over = "That day is over, so its roster can't be changed."
    expect ann.send(joining(station, filling(2, 1), was: filling(1, 1))) fails e
      and e.message == over
    expect ann.send(removing_first(seen_by(ann, station))) fails e and e.message == over
  })
}

test "a pledge is saved once, even if the server crashes or its disk fails" with scenarios {
  play(() => {
    (station, ann) = (posted_station(signed_in("admin")), joined("ann"))
    same_call = ann.with_header("idempotency-key", "first-pledge")
    _ = simulate(() => same_call.post_call(joining(station, opening(5, 1))))
    join(same_call, station, opening(5, 1))
    kill()
    start([])
    visit = seen_by(ann, station)
    expect visit.pledged == 5 and visit.is_confirmed
  })
}
