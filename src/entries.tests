import server/scenarios { anonymous, kill, start, wait }
import ./main { play }
import ./scenes {
  filling, join, joined, joining, opening, posted_station, removing_first, seen_by, signed_in,
}

test "a full site refuses more crates, but takes a key holder" with scenarios {
  play(() => {
    (station, ann, bo) = (posted_station(signed_in("admin")), joined("ann"), joined("bo"))
    join(ann, station, filling(8, 2))
    expect bo.send(joining(station, opening(1, 6))) fails e and e.message == "This site is full."
    join(bo, station, opening(0, 6))
    expect seen_by(ann, station).is_confirmed
  })
}

test "a visit is confirmed only while it has a key holder" with scenarios {
  play(() => {
    (station, ann, bo) = (posted_station(signed_in("admin")), joined("ann"), joined("bo"))
    join(ann, station, filling(3, 1))
    expect not seen_by(ann, station).is_confirmed
    join(bo, station, opening(2, 1))
    expect seen_by(ann, station).is_confirmed
    bo.send(removing_first(seen_by(bo, station)))
    expect not seen_by(ann, station).is_confirmed and seen_by(ann, station).pledged == 3
    join(ann, station, opening(3, 1), was: filling(3, 1))
    expect seen_by(ann, station).is_confirmed
    join(ann, station, filling(3, 1), was: opening(3, 1))
    expect not seen_by(ann, station).is_confirmed
  })
}

test "an entry is removed by its driver or a dispatcher, and by nobody else" with scenarios {
  play(() => {
    (dispatcher, ann, bo) = (signed_in("admin"), joined("ann"), joined("bo"))
    station = posted_station(dispatcher)
    join(ann, station, filling(3, 1))
    removing = removing_first(seen_by(bo, station))
    expect not seen_by(bo, station).crew[0].may_remove
    expect bo.send(removing) fails e and e.kind is :forbidden
    expect anonymous().send(removing) fails e and e.kind is :signed_out
    remover = each(ann, dispatcher)
    expect seen_by(remover, station).crew[0].may_remove
    remover.send(removing)
    expect seen_by(bo, station).crew.is_empty()
  })
}

test "an old screen can't release an entry that has changed, or revive a released one"
    with scenarios {
  play(() => {
    (dispatcher, ann) = (signed_in("admin"), joined("ann"))
    station = posted_station(dispatcher)
    join(ann, station, filling(3, 1))
    stale = removing_first(seen_by(dispatcher, station))
    join(ann, station, opening(3, 1), was: filling(3, 1))
    expect dispatcher.send(stale) fails e and e.code == "changed_elsewhere"
    dispatcher.send(removing_first(seen_by(dispatcher, station)))
    expect ann.send(joining(station, opening(4, 1), was: opening(3, 1))) fails e
      and e.code == "changed_elsewhere"
  })
}

test "today's crates are refused from 3 pm, and everything is from midnight" with scenarios {
  play(() => {
    (station, ann) = (posted_station(signed_in("admin")), joined("ann"))
    wait(6h)
    expect ann.send(joining(station, filling(1, 0))) fails e and e.message.contains("past 3 pm")
    join(ann, station, filling(1, 1))
    wait(9h)
    over = "That day is over, so its roster can't be changed."
    expect ann.send(joining(station, filling(2, 1), was: filling(1, 1))) fails e
      and e.message == over
    expect ann.send(removing_first(seen_by(ann, station))) fails e and e.message == over
  })
}

test "a pledge is saved once, even if the server crashes or its disk fails" with scenarios {
  play(() => {
    (station, ann) = (posted_station(signed_in("admin")), joined("ann"))
    same_call = ann.with_header("idempotency-key", "first-pledge")
    _ = simulate(() => same_call.post_call(joining(station, opening(5, 1))))
    join(same_call, station, opening(5, 1))
    kill()
    start([])
    visit = seen_by(ann, station)
    expect visit.pledged == 5 and visit.is_confirmed
  })
}
