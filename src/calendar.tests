import calls { Edit }
import tzdata
import server/scenarios { move_clock }
import ../share/load { Load }
import ../share/week { Outlook, Week }
import ./dispatch_notices
import ./main { play }
import ./people
import ./posting
import ./roster
import ./scenes {
  add_site, filling, invited, join, joined, joining, listing, monday, opening, posted_station,
  removing_first, restart_in, room_of, seen_by, set_sales, signed_in, tuesday,
}
import ./sites
import ./state { SiteDetails }
import ./vans

fn at(text: Str) -> Moment { time.parse(text) else panic("not a time") }

test "the day and its hours are the depot's, even when the clocks change" {
  new_york = tzdata.load("America/New_York") else panic("no such zone")
  sunday = today(new_york, at("2027-03-15T02:00:00Z"))
  expect "{sunday}" == "2027-03-14"
  expect hours_on(new_york, sunday)
    == Hours { last_call: at("2027-03-14T19:00:00Z"), closes: at("2027-03-15T04:00:00Z") }
}

// Santiago's, Cairo's and Nuuk's clocks change late in the evening or at midnight. The last two are
// the furthest from UTC.
const zone_names: List<Text> = [
  "UTC", "Europe/London", "America/Santiago", "Africa/Cairo", "America/Nuuk", "America/Havana",
  "Australia/Lord_Howe", "Antarctica/Troll", "Pacific/Kiritimati", "Etc/GMT+12",
]

test "on every day of a year, the last call is at 3 pm and the day closes as the next begins" {
  name = each(zone_names)
  depot = tzdata.load(name) else panic("no such zone")
  for date in time.date(at("2027-01-01T00:00:00Z")).through(time.date(at("2027-12-31T00:00:00Z"))) {
    hours = hours_on(depot, date)
    expect depot.format("%F %T", hours.last_call) == "{date} 15:00:00"
    expect today(depot, hours.closes - 1ms) == date
    expect today(depot, hours.closes) == date.plus_days(1)
    for now in [depot.start_of_day(date), hours.closes - 1ms] {
      expect hours_today(depot, now) == hours
    }
  }
}

test "every screen and change goes by the depot's clock, when it's the next day in UTC"
    with scenarios {
  play(() => {
    restart_in("HST10")
    move_clock(15h)  // It's 2 pm on Monday in Hawaii.
    (dispatcher, ann, (bo, bo_id)) = (signed_in("admin"), joined("ann"), invited("bo"))
    station = posted_station(dispatcher)
    join(ann, station, filling(1, 0))
    join(bo, station, filling(1, 0))
    _ = ann.send(listing([3, 0, 0, 0, 0, 0, 0]))
    expect ann.send(Server.roster.on_date(none)).visits.size == 1
    expect ann.send(Server.vans.advice()).stops.map(stop => stop.load) == [Load.of(2, 0)]
    expect dispatcher.send(Server.vans.still_to_place()).size == 1
    expect dispatcher.send(Server.sites.list()).sites[0].posted_space == 8

    details = SiteDetails { name: "Station", address: "1 Quay Street", week: Week.all_alike(120) }
    busier = Edit.of(details, SiteDetails { ..details, week: Week.all_alike(200) })
    _ = dispatcher.send(Server.sites.update(station, busier))
    expect seen_by(ann, station).capacity.outlook == Outlook.all_alike(200)
    expect dispatcher.send(Server.sites.set_retired(station, true)) fails e and e.kind is :invalid
    dispatcher.send(Server.people.set_disabled(bo_id, true))
    expect seen_by(ann, station).pledged == 1

    move_clock(1h)
    expect ann.send(joining(station, filling(2, 0), was: filling(1, 0))) fails e
      and e.message.contains("past 3 pm")
    expect ann.send(Server.vans.advice()).stops.is_empty()

    move_clock(9h - 1m)
    dispatcher.send(removing_first(seen_by(ann, station)))
    expect ann.send(Server.dispatch_notices.mine()).size == 1

    move_clock(1m)
    expect not seen_by(ann, station).is_open
    expect ann.send(Server.roster.on_date(none)).date == tuesday
    gym = add_site(dispatcher, "Gym", Week.all_alike(16))
    expect dispatcher.send(Server.posting.post(monday, gym, 3)) fails e
      and e.message == "A site can only be posted for today."
    dispatcher.send(Server.sites.set_retired(station, true))
  })
}

test "after TZ is corrected, the plan and the grid only offer what a visit would still accept"
    with scenarios {
  play(() => {
    (station, ann) = (posted_station(signed_in("admin")), joined("ann"))
    _ = ann.send(listing([2, 1, 0, 0, 0, 0, 0]))
    restart_in("EST5")

    move_clock(7h)  // It's 11 am in New York, and past the last call that the visit was given.
    expect ann.send(joining(station, filling(2, 0))) fails e and e.kind is :invalid
    expect ann.send(Server.vans.advice()).stops.map(stop => stop.load) == [Load.of(1, 1)]

    move_clock(9h)  // It's still Monday there, but the visit has closed.
    expect ann.send(joining(station, filling(1, 1))) fails e and e.kind is :forbidden
    expect ann.send(Server.vans.advice()).stops.is_empty()
    expect ann.send(Server.roster.on_date(none)).visits[0].room.offered_for(6) == 0
  })
}

test "after TZ is corrected, a disabled driver doesn't keep the key to an open visit"
    with scenarios {
  play(() => {
    move_clock(16h)  // It's 1 am on Tuesday in UTC, and Monday evening in New York.
    (dispatcher, (ann, ann_id)) = (signed_in("admin"), invited("ann"))
    station = add_site(dispatcher, "Station", Week.all_alike(120))
    dispatcher.send(Server.posting.post(tuesday, station, 8))
    join(ann, station, opening(8, 1), date: tuesday)
    restart_in("EST5")
    dispatcher.send(Server.people.set_disabled(ann_id, true))

    move_clock(12h)
    expect dispatcher.send(Server.roster.on_date(none)).visits
        .map(it => (it.is_confirmed, it.pledged))
      == [(false, 0)]
  })
}

test "after TZ is corrected, two open visits can't be promised the same sales" with scenarios {
  play(() => {
    move_clock(16h)  // It's 1 am on Tuesday in UTC, and Monday evening in New York.
    (dispatcher, ann) = (signed_in("admin"), joined("ann"))
    lobby = add_site(dispatcher, "Lobby", Week.all_alike(10))
    zones: List<(Text, time.Date)> = [("EST5", monday), ("UTC0", tuesday)]
    var accepted = List<Bool>()
    for (zone_name, date) in each(zones, zones.reversed()) {
      restart_in(zone_name)
      posting = dispatcher.post_call(Server.posting.post(date, lobby, 6))
      expect posting.contains("whose day overlaps this one") == not accepted.is_empty()
      accepted.push(ann.post_call(joining(lobby, opening(5, 6), date: date)).status() == 200)
    }

    expect accepted == [true, false]
  })
}

test "after TZ is corrected, yesterday's open visit follows its site, and stops it being retired"
    with scenarios {
  play(() => {
    move_clock(13h)  // It's 10 pm on Monday in UTC, and 8 am on Tuesday in Brisbane.
    dispatcher = signed_in("admin")
    station = posted_station(dispatcher)
    restart_in("AEST-10")
    expect dispatcher.send(Server.sites.set_retired(station, true)) fails e
      and e.message == "Station is on today's roster. Cancel its visit first."
    expect room_of(seen_by(dispatcher, station)) == [0, 8, 8, 8, 8, 8, 8]
    set_sales(dispatcher, 24, weekdays: [1])
    expect room_of(seen_by(dispatcher, station)) == [0, 2, 8, 8, 8, 8, 8]
    move_clock(2h)
    dispatcher.send(Server.sites.set_retired(station, true))
  })
}
