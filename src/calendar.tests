import tzdata

fn at(text: Str) -> Moment { time.parse(text) else panic("not a time") }

test "the day and its hours are the depot's, even when the clocks change" {
  new_york = tzdata.load("America/New_York") else panic("no such zone")
  sunday = today(new_york, at("2027-03-15T02:00:00Z"))
  expect "{sunday}" == "2027-03-14"
  expect hours_on(new_york, sunday)
    == Hours { last_call: at("2027-03-14T19:00:00Z"), closes: at("2027-03-15T04:00:00Z") }
}

// Santiago's, Cairo's and Nuuk's clocks change late in the evening or at midnight. The last two are
// the furthest from UTC.
const zone_names: List<Text> = [
  "UTC", "Europe/London", "America/Santiago", "Africa/Cairo", "America/Nuuk", "America/Havana",
  "Australia/Lord_Howe", "Antarctica/Troll", "Pacific/Kiritimati", "Etc/GMT+12",
]

test "on every day of a year, the last call is at 3 pm and the day closes as the next begins" {
  name = each(zone_names)
  depot = tzdata.load(name) else panic("no such zone")
  for date in time.date(at("2027-01-01T00:00:00Z")).through(time.date(at("2027-12-31T00:00:00Z"))) {
    hours = hours_on(depot, date)
    expect depot.format("%F %T", hours.last_call) == "{date} 15:00:00"
    expect today(depot, hours.closes - 1ms) == date
    expect today(depot, hours.closes) == date.plus_days(1)
    for now in [depot.start_of_day(date), hours.closes - 1ms] {
      expect hours_today(depot, now) == hours
    }
  }
}
