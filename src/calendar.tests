import tzdata

fn at(text: Str) -> Moment { time.parse(text) else panic("not a time") }

test "the day and its hours are the depot's, even when the clocks change" {
  new_york = tzdata.load("America/New_York") else panic("no such zone")
  sunday = today(new_york, at("2027-03-15T02:00:00Z"))
  expect "{sunday}" == "2027-03-14"
  expect hours_on(new_york, sunday)
    == Hours { last_call: at("2027-03-14T19:00:00Z"), closes: at("2027-03-15T04:00:00Z") }
}
