test "use-by days are named from the roster's date" {
  friday = time.Date { year: 2027, month: 3, day: 5 }
  expect List.filled_by(7, day => day_name(friday, day))
    == ["today", "tomorrow", "Sunday", "Monday", "Tuesday", "Wednesday", "Thursday or later"]
  expect List.filled_by(7, day => short_day_name(friday, day))
    == ["Fri", "Sat", "Sun", "Mon", "Tue", "Wed", "Thu+"]
}
