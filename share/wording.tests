test "use-by days are named from the roster's date" {
  friday = time.Date { year: 2027, month: 3, day: 5 }
  expect List.filled_by(7, day => day_name(friday, day))
    == ["today", "tomorrow", "Sunday", "Monday", "Tuesday", "Wednesday", "Thursday or later"]
  expect List.filled_by(7, day => short_day_name(friday, day))
    == ["Fri", "Sat", "Sun", "Mon", "Tue", "Wed", "Thu+"]
}

test "a week is given as runs of days that sell alike" {
  expect week_in_brief([10, 10, 10, 10, 10, 10, 10]) == "10"
  expect week_in_brief([28, 28, 28, 28, 28, 0, 0]) == "Mon–Fri 28, Sat–Sun shut"
  expect week_in_brief([0, 5, 5, 0, 5, 7, 5])
    == "Mon shut, Tue–Wed 5, Thu shut, Fri 5, Sat 7, Sun 5"
}
