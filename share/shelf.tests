test "the earliest date sells first, and a part of an item is shown as a whole one" {
  var shelf = Shelf { halves: [0, 4, 24, 0, 0, 0, 24] }
  shelf.sell_for_half_a_day(7)
  expect shelf.items() == [0, 0, 11, 0, 0, 0, 12]
  for _ in 0..3 { shelf.pass_midnight() }
  expect shelf.items() == [0, 0, 0, 12, 0, 0, 0]
}
