// The food that's in a site's machines, by use-by day. It's counted in halves of an item, since
// half a day's sales can be an odd number of those.
import ./load { day_count }

pub type Halves = Int where it >= 0

pub data Shelf { halves: List<Halves> = [0, 0, 0, 0, 0, 0, 0] } where halves.size == day_count

// The food that expires first is sold first.
pub fn Shelf.sell_for_half_a_day(edit self, daily_sales: Halves) {
  var wanted = daily_sales
  for day in 0..day_count {
    sold = min(wanted, @halves[day])
    @halves[day] -= sold
    wanted -= sold
  }
}

// Drops what has expired, and counts the use-by days from the new date.
pub fn Shelf.pass_midnight(edit self) {
  for day in 1..day_count { @halves[day - 1] = @halves[day] }
  @halves[day_count - 1] = 0
}

// For each use-by day. A part of an item counts as a whole one.
pub fn Shelf.items(self) -> List<Int> { @halves.map(halves => halves.ceil_div(2)) }
