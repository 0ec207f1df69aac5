// Crates of food, counted by their use-by day. That describes both a pledge and what's in a van.

// A use-by day is counted from the day of the top-up, so 0 is that day and 1 is the next. The last
// one also stands for any later date.
pub const day_count = 7
pub const last_day = day_count - 1
pub type Day = Int where 0 <= it <= last_day

pub const max_crates = 999
pub type Crates = Int where 0 <= it <= max_crates, "Enter a number of crates from 0 to 999."

pub data Load { by_day: List<Crates> = [0, 0, 0, 0, 0, 0, 0] } where by_day.size == day_count

pub fn Load.of(crates: Crates, day: Day) -> Load {
  var load = Load {}
  load.by_day[day] = crates
  load
}

// The crates that have to be sold by the end of this day.
pub fn Load.due_by(self, day: Day) -> Int { @by_day[..day + 1].sum(crates => Int(crates)) }

pub fn Load.total(self) -> Int { @due_by(last_day) }

pub fn Load.is_empty(self) -> Bool { @total() == 0 }

pub fn Load.except_for(self, day: Day) -> Load {
  var rest = copy self
  rest.by_day[day] = 0
  rest
}

pub fn Load.plus(self, more: Load) -> Load {
  var sum = copy self
  for day in 0..day_count {
    sum.by_day[day] = min(max_crates, @by_day[day] + more.by_day[day])
  }

  sum
}

// What's left once `taken` has gone. A day that it has more of is left with none.
pub fn Load.minus(self, taken: Load) -> Load {
  claim every day: Day {
    result.by_day[day] == max(0, @by_day[day] - taken.by_day[day])
  }

  var rest = copy self
  for day in 0..day_count { rest.by_day[day] = max(0, @by_day[day] - taken.by_day[day]) }
  rest
}
