// How much a site can take. The server holds pledges to this, and the page uses it to show the room
// that's left while a driver is still choosing.
import bytes { Bytes }
import ./load { Crates, Day, Load, day_count, last_day }
import ./shelf { Shelf }
import ./week { Outlook, SingleFigure }

pub const items_per_crate = 12
pub const halves_per_crate = 2 * items_per_crate

pub type Space = Int where 1 <= it <= 999, "Enter the free space, from 1 to 999 crates."

pub data Capacity { space: Space, outlook: Outlook }

pub Capacity is Bytes {
  version = 2

  fn upgrade(take old: CapacityV1) -> Capacity {
    Capacity { space: old.space, outlook: Outlook.all_alike(old.daily_sales) }
  }
}

data CapacityV1 { space: Space, daily_sales: SingleFigure }

pub CapacityV1 is Bytes

// The sales from noon until the end of each day that the earlier food doesn't take, in halves of an
// item. Earlier food that can't sell by its date is thrown away, so it takes no later day's sales.
pub fn Capacity.spare_sales(self, earlier: Shelf) -> [Int; day_count] {
  claim result[0] == max(0, @outlook.sales_on(0) - earlier.halves[0])
  claim every day in 1..day_count {
    result[day] == max(0, result[day - 1] + 2 * @outlook.sales_on(day) - earlier.halves[day])
  }

  var spare = [0; day_count]
  for day in 0..day_count {
    sales = @outlook.sales_on(day)
    available = if day == 0 { sales } else { spare[day - 1] + 2 * sales }
    spare[day] = max(0, available - earlier.halves[day])
  }

  spare
}

// The whole crates that should sell by the end of this day, besides the earlier food.
pub fn Capacity.sellable_by(self, day: Day, earlier: Shelf) -> Int {
  claim 2 * 12 * result <= @spare_sales(earlier)[day] < 2 * 12 * (result + 1)

  @spare_sales(earlier)[day] / halves_per_crate
}

// The items that sell from tomorrow morning until the end of each day.
pub fn Capacity.late_sales(self) -> [Int; day_count] {
  claim result[0] == 0
  claim every day in 1..day_count { result[day] == result[day - 1] + @outlook.sales_on(day) }

  var sold = [0; day_count]
  for day in 1..day_count { sold[day] = sold[day - 1] + @outlook.sales_on(day) }
  sold
}

// The whole crates that should sell from tomorrow morning until the end of this day.
pub fn Capacity.sellable_late_by(self, day: Day) -> Int {
  claim 12 * result <= @late_sales()[day] < 12 * (result + 1)

  @late_sales()[day] / items_per_crate
}

// The most crates that may be due by this day.
pub fn Capacity.limit(self, day: Day, earlier: Shelf) -> Int {
  min(@space, @sellable_by(day, earlier))
}

// What a site has left. For each day, `slack` is how many more crates may be due by then.
pub data Room { slack: [Int; day_count] }

pub fn Capacity.empty_room(self, earlier: Shelf) -> Room {
  claim every day: Day { result.slack[day] == @limit(day, earlier) }

  var room = Room { slack: [0; day_count] }
  for day in 0..day_count { room.slack[day] = @limit(day, earlier) }
  room
}

pub fn Room.after(self, pledged: Load) -> Room {
  claim every day: Day { result.slack[day] == @slack[day] - pledged.due_by(day) }

  var room = copy self
  for day in 0..day_count { room.slack[day] = @slack[day] - pledged.due_by(day) }
  room
}

// The room for crates that have to fit both.
pub fn Room.within(self, other: Room) -> Room {
  claim every day: Day { result.slack[day] == min(@slack[day], other.slack[day]) }

  var room = copy self
  for day in 0..day_count { room.slack[day] = min(@slack[day], other.slack[day]) }
  room
}

pub fn Room.fits(self, offered: Load) -> Bool {
  every day in 0..day_count { offered.due_by(day) <= @slack[day] }
}

// How many more crates with this use-by day would fit. They're sold ahead of any later ones, so
// they have to leave enough sales for those too.
pub fn Room.for_day(self, day: Day) -> Int {
  var least = @slack[last_day]
  for later in day..last_day { least = min(least, @slack[later]) }
  least
}

// The same for a pledge, which gets no room on any day if the site is over one of its caps.
pub fn Room.offered_for(self, day: Day) -> Int {
  claim result >= 0
  claim every crates: Crates {
    crates == 0 or @fits(Load.of(crates, day)) == (crates <= result)
  }

  if @fits(Load {}) { @for_day(day) } else { 0 }
}

// As much of `offered` as fits. The food that expires first goes in first, since it's the hardest
// to place anywhere else.
pub fn Room.share_of(self, offered: Load) -> Load {
  claim every day: Day { result.by_day[day] <= offered.by_day[day] }
  claim if @fits(Load {}) { @fits(result) } else { result.is_empty() }
  claim if @fits(offered) { result == offered }

  // A crate is only left out if the site is full for its day.
  claim every day: Day {
    result.by_day[day] == offered.by_day[day] or result.due_by(day) == @offered_for(day)
  }

  var share = Load {}
  if not @fits(share) { return share }
  for day in 0..day_count {
    invariant @fits(share)
    invariant every later in day..day_count { share.by_day[later] == 0 }
    invariant every done in 0..day {
      share.by_day[done] == offered.by_day[done] or share.due_by(done) == @for_day(done)
    }

    share.by_day[day] = @after(share).for_day(day).clamp(0, offered.by_day[day])
  }

  share
}
