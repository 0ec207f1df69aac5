// The harm that the caps are there to prevent: food that doesn't fit in the machines, or that
// expires in them. `waste` works from each driver's crates, and shares no sum with visit.stet.
import time
import ../share/capacity { Capacity }
import ../share/load { Day }
import ../share/shelf { Shelf }
import ./earlier_food
import ./state { State }
import ./visit { SavedEntry, Visit }
import ./visit_rules

// Each day, just as much is thrown away as if nobody had pledged anything.
pub proof fn pledges_waste_no_food(visit: Visit, earlier: Shelf) {
  require visit.is_within_caps(earlier)
  claim every day: Day {
    waste(visit, earlier, day) == waste(Visit { ..visit, entries: Map() }, earlier, day)
  }

  claim visit.entries.values().sum(entry => entry.load.by_day.sum(crates => Int(crates)))
    <= visit.capacity.space

  unpledged = Visit { ..visit, entries: Map() }
  prove every day: Day { waste(visit, earlier, day) == waste(unpledged, earlier, day) } by {
    wastes_only_earlier_food(visit, earlier, day)
    wastes_only_earlier_food(unpledged, earlier, day)
  }

  prove every entry in visit.entries.values() {
    entry.load.by_day.sum(crates => Int(crates)) == entry.load.due_by(6)
  }
}

// The first claim gives each day's waste without the pledges. The others carry the induction.
proof fn wastes_only_earlier_food(visit: Visit, earlier: Shelf, day: Day) {
  require visit.is_within_caps(earlier)
  decreases day

  spec sales = visit.capacity.outlook.sales_on(day)
  spec late_sales = visit.capacity.late_sales()
  spec spare = visit.capacity.spare_sales(earlier)
  spec turned_away =
    max(0, afternoon_customers(visit, earlier, day) - on_sale_at_noon(visit, earlier, day))
  claim waste(visit, earlier, day)
    == max(0, earlier.halves[day] - if day == 0 { sales } else { spare[day - 1] + 2 * sales })
  claim turned_away + max(0, customers_left(visit, earlier, day))
    == spare[day] - 24 * visit.due_by(day)
  claim if turned_away > 0 {
    customers_left(visit, earlier, day) == 2 * late_sales[day] - 24 * visit.late_due_by(day)
  }

  if day > 0 { wastes_only_earlier_food(visit, earlier, day - 1) }
  due_grows_by_one_day(visit.entries.values(), day)
  late_grows_by_one_day(visit.entries.values(), day)
  prove 0 <= late_crates_dated(visit, day) <= crates_dated(visit, day)
  prove 24 * visit.due_by(day) <= spare[day]
  prove 12 * visit.late_due_by(day) <= late_sales[day]
  prove visit.due_by(day)
    == crates_dated(visit, day) + if day == 0 { 0 } else { visit.due_by(day - 1) }
  prove visit.late_due_by(day)
    == late_crates_dated(visit, day) + if day == 0 { 0 } else { visit.late_due_by(day - 1) }
  if day > 0 {
    prove 0 <= 24 * visit.due_by(day - 1) <= spare[day - 1]
    prove spare[day] == max(0, spare[day - 1] + 2 * sales - earlier.halves[day])
    if afternoon_customers(visit, earlier, day) > 0 {
      prove 12 * visit.late_due_by(day - 1) <= late_sales[day - 1]
      prove customers_left(visit, earlier, day - 1) >= 0
      prove customers_left(visit, earlier, day - 1) + 2 * sales
        >= 24 * late_crates_dated(visit, day)
    }
  }
}

// Whatever the rule on caps lets through, no excess begins or grows.
pub proof fn no_change_adds_to_an_excess(
  db: State,
  key: (time.Date, Text),
  before: Visit?,
  after: Visit,
  day: Day,
) {
  require visit_rules.stays_within_caps(db, key, before, after)
  require visit_rules.saves_only_the_estimate(db, key, before, after)
  claim excess(after, earlier_food.at(db, key.0, key.1, after), day)
    <= if before is some(was) {
      excess(was, earlier_food.at(db, key.0, key.1, was), day)
    } else {
      0
    }

  if before is some(was) and not after.is_within_caps(earlier_food.at(db, key.0, key.1, after)) {
    fewer_entries_have_no_more_due(after.entries, was.entries, day)
    bare_shelves_sell_the_most(was.capacity, earlier_food.at(db, key.0, key.1, was), day)
  }
}

proof fn bare_shelves_sell_the_most(capacity: Capacity, earlier: Shelf, day: Day) {
  decreases day
  claim capacity.spare_sales(earlier)[day] <= capacity.spare_sales(Shelf {})[day]

  if day > 0 { bare_shelves_sell_the_most(capacity, earlier, day - 1) }
}

proof fn fewer_entries_have_no_more_due(
  fewer: Map<Text, SavedEntry>,
  more: Map<Text, SavedEntry>,
  day: Day,
) {
  require every id, entry in fewer { more.get(id) == entry }
  decreases fewer.size
  claim fewer.values().sum(entry => entry.load.due_by(day))
    <= more.values().sum(entry => entry.load.due_by(day))
  claim fewer.values().sum(entry => entry.late().due_by(day))
    <= more.values().sum(entry => entry.late().due_by(day))

  if fewer.size > 0 {
    id = fewer.key_at(0)
    fewer_entries_have_no_more_due(lacking(fewer, id), lacking(more, id), day)
  }
}

fn lacking(entries: Map<Text, SavedEntry>, id: Str) -> Map<Text, SavedEntry> {
  var rest = copy entries
  _ = rest.swap_remove(id)
  rest
}

// The crates due by this day that wouldn't fit, or wouldn't sell.
spec fn excess(visit: Visit, earlier: Shelf, day: Day) -> Int {
  due = visit.entries.values().sum(entry => entry.load.due_by(day))
  late = visit.entries.values().sum(entry => entry.late().due_by(day))
  unsold =
    max(due - visit.capacity.sellable_by(day, earlier), late - visit.capacity.sellable_late_by(day))
  max(0, max(due - visit.capacity.space, unsold))
}

proof fn due_grows_by_one_day(entries: [SavedEntry], day: Day) {
  claim entries.sum(entry => entry.load.due_by(day))
    == entries.sum(entry => Int(entry.load.by_day[day]))
      + if day == 0 { 0 } else { entries.sum(entry => entry.load.due_by(day - 1)) }

  if entries.size > 0 { due_grows_by_one_day(entries[1..], day) }
}

proof fn late_grows_by_one_day(entries: [SavedEntry], day: Day) {
  claim entries.sum(entry => entry.late().due_by(day))
    == entries.sum(entry => Int(entry.late().by_day[day]))
      + if day == 0 { 0 } else { entries.sum(entry => entry.late().due_by(day - 1)) }

  if entries.size > 0 { late_grows_by_one_day(entries[1..], day) }
}

spec fn crates_dated(visit: Visit, day: Day) -> Int {
  visit.entries.values().sum(entry => Int(entry.load.by_day[day]))
}

spec fn late_crates_dated(visit: Visit, day: Day) -> Int {
  visit.entries.values().sum(entry => Int(entry.late().by_day[day]))
}

// The rest sells the food, earliest date first. It counts halves of an item, so that it never has
// to round. This is what's on sale at noon with one use-by day.
spec fn on_sale_at_noon(visit: Visit, earlier: Shelf, day: Day) -> Int {
  earlier.halves[day] + 24 * (crates_dated(visit, day) - late_crates_dated(visit, day))
}

// The afternoon's sales that food with an earlier date than this doesn't take.
spec fn afternoon_customers(visit: Visit, earlier: Shelf, day: Day) -> Int {
  if day == 0 { return visit.capacity.outlook.sales_on(0) }
  max(0, afternoon_customers(visit, earlier, day - 1) - on_sale_at_noon(visit, earlier, day - 1))
}

spec fn left_at_midnight(visit: Visit, earlier: Shelf, day: Day) -> Int {
  unsold = max(0, on_sale_at_noon(visit, earlier, day) - afternoon_customers(visit, earlier, day))
  unsold + 24 * late_crates_dated(visit, day)
}

// The sales from tomorrow on that are still to be had by the end of a day, once the food that's due
// has gone. It's negative if some of that is unsold.
spec fn customers_left(visit: Visit, earlier: Shelf, day: Day) -> Int {
  available = if day == 0 {
    0
  } else {
    max(0, customers_left(visit, earlier, day - 1)) + 2 * visit.capacity.outlook.sales_on(day)
  }

  available - left_at_midnight(visit, earlier, day)
}

spec fn waste(visit: Visit, earlier: Shelf, day: Day) -> Int {
  max(0, -customers_left(visit, earlier, day))
}
