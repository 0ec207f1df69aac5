// Compares the server with a plain model of one site. The model is written from NOTES.md,
// and calls none of the server's code.
import calls { Edit, Seen }
import random
import time
import server/scenarios { Reply, TestClient, kill, move_clock, start }
import ../share/load { Load }
import ../share/week { Outlook, Week }
import ./account { signed_in }
import ./entries { Entry, Signup, joining, room_of }
import ./main { play }
import ./people { id_of, invited }
import ./posting { monday, posted }
import ./roster
import ./sites
import ./state { SiteDetails }

pub type Person = ann | bo | cy | dispatcher

// `crates` has each crate's use-by day, in order. The model works out which of those are `late`.
pub data Pledge {
  has_key: Bool,
  crates: List<Int>,
  arrival_hour: Int? = none,
  late: List<Int> = [],
}

fn without(crates: [Int], taken: [Int]) -> List<Int> {
  var rest = crates.list()
  for day in taken {
    if rest.find(day) is some(position) { _ = rest.remove(position) }
  }

  rest
}

// Takes off and adds one crate at a time, and returns those that end up late.
fn late_crates(was: Pledge?, wanted: Pledge, hour: Int) -> List<Int> {
  if (wanted.arrival_hour else 0) >= 15 { return wanted.crates }
  if hour < 15 { return [] }
  earlier = was else return wanted.crates
  (taken_off, added) =
    (without(earlier.crates, wanted.crates), without(wanted.crates, earlier.crates))
  without(earlier.late, taken_off) + added
}

// Each step says what its caller's screen was showing, which may be out of date.
pub type Step =
  | pledge(by: Person, seen: Pledge?, wanted: Pledge)
  | remove(by: Person, driver: Person, seen: Pledge)
  | resize(by: Person, seen: Int, space: Int)
  | set_sales(by: Person, seen: Int, sales: Int)
  | cancel(by: Person, seen: Map<Person, Pledge>)
  | post(by: Person, space: Int)
  | mark(by: Person, is_sold_out: Bool)

// The items in the machine, for each use-by day from today on.
data Machine { items: List<F64> = List.filled(7, 0.0) }

fn Machine.fill(edit self, crates: [Int]) {
  for day in crates { @items[day] += 12.0 }
}

fn Machine.sell_for_half_a_day(edit self, daily_sales: Int) {
  var customers = F64(daily_sales) / 2.0
  for edit items in @items {
    sold = min(items, customers)
    items -= sold
    customers -= sold
  }
}

// Goes from one noon to the next, and returns the items that are thrown away at midnight.
fn Machine.run_for_a_day(edit self, daily_sales: Int, delivered: [Pledge]) -> F64 {
  for pledge in delivered { @fill(without(pledge.crates, pledge.late)) }
  @sell_for_half_a_day(daily_sales)
  for pledge in delivered { @fill(pledge.late) }
  expired = @items.remove(0)
  @items.push(0.0)
  @sell_for_half_a_day(daily_sales)
  expired
}

pub data Model {
  machine: Machine = Machine {},  // at noon, before the top-up
  hour: Int = 9,
  site_sales: Int = 48,
  is_posted: Bool = true,
  is_sold_out: Bool = false,
  space: Int = 6,
  sales: Int = 48,
  previous_sales: Int = 48,  // at the last visit before today
  pledges: Map<Person, Pledge> = Map(),
}

// A screen doesn't show which crates are late.
fn Model.on_screen(self) -> Map<Person, Pledge> {
  Map.of_pairs(@pledges.map((by, pledge) => (by, Pledge { ..pledge, late: [] })))
}

fn Model.earlier_food(self) -> Machine {
  if @is_sold_out { Machine {} } else { @machine }
}

// The items that would be thrown away over the coming week.
fn Model.waste(self, delivered: [Pledge]) -> F64 {
  var machine = @earlier_food()
  var wasted = machine.run_for_a_day(@sales, delivered)
  for _ in 1..7 { wasted += machine.run_for_a_day(@sales, []) }
  wasted
}

fn Model.can_take(self, pledges: [Pledge]) -> Bool {
  pledges.sum(pledge => pledge.crates.size) <= @space and @waste(pledges) == @waste([])
}

// Whether a newcomer could bring this many crates with any one use-by day, and not one more.
fn Model.has_just_this_room(self, room: [Int]) -> Bool {
  for day, offered in room {
    for count in max(1, offered)..=offered + 1 {
      crates = List.filled(count, day)
      newcomer = Pledge { has_key: false, crates, late: if @hour < 15 { [] } else { crates } }
      is_taken = @hour < 24 and @can_take(@pledges.values() + [newcomer])
      if is_taken != (count == offered) { return false }
    }
  }

  true
}

fn Model.next_morning(self) -> Model {
  sales = if @is_posted { @sales } else { @previous_sales }
  is_confirmed = @pledges.any((_, pledge) => pledge.has_key)
  var machine = @earlier_food()
  _ = machine.run_for_a_day(sales, if is_confirmed { @pledges.values() } else { [] })
  Model { machine, site_sales: @site_sales, is_posted: false, previous_sales: sales }
}

// Returns none if the step should be refused.
pub fn Model.after(self, step: Step) -> Model? {
  var next = copy self
  is_open = @is_posted and @hour < 24
  is_allowed = match step {
    :pledge(by, seen, wanted) => {
      next.pledges[by] = Pledge { ..wanted, late: late_crates(@pledges.get(by), wanted, @hour) }
      is_open and @on_screen().get(by) == seen and (wanted.has_key or not wanted.crates.is_empty())
    }
    :remove(by, driver, seen) => {
      _ = next.pledges.swap_remove(driver)
      is_open
        and (by == driver or by is :dispatcher)
        and (@on_screen().get(driver) else seen) == seen
    }
    :resize(by, seen, space) => {
      next.space = space
      is_open and by is :dispatcher and seen == @space
    }
    :set_sales(by, seen, sales) => {
      next.site_sales = sales
      if is_open { next.sales = sales }
      by is :dispatcher and seen == @site_sales
    }
    :cancel(by, seen) => {
      next.is_posted = false
      next.is_sold_out = false
      next.pledges.clear()
      is_open and by is :dispatcher and seen == @on_screen()
    }
    :post(by, space) => {
      next = Model { ..next, is_posted: true, space, sales: @site_sales }
      not @is_posted and @hour < 24 and by is :dispatcher
    }
    :mark(by, is_sold_out) => {
      next.is_sold_out = is_sold_out
      is_open and by is :dispatcher
    }
  }

  has_one_key = next.pledges.count((_, pledge) => pledge.has_key) <= 1
  if is_allowed and has_one_key and next.can_take(next.pledges.values()) { next } else { none }
}

// Most steps are ones that this person might really take.
pub fn Model.choose_step(self, by: Person, edit rng: random.Rng) -> Step {
  runs_the_site = rng.below(10) < if by is :dispatcher { 6 } else { 1 }
  if runs_the_site {
    if not @is_posted and rng.below(4) > 0 { return :post(by, 1 + rng.below(8)) }
    return match rng.below(10) {
      0 => :cancel(by, @on_screen())
      1 => :post(by, 1 + rng.below(8))
      2..=4 => :resize(by, @space, 1 + rng.below(8))
      5 | 6 => :mark(by, rng.below(3) == 0)
      else => :set_sales(by, @site_sales, [7, 8, 16, 23, 24, 48, 120][rng.below(7)])
    }
  }

  driver = Person.all[rng.below(4)]
  if @on_screen().get(driver) is some(seen) and rng.below(2) == 0 {
    return :remove(by, driver, seen)
  }

  added = List.filled_by(rng.below(4), _ => [0, 0, 1, 1, 2, 3, 4, 5, 6][rng.below(9)])
  seen = @on_screen().get(by)
  kept = if seen is some(own) and rng.below(2) == 0 {
    own.crates[..rng.below(own.crates.size + 1)].list()
  } else {
    []
  }

  arrival_hour = if rng.below(3) == 0 { some([14, 15, 23][rng.below(3)]) } else { none }
  :pledge(by, seen, Pledge {
    has_key: rng.below(3) == 0,
    crates: (kept + added).sorted(),
    arrival_hour,
  })
}

// The running server, with a client and an id for each Person.
pub data Depot { site_id: Text, people: List<(TestClient, Text)>, date: time.Date = monday }

pub fn open_depot() -> Depot {
  dispatcher = signed_in("admin")
  var people = ["ann", "bo", "cy"].map(name => invited(name))
  people.push((dispatcher, id_of(dispatcher, "admin")))
  Depot { site_id: posted(dispatcher, "Lobby", 6, 48), people }
}

fn Depot.id(self, person: Person) -> Text { @people[Int(person)].1 }

fn entry_for(pledge: Pledge) -> Entry {
  var load = Load {}
  for day in pledge.crates { load.by_day[day] += 1 }
  arrives = if pledge.arrival_hour is some(hour) { time.TimeOfDay.of(hour, 0, 0) } else { none }
  Entry { duty: if pledge.has_key { :key_holder } else { :filler }, load, arrives }
}

fn Depot.signup(self, driver: Person, pledge: Pledge) -> Signup {
  Signup { driver_id: @id(driver), entry: entry_for(pledge) }
}

fn details(daily_sales: Int) -> SiteDetails {
  SiteDetails { name: "Lobby", address: "1 Quay Street", week: Week.all_alike(daily_sales) }
}

// Returns whether the server accepted the step. A broken rule in `State.rules` would give 500.
pub fn Depot.accepts(self, step: Step) -> Bool {
  status = @send(step).status()
  expect status is 200 | 204 | 400 | 403 | 404 | 409
  status < 300
}

fn Depot.client(self, person: Person) -> TestClient { @people[Int(person)].0 }

fn Depot.send(self, step: Step) -> Reply {
  match step {
    :pledge(by, seen, wanted) => {
      @client(by)
        .post_call(joining(@site_id, entry_for(wanted), was: seen.map(entry_for), date: @date))
    }
    :remove(by, driver, seen) => {
      signup = @signup(driver, seen)
      @client(by).post_call(Server.entries.remove(@date, @site_id, Seen.of(signup)))
    }
    :resize(by, seen, space) => {
      @client(by).post_call(Server.posting.set_space(@date, @site_id, Edit.of(seen, space)))
    }
    :set_sales(by, seen, sales) => {
      @client(by).post_call(Server.sites.update(@site_id, Edit.of(details(seen), details(sales))))
    }
    :cancel(by, seen) => {
      signups = seen.map((driver, pledge) => @signup(driver, pledge))
      crew = signups.sorted_by(signup => signup.driver_id[..])
      @client(by).post_call(Server.posting.cancel(@date, @site_id, Seen.of(crew)))
    }
    :post(by, space) => @client(by).post_call(Server.posting.post(@date, @site_id, space))
    :mark(by, is_sold_out) => {
      @client(by).post_call(Server.posting.set_sold_out(@date, @site_id, is_sold_out))
    }
  }
}

// Whether the day's roster, as Ann sees it, is what the model says.
pub fn Depot.shows(self, model: Model) -> Bool {
  visits = @client(:ann).send(Server.roster.on_date(@date)).visits
  visit = visits.first() else return not model.is_posted
  entries = Map.of(visit.crew, member => (member.signup.driver_id, member.signup.entry))
  holder = Person.all.first_where(person => model.pledges.get(person)?.has_key == true)
  model.is_posted
    and entries == Map.of_pairs(model.pledges.map((by, pledge) => (@id(by), entry_for(pledge))))
    and (visit.capacity.space, visit.capacity.outlook)
      == (model.space, Outlook.all_alike(model.sales))
    and visit.earlier_items.map(items => F64(items))
      == model.earlier_food().items.map(items => items.ceil())
    and model.has_just_this_room(room_of(visit))
    and visit.is_confirmed == (holder is not none)
    and visit.key_holder?.signup.driver_id == holder.map(person => @id(person))
}

test "through a whole day, the server accepts and shows just what the model does" (seed: Int)
    with scenarios {
  set_time_limit(2m)
  play(() => {
    depot = open_depot()
    var model = Model {}, rng = random.new(seed), old_screen = Model {}
    for (hour, step_count) in [(9, 80), (15, 60), (24, 20)] {
      move_clock((hour - model.hour) * 1h)
      model.hour = hour
      kill()
      start([])
      for _ in 0..step_count {
        if rng.below(6) == 0 { old_screen = model }
        screen = if rng.below(3) == 0 { old_screen } else { model }
        step = screen.choose_step(Person.all[rng.below(4)], edit rng)
        expected = model.after(step)
        expect depot.accepts(step) == (expected is not none)
        model = expected else model
        expect depot.shows(model)
      }
    }
  })
}

// Some days have no visit, and food from before the last seven still decides what has sold since.
test "over ten days, a pledge is taken just if it makes no food expire" (seed: Int) with scenarios {
  set_time_limit(2m)
  play(() => {
    var depot = open_depot(), model = Model {}, rng = random.new(seed)
    for _ in 0..10 {
      step_count = [0, 10, 20, 20][rng.below(4)]
      for (hour, time_to_next) in [(9, 6h), (15, 18h)] {
        model.hour = hour
        for _ in 0..step_count {
          by = if model.is_posted { Person.all[rng.below(4)] } else { :dispatcher }
          step = model.choose_step(by, edit rng)
          expected = model.after(step)
          expect depot.accepts(step) == (expected is not none)
          model = expected else model
          expect depot.shows(model)
        }

        move_clock(time_to_next)
      }

      model = model.next_morning()
      depot.date = depot.date.plus_days(1) else panic("no such date")
    }
  })
}
