// Compares the server with a plain model of one site. The model is written from NOTES.md and
// README.md, and calls none of the server's code.
import calls { Edit, Seen }
import random
import time
import server/scenarios { Reply, TestClient, kill, move_clock, start }
import ../share/load { Load }
import ../share/week { Week }
import ./entries { Entry, Signup }
import ./main { play }
import ./posting
import ./roster
import ./scenes { id_of, invited, joining, monday, posted, room_of, signed_in }
import ./sites
import ./state { SiteDetails }
import ./vans

pub type Person = ann | bo | cy | dispatcher

// `crates` has each crate's use-by day, in order. The model works out which of those are `late`.
pub data Pledge {
  has_key: Bool,
  crates: List<Int>,
  arrival_hour: Int? = none,
  late: List<Int> = [],
}

fn without(crates: [Int], taken: [Int]) -> List<Int> {
  var rest = crates.list()
  for day in taken {
    if rest.find(day) is some(position) { _ = rest.remove(position) }
  }

  rest
}

// Takes off and adds one crate at a time, and returns those that end up late.
fn late_crates(was: Pledge?, wanted: Pledge, hour: Int) -> List<Int> {
  if (wanted.arrival_hour else 0) >= 15 { return wanted.crates }
  if hour < 15 { return [] }
  earlier = was else return wanted.crates
  (taken_off, added) =
    (without(earlier.crates, wanted.crates), without(wanted.crates, earlier.crates))
  without(earlier.late, taken_off) + added
}

// Each step says what its caller's screen was showing, which may be out of date. A date is counted
// from the first Monday, which is 0.
pub type Step =
  | pledge(by: Person, seen: Pledge?, wanted: Pledge)
  | remove(by: Person, driver: Person, seen: Pledge)
  | resize(by: Person, seen: Int, space: Int)
  | set_week(by: Person, seen: List<Int>, week: List<Int>)
  | set_closed(by: Person, first: Int, last: Int, is_closed: Bool)
  | cancel(by: Person, seen: Map<Person, Pledge>)
  | post(by: Person, space: Int)
  | mark(by: Person, is_sold_out: Bool)
  | list_van(by: Person, seen: List<Int>, crates: List<Int>)

// The items in the machine, for each use-by day from today on.
data Machine { items: List<F64> = List.filled(7, 0.0) }

fn Machine.fill(edit self, crates: [Int]) {
  for day in crates { @items[day] += 12.0 }
}

fn Machine.sell_for_half_a_day(edit self, daily_sales: Int) {
  var customers = F64(daily_sales) / 2.0
  for edit items in @items {
    sold = min(items, customers)
    items -= sold
    customers -= sold
  }
}

// Goes from one noon to the next, and returns the items that are thrown away at midnight.
fn Machine.run_for_a_day(
  edit self,
  today_sales: Int,
  tomorrow_sales: Int,
  delivered: [Pledge],
) -> F64 {
  for pledge in delivered { @fill(without(pledge.crates, pledge.late)) }
  @sell_for_half_a_day(today_sales)
  for pledge in delivered { @fill(pledge.late) }
  expired = @items.remove(0)
  @items.push(0.0)
  @sell_for_half_a_day(tomorrow_sales)
  expired
}

pub data Model {
  date: Int = 0,
  hour: Int = 9,
  site_week: List<Int> = List.filled(7, 48),
  site_closed: List<Int> = [],
  is_posted: Bool = true,
  is_sold_out: Bool = false,
  space: Int = 6,
  week: List<Int> = List.filled(7, 48),
  closed: List<Int> = [],
  previous_week: List<Int> = List.filled(7, 48),  // at the last visit before today
  noon_before: Machine = Machine {},              // yesterday's, before its top-up
  delivered_before: List<Pledge> = [],
  pledges: Map<Person, Pledge> = Map(),
  vans: Map<Person, List<Int>> = Map(),
}

// A screen doesn't show which crates are late.
fn Model.on_screen(self) -> Map<Person, Pledge> {
  Map.of_pairs(@pledges.map((by, pledge) => (by, Pledge { ..pledge, late: [] })))
}

fn sales_on(date: Int, week: [Int], closed: [Int]) -> Int {
  if closed.has(date) { 0 } else { week[date % 7] }
}

// At noon, before the top-up. This morning may yet be closed or reopened, so it's run afresh.
fn Model.earlier_food(self) -> Machine {
  if @is_sold_out or @date == 0 { return Machine {} }
  var machine = copy @noon_before
  _ = machine.run_for_a_day(
    sales_on(@date - 1, @previous_week, @site_closed),
    sales_on(@date, @previous_week, @site_closed),
    @delivered_before,
  )
  machine
}

// The items that would be thrown away on each day of the coming week.
fn Model.waste(self, delivered: [Pledge]) -> List<F64> {
  var machine = @earlier_food(), wasted = List<F64>()
  for date in @date..@date + 7 {
    (today, tomorrow) = (sales_on(date, @week, @closed), sales_on(date + 1, @week, @closed))
    wasted.push(machine.run_for_a_day(today, tomorrow, if date == @date { delivered } else { [] }))
  }

  wasted
}

fn Model.can_take(self, pledges: [Pledge]) -> Bool {
  pledges.sum(pledge => pledge.crates.size) <= @space and @waste(pledges) == @waste([])
}

// Whether a newcomer could bring this many crates with any one use-by day, and not one more.
fn Model.has_just_this_room(self, room: [Int]) -> Bool {
  for day, offered in room {
    for count in max(1, offered)..=offered + 1 {
      crates = List.filled(count, day)
      newcomer = Pledge { has_key: false, crates, late: if @hour < 15 { [] } else { crates } }
      is_taken = @hour < 24 and @can_take(@pledges.values() + [newcomer])
      if is_taken != (count == offered) { return false }
    }
  }

  true
}

// The step in which a driver adds these crates to their entry, and changes nothing else.
fn Model.adding(self, by: Person, more: [Int]) -> Step {
  seen = @on_screen().get(by)
  own = seen else Pledge { has_key: false, crates: [] }
  :pledge(by, seen, Pledge { ..own, crates: (own.crates + more).sorted() })
}

// Tries each unpledged crate in turn, earliest first, and keeps it if it would be accepted too.
fn Model.could_bring(self, by: Person) -> List<Int> {
  var taken = List<Int>()
  for day in without(@vans.get(by) else [], @pledges.get(by)?.crates else []) {
    if @after(@adding(by, taken + [day])) is not none { taken.push(day) }
  }

  taken
}

fn Model.next_morning(self) -> Model {
  is_confirmed = @pledges.any((_, pledge) => pledge.has_key)
  Model {
    date: @date + 1,
    site_week: @site_week,
    site_closed: @site_closed,
    is_posted: false,
    previous_week: if @is_posted { @week } else { @previous_week },
    noon_before: @earlier_food(),
    delivered_before: if is_confirmed { @pledges.values() } else { [] },
  }
}

// Returns none if the step should be refused.
pub fn Model.after(self, step: Step) -> Model? {
  var next = copy self
  is_open = @is_posted and @hour < 24
  is_allowed = match step {
    :pledge(by, seen, wanted) => {
      next.pledges[by] = Pledge { ..wanted, late: late_crates(@pledges.get(by), wanted, @hour) }
      is_open and @on_screen().get(by) == seen and (wanted.has_key or not wanted.crates.is_empty())
    }
    :remove(by, driver, seen) => {
      _ = next.pledges.swap_remove(driver)
      is_open
        and (by == driver or by is :dispatcher)
        and (@on_screen().get(driver) else seen) == seen
    }
    :resize(by, seen, space) => {
      next.space = space
      is_open and by is :dispatcher and seen == @space
    }
    :set_week(by, seen, week) => {
      next.site_week = week
      if is_open { next.week = week }
      by is :dispatcher and seen == @site_week
    }
    :set_closed(by, first, last, is_closed) => {
      next.site_closed.retain(date => date < first or date > last)
      for date in first..=last {
        if is_closed { next.site_closed.push(date) }
      }

      if is_open { next.closed = next.site_closed }
      today = @date + @hour / 24
      by is :dispatcher and today <= first <= last <= today + 365
    }
    :cancel(by, seen) => {
      next.is_posted = false
      next.is_sold_out = false
      next.pledges.clear()
      is_open and by is :dispatcher and seen == @on_screen()
    }
    :post(by, space) => {
      next = Model { ..next, is_posted: true, space, week: @site_week, closed: @site_closed }
      not @is_posted and @hour < 24 and by is :dispatcher
    }
    :mark(by, is_sold_out) => {
      next.is_sold_out = is_sold_out
      is_open and by is :dispatcher
    }
    :list_van(by, seen, crates) => {
      next.vans[by] = crates
      @hour < 24 and seen == (@vans.get(by) else [])
    }
  }

  has_one_key = next.pledges.count((_, pledge) => pledge.has_key) <= 1
  is_posted_while_shut = next.is_posted and sales_on(@date, next.week, next.closed) == 0
  if not is_allowed or not has_one_key or is_posted_while_shut { return none }
  if next.can_take(next.pledges.values()) { next } else { none }
}

// Some weeks sell alike every day, and the others have any figures, with some days shut.
fn choose_week(edit rng: random.Rng) -> List<Int> {
  figures = [7, 8, 16, 23, 24, 48, 120, 0, 0]
  var week = List.filled(7, figures[rng.below(7)])
  for _ in 0..[0, 2, 6][rng.below(3)] { week[rng.below(7)] = figures[rng.below(9)] }
  week
}

fn choose_crates(count: Int, edit rng: random.Rng) -> List<Int> {
  List.filled_by(count, _ => [0, 0, 1, 1, 2, 3, 4, 5, 6][rng.below(9)])
}

// Most steps are ones that this person might really take.
pub fn Model.choose_step(self, by: Person, edit rng: random.Rng) -> Step {
  if rng.below(8) == 0 {
    line = @could_bring(by)
    if not line.is_empty() and rng.below(2) == 0 { return @adding(by, line) }
    return :list_van(by, @vans.get(by) else [], choose_crates(rng.below(7), edit rng).sorted())
  }

  runs_the_site = rng.below(10) < if by is :dispatcher { 6 } else { 1 }
  if runs_the_site {
    if not @is_posted and rng.below(4) > 0 { return :post(by, 1 + rng.below(8)) }
    return match rng.below(14) {
      0 => :cancel(by, @on_screen())
      1 => :post(by, 1 + rng.below(8))
      2..=4 => :resize(by, @space, 1 + rng.below(8))
      5 | 6 => :mark(by, rng.below(3) == 0)
      7..=9 => :set_week(by, @site_week, choose_week(edit rng))
      else => {
        first = @date - 1 + rng.below(9)
        :set_closed(by, first, first - 1 + rng.below(5), rng.below(2) == 0)
      }
    }
  }

  driver = Person.all[rng.below(4)]
  if @on_screen().get(driver) is some(seen) and rng.below(2) == 0 {
    return :remove(by, driver, seen)
  }

  added = choose_crates(rng.below(4), edit rng)
  seen = @on_screen().get(by)
  kept = if seen is some(own) and rng.below(2) == 0 {
    own.crates[..rng.below(own.crates.size + 1)].list()
  } else {
    []
  }

  arrival_hour = if rng.below(3) == 0 { some([14, 15, 23][rng.below(3)]) } else { none }
  :pledge(by, seen, Pledge {
    has_key: rng.below(3) == 0,
    crates: (kept + added).sorted(),
    arrival_hour,
  })
}

// The running server, with a client and an id for each Person.
pub data Depot { site_id: Text, people: List<(TestClient, Text)>, date: time.Date = monday }

pub fn open_depot() -> Depot {
  dispatcher = signed_in("admin")
  var people = ["ann", "bo", "cy"].map(name => invited(name))
  people.push((dispatcher, id_of(dispatcher, "admin")))
  Depot { site_id: posted(dispatcher, "Lobby", 6, 48), people }
}

fn Depot.id(self, person: Person) -> Text { @people[Int(person)].1 }

fn load_of(crates: [Int]) -> Load {
  var load = Load {}
  for day in crates { load.by_day[day] += 1 }
  load
}

fn entry_for(pledge: Pledge) -> Entry {
  load = load_of(pledge.crates)
  arrives = if pledge.arrival_hour is some(hour) { time.TimeOfDay.of(hour, 0, 0) } else { none }
  Entry { duty: if pledge.has_key { :key_holder } else { :filler }, load, arrives }
}

fn Depot.signup(self, driver: Person, pledge: Pledge) -> Signup {
  Signup { driver_id: @id(driver), entry: entry_for(pledge) }
}

fn date_for(date: Int) -> time.Date { monday.plus_days(date) else panic("no such date") }

fn details(week: [Int]) -> SiteDetails {
  SiteDetails {
    name: "Lobby",
    address: "1 Quay Street",
    week: Week { sales: week.map(items => items) },
  }
}

// Returns whether the server accepted the step. A broken rule in `State.rules` would give 500.
pub fn Depot.accepts(self, step: Step) -> Bool {
  status = @send(step).status()
  expect status is 200 | 204 | 400 | 403 | 404 | 409
  status < 300
}

fn Depot.client(self, person: Person) -> TestClient { @people[Int(person)].0 }

fn Depot.send(self, step: Step) -> Reply {
  match step {
    :pledge(by, seen, wanted) => {
      @client(by)
        .post_call(joining(@site_id, entry_for(wanted), was: seen.map(entry_for), date: @date))
    }
    :remove(by, driver, seen) => {
      signup = @signup(driver, seen)
      @client(by).post_call(Server.entries.remove(@date, @site_id, Seen.of(signup)))
    }
    :resize(by, seen, space) => {
      @client(by).post_call(Server.posting.set_space(@date, @site_id, Edit.of(seen, space)))
    }
    :set_week(by, seen, week) => {
      @client(by).post_call(Server.sites.update(@site_id, Edit.of(details(seen), details(week))))
    }
    :set_closed(by, first, last, is_closed) => {
      @client(by)
        .post_call(Server.sites.set_closed(@site_id, date_for(first), date_for(last), is_closed))
    }
    :cancel(by, seen) => {
      signups = seen.map((driver, pledge) => @signup(driver, pledge))
      crew = signups.sorted_by(signup => signup.driver_id[..])
      @client(by).post_call(Server.posting.cancel(@date, @site_id, Seen.of(crew)))
    }
    :post(by, space) => @client(by).post_call(Server.posting.post(@date, @site_id, space))
    :mark(by, is_sold_out) => {
      @client(by).post_call(Server.posting.set_sold_out(@date, @site_id, is_sold_out))
    }
    :list_van(by, seen, crates) => {
      @client(by).post_call(Server.vans.save(@date, Edit.of(load_of(seen), load_of(crates))))
    }
  }
}

fn Depot.lists_who_could_bring_more(self, model: Model) -> Bool {
  by_name: List<Person> = [:dispatcher, :ann, :bo, :cy]  // The dispatcher's name is Admin.
  lines = by_name.map(by => (@id(by), load_of(model.could_bring(by))))
  sent = @client(:dispatcher).send(Server.vans.could_bring_more(@date, @site_id))
  sent.map(line => (line.driver_id, line.load))
    == lines.filter(line => line.1.total() > 0).sorted_by(line => -line.1.total())
}

// Whether the day's roster, as Ann sees it, and the dispatcher's list are what the model says.
pub fn Depot.shows(self, model: Model) -> Bool {
  visits = @client(:ann).send(Server.roster.on_date(@date)).visits
  visit = visits.first() else return not model.is_posted
  entries = Map.of(visit.crew, member => (member.signup.driver_id, member.signup.entry))
  holder = Person.all.first_where(person => model.pledges.get(person)?.has_key == true)
  model.is_posted
    and entries == Map.of_pairs(model.pledges.map((by, pledge) => (@id(by), entry_for(pledge))))
    and visit.capacity.space == model.space
    and (every day in 0..7 {
      visit.capacity.outlook.sales_on(day) == sales_on(model.date + day, model.week, model.closed)
    })
    and visit.earlier_items.map(items => F64(items))
      == model.earlier_food().items.map(items => items.ceil())
    and model.has_just_this_room(room_of(visit))
    and visit.is_confirmed == (holder is not none)
    and visit.key_holder?.signup.driver_id == holder.map(person => @id(person))
    and @lists_who_could_bring_more(model)
}

test "through a whole day, the server accepts and shows just what the model does" (seed: Int)
    with scenarios {
  set_time_limit(5m)
  play(() => {
    depot = open_depot()
    var model = Model {}, rng = random.new(seed), old_screen = Model {}
    for (hour, step_count) in [(9, 92), (15, 69), (24, 23)] {
      move_clock((hour - model.hour) * 1h)
      model.hour = hour
      kill()
      start([])
      for _ in 0..step_count {
        if rng.below(6) == 0 { old_screen = model }
        screen = if rng.below(3) == 0 { old_screen } else { model }
        step = screen.choose_step(Person.all[rng.below(4)], edit rng)
        expected = model.after(step)
        expect depot.accepts(step) == (expected is not none)
        model = expected else model
        expect depot.shows(model)
      }
    }
  })
}

// Some days have no visit, and food from before the last seven still decides what has sold since.
test "over ten days, a pledge is taken just if it makes no food expire" (seed: Int) with scenarios {
  set_time_limit(5m)
  play(() => {
    var depot = open_depot(), model = Model {}, rng = random.new(seed)
    for _ in 0..10 {
      step_count = [0, 12, 23, 23][rng.below(4)]
      for (hour, time_to_next) in [(9, 6h), (15, 18h)] {
        model.hour = hour
        for _ in 0..step_count {
          by = if model.is_posted { Person.all[rng.below(4)] } else { :dispatcher }
          step = model.choose_step(by, edit rng)
          expected = model.after(step)
          expect depot.accepts(step) == (expected is not none)
          model = expected else model
          expect depot.shows(model)
        }

        move_clock(time_to_next)
      }

      model = model.next_morning()
      depot.date = depot.date.plus_days(1) else panic("no such date")
    }
  })
}
