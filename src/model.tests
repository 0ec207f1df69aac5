// Compares the server with a plain model of one site's Monday. The model is written from NOTES.md,
// and calls none of the server's code.
import calls { Edit, Seen }
import random
import server/scenarios { Reply, TestClient, kill, move_clock, start }
import ../share/load { Load }
import ./account { signed_in }
import ./entries { Entry, Signup, joining }
import ./main { play }
import ./people { id_of, invited }
import ./posting { monday, posted }
import ./roster
import ./sites
import ./state { SiteDetails }

pub type Person = ann | bo | cy | dispatcher

// `crates` has each crate's use-by day, in order.
pub data Pledge { has_key: Bool, crates: List<Int> }

// Each step says what its caller's screen was showing, which may be out of date.
pub type Step =
  | pledge(by: Person, seen: Pledge?, wanted: Pledge)
  | remove(by: Person, driver: Person, seen: Pledge)
  | resize(by: Person, seen: Int, space: Int)
  | set_sales(by: Person, seen: Int, sales: Int)
  | cancel(by: Person, seen: Map<Person, Pledge>)
  | post(by: Person, space: Int)

pub data Model {
  hour: Int = 9,
  site_sales: Int = 48,
  is_posted: Bool = true,
  space: Int = 6,
  sales: Int = 48,
  pledges: Map<Person, Pledge> = Map(),
}

// Sells the crates one at a time, oldest first, and says whether each goes by its day.
fn Model.can_take_everything(self) -> Bool {
  crates = @pledges.values().flat_map(pledge => pledge.crates).sorted()
  for earlier, day in crates {
    items_sold = F64(@sales) * (0.5 + F64(day))
    if F64(12 * (earlier + 1)) > items_sold { return false }
  }

  crates.size <= @space
}

// Returns none if the step should be refused.
pub fn Model.after(self, step: Step) -> Model? {
  var next = copy self
  is_open = @is_posted and @hour < 24
  is_allowed = match step {
    :pledge(by, seen, wanted) => {
      next.pledges[by] = wanted
      for_today = wanted.crates.count(day => day == 0)
      is_open
        and @pledges.get(by) == seen
        and (wanted.has_key or not wanted.crates.is_empty())
        and (@hour < 15 or for_today <= (seen?.crates.count(day => day == 0) else 0))
    }
    :remove(by, driver, seen) => {
      removed = next.pledges.swap_remove(driver)
      is_open and (by == driver or by is :dispatcher) and (removed else seen) == seen
    }
    :resize(by, seen, space) => {
      next.space = space
      is_open and by is :dispatcher and seen == @space
    }
    :set_sales(by, seen, sales) => {
      next.site_sales = sales
      if is_open { next.sales = sales }
      by is :dispatcher and seen == @site_sales
    }
    :cancel(by, seen) => {
      next.is_posted = false
      next.pledges.clear()
      is_open and by is :dispatcher and seen == @pledges
    }
    :post(by, space) => {
      next = Model { ..next, is_posted: true, space, sales: @site_sales }
      not @is_posted and @hour < 24 and by is :dispatcher
    }
  }

  has_one_key = next.pledges.count((_, pledge) => pledge.has_key) <= 1
  if is_allowed and has_one_key and next.can_take_everything() { next } else { none }
}

// Most steps are ones that this person might really take.
pub fn Model.choose_step(self, by: Person, edit rng: random.Rng) -> Step {
  runs_the_site = rng.below(10) < if by is :dispatcher { 6 } else { 1 }
  if runs_the_site {
    if not @is_posted and rng.below(4) > 0 { return :post(by, 1 + rng.below(8)) }
    return match rng.below(8) {
      0 => :cancel(by, @pledges)
      1 => :post(by, 1 + rng.below(8))
      2..=4 => :resize(by, @space, 1 + rng.below(8))
      else => :set_sales(by, @site_sales, [7, 8, 16, 23, 24, 48, 120][rng.below(7)])
    }
  }

  driver = Person.all[rng.below(4)]
  if @pledges.get(driver) is some(seen) and rng.below(2) == 0 { return :remove(by, driver, seen) }
  crates = List.filled_by(rng.below(4), _ => [0, 0, 1, 1, 2, 3, 4, 5, 6][rng.below(9)]).sorted()
  :pledge(by, @pledges.get(by), Pledge { has_key: rng.below(3) == 0, crates })
}

// The running server, with a client and an id for each Person.
pub data Depot { site_id: Text, people: List<(TestClient, Text)> }

pub fn open_depot() -> Depot {
  dispatcher = signed_in("admin")
  var people = ["ann", "bo", "cy"].map(name => invited(name))
  people.push((dispatcher, id_of(dispatcher, "admin")))
  Depot { site_id: posted(dispatcher, "Lobby", 6, 48), people }
}

fn Depot.id(self, person: Person) -> Text { @people[Int(person)].1 }

fn entry_for(pledge: Pledge) -> Entry {
  var load = Load {}
  for day in pledge.crates { load.by_day[day] += 1 }
  Entry { duty: if pledge.has_key { :key_holder } else { :filler }, load }
}

fn Depot.signup(self, driver: Person, pledge: Pledge) -> Signup {
  Signup { driver_id: @id(driver), entry: entry_for(pledge) }
}

fn details(daily_sales: Int) -> SiteDetails {
  SiteDetails { name: "Lobby", address: "1 Quay Street", daily_sales }
}

// Returns whether the server accepted the step. A broken rule in `State.rules` would give 500.
pub fn Depot.accepts(self, step: Step) -> Bool {
  status = @send(step).status()
  expect status is 200 | 204 | 400 | 403 | 404 | 409
  status < 300
}

fn Depot.client(self, person: Person) -> TestClient { @people[Int(person)].0 }

fn Depot.send(self, step: Step) -> Reply {
  match step {
    :pledge(by, seen, wanted) => {
      @client(by).post_call(joining(@site_id, entry_for(wanted), was: seen.map(entry_for)))
    }
    :remove(by, driver, seen) => {
      signup = @signup(driver, seen)
      @client(by).post_call(Server.entries.remove(monday, @site_id, Seen.of(signup)))
    }
    :resize(by, seen, space) => {
      @client(by).post_call(Server.posting.set_space(monday, @site_id, Edit.of(seen, space)))
    }
    :set_sales(by, seen, sales) => {
      @client(by).post_call(Server.sites.update(@site_id, Edit.of(details(seen), details(sales))))
    }
    :cancel(by, seen) => {
      signups = seen.map((driver, pledge) => @signup(driver, pledge))
      crew = signups.sorted_by(signup => signup.driver_id[..])
      @client(by).post_call(Server.posting.cancel(monday, @site_id, Seen.of(crew)))
    }
    :post(by, space) => @client(by).post_call(Server.posting.post(monday, @site_id, space))
  }
}

// Whether Monday's roster, as Ann sees it, is what the model says.
pub fn Depot.shows(self, model: Model) -> Bool {
  visits = @client(:ann).send(Server.roster.on_date(monday)).visits
  visit = visits.first() else return not model.is_posted
  entries = Map.of(visit.crew, member => (member.signup.driver_id, member.signup.entry))
  holder = Person.all.first_where(person => model.pledges.get(person)?.has_key == true)
  model.is_posted
    and entries == Map.of_pairs(model.pledges.map((by, pledge) => (@id(by), entry_for(pledge))))
    and (visit.capacity.space, visit.capacity.daily_sales) == (model.space, model.sales)
    and visit.is_confirmed == (holder is not none)
    and visit.key_holder?.signup.driver_id == holder.map(person => @id(person))
}

test "through a whole day, the server accepts and shows just what the model does" (seed: Int)
    with scenarios {
  set_time_limit(2m)
  play(() => {
    depot = open_depot()
    var model = Model {}, rng = random.new(seed), old_screen = Model {}
    for (hour, step_count) in [(9, 80), (15, 60), (24, 20)] {
      move_clock((hour - model.hour) * 1h)
      model.hour = hour
      kill()
      start([])
      for _ in 0..step_count {
        if rng.below(6) == 0 { old_screen = model }
        screen = if rng.below(3) == 0 { old_screen } else { model }
        step = screen.choose_step(Person.all[rng.below(4)], edit rng)
        expected = model.after(step)
        expect depot.accepts(step) == (expected is not none)
        model = expected else model
        expect depot.shows(model)
      }
    }
  })
}
