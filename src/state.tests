// These tests break each rule in `State.rules` on purpose. The mutations never do, so nothing else
// would notice if a rule were weakened or removed.

import ../share/capacity { Capacity }
import ../share/load { Load }
import ../share/shelf { Shelf }
import ./visit { SavedEntry, Hours }

const lobby = Site { details: SiteDetails { name: "Lobby", address: "", week: Week.all_alike(10) } }
const dispatcher = Role.dispatcher.rank()

const key = (time.Date { year: 1970, month: 1, day: 1 }, Text("lobby"))
const hours = Hours { last_call: Moment.epoch() + 15h, closes: Moment.epoch() + 24h }
const notice = SavedNotice { reason: :released, closes: hours.closes }

// The lobby has space for 4 crates. Ann holds its key, and brings the one that it sells by day 1.
// Cy has been released from it. The depot sells as much, and isn't posted.
fn sample_state() -> State {
  var sample = State {}
  var visit = Visit { capacity: Capacity { space: 4, outlook: Outlook.all_alike(10) }, hours }
  visit.entries["ann"] = SavedEntry { duty: :key_holder, load: Load.of(1, 1) }
  sample.sites.insert("lobby", lobby)
  sample.sites.insert("depot", Site { details: SiteDetails { ..lobby.details, name: "Depot" } })
  sample.visits.insert(key, visit)
  sample.notices.insert(("cy", key.0, key.1), notice)
  sample
}

// Returns whether the rules let `user_id` make this edit to the sample.
fn is_allowed(user_id: Str, role: Int = 0, at: Duration = 12h, make_edit: fn(edit State)) -> Bool {
  is_allowed_from(sample_state(), user_id, role, at, make_edit)
}

fn is_allowed_from(
  before: State,
  user_id: Str,
  role: Int,
  at: Duration,
  make_edit: fn(edit State),
) -> Bool {
  var after = copy before, tx = saved_state.fake_tx(user_id, Moment.epoch() + at, role)
  make_edit(edit after)
  saved_state.run_rules(before, after, edit tx)
  tx.broken_rule is none
}

fn may_edit_visit(user_id: Str, role: Int = 0, make_edit: fn(edit Visit)) -> Bool {
  is_allowed(user_id, role, current => { _ = current.visits.update(key, make_edit) })
}

fn may_set_sales(site: SingleFigure = 10, visit: SingleFigure = 10, at: Duration = 12h) -> Bool {
  is_allowed("dana", dispatcher, at, current => {
    _ = current.sites.update("lobby", row => { row.details.week = Week.all_alike(site) })
    if visit != 10 {
      _ = current.visits.update(key, row => { row.capacity.outlook = Outlook.all_alike(visit) })
    }
  })
}

fn filling(crates: Int, day: Int) -> SavedEntry { SavedEntry { load: Load.of(crates, day) } }

fn filling_late(crates: Int, day: Int) -> SavedEntry {
  SavedEntry { ..filling(crates, day), on_time_limit: Load {} }
}

test "only a dispatcher can set someone else's name" {
  expect is_allowed("ann", current => current.names.put("ann", "Ann"))
  expect not is_allowed("bo", current => current.names.put("ann", "Ann"))
  expect is_allowed("dana", dispatcher, current => current.names.put("ann", "Ann"))
}

test "only a dispatcher adds or changes a site, and nobody deletes one" {
  (id, foyer) =
    (each("lobby", "another"), Site { details: SiteDetails { ..lobby.details, name: "Foyer" } })
  expect is_allowed("dana", dispatcher, current => current.sites.put(id, foyer))
  expect not is_allowed("ann", current => current.sites.put(id, foyer))
  expect not is_allowed("dana", dispatcher, current => current.sites.remove("lobby"))
}

test "no two sites have the same name" {
  twin = Site { details: SiteDetails { ..lobby.details, name: " LOBBY" } }
  expect not is_allowed(
    "dana",
    dispatcher,
    current => current.sites.put(each("depot", "new"), twin),
  )
  expect is_allowed("dana", dispatcher, current => current.sites.put("lobby", twin))
}

// Ways to type each part of "Ann's Café 2" that a reader wouldn't tell apart.
const spellings: List<List<Text>> = [
  ["Ann", "ANN", " ann", "A\u{ad}nn", "\u{200e}Ann"],
  ["'s", "’s", "‘S", "'\u{200b}s"],
  [" ", "  ", "\t", "\n", "\u{a0}", " \u{200b} ", "\u{3000}"],
  ["Café", "CAFÉ", "Cafe\u{301}", "Ｃafé", "Cafe\u{2060}\u{301}"],
  [" 2", "   2 ", "\u{202f}2", " 2\u{200f}", " 2 \u{200e}"],
]

fn spelled(choices: [u8; 5]) -> Text {
  List.filled_by(5, part => spellings[part][Int(choices[part]) % spellings[part].size]).join("")
}

fn may_name_both(first: SiteName, second: SiteName) -> Bool {
  is_allowed("dana", dispatcher, current => {
    _ = current.sites.update("lobby", site => { site.details.name = first })
    _ = current.sites.update("depot", site => { site.details.name = second })
  })
}

test "two sites can't have names that read alike, but can have any others" (
  one: [u8; 5],
  other: [u8; 5],
) {
  expect not may_name_both(spelled(one), spelled(other))
  for distinct in ["Ann's Café 3", "Ann's Café", "Ann's Cafe 2", "Ann's Café -2", "An n's Café 2"] {
    expect may_name_both(spelled(one), distinct)
  }
}

test "pledges never exceed a site's space, or what it can sell by their dates" {
  expect may_edit_visit("bo", visit => { visit.entries["bo"] = filling(3, 6) })
  expect not may_edit_visit("bo", visit => { visit.entries["bo"] = filling(4, 6) })
  expect not may_edit_visit("bo", visit => { visit.entries["bo"] = filling(1, 1) })
  expect may_set_sales(site: 8, visit: 8) and not may_set_sales(site: 7, visit: 7)
}

const next_key = (time.Date { year: 1970, month: 1, day: 2 }, Text("lobby"))

// Ann's crate leaves 2 items at the next noon.
const left_by_ann = Shelf { halves: [4, 0, 0, 0, 0, 0, 0] }

fn next_visit(earlier_food: Shelf?) -> Visit {
  Visit {
    capacity: Capacity { space: 4, outlook: Outlook.all_alike(10) },
    hours: moved_by(24h),
    earlier_food,
  }
}

fn may_edit_next_visit(
  saved: Shelf?,
  user_id: Str,
  role: Int = 0,
  make_edit: fn(edit Visit),
) -> Bool {
  var posted_again = sample_state()
  posted_again.visits.insert(next_key, next_visit(saved))
  is_allowed_from(posted_again, user_id, role, 36h, current => {
    _ = current.visits.update(next_key, make_edit)
  })
}

test "pledges never take the sales that earlier food needs, whether or not that was saved" {
  (saved, day) = (each(some(left_by_ann), none), each(2, 3))
  expect may_edit_next_visit(saved, "bo", visit => { visit.entries["bo"] = filling(2, day) })
    == (day == 3)
}

test "a visit's earlier food is what the estimate leaves, and nobody edits it" {
  food = each(left_by_ann, Shelf {})
  expect is_allowed(
    "dana",
    dispatcher,
    at: 36h,
    current => current.visits.put(next_key, next_visit(food)),
  ) == (food == left_by_ann)
  expect not may_edit_next_visit(left_by_ann, "bo", each(0, dispatcher), visit => {
    visit.earlier_food = Shelf {}
  })
}

test "a visit isn't posted while the site's last one is open" {
  (at, visit) = (each(24h - 1ms, 24h), Visit { ..next_visit(none), hours: moved_by(20h) })
  expect is_allowed("dana", dispatcher, at, current => current.visits.put(next_key, visit))
    == (at == 24h)
}

test "a visit isn't posted behind a later one, even if that has closed" {
  var ahead = sample_state()
  ahead.visits.remove(key)
  ahead.visits.insert(next_key, Visit { ..next_visit(none), hours: moved_by(10h) })
  expect not is_allowed_from(ahead, "dana", dispatcher, 35h, current => {
    current.visits.put(key, Visit { ..next_visit(none), hours: moved_by(12h) })
  })
}

test "only a dispatcher says whether earlier food has sold out" {
  role = each(0, dispatcher)
  expect may_edit_next_visit(left_by_ann, "bo", role, visit => { visit.is_sold_out = true })
    == (role == dispatcher)
}

test "the sold-out mark stays while the pledges need it" {
  var marked = sample_state(), visit = Visit { ..next_visit(left_by_ann), is_sold_out: true }
  day = each(2, 3)
  visit.entries["bo"] = filling(2, day)
  marked.visits.insert(next_key, visit)
  may_undo = is_allowed_from(marked, "dana", dispatcher, 36h, current => {
    _ = current.visits.update(next_key, row => { row.is_sold_out = false })
  })

  expect may_undo == (day == 3)
}

// Three drivers have pledged 4 crates into space for 2, so it's still over when Bo has left.
fn may_edit_overfull_visit(user_id: Str, role: Int = 0, make_edit: fn(edit Visit)) -> Bool {
  var overfull = sample_state()
  _ = overfull.visits.update(key, visit => {
    visit.capacity.space = 2
    visit.entries["bo"] = filling(1, 6)
    visit.entries["cy"] = filling(2, 6)
  })

  is_allowed_from(overfull, user_id, role, 12h, current => {
    _ = current.visits.update(key, make_edit)
  })
}

test "a visit that's over its caps can be left, marked sold out or put right, and nothing else" {
  expect not may_edit_overfull_visit("di", visit => {
    visit.entries["di"] = filling(each(1, 900), 6)
  })

  expect not may_edit_overfull_visit("cy", visit => { visit.entries["cy"] = filling(2, 1) })
  expect not may_edit_overfull_visit("dana", dispatcher, visit => { visit.capacity.space = 1 })
  expect may_edit_overfull_visit("bo", visit => { _ = visit.entries.swap_remove("bo") })
  expect may_edit_overfull_visit("dana", dispatcher, visit => { visit.capacity.space = 4 })
  expect may_edit_overfull_visit("dana", dispatcher, visit => { visit.is_sold_out = true })
}

test "an open visit goes by its site's week and closed dates" {
  expect may_set_sales(site: 20, visit: 20)
  expect not may_set_sales(site: 20) and not may_set_sales(visit: 20)
  expect may_set_sales(site: 20, at: 24h) and not may_set_sales(site: 20, at: 24h - 1ms)

  (site_id, daily_sales) = (each("depot", "nowhere"), each(10, 900))
  visit = Visit { capacity: Capacity { space: 1, outlook: Outlook.all_alike(daily_sales) }, hours }
  expect is_allowed("dana", dispatcher, current => current.visits.put((key.0, site_id), visit))
    == (site_id == "depot" and daily_sales == 10)
}

test "a site's open visit is found when it's another date in UTC" {
  (shift, at) = each((-14h, -1h), (12h, 30h))
  var far_away = sample_state()
  _ = far_away.visits.update(key, visit => { visit.hours = moved_by(shift) })
  expect not is_allowed_from(far_away, "dana", dispatcher, at, current => {
    _ = current.sites.update("lobby", site => { site.details.week = Week.all_alike(20) })
  })
}

// The sample's visit is on a Thursday.
const shut_on_thursday = Week { sales: [10, 10, 10, 0, 10, 10, 10] }

test "a site has no open visit on a day that it's shut" {
  weekly = each(shut_on_thursday, Week { sales: [10, 10, 0, 10, 10, 10, 10] })
  var with_depot = sample_state()
  var depot = Site { details: SiteDetails { ..lobby.details, week: weekly } }
  depot.details.name = "Depot"
  with_depot.sites.put("depot", depot)
  visit = Visit { capacity: Capacity { space: 1, outlook: depot.outlook_from(key.0) }, hours }
  may_post_it = is_allowed_from(with_depot, "dana", dispatcher, 12h, current => {
    current.visits.put((key.0, "depot"), visit)
  })

  may_set_week = is_allowed("dana", dispatcher, current => {
    _ = current.sites.update("lobby", site => { site.details.week = weekly })
    _ = current.visits.update(key, row => { row.capacity = visit.capacity })
    release_ann(edit current)
  })

  expect may_post_it == (weekly != shut_on_thursday) and may_set_week == may_post_it
}

fn january(day: Int) -> time.Date { time.Date { year: 1970, month: 1, day } }

fn close(edit current: State, site_id: Str, date: time.Date) {
  _ = current.sites.update(site_id, site => { site.closed.add(date) })
}

// Closes the lobby on this day of January. Its visit is on the 1st, with a crate dated the 2nd.
fn may_close_lobby(day: Int, visit_follows: Bool = true) -> Bool {
  is_allowed("dana", dispatcher, current => {
    close(edit current, "lobby", january(day))
    if visit_follows {
      _ = current.visits.update(key, visit => { visit.capacity.outlook.is_closed[day - 1] = true })
    }
  })
}

test "a closing reaches the open visit, and leaves its pledges the sales that they need" {
  expect may_close_lobby(3) and not may_close_lobby(2)
  expect not may_close_lobby(7, visit_follows: false) and may_close_lobby(8, visit_follows: false)
}

test "an open visit's own date isn't closed" {
  expect not is_allowed("dana", dispatcher, current => {
    close(edit current, "lobby", key.0)
    _ = current.visits.update(key, visit => { visit.capacity.outlook.is_closed[0] = true })
    release_ann(edit current)
  })
}

test "a day that's over is never closed or reopened" {
  at = each(36h - 1ms, 36h)
  var closed = sample_state()
  close(edit closed, "depot", key.0)
  may_close = is_allowed("dana", dispatcher, at, current => close(edit current, "depot", key.0))
  may_reopen = is_allowed_from(closed, "dana", dispatcher, at, current => {
    _ = current.sites.update("depot", site => site.closed.clear())
  })

  expect may_close == (at < 36h) and may_reopen == may_close
  expect not is_allowed("dana", dispatcher, 24h, current => close(edit current, "lobby", key.0))
}

fn retire(edit current: State, site_id: Str) {
  _ = current.sites.update(site_id, site => { site.is_retired = true })
}

test "a retired site has no open visit" {
  expect is_allowed("dana", dispatcher, current => retire(edit current, "depot"))
  expect not is_allowed("dana", dispatcher, current => retire(edit current, "lobby"))
  expect is_allowed("dana", dispatcher, at: 24h, current => retire(edit current, "lobby"))

  var without_depot = sample_state()
  retire(edit without_depot, "depot")
  visit = Visit { capacity: Capacity { space: 1, outlook: Outlook.all_alike(10) }, hours }
  expect not is_allowed_from(without_depot, "dana", dispatcher, 12h, current => {
    current.visits.put((key.0, "depot"), visit)
  })
}

test "a visit has at most one key holder" {
  expect not may_edit_visit("bo", visit => {
    visit.entries["bo"] = SavedEntry { duty: :key_holder }
  })
}

test "a filler brings at least one crate" {
  expect not may_edit_visit("bo", visit => { visit.entries["bo"] = SavedEntry {} })
  expect not may_edit_visit("ann", visit => { visit.entries["ann"] = SavedEntry {} })
  expect may_edit_visit("ann", visit => { visit.entries["ann"] = SavedEntry { duty: :key_holder } })
}

// The lobby has become busy, and Bo has pledged it two crates that expire today.
fn may_pledge_at(at: Duration, driver_id: Str, entry: SavedEntry) -> Bool {
  var busy = sample_state()
  _ = busy.sites.update("lobby", site => { site.details.week = Week.all_alike(120) })
  _ = busy.visits.update(key, visit => {
    visit.capacity = Capacity { space: 30, outlook: Outlook.all_alike(120) }
    visit.entries["bo"] = filling(2, 0)
  })

  is_allowed_from(busy, driver_id, 0, at, current => {
    _ = current.visits.update(key, visit => { visit.entries[driver_id] = entry })
  })
}

test "from the last call, no more crates that expire that day are pledged" {
  at = each(15h - 1ms, 15h)
  expect may_pledge_at(at, "cy", filling(1, 0)) == (at < 15h)
  expect may_pledge_at(at, "bo", filling(3, 0)) == (at < 15h)
  with_more = Load { by_day: [2, 0, 1, 0, 0, 0, 0] }
  expect may_pledge_at(at, "bo", SavedEntry { load: with_more, on_time_limit: Load.of(2, 0) })
  expect may_pledge_at(at, "bo", filling(1, 0)) and may_pledge_at(at, "cy", filling_late(1, 1))
}

test "from the last call, no crate becomes on time" {
  at = each(15h - 1ms, 15h)
  expect may_pledge_at(at, each("bo", "cy"), filling(1, 1)) == (at < 15h)
}

test "late crates never exceed the sales from tomorrow morning" {
  crates = each(10, 11)
  arriving_late = SavedEntry { ..filling(crates, 1), arrives: time.TimeOfDay.of(15, 0, 0) }
  expect may_pledge_at(12h, "cy", each(filling_late(crates, 1), arriving_late)) == (crates == 10)
}

test "only its driver writes an entry, and only they or a dispatcher can remove it" {
  expect may_edit_visit("ann", visit => { visit.entries["ann"] = filling(1, 6) })
  expect not may_edit_visit("bo", each(0, dispatcher), visit => {
    visit.entries[each("ann", "cy")] = filling(1, 6)
  })

  expect may_edit_visit("ann", visit => visit.entries.clear())
  expect is_allowed("dana", dispatcher, current => release_ann(edit current))

  // She has a notice already, so that no other rule refuses this.
  var told = sample_state()
  told.notices.put(("ann", key.0, key.1), notice)
  expect not is_allowed_from(told, "bo", 0, 12h, current => release_ann(edit current))
}

fn release_ann(edit current: State) {
  _ = current.visits.update(key, visit => visit.entries.clear())
  current.notices.put(("ann", key.0, key.1), notice)
}

fn cancel(edit current: State) {
  current.visits.remove(key)
  current.notices.put(("ann", key.0, key.1), SavedNotice { ..notice, reason: :canceled })
}

test "a driver whose entry someone else removes gets a notice" {
  expect not may_edit_visit("dana", dispatcher, visit => visit.entries.clear())
  expect not is_allowed("dana", dispatcher, current => current.visits.remove(key))
  expect is_allowed("dana", dispatcher, current => cancel(edit current))
}

test "such a notice lasts until the visit would have closed" {
  cut_short = SavedNotice { ..notice, closes: each(none, some(hours.closes - 1ms)) }
  expect not is_allowed("dana", dispatcher, current => {
    if each(true, false) { cancel(edit current) } else { release_ann(edit current) }
    current.notices.put(("ann", key.0, key.1), cut_short)
  })
}

test "only a dispatcher posts, resizes or cancels a visit" {
  (role, empty) = (
    each(0, dispatcher),
    Visit { capacity: Capacity { space: 1, outlook: Outlook.all_alike(10) }, hours },
  )
  is_dispatcher = role == dispatcher
  expect is_allowed("ann", role, current => current.visits.put((key.0, "depot"), empty))
    == is_dispatcher
  expect may_edit_visit("ann", role, visit => { visit.capacity.space = 9 }) == is_dispatcher
  expect is_allowed("ann", role, current => current.visits.remove(key)) == is_dispatcher
}

test "once its day is over, a visit never changes" {
  expect is_allowed("dana", dispatcher, at: 24h - 1ms, current => cancel(edit current))
  expect not is_allowed("dana", dispatcher, at: 24h, current => cancel(edit current))
  expect not is_allowed("dana", dispatcher, at: 24h, current => release_ann(edit current))
}

test "nobody moves a visit's last call or its closing time" {
  (role, shift) = (each(0, dispatcher), each(-1h, 1h))
  expect not may_edit_visit("ann", role, visit => { visit.hours.closes += shift })
  expect not may_edit_visit("ann", role, visit => { visit.hours.last_call += shift })
}

fn may_post(posted_hours: Hours, at: Duration) -> Bool {
  visit = Visit {
    capacity: Capacity { space: 1, outlook: Outlook.all_alike(10) },
    hours: posted_hours,
  }

  var unposted = sample_state()
  unposted.visits.remove(key)
  is_allowed_from(unposted, "dana", dispatcher, at, current => current.visits.put(key, visit))
}

fn moved_by(shift: Duration) -> Hours {
  Hours { last_call: hours.last_call + shift, closes: hours.closes + shift }
}

test "a visit isn't posted once its day is over, or before it has come" {
  expect may_post(hours, each(0s, 24h - 1ms))
  expect not may_post(hours, each(-3h, 24h, 72h))
}

test "a visit isn't posted with another day's hours, or with no real last call" {
  shift = each(-24h, -14h - 1ms, 12h + 1ms, 24h, 72h)
  expect not may_post(moved_by(shift), 12h + shift)
  expect not may_post(Hours { ..hours, last_call: Moment.epoch() + each(12h, 24h) }, 12h)
}

test "a visit can be posted at noon in the zones that are furthest from UTC" {
  shift = each(-14h, 12h)
  expect may_post(moved_by(shift), 12h + shift)
}

test "only a dispatcher leaves a notice, and only its driver removes it" {
  for_bo = (Text("bo"), key.0, key.1)
  expect is_allowed("dana", dispatcher, current => current.notices.put(for_bo, notice))
  expect not is_allowed("ann", current => current.notices.put(for_bo, notice))
  expect is_allowed("cy", current => current.notices.remove(("cy", key.0, key.1)))
  expect not is_allowed("ann", current => current.notices.remove(("cy", key.0, key.1)))
}

test "only its driver changes what's in a van" {
  van = Van { date: key.0, stock: Load.of(2, 1) }
  expect is_allowed("ann", current => current.vans.put("ann", Private("ann", van)))
  expect not is_allowed("ann", current => current.vans.put("ann", Private("bo", van)))
  expect not is_allowed("bo", each(0, dispatcher), current => {
    current.vans.put("ann", Private("ann", van))
  })
}
