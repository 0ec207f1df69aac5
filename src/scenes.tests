// The helpers that the scenes share. This file has no tests. A helper that only one file needs
// stays in that file.
//
// `Server.FILE.NAME(…)` makes the call that the page would. A client's `send` sends it and returns
// the result, or fails as it would on the page. `post_call` returns the whole reply. A helper such
// as `joining` or `listing` only makes the call, so that a scene can choose how to send it.
import calls { Edit, ExportCall, Seen }
import test_tabs { BrowserTab, css }
import time
import server/scenarios {
  Checkpoint, TestClient, anonymous, as_user, becomes_true, checkpoint, kill, last_as_reply,
  move_clock, start,
}
import ../share/load { Crates, Load }
import ../share/week { Week }
import ../share/wording
import ./account
import ./entries { Entry }
import ./people
import ./posting
import ./reset
import ./roles { Role }
import ./roster { ShownVisit }
import ./sites
import ./state { SiteDetails }
import ./vans

// ## People

// The settings in `play` add an admin, who is `signed_in("admin")`.
pub fn signed_in(name: Str) -> TestClient {
  signing_in = Server.account.sign_in("{name}@example.com", "a-password")
  as_user(name).with_login(anonymous().post_call(signing_in))
}

// Returns someone whom the admin has invited, and their account's id.
pub fn invited(name: Str, role: Role = :driver) -> (TestClient, Text) {
  (admin, since) = (signed_in("admin"), checkpoint())
  admin.send(Server.people.invite(name, "{name.lower_ascii()}@example.com", role))
  anonymous().send(Server.reset.set_password(mailed_code(name, since), "a-password"))
  (signed_in(name), id_of(admin, name))
}

pub fn joined(name: Str) -> TestClient { invited(name).0 }

pub fn id_of(staff: TestClient, name: Str) -> Text {
  everyone = staff.send(Server.people.list())
  copy (everyone.first_where(it => it.email == "{name.lower_ascii()}@example.com")
    else panic("not listed")).id
}

// Returns the code at the end of the link that begins the newest mail to them.
pub fn mailed_code(name: Str, since: Checkpoint) -> Text {
  to_them: Text = "MAIL {name.lower_ascii()}@example.com"
  expect becomes_true(20s, () => not since.outgoing_calls(to_them).is_empty())
  line = copy last_as_reply(since.outgoing_calls(to_them)).body.lines()[0]
  Text(line.cut('#').1 else panic("no link"))
}

pub fn sign_in_by_form(tab: BrowserTab, name: Str, password: Str) {
  tab.type("Email", "{name}@example.com")
  tab.type("Password", password)
  tab.click("Sign in")
}

// ## Dates and zones

// Every scene starts just after 9 am on this day.
pub const monday = time.Date { year: 2027, month: 3, day: 1 }
pub const tuesday = time.Date { year: 2027, month: 3, day: 2 }

pub fn march(day: Int) -> time.Date { time.Date.of(2027, 3, day) else panic("no such date") }

pub fn today_for(client: TestClient) -> time.Date { client.send(Server.roster.on_date(none)).date }

pub fn restart_in(zone: Str) {
  kill()
  start(["TZ={zone}"])
}

// ## Sites

pub fn add_site(dispatcher: TestClient, name: Str, week: Week) -> Text {
  dispatcher.send(Server.sites.add(SiteDetails { name, address: "1 Quay Street", week }))
}

// Changes the only site's figure on these weekdays, of which Monday is 0.
pub fn set_sales(dispatcher: TestClient, sales: Int, weekdays: List<Int> = [0, 1, 2, 3, 4, 5, 6]) {
  site = dispatcher.send(Server.sites.list()).sites[0]
  var details = copy site.details
  for weekday in weekdays { details.week.sales[weekday] = sales }
  _ = dispatcher.send(Server.sites.update(site.id, Edit.of(site.details, details)))
}

// Adds a site, posts it for Monday, and returns its id.
pub fn posted(dispatcher: TestClient, name: Str, space: Int, daily_sales: Int) -> Text {
  id = add_site(dispatcher, name, Week.all_alike(daily_sales))
  dispatcher.send(Server.posting.post(monday, id, space))
  id
}

// It can sell 0, 1, 2, 2, 3, 4 and 5 crates by each day.
pub fn posted_lobby(dispatcher: TestClient) -> Text { posted(dispatcher, "Lobby", 6, 10) }

// It can sell 5 crates on Monday, and then runs out of space.
pub fn posted_station(dispatcher: TestClient) -> Text { posted(dispatcher, "Station", 8, 120) }

// It can sell 5, 15 and 25 crates by the first three days, and then runs out of space.
pub fn posted_big_station(dispatcher: TestClient) -> Text { posted(dispatcher, "Station", 30, 120) }

// It's posted at noon on this day of March, whose 1st is a Monday.
pub fn posted_warehouse(dispatcher: TestClient, day: Int) -> Text {
  id = add_site(dispatcher, "Warehouse", Week { sales: [28, 28, 28, 28, 28, 0, 0] })
  move_clock(3h)
  _ = post_again(dispatcher, id, day - 1, space: 12)
  id
}

// Goes on to this many days after Monday, and posts the site again.
pub fn post_again(dispatcher: TestClient, site_id: Str, days: Int, space: Int = 6) -> time.Date {
  date = monday.plus_days(days) else panic("no such date")
  while today_for(dispatcher) < date { move_clock(24h) }
  dispatcher.send(Server.posting.post(date, site_id, space))
  date
}

// These take days of March.
pub fn closing(site_id: Str, first: Int, last: Int) -> ExportCall<()> {
  Server.sites.set_closed(site_id, march(first), march(last), true)
}

pub fn reopening(site_id: Str, first: Int, last: Int) -> ExportCall<()> {
  Server.sites.set_closed(site_id, march(first), march(last), false)
}

// Marks the earlier food at Tuesday's visit as sold out, or undoes that.
pub fn marking(site_id: Str, is_sold_out: Bool) -> ExportCall<()> {
  Server.posting.set_sold_out(tuesday, site_id, is_sold_out)
}

// ## Entries and vans

pub fn filling(crates: Int, day: Int) -> Entry { Entry { load: Load.of(crates, day) } }

pub fn opening(crates: Int, day: Int) -> Entry {
  Entry { ..filling(crates, day), duty: :key_holder }
}

pub fn arriving(hour: Int, minute: Int, entry: Entry) -> Entry {
  Entry { ..entry, arrives: time.TimeOfDay.of(hour, minute, 0) }
}

// A filler's entry, from a test's generated values. The crates are for today and the days after.
pub fn drawn_entry(crates: List<Crates>, arrives_late: Bool) -> Entry {
  var entry = Entry {}
  for day, count in crates { entry.load.by_day[day] = count }
  if arrives_late { arriving(18, 0, entry) } else { entry }
}

pub fn joining(
  site_id: Str,
  entry: Entry,
  was: Entry? = none,
  date: time.Date = monday,
) -> ExportCall<Entry?> {
  Server.entries.save(date, site_id, Edit<Entry?>.of(was, entry))
}

pub fn join(
  driver: TestClient,
  site_id: Str,
  entry: Entry,
  was: Entry? = none,
  date: time.Date = monday,
) {
  _ = driver.send(joining(site_id, entry, was, date))
}

// The call that removes whoever is listed first.
pub fn removing_first(visit: ShownVisit) -> ExportCall<()> {
  Server.entries.remove(monday, visit.site_id, Seen.of(visit.crew[0].signup))
}

pub fn listing(by_day: List<Crates>, date: time.Date = monday) -> ExportCall<Load> {
  Server.vans.save(date, Edit.of(Load {}, Load { by_day }))
}

// The lobby, after Ann has pledged it 5 crates dated Sunday on Monday.
pub fn stocked_lobby(dispatcher: TestClient, ann: TestClient) -> Text {
  lobby = posted_lobby(dispatcher)
  join(ann, lobby, opening(5, 6))
  lobby
}

// ## What is shown

pub fn seen_by(client: TestClient, site_id: Str, date: time.Date = monday) -> ShownVisit {
  client.send(Server.roster.one(date, site_id))
}

// The room that the grid shows, for each use-by day.
pub fn room_of(visit: ShownVisit) -> List<Int> {
  List.filled_by(7, day => visit.room.offered_for(day))
}

// The only site's closed dates, as each run's first and last.
pub fn closed_runs(dispatcher: TestClient) -> List<Text> {
  dispatcher.send(Server.sites.list()).sites[0].closed.map(run => "{run.first} {run.last}")
}

pub fn visit_tab(client: TestClient, site_id: Str, date: time.Date = monday) -> BrowserTab {
  client.open_tab("/days/{date}/{site_id}")
}

pub fn crates_field(day: Int) -> Text { "Crates for {wording.day_name(monday, day)}" }

// How many more crates the form offers, for each use-by day.
pub fn room_in_form(tab: BrowserTab) -> List<Int> {
  tab.texts(css(".hint")).map(hint => {
    rest = hint.strip_prefix("Room for ") else return 0
    rest.cut(' ').0.to_int() else panic("no number")
  })
}
