// The dispatcher's list of sites.
import calls { Edit }
import fields
import time
import server/backend { Now, ServerZone, Staff, Tx }
import ../share/wording
import ./access
import ./calendar
import ./earlier_food
import ./site_rules
import ./state { Site, State }
import ./visit { Visit }

const max_days_ahead = 365

pub type SiteDetails = state.SiteDetails

pub data ListedSite {
  key id: Text,
  details: SiteDetails,
  weekly_sales: Int,
  week_in_brief: Text,
  is_retired: Bool,
  is_shut_today: Bool,
  closed: List<Run>,   // from today on
  posted_space: Int?,  // This is none unless the site is on today's roster.
  earlier_items: Int,  // What earlier top-ups leave at noon today.
}

pub ListedSite is fields.Fields

// Closed dates in a row, from `first` to `last` inclusive.
pub data Run { first: time.Date, last: time.Date }

pub data SiteList { today: time.Date, sites: List<ListedSite> }

export query list(_: Staff, db: State, now: Now, zone: ServerZone) -> SiteList {
  today = calendar.today(zone, now)
  sites = db.sites.all().map(row => {
    (id, site) = (row.key(), row.value())
    ListedSite {
      id,
      details: site.details,
      weekly_sales: site.details.week.sales.sum(items => Int(items)),
      week_in_brief: wording.week_in_brief(site.details.week.sales),
      is_retired: site.is_retired,
      is_shut_today: site.is_shut_on(today),
      closed: runs_of(site.closed.filter(date => date >= today).keys().sorted()),
      posted_space: db.visits.get((today, id)).map(visit => Int(visit.capacity.space)),
      earlier_items: earlier_food.estimate(db, today, id).items().sum(),
    }
  })

  SiteList { today, sites }
}

fn runs_of(sorted_dates: [time.Date]) -> List<Run> {
  var runs = List<Run>()
  for date in sorted_dates {
    if runs.last()?.last.plus_days(1) == date {
      runs[runs.size - 1].last = date
    } else {
      runs.push(Run { first: date, last: date })
    }
  }

  runs
}

export mutation add(_: Staff, edit db: State, edit tx: Tx, details: SiteDetails) -> Text {
  id = tx.new_id()
  check_name_is_free(db, id, details.name)
  db.sites.insert(id, Site { details })
  id
}

// A new week applies to today's visit too. Earlier ones keep the figures that they had.
export mutation update(
  _: Staff,
  edit db: State,
  edit tx: Tx,
  id: Text,
  change: Edit<SiteDetails>,
) -> SiteDetails {
  var site = access.site(db, id)
  site.details = change.over(site.details)
  check_name_is_free(db, id, site.details.name)
  save_and_pass_on(edit db, id, site, tx.now)
  site.details
}

// Closes or reopens the site from `first` to `last`, including both.
export mutation set_closed(
  _: Staff,
  edit db: State,
  now: Now,
  zone: ServerZone,
  id: Text,
  first: time.Date,
  last: time.Date,
  is_closed: Bool,
) {
  var site = access.site(db, id)
  today = calendar.today(zone, now)
  if last < first {
    fail calls.invalid("The last date can't be before the first.")
  }

  if first < today or site_rules.is_over(db, id, first, now) {
    fail calls.invalid("A day that's over can't be closed or reopened.")
  }

  if last.day_number() - today.day_number() > max_days_ahead {
    fail calls.invalid("The last date can be at most {max_days_ahead} days ahead.")
  }

  spec was_closed = site.closed
  run = first.through(last)
  for done, date in run {
    invariant every any_date: time.Date {
      site.closed.has(any_date)
        == if run[..done].has(any_date) { is_closed } else { was_closed.has(any_date) }
    }

    if is_closed { site.closed.add(date) } else { site.closed.swap_remove(date) }
  }

  save_and_pass_on(edit db, id, site, now)
}

// Saves the site, and has its open visit follow it.
fn save_and_pass_on(edit db: State, id: Str, site: Site, now: Moment) {
  original = copy db
  db.sites.put(id, site)
  visits = open_visits(original, id, now)
  for done, (date, posted) in visits {
    invariant every (seen, _) in visits[..done] {
      not site.is_shut_on(seen)
        and db.visits.row((seen, id))?.capacity.outlook == site.outlook_from(seen)
    }

    // Each visit is either as it was, or is open here, has the new outlook and is within its caps.
    invariant every key: (time.Date, Text) {
      identical(db.visits.row(key), original.visits.row(key))
        or (key.1 == id
          and original.visits.row(key) is some(was)
          and now < was.hours.closes
          and db.visits.row(key) is some(changed)
          and identical(changed, Visit { ..was, capacity: changed.capacity })
          and changed.capacity.outlook == site.outlook_from(key.0)
          and changed.is_within_caps(earlier_food.at(original, key.0, id, changed)))
    }

    if site.is_shut_on(date) { fail still_posted(site) }
    outlook = site.outlook_from(date)
    if outlook == posted.capacity.outlook { continue }
    var visit = copy posted
    visit.capacity.outlook = outlook
    if visit.first_day_over_caps(earlier_food.at(original, date, id, visit)) is some(day) {
      use_by = wording.day_name(date, day)
      fail calls.invalid(
        "With today's pledges, the food dated {use_by} wouldn't all sell. Release someone first."
      )
    }

    db.visits.put((date, id), visit)
  }
}

export mutation set_retired(_: Staff, edit db: State, now: Now, id: Text, is_retired: Bool) {
  site = access.site(db, id)
  if is_retired and not open_visits(db, id, now).is_empty() { fail still_posted(site) }
  db.sites.put(id, Site { ..site, is_retired })
}

// The site's open visits, each with its date. That needn't be today's if TZ has changed, and an
// older release could then post a second.
fn open_visits(db: State, id: Str, now: Moment) -> List<(time.Date, Visit)> {
  claim every (date, visit) in result {
    identical(db.visits.row((date, id)), some(visit)) and now < visit.hours.closes
  }

  claim every date in calendar.possible_todays(now) {
    now >= (db.visits.row((date, id))?.hours.closes else now) or any it in result { it.0 == date }
  }

  var found = List<(time.Date, Visit)>()
  for date in calendar.possible_todays(now) {
    if db.visits.get((date, id)) is some(visit) and now < visit.hours.closes {
      found.push((date, visit))
    }
  }

  found
}

fn still_posted(site: Site) -> calls.CallError {
  calls.invalid("{site.details.name} is on today's roster. Cancel its visit first.")
}

// One site under two ids could be posted twice, and so be pledged twice what it can sell.
fn check_name_is_free(db: State, id: Str, name: Str) {
  wanted = site_rules.name_key(name)
  for row in db.sites.all() {
    other = row.value().details.name
    if row.key() != id and site_rules.name_key(other) == wanted {
      fail calls.invalid("There's already a site called {other}.", field: "name")
    }
  }
}
