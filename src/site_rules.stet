// What may happen to a site. It has to agree with its open visit, and since either can change,
// `State.rules` asks about both.
import time
import unicode
import ./calendar
import ./state { Site, State }
import ./visit { Visit }

// Names that read alike have the same key. A browser draws a run of spaces as one, and a phone
// curls an apostrophe as it's typed.
pub fn name_key(name: Str) -> Text {
  var visible = ""
  for character in name.chars {
    if not unicode.is_default_ignorable(character) { visible.push_char(character) }
  }

  plain = unicode.nfkc(visible).replace("‘", "'").replace("’", "'")
  unicode.name_key(unicode.words(plain).join(" "))
}

// One site under two ids could be pledged twice what it can sell.
pub fn count_named(db: State, name: Str) -> Int {
  wanted = name_key(name)
  db.sites.all().values().count(site => name_key(site.details.name) == wanted)
}

// An outlook is a site's figures and closed dates for a visit's seven days. A visit that's posted,
// or is given a new one, has its site's.
pub fn takes_its_sites_outlook(
  site: Site?,
  date: time.Date,
  before: Visit?,
  after: Visit?,
) -> Bool {
  outlook = after?.capacity.outlook else return true
  outlook == before?.capacity.outlook or outlook == site?.outlook_from(date)
}

// A site whose week or closed dates change passes them on to its open visit.
pub fn passes_on_new_outlook(db: State, id: Str, before: Site?, after: Site?, now: Moment) -> Bool {
  (some(old_site), some(new_site)) = (before, after) else return true
  (new_site.details.week == old_site.details.week and new_site.closed == old_site.closed)
    or all_open_visits(
      db,
      id,
      now,
      (date, visit) => visit.capacity.outlook == new_site.outlook_from(date),
    )
}

pub fn is_not_posted_while_shut(
  site: Site?,
  date: time.Date,
  before: Visit?,
  after: Visit?,
) -> Bool {
  is_being_posted = before is none and after is not none
  not is_being_posted or site?.is_shut_on(date) == false
}

pub fn is_not_shut_while_posted(
  db: State,
  id: Str,
  before: Site?,
  after: Site?,
  now: Moment,
) -> Bool {
  (some(old_site), some(new_site)) = (before, after) else return true
  all_open_visits(
    db,
    id,
    now,
    (date, _) => old_site.is_shut_on(date) or not new_site.is_shut_on(date),
  )
}

pub fn leaves_past_dates_alone(
  db: State,
  id: Str,
  before: Site?,
  after: Site?,
  now: Moment,
) -> Bool {
  (old_dates, new_dates) =
    (before?.closed else Set<time.Date>(), after?.closed else Set<time.Date>())
  old_dates.all(date => new_dates.has(date) or not is_over(db, id, date, now))
    and new_dates.all(date => old_dates.has(date) or not is_over(db, id, date, now))
}

// Whether this date is over at the site, whatever the depot's zone is now. It is once it has ended
// everywhere on Earth, its visit has closed, or a later visit has settled its earlier food.
pub fn is_over(db: State, site_id: Str, date: time.Date, now: Moment) -> Bool {
  now >= date.start_of_day() + 36h or calendar.possible_todays(now).any(other => {
    db.visits.get((other, site_id)) is some(visit)
      and (other > date or (other == date and now >= visit.hours.closes))
  })
}

pub fn is_not_posted_while_retired(site: Site?, before: Visit?, after: Visit?) -> Bool {
  is_being_posted = before is none and after is not none
  not is_being_posted or site?.is_retired == false
}

pub fn is_not_retired_while_posted(
  db: State,
  id: Str,
  before: Site?,
  after: Site?,
  now: Moment,
) -> Bool {
  is_being_retired = before?.is_retired == false and after?.is_retired == true
  not is_being_retired or all_open_visits(db, id, now, (_, _) => false)
}

// A visit's earlier food is settled when it's posted, so it has to come after all the site's other
// visits. Only a change of TZ, or of the clock, can leave one that's open or is dated later.
pub fn visit_in_the_way(db: State, date: time.Date, site_id: Str, now: Moment) -> time.Date? {
  calendar.possible_todays(now).first_where(other => {
    db.visits.get((other, site_id)) is some(visit) and (now < visit.hours.closes or other > date)
  })
}

fn all_open_visits(
  db: State,
  site_id: Str,
  now: Moment,
  rule: fn(time.Date, Visit) -> Bool,
) -> Bool {
  calendar.possible_todays(now).all(date => {
    visit = db.visits.get((date, site_id)) else return true
    now >= visit.hours.closes or rule(date, visit)
  })
}
