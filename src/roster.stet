// What the roster shows of each visit.
import time
import server/backend { Now, ServerZone, User }
import ../share/capacity { Capacity, Room }
import ../share/load { Day, day_count }
import ./access
import ./account
import ./calendar
import ./entries { Signup }
import ./state { State }
import ./visit { Visit }

pub data CrewMember { signup: Signup, name: Text, is_me: Bool, may_remove: Bool }

pub data ShownVisit {
  key site_id: Text,
  date: time.Date,
  name: Text,
  address: Text,
  capacity: Capacity,
  crew: List<CrewMember>,  // The key holder is first, and the rest are by name.
  is_confirmed: Bool,
  pledged: Int,
  due_by: List<Int>,  // The crates that have to be sold by each day.
  room: Room,
  room_without_me: Room,
  first_day: Day,  // The earliest use-by day that can still be pledged.
  is_open: Bool,
}

pub data Roster {
  date: time.Date,
  is_today: Bool,
  earlier: time.Date?,  // The latest day before this one that has any visits.
  has_sites: Bool,
  visits: List<ShownVisit>,
}

// With no `date`, or one that's still to come, this gives today's.
export query on_date(
  user: User,
  db: State,
  now: Now,
  zone: ServerZone,
  date: time.Date?,
) -> Roster {
  today = calendar.today(zone, now)
  shown_date = if date is some(asked) and asked < today { asked } else { today }
  var visits = List<ShownVisit>()
  for row in db.visits.all().under(shown_date) {
    visits.push(shown(db, user, now, shown_date, row.key().1, row.value()))
  }

  Roster {
    date: shown_date,
    is_today: shown_date == today,
    earlier: db.visits.all().before((shown_date, "")).reversed().limit(1).keys().first()?.0,
    has_sites: db.sites.size() > 0,
    visits,
  }
}

export query one(user: User, db: State, now: Now, date: time.Date, site_id: Text) -> ShownVisit {
  shown(db, user, now, date, site_id, access.visit(db, date, site_id))
}

fn shown(
  db: State,
  user: User,
  now: Moment,
  date: time.Date,
  site_id: Str,
  visit: Visit,
) -> ShownVisit {
  claim if succeeds {
    result.is_confirmed == any _, entry in visit.entries { entry.duty is :key_holder }
  }

  site = access.site(db, site_id).details
  is_open = now < visit.hours.closes
  ShownVisit {
    site_id,
    date,
    name: site.name,
    address: site.address,
    capacity: visit.capacity,
    crew: crew_of(db, user, visit, is_open),
    is_confirmed: visit.key_holder() is not none,
    pledged: visit.pledged(),
    due_by: List.filled_by(day_count, day => visit.due_by(day)),
    room: visit.room(),
    room_without_me: visit.without(user.id).room(),
    first_day: visit.hours.first_day(now),
    is_open,
  }
}

fn crew_of(db: State, user: User, visit: Visit, is_open: Bool) -> List<CrewMember> {
  crew = visit.entries.map((driver_id, entry) => CrewMember {
    signup: Signup { driver_id, entry },
    name: account.name_of(db, driver_id),
    is_me: driver_id == user.id,
    may_remove: is_open and access.may_remove(user.id, user.role, driver_id),
  })

  crew.sorted_by(member => (member.signup.entry.duty is :filler, member.name))
}
