// What the roster shows of each visit.
import time
import server/backend { Now, ServerZone, User }
import ../share/capacity { Capacity, Room }
import ../share/load { Load, day_count, last_day }
import ./access
import ./account
import ./calendar
import ./earlier_food
import ./entries { Signup }
import ./state { State }
import ./visit { SavedEntry, Visit }

pub data CrewMember { signup: Signup, name: Text, is_me: Bool, may_remove: Bool }

pub data ShownVisit {
  key site_id: Text,
  date: time.Date,
  name: Text,
  address: Text,
  capacity: Capacity,
  earlier_items: List<Int>,  // by use-by day
  is_sold_out: Bool,
  crew: List<CrewMember>,  // The key holder is first, and the rest are by name.
  is_confirmed: Bool,
  key_holder: CrewMember?,
  pledged: Int,
  pledged_late: Int,
  due_by: List<Int>,  // The crates that have to be sold by each day.
  limits: List<Int>,  // The most that there could be.
  room: Room,         // for a new entry with no arrival time
  room_without_me: Room,
  late_room_without_me: Room,
  my_on_time: Load,
  is_past_last_call: Bool,
  is_open: Bool,
}

pub data Roster {
  date: time.Date,
  is_today: Bool,
  earlier: time.Date?,  // The latest day before this one that has any visits.
  has_sites: Bool,
  visits: List<ShownVisit>,
}

// With no `date`, or one that's still to come, this gives today's.
export query on_date(
  user: User,
  db: State,
  now: Now,
  zone: ServerZone,
  date: time.Date?,
) -> Roster {
  claim if succeeds {
    every sent in result.visits { sent.date == result.date and is_as_saved(db, now, sent) }
  }

  today = calendar.today(zone, now)
  shown_date = if date is some(asked) and asked < today { asked } else { today }
  var visits = List<ShownVisit>()
  for row in db.visits.all().under(shown_date) {
    invariant every sent in visits { sent.date == shown_date and is_as_saved(db, now, sent) }

    visits.push(shown(db, user, now, shown_date, row.key().1, row.value()))
  }

  Roster {
    date: shown_date,
    is_today: shown_date == today,
    earlier: db.visits.all().before((shown_date, "")).reversed().limit(1).keys().first()?.0,
    has_sites: db.sites.size() > 0,
    visits,
  }
}

export query one(user: User, db: State, now: Now, date: time.Date, site_id: Text) -> ShownVisit {
  claim if succeeds {
    result.date == date and result.site_id == site_id and is_as_saved(db, now, result)
  }

  shown(db, user, now, date, site_id, access.visit(db, date, site_id))
}

fn shown(
  db: State,
  user: User,
  now: Moment,
  date: time.Date,
  site_id: Str,
  visit: Visit,
) -> ShownVisit {
  claim if succeeds { result.date == date and result.site_id == site_id }
  claim if succeeds { is_true_to(db, now, result, visit) }

  site = access.site(db, site_id).details
  is_open = now < visit.hours.closes
  earlier = earlier_food.at(db, date, site_id, visit)
  limits = visit.limits_at(earlier, now)
  others = visit.without(user.id)
  ShownVisit {
    site_id,
    date,
    name: site.name,
    address: site.address,
    capacity: visit.capacity,
    earlier_items: earlier.items(),
    is_sold_out: visit.is_sold_out,
    crew: crew_of(db, user, visit, is_open),
    is_confirmed: visit.is_confirmed(),
    key_holder: visit.key_holder().map(id => crew_member(db, user, id, visit.entries[id], is_open)),
    pledged: visit.pledged(),
    pledged_late: visit.late_due_by(last_day),
    due_by: List.filled_by(day_count, day => visit.due_by(day)),
    limits: List.filled_by(day_count, day => limits.for_day(day)),
    room: visit.room_at(none, earlier, now),
    room_without_me: others.room(earlier),
    late_room_without_me: others.late_room(),
    my_on_time: visit.on_time_from(user.id),
    is_past_last_call: now >= visit.hours.last_call,
    is_open,
  }
}

fn crew_of(db: State, user: User, visit: Visit, is_open: Bool) -> List<CrewMember> {
  crew = visit.entries.map((driver_id, entry) => crew_member(db, user, driver_id, entry, is_open))
  crew.sorted_by(member => (member.signup.entry.duty is :filler, member.name))
}

fn crew_member(
  db: State,
  user: User,
  driver_id: Str,
  saved: SavedEntry,
  is_open: Bool,
) -> CrewMember {
  CrewMember {
    signup: Signup { driver_id, entry: saved.entry() },
    name: account.name_of(db, driver_id),
    is_me: driver_id == user.id,
    may_remove: is_open and access.may_remove(user.id, user.role, driver_id),
  }
}

// What's sent agrees with the saved visit on who holds the key and what's pledged. Its room is
// never below none, and fits just the crates that the visit would take now.
spec fn is_true_to(db: State, now: Moment, sent: ShownVisit, visit: Visit) -> Bool {
  earlier = earlier_food.at(db, sent.date, sent.site_id, visit)
  sent.is_confirmed == (any _, entry in visit.entries { entry.duty is :key_holder })
    and sent.is_confirmed == (sent.key_holder is not none)
    and (if sent.key_holder is some(holder) {
      holder.signup.entry.duty is :key_holder
        and visit.entries.get(holder.signup.driver_id)?.entry() == holder.signup.entry
        and holder.name == (db.names.row(holder.signup.driver_id) else "")
    })
    and sent.capacity == visit.capacity
    and sent.pledged == visit.pledged()
    and sent.room.fits(Load {})
    and every load: Load {
      load.is_empty() or sent.room.fits(load) == visit.would_take(load, none, earlier, now)
    }
}

spec fn is_as_saved(db: State, now: Moment, sent: ShownVisit) -> Bool {
  db.visits.row((sent.date, sent.site_id)) is some(visit) and is_true_to(db, now, sent, visit)
}
