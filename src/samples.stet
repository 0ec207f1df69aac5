// Sample sites, for trying the app out.
import calls
import time
import server/backend { ServerZone, Staff, Tx }
import ../share/capacity { Capacity, Space }
import ../share/week { SingleFigure, Week }
import ./calendar
import ./state { Address, Site, SiteDetails, SiteName, State }
import ./visit { Visit }

// Those that have a `space` are posted for today, unless they're shut.
data Sample { name: SiteName, address: Address, week: Week, space: Space? = none }

fn shut_at_weekends(sales: SingleFigure) -> Week {
  Week { sales: [sales, sales, sales, sales, sales, 0, 0] }
}

const samples: List<Sample> = [
  Sample {
    name: "Central Station",
    address: "Concourse, by platform 4",
    week: Week.all_alike(120),
    space: 10,
  },
  Sample {
    name: "St. Mary's Hospital",
    address: "Emergency waiting room",
    week: Week.all_alike(72),
    space: 8,
  },
  Sample {
    name: "University Library",
    address: "College Road, ground floor",
    week: Week.all_alike(40),
    space: 6,
  },
  Sample {
    name: "Northgate Warehouse",
    address: "Unit 7, staff canteen",
    week: shut_at_weekends(28),
    space: 7,
  },
  Sample { name: "Riverside Gym", address: "18 Towpath Lane", week: Week.all_alike(16), space: 3 },
  Sample {
    name: "Alder House Offices",
    address: "2 Alder Square, lobby",
    week: shut_at_weekends(10),
    space: 6,
  },
  Sample { name: "Bus Interchange", address: "Market Street, bay C", week: Week.all_alike(54) },
  Sample { name: "County Court", address: "Jurors' lounge", week: shut_at_weekends(20) },
]

export mutation load(_: Staff, edit db: State, edit tx: Tx, zone: ServerZone) {
  if db.sites.size() > 0 {
    fail calls.invalid("The samples can only be loaded while there are no sites.")
  }

  today = calendar.today(zone, tx.now)
  hours = calendar.hours_today(zone, tx.now)
  spec original = db.visits
  for sample in samples {
    // Each visit is either as it was, or is a new and empty one at a site that's open today.
    invariant every key: (time.Date, Text) {
      identical(db.visits.row(key), original.row(key))
        or (original.row(key) is none
          and key.0 == today
          and db.sites.row(key.1) is some(added)
          and not added.is_retired
          and not added.is_shut_on(today)
          and db.visits.row(key) is some(visit)
          and visit.capacity.outlook == added.outlook_from(today)
          and identical(visit, Visit { capacity: visit.capacity, hours }))
    }

    Sample { name, address, week, .. } = sample
    id = tx.new_id()
    site = Site { details: SiteDetails { name, address, week } }
    db.sites.insert(id, site)
    space = sample.space else continue
    if site.is_shut_on(today) { continue }
    db.visits.insert((today, id), Visit {
      capacity: Capacity { space, outlook: site.outlook_from(today) },
      hours,
    })
  }
}
