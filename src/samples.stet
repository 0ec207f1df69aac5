// Sample sites, for trying the app out.
import calls
import server/backend { ServerZone, Staff, Tx }
import ../share/capacity { Capacity, DailySales, Space }
import ./calendar
import ./state { Address, Site, SiteDetails, SiteName, State }
import ./visit { Visit }

// Those that have a `space` are posted for today.
data Sample { name: SiteName, address: Address, daily_sales: DailySales, space: Space? = none }

const samples: List<Sample> = [
  Sample {
    name: "Central Station",
    address: "Concourse, by platform 4",
    daily_sales: 120,
    space: 10,
  },
  Sample {
    name: "St. Mary's Hospital",
    address: "Emergency waiting room",
    daily_sales: 72,
    space: 8,
  },
  Sample {
    name: "University Library",
    address: "College Road, ground floor",
    daily_sales: 40,
    space: 6,
  },
  Sample {
    name: "Northgate Warehouse",
    address: "Unit 7, staff canteen",
    daily_sales: 28,
    space: 7,
  },
  Sample { name: "Riverside Gym", address: "18 Towpath Lane", daily_sales: 16, space: 3 },
  Sample {
    name: "Alder House Offices",
    address: "2 Alder Square, lobby",
    daily_sales: 10,
    space: 6,
  },
  Sample { name: "Bus Interchange", address: "Market Street, bay C", daily_sales: 54 },
  Sample { name: "County Court", address: "Jurors' lounge", daily_sales: 20 },
]

export mutation load(_: Staff, edit db: State, edit tx: Tx, zone: ServerZone) {
  if db.sites.size() > 0 {
    fail calls.invalid("The samples can only be loaded while there are no sites.")
  }

  today = calendar.today(zone, tx.now)
  hours = calendar.hours_today(zone, tx.now)
  for sample in samples {
    Sample { name, address, daily_sales, .. } = sample
    id = tx.new_id()
    db.sites.insert(id, Site { details: SiteDetails { name, address, daily_sales } })
    space = sample.space else continue
    db.visits.insert((today, id), Visit { capacity: Capacity { space, daily_sales }, hours })
  }
}
