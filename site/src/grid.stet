// The dispatch grid, which has a row for each posted site.
import fields
import extra/data_table
import extra/data_table { Column, FilterOption }
import ../../share/load { day_count }
import ../../share/wording
import ../../src/roster { Roster, ShownVisit }
import ../../src/vans { Advice }
import ./layout { SiteLabel }
import ./visit_parts { KeyStatus, SpaceBar }

type Status = needs_key_holder | confirmed

// What a row is sorted, searched and filtered by.
data Row { site_id: Text, name: Text, address: Text, status: Status, crew: Text, pledged: Int }

Row is fields.Fields

fn row_for(visit: ShownVisit) -> Row {
  Row {
    site_id: visit.site_id,
    name: visit.name,
    address: visit.address,
    status: if visit.is_confirmed { :confirmed } else { :needs_key_holder },
    crew: visit.crew.map(member => member.name).join(", "),
    pledged: visit.pledged,
  }
}

fn columns_for(day: Roster, advice: Advice) -> List<Column> {
  statuses = [
    FilterOption { value: "needs_key_holder", label: "No key holder" },
    FilterOption { value: "confirmed", label: "Confirmed" },
  ]
  var columns: List<Column> = [
    data_table.column("name", "Site", cell_class: "wrap", also_shows: ["address"]),
    data_table.column("status", "Status", options: statuses, width: 176),
    data_table.column("crew", "Drivers", sortable: false, cell_class: "wrap"),
    data_table.column("pledged", "Pledged", width: 104),
  ]
  if day.is_today {
    columns.push(data_table.column("room", "Room by use-by", width: 288, has_data: false))
  }

  if day.is_today and not advice.spare.is_empty() {
    columns.insert(1, data_table.column("van", "For your van", width: 128, has_data: false))
  }

  columns
}

pub view Grid(day: Roster, advice: Advice) {
  live rows = day.visits.map(row_for).sorted_by(row => row.name[..])
  live columns = columns_for(day, advice)
  live table =
    data_table.table(@rows, row => row.site_id, @columns, default_sort: "status", is_paged: false)

  <div class="row grid-tools">
    <data_table.Search table={@table} label="Search sites or drivers"/>
    <data_table.Filter table={@table} field="status"/>
  </div>
  <data_table.Table table={@table} label="Roster">
    view cell(row, field) {
      if day.visits.first_where(visit => visit.site_id == row.site_id) is some(visit) {
        <GridCell visit={visit} advice={advice} field={field}/>
      }
    }
  </data_table.Table>
  if day.is_today {
    <small class="muted">
      "Room is how many more crates a site would take if they all had that use-by day. A shut day's crates have to sell before it. Open a site to join it."
    </small>
  }
}

view GridCell(visit: ShownVisit, advice: Advice, field: Str) {
  match field {
    "name" => {
      <a class="row-link" href="/days/{visit.date}/{visit.site_id}" aria-label={visit.name}>
        <SiteLabel name={visit.name} address={visit.address}/>
      </a>
    }
    "status" => <KeyStatus visit={visit}/>
    "crew" => <CrewChips visit={visit}/>
    "pledged" => <SpaceBar visit={visit}/>
    "room" => <RoomStrip visit={visit}/>
    else => <VanFit site_id={visit.site_id} advice={advice}/>
  }
}

view CrewChips(visit: ShownVisit) {
  <div class="chips">
    if visit.crew.is_empty() { <span class="muted">"Nobody"</span> }
    for member in visit.crew key member.signup.driver_id {
      <span class="badge driver" class.primary={member.is_me}>
        <span class="ellipsis">
          if member.is_me { "You " } else { "{member.name} " }
        </span>
        <b>"{member.signup.entry.load.total()}"</b>
      </span>
    }
  </div>
}

// How many more crates the site would take, if they all had the same use-by day.
view RoomStrip(visit: ShownVisit) {
  <ol class="room-strip">
    for day in 0..day_count {
      room = visit.room.offered_for(day)
      is_shut = visit.capacity.outlook.is_shut_on(day)
      <li class.none={room == 0} class.plenty={room >= 4} class.shut={is_shut}>
        <small>{wording.short_day_name(visit.date, day)}</small>
        <b>"{room}"</b>
        if is_shut { <small>"shut"</small> }
      </li>
    }
  </ol>
}

view VanFit(site_id: Str, advice: Advice) {
  if advice.stops.first_where(it => it.site_id == site_id) is some(stop) {
    <span class="van-fit planned">"Take {stop.load.total()} here"</span>
  } else if advice.alternatives.first_where(it => it.site_id == site_id) is some(other) {
    <span class="van-fit">"Could take {other.load.total()}"</span>
  } else {
    <span class="van-fit muted">"No room"</span>
  }
}
