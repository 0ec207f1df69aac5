// What the roster and its visits say about vans: the user's own, and for a dispatcher everyone's.
import avatar { Avatar }
import icons { Icon }
import time
import ../../share/wording
import ../../src/vans { Advice }
import ./visit_parts { LoadChips }

pub view MyVanSummary(advice: Advice) {
  <div class="van-summary my-van">
    <Icon name={icons.truck}/>
    <p>
      if advice.stock.is_empty() {
        "List what's left in your van, and the grid will show where it would sell in time."
      } else if advice.spare.is_empty() {
        "Every crate in your van is pledged."
      } else if advice.stops.first() is some(stop) {
        "You have {wording.crates(advice.spare.total())} to place. "
        <a href="/days/{advice.date}/{stop.site_id}">{stop.site_name}</a>
        " can sell {stop.load.total()} in time."
      } else {
        "You have {wording.crates(advice.spare.total())} that no posted site can sell in time."
      }
    </p>
    if advice.stock.is_empty() {
      <a class="button primary end" href="/van">"List my crates"</a>
    } else {
      <a class="button raised end" href="/van">"See my plan"</a>
    }
  </div>
}

pub view StillInVans(today: time.Date) {
  live spare = Server.vans.still_to_place()
  live loads = @spare else []

  if not @loads.is_empty() {
    <section class="stack">
      <hgroup>
        <h2>"Still in vans"</h2>
        <p>
          "Drivers have {wording.crates(@loads.sum(van => van.load.total()))} that they haven't pledged."
        </p>
      </hgroup>
      <ul class="spare-vans">
        for van in @loads {
          <li class="card stack">
            <strong>{van.name}</strong><LoadChips date={today} load={van.load}/>
          </li>
        }
      </ul>
    </section>
  }
}

pub view CouldBringMore(date: time.Date, site_id: Text) {
  live found = Server.vans.could_bring_more(date, site_id)

  <section class="card stack could-bring-more">
    <h2>"Could bring more"</h2>
    if @found is some(lines) {
      if lines.is_empty() {
        <p class="muted">"No listed crates would fit and sell here."</p>
      } else {
        <ul class="list">
          for line in lines {
            <li>
              <Avatar name={line.name}/>
              <div>
                <strong>{line.name}</strong>
                <small>{wording.crates(line.load.total())}</small>
                <LoadChips date={date} load={line.load}/>
              </div>
            </li>
          }
        </ul>
      }
    } else if @found.failure is some(error) {
      <p class="danger">{error.message}</p>
    }
  </section>
}
