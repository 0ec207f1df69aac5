// What the roster says about vans: the user's own, and for a dispatcher everyone's.
import icons { Icon }
import time
import ../../share/wording
import ../../src/vans { Advice }
import ./visit_parts { LoadChips }

pub view MyVanSummary(advice: Advice) {
  <div class="van-summary my-van">
    <Icon name={icons.truck}/>
    <p>
      if advice.stock.is_empty() {
        "List what's left in your van, and the grid will show where it would sell in time."
      } else if advice.spare.is_empty() {
        "Every crate in your van is pledged."
      } else if advice.stops.first() is some(stop) {
        "You have {wording.crates(advice.spare.total())} to place. "
        <a href="/days/{advice.date}/{stop.site_id}">{stop.site_name}</a>
        " can sell {stop.load.total()} in time."
      } else {
        "You have {wording.crates(advice.spare.total())} that no posted site can sell in time."
      }
    </p>
    if advice.stock.is_empty() {
      <a class="button primary end" href="/van">"List my crates"</a>
    } else {
      <a class="button raised end" href="/van">"See my plan"</a>
    }
  </div>
}

pub view StillInVans(today: time.Date) {
  live spare = Server.vans.still_to_place()
  live loads = @spare else []

  if not @loads.is_empty() {
    <section class="stack">
      <hgroup>
        <h2>"Still in vans"</h2>
        <p>
          "Drivers have {wording.crates(@loads.sum(van => van.load.total()))} that they haven't pledged."
        </p>
      </hgroup>
      <ul class="spare-vans">
        for van in @loads {
          <li class="card stack">
            <strong>{van.name}</strong><LoadChips date={today} load={van.load}/>
          </li>
        }
      </ul>
    </section>
  }
}
