// Shows where a site's cap comes from: for each use-by day, the crates that are due by then against
// those that it can take.
import ../../share/capacity { items_per_crate }
import ../../share/load { day_count }
import ../../share/wording
import ../../src/roster { ShownVisit }

pub view SalesChart(visit: ShownVisit) {
  live space = visit.capacity.space
  live week = visit.capacity.outlook.by_weekday(visit.date)
  live sales = if @week.all(items => items == @week[0]) {
    "about {wording.items(@week[0])} a day"
  } else {
    "about this many items a day: {wording.week_in_brief(@week)}"
  }

  <section class="card stack">
    <hgroup>
      <h2>"What it can take"</h2>
      <p>
        "It has space for {wording.crates(@space)}, and sells {@sales}. A crate holds {items_per_crate}."
      </p>
    </hgroup>
    <ol class="sales-chart">
      for day in 0..day_count {
        (due, limit) = (visit.due_by[day], visit.limits[day])
        is_shut = visit.capacity.outlook.is_shut_on(day)
        <li class.shut={is_shut}>
          <b>"{due} of {limit}"</b>
          <div class="column">
            <div class="limit" style.height="{100 * limit / @space}%"></div>
            <div class="due" style.height="{100 * due / @space}%"></div>
          </div>
          <small>{wording.short_day_name(visit.date, day)}</small>
          if is_shut { <small>"shut"</small> }
        </li>
      }
    </ol>
    <p class="legend">
      <span><i class="due"></i>"Pledged, to sell by that day"</span>
      <span><i class="limit"></i>"The most that would fit and sell"</span>
    </p>
    if visit.pledged_late > 0 {
      <small class="muted">
        "Late, and on sale from the next morning: {wording.crates(visit.pledged_late)}"
      </small>
    }
  </section>
}
