// A driver's afternoon: what's in their van, where to take it, and where they're going already.
import drafts
import editing { Draft }
import icons { Icon }
import time
import ../../share/load { Load, day_count }
import ../../share/wording
import ../../src/roster { ShownVisit }
import ../../src/vans { Advice, Placement }
import ./crate_picker { CratePicker }
import ./layout { Shell }
import ./visit_parts { KeyStatus, LoadChips, my_entry }

view VanScreen() at "/van" in Shell {
  live advice = await Server.vans.advice()
  live today = await Server.roster.on_date(none)

  <title>"My van"</title>
  <main class="flow">
    <hgroup>
      <h1>"My van"</h1>
      <p>"List your leftover crates, and see where they would sell in time."</p>
    </hgroup>
    <div class="panels">
      <StockForm advice={@advice} visits={@today.visits}/>
      <div class="stack">
        <Plan advice={@advice}/>
        <MyVisits visits={@today.visits}/>
      </div>
    </div>
  </main>
}

view StockForm(advice: Advice, visits: [ShownVisit]) {
  var draft = Draft.of(advice.stock)
  live pledges = visits.filter_map(visit => my_entry(visit)?.load)

  <form
    class="card"
    edits={edit @draft}
    key={advice.date}
    on.submit={
      await Server.vans.save(advice.date, form)
      Window.focus("plan")
    }
  >
    <hgroup>
      <h2>"Crates, by use-by day"</h2>
      <p>"Count the ones that you've pledged too."</p>
    </hgroup>
    <div class="pickers">
      for day in 0..day_count {
        pledged = @pledges.sum(load => Int(load.by_day[day]))
        <CratePicker today={advice.date} day={day} crates={edit @draft.by_day[day]} may_add={true}>
          if pledged > 0 { "{pledged} pledged" }
        </CratePicker>
      }
    </div>
    // Use-by days are counted from the date, so another day's draft mustn't come back.
    <drafts.Autosave name="van {advice.date}"/>
    <button class="primary">"Save and find sites"</button>
  </form>
}

view Plan(advice: Advice) {
  <section id="plan" class="card stack" tabindex="-1">
    <h2>"Where they'll sell"</h2>
    if advice.stock.is_empty() {
      <p class="muted">"Save what's in your van, and the best stops will be listed here."</p>
    } else if advice.spare.is_empty() {
      <p class="success">"Every crate in your van is pledged."</p>
    }
    if not advice.stops.is_empty() {
      <ol class="list plan">
        for stop in advice.stops { <PlannedStop date={advice.date} stop={stop}/> }
      </ol>
    }
    if not advice.left_over.is_empty() {
      <div class="alert warning left-over">
        <p>
          "No posted site can sell {wording.crates(advice.left_over.total())} in time. The dispatcher can see what you have left."
        </p>
        <LoadChips date={advice.date} load={advice.left_over}/>
      </div>
    }
  </section>
}

view PlannedStop(date: time.Date, stop: Placement) {
  <li>
    <div>
      <strong>{stop.site_name}</strong>
      <small>
        if stop.is_confirmed { "Has a key holder" } else { "Needs a key holder" }
      </small>
      <LoadChips date={date} load={stop.load}/>
    </div>
    <a
      class="button small"
      href="/days/{date}/{stop.site_id}"
      aria-label="Pledge to {stop.site_name}"
    >
      "Pledge"
      <Icon name={icons.chevron_right}/>
    </a>
  </li>
}

view MyVisits(visits: [ShownVisit]) {
  <section class="card stack">
    <h2>"Where you're going"</h2>
    if visits.any(visit => my_entry(visit) is not none) {
      <ul class="list my-visits">
        for visit in visits {
          entry = my_entry(visit) else continue
          <MyVisit visit={visit} load={entry.load}/>
        }
      </ul>
    } else {
      <p class="muted">"You haven't joined a visit today."</p>
    }
  </section>
}

view MyVisit(visit: ShownVisit, load: Load) {
  <li>
    <div>
      <a href="/days/{visit.date}/{visit.site_id}">{visit.name}</a>
      <small>{visit.address}</small>
      <LoadChips date={visit.date} load={load}/>
    </div>
    <KeyStatus visit={visit}/>
  </li>
}
