// One visit: the user's own entry, who else is going, and what the site can sell.
import avatar { Avatar }
import calls
import icons { Icon }
import locale
import time
import widgets/dialog
import ../../share/load { day_count }
import ../../share/wording
import ../../src/account
import ../../src/entries
import ../../src/roster { CrewMember, ShownVisit }
import ../../src/vans
import ./dispatch_tools { DispatchTools }
import ./entry_form { EntryForm }
import ./layout { Shell }
import ./sales_chart { SalesChart }
import ./van_summaries { CouldBringMore }
import ./visit_parts { KeyStatus, LoadChips, my_entry }

view VisitScreen(date: time.Date, site_id: Text) at "/days/{date}/{site_id}" in Shell {
  live me = await Server.account.me()
  live advice = await Server.vans.advice()
  live visit = await Server.roster.one(date, site_id)

  // A dispatcher seldom drives, so their form stays out of the way until they do.
  var asked_to_join = false
  live is_driving = @asked_to_join or not @advice.stock.is_empty() or my_entry(@visit) is not none

  <title>{@visit.name}</title>
  <main class="flow">
    if @visit.is_open {
      <a class="back" href="/"><Icon name={icons.chevron_left}/>"Today's top-ups"</a>
    } else {
      <a class="back" href="/?date={date}">
        <Icon name={icons.chevron_left}/>{locale.date(date, :full)}
      </a>
    }
    <header>
      <hgroup><h1>{@visit.name}</h1><p>{@visit.address}</p></hgroup>
      <KeyStatus visit={@visit}/>
    </header>
    <div class="panels">
      if @visit.is_open {
        <div class="stack">
          if @me.is_dispatcher { <DispatchTools visit={@visit}/> }
          if not @me.is_dispatcher or @is_driving {
            <EntryForm visit={@visit} advice={@advice}/>
          } else {
            <button class="ghost" on.click={@asked_to_join = true}>
              "Join this visit yourself"
            </button>
          }
        </div>
      }
      <div class="stack">
        <Crew visit={@visit}/>
        if @visit.is_open and @me.is_dispatcher { <CouldBringMore date={date} site_id={site_id}/> }
        <EarlierFood visit={@visit}/>
        <SalesChart visit={@visit}/>
      </div>
    </div>
  </main>
}

view EarlierFood(visit: ShownVisit) {
  if visit.is_sold_out {
    <section class="card earlier-food">
      <hgroup>
        <h2>"Earlier food has sold out"</h2>
        <p>"The dispatcher has said so, and that food no longer counts against the caps."</p>
      </hgroup>
    </section>
  } else if visit.earlier_items.sum() > 0 {
    <section class="card stack earlier-food">
      <hgroup>
        <h2>"Earlier food"</h2>
        <p>"By the estimate, this is left from earlier top-ups at noon, and has to sell too."</p>
      </hgroup>
      <span class="chips">
        for day in 0..day_count if visit.earlier_items[day] > 0 {
          <span class="badge">
            "{wording.items(visit.earlier_items[day])} dated {wording.short_day_name(visit.date, day)}"
          </span>
        }
      </span>
    </section>
  }
}

view Crew(visit: ShownVisit) {
  <section class="card stack">
    <h2>"Drivers"</h2>
    if visit.crew.is_empty() {
      <p class="muted">"Nobody has joined this visit."</p>
    } else {
      <ul class="list crew">
        for member in visit.crew key member.signup.driver_id {
          <CrewRow visit={visit} member={member}/>
        }
      </ul>
    }
  </section>
}

view CrewRow(visit: ShownVisit, member: CrewMember) {
  live entry = member.signup.entry
  live decision = calls.deciding_on(member.signup)
  live verb = if member.is_me { "Withdraw" } else { "Release" }
  live question = if member.is_me {
    "Withdraw from {visit.name}?"
  } else {
    "Release {member.name} from {visit.name}?"
  }

  live effect = if @entry.duty is :key_holder {
    "The visit won't be confirmed until someone else takes the key."
  } else {
    "The room goes back to other drivers."
  }

  <li>
    <Avatar name={member.name}/>
    <div>
      <strong>{member.name}</strong>
      <small>
        if @entry.duty is :key_holder { "Key holder" } else { "Filler" }
        if @entry.arrives is some(arrives) { ", arriving {locale.time(arrives)}" }
      </small>
      <LoadChips date={visit.date} load={@entry.load}/>
    </div>
    if member.may_remove {
      <button
        class="small"
        aria-label="{@verb} {member.name}"
        on.click={
          if await dialog.confirm(@question, detail: @effect, accept: @verb, is_destructive: true) {
            await Server.entries.remove(visit.date, visit.site_id, @decision.seen)
          }
        }
      >
        {@verb}
      </button>
    }
  </li>
}
