// A day's roster: its totals, and the grid of sites.
import icons { Icon }
import locale
import time
import ../../share/load { last_day }
import ../../src/account
import ../../src/roster { Roster }
import ../../src/samples
import ../../src/vans
import ./grid { Grid }
import ./layout { Shell }
import ./van_summaries { MyVanSummary, StillInVans }

// With no `date`, this is today's.
view RosterScreen(date: time.Date? = none) at "/" in Shell {
  live me = await Server.account.me()
  live advice = await Server.vans.advice()
  live day = await Server.roster.on_date(date)

  <title>"Roster"</title>
  <main class="flow roster">
    <header>
      <hgroup>
        <h1>
          if @day.is_today { "Today's top-ups" } else { "Earlier top-ups" }
        </h1>
        <p>{locale.date(@day.date, :full)}</p>
      </hgroup>
      <nav class="row" aria-label="Days">
        <DayLinks day={@day}/>
        if @me.is_dispatcher and @day.is_today {
          <a class="button primary" href="/sites"><Icon name={icons.plus}/>"Post a site"</a>
        }
      </nav>
    </header>
    if @day.visits.is_empty() {
      <NothingPosted day={@day} is_dispatcher={@me.is_dispatcher}/>
    } else {
      <Totals day={@day}/>
      if @day.is_today and not (@me.is_dispatcher and @advice.stock.is_empty()) {
        <MyVanSummary advice={@advice}/>
      }
      <Grid day={@day} advice={@advice} key={@day.date}/>
    }
    if @day.is_today and @me.is_dispatcher { <StillInVans today={@day.date}/> }
  </main>
}

view DayLinks(day: Roster) {
  if day.earlier is some(earlier) {
    <a class="button ghost" href="/?date={earlier}">
      <Icon name={icons.chevron_left}/>
      {locale.date(earlier, :month_and_day)}
    </a>
  }
  if not day.is_today { <a class="button" href="/">"Back to today"</a> }
}

view NothingPosted(day: Roster, is_dispatcher: Bool) {
  <div class="empty">
    <Icon name={icons.truck}/>
    if not day.is_today {
      <p>"No sites were posted on this day."</p>
    } else if is_dispatcher {
      <p>
        "Nothing is posted yet. Post the sites that need a top-up, and drivers will see them here."
      </p>
      if not day.has_sites {
        <button on.click={await Server.samples.load()}>"Load sample sites"</button>
      }
    } else {
      <p>"Nothing is posted yet. Sites will appear here as soon as the dispatcher posts them."</p>
    }
  </div>
}

view Totals(day: Roster) {
  live confirmed = day.visits.count(visit => visit.is_confirmed)
  live lacking = day.visits.size - @confirmed

  <dl class="stats">
    <div><dt>"Confirmed"</dt><dd>"{@confirmed} of {day.visits.size}"</dd></div>
    <div><dt>"No key holder"</dt><dd class.warning={@lacking > 0}>"{@lacking}"</dd></div>
    <div><dt>"Crates pledged"</dt><dd>"{day.visits.sum(visit => visit.pledged)}"</dd></div>
    if day.is_today {
      <div>
        <dt>"Room left"</dt>
        <dd>"{day.visits.sum(visit => visit.room.for_day(last_day))}"</dd>
      </div>
    }
  </dl>
}
