// The dates that a site is closed, and the dialog in which the dispatcher changes them.
import locale
import time
import widgets/dialog
import ../../src/sites { ListedSite, Run }
import ./layout { Field }

pub view ClosedRuns(runs: [Run], today: time.Date) {
  fn named(date: time.Date) -> Text {
    locale.date(date, if date.year == today.year { :month_and_day } else { :medium })
  }

  <span class="chips closed-runs">
    if runs.is_empty() { <span class="muted">"None"</span> }
    for run in runs key run.first {
      <span class="badge">
        if run.first == run.last {
          {named(run.first)}
        } else {
          "{named(run.first)} to {named(run.last)}"
        }
      </span>
    }
  </span>
}

pub view ClosingDialog(site: ListedSite, today: time.Date, on.close) {
  fn save(first: time.Date, last: time.Date?, is_closed: Bool) {
    await Server.sites.set_closed(site.id, first, last else first, is_closed)
    await on.close()
  }

  <dialog.Dialog aria-label="Close or reopen" on.close={on.close()}>
    <form on.submit={await save(form)}>
      <h2>"Close or reopen {site.details.name}"</h2>
      <div class="row">
        <small class="muted">"Closed dates"</small>
        <ClosedRuns runs={site.closed} today={today}/>
      </div>
      <Field label="First date" name="first" type="date" required autofocus/>
      <Field label="Last date (blank for one day)" name="last" type="date"/>
      <footer>
        <button class="primary" name="is_closed" value="true">"Close these dates"</button>
        <button name="is_closed" value="false">"Reopen them"</button>
        <button type="button" on.click={on.close()}>"Cancel"</button>
      </footer>
    </form>
  </dialog.Dialog>
}
