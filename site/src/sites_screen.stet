// The dispatcher's list of sites, from which they post the ones that need a top-up.
import icons { Icon }
import time
import extra/data_table
import widgets/menus
import ../../share/wording
import ../../src/posting
import ../../src/sites { ListedSite }
import ./closed_dates { ClosedRuns, ClosingDialog }
import ./layout { Shell, SiteLabel }
import ./site_forms { NewSiteDialog, SiteEditor }

view SitesScreen() at "/sites" in Shell {
  live list = await Server.sites.list()
  live columns = [
    data_table.column("details.name", "Site", cell_class: "wrap", also_shows: ["details.address"]),
    data_table.column("weekly_sales", "Items sold a day", cell_class: "wrap", also_shows: [
      "week_in_brief",
    ]),
    data_table.column("closed_dates", "Closed dates", cell_class: "wrap", has_data: false),
    data_table.column("today", "Today's top-up", cell_class: "wrap", has_data: false),
    data_table.actions_column("Actions"),
  ]
  live table = data_table.table(
    @list.sites,
    site => site.id,
    @columns,
    default_sort: "details.name",
    is_paged: false,
  )
  var is_adding = false
  var edited_id: Text? = none
  var closing_id: Text? = none

  <title>"Sites"</title>
  <main class="flow">
    <header>
      <hgroup>
        <h1>"Sites"</h1>
        <p>"Post each site that needs a top-up today, with the space that it has free."</p>
      </hgroup>
      <button on.click={@is_adding = true}><Icon name={icons.plus}/>"Add a site"</button>
    </header>
    <data_table.Search table={@table} label="Search the sites"/>
    <data_table.Table table={@table} label="Sites" empty="There are no sites yet.">
      view cell(site, field) {
        match field {
          "details.name" => <SiteLabel name={site.details.name} address={site.details.address}/>
          "weekly_sales" => <span class="sales">{site.week_in_brief}</span>
          "closed_dates" => <ClosedRuns runs={site.closed} today={@list.today}/>
          "today" => <TodayCell site={site} today={@list.today}/>
          else => <SiteMenu
            site={site}
            on.edit={@edited_id = site.id}
            on.closing={@closing_id = site.id}
          />
        }
      }
    </data_table.Table>
  </main>
  if @is_adding { <NewSiteDialog on.close={@is_adding = false}/> }
  if @list.sites.first_where(site => site.id == @edited_id) is some(site) {
    <SiteEditor site={site} on.close={@edited_id = none}/>
  }
  if @list.sites.first_where(site => site.id == @closing_id) is some(site) {
    <ClosingDialog site={site} today={@list.today} on.close={@closing_id = none}/>
  }
}

view TodayCell(site: ListedSite, today: time.Date) {
  if site.is_retired {
    <span class="badge">"Retired"</span>
  } else if site.posted_space is some(space) {
    <a class="status success" href="/days/{today}/{site.id}">
      "Posted with space for {wording.crates(space)}"
    </a>
  } else if site.is_shut_today {
    <span class="badge">"Shut today"</span>
  } else {
    <form class="row post-form" on.submit={await Server.posting.post(today, site.id, form)}>
      <div>
        <input
          name="space"
          inputmode="numeric"
          placeholder="Free crates"
          aria-label="Free space at {site.details.name}"
          required
        />
      </div>
      <button aria-label="Post {site.details.name}">"Post"</button>
      if site.earlier_items > 0 {
        <small class="muted">"Earlier food at noon: {wording.items(site.earlier_items)}"</small>
      }
    </form>
  }
}

view SiteMenu(site: ListedSite, on.edit, on.closing) {
  <menus.Menu class="ghost icon" aria-label="More for {site.details.name}">
    view label() { <Icon name={icons.ellipsis}/> }
    <menus.MenuItem on.click={on.edit()}>"Edit"</menus.MenuItem>
    <menus.MenuItem on.click={on.closing()}>"Close or reopen"</menus.MenuItem>
    <menus.MenuItem on.click={Server.sites.set_retired(site.id, not site.is_retired)}>
      if site.is_retired { "Bring back" } else { "Retire" }
    </menus.MenuItem>
  </menus.Menu>
}
