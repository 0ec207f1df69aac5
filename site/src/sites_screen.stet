// The dispatcher's list of sites.
import icons { Icon }
import extra/data_table
import ../../src/sites { ListedSite }
import ./layout { Shell, SiteLabel }
import ./site_forms { NewSiteDialog }

view SitesScreen() at "/sites" in Shell {
  live all_sites = await Server.sites.list()
  live columns = [
    data_table.column("details.name", "Site", also_shows: ["details.address"]),
    data_table.column("details.daily_sales", "Items sold a day"),
  ]
  live table = data_table.table(
    @all_sites,
    site => site.id,
    @columns,
    default_sort: "details.name",
    is_paged: false,
  )
  var is_adding = false

  <title>"Sites"</title>
  <main class="flow">
    <header>
      <h1>"Sites"</h1>
      <button on.click={@is_adding = true}><Icon name={icons.plus}/>"Add a site"</button>
    </header>
    <data_table.Table table={@table} label="Sites" empty="There are no sites yet.">
      view cell(site, field) { <SiteCell site={site} field={field}/> }
    </data_table.Table>
  </main>
  if @is_adding { <NewSiteDialog on.close={@is_adding = false}/> }
}

view SiteCell(site: ListedSite, field: Str) {
  match field {
    "details.name" => <SiteLabel name={site.details.name} address={site.details.address}/>
    else => <span class="sales">"{site.details.daily_sales}"</span>
  }
}
