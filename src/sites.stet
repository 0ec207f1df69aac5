// The dispatcher's list of sites.
import calls
import fields
import unicode
import server/backend { Staff, Tx }
import ./state { Site, State }

pub type SiteDetails = state.SiteDetails

pub data ListedSite { key id: Text, details: SiteDetails, is_retired: Bool }

pub ListedSite is fields.Fields

export query list(_: Staff, db: State) -> List<ListedSite> {
  db.sites.all().map(row => {
    site = row.value()
    ListedSite { id: row.key(), details: site.details, is_retired: site.is_retired }
  })
}

export mutation add(_: Staff, edit db: State, edit tx: Tx, details: SiteDetails) -> Text {
  id = tx.new_id()
  check_name_is_free(db, id, details.name)
  db.sites.insert(id, Site { details })
  id
}

// One site under two ids could be posted twice, and so be pledged twice what it can sell.
fn check_name_is_free(db: State, id: Str, name: Str) {
  for row in db.sites.all() {
    other = row.value().details.name
    if row.key() != id and unicode.name_key(other) == unicode.name_key(name) {
      fail calls.invalid("There's already a site called {other}.", field: "name")
    }
  }
}
