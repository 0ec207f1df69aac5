// The dialogs in which the dispatcher describes a site.
import editing { Draft }
import widgets/dialog
import ../../share/capacity { items_per_crate }
import ../../src/sites { ListedSite, SiteDetails }
import ./layout { Field }

pub view NewSiteDialog(on.close) {
  var draft = Draft<SiteDetails>.blank()

  <dialog.Dialog aria-label="New site" on.close={on.close()}>
    <form
      edits={edit @draft}
      key={1}
      on.submit={
        _ = await Server.sites.add(form)
        on.close()
      }
    >
      <h2>"New site"</h2>
      <SiteFields details={edit @draft} on.cancel={on.close()}/>
    </form>
  </dialog.Dialog>
}

pub view SiteEditor(site: ListedSite, on.close) {
  var draft = Draft.of(site.details)

  <dialog.Dialog aria-label="Edit site" on.close={on.close()}>
    <form
      edits={edit @draft}
      key={site.id}
      on.submit={
        await Server.sites.update(site.id, form)
        on.close()
      }
    >
      <h2>"Edit site"</h2>
      <SiteFields details={edit @draft} on.cancel={on.close()}/>
    </form>
  </dialog.Dialog>
}

view SiteFields(edit details: Draft<SiteDetails>, on.cancel) {
  <Field label="Name" value={edit @details.name} required autofocus/>
  <Field label="Address" value={edit @details.address}/>
  <Field label="Usual daily sales" inputmode="numeric" value={edit @details.daily_sales} required/>
  <small class="muted">"Count single items. A crate holds {items_per_crate}."</small>
  <footer>
    <button class="primary">"Save site"</button>
    <button type="button" on.click={on.cancel()}>"Cancel"</button>
  </footer>
}
