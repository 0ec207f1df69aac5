// The dialogs in which the dispatcher describes a site.
import editing
import editing { Draft }
import widgets/dialog
import ../../share/capacity { items_per_crate }
import ../../share/week { Week }
import ../../share/wording
import ../../src/sites { ListedSite, SiteDetails }
import ./layout { Field }

pub view NewSiteDialog(on.close) {
  var draft = Draft<SiteDetails>.blank().preset((edit new) => {
    for _ in 0..7 { _ = new.week.sales.add() }
  })

  <dialog.Dialog aria-label="New site" on.close={on.close()}>
    <form
      edits={edit @draft}
      key={1}
      on.submit={
        _ = await Server.sites.add(form)
        on.close()
      }
    >
      <h2>"New site"</h2>
      <SiteFields details={edit @draft} on.cancel={on.close()}/>
    </form>
  </dialog.Dialog>
}

pub view SiteEditor(site: ListedSite, on.close) {
  var draft = Draft.of(site.details)

  <dialog.Dialog aria-label="Edit site" on.close={on.close()}>
    <form
      edits={edit @draft}
      key={site.id}
      on.submit={
        await Server.sites.update(site.id, form)
        on.close()
      }
    >
      <h2>"Edit site"</h2>
      <SiteFields details={edit @draft} on.cancel={on.close()}/>
    </form>
  </dialog.Dialog>
}

view SiteFields(edit details: Draft<SiteDetails>, on.cancel) {
  <Field label="Name" value={edit @details.name} required autofocus/>
  <Field label="Address" value={edit @details.address}/>
  <WeekFields week={edit @details.week}/>
  <footer>
    <button class="primary">"Save site"</button>
    <button type="button" on.click={on.cancel()}>"Cancel"</button>
  </footer>
}

// The first field isn't saved. It only fills in the other seven.
view WeekFields(edit week: Draft<Week>) {
  live typed = @week.sales.map(figure => Text(figure.text()))
  live is_alike = @typed.all(text => text == @typed[0])

  <Field
    label="Usual daily sales"
    inputmode="numeric"
    placeholder={if not @is_alike { "Differs by day" }}
    value={if @is_alike { @typed.first() else "" } else { "" }}
    on.input={for edit figure in @week.sales { editing.enter(edit figure, value) }}
  />
  <fieldset class="week-fields" aria-label="Sales by weekday">
    for i, _ in @week.sales key i {
      <label>
        {wording.weekdays[i].first_bytes(3)}
        <input
          inputmode="numeric"
          aria-label="{wording.weekdays[i]}'s sales"
          value={edit @week.sales[i]}
          required
        />
      </label>
    }
  </fieldset>
  <small class="muted">
    "Count single items. A crate holds {items_per_crate}. Enter 0 for a shut day."
  </small>
}
