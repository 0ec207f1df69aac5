// What only a dispatcher can do to a visit.
import calls
import editing { Draft }
import router
import widgets/dialog
import widgets/toasts
import ../../src/posting
import ../../src/roster { ShownVisit }
import ./layout { Field }

pub view DispatchTools(visit: ShownVisit) {
  <section class="card stack">
    <h2>"Dispatch"</h2>
    <div class="row dispatch-tools">
      <SpaceForm visit={visit}/>
      <CancelButton visit={visit}/>
    </div>
    if visit.is_sold_out or visit.earlier_items.sum() > 0 { <SoldOutButton visit={visit}/> }
  </section>
}

view SoldOutButton(visit: ShownVisit) {
  <button
    on.click={await Server.posting.set_sold_out(visit.date, visit.site_id, not visit.is_sold_out)}
  >
    if visit.is_sold_out { "Undo the sold-out mark" } else { "Mark earlier food sold out" }
  </button>
}

view SpaceForm(visit: ShownVisit) {
  var draft = Draft.of(visit.capacity.space)

  <form
    class="row"
    edits={edit @draft}
    key={visit.site_id}
    on.submit={
      await Server.posting.set_space(visit.date, visit.site_id, form)
      toasts.show("The space at {visit.name} is saved.", kind: :success)
    }
  >
    <Field label="Space, in crates" inputmode="numeric" value={edit @draft} required/>
    <button>"Save space"</button>
  </form>
}

view CancelButton(visit: ShownVisit) {
  live signups = visit.crew.map(member => member.signup).sorted_by(signup => signup.driver_id[..])
  live decision = calls.deciding_on(@signups)
  live effect = if visit.crew.is_empty() {
    "Nobody has joined it."
  } else {
    "This releases {visit.crew.size.with_noun("driver", "drivers")}, who will see a notice."
  }

  <button
    class="end"
    on.click={
      question = "Cancel the visit to {visit.name}?"
      if await dialog.confirm(
        question,
        detail: @effect,
        accept: "Cancel it",
        decline: "Keep it",
        is_destructive: true,
      ) {
        await Server.posting.cancel(visit.date, visit.site_id, @decision.seen)
        router.push("/")
      }
    }
  >
    "Cancel visit"
  </button>
}
