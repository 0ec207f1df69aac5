// The form in which a driver joins a visit, or changes their entry.
import drafts
import editing { Draft }
import time
import widgets/toasts
import ../../share/load { Load, day_count }
import ../../share/standing { Hint, Standing }
import ../../share/suggestion
import ../../src/entries { Entry }
import ../../src/roster { ShownVisit }
import ../../src/vans { Advice }
import ./crate_picker { CratePicker }
import ./layout { Field }
import ./visit_parts { LoadChips, my_entry }

pub view EntryForm(visit: ShownVisit, advice: Advice) {
  live saved = my_entry(visit)
  var draft = Draft.of(@saved).preset((edit new) => if @saved is none { new.set(Entry {}) })

  // A field that's blank or mistyped stands for no crates, and the others still count.
  live chosen = Load { by_day: @draft.load.by_day.map(crates => crates.value() else 0) }
  live arrives = @draft.arrives.value() else none
  live standing = standing_at(visit)
  live suggested = suggested_for(visit, advice, @standing, @arrives)
  live with_suggested = @suggested.plus(@standing.saved)
  live days_to_raise = List.filled_by(day_count, day => day).filter(day => {
    @suggested.by_day[day] > 0 and @chosen.by_day[day] < @with_suggested.by_day[day]
  })

  fn add_suggested() {
    for day in @days_to_raise { @draft.load.by_day[day].set(@with_suggested.by_day[day]) }
  }

  <form
    class="card entry-form"
    edits={edit @draft}
    key={visit.site_id}
    on.submit={
      await Server.entries.save(visit.date, visit.site_id, form)
      toasts.show("Your entry at {visit.name} is saved.", kind: :success)
    }
  >
    <h2>
      if @saved is none { "Join this visit" } else { "Your entry" }
    </h2>
    <DutyChoice visit={visit} duty={edit @draft.duty}/>
    if not @suggested.is_empty() {
      <div class="alert success from-van">
        <p>"In your van, these would sell here:"</p>
        <LoadChips date={visit.date} load={@suggested}/>
        <button
          type="button"
          class="small raised end"
          disabled={@days_to_raise.is_empty()}
          on.click={add_suggested()}
        >
          "Add them"
        </button>
      </div>
    }
    <fieldset class="pickers">
      <legend>"Crates, by use-by day"</legend>
      for day in 0..day_count {
        hint = @standing.hint(day, @chosen, @arrives)
        <CratePicker
          today={visit.date}
          day={day}
          crates={edit @draft.load.by_day[day]}
          may_add={hint is :room_for(_)}
          is_shut={visit.capacity.outlook.is_shut_on(day)}
        >
          <RoomHint hint={hint} has_crates={@chosen.by_day[day] > 0}/>
        </CratePicker>
      }
    </fieldset>
    <drafts.Autosave name="entry"/>
    <div class="save-bar">
      <Field label="Arriving at (optional)" type="time" value={edit @draft.arrives}/>
      <button class="primary">
        if @saved is none { "Join" } else { "Save changes" }
      </button>
    </div>
  </form>
}

fn standing_at(visit: ShownVisit) -> Standing {
  Standing {
    room: visit.room_without_me,
    late_room: visit.late_room_without_me,
    saved: my_entry(visit)?.load else Load {},
    on_time: visit.my_on_time,
    is_past_last_call: visit.is_past_last_call,
  }
}

// What else in their van would sell here, with the arrival that they've typed.
fn suggested_for(
  visit: ShownVisit,
  advice: Advice,
  standing: Standing,
  arrives: time.TimeOfDay?,
) -> Load {
  // After TZ is changed, an open visit may count its use-by days from another date than the van.
  if advice.date != visit.date { return Load {} }
  sites = advice.stops + advice.alternatives
  planned = sites.first_where(it => it.site_id == visit.site_id)?.load else Load {}
  as_saved = standing.room_to_add(my_entry(visit)?.arrives)
  suggestion.for_arrival(advice.spare, planned, as_saved, standing.room_to_add(arrives))
}

view DutyChoice(visit: ShownVisit, edit duty: Draft<entries.Duty>) {
  live other_holder = if visit.key_holder?.is_me == true { none } else { visit.key_holder }

  <fieldset class="duties" aria-label="Your part">
    <label>
      <input type="radio" aria-label="Filler" value="filler" checked={edit @duty}/>
      <span class="two-lines"><strong>"Filler"</strong><small>"You bring crates."</small></span>
    </label>
    <label>
      <input
        type="radio"
        aria-label="Key holder"
        value="key_holder"
        checked={edit @duty}
        disabled={@other_holder is not none}
      />
      <span class="two-lines">
        <strong>"Key holder"</strong>
        <small>
          if @other_holder is some(holder) {
            "{holder.name} has the key."
          } else {
            "You open the machines, with or without crates."
          }
        </small>
      </span>
    </label>
  </fieldset>
}

view RoomHint(hint: Hint, has_crates: Bool) {
  match hint {
    :too_many(excess) => <span class="danger">"{excess} too many"</span>
    :too_late => "Too late to sell"
    :no_room => if has_crates { "No more room" } else { "No room" }
    :room_for(more) => {
      <span class="success">
        if has_crates { "Room for {more} more" } else { "Room for {more}" }
      </span>
    }
  }
}
