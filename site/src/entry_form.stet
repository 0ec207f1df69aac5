// The form in which a driver joins a visit, or changes their entry.
import drafts
import editing { Draft }
import time
import widgets/toasts
import ../../share/lateness
import ../../share/load { Day, Load, day_count }
import ../../share/suggestion { Standing }
import ../../src/entries { Entry }
import ../../src/roster { ShownVisit }
import ../../src/vans { Advice }
import ./crate_picker { CratePicker }
import ./layout { Field }
import ./visit_parts { LoadChips, my_entry }

pub view EntryForm(visit: ShownVisit, advice: Advice) {
  live saved = my_entry(visit)
  var draft = Draft.of(@saved).preset((edit new) => if @saved is none { new.set(Entry {}) })

  // A field that's blank or mistyped stands for no crates, and the others still count.
  live chosen = Load { by_day: @draft.load.by_day.map(crates => crates.value() else 0) }
  live room = visit.room_without_me.after(@chosen)
  live arrives = @draft.arrives.value() else none
  live on_time_limit = lateness.on_time_limit(@arrives, visit.is_past_last_call, visit.my_on_time)
  live late = @chosen.minus(@on_time_limit else @chosen)
  live suggested = suggested_for(visit, advice, @saved else Entry {}, @arrives)
  live with_suggested = @suggested.plus(@saved?.load else Load {})
  live days_to_raise = List.filled_by(day_count, day => day).filter(day => {
    @suggested.by_day[day] > 0 and @chosen.by_day[day] < @with_suggested.by_day[day]
  })

  // How much of this room is left once the late crates have to fit their own cap.
  fn allowing_for_lateness(more: Int, day: Day) -> Int {
    if not visit.late_room_without_me.fits(Load {}) { return min(more, 0) }
    limit = @on_time_limit else return more

    // A day can't have more late crates too many than it has late crates.
    more_late = max(visit.late_room_without_me.after(@late).for_day(day), -@late.by_day[day])
    min(more, limit.minus(@chosen).by_day[day] + more_late)
  }

  fn add_suggested() {
    for day in @days_to_raise { @draft.load.by_day[day].set(@with_suggested.by_day[day]) }
  }

  <form
    class="card entry-form"
    edits={edit @draft}
    key={visit.site_id}
    on.submit={
      await Server.entries.save(visit.date, visit.site_id, form)
      toasts.show("Your entry at {visit.name} is saved.", kind: :success)
    }
  >
    <h2>
      if @saved is none { "Join this visit" } else { "Your entry" }
    </h2>
    <DutyChoice visit={visit} duty={edit @draft.duty}/>
    if not @suggested.is_empty() {
      <div class="alert success from-van">
        <p>"In your van, these would sell here:"</p>
        <LoadChips date={visit.date} load={@suggested}/>
        <button
          type="button"
          class="small raised end"
          disabled={@days_to_raise.is_empty()}
          on.click={add_suggested()}
        >
          "Add them"
        </button>
      </div>
    }
    <fieldset class="pickers">
      <legend>"Crates, by use-by day"</legend>
      for day in 0..day_count {
        is_too_late =
          day == 0 and @on_time_limit is some(limit) and @chosen.by_day[0] >= limit.by_day[0]

        // If the others' pledges are over any cap, no day has room.
        more_if_on_time = min(@room.for_day(day), visit.room_without_me.offered_for(day))
        more = allowing_for_lateness(more_if_on_time, day)
        <CratePicker
          today={visit.date}
          day={day}
          crates={edit @draft.load.by_day[day]}
          may_add={more > 0 and not is_too_late}
          is_shut={visit.capacity.outlook.is_shut_on(day)}
        >
          <RoomHint more={more} chosen={@chosen.by_day[day]} is_too_late={is_too_late}/>
        </CratePicker>
      }
    </fieldset>
    <drafts.Autosave name="entry"/>
    <div class="save-bar">
      <Field label="Arriving at (optional)" type="time" value={edit @draft.arrives}/>
      <button class="primary">
        if @saved is none { "Join" } else { "Save changes" }
      </button>
    </div>
  </form>
}

// What else in their van would sell here, with the arrival that they've typed.
fn suggested_for(
  visit: ShownVisit,
  advice: Advice,
  saved: Entry,
  arrives: time.TimeOfDay?,
) -> Load {
  // After TZ is changed, an open visit may count its use-by days from another date than the van.
  if advice.date != visit.date { return Load {} }
  sites = advice.stops + advice.alternatives
  planned = sites.first_where(it => it.site_id == visit.site_id)?.load else Load {}
  standing = Standing {
    room: visit.room_without_me,
    late_room: visit.late_room_without_me,
    saved: saved.load,
    on_time: visit.my_on_time,
    is_past_last_call: visit.is_past_last_call,
  }

  (as_saved, as_typed) = (standing.room_to_add(saved.arrives), standing.room_to_add(arrives))
  suggestion.for_arrival(advice.spare, planned, as_saved, as_typed)
}

view DutyChoice(visit: ShownVisit, edit duty: Draft<entries.Duty>) {
  live other_holder = if visit.key_holder?.is_me == true { none } else { visit.key_holder }

  <fieldset class="duties" aria-label="Your part">
    <label>
      <input type="radio" aria-label="Filler" value="filler" checked={edit @duty}/>
      <span class="two-lines"><strong>"Filler"</strong><small>"You bring crates."</small></span>
    </label>
    <label>
      <input
        type="radio"
        aria-label="Key holder"
        value="key_holder"
        checked={edit @duty}
        disabled={@other_holder is not none}
      />
      <span class="two-lines">
        <strong>"Key holder"</strong>
        <small>
          if @other_holder is some(holder) {
            "{holder.name} has the key."
          } else {
            "You open the machines, with or without crates."
          }
        </small>
      </span>
    </label>
  </fieldset>
}

// `more` is the room that's left after all that the driver has chosen, so it may be negative.
view RoomHint(more: Int, chosen: Int, is_too_late: Bool) {
  if more < 0 and chosen > 0 {
    <span class="danger">"{min(-more, chosen)} too many"</span>
  } else if is_too_late {
    "Too late to sell"
  } else if more <= 0 {
    if chosen > 0 { "No more room" } else { "No room" }
  } else {
    <span class="success">
      if chosen > 0 { "Room for {more} more" } else { "Room for {more}" }
    </span>
  }
}
