// Pieces of a visit that several screens show.
import icons { Icon }
import locale
import time
import ../../share/load { Load, day_count }
import ../../share/wording
import ../../src/entries { Entry }
import ../../src/roster { ShownVisit }

// The user's own entry, or none if they haven't joined.
pub fn my_entry(visit: ShownVisit) -> Entry? {
  visit.crew.first_where(member => member.is_me)?.signup.entry
}

pub view KeyStatus(visit: ShownVisit) {
  <div class="two-lines key-status">
    if visit.key_holder is some(holder) {
      <span class="status success">"Confirmed"</span>
      <small>
        <Icon name={icons.key_round}/>
        <span>
          <bdi>{holder.name}</bdi>
          if holder.signup.entry.arrives is some(arrives) {
            ", " <span class="arrival">{locale.time(arrives)}</span>
          }
        </span>
      </small>
    } else {
      <span class="badge warning">
        <Icon name={icons.key_round}/>
        if visit.is_open { "Needs a key holder" } else { "Had no key holder" }
      </span>
    }
  </div>
}

// How much of the site's space has been pledged.
pub view SpaceBar(visit: ShownVisit) {
  <div class="space">
    <span>"{visit.pledged} of {visit.capacity.space}"</span>
    <div class="bar"><div style.width="{100 * visit.pledged / visit.capacity.space}%"></div></div>
  </div>
}

// The crates for each use-by day, as in "2 × Tue".
pub view LoadChips(date: time.Date, load: Load) {
  <span class="chips load">
    if load.is_empty() { <span class="muted">"No crates"</span> }
    for day in 0..day_count if load.by_day[day] > 0 {
      <span class="badge">"{load.by_day[day]} × {wording.short_day_name(date, day)}"</span>
    }
  </span>
}
