// A row for choosing how many crates have one use-by day. Its buttons are big enough for a thumb.
import editing { Draft }
import icons { Icon }
import locale
import time
import ../../share/load { Crates, Day }
import ../../share/wording

// The children go under the day's name, as a hint.
pub view CratePicker(
  today: time.Date,
  day: Day,
  edit crates: Draft<Crates>,
  may_add: Bool,
  is_shut: Bool = false,
  children: view(),
) {
  live name = wording.day_name(today, day)
  live count = @crates.value() else 0

  fn step(by: Int) {
    if Crates.of(@count + by) is some(next) { @crates.set(next) }
  }

  <div class="crate-picker" class.chosen={@count > 0} class.shut={is_shut}>
    <div class="two-lines">
      <span>
        <strong>{@name}</strong>
        if today.plus_days(day) is some(date) {
          <small>" {locale.date(date, :month_and_day)}"</small>
        }
        if is_shut { " " <span class="badge">"Shut"</span> }
      </span>
      <small class="hint">children()</small>
    </div>
    <button
      type="button"
      class="icon"
      aria-label="One fewer for {@name}"
      disabled={@count == 0}
      on.click={step(-1)}
    >
      <Icon name={icons.minus}/>
    </button>
    <input inputmode="numeric" aria-label="Crates for {@name}" value={edit @crates}/>
    <button
      type="button"
      class="icon"
      aria-label="One more for {@name}"
      disabled={not may_add}
      on.click={step(1)}
    >
      <Icon name={icons.plus}/>
    </button>
  </div>
}
