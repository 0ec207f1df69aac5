@import "stet/look";

/* Lettuce green on warm grays. Amber is kept for a site that lacks a key holder. */
@palette { color: #2f7d32; gray: warm }

.sign-in { width: 100%; max-width: 24rem; margin-inline: auto }
.emblem {
  width: 3rem;
  height: 3rem;
  padding: 0.6rem;
  border-radius: 0.75rem;
  background: var(--primary);
  color: var(--primary-foreground);
}
.signed-out { visibility: hidden }
.sign-in-again { width: 26rem; border: 0; background: none; box-shadow: none }
.sign-in-again[open] { display: grid; gap: 1rem }
.sign-in-again > .row { order: -1 }
.sign-in-again::backdrop { background: var(--background) }
fieldset[name=code] { display: contents }

.account, .person {
  display: flex;
  align-items: center;
  gap: 0.5rem;
  color: inherit;
  text-decoration: none;
}
.account .ellipsis { max-width: 20vw }
.ellipsis { overflow: hidden; text-overflow: ellipsis; white-space: nowrap }
.two-lines { display: grid; line-height: 1.3 }
.two-lines small { color: var(--muted-foreground); font-weight: 400 }
.post-form > div { flex: none; width: 6.5rem }
.week-fields { position: relative; display: grid; grid-template-columns: repeat(7, 1fr); gap: 0.25rem }
.week-fields label { display: block; text-align: center }
.week-fields input { width: 100%; min-width: 0; padding-inline: 0; text-align: center }
.week-fields .field-error { grid-column: 1 / -1; order: 1 }
/* One mistyped figure fills all seven fields, and its message need only be seen once. */
.week-fields .field-error ~ .field-error { position: absolute; clip-path: inset(50%) }

/* The dispatch grid */
.stats + * { margin-top: 1.5rem }
@media (max-width: 40rem) {
  .stats { grid-template-columns: repeat(4, auto); gap: 0.75rem }
  .stats dt { font-size: 0.75rem; white-space: nowrap }
  .stats dd { font-size: 1.25rem; white-space: nowrap }
}
.chips { display: flex; flex-wrap: wrap; gap: 0.25rem }
.key-status { justify-items: start }
.key-status small { display: flex; align-items: center; gap: 0.3rem }
/* A long name wraps or is cut short, so that the arrival or the count after it shows whole. */
.key-status small, .duties small { white-space: normal; overflow-wrap: anywhere }
.arrival { white-space: nowrap }
.badge.driver { display: grid; grid-template-columns: minmax(0, auto) max-content; max-width: 100% }
.space { display: grid; gap: 0.25rem; min-width: 3.5rem }
.bar { height: 0.375rem; border-radius: 1rem; background: var(--border); overflow: hidden }
.bar > div { height: 100%; background: var(--primary) }

.room-strip { display: flex; gap: 2px; margin: 0; padding: 0; list-style: none }
.room-strip li {
  display: grid; flex: 1; align-content: start; padding: 0.2rem 0; border-radius: 0.3rem;
  text-align: center; line-height: 1.2;
  background: color-mix(in oklab, var(--primary) 13%, var(--background));
}
.room-strip li.plenty { background: color-mix(in oklab, var(--primary) 30%, var(--background)) }
.room-strip li.none { background: var(--muted); color: var(--muted-foreground) }
.room-strip li.none b { font-weight: 400 }
.room-strip li.shut, .sales-chart .shut .limit {
  background-image: repeating-linear-gradient(
    135deg, transparent 0 4px, color-mix(in oklab, var(--background) 60%, transparent) 4px 7px
  );
}
.room-strip small { font-size: 0.68rem; color: inherit }

/* A visit */
.back {
  display: flex;
  align-items: center;
  width: fit-content;
  color: var(--muted-foreground);
  text-decoration: none;
}
.back + header { margin-top: 0.5rem }
.panels {
  display: grid;
  grid-template-columns: repeat(auto-fit, minmax(min(100%, 26rem), 1fr));
  gap: 1rem;
  align-items: start;
}
.panels > .stack { --gap: 1rem }
.panels > .stack:only-child { display: contents }

.sales-chart { display: flex; gap: 0.4rem; margin: 0; padding: 0; list-style: none }
.sales-chart li { display: grid; flex: 1; align-content: start; gap: 0.25rem; text-align: center }
.sales-chart b { font-size: 0.75rem; font-weight: 500 }
.sales-chart .column { position: relative; height: 6.5rem; border-bottom: 1px solid var(--border) }
.sales-chart .column > div { position: absolute; inset: auto 0 0; border-radius: 0.3rem 0.3rem 0 0 }
.limit { background: color-mix(in oklab, var(--primary) 30%, var(--card)) }
.due { background: var(--primary) }
.legend {
  display: flex;
  flex-wrap: wrap;
  gap: 0.25rem 1rem;
  font-size: 0.8rem;
  color: var(--muted-foreground);
}
.legend i {
  display: inline-block;
  width: 0.7rem;
  height: 0.7rem;
  margin-inline-end: 0.35rem;
  border-radius: 2px;
}

.card > h2 { margin-bottom: 0 }

/* Choosing crates */
.duties { display: grid; grid-template-columns: 1fr 1fr; gap: 0.5rem }
.duties label {
  display: flex;
  align-items: start;
  gap: 0.5rem;
  padding: 0.6rem 0.75rem;
  border: 1px solid var(--border);
  border-radius: var(--radius);
}
.duties label:has(:checked) {
  border-color: var(--primary);
  background: color-mix(in oklab, var(--primary) 8%, transparent);
}
.pickers { display: grid; gap: 0 }
.crate-picker {
  display: grid;
  grid-template-columns: 1fr auto 3.5rem auto;
  align-items: center;
  gap: 0 0.3rem;
  padding-block: 0.35rem;
}
.crate-picker + .crate-picker { border-top: 1px solid var(--border) }
.crate-picker strong { display: inline-block; font-weight: 500 }
.crate-picker strong::first-letter { text-transform: uppercase }
.crate-picker input {
  width: 100%;
  min-width: 0;
  padding-inline: 0;
  text-align: center;
  color: var(--muted-foreground);
}
.crate-picker.chosen input { color: inherit; font-weight: 700; border-color: var(--primary) }
.crate-picker .field-error { grid-column: 1 / -1; order: 1 }

/* Join and the arrival stay in view while their form is, above a phone's nav. */
.entry-form > .save-bar {
  position: sticky;
  bottom: var(--look-bottom-bar, 0px);
  display: grid;
  grid-template-columns: 1fr 1fr;
  align-items: end;
  gap: 0.5rem;
  margin-block: -0.5rem;
  padding-block: 0.5rem;
  background: var(--card);
  box-shadow: 0 -0.5rem 0.5rem -0.5rem rgb(0 0 0 / 35%);
}
/* Neither bar may cover a refusal, or the field that has the focus. */
html:has(.entry-form) { scroll-padding-bottom: 11rem }

/* Dispatch */
.notice-list { display: grid; gap: 0.5rem; width: min(71rem, 100% - 2rem); margin-inline: auto }
.notice-list:has(.alert) { padding-top: 1rem }
.notice-list .alert {
  display: flex;
  align-items: center;
  justify-content: space-between;
  gap: 1rem;
}
.dispatch-tools, .dispatch-tools form { align-items: end }
.dispatch-tools form > button { align-self: end }
.dispatch-tools form > div { flex: none; width: 8rem }

/* A van */
#plan:focus { outline: none }
.from-van, .left-over { display: flex; flex-wrap: wrap; align-items: center; gap: 0.4rem 0.6rem }
.van-summary {
  display: flex;
  align-items: center;
  gap: 0.75rem;
  padding: 0.6rem 0.9rem;
  border-radius: var(--radius);
  background: color-mix(in oklab, var(--primary) 10%, var(--background));
}
.van-summary > :not(p) { flex: none }
.van-summary p { margin: 0 }
.raised { background: var(--card); box-shadow: 0 0 0 1px var(--border) }
.plan > li, .my-visits > li { align-items: center }
.my-visits .key-status { flex: none; max-width: 100% }
.list .load { margin-top: 0.3rem }
.from-van .badge, .left-over .badge { background: var(--card) }
.van-fit.planned {
  padding: 0.3rem 0.6rem;
  border-radius: 1rem;
  background: var(--primary);
  color: var(--primary-foreground);
  font-weight: 600;
}
.spare-vans {
  display: grid;
  grid-template-columns: repeat(auto-fill, minmax(13rem, 1fr));
  gap: 0.75rem;
  margin: 0;
  padding: 0;
}
.spare-vans li { --gap: 0.4rem; padding: 0.75rem }
