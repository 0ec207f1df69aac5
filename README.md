# Afternoon Top-Up Roster

Vending drivers sign up to refill sites with their leftover fresh food, capped by what each site can sell before it expires.

The dispatcher keeps each site's sales by weekday and the dates that it's closed, and posts the sites that need a top-up. Drivers join one as its key holder or as a filler, and pledge crates by use-by day. One grid shows the pledges, the room that's left for each day, and the sites that lack a key holder. A driver who lists what's in their van gets a plan of where it would sell in time, and an open visit's screen shows the dispatcher who could bring more to it. Drivers don't see that list, since vans are private. NOTES.md has the rules in full.

## How much a site takes
A **visit** is one day's top-up of one site. It's open until midnight, and confirmed while it has a key holder. Its **caps** are the site's free space, and what the site can sell by each use-by day.

The sales are an estimate, from the dispatcher's figure for each weekday. A crate holds 12 items. A site sells half of a day's figure on the afternoon of the top-up, and the whole figure on each day after. Three things leave less to sell:
- A site is **shut** on a date that the dispatcher has closed, and on a weekday whose figure is 0. It sells nothing then.
- **Earlier food** is what's left in the machines from earlier top-ups, and it has to sell too.
- A crate is **late** if it's added from 3 pm on, or its driver arrives then. It goes on sale the next morning.

## Limits
The caps go by that estimate, so there are things that they can't know.
- The app can't see real sales, or any stock that didn't come through this roster. If a machine is really empty, the dispatcher can press **Mark earlier food sold out** on its visit.
- An on-time crate gets the whole afternoon's sales, even if it arrives at 2:59 pm. A filler's crates go by their own arrival, even if the key holder doesn't come until the evening.
- An arrival that has already passed is accepted, as a blank one is.
- A visit's food only counts on later days if it ends confirmed, with a key holder at midnight. If they withdraw or are disabled after the delivery, or the visit is canceled then, that food is forgotten.
- A closing gives no warning about food that's already in the machines, which may then expire.
- Between visits, earlier food sells at the previous visit's figures. If a site stops opening on a weekday, close the next such date too.

Two small bugs are known.
- Names that differ only by a rare apostrophe, such as ʼ, ´ or ′, count as two sites. A site that's listed twice gets two sets of caps, and so can be pledged twice what it sells.
- **Usual daily sales** refuses a figure that has a comma, such as "1,200", or a space after it, though a weekday's own field accepts "1,200". Type 1200.

## Starting it

    ADMIN_EMAIL=you@example.com ADMIN_PASSWORD=a-long-password stet run --watch

Open http://127.0.0.1:8081, sign in as that admin, and press **Load sample sites**. Invite drivers and dispatchers under **People**. `stet run` prints each invitation's link in place of mailing it. The server also starts with no settings, but then nobody can sign in. Any admin can demote or disable another.

`stet test` runs the tests, and `stet prove` the proofs. The tests and `--watch` need Node 22.15 or later, the page's tests need Chromium, and test/races.py needs Python 3.9 or later.

## What's proved
The proofs below take four things as given, which are only tested:
- how much earlier food a visit has
- which of a van's crates are spare, meaning not yet pledged
- that a visit's 3 pm and midnight are the depot's own
- who is signed in, and with what role.

### Every change that's saved
These hold for any change, including kinds that are added later, and are checked again as each is saved (src/state.stet). They say nothing of what an older release saved.
- No change takes a visit's pledges over its caps.
- By the estimate, pledges that are within the caps make no more food expire on any day, whether it's their own or earlier food (src/no_waste.stet). The estimate has the limits under "Limits".
- A visit that an older release left over its caps never gets further over them. It can only lose entries, be marked sold out, be canceled or be brought within them.
- No change gives a visit a second key holder, or a filler with no crates.
- From 3 pm, no driver adds crates that expire that day, and no more of their crates count as on time.
- Nobody edits a visit's earlier food, and only a dispatcher marks it sold out or undoes that.
- A visit goes by its site's week and closed dates for as long as it's open. A shut day adds no room, and any other day counts for its own weekday's figure (src/shut_claims.stet).
- No site is posted on a day that it's shut, and no open visit's day is made shut.
- No date is closed or reopened once it has ended everywhere on Earth, or the site's visit on it is over.
- A retired site isn't posted, and a site with an open visit isn't retired.
- Only its driver writes an entry, and only they or a dispatcher can remove it.
- If someone else removes a driver's entry, or cancels the visit, a notice is saved for them, with the time that the visit closes. Only a dispatcher leaves a notice, and only its driver removes it.
- Only a dispatcher adds or changes a site, its week or its closed dates, and posts, resizes or cancels a visit.
- Once a visit's day is over, it isn't posted, changed or canceled. Its 3 pm and midnight never move.
- Only its driver changes what's in a van.

### The server's answers
These are about what the server is sent and what it replies, and not about what the page shows.
- From an up-to-date screen, an entry for an open visit is saved just as it was sent. It's refused only if it's over a cap, has more late crates than would sell, takes a key that's held, or is a filler's with no crates. A refused entry changes nothing (src/entry_claims.stet).
- A withdrawal or a release that succeeds takes the driver off the visit, and disabling a driver takes them off every open visit. That a release or a disabling leaves the other drivers on is only tested.
- A closing or reopening that's accepted changes just its own dates at its own site, from today to at most 365 days ahead. That a valid one is accepted, and that a refused one saves nothing, is only tested.
- While a notice is saved, its driver is sent it at least until its visit would have closed, whatever TZ is (src/dispatch_notices.stet). That leaves out an older release's notices. That only dismissing it or joining that site again removes it is only tested.
- The roster calls a visit confirmed exactly when it has a key holder, and gives that person's name. Its pledged total is what's saved, and the grid's room is just what the visit would take now from someone who gives no arrival time. That every visit and every other driver is listed is only tested.
- Each site that a driver's plan suggests is on the roster, and would take those crates now, with the arrival that they've saved there. It's called confirmed exactly when it has a key holder.
- The plan puts each spare crate in one stop, or leaves it over. A crate is only left over if no site would take it after those stops.

### The calculations
These are proved of the code that works them out. That the server gives it the right values, and passes on its answers, is only tested.
- A visit with no pledges is within its caps, whatever its earlier food.
- The room for a use-by day is exact: that many crates fit, and one more doesn't.
- The room that's offered is accepted, in a new entry or added to a driver's own, if nothing else has changed (src/offers.stet). That no more is accepted is proved too, except that for an addition before 3 pm it's partly only tested.
- Each line of **Could bring more** has only its driver's spare crates, and as many as the visit would take now, earliest date first. It goes by their saved arrival. A driver has no line only if none of their spare crates would fit, and the largest total is first (src/vans.stet). Leaving out disabled accounts, the names and the order of ties are only tested.
- A driver who adds just their line's crates is accepted, if nothing else has changed (src/offers.stet). That's for one line at a time, so two drivers' lines may not both fit.
- The form suggests only spare crates that would be accepted with the typed arrival, on top of the driver's saved ones, and suggests some whenever one would be (share/suggestion.stet, src/offers.stet). The proof takes it that the plan does the same for the saved arrival. That, and which crates are suggested, is only tested.
- When an entry is saved with an arrival of 3 pm or later, all its crates are late. Otherwise only those that were added from 3 pm, or were still late then, are.
- No other way of sharing a van's spare crates among the sites places more of them than the plan does (src/plan.stet). The plan may not have the fewest stops, and it counts sites that have no key holder yet.
- A van's list can be opened only for its driver or a dispatcher.

## What's checked at run time
These are checked on every change that could break them, which isn't saved if it does. They have tests too, but no proof.
- No two sites have names that differ only in case, spacing, invisible characters, or whether their apostrophes are straight or curly. One site that's listed under two different names would get two caps.
- Only a dispatcher sets someone else's name.
- A site is only posted once its other visits have closed, and never behind a later one. That keeps a visit's earlier food from going out of date.
- A new visit's hours suit its date in some time zone on Earth. It's proved that no mutation gets around this check.

## What's only tested
- Working out a visit's earlier food, including the dates that turned out closed. src/model.tests compares it with a machine that sells half a day at a time, through ten days of random steps.
- That rosters from before earlier food and lateness counted keep their pledges, that older notices still show, and that saved sites and visits get their one figure on every day (src/old_rosters.tests).
- The day that a refusal names, the shut days that it lists, and that its number for that day is the most that's accepted. src/entries.tests follows each refusal as a driver would.
- Everything on the page, including its figures, its chart, its marks on shut days, its wording and the key holder that it names. Arrivals and counts are measured in Chromium, with the longest names, from 360 to 1,440 pixels wide.
- Calls that arrive together. The store saves one change at a time, which the proofs take on trust. Each simulated race runs some 200 times or more, and one checks that whatever four people do at once is as if they had taken turns (src/races.tests). test/races.py runs 250 races of twelve drivers against the built server on four cores, and then kills and restarts it.
- That the dispatcher's valid changes and a driver's withdrawals are accepted. src/model.tests compares the server with a plain model, through a day of random steps, some from screens that are out of date.
- That a screen that's out of date can't overwrite or remove what it hasn't shown.
- Lost replies, crashes and restarts.
- That no reply tells one driver what's in another's van.
- That **Could bring more** holds no room, and that looking at it changes nothing. src/model.tests also compares it, after every step, with trying each van's crates one at a time.
- That the page shows a notice, and that it goes at midnight, or when its driver dismisses it or joins that site again. src/dispatch_notices.tests draws the time zones.
- Accounts.

Whether a site really sells as the estimate says is neither proved nor tested.

## Where things are
- share/ has the arithmetic of crates, weeks and caps, which the server and the page both use.
- src/ is the server. Start at visit.stet and earlier_food.stet, then state.stet for the saved data and its rules, and access.stet for who may do what.
- site/ is the page, which starts in site/src/app.stet.

The page uses Stet's look, icons and avatars, its dialogs, toasts and menus, and extra/data_table for all three tables. It leaves out data_table's editable `grid`, since an entry is saved whole by its own driver, and not cell by cell. It leaves out tabs and the combobox too, since each screen has its own address, and the only choice from a list is among three roles. Stet has no part for charts, so a site's chart is plain markup.

## Putting it online
For a hosting service, run `stet release --verify --target x86_64-linux-gnu` and then `stet deploy docker`, which adds a Dockerfile and out/backup. Ship everything in out/, and give it these settings. `stet doc DEPLOY BACKUPS` has the rest.
- HOST=0.0.0.0 serves other machines, and PORT is 8080 by default. HOSTS lists the names that people call it by, separated by commas, such as notes.example.com or a router's nas.lan or nas.fritz.box. The server refuses any other, apart from an address or a local name such as localhost.
- STET_BEHIND_PROXY=https says that a proxy in front of it handles TLS. With no proxy, as on a local network, set it to `none`. Passwords and cookies then travel unencrypted.
- TZ is the depot's time zone, such as Europe/London. It decides when the day turns, and when it's 3 pm. Set it before posting a site, since a visit keeps the hours that it was posted with.
- DATA is the folder that it saves in, which has to be on a disk that lasts. After the first start, set DATA_THERE=1, so that it won't start empty if that disk is missing. Back it up with `out/backup --from FOLDER --to NEW_FOLDER`, and never with cp.
- ADMIN_EMAIL and ADMIN_PASSWORD add an admin. Use an address that's yours, since its mail can reset the password. If no admin can sign in, a new address adds another.
- SMTP is the mail relay's HOST:PORT, and SMTP_LOGIN is user:password@HOST if it needs a login. MAIL_FROM is the sender's address, and SITE_URL is where a mail's links lead.
