# Afternoon Top-Up Roster

Vending drivers sign up to refill sites with their leftover fresh food, capped by what each site can sell before it expires.

The dispatcher keeps each site's sales by weekday and the dates that it's closed, and posts the sites that need a top-up. Drivers join one as its key holder or as a filler, and pledge crates by use-by day. One grid shows the pledges, the room that's left for each day, and the sites that lack a key holder. A driver who lists what's in their van gets a plan of where it would sell in time, and an open visit's screen shows the dispatcher who could bring more to it. NOTES.md has the rules, the sales estimate and the open questions.

## What the caps can't know
The caps allow for shut days, for food that's left from earlier top-ups, and for crates that come from 3 pm on, but they go by an estimate.
- The app can't see real sales, or any stock that didn't come through this roster. If a machine is really empty, the dispatcher can press **Mark earlier food sold out** on its visit.
- An on-time crate gets the whole afternoon's sales, even if it arrives at 2:59 pm.
- Between visits, earlier food sells at the previous visit's figures. If a site stops opening on a weekday, close the next such date too.

## Starting it

    ADMIN_EMAIL=you@example.com ADMIN_PASSWORD=a-long-password stet run --watch

Open http://127.0.0.1:8081, sign in as that admin, and press **Load sample sites**. Invite drivers and dispatchers under **People**. `stet run` prints each invitation's link in place of mailing it. The server also starts with no settings, but then nobody can sign in. Any admin can demote or disable another.

`stet test` runs the tests, and `stet prove` the proofs. The tests and `--watch` need Node 22.15 or later, the page's tests need Chromium, and test/races.py needs Python 3.9 or later.

## What's proved
These hold for every mutation, including any that's added later, and are also checked as each change is saved (src/state.stet). No change may skip their proofs. They're about changes, so they say nothing of rows that an older release saved.
- No change takes a visit's pledges over its space, or over what it can sell by their dates. Within those caps, the estimated sales leave just as much to expire each day as if nothing had been pledged, with the earlier food on sale too and late crates from the next morning (src/no_waste.stet). Working out that earlier food is only tested.
- If a visit was saved over its caps, it can only lose entries, be marked sold out, be canceled or be brought within them. The excess never grows.
- No change gives a visit a second key holder, or a filler with no crates.
- From a visit's last call, no driver's crates that expire that day go up, and nor do their on-time crates for any day.
- Only a dispatcher sets or removes the sold-out mark. The earlier food that's saved with a visit is the estimate's, and nobody edits it.
- A visit is posted with its site's week and closed dates, and follows those while it's open. A day that's shut adds no room, for late crates or others, and any other day counts for its own weekday's figure (src/shut_claims.stet).
- No site is posted on a day that it's shut, and no open visit's day is made shut.
- No date is closed or reopened once it has ended everywhere on Earth, or the site's visit on it has closed.
- A retired site isn't posted, and a site with an open visit isn't retired.
- Only its driver writes an entry, and only they or a dispatcher can remove it. If someone else removes it, or cancels the visit, a notice is saved for the driver. Only a dispatcher leaves a notice, and only its driver removes it.
- Only a dispatcher adds or changes a site, which includes its week and closed dates, and posts, resizes or cancels a visit.
- No visit is posted, changed or canceled from its closing time on, and its hours never move.
- Only its driver changes what's in a van.

Those rules can't read the server's time zone. That the last call and the closing time are the depot's own 3 pm and midnight is only tested.

These are proved of the server's exports. They stop at the values that an export is given and returns.
- From an up-to-date screen, an entry for an open visit is saved just as it was sent, unless it's over a cap, which includes the one on late crates, takes a key that's held, or is a filler's with no crates. A refused one changes nothing. A withdrawal or release that succeeds leaves the driver off the visit, and disabling a driver leaves them on no visit that's under way (src/entry_claims.stet).
- A closing or reopening that's accepted runs from the depot's today to at most 365 days ahead, and changes just those dates at that site. That a valid run is accepted, and that a refused one saves nothing, is only tested.
- Each visit on the roster is sent as confirmed exactly when it has a key holder, and with that person's name. Its pledged total agrees with what's saved, and the grid's room fits just the crates that it would take now with no arrival time. That every visit and every other driver is listed is only tested, and so is the room in the pledge form.
- Each site that's suggested for a van is on the roster, would take those crates now with the driver's saved arrival, and is called confirmed exactly when it has a key holder.
- Each of a van's spare crates is in one stop of the plan, or is left over. It's only left over if no site would take it after those stops. Working out what's spare is only tested.

These are proved of the functions that decide. That they're called with the right values is only tested.
- A visit with no pledges is within its caps, whatever its earlier food.
- The room for a use-by day is exact: that many crates fit, and one more doesn't.
- The crates that a visit would take are just those that are then accepted, in a new entry or added to a driver's own (src/offers.stet). For the second, it's only tested that a saved entry has no late crates before 3 pm unless its arrival is late.
- Each line of **Could bring more** has crates that its driver has spare, and that the visit would take now with their saved arrival. Adding just those to their entry, or joining with them, is accepted (src/offers.stet). A spare crate is only left out if the line's crates that are due by its day fill the room, and a driver only if none of theirs would fit. The largest total is first (src/vans.stet). Working out what's spare, leaving out disabled accounts, the names and the order of ties are only tested.
- As an entry is saved, all its crates are late if it arrives from 3 pm. Otherwise none are before the last call, and from then it's those beyond the ones that were on time.
- No other way of sharing the crates among the sites places more of them than the plan does (src/plan.stet). That doesn't say that it has the fewest stops.
- A van's list can be opened only for its driver or a dispatcher.

## What's checked at run time
These are checked on every change that could break them, which isn't saved if it does. They have tests too, but no proof.
- No two sites have names that differ only in case, spacing, apostrophes or invisible characters. One site that's listed under two different names would get two caps.
- Only a dispatcher sets someone else's name.
- A site is only posted once its other visits have closed, and never behind a later one. That keeps a visit's earlier food from going out of date.
- A new visit's hours suit its date in some time zone on Earth. It's proved that no mutation gets around this check.

## What's only tested
- Working out a visit's earlier food, including the dates that turned out closed. src/model.tests compares it with a machine that sells half a day at a time, through ten days of random steps.
- That rosters from before earlier food and lateness counted keep their pledges, and that saved sites and visits get their one figure on every day (src/old_rosters.tests).
- The day that a refusal names, and the shut days that it lists.
- Everything on the page, including its figures, its chart, its marks on shut days, its wording and the key holder that it names.
- Calls that arrive together. The store saves one change at a time, which the proofs take on trust. Each simulated race runs some 200 times or more, and one checks that whatever four people do at once is as if they had taken turns (src/races.tests). test/races.py runs 250 races of twelve drivers against the built server on four cores, and then kills and restarts it.
- That the dispatcher's valid changes and a driver's withdrawals are accepted. src/model.tests compares the server with a plain model, through a day of random steps, some from screens that are out of date.
- That a screen that's out of date can't overwrite or remove what it hasn't shown.
- Lost replies, crashes and restarts.
- That no reply tells one driver what's in another's van.
- That **Could bring more** holds no room, and that looking at it changes nothing. src/model.tests also compares it, after every step, with trying each van's crates one at a time.
- Showing notices, and accounts.

Whether a site really sells as the estimate says is neither proved nor tested.

## Where things are
- share/ has the arithmetic of crates, weeks and caps, which the server and the page both use.
- src/ is the server. Start at visit.stet and earlier_food.stet, then state.stet for the saved data and its rules, and access.stet for who may do what.
- site/ is the page, which starts in site/src/app.stet.

The page uses Stet's look, icons and avatars, its dialogs, toasts and menus, and extra/data_table for all three tables. It leaves out data_table's editable `grid`, since an entry is saved whole by its own driver, and not cell by cell. It leaves out tabs and the combobox too, since each screen has its own address, and the only choice from a list is among three roles. Stet has no part for charts, so a site's chart is plain markup.

## Putting it online
For a hosting service, run `stet release --verify --target x86_64-linux-gnu` and then `stet deploy docker`, which adds a Dockerfile and out/backup. Ship everything in out/, and give it these settings. `stet doc DEPLOY BACKUPS` has the rest.
- HOST=0.0.0.0 serves other machines, and PORT is 8080 by default. HOSTS lists the names that people call it by, separated by commas, such as notes.example.com or a router's nas.lan or nas.fritz.box. The server refuses any other, apart from an address or a local name such as localhost.
- STET_BEHIND_PROXY=https says that a proxy in front of it handles TLS. With no proxy, as on a local network, set it to `none`. Passwords and cookies then travel unencrypted.
- TZ is the depot's time zone, such as Europe/London. It decides when the day turns, and when it's 3 pm. Set it before posting a site, since a visit keeps the hours that it was posted with.
- DATA is the folder that it saves in, which has to be on a disk that lasts. After the first start, set DATA_THERE=1, so that it won't start empty if that disk is missing. Back it up with `out/backup --from FOLDER --to NEW_FOLDER`, and never with cp.
- ADMIN_EMAIL and ADMIN_PASSWORD add an admin. Use an address that's yours, since its mail can reset the password. If no admin can sign in, a new address adds another.
- SMTP is the mail relay's HOST:PORT, and SMTP_LOGIN is user:password@HOST if it needs a login. MAIL_FROM is the sender's address, and SITE_URL is where a mail's links lead.
