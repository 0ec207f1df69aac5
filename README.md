# Afternoon Top-Up Roster

Vending drivers sign up to refill sites with their leftover fresh food, capped by what each site can sell before it expires.

The dispatcher posts the sites that need a top-up. Drivers join one as its key holder or as a filler, and pledge crates by use-by day. One grid shows the pledges, the room that's left for each day, and the sites that lack a key holder. A driver who lists what's in their van gets a plan of where it would sell in time. NOTES.md has the rules, the sales estimate and the open questions.

## Starting it

    ADMIN_EMAIL=you@example.com ADMIN_PASSWORD=a-long-password stet run --watch

Open http://127.0.0.1:8081, sign in as that admin, and press **Load sample sites**. Invite drivers and dispatchers under **People**. `stet run` prints each invitation's link in place of mailing it. The server also starts with no settings, but then nobody can sign in. Any admin can demote or disable another.

`stet test` runs the tests, and `stet prove` the proofs. The tests and `--watch` need Node 22.15 or later, and the page's tests need Chromium.

## What's proved
These hold for every mutation, including any that's added later, and are also checked as each change is saved (src/state.stet):
- No change takes a site's pledges over its space, or over what it can sell by their dates. Within those caps, the estimated sales leave no pledged crate to expire (src/no_waste.stet).
- No change gives a visit a second key holder.
- Only its driver writes an entry, and only they or a dispatcher can remove it.
- Only a dispatcher adds or changes a site, and posts, resizes or cancels a visit.
- A visit never changes after its closing time. That this is the depot's midnight is only tested.
- Only its driver changes what's in a van.

These are proved of the functions that decide. That the server calls them with the right values is only tested.
- An entry is accepted unless it's over a cap, takes a key that's held, adds today's food after the last call, or is a filler's with no crates. A refused one leaves the visit as it was.
- The room for a use-by day is exact: that many crates fit, and one more doesn't.
- A visit is reported as confirmed exactly when it has a key holder.
- A plan's stops each fit their site, and together use no more than the van has spare.
- A van's list can be opened only for its driver or a dispatcher.

## What's only tested
- Everything on the page, including its figures, its chart and its wording.
- Pledges that arrive together. The store saves one change at a time, which the proofs take on trust, and the tests race five drivers.
- Screens that are out of date, lost replies, crashes and restarts.
- That a plan places as many crates as any could, against a search of every choice for small vans.
- That no reply tells one driver what's in another's van.
- Notices, the reminder of earlier top-ups, unique site names, accounts, and releasing a disabled driver's entries.

Whether a site really sells as the estimate says is neither proved nor tested.

## Where things are
- share/ has the arithmetic of crates and caps, which the server and the page both use.
- src/ is the server. Start at visit.stet, then state.stet for the saved data and its rules, and access.stet for who may do what.
- site/ is the page, which starts in site/src/app.stet.

The page uses Stet's look, icons and avatars, its dialogs, toasts and menus, and extra/data_table for all three tables. It leaves out data_table's editable `grid`, since an entry is saved whole by its own driver, and not cell by cell. It leaves out tabs and the combobox too, since each screen has its own address, and the only choice from a list is among three roles. Stet has no part for charts, so a site's chart is plain markup.

## Putting it online
For a hosting service, run `stet release --verify --target x86_64-linux-gnu` and then `stet deploy docker`, which adds a Dockerfile and out/backup. Ship everything in out/, and give it these settings. `stet doc DEPLOY BACKUPS` has the rest.
- HOST=0.0.0.0 serves other machines, and PORT is 8080 by default. HOSTS lists the names that people call it by, separated by commas, such as notes.example.com or a router's nas.lan or nas.fritz.box. The server refuses any other, apart from an address or a local name such as localhost.
- STET_BEHIND_PROXY=https says that a proxy in front of it handles TLS. With no proxy, as on a local network, set it to `none`. Passwords and cookies then travel unencrypted.
- TZ is the depot's time zone, such as Europe/London. It decides when the day turns, and when it's 3 pm.
- DATA is the folder that it saves in, which has to be on a disk that lasts. After the first start, set DATA_THERE=1, so that it won't start empty if that disk is missing. Back it up with `out/backup --from FOLDER --to NEW_FOLDER`, and never with cp.
- ADMIN_EMAIL and ADMIN_PASSWORD add an admin. Use an address that's yours, since its mail can reset the password. If no admin can sign in, a new address adds another.
- SMTP is the mail relay's HOST:PORT, and SMTP_LOGIN is user:password@HOST if it needs a login. MAIL_FROM is the sender's address, and SITE_URL is where a mail's links lead.
