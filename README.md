# Afternoon Top-Up Roster

By noon, vending drivers have crates of sandwiches left in their vans, while machines across town stand empty. This web app matches the two, and caps what each site is promised by what it can hold, and can sell before the food expires.

The **dispatcher** keeps a list of sites, and each day posts the ones that need a top-up. One day's top-up of one site is a **visit**, which is open until midnight. Drivers join it and pledge crates by use-by day. One of them is the **key holder**, who opens the machines, and the others are **fillers**. A visit is confirmed while it has a key holder.

One grid shows the pledges, the room that's left, and the sites that still lack a key holder. A driver who lists what's in their van gets a plan of where it would sell in time. The dispatcher also sees what's still in the vans, and who could bring more to each visit. NOTES.md has the rules in full.

## Try it
This example works on any day and at any hour. Start the server from this folder:

    ADMIN_EMAIL=you@example.com ADMIN_PASSWORD=a-long-password stet run

1. Open http://127.0.0.1:8080, sign in with that email and password, and press **Load sample sites**.
2. Post a site. Under **Sites**, type 6 as the free crates at Bus Interchange, and press its **Post**.
3. Invite a driver. Under **People**, press **Invite someone**, enter Ann and ann@example.com, and press **Invite**. The server prints her invitation in the terminal, in place of mailing it.
4. Copy the link in that invitation, without its quotes, into a private window. Type a-long-password, press **Set password** and then **Sign in with it**, and sign in as ann@example.com.
5. Pledge as Ann. Open Bus Interchange, choose **Key holder**, type 2 crates for tomorrow, and press **Join**.
6. Go to **Roster** in the first window. Bus Interchange is now **Confirmed**, with 2 of 6 crates pledged.

Each day starts with an empty roster, so if midnight passes while you're trying this, post the site again. The server saves everything in data/. To start over, stop it and delete that folder.

## How much a site takes
A visit's **caps** are the site's free space, and what the site can sell by each use-by day.

The sales are an estimate, from the dispatcher's figure for each weekday. A crate holds 12 items. A site sells half of a day's figure on the afternoon of the top-up, and the whole figure on each day after. Three things leave less to sell:
- A site is **shut** on a date that the dispatcher has closed, and on a weekday whose figure is 0. It sells nothing then.
- **Earlier food** is what's left in the machines from earlier top-ups, and it has to sell too.
- A crate is **late** if it's added from 3 pm on, or its driver arrives then. It goes on sale the next morning.

## Limits
The caps go by that estimate, so there are things that they can't know.
- The app can't see real sales, or any stock that didn't come through this roster. If a machine is really empty, the dispatcher can press **Mark earlier food sold out** on its visit.
- An on-time crate gets the whole afternoon's sales, even if it arrives at 2:59 pm. A filler's crates go by their own arrival, even if the key holder doesn't come until the evening.
- An arrival that has already passed is accepted, as a blank one is.
- A visit's food only counts on later days if it ends confirmed, with a key holder at midnight. If they withdraw or are disabled after the delivery, or the visit is canceled then, that food is forgotten.
- A closing gives no warning about food that's already in the machines, which may then expire.
- Between visits, earlier food sells at the previous visit's figures. If a site stops opening on a weekday, close the next such date too.

Two small bugs are known.
- Names that differ only by a rare apostrophe, such as ʼ, ´ or ′, count as two sites. A site that's listed twice gets two sets of caps, and so can be pledged twice what it sells.
- **Usual daily sales** refuses a figure that has a comma, such as "1,200", or a space after it, though a weekday's own field accepts "1,200". Type 1200.

## What's proved, and what's only tested
Stet proves a claim for every input, while a test only tries some. Whether a site really sells as the estimate says is neither proved nor tested.

The proofs take it on trust that the store saves one change at a time. They also rely on four things that are only tested: how much earlier food a visit has, which of a van's crates aren't pledged yet, when the depot's 3 pm and midnight are, and who is signed in with what role.

### Proved of every change that's saved
These hold for any kind of change, even one that's added later (src/state.stet). They say nothing of what an older release saved.
- **The caps hold.** No change takes a visit's pledges over its caps. From 3 pm, nobody adds crates that expire that day, and no more crates count as on time.
- **The crew is sound.** No change gives a visit a second key holder, or a filler with no crates.
- **Drivers alter only what's theirs.** Only its driver writes an entry or a van's list, and only they or a dispatcher can remove an entry. If someone else removes it, or cancels the visit, a notice is saved for the driver.
- **Only a dispatcher runs the sites.** Nobody else adds or changes a site, posts, resizes or cancels a visit, or marks earlier food sold out.
- **An open visit follows its site.** It goes by the site's figures and closed dates. A shut or retired site isn't posted, and while a visit is open, its day isn't made shut and its site isn't retired.
- **A finished visit stays as it was.** Once its day is over, a visit isn't changed or canceled, and its hours never move.

### Proved of the server's answers
- **An entry is refused only for a good reason.** From an up-to-date screen, an entry for an open visit is saved just as it was sent, unless it would break the caps, takes a key that's held, or is a filler's with no crates. A refused entry changes nothing.
- **Leaving works.** A withdrawal or a release that succeeds takes the driver off the visit, and disabling a driver takes them off every open visit.
- **The roster is true to each visit that it lists.** It calls one confirmed exactly when it has a key holder. Its pledged total is what's saved, and its room is just what the visit would take now from a newcomer who gives no arrival time.
- **A driver's plan can be followed.** Each site in it would take those crates now, with the driver's saved arrival. A crate is only left over if no site would take it after those stops.
- **A notice gets through.** While one that this release saved is kept, its driver is sent it at least until the visit would have closed.

### Proved of the calculations
That the server and the page give these the right values, and pass on their answers, is only tested.
- **The caps prevent waste.** By the estimate, pledges that are within the caps make no more food expire, whether it's their own or earlier food (src/no_waste.stet). A shut day adds no room.
- **What's offered is accepted,** if nothing else has changed (src/offers.stet). That covers the grid's room for a newcomer, and any one line of **Could bring more**. It covers the form's suggestion too, provided that the plan was right for the driver's saved arrival, which is only tested.
- **No plan places more crates** than the one that's given (src/plan.stet), though another may have fewer stops.
- **A van's list is opened only for its driver or a dispatcher.**

### Checked as each change is saved, but not proved
The server won't save a change that gives two sites the same name, posts a site while its other visit is open or behind a later one, or lets a driver set someone else's name.

### Only tested
The code has some smaller claims too, but take anything that isn't listed above as only tested. These are the main parts.
- **The page** is tested in scenes, which open it for each person and read back its figures and wording. That includes the form's hints. Some scenes measure the layout in Chromium, from 360 to 1,440 pixels wide.
- **Earlier food, and the dispatcher's changes being accepted,** are compared with a plain model through days of random steps, some from screens that are out of date (src/model.tests).
- **Calls that arrive together** are raced in a simulation (src/races.tests), and against the built server, which is then killed and restarted (test/races.py).
- **A refusal's day and number** are followed as a driver would follow them (src/refusals.tests).
- **Data from older releases** is opened and used (src/old_rosters.tests).
- **Accounts, lost replies and crashes** have scenes too. So do changes of TZ, when a notice goes, and that no reply tells one driver what's in another's van.

## Working on it
`stet test` runs the tests, and `stet prove` the proofs. `stet run --watch` follows your edits, and serves the page at port 8081, so change 8080 to that in an invitation's link. The tests and `--watch` need Node 22.15 or later, the page's tests need Chromium, and test/races.py needs Python 3.9 or later.

- share/ has the arithmetic of crates, weeks and caps, which the server and the page both use.
- src/ is the server. Start at visit.stet and earlier_food.stet, then state.stet for the saved data and its rules, and access.stet for who may do what.
- site/ is the page, which starts in site/src/app.stet.

The page uses Stet's look, icons and avatars, its dialogs, toasts and menus, and extra/data_table for all three tables. It leaves out data_table's editable `grid`, since an entry is saved whole by its own driver, and not cell by cell. It leaves out tabs and the combobox too, since each screen has its own address, and the only choice from a list is among three roles. Stet has no part for charts, so a site's chart is plain markup.

## Putting it online
For a hosting service, run `stet release --verify --target x86_64-linux-gnu` and then `stet deploy docker`, which adds a Dockerfile and out/backup. Ship everything in out/, and give it these settings. `stet doc DEPLOY BACKUPS` has the rest.
- HOST=0.0.0.0 serves other machines, and PORT is 8080 by default. HOSTS lists the names that people call it by, separated by commas, such as notes.example.com or a router's nas.lan or nas.fritz.box. The server refuses any other, apart from an address or a local name such as localhost.
- STET_BEHIND_PROXY=https says that a proxy in front of it handles TLS. With no proxy, as on a local network, set it to `none`. Passwords and cookies then travel unencrypted.
- TZ is the depot's time zone, such as Europe/London. It decides when the day turns, and when it's 3 pm. Set it before posting a site, since a visit keeps the hours that it was posted with.
- DATA is the folder that it saves in, which has to be on a disk that lasts. After the first start, set DATA_THERE=1, so that it won't start empty if that disk is missing. Back it up with `out/backup --from FOLDER --to NEW_FOLDER`, and never with cp.
- ADMIN_EMAIL and ADMIN_PASSWORD add an admin. Use an address that's yours, since its mail can reset the password. Without them, nobody can sign in to a new server. If no admin can sign in, a new address adds another, and any admin can demote or disable another.
- SMTP is the mail relay's HOST:PORT, and SMTP_LOGIN is user:password@HOST if it needs a login. MAIL_FROM is the sender's address, and SITE_URL is where a mail's links lead.
