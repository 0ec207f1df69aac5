# Reviews

## 2027-01-09, of commit 5e99b42
Three bugs, all small. I found no way to get over a cap, lose a saved pledge, change someone else's entry or see another driver's van.

### What I tried
- **The built server:** every kind of caller on the dispatcher's calls, repeated and outranked invitations, odd site names, dates from year 0 to 9999, closings at 365 and 366 days, arrivals on each side of 3 pm, and malformed loads. I also ran test/races.py, and killed and restarted the server with 2,000 sites posted. At that size, with full vans, the slowest call was a driver's plan, at 2.3 s. With 500 sites it took 0.07 s.
- **The page, in scenes, some in Chromium:** a release, a cancellation and a second device while a driver types; two dispatchers editing a week; unsaved counts at another site, on the next day and on a shared phone; half-typed times and dates; a double press; and "Could bring more" through a restart, an ended session and a demotion.
- **Not tried:** real mail, backups, and data saved by an older release.

### Bugs
**1. After TZ is corrected, a driver isn't told that their open visit was canceled.**
- Input: the server is in UTC, at 22:00 on Monday, March 1, which is 8 am on Tuesday in Brisbane. Station is posted, and Ann joins it as key holder with 2 crates. Restart with `TZ=AEST-10`. Posting Station is now refused, since Monday's visit "overlaps this one", so the dispatcher opens that visit and cancels it.
- Right answer: Ann sees a notice, by rule 13. The visit was still open, and the dialog said "This releases 1 driver, who will see a notice."
- What it did: her open page showed no notice, and `dispatch_notices.mine` gave her none. She may still drive there.

**2. What the form suggests from the van doesn't follow the arrival that's typed.** NOTES.md says that it does. Both cases are on Monday morning, at a site that sells 120 a day.
- Input: the space is 3, and Ann's van has 3 crates dated today and 3 dated tomorrow. She opens the visit, which suggests today's 3, and types an arrival of 16:00.
  - Right answer: it suggests the 3 dated tomorrow, since the same form says "Room for 3" for that day.
  - What it did: the suggestion and "Add them" disappeared, as if nothing in her van would sell there.
- Input: the space is 8, and her van has 3 crates dated today. She has joined as key holder with no crates, arriving at 16:00, and now types 13:00.
  - Right answer: it suggests those 3, since the form says "Room for 5" for today.
  - What it did: it suggested nothing until she had saved the new arrival.

**3. One site can be listed twice, with another shape of apostrophe.**
- Input: add `St Mary's`, and then `St Maryʼs`, whose apostrophe is U+02BC.
- Right answer: the second is refused. NOTES.md says that no two sites have the same name, whatever "the shape of its apostrophes".
- What it did: it added both. Each, selling 10 a day, was posted and took 5 crates, so the site was pledged twice what it can sell. The marks ´ (U+00B4), `` ` ``, ‛ (U+201B) and ′ (U+2032) each made another site too.

### For the owner to decide
These follow NOTES.md, but can waste food with no warning.
- **Should food that's been delivered still count if its key holder leaves afterwards?** On Monday, Ann holds the key at a lobby that sells 10 a day, and Bo brings 5 crates dated Sunday. Tuesday's visit then shows 50 earlier items, and room for 1 crate dated Sunday. But if Ann's account is disabled at 6 pm on Monday, or she withdraws then, Tuesday shows no earlier food and room for 5. Canceling a visit that evening does the same. The dispatcher can't put the food back.
- **Should a filler's crates be late when the key holder is?** Ann holds the key at a site that sells 120 a day, and arrives at 11 pm. At 2:58 pm Bo pledges 5 crates dated today, with no arrival. They're accepted as on time, and the visit is confirmed, though the machines stay locked until an hour before those 60 items expire. Case 5 of the ticket for "Could bring more" expects this, with a key holder at 4 pm.

One more is already decided, and I only measured it. Between visits, earlier food sells at the previous visit's figures. A site that sells 48 a day gets 10 crates dated Friday on Monday, and on Tuesday its figures for Tuesday and Wednesday are set to 0. Thursday's visit shows no earlier food, and room for 6 more crates dated Friday. With those two dates closed as well, as README.md advises, it shows 72 items and no such room.

## 2027-01-09, a second review, of commit 701a503
Four more bugs, all small, and all in what a screen says or accepts. None breaks a cap or loses saved data. The code is as it was for the review above, so its three bugs stand.

### What I tried
- **Data saved by older releases.** I built 98c2187, 1e0889f and ed68c2d, saved two days' rosters with each, and opened those with today's build. Every pledge was kept, and the visits that were now over their caps offered no room. Going back to an older build is refused at the start, with a message.
- **Mail, through a real SMTP relay on this machine:** invitations and resets, capitals and accents in an address, a second invitation, one that's disabled and enabled again, and a relay that's down until after a restart. An invitation that the relay refuses still succeeds, so the dispatcher isn't told.
- **Size:** 150 drivers with full vans and 10 pledges each, at 200 sites with nearly a year of closed dates. The roster, the plan and the dispatcher's lists each took 0.02 s or less.
- **The page, in scenes:** the numbers in refusals; ten minutes offline; lost replies followed by a release; a withdrawal or a cancellation behind an open dialog; canceling and posting again while a driver types; half-filled Post fields through a search, a reload and a new site; and double clicks under People.
- **The page, in Chromium,** from 360 to 1,440 pixels wide, with long names and the largest counts.
- **Not tried:** backups and the Docker image, since `stet deploy` needs a tool that this toolchain lacks, and a relay with TLS or a login.

### Bugs
**1. A refusal says that late crates would sell, when none would.**
- Input: Kiosk sells 24 a day, and has space for 10. On Monday morning Ann pledges 3 crates dated tomorrow, which is all that it can sell by then. At 3:05 pm she changes that to 6, and saves.
- Right answer: she's told that none of the 3 late crates would sell. The same form says "3 too many", and rule 16 says that the room that's offered is the room that's accepted.
- What it did: it said "Only 2 of your late crates dated tomorrow would sell in time here." Keeping those 2, for 5 in all, is refused too, and so is keeping 1.

**2. The grid cuts off a key holder's arrival and a driver's crates, if their name is long.**
- Input: Christopher Montgomery holds the key at Central Station, with 12 crates, arriving at 4:30 pm. Open the roster in Chromium.
- Right answer: his row shows the time and the 12. SPEC.md has the grid show pledges, and the time tells fillers when the machines will be open.
- What it did: even at 1,440 pixels wide, Status ends at "Christopher Montgomery," with no time. At 820, or at 1,024 for a driver with spare crates, Drivers also ends at about "Christopher Mont", with no count. Nothing wraps, and there's no ellipsis.

**3. My van gives the wrong number of pledged crates.**
- Input: Ann pledges 5 crates dated tomorrow. She opens My van, which says "Count the ones that you've pledged too", and saves 3 for tomorrow. NOTES.md allows that, since the list doesn't limit what she pledges.
- Right answer: tomorrow's row says "5 pledged", which would show her that she's 2 short or has miscounted.
- What it did: the row said "3 pledged", while "Where you're going" on the same screen said "5 × Tue". Before she had saved a list, the row showed nothing pledged.

**4. "Usual daily sales" refuses figures that the weekday fields accept.**
- Input: add or edit a site, type `1,200` in "Usual daily sales", and save. `12` with a space after it does the same.
- Right answer: every day gets 1,200. NOTES.md says that one figure, up to 9,999, can be typed for all seven, and `1,200` typed straight into Monday's field is saved.
- What it did: all seven fields showed `1,200`, and were refused with "Enter a whole number."

### For the owner to decide
These follow NOTES.md, but can waste food with no warning.
- **Should a new arrival time that has already passed be refused?** At 2:50 pm, at a site that sells 120 a day, Ann joins as key holder with 5 crates dated today. An arrival of 4:00 PM is refused, as too late. But 4:00 AM, an easy slip, is accepted as on time, and the visit is confirmed. So is 12:30 AM, though by the next one those 60 items have expired.
- **Should a closing warn about food that's already in the machines?** On Monday, a lobby that sells 10 a day gets 5 crates dated "Sunday or later". On Tuesday the dispatcher closes it through Sunday. That's accepted without a word, though by the estimate 55 items will expire there. The next Monday shows no earlier food, and room for 5 crates. If that food's real date was later, 50 items are still there to sell.
