# Reviews

## 2027-01-09, of commit 5e99b42
Three bugs, all small. I found no way to get over a cap, lose a saved pledge, change someone else's entry or see another driver's van.

### What I tried
- **The built server:** every kind of caller on the dispatcher's calls, repeated and outranked invitations, odd site names, dates from year 0 to 9999, closings at 365 and 366 days, arrivals on each side of 3 pm, and malformed loads. I also ran test/races.py, and killed and restarted the server with 2,000 sites posted. At that size, with full vans, the slowest call was a driver's plan, at 2.3 s. With 500 sites it took 0.07 s.
- **The page, in scenes, some in Chromium:** a release, a cancellation and a second device while a driver types; two dispatchers editing a week; unsaved counts at another site, on the next day and on a shared phone; half-typed times and dates; a double press; and "Could bring more" through a restart, an ended session and a demotion.
- **Not tried:** real mail, backups, and data saved by an older release.

### Bugs
**1. After TZ is corrected, a driver isn't told that their open visit was canceled.**
- Input: the server is in UTC, at 22:00 on Monday, March 1, which is 8 am on Tuesday in Brisbane. Station is posted, and Ann joins it as key holder with 2 crates. Restart with `TZ=AEST-10`. Posting Station is now refused, since Monday's visit "overlaps this one", so the dispatcher opens that visit and cancels it.
- Right answer: Ann sees a notice, by rule 13. The visit was still open, and the dialog said "This releases 1 driver, who will see a notice."
- What it did: her open page showed no notice, and `dispatch_notices.mine` gave her none. She may still drive there.

**2. What the form suggests from the van doesn't follow the arrival that's typed.** NOTES.md says that it does. Both cases are on Monday morning, at a site that sells 120 a day.
- Input: the space is 3, and Ann's van has 3 crates dated today and 3 dated tomorrow. She opens the visit, which suggests today's 3, and types an arrival of 16:00.
  - Right answer: it suggests the 3 dated tomorrow, since the same form says "Room for 3" for that day.
  - What it did: the suggestion and "Add them" disappeared, as if nothing in her van would sell there.
- Input: the space is 8, and her van has 3 crates dated today. She has joined as key holder with no crates, arriving at 16:00, and now types 13:00.
  - Right answer: it suggests those 3, since the form says "Room for 5" for today.
  - What it did: it suggested nothing until she had saved the new arrival.

**3. One site can be listed twice, with another shape of apostrophe.**
- Input: add `St Mary's`, and then `St Maryʼs`, whose apostrophe is U+02BC.
- Right answer: the second is refused. NOTES.md says that no two sites have the same name, whatever "the shape of its apostrophes".
- What it did: it added both. Each, selling 10 a day, was posted and took 5 crates, so the site was pledged twice what it can sell. The marks ´ (U+00B4), `` ` ``, ‛ (U+201B) and ′ (U+2032) each made another site too.

### For the owner to decide
These follow NOTES.md, but can waste food with no warning.
- **Should food that's been delivered still count if its key holder leaves afterwards?** On Monday, Ann holds the key at a lobby that sells 10 a day, and Bo brings 5 crates dated Sunday. Tuesday's visit then shows 50 earlier items, and room for 1 crate dated Sunday. But if Ann's account is disabled at 6 pm on Monday, or she withdraws then, Tuesday shows no earlier food and room for 5. Canceling a visit that evening does the same. The dispatcher can't put the food back.
- **Should a filler's crates be late when the key holder is?** Ann holds the key at a site that sells 120 a day, and arrives at 11 pm. At 2:58 pm Bo pledges 5 crates dated today, with no arrival. They're accepted as on time, and the visit is confirmed, though the machines stay locked until an hour before those 60 items expire. Case 5 of the ticket for "Could bring more" expects this, with a key holder at 4 pm.

One more is already decided, and I only measured it. Between visits, earlier food sells at the previous visit's figures. A site that sells 48 a day gets 10 crates dated Friday on Monday, and on Tuesday its figures for Tuesday and Wednesday are set to 0. Thursday's visit shows no earlier food, and room for 6 more crates dated Friday. With those two dates closed as well, as README.md advises, it shows 72 items and no such room.
