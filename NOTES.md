# Notes
README.md explains the words that these use.

## Rules that must always hold
1. **The caps.** A visit is never pledged more crates than its site has space for, and no pledge is accepted that, by the estimate, makes any food expire, whether its own, another driver's or an earlier top-up's. So for each use-by day, all drivers' crates that are due by then fit the sales from that visit's noon until then, along with its earlier food, and never count on a shut day's sales. That holds when changes arrive together, and when the dispatcher changes a site's figures or closed dates.
2. **Late crates** go on sale the next morning. For each use-by day, all drivers' late crates that are due by then also fit the sales from that morning until then, so none is dated today. Crates that were pledged on time stand after 3 pm.
3. **A refused pledge** changes nothing.
4. **What's offered is what's accepted,** if nothing else has changed. That goes for:
   - the room that's shown.
   - a line of "Could bring more", if its driver adds just those crates. The list holds no room for anyone, and looking at it changes nothing.
   - the crates that the form suggests at today's visits, with the typed arrival and on top of the driver's saved entry. It suggests some whenever an unpledged crate in the van would be accepted.
   - the number that a refusal gives for a day. A driver who cuts that day's crates to it isn't refused for that day again.
5. **The crew.** A visit has at most one key holder, and is confirmed exactly while it has one. A filler brings at least one crate.
6. **An entry is its driver's.** A driver adds, changes and withdraws only their own. The dispatcher can release anyone's, but can't write one in their name. A driver whose entry someone else removes, or whose visit is canceled, is shown a notice, even after TZ is changed.
7. **A van is private.** Only its driver can change the list of what's in it, and only they and the dispatcher can see it.
8. **Only the dispatcher** adds or changes a site, its week and its closed dates, posts, changes or cancels a visit, and marks earlier food sold out.
9. **An open visit follows its site, and a day that's over never changes.** While a visit is open, it goes by its site's week and closed dates, its day isn't shut, and its site isn't retired. Once a day is over, no visit is added to it, changed or canceled, it isn't closed or reopened, and a new week doesn't apply to it. So a finished visit keeps its figures, shut days and chart. A visit's hours never move.
10. **A site's visits follow one another.** It's only posted once all its other visits have closed, and never behind a later one, even after TZ is changed.

## Other rules

### People
- A visitor can only sign in, or ask for a link to reset their password. Drivers hold keys to machines, so anyone who tries to sign up is told that they need an invitation.
- A driver sees every day's roster, with each entry and its driver's name.
- A dispatcher can do all that a driver can, and also invites and disables drivers. An admin is a dispatcher who also gives out roles.
- Disabling someone's account releases their entries at every visit that's still open.

### Sites
- A site has a figure for each weekday, from 0 to 9,999, with at least one above 0. One figure can be typed for all seven.
- No two sites have the same name, whatever its case, the spaces between its words or any invisible characters. Straight and curly apostrophes count as the same.
- A site is retired and never deleted, so that earlier rosters still make sense.
- A site is closed or reopened for a run of dates, first to last inclusive, from today to 365 days ahead. Any other run is refused whole. Closing a closed date, or reopening an open one, is harmless. In the form, a blank last date means one day.
- A site is posted for today only, and at most once.
- A site's space can't be lowered below what's been pledged. New figures or a closing that would leave an open visit's pledges unsold, or sell them only by leaving earlier food to expire, are refused whole, with the first use-by day that wouldn't sell.
- The list of sites shows each week briefly, and sorts by the week's total. It shows the closed dates from today on as runs, and "Shut today" in place of Post.
- The sample sites can be loaded only while there are no sites. Alder House Offices, Northgate Warehouse and County Court are shut at weekends, and a sample that's shut that day isn't posted.

### The estimate
- Only whole crates count, and food may be sold on its use-by day.
- A use-by day is today or one of the next six. Anything later is pledged as the sixth, and counts as expiring then.
- Food still expires on a shut day. Such a day can have room, for crates that sell before it.
- Earlier food is what's left at a visit's noon. Until then it sells at the previous visit's figures, whether or not that was confirmed: half of a day's before noon and half after, earliest date first. Late crates miss their first afternoon, and expired food is dropped. A date that turned out closed sells nothing, even if it was closed after that visit, and one that was reopened sells as usual.
- Earlier food that would expire anyway uses the sales up to its date, and none after. Earlier food takes none of the posted space, and by itself never stops a posting, a closing or a new figure.
- The dispatcher sees a site's earlier items when posting it, and everyone sees them by use-by day on the visit's screen. Each day's part item is rounded up, and the total adds those up.
- Everyone sees a visit's sold-out mark. That food then counts neither there nor at later visits, even if the marked visit ends unconfirmed. The mark can be undone while the visit is open, unless the pledges would no longer fit. Canceling a visit removes its mark.

### Entries
- A driver has one entry at a site, which can hold crates with several use-by days. They may join any number of sites.
- A key holder may come with no crates, so that a full site can still be opened. When the key holder leaves, the fillers' pledges stand, and the visit waits for another.
- Setting an arrival of 3 pm or later makes all of the entry's crates late. Before 3 pm, an earlier or blank arrival makes them on time again, but from 3 pm a late crate stays late. Lowering a day's count takes its late crates off first.
- Crates that break the late crates' cap are refused as late, even if they break another cap as well. The refusal's number counts just the late crates that would be accepted along with the entry's on-time ones.
- A refusal for lack of space names no day, and gives the space that's left for all days together. That many crates may still be refused because they wouldn't sell.
- When crates are refused because they wouldn't sell, the refusal also names any shut days up to the last date that has such crates.
- A release or a cancellation is stopped if an entry that it would remove has changed since the dispatcher's screen showed it. They can look, and press again.
- A notice shows at once, whatever its visit's date, though a canceled visit's own screen says only that it may have been canceled. A notice goes when the driver dismisses it or joins that site again, on any date. Otherwise it lasts until its date is over and its visit would have closed.

### Vans
- A van's list only guides its driver, and doesn't limit what they pledge. It starts empty each day. Each row of My van gives all that they've pledged for that use-by day at today's visits, whatever they've listed.
- A driver's plan allows for their saved arrivals.
- The form suggests what the plan has for that site. But if the typed arrival changes which of the van's unpledged crates the site would take, it suggests as many as would then fit, earliest date first.
- "Could bring more" is under Drivers, while the visit is open. It has a line for each driver whose van has unpledged crates that the site would take now, whether or not they've joined it, unless their account is disabled. With no lines, it says "No listed crates would fit and sell here."
- A line has the driver's name, the total, and the crates by use-by day. Those are as many as fit, earliest date first, with the arrival that the driver has saved at that visit. Each line stands alone, as if nobody else added anything, so the same crates may show at several sites.
- The largest total is first, and ties go by name, whatever its case. The list follows vans, pledges, accounts, the site and 3 pm within a few seconds, without a reload.

### Screens
- The grid shows the room for a new entry with no arrival time, and the chart goes by that too. The form's room follows the arrival that's typed.
- The grid's room, the form and the chart mark shut days in words. A visit's screen gives the week's figures.
- From 360 to 1,440 pixels wide, the key holder's arrival and each driver's count show whole. A long name wraps beside the arrival, and ends in an ellipsis beside a count or in the header.
- Join and the arrival time stay in view while their form is, on a phone too.
- Crates that a driver has counted but not saved are kept on their device, and are marked as unsaved when they come back that day.

### Time zones
- Nothing can be posted unless TZ is from 12 hours behind UTC to 14 ahead, as every real zone is.
- After TZ is changed, a date also counts as over at a site once its visit there has closed, or a later one has been posted.
- If that leaves a visit open on another date than today, its form suggests nothing, and its "Could bring more" goes by the vans that were listed on its own date.

### What an older release saved
- A site or a visit has its one figure on every day.
- An entry's crates are late just if its arrival is, since the time that they were added wasn't kept.
- A notice goes by its date alone.
- If a visit is over its caps, its pledges stand and it offers no room. Drivers can still leave or be released, and it can be marked sold out, but any other change has to bring it within them. A driver who adds late crates there is told that it's over, unless their on-time ones would fit. A change to its site that leaves its seven days as they were isn't stopped.
