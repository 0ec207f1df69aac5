# Notes

## Rules that must always hold
1. A visit is never pledged more crates than its site has space for.
2. A visit is never pledged more than its site can sell in time. For each use-by day, the crates that are due by then, from all drivers together, fit the sales from that visit's noon until then, along with its earlier food.
3. Those hold when two pledges arrive together, and when the dispatcher changes a site's figures or closed dates.
4. A refused pledge changes nothing.
5. A visit has at most one key holder, and is confirmed exactly while it has one.
6. A driver adds, changes and withdraws only their own entry. The dispatcher can release anyone's, but can't write one in their name.
7. Only the dispatcher adds or changes a site, its week and its closed dates, posts, changes or cancels a visit, and sets earlier food aside.
8. Once a day is over, its roster never changes: no visit is added to it, changed or canceled. A visit's hours never move.
9. Only a driver can change the list of what's in their van, and only they and the dispatcher can see it.
10. Late crates go on sale the next morning. For each use-by day, all drivers' late crates that are due by then also fit the sales from that morning until then, so none is dated today. Crates that were pledged on time stand after 3 pm.
11. A filler brings at least one crate.
12. While a visit is open, it goes by its site's week and closed dates, and its site isn't retired. A finished visit keeps the figures, the shut days and the chart that it had.
13. A driver whose entry someone else removes, or whose visit is canceled, is shown a notice, even after TZ is changed.
14. A site is only posted once all its other visits have closed, and never behind a later one, even after TZ is changed.
15. No pledge is accepted that, by the estimate, makes any food expire, whether its own, another driver's or an earlier top-up's.
16. The room that's offered is the room that's accepted.
17. An open visit's pledges never count on a shut day's sales, even when a pledge and a closing arrive together.
18. A site never has an open visit on a day that it's shut.
19. A day that's over is never closed or reopened, and a new week doesn't apply to it.
20. If a driver who is listed under "Could bring more" adds just their line's crates, and nothing else has changed, they're accepted.
21. That list holds no room for anyone, and looking at it changes nothing.
22. At today's visits, the crates that the form suggests would be accepted with the typed arrival, on top of the driver's saved entry. It suggests some whenever an unpledged crate in the van would be.
23. A driver who cuts a day's crates to the number that a refusal gives for that day isn't refused for it again, if nothing else has changed.

## Who may see and do what
- **A visitor** can only sign in, or ask for a link to reset their password. Drivers hold keys to machines, so people join by invitation.
- **A driver** sees every day's roster, with each entry and its driver's name. They join sites, and keep a list of what's in their van.
- **A dispatcher** can do all that, and also keeps the list of sites, closes and reopens them, posts them, releases entries, sees what's left in the vans and who could bring more to a site, and invites and disables drivers.
- **An admin** is a dispatcher who also gives out roles.

## Other rules
- A crate holds 12 items. Each day counts for its own sales: half of them on the afternoon of the top-up, and all of them on each day after. Only whole crates count, and food may be sold on its use-by day.
- A site has a figure for each weekday, from 0 to 9,999, with at least one above 0. One figure can be typed for all seven. A site or a visit that an older release saved has its one figure on every day.
- The dispatcher closes or reopens a site for a run of dates, first to last inclusive, from today to 365 days ahead. Any other run is refused whole. Closing a closed date, or reopening an open one, is harmless. In the form, a blank last date means one day.
- A site is **shut** on a closed date, and on a weekday whose figure is 0. It then sells nothing, but its food still expires. A shut day can still have room, for crates that sell before it.
- A site isn't posted on a day that it's shut, and an open visit's day can't be made shut. The dispatcher cancels first.
- After TZ is changed, a date also counts as over at a site once its visit there has closed, or a later one has been posted.
- A use-by day is today or one of the next six. Anything later is pledged as the sixth, and counts as expiring then.
- A visit's earlier food is what the estimate leaves at its noon from the site's earlier visits that ended confirmed. Between visits, the site sells at the previous visit's figure for each weekday, whether or not that was confirmed: half before noon and half after, earliest date first. A date that turned out closed sells nothing, even if it was closed after that visit, and one that was reopened sells as usual. Expired food is dropped.
- Earlier food that would expire anyway uses the sales up to its date, and none after. It takes none of the posted space, and by itself never stops a posting, a closing or a new figure.
- The dispatcher sees a site's earlier items when posting it, and everyone sees them by use-by day on the visit's screen. Each day's part item is rounded up, and the total adds those up.
- The dispatcher can **Mark earlier food sold out** at an open visit, which everyone sees. That food then counts neither there nor at later visits, even if the marked visit ends unconfirmed. The mark can be undone while the visit is open, unless the pledges would no longer fit. Canceling a visit removes its mark.
- A crate is late if it's added from 3 pm on, or while its entry's arrival is 3 pm or later. Setting such an arrival makes all of the entry's crates late. Before 3 pm, an earlier or blank arrival makes them on time again, but from 3 pm a late crate stays late. Lowering a day's count takes its late crates off first.
- Late crates miss their first afternoon when earlier food is worked out, too. A change that breaks their cap is told that lateness is why, even if it breaks another cap as well. The number that it's given counts just the late crates that would be accepted along with its on-time ones.
- In an entry that an older release saved, the crates are late just if its arrival is, since the time that they were added wasn't kept.
- The grid shows the room for a new entry with no arrival time, and the chart goes by that too. The form's room follows the arrival that's typed. A driver's plan allows for their saved arrivals.
- The form suggests what the plan has for that site. But if the typed arrival changes which of the van's unpledged crates the site would take, it suggests as many as would then fit, earliest date first. A van's list is for today's visits, so nothing is suggested at one that a change of TZ has left open on another date.
- The day and the hour are the server's, in the zone that TZ names. Nothing can be posted unless that's from 12 hours behind UTC to 14 ahead, as every real zone is. A site is posted for today only, and at most once. If TZ is changed, visits that are posted already keep their hours.
- A driver has one entry at a site, which can hold crates with several use-by days. They may join any number of sites.
- A key holder may come with no crates, so that a full site can still be opened.
- When the key holder leaves, the fillers' pledges stand, and the visit waits for another.
- A release or a cancellation is stopped if an entry that it would remove has changed since the dispatcher's screen showed it. They can look, and press again.
- A site's space can't be lowered below what's been pledged. New figures or a closing that would leave an open visit's pledges unsold, or sell them only by leaving earlier food to expire, are refused whole, with the first use-by day that wouldn't sell. The dispatcher releases someone first.
- A refusal for lack of space names no day, and gives the space that's left for all days together. That many crates may still be refused because they wouldn't sell.
- When crates are refused because they wouldn't sell, the refusal also names any shut days up to the last date that has such crates.
- The list of sites shows each week briefly, and sorts by the week's total. It shows the closed dates from today on as runs, and "Shut today" in place of Post.
- The grid's room, the form and the chart mark shut days in words. A visit's screen gives the week's figures.
- From 360 to 1,440 pixels wide, the key holder's arrival and each driver's count show whole. A long name wraps beside the arrival, and ends in an ellipsis beside a count or in the header.
- Join and the arrival time stay in view while their form is, on a phone too.
- If a visit that was saved under a looser estimate is over its caps, its pledges stand and it offers no room. Drivers can still leave or be released, and it can be marked sold out, but any other change has to bring it within them. A driver who adds late crates there is told that it's over, unless their on-time ones would fit. A change to its site that leaves its seven days as they were isn't stopped.
- A notice shows at once, whatever its visit's date. It goes when the driver dismisses it or joins that site again, on any date. Otherwise it lasts until its date is over and its visit would have closed, which are both at midnight unless TZ has changed. One that an older release saved goes by its date alone.
- Disabling someone's account releases their entries at every visit that's still open.
- The list of what's in a van only guides its driver, and doesn't limit what they pledge. It starts empty each day. Each row of My van gives all that they've pledged for that use-by day at today's visits, whatever they've listed.
- Under Drivers, an open visit shows the dispatcher **Could bring more**. It has a line for each driver whose van has unpledged crates that the site would take now, whether or not they've joined it, unless their account is disabled. With no lines, it says "No listed crates would fit and sell here." A finished visit has no list.
- A line has the driver's name, the total, and the crates by use-by day. Those are as many as fit, earliest date first, with the arrival that the driver has saved at that visit. Each line stands alone, as if nobody else added anything, so the same crates may show at several sites.
- The largest total is first, and ties go by name, whatever its case. The list follows vans, pledges, accounts, the site and 3 pm within a few seconds, without a reload.
- A visit's list goes by the vans that were listed on its own date, even after TZ is changed.
- Crates that a driver has counted but not saved are kept on their device, and are marked as unsaved when they come back that day.
- No two sites have the same name, whatever its case, the spaces between its words or any invisible characters. Straight and curly apostrophes count as the same. A site is retired and never deleted, so that earlier rosters still make sense.
- The sample sites can be loaded only while there are no sites. Alder House Offices, Northgate Warehouse and County Court are shut at weekends, and a sample that's shut that day isn't posted.
