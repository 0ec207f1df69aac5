# Notes

## Open questions
- **May a site have two open visits after TZ is changed?** It may not, since both would be promised the same sales. So the new day's posting is refused until the other visit has closed or been canceled. The alternative is to post it, and have one of the two take no more crates.

## Rules that must always hold
1. A visit is never pledged more crates than its site has space for.
2. A visit is never pledged more than its site can sell in time. For each use-by day, the crates that are due by then, from all drivers together, fit the sales from that visit's noon until then, along with its earlier food.
3. Those hold when two pledges arrive together, and when the dispatcher changes a site's figures.
4. A refused pledge changes nothing.
5. A visit has at most one key holder, and is confirmed exactly while it has one.
6. A driver adds, changes and withdraws only their own entry. The dispatcher can release anyone's, but can't write one in their name.
7. Only the dispatcher adds or changes a site, posts, changes or cancels a visit, and sets earlier food aside.
8. Once a day is over, its roster never changes: no visit is added to it, changed or canceled. A visit's hours never move.
9. Only a driver can change the list of what's in their van, and only they and the dispatcher can see it.
10. Late crates go on sale the next morning. For each use-by day, all drivers' late crates that are due by then also fit the sales from that morning until then, so none is dated today. Crates that were pledged on time stand after 3 pm.
11. A filler brings at least one crate.
12. While a visit is open, it goes by its site's sales figure, and its site isn't retired. Earlier visits keep the figure that they had.
13. A driver whose entry someone else removes, or whose visit is canceled, gets a notice.
14. A site is only posted once all its other visits have closed, and never behind a later one.
15. No pledge is accepted that, by the estimate, makes any food expire, whether its own, another driver's or an earlier top-up's.
16. The room that's offered is the room that's accepted.

## Who may see and do what
- **A visitor** can only sign in, or ask for a link to reset their password. Drivers hold keys to machines, so people join by invitation.
- **A driver** sees every day's roster, with each entry and its driver's name. They join sites, and keep a list of what's in their van.
- **A dispatcher** can do all that, and also keeps the list of sites, posts them, releases entries, sees what's left in the vans, and invites and disables drivers.
- **An admin** is a dispatcher who also gives out roles.

## Other rules
- A crate holds 12 items. A site is expected to sell half of its usual daily sales on the afternoon of the top-up, and all of them on each day after, weekends too. Only whole crates count, and food may be sold on its use-by day.
- A use-by day is today or one of the next six. Anything later is pledged as the sixth, and counts as expiring then.
- A visit's earlier food is what the estimate leaves at its noon from the site's earlier visits that ended confirmed. Between visits, the site sells at the previous visit's figure, whether or not that was confirmed: half before noon and half after, earliest date first. Expired food is dropped.
- Earlier food that would expire anyway uses the sales up to its date, and none after. It takes none of the posted space, and never stops a posting.
- The dispatcher sees a site's earlier items when posting it, and everyone sees them by use-by day on the visit's screen. Each day's part item is rounded up, and the total adds those up.
- The dispatcher can mark an open visit **Earlier food has sold out**, which everyone sees. That food then counts neither there nor at later visits, even if the marked visit ends unconfirmed. The mark can be undone while the visit is open, unless the pledges would no longer fit. Canceling a visit removes its mark.
- A crate is late if it's added from 3 pm on, or while its entry's arrival is 3 pm or later. Setting such an arrival makes all of the entry's crates late. Before 3 pm, an earlier or blank arrival makes them on time again, but from 3 pm a late crate stays late. Lowering a day's count takes its late crates off first.
- Late crates miss their first afternoon when earlier food is worked out, too. A change that breaks their cap is told that lateness is why, even if it breaks another cap as well.
- In an entry that an older release saved, the crates are late just if its arrival is, since the time that they were added wasn't kept.
- The grid shows the room for a new entry with no arrival time, and the chart goes by that too. The form's room, and what it suggests from the van, follow the arrival that's typed. A driver's plan allows for their saved arrivals.
- The day and the hour are the server's, in the zone that TZ names. Nothing can be posted unless that's from 12 hours behind UTC to 14 ahead, as every real zone is. A site is posted for today only, and at most once. If TZ is changed, visits that are posted already keep their hours.
- A driver has one entry at a site, which can hold crates with several use-by days. They may join any number of sites.
- A key holder may come with no crates, so that a full site can still be opened.
- When the key holder leaves, the fillers' pledges stand, and the visit waits for another.
- A release or a cancellation is stopped if an entry that it would remove has changed since the dispatcher's screen showed it. They can look, and press again.
- A site's space or sales can't be lowered below what's been pledged. The dispatcher releases someone first.
- If a visit that was saved under a looser estimate is over its caps, its pledges stand and it offers no room. Drivers can still leave or be released, and it can be marked sold out, but any other change has to bring it within them.
- A driver sees a notice for the rest of that day, until they dismiss it or join that site again.
- Disabling someone's account releases their entries at every visit that's still open.
- The list of what's in a van only guides its driver, and doesn't limit what they pledge. It starts empty each day.
- Crates that a driver has counted but not saved are kept on their device, and are marked as unsaved when they come back that day.
- No two sites have the same name, whatever its case, the spaces between its words, the shape of its apostrophes or any invisible characters. A site is retired and never deleted, so that earlier rosters still make sense.
- The sample sites can be loaded only while there are no sites.
