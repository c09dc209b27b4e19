# Notes

## Rules that always hold
1. No load is sent or offered to a site that it would reach after its age limit, by the drive times of that moment.
2. What a site has been delivered, plus what's on the way to it, is never more than it ordered.
3. A pour under way gets the next truck before a new pour starts, if it would otherwise run dry. A late top-up is a new pour.
4. A site only gets the mix that it ordered.
5. The bay loads one truck at a time, and a truck carries one load at a time.
6. No concrete goes missing: all that's loaded is in a truck, or is logged as delivered or as waste.
7. A crash loses nothing that the worker has acknowledged, and nothing is logged twice.
8. With trucks and bay time to spare, a pour booked ahead starts within 15 minutes of its time. That's when it was ordered an hour before its first load would go in the bay, all goes to plan, the pours together need at most 90% of the bay's time, and no load would have to get too old for it. A truck that's kept for a pour under way isn't spare. The exception is that a pour that's ordered with less than its hour's notice can make a booked one later.
9. When all goes to plan, washout included, starting a pour never runs another dry.
10. Loading early never makes a load too old to pour.
11. Only concrete that was sent is counted as delivered.
12. Once a clock that was set back has been trusted, no load made before that is sent or offered.
13. An order's drive time is never less than the office's figure, and one slow trip alone never puts an order out of reach.
14. The bay is never told to make a load that's smaller than the least load of the run that makes it.
15. When all goes to plan and the trucks are all one size, an order takes no more loads than it would with no least load.
16. When all else goes to plan and no load spoils, a reported stop never leaves a site dry that the plant could feed in time after it resumes.
17. A load that began in time, at a site that doesn't stop or stall, is never dumped or flagged, even once its order is closed.
18. The office is told of every order that the least load leaves unfinishable.
19. An order that the plant could finish isn't offered a spare load that would leave it some, but less than the least load, to go.

## Other rules

### Orders
- A volume is at most 1,000,000 m3, and a number of minutes at most 1,440.
- An order can't be amended below what's delivered and on the way. Close it instead.
- A new order that's out of reach is refused. One that comes to be out of reach still gets the loads that were made, and offers.
- A completed order is forgotten after a day. Until then it can be topped up, unless it was closed, and its name can't be used again.
- A top-up within 30 minutes of when the order's last load was unloaded is under way at once. A later one is a new pour, ordered at that moment to start now. It keeps its totals and its pace, and a site that has stopped still has to resume.

### The bay and the trucks
- A pour is under way once it has had a delivery, or while it has a load that isn't marked for dumping, even in the bay. So one whose only load is marked or dumped before any `unloaded` is new again, even if that load was half-poured. No truck is kept for a pour that's stopped, stalled, closed or out of reach, or that has all its concrete.
- A load is timed to arrive 5 minutes before it's needed, which is its margin. Among pours under way, the one that's due first gets the truck.
- The truck that has waited longest goes first, and the larger of two that came together. A repeated `ready` changes a truck's size, but not its place.
- A truck is filled, or takes all that's left of the order, unless the least load cuts it. A load's size is settled when it goes into the bay, even if its `load` is repeated in a run with another least load.
- The bay is taken until its load is reported `loaded` or `dumped`, even if that load has reached its age limit.
- If a late truck leaves a gap, fresh loads are sent to fill it, as long as they'd get there sooner, the order has room, and no load on the way would get too old behind them. That's judged as if each came in the largest truck on duty, whichever truck is next. The wait for a first load isn't a gap.
- Every forecast of a truck's return includes this run's washout, even if the truck was emptied in an earlier run. A truck that's `ready` sooner can be loaded at once, and one that's over 30 minutes late isn't counted on until it reports.

### Starting a pour
- A new pour waits until the trucks and the bay could feed it, and all those under way, for the next four hours. That includes waiting for trucks that are still out. A small order can then start ahead of a large one that has waited longer. If even the whole fleet couldn't keep up with a pour, it starts once no other pour needs trucks.
- It also has to leave other trucks, at the plant or back in time, for the pours under way: one for the next load of each, and one for each load that they can't pour, though that isn't replaced until it's dumped or redirected. Its own truck doesn't count, even if it would be back in time.
- Loading early can hide a slight overload for over four hours. So a new pour also waits if within a day it would run a pour dry, or take another's margin. Nothing looks further than a day.
- Two loads that want the bay at the same moment aren't a shortage. To make room, any load may go in early, by at most one load time for each pour that's sharing the bay, and a new pour's loads may use up their own margin.
- An early load's turn at the site has to come 5 minutes before its age limit. So a mix that keeps less than about 20 minutes beyond loading and the drive leaves little room to load early, and a pour can then miss its 15 minutes.
- Room is made for a new pour from an hour before its first load is due, and for at most the 32 that are due first. If there's enough for all but one has to start late, it's the one that was ordered later. In a real shortage, the one that's due first goes first.

### The least load
- The worker won't start while a truck that's too small is on duty, even if it's out. To take it `off`, run without the option.
- No truck is kept for an order that has less than the least load left to load, unless replacing a load that it can't pour would make up the difference. It gets `gap_threatened` with no `until` at once, or `start_delayed` if it's a new pour. The `order` or `amend` that left it so is still heard.

### A site's pace, stops and stalls
- A site's pace is the one in its order until a load has been timed, and then that of its last three loads. Changing trucks counts toward it. Waiting for a truck doesn't, and nor does a load that a stop interrupted, or one faster than 10 seconds a cubic meter.
- When a site stops, trucks on the road drive on unless another site takes them, and one that's still at the plant waits there.
- A site has stalled when it leaves a truck standing, or overruns with one, by 15 minutes or a load's time, whichever is longer. It's treated as stopped until it reports `unloading`, `unloaded` or `resumed`.
- After `resumed`, a load that's being unloaded needs only the rest of its time: its whole time at the site's pace, less all that it has had outside stops since the load before it ended, and never below zero. That counts for loading, warnings, offers and when an overrun begins. A repeated `stopped` doesn't move the stop. After a stall, the load is allowed its whole time again.
- Closing a working site isn't a stop. Its loads are still timed, and it stalls as an open site would, though no `stalled` is logged. A site that was stopped or stalled when it closed stays stopped, so a half-poured load is dumped at its age limit.

### Age and dumping
- A load's age starts when the bay is told to load it. It has to arrive and begin unloading by its age limit. One that has begun may finish, unless its site stops.
- A load is dumped before its limit if its driver would arrive too late.
- A closed order's load, or one at the plant that can't reach its own site, is dumped once no other site could have it. It's also dumped as soon as no empty truck is at the plant while an order still needs a load, unless a site that could be offered it is answering another offer. Neither happens while it's in the bay, being unloaded or on offer.
- An order still needs a load if it isn't stopped, stalled, closed or out of reach, and is at least the least load short, however long until that's due. One that only needs a replacement for a load that it can't pour counts. One that's booked for over a day ahead doesn't.
- A load that's marked for dumping counts against its order until it's reported `dumped` or `unloaded`, and its truck can't report `ready` or `off` until then.

### Offers
- A load is offered whole, to one site at a time, for 3 minutes: pours under way first, and of those the one that will run dry soonest. A site that declines or doesn't answer isn't offered that load again.
- A pour under way isn't offered a load that would leave it dry for longer, by a second or more. That goes by all the gaps that are forecast for the rest of its order, up to a day ahead, with the trucks in sight shared among the pours under way.
- An open offer that comes to break that rule, or rule 19, is withdrawn and can't be accepted. An order that's out of reach, or already has too little left, may be offered a load whatever that leaves it to go.
- Sites with no `nearby` time are joined by way of the plant, and orders at the same site are no time apart. A truck on the road is taken to turn back or to drive on, whichever is quicker. Turning back doesn't get it out of a delay that it has reported.

### Drive times
- A trip is timed when a load goes straight from the plant to an order's site, even if it was made for another order. It runs from the `send` to its `arrived`, by `at` if that's given, or to the driver's estimate if that gets a `dump` as `too_late`. It's rounded to the nearest minute, halves up, and counts as 1,440 at most. Nothing else is timed: not a load that was redirected after leaving the plant, a trip that rounds to less than 1, or an `arrived` that's refused.
- With one timed trip, an order's drive time is that trip's time, with two the shorter, and after that the middle one of the last three heard, within rule 13. A first trip that would leave the order out of reach is remembered, but doesn't change the drive time, even if the limit is later raised. Nor does a later cut to the limit undo what a single trip taught. Timed trips survive restarts and top-ups.
- `drive` replaces the drive time as well as the office's figure, even if that puts the order out of reach, and the next trip to be sent is a first trip. It's refused for an unknown or closed order.
- The drive time counts for loading, the way back, starting pours, age limits, warnings, offers and roads by way of the plant. `nearby` times stay as given.
- When a drive time changes, a load on the road keeps its expected arrival, and an emptied truck its expected return. The change alone dumps no load as `too_late`, isn't taken for a delay, and doesn't let a truck turn back out of one.

### Late and mistaken reports
- Loads age while the worker is down. An `unloading` after the age limit is refused, unless its `at` was in time and no `dump` has been given yet. An `unloaded` after the limit, for a load that isn't known to have begun in time, is delivered with `after_dump`, and gets a `dump` if any is left.
- A held-up report doesn't undo what its site has since been heard to do. Nor does it undo a `dump`: a load that was poured in time, but is only reported after its `dump`, has `after_dump` whatever its `at` says.
- A site's report is refused if the load was never sent, or has gone to another site. If the first site did pour it, the office has to amend its order.

### Warnings
- A warning that's logged once isn't repeated after a restart. A gap is logged once, even if its times change, unless its site stops or stalls and then resumes.
- `start_delayed` is logged even within rule 8's 15 minutes, and for a late top-up's wait. An order for now that's loaded at once only gets it if that load is then held up by over 5 minutes.
- `out_of_reach` and `too_little_left` are logged whatever the cause, even at a stopped site, but not for an order that's completed or closed. A top-up doesn't bring a second `out_of_reach`. A run with no least load ends every `too_little_left`, so a later run logs it again.
- Reports that come together are all heard before anything is planned or warned of.

### Crashes and the folder
- After a crash, an instruction that's too late to follow is logged but isn't printed again. A truck on the road is taken to have driven on meanwhile, and to have to come back. A `load` is repeated until its age limit, even if it could no longer reach its site and will be dumped.
- The log may be moved away at any time. If that's just after a crash, the new log may begin with the last round of the old one.
- To carry on from a backup of the state, move the log away. Loads made since the backup are then forgotten, and their numbers and those of the notices are used again.

### The clock
- The worker follows the clock forward, but while it runs, setting the clock back has no effect.
- A start on a clock that was set back moves the last notice back too, so the next start doesn't need `--trust-clock`. No `load`, `send` or `offer` from before a crash is printed again.
- An order that was placed for "now" on the fast clock, and hasn't begun pouring, waits for that time.
- A load that's being unloaded keeps the time that it had before a stop. If its beginning was moved back, it's only timed if it shows the site to be slower than was thought.
- Such a load is dumped even if its site was already stopped or stalled at that start, and so is anything that's left of it after `unloaded`. But at a site that was stopped or stalled when it closed, it's only dumped at its age limit.

### Folders that earlier builds saved
- They all open, and a state from before checksums gets one at its next save. Earlier builds can't read a state that this one has saved.
- A load that an earlier build sent isn't timed, and if it turns back, its delay is judged by the current drive time. A report's `at` is only too early for it if that's before it was made.
- Two of an earlier build's orders with the same site, drive and `nearby` count as one for a redirected truck that turns back to their site.
- If an earlier build marked a load for dumping once it was out of the bay, its `unloaded` is heard even if it was never sent.
- After a stop that an earlier build heard, a load is allowed its whole time again. A site that such a build heard close counts as stopped when it closed.
- At a start on a clock that was set back, a truck that an earlier build heard emptied is at most the longest drive time from the plant. If that build took an order that hasn't begun pouring, a `resumed` after its start counts as its start.
- Each of these only applies if that build didn't yet save the fact in question.
