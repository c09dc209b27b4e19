# Notes

## Open questions
- **Which orders "still need a load", so that a waiting load is dumped to free its truck?** Here it's any that isn't stopped, stalled, closed or out of reach, and is at least the least load short, however long until that's due. One that only needs a replacement for a load that it can't pour counts. One that's booked for over a day ahead doesn't, since nothing else looks that far.
- **Should a load teach the pace, if putting the clock right moved its beginning?** It counts as begun at the restart, so it may seem far quicker than it was, and the site would be flooded with trucks. Here it's only timed if it shows the site to be slower than was thought.

## Rules that always hold
1. No load is sent or offered to a site that it would reach after its age limit, by the drive times of that moment.
2. What a site has been delivered, plus what's on the way to it, is never more than it ordered.
3. A pour under way gets the next truck before a new pour starts, if it would otherwise run dry. A late top-up is a new pour.
4. A site only gets the mix that it ordered.
5. The bay loads one truck at a time, and a truck carries one load at a time.
6. No concrete goes missing: all that's loaded is in a truck, or is logged as delivered or as waste.
7. A crash loses nothing that the worker has acknowledged, and nothing is logged twice.
8. With trucks and bay time to spare, a pour booked ahead starts within 15 minutes of its time. That's when it was ordered an hour before its first load would go in the bay, all goes to plan, the pours together need at most 90% of the bay's time, and no load would have to get too old for it. The exception is that a pour that's ordered with less than its hour's notice can make a booked one later.
9. When all goes to plan, washout included, starting a pour never runs another dry.
10. Loading early never makes a load too old to pour.
11. Only concrete that was sent is counted as delivered.
12. Once a clock that was set back has been trusted, no load made before that is sent or offered.
13. An order's drive time is never less than the office's figure, and one slow trip alone never puts an order out of reach.
14. The bay is never told to make a load that's smaller than the least load of the run that makes it.
15. When all goes to plan and the trucks are all one size, an order takes no more loads than it would with no least load.
16. When all else goes to plan and no load spoils, a reported stop never leaves a site dry that the plant could feed in time after it resumes.
17. A load that began in time, at a site that doesn't stop or stall, is never dumped or flagged, even once its order is closed.
18. The office is told of every order that the least load leaves unfinishable.
19. An order that the plant could finish isn't offered a spare load that would leave it some, but less than the least load, to go.

## Other rules
- A load has to arrive by its age limit, and also has to begin unloading by then. One that has begun may finish, unless its site stops.
- That holds while the worker is down too. A late `unloading` is refused, unless its `at` was in time and no `dump` has been given yet. An `unloaded` after the limit, for a load that isn't known to have begun in time, is delivered with `after_dump`, and gets a `dump` if any is left.
- Closing a working site isn't a stop, and its loads are still timed. If it then overruns so that an open site would have stalled, its load is treated as at a stalled site, but no `stalled` is logged. If it was stopped or stalled when it closed, or an earlier build heard it close, a half-poured load is dumped at its age limit.
- The bay is taken until its load is reported `loaded` or `dumped`, even if that load has reached its age limit.
- A load's age starts when the bay is told to load it.
- A truck is filled, or takes all that's left of the order. If a full one would leave less than the least load, it takes just enough less to leave that. A load's size is settled when it goes into the bay, so a `load` that's repeated after a crash keeps its size, whatever the new run's least load.
- A truck has to hold twice the least load. A smaller one's `ready` is refused, and the worker won't start while one is on duty, even if it's out. To take it `off`, run without the option.
- No load is made for an order that has less than the least load left to load, and no truck is kept for it, unless replacing a load that it can't pour would make up the difference. It gets `gap_threatened` with no `until` at once, or `start_delayed` if it hasn't begun.
- `too_little_left` is logged whatever the cause, even at a stopped site, and the `order` or `amend` behind it is still heard. It's logged once, across restarts, and again only after it has ceased to be so, as it does in a run with no least load. Reports that come together are all heard before it's looked at.
- A pour is under way from its first load going into the bay until it has all its concrete, except while its site is stopped.
- A site can't take part of a redirected load.
- A site's pace is the one in its order until a load has been timed, and then that of its last three loads. Changing trucks counts toward it. Waiting for a truck doesn't, and nor does a load that a stop interrupted, or one faster than 10 seconds a cubic meter.
- Every forecast of a truck's return includes this run's washout, even if the truck was emptied in an earlier run. A truck that's `ready` sooner can be loaded at once.
- A trip is timed when a load goes straight from the plant to an order's site, even if it was made for another order. It runs from the `send` to its `arrived`, by `at` if that's given, or to the driver's estimate if that gets a `dump` as `too_late`. It's rounded to the nearest minute, halves up, and counts as 1,440 at most. Nothing else is timed: not a load that was redirected after leaving the plant, a trip that rounds to less than 1, or an `arrived` that's refused.
- An order's drive time begins as the office's figure. With one timed trip it's that trip's time, with two the shorter, and after that the middle one of the last three heard, but never less than the office's figure. A first trip that would leave the order out of reach is remembered, but doesn't change the drive time, even if the limit is later raised. Nor does a later cut to the limit undo what a single trip taught. Timed trips survive restarts and top-ups.
- `drive` replaces the office's figure and the drive time, even if that puts the order out of reach. Trips sent before it no longer count, so the next is a first trip. It's refused for an unknown or closed order.
- The drive time counts for loading, the way back, starting pours, age limits, warnings, offers and roads by way of the plant. `nearby` times stay as given.
- When a drive time changes, a load on the road keeps its expected arrival, and an emptied truck its expected return. The change alone dumps no load as `too_late`, isn't taken for a delay, and doesn't let a truck turn back out of one.
- A load that an earlier build sent isn't timed, and if it turns back, its delay is judged by the current drive time. Two of that build's orders with the same site, drive and `nearby` count as one for a redirected truck that turns back to their site.
- A load is timed to arrive 5 minutes before it's needed. Among pours under way, the one that's due first gets the truck, and the truck that has waited longest goes first.
- If a late truck leaves a gap, fresh loads are sent to fill it, as long as they'd get there sooner, the order has room, and no load on the way would get too old behind them.
- A new pour waits only for a real shortage: until the trucks and the bay could feed it, and all those under way, for the next four hours. A small order can then start ahead of a large one that has waited longer.
- Loading early can hide a slight overload for longer than that. So a new pour also waits if within a day it would run a pour dry, or take another's margin. Nothing looks further than a day.
- Two loads that want the bay at the same moment aren't a shortage. To make room, any load may go in early, by at most one load time for each pour that's sharing the bay, and a new pour's loads may use up their margin. A pour that was already under way keeps its own.
- An early load's turn at the site has to come 5 minutes before its age limit. So a mix that keeps less than about 20 minutes beyond loading and the drive leaves little room to load early, and a pour can then miss its 15 minutes.
- Room is made for a new pour from an hour before its first load is due, and for at most the 32 that are due first. If there's enough for all but one has to start late, it's the one that was ordered later. In a real shortage, the one that's due first goes first.
- `start_delayed` is logged for any first load that can't arrive by its start, even within the 15 minutes. An order for now that's loaded at once only gets it if that load is then held up by over 5 minutes.
- A new pour also waits for trucks that it would need and that are still out. If even the whole fleet couldn't keep up with it, it starts once no other pour needs trucks.
- A new pour leaves a truck for each load that a pour under way can't pour, though its replacement isn't made until it's dumped or redirected.
- A returning truck that's over 30 minutes late isn't counted on until it reports.
- An order is out of reach when loading and its drive time leave less than 5 minutes of its mix's age limit. A new one is then refused. One that comes to be out of reach has no more loads made for it. It still gets those that were made, and offers.
- `out_of_reach` is logged for such an order unless it's completed or closed, whatever the cause. It's logged once, across restarts and top-ups, and again only after the order has been back in reach. Reports that come together are all heard before reach is looked at.
- An order can't be amended below what's delivered and on the way. Close it instead.
- A held-up report doesn't undo what its site has since been heard to do. Nor does it undo a `dump`: a load that was poured in time, but is only reported after its `dump`, has `after_dump` whatever its `at` says.
- A site has stalled when it leaves a truck standing, or overruns with one, by 15 minutes or a load's time, whichever is longer. It's treated as stopped until it reports `unloading`, `unloaded` or `resumed`.
- After `resumed`, a load that's being unloaded needs only the rest of its time: its whole time at the site's pace, less all that it has had outside stops since the load before it ended, and never below zero. That counts for loading, warnings, offers and when an overrun begins. A repeated `stopped` doesn't move the stop. After a stall, or a stop that an earlier build heard, it's allowed its whole time again.
- When a site stops, trucks on the road drive on unless another site takes them, and one that's still at the plant waits there.
- A load is offered to one site at a time, for 3 minutes: pours under way first, and of those the one that will run dry soonest. A site that declines or doesn't answer isn't offered that load again.
- A pour under way isn't offered a load that would leave it dry for longer, by a second or more. An open offer that comes to that is withdrawn, and can't be accepted. That goes by all the gaps that are forecast for the rest of its order, up to a day ahead, with the trucks in sight shared among the pours under way. The wait for a first load isn't a gap.
- An open offer that comes to break rule 19 is withdrawn. An order that's out of reach, or already has too little left, may be offered a load whatever that leaves.
- Sites with no `nearby` time are joined by way of the plant. A truck on the road is taken to turn back or to drive on, whichever is quicker. Turning back doesn't get it out of a delay that it has reported.
- A load is dumped before its limit if its driver would arrive too late, or if its own site can't have it and no other could.
- A closed order's load, or one that can't reach its own site, is also dumped as soon as no empty truck is at the plant while a working order still needs a load that the plant could make. It's spared while it's in the bay, being unloaded or on offer, or while a site that could be offered it is answering another offer.
- A load that's to be dumped counts against its order until it's reported `dumped` or `unloaded`, and a truck can't report `ready` or `off` until then.
- An `unloaded` is refused for a load that was never sent. Earlier builds didn't record that of a condemned load once it was out of the bay, so for one of theirs it's heard.
- An `arrived`, `unloading` or `unloaded` is refused if its `at` is before its load left the plant. For a load that an earlier build sent, that's before it was made.
- A report from a site that has lost the load to another is refused. If that site did pour it, the office has to amend its order.
- A gap is logged once, even if its times change.
- A completed order is forgotten after a day. Until then it can be topped up, unless it was closed, and its name can't be used again.
- A top-up within 30 minutes of when the order's last load was unloaded is under way at once. A later one is a new pour, ordered at that moment to start now, and its wait is logged as `start_delayed`. It keeps its totals and its pace, and a site that has stopped still has to resume.
- After a crash, an instruction that's too late to follow is logged but isn't printed again. A truck on the road is taken to have driven on meanwhile, and to have to come back. A `load` is repeated until its age limit, even if it could no longer reach its site and will be dumped.
- The log may be moved away at any time. If that's just after a crash, the new log may begin with the last round of the old one.
- The worker won't start on a state file whose checksum is wrong. A file from before checksums is read, and gets one at the next save. Earlier builds can't read a state that this one has saved.
- Nor will it start on a state that's older than the log. To carry on from a backup, move the log away. Loads made since the backup are then forgotten, and their numbers and those of the notices are used again.
- The worker follows the clock forward, but while it runs, setting the clock back has no effect.
- When the worker starts on a clock that's earlier than its last notice, with `--trust-clock` or with empty trucks, nothing that has already happened counts as later than that start. That goes for the last notice too, so the next start doesn't need the option. A load keeps the time that it had before a stop. Orders that haven't begun pouring keep their start times, so one that was placed for "now" on a fast clock waits for that time.
- At such a start, no `load`, `send` or `offer` from before a crash is printed again. A load that's being unloaded may finish, but gets a `dump` as `too_old` as soon as its site is stopped or stalled, even if it was so at the start. So does anything that's left of it.
- If an earlier build heard a truck emptied, such a start takes it to be at most the longest drive time from the plant. If that build took an order that hasn't begun pouring, a `resumed` after its start counts as its start.
- A volume is at most 1,000,000 m3, and a number of minutes at most 1,440.
