# Reviews
Each review is as it was written. Of their bugs, these are still open: the first review's 4, and the second's 2 and 6. The first review's bug 3 is now rule 8's exception, and the other bugs are mended. Where a gap leaves an order unfinishable, that's now logged as `too_little_left`.

## 2027-01-07, after "No load too small to batch"
**What was tried.** On the built worker: odd option values, odd and broken JSON, a 30 MB line, its own notices as input, restarts, a state and a log that were cut short or reached by a link, and 40 booked pours with 500 trucks. On the unchanged dispatcher, with a clock of the reviewer's: the cases below, 4,000 drawn days of booked pours that go to plan, and 3,000 runs of random reports, half with extreme volumes and dates. The drawn days broke none of rules 8, 9, 14 and 15, and no pour ran dry without a warning. Nothing panicked, and no round took a second. Bugs 1, 2 and 4 were also seen in the built worker, with shorter times.

Times are minutes. Unless a case says otherwise, the bay takes 5, trucks hold 8 m3 and are ready at 0, the one mix keeps for 90, and an order starts now, 10 away, at 12 m3 an hour.

### Bugs, worst first
1. **With a least load, a truck stands for over an hour with a load that no site can have.**
   - Input: `--least-load 2`, and one truck. B orders 8 at 0, and gets load 1. A orders 9 at 1. B is `closed` at 2, and load 1 is `loaded` at 5.
   - Right: a `dump` at 5, so that the truck can serve A. A may not be offered the load, which would leave it 1 to go, and NOTES.md has a load dumped early "if its own site can't have it and no other could". If A orders 7, it is dumped at 5, and if A orders 10, it's offered at 5.
   - Seen: no offer, and no `dump` until just after 80. A gets no load meanwhile. A pour under way suffers too: with two trucks, and A's first 8 of 17 on the road, closing B at 10 brings no `dump` until 43.
2. **Closing an order dumps the load that it's pouring, once that passes its age limit.**
   - Input: A orders 8 at 4 m3 an hour. Load 1 is `loaded` at 5 and `unloading` at 15. A is `closed` at 95, and the load is `unloaded` at 135.
   - Right: no `dump`, and no `after_dump`, as when A isn't closed. NOTES.md says "One that has begun may finish, unless its site stops". The ticket doesn't take closing for a stop, "since a site often closes while its last truck is pouring".
   - Seen: a `dump` as `too_old` at 95, and a delivery with `after_dump`. If A closes before the limit, the `dump` comes at the limit.
   - A load of unknown age fares the same. With a last notice at 100 and the clock trusted at 95, the load goes on pouring, and `closed` dumps it at once. NOTES.md says "Closing its order doesn't dump it". (The open question that this rule replaced did add "It's dumped once the trusted clock passes its `use_by`". If the owner meant to keep that, it's NOTES.md that is wrong about this half.)
3. **A last-moment order costs a booked pour its 15 minutes.** NOTES.md already has this as an open question.
   - Input: a bay that takes 6, and 60 trucks. At 0, B books 4 m3 for 157, 17 away, at 6 an hour. At 114, A orders 54 for 120, 29 away, at 60 an hour. All goes to plan.
   - Right: B's load arrives by 172 (rule 8).
   - Seen: it arrives at 173.
4. **A pour whose first load is dumped loses the next truck to a new pour.**
   - Input: one truck. A orders 8 at 0, and load 1 is `loaded` at 5. B orders 8 at 5, 30 away. Load 1 is `dumped` at 10, and the truck is `ready` at 15.
   - Right: load 2 is for A, by rule 3 and "A pour is under way from its first load going into the bay until it has all its concrete". A has poured nothing yet, so the owner may prefer to change that sentence.
   - Seen: load 2 is for B.

### Gaps for the owner to decide
The first four have a least load of 2.
- **An order can be left unfinishable without a word.** With one truck, A orders 24, and a gap from 55 until 80 is logged. At 10 it's amended to 9. Nothing more is logged about it, so the office still expects a truck at 80, and none ever comes.
- **A slip that's put right uses up a real warning.** With two trucks, A orders 24, and at 5 is amended to 9 and straight away to 16. The spare truck then goes `off`, and the real gap at 55 isn't logged, since the slip's was. Likewise, an order that's booked as 1 and amended to 10 gets no second `start_delayed` when it really is late.
- **A leftover that's already condemned isn't allowed for.** A orders 24 of a mix that keeps for 40. Load 1 ends at 55 with 0.5 left, which gets a `dump`. The last load goes in at 78 as a full 8, and the leftover is reported `dumped` at 83. A is then 0.5 short for good, though 6.5 and 2 would have finished it.
- **An offer can leave the order that gives up the load unfinishable.** A orders 8, pours 7, and stops at 30. The last 1 is offered to B, which accepts. A resumes at 35, and can't be loaded again. Only the order that takes a load is protected from this.
- **A log that someone cuts short in mid-line isn't noticed.** The next notice is joined to the half line, so neither can be read as JSON.

## 2027-01-07, a second look
**What was tried.** The first review drew days that go to plan, so this one looked at days that don't. On the unchanged dispatcher, with a clock of the reviewer's: the cases below, and 1,500 drawn days in steps of 10 seconds, with stops in mid-load, jams, closed orders, wrong paces, mixed fleets, and offers that are accepted, declined or ignored. Nothing panicked, and no offer kept coming and going. With 180 orders and 400 trucks, and half the sites stopping at once, the slowest round took 2.3 seconds. On the built worker: bursts of up to 3,000 reports, odd folder names, and a folder that's moved or replaced while in use.

Every bug was also seen in the built worker in real time, beside a run without its trigger. That was with shorter times, or for the first 23 minutes. For bugs 4 and 5, the folder was written by an uncommitted copy whose clock ran fast.

The defaults are those of the review above, and there's no least load. None of its bugs has been mended yet.

### Bugs, worst first
1. **A short stop in mid-load runs the pour dry, as if the whole load were still to be poured.**
   - Input: ten trucks. A orders 24, and begins unloading load 1 at 15. It's `stopped` at 33 and `resumed` at 34, so the load is `unloaded` at 56.
   - Right: load 2 goes in at about 36, and there's no gap. With no stop it goes in at 35. The spec has trucks loaded at the pace that the site is really pouring, and NOTES.md has a load "timed to arrive 5 minutes before it's needed".
   - Seen: load 2 goes in at 54. A is dry from 56 to 69 with nine trucks to spare, and `gap_threatened` only comes at 56.
   - It can also give a site's next load away. With two trucks, A orders 16, 45 away, begins load 1 at 50, and stops from 85 to 86. Load 2 arrives at 85 and is good until 125, and A is ready for it at 91. At 87, B orders 8 at 48 an hour, 5 from A. B is offered load 2 and accepts, so A is dry from 91 to 162 for the sake of a new pour. With no stop, A has no gap.
2. **A small order waits nine hours, though its truck would be back long before it's needed.**
   - Input: two trucks. A orders 80 at 8 an hour at 0. At 5, B orders 2 at 24 an hour, 3 away. All goes to plan.
   - Right: B is loaded at 5. T2 would be back at 21, and A's next load isn't due until 55. NOTES.md says "A new pour waits only for a real shortage: until the trucks and the bay could feed it, and all those under way".
   - Seen: `start_delayed`, and no load for B until 565, after A's last. Meanwhile a truck stands at the plant for 30 minutes of every hour. It's the same if B is booked for 130. (A test in src/bay.tests has the last truck kept "unless another is back in time". If that's meant even here, NOTES.md should say so.)
3. **An order that can't start keeps a closed order's truck standing, and a pour under way runs dry.** This is like the first review's bug 1, but needs no least load.
   - Input: three trucks. At 0, X orders 80 of another mix at 24 an hour. At 5, B orders 8 at 48 an hour, 5 away, and gets load 2. At 6, A orders 24 of B's mix. B is `closed` at 7, and load 2 is `loaded` at 10. A driver takes 5 minutes to dump a load.
   - Right: a `dump` at 10, or at least in time for X's load at 35. A can't be offered the load while X is short of that very truck, so no site could have it. If A never orders, it's dumped at 10 and X has no gap.
   - Seen: no offer, and no `dump` until just after 85. X is dry from 55 to 60 and from 100 to 105, and the load is wasted all the same.
4. **Putting a fast clock right while the trucks are empty leaves a pour under way without loads.**
   - Input: one truck, and a clock that's 120 fast. A orders 24, and load 1 is `unloaded` at 175 by that clock, which is really 55. The worker is restarted on the right clock, and the truck is `ready` at 65.
   - Right: load 2 at 65, since A is dry. NOTES.md has an order wait for the fast clock's time "unless it has had a delivery", though it only says so of a start that needs `--trust-clock`.
   - Seen: the worker starts without a word, and makes no load until 155. Giving `--trust-clock` doesn't help.
5. **After `--trust-clock`, a site with a half-poured load doesn't stall until the clock has caught up.** So concrete of unknown age is poured unflagged.
   - Input: `--load-time 1s`, and a clock that's 240 fast. A orders 8 at 480 an hour, 1 away, and load 1 is `unloading` at once. The worker is restarted at once on the right clock, with `--trust-clock`. The site says nothing until `unloaded` at 22.
   - Right: `stalled` and a `dump` at 16, and `after_dump` on the delivery, as when the clock was only 5 seconds fast. NOTES.md has a site stall when it overruns by 15 minutes, and such a load dumped "as soon as its site is stopped or stalled".
   - Seen: no `stalled`, no `dump`, and `after_dump` is false. With an order of 24 at 12 an hour, a silence of 209 minutes passed likewise, and the next load wasn't made until the `unloaded`, though nine trucks were waiting.
6. **One large truck on duty stops small ones from filling a gap.**
   - Input: nine trucks of 4 m3, and one of 12 that's ready at 1. A orders 24. At 21, load 2 is `delayed` with 60 minutes to go, so it arrives at 81 and is good until 105.
   - Right: load 4 goes in at 36, in the 4 m3 truck that's next in line, as it does if the tenth truck holds 4 too. It spoils nothing, and NOTES.md has fresh loads sent "as long as they'd get there sooner, the order has room, and no load on the way would get too old behind them".
   - Seen: no load from 21 until 81, and A is dry from 56 to 81.

### Gaps for the owner to decide
- **A stuck first load gets no fresh one.** With ten trucks, A orders 24, and at 6 load 1 is `delayed` with 70 minutes to go. `start_delayed` is logged, and the crew waits until 76, though another truck could be there at 21.
- **A pump that jams can wreck the pace.** A orders 24, and begins load 1 at 15. At 25 it reports `unloaded` with 7.8 left, and then `stopped`. Its pace becomes 1.2 an hour. It resumes at 30, and is dry from 69 to 84, and again from 124. If `stopped` comes first, the pace stays 12.
- **A pour whose first load is dumped half-poured may get no warning.** The worker counts it as not begun, as in the first review's bug 4, though concrete is in the ground. In the drawn days, such a site resumed after a long stop and was dry for about half an hour, with neither `gap_threatened` nor `start_delayed`.
- **A backlog of over 1,024 reports is acted on before it has all been heard.** In a burst of 3,000, an order near the start got a `load`, though the last line closed it.
- **The lock doesn't survive the folder being replaced.** If it's moved away and a copy is put in its place, a second worker starts beside the first. Both use the same `seq`, and each saves over the other's state.
