# Reviews

## 2027-01-07, after "No load too small to batch"
**What was tried.** On the built worker: odd option values, odd and broken JSON, a 30 MB line, its own notices as input, restarts, a state and a log that were cut short or reached by a link, and 40 booked pours with 500 trucks. On the unchanged dispatcher, with a clock of the reviewer's: the cases below, 4,000 drawn days of booked pours that go to plan, and 3,000 runs of random reports, half with extreme volumes and dates. The drawn days broke none of rules 8, 9, 14 and 15, and no pour ran dry without a warning. Nothing panicked, and no round took a second. Bugs 1, 2 and 4 were also seen in the built worker, with shorter times.

Times are minutes. Unless a case says otherwise, the bay takes 5, trucks hold 8 m3 and are ready at 0, the one mix keeps for 90, and an order starts now, 10 away, at 12 m3 an hour.

### Bugs, worst first
1. **With a least load, a truck stands for over an hour with a load that no site can have.**
   - Input: `--least-load 2`, and one truck. B orders 8 at 0, and gets load 1. A orders 9 at 1. B is `closed` at 2, and load 1 is `loaded` at 5.
   - Right: a `dump` at 5, so that the truck can serve A. A may not be offered the load, which would leave it 1 to go, and NOTES.md has a load dumped early "if its own site can't have it and no other could". If A orders 7, it is dumped at 5, and if A orders 10, it's offered at 5.
   - Seen: no offer, and no `dump` until just after 80. A gets no load meanwhile. A pour under way suffers too: with two trucks, and A's first 8 of 17 on the road, closing B at 10 brings no `dump` until 43.
2. **Closing an order dumps the load that it's pouring, once that passes its age limit.**
   - Input: A orders 8 at 4 m3 an hour. Load 1 is `loaded` at 5 and `unloading` at 15. A is `closed` at 95, and the load is `unloaded` at 135.
   - Right: no `dump`, and no `after_dump`, as when A isn't closed. NOTES.md says "One that has begun may finish, unless its site stops". The ticket doesn't take closing for a stop, "since a site often closes while its last truck is pouring".
   - Seen: a `dump` as `too_old` at 95, and a delivery with `after_dump`. If A closes before the limit, the `dump` comes at the limit.
   - A load of unknown age fares the same. With a last notice at 100 and the clock trusted at 95, the load goes on pouring, and `closed` dumps it at once. NOTES.md says "Closing its order doesn't dump it". (The open question that this rule replaced did add "It's dumped once the trusted clock passes its `use_by`". If the owner meant to keep that, it's NOTES.md that is wrong about this half.)
3. **A last-moment order costs a booked pour its 15 minutes.** NOTES.md already has this as an open question.
   - Input: a bay that takes 6, and 60 trucks. At 0, B books 4 m3 for 157, 17 away, at 6 an hour. At 114, A orders 54 for 120, 29 away, at 60 an hour. All goes to plan.
   - Right: B's load arrives by 172 (rule 8).
   - Seen: it arrives at 173.
4. **A pour whose first load is dumped loses the next truck to a new pour.**
   - Input: one truck. A orders 8 at 0, and load 1 is `loaded` at 5. B orders 8 at 5, 30 away. Load 1 is `dumped` at 10, and the truck is `ready` at 15.
   - Right: load 2 is for A, by rule 3 and "A pour is under way from its first load going into the bay until it has all its concrete". A has poured nothing yet, so the owner may prefer to change that sentence.
   - Seen: load 2 is for B.

### Gaps for the owner to decide
The first four have a least load of 2.
- **An order can be left unfinishable without a word.** With one truck, A orders 24, and a gap from 55 until 80 is logged. At 10 it's amended to 9. Nothing more is logged about it, so the office still expects a truck at 80, and none ever comes.
- **A slip that's put right uses up a real warning.** With two trucks, A orders 24, and at 5 is amended to 9 and straight away to 16. The spare truck then goes `off`, and the real gap at 55 isn't logged, since the slip's was. Likewise, an order that's booked as 1 and amended to 10 gets no second `start_delayed` when it really is late.
- **A leftover that's already condemned isn't allowed for.** A orders 24 of a mix that keeps for 40. Load 1 ends at 55 with 0.5 left, which gets a `dump`. The last load goes in at 78 as a full 8, and the leftover is reported `dumped` at 83. A is then 0.5 short for good, though 6.5 and 2 would have finished it.
- **An offer can leave the order that gives up the load unfinishable.** A orders 8, pours 7, and stops at 30. The last 1 is offered to B, which accepts. A resumes at 35, and can't be loaded again. Only the order that takes a load is protected from this.
- **A log that someone cuts short in mid-line isn't noticed.** The next notice is joined to the half line, so neither can be read as JSON.
