# dispatch

A worker for a concrete plant. It loads mixer trucks at the pace that each site is really pouring, offers a load to other sites when its own won't pour it in time, and logs deliveries, waste and threatened gaps.

Build it with `stet release -o out/dispatch`, and run it as

    dispatch FOLDER [--load-time 5m] [--washout 0s] [--least-load M3] [--trust-clock]

`--load-time` is how long the bay takes to load a truck, and `--washout` how long an emptied truck stays at a site. Each is at most 24h.

`--least-load` is the smallest load that the bay may make in this run, from 0.01 to 1,000,000 m3. Where a full truck would leave less than that, it takes just enough less, so with a least load of 2 an order of 8.2 goes as 6.2 and 2. A truck has to hold twice the least load, or its `ready` is refused. An order with less than the least load left, say after an `amend`, gets no load. It's logged as `too_little_left`, and stays open until it's amended or closed.

It reads reports on standard input and prints notices on standard output, one JSON object a line, and watches the clock meanwhile. It runs until the input ends or a signal stops it. It exits with 1 if its state is damaged or older than its log, the clock has been set back, a truck on duty is too small for the least load, or it can't save or print, and with 2 for a wrong option. FOLDER holds its state and `log.jsonl`, which has every notice, and the next run carries on from there:

    out/dispatch /tmp/day <<'END'
    {"type":"mix","mix":"C30","age_limit_minutes":90}
    {"type":"ready","truck":"T1","m3":8}
    {"type":"order","order":"A","site":"bridge","mix":"C30","m3":20,"m3_per_hour":30,"drive_minutes":20}
    END
    echo '{"type":"loaded","load":1}' | out/dispatch /tmp/day

The first run loads T1, and warns that one truck will leave a gap. The second sends it to the bridge.

While any truck has a load, the worker won't start on a clock that's earlier than its last notice, since the loads would look younger than they are. It gives both times, and changes nothing. Put the clock right, or if it's right now and was ahead before, start with `--trust-clock`. Ages are then unknown, so each load that hasn't begun unloading gets a `dump` as `too_old` before any report is heard, and no earlier load is sent or offered again. A half-poured load gets one as soon as its site is stopped or stalled. With empty trucks the option isn't needed. Either way, nothing that has already happened then counts as later than that start, though orders that haven't begun pouring keep their start times. The option does nothing at any other start. A clock that's slow, but past the last notice, isn't noticed, even if it was refused a little earlier.

## Reports
Volumes are in cubic meters, with up to two decimals, minutes are whole, and times are RFC 3339. Fields in brackets are optional.

| `type` | Fields | Meaning |
|-|-|-|
| `mix` | `mix`, `age_limit_minutes` | Sets the age limit of a mix's future loads. |
| `order` | `order`, `site`, `mix`, `m3`, `m3_per_hour`, `drive_minutes`, [`start`, `nearby`] | A new order, to start now by default. `nearby` has the minutes to other sites, as in `{"school":8}`. |
| `amend` | `order`, `m3` | The order has a new total. Topping up a completed order, over 30 minutes after its last load, begins a new pour. |
| `drive` | `order`, `drive_minutes` | The office has a new figure for the drive. Trips sent before it no longer count. |
| `stopped`, `resumed` | `order` | The site has stopped pouring, or is ready again. |
| `closed` | `order` | The site wants no more. |
| `ready` | `truck`, `m3` | An empty truck of this size is at the plant. Send it after every trip. |
| `off` | `truck` | An empty truck is off duty. |
| `loaded` | `load` | The bay has finished. |
| `delayed` | `load`, `minutes_to_go` | The driver has a new estimate. |
| `arrived`, `unloading` | `load`, `order`, [`at`] | The truck is at the site, or has begun to pour. `at` is when, if the report was held up. It can't be before the load left the plant. |
| `unloaded` | `load`, `order`, [`left_m3`, `at`] | It has finished, with this much still in the drum. |
| `dumped` | `load` | What was in the drum is waste. |
| `accept`, `decline` | `load`, `order` | A site answers an offer. |

## Notices
Each has a `type`, the time `at`, and a number `seq`. After a crash the last few may be printed again, so ignore a `seq` that you've seen, and send again any report that wasn't answered.

| `type` | Meaning |
|-|-|
| `heard`, `refused` | The answer to each report, in order. A refusal has a `reason`, and changes nothing. |
| `load` | The bay is to put `m3` of `mix` in `truck`. Reports name it by its number, `load`. |
| `send` | The truck is to drive to `site` now. It `arrives` by `use_by`, its age limit. |
| `offer`, `withdrawn` | An `order` may have a spare load if it accepts by `answer_by`, or no longer may. |
| `dump` | The load mustn't be poured: it's `too_old`, would be `too_late`, or is `unwanted`. |
| `delivered`, `waste`, `completed` | The accounts. A delivery also has the site's pace, and `after_dump` if the load should have been dumped, or its driver had already been told to dump it. |
| `gap_threatened` | A pour will be dry `from` a time, and `until` another if a truck is in sight. |
| `start_delayed` | A pour's first load can't arrive by its start. |
| `stalled` | A site seems to have stopped without saying so. |
| `drive_changed` | An `order`'s drive time is now `drive_minutes`. |
| `out_of_reach` | Loading and the drive time leave an `order` less than 5 minutes of its mix's limit, so no more loads are made for it. It's only logged again once the order has been back in reach. |
| `too_little_left` | An `order` that isn't closed has only `m3` left, which is less than the least load. That's its total, less its deliveries and its loads that aren't marked for dumping. It's only logged again once that has ceased to be so. |
| `bay_overdue` | A `load` and its `truck` have been in the bay for over 5 minutes more than the load time. It's logged once for each load, and nothing else is loaded until that's reported `loaded` or `dumped`. |

An order's drive time begins as the office's `drive_minutes`, and then follows its last three trips from the plant, though never below that figure. A trip is timed by its `arrived`, or by a `delayed` that has it dumped. So a site that never reports `arrived` teaches almost nothing.

To fit a new pour in between the others, the worker may load trucks some minutes early. NOTES.md has the rules, and the choices that were made where the specification is silent.

## Known limits
- The last truck is kept for a pour under way, even if it would be back in time from a small order.
- Filling a gap goes by the largest truck on duty, so one large truck can keep small ones from filling it.
- A pour whose only load is dumped, even half-poured, counts as new again.
- A stuck first load gets no fresh one.
- An `unloaded` with nearly all left, sent before `stopped`, teaches far too slow a pace.
- A warning that a mistaken `order` or `amend` brought isn't repeated when it's real.
- A dumped leftover, or giving up a load to another site, can leave an order less than the least load.
- A fresh load that's due is made before a spare one is offered.
- A log that's cut in mid-line isn't noticed.
- A backlog is acted on 1,024 reports at a time.
- The lock that keeps a second worker out doesn't survive the folder being replaced.

## What's proved
The numbers are those of the rules in NOTES.md.

The proofs go by the figures that the worker has recorded, such as an order's volume, a mix's limit, a driver's delay and the least load. Taking those from the reports and options is only tested. The rules for redirecting a load are proved for the moment when a site accepts it. That the `offer` followed them too is only tested, apart from its arrival being within the age limit.

**Age (1, 10, 12, 17).**
- No `send` or `offer` has an arrival after the load's age limit, and redirecting a load doesn't extend that limit. The worker only knows what it's told of roads and delays, and ages go by its clock.
- A `send`'s arrival allows for the drive from where the truck is, by the current drive times. A truck on the road first has to reach one end of it, and turning back doesn't get it out of a delay. For a truck that's redirected twice, keeping its first site's drive time current is only tested.
- An `unloading` is only heard if it was by the age limit. A delivery after the limit has `after_dump`, unless the load began in time and its site is still working, even if its order is closed. Such a load is only flagged if it was marked for dumping. That it never is, and when a closed site has stalled, is only tested. A site that goes back to work can't finish a load that got too old while it stood.
- After every round, each load that's too old to pour has been marked for dumping. That its driver gets the `dump` notice is only tested.
- A load is only made if it will be within its age limit when its site is forecast to be ready for it, and if loading and the drive leave 5 minutes of that limit.
- Once a clock that was set back has been trusted, no earlier load gets a new `send`, and each is marked for dumping, unless it's being unloaded at a site that isn't stopped or stalled. Noticing the clock is only tested. So is setting back the times of what has already happened, and that such a load isn't offered, and has no `send` repeated after a crash.

**Drive times (13).**
- An order's drive time is never less than the office's figure. A `drive` that's heard sets that figure, and learning from a trip leaves it alone.
- A timed trip only takes an order out of reach if two of its last three trips were each too slow. Which trips are timed, and when they began and ended, is only tested.

**Volume and mix (2, 4, 6, 11).**
- An order's deliveries and the loads on its way never add up to more than was ordered, and those loads are all of its mix.
- A delivery is counted for the order that reported it, and is what a load with that number had, less what's left. That no two loads share a number is only tested.
- A load that's still at the plant is never counted as delivered, even once it's marked for dumping, unless an earlier build marked it. That each load which leaves has a `send` notice is only tested.
- No `arrived`, `unloading` or `unloaded` is heard with an `at` before the time that's recorded for its load leaving the plant. Its first `send` records that time. That nothing but a clock that's set back then changes it is only tested.
- In every round, the concrete in the trucks changes by just what the `load`, `delivered` and `waste` notices say.

**The least load (14, 15, 18, 19).**
- No new `load` is for less than the least load, or leaves its order some but less than that. A truck is only short-filled as far as that takes, and never without the option.
- That rests on the truck holding twice the least load, which is checked on every load. A smaller truck's `ready` is never heard, and the check at the start finds every one that's on duty. That the worker then exits and changes nothing is only tested, and so is that it accepts a truck that's large enough.
- Short-filling a truck never adds to the number of trucks of that size that its order still needs. The count over a whole day is only tested.
- An order that the plant could finish never takes a redirected load that would leave it some, but less than the least load, to go. The order that gives up the load can be left so, as can one that's amended or has a leftover dumped.
- After every round, the orders that are marked as warned are just those that aren't closed, and have some but less than the least load left. Marking one adds a `too_little_left` with what it has left. That nothing else sets or clears the mark is only tested.

**Who gets the next truck (3, 9).** Here a pour is under way if it has had a delivery, or has a load that isn't marked for dumping. So one whose only load is dumped counts as new again. These rules don't protect a pour that's stopped, stalled or out of reach, or that needs less than the least load.
- The plan counts every pour that needs a load, once, at the time that it's forecast to need it. It counts on no more trucks than there are, and on none being back sooner than it's expected, washout included.
- When the bay is free, a truck is waiting, and a pour under way is due and could pour a fresh load in time, a pour under way gets that truck.
- A pour is due for the first gap that a fresh load would shorten, such as one that a stuck truck leaves. That's unless the fresh load would make another too old, and working that out is only tested.
- If a pour's order has no room for another load, but one of its loads can't be poured, a new pour only takes a truck if another is there in time to replace it. That each of several such loads has a truck of its own is only tested.
- A new pour only starts beside pours under way if each of them has a truck back in time for its next load, and there's a schedule for the next day on which no pour runs dry, no load is too old at its turn, and no truck or turn in the bay is used twice. That holds for a start with a redirected load too, though a pour that the plant can't reach needs no schedule.
- A completed order that's topped up over 30 minutes after its last load is a new pour for all of these rules. Finding when that load was unloaded is only tested.
- All of that goes by the forecast of when sites are dry and trucks are empty, whose times are only tested. So is that the bay then keeps to such a schedule, and that a pour which could start does.

**The bay and the trucks (5).**
- The bay never has two trucks, and a truck never has two loads. Only `loaded` or `dumped` for the load in the bay frees it, and only `dumped`, or `unloaded` with nothing left, empties a truck.
- A report that's refused changes nothing.

**Crashes (7).**
- Nothing is logged until the state after the round has been saved with its notices, and nothing is printed until they're in the log and it's synced. They stay in the state until they're printed.
- A run that finds such notices writes them over what a crash left of them, so the log has them once. It knows its log only by its size.
- What's saved reads back as the same state, and a state file with any one byte changed fails its checksum. That the worker then won't start is only tested. A file from before checksums is only checked against the rules about volume, mix, arrivals, the bay and the trucks.
- These are about the order of the worker's calls. What a kill, a power cut or a failing disk leaves behind is only tested, and so is that each notice becomes its line of JSON.

## What's only tested
Besides the jobs that are named above: that a pour booked ahead starts within 15 minutes when there are trucks and bay time to spare (8), that a load only needs the rest of its time after a stop and its site isn't left dry (16), that a start doesn't take another pour's margin, learning the pace, the exact drive time and its `drive_changed`, when a site has stalled, the order of offers, that an offer doesn't leave a site dry for longer, when a load is dumped early, the other warnings, including `out_of_reach`, and which instructions are repeated after a crash. Nothing proves that the worker never panics.

The tests include whole days in a simulated town that keeps its own books, with stops, jams, washouts, too few trucks and an overloaded bay. Days of outages and late reports are checked from the notices alone, and so are days of slow roads, against a plain model of the drive times, and days of closed and amended orders. Pairs of days show that closing a working site changes nothing for the loads that it pours, and that it doesn't matter how fast a clock was once it's put right.

A state file that has been replaced by an older copy of itself is noticed by the log beside it. That's only tested, and nothing notices if the log has been put back or moved away too.
