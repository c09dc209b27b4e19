# dispatch

This program dispatches the mixer trucks of a concrete plant. A building site needs a steady succession of them: too many leave concrete hardening in a line, and too few leave a gap in the pour. So the program learns how fast each site is really pouring, and tells the loading bay which truck to fill and when. If a site stops, it offers that site's loads to others before they get too old. It also logs deliveries, waste and threatened gaps.

It runs as a worker. The office, the bay, the drivers and the sites send it *reports* on standard input, and it answers with *notices* on standard output. Each is one line of JSON.

## An example
These commands build the worker, and take an order for 6 cubic meters from start to finish. They keep their state in a new temporary folder, and each run carries on from the one before.

    stet release -o out/dispatch
    day=$(mktemp -d)

The office says how long a mix keeps, a truck reports for work, and a site orders:

    out/dispatch "$day" <<'END'
    {"type":"mix","mix":"C30","age_limit_minutes":90}
    {"type":"ready","truck":"T1","m3":8}
    {"type":"order","order":"A","site":"bridge","mix":"C30","m3":6,"m3_per_hour":30,"drive_minutes":20}
    END

The worker answers each report, and tells the bay to load the truck. Your times will differ.

    {"type":"heard","seq":1,"at":"2027-01-08T00:24:17.345Z","report":{"type":"mix","mix":"C30","age_limit_minutes":90}}
    {"type":"heard","seq":2,"at":"2027-01-08T00:24:17.345Z","report":{"type":"ready","truck":"T1","m3":8.00}}
    {"type":"heard","seq":3,"at":"2027-01-08T00:24:17.345Z","report":{"type":"order","order":"A","site":"bridge","mix":"C30","m3":6.00,"m3_per_hour":30.00,"drive_minutes":20,"nearby":{}}}
    {"type":"load","seq":4,"at":"2027-01-08T00:24:17.345Z","load":1,"truck":"T1","order":"A","mix":"C30","m3":6.00,"use_by":"2027-01-08T01:54:17.345Z"}

The bay reports that it has finished:

    echo '{"type":"loaded","load":1}' | out/dispatch "$day"

The worker sends the truck to the site:

    {"type":"heard","seq":5,"at":"2027-01-08T00:24:17.347Z","report":{"type":"loaded","load":1}}
    {"type":"send","seq":6,"at":"2027-01-08T00:24:17.347Z","load":1,"truck":"T1","order":"A","site":"bridge","m3":6.00,"arrives":"2027-01-08T00:44:17.347Z","use_by":"2027-01-08T01:54:17.345Z"}

The site reports that it has poured the load. You needn't wait for the drive.

    echo '{"type":"unloaded","load":1,"order":"A"}' | out/dispatch "$day"

The worker counts the delivery, which completes the order:

    {"type":"heard","seq":7,"at":"2027-01-08T00:24:17.349Z","report":{"type":"unloaded","load":1,"order":"A","left_m3":0.00}}
    {"type":"delivered","seq":8,"at":"2027-01-08T00:24:17.349Z","load":1,"order":"A","m3":6.00,"total_m3":6.00,"m3_per_hour":30.00,"after_dump":false}
    {"type":"completed","seq":9,"at":"2027-01-08T00:24:17.349Z","order":"A","ordered_m3":6.00,"delivered_m3":6.00,"wasted_m3":0.00}

## Running it

    dispatch FOLDER [--load-time 5m] [--washout 0s] [--least-load M3] [--trust-clock]

At a real plant, keep one worker running with its input open, since it also watches the clock and makes each load when it's due. It runs until the input ends or a signal stops it. FOLDER holds its state, and `log.jsonl`, which has every notice.

- `--load-time` is how long the bay takes to load a truck, from 1s to 24h.
- `--washout` is how long an emptied truck stays at a site, up to 24h.
- `--least-load` is the smallest load that the bay may make in this run, from 0.01 to 1,000,000 m3. Where a full truck would leave less than that, it takes just enough less, so with a least load of 2 an order of 8.2 goes as 6.2 and 2. A truck has to hold twice the least load, or its `ready` is refused. An order with less than the least load left gets no load, and stays open until it's amended or closed.
- `--trust-clock` lets the worker start on a clock that has been set back. It does nothing at any other start.

The worker exits with 2 for a wrong option. It exits with 1 if another worker has the folder, its state is damaged or older than its log, it refuses the clock, a truck on duty is too small for the least load, or it can't save or print.

### If the clock is set back
While any truck has a load, the worker won't start on a clock that's earlier than its last notice, since the loads would look younger than they are. It gives both times, and changes nothing. Put the clock right, or if it's right now and was ahead before, start with `--trust-clock`.

The loads' ages are then unknown. So each one that hasn't begun unloading gets a `dump` as `too_old` before any report is heard. A half-poured load may finish, unless its site stops or stalls.

With empty trucks the option isn't needed. Either way, nothing that has already happened then counts as later than that start, though orders that haven't begun pouring keep their start times. A clock that's slow, but past the last notice, isn't noticed, even if it was refused a little earlier.

## Reports
Volumes are in cubic meters, with up to two decimals, minutes are whole, and times are RFC 3339. Fields in brackets are optional.

| `type` | Fields | Meaning |
|-|-|-|
| `mix` | `mix`, `age_limit_minutes` | Sets the age limit of a mix's future loads. |
| `order` | `order`, `site`, `mix`, `m3`, `m3_per_hour`, `drive_minutes`, [`start`, `nearby`] | A new order, to start now by default. `nearby` has the minutes to other sites, as in `{"school":8}`. |
| `amend` | `order`, `m3` | The order has a new total. Topping up a completed order, over 30 minutes after its last load, begins a new pour. |
| `drive` | `order`, `drive_minutes` | The office has a new figure for the drive. Trips sent before it no longer count. |
| `stopped`, `resumed` | `order` | The site has stopped pouring, or is ready again. |
| `closed` | `order` | The site wants no more. |
| `ready` | `truck`, `m3` | An empty truck of this size is at the plant. Send it after every trip. |
| `off` | `truck` | An empty truck is off duty. |
| `loaded` | `load` | The bay has finished. |
| `delayed` | `load`, `minutes_to_go` | The driver has a new estimate. |
| `arrived`, `unloading` | `load`, `order`, [`at`] | The truck is at the site, or has begun to pour. `at` is when, if the report was held up. It can't be before the load left the plant. |
| `unloaded` | `load`, `order`, [`left_m3`, `at`] | It has finished, with this much still in the drum. |
| `dumped` | `load` | What was in the drum is waste. |
| `accept`, `decline` | `load`, `order` | A site answers an offer. |

## Notices
Each has a `type`, the time `at`, and a number `seq`. After a crash the last few may be printed again, so ignore a `seq` that you've seen, and send again any report that wasn't answered.

| `type` | Meaning |
|-|-|
| `heard`, `refused` | The answer to each report, in order. A refusal has a `reason`, and changes nothing. |
| `load` | The bay is to put `m3` of `mix` in `truck`. Reports name it by its number, `load`. |
| `send` | The truck is to drive to `site` now. It `arrives` by `use_by`, its age limit. |
| `offer`, `withdrawn` | An `order` may have a spare load if it accepts by `answer_by`, or no longer may. |
| `dump` | The load mustn't be poured: it's `too_old`, would be `too_late`, or is `unwanted`. It's now *marked for dumping*. |
| `delivered`, `waste`, `completed` | The accounts. A delivery also has the site's pace, and `after_dump` if the load should have been dumped, or its driver had already been told to dump it. |
| `gap_threatened` | A pour will be dry `from` a time, and `until` another if a truck is in sight. |
| `start_delayed` | A pour's first load can't arrive by its start. |
| `stalled` | A site seems to have stopped without saying so. |
| `drive_changed` | An `order`'s drive time is now `drive_minutes`. |
| `out_of_reach` | Loading and the drive time leave an `order` less than 5 minutes of its mix's limit, so no more loads are made for it. It's only logged again once the order has been back in reach. |
| `too_little_left` | An `order` that isn't closed has only `m3` left, which is less than the least load. That's its total, less its deliveries and its loads that aren't marked for dumping. It's only logged again once that has ceased to be so. |
| `bay_overdue` | A `load` and its `truck` have been in the bay for over 5 minutes more than the load time. It's logged once for each load, and nothing else is loaded until that's reported `loaded` or `dumped`. |

An order's drive time begins as the office's `drive_minutes`, and then follows its last three trips from the plant, though never below that figure. A trip is timed by its `arrived`, or by a `delayed` that has it dumped. So a site that never reports `arrived` teaches almost nothing.

To fit a new pour in between the others, the worker may load trucks some minutes early.

## Known limits
- The last truck is kept for a pour under way, even if it would be back in time from a small order.
- Filling a gap goes by the largest truck on duty, so one large truck can keep small ones from filling it.
- A pour whose only load is dumped, even half-poured, counts as new again.
- A stuck first load gets no fresh one.
- An `unloaded` with nearly all left, sent before `stopped`, teaches far too slow a pace.
- A warning that a mistaken `order` or `amend` brought isn't repeated when it's real.
- A dumped leftover, or giving up a load to another site, can leave an order less than the least load.
- A fresh load that's due is made before a spare one is offered.
- A log that's cut in mid-line isn't noticed.
- A backlog is acted on 1,024 reports at a time.
- The lock that keeps a second worker out doesn't survive the folder being replaced.

## What's proved and what's only tested
NOTES.md has the program's rules, and the numbers below are theirs. The proofs go by the figures that the worker has recorded, and by its clock. Taking those figures from the reports and options is only tested.

**Age (1, 10, 12, 17).** It's proved that no `send` or `offer` has an arrival after the load's age limit, and that an `unloading` is only heard if it began by then. A load is only made if it will still be good when its site is forecast to need it. After every round, each load that's too old to pour has been marked for dumping. Once a clock that was set back has been trusted, no earlier load gets a new `send`. It's only tested that the driver gets the `dump`, that a load which began in time is left to finish, and that a clock which was set back is noticed, and has no earlier load offered or its `send` repeated.

**Volume and mix (2, 4, 6, 11).** It's proved that an order's deliveries and the loads on its way never exceed it, and that those loads are all of its mix. In every round, the concrete in the trucks changes by just what the `load`, `delivered` and `waste` notices say. A load that's recorded as still at the plant is never counted as delivered. It's only tested that each load has its own number, and has a `send` when it leaves.

**Who gets the next truck (3, 9).** It's proved that when the bay and a truck are free, and a pour under way is due a load that it could pour in time, a pour under way gets that truck. The bay only starts a new pour if each pour under way has another truck back in time for its next load, and there's a schedule on which none runs dry for a day. That leaves out pours that are stopped, stalled or out of reach, or that have room for less than the least load. It also goes by the forecast, whose times are only tested. So is that the bay keeps to such a schedule, and that a pour which could start does.

**The bay and the trucks (5).** It's proved that the bay never has two trucks, that a truck never has two loads, and that a refused report changes nothing.

**Drive times (13).** It's proved that an order's drive time is never less than the office's figure, and that a timed trip only puts it out of reach if two of its last three were too slow. Which trips are timed, and how long they took, is only tested.

**The least load (14, 15, 18, 19).** It's proved that no new `load` is for less than the least load, or leaves its order some but less than that. That rests on the truck holding twice the least load, which is checked on every load. It's also proved that an order which the plant could finish never accepts a spare load that would leave it too little, and that after every round each open order with too little left is recorded as warned. It's only tested that nothing but its `too_little_left` makes that record, that such a spare load isn't offered, and that a whole day takes no more loads.

**Crashes (7).** It's proved that a round's notices are saved with its state before they're logged, and logged and synced before they're printed. The next run writes any that remain over what a crash left of them, though it knows its log only by its size. What's saved reads back as the same state, and any one changed byte fails its checksum. What a kill, a power cut or a failing disk really leaves behind is only tested, and so is refusing a state that's damaged or older than its log. Damage to a state from before checksums can go unnoticed, as can an old state whose log was put back or moved away too.

**Everything else is only tested.** That includes starting a booked pour within 15 minutes (8), feeding a site after a stop (16), learning the pace, noticing stalls, choosing offers, dumping a load early, the other warnings, and reading the folders of earlier builds. Nothing proves that the worker never panics.

## Working on it
Run `stet prove --thorough` for the proofs, and `stet test --thorough --scripts` for the tests.

The decisions are made in src/dispatcher.stet and its parts, which use no clock and no files. src/worker.stet runs them against the real world, and src/journal.stet keeps the folder. A module's own tests are beside it, and the rest are filed by subject in src/tests. They include whole days in a simulated town that keeps its own books, days of outages and mistaken reports, and crashes on a simulated machine.
