# dispatch

A worker for a concrete plant. It loads mixer trucks at the pace that each site is really pouring, offers a load to other sites when its own won't pour it in time, and logs deliveries, waste and threatened gaps.

Build it with `stet release -o out/dispatch`, and run it as

    dispatch FOLDER [--load-time 5m]

It reads reports on standard input and prints notices on standard output, one JSON object a line, and watches the clock meanwhile. It runs until the input ends or a signal stops it. It exits with 1 if it can't save or print, and with 2 for a wrong option. FOLDER holds its state and `log.jsonl`, which has every notice, and the next run carries on from there:

    out/dispatch /tmp/day <<'END'
    {"type":"mix","mix":"C30","age_limit_minutes":90}
    {"type":"ready","truck":"T1","m3":8}
    {"type":"order","order":"A","site":"bridge","mix":"C30","m3":20,"m3_per_hour":30,"drive_minutes":20}
    END
    echo '{"type":"loaded","load":1}' | out/dispatch /tmp/day

The first run loads T1, and warns that one truck will leave a gap. The second sends it to the bridge.

## Reports
Volumes are in cubic meters, with up to two decimals, minutes are whole, and times are RFC 3339. Fields in brackets are optional.

| `type` | Fields | Meaning |
|-|-|-|
| `mix` | `mix`, `age_limit_minutes` | Sets the age limit of a mix's future loads. |
| `order` | `order`, `site`, `mix`, `m3`, `m3_per_hour`, `drive_minutes`, [`start`, `nearby`] | A new order, to start now by default. `nearby` has the minutes to other sites, as in `{"school":8}`. |
| `amend` | `order`, `m3` | The order has a new total. |
| `stopped`, `resumed` | `order` | The site has stopped pouring, or is ready again. |
| `closed` | `order` | The site wants no more. |
| `ready` | `truck`, `m3` | An empty truck of this size is at the plant. Send it after every trip. |
| `off` | `truck` | An empty truck is off duty. |
| `loaded` | `load` | The bay has finished. |
| `delayed` | `load`, `minutes_to_go` | The driver has a new estimate. |
| `arrived`, `unloading` | `load`, `order`, [`at`] | The truck is at the site, or has begun to pour. `at` is when, if the report was held up. |
| `unloaded` | `load`, `order`, [`left_m3`, `at`] | It has finished, with this much still in the drum. |
| `dumped` | `load` | What was in the drum is waste. |
| `accept`, `decline` | `load`, `order` | A site answers an offer. |

## Notices
Each has a `type`, the time `at`, and a number `seq`. After a crash the last few may be printed again, so ignore a `seq` that you've seen, and send again any report that wasn't answered.

| `type` | Meaning |
|-|-|
| `heard`, `refused` | The answer to each report, in order. A refusal has a `reason`, and changes nothing. |
| `load` | The bay is to put `m3` of `mix` in `truck`. Reports name it by its number, `load`. |
| `send` | The truck is to drive to `site` now. It `arrives` by `use_by`, its age limit. |
| `offer`, `withdrawn` | An `order` may have a spare load if it accepts by `answer_by`, or no longer may. |
| `dump` | The load mustn't be poured: it's `too_old`, would be `too_late`, or is `unwanted`. |
| `delivered`, `waste`, `completed` | The accounts. A delivery also has the site's pace. |
| `gap_threatened` | A pour will be dry `from` a time, and `until` another if a truck is in sight. |
| `start_delayed` | A pour's first load can't arrive by its start. |
| `stalled` | A site seems to have stopped without saying so. |

To fit a new pour in between the others, the worker may load trucks some minutes early. NOTES.md has the rules, and the choices that were made where the specification is silent.

## What's proved
- No `send` has an arrival after the load's age limit, and redirecting a load doesn't extend that limit. From the plant, the arrival is the order's drive time from now. The drive times of other trips are only tested.
- An order's deliveries and the loads on its way never add up to more than was ordered, and those loads are all of its mix. Matching a report to its load is only tested.
- The bay's choice, or an offer, only goes to a new pour if the pours under way have enough other trucks and turns in the bay for their next loads. When a pour under way is due, and could pour a fresh load in time, the choice is always a pour under way. Forecasting when pours are due and trucks are back is only tested.
- The bay's choice is never a load that's earlier than its pour's earliest time, and a load made from that time on is within its age limit when the site is forecast to be ready for it. That forecast, and handing the time to the bay, are only tested.
- The bay's choice only starts a pour that has passed a trial of the hours ahead, or that has no rivals and would fail it with the whole fleet. The trial itself is only tested.
- Delivering, dumping and redirecting a load neither lose concrete from the accounts nor add any.
- A round's notices aren't printed until a save and a sync of the log have succeeded.

The rest is only tested: that a pour booked ahead starts within 15 minutes when there are trucks and bay time to spare, that a start doesn't run another pour dry or take its margin later on, learning the pace, the order of offers, the warnings, that the bay and each truck take one load at a time, and recovery from kills, power cuts and disk failures. The tests include whole days in a simulated town that keeps its own books, with stops, jams, too few trucks and an overloaded bay.
