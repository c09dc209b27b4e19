// Days on which the bay has a least load.
import server/scenarios { run_command, wait }
import ../dispatcher { Dispatcher, Round }
import ../units { CubicMeters, Volume }
import ./helpers/desk { Desk }
import ./helpers/machine { later_loads, loaded, opening, ready, with_machine }
import ./helpers/samples { minute }
import ./helpers/yard { Yard }

fn with_least_load(trucks: Int = 10) -> Desk {
  var desk = Desk(trucks)
  desk.least_load = 2
  desk
}

fn amend(edit desk: Desk, order: Str, m3: CubicMeters) -> Text {
  desk.of_order("amend", order, ",'m3':{m3}")
}

// Delivers the load that's announced in `said`, and each that follows it. Returns their sizes, and
// the last thing that was said.
fn finish_a(edit desk: Desk, take said: Text) -> Text {
  var sizes = ""
  while said.cut_text("load ").1 is some(rest) {
    [number, m3, ..] = rest.words().list() else panic("a load has a number and a size")
    load = number.trim_suffix(":").to_int() else panic("it's a number")
    sizes.add("{m3} ")
    expect desk.of_load("loaded", load).starts_with("send {load}")
    said = desk.at_site("unloaded", load, "A")
  }

  sizes + (said.split_text("; ").last() else "")
}

test "a truck takes just enough less for the last load to be the least load" {
  (m3, sizes) = each(
    (CubicMeters(8.20), "6.20 2.00"),
    (2.00, "2.00"),
    (8.00, "8.00"),
    (8.01, "6.01 2.00"),
    (9.99, "7.99 2.00"),
    (10.00, "8.00 2.00"),
    (16.00, "8.00 8.00"),
  )
  var desk = with_least_load()
  first = desk.order("A", m3, drive: 10, pace: 12)
  expect finish_a(edit desk, first) == "{sizes} A completed: {m3}, wasted 0.00"
}

test "with no least load, the last load is whatever is left" {
  (m3, sizes) = each((CubicMeters(8.20), "8.00 0.20"), (8.01, "8.00 0.01"))
  var desk = Desk(10)
  first = desk.order("A", m3, drive: 10, pace: 12)
  expect finish_a(edit desk, first) == "{sizes} A completed: {m3}, wasted 0.00"
}

test "the load after a smaller one is made sooner" {
  var desk = with_least_load()
  desk.shows_warnings = true
  expect desk.order("A", 17, drive: 10, pace: 12) == "load 1: 8.00 in T1 for A"
  expect desk.until(5) + desk.of_load("loaded", 1) == "send 1 to A by 15"
  expect desk.until(15) + desk.at_site("unloading", 1, "A") == ""
  expect desk.until(40) == "35: load 2: 7.00 in T2 for A"
  expect desk.of_load("loaded", 2) == "send 2 to A by 50"
  expect desk.until(50) + desk.at_site("arrived", 2, "A") == ""
  expect desk.until(55) + desk.at_site("unloaded", 1, "A") == "A got 8.00 at 12.00/h"
  expect desk.at_site("unloading", 2, "A") + desk.until(75) == "70: load 3: 2.00 in T3 for A"
  expect desk.of_load("loaded", 3) == "send 3 to A by 85"
  expect desk.until(85) + desk.at_site("arrived", 3, "A") == ""
  expect desk.until(90) + desk.at_site("unloaded", 2, "A") == "A got 7.00 at 12.00/h"
  expect desk.at_site("unloading", 3, "A") + desk.until(100) == ""
  expect desk.at_site("unloaded", 3, "A")
    == "A got 2.00 at 12.00/h; A completed: 17.00, wasted 0.00"
}

test "trucks keep their order in the line, even if a later one could take it all" {
  (least_load, capacities, sizes) = each(
    (Volume(2), [CubicMeters(6), 10], "5.00 2.00"),
    (Volume(3), [CubicMeters(6), 10], "4.00 3.00"),
    (Volume(2), [CubicMeters(10), 6], "7.00"),
  )
  var desk = Desk(0)
  desk.least_load = least_load
  _ = (desk.ready("first", capacities[0]), desk.until(1))
  _ = (desk.ready("second", capacities[1]), desk.until(2))
  first = desk.order("A", 7, drive: 10, pace: 12)
  expect first.ends_with("in first for A")
  expect finish_a(edit desk, first) == "{sizes} A completed: 7.00, wasted 0.00"
}

test "a load's size is settled when it goes into the bay" {
  (m3, first, amended, others) =
    each((CubicMeters(24), "8.00", CubicMeters(16.5), "6.50 2.00"), (9, "7.00", 20, "8.00 5.00"))
  var desk = with_least_load()
  expect desk.order("A", m3, drive: 10, pace: 12) == "load 1: {first} in T1 for A"
  desk.load_at([(5, 1)])
  expect desk.until(10) + amend(edit desk, "A", amended) == ""
  second = desk.at_site("unloaded", 1, "A")
  expect finish_a(edit desk, second) == "{others} A completed: {amended}, wasted 0.00"
}

test "what was dumped is shared out again" {
  var desk = with_least_load()
  expect desk.order("A", 9, drive: 10, pace: 12) == "load 1: 7.00 in T1 for A"
  desk.load_at([(5, 1)])
  second = desk.until(10) + desk.of_load("dumped", 1)
  expect finish_a(edit desk, second) == "7.00 2.00 A completed: 9.00, wasted 7.00"
}

test "an order that's too small gets no load until it's amended, and holds up no other" {
  var desk = with_least_load(trucks: 2)
  expect desk.order("A", 1.99, drive: 10, pace: 12) + desk.until(10) == ""
  expect desk.order("B", 8, drive: 10, pace: 24) == "load 1: 8.00 in T1 for B"
  desk.load_at([(15, 1)])
  expect amend(edit desk, "A", 2) == "load 2: 2.00 in T2 for A"
}

test "an order that's left with too little has its gap logged, and waits for the office" {
  (kind, more, said) = each(
    ("amend", `,"m3":10`, "load 2: 2.00 in T2 for A"),
    ("amend", `,"m3":8`, "A completed: 8.00, wasted 0.00"),
    ("closed", "", "A completed: 8.00, wasted 0.00"),
  )
  var desk = with_least_load()
  _ = desk.order("A", 24, drive: 10, pace: 12)
  desk.load_at([(5, 1)])
  desk.shows_warnings = true
  expect amend(edit desk, "A", 9.99) == "gap at A from 55 to ?; A has only 1.99 left"
  expect desk.at_site("unloaded", 1, "A") + desk.until(200) == "A got 8.00 at 12.00/h"
  expect desk.of_order(kind, "A", more) == said
}

test "no truck is kept for what's too little to load" {
  (m3, said) = each((CubicMeters(9.99), "load 2: 8.00 in T2 for B"), (10, ""))
  var desk = with_least_load(trucks: 2)
  _ = desk.order("A", 8, drive: 10, pace: 12)
  desk.load_at([(5, 1)])
  expect amend(edit desk, "A", m3) + desk.order("B", 8, drive: 10, pace: 24) == said
}

// It's minute 40. A is pouring load 1 until 55, which is its age limit, and load 2 has just left.
fn with_two_loads_out(m3: CubicMeters, second_use_by: Int) -> Desk {
  var desk = with_least_load()
  _ = (
    desk.set_age_limit(55),
    desk.order("A", m3, drive: 10, pace: 12),
    desk.set_age_limit(second_use_by - 35),
  )
  desk.load_at([(5, 1)])
  _ = (desk.until(15), desk.at_site("unloading", 1, "A"))
  desk.load_at([(40, 2)])
  desk
}

test "a smaller load fills a gap where a full one would spoil the load that's stuck" {
  (m3, said) = each((CubicMeters(25), "load 3: 7.00 in T3 for A"), (25.01, ""))
  var desk = with_two_loads_out(m3, second_use_by: 90)
  expect desk.of_load("delayed", 2, `,"minutes_to_go":40`) == said
}

test "a gap isn't filled until a leftover is dumped, if only that makes the load small enough" {
  var desk = with_two_loads_out(24, second_use_by: 105)
  _ = (desk.until(56), desk.at_site("unloaded", 1, "A", `,"left_m3":0.1`))
  expect desk.of_load("delayed", 2, `,"minutes_to_go":44`) == ""
  expect desk.of_load("dumped", 1) == "A wasted 0.10; load 3: 6.10 in T3 for A"
}

// Once its leftover is dumped, A will need 8.5 m3, which takes two trucks.
test "trucks are kept to replace a lost load, and for the little that was left beside it" {
  (trucks, said) = each((2, ""), (3, ""), (4, "load 2: 8.00 in T2 for B"))
  var desk = with_least_load(trucks)
  _ = desk.order("A", 8, drive: 10, pace: 12)
  desk.load_at([(5, 1)])
  _ = amend(edit desk, "A", 9.5)
  desk.skip_to(91)
  expect desk.at_site("unloaded", 1, "A", `,"left_m3":7`).starts_with("dump 1")
  expect desk.order("B", 8, drive: 10, pace: 24) == said
}

test "no truck is kept to replace a leftover that's too little to load" {
  (left, said) = each(("1.99", "load 2: 8.00 in T2 for B"), ("2", ""))
  var desk = with_least_load(trucks: 2)
  _ = desk.order("A", 8, drive: 10, pace: 12)
  desk.load_at([(5, 1)])
  desk.skip_to(91)
  expect desk.at_site("unloaded", 1, "A", `,"left_m3":` + left).starts_with("dump 1")
  expect desk.order("B", 8, drive: 10, pace: 24) == said
}

// It's minute 10, and B's only load is on the road. A is under way if it has a truck.
fn with_load_for_b(a_m3: CubicMeters, trucks: Int) -> Desk {
  var desk = with_least_load(trucks)
  _ = (desk.order("B", 8, drive: 10, pace: 24), desk.order("A", a_m3, drive: 10, pace: 12))
  desk.load_at([(5, 1), (10, 2)][..trucks])
  _ = desk.until(10)
  desk
}

test "a spare load isn't offered to an order that the plant then couldn't finish" {
  (trucks, m3, is_offered) = each(
    (1, CubicMeters(8), true),
    (1, CubicMeters(8.01), false),
    (1, CubicMeters(9.99), false),
    (1, CubicMeters(10), true),
    (2, CubicMeters(16), true),
    (2, CubicMeters(16.01), false),
    (2, CubicMeters(17.99), false),
    (2, CubicMeters(18), true),
  )
  var desk = with_load_for_b(m3, trucks)
  expect desk.of_order("stopped", "B") == if is_offered { "offer 1 to A by 25" } else { "" }
}

test "an offer is withdrawn once it would leave too little" {
  var desk = with_load_for_b(18, trucks: 2)
  expect desk.of_order("stopped", "B") == "offer 1 to A by 25"
  expect amend(edit desk, "A", 17) == "withdraw 1 from A"
}

test "an offer from a run with no least load can't be accepted if it would leave too little" {
  var desk = with_load_for_b(17, trucks: 2)
  desk.least_load = none
  expect desk.of_order("stopped", "B") == "offer 1 to A by 25"
  desk.least_load = 2
  expect desk.at_site("accept", 1, "A")
    == "refused: the load can't be sent there any more; withdraw 1 from A"
}

test "an order that's out of reach is offered a load, whatever that leaves" {
  var desk = with_load_for_b(17, trucks: 2)
  expect desk.of_order("stopped", "B") == ""
  expect desk.set_age_limit(19) == "B out of reach; A out of reach; offer 1 to A by 25"
}

test "a small leftover is offered to an order that's too small to load" {
  var desk = with_load_for_b(each(CubicMeters(1), 1.5), trucks: 1)
  _ = (desk.until(15), desk.at_site("unloaded", 1, "B", `,"left_m3":1`))
  expect desk.of_order("closed", "B") == "offer 1 to A by 35"
}

test "the office hears at once that a booked order is too small to start" {
  var desk = with_least_load()
  desk.shows_warnings = true
  expect desk.order("A", 2, start: 600) == ""
  expect desk.order("B", 1, start: 100) == "B starts late; B has only 1.00 left"
  expect desk.until(200) == ""
}

test "the office hears at once that a top-up is too small" {
  (time, said) = each((20, "gap at A from 15 to ?"), (60, "A starts late"))
  var desk = with_least_load()
  _ = desk.order("A", 8, drive: 10, pace: 12)
  desk.load_at([(5, 1)])
  _ = (desk.until(15), desk.at_site("unloaded", 1, "A"), desk.until(time))
  desk.shows_warnings = true
  expect amend(edit desk, "A", 8.5) == "{said}; A has only 0.50 left"
}

const least_loads: List<Volume?> = [none, 2, 3, 4]

test "whatever leaves an order too little, the office is told in that round, and once" (seed: u64) {
  var yard = Yard(seed)
  var least_load: Volume? = none, were_short = List<Text>()
  for now in 0..300 {
    if now % 40 == 0 { least_load = least_loads[yard.rng.below(least_loads.size)] }
    var round = Round { now: minute(now), load_time: 5m, least_load }
    yard.play(edit round)

    short = yard.orders.keys().sorted().filter(order => {
      least_load is some(least)
        and not yard.account(order).is_closed
        and 0 < yard.left(order) < least
    })

    stamp = "\{\"type\":\"too_little_left\",\"seq\":1,\"at\":\"{round.now}\","
    told = round.notices.map(it => it.line(1, round.now)).filter(line => line.starts_with(stamp))
    expect told.sorted() == short
      .filter(order => not were_short.has(order))
      .map(order => "{stamp}\"order\":\"{order}\",\"m3\":{yard.left(order)}}\n")
    were_short = short
  }
}

test "a least load holds for its own run only" with scenarios {
  (first, second, sizes) =
    each(("day", "day --least-load 2", [7.0, 2.0]), ("day --least-load 2", "day", [8.0, 1.0]))
  with_machine(() => {
    _ = run_command(first, input: opening(m3: 17) + ready("T3", "8"))
    _ = run_command(first, input: loaded)
    wait(10m)
    expect later_loads(second) == sizes
  })
}
