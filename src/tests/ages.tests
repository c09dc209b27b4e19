// Loads that reach their age limit, in the bay, on the road or at a site.
import server/scenarios { run_command, wait }
import ./helpers/desk { Desk, with_load_at_a }
import ./helpers/machine { kinds, loaded, opening, with_machine }

test "a load that gets too old in the bay keeps it, until it's reported loaded or dumped" {
  (report, said) = each(
    ("loaded", "load 2: 8.00 in T2 for B"),
    ("dumped", "A wasted 8.00; load 2: 8.00 in T2 for A"),
  )
  var desk = Desk(2)
  _ = desk.order("A", 8, start: 0)
  _ = desk.order("B", 8, start: 0)
  expect desk.until(200) == "91: dump 1: too_old"
  expect desk.at_site("unloaded", 1, "A") == "refused: the load hasn't left the plant"
  expect desk.of_load(report, 1) == said
}

test "a load that got too old in the bay still has to be dumped once it's out" {
  var desk = Desk(1)
  _ = desk.order("A", 8, start: 0)
  _ = desk.until(91)
  expect desk.of_load("loaded", 1) == ""
  expect desk.of_load("loaded", 1) == "refused: the load isn't in the bay"
  expect desk.ready("T1") == "refused: the truck still has load 1"
  expect desk.of_load("dumped", 1) == "A wasted 8.00"
}

test "a load that the bay was slow with isn't sent if it would arrive too old" {
  var desk = Desk(1)
  _ = desk.order("A", 8, start: 0)
  _ = desk.until(71)
  expect desk.of_load("loaded", 1) == "dump 1: unwanted"
}

test "a driver who would arrive too late is told to dump the load" {
  var desk = Desk(1)
  _ = desk.order("A", 8, start: 0)
  desk.load_at([(5, 1)])
  expect desk.of_load("delayed", 1, `,"minutes_to_go":85`) == ""
  expect desk.of_load("delayed", 1, `,"minutes_to_go":86`) == "dump 1: too_late"
  expect desk.of_load("delayed", 1, `,"minutes_to_go":5`) == "refused: the load isn't on the road"
}

test "a load is dumped at its age limit, and replaced once the driver confirms it" {
  var desk = Desk(2)
  _ = desk.order("A", 8, start: 0)
  desk.load_at([(5, 1)])
  expect desk.until(120) == "91: dump 1: too_old"
  expect desk.at_site("unloading", 1, "A") == "refused: the load has to be dumped"
  expect desk.of_load("dumped", 1) == "A wasted 8.00; load 2: 8.00 in T2 for A"
}

test "a load that was poured, but reported after its age limit, isn't delivered again" {
  var desk = Desk(2)
  _ = desk.order("A", 8, start: 0)
  desk.load_at([(5, 1)])
  _ = desk.until(120)
  expect desk.at_site("unloaded", 1, "A")
    == "A got 8.00 after the order to dump it; A completed: 8.00, wasted 0.00"
}

test "a load that began unloading in time may finish, unless the site stops" {
  var desk = Desk(1)
  _ = desk.order("A", 8, start: 0)
  desk.load_at([(5, 1)])
  _ = desk.until(89)
  _ = desk.at_site("unloading", 1, "A")
  expect desk.until(95) == ""
  expect desk.of_order("stopped", "A") == "dump 1: too_old"
}

// Skipping the clock is what a restart does: a report is heard before the ages have been looked at.
test "a load may begin unloading at its age limit, but not after it" {
  (time, said) =
    each((90, ""), (91, "refused: the load has to be dumped; A stalled; dump 1: too_old"))
  var desk = with_load_at_a()
  desk.skip_to(time)
  expect desk.at_site("unloading", 1, "A") == said
}

test "a load that began in time may finish, though the report of it comes after the limit" {
  var desk = with_load_at_a()
  desk.skip_to(95)
  expect desk.at_site("unloading", 1, "A", `,"at":"2027-01-07T09:30:00Z"`) == ""
  desk.skip_to(100)
  expect desk.at_site("unloaded", 1, "A").starts_with("A got 8.00 at 48.00/h")
}

test "a delivery after the age limit is flagged, unless it's known to have begun in time" {
  (at, said) = each(
    (`,"at":"2027-01-07T09:30:00Z"`, "A got 8.00 at 48.00/h"),
    (`,"at":"2027-01-07T09:31:00Z"`, "A got 8.00 after the order to dump it"),
    ("", "A got 8.00 after the order to dump it"),
  )
  var desk = with_load_at_a()
  desk.skip_to(100)
  expect desk.at_site("unloaded", 1, "A", at) == "{said}; A completed: 8.00, wasted 0.00"
}

test "a load that got too old during a stop isn't poured when the site resumes" {
  (time, said) = each((90, ""), (91, "dump 1: too_old"))
  var desk = with_load_at_a()
  _ = desk.at_site("unloading", 1, "A")
  _ = desk.of_order("stopped", "A")
  desk.skip_to(time)
  expect desk.of_order("resumed", "A") == said
}

test "a load that got too old during a stall isn't poured when the site goes on with another" {
  var desk = Desk(2)
  _ = desk.order("A", 16, start: 30)
  desk.load_at([(5, 1), (15, 2)])
  _ = desk.until(30)
  _ = desk.at_site("unloading", 1, "A")
  expect desk.until(60) == "56: A stalled"
  desk.skip_to(91)
  expect desk.at_site(each("unloading", "unloaded"), 2, "A").starts_with("dump 1: too_old")
}

test "a driver who reports a late delivery is only told to dump what's left" {
  (left, said) = each(
    (0, "A got 8.00 after the order to dump it; A completed: 8.00, wasted 0.00"),
    (3, "dump 1: too_old; A got 5.00 after the order to dump it"),
  )
  var desk = with_load_at_a()
  _ = desk.at_site("unloading", 1, "A")
  _ = desk.of_order("stopped", "A")
  desk.skip_to(91)
  expect desk.at_site("unloaded", 1, "A", ",\"left_m3\":{left}") == said
}

test "a load that got too old while the worker was down can't begin unloading" with scenarios {
  with_machine(() => {
    _ = run_command("day", input: opening())
    _ = run_command("day", input: loaded)
    wait(91m)
    late = run_command("day", input: `{"type":"unloading","load":1,"order":"A"}`)
    expect kinds(late.stdout).starts_with("refused dump")
    poured = run_command("day", input: `{"type":"unloaded","load":1,"order":"A"}`)
    expect poured.stdout.contains(`"after_dump":true`)
  })
}
