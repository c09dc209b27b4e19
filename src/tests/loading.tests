// Which order gets the bay and the next truck, and when.
import ../units { CubicMeters }
import ./helpers/desk { Desk, with_two_loads_sent }
import ./helpers/town { Job, Plant, Town }

test "an order is loaded in time for its start, and then at its pace" {
  var desk = Desk(3)
  expect desk.order("A", 20, start: 60) == ""
  expect desk.until(35) == "30: load 1: 8.00 in T1 for A"
  expect desk.of_load("loaded", 1) == "send 1 to A by 55"
  expect desk.until(45) == "40: load 2: 8.00 in T2 for A"
  expect desk.of_load("loaded", 2) == "send 2 to A by 65"
  expect desk.until(55) == "50: load 3: 4.00 in T3 for A"
}

test "a site that pours more slowly than it ordered gets its trucks later" {
  var desk = Desk(9)
  _ = desk.order("A", 80, start: 30)
  desk.load_at([(5, 1), (15, 2), (25, 3)])
  _ = desk.until(30)
  _ = desk.at_site("unloading", 1, "A")
  desk.load_at([(35, 4)])
  desk.load_at([(45, 5)])
  _ = desk.until(50)
  expect desk.at_site("unloaded", 1, "A") == "A got 8.00 at 24.00/h"

  // The four loads on the way now last until minute 130, and not 90.
  _ = desk.at_site("unloading", 2, "A")
  for load in 2..=3 {
    expect desk.until(30 + 20 * load) == ""
    _ = desk.at_site("unloaded", load, "A")
    _ = desk.at_site("unloading", load + 1, "A")
  }

  expect desk.until(100) == "100: load 6: 8.00 in T6 for A"
}

test "the bay takes one truck at a time, however long that truck needs" {
  var desk = Desk(2)
  expect desk.order("A", 8, start: 0) == "load 1: 8.00 in T1 for A"
  _ = desk.order("B", 8, start: 0)
  expect not desk.until(20).contains("load")
  expect desk.of_load("loaded", 1) == "send 1 to A by 40; load 2: 8.00 in T2 for B"
}

test "a truck that has signed off isn't loaded" {
  var desk = Desk(2)
  expect desk.tell("off", `"truck":"T1"`) == ""
  expect desk.order("A", 8, start: 0) == "load 1: 8.00 in T2 for A"
}

test "a new pour waits while a pour under way needs the only truck" {
  var desk = Desk(2)
  _ = desk.order("A", 16, start: 30)
  desk.load_at([(5, 1)])
  _ = desk.order("B", 8, start: 0)
  expect desk.until(15) == "10: load 2: 8.00 in T2 for A"
  _ = desk.of_load("loaded", 2)
  expect desk.ready("T3") == "load 3: 8.00 in T3 for B"
}

test "a pour whose truck is stuck gets a fresh load, ahead of a new pour" {
  var desk = with_two_loads_sent(trucks: 9, m3: 80)
  said = desk.of_load("delayed", 2, `,"minutes_to_go":70`) + desk.order("B", 8, start: 0)
  expect said == "load 3: 8.00 in T3 for A"
}

// The stuck load is good until minute 100, and a fresh one has been poured 35 minutes after it's
// made.
test "a fresh load doesn't fill a gap if the stuck load would get too old behind it" {
  (time, said) = each((65, "load 3: 8.00 in T3 for A"), (66, ""))
  var desk = with_two_loads_sent(trucks: 2, m3: 80)
  _ = desk.of_load("delayed", 2, `,"minutes_to_go":84`)
  desk.skip_to(time)
  expect desk.ready("T3") == said
}

test "a new pour doesn't take the only truck that could replace a pour's last load" {
  var desk = with_two_loads_sent(trucks: 3, m3: 16)
  expect desk.of_load("delayed", 2, `,"minutes_to_go":99`) == "dump 2: too_late"
  expect desk.order("B", 8, start: 0) == ""
  expect desk.of_load("dumped", 2) == "A wasted 8.00; load 3: 8.00 in T3 for A"
}

test "a new pour starts once each load that has to be replaced has a truck" {
  var desk = with_two_loads_sent(trucks: 3, m3: 24)
  desk.load_at([(25, 3)])
  _ = desk.at_site("arrived", 1, "A")
  _ = desk.drive("A", 20)  // Or the two trips would be timed, and put A out of reach.
  for load in 2..=3 { _ = desk.of_load("delayed", load, `,"minutes_to_go":99`) }
  _ = desk.order("B", 8, start: 0)
  expect desk.ready("T4") == "" and desk.ready("T5") == ""
  expect desk.ready("T6") == "load 4: 8.00 in T4 for B"
}

test "a truck that reports again keeps its place in the line, with its new size" {
  var desk = Desk(0)
  _ = (desk.ready("T1", 6), desk.until(1), desk.ready("T2", 8), desk.until(2))
  _ = (desk.ready("T1", 7), desk.until(3))
  expect desk.order("A", 8, drive: 10, pace: 12) == "load 1: 7.00 in T1 for A"
}

test "of two trucks that come together, the larger goes first" {
  var desk = Desk(0)
  _ = (desk.ready("T1", 6), desk.ready("T2", 8), desk.until(3))
  expect desk.order("A", 8, drive: 10, pace: 12) == "load 1: 8.00 in T2 for A"
}

// This and the next two are among README.md's known limits.
test "a small order waits for the last truck, though that would be back in time" {
  small = Job { m3: 2, m3_per_hour: 24, drive: 3, placed: 5, start: 5 }
  jobs = [Job { m3: 80, m3_per_hour: 8, drive: 10, start: 0 }, small]
  var town = Town(jobs, 2, Plant { load_minutes: 5, small_m3: 8 })
  town.work()
  made = town.jobs.map(job => job.sends.map(send => send.0))
  expect made[0] == [0, 55, 115, 175, 235, 295, 355, 415, 475, 535]
  expect made[1] == [565] and town.jobs[1].delays_logged == 1
}

test "filling a gap goes by the largest truck on duty" {
  (largest, time) = each((CubicMeters(12), 81), (4, 36))
  var desk = Desk(0)
  for number in 1..=9 { _ = desk.ready("T{number}", 4) }
  _ = (desk.order("A", 24, drive: 10, pace: 12), desk.until(1), desk.ready("T10", largest))
  desk.load_at([(5, 1)])
  _ = (desk.until(15), desk.at_site("arrived", 1, "A"), desk.at_site("unloading", 1, "A"))
  desk.load_at([(20, 2)])
  _ = desk.until(21)
  expect desk.of_load("delayed", 2, `,"minutes_to_go":60`) == "load 3: 4.00 in T3 for A"
  desk.load_at([(26, 3)])

  reports = [
    (35, "unloaded", 1),
    (36, "arrived", 3),
    (36, "unloading", 3),
    (56, "unloaded", 3),
    (81, "arrived", 2),
  ]
  var said = ""
  for (now, kind, load) in reports { said += desk.until(now) + desk.at_site(kind, load, "A") }
  expect said.contains("{time}: load 4: 4.00 in T4 for A")
}

test "a pour whose only load is dumped counts as new again" {
  var desk = Desk(1)
  desk.shows_warnings = true
  _ = desk.order("A", 8, drive: 10, pace: 12)
  desk.load_at([(5, 1)])
  _ = (desk.order("B", 8, drive: 30, pace: 12), desk.until(10))
  expect desk.of_load("dumped", 1) == "A wasted 8.00; A starts late"
  expect desk.until(15) + desk.ready("T1") == "load 2: 8.00 in T1 for B"
}
