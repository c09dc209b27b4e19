// Gaps, late starts, a silent bay and orders that can't be finished, which are each logged once.
import json
import server/scenarios { start_command, wait }
import ./helpers/desk { Desk, with_two_loads_sent }
import ./helpers/machine { kinds, loaded, log, opening, typed, with_machine }

test "a gap is logged once, as soon as it's clear that no truck will be back in time" {
  var desk = Desk(1)
  desk.shows_warnings = true
  expect desk.order("A", 16, start: 30) == "load 1: 8.00 in T1 for A; gap at A from 40 to 85"
  desk.load_at([(5, 1)])
  expect desk.until(30) == ""
}

test "a gap is logged when a driver is delayed, and not while the trucks keep up" {
  var desk = Desk(2)
  desk.shows_warnings = true
  expect desk.order("A", 16, start: 30) == "load 1: 8.00 in T1 for A"
  desk.load_at([(5, 1)])
  expect desk.until(15) == "10: load 2: 8.00 in T2 for A"
  expect desk.of_load("loaded", 2) == "send 2 to A by 35"
  expect desk.of_load("delayed", 2, `,"minutes_to_go":25`) == ""
  expect desk.of_load("delayed", 2, `,"minutes_to_go":33`) == "gap at A from 40 to 48"
}

test "a gap is logged when the last load of an order has to be dumped" {
  var desk = Desk(2)
  desk.shows_warnings = true
  _ = desk.order("A", 16, start: 30)
  desk.load_at([(5, 1), (15, 2)])
  expect desk.of_load("delayed", 2, `,"minutes_to_go":99`)
    == "dump 2: too_late; gap at A from 40 to ?"
}

test "a gap that fresh loads will fill in time isn't logged" {
  var desk = with_two_loads_sent(trucks: 9, m3: 80)
  desk.shows_warnings = true
  expect desk.of_load("delayed", 2, `,"minutes_to_go":40`) == "load 3: 8.00 in T3 for A"
  _ = desk.until(20)
  expect desk.of_load("loaded", 3) == "send 3 to A by 40; load 4: 8.00 in T4 for A"
}

test "a pour that can't start on time is logged once" {
  var desk = Desk(0)
  desk.shows_warnings = true
  _ = desk.order("A", 16, start: 30)
  expect desk.until(60) == "6: A starts late"
}

test "a first load that's late on the road is logged once, as a delayed start" {
  var desk = Desk(1)
  desk.shows_warnings = true
  _ = desk.order("A", 8, start: 30)
  desk.load_at([(5, 1)])
  expect desk.of_load("delayed", 1, `,"minutes_to_go":25`) == ""
  expect desk.of_load("delayed", 1, `,"minutes_to_go":26`) == "A starts late"
  expect desk.of_load("delayed", 1, `,"minutes_to_go":70`) == ""
}

test "a first load that's made at once, but too late for its start, is logged" {
  (start, said) = each((24, "; A starts late"), (25, ""))
  var desk = Desk(1)
  desk.shows_warnings = true
  expect desk.order("A", 8, start) == "load 1: 8.00 in T1 for A{said}"
}

test "an order for now that's loaded at once only starts late if it's held up" {
  var desk = Desk(1)
  desk.shows_warnings = true
  expect desk.order("A", 8, start: 0) == "load 1: 8.00 in T1 for A"
  desk.load_at([(5, 1)])
  expect desk.of_load("delayed", 1, `,"minutes_to_go":25`) == ""
  expect desk.of_load("delayed", 1, `,"minutes_to_go":26`) == "A starts late"
}

test "a silent bay is logged once, even across a restart, and stays taken" with scenarios {
  with_machine(() => {
    first = start_command("day")
    first.type_text(opening(trucks: 3, m3: 40, drive: 10, pace: 24))
    wait(9m + 59s)
    expect not log().contains("bay_overdue")
    wait(3s)
    expect first.stdout().ends_with(`"load":1,"truck":"T1"}` + "\n")
    expect kinds(log()).ends_with("bay_overdue")

    wait(20m)
    first.close_input()
    expect first.wait_for_exit(5s) == 0
    second = start_command("day")
    wait(90m)
    expect kinds(second.stdout()).contains("dump")
    expect log().count("bay_overdue") == 1 and log().count(`{"type":"load"`) == 1
  })
}

// Returns the order and the volume of each `too_little_left` that a run prints.
fn too_little(reports: Str, command: Str = "day --least-load 2") -> Text {
  worker = start_command(command)
  worker.type_text("{reports}\n")
  wait(3s)
  worker.close_input()
  expect worker.wait_for_exit(5s) == 0 and not kinds(worker.stdout()).contains("refused")
  worker.stdout()
    .lines()
    .filter(line => kinds(line) == "too_little_left")
    .map(line => "{json.parse(line).at("order").text()} {json.parse(line).at("m3").float()}")
    .join(", ")
}

fn amend(m3: Str) -> Text { typed("amend", "'order':'A','m3':{m3}") }

test "an order that can't be finished is logged once, and again after it could have been"
    with scenarios {
  with_machine(() => {
    expect too_little(opening(trucks: 1, m3: 24)) + too_little(loaded) == ""
    expect too_little(amend("9")) == "A 1"
    expect too_little("") + too_little(amend("9.5")) + too_little(amend("16")) == ""
    expect too_little(amend("8.5")) == "A 0.5"
  })
}

test "an order that's too small is logged at once, and again after a run that could have loaded it"
    with scenarios {
  with_machine(() => {
    stopped = `{"type":"stopped","order":"A"}`
    expect too_little(opening(m3: 1.5) + stopped) == "A 1.5"
    expect too_little("", each("day", "day --least-load 1.5")) == ""
    expect too_little("") == "A 1.5"
  })
}

test "an amend that's put right in the same round brings no warning" {
  var desk = Desk(10)
  (desk.least_load, desk.shows_warnings) = (2, true)
  _ = desk.order("A", 24, drive: 10, pace: 12)
  desk.load_at([(5, 1)])
  _ = desk.until(10)
  (slip, correction) = (`"order":"A","m3":9`, `"order":"A","m3":16`)
  if each(true, false) {
    expect desk.tell_together("amend", [slip, correction]) == ""
  } else {
    expect desk.tell("amend", slip) == "gap at A from 55 to ?; A has only 1.00 left"
    expect desk.until(11) + desk.tell("amend", correction) == ""
  }

  expect desk.until(15) + desk.at_site("unloading", 1, "A") == ""
  expect desk.until(35) == "35: load 2: 8.00 in T2 for A"
}
