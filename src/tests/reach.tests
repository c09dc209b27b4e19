// Orders that are too far away for their mix.
import random
import server/scenarios { run_command, start_command, wait }
import ./helpers/desk { Desk, with_load_at_a }
import ./helpers/machine { expect_numbered_log, kinds, log, opening, with_machine }

test "an order is refused unless loading and the drive leave 5 minutes of its mix's limit" {
  var desk = Desk(1)
  _ = desk.set_age_limit(45)
  expect desk.order("A", 8, drive: each(40, 36), pace: 24)
    == "refused: the mix would reach the site with less than 5 minutes of its age limit left"
  expect desk.order("A", 8, drive: 35, pace: 24) == "load 1: 8.00 in T1 for A"
}

test "an order gets no more loads once a cut to the limit leaves it less than 5 minutes" {
  (limit, said) = each((30, "load 1: 8.00 in T1 for A"), (29, ""))
  var desk = Desk(0)
  _ = desk.order("A", 8, drive: 20, pace: 24)
  _ = desk.set_age_limit(limit)
  expect desk.ready("T1") == said
}

// The limit is near the time that the trip takes, and is set before the order or after it.
test "a bay that's up to 5 minutes slow spoils no load, however far its site is" (seed: u64) {
  var rng = random.new(seed), desk = Desk(0)
  drive = 1 + rng.below(70)
  limit = drive + rng.below(15)
  if rng.below(2) == 0 { _ = desk.set_age_limit(limit) }
  _ = desk.order("A", 8, drive: drive, pace: 24)
  _ = desk.set_age_limit(limit)

  is_loaded = desk.ready("T1") != ""
  if limit >= drive + 10 { expect is_loaded }
  if is_loaded { desk.load_at([(5 + rng.below(6), 1)]) }
}

test "an order that's out of reach is logged once, and again after it has been back in reach" {
  var desk = Desk(0)
  _ = desk.order("A", 8, drive: 20, pace: 24)
  if each(false, true) { _ = desk.of_order("stopped", "A") }
  for _ in 0..2 {
    expect desk.set_age_limit(30) == ""
    expect desk.set_age_limit(29) == "A out of reach"
    expect desk.set_age_limit(28) == ""
  }
}

test "a closed order isn't logged as out of reach, even with a load still at its site" {
  var desk = with_load_at_a()
  _ = (desk.at_site("unloading", 1, "A"), desk.of_order("closed", "A"))
  expect desk.set_age_limit(29) == ""
}

test "a completed order is only logged as out of reach once it's topped up" {
  var desk = with_load_at_a()
  _ = desk.at_site("unloaded", 1, "A")
  expect desk.set_age_limit(29) == "" and desk.until(each(30, 100)) == ""
  expect desk.of_order("amend", "A", `,"m3":16`) == "A out of reach"
}

test "a top-up doesn't have an order logged as out of reach again" {
  var desk = with_load_at_a()
  expect desk.set_age_limit(29) == "A out of reach"
  _ = (desk.at_site("unloaded", 1, "A"), desk.until(each(30, 100)))
  expect desk.of_order("amend", "A", `,"m3":16`) == ""
}

test "an order that a slower bay puts out of reach is logged once, until it has been back in reach"
    with scenarios {
  with_machine(() => {
    _ = run_command("day", input: opening() + `{"type":"stopped","order":"A"}`)
    runs = [("66m", "out_of_reach"), ("66m", ""), ("65m", ""), ("66m", "out_of_reach")]
    for (load_time, said) in runs {
      worker = start_command("day --load-time {load_time}")
      wait(3s)
      worker.close_input()
      expect worker.wait_for_exit(5s) == 0 and kinds(worker.stdout()) == said
    }

    expect log().ends_with(`"order":"A"}` + "\n")
    expect_numbered_log()
  })
}
