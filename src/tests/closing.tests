// Orders that are closed, often while a load is being poured.
import random
import server/scenarios { run_command, start_command, wait }
import ./helpers/desk { Desk, with_load_begun }
import ./helpers/machine { kinds, loaded, opening, typed, with_machine }

// The load is begun at minute 55, takes until 95 and is good until 90.
test "a load that began in time may finish after its order is closed" {
  var desk = with_load_begun(8, drive: 50)
  if each(false, true) { expect desk.until(58) + desk.set_clock_back(56) == "" }
  expect desk.until(each(60, 93)) + desk.of_order("closed", "A") + desk.until(95) == ""
  expect desk.at_site("unloaded", 1, "A") == "A got 8.00 at 12.00/h; A completed: 8.00, wasted 0.00"
}

test "a closed order's load is dumped if it overruns, but no stall is logged" {
  var desk = with_load_begun(8, drive: 50)
  expect desk.until(60) + desk.of_order("closed", "A") == ""
  expect desk.until(200) == "136: dump 1: too_old"
}

test "a site that had stopped when it closed can't finish a load after its age limit" {
  var desk = with_load_begun(8, drive: 50)
  expect desk.until(58) + desk.of_order("stopped", "A") == ""
  expect desk.until(60) + desk.of_order("closed", "A") == ""
  expect desk.until(200) == "91: dump 1: too_old"
}

test "nor can a site that had stalled when it closed, even with a load that it begins later" {
  var desk = Desk(3)
  _ = (
    desk.order("A", 8, drive: 10, pace: 24),
    desk.order("B", 8, drive: 10, pace: 24, nearby: [("A", 5)]),
  )
  _ = desk.of_order("stopped", "B")
  desk.load_at([(5, 1)])
  _ = (desk.until(15), desk.at_site("arrived", 1, "A"))
  expect desk.until(80) + desk.of_order("closed", "A") == "36: A stalled"
  expect desk.at_site("unloading", 1, "A") + desk.until(100) == "91: dump 1: too_old"
}

// The dumps and the flagged deliveries in what was said.
fn spoiled(said: Str) -> List<Text> {
  said.replace(": ", "; ").split_text("; ").filter(it => it.contains("dump")).map(it => copy it)
}

// A has both its loads waiting at minute 30, and does anything with them from then on. They aren't
// dumped as unwanted, since B may want them up to their age limits.
test "a working site's loads fare just the same, whether or not its order is closed" (seed: u64) {
  days = [false, true].map(closes => {
    var rng = random.new(seed), desk = Desk(3), day = List<List<Text>>()
    _ = (desk.set_age_limit(40 + rng.below(50)), desk.order("A", 16, start: 30))
    _ = desk.order("B", 8, drive: 9, pace: 8, site: "A")
    _ = desk.of_order("stopped", "B")
    desk.load_at([(5, 1), (15, 2)])
    _ = (desk.until(30), desk.at_site("arrived", 1, "A"), desk.at_site("arrived", 2, "A"))

    var now = 30, has_stalled = false, is_closed = false
    closing = rng.below(10)
    for step in 0..30 {
      if closes and step == closing and not has_stalled {
        expect spoiled(desk.of_order("closed", "A")).is_empty()
        is_closed = true
      }

      now += 1 + rng.below([3, 3, 20][rng.below(3)])
      desk.skip_to(now)
      load = 1 + rng.below(2)
      var said = match rng.below(20) {
        0..=4 => desk.at_site("unloading", load, "A")
        5 | 6 => desk.at_site("unloaded", load, "A", ",\"left_m3\":{3 * rng.below(2)}")
        7 => desk.set_clock_back(now)
        else => ""
      }

      now += 1
      said += "; " + desk.until(now)
      if said.contains("stalled") { has_stalled = true }
      expect not (is_closed and has_stalled)
      day.push(spoiled(said))
    }

    day
  })

  expect days[0] == days[1]
}

test "an order that's closed early is completed once its last truck is empty" {
  var desk = Desk(1)
  _ = desk.order("A", 16, start: 0)
  desk.load_at([(5, 1)])
  _ = desk.at_site("unloaded", 1, "A", `,"left_m3":2`)
  expect desk.of_order("closed", "A") == "dump 1: unwanted"
  expect desk.of_order("resumed", "A") == "refused: the order is closed"
  expect desk.of_load("dumped", 1) == "A wasted 2.00; A completed: 6.00, wasted 2.00"
  expect desk.ready("T1") == ""
}

// The load should take until 40, so the site has stalled by 56. Its age limit is at 90.
test "a closed site's stall is saved, though nothing is logged for it" with scenarios {
  (watched, after_dump) = each((29m, false), (31m, true))
  with_machine(() => {
    _ = run_command("day", input: opening(trucks: 1))
    _ = run_command("day", input: loaded)
    wait(25m)
    worker = start_command("day")
    worker.type_text(typed("unloading", "'load':1,'order':'A'") + typed("closed", "'order':'A'"))
    wait(watched)
    worker.close_input()
    expect worker.wait_for_exit(5s) == 0 and kinds(worker.stdout()) == "heard heard"

    wait(1h)
    result = run_command("day", input: `{"type":"unloaded","load":1,"order":"A"}`)
    expect result.stdout.contains("\"after_dump\":{after_dump}")
  })
}

test "an order that's closed with nothing is completed, and its name is free after a day" {
  var desk = Desk(0)
  _ = desk.order("A", 8, drive: 10, pace: 12)
  expect desk.until(1) + desk.of_order("closed", "A") == "A completed: 0.00, wasted 0.00"
  expect desk.until(2) + desk.of_order("amend", "A", `,"m3":16`) == "refused: the order is closed"
  expect desk.until(1441) + desk.order("A", 8) == "refused: the order already exists"
  expect desk.until(1443) + desk.order("A", 8) == ""
}
