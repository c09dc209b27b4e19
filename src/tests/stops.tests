// Sites that stop or stall, often in the middle of a load.
import random
import ./helpers/desk { Desk, with_load_at_a, with_load_begun }
import ./helpers/samples { minute }
import ./helpers/town { Job, Plant, Town }

// A makes each report at its minute. Returns all that was said meanwhile.
fn report(edit desk: Desk, reports: [(Int, Str)]) -> Text {
  var said = ""
  for (time, kind) in reports { said += desk.until(time) + desk.of_order(kind, "A") }
  said
}

// The next load has to go into the bay 20 minutes before the first ends.
test "a short stop only puts off the next load by as long as it lasted" {
  var desk = with_load_begun()
  desk.shows_warnings = true
  expect report(edit desk, [(33, "stopped"), (34, "resumed")]) == ""
  expect desk.until(41) == "36: load 2: 8.00 in T2 for A"
  expect desk.of_load("loaded", 2) == "send 2 to A by 51"
  expect desk.until(51) + desk.at_site("arrived", 2, "A") + desk.until(56) == ""
  expect desk.at_site("unloaded", 1, "A") == "A got 8.00 at 12.00/h"
}

test "a load's stops add up across restarts, and a repeated one isn't moved" {
  restarts = each(false, true)
  var desk = with_load_begun()
  expect report(edit desk, [(20, "stopped"), (22, "stopped")]) + desk.until(23) == ""
  if restarts { desk.restart() }
  expect report(edit desk, [(25, "resumed"), (30, "stopped"), (33, "resumed")]) == ""
  expect desk.until(35) == ""
  if restarts { desk.restart() }
  expect desk.until(45) == "43: load 2: 8.00 in T2 for A"
}

test "a short stop doesn't give a site's next load away" {
  var desk = Desk(2)
  _ = desk.order("A", 16, drive: 45, pace: 12)
  desk.load_at([(5, 1), (40, 2)])
  _ = (desk.until(50), desk.at_site("unloading", 1, "A"))
  _ = (desk.until(85), desk.at_site("arrived", 2, "A"))
  expect report(edit desk, [(85, "stopped"), (86, "resumed")]) + desk.until(87) == ""
  expect desk.order("B", 8, drive: 10, nearby: [("A", 5)]) == ""
  expect desk.until(91) + desk.at_site("unloaded", 1, "A") == "A got 8.00 at 12.00/h"
  expect desk.at_site("unloading", 2, "A") + desk.until(131) == ""
  expect desk.at_site("unloaded", 2, "A").ends_with("A completed: 16.00, wasted 0.00")
}

test "after a stall a load has its whole time again, even if the site then says that it stopped" {
  var desk = Desk(1)
  _ = (desk.set_age_limit(300), desk.order("A", 8, drive: 10, pace: 12))
  desk.load_at([(5, 1)])
  _ = (desk.until(15), desk.at_site("unloading", 1, "A"))
  expect report(edit desk, [(33, "stopped"), (34, "resumed")]) + desk.until(98) == "97: A stalled"
  if each(false, true) { _ = desk.of_order("stopped", "A") }
  expect report(edit desk, [(100, "resumed")]) + desk.until(200) == "181: A stalled"
}

// The site never finishes its 40-minute load. The report that it began may be held up for an hour.
test "however a load is interrupted, it overruns once it has had its time outside the stops" (
  seed: u64,
) {
  var rng = random.new(seed), desk = Desk(1)
  _ = (desk.set_age_limit(1440), desk.order("A", 8, drive: 10, pace: 12))
  desk.load_at([(5, 1)])
  reported = 15 + rng.below(2) * rng.below(60)
  var is_stopped = false, to_pour = 40, overrun = 0
  for now in 15..300 {
    said = desk.until(now)
    expect said == if overrun > 40 { "{now}: A stalled" } else { "" }
    if said != "" { return }

    if now == reported {
      expect desk.at_site("unloading", 1, "A", ",\"at\":\"{minute(15)}\"") == ""
    }

    if rng.below(20) == 0 { desk.restart() }
    if rng.below(8) == 0 and (is_stopped or now < 150) {
      (is_stopped, overrun) = (not is_stopped or rng.below(3) == 0, 0)
      expect desk.of_order(if is_stopped { "stopped" } else { "resumed" }, "A") == ""
    }

    if is_stopped { continue }
    if to_pour > 0 { to_pour -= 1 } else { overrun += 1 }
  }
}

// The mix keeps all day, so that no load spoils.
test "a stop never leaves a site dry once the plant has had time to feed it" (seed: u64) {
  var rng = random.new(seed)
  plant = Plant { c40_minutes: 1440 }
  stops = 10 + rng.below(150)
  job = Job {
    mix: "C40",
    m3: 60,
    m3_per_hour: [6, 12, 20, 30][rng.below(4)],
    drive: 3 + rng.below(25),
    start: 30,
    stop: (stops, stops + 1 + rng.below([3, 90][rng.below(2)])),
    stops_mid_load: true,
  }

  var town = Town([job], 12, plant)
  town.work()
  expect town.wasted == 0
  if town.jobs[0].last_dry is some(time) {
    expect time < job.stop.1 + plant.load_minutes + job.drive
  }
}

test "a load keeps the time that it had before a stop, though the change of trucks is heard late" {
  var desk = with_load_begun()
  desk.load_at([(40, 2)])
  _ = (desk.until(50), desk.at_site("arrived", 2, "A"))
  expect report(edit desk, [(60, "stopped"), (62, "resumed")]) == ""
  reports = [("unloaded", 1), ("unloading", 2)]
  for (kind, load) in each(reports[..].reversed(), copy reports[..]) {
    _ = desk.at_site(kind, load, "A", ",\"at\":\"{minute(55)}\"")
  }

  expect desk.until(80) == "77: load 3: 8.00 in T3 for A"
}

test "a load that's begun as a stop ends has its whole time, whichever is heard first" {
  var desk = with_load_begun()
  desk.load_at([(40, 2)])
  _ = (desk.until(50), desk.at_site("arrived", 2, "A"))
  _ = (desk.until(55), desk.at_site("unloaded", 1, "A"))
  expect report(edit desk, [(60, "stopped")]) + desk.until(62) == ""
  if each(false, true) { _ = desk.of_order("resumed", "A") }
  _ = (desk.at_site("unloading", 2, "A"), desk.of_order("resumed", "A"))
  expect desk.until(85) == "82: load 3: 8.00 in T3 for A"
}

test "a stopped site gets nothing more, and its load waits at the plant until it resumes" {
  var desk = Desk(3)
  _ = desk.order("A", 24, start: 30)
  expect desk.of_order("resumed", "A") == "refused: the site hasn't stopped"
  expect desk.of_order("stopped", "A") == ""
  _ = desk.until(5)
  expect desk.of_load("loaded", 1) == ""
  expect desk.until(60) == ""
  expect desk.of_order("resumed", "A") == "send 1 to A by 80; load 2: 8.00 in T2 for A"
}

test "a stop isn't taken for a slow pace" {
  var desk = Desk(1)
  _ = desk.order("A", 16, start: 0)
  desk.load_at([(5, 1)])
  _ = desk.until(25)
  _ = desk.at_site("unloading", 1, "A")
  _ = desk.of_order("stopped", "A")
  _ = desk.until(55)
  _ = desk.of_order("resumed", "A")
  _ = desk.until(60)
  expect desk.at_site("unloaded", 1, "A") == "A got 8.00 at 48.00/h"
}

test "a site that leaves a truck standing is taken to have stopped, until it pours again" {
  var desk = with_load_at_a()
  _ = desk.order("B", 8, start: 80, nearby: [("A", 6)])
  expect desk.until(46) == "46: A stalled; offer 1 to B by 52"
  expect desk.at_site("unloading", 1, "A") == "withdraw 1 from B"
  _ = desk.until(56)
  expect desk.at_site("unloaded", 1, "A").starts_with("A got 8.00 at 48.00/h")
}

test "a site that's far too slow with a load stalls, and its real pace is then learned" {
  var desk = with_load_at_a()
  _ = desk.until(30)
  _ = desk.at_site("unloading", 1, "A")
  expect desk.until(70) == "56: A stalled"
  expect desk.at_site("unloaded", 1, "A").starts_with("A got 8.00 at 12.00/h")
  expect desk.of_order("resumed", "A") == "refused: the site hasn't stopped"
}
