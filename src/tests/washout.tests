// Trucks that stay at a site to wash out, once they're empty.
import json
import random
import server/scenarios { run_command }
import ./helpers/desk { Desk }
import ./helpers/machine { kinds, opening, with_machine }
import ./helpers/town { Job, Plant, Town }

// It's minute 35. A is 10 minutes away and wants a second load. It has just emptied the only truck,
// which washes out for 10.
fn with_truck_washing_out() -> Desk {
  var desk = Desk(1)
  (desk.washout, desk.shows_warnings) = (10m, true)
  expect desk.order("A", 16, drive: 10, pace: 24)
    == "load 1: 8.00 in T1 for A; gap at A from 35 to 70"
  desk.load_at([(5, 1)])
  _ = (desk.until(15), desk.at_site("unloading", 1, "A"))
  _ = (desk.until(35), desk.at_site("unloaded", 1, "A"))
  desk
}

test "a truck that's ready before its washout could have ended is loaded at once" {
  var desk = with_truck_washing_out()
  expect desk.until(45) == ""
  expect desk.ready("T1") == "load 2: 8.00 in T1 for A"
}

// A stop has the gap logged again.
test "an emptied truck is expected back after its washout" {
  var desk = with_truck_washing_out()
  _ = desk.of_order("stopped", "A")
  expect desk.of_order("resumed", "A") == "gap at A from 35 to 70"
}

test "a pour waits if washing out leaves too few trucks for it" {
  (trucks, has_to_wait) = each((5, true), (6, false))
  jobs = [120, 130].map(start => Job { m3: 80, drive: 10, start, m3_per_hour: 24 })
  var town = Town(jobs, trucks, Plant { load_minutes: 5, small_m3: 8, washout_minutes: 10 })
  town.work()
  expect town.jobs.all(job => job.dry_minutes == 0)
  expect town.jobs.map(job => (job.minutes_late() > 0, job.delays_logged))
    == [(false, 0), (has_to_wait, Int(has_to_wait))]
}

// Eleven trucks are enough for any one of these pours, but seldom for two.
test "however long trucks wash out, starting a pour never runs another dry" (seed: u64) {
  var rng = random.new(seed), jobs = List<Job>()
  for _ in 0..2 + rng.below(4) {
    placed = rng.below(120)
    jobs.push(Job {
      m3: 1 + rng.below(150),
      drive: 3 + rng.below(25),
      placed,
      start: placed + rng.below(60),
    })
  }

  var town = Town(jobs, 11 + rng.below(6), Plant { washout_minutes: rng.below(45) })
  town.work()
  expect town.jobs.all(job => job.dry_minutes == 0) and town.wasted == 0
}

test "the washout that's given puts off the end of a gap" with scenarios {
  (command, until) = each(("day", "T10:00:0"), ("day --washout 10m", "T10:10:0"))
  with_machine(() => {
    result = run_command(command, input: opening(trucks: 1, m3: 16, drive: 10, pace: 24))
    expect kinds(result.stdout) == "heard heard heard load gap_threatened"
    gap = json.parse(result.stdout.lines()[4])
    expect gap.at("from").text().contains("T09:35:0") and gap.at("until").text().contains(until)
  })
}
