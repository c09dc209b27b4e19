import random
import ./ledger { Ledger }
import ./pace { Pace }
import ./roads { Site }
import ./tests/helpers/samples { minute }
import ./units { Volume }

// A pour that starts at minute 30 and takes 10 minutes a load. Its loads leave the plant at these
// minutes, take 20 to get there, and are good until minute `use_by`.
fn pour_with(departures: [Int], use_by: Int = 200) -> Pour {
  var ledger = Ledger(Site { name: "bridge", drive: 20 }, "C30", 100)
  for index, leaves in departures {
    _ = ledger.start_load(index + 1, "T{index}", 8, minute(0), 1m * leaves, 1m * use_by)
    ledger.leave_bay(index)
    _ = ledger.send(index, minute(leaves))
  }

  Pour { order: "A", ledger, pace: Pace(48), free_since: minute(30) }
}

fn forecast_at(pour: Pour, now: Int) -> Forecast { Forecast(pour, pour.ledger.loads, minute(now)) }

test "trucks are poured in the order that they arrive, and not before the start" {
  forecast = forecast_at(pour_with([5, 0]), 10)
  expect forecast.turns.map(turn => (turn.load, turn.ends)) == [(2, minute(40)), (1, minute(50))]
  expect forecast.gaps.is_empty() and forecast.dry_at == minute(50)
}

test "a late truck leaves a gap, unless it's the first" {
  expect forecast_at(pour_with([15, 32]), 32).gaps
    == [Gap { after: 8, from: minute(45), until: minute(52) }]
}

test "a load that would be too old by its turn gets none" {
  forecast = forecast_at(pour_with([0, 1, 2], use_by: 40), 10)
  expect forecast.will_pour(2) and not forecast.will_pour(3)
  expect forecast.dry_at == minute(50)
}

test "a load that overruns holds up those behind it" {
  var pour = pour_with([0, 1])
  pour.begin_unloading(0, minute(30), minute(30))
  expect forecast_at(pour, 35).dry_at == minute(50)
  expect forecast_at(pour, 47).dry_at == minute(57)
}

test "changing trucks counts toward a site's pace, and waiting for one doesn't" {
  var pour = pour_with([0, 1, 60])
  pour.ledger.set_stage(1, :waiting(minute(21)))
  pour.begin_unloading(0, minute(30), minute(30))
  pour.finish_unloading(0, 8, minute(42), minute(42))
  expect pour.pace.time_for(8) == 12m

  pour.begin_unloading(0, minute(46), minute(46))
  pour.finish_unloading(0, 8, minute(58), minute(58))
  expect pour.pace.time_for(8) == 14m

  pour.ledger.set_stage(0, :waiting(minute(80)))
  pour.begin_unloading(0, minute(80), minute(80))
  pour.finish_unloading(0, 8, minute(94), minute(94))
  expect pour.pace.time_for(8) == 14m
}

// The proofs about the bay go by the forecast, so it's checked against a site that's watched a
// minute at a time. It pours 1 m3 a minute, and takes the trucks in the order that they come.
test "the forecast is what a site does when every truck keeps to its time" (seed: u64) {
  var rng = random.new(seed), ledger = Ledger(Site { name: "bridge", drive: 20 }, "C30", 100)
  (now, start) = (20 + rng.below(20), rng.below(80))
  var coming = List<(Int, Int, Int, Int)>()  // when it's there, its age limit, its number and m3
  for index in 0..rng.below(7) {
    (leaves, use_by, m3) = (rng.below(60), 80 + rng.below(40), 1 + rng.below(15))
    volume = Volume.of(CubicMeters(m3)) else panic("it's in range")
    _ = ledger.start_load(index, "T{index}", volume, minute(0), 1m * leaves, 1m * use_by)
    if rng.below(6) == 0 {
      ledger.mark_for_dumping(index)
    } else if rng.below(3) == 0 {
      coming.push((max(leaves, now) + 20, use_by, index, m3))
    } else {
      ledger.leave_bay(index)
      if rng.below(6) == 0 { continue }
      _ = ledger.send(index, minute(leaves))
      if leaves + 20 <= now { ledger.set_stage(index, :waiting(minute(leaves + 20))) }
      coming.push((leaves + 20, use_by, index, m3))
    }
  }

  coming.sort()
  var ends = List<(Int, Moment)>(), busy_until = start
  for time in now..300 {
    coming.retain(((_, use_by, _, _)) => time <= use_by)
    if time >= busy_until and coming.first() is some((arrives, _, number, m3)) and arrives <= time {
      busy_until = time + m3
      ends.push((number, minute(busy_until)))
      _ = coming.remove(0)
    }
  }

  forecast =
    forecast_at(Pour { order: "A", ledger, pace: Pace(60), free_since: minute(start) }, now)
  expect forecast.turns.map(turn => (turn.load, turn.ends)) == ends
  expect forecast.dry_at == minute(busy_until)
}
