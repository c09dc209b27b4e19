import ./ledger { Ledger }
import ./pace { Pace }
import ./roads { Site }
import ./samples { minute }

// A pour that starts at minute 30 and takes 10 minutes a load. Its loads leave the plant at these
// minutes, take 20 to get there, and are good until minute `use_by`.
fn pour_with(departures: [Int], use_by: Int = 200) -> Pour {
  var ledger = Ledger(Site { name: "bridge", drive: 20 }, "C30", 100)
  for at, leaves in departures {
    _ = ledger.start_load(at + 1, "T{at}", 8, minute(0), 1m * leaves, 1m * use_by)
    ledger.leave_bay(at)
    _ = ledger.send(at, minute(leaves))
  }

  Pour { order: "A", ledger, pace: Pace(48), free_since: minute(30) }
}

fn forecast_at(pour: Pour, now: Int) -> Forecast { Forecast(pour, pour.ledger.loads, minute(now)) }

test "trucks are poured in the order that they arrive, and not before the start" {
  forecast = forecast_at(pour_with([5, 0]), 10)
  expect forecast.turns.map(turn => (turn.load, turn.ends)) == [(2, minute(40)), (1, minute(50))]
  expect forecast.gaps.is_empty() and forecast.dry_at == minute(50)
}

test "a late truck leaves a gap, unless it's the first" {
  expect forecast_at(pour_with([15, 32]), 32).gaps
    == [Gap { after: 8, from: minute(45), until: minute(52) }]
}

test "a load that would be too old by its turn gets none" {
  forecast = forecast_at(pour_with([0, 1, 2], use_by: 40), 10)
  expect forecast.will_pour(2) and not forecast.will_pour(3)
  expect forecast.dry_at == minute(50)
}

test "a load that overruns holds up those behind it" {
  var pour = pour_with([0, 1])
  pour.begin_unloading(0, minute(30))
  expect forecast_at(pour, 35).dry_at == minute(50)
  expect forecast_at(pour, 47).dry_at == minute(57)
}

test "changing trucks counts toward a site's pace, and waiting for one doesn't" {
  var pour = pour_with([0, 1, 60])
  pour.ledger.set_stage(1, :waiting(minute(21)))
  pour.begin_unloading(0, minute(30))
  pour.finish_unloading(0, 8, minute(42))
  expect pour.pace.time_for(8) == 12m

  pour.begin_unloading(0, minute(46))
  pour.finish_unloading(0, 8, minute(58))
  expect pour.pace.time_for(8) == 14m

  pour.ledger.set_stage(0, :waiting(minute(80)))
  pour.begin_unloading(0, minute(80))
  pour.finish_unloading(0, 8, minute(94))
  expect pour.pace.time_for(8) == 14m
}
