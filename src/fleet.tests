import ./tests/helpers/samples { minute }

// The bay's plan is made for the first of the empty trucks, so that has to be the one that goes in.
fn expect_first_is_taken(edit fleet: Fleet, now: Moment) {
  planned = fleet.empty_trucks(now, 0s).min_by(truck => truck.rank())?.capacity
  expect fleet.take_next(now).1 == planned
}

test "a truck that's due back this moment isn't ahead of one that has just reported" {
  var fleet = Fleet()
  fleet.check_in("large", 8, minute(0))
  fleet.expect_back("large", minute(20), 10m)
  fleet.check_in("small", 6, minute(30))
  expect_first_is_taken(edit fleet, minute(30))
}

test "trucks are taken in the order that's planned, when the clock is behind after a restart" {
  var fleet = Fleet()
  fleet.check_in("small", 6, minute(30))
  fleet.check_in("large", 8, minute(31))
  expect_first_is_taken(edit fleet, minute(29))
}

test "a truck isn't overdue for the time that it spent washing out" {
  (now, back) = each((35, 40), (45, 50), (70, 100))
  var fleet = Fleet()
  fleet.check_in("T1", 8, minute(0))
  fleet.expect_back("T1", minute(20), 10m)
  expect fleet.empty_trucks(minute(now), 10m) == [Incoming { back: minute(back), capacity: 8 }]
  expect fleet.empty_trucks(minute(71), 10m).is_empty()
}

test "a truck that an earlier build expected back is at most the longest drive from a set-back clock" {
  var fleet = Fleet()
  fleet.check_in("T1", 8, minute(0))
  fleet.set("T1", :returning(minute(200)))
  fleet.set_clock_back(minute(60), 25m)
  expect fleet.empty_trucks(minute(60), 0s) == [Incoming { back: minute(85), capacity: 8 }]
}
