import ./tests/helpers/samples { minute }

fn bridge() -> Site {
  Site { name: "bridge", drive: 30, nearby: Map.of_pairs([("school", 8)]) }
}

fn school() -> Site { Site { name: "school", drive: 25 } }
fn tower() -> Site { Site { name: "tower", drive: 10 } }

test "a road is used in both directions, and other sites are reached by way of the plant" {
  expect drive_time(:plant, bridge()) == 30m
  expect drive_time(:site(bridge()), school()) == 8m
  expect drive_time(:site(school()), bridge()) == 8m
  expect drive_time(:site(bridge()), tower()) == 40m
  expect drive_time(:site(bridge()), bridge()) == 0s
}

test "the longer time counts when two sites disagree" {
  slower = Site { ..school(), nearby: Map.of_pairs([("bridge", 12)]) }
  expect drive_time(:site(bridge()), slower) == 12m
  expect drive_time(:site(slower), bridge()) == 12m
}

test "a diverted truck turns back or drives on, whichever is quicker" {
  trip = Trip(:plant, minute(0), bridge())
  expect trip.diverted(bridge(), school(), minute(2)).arrives == minute(29)
  expect trip.diverted(bridge(), school(), minute(20)).arrives == minute(38)
}

test "an overdue truck isn't taken to be nearly there" {
  trip = Trip(:plant, minute(0), bridge())
  expect trip.diverted(bridge(), school(), minute(31)).arrives == minute(87)
}

test "a truck that's diverted twice still has to finish turning back" {
  second = Trip(:plant, minute(0), bridge()).diverted(bridge(), school(), minute(5))
  expect second.diverted(school(), tower(), minute(6)).arrives == minute(20)

  held_up = second.delayed(second.arrives + 7m, minute(6))
  expect held_up.diverted(school(), tower(), minute(6)).arrives == minute(27)
}
