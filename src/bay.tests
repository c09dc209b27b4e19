import ./tests/helpers/samples { minute }

fn running(pour: Size, due: Int) -> Demand {
  Demand {
    pour,
    is_under_way: true,
    due: minute(due),
    earliest: minute(-60),
    room: 10,
    time_per_m3: 1m,
    journey: 40m,
  }
}

fn starting(pour: Size, due: Int) -> Demand { Demand { ..running(pour, due), is_under_way: false } }

// It's minute 0, a load takes 5 minutes, and the trucks hold 10 m3 and are back at these minutes.
fn chosen(demands: [Demand], trucks: [Int]) -> Size? {
  choose(demands, Supply {
    bay_free: minute(0),
    load_time: 5m,
    trucks: trucks.map(back => Incoming { back: minute(back), capacity: 10 }),
  })?.pour
}

test "nothing is loaded before it's due, unless it would be in the way" {
  expect chosen([], [0]) is none
  expect chosen([running(0, 1), starting(1, 6)], [0, 0]) is none
  expect chosen([starting(0, 1), running(1, 6)], [0, 0]) is none
  expect chosen([running(0, 1), starting(1, 1)], [0, 0]) == 0
}

test "a pour under way goes before a new one that has waited longer" {
  expect chosen([starting(0, -30), running(1, 0), running(2, -2)], [0, 0, 0]) == 2
}

test "the last truck is kept for a pour under way, unless another is back in time" {
  demands = [starting(0, 0), running(1, 12)]
  expect chosen(demands, [0]) is none
  expect chosen(demands, [0, 13]) is none
  expect chosen(demands, [0, 12]) == 0
}

test "a new pour can't take the bay just before it's needed, so the other goes early" {
  expect chosen([starting(0, 0), running(1, 4)], [0, 0]) == 1
  expect chosen([starting(0, 0), Demand { ..running(1, 4), earliest: minute(1) }], [0, 0]) is none
  expect chosen([starting(0, 0), running(1, 5)], [0, 0]) == 0
}

test "two pours can't count on the same truck, or the same turn in the bay" {
  demands = [starting(0, 0), running(1, 20), running(2, 20)]
  expect chosen(demands, [0, 0]) is none
  expect chosen(demands, [0, 18, 18]) is none
  expect chosen(demands, [0, 15, 18]) == 0
}

test "of pours that fall due together, the first is loaded early" {
  expect chosen([running(0, 10), running(1, 9), running(2, 10)], [0]) == 1
  expect chosen([running(0, 10), running(1, 9), running(2, 11)], [0]) is none
}

test "a load isn't made so early that it would be too old by its turn" {
  expect chosen([Demand { ..running(0, 0), earliest: minute(1) }], [0]) is none
}

test "a new pour waits if its second load would take the truck that another is counting on" {
  demands = [Demand { ..starting(0, 0), room: 20 }, running(1, 20)]
  expect chosen(demands, [0, 0]) is none
  expect chosen(demands, [0, 0, 20]) == 0
}

test "two long pours only run together if there are trucks for both" {
  demands = [Demand { ..starting(0, 0), room: 500 }, Demand { ..running(1, 5), room: 500 }]
  expect chosen(demands, List.filled(11, 0)) is none
  expect chosen(demands, List.filled(12, 0)) == 0
}

test "a new pour waits for the trucks that it needs to come back" {
  demands = [Demand { ..starting(0, 0), room: 20 }]
  expect chosen(demands, [0, 11]) is none
  expect chosen(demands, [0, 10]) == 0
}

test "with nothing under way, a pour starts even if the whole fleet is too small for it" {
  expect chosen([Demand { ..starting(0, 0), room: 500 }], [0]) == 0
}
