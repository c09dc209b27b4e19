// How long a load that its own site can't have may keep a truck standing.
import ../dispatcher { Dispatcher, Round }
import ../units { CubicMeters }
import ./helpers/desk { Desk, with_load_at_a }
import ./helpers/samples { minute }
import ./helpers/yard { Yard }

test "a closed order's load is dumped once a pour would go short of its truck" {
  var desk = Desk(3)
  _ = desk.order("X", 80, drive: 10, pace: 24, mix: "C40")
  desk.load_at([(5, 1)])
  expect desk.order("B", 8, drive: 5) == "load 2: 8.00 in T2 for B"
  expect desk.until(6) + desk.order("A", 24, drive: 10, pace: 12) == ""
  expect desk.until(7) + desk.of_order("closed", "B") == ""
  expect desk.until(10) + desk.of_load("loaded", 2) == ""
  expect desk.until(15) == "15: load 3: 8.00 in T3 for X; dump 2: unwanted"

  _ = desk.at_site("unloading", 1, "X")
  desk.load_at([(20, 3)])
  expect desk.of_load("dumped", 2) == "B wasted 8.00; B completed: 0.00, wasted 8.00"
  expect desk.ready("T2") + desk.until(35) == "35: load 4: 8.00 in T2 for X"
}

// It's minute 1, and the least load is 2. The only truck is in the bay for B.
fn with_a_waiting(m3: CubicMeters) -> Desk {
  var desk = Desk(1)
  desk.least_load = 2
  _ = (desk.order("B", 8, drive: 10, pace: 12), desk.until(1))
  _ = desk.order("A", m3, drive: 10, pace: 12)
  desk
}

test "a load that would leave an order too little is dumped as soon as it's out of the bay" {
  var desk = with_a_waiting(9)
  expect desk.until(2) + desk.of_order("closed", "B") + desk.until(5) == ""
  expect desk.of_load("loaded", 1) == "dump 1: unwanted"
}

test "a closed order's load waits for a stopped site, while no other needs its truck" {
  var desk = with_a_waiting(8)
  expect desk.of_order("stopped", "A") + desk.until(2) + desk.of_order("closed", "B") == ""
  expect desk.until(5) + desk.of_load("loaded", 1) + desk.until(30) == ""
  expect desk.of_order("resumed", "A") == "offer 1 to A by 40"
  expect desk.until(40) == "34: withdraw 1 from A; dump 1: unwanted"
}

// It's minute 5. B is closed, and the only truck is waiting with its load for A to resume.
fn with_load_waiting() -> Desk {
  var desk = with_a_waiting(8)
  _ = (desk.of_order("stopped", "A"), desk.of_order("closed", "B"))
  expect desk.until(5) + desk.of_load("loaded", 1) == ""
  desk
}

test "a waiting load isn't dumped for an order that's too small, or over a day ahead" {
  (m3, start, said) =
    each((2, 0, "dump 1: unwanted"), (1, 0, ""), (2, 1445, "dump 1: unwanted"), (2, 1446, ""))
  var desk = with_load_waiting()
  expect desk.order("C", CubicMeters(m3), start, mix: "C40") == said
}

test "a waiting load isn't dumped for an order that's out of reach" {
  var desk = with_load_waiting()
  _ = (desk.ready("T2"), desk.order("C", 8, start: 300, mix: "C40"), desk.drive("C", 81))
  expect desk.tell("off", `"truck":"T2"`) == ""
  expect desk.drive("C", 80) == "C is 80 away; dump 1: unwanted"
}

test "a load that can't reach its own site only waits while there's a truck for its replacement" {
  (trucks, said) = each((1, "dump 1: unwanted"), (2, ""))
  var desk = Desk(trucks)
  _ = (desk.order("A", 8, drive: 60, pace: 24), desk.order("B", 8, drive: 10, pace: 24))
  _ = (desk.of_order("stopped", "B"), desk.until(31))
  expect desk.of_load("loaded", 1) == said
}

test "a load is spared while the site that could have it answers another offer" {
  (m3, answer, said) = each(
    (16, "accept", "send 1 to B by 31; offer 2 to B by 35"),
    (8, "accept", "send 1 to B by 31; dump 2: unwanted"),
    (8, "decline", "dump 1: unwanted; offer 2 to B by 35"),
  )
  var desk = Desk(2)
  _ = desk.order("A", 16, start: 30)
  desk.load_at([(5, 1), (15, 2)])
  _ = desk.order("B", CubicMeters(m3), start: 60, nearby: [("A", 6)])
  expect desk.of_order("closed", "A") == "offer 1 to B by 31"
  expect desk.at_site(answer, 1, "B") == said
}

test "no closed order's load stands unoffered while a working order has no truck" (seed: u64) {
  var yard = Yard(seed)
  for now in 0..300 {
    var round = Round { now: minute(now), load_time: 5m, least_load: 3 }
    yard.play(edit round)

    is_short = yard.empty_trucks.is_empty() and yard.orders.any((order, it) => {
      not (it.is_stopped or it.is_stalled or it.is_closed)
        and it.drive <= 50
        and yard.left(order) >= 3
    })

    for _, cargo in yard.loads {
      if is_short and yard.offers.is_empty() and yard.account(cargo.order).is_closed {
        expect cargo.is_in_bay or cargo.is_unloading or cargo.is_marked
      }
    }
  }
}

test "a closed order's load is dumped as soon as the last site has declined it" {
  var desk = with_load_at_a()
  _ = desk.order("B", 8, start: 60)
  _ = desk.of_order("closed", "A")
  expect desk.at_site("decline", 1, "B") == "dump 1: unwanted"
}

test "a closed order's load isn't kept for a pour that starts after its age limit" {
  (start, said) =
    each((90, "offer 1 to B by 31"), (91, "dump 1: unwanted"), (1440, "dump 1: unwanted"))
  var desk = with_load_at_a()
  _ = desk.order("B", 8, start, nearby: [("A", 6)])
  expect desk.of_order("closed", "A") == said
}
