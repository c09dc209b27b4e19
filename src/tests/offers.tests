// Which site is offered a spare load, and what becomes of the offer.
import ./helpers/desk { Desk, with_load_at_a }

test "a stopped site's load is offered to a site with the same mix, and is then replaced" {
  var desk = with_load_at_a()
  _ = desk.order("other mix", 8, start: 60, mix: "C40", nearby: [("A", 6)])
  _ = desk.order("too small", 7, start: 60, nearby: [("A", 6)])
  _ = desk.order("too late", 8, start: 91, nearby: [("A", 6)])
  _ = desk.order("B", 8, start: 70, nearby: [("A", 6)])
  expect desk.of_order("stopped", "A") == "offer 1 to B by 31"
  expect desk.at_site("accept", 1, "too small") == "refused: the load isn't on offer to that order"
  _ = desk.until(27)
  expect desk.at_site("accept", 1, "B") == "send 1 to B by 33"
  expect desk.at_site("unloading", 1, "A") == "refused: the load is for order B"

  _ = desk.of_order("resumed", "A")
  expect desk.ready("T2") == "load 2: 8.00 in T2 for A"
}

test "an offer that's declined or ignored goes to the next site, and isn't made again" {
  var desk = with_load_at_a()
  for (name, start) in [("D", 80), ("B", 60), ("C", 70)] { _ = desk.order(name, 8, start) }
  expect desk.of_order("stopped", "A") == "offer 1 to B by 65"
  expect desk.at_site("decline", 1, "B") == "offer 1 to C by 65"
  expect desk.until(29) == "29: withdraw 1 from C; offer 1 to D by 69"
  expect desk.at_site("accept", 1, "C") == "refused: the load isn't on offer to that order"
  expect desk.at_site("decline", 1, "D") == ""
  expect desk.until(100) == "91: dump 1: too_old"
}

test "an offer is withdrawn when the load's own site resumes" {
  var desk = with_load_at_a()
  _ = desk.order("B", 8, start: 60)
  _ = desk.of_order("stopped", "A")
  expect desk.of_order("resumed", "A") == "withdraw 1 from B"
}

test "an offer is withdrawn when the bay fills the order first" {
  var desk = with_load_at_a()
  _ = desk.order("B", 8, start: 55)
  _ = desk.of_order("stopped", "A")
  expect desk.ready("T2") == "load 2: 8.00 in T2 for B; withdraw 1 from B"
}

test "an offer can't be accepted once the load would arrive too old" {
  var desk = with_load_at_a()
  _ = desk.of_order("stopped", "A")
  _ = desk.until(50)
  expect desk.order("B", 8, start: 85) == "offer 1 to B by 90"
  desk.skip_to(51)
  expect desk.at_site("accept", 1, "B")
    == "refused: the load can't be sent there any more; withdraw 1 from B"
}

test "a truck on the road is turned back for another site" {
  var desk = Desk(1)
  _ = desk.order("A", 8, start: 0)
  desk.load_at([(5, 1)])
  _ = desk.order("B", 8, start: 60)
  _ = desk.until(8)
  expect desk.of_order("closed", "A") == "offer 1 to B by 31"
  expect desk.at_site("accept", 1, "B") == "send 1 to B by 31; A completed: 0.00, wasted 0.00"
}

// The truck should have passed A at minute 25, but may be stuck short of it until 80.
test "a redirected truck that's stuck isn't taken to be past the jam" {
  (minutes_to_c, said) = each((11, ""), (10, "offer 1 to C by 90"))
  var desk = Desk(1)
  _ = desk.order("A", 8, start: 30)
  desk.load_at([(5, 1)])
  _ = desk.until(18)
  _ = desk.order("B", 8, start: 60, nearby: [("A", 6)])
  _ = desk.of_order("stopped", "A")
  expect desk.at_site("accept", 1, "B") == "send 1 to B by 31"
  _ = desk.until(26)
  _ = desk.of_load("delayed", 1, `,"minutes_to_go":60`)
  _ = desk.order("C", 8, start: 60, nearby: [("A", minutes_to_c)])
  expect desk.of_order("stopped", "B") == said
}

test "a load that would get too old in a slow site's line is offered elsewhere" {
  var desk = Desk(4)
  _ = desk.order("A", 32, start: 30)
  desk.load_at([(5, 1), (15, 2), (25, 3)])
  _ = desk.until(30)
  _ = desk.at_site("unloading", 1, "A")
  desk.load_at([(35, 4)])
  _ = desk.order("B", 8, start: 100, nearby: [("A", 6)])
  for load in 2..=4 {
    _ = desk.until(15 + 10 * load)
    _ = desk.at_site("arrived", load, "A")
  }

  // Loads 2 and 3 now take until minute 126, and load 4 is good until 120. The minutes between are
  // skipped, since a site that's this far behind would be taken to have stalled.
  desk.skip_to(62)
  expect desk.at_site("unloaded", 1, "A").ends_with("A got 8.00 at 15.00/h; offer 4 to B by 68")
}

test "a redirected load doesn't start a new pour while one under way would run dry" {
  var desk = with_load_at_a()
  _ = desk.ready("T2")
  _ = desk.of_order("stopped", "A")
  expect desk.order("running", 16, start: 0, mix: "C40") == "load 2: 8.00 in T2 for running"
  expect desk.order("B", 8, start: 80, nearby: [("A", 6)]) == ""
  expect desk.ready("T3") == "offer 1 to B by 31"
}

test "a load is offered to another order at the same site, with no drive" {
  var desk = Desk(1)
  _ = desk.order("A", 8, drive: 10, pace: 12)
  desk.load_at([(5, 1)])
  _ = (desk.until(15), desk.at_site("arrived", 1, "A"))
  _ = (desk.until(16), desk.order("B", 8, drive: 10, pace: 12, site: "A"))
  expect desk.until(17) + desk.of_order("stopped", "A") == "offer 1 to B by 17"
  expect desk.until(18) + desk.at_site("accept", 1, "B") == "send 1 to B by 18"
}

test "a pour under way is offered a load before a new one that needs it sooner" {
  var desk = Desk(3)
  _ = desk.order("B", 16, drive: 10, pace: 12)
  desk.load_at([(5, 1)])
  _ = desk.order("A", 8, drive: 10, pace: 12, nearby: [("B", 5), ("C", 5)])
  desk.load_at([(10, 2)])
  _ = (desk.until(15), desk.at_site("arrived", 1, "B"), desk.at_site("unloading", 1, "B"))
  _ = (desk.until(20), desk.at_site("arrived", 2, "A"))
  _ = desk.order("C", 8, start: 45, drive: 10, pace: 12)
  expect desk.until(21) + desk.of_order("stopped", "A") == "offer 2 to B by 26"
  expect desk.until(22) + desk.at_site("decline", 2, "B") == "offer 2 to C by 27"
}
