// Orders that are closed while a load is being poured.
import ./desk { Desk }

// It's minute 55. A has begun its only load, which takes until 95 and is good until 90.
fn with_load_begun() -> Desk {
  var desk = Desk(10)
  _ = desk.order_now("A", 8, drive: 50, m3_per_hour: 12)
  desk.load_at([(5, 1)])
  _ = (desk.until(55), desk.at_site("unloading", 1, "A"))
  desk
}

test "a load that began in time may finish after its order is closed" {
  var desk = with_load_begun()
  if each(false, true) { expect desk.trust_clock(54) == "" }
  expect desk.until(each(60, 93)) + desk.of_order("closed", "A") + desk.until(95) == ""
  expect desk.at_site("unloaded", 1, "A") == "A got 8.00 at 12.00/h; A completed: 8.00, wasted 0.00"
}

test "a closed order's load is dumped if it overruns, but no stall is logged" {
  var desk = with_load_begun()
  expect desk.until(60) + desk.of_order("closed", "A") == ""
  expect desk.until(200) == "136: dump 1: too_old"
}

test "a site that had stopped when it closed can't finish a load after its age limit" {
  var desk = with_load_begun()
  expect desk.until(58) + desk.of_order("stopped", "A") == ""
  expect desk.until(60) + desk.of_order("closed", "A") == ""
  expect desk.until(200) == "91: dump 1: too_old"
}
