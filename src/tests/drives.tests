// The office's `drive` report, and what follows from a new drive time.
import ./helpers/desk { Desk }

// It's minute 3. A is 30 minutes away, and its only load is in the bay, and good until 45.
fn with_load_in_bay() -> Desk {
  var desk = Desk(10)
  _ = (desk.set_age_limit(45), desk.order("A", 8, drive: 30, pace: 24), desk.until(3))
  desk
}

test "a drive may put an order out of reach, and a load that's made is sent if it would keep" {
  (minutes, said) = each((38, "send 1 to A by 43"), (41, "dump 1: unwanted"))
  var desk = with_load_in_bay()
  expect desk.drive("A", minutes) == "A is {minutes} away; A out of reach"
  expect desk.until(5) == ""
  expect desk.of_load("loaded", 1) == said
}

test "a load on the road drives on, whatever the new drive time" {
  var desk = with_load_in_bay()
  desk.load_at([(5, 1)])
  _ = desk.until(6)
  expect desk.drive("A", 41) == "A is 41 away; A out of reach"
  expect desk.until(45) == ""
}

test "a drive is only logged if it changes the drive time, and needs an open order" {
  var desk = with_load_in_bay()
  expect desk.drive("A", 30) == ""
  expect desk.drive("A", 0).starts_with("refused")
  expect desk.drive("B", 30) == "refused: the order isn't known"
  _ = desk.of_order("closed", "A")
  expect desk.drive("A", 31) == "refused: the order is closed"
}

test "a new drive time counts for loading, and for the way back" {
  var desk = Desk(1)
  desk.shows_warnings = true
  _ = (desk.order("A", 16, start: 60), desk.drive("A", 30))
  expect desk.until(20) == "20: load 1: 8.00 in T1 for A; gap at A from 70 to 135"
}

test "an offer is withdrawn once a road by way of the plant is too long, but not a nearby one" {
  (roads, withdrawn) = each((0, "; withdraw 1 from B"), (1, ""))
  slower = each("A", "B")
  var desk = Desk(1)
  _ = desk.order("A", 8, start: 30)
  desk.load_at([(5, 1)])
  _ = (desk.until(25), desk.at_site("arrived", 1, "A"))
  _ = desk.order("B", 8, start: 80, nearby: [("A", 40)][..roads])
  expect desk.of_order("stopped", "A") == "offer 1 to B by 65"
  expect desk.drive(slower, 45) == "{slower} is 45 away"
  expect desk.drive(slower, 46) == "{slower} is 46 away{withdrawn}"
}

// The truck is a minute out of A when B stops. "twin" is another order at A's site.
test "a redirected truck turns back by the drive time that its first order has now" {
  (order, minutes, said) = each(
    ("A", 10, "offer 1 to C by 57"),
    ("A", 43, "offer 1 to C by 90"),
    ("A", 44, ""),
    ("twin", 10, "offer 1 to C by 67"),
  )
  var desk = Desk(1)
  _ = desk.order("A", 8, start: 30)
  desk.load_at([(5, 1)])
  _ = desk.order("twin", 8, mix: "C40", site: "A")
  _ = (desk.until(25), desk.at_site("arrived", 1, "A"))
  _ = (desk.order("B", 8, drive: 30, pace: 24), desk.of_order("stopped", "A"))
  expect desk.at_site("accept", 1, "B") == "send 1 to B by 75"
  _ = (desk.until(26), desk.order("C", 8, start: 80))
  _ = (desk.drive(order, 25), desk.drive(order, minutes))
  expect desk.of_order("stopped", "B") == said
}

// The truck is 2 minutes out of the plant, and may have reported a delay of 30.
test "a new drive time isn't taken for a delay, and is no way out of one" {
  (minutes_to_go, said) = each((18, "offer 1 to B by 29"), (48, "offer 1 to B by 55"))
  var desk = Desk(1)
  _ = desk.order("A", 8, start: 0)
  desk.load_at([(5, 1)])
  _ = (desk.until(7), desk.of_load("delayed", 1, ",\"minutes_to_go\":{minutes_to_go}"))
  _ = (desk.order("B", 8, start: 60), desk.drive("A", each(5, 20, 60)))
  expect desk.of_order("stopped", "A") == said
}

test "a shorter drive time doesn't make an order for now start late, if its load is on time" {
  var desk = with_load_in_bay()
  desk.shows_warnings = true
  desk.load_at([(5, 1)])
  expect desk.drive("A", 10) == "A is 10 away"
  expect desk.of_load("delayed", 1, `,"minutes_to_go":35`) == ""
  expect desk.of_load("delayed", 1, `,"minutes_to_go":36`) == "A starts late"
}
