// Which trips are timed, and what they make of an order's drive time.
import ./helpers/desk { Desk }
import ./helpers/samples { minute }

fn at(time: Moment) -> Text { ",\"at\":\"{time}\"" }

// It's minute 5. A is 20 minutes away, and has been sent its only load, in the only truck.
fn with_load_sent() -> Desk {
  var desk = Desk(1)
  _ = desk.order("A", 8, drive: 20, pace: 24)
  desk.load_at([(5, 1)])
  desk
}

// The order is topped up for each load, soon after the last or long after it.
test "the drive time follows the last three trips, through restarts and top-ups" {
  var desk = with_load_sent()
  trips = [
    (50m, "A is 50 away"),
    (24m, "A is 24 away"),
    (30m, "A is 30 away"),
    (26m + 30s, "A is 27 away"),
    (15m, ""),
    (16m, "A is 20 away"),
  ]
  apart = each(60, 200)
  for index, (took, said) in trips {
    (load, sent) = (index + 1, 5 + apart * index)
    _ = desk.until(sent + took / 1m + 1)
    expect desk.at_site("arrived", load, "A", at(minute(sent) + took)) == said
    if load == 2 { desk.restart() }
    _ = (desk.at_site("unloaded", load, "A"), desk.until(sent + apart - 5), desk.ready("T1"))
    _ = desk.of_order("amend", "A", ",\"m3\":{8 * (load + 1)}")
    desk.load_at([(sent + apart, load + 1)])
  }
}

test "a trip runs from its send to when it's said to have arrived, and to nothing else" {
  (report, time, said) = each(
    ("unloading", 35, ""),
    ("arrived", 4, "refused: the load hadn't left the plant by then"),
    ("arrived", 5, "A stalled"),
    ("arrived", 30, "A is 25 away"),
    ("arrived", 60, "A is 40 away"),
  )
  var desk = with_load_sent()
  desk.restart()
  _ = desk.until(45)
  expect desk.at_site(report, 1, "A", at(minute(time))) == said
}

test "a delay that isn't too late is only timed once the load arrives" {
  var desk = with_load_sent()
  expect desk.of_load("delayed", 1, `,"minutes_to_go":60`) == ""
  _ = desk.until(45)
  expect desk.at_site("arrived", 1, "A") == "A is 40 away"
}

// A stops while its load is in the bay, has just left the plant, or is at the site.
test "a redirected load is only timed if it was still at the plant" {
  (stops, said) = each((4, "B is 40 away"), (5, ""), (25, ""))
  var desk = Desk(1)
  _ = (
    desk.order("A", 8, drive: 20, pace: 24),
    desk.order("B", 8, drive: 20, pace: 24),
    desk.until(4),
  )
  if stops == 4 { _ = desk.of_order("stopped", "A") }
  _ = (desk.until(5), desk.of_load("loaded", 1), desk.until(stops))
  if stops == 25 { _ = desk.at_site("arrived", 1, "A") }
  _ = desk.of_order("stopped", "A")
  expect desk.at_site("accept", 1, "B").starts_with("send 1 to B")
  _ = desk.until(max(stops, 5) + 40)
  expect desk.at_site("arrived", 1, "B") == said
}

test "two trips that are too late put an order out of reach, until the office says otherwise" {
  var desk = Desk(10)
  _ = (desk.set_age_limit(45), desk.order("A", 40, drive: 30, pace: 24))
  desk.load_at([(5, 1), (20, 2)])
  _ = desk.until(25)
  expect desk.of_load("delayed", 1, `,"minutes_to_go":25`) == "dump 1: too_late"
  _ = desk.until(26)
  expect desk.of_load("delayed", 2, `,"minutes_to_go":39`)
    == "dump 2: too_late; A is 45 away; A out of reach"
  expect desk.until(30) == ""
  for load in 1..=2 { expect desk.of_load("dumped", load) == "A wasted 8.00" }
  expect desk.until(40) == ""
  expect desk.drive("A", 30) == "A is 30 away; load 3: 8.00 in T3 for A"
  _ = desk.until(41)
  expect desk.set_age_limit(39) == "A out of reach"
}

test "a trip that was sent before the office's word doesn't count, even if that changed nothing" {
  (minutes, said) = each((32, "A is 32 away"), (30, ""))
  var desk = Desk(10)
  _ = (desk.set_age_limit(45), desk.order("A", 8, drive: 30, pace: 24))
  desk.load_at([(5, 1)])
  _ = desk.until(each(5, 6))
  expect desk.drive("A", minutes) == said
  _ = desk.until(40)
  expect desk.at_site("arrived", 1, "A") == ""
}

test "a report from before the truck left the plant is refused" {
  var desk = Desk(10)
  _ = desk.order("A", 24, drive: 10, pace: 12)
  desk.load_at([(5, 1)])
  _ = desk.until(15)
  early = at(each(minute(1), minute(5) - 1ms))
  refusal = "refused: the load hadn't left the plant by then"
  for kind in ["arrived", "unloading", "unloaded"] {
    expect desk.at_site(kind, 1, "A", early) == refusal
  }

  expect desk.at_site("arrived", 1, "A") == ""
  desk.restart()
  expect desk.at_site("unloading", 1, "A", early) == refusal
  expect desk.at_site("unloading", 1, "A", at(minute(5))) == ""
}
