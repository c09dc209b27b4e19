// Reports that are repeated, held up, or don't fit what's known.
import random
import ./helpers/desk { Desk, with_load_at_a }
import ./helpers/samples { minute }

test "a report that doesn't fit what's known is refused" {
  var desk = Desk(1)
  _ = desk.order("A", 8, start: 0)
  _ = desk.tell("mix", `"mix":"quick","age_limit_minutes":24`)
  expect desk.order("B", 8, 0, mix: "C99") == "refused: the mix isn't known"
  expect desk.order("B", 8, 0, mix: "quick")
    == "refused: the mix would reach the site with less than 5 minutes of its age limit left"
  expect desk.of_order("amend", "A", `,"m3":7`)
    == "refused: 8.00 m3 is already delivered or on the way"
  expect desk.of_order("amend", "B", `,"m3":7`) == "refused: the order isn't known"
  expect desk.ready("T1") == "refused: the truck still has load 1"
  expect desk.tell("off", `"truck":"T1"`) == "refused: the truck still has load 1"
  expect desk.tell("off", `"truck":"T9"`) == "refused: the truck isn't on duty"
  expect desk.at_site("unloaded", 1, "A") == "refused: the load hasn't left the plant"

  desk.load_at([(5, 1)])
  expect desk.of_load("loaded", 1) == "refused: the load isn't in the bay"
  expect desk.of_load("loaded", 2) == "refused: no truck has that load"
  expect desk.at_site("unloaded", 1, "B") == "refused: the load is for order A"
  expect desk.at_site("unloading", 1, "A") == ""
  expect desk.at_site("unloading", 1, "A") == "refused: it has already begun"
  expect desk.at_site("arrived", 1, "A") == "refused: the load isn't on the road"
}

test "a load that was to be dumped at the plant can't be reported as delivered" {
  var desk = Desk(1)
  _ = desk.set_age_limit(45)
  _ = desk.order("A", 8, drive: 30, pace: 24)
  _ = desk.until(20)
  expect desk.of_load("loaded", 1) == "dump 1: unwanted"
  _ = desk.until(22)
  expect desk.at_site("unloaded", 1, "A") == "refused: the load hasn't left the plant"
  _ = desk.until(23)
  expect desk.of_load("dumped", 1) == "A wasted 8.00"
  expect desk.ready("T1") == "load 2: 8.00 in T1 for A"
}

test "a part of a load that's reported twice is only counted once" {
  var desk = Desk(1)
  _ = desk.order("A", 8, start: 0)
  desk.load_at([(5, 1)])
  expect desk.at_site("unloaded", 1, "A", `,"left_m3":5`) == "A got 3.00 at 48.00/h"
  expect desk.at_site("unloaded", 1, "A", `,"left_m3":5`)
    == "refused: the truck only had 5.00 m3, so nothing was poured"
}

test "reports that were held up teach the pace by their own times, if those are possible" {
  var desk = with_load_at_a()
  desk.skip_to(70)
  expect desk.at_site("unloading", 1, "A", `,"at":"2027-01-07T07:30:00Z"`)
    .starts_with("refused: the load hadn't been made by then")
  _ = desk.at_site("unloading", 1, "A", `,"at":"2027-01-07T08:30:00Z"`)
  expect desk.at_site("unloaded", 1, "A", `,"at":"2027-01-07T08:42:00Z"`)
    .starts_with("A got 8.00 at 40.00/h")
}

test "a report from the future counts as happening now" {
  var desk = with_load_at_a()
  _ = desk.until(30)
  _ = desk.at_site("unloading", 1, "A")
  _ = desk.until(42)
  expect desk.at_site("unloaded", 1, "A", `,"at":"9999-01-01T00:00:00Z"`)
    .starts_with("A got 8.00 at 40.00/h")
}

test "a report that was held up through a stop doesn't undo the site's return to work" {
  var desk = with_load_at_a()
  _ = desk.until(35)
  _ = desk.of_order("stopped", "A")
  _ = desk.until(85)
  _ = desk.of_order("resumed", "A")
  expect desk.at_site("unloading", 1, "A", `,"at":"2027-01-07T08:30:00Z"`) == ""
  expect desk.until(95) == ""
}

// The site pours three loads in 5 minutes each from minute 45, and leaves the fourth standing. It
// may also stop, and resume at minute 62. Its drivers' reports all come after that, in any order.
test "a site stalls 15 minutes after the last thing that it did, whichever was reported last" (
  seed: u64,
) {
  var rng = random.new(seed), desk = Desk(4)
  _ = desk.order("A", 32, start: 30)
  desk.load_at([(5, 1), (15, 2), (25, 3), (35, 4)])
  _ = desk.until(55)
  _ = desk.at_site("arrived", 4, "A")
  has_stop = rng.below(2) == 0
  desk.skip_to(62)
  if has_stop {
    _ = (desk.of_order("stopped", "A"), desk.of_order("resumed", "A"))
  }

  var loads: List<Int> = [1, 2, 3]
  rng.shuffle(edit loads)
  for load in loads {
    if rng.below(2) == 0 {
      _ = desk.at_site("unloading", load, "A", ",\"at\":\"{minute(40 + 5 * load)}\"")
    }

    _ = desk.at_site("unloaded", load, "A", ",\"at\":\"{minute(45 + 5 * load)}\"")
  }

  expect desk.until(80) == if has_stop { "78: A stalled" } else { "76: A stalled" }
}
