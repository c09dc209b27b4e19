// Orders that are topped up after they were completed.
import random
import ../units { CubicMeters }
import ./helpers/desk { Desk, with_load_begun }

test "a late top-up doesn't take the truck that a pour under way is waiting for" {
  var desk = with_load_begun(8, pace: 24, trucks: 1)
  _ = (desk.until(35), desk.at_site("unloaded", 1, "A"))
  _ = (desk.until(45), desk.ready("T1"))
  _ = desk.until(200)
  expect desk.order("B", 16, drive: 10, pace: 24) == "load 2: 8.00 in T1 for B"
  desk.load_at([(205, 2)])
  _ = (desk.until(215), desk.at_site("unloading", 2, "B"))
  _ = desk.until(219)

  desk.shows_warnings = true
  expect desk.of_order("amend", "A", `,"m3":88`) == "A starts late"
  expect desk.until(220) == ""
  expect desk.ready("T2") == "load 3: 8.00 in T2 for B"
}

test "a top-up is under way at once for 30 minutes after the last load, and no longer" {
  (time, said) = each((65, "load 2: 2.00 in T1 for A"), (66, "load 2: 8.00 in T1 for B"))
  var desk = with_load_begun(8, pace: 24, trucks: 1)
  _ = (desk.until(20), desk.order("B", 8, drive: 10, pace: 24))
  _ = (desk.until(35), desk.at_site("unloaded", 1, "A"))
  _ = (desk.until(time), desk.of_order("amend", "A", `,"m3":10`))
  expect desk.ready("T1") == said
}

test "the 30 minutes run from when the load was unloaded, whatever is reported after that" {
  (time, said) = each((65, "gap at A from 62 to 100"), (66, "A starts late"))
  var desk = with_load_begun(8, pace: 24, trucks: 1)
  desk.skip_to(60)
  _ = desk.at_site("unloaded", 1, "A", `,"at":"2027-01-07T08:35:00Z"`)
  _ = (desk.until(62), desk.of_order("stopped", "A"), desk.of_order("resumed", "A"))
  _ = desk.until(time)
  desk.shows_warnings = true
  expect desk.of_order("amend", "A", `,"m3":10`) == said
}

test "a late top-up keeps its totals and its pace, and waits for a site that has stopped" {
  var desk = with_load_begun(8, pace: 24, trucks: 1)
  _ = desk.until(25)
  expect desk.at_site("unloaded", 1, "A").starts_with("A got 8.00 at 48.00/h")
  _ = (desk.of_order("stopped", "A"), desk.until(200), desk.ready("T1"))
  expect desk.of_order("amend", "A", `,"m3":10`) == ""
  expect desk.of_order("resumed", "A") == "load 2: 2.00 in T1 for A"
  desk.load_at([(205, 2)])
  expect desk.at_site("unloaded", 2, "A")
    == "A got 2.00 at 48.00/h; A completed: 10.00, wasted 0.00"
}

// Lets time pass until `now`, and sends a report, often about one of the last few loads.
fn any_step(edit desk: Desk, edit rng: random.Rng, latest_load: Int, now: Int) -> Text {
  order = ["A", "B", "C"][rng.below(3)]
  load = latest_load - rng.below(3)
  desk.until(now) + match rng.below(16) {
    0..=2 => desk.ready("T{1 + rng.below(4)}")
    3..=5 => desk.of_load("loaded", latest_load)
    6 => desk.of_load("delayed", load, `,"minutes_to_go":30`)
    7 => desk.of_load("dumped", load)
    8 => desk.of_order(["stopped", "resumed", "resumed"][rng.below(3)], order)
    else => desk.at_site(["arrived", "unloading", "unloaded", "accept"][rng.below(4)], load, order)
  }
}

// At one desk the morning's load was for A, and at the other it was for another order.
test "a late top-up is treated just as a new order would be, apart from its totals" (seed: u64) {
  var rng = random.new(seed), topped_up = Desk(1), ordered = Desk(1)
  var now = 36 + rng.below(200), latest_load = 1
  (m3, others_ago) = (1 + rng.below(40), 15 * rng.below(3))
  for (first, is_top_up) in [("A", true), ("Z", false)] {
    edit desk = if is_top_up { topped_up } else { ordered }
    _ = desk.order(first, 8, drive: 10, pace: 24)
    desk.load_at([(5, 1)])
    _ = (desk.at_site("unloaded", 1, first), desk.until(now - others_ago))
    _ = (
      desk.order("B", 32, drive: 10, pace: 24),
      desk.order("C", 16, drive: 10, pace: 24),
      desk.until(now),
    )
    desk.shows_warnings = true
  }

  expect topped_up.of_order("amend", "A", ",\"m3\":{8 + m3}")
    == ordered.order("A", CubicMeters(m3), drive: 10, pace: 24)
  for _ in 0..120 {
    now += rng.below(4)
    var same_rng = copy rng
    said = any_step(edit topped_up, edit rng, latest_load, now)
    expect said.replace("A completed: {8 + m3}.", "A completed: {m3}.")
      == any_step(edit ordered, edit same_rng, latest_load, now)
    while said.contains("load {latest_load + 1}:") { latest_load += 1 }
  }
}

test "a completed order can be topped up, and is forgotten after a day" {
  var desk = Desk(1)
  _ = desk.order("A", 8, start: 0)
  desk.load_at([(5, 1)])
  expect desk.at_site("unloaded", 1, "A") == "A got 8.00 at 48.00/h; A completed: 8.00, wasted 0.00"
  expect desk.ready("T1") == ""
  expect desk.of_order("amend", "A", `,"m3":9.5`).starts_with("load 2: 1.50 in T1 for A")
  desk.load_at([(10, 2)])
  expect desk.at_site("unloaded", 2, "A").ends_with("A completed: 9.50, wasted 0.00")

  _ = desk.until(10 + 1440)
  expect desk.order("A", 8, start: 2000) == "refused: the order already exists"
  _ = desk.until(11 + 1440)
  expect desk.order("A", 8, start: 2000) == ""
}
