// Orders that are topped up after they were completed.
import ./desk { Desk }

// It's minute 15. A is 10 minutes away, and has begun to unload its only load, from the only truck.
fn with_a_unloading() -> Desk {
  var desk = Desk(1)
  _ = desk.order_now("A", 8, drive: 10)
  desk.load_at([(5, 1)])
  _ = desk.until(15)
  _ = desk.at_site("unloading", 1, "A")
  desk
}

test "a late top-up doesn't take the truck that a pour under way is waiting for" {
  var desk = with_a_unloading()
  _ = (desk.until(35), desk.at_site("unloaded", 1, "A"))
  _ = (desk.until(45), desk.ready("T1"))
  _ = desk.until(200)
  expect desk.order_now("B", 16, drive: 10) == "load 2: 8.00 in T1 for B"
  desk.load_at([(205, 2)])
  _ = (desk.until(215), desk.at_site("unloading", 2, "B"))
  _ = desk.until(219)

  desk.shows_warnings = true
  expect desk.of_order("amend", "A", `,"m3":88`) == "A starts late"
  expect desk.until(220) == ""
  expect desk.ready("T2") == "load 3: 8.00 in T2 for B"
}

test "a top-up is under way at once for 30 minutes after the last load, and no longer" {
  (time, said) = each((65, "load 2: 2.00 in T1 for A"), (66, "load 2: 8.00 in T1 for B"))
  var desk = with_a_unloading()
  _ = (desk.until(20), desk.order_now("B", 8, drive: 10))
  _ = (desk.until(35), desk.at_site("unloaded", 1, "A"))
  _ = (desk.until(time), desk.of_order("amend", "A", `,"m3":10`))
  expect desk.ready("T1") == said
}
