import ./tests/helpers/samples { minute }

// An order for 20 m3, half an hour away, with one load of 8 m3 that's good until minute 90.
fn with_one_load() -> Ledger {
  var ledger = Ledger(Site { name: "bridge", drive: 30 }, "C30", 20)
  _ = ledger.start_load(1, "T1", 8, minute(0), 5m, 90m)
  ledger.leave_bay(0)
  ledger
}

test "the last load is only what's left of the order" {
  var ledger = with_one_load()
  expect ledger.start_load(2, "T2", 8, minute(5), 5m, 90m).volume == 8
  expect ledger.start_load(3, "T3", 8, minute(10), 5m, 90m).volume == 4
  expect ledger.room() == 0
}

test "a load may arrive at its age limit, but not after it" {
  var ledger = with_one_load()
  expect ledger.send(0, minute(60) + 1s) is none
  expect ledger.send(0, minute(60))?.trip.arrives == minute(90)
  expect not ledger.delay(0, minute(91), minute(70))
  expect ledger.delay(0, minute(85), minute(70))
}

test "an order can't be cut below what's on the way" {
  var ledger = with_one_load()
  expect not ledger.amend(7.99)
  expect ledger.amend(8) and ledger.room() == 0
}

test "what a site leaves in the truck counts until it's dumped" {
  var ledger = with_one_load()
  _ = ledger.send(0, minute(5))
  ledger.deliver(0, 3)
  expect ledger.room() == 12
  expect ledger.waste(0).volume == 5
  expect (ledger.delivered, ledger.wasted, ledger.room()) == (3, 5, 17)
}

test "a load only moves to an order with its mix, room for all of it, and a site within reach" {
  var from = with_one_load()
  school = Site { name: "school", drive: 20 }
  var other_mix = Ledger(school, "C40", 8), small = Ledger(school, "C30", 7.99)
  expect redirect(edit from, 0, edit other_mix, minute(10)) is none
  expect redirect(edit from, 0, edit small, minute(10)) is none

  var to = Ledger(school, "C30", 8)
  expect redirect(edit from, 0, edit to, minute(71)) is none
  expect redirect(edit from, 0, edit to, minute(70))?.trip.arrives == minute(90)
  expect (from.room(), to.room()) == (20, 0)
}
