// What the dispatcher makes of the past, once a fast clock has been put right.
import bytes
import ./desk { Desk, with_load_begun }
import ./dispatcher { Dispatcher, Round }
import ./samples { minute, report }
import ./yard { Yard }

// In this test and the next few, the clock is 240 minutes fast.
test "a load keeps the time that it had before a stop on the fast clock" {
  var desk = with_load_begun(ordered: 240)
  _ = (
    desk.until(273),
    desk.of_order("stopped", "A"),
    desk.until(274),
    desk.of_order("resumed", "A"),
  )
  expect desk.trust_clock(34) + desk.until(40) == "36: load 2: 8.00 in T2 for A"
}

test "a load that seems to begin at the restart can't make its site look faster" {
  (ends, pace) = each((35, "12.00"), (78, "10.00"))
  var desk = with_load_begun(ordered: 240)
  _ = (desk.trust_clock(30), desk.until(ends))
  expect desk.at_site("unloaded", 1, "A").starts_with("A got 8.00 at {pace}/h")
}

test "a site that had begun pouring doesn't wait for its start, even if that load was dumped" {
  var desk = with_load_begun(trucks: 1, ordered: 240)
  _ = (desk.of_load("dumped", 1), desk.trust_clock(20))
  expect desk.ready("T1") == "load 2: 8.00 in T1 for A"
}

test "a site that hasn't begun keeps its start, and doesn't wait for when it resumed" {
  (start, said) = each((100, "70"), (300, "270"))
  var desk = Desk(0)
  desk.skip_to(240)
  _ = (desk.order("A", 8, start), desk.of_order("stopped", "A"), desk.of_order("resumed", "A"))
  expect desk.trust_clock(0) + desk.ready("T1") == ""
  expect desk.until(start) == "{said}: load 1: 8.00 in T1 for A"
}

test "a late top-up keeps its start, like any other order for now" {
  var desk = with_load_begun(trucks: 1, ordered: 240)
  _ = (desk.of_order("amend", "A", `,"m3":8`), desk.at_site("unloaded", 1, "A"), desk.until(300))
  _ = (desk.of_order("amend", "A", `,"m3":16`), desk.trust_clock(60))
  expect desk.ready("T1") + desk.until(280) == "280: load 2: 8.00 in T1 for A"
}

// Either clock is so fast that all it records is later than the restart. The states are compared
// too, with the trucks emptied, so a time that isn't set back shows even if nothing is said of it.
test "once the clock is put right, it makes no difference how fast it was" (seed: u64) {
  days = [300, 1000].map(fast_by => {
    var yard = Yard(seed)
    var said = "", state = List<u8>()
    restart = 1 + yard.rng.below(200)
    for now in 0..restart + 60 {
      clock = if now < restart { now + fast_by } else { now }
      var round = Round { now: minute(clock), load_time: 5m }
      if now == restart {
        yard.dispatcher.trust_clock(edit round)
        var emptied = copy yard.dispatcher, other = copy round
        emptied.run(yard.loads.keys().map(load => report("dumped", "'load':{load}")), edit other)
        state = bytes.encode(emptied)
      }

      // A late top-up would keep the start that the fast clock gave it.
      yard.play(edit round, has_amends: now >= restart)
      if now >= restart {
        said += round.notices.map(it => it.line(1, round.now)).join("")
      }
    }

    (said, state)
  })

  expect days[0] == days[1]
}
