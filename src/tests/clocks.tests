// Clocks that are set back: first what the dispatcher makes of the past, and then how the worker
// starts on one.
import bytes
import server/scenarios {
  CommandResult, move_clock, read_file, read_file_bytes, remove_file, run_command, start_command,
  wait,
}
import ../dispatcher { Dispatcher, Round }
import ./helpers/desk { Desk, with_load_at_a, with_load_begun, with_two_loads_sent }
import ./helpers/machine {
  expect_after, expect_numbered_log, kinds, loaded, log, opening, ready, resumed, run_unheard,
  typed, unloaded, with_machine,
}
import ./helpers/samples { minute, order_fields, report }
import ./helpers/yard { Yard }

// In this test and the next few, the clock is 240 minutes fast.
test "a load keeps the time that it had before a stop on the fast clock" {
  var desk = with_load_begun(ordered: 240)
  _ = (
    desk.until(273),
    desk.of_order("stopped", "A"),
    desk.until(274),
    desk.of_order("resumed", "A"),
  )
  expect desk.set_clock_back(34) + desk.until(40) == "36: load 2: 8.00 in T2 for A"
}

test "a load that seems to begin at the restart can't make its site look faster" {
  (ends, pace) = each((35, "12.00"), (78, "10.00"))
  var desk = with_load_begun(ordered: 240)
  _ = (desk.set_clock_back(30), desk.until(ends))
  expect desk.at_site("unloaded", 1, "A").starts_with("A got 8.00 at {pace}/h")
}

test "a site that had begun pouring doesn't wait for its start, even if that load was dumped" {
  var desk = with_load_begun(trucks: 1, ordered: 240)
  _ = (desk.of_load("dumped", 1), desk.set_clock_back(20))
  expect desk.ready("T1") == "load 2: 8.00 in T1 for A"
}

test "a site that hasn't begun keeps its start, and doesn't wait for when it resumed" {
  (start, said) = each((100, "70"), (300, "270"))
  var desk = Desk(0)
  desk.skip_to(240)
  _ = (desk.order("A", 8, start), desk.of_order("stopped", "A"), desk.of_order("resumed", "A"))
  expect desk.set_clock_back(0) + desk.ready("T1") == ""
  expect desk.until(start) == "{said}: load 1: 8.00 in T1 for A"
}

test "a late top-up keeps its start, like any other order for now" {
  var desk = with_load_begun(trucks: 1, ordered: 240)
  _ = (desk.of_order("amend", "A", `,"m3":8`), desk.at_site("unloaded", 1, "A"), desk.until(300))
  _ = (desk.of_order("amend", "A", `,"m3":16`), desk.set_clock_back(60))
  expect desk.ready("T1") + desk.until(280) == "280: load 2: 8.00 in T1 for A"
}

test "a site's next report is believed when the clock is behind after a restart" {
  var desk = with_two_loads_sent(trucks: 2, m3: 24)
  desk.skip_to(80)
  _ = desk.at_site("unloaded", 1, "A")
  desk.skip_to(30)
  _ = desk.at_site("unloaded", 2, "A")
  expect desk.ready("T1") == "load 3: 8.00 in T1 for A"
}

test "a pour under way doesn't wait for a trusted clock to catch up" {
  var desk = with_two_loads_sent(trucks: 2, m3: 24)
  _ = (desk.until(30), desk.at_site("unloaded", 1, "A"))
  expect desk.set_clock_back(-1000) == "dump 2: too_old"
  expect desk.ready("T1") == "load 3: 8.00 in T1 for A"
}

test "a load that has begun on another clock may finish, but what's left of it is dumped" {
  var desk = with_load_at_a()
  _ = desk.at_site("unloading", 1, "A")
  expect desk.set_clock_back(-60) == ""
  expect desk.at_site("unloaded", 1, "A", `,"left_m3":3,"at":"2027-01-07T07:00:00Z"`)
    == "A got 5.00 at 48.00/h; dump 1: too_old"
}

test "a half-poured load of unknown age is dumped when its site stops" {
  (report, said) = each(("stopped", "dump 1: too_old"), ("closed", ""))
  var desk = with_load_begun(8, pace: 24)
  expect desk.set_clock_back(10) == "" and desk.until(12) == ""
  expect desk.of_order(report, "A") == said
}

test "a half-poured load of unknown age is dumped when its site stalls" {
  var desk = with_load_begun(8, pace: 24)
  expect desk.set_clock_back(10) == ""
  expect desk.until(60) == "51: A stalled; dump 1: too_old"
}

test "a half-poured load is dumped as the clock is trusted, if its site has stopped or stalled" {
  var desk = with_load_begun(8, pace: 24)
  if each(true, false) {
    expect desk.of_order("stopped", "A") == ""
  } else {
    expect desk.until(60) == "56: A stalled"
  }

  expect desk.set_clock_back(10) == "dump 1: too_old"
}

test "a load that was in the bay when the clock was trusted is overdue by that clock" {
  var desk = Desk(2)
  _ = desk.order("A", 16, start: 0)
  desk.shows_warnings = true
  expect desk.set_clock_back(-1000) == "dump 1: too_old"
  expect desk.until(-900) == "-989: load 1 overdue in T1"
}

// Either clock is so fast that all it records is later than the restart. The states are compared
// too, with the trucks emptied, so a time that isn't set back shows even if nothing is said of it.
test "once the clock is put right, it makes no difference how fast it was" (seed: u64) {
  days = [300, 1000].map(fast_by => {
    var yard = Yard(seed)
    var said = "", state = List<u8>()
    restart = 1 + yard.rng.below(200)
    for now in 0..restart + 60 {
      clock = if now < restart { now + fast_by } else { now }
      var round = Round { now: minute(clock), load_time: 5m }
      if now == restart {
        yard.dispatcher.set_clock_back(edit round)
        var emptied = copy yard.dispatcher, other = copy round
        emptied.run(yard.loads.keys().map(load => report("dumped", "'load':{load}")), edit other)
        state = bytes.encode(emptied)
      }

      // A late top-up would keep the start that the fast clock gave it.
      yard.play(edit round, has_amends: now >= restart)
      if now >= restart {
        said += round.notices.map(it => it.line(1, round.now)).join("")
      }
    }

    (said, state)
  })

  expect days[0] == days[1]
}

test "setting the clock back doesn't hold up the next load" with scenarios {
  with_machine(() => {
    worker = start_command("day")
    worker.type_text(opening())
    wait(5m)
    worker.type_text(loaded)
    move_clock(-1h)
    wait(5m + 5s)
    expect kinds(worker.stdout()).ends_with("send load")
  })
}

// Load 1 has waited at the plant for an hour, and then these reports are heard.
fn hold_load_for_an_hour(reports: Str) {
  _ = run_command("day", input: opening(trucks: 1, m3: 8, drive: 20, pace: 24))
  wait(4m)
  _ = run_command("day", input: `{"type":"stopped","order":"A"}`)
  wait(1m)
  _ = run_command("day", input: loaded)
  wait(55m)
  _ = run_command("day", input: reports)
}

test "the worker won't start on a clock that's been set back, unless it's told to" with scenarios {
  with_machine(() => {
    hold_load_for_an_hour(`{"type":"ready","truck":"T2","m3":8}`)
    move_clock(-40m)
    before = (read_file_bytes("day/state"), log())
    refusal = run_command("day", input: resumed)
    expect (refusal.exit_code, refusal.stdout) == (1, "")
    expect refusal.stderr.contains("T09:20:0") and refusal.stderr.contains("T10:00:0")
    expect (read_file_bytes("day/state"), log()) == before

    trusting = run_command("day --trust-clock", input: resumed)
    expect (trusting.exit_code, kinds(trusting.stdout)) == (0, "dump heard start_delayed")
    expect trusting.stdout.contains(`"load":1,"truck":"T1","reason":"too_old"`)
    expect run_command("day") == CommandResult {}
  })
}

test "a clock that's been set back doesn't matter when the trucks are empty" with scenarios {
  with_machine(() => {
    hold_load_for_an_hour(`{"type":"dumped","load":1}`)
    move_clock(-40m)
    expect run_command("day") == CommandResult {}
  })
}

test "trusting a clock that's past the last notice changes nothing" with scenarios {
  with_machine(() => {
    hold_load_for_an_hour("")
    move_clock(each(0s, -40m))
    expect kinds(run_command("day --trust-clock", input: resumed).stdout).starts_with("heard send")
  })
}

// These take the only truck's load through every stage. On a sound clock it's sent twice, and
// offered twice, the second time as what B has left of it.
const life_of_a_load: List<Text> = [
  opening(trucks: 1),
  `{"type":"stopped","order":"A"}`,
  loaded,
  resumed,
  `{"type":"arrived","load":1,"order":"A"}`,
  typed("order", order_fields("B", 8, drive: 9, pace: 32, site: "dam")),
  `{"type":"stopped","order":"A"}`,
  `{"type":"accept","load":1,"order":"B"}`,
  `{"type":"unloading","load":1,"order":"B"}`,
  `{"type":"unloaded","load":1,"order":"B","left_m3":3}`,
  resumed + `{"type":"stopped","order":"B"}`,
  `{"type":"closed","order":"A"}` + "\n" + `{"type":"closed","order":"B"}`,
]

fn has_direction(output: Str) -> Bool {
  kinds(output).words().any(kind => kind is "load" | "send" | "offer")
}

test "wherever a load is when the clock is set back, it's never sent or offered" with scenarios {
  done = each(1..=life_of_a_load.size)
  (has_crashes, has_log) = (each(false, true), each(true, false))
  with_machine(() => {
    for index, reports in life_of_a_load[..done] {
      wait(1m)
      if has_crashes and index == done - 1 {
        _ = run_unheard("day", reports)
      } else {
        expect not run_command("day", input: reports).stdout.contains("refused")
      }
    }

    logged = log()
    if not has_log { remove_file("day/log.jsonl") }
    move_clock(-30s)
    before = (read_file_bytes("day/state"), read_file("day/log.jsonl"))
    expect run_command("day").exit_code == 1
    expect (read_file_bytes("day/state"), read_file("day/log.jsonl")) == before

    if has_crashes { _ = run_unheard("day --trust-clock") }
    var printed = run_command("day --trust-clock").stdout
    is_unloading = life_of_a_load[done - 1].contains("unloading")
    expect kinds(logged + printed).contains("dump") != is_unloading

    for reports in life_of_a_load[done..] {
      printed += run_command("day --trust-clock", input: reports).stdout
      wait(1m)
    }

    expect not has_direction(printed)
    if is_unloading { expect printed.contains(`"after_dump":false`) }
    if has_log {
      expect_numbered_log()
      expect log().starts_with(logged) and kinds(log()).count("dump") == 1
    }
  })
}

test "whatever fails as the clock is trusted, a send isn't repeated, and the dump isn't lost"
    with scenarios {
  with_machine(() => {
    _ = run_command("day", input: opening(trucks: 1))
    _ = run_unheard("day", loaded)
    move_clock(-1h)
    printed = simulate(() => run_command("day --trust-clock")).stdout
      + run_command("day").stdout
      + run_command("day --trust-clock").stdout
    expect not has_direction(printed) and kinds(printed).contains("dump")
    expect_numbered_log()
    expect kinds(log()).count("send") == 1 and kinds(log()).count("dump") == 1
  })
}

// A orders three loads of 40 minutes each, and 15 minutes later it begins the first.
fn begin_first_load(trucks: Int) {
  _ = run_command("day", input: opening(trucks, m3: 24, drive: 10, pace: 12))
  wait(5m)
  _ = run_command("day", input: loaded)
  wait(10m)
  _ = run_command("day", input: `{"type":"unloading","load":1,"order":"A"}`)
}

test "a pour isn't starved when a fast clock is put right with the trucks empty" with scenarios {
  with_machine(() => {
    begin_first_load(trucks: 1)
    wait(40m)
    _ = run_command("day", input: unloaded)
    wait(10m)
    move_clock(-2h)
    result = run_command(each("day", "day --trust-clock"), input: ready("T1", "8"))
    expect kinds(result.stdout).starts_with("heard load")
  })
}

test "a half-poured load is timed from the start at which a fast clock is put right"
    with scenarios {
  (delay, kind) = each((20m, "load"), (80m, "stalled"), (80m, "dump"))
  with_machine(() => {
    begin_first_load(trucks: 10)
    move_clock(-4h)
    expect_after(delay, kind, "day --trust-clock")
  })
}

test "a clock only has to be put right once, even if nothing is logged then" with scenarios {
  with_machine(() => {
    begin_first_load(trucks: 10)
    move_clock(-4h)
    expect run_command("day --trust-clock") == CommandResult {}
    wait(5m)
    expect_after(15m, "load", "day")
  })
}
