// What the next run logs and prints, after a kill, a power cut or a failing disk.
import time
import server/scenarios { CommandResult, move_clock, power_loss, remove_file, run_command, wait }
import ./helpers/machine {
  expect_numbered_log, kinds, loaded, log, opening, run_unheard, typed, with_machine,
}
import ./helpers/samples { order_fields }

// A simulation may leave the clock set back. If the worker says so, it's put right.
fn run_after_faults(input: Str) -> CommandResult {
  result = run_command("day", input: input)
  [now, last] =
    result.stderr.words().filter_map(word => time.parse(word.trim_suffix(","))) else return result
  expect now < last and (result.exit_code, result.stdout) == (1, "")
  move_clock(last - now)
  run_command("day", input: input)
}

test "a second run carries on from the first, and the log has all that both printed"
    with scenarios {
  with_machine(() => {
    first = run_command("day", input: opening())
    power_loss()
    second = run_command("day", input: loaded)
    expect kinds(second.stdout) == "heard send"
    expect log() == first.stdout + second.stdout
  })
}

test "whatever fails, all that was printed is logged once, and no load is made twice"
    with scenarios {
  with_machine(() => {
    first = simulate(() => run_command("day", input: opening()))
    second = run_after_faults(opening())
    expect second.exit_code == 0

    expect_numbered_log()
    logged = log()
    expect logged.starts_with(first.stdout) and logged.ends_with(second.stdout)
    expect logged.count(`{"type":"load"`) == 1
    expect (first.stdout + second.stdout).contains(`{"type":"load"`)
  })
}

test "an instruction that nobody got is repeated, unless it's too late to follow" with scenarios {
  (downtime, repeated) = each((69m, "heard send"), (71m, "heard"))
  with_machine(() => {
    _ = run_command("day", input: opening())
    expect run_unheard("day", loaded) == 1

    wait(downtime)
    expect kinds(run_command("day").stdout) == repeated
    expect run_command("day").stdout == ""
    expect log().count(`{"type":"send"`) == 1
  })
}

// The truck is 2 minutes out when it's turned back, and would be 28 minutes inside its age limit.
// Every minute that it isn't told takes it a minute further from the plant, and so costs two.
test "a truck that has driven on is only told to turn back while there's still time"
    with scenarios {
  (downtime, repeated) = each((13m, "heard send"), (15m, "heard"))
  with_machine(() => {
    _ = run_command("day", input: opening(trucks: 1))
    _ = run_command("day", input: loaded)
    wait(2m)
    b = typed("order", order_fields("B", 8, drive: 58, pace: 32, site: "dam"))
    _ = run_command("day", input: b + `{"type":"stopped","order":"A"}`)

    expect run_unheard("day", `{"type":"accept","load":1,"order":"B"}`) == 1

    wait(downtime)
    expect kinds(run_command("day").stdout) == repeated
  })
}

test "a small load that an earlier run made is repeated after a crash, at its own size"
    with scenarios {
  with_machine(() => {
    _ = run_unheard("day", opening(m3: 1))
    repeated = run_command("day --least-load 2").stdout
    expect kinds(repeated).ends_with("load") and repeated == log()
    expect kinds(run_command("day --least-load 2", input: loaded).stdout) == "heard send"
  })
}

test "notices that take several runs to print are logged once, in a log that was started afresh"
    with scenarios {
  // The old log is longer than the notices, or shorter.
  (printed, unprinted, logged) =
    each((opening(), loaded, "heard send"), ("\{oops\n", opening(), "heard heard heard heard load"))
  with_machine(() => {
    _ = run_command("day", input: printed)
    for run in 0..3 {
      expect run_unheard("day", if run == 0 { unprinted } else { "" }) == 1
      if run == 0 { remove_file("day/log.jsonl") }
    }

    last = run_command("day")
    expect kinds(last.stdout) == logged and log() == last.stdout
  })
}

// A run that's killed as it saves can leave a state that the next one reads, but a power cut takes.
test "what a second run logs for the first isn't lost in a power cut" with scenarios {
  with_machine(() => {
    _ = run_command("day", input: opening())
    _ = simulate(() => run_command("day", input: loaded))

    _ = run_unheard("day")
    power_loss()

    expect run_after_faults(loaded).exit_code == 0
    expect_numbered_log()
    expect log().count(`{"type":"send"`) == 1
  })
}

// Each is sent until it's answered, as README.md says, and may then be refused as a repeat.
test "whatever fails during a delivery, no answer is forgotten and it's counted once"
    with scenarios {
  with_machine(() => {
    var printed = run_command("day", input: opening(trucks: 1)).stdout
    reports = [
      loaded,
      `{"type":"unloaded","load":1,"order":"A","left_m3":3}`,
      `{"type":"dumped","load":1}`,
      `{"type":"closed","order":"A"}`,
    ]

    risky = each(0..3)
    for index, report in reports {
      var output: Text = ""
      if index == risky {
        output = simulate(() => run_command("day", input: report)).stdout
      }

      if not output.contains(`{"type":"heard"`) { output += run_after_faults(report).stdout }

      printed += output
      power_loss()
    }

    expect_numbered_log()
    logged = log().lines().map(line => copy line)
    for line in printed.lines() { expect logged.has(line) }
    for kind in ["send", "delivered", "waste", "completed"] {
      expect log().count(`{"type":"` + kind) == 1 and printed.contains(`{"type":"` + kind)
    }

    expect log().contains(`"delivered_m3":5.00,"wasted_m3":3.00`)
  })
}
