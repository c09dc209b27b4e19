// The command itself: its input and output, its options, and the trucks that it won't start with.
import server/scenarios {
  CommandResult, move_clock, power_loss, read_file, read_file_bytes, remove_file, run_command,
  start_command, wait, write_file,
}
import ./tests/helpers/machine {
  expect_after, expect_numbered_log, kinds, later_loads, loaded, log, opening, ready, resumed,
  run_unheard, typed, unloaded, with_machine,
}

test "reports are answered in order, and a bad one doesn't stop the rest" with scenarios {
  with_machine(() => {
    result = run_command("day", input: concat(["\n\{oops\n", [u8(255), '\n'], opening()]))
    expect (result.exit_code, result.stderr) == (0, "")
    expect kinds(result.stdout) == "refused refused heard heard heard heard load"
  })
}

test "a truck is loaded on time while a report is half written" with scenarios {
  with_machine(() => {
    worker = start_command("day")
    worker.type_text(opening())
    wait(5m)
    worker.type_text(loaded + `{"type":"ready",`)
    wait(4m + 55s)
    expect kinds(worker.stdout()) == "heard heard heard heard load heard send"
    wait(10s)
    expect kinds(worker.stdout()) == "heard heard heard heard load heard send load"

    worker.type_text(`"truck":"T3","m3":8}`)
    worker.close_input()
    expect worker.wait_for_exit(5s) == 0
    expect kinds(worker.stdout()).ends_with("load heard")
  })
}

test "a signal stops the worker at once" with scenarios {
  with_machine(() => {
    worker = start_command("day")
    worker.type_text(opening())
    wait(3s)
    worker.signal(:term)
    expect worker.wait_for_exit(1s) == 143
    expect worker.stderr() == ""
  })
}

test "the worker stops when nobody reads its instructions" with scenarios {
  with_machine(() => {
    worker = start_command("day")
    worker.close_output()
    worker.type_text(opening())
    expect worker.wait_for_exit(5s) == 1
  })
}

test "a load time that's out of range is refused" with scenarios {
  with_machine(() => { expect run_command("day --load-time 0s").exit_code == 2 })
}

test "a washout is from 0s to 24h" with scenarios {
  (washout, exit_code) = each(("0s", 0), ("24h", 0), ("25h", 2), ("-1s", 2))
  with_machine(() => {
    expect run_command("day --washout {washout}").exit_code == exit_code
  })
}

test "a least load is a volume" with scenarios {
  with_machine(() => {
    for m3 in ["0.01", "2", "2.5", "1000000"] {
      expect run_command("day --least-load {m3}") == CommandResult {}
    }

    for m3 in ["0", "-1", "1.234", "x", "0.001", "1000000.01", ""] {
      expect run_command("day --least-load {m3}").exit_code == 2
    }
  })
}

test "a truck has to hold twice the least load" with scenarios {
  (command, m3, answer) = each(
    ("day --least-load 2", "3.99", "refused"),
    ("day --least-load 2", "4", "heard"),
    ("day --least-load 1000000", "1000000", "refused"),
    ("day --least-load 0.01", "0.01", "refused"),
    ("day", "0.01", "heard"),
  )
  with_machine(() => {
    expect kinds(run_command(command, input: ready("T1", m3)).stdout) == answer
  })
}

fn too_small(trucks: Str) -> CommandResult {
  CommandResult {
    exit_code: 1,
    stderr: "dispatch: a truck on duty holds less than twice the least load: {trucks}\n",
  }
}

test "the worker won't start while a truck that's too small is on duty" with scenarios {
  with_machine(() => {
    _ = run_command("day", input: ready("T1", "8"))
    expect run_command("day --least-load 4") == CommandResult {}
    before = (read_file_bytes("day/state"), log())
    expect run_command("day --least-load 4.01", input: ready("T2", "10")) == too_small("T1")
    expect (read_file_bytes("day/state"), log()) == before

    _ = run_command("day", input: ready("T2", "10") + ready("T3", "12"))
    expect run_command("day --least-load 6") == too_small(`"T1, T2"`)
    _ = run_command("day", input: `{"type":"off","truck":"T1"}`)
    expect run_command("day --least-load 4.01") == CommandResult {}
  })
}

test "a small truck that's out stops the start too, before a crash or the clock is dealt with"
    with scenarios {
  reports = each(loaded, loaded + `{"type":"unloaded","load":1,"order":"A"}`)
  with_machine(() => {
    _ = run_command("day", input: opening(trucks: 1))
    _ = run_unheard("day", reports)
    move_clock(-1h)
    before = (read_file_bytes("day/state"), log())
    expect run_command("day --least-load 5 --trust-clock") == too_small("T1")
    expect (read_file_bytes("day/state"), log()) == before
  })
}

test "README.md's example takes an order through to completed" with scenarios {
  with_machine(() => {
    ordered = run_command("day", input: opening(trucks: 1, m3: 6, pace: 30))
    expect kinds(ordered.stdout) == "heard heard heard load"
    expect kinds(run_command("day", input: loaded).stdout) == "heard send"
    expect kinds(run_command("day", input: unloaded).stdout) == "heard delivered completed"
    expect log().ends_with(`"ordered_m3":6.00,"delivered_m3":6.00,"wasted_m3":0.00}` + "\n")
  })
}
