// Folders that are shared, damaged, put back from a backup or missing their log.
import server/scenarios {
  CommandResult, read_file_bytes, remove_file, run_command, start_command, wait, write_file,
}
import ./helpers/machine { kinds, loaded, log, opening, run_unheard, typed, with_machine }
import ./helpers/old_folders { state_before_checksums, write_state }
import ./helpers/samples { order_fields }

test "two workers can't share a folder" with scenarios {
  with_machine(() => {
    worker = start_command("day")
    wait(1s)
    expect run_command("day", input: opening())
      == CommandResult { exit_code: 1, stderr: "dispatch: another worker is using the folder\n" }
    worker.close_input()
    expect worker.wait_for_exit(5s) == 0
  })
}

test "the worker won't start without the state that goes with its log" with scenarios {
  with_machine(() => {
    _ = run_command("day", input: opening())
    write_file("day/state", "junk")
    expect run_command("day").stderr == "dispatch: the saved state is damaged\n"
    remove_file("day/state")
    expect run_command("day").stderr == "dispatch: the folder has a log, but its state is missing\n"
  })
}

const older_state = CommandResult {
  exit_code: 1,
  stderr: "dispatch: the saved state is older than the log\n",
}

test "the worker won't start on a state that was put back from a backup" with scenarios {
  with_machine(() => {
    _ = run_command("day", input: opening())
    backup = read_file_bytes("day/state") else panic("the worker has saved it")
    _ = run_command("day", input: loaded)
    write_file("day/state", backup)
    expect run_command("day", input: loaded) == older_state
  })
}

// A copy that's taken during a round has notices still to be printed. The log's last line may be
// very long, or torn, and an order can have a `seq` of its own in it.
test "of all the states that were ever saved, only the latest is carried on from" with scenarios {
  roads = [("a", 1), ("seq", 1)]
  booked = order_fields("B", 8, drive: 9, pace: 8, start: 4_000_000_000, nearby: roads)
  last_report = each("x".repeat(20_000), typed("order", booked))
  torn = each("", `{"type":"heard","seq":9`)
  with_machine(() => {
    var states = List<List<u8>>()
    for report in opening().lines() + [loaded, last_report] {
      expect run_unheard("day", report) == 1
      states.push(read_file_bytes("day/state") else panic("the worker has saved it"))
      _ = run_command("day")
      states.push(read_file_bytes("day/state") else panic("the worker has saved it"))
    }

    logged = log() + torn
    for index, state in states {
      write_file("day/state", state)
      write_file("day/log.jsonl", logged)
      if index >= states.size - 2 {
        expect run_command("day").exit_code == 0
      } else {
        expect run_command("day", input: loaded) == older_state
        expect log() == logged and read_file_bytes("day/state") == state
      }
    }
  })
}

test "a state with any byte changed, or cut short anywhere, is refused and left alone"
    with scenarios {
  with_machine(() => {
    _ = run_command("day", input: opening())
    state = read_file_bytes("day/state") else panic("the worker has saved it")
    for offset, byte in state {
      for damaged in [
        concat([state[..offset], [byte ^ 1], state[offset + 1..]]),
        copy state[..offset],
      ] {
        write_file("day/state", damaged)
        expect run_command("day", input: loaded)
          == CommandResult { exit_code: 1, stderr: "dispatch: the saved state is damaged\n" }
        expect read_file_bytes("day/state") == damaged
      }
    }
  })
}

// Each name is saved twice: where it's declared, and where an order or a load refers to it.
test "a state that names a mix or a truck that it doesn't have is refused" with scenarios {
  (name, other) = each(("C30", "C31"), ("T1", "T9"))
  with_machine(() => {
    _ = run_command("day", input: opening())
    if each(false, true) { write_state(state_before_checksums) }
    state = read_file_bytes("day/state") else panic("the worker has saved it")
    offset = state.find_bytes(name) else panic("the name is in it")
    write_file("day/state", concat([state[..offset], other, state[offset + name.size..]]))
    expect run_command("day", input: loaded)
      == CommandResult { exit_code: 1, stderr: "dispatch: the saved state is damaged\n" }
  })
}

test "the log can be moved away while the worker runs" with scenarios {
  with_machine(() => {
    worker = start_command("day")
    worker.type_text(opening())
    wait(1s)
    remove_file("day/log.jsonl")
    worker.type_text(loaded)
    wait(1s)
    expect kinds(log()) == "heard send"
  })
}
