// How the worker carries on from a folder that an earlier build saved.
import json
import server/scenarios { read_file_bytes, remove_file, run_command, wait }
import ./helpers/machine { expect_after, kinds, later_loads, resumed, typed, with_machine }
import ./helpers/old_folders {
  before_activity, before_least_load, before_stops, before_trips, before_trust,
  state_before_checksums, use_old_folder, write_state,
}

test "a state from before checksums is read, and gets one when it's next saved" with scenarios {
  with_machine(() => {
    _ = run_command("day")
    write_state(state_before_checksums)
    result = run_command("day", input: `{"type":"dumped","load":1}`)
    expect kinds(result.stdout).starts_with("heard waste")
    expect read_file_bytes("day/state") is some(state) and state.starts_with("dispatch")
  })
}

test "an old folder's last notice is found in its log, or else taken to be its last load"
    with scenarios {
  (has_log, time_since, exit_code) =
    each((true, -1s, 1), (true, 0s, 0), (false, -5s, 1), (false, -1s, 0))
  with_machine(() => {
    use_old_folder(before_trust, time_since)
    if not has_log { remove_file("day/log.jsonl") }
    expect run_command("day").exit_code == exit_code
  })
}

test "an old folder can't tell that a marked load was never sent" with scenarios {
  with_machine(() => {
    use_old_folder(before_trust, 1m)
    result = run_command("day", input: `{"type":"unloaded","load":2,"order":"B"}`)
    expect kinds(result.stdout) == "heard delivered completed"
  })
}

test "an old folder can tell a late top-up from an early one" with scenarios {
  (time_since, said) = each((29m, "heard gap_threatened"), (31m, "heard start_delayed"))
  with_machine(() => {
    use_old_folder(before_trust, time_since)
    expect kinds(run_command("day", input: `{"type":"amend","order":"A","m3":9}`).stdout) == said
  })
}

test "an old folder times the trips that are sent from then on" with scenarios {
  with_machine(() => {
    use_old_folder(before_trips, 30m)
    first = run_command("day", input: `{"type":"arrived","load":1,"order":"A"}`)
    expect kinds(first.stdout) == "heard out_of_reach"

    _ = run_command("day", input: `{"type":"ready","truck":"T2","m3":8}`)
    _ = run_command("day", input: `{"type":"loaded","load":2}`)
    wait(35m)
    second = run_command("day", input: `{"type":"arrived","load":2,"order":"A"}`)
    expect kinds(second.stdout).starts_with("heard drive_changed")
    expect second.stdout.lines()[1].ends_with(`"order":"A","drive_minutes":35}`)
  })
}

test "a least load holds for the rest of an order in an old folder" with scenarios {
  with_machine(() => {
    use_old_folder(before_least_load, 10m)
    expect later_loads("day --least-load 2") == [7.0, 2.0]
  })
}

test "a load has its whole time again after a stop that an earlier build heard" with scenarios {
  with_machine(() => {
    use_old_folder(before_stops, 1m)
    if each(false, true) {
      _ = run_command("day", input: `{"type":"stopped","order":"A"}`)
    }

    expect_after(20m, "load", "day", resumed)
  })
}

test "a report from before an earlier build sent the load is heard" with scenarios {
  with_machine(() => {
    use_old_folder(before_stops, 1m)
    early = `{"type":"unloaded","load":1,"order":"A","at":"2027-03-01T09:01:00Z"}`
    expect kinds(run_command("day", input: early).stdout) == "heard delivered"
  })
}

fn loads_to_dump(output: Str) -> List<Int> {
  output.lines()
    .filter(line => kinds(line) == "dump")
    .map(line => json.parse(line).at("load").int())
}

test "each site in an old folder is still working, stalled or stopped, open or closed"
    with scenarios {
  with_machine(() => {
    use_old_folder(before_activity, 70m)
    expect loads_to_dump(run_command("day", input: "?").stdout) == [2, 3, 5, 6, 7]

    use_old_folder(before_activity, -1m)
    expect loads_to_dump(run_command("day --trust-clock").stdout) == [2, 3, 5, 7]

    // A delivery ends a stall, but not a stop.
    use_old_folder(before_activity, 5m)
    answers = ["hasn't stopped", "hasn't stopped", "heard", "is closed", "is closed", "is closed"]
    for index, order in ["A", "B", "C", "D", "E", "F"] {
      _ = run_command("day", input: typed("unloaded", "'load':{index + 1},'order':'{order}'"))
      said = run_command("day", input: typed("resumed", "'order':'{order}'")).stdout
      expect said.contains(answers[index])
    }
  })
}

test "the warnings that an old folder has had aren't logged again" with scenarios {
  with_machine(() => {
    use_old_folder(before_activity, 5m)
    expect kinds(run_command("day --least-load 2", input: "?").stdout) == "refused"
  })
}
