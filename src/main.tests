// These tests run the real main on a simulated machine, whose clock starts just after 09:00.
import json
import server/scenarios { move_clock, run_command, start_command, wait }

fn with_machine(scene: fn()) { scenarios.run(main, autostart: false, scene) }

const opening = """
  \{"type":"mix","mix":"C30","age_limit_minutes":90}
  \{"type":"ready","truck":"T1","m3":8}
  \{"type":"ready","truck":"T2","m3":8}
  \{"type":"order","order":"A","site":"bridge","mix":"C30","m3":16,"m3_per_hour":32,"drive_minutes":20}

  """

const loaded = `{"type":"loaded","load":1}` + "\n"

fn kinds(output: Str) -> Text {
  output.lines().map(line => copy json.parse(line).at("type").text()).join(" ")
}

test "reports are answered in order, and a bad one doesn't stop the rest" with scenarios {
  with_machine(() => {
    result = run_command("", input: concat(["\n\{oops\n", [u8(255), '\n'], opening]))
    expect (result.exit_code, result.stderr) == (0, "")
    expect kinds(result.stdout) == "refused refused heard heard heard heard load"
  })
}

test "a truck is loaded on time while a report is half written" with scenarios {
  with_machine(() => {
    worker = start_command("")
    worker.type_text(opening)
    wait(5m)
    worker.type_text(loaded + `{"type":"ready",`)
    wait(4m + 55s)
    expect kinds(worker.stdout()) == "heard heard heard heard load heard send"
    wait(10s)
    expect kinds(worker.stdout()) == "heard heard heard heard load heard send load"

    worker.type_text(`"truck":"T3","m3":8}`)
    worker.close_input()
    expect worker.wait_for_exit(5s) == 0
    expect kinds(worker.stdout()).ends_with("load heard")
  })
}

test "a signal stops the worker at once" with scenarios {
  with_machine(() => {
    worker = start_command("")
    worker.type_text(opening)
    wait(3s)
    worker.signal(:term)
    expect worker.wait_for_exit(1s) == 143
    expect worker.stderr() == ""
  })
}

test "the worker stops when nobody reads its instructions" with scenarios {
  with_machine(() => {
    worker = start_command("")
    worker.close_output()
    worker.type_text(opening)
    expect worker.wait_for_exit(5s) == 1
  })
}

test "a load time that's out of range is refused" with scenarios {
  with_machine(() => { expect run_command("--load-time 0s").exit_code == 2 })
}

test "setting the clock back doesn't hold up the next load" with scenarios {
  with_machine(() => {
    worker = start_command("")
    worker.type_text(opening)
    wait(5m)
    worker.type_text(loaded)
    move_clock(-1h)
    wait(5m + 5s)
    expect kinds(worker.stdout()).ends_with("send load")
  })
}
