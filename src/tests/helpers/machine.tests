// Runs the real main on a simulated machine, whose clock starts just after 09:00. The worker's
// folder is "day".
import json
import server/scenarios { read_file, run_command, start_command, wait }
import ../../main
import ../../units { CubicMeters }
import ./samples { order_fields, report }

pub fn with_machine(scene: fn()) { scenarios.run(main.main, autostart: false, scene) }

// A report, as a line of the worker's input.
pub fn typed(kind: Str, fields: Str) -> Text { report(kind, fields).utf8_lossy() + "\n" }

pub fn ready(truck: Str, m3: Str) -> Text { typed("ready", "'truck':'{truck}','m3':{m3}") }

// C30 is good for 90 minutes, trucks T1, T2 and so on hold 8 m3 each, and A orders for now.
pub fn opening(trucks: Int = 2, m3: CubicMeters = 16, drive: Int = 20, pace: Int = 32) -> Text {
  typed("mix", "'mix':'C30','age_limit_minutes':90")
    + List.filled_by(trucks, k => ready("T{k + 1}", "8")).join("")
    + typed("order", order_fields("A", m3, drive, pace, site: "bridge"))
}

pub const loaded = `{"type":"loaded","load":1}` + "\n"
pub const unloaded = `{"type":"unloaded","load":1,"order":"A"}` + "\n"
pub const resumed = `{"type":"resumed","order":"A"}` + "\n"

pub fn kinds(output: Str) -> Text {
  output.lines().map(line => copy json.parse(line).at("type").text()).join(" ")
}

pub fn log() -> Text { read_file("day/log.jsonl") else "" }

pub fn expect_numbered_log() {
  for index, line in log().lines() { expect json.parse(line).at("seq").int() == index + 1 }
}

// The worker saves and logs its notices, and dies before it has printed them. Returns its exit
// code, or none if it had nothing to print, and so ran until its input was closed.
pub fn run_unheard(command: Str, reports: Str = "") -> Int? {
  worker = start_command(command)
  worker.close_output()
  worker.type_text("{reports}\n")
  exit_code = worker.wait_for_exit(5s)
  worker.close_input()
  expect worker.wait_for_exit(5s) is not none
  exit_code
}

// Starts the worker, and expects the first notice of this kind just after this long.
pub fn expect_after(delay: Duration, kind: Str, command: Str, reports: Str = "") {
  worker = start_command(command)
  worker.type_text(reports)
  wait(delay - 3s)
  expect not kinds(worker.stdout()).words().has(kind)
  wait(6s)
  worker.close_input()
  expect worker.wait_for_exit(5s) == 0 and kinds(worker.stdout()).words().has(kind)
}

// Delivers load 1, which is on the road to A, and load 2. Returns the sizes of the new loads.
pub fn later_loads(command: Str) -> List<F64> {
  var printed = run_command(command, input: `{"type":"unloaded","load":1,"order":"A"}`).stdout
  printed += run_command(command, input: `{"type":"loaded","load":2}`).stdout
  printed += run_command(command, input: `{"type":"unloaded","load":2,"order":"A"}`).stdout
  printed.lines()
    .filter(line => kinds(line) == "load")
    .map(line => json.parse(line).at("m3").float())
}
