// Keeps the worker's state and its log in a folder, so that a crash loses nothing that was said.
//
// A round's notices are saved together with the state that they describe, and only then logged and
// printed. They stay in the saved state until that's done, so the next run can finish the job.
import bytes { Bytes }
import error
import io
import ./checksum
import ./dispatcher { Dispatcher, Round }
import ./notices

// `lapses` is when it's too late to follow the line, if it's an instruction.
data Line { text: Text, lapses: Moment? }

// `log_size` is where these lines begin in the log.
data Unsent { log_size: Size, lines: List<Line> }

// `last_said` is the time of the last notice, which earlier builds didn't save.
data Saved {
  dispatcher: Dispatcher = Dispatcher(),
  lines_said: Int = 0,
  unsent: Unsent? = none,
  last_said: Moment? = none,
}

Saved is Bytes { is_saved = true }

pub type Journal { state_file: Path, log_file: Path, saved: Saved, _lock: io.Lock }
  claim @saved.dispatcher.is_sound()

// Takes the folder for this worker alone, and reads its state. Call `recover` before `run`.
pub fn Journal.open(folder: Path) -> Journal {
  io.make_folders(folder)
  lock = io.lock("{folder}/", 0s) catch io.Error { reason: :busy, .. } {
    fail error.other("another worker is using the folder")
  }

  state_file: Path = "{folder}/state"
  log_file: Path = "{folder}/log.jsonl"
  Journal { state_file, log_file, saved: load(state_file, log_file), _lock: lock }
}

pub fn Journal.dispatcher(self) -> read Dispatcher { @saved.dispatcher }

// In an earlier build's folder with no log, the last notice that's known of is a `load`.
pub fn Journal.last_notice(self) -> Moment? { @saved.last_said else @saved.dispatcher.last_made() }

// The dumps join any lines that are still to be printed, and the instructions among those lapse.
// One save then covers it all, so no crash can leave a `send` to be repeated for a load that was
// dumped.
pub fn Journal.set_clock_back(edit self, take round: Round) {
  claim if succeeds and (old @saved).unsent is some(was) {
    @saved.unsent is some(kept) and kept.log_size == was.log_size and every k, line in was.lines {
      kept.lines.get(k) is some(same)
        and same.text == line.text
        and same.lapses == line.lapses.map(_ => round.now - 1ms)
    }
  }

  var unsent = @saved.unsent.take()
    else Unsent { log_size: io.open_appender(@log_file).size, lines: [] }
  for edit line in unsent.lines {
    if line.lapses is not none { line.lapses = round.now - 1ms }
  }

  @saved.dispatcher.set_clock_back(edit round)
  @saved.last_said = round.now
  unsent.lines.append(@saved.stamp(round))
  @saved.unsent = unsent
}

// Starting afresh beside an old log, or from a state that's older than it, would forget the loads
// on the way, and use their numbers again.
fn load(state_file: Path, log_file: Path) -> Saved {
  file = io.read(state_file) catch io.Error { reason: :missing, .. } {
    if io.stat(log_file) is some(log) and log.size > 0 {
      fail error.other("the folder has a log, but its state is missing")
    }

    return Saved {}
  }

  var saved = decode(file) else fail error.other("the saved state is damaged")
  logged = last_logged(log_file)
  if logged is some(last) and last.seq > saved.lines_said {
    fail error.other("the saved state is older than the log")
  }

  if saved.last_said is none {
    last = if saved.unsent?.lines.last() is some(line) {
      notices.stamp_of(line.text)
    } else {
      logged
    }

    saved.last_said = last?.at
  }

  saved
}

// Returns the stamp of the log's last whole line. A log can be very long, so it's read from the
// end.
fn last_logged(log_file: Path) -> notices.Stamp? {
  log = io.open(log_file) catch io.Error { reason: :missing, .. } { return none }
  size = log.size()
  var length = min(size, 4096)
  loop {
    end = log.read_exact(size - length, length) else fail log.error(:changed)
    stamp = end.split('\n').filter_map(notices.stamp_of).last()
    if stamp is not none or length == size { return stamp }
    length = min(size, 2 * length)
  }
}

fn encode(saved: Saved) -> List<u8> {
  // What's saved passes its checksum, and decodes as the same state.
  claim checksum.unwrap(result) is some(contents) and bytes.spells(contents, saved)

  contents = bytes.encode(saved)
  proof checksum.reads_back(contents)
  checksum.wrap(contents)
}

fn decode(file: [u8]) -> Saved? {
  saved = try bytes.try_decode<Saved>(try checksum.unwrap(file))
  if saved.dispatcher.is_consistent() { saved } else { none }
}

// Runs one round of the dispatcher, and then saves, logs and prints what it has to say.
pub fn Journal.run(edit self, reports: [List<u8>], take round: Round) {
  claim before io.write_stdout(_) { io.save returned _ and io.Appender.sync returned _ }

  // The reports are heard, and what's printed is just the lines that are saved, with a number each.
  claim if succeeds { Dispatcher.run returned _ }
  claim if succeeds and @saved.lines_said != old @saved.lines_said { Journal.send returned _ }
  claim before Journal.send(journal, unsent, _, to_print) {
    to_print == text_of(unsent.lines)
      and unsent.lines.size == journal.saved.lines_said - old @saved.lines_said
  }

  // What's saved is the state after the round, and not the one before it.
  claim before Dispatcher.run(_, _, _) { save never called }
  claim before save(_, _) { Dispatcher.run returned _ }
  claim if succeeds {
    every save(_, saved) returned _ { identical(saved.dispatcher, @saved.dispatcher) }
  }

  @saved.dispatcher.run(reports, edit round)
  if round.notices.is_empty() and not round.has_silent_change { return }

  lines = @saved.stamp(round)
  log = io.open_appender(@log_file)
  @send(Unsent { log_size: log.size, lines }, log, text_of(lines))
}

// Gives a round's notices their numbers and their time.
fn Saved.stamp(edit self, round: Round) -> List<Line> {
  var lines = List<Line>()
  for notice in round.notices {
    @lines_said += 1
    @last_said = round.now
    lines.push(Line { text: notice.line(@lines_said, round.now), lapses: notice.lapses() })
  }

  lines
}

// Says again what the last run may not have, and saves what `set_clock_back` has changed.
pub fn Journal.recover(edit self, now: Moment) {
  // Saying a round again doesn't change what it decided.
  claim before save(_, saved) {
    identical(saved.dispatcher, (old @saved).dispatcher)
      and saved.lines_said == (old @saved).lines_said
  }

  // Lines that were saved aren't left out of the log, and go in over what a crash left of them.
  claim if succeeds and (old @saved).unsent is some(unsent) {
    any io.open_appender(_, _, _, _) returned found {
      any write_log(_, start, text) returned _ {
        text == text_of(unsent.lines)
          and if unsent.log_size <= found.size <= unsent.log_size + text.size {
            start == unsent.log_size
          } else {
            start == found.size
          }
      }
    }
  }

  var unsent = copy (@saved.unsent else return)

  // A log of any other size isn't the one that these lines were going into.
  log = io.open_appender(@log_file)
  if not (unsent.log_size <= log.size <= unsent.log_size + text_of(unsent.lines).size) {
    unsent.log_size = log.size
  }

  @send(unsent, log, text_of(still_good(unsent.lines, now)))
}

fn still_good(lines: [Line], now: Moment) -> List<Line> {
  claim every line in result { lines.has(line) and (line.lapses else now) >= now }
  claim every line in lines {
    if (line.lapses else now) >= now { result.has(line) }
  }

  lines.filter(line => not (line.lapses is some(time) and time < now))
}

fn Journal.send(edit self, unsent: Unsent, take log: io.Appender, to_print: Str) {
  proved require log.added.is_empty() and unsent.log_size <= log.size

  // Nothing is logged until the state has been saved with those lines, and their place in the log.
  claim before write_log(_, start, text) {
    last save(path, saved) returned _
      and path == old @state_file
      and identical(saved, Saved { ..old @saved, unsent })
      and start == unsent.log_size
      and text == text_of(unsent.lines)
  }

  // Nothing is printed until it's logged, and the lines stay in the state until they're printed.
  claim before io.write_stdout(_) { write_log returned _ and io.Appender.sync returned _ }
  claim before save(_, saved) { saved.unsent == unsent or io.write_stdout returned _ }
  claim if succeeds { io.printed() == to_print.bytes }

  @saved.unsent = unsent
  save(@state_file, @saved)
  write_log(edit log, unsent.log_size, text_of(unsent.lines))
  _ = take log  // A slow reader of the output shouldn't keep the log locked.

  io.write_stdout(to_print)
  @saved.unsent = none
  save(@state_file, @saved)
}

// However much of the text an earlier run wrote, the log ends up with it once.
fn write_log(edit log: io.Appender, start: Size, text: Str) {
  proved require log.added.is_empty() and start <= log.size
  claim every found: List<u8> {
    if succeeds and found.size == old log.size {
      log.contents(found) == found[..start] + text.bytes
    }
  }

  claim if succeeds { log.synced_size == log.size }

  if log.size != start { log.cut_to(start) }
  log.add(text)
  log.sync()
}

fn save(path: Path, saved: Saved) {
  claim if succeeds {
    any io.save(to, file, durable) returned _ { to == path and file == encode(saved) and durable }
  }

  io.save(path, encode(saved))
}

fn text_of(lines: [Line]) -> Text { lines.map(line => copy line.text).join("") }
