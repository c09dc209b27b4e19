// Keeps the worker's state and its log in a folder, so that a crash loses nothing that was said.
//
// A round's notices are saved together with the state that they describe, and only then logged and
// printed. They stay in the saved state until that's done, so the next run can finish the job.
import bytes { Bytes }
import error
import io
import ./checksum
import ./dispatcher { Dispatcher, Round }

// `lapses` is when it's too late to follow the line, if it's an instruction.
data Line { text: Text, lapses: Moment? }

// `log_size` is where these lines begin in the log.
data Unsent { log_size: Size, lines: List<Line> }

data Saved { dispatcher: Dispatcher = Dispatcher(), lines_said: Int = 0, unsent: Unsent? = none }
Saved is Bytes { is_saved = true }

pub type Journal { state_file: Path, log_file: Path, saved: Saved, _lock: io.Lock }

// Takes the folder for this worker alone, and says again what the last one may not have.
pub fn Journal.open(folder: Path, now: Moment) -> Journal {
  io.make_folders(folder)
  lock = io.lock("{folder}/", 0s) catch io.Error { reason: :busy, .. } {
    fail error.other("another worker is using the folder")
  }

  state_file: Path = "{folder}/state"
  log_file: Path = "{folder}/log.jsonl"
  var journal = Journal { state_file, log_file, saved: load(state_file, log_file), _lock: lock }
  journal.recover(now)
  journal
}

// Starting afresh beside an old log would forget the loads on the way, and use their numbers again.
fn load(state_file: Path, log_file: Path) -> Saved {
  file = io.read(state_file) catch io.Error { reason: :missing, .. } {
    if io.stat(log_file) is some(log) and log.size > 0 {
      fail error.other("the folder has a log, but its state is missing")
    }

    return Saved {}
  }

  decode(file) else fail error.other("the saved state is damaged")
}

fn encode(saved: Saved) -> List<u8> { checksum.wrap(bytes.encode(saved)) }

fn decode(file: [u8]) -> Saved? {
  saved = try bytes.try_decode<Saved>(try checksum.unwrap(file))
  if saved.dispatcher.is_consistent() { saved } else { none }
}

// Runs one round of the dispatcher, and then saves, logs and prints what it has to say.
pub fn Journal.run(edit self, reports: [List<u8>], take round: Round) {
  claim before io.write_stdout(_) { io.save returned _ and io.Appender.sync returned _ }

  @saved.dispatcher.run(reports, edit round)
  if round.notices.is_empty() { return }

  var lines = List<Line>()
  for notice in round.notices {
    @saved.lines_said += 1
    lines.push(Line {
      text: notice.line(@saved.lines_said, round.now),
      lapses: notice.lapses(round.now),
    })
  }

  log = io.open_appender(@log_file)
  @saved.unsent = Unsent { log_size: log.size, lines }
  @save()
  @send(log, text_of(lines), text_of(lines))
}

fn Journal.recover(edit self, now: Moment) {
  unsent = copy (@saved.unsent else return)
  text = text_of(unsent.lines)

  // A log of any other size isn't the one that these lines were going into. Their new place is
  // saved, in case this run doesn't finish the job either.
  var log = io.open_appender(@log_file)
  if unsent.log_size <= log.size <= unsent.log_size + text.size {
    log.cut_to(unsent.log_size)
  } else {
    @saved.unsent = Unsent { ..unsent, log_size: log.size }
    @save()
  }

  still_good = unsent.lines.filter(line => not (line.lapses is some(time) and time < now))
  @send(log, text, text_of(still_good))
}

fn Journal.send(edit self, take log: io.Appender, to_log: Str, to_print: Str) {
  log.add(to_log)
  log.sync()
  _ = take log  // A slow reader of the output shouldn't keep the log locked.

  io.write_stdout(to_print)
  @saved.unsent = none
  @save()
}

fn Journal.save(self) { io.save(@state_file, encode(@saved)) }

fn text_of(lines: [Line]) -> Text { lines.map(line => copy line.text).join("") }
