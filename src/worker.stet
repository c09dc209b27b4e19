// Runs the dispatcher against the real world. One task listens for reports, while another answers
// them and keeps watch on the clock, so that a quiet or half-written input holds nothing up.
import error
import io
import queue { Queue }
import tasks
import ./journal { Journal }
import ./options { Options }

// How often the plan is looked at when nothing is reported.
const tick = 1s

// How many reports are read ahead. After that, the sender has to wait.
const backlog = 1024

shared port Inbox = Queue<List<u8>> { handle }

fn inbox(take request: queue.Request<List<u8>>) -> queue.Response<List<u8>> {
  Inbox.handle(request)
}

// The wall clock, except that it's never set back, which would make concrete look younger.
type SteadyClock { time: Moment, read_at: MonotonicTime }

fn SteadyClock.new() -> SteadyClock {
  SteadyClock { time: Clock.now(), read_at: Clock.monotonic() }
}

fn SteadyClock.now(edit self) -> Moment {
  (wall, monotonic) = (Clock.now(), Clock.monotonic())
  if wall >= @time + (monotonic - @read_at) {
    self = SteadyClock { time: wall, read_at: monotonic }
  }

  (@time + (monotonic - @read_at)).round_down(1ms)
}

// Returns a failure to read, so that the reports before it are still answered.
fn listen() -> io.Error? {
  var failure: io.Error? = none
  io.each_stdin_line(line => {
    if not line.trim().is_empty() { _ = queue.put(inbox, copy line) }
  }) catch e {
    if e.reason is not :canceled { failure = e }
  }

  queue.close(inbox)
  failure
}

// Carries on from the last run. A start that's refused saves, logs and prints nothing.
fn start(options: Options, now: Moment) -> Journal {
  claim if succeeds { Journal.recover returned _ }

  var journal = Journal.open(options.folder.path())
  too_small = journal.dispatcher().trucks_too_small_for(options.least_load)
  if not too_small.is_empty() {
    fail error.other("a truck on duty holds less than twice the least load: {too_small.join(", ")}")
  }

  if journal.last_notice() is some(last) and now < last {
    has_loads = journal.dispatcher().last_made() is not none
    if has_loads and not options.trust_clock {
      fail error.other(
        "the clock says {now}, but the last notice was at {last} (see --trust-clock)"
      )
    }

    journal.set_clock_back(options.round(now))
  }

  journal.recover(now)
  journal
}

fn dispatch(options: Options) {
  var clock = SteadyClock()
  var journal = tasks.uncanceled(forever, () => start(options, clock.now()))
  loop {
    lines = match take tasks.limit_waits(tick, () => queue.pop_many(inbox, backlog)) {
      :ok(lines) => lines
      :not_yet if not tasks.is_canceled() => List<List<u8>>()
      :not_yet | :done => return
    }

    // A signal lets the round finish, so that the next run has nothing to repeat.
    round = options.round(clock.now())
    tasks.uncanceled(forever, () => journal.run(lines, round))
  }
}

// Works until the input ends, or the task is canceled.
pub fn run(options: Options) {
  // Nothing is printed, saved or logged in any way but the one that the journal's claims cover.
  claim never uses Stdout except [Journal.send]
  claim never uses files except [
    files.read,
    io.make_folders,
    io.lock,
    io.open_appender,
    Journal.send,
  ]

  with Inbox = Queue<List<u8>>.new(backlog) {
    (_, failure) = tasks.all(() => dispatch(options), listen)
    if failure is some(e) { fail e }
  }
}
