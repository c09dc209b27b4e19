// dispatch FOLDER [--load-time DURATION] [--washout DURATION] [--least-load M3] [--trust-clock]
//
// Reads reports on standard input, and prints instructions on standard output, until the input ends
// or a signal arrives.
import cli
import io
import sockets
import ./dispatcher { LoadTime, Washout }
import ./units { Volume }
import ./worker

// Loads mixer trucks at the pace that each site is pouring. It reads reports and prints
// instructions, as lines of JSON.
data Options {
  folder: cli.File,          // where to keep the state and the log
  load_time: LoadTime = 5m,  // how long the bay takes to load a truck
  washout: Washout = 0s,     // how long an emptied truck stays at a site
  least_load: Volume?,       // the smallest load that the bay may make
  trust_clock: Bool,         // start on a clock that was set back, dumping loads that haven't begun
}

Options is cli.Cli {
  folder as "FOLDER",
  load_time as "--load-time DURATION",
  washout as "--washout DURATION",
  least_load as "--least-load M3"
}

fn serve(options: Options) -> u8 {
  worker.run(
    options.folder.path(),
    options.load_time,
    options.washout,
    options.least_load,
    options.trust_clock,
  ) catch e {
    return io.report(1, "dispatch: {e}")
  }

  0
}

pub fn main() -> u8 {
  options = cli.read<Options>("dispatch") catch e { return cli.report(e) }
  (exit_code, received) = sockets.until_signal([:int, :term, :hup], 10s, () => serve(options))
  if received is some(signal) { Signals.exit_with_signal(signal) }
  exit_code
}
