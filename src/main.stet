// dispatch FOLDER [--load-time DURATION] [--washout DURATION] [--least-load M3] [--trust-clock]
//
// Reads reports on standard input, and prints instructions on standard output, until the input ends
// or a signal arrives.
import cli
import io
import sockets
import ./options { Options }
import ./worker

fn serve(options: Options) -> u8 {
  worker.run(options) catch e { return io.report(1, "dispatch: {e}") }
  0
}

pub fn main() -> u8 {
  options = cli.read<Options>("dispatch") catch e { return cli.report(e) }
  (exit_code, received) = sockets.until_signal([:int, :term, :hup], 10s, () => serve(options))
  if received is some(signal) { Signals.exit_with_signal(signal) }
  exit_code
}
