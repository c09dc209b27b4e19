// The command line. The comments on Options are what --help prints.
import cli
import ./dispatcher { LoadTime, Round, Washout }
import ./units { Volume }

// Loads mixer trucks at the pace that each site is pouring. It reads reports and prints
// instructions, as lines of JSON.
pub data Options {
  folder: cli.File,          // where to keep the state and the log
  load_time: LoadTime = 5m,  // how long the bay takes to load a truck
  washout: Washout = 0s,     // how long an emptied truck stays at a site
  least_load: Volume?,       // the smallest load that the bay may make
  trust_clock: Bool,         // start on a clock that was set back, dumping loads that haven't begun
}

pub Options is cli.Cli {
  folder as "FOLDER",
  load_time as "--load-time DURATION",
  washout as "--washout DURATION",
  least_load as "--least-load M3"
}

pub fn Options.round(self, now: Moment) -> Round {
  Round { now, load_time: @load_time, washout: @washout, least_load: @least_load }
}
