// How fast a site pours. It's the pace in the order until a load has been timed, and from then on
// the pace over the last few loads.
import bytes { Bytes }
import ./units { CubicMeters, Volume }

const loads_remembered = 3

// No drum empties faster than this. A shorter time comes from reports that were held up and then
// arrived together, and believing it would flood the site with trucks.
const least_time_per_m3 = 10s

data Sample { volume: Volume, took: Duration }

pub type Pace { ordered_per_hour: Volume, samples: List<Sample> = [] }

pub Pace is Bytes

pub fn Pace.new(ordered_per_hour: Volume) -> Pace { Pace { ordered_per_hour } }

pub fn Pace.learn(edit self, volume: Volume, took: Duration) {
  if took < least_time_per_m3 * volume.units / 100 { return }
  @samples.push(Sample { volume, took })
  if @samples.size > loads_remembered { _ = @samples.remove(0) }
}

// The remembered loads, taken as one.
fn Pace.overall(self) -> (CubicMeters, Duration) {
  if @samples.is_empty() { return (@ordered_per_hour, 1h) }

  var took = 0s
  for sample in @samples { took += sample.took }
  (@samples.sum(sample => sample.volume), took)
}

// How long the site needs to pour this much.
pub fn Pace.time_for(self, volume: Volume) -> Duration {
  (poured, took) = @overall()
  took * volume.units / poured.units
}

pub fn Pace.per_hour(self) -> CubicMeters {
  (poured, took) = @overall()
  poured.mul_div(1h.ms(), took.ms(), :half_even) else panic("no sample is faster than a drum")
}

test "the first load that's timed replaces the pace in the order" {
  var pace = Pace(48)
  expect pace.time_for(8) == 10m
  pace.learn(8, 16m)
  expect pace.time_for(4) == 8m and pace.per_hour() == 30
}

test "the last three loads count, each by its volume" {
  var pace = Pace(48)
  pace.learn(8, 60m)
  pace.learn(8, 8m)
  pace.learn(8, 8m)
  pace.learn(2, 11m)
  expect pace.time_for(6) == 9m
}

test "a time that no drum could manage is ignored" {
  var pace = Pace(48)
  pace.learn(8, each(-5m, 0s, 79s))
  expect pace.time_for(8) == 10m
}
