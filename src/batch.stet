// How much goes into a truck, when the bay can't make a load that's smaller than its least load.
import ./units { CubicMeters, Volume }

// Whether whatever is too much for a truck can be split into two loads that are both large enough.
pub fn can_share(capacity: Volume, least_load: Volume?) -> Bool {
  least = least_load else return true
  capacity.units >= 2 * least.units
}

// Whether this much makes a load.
pub fn is_enough(volume: CubicMeters, least_load: Volume?) -> Bool {
  volume >= (least_load else 0.01)
}

// How much a truck takes, of an order that has `room` still to be loaded.
pub fn size(capacity: Volume, room: CubicMeters, least_load: Volume?) -> CubicMeters {
  if room <= capacity { return room }
  if least_load is some(least) { min(capacity, room - least) } else { capacity }
}
