// How much goes into a truck, when the bay can't make a load that's smaller than its least load.
import ./units { CubicMeters, Volume }

// Whether whatever is too much for a truck can be split into two loads that are both large enough.
pub fn can_share(capacity: Volume, least_load: Volume?) -> Bool {
  least = least_load else return true
  capacity.units >= 2 * least.units
}

// Whether this much makes a load.
pub fn is_enough(volume: CubicMeters, least_load: Volume?) -> Bool {
  volume >= (least_load else 0.01)
}

// How much a truck takes, of an order that has `room` still to be loaded.
pub fn size(capacity: Volume, room: CubicMeters, least_load: Volume?) -> CubicMeters {
  claim if least_load is none { result == min(capacity, room) }

  // Neither this load nor what it leaves is too small, and it's only cut as far as that takes.
  claim if least_load is some(least) and room >= least and capacity.units >= 2 * least.units {
    least <= result <= min(capacity, room)
      and (result == room or room - result >= least)
      and (result == min(capacity, room) or room - result == least)
  }

  // What's left takes no more trucks of this size than it would after a full load.
  claim if is_enough(room, least_load) and can_share(capacity, least_load) {
    (room.units - result.units).ceil_div(capacity.units)
      == (room.units - min(capacity.units, room.units)).ceil_div(capacity.units)
  }

  if room <= capacity { return room }
  if least_load is some(least) { min(capacity, room - least) } else { capacity }
}
