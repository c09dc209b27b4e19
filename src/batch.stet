// How much goes into a truck, when the bay can't make a load that's smaller than its least load.
import ./units { Volume }

// Whether whatever is too much for a truck can be split into two loads that are both large enough.
pub fn can_share(capacity: Volume, least_load: Volume?) -> Bool {
  least = least_load else return true
  capacity.units >= 2 * least.units
}
