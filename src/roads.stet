// How long it takes a truck to get somewhere. The worker has no map and no positions, so a truck
// that changes course is taken to go by way of one end of the trip that it's on.
import ./units { Minutes, Name }

// `drive` is the time to or from the plant, and `nearby` has the times to other sites.
pub data Site { name: Name, drive: Minutes, nearby: Map<Text, Minutes> = Map() }

pub type Place = plant | site(Site)

// `departs` is still to come if the truck first has to get to `from`.
pub data Trip { from: Place, departs: Moment, arrives: Moment }

// Sites with no known road between them are joined by way of the plant. If the two sites disagree
// about their road, the longer time is the safe one.
fn drive_time(from: Place, to: Site) -> Duration {
  claim result >= 0s

  :site(site) = from else return 1m * to.drive
  if site.name == to.name { return 0s }
  1m * match (site.nearby.get(to.name), to.nearby.get(site.name)) {
    (some(there), some(back)) => max(there, back)
    (some(minutes), none) | (none, some(minutes)) => minutes
    (none, none) => site.drive + to.drive
  }
}

pub fn Trip.new(from: Place, departs: Moment, to: Site) -> Trip {
  claim result.departs == departs and result.arrives >= departs
  claim if from is :plant { result.arrives == departs + 1m * to.drive }

  Trip { from, departs, arrives: departs + drive_time(from, to) }
}

// Returns the quicker way to `to` for a truck that's on this trip to `destination`: turning back,
// or driving on. A truck that's overdue could be anywhere on the road, so it has to turn back.
pub fn Trip.diverted(self, destination: Site, to: Site, now: Moment) -> Trip {
  claim result.arrives >= now

  turning_back = Trip(@from, now + (now - @departs).abs(), to)
  if now > @arrives { return turning_back }
  driving_on = Trip(:site(destination), @arrives, to)
  if turning_back.arrives <= driving_on.arrives { turning_back } else { driving_on }
}

// Returns this trip with a new time of arrival. If the truck hasn't reached `from` yet, the delay
// may come before that, so it's taken to get there that much later too.
pub fn Trip.delayed(self, arrives: Moment, now: Moment) -> Trip {
  claim result.arrives == arrives

  is_held_up = now < @departs and arrives > @arrives
  Trip {
    ..self,
    departs: if is_held_up { @departs + (arrives - @arrives) } else { @departs },
    arrives,
  }
}
