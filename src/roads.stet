// How long it takes a truck to get somewhere. The worker has no map and no positions, so a truck
// that changes course is taken to go by way of one end of the trip that it's on.
import ./units { Minutes, Name }

// `drive` is the time to or from the plant, and `nearby` has the times to other sites. Each order
// has its own Site, and `order` tells apart those that are otherwise alike. Earlier builds didn't
// save it.
pub data Site {
  name: Name,
  drive: Minutes,
  nearby: Map<Text, Minutes> = Map(),
  order: Name? = none,
}

pub type Place = plant | site(Site)

// `departs` is still to come if the truck first has to get to `from`. `planned` is how long the
// drive from there was to take, so that a new drive time neither hides a delay nor looks like one.
// Earlier builds didn't save it. A trip `is_timed` if it counts toward its order's drive time.
pub data Trip {
  from: Place,
  departs: Moment,
  arrives: Moment,
  planned: Duration? = none,
  is_timed: Bool = false,
}

// The drive to a site, in minutes, as NOTES.md gives it.
pub spec fn minutes_between(from: Place, to: Site) -> Int {
  :site(site) = from else return to.drive
  if site.name == to.name { return 0 }
  stated = max(Int(site.nearby.get(to.name) else 0), Int(to.nearby.get(site.name) else 0))
  if stated > 0 { stated } else { site.drive + to.drive }
}

// How long this trip would take with no delay.
spec fn Trip.length(self, destination: Site) -> Duration {
  @planned else (1m * minutes_between(@from, destination))
}

// When a truck on this trip can be at `to`. It has to get to one end of its road first.
pub spec fn Trip.soonest_at(self, destination: Site, to: Site, now: Moment) -> Moment {
  back_at_start = if now < @departs { @departs } else { now + (now - @departs) }
  after_delay = @arrives - @length(destination)
  by_turning = max(back_at_start, after_delay) + 1m * minutes_between(@from, to)
  by_going_on = @arrives + 1m * minutes_between(:site(destination), to)
  if now > @arrives { by_turning } else { min(by_turning, by_going_on) }
}

// Sites with no known road between them are joined by way of the plant. If the two sites disagree
// about their road, the longer time is the safe one.
fn drive_time(from: Place, to: Site) -> Duration {
  claim result >= 0s
  claim result == 1m * minutes_between(from, to)

  // No other site is ever taken to be next door, and no site's own word for a road is undercut.
  claim if from is :site(site) and site.name != to.name {
    result >= 1m * (site.nearby.get(to.name) else 1)
      and result >= 1m * (to.nearby.get(site.name) else 1)
  }

  :site(site) = from else return 1m * to.drive
  if site.name == to.name { return 0s }
  1m * match (site.nearby.get(to.name), to.nearby.get(site.name)) {
    (some(there), some(back)) => max(there, back)
    (some(minutes), none) | (none, some(minutes)) => minutes
    (none, none) => site.drive + to.drive
  }
}

pub fn Trip.new(from: Place, departs: Moment, to: Site) -> Trip {
  claim result.departs == departs and result.arrives >= departs
  claim identical(result.from, from) and result.arrives == departs + 1m * minutes_between(from, to)
  claim result.planned == 1m * minutes_between(from, to)

  planned = drive_time(from, to)
  Trip { from, departs, arrives: departs + planned, planned }
}

// Returns the quicker way to `to` for a truck that's on this trip to `destination`: turning back,
// or driving on. A truck that's overdue could be anywhere on the road, so it has to turn back.
pub fn Trip.diverted(self, destination: Site, to: Site, now: Moment) -> Trip {
  claim result.arrives >= now
  claim result.arrives == @soonest_at(destination, to, now)

  // A diversion is no way out of a delay: from where it takes the truck, and when, the old
  // destination is no nearer than the driver last said, by the drive that it was sent on.
  claim result.departs >= @arrives
    or (identical(result.from, @from) and result.departs + @length(destination) >= @arrives)

  // The new trip can be diverted in its turn, since it says where the truck will be, and when.
  claim result.departs >= now
    and result.arrives == result.departs + 1m * minutes_between(result.from, to)
    and result.planned == 1m * minutes_between(result.from, to)
  claim (identical(result.from, @from) and result.departs >= @departs)
    or (identical(result.from, :site(destination)) and result.departs == @arrives)

  // If it's been delayed, it may be stuck short of `from`, or unable to turn.
  out_of_jam = @arrives - (@planned else drive_time(@from, destination))
  turning_back = Trip(@from, max(now + (now - @departs).abs(), out_of_jam), to)
  if now > @arrives { return turning_back }
  driving_on = Trip(:site(destination), @arrives, to)
  if turning_back.arrives <= driving_on.arrives { turning_back } else { driving_on }
}

// Returns this trip with a new time of arrival. If the truck hasn't reached `from` yet, the delay
// may come before that, so it's taken to get there that much later too.
pub fn Trip.delayed(self, arrives: Moment, now: Moment) -> Trip {
  claim result.arrives == arrives and result.planned == @planned

  // A delay never brings the truck to `from` any sooner.
  claim identical(result.from, @from) and result.departs >= @departs

  is_held_up = now < @departs and arrives > @arrives
  Trip {
    ..self,
    departs: if is_held_up { @departs + (arrives - @arrives) } else { @departs },
    arrives,
  }
}
