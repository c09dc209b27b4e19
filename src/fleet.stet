// The trucks that are on duty, and where the empty ones are. The ledgers know about the others.
import bytes { Bytes }
import ./batch
import ./units { has_future, Name, Volume }

const longest_overdue = 30m

// A truck that's at the plant, or is expected there.
pub data Incoming { back: Moment, capacity: Volume }

// Trucks are loaded in the order that they came, and the larger first if they came together.
pub fn Incoming.rank(self) -> (Moment, Int) { (@back, -@capacity.units) }

// An empty truck that's `away` has no known time of return. `expected` leaves out the washout,
// which each run is given afresh.
type Whereabouts = at_plant(since: Moment) | away | returning(expected: Moment)

// `way_back` is a returning truck's drive, which earlier builds didn't save.
data Truck { capacity: Volume, whereabouts: Whereabouts, way_back: Duration? = none }

pub type Fleet { trucks: Map<Name, Truck> = Map() }

pub Fleet is Bytes

pub fn Fleet.new() -> Fleet { Fleet {} }

// A truck that reports twice keeps its place in the line.
pub fn Fleet.check_in(edit self, name: Name, capacity: Volume, now: Moment) {
  since = if @trucks.get(name)?.whereabouts is some(:at_plant(earlier)) { earlier } else { now }
  @trucks[name] = Truck { capacity, whereabouts: :at_plant(since) }
}

// Returns false if the truck wasn't on duty.
pub fn Fleet.sign_off(edit self, name: Name) -> Bool { @trucks.swap_remove(name) is not none }

// A truck is away from when it's sent into the bay until it's known to be empty.
pub fn Fleet.is_away(self, name: Name) -> Bool { @trucks.get(name)?.whereabouts is some(:away) }

pub fn Fleet.has_truck_at_plant(self) -> Bool {
  @trucks.any((_, truck) => truck.whereabouts is :at_plant(_))
}

// Returns none if no truck is on duty.
pub fn Fleet.largest_capacity(self) -> Volume? { @trucks.map((_, truck) => truck.capacity).max() }

pub fn Fleet.too_small_for(self, least_load: Volume?) -> List<Name> {
  claim every name, truck in @trucks {
    if least_load is some(least) and truck.capacity.units < 2 * least.units { result.has(name) }
  }

  @trucks.filter_map((name, truck) => {
    if batch.can_share(truck.capacity, least_load) { none } else { copy name }
  })
}

// Whether a truck is at the plant, and none there has waited longer, or as long and is larger.
pub spec fn Fleet.is_next(self, name: Name, now: Moment) -> Bool {
  @trucks.get(name) is some(truck)
    and truck.whereabouts is :at_plant(since)
    and every _, other in @trucks {
      if other.whereabouts is :at_plant(other_since) {
        (min(since, now), -truck.capacity.units) <= (min(other_since, now), -other.capacity.units)
      }
    }
}

// Takes the truck that has waited longest at the plant, and returns its name and capacity.
pub fn Fleet.take_next(edit self, now: Moment) -> (Name, Volume) {
  claim not (old self).is_away(result.0)
  claim (old self).is_next(result.0, now) and (old self).capacity(result.0) == result.1
  claim every name: Name {
    @is_away(name) == ((old self).is_away(name) or name == result.0)
  }

  waiting = @trucks.filter_map((name, truck) => {
    if truck.whereabouts is :at_plant(since) {
      (copy name, Incoming { back: min(since, now), capacity: truck.capacity })
    } else {
      none
    }
  })

  (name, next) = waiting.min_by(((_, truck)) => truck.rank()) else panic("a truck is waiting")
  @set(name, :away)
  (name, next.capacity)
}

pub fn Fleet.expect_back(edit self, name: Name, emptied: Moment, way_back: Duration) {
  @set(name, :returning(emptied + way_back), way_back)
}

// Records that the clock has been set back. Each empty truck was emptied, or had come in, by now.
pub fn Fleet.set_clock_back(edit self, now: Moment, longest_drive: Duration) {
  claim every name: Name { @is_away(name) == (old self).is_away(name) }

  for _, edit truck in @trucks {
    match edit truck.whereabouts {
      :at_plant(since) => since = min(since, now)
      :returning(expected) => expected = min(expected, now + (truck.way_back else longest_drive))
      :away => {}
    }
  }
}

fn Fleet.set(edit self, name: Name, whereabouts: Whereabouts, way_back: Duration? = none) {
  edit truck = @trucks.get(name) else panic("a truck can't sign off while it has a load")
  (truck.whereabouts, truck.way_back) = (whereabouts, way_back)
}

// Returns a truck that has a load, as one that will be back at this time.
pub fn Fleet.incoming(self, name: Name, back: Moment) -> Incoming {
  truck = @trucks.get(name) else panic("a truck can't sign off while it has a load")
  Incoming { back, capacity: truck.capacity }
}

pub spec fn Fleet.empty_count(self) -> Int {
  @trucks.entry_list().count(entry => entry.value.whereabouts is not :away)
}

pub spec fn Fleet.waiting_count(self) -> Int {
  @trucks.entry_list().count(entry => entry.value.whereabouts is :at_plant(_))
}

pub spec fn Fleet.capacity(self, name: Name) -> Volume? { @trucks.get(name)?.capacity }

// Whether an empty truck is of this size, and isn't expected any later than this.
spec fn Truck.is_back_by(self, incoming: Incoming, now: Moment, washout: Duration) -> Bool {
  @capacity == incoming.capacity and match @whereabouts {
    :at_plant(_) => true
    :returning(expected) => incoming.back >= expected + washout and now <= expected + washout + 30m
    :away => false
  }
}

pub spec fn Fleet.has_empty(self, incoming: Incoming, now: Moment, washout: Duration) -> Bool {
  any entry in @trucks.entry_list() { entry.value.is_back_by(incoming, now, washout) }
}

// When each empty truck came to the plant, or will. One that's overdue is taken to be as late
// again, and in the end isn't counted on at all. None is here until it has reported.
pub fn Fleet.empty_trucks(self, now: Moment, washout: Duration) -> List<Incoming> {
  claim result.size <= @empty_count()
  claim if has_future(now) { result.count(truck => truck.back <= now) == @waiting_count() }
  claim every truck in result { @has_empty(truck, now, washout) }
  claim if @has_truck_at_plant() {
    any truck in result { truck.back <= now }
  }

  claim every name: Name {
    if @is_next(name, now) and has_future(now) {
      any first in result {
        first.back <= now
          and first.capacity == @capacity(name)
          and every truck in result { first.rank() <= truck.rank() }
      }
    }
  }

  @trucks.filter_map((_, truck) => {
    back = match truck.whereabouts {
      :at_plant(since) => min(since, now)
      :returning(expected) if now <= expected + washout + longest_overdue =>
        now + max((expected + washout - now).abs(), 1ms)
      :returning(_) | :away => return none
    }

    Incoming { back, capacity: truck.capacity }
  })
}
