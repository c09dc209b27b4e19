// The trucks that are on duty, and where the empty ones are. The ledgers know about the others.
import bytes { Bytes }
import ./units { Name, Volume }

// An empty truck that's `away` has no known time of return.
type Whereabouts = at_plant(since: Moment) | away | returning(expected: Moment)

data Truck { capacity: Volume, whereabouts: Whereabouts }

pub type Fleet { trucks: Map<Name, Truck> = Map() }

pub Fleet is Bytes

pub fn Fleet.new() -> Fleet { Fleet {} }

// A truck that reports twice keeps its place in the line.
pub fn Fleet.check_in(edit self, name: Name, capacity: Volume, now: Moment) {
  since = if @trucks.get(name)?.whereabouts is some(:at_plant(earlier)) { earlier } else { now }
  @trucks[name] = Truck { capacity, whereabouts: :at_plant(since) }
}

// Returns false if the truck wasn't on duty.
pub fn Fleet.sign_off(edit self, name: Name) -> Bool { @trucks.swap_remove(name) is not none }

pub fn Fleet.has_truck_at_plant(self) -> Bool {
  @trucks.any((_, truck) => truck.whereabouts is :at_plant(_))
}

// Returns none if no truck is on duty.
pub fn Fleet.mean_capacity(self) -> Volume? {
  if @trucks.is_empty() { return none }
  @trucks.values().sum(truck => truck.capacity).div(@trucks.size, :half_even)
}

// Takes the truck that has waited longest at the plant, and returns its name and capacity.
pub fn Fleet.take_next(edit self) -> (Name, Volume) {
  waiting = @trucks.filter_map((name, truck) => {
    if truck.whereabouts is :at_plant(since) { (since, copy name, truck.capacity) } else { none }
  })

  (_, name, capacity) = waiting.min_by(((since, _, _)) => since) else panic("a truck is waiting")
  @set(name, :away)
  (name, capacity)
}

pub fn Fleet.expect_back(edit self, name: Name, expected: Moment) {
  @set(name, :returning(expected))
}

fn Fleet.set(edit self, name: Name, whereabouts: Whereabouts) {
  edit truck = @trucks.get(name) else panic("a truck can't sign off while it has a load")
  truck.whereabouts = whereabouts
}

// When each empty truck can be at the plant. One that's overdue is taken to be as late again, so
// that the plan relies on it less and less.
pub fn Fleet.empty_trucks(self, now: Moment) -> List<Moment> {
  @trucks.filter_map((_, truck) => match truck.whereabouts {
    :at_plant(_) => now
    :away => none
    :returning(expected) => now + (expected - now).abs()
  })
}
