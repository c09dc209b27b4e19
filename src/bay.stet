// Decides which pour gets the loading bay and the next truck.
part booking, schedule, trial

import ./batch
import ./fleet { Incoming }
import ./units { CubicMeters, Volume }

// How long before it's needed a load is meant to arrive, to allow for traffic.
pub const margin = 5m

// A pour that needs another load, which has to go into the bay by `due` to arrive with its margin.
// One that went in before `earliest` would be too old by its turn at the site.
//
// `room` is what it still needs, and `journey` is the drive there and back, with the washout.
pub data Demand {
  pour: Size,
  is_under_way: Bool,
  due: Moment,
  earliest: Moment,
  room: CubicMeters,
  time_per_m3: Duration,
  journey: Duration,
  least_load: Volume? = none,
}

// The more urgent pour goes first, and then the older order.
pub fn Demand.rank(self) -> (Moment, Size) { (@due, @pour) }

// When its load should go into the bay. A mix that only just lasts the trip has less of a margin.
fn Demand.target(self) -> Moment { max(@due, @earliest) }

pub fn Demand.move_to(edit self, due: Moment) {
  (@due, @earliest) = (due, @earliest + (due - @due))
}

// How long its site would be dry, if its load went into the bay at `slot`.
pub fn Demand.lateness(self, slot: Moment) -> Duration { max(slot - margin - @due, 0s) }

// What the pour will need once a truck of this size has gone into the bay at `slot`, and when that
// truck will be back.
pub fn Demand.after(self, capacity: Volume, slot: Moment, load_time: Duration) -> (Demand, Moment) {
  claim every truck: Incoming {
    if truck.capacity == capacity {
      result.0 == Loading { demand: self, truck, slot }.rest()
        and result.1 == Loading { demand: self, truck, slot }.truck_after(load_time).back
    }
  }

  volume = batch.size(capacity, @room, @least_load)

  // A first load may be late. It's then poured as it arrives, with no margin to wait out.
  due = max(@due, slot - margin) + @time_per_m3 * volume.units / 100
  earliest = @earliest + (due - @due)
  rest = Demand { ..self, is_under_way: true, due, earliest, room: @room - volume }
  (rest, due + load_time + margin + @journey)
}

// `trucks` are in the order that they came to the plant, or are expected to.
pub data Supply { bay_free: Moment, load_time: Duration, trucks: List<Incoming> }
  where load_time > 0s

// Whether these can be the times that the trucks go into the bay: each once it's back, and one at a
// time.
pub spec fn Supply.allows(self, slots: [Moment]) -> Bool {
  slots.size == @trucks.size and every k in 0..slots.size {
    slots[k] >= @trucks[k].back
      and slots[k] >= if k == 0 { @bay_free } else { slots[k - 1] + @load_time }
  }
}

// Returns the earliest time that each truck can go into the bay.
pub fn Supply.slots(self) -> List<Moment> {
  claim @allows(result)
  claim every slot in result { slot >= @bay_free }

  var slots = List<Moment>()
  for k, truck in @trucks {
    slots.push(max(truck.back, if k == 0 { @bay_free } else { slots[k - 1] + @load_time }))
  }

  slots
}

// What's left once the first truck has gone into the bay.
pub fn Supply.after_one(self) -> Supply {
  require not @trucks.is_empty()
  claim result.trucks == @trucks[1..] and result.load_time == @load_time
  claim result.bay_free == @bay_free + @load_time

  Supply { ..self, bay_free: @bay_free + @load_time, trucks: copy @trucks[1..] }
}

// The pours under way, most urgent first.
pub fn under_way(demands: [Demand]) -> List<Demand> {
  claim every demand in demands {
    if demand.is_under_way { result.has(demand) }
  }

  claim every demand in result { demand.is_under_way and demands.has(demand) }

  demands.filter(demand => demand.is_under_way).sorted_by(demand => demand.rank())
}

// Whether each pour under way can have a truck and a turn in the bay of its own by when it's due.
pub fn Supply.covers(self, demands: [Demand]) -> Bool {
  claim if result { @trucks.size >= demands.count(demand => demand.is_under_way) }
  claim if result {
    every k, demand in under_way(demands) { @trucks[k].back <= demand.due }
  }

  claim if result {
    every demand in demands {
      if demand.is_under_way {
        any truck in @trucks { truck.back <= demand.due }
      }
    }
  }

  slots = @slots()
  running = under_way(demands)
  slots.size >= running.size and every k in 0..running.size { slots[k] <= running[k].due }
}

// Whether a truck of its own is back by each of these times.
pub fn Supply.has_trucks_by(self, times: [Moment]) -> Bool {
  claim if result {
    every time in times {
      any truck in @trucks { truck.back <= time }
    }
  }

  in_order = times.sorted()
  @trucks.size >= in_order.size and every k in 0..in_order.size { @trucks[k].back <= in_order[k] }
}

// Whether every load would be on time if the new pour had the first truck now, or has already been
// given a load from elsewhere.
fn Supply.can_feed(self, running: [Demand], newcomer: Demand) -> Bool {
  claim if result and (newcomer.is_under_way or @could_load(newcomer)) {
    @has_room_for(running, newcomer)
  }

  var supply = copy self, rest = newcomer
  if not newcomer.is_under_way {
    truck = @trucks.first() else return false
    (demand, back) = newcomer.after(truck.capacity, @bay_free, @load_time)
    (supply, rest) = (@after_one(), demand)
    supply.trucks.push(Incoming { ..truck, back })
  }

  line = running.map(demand => Entry(demand))
  trial = supply.try_out(line + [Entry(rest)])
  prove (line + [Entry(rest)]).map(entry => entry.demand) == running + [rest]
  prove every later: Schedule {
    if not newcomer.is_under_way
        and @could_load(newcomer)
        and supply.feeds(running + [rest], later.loads) {
      @has_room_for(running, newcomer)
    }
  } by {
    with_first_load(self, supply, running, newcomer, later)
  }

  trial.shortage is none and trial.keeps_margins(@try_out(line), newcomer.pour)
}

// Whether a pour is too much even for the whole fleet, with the bay to itself.
fn Supply.is_too_small_for(self, newcomer: Demand) -> Bool {
  all_back = @trucks.map(truck => Incoming { ..truck, back: min(truck.back, @bay_free) })
  not Supply { ..self, trucks: all_back }.can_feed([], newcomer)
}

// Whether the plant could feed a new pour beside those under way. Covering their next loads isn't
// enough, since the new pour's second load could take a truck that was meant for one of them.
pub fn Supply.keeps_up(self, demands: [Demand], newcomer: Demand) -> Bool {
  claim if result and (newcomer.is_under_way or @could_load(newcomer)) {
    under_way(demands).is_empty() or @has_room_for(under_way(demands), newcomer)
  }

  running = under_way(demands)

  // A pour that's too much for the whole fleet gains nothing by waiting, once it has no rivals.
  @can_feed(running, newcomer) or (running.is_empty() and @is_too_small_for(newcomer))
}

// Chooses who gets the first truck, or none if it should wait. The bay has to be free, so
// `supply.bay_free` is now, and that truck has to be at the plant.
pub fn choose(demands: [Demand], supply: Supply) -> Demand? {
  require not supply.trucks.is_empty()
  claim if result is some(chosen) { demands.has(chosen) and chosen.earliest <= supply.bay_free }

  // A new pour starts only if the other trucks are enough for every pour under way.
  claim if result is some(chosen) and not chosen.is_under_way { supply.after_one().covers(demands) }

  // Having a place in the plan doesn't let it off the trial of the hours to come.
  claim if result is some(chosen) and not chosen.is_under_way { supply.keeps_up(demands, chosen) }

  // So unless it has the plant to itself, there's a schedule on which nobody runs dry for a day.
  claim if result is some(chosen)
      and not chosen.is_under_way
      and supply.trucks[0].back <= supply.bay_free {
    under_way(demands).is_empty() or supply.has_room_for(under_way(demands), chosen)
  }

  // However that's worked out, no pour under way is left without a truck that's back in time, or
  // finds the bay taken when it's due.
  claim if result is some(chosen) and not chosen.is_under_way {
    every demand in demands {
      if demand.is_under_way {
        any truck in supply.trucks[1..] { truck.back <= demand.due }
      }
    }
  }

  // A pour under way that's due is never kept waiting, and nor is a new one that's due and safe.
  claim every demand in demands {
    if demand.due <= supply.bay_free and demand.earliest <= supply.bay_free {
      if demand.is_under_way {
        result is some(chosen) and chosen.is_under_way
      } else if supply.after_one().covers(demands) and supply.keeps_up(demands, demand) {
        result is not none
      }
    }
  }

  now = supply.bay_free
  running = under_way(demands).filter(demand => demand.earliest <= now)
  may_start = running.all(demand => demand.due > now) and supply.after_one().covers(demands)
  planned = supply.plan(demands).load_now(now, supply.load_time)
  if demands.first_where(demand => demand.pour == planned and demand.earliest <= now) is some(next)
      and (next.is_under_way or (may_start and supply.keeps_up(demands, next))) {
    return next
  }

  // A plan ends at a shortage, and the pours under way still need their loads. Those that fall due
  // together can't all be loaded at the last moment, so the first goes early.
  for ahead, demand in running {
    if demand.due <= now + supply.load_time * ahead { return running[0] }
  }

  // A place in the plan doesn't keep the bay idle while another pour could start.
  if not may_start { return none }
  demands
    .filter(demand => not demand.is_under_way and max(demand.due, demand.earliest) <= now)
    .filter(demand => supply.keeps_up(demands, demand))
    .min_by(demand => demand.due)
}
