// All that the worker knows, and the two ways that it changes: by a report, and as time passes.
// It uses no clock and no files, and says what it has decided by adding to a list of notices.
part dispatcher_v1
part drive_changes
part dumping
part handover
part hearing
part needs
part offering
part planning
part progress
part rules
part warning
part weighing_offers

import bytes { Bytes }
import json
import ./batch
import ./bay { Demand, Supply }
import ./fleet { Fleet, Incoming }
import ./forecast { Forecast, Gap, Turn }
import ./ledger { Ledger, Load }
import ./notices {
  BayOverdue, Completed, Delivered, Dump, DumpReason, Heard, LoadTruck, Notice, OfferLoad, Refused,
  Send, ThreatenedGap, TooLittleLeft, Waste, Withdrawn,
}
import ./pace { Pace }
import ./pour { Pour, Warning }
import ./reports { AboutOrder, Amendment, Answer, AtSite, Delay, Drive, Order, Report, Unloaded }
import ./roads { Site, Trip }
import ./units { has_future, Minutes, Name, Volume }

// How long the bay takes to load a truck.
pub type LoadTime = Duration where 1s <= it <= 24h

// How much longer than that the bay may take, before anything is amiss.
const bay_allowance = 5m

// How long an emptied truck stays at a site.
pub type Washout = Duration where 0s <= it <= 24h

pub type Dispatcher {
  age_limits: Map<Name, Minutes> = Map(),
  fleet: Fleet = Fleet(),
  pours: List<Pour> = [],  // The oldest order comes first.
  loads_made: Int = 0,
  offers: List<Offer> = [],
  passed: List<Offer> = [],  // These were declined or not answered, and aren't made again.
}
  claim every method {
    if (old self).is_sound() { @is_sound() }
  }

pub fn Dispatcher.new() -> Dispatcher {
  claim result.is_sound()

  Dispatcher {}
}

// Reports can't make a state unsound, but damage to one that has no checksum can.
pub fn Dispatcher.is_consistent(self) -> Bool {
  claim result == @is_sound()

  prove every truck: Name {
    if @loads_in(truck) > 0 {
      any pour in @pours {
        any load in pour.ledger.loads { load.truck == truck }
      }
    }
  }

  prove if @is_sound() {
    every pour in @pours {
      every load in pour.ledger.loads { @loads_in(load.truck) == 1 and @fleet.is_away(load.truck) }
    }
  }

  @pours.sum(pour => pour.ledger.loads.count(load => load.stage.is_in_bay())) <= 1
    and @pours.all(pour => {
      @age_limits.has(pour.ledger.mix) and pour.ledger.loads.all(load => {
        @fleet.is_away(load.truck)
          and @pours.sum(other => other.ledger.loads.count(it => it.truck == load.truck)) == 1
      })
    })
}

// What a round of work goes by, and what it has to say.
pub data Round {
  now: Moment,
  load_time: LoadTime,
  washout: Washout = 0s,
  least_load: Volume? = none,
  notices: List<Notice> = [],
  has_silent_change: Bool = false,  // The state has to be saved, even if there are no notices.
}

fn Round.say(edit self, take notice: Notice) { @notices.push(notice) }

spec fn Dispatcher.is_fresh(self, now: Moment) -> Bool {
  every pour in @pours { pour.is_fresh(now) }
}

// Answers each line, and then acts on all that's known. Lines that arrive together are all heard
// first, so that nothing is decided on news that the next line replaces.
pub fn Dispatcher.run(edit self, lines: [List<u8>], edit round: Round) {
  // All the concrete that's loaded is in a truck, or has a notice that it was delivered or wasted.
  claim @carried_over(round) == (old self).carried_over(old round)

  // No round leaves a load that's too old to pour, and hasn't been marked for dumping.
  claim @is_fresh(round.now) and round.now == old round.now

  // Nor does any leave an order that can't be finished, and hasn't been warned of.
  claim @has_warned_of_shortfalls(old round.least_load)

  for line in lines { @hear(line, edit round) }
  @plan(edit round)
}

// Returns when the newest load in a truck was made, or none if the trucks are all empty.
pub fn Dispatcher.last_made(self) -> Moment? {
  @pours.flat_map(pour => pour.ledger.loads.map(load => load.made)).max()
}

pub fn Dispatcher.trucks_too_small_for(self, least_load: Volume?) -> List<Name> {
  @fleet.too_small_for(least_load)
}

// Carries on by a clock that has been set back.
pub fn Dispatcher.set_clock_back(edit self, edit round: Round) {
  claim @carried_over(round) == (old self).carried_over(old round)

  // No load can be given a Direction again, and only one that has begun unloading may be poured.
  claim every pour in @pours {
    every load in pour.ledger.loads {
      not load.is_age_known and (load.stage.is_marked_for_dumping() or load.stage is :unloading(_))
    }
  }

  // Not even that one, if its site has stalled, or has stopped with its order still open.
  claim every pour in @pours {
    if pour.activity is :stalled or (pour.activity is :stopped and not pour.is_closed) {
      every load in pour.ledger.loads { load.stage.is_marked_for_dumping() }
    }
  }

  longest_drive = @pours.map(pour => 1m * pour.ledger.site.drive).max() else 0s
  @fleet.set_clock_back(round.now, longest_drive)
  for edit pour in @pours {
    pour.set_clock_back(round.now)
    mark_if_old(edit pour, :all_loads, round.now, edit round)
  }
}

// Returns the `index` of a load's pour, and its `load_index` among that pour's loads.
fn Dispatcher.find_load(self, number: Int) -> (Size, Size)? {
  claim if result is some((index, load_index)) {
    index < @pours.size
      and load_index < @pours[index].ledger.loads.size
      and @pours[index].ledger.loads[load_index].number == number
  }

  claim if result is none {
    every pour in @pours {
      every load in pour.ledger.loads { load.number != number }
    }
  }

  for index, pour in @pours {
    if pour.ledger.loads.find_where(load => load.number == number) is some(load_index) {
      return (index, load_index)
    }
  }

  none
}

fn Dispatcher.find_pour(self, order: Name) -> Size? {
  claim if result is some(index) { index < @pours.size and @pours[index].order == order }
  claim if result is none {
    every pour in @pours { pour.order != order }
  }

  @pours.find_where(pour => pour.order == order)
}
