// Plays the coming hours forward, to see whether the bay and the trucks can feed a set of pours.
//
// The bay follows the same trial, load by load. So the order of the loads mustn't depend on when
// the trial is made, or the bay would work a different day from the one that was tried out.
part of bay

// How far ahead every load has to find a truck waiting. That's several round trips, so a shortage
// of trucks will show.
const lookahead = 4h

// Loading early can hide a slight overload for longer than that. So the trial goes on, to see that
// no pour would run dry, or lose its margin to a new one.
pub const horizon = 24h

// How much sooner than it has to a run of loads begins. One that began at the last moment would
// fall behind with the first report that took a second.
const head_start = 1m

// A pour in a trial. `turn` is its next load's place in the line for the bay, and `start_by` is the
// latest that a first load may go in.
data Entry { demand: Demand, turn: Moment, start_by: Moment? = none }

fn Entry.new(demand: Demand) -> Entry { Entry { demand, turn: demand.target() } }

fn Entry.rank(self) -> (Moment, Bool, (Moment, Size)) {
  (@turn, not @demand.is_under_way, @demand.rank())
}

// A load that should go into the bay by `target`, and can at `slot`.
data Step { pour: Size, is_first: Bool, target: Moment, slot: Moment }

type Shortage = trucks | bay

// The loads in their order. If there's a shortage, they end with the one that it held up.
data Trial { steps: List<Step> = [], shortage: Shortage? = none }

// Returns the position in the line of the load that goes next. That's the first, unless it can't be
// made yet, and would then hold up one that could have gone ahead of it.
fn next_in(line: [Entry], load_time: Duration) -> Size {
  first = line[0].demand
  var slot = first.earliest, ahead: Size? = none
  for index in 1..line.size {
    earliest = line[index].demand.earliest
    if earliest >= slot + load_time * 2 { break }
    if ahead is none and earliest < first.earliest and earliest + load_time <= first.target() {
      ahead = index
    }

    slot = max(slot + load_time, earliest)
    if slot > line[index].turn and ahead is some(position) { return position }
  }

  0
}

pub fn goes_before(truck: Incoming, other: Incoming) -> Bool { truck.rank() < other.rank() }

spec fn is_waiting(demand: Demand, line: [Entry]) -> Bool {
  any entry in line { entry.demand == demand }
}

// Gives each load the earliest slot that it could have.
fn Supply.try_out(self, take line: List<Entry>) -> Trial {
  claim if result.shortage is none {
    any schedule: Schedule {
      @feeds((old line).map(entry => entry.demand), schedule.loads)
    }
  }

  var trial = Trial {}, trucks = Heap.of(@trucks, goes_before), bay_free = @bay_free
  spec var loads = List<Loading>()
  loop {
    invariant trial.shortage is none
    invariant @fits(loads)
      and bay_free
        == if loads.is_empty() { @bay_free } else { loads[loads.size - 1].slot + @load_time }
    invariant every truck: Incoming { @spare(truck, loads) == trucks.items().count_of(truck) }
    invariant every entry in old line {
      @meets(entry.demand, loads) or is_waiting(entry.demand, line)
    }

    invariant every load in loads { @meets(load.rest(), loads) or is_waiting(load.rest(), line) }

    line.retain(entry => entry.demand.room > 0 and entry.demand.due <= @bay_free + horizon)
    if line.is_empty() {
      spec schedule = Schedule { loads }
      prove @feeds((old line).map(entry => entry.demand), schedule.loads)
      return trial
    }

    line.sort_by(entry => entry.rank())

    // Loads that fall due together never need more than a turn in the bay for each pour. To load
    // any earlier would be to hide a real shortage in a line of trucks at the site.
    most_early = @load_time * line.size
    edit next = line[next_in(line, @load_time)]
    truck = trucks.pop(goes_before) else return Trial { shortage: :trucks }
    demand = copy next.demand
    slot = max(max(demand.earliest, demand.due - most_early), max(bay_free, truck.back))
    target = demand.target()
    trial.steps.push(Step { pour: demand.pour, is_first: not demand.is_under_way, target, slot })

    last_chance: Moment? = if demand.is_under_way { demand.due + margin } else { next.start_by }
    is_truck_late = truck.back > max(target, next.turn) and demand.due <= @bay_free + lookahead
    if is_truck_late { return Trial { ..trial, shortage: :trucks } }
    if last_chance is some(time) and slot > time { return Trial { ..trial, shortage: :bay } }

    spec loads = loads + [Loading { demand, truck, slot }]
    bay_free = slot + @load_time
    (rest, back) = demand.after(truck.capacity, slot, @load_time)
    next = Entry(rest)
    trucks.push(Incoming { ..truck, back }, goes_before)
  }
}

// Whether only a new pour gives up any margin, and only until another starts, since by then it's
// under way. `before` is the trial without it.
fn Trial.keeps_margins(self, before: Trial, newcomer: Size) -> Bool {
  var newest = newcomer
  for step in @steps {
    if step.is_first { newest = step.pour }
    if step.is_first or step.slot <= step.target or newest == step.pour == newcomer { continue }

    was_as_late = before.steps.any(was => {
      was.pour == step.pour and was.target == step.target and was.slot >= step.slot
    })

    if not was_as_late { return false }
  }

  true
}

// Returns the pour whose load has to go in now, for its own sake or to make room for the rest.
fn Trial.load_now(self, now: Moment, load_time: Duration) -> Size? {
  first = try @steps.first()
  last = @steps[@steps.size - 1]
  var latest = max(last.target, last.slot) + load_time
  for step in reverse @steps[1..] {
    latest = max(min(step.target, latest - load_time), step.slot)
  }

  is_in_the_way = @steps.size > 1 and latest - load_time < now + head_start
  if first.slot <= now and (first.target <= now or is_in_the_way) { first.pour } else { none }
}
