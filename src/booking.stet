// Finds each new pour a place among the loads of the others, so that the bay can make room for it.
part of bay

// How long before its first load is due a new pour is given its place.
const notice = 1h

// How long after its start a pour's first load may arrive, when there's no real shortage.
const grace = 15m

// The places that are tried for a first load, as turns in the bay after it's due, or before.
// They're tried again in every round, so the far ones only have to set the bay to making room.
const turns_back = [0, -1, -2, -4, 1, 2, 3, 4, 8, 16]

// How many new pours are given places at once, those that are due first. Each takes several trials
// a round. The rest are still started whenever they're due and fit.
const most_booked = 32

// The latest that a first load can go into the bay, and arrive within the grace.
fn Demand.promised_by(self) -> Moment { @due + margin + grace }

// Plans the loads of the pours under way, and of as many of the new ones as fit beside them.
fn Supply.plan(self, demands: [Demand]) -> Trial {
  running = under_way(demands)
  var newcomers = demands
    .filter(demand => not demand.is_under_way and demand.due <= @bay_free + notice)
    .sorted_by(demand => demand.rank())
  newcomers.truncate(most_booked)

  // With enough for all, an order at the last moment mustn't make one that was booked late.
  if @has_bay_time_for(running + newcomers) {
    by_order = newcomers.sorted_by(demand => (demand.promised_by() < @bay_free, demand.pour))
    (plan, has_trucks) = @book(running, by_order)
    if has_trucks { return plan }
  }

  @book(running, newcomers).0
}

// Whether the bay could keep up with all these pours at once, in trucks of the average size.
fn Supply.has_bay_time_for(self, demands: [Demand]) -> Bool {
  m3_per_load = F64(@trucks.sum(truck => truck.capacity.units)) / F64(100 * @trucks.size)
  m3_per_second = demands.sum(demand => 1.0 / demand.time_per_m3.float_seconds())
  m3_per_second * @load_time.float_seconds() <= m3_per_load
}

// Gives the new pours their places, in this order. Returns the plan, and whether there were trucks
// for them all.
fn Supply.book(self, running: [Demand], newcomers: [Demand]) -> (Trial, Bool) {
  var line = running.map(demand => Entry(demand))
  var plan = @try_out(line), has_trucks = true, has_latecomer = false
  for newcomer in newcomers {
    // Room is made for one late pour at a time.
    start_by = if has_latecomer { max(newcomer.promised_by(), @bay_free) } else { none }
    (entry, trial) = @find_place(line, plan, newcomer, start_by) catch shortage {
      if shortage is :trucks { has_trucks = false }
      if not (line.is_empty() and @is_too_small_for(newcomer)) { continue }

      // It will start all the same, and nothing fits beside it.
      alone = Entry { demand: newcomer, turn: max(newcomer.target(), @bay_free) }
      return (@try_out([alone]), has_trucks)
    }

    has_latecomer = has_latecomer or entry.start_by != newcomer.promised_by()
    line.push(entry)
    plan = trial
  }

  (plan, has_trucks)
}

// Returns the first place in the line where a new pour fits, and the trial with it there. Making
// room in the bay is no help to a pour that's short of trucks.
fn Supply.find_place(
  self,
  line: [Entry],
  before: Trial,
  newcomer: Demand,
  start_by: Moment?,
) -> (Entry, Trial) {
  for turns in turns_back {
    turn = max(newcomer.target(), @bay_free) + @load_time * turns
    if turn < @bay_free or (start_by is some(latest) and turn > latest) { continue }

    entry = Entry { demand: newcomer, turn, start_by }
    trial = @try_out(line + [entry])
    if trial.shortage is some(:trucks) { fail Shortage.trucks }
    if trial.shortage is some(:bay) or not trial.keeps_margins(before, newcomer.pour) { continue }

    // The pours that are placed after it may hold it up, but not beyond its promise.
    first = trial.steps.first_where(step => step.pour == newcomer.pour)
      else panic("a pour that has been given notice is within the horizon")
    return (Entry { ..entry, start_by: max(first.slot, newcomer.promised_by()) }, trial)
  }

  fail Shortage.bay
}
