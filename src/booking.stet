// Finds each new pour a place among the loads of the others, so that the bay can make room for it.
part of bay

// How long before its first load is due a new pour is given its place.
const notice = 1h

// How long after its start a pour's first load may arrive, when there's no real shortage.
const grace = 15m

// The places that are tried for a first load, as turns in the bay after it's due, or before.
// They're tried again in every round, so the far ones only have to set the bay to making room.
const turns_back = [0, -1, -2, -4, 1, 2, 3, 4, 8, 16]

// How many new pours are given places at once, those that are due first. Each takes several trials
// a round. The rest are still started whenever they're due and fit.
const most_booked = 32

// The latest that a first load can go into the bay, and arrive within the grace.
fn Demand.promised_by(self) -> Moment { @due + margin + grace }

// Plans the loads of the pours under way, and of as many of the new ones as fit beside them.
fn Supply.plan(self, demands: [Demand]) -> Trial {
  running = under_way(demands)
  var newcomers = demands
    .filter(demand => not demand.is_under_way and demand.due <= @bay_free + notice)
    .sorted_by(demand => demand.rank())
  newcomers.truncate(most_booked)

  by_due = @book(running, newcomers)
  if by_due.keeps_promises or not @has_bay_time_for(running + newcomers) { return by_due.plan }

  // With enough for all, an order at the last moment mustn't make one that was booked late.
  newcomers.sort_by(demand => (demand.promised_by() < @bay_free, demand.pour))
  by_order = @book(running, newcomers)
  if by_order.has_trucks { by_order.plan } else { by_due.plan }
}

// Whether the bay could keep up with all these pours at once, in trucks of the average size.
fn Supply.has_bay_time_for(self, demands: [Demand]) -> Bool {
  m3_per_load = F64(@trucks.sum(truck => truck.capacity.units)) / F64(100 * @trucks.size)
  m3_per_second = demands.sum(demand => 1.0 / demand.time_per_m3.float_seconds())
  m3_per_second * @load_time.float_seconds() <= m3_per_load
}

// `has_trucks` is whether there were trucks for every new pour, and `keeps_promises` whether each
// one that could still start within its grace will.
data Booking { plan: Trial, has_trucks: Bool = true, keeps_promises: Bool = true }

// Gives the new pours their places, in this order.
fn Supply.book(self, running: [Demand], newcomers: [Demand]) -> Booking {
  var line = running.map(demand => Entry(demand)), has_latecomer = false
  var booking = Booking { plan: @try_out(line) }
  for newcomer in newcomers {
    promised_by = newcomer.promised_by()

    // Room is made for one late pour at a time.
    start_by = if has_latecomer { max(promised_by, @bay_free) } else { none }
    (entry, trial) = @find_place(line, booking.plan, newcomer, start_by) catch shortage {
      if shortage is :trucks { booking.has_trucks = false }
      if promised_by >= @bay_free { booking.keeps_promises = false }
      if not (line.is_empty() and @is_too_small_for(newcomer)) { continue }

      // It will start all the same, and nothing fits beside it.
      alone = Entry { demand: newcomer, turn: max(newcomer.target(), @bay_free) }
      return Booking { ..booking, plan: @try_out([alone]) }
    }

    if entry.start_by != promised_by {
      has_latecomer = true
      if promised_by >= @bay_free { booking.keeps_promises = false }
    }

    line.push(entry)
    booking.plan = trial
  }

  booking
}

// Returns the first place in the line where a new pour fits, and the trial with it there. Making
// room in the bay is no help to a pour that's short of trucks.
fn Supply.find_place(
  self,
  line: [Entry],
  before: Trial,
  newcomer: Demand,
  start_by: Moment?,
) -> (Entry, Trial) {
  for turns in turns_back {
    turn = max(newcomer.target(), @bay_free) + @load_time * turns
    if turn < @bay_free or (start_by is some(latest) and turn > latest) { continue }

    entry = Entry { demand: newcomer, turn, start_by }
    trial = @try_out(line + [entry])
    if trial.shortage is some(:trucks) { fail Shortage.trucks }
    if trial.shortage is some(:bay) or not trial.keeps_margins(before, newcomer.pour) { continue }

    // The pours that are placed after it may hold it up, but not beyond its promise.
    first = trial.steps.first_where(step => step.pour == newcomer.pour)
      else panic("a pour that has been given notice is within the horizon")
    return (Entry { ..entry, start_by: max(first.slot, newcomer.promised_by()) }, trial)
  }

  fail Shortage.bay
}
