// Finds each new pour a place among the loads of the others, so that the bay can make room for it.
part of bay

// How long before its first load is due a new pour is given its place.
const notice = 1h

// How long after its start a pour's first load may arrive, when there's no real shortage.
const grace = 15m

// The places that are tried for a first load, as turns in the bay after it's due, or before.
// They're tried again in every round, so the far ones only have to set the bay to making room.
const turns_back = [0, -1, -2, -4, 1, 2, 3, 4, 8, 16]

// The latest that a first load can go into the bay, and arrive within the grace.
fn Demand.promised_by(self) -> Moment { @due + margin + grace }

// Plans the loads of the pours under way, and of as many of the new ones as fit beside them.
fn Supply.plan(self, demands: [Demand]) -> Trial {
  var line = under_way(demands).map(demand => Entry(demand))
  var plan = @try_out(line), has_latecomer = false
  newcomers = demands.filter(demand => not demand.is_under_way and demand.due <= @bay_free + notice)
  for newcomer in newcomers.sorted_by(demand => demand.rank()) {
    // Room is made for one late pour at a time.
    start_by = if has_latecomer { max(newcomer.promised_by(), @bay_free) } else { none }
    if @find_place(line, plan, newcomer, start_by) is some((entry, trial)) {
      has_latecomer = has_latecomer or entry.start_by != newcomer.promised_by()
      line.push(entry)
      plan = trial
    } else if line.is_empty() and @is_too_small_for(newcomer) {
      return @try_out([Entry { ..Entry(newcomer), turn: max(newcomer.target(), @bay_free) }])
    }
  }

  plan
}

// Returns the first place in the line where a new pour fits, and the trial with it there. Making
// room in the bay is no help to a pour that's short of trucks.
fn Supply.find_place(
  self,
  line: [Entry],
  before: Trial,
  newcomer: Demand,
  start_by: Moment?,
) -> (Entry, Trial)? {
  for turns in turns_back {
    turn = max(newcomer.target(), @bay_free) + @load_time * turns
    if turn < @bay_free or (start_by is some(latest) and turn > latest) { continue }

    entry = Entry { demand: newcomer, turn, start_by }
    trial = @try_out(line + [entry])
    if trial.shortage is some(:trucks) { break }
    if trial.shortage is some(:bay) or not trial.keeps_margins(before, newcomer.pour) { continue }

    // The pours that are placed after it may hold it up, but not beyond its promise.
    first = trial.steps.first_where(step => step.pour == newcomer.pour)
      else panic("a pour that has been given notice is within the lookahead")
    return (Entry { ..entry, start_by: max(first.slot, newcomer.promised_by()) }, trial)
  }

  none
}
