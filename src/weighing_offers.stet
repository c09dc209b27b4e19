// Whether a pour under way is better off without a spare load. The coming day is played forward
// with it and without it, and the pour that's due first gets each truck.
part of dispatcher

// A forecast's times are rounded, so a smaller difference than this may be none at all.
const least_difference = 1s

fn Dispatcher.is_worse_off_with(self, index: Size, spare: Load, round: Round) -> Bool {
  pour = @pours[index]
  loads = pour.ledger.loads + [spare]
  Forecast { turns, gaps, .. } = Forecast(pour, loads, round.now)
  if gaps.is_empty() { return false }

  // A pour that's out of the plant's reach has no demand, and nothing else to wait for.
  var demands = bay.under_way(@demands(round)), supply = @supply(round)
  own = demands.find_where(demand => demand.pour == index) else return false
  without = @time_dry(own, pour.ledger.loads, demands, supply, round)

  turn = turns.first_where(turn => turn.load == spare.number) else panic("the site would pour it")
  supply.trucks.push(@truck_after(turn, pour, round))
  demands[own].room -= spare.volume
  @time_dry(own, loads, demands, supply, round) >= without + least_difference
}

// How long the pour of `demands[own]` would be dry in all, with these loads and the rest of its
// order from the plant.
fn Dispatcher.time_dry(
  self,
  own: Size,
  take loads: List<Load>,
  take demands: List<Demand>,
  supply: Supply,
  round: Round,
) -> Duration {
  pour = @pours[demands[own].pour]
  end = round.now + bay.horizon
  var trucks = Heap.of(supply.trucks, bay.goes_before), bay_free = supply.bay_free

  // Fresh loads first go into the gaps among `loads`. After those, each is simply late or in time.
  var has_gap_to_fill = true, lateness = 0s
  while demands[own].room > 0 {
    truck = trucks.pop(bay.goes_before) else break
    soonest = max(bay_free, truck.back)
    if has_gap_to_fill {
      needed = @runs_dry_with(pour, loads, soonest, round)
      has_gap_to_fill = needed < Forecast(pour, loads, round.now).dry_at
      demands[own].move_to(needed - round.time_to_site(pour) - bay.margin)
    }

    if soonest > end { break }
    next = demands.find_min_by(demand => (demand.room == 0, demand.rank()))
      else panic("the pour's own demand is there")
    edit demand = demands[next]
    slot = max(soonest, demand.earliest)
    if next == own and has_gap_to_fill {
      volume = Volume.of(batch.size(truck.capacity, demand.room, round.least_load))
        else panic("the order has room")
      loads.push(@fresh_load(pour, loads, volume, max(slot, demand.due), round))
    } else if next == own {
      lateness += demand.lateness(slot)
    }

    (rest, back) = demand.after(truck.capacity, slot, round.load_time)
    (demand, bay_free) = (rest, slot + round.load_time)
    trucks.push(Incoming { ..truck, back }, bay.goes_before)
  }

  if demands[own].room > 0 { lateness += demands[own].lateness(end) }
  for gap in Forecast(pour, loads, round.now).gaps { lateness += (gap.until else end) - gap.from }
  lateness
}
