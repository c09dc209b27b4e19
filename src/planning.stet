// What the worker does by itself, after every report and as time passes: the steps of a round, and
// which pour gets the bay.
part of dispatcher

fn Dispatcher.plan(edit self, edit round: Round) {
  claim @carried_over(round) == (old self).carried_over(old round)
  claim @has_warned_of_shortfalls(round.least_load)

  // Time alone never frees the bay, or empties a truck.
  claim @in_bay() >= (old self).in_bay()
  claim every truck: Name { @loads_in(truck) >= (old self).loads_in(truck) }

  @notice_stalls(edit round)
  @mark_old_loads(edit round)
  @warn_of_reach(edit round)
  @send_held_loads(edit round)
  @assign_bay(edit round)
  @withdraw_offers(edit round)
  @offer_spare_loads(edit round)
  @warn_of_gaps(edit round)
  @warn_of_shortfalls(edit round)
  @warn_of_silent_bay(edit round)
  @complete_pours(edit round)
}

fn Dispatcher.send_held_loads(edit self, edit round: Round) {
  claim @carried_over(round) == (old self).carried_over(old round)
  claim @carries_same(old self)
  claim if (old self).is_fresh(round.now) { @is_fresh(round.now) }

  for edit pour in @pours {
    if not pour.takes_loads() { continue }
    for load_index in 0..pour.ledger.loads.size {
      if pour.ledger.loads[load_index].stage is :held
          and pour.ledger.send(load_index, round.now) is some(direction) {
        round.say(:send(Send(pour.order, direction)))
      }
    }
  }
}

fn Dispatcher.assign_bay(edit self, edit round: Round) {
  claim @carried_over(round) == (old self).carried_over(old round)

  // The pour that was chosen gets the load, with its mix's age limit, in the next truck in line.
  claim match (old self).next_pour(old round) {
    none => round.notices.size == old round.notices.size
    some(index) => round.notices.size == old round.notices.size + 1
      and round.notices.last() is some(:load(told))
      and told.order == (old @pours)[index].order
      and told.mix == (old @pours)[index].ledger.mix
      and told.use_by == round.now + (old self).keeps_for((old @pours)[index])
      and (old @fleet).is_next(told.truck, round.now)
      and (old @fleet).capacity(told.truck) is some(capacity)
      and told.m3 == batch.size(capacity, (old @pours)[index].ledger.room(), round.least_load)
  }

  // The bay is never told to make less than the least load.
  claim if round.notices.size > old round.notices.size and round.least_load is some(least) {
    round.notices.last() is some(:load(told)) and told.m3 >= least
  }

  // A truck is only told to load if the bay is free and the truck is empty, and it then has both.
  claim (identical(self, old self) and round.notices.size == old round.notices.size)
    or (round.notices.size == old round.notices.size + 1
      and round.notices.last() is some(:load(told))
      and @has_started(told.truck, old self))

  claim if (old self).is_fresh(round.now) { @is_fresh(round.now) }

  index = @next_pour(round) else return

  (truck, capacity) = @fleet.take_next(round.now)
  age_limit = 1m * @age_limit(@pours[index])
  @loads_made += 1
  edit pour = @pours[index]

  // allow(slow-guard): it adds up one order's loads, once for each truck that is loaded.
  load = pour.ledger.start_load(
    @loads_made, truck, capacity, round.now, round.load_time, age_limit, round.least_load,
  )
  round.say(:load(LoadTruck(pour.order, load)))
}

// Returns the position of the pour that should have a truck loaded now.
fn Dispatcher.next_pour(self, round: Round) -> Size? {
  claim if result is some(index) {
    @in_bay() == 0 and index < @pours.size and @needs_load(@pours[index], round)
  }

  // The load will still be good when its site is ready for it.
  claim if result is some(index) {
    round.now + @keeps_for(@pours[index]) >= @runs_dry(@pours[index], round)
  }

  // A pour under way that needs a load now, and could pour it in time, gets the truck or loses it
  // to another that's under way.
  claim every pour in @pours {
    if @in_bay() == 0
        and @fleet.has_truck_at_plant()
        and @is_running(pour, round)
        and @is_due(pour, @runs_dry(pour, round), round) {
      result is some(index) and is_under_way(@pours[index])
    }
  }

  // A new pour only starts beside one that's under way if another truck is back in time for that,
  // and there's a schedule that feeds them all.
  claim if result is some(index) and not is_under_way(@pours[index]) {
    every pour in @pours {
      if @is_running(pour, round) {
        any truck in @supply(round).trucks[1..] {
          truck.back <= @runs_dry(pour, round) - round.lead_time(pour) - 5m
        }
      }
    }
  }

  claim if result is some(index)
      and not is_under_way(@pours[index])
      and @pours.any(pour => @is_running(pour, round)) {
    any demand in @demands(round) {
      demand.pour == index and @supply(round).has_room_for(bay.under_way(@demands(round)), demand)
    }
  }

  // A load that can't be replaced until it's dumped has a truck left for it too.
  claim if result is some(index) and not is_under_way(@pours[index]) {
    every pour in @pours {
      if @awaits_replacement(pour, round) {
        any truck in @supply(round).trucks[1..] {
          truck.back <= max(@runs_dry(pour, round) - round.lead_time(pour) - 5m, round.now)
        }
      }
    }
  }

  if @bay_busy_until() is not none or not @fleet.has_truck_at_plant() { return none }
  (demands, supply) = (@demands(round), @supply(round))
  chosen = try bay.choose(demands, supply)
  if chosen.is_under_way { return chosen.pour }

  replacements = @pours.flat_map(pour => @replacements(pour, round))
  needed = replacements + bay.under_way(demands).map(demand => demand.due)
  if not replacements.is_empty() and not supply.after_one().has_trucks_by(needed) { return none }

  prove every time in replacements {
    any truck in supply.trucks[1..] { truck.back <= time }
  }

  prove every pour in @pours {
    if @awaits_replacement(pour, round) {
      replacements.has(max(@runs_dry(pour, round) - round.lead_time(pour) - 5m, round.now))
    }
  }

  chosen.pour
}

// Returns when the truck in the bay should be out, which may be past, or none if the bay is free.
fn Dispatcher.bay_busy_until(self) -> Moment? {
  claim (result is none) == (@in_bay() == 0)

  for pour in @pours {
    for load in pour.ledger.loads {
      if load.stage is :loading(ready) { return ready }
      if load.stage is :marked_in_bay { return load.use_by }
    }
  }

  none
}

// The bay, and every truck that's at the plant or can be expected back.
fn Dispatcher.supply(self, round: Round) -> Supply {
  claim result.load_time == round.load_time and result.bay_free >= round.now
  claim if @in_bay() == 0 { result.bay_free == round.now }
  claim every k in 1..result.trucks.size { result.trucks[k - 1].back <= result.trucks[k].back }

  // It counts on no more trucks than there are, and only those at the plant are back already.
  claim result.trucks.size <= @fleet.empty_count() + @pours.sum(pour => pour.ledger.loads.size)
  claim if has_future(round.now) {
    result.trucks.count(truck => truck.back <= round.now) == @fleet.waiting_count()
  }

  // The first is the one that would be loaded.
  claim if @fleet.has_truck_at_plant() {
    result.trucks.size > 0 and result.trucks[0].back <= round.now
  }

  claim every name: Name {
    if @fleet.is_next(name, round.now) and has_future(round.now) {
      result.trucks.first()?.capacity == @fleet.capacity(name)
    }
  }

  claim every truck in result.trucks { @is_expected(truck, round) }

  var trucks = @fleet.empty_trucks(round.now, round.washout)
  for pour in @pours {
    if not pour.takes_loads() { continue }
    for turn in Forecast(pour, pour.ledger.loads, round.now).turns {
      trucks.push(@truck_after(turn, pour, round))
    }
  }

  bay_free = max(@bay_busy_until() else round.now, round.now)
  Supply { bay_free, load_time: round.load_time, trucks: trucks.sorted_by(truck => truck.rank()) }
}

// The truck that has this turn at a site, as one that will come back to the plant.
fn Dispatcher.truck_after(self, turn: Turn, pour: Pour, round: Round) -> Incoming {
  @fleet.incoming(turn.truck, turn.ends + round.washout + 1m * pour.ledger.site.drive)
}
