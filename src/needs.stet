// What each order needs from the plant, and when.
//
// There are three measures of how much, and each is at least as large as the one before:
// - `Ledger.room` counts on every load in a truck. Use it for a load that's made or taken now,
//   since any more could exceed the order.
// - `Ledger.room_after_dumps` leaves out the loads that are marked for dumping. Use it for what the
//   office is told is left, since it rests on no forecast.
// - `Forecast.unmet` leaves out every load that the site isn't expected to pour. Use it to plan
//   ahead, since those will have to be replaced.
part of dispatcher

// From going into the bay until arriving at the site.
fn Round.time_to_site(self, pour: Pour) -> Duration { @load_time + 1m * pour.ledger.site.drive }

fn Dispatcher.age_limit(self, pour: Pour) -> Minutes {
  @age_limits.get(pour.ledger.mix) else panic("an order is only taken for a known mix")
}

// Whether fresh concrete can get to a site within its age limit, even if the bay is a little slow.
fn is_within_reach(drive: Minutes, age_limit: Minutes, load_time: LoadTime) -> Bool {
  load_time + bay_allowance + 1m * drive <= 1m * age_limit
}

fn Dispatcher.is_in_reach(self, pour: Pour, round: Round) -> Bool {
  is_within_reach(pour.ledger.site.drive, @age_limit(pour), round.load_time)
}

// Whether the plant could make a load for this order now, given the bay and a truck.
fn Dispatcher.can_load_now(self, pour: Pour, round: Round) -> Bool {
  @can_supply(pour, round) and batch.is_enough(pour.ledger.room(), round.least_load)
}

// Whether it could now, or once the loads that the site won't pour are dumped or redirected.
fn Dispatcher.can_load_sooner_or_later(self, pour: Pour, round: Round) -> Bool {
  @can_supply(pour, round)
    and batch.is_enough(Forecast(pour, pour.ledger.loads, round.now).unmet(pour), round.least_load)
}

fn Dispatcher.can_supply(self, pour: Pour, round: Round) -> Bool {
  pour.takes_loads() and @is_in_reach(pour, round)
}

// The pours that need another load, and when.
fn Dispatcher.demands(self, round: Round) -> List<Demand> {
  // No pour is left out, and none is there twice.
  claim every index, pour in @pours {
    if @needs_load(pour, round) {
      any demand in result { demand.pour == index }
    }
  }

  claim every k in 1..result.size { result[k - 1].pour < result[k].pour }
  claim every demand in result {
    @pours.get(demand.pour) is some(pour)
      and @needs_load(pour, round)
      and @is_demand_of(demand, pour, @runs_dry(pour, round), round)
      and demand.time_per_m3 == pour.pace.time_for(1)
  }

  var demands = List<Demand>()
  for index, pour in @pours {
    if not @can_load_now(pour, round) { continue }

    turn = @runs_dry(pour, round)
    time_to_site = round.time_to_site(pour)
    demands.push(Demand {
      pour: index,
      is_under_way: pour.is_under_way(),
      due: turn - time_to_site - bay.margin,
      earliest: earliest_load(turn, time_to_site, @age_limit(pour)),
      room: pour.ledger.room(),
      time_per_m3: pour.pace.time_for(1),
      journey: 2m * pour.ledger.site.drive + round.washout,
      least_load: round.least_load,
    })
  }

  demands
}

// The soonest that a load may go into the bay, if its site will be ready for it at `turn`.
fn earliest_load(turn: Moment, time_to_site: Duration, age_limit: Minutes) -> Moment {
  require time_to_site + bay_allowance <= 1m * age_limit

  // It's still good at its turn, and for the margin after that.
  claim result + 1m * age_limit >= turn + 5m

  // That never makes it late.
  claim result <= turn - time_to_site

  min(turn - 1m * age_limit + bay.margin, turn - time_to_site)
}

// When a truck will be needed for each load that a pour under way can't pour. Such a load counts
// against its order until it's dumped or redirected, so the pour's demand leaves it out.
fn Dispatcher.replacements(self, pour: Pour, round: Round) -> List<Moment> {
  claim if @awaits_replacement(pour, round) {
    result.has(max(@runs_dry(pour, round) - round.lead_time(pour) - 5m, round.now))
  }

  if not (pour.is_under_way() and @can_load_sooner_or_later(pour, round)) { return [] }

  // They come after the loads that the order has room for. Room that's too little for a load has no
  // demand either, and may need one more truck once it's added to theirs.
  room = pour.ledger.room()
  expected = Forecast(pour, pour.ledger.loads, round.now)
  var turn = @runs_dry(pour, round)
  var trucks = pour.ledger.loads.count(load => not expected.will_pour(load.number))
  if batch.is_enough(room, round.least_load) {
    turn += pour.pace.time_for(1) * room.units / 100
  } else if room > 0 {
    trucks += 1
  }

  List.filled(trucks, max(turn - round.time_to_site(pour) - bay.margin, round.now))
}

// When a site is forecast to need a load that isn't on its way yet.
fn Dispatcher.runs_dry(self, pour: Pour, round: Round) -> Moment {
  spec expected = Forecast(pour, pour.ledger.loads, round.now)

  // It's a time when the site really has no concrete, and no gap that the plant could help with
  // comes before it.
  claim result == expected.dry_at or any gap in expected.gaps { result == gap.from }
  claim result <= expected.dry_at
  claim every gap in expected.gaps {
    if gap.until is some(until)
        and round.now + round.lead_time(pour) < until
        and @can_take_fresh_load(pour, pour.ledger.loads, round.now, round) {
      result <= gap.from
    }
  }

  @runs_dry_with(pour, pour.ledger.loads, round.now, round)
}

// The same, if the site had these loads and the next couldn't go into the bay before `slot`.
fn Dispatcher.runs_dry_with(self, pour: Pour, loads: [Load], slot: Moment, round: Round) -> Moment {
  Forecast { gaps, dry_at, .. } = Forecast(pour, loads, round.now)
  soonest = slot + round.time_to_site(pour)
  var needed = dry_at
  for gap in gaps {
    if gap.until is some(until)
        and soonest < until
        and @can_take_fresh_load(pour, loads, slot, round) {
      needed = min(needed, gap.from)
    }
  }

  needed
}

// Whether a site would pour a load that went into the bay at `slot`, whichever truck it was in,
// without any of these getting too old behind it.
fn Dispatcher.can_take_fresh_load(
  self,
  pour: Pour,
  loads: [Load],
  slot: Moment,
  round: Round,
) -> Bool {
  capacity = @fleet.largest_capacity() else return false
  unmet = Forecast(pour, loads, round.now).unmet(pour)
  if not batch.is_enough(unmet, round.least_load) { return false }

  // It may be made before or after what can't be poured is dumped, and either could be the larger.
  room = pour.ledger.room_with(loads)
  volume =
    max(batch.size(capacity, room, round.least_load), batch.size(capacity, unmet, round.least_load))
  would_pour(pour, loads, @fresh_load(pour, loads, volume, slot, round), round.now)
}

// An imagined load, to put in a forecast beside these. Its number is one that none of them has.
fn Dispatcher.fresh_load(
  self,
  pour: Pour,
  loads: [Load],
  volume: Volume,
  made: Moment,
  round: Round,
) -> Load {
  Load {
    number: @loads_made + loads.size + 1,
    truck: "any",
    mix: pour.ledger.mix,
    volume,
    made,
    use_by: made + 1m * @age_limit(pour),
    stage: :loading(made + round.load_time),
  }
}
