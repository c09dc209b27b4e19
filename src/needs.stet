// What each order needs from the plant, and when.
//
// There are three measures of how much, and each is at least as large as the one before:
// - `Ledger.room` counts on every load in a truck. Use it for a load that's made or taken now,
//   since any more could exceed the order.
// - `Ledger.room_after_dumps` leaves out the loads that are marked for dumping. Use it for what the
//   office is told is left, since it rests on no forecast.
// - `Forecast.unmet` leaves out every load that the site isn't expected to pour. Use it to plan
//   ahead, since those will have to be replaced.
part of dispatcher

// From going into the bay until arriving at the site.
fn Round.time_to_site(self, pour: Pour) -> Duration { @load_time + 1m * pour.ledger.site.drive }

fn Dispatcher.age_limit(self, pour: Pour) -> Minutes {
  @age_limits.get(pour.ledger.mix) else panic("an order is only taken for a known mix")
}

// Whether fresh concrete can get to a site within its age limit, even if the bay is a little slow.
fn is_within_reach(drive: Minutes, age_limit: Minutes, load_time: LoadTime) -> Bool {
  load_time + bay_allowance + 1m * drive <= 1m * age_limit
}

fn Dispatcher.is_in_reach(self, pour: Pour, round: Round) -> Bool {
  is_within_reach(pour.ledger.site.drive, @age_limit(pour), round.load_time)
}

// Whether the plant could make a load for this order now, given the bay and a truck.
fn Dispatcher.can_load_now(self, pour: Pour, round: Round) -> Bool {
  @can_supply(pour, round) and batch.is_enough(pour.ledger.room(), round.least_load)
}

// Whether it could now, or once the loads that the site won't pour are dumped or redirected.
fn Dispatcher.can_load_sooner_or_later(self, pour: Pour, round: Round) -> Bool {
  @can_supply(pour, round)
    and batch.is_enough(Forecast(pour, pour.ledger.loads, round.now).unmet(pour), round.least_load)
}

fn Dispatcher.can_supply(self, pour: Pour, round: Round) -> Bool {
  pour.takes_loads() and @is_in_reach(pour, round)
}
