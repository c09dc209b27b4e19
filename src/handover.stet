// What the planner has to tell the bay about the pours and the trucks. Only claims use this.
part of dispatcher

spec fn is_open_and_working(pour: Pour) -> Bool { pour.activity is :working and not pour.is_closed }

// Whether a site is working, has enough concrete still to come for a load, and can be reached with
// it.
spec fn Dispatcher.needs_load(self, pour: Pour, round: Round) -> Bool {
  is_open_and_working(pour)
    and pour.ledger.delivered.units + pour.ledger.on_the_way() < pour.ledger.ordered.units
    and not (round.least_load is some(least) and pour.ledger.room() < least)
    and round.lead_time(pour) + 5m <= @keeps_for(pour)
}

spec fn is_under_way(pour: Pour) -> Bool {
  pour.ledger.delivered > pour.delivered_before or any load in pour.ledger.loads {
    load.stage is not :marked | :marked_in_bay | :marked_at_plant
  }
}

// From going into the bay until arriving at the site.
spec fn Round.lead_time(self, pour: Pour) -> Duration { @load_time + 1m * pour.ledger.site.drive }

spec fn Dispatcher.keeps_for(self, pour: Pour) -> Duration {
  1m * (@age_limits.get(pour.ledger.mix) else 0)
}

// Whether this is the demand of a pour that will be dry at this time.
spec fn Dispatcher.is_demand_of(
  self,
  demand: Demand,
  pour: Pour,
  dry_at: Moment,
  round: Round,
) -> Bool {
  demand.is_under_way == is_under_way(pour)
    and demand.due == dry_at - round.lead_time(pour) - 5m
    and demand.earliest + @keeps_for(pour) >= dry_at
    and demand.earliest <= dry_at - round.lead_time(pour)
    and demand.earliest <= dry_at - @keeps_for(pour) + 5m
    and demand.room.units
      == pour.ledger.ordered.units - pour.ledger.delivered.units - pour.ledger.on_the_way()
    and demand.journey == 2m * pour.ledger.site.drive + round.washout
    and demand.least_load == round.least_load
}

spec fn Dispatcher.is_running(self, pour: Pour, round: Round) -> Bool {
  is_under_way(pour) and @needs_load(pour, round)
}

// Whether a pour under way has no room for a load, but can't pour one of those that it has, and
// will need another from the plant.
spec fn Dispatcher.awaits_replacement(self, pour: Pour, round: Round) -> Bool {
  is_open_and_working(pour)
    and is_under_way(pour)
    and match round.least_load {
      none => pour.ledger.room() == 0
      some(least) => pour.ledger.room() < least
        and Forecast(pour, pour.ledger.loads, round.now).poured.units + least.units
          <= pour.ledger.ordered.units
    }
    and round.lead_time(pour) + 5m <= @keeps_for(pour)
    and any load in pour.ledger.loads {
      not Forecast(pour, pour.ledger.loads, round.now).will_pour(load.number)
    }
}

// Whether a load that went in now would have no more than its 5 minutes to spare, and either would
// keep for 5 minutes beyond its turn or can't wait any longer.
spec fn Dispatcher.is_due(self, pour: Pour, dry_at: Moment, round: Round) -> Bool {
  last_chance = dry_at - round.lead_time(pour)
  round.now >= last_chance
    or (round.now >= last_chance - 5m and round.now >= dry_at - @keeps_for(pour) + 5m)
}

// Whether a truck can be counted on by then. One with a load is back once a site that's working has
// emptied it, and it has washed out and made the drive.
spec fn Dispatcher.is_expected(self, truck: Incoming, round: Round) -> Bool {
  @fleet.has_empty(truck, round.now, round.washout) or any pour in @pours {
    is_open_and_working(pour) and any turn in Forecast(pour, pour.ledger.loads, round.now).turns {
      truck.back == turn.ends + round.washout + 1m * pour.ledger.site.drive
        and truck.capacity == @fleet.capacity(turn.truck)
    }
  }
}
