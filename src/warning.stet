// Logs each gap that threatens a pour, each order that's out of reach or can't be finished, and
// each load that's overdue in the bay. Each is logged once, while someone may still be able to
// help.
part of dispatcher

// Records a warning. Returns whether it's new, and so has to be logged.
fn raise(edit pour: Pour, warning: Warning) -> Bool {
  if pour.warnings.has(warning) { return false }
  pour.warnings.push(warning)
  true
}

// Lets a warning that has ceased to be true be logged again. That has to be saved even if there's
// nothing to say, as in a run with a quicker bay or a smaller least load.
fn lift(edit pour: Pour, warning: Warning, edit round: Round) {
  if not pour.warnings.has(warning) { return }
  pour.warnings.retain(other => other != warning)
  round.has_silent_change = true
}

// Drops the warnings that can't come up again, so that a long pour doesn't pile them up.
fn forget_past_warnings(edit pour: Pour) {
  pour.warnings.retain(warning => match warning {
    :gap(after) => after >= pour.ledger.delivered
    :bay_overdue(number) => pour.ledger.loads.any(load => load.number == number)
    :out_of_reach | :too_little_left => true
  })
}

fn Dispatcher.warn_of_gaps(edit self, edit round: Round) {
  claim @carried_over(round) == (old self).carried_over(old round)
  claim @carries_same(old self)
  claim if (old self).is_fresh(round.now) { @is_fresh(round.now) }

  next_loads = @next_loads(round)
  for index, edit pour in @pours {
    invariant round.net_loaded() == (old round).net_loaded()

    if not pour.takes_loads() { continue }
    forget_past_warnings(edit pour)
    for gap in threatened_gaps(pour, next_loads.get(index), round) {
      invariant round.net_loaded() == (old round).net_loaded()

      if raise(edit pour, :gap(gap.after)) { round.say(gap_notice(pour, gap)) }
    }
  }
}

// When a site needs its next load from the plant, and when that could be there.
data NextLoad { needed: Moment, arrives: Moment }

// The next load of each pour under way that has a truck in sight, by the pour's position.
fn Dispatcher.next_loads(self, round: Round) -> Map<Size, NextLoad> {
  slots = @supply(round).slots()
  var by_pour = Map<Size, NextLoad>()
  for rank, demand in bay.under_way(@demands(round)) {
    slot = slots.get(rank) else break
    pour = @pours[demand.pour]
    arrives = slot + round.time_to_site(pour)
    by_pour[demand.pour] = NextLoad { needed: @runs_dry(pour, round), arrives }
  }

  by_pour
}

// The gaps before, between and after the loads on the way, apart from one that the next load to be
// made will be in time for.
fn threatened_gaps(pour: Pour, next: NextLoad?, round: Round) -> List<Gap> {
  expected = Forecast(pour, pour.ledger.loads, round.now)
  Forecast { turns, gaps: between, dry_at, poured } = expected
  var gaps =
    between.filter(gap => not (next is some(load) and load.arrives <= load.needed == gap.from))
  if turns.first() is some(first) and is_late_start(pour, first, round) {
    gaps.insert(0, Gap {
      after: pour.delivered_before,
      from: pour.free_since,
      until: first.arrives,
    })
  }

  if expected.unmet(pour) == 0 { return gaps }

  until = next?.arrives
  is_late = if poured == pour.delivered_before {
    round.now + round.time_to_site(pour) > dry_at
      or not batch.is_enough(expected.unmet(pour), round.least_load)
  } else {
    not (until is some(arrives) and arrives <= dry_at)
  }

  if is_late { gaps + [Gap { after: poured, from: dry_at, until }] } else { gaps }
}

// Whether this is the turn of a first load that's still to arrive, and won't by the start. An order
// for now that was loaded at once couldn't have been quicker, so it's only late if it's held up.
fn is_late_start(pour: Pour, first: Turn, round: Round) -> Bool {
  load = pour.ledger.loads.first_where(load => load.number == first.load)
    else panic("a turn is for one of the pour's loads")
  if pour.has_had_delivery() or load.stage is not :loading(_) | :driving(_) { return false }

  // A load that left the plant before the drive time was cut isn't held up by that.
  var drive = 1m * pour.ledger.site.drive
  if load.stage is :driving(Trip { from: :plant, planned: some(planned), .. }) {
    drive = max(drive, planned)
  }

  trip = round.load_time + drive
  first.arrives
    > pour.free_since + if load.made == pour.free_since { trip + bay.margin } else { 0s }
}

fn gap_notice(pour: Pour, gap: Gap) -> Notice {
  order = pour.order
  if gap.after == pour.delivered_before { return :start_delayed(AboutOrder { order }) }
  :gap_threatened(ThreatenedGap { order, after_m3: gap.after, from: gap.from, until: gap.until })
}

fn Dispatcher.warn_of_reach(edit self, edit round: Round) {
  claim @carried_over(round) == (old self).carried_over(old round)
  claim @carries_same(old self)
  claim if (old self).is_fresh(round.now) { @is_fresh(round.now) }

  for index in 0..@pours.size {
    is_in_reach = @is_in_reach(@pours[index], round)
    warn_if_out_of_reach(edit @pours[index], is_in_reach, edit round)
  }
}

fn warn_if_out_of_reach(edit pour: Pour, is_in_reach: Bool, edit round: Round) {
  if is_in_reach {
    lift(edit pour, :out_of_reach, edit round)
  } else if not (pour.is_complete() or pour.is_closed) and raise(edit pour, :out_of_reach) {
    round.say(:out_of_reach(AboutOrder { order: pour.order }))
  }
}

// In hundredths of a cubic meter.
spec fn still_needed(ledger: Ledger) -> Int {
  ledger.ordered.units
    - ledger.delivered.units
    - ledger.on_the_way()
    + ledger.loads.sum(load => if load.stage.is_marked_for_dumping() {
      load.volume.units
    } else {
      0
    })
}

spec fn is_unfinishable(pour: Pour, least_load: Volume?) -> Bool {
  not pour.is_closed and least_load is some(least) and 0 < still_needed(pour.ledger) < least.units
}

spec fn Dispatcher.has_warned_of_shortfalls(self, least_load: Volume?) -> Bool {
  every pour in @pours {
    pour.warnings.has(:too_little_left) == is_unfinishable(pour, least_load)
  }
}

fn Dispatcher.warn_of_shortfalls(edit self, edit round: Round) {
  claim @has_warned_of_shortfalls(round.least_load)
  claim @carried_over(round) == (old self).carried_over(old round)
  claim @carries_same(old self)
  claim if (old self).is_fresh(round.now) { @is_fresh(round.now) }

  for edit pour in @pours { warn_if_too_little_left(edit pour, edit round) }
}

fn warn_if_too_little_left(edit pour: Pour, edit round: Round) {
  claim pour.warnings.has(:too_little_left) == is_unfinishable(pour, round.least_load)
  claim if pour.warnings.has(:too_little_left) and not (old pour).warnings.has(:too_little_left) {
    round.notices.size == old round.notices.size + 1
      and round.notices.last() is some(:too_little_left(told))
      and told.order == pour.order
      and told.m3.units == still_needed(pour.ledger)
  } else {
    round.notices.size == old round.notices.size
  }

  if not pour.is_closed
      and Volume.of(pour.ledger.room_after_dumps()) is some(m3)
      and not batch.is_enough(m3, round.least_load) {
    if raise(edit pour, :too_little_left) {
      round.say(:too_little_left(TooLittleLeft { order: pour.order, m3 }))
    }
  } else {
    lift(edit pour, :too_little_left, edit round)
  }
}

fn Dispatcher.warn_of_silent_bay(edit self, edit round: Round) {
  claim identical(self, Dispatcher { ..old self, pours: @pours })
  claim @pours.size == old @pours.size and every index, was in old @pours {
    identical(@pours[index], Pour { ..was, warnings: @pours[index].warnings })
  }

  claim round.net_loaded() == (old round).net_loaded()
  claim @carried_over(round) == (old self).carried_over(old round)
  claim @carries_same(old self)
  claim if (old self).is_fresh(round.now) { @is_fresh(round.now) }
  claim if (old self).has_warned_of_shortfalls(round.least_load) {
    @has_warned_of_shortfalls(round.least_load)
  }

  for edit pour in @pours { warn_if_overdue(edit pour, edit round) }
}

fn warn_if_overdue(edit pour: Pour, edit round: Round) {
  load = pour.ledger.loads.first_where(load => load.stage.is_in_bay()) else return
  if round.now <= load.made + round.load_time + bay_allowance { return }

  overdue = BayOverdue { load: load.number, truck: load.truck }
  if raise(edit pour, :bay_overdue(overdue.load)) { round.say(:bay_overdue(overdue)) }
}
