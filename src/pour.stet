// One order as it's being poured: its account, and what's known about how the site is working.
part pour_v1

import bytes { Bytes }
import ./ledger { Ledger, Load }
import ./pace { Pace }
import ./units { CubicMeters, Name, Volume }

// The least time that a site may leave a truck standing before it's taken to have stopped.
const least_patience = 15m

// How long after its last load a completed pour can be carried on by a top-up.
const time_to_top_up = 30m

// What a site is doing, whether or not its order is closed. A stalled site has stopped without
// saying so, and is working again as soon as it pours. A stopped one has to report `resumed`.
pub type Activity = working | stalled | stopped

// When a site is due to pour its first load, or that it has poured. Unlike being under way, that
// isn't undone if the load is dumped. Earlier builds didn't save it.
pub type FirstUnloading = due(Moment) | past | unknown

// What the office is only told once. A gap is known by the volume that's poured before it.
pub type Warning = gap(after: CubicMeters) | out_of_reach | too_little_left | bay_overdue(load: Int)

// A time that a site worked, until it reported a stop.
pub data Spell { from: Moment, until: Moment }

// `free_since` is when the site was last ready for more concrete: the start of the pour, the end of
// its latest load, or the end of a stop.
pub data Pour {
  order: Name,
  ledger: Ledger,
  pace: Pace,
  free_since: Moment,
  activity: Activity = :working,
  // A closed order wants no more concrete, however much of it is left.
  is_closed: Bool = false,
  resumed_at: Moment? = none,
  // These have been logged, and aren't again while they're in this list.
  warnings: List<Warning> = [],
  completed_at: Moment? = none,
  last_unloaded: Moment? = none,
  // What the order had been delivered when a late top-up made it a new pour.
  delivered_before: CubicMeters = 0,
  // The spells since the site last finished a load or stalled. Earlier builds didn't save them.
  spells: List<Spell> = [],
  first_unloading: FirstUnloading = :unknown,
}

// Whether loads may be made for it, sent to it and offered to it.
pub fn Pour.takes_loads(self) -> Bool { @activity is :working and not @is_closed }

pub fn Pour.has_had_delivery(self) -> Bool { @ledger.delivered > @delivered_before }

// A pour is under way once it has any concrete, even in the bay, and until then it's new. That
// decides who gets the next truck, and doesn't mean that its site has poured anything.
pub fn Pour.is_under_way(self) -> Bool {
  @has_had_delivery() or @ledger.loads.any(load => not load.stage.is_marked_for_dumping())
}

fn Pour.is_unloading(self) -> Bool { @ledger.loads.any(load => load.stage is :unloading(_)) }

// Returns the start that the site is waiting for, or none once it has poured anything.
fn Pour.awaited_start(self) -> Moment? {
  match @first_unloading {
    :due(start) => start
    :unknown if not (@has_had_delivery() or @is_unloading()) => @free_since
    :unknown | :past => none
  }
}

pub fn Pour.is_complete(self) -> Bool {
  @ledger.loads.is_empty() and (@is_closed or @ledger.delivered == @ledger.ordered)
}

// Whether more concrete for this order would be a new pour.
pub fn Pour.is_over(self, now: Moment) -> Bool {
  claim if @last_unloaded is some(time) { result == (@is_complete() and now > time + 30m) }

  // Earlier builds didn't save that time, but it was no later than either of these.
  ended = @last_unloaded else min(@free_since, @completed_at else now)
  @is_complete() and now > ended + time_to_top_up
}

// Returns the pour that a late top-up begins. A site that has stopped still has to resume.
pub fn Pour.started_again(self, now: Moment) -> Pour {
  Pour {
    ..self,
    free_since: now,
    first_unloading: :due(now),
    resumed_at: none,
    warnings: @warnings.filter(warning => warning is not :gap(_)),
    delivered_before: @ledger.delivered,
  }
}

// A load that began unloading in time may finish, as long as the site keeps pouring, even if its
// order is closed. One whose age isn't known may not begin, or go on after a stop.
pub spec fn Pour.is_good(self, load: Load, time: Moment) -> Bool {
  match (load.stage, @activity) {
    (:unloading(_), :working) => true
    (:unloading(_), :stopped) if @is_closed => time <= load.use_by
    else => time <= load.use_by and load.is_age_known
  }
}

// Whether every load is still good, or its driver has been told to dump it.
pub spec fn Pour.is_fresh(self, now: Moment) -> Bool {
  every load in @ledger.loads { load.stage.is_marked_for_dumping() or @is_good(load, now) }
}

pub fn Pour.must_dump(self, load: Load, now: Moment) -> Bool {
  claim result == not (load.stage.is_marked_for_dumping() or @is_good(load, now))

  match load.stage {
    :marked | :marked_in_bay | :marked_at_plant => false
    :unloading(_) if @activity is :working => false
    :unloading(_) if @activity is :stopped and @is_closed => now > load.use_by
    :loading(_) | :held | :driving(_) | :waiting(_) | :unloading(_) =>
      now > load.use_by or not load.is_age_known
  }
}

// How long the site needs for a load. One that has begun needs that from its last stop's end.
pub fn Pour.time_needed(self, load: Load) -> Duration {
  var needed = @pace.time_for(load.volume)
  :unloading(since) = load.stage else return needed
  for spell in @spells { needed -= max(spell.until - max(spell.from, since), 0s) }
  max(needed, 0s)
}

// Whether the site is far behind with the truck that it's unloading, or with one that it could be.
pub fn Pour.has_stalled(self, now: Moment) -> Bool {
  is_unloading = @is_unloading()
  @activity is :working and @ledger.loads.any(load => {
    expected = match load.stage {
      :unloading(since) => max(since, @free_since) + @time_needed(load)
      :waiting(since) if not is_unloading => max(since, @free_since)
      else => return false
    }

    now > expected + max(least_patience, @pace.time_for(load.volume))
  })
}

// Whether the site can work from this time on, without finishing a load that got too old in a stop.
pub spec fn Pour.can_go_on(self, time: Moment) -> Bool {
  every load in @ledger.loads {
    if load.stage is :unloading(_) { @is_good(load, time) }
  }
}

// There's no telling when a site that stalls stopped, or how much of its load it had poured.
pub fn Pour.stall(edit self) {
  @activity = :stalled
  @spells.clear()
}

// A site that isn't working when it closes has stopped for good, since it can't report `resumed`.
pub fn Pour.close(edit self) {
  require not @is_closed

  // Closing spoils no load, and saves none that got too old while its site stood.
  claim every load: Load, time: Moment {
    if (old self).is_good(load, time) or load.is_age_known {
      @is_good(load, time) == (old self).is_good(load, time)
    }
  }

  if @activity is :stalled { @activity = :stopped }
  @is_closed = true
}

// The report that a load has begun may be held up, so the spell covers any that could have.
pub fn Pour.stop(edit self, now: Moment) {
  if @activity is :working and @ledger.loads.map(load => load.made).min() is some(oldest) {
    @spells.push(Spell { from: @no_sooner_than_known(oldest, now), until: now })
  }

  @activity = :stopped
}

pub fn Pour.resume(edit self, now: Moment) {
  proved require @can_go_on(now)

  @activity = :working
  @resumed_at = now
  @warnings.retain(warning => warning is not :gap(_))
  @free_since = max(@free_since, now)
}

// Records that the clock has been set back. Whatever the site has done, it did by now, and it
// mustn't wait for the clock to catch up. One that hasn't begun pouring keeps its start.
pub fn Pour.set_clock_back(edit self, now: Moment) {
  @free_since = min(@free_since, max(@awaited_start() else now, now))
  @resumed_at = @resumed_at.map(time => min(time, now))
  @last_unloaded = @last_unloaded.map(time => min(time, now))
  @completed_at = @completed_at.map(time => min(time, now))

  // The spells move as a whole, so that a load keeps the time that it had before a stop.
  sooner = max((@spells.last()?.until else now) - now, 0s)
  @spells = @spells.map(spell => Spell { from: spell.from - sooner, until: spell.until - sooner })
  @ledger.set_clock_back(now, sooner)
}

// Whether the site has worked without a stop, so that the time since then shows its pace.
fn Pour.has_run_since(self, time: Moment) -> Bool {
  @activity is :working and not (@resumed_at is some(resumed) and resumed > time)
}

// A report that was held up doesn't take the site back to before a load that it has since finished,
// or a stop that it has since ended. It may begin before its start, though.
//
// What's known can only be later than `now` in a folder from an earlier build, where a clock that
// was set back may never have reached `set_clock_back`. Either that build ran on the clock and
// logged by it, or it didn't save the time of its last notice and the log is gone.
fn Pour.no_sooner_than_known(self, time: Moment, now: Moment) -> Moment {
  known = if @has_had_delivery() { @free_since } else { @resumed_at else time }
  max(time, min(known, now))
}

// The time that a site takes to bring a waiting truck to the pump is part of its pace, so the load
// is timed from when it could have begun. Time without a truck is the plant's doing, and isn't.
pub fn Pour.begin_unloading(edit self, load_index: Size, time: Moment, now: Moment) {
  proved require load_index < @ledger.loads.size and @ledger.loads[load_index].is_sent()
  proved require time <= @ledger.loads[load_index].use_by and @can_go_on(time)

  if @activity is :stalled { @resume(time) }
  @first_unloading = :past
  @free_since = min(@free_since, @no_sooner_than_known(time, now))
  var since = match @ledger.loads[load_index].stage {
    :waiting(arrived) if @has_had_delivery() => min(max(arrived, @free_since), time)
    else => time
  }

  // A load that's begun during a stop had none of the time before it.
  if @spells.last() is some(spell) and spell.until <= time { since = max(since, spell.until) }
  @ledger.set_stage(load_index, :unloading(since))
}

// Records what the site poured from a load, and learns from how long that took.
pub fn Pour.finish_unloading(
  edit self,
  load_index: Size,
  poured: Volume,
  time: Moment,
  now: Moment,
) {
  proved require load_index < @ledger.loads.size
    and (@ledger.loads[load_index].is_sent() or @ledger.loads[load_index].stage is :marked)
  proved require @can_go_on(time)
  spec load = (old @ledger).loads[load_index]
  claim @ledger.in_bay() == (old @ledger).in_bay() and @ledger.mix == old @ledger.mix
  claim @ledger.on_the_way() == (old @ledger).on_the_way() - poured.units
  claim every truck: Name {
    @ledger.loads_in(truck)
      == (old @ledger).loads_in(truck) - Int(truck == load.truck and poured == load.volume)
  }

  if @activity is :stalled { @activity = :working }  // It was only slow.
  if @ledger.loads[load_index].stage is :unloading(since) and @has_run_since(since) {
    // If it may have taken longer, it can only show that the site is slower than was thought.
    took = time - max(since, @free_since)
    if @ledger.loads[load_index].is_start_known or took > @pace.time_for(poured) {
      @pace.learn(poured, took)
    }
  }

  @first_unloading = :past
  if not @ledger.loads[load_index].stage.is_marked_for_dumping() {
    @ledger.set_stage(load_index, :waiting(time))
  }

  @free_since = @no_sooner_than_known(time, now)
  @spells.retain(spell => spell.until > time)
  for edit spell in @spells { spell.from = max(spell.from, time) }

  // Reports may come out of order, and `no_sooner_than_known` says how a time can be after `now`.
  @last_unloaded = max(time, min(@last_unloaded else time, now))
  @ledger.deliver(load_index, poured)
}
