// One order as it's being poured: its account, and what's known about how the site is working.
import ./ledger { Ledger, Load }
import ./pace { Pace }
import ./units { Name, Volume }

// A closed order wants no more concrete, however much of it is left.
pub type Status = active | stopped | closed

// `free_since` is when the site was last ready for more concrete: the start of the pour, the end of
// its latest load, or the end of a stop.
pub data Pour {
  order: Name,
  ledger: Ledger,
  pace: Pace,
  free_since: Moment,
  status: Status = :active,
  resumed_at: Moment? = none,
  completed_at: Moment? = none,
}

// A pour has begun once it has any concrete, even in the bay.
pub fn Pour.has_begun(self) -> Bool {
  @ledger.delivered > 0 or @ledger.loads.any(load => load.stage is not :condemned)
}

pub fn Pour.is_complete(self) -> Bool {
  @ledger.loads.is_empty() and (@status is :closed or @ledger.delivered == @ledger.ordered)
}

// A load that began unloading in time may finish, as long as the site keeps pouring.
pub fn Pour.must_dump(self, load: Load, now: Moment) -> Bool {
  match load.stage {
    :condemned => false
    :unloading(_) => now > load.use_by and @status is not :active
    :loading(_) | :held | :driving(_) | :waiting(_) => now > load.use_by
  }
}

pub fn Pour.resume(edit self, now: Moment) {
  @status = :active
  @resumed_at = now
  @free_since = max(@free_since, now)
}

// Whether the site has worked without a stop, so that the time since then shows its pace.
fn Pour.has_run_since(self, time: Moment) -> Bool {
  @status is :active and not (@resumed_at is some(resumed) and resumed > time)
}

// The time that a site takes to bring a waiting truck to the pump is part of its pace, so the load
// is timed from when it could have begun. Time without a truck is the plant's doing, and isn't.
pub fn Pour.begin_unloading(edit self, at: Size, time: Moment) {
  @free_since = min(@free_since, time)
  since = match @ledger.loads[at].stage {
    :waiting(arrived) if @ledger.delivered > 0 => min(max(arrived, @free_since), time)
    else => time
  }

  @ledger.set_stage(at, :unloading(since))
}

// Records what the site poured from a load, and learns from how long that took.
pub fn Pour.finish_unloading(edit self, at: Size, poured: Volume, time: Moment) {
  if @ledger.loads[at].stage is :unloading(since) and @has_run_since(since) {
    @pace.learn(poured, time - max(since, @free_since))
  }

  if @ledger.loads[at].stage is not :condemned { @ledger.set_stage(at, :waiting(time)) }
  @ledger.deliver(at, poured)
  @free_since = time
}
