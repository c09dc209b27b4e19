// One order as it's being poured: its account, and what's known about how the site is working.
import ./ledger { Ledger }
import ./pace { Pace }
import ./units { Name, Volume }

// `free_since` is when the site was last ready for more concrete: the start of the pour, or the end
// of its latest load.
pub data Pour {
  order: Name,
  ledger: Ledger,
  pace: Pace,
  free_since: Moment,
  completed_at: Moment? = none,
}

// A pour has begun once it has any concrete, even in the bay.
pub fn Pour.has_begun(self) -> Bool {
  @ledger.delivered > 0 or @ledger.loads.any(load => load.stage is not :condemned)
}

// The time that a site takes to bring a waiting truck to the pump is part of its pace, so the load
// is timed from when it could have begun. Time without a truck is the plant's doing, and isn't.
pub fn Pour.begin_unloading(edit self, at: Size, time: Moment) {
  @free_since = min(@free_since, time)
  since = match @ledger.loads[at].stage {
    :waiting(arrived) if @ledger.delivered > 0 => min(max(arrived, @free_since), time)
    else => time
  }

  @ledger.set_stage(at, :unloading(since))
}

// Records what the site poured from a load, and learns from how long that took.
pub fn Pour.finish_unloading(edit self, at: Size, poured: Volume, time: Moment) {
  if @ledger.loads[at].stage is :unloading(since) {
    @pace.learn(poured, time - max(since, @free_since))
  }

  if @ledger.loads[at].stage is not :condemned { @ledger.set_stage(at, :waiting(time)) }
  @ledger.deliver(at, poured)
  @free_since = time
}
