// A pour as earlier builds saved it. Nothing else needs to know this shape.
part of pour

type Status = active | stalled | stopped | closed

// What a closed order's site was doing. Builds before this field took every one for `standing`.
type Closing = working | stalled | standing

data PourV1 {
  order: Name,
  ledger: Ledger,
  pace: Pace,
  free_since: Moment,
  status: Status = :active,
  resumed_at: Moment? = none,
  warned_after: List<CubicMeters> = [],
  completed_at: Moment? = none,
  last_unloaded: Moment? = none,
  delivered_before: CubicMeters = 0,
  has_reach_warning: Bool = false,
  has_shortfall_warning: Bool = false,
  spells: List<Spell> = [],
  closing: Closing = :standing,
  start: FirstUnloading = :unknown,
}

pub PourV1 is Bytes

pub Pour is Bytes {
  version = 2

  fn upgrade(take old: PourV1) -> Pour {
    var warnings = old.warned_after.map(volume => Warning.gap(volume))
    if old.has_reach_warning { warnings.push(:out_of_reach) }
    if old.has_shortfall_warning { warnings.push(:too_little_left) }

    Pour {
      order: old.order,
      ledger: old.ledger,
      pace: old.pace,
      free_since: old.free_since,
      activity: match (old.status, old.closing) {
        (:active, _) | (:closed, :working) => :working
        (:stalled, _) | (:closed, :stalled) => :stalled
        (:stopped, _) | (:closed, :standing) => :stopped
      },
      is_closed: old.status is :closed,
      resumed_at: old.resumed_at,
      warnings,
      completed_at: old.completed_at,
      last_unloaded: old.last_unloaded,
      delivered_before: old.delivered_before,
      spells: old.spells,
      first_unloading: old.start,
    }
  }
}
