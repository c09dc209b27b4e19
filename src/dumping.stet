// Marks loads for dumping, and tells their drivers.
part of dispatcher

fn mark_for_dumping(edit pour: Pour, load_index: Size, reason: DumpReason, edit round: Round) {
  pour.ledger.mark_for_dumping(load_index)
  load = pour.ledger.loads[load_index]
  round.say(:dump(Dump { load: load.number, truck: load.truck, reason }))
}

fn Dispatcher.mark_old_loads(edit self, edit round: Round) {
  claim @carried_over(round) == (old self).carried_over(old round)
  claim @carries_same(old self)
  claim @is_fresh(round.now)

  for edit pour in @pours { mark_if_old(edit pour, :all_loads, round.now, edit round) }
}

// Which loads have their ages looked at. When a site goes back to work it's the half-poured ones,
// which mustn't be finished if they got too old while it stood. The rest wait until the round's
// reports have all been heard, since one of those may say that they began in time.
type Among = all_loads | half_poured

spec fn after_age_check(pour: Pour, load: Load, among: Among, time: Moment) -> Load {
  if pour.is_good(load, time) { return load }
  match (load.stage, among) {
    (:unloading(_), _) | (:driving(_) | :waiting(_), :all_loads) => Load { ..load, stage: :marked }
    (:loading(_), :all_loads) => Load { ..load, stage: :marked_in_bay }
    (:held, :all_loads) => Load { ..load, stage: :marked_at_plant }
    else => load
  }
}

fn mark_if_old(edit pour: Pour, among: Among, time: Moment, edit round: Round) {
  claim if among is :all_loads { pour.is_fresh(time) }
  claim round.now == old round.now and identical(pour, Pour { ..old pour, ledger: pour.ledger })
  claim pour.ledger.loads.size == old pour.ledger.loads.size
  claim pour.ledger.carries_same(old pour.ledger)
  claim pour.ledger.on_the_way() == (old pour).ledger.on_the_way()
  claim round.net_loaded() == (old round).net_loaded()
  claim every k, load in old pour.ledger.loads {
    identical(pour.ledger.loads[k], after_age_check(old pour, load, among, time))
  }

  for load_index in 0..pour.ledger.loads.size {
    invariant every k, load in old pour.ledger.loads {
      identical(
        pour.ledger.loads[k],
        if k < load_index { after_age_check(old pour, load, among, time) } else { load },
      )
    }

    if (among is :all_loads or pour.ledger.loads[load_index].stage is :unloading(_))
        and pour.must_dump(pour.ledger.loads[load_index], time) {
      mark_for_dumping(edit pour, load_index, :too_old, edit round)
    }
  }
}
