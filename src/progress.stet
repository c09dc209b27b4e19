// What time alone shows about a pour: that its site has stalled, or that it's completed.
part of dispatcher

// How long a completed order is remembered, so that it can be topped up and isn't taken twice.
const memory = 24h

fn Dispatcher.notice_stalls(edit self, edit round: Round) {
  claim @carried_over(round) == (old self).carried_over(old round)
  claim @carries_same(old self)

  for edit pour in @pours {
    if not pour.has_stalled(round.now) { continue }
    pour.stall()
    if pour.is_closed {
      round.has_silent_change = true
    } else {
      round.say(:stalled(AboutOrder { order: pour.order }))
    }
  }
}

fn Dispatcher.complete_pours(edit self, edit round: Round) {
  claim @carried_over(round) == (old self).carried_over(old round)
  claim @carries_same(old self)
  claim if (old self).is_fresh(round.now) { @is_fresh(round.now) }
  claim if (old self).has_warned_of_shortfalls(round.least_load) {
    @has_warned_of_shortfalls(round.least_load)
  }

  for edit pour in @pours {
    ledger = pour.ledger
    if pour.completed_at is not none or not pour.is_complete() { continue }
    round.say(:completed(Completed {
      order: pour.order,
      ordered_m3: ledger.ordered,
      delivered_m3: ledger.delivered,
      wasted_m3: ledger.wasted,
    }))

    pour.completed_at = round.now
  }

  @pours.retain(
    pour => not (pour.is_complete()
      and pour.completed_at is some(time)
      and time + memory < round.now)
  )
}
