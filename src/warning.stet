// Logs each gap that threatens a pour, once, while someone may still be able to prevent it.
part of dispatcher

fn Dispatcher.warn_of_gaps(edit self, edit round: Round) {
  claim @carried_over(round) == (old self).carried_over(old round)
  claim @carries_same(old self)
  claim if (old self).is_fresh(round.now) { @is_fresh(round.now) }

  next_slots = @next_slots(round)
  for index, edit pour in @pours {
    if pour.status is not :active { continue }
    pour.warned_after.retain(volume => volume >= pour.ledger.delivered)
    for gap in threatened_gaps(pour, next_slots.get(index), round) {
      if pour.warned_after.has(gap.after) { continue }
      pour.warned_after.push(gap.after)
      round.say(warning(pour.order, gap))
    }
  }
}

// When each pour under way could have its next truck in the bay, by the pour's position.
fn Dispatcher.next_slots(self, round: Round) -> Map<Size, Moment> {
  slots = @supply(round).slots()
  var by_pour = Map<Size, Moment>()
  for rank, demand in bay.under_way(@demands(round)) {
    if slots.get(rank) is some(slot) { by_pour[demand.pour] = slot }
  }

  by_pour
}

// The gaps between the loads on the way, and the one before the next load to be made.
fn threatened_gaps(pour: Pour, next_slot: Moment?, round: Round) -> List<Gap> {
  Forecast { gaps, dry_at, poured, .. } = Forecast(pour, pour.ledger.loads, round.now)
  if poured == pour.ledger.ordered { return gaps }

  lead_time = round.load_time + 1m * pour.ledger.site.drive
  until = next_slot.map(slot => slot + lead_time)
  is_late = if poured == 0 {
    round.now + lead_time > dry_at
  } else {
    not (until is some(arrives) and arrives <= dry_at)
  }

  if is_late { gaps + [Gap { after: poured, from: dry_at, until }] } else { gaps }
}

fn warning(order: Name, gap: Gap) -> Notice {
  if gap.after == 0 { return :start_delayed(AboutOrder { order }) }
  :gap_threatened(ThreatenedGap { order, after_m3: gap.after, from: gap.from, until: gap.until })
}
