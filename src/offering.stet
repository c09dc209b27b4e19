// Finds another site for a load that its own site won't pour in time.
//
// A load is offered to one site at a time. An offer reserves nothing, so that a slow answer can't
// hold up the bay. Instead it's checked again in every round, and when it's accepted.
part of dispatcher

const time_to_answer = 3m

data Offer { load: Int, order: Name, answer_by: Moment }

// Whether a load can move, and its own site isn't expected to pour it.
fn is_spare(pour: Pour, load: Load, now: Moment) -> Bool {
  load.stage is :held | :driving(_) | :waiting(_)
    and not (pour.takes_loads() and Forecast(pour, pour.ledger.loads, now).will_pour(load.number))
}

// Whether a site would pour this load in time, without any of the others getting too old behind it.
fn would_pour(pour: Pour, others: [Load], extra: Load, now: Moment) -> Bool {
  with_extra = Forecast(pour, others + [extra], now)
  with_extra.will_pour(extra.number)
    and Forecast(pour, others, now).turns.all(turn => with_extra.will_pour(turn.load))
}

// Returns the trip that would take a load to another pour, if it's right to send it there now.
fn Dispatcher.redirection(self, from: Size, load_index: Size, to: Size, round: Round) -> Trip? {
  // A redirected load can't start a new pour either, while one that's under way would run dry.
  claim if result is not none and not @pours[to].is_under_way() {
    @supply(round).covers(@demands(round))
  }

  claim if result is some(trip) and not is_under_way(@pours[to]) {
    @can_start_with(
      to,
      Load { ..@pours[from].ledger.loads[load_index], stage: :driving(trip) },
      round,
    )
  }

  // It gets there within its age limit, by the drive times of this moment.
  claim if result is some(trip) {
    trip.arrives == @pours[from].ledger.arrival(
      @pours[from].ledger.loads[load_index],
      @pours[to].ledger.site,
      round.now,
    ) and trip.arrives <= @pours[from].ledger.loads[load_index].use_by
  }

  // An order that the plant could have finished isn't left with too little for a load.
  claim if result is not none
      and round.least_load is some(least)
      and @needs_load(@pours[to], round) {
    left = @pours[to].ledger.room().units - @pours[from].ledger.loads[load_index].volume.units
    left == 0 or left >= least.units
  }

  giver = @pours[from]
  taker = @pours[to]
  if from == to or not taker.takes_loads() { return none }

  trip = try giver.ledger.trip_for(load_index, taker.ledger, round.now)
  load = giver.ledger.loads[load_index]
  if not is_spare(giver, load, round.now) or @would_strand(taker, load, round) { return none }
  moved = Load { ..load, stage: :driving(trip) }
  if not would_pour(taker, taker.ledger.loads, moved, round.now) { return none }
  if not taker.is_under_way() and not @can_start_with(to, moved, round) { return none }
  if taker.is_under_way() and @is_worse_off_with(to, moved, round) { return none }
  trip
}

// Whether the plant could finish this pour, but what's left after this load would be too little.
fn Dispatcher.would_strand(self, pour: Pour, load: Load, round: Round) -> Bool {
  room = pour.ledger.room()
  room > load.volume
    and not batch.is_enough(room - load.volume, round.least_load)
    and @can_load_now(pour, round)
}

fn Dispatcher.can_start_with(self, index: Size, load: Load, round: Round) -> Bool {
  // There's a schedule that feeds the pours under way, and this one from the end of that load on.
  claim if result
      and index < @pours.size
      and not is_under_way(@pours[index])
      and @needs_load(@pours[index], round)
      and @pours.any(pour => @is_running(pour, round)) {
    any first in @demands(round) {
      first.pour == index
        and @supply(round).has_room_for(
          bay.under_way(@demands(round)),
          after_first(first, @pours[index], load, round.now),
        )
    }
  }

  (demands, supply) = (@demands(round), @supply(round))
  if not supply.covers(demands) { return false }

  // A pour that's out of the plant's reach has no demand, and takes no trucks from the others.
  first = demands.first_where(demand => demand.pour == index) else return true
  supply.keeps_up(demands, after_first(first, @pours[index], load, round.now))
}

// What a new pour will need, once it has been sent this load from another site.
fn after_first(first: Demand, pour: Pour, load: Load, now: Moment) -> Demand {
  claim result.pour == first.pour and result.is_under_way
  claim result.room.units == first.room.units - load.volume.units
  claim result.due == first.due + (Forecast(pour, [load], now).dry_at - pour.free_since)

  lasts = Forecast(pour, [load], now).dry_at - pour.free_since
  Demand {
    ..first,
    is_under_way: true,
    due: first.due + lasts,
    earliest: first.earliest + lasts,
    room: first.room - load.volume,
  }
}

// Returns the positions of the load and of the pour that would take it, if the offer is still good.
fn Dispatcher.check_offer(self, offer: Offer, round: Round) -> (Size, Size, Size)? {
  claim if result is some((from, load_index, to)) {
    @find_load(offer.load) == (from, load_index) and @find_pour(offer.order) == to and from != to
  }

  (from, load_index) = try @find_load(offer.load)
  to = try @find_pour(offer.order)
  _ = try @redirection(from, load_index, to, round)
  (from, load_index, to)
}

fn Dispatcher.open_offer(self, answer: Answer, now: Moment) -> Size {
  @offers.find_where(
    offer => offer.load == answer.load and offer.order == answer.order and now <= offer.answer_by
  ) else fail Refusal { reason: "the load isn't on offer to that order" }
}

spec fn is_sent(send: Send, from: Ledger, load: Load, to: Pour, now: Moment) -> Bool {
  send.load == load.number
    and send.truck == load.truck
    and send.order == to.order
    and send.site == to.ledger.site.name
    and load.mix == to.ledger.mix
    and send.arrives == from.arrival(load, to.ledger.site, now)
    and send.arrives <= load.use_by
}

fn Dispatcher.accept(edit self, answer: Answer, edit round: Round) {
  claim @carried_over(round) == (old self).carried_over(old round)
  claim @carries_same(old self)

  // An offer is checked again when it's accepted.
  claim if succeeds {
    (old self).find_load(answer.load) is some((from, load_index))
      and (old self).find_pour(answer.order) is some(to)
      and (old self).redirection(from, load_index, to, old round) is not none
  }

  // The truck with that load is sent to the site that answered, whose mix it is, and can get there
  // from where it is within its age limit.
  claim if succeeds {
    (old self).find_load(answer.load) is some((from, load_index))
      and (old self).find_pour(answer.order) is some(to)
      and round.notices.last() is some(:send(send))
      and is_sent(
        send,
        (old @pours)[from].ledger,
        (old @pours)[from].ledger.loads[load_index],
        (old @pours)[to],
        round.now,
      )
  }

  position = @open_offer(answer, round.now)
  (from, load_index, to) = @check_offer(@offers[position], round)
    else fail Refusal { reason: "the load can't be sent there any more" }

  _ = @offers.remove(position)
  @pours.edit_two(from, to, (giver, taker) => {
    direction = ledger.redirect(edit giver.ledger, load_index, edit taker.ledger, round.now)
      else panic("the offer has just been checked")
    send = Send(taker.order, direction)
    prove is_sent(
      send,
      (old @pours)[from].ledger,
      (old @pours)[from].ledger.loads[load_index],
      (old @pours)[to],
      round.now,
    )
    round.say(:send(send))
  })

  // The two ledgers have between them what they had, and the rest are untouched.
  prove identical(
    @pours,
    (old @pours).with_item_at(from, @pours[from]).with_item_at(to, @pours[to]),
  )
}

fn Dispatcher.withdraw_offers(edit self, edit round: Round) {
  claim @carried_over(round) == (old self).carried_over(old round)
  claim @carries_same(old self)

  for offer in take replace(edit @offers, []) {
    is_unanswered = round.now > offer.answer_by
    if not is_unanswered and @check_offer(offer, round) is not none {
      @offers.push(offer)
      continue
    }

    round.say(:withdrawn(Withdrawn { load: offer.load, order: offer.order }))
    if is_unanswered { @passed.push(offer) }
  }

  @passed = @passed.filter(offer => @find_load(offer.load) is not none)
}

// The oldest concrete gets the first choice of sites.
fn Dispatcher.offer_spare_loads(edit self, edit round: Round) {
  claim @carried_over(round) == (old self).carried_over(old round)
  claim @carries_same(old self)
  claim if (old self).is_fresh(round.now) { @is_fresh(round.now) }

  var spare = List<(Moment, Size, Size)>()
  for index, pour in @pours {
    for load_index, load in pour.ledger.loads {
      if is_spare(pour, load, round.now) and not @offers.any(offer => offer.load == load.number) {
        spare.push((load.use_by, index, load_index))
      }
    }
  }

  for (_, from, load_index) in spare.sorted() {
    invariant @carried_over(round) == (old self).carried_over(old round)

    if @best_taker(from, load_index, round) is some((to, trip)) {
      @make_offer(@pours[from].ledger.loads[load_index], @pours[to].order, trip, edit round)
    } else if @is_unwanted(from, load_index, round) {
      mark_for_dumping(edit @pours[from], load_index, :unwanted, edit round)
    }
  }
}

fn Dispatcher.make_offer(edit self, load: Load, order: Name, trip: Trip, edit round: Round) {
  proved require trip.arrives <= load.use_by

  answer_by = round.now + time_to_answer
  @offers.push(Offer { load: load.number, order, answer_by })
  round.say(:offer(OfferLoad {
    load: load.number,
    order,
    m3: load.volume,
    arrives: trip.arrives,
    use_by: load.use_by,
    answer_by,
  }))
}

fn Dispatcher.has_passed(self, pour: Pour, load: Load) -> Bool {
  @passed.any(offer => offer.load == load.number and offer.order == pour.order)
}

// Pours under way come first, and of those the one that will run dry soonest. A site that's
// considering another offer isn't asked, since it may not have room for both.
fn Dispatcher.best_taker(self, from: Size, load_index: Size, round: Round) -> (Size, Trip)? {
  claim if result is some((_, trip)) {
    trip.arrives <= @pours[from].ledger.loads[load_index].use_by
  }

  var takers = List<(Size, Trip)>()
  for to, pour in @pours {
    if @offers.any(offer => offer.order == pour.order) { continue }
    if @has_passed(pour, @pours[from].ledger.loads[load_index]) { continue }
    if @redirection(from, load_index, to, round) is some(trip) { takers.push((to, trip)) }
  }

  takers.min_by(((to, _)) => {
    pour = @pours[to]
    (not pour.is_under_way(), @runs_dry(pour, round))
  })
}

// Whether a load that has no taker now is better dumped than kept until its age limit.
fn Dispatcher.is_unwanted(self, from: Size, load_index: Size, round: Round) -> Bool {
  giver = @pours[from]
  is_out_of_reach = giver.ledger.loads[load_index].stage is :held
    and giver.ledger.trip_to(load_index, giver.ledger.site, round.now) is none
  if not giver.is_closed and not is_out_of_reach { return false }

  @is_hopeless(from, load_index, round.now)
    or (@is_short_of_trucks(round) and not @awaits_answer(from, load_index, round))
}

// Whether no other site could still use a load. A site that has stopped may resume, but one that
// starts after the age limit is no use.
fn Dispatcher.is_hopeless(self, from: Size, load_index: Size, now: Moment) -> Bool {
  giver = @pours[from]
  load = giver.ledger.loads[load_index]
  not @pours.any(pour => {
    pour.order != giver.order
      and not pour.is_closed
      and pour.free_since <= load.use_by
      and not @has_passed(pour, load)
      and giver.ledger.trip_for(load_index, pour.ledger, now) is not none
  })
}

// Whether no empty truck is at the plant, while a working order needs a load that the plant could
// make. That may be to replace one that it can't pour.
fn Dispatcher.is_short_of_trucks(self, round: Round) -> Bool {
  not @fleet.has_truck_at_plant() and @pours.any(pour => {
    pour.free_since <= round.now + bay.horizon and @can_load_sooner_or_later(pour, round)
  })
}

// Whether a site that could be offered this load is still answering another offer.
fn Dispatcher.awaits_answer(self, from: Size, load_index: Size, round: Round) -> Bool {
  @offers.any(offer => {
    @find_pour(offer.order) is some(to)
      and not @has_passed(@pours[to], @pours[from].ledger.loads[load_index])
      and @redirection(from, load_index, to, round) is not none
  })
}
