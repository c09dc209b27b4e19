// What each report changes. A report is checked before it changes anything, so one that's refused
// leaves no trace.
part of dispatcher

data Refusal { reason: Text }

fn Dispatcher.hear(edit self, line: [u8], edit round: Round) {
  claim @carried_over(round) == (old self).carried_over(old round)

  first = round.notices.size
  answer: Notice = {
    report = reports.parse(line)
    @apply(report, edit round)
    :heard(Heard { report })
  } catch e {
    reason = match e {
      json.Error(error) => error.public_message()
      Refusal(refusal) => refusal.reason
    }

    :refused(Refused { line: line.utf8_lossy(), reason })
  }

  round.notices.insert(first, answer)
}

fn Dispatcher.apply(edit self, report: Report, edit round: Round) {
  claim @carried_over(round) == (old self).carried_over(old round)
  claim if fails {
    identical(self, old self) and round.notices.size == old round.notices.size
  }

  // Only word of the load that's in the bay frees it, and only word of a truck's load empties that.
  claim @in_bay() == (old self).in_bay()
    or (report is :loaded(about) | :dumped(about)
      and (old self).load(about.load) is some(load)
      and load.stage.is_in_bay())
  claim every truck: Name {
    @loads_in(truck) == (old self).loads_in(truck)
      or (emptied_by(report) is some(number)
        and (old self).load(number) is some(load)
        and load.truck == truck)
  }

  claim if succeeds and report is :ready(ready) and old round.least_load is some(least) {
    ready.m3.units >= 2 * least.units
  }

  match report {
    :mix(mix) => @age_limits[mix.mix] = mix.age_limit_minutes
    :order(order) => @take_order(order, round)
    :amend(amendment) => @amend(amendment, round.now)
    :drive(drive) => @correct_drive(drive, edit round)
    :ready(ready) => {
      @check_is_empty(ready.truck)
      if not batch.can_share(ready.m3, round.least_load) {
        fail Refusal { reason: "the truck holds less than twice the least load" }
      }

      @fleet.check_in(ready.truck, ready.m3, round.now)
    }
    :off(about) => {
      @check_is_empty(about.truck)
      if not @fleet.sign_off(about.truck) { fail Refusal { reason: "the truck isn't on duty" } }
    }
    :loaded(about) => @leave_bay(about.load)
    :arrived(arrival) => @arrive(arrival, edit round)
    :unloading(start) => @begin_unloading(start, edit round)
    :unloaded(end) => @finish_unloading(end, edit round)
    :delayed(delay) => @delay(delay, edit round)
    :dumped(about) => @write_off(about.load, edit round)
    :stopped(about) => @pours[@open_pour(about.order)].stop(round.now)
    :resumed(about) => {
      edit pour = @pours[@open_pour(about.order)]
      if pour.activity is :working { fail Refusal { reason: "the site hasn't stopped" } }
      mark_if_old(edit pour, :half_poured, round.now, edit round)
      pour.resume(round.now)
    }
    :closed(about) => @pours[@open_pour(about.order)].close()
    :accept(answer) => @accept(answer, edit round)
    :decline(answer) => @passed.push(@offers.remove(@open_offer(answer, round.now)))
  }
}

fn Dispatcher.take_order(edit self, order: Order, round: Round) {
  if @find_pour(order.order) is not none { fail Refusal { reason: "the order already exists" } }
  age_limit = @age_limits.get(order.mix) else fail Refusal { reason: "the mix isn't known" }
  if not is_within_reach(order.drive_minutes, age_limit, round.load_time) {
    fail Refusal {
      reason: "the mix would reach the site with less than 5 minutes of its age limit left",
    }
  }

  site = Site {
    name: order.site,
    drive: order.drive_minutes,
    nearby: order.nearby,
    order: order.order,
  }

  start = order.start else round.now
  @pours.push(Pour {
    order: order.order,
    ledger: Ledger(site, order.mix, order.m3),
    pace: Pace(order.m3_per_hour),
    free_since: start,
    first_unloading: :due(start),
  })
}

fn Dispatcher.amend(edit self, amendment: Amendment, now: Moment) {
  claim if fails { identical(self, old self) }
  claim @carries_same(old self)
  claim @pours.sum(pour => pour.ledger.on_the_way())
    == (old @pours).sum(pour => pour.ledger.on_the_way())

  // A late top-up is the newest order, starts now and isn't under way. It keeps its totals and
  // pace.
  claim if succeeds and (old self).find_pour(amendment.order) is some(index) {
    was = (old @pours)[index]
    if was.is_over(now) and amendment.m3 > was.ledger.ordered {
      @pours.last() is some(pour)
        and pour.order == was.order
        and not is_under_way(pour)
        and pour.free_since == now
        and (pour.ledger.delivered, pour.ledger.wasted) == (was.ledger.delivered, was.ledger.wasted)
        and identical(pour.pace, was.pace)
    } else {
      is_under_way(@pours[index]) == is_under_way(was)
    }
  }

  index = @open_pour(amendment.order)
  edit pour = @pours[index]
  was_over = pour.is_over(now)
  if not pour.ledger.amend(amendment.m3) {
    committed = pour.ledger.ordered - pour.ledger.room()
    fail Refusal { reason: "{committed} m3 is already delivered or on the way" }
  }

  if pour.ledger.room() == 0 { return }
  pour.completed_at = none
  if was_over { @pours.push(@pours.remove(index).started_again(now)) }
}

// Guessing what became of a load could give its site too much or too little, so someone has to say.
fn Dispatcher.check_is_empty(self, truck: Name) {
  for pour in @pours {
    if pour.ledger.loads.first_where(load => load.truck == truck) is some(load) {
      fail Refusal { reason: "the truck still has load {load.number}" }
    }
  }
}

fn Dispatcher.leave_bay(edit self, number: Int) {
  (index, load_index) = @known_load(number)
  edit ledger = @pours[index].ledger
  if not ledger.loads[load_index].stage.is_in_bay() {
    fail Refusal { reason: "the load isn't in the bay" }
  }

  ledger.leave_bay(load_index)
}

fn Dispatcher.arrive(edit self, arrival: AtSite, edit round: Round) {
  claim @carried_over(round) == (old self).carried_over(old round)
  claim @carries_same(old self)
  claim if succeeds {
    (old self).load(arrival.load) is some(load) and not is_too_early(arrival.at, load)
  }

  (index, load_index) = @load_sent_to(arrival.order, arrival.load)
  edit ledger = @pours[index].ledger
  trip = trip_of(ledger.loads[load_index])
  time = time_of(arrival.at, ledger.loads[load_index], round.now)
  ledger.set_stage(load_index, :waiting(time))
  @time_trip(index, trip, time, edit round)
}

spec fn is_too_early(stated: Moment?, load: Load) -> Bool {
  stated is some(time) and time < max(load.made, load.left_plant else load.made)
}

spec fn may_begin(load: Load, stated: Moment?, now: Moment) -> Bool {
  load.stage is :driving(_) | :waiting(_)
    and load.is_age_known
    and not is_too_early(stated, load)
    and min(stated else now, now) <= load.use_by
}

fn Dispatcher.begin_unloading(edit self, start: AtSite, edit round: Round) {
  claim @carried_over(round) == (old self).carried_over(old round)

  // A load that's on its way to this order may begin at any time up to its age limit, and not
  // after.
  claim succeeds
    == ((old self).find_load(start.load) is some((index, load_index))
      and (old @pours)[index].order == start.order
      and may_begin((old @pours)[index].ledger.loads[load_index], start.at, round.now))

  (index, load_index) = @load_sent_to(start.order, start.load)
  edit pour = @pours[index]
  if pour.ledger.loads[load_index].stage is :unloading(_) {
    fail Refusal { reason: "it has already begun" }
  }

  if pour.ledger.loads[load_index].stage is :marked {
    fail Refusal { reason: "the load has to be dumped" }
  }

  // Reports are heard before ages are looked at, so the driver may not have been told yet.
  time = time_of(start.at, pour.ledger.loads[load_index], round.now)
  if pour.must_dump(pour.ledger.loads[load_index], time) {
    fail Refusal { reason: "the load has to be dumped" }
  }

  mark_if_old(edit pour, :half_poured, time, edit round)
  pour.begin_unloading(load_index, time, round.now)
}

spec fn is_delivery(
  delivered: Delivered,
  end: Unloaded,
  pour: Pour,
  load: Load,
  now: Moment,
) -> Bool {
  delivered.load == end.load
    and delivered.order == end.order
    and pour.order == end.order
    and not load.stage.is_at_plant()
    and not is_too_early(end.at, load)
    and delivered.m3.units == load.volume.units - end.left_m3.units
    and delivered.after_dump
      == (load.stage.is_marked_for_dumping() or not pour.is_good(load, min(end.at else now, now)))
}

fn Dispatcher.finish_unloading(edit self, end: Unloaded, edit round: Round) {
  claim @carried_over(round) == (old self).carried_over(old round)
  claim @in_bay() == (old self).in_bay()
  claim every truck: Name {
    @loads_in(truck)
      == (old self).loads_in(truck)
        - Int(succeeds and end.left_m3 == 0 and (old self).load(end.load)?.truck == truck)
  }

  // The delivery is what that load had, less what's left, and it's flagged unless it was still
  // good.
  claim if succeeds {
    (old self).find_load(end.load) is some((index, load_index))
      and round.notices.last() is some(:delivered(delivered))
      and is_delivery(
        delivered,
        end,
        (old @pours)[index],
        (old @pours)[index].ledger.loads[load_index],
        round.now,
      )
      and @pours[index].ledger.delivered == (old @pours)[index].ledger.delivered + delivered.m3
  }

  (index, load_index) = @load_sent_to(end.order, end.load)
  edit pour = @pours[index]
  load = copy pour.ledger.loads[load_index]
  poured = Volume.of(load.volume - end.left_m3)
    else fail Refusal { reason: "the truck only had {load.volume} m3, so nothing was poured" }

  // A worker that was down may have missed the age limit. The delivery is flagged all the same, but
  // the driver is only told if there's something left to dump.
  time = time_of(end.at, load, round.now)
  if pour.must_dump(load, time) {
    if end.left_m3 == 0 {
      pour.ledger.mark_for_dumping(load_index)
    } else {
      mark_for_dumping(edit pour, load_index, :too_old, edit round)
    }
  }

  mark_if_old(edit pour, :half_poured, time, edit round)

  after_dump = pour.ledger.loads[load_index].stage.is_marked_for_dumping()
  pour.finish_unloading(load_index, poured, time, round.now)
  if end.left_m3 == 0 {
    @fleet.expect_back(load.truck, time, 1m * pour.ledger.site.drive)
  }

  round.say(:delivered(Delivered {
    load: load.number,
    order: pour.order,
    m3: poured,
    total_m3: pour.ledger.delivered,
    m3_per_hour: pour.pace.per_hour(),
    after_dump,
  }))
}

// A truck that's stuck isn't offered elsewhere, since there's no telling when it would get there.
fn Dispatcher.delay(edit self, delay: Delay, edit round: Round) {
  claim @carried_over(round) == (old self).carried_over(old round)
  claim @carries_same(old self)

  (index, load_index) = @known_load(delay.load)
  edit pour = @pours[index]
  trip = trip_of(pour.ledger.loads[load_index])
  arrives = round.now + 1m * delay.minutes_to_go
  if not pour.ledger.delay(load_index, arrives, round.now) {
    mark_for_dumping(edit pour, load_index, :too_late, edit round)
    @time_trip(index, trip, arrives, edit round)
  }
}

fn Dispatcher.write_off(edit self, number: Int, edit round: Round) {
  claim @carried_over(round) == (old self).carried_over(old round)
  claim @in_bay() == (old self).in_bay() - Int((old self).load(number)?.stage.is_in_bay() == true)
  claim every truck: Name {
    @loads_in(truck) == (old self).loads_in(truck) - Int((old self).load(number)?.truck == truck)
  }

  (index, load_index) = @known_load(number)
  edit pour = @pours[index]
  load = pour.ledger.waste(load_index)
  round.say(:waste(Waste { load: number, order: pour.order, mix: load.mix, m3: load.volume }))
}

fn trip_of(load: Load) -> Trip {
  :driving(trip) = load.stage else fail Refusal { reason: "the load isn't on the road" }
  trip
}

// A sender's clock may be fast, but nothing happens after it's reported. A time that's far too
// early would make the site look slow, and starve it of trucks.
fn time_of(stated: Moment?, load: Load, now: Moment) -> Moment {
  time = stated else return now
  if time < load.made { fail Refusal { reason: "the load hadn't been made by then" } }
  if load.left_plant is some(left) and time < left {
    fail Refusal { reason: "the load hadn't left the plant by then" }
  }

  min(time, now)
}

fn Dispatcher.open_pour(self, order: Name) -> Size {
  index = @find_pour(order) else fail Refusal { reason: "the order isn't known" }
  if @pours[index].is_closed { fail Refusal { reason: "the order is closed" } }
  index
}

fn Dispatcher.known_load(self, number: Int) -> (Size, Size) {
  @find_load(number) else fail Refusal { reason: "no truck has that load" }
}

fn Dispatcher.load_sent_to(self, order: Name, number: Int) -> (Size, Size) {
  (index, load_index) = @known_load(number)
  pour = @pours[index]
  if pour.order != order {
    fail Refusal { reason: "the load is for order {pour.order}" }
  }

  if pour.ledger.loads[load_index].stage.is_at_plant() {
    fail Refusal { reason: "the load hasn't left the plant" }
  }

  (index, load_index)
}
