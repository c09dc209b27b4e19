// Changes an order's drive time, and all that goes by it.
part of dispatcher

import ./trip_times

fn Dispatcher.correct_drive(edit self, drive: Drive, edit round: Round) {
  claim @carried_over(round) == (old self).carried_over(old round)
  claim @carries_same(old self)
  claim if succeeds {
    (old self).find_pour(drive.order) is some(index)
      and @pours[index].ledger.office_drive() == drive.drive_minutes
  }

  index = @open_pour(drive.order)
  was = copy @pours[index].ledger.site
  @pours[index].ledger.set_office_drive(drive.drive_minutes)
  @pass_on_drive(index, was, edit round)
}

// Learns from a trip to an order's site, which ended at this time or would have.
fn Dispatcher.time_trip(edit self, index: Size, trip: Trip, ended: Moment, edit round: Round) {
  require index < @pours.size
  claim @carried_over(round) == (old self).carried_over(old round)
  claim @carries_same(old self)

  // It takes two trips that are each too slow to put an order out of reach.
  claim {
    (before, after) = ((old @pours)[index], @pours[index])
    longest = @keeps_for(before) - round.load_time - 5m
    if 1m * before.ledger.site.drive <= longest < 1m * after.ledger.site.drive {
      after.ledger.trip_times.count(time => 1m * time > longest) >= 2
    }
  }

  if not trip.is_timed { return }
  minutes = trip_times.to_minutes(ended - trip.departs) else return
  is_in_reach = is_within_reach(minutes, @age_limit(@pours[index]), round.load_time)
  was = copy @pours[index].ledger.site
  @pours[index].ledger.learn_drive(minutes, is_in_reach)
  @pass_on_drive(index, was, edit round)
}

// Tells the office if an order's drive time has changed. A load that was redirected from its site
// may have to turn back by way of it, so those are told too.
fn Dispatcher.pass_on_drive(edit self, index: Size, was: Site, edit round: Round) {
  claim @carried_over(round) == (old self).carried_over(old round)
  claim @carries_same(old self)

  drive = @pours[index].ledger.site.drive
  if drive == was.drive { return }

  round.say(:drive_changed(Drive { order: @pours[index].order, drive_minutes: drive }))
  for edit pour in @pours { pour.ledger.update_trips_from(was, drive) }
}
