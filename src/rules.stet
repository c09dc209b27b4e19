// The rules about the bay, the trucks and the accounts, which no single ledger can see.
part of dispatcher

spec fn Dispatcher.in_bay(self) -> Int { @pours.sum(pour => pour.ledger.in_bay()) }

spec fn Dispatcher.loads_in(self, truck: Name) -> Int {
  @pours.sum(pour => pour.ledger.loads_in(truck))
}

// The bay has one truck at most. A truck has one load at most, and none if it could be given
// another.
pub spec fn Dispatcher.is_sound(self) -> Bool {
  @in_bay() <= 1
    and (every truck: Name {
      @loads_in(truck) <= if @fleet.is_away(truck) { 1 } else { 0 }
    })
    and every pour in @pours { @age_limits.has(pour.ledger.mix) }
}

// Whether every truck has the loads that it had, and none has left the bay or gone into it.
spec fn Dispatcher.carries_same(self, before: Dispatcher) -> Bool {
  @in_bay() == before.in_bay() and every truck: Name { @loads_in(truck) == before.loads_in(truck) }
}

spec fn Dispatcher.load(self, number: Int) -> Load? {
  (index, load_index) = try @find_load(number)
  @pours[index].ledger.loads[load_index]
}

// The load that a report says is out of its truck.
spec fn emptied_by(report: Report) -> Int? {
  match report {
    :unloaded(end) if end.left_m3 == 0 => end.load
    :dumped(about) => about.load
    else => none
  }
}

// Whether this truck has gone into the bay since `before`, when it was waiting and the bay was
// free.
spec fn Dispatcher.has_started(self, truck: Name, before: Dispatcher) -> Bool {
  before.in_bay() == 0 and @in_bay() == 1 and not before.fleet.is_away(truck) and every name: Name {
    @loads_in(name) == before.loads_in(name) + Int(name == truck)
  }
}

// The concrete in the trucks that the round's notices don't account for, in hundredths of a cubic
// meter. As long as none goes missing, it's what was in them when the round began.
spec fn Dispatcher.carried_over(self, round: Round) -> Int {
  @pours.sum(pour => pour.ledger.on_the_way()) - round.net_loaded()
}

// What the notices say has been loaded, less what they say has been delivered or wasted.
spec fn Round.net_loaded(self) -> Int {
  @notices.sum(notice => match notice {
    :load(load) => load.m3.units
    :delivered(delivered) => -delivered.m3.units
    :waste(waste) => -waste.m3.units
    else => 0
  })
}
