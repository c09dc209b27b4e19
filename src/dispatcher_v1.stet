// The dispatcher as earlier builds saved it. Nothing else needs to know this shape.
part of dispatcher

data DispatcherV1 {
  age_limits: Map<Name, Minutes> = Map(),
  fleet: Fleet = Fleet(),
  pours: List<Pour> = [],
  loads_made: Int = 0,
  offers: List<Offer> = [],
  passed: List<Offer> = [],
  last_overdue: Int? = none,  // This load had been logged as overdue in the bay.
}

pub DispatcherV1 is Bytes

pub Dispatcher is Bytes {
  is_saved = true
  version = 2

  fn upgrade(take old: DispatcherV1) -> Dispatcher {
    var dispatcher = Dispatcher {
      age_limits: old.age_limits,
      fleet: old.fleet,
      pours: old.pours,
      loads_made: old.loads_made,
      offers: old.offers,
      passed: old.passed,
    }

    if old.last_overdue is some(number) and dispatcher.find_load(number) is some((index, _)) {
      dispatcher.pours[index].warnings.push(:bay_overdue(number))
    }

    dispatcher
  }
}
