// What it means for the plant to be able to feed some pours. Only claims use this, and it shares no
// code or limits with the trial that it judges.
part of bay

// A truck goes into the bay at `slot`, for a pour that then has this demand.
pub spec data Loading { demand: Demand, truck: Incoming, slot: Moment }

pub spec data Schedule { loads: List<Loading> }

// A load that's `due` arrives 5 minutes before its site would be dry.
spec fn Loading.is_in_time(self) -> Bool {
  @slot >= @truck.back
    and @slot >= @demand.earliest
    and (not @demand.is_under_way or @slot <= @demand.due + 5m)
}

// The truck is as full as it can be, unless that would leave some, but less than the least load.
spec fn Loading.volume(self) -> CubicMeters {
  full = min(@truck.capacity, @demand.room)
  if @demand.least_load is some(least) and 0 < @demand.room - full < least {
    @demand.room - least
  } else {
    full
  }
}

// What the pour needs next. The site begins on this load when it has both the truck and the time.
spec fn Loading.rest(self) -> Demand {
  volume = @volume()
  due = max(@demand.due, @slot - 5m) + @demand.time_per_m3 * volume.units / 100
  Demand {
    ..@demand,
    is_under_way: true,
    due,
    earliest: @demand.earliest + (due - @demand.due),
    room: @demand.room - volume,
  }
}

// The truck is empty when the site would be dry again, and then drives back.
spec fn Loading.truck_after(self, load_time: Duration) -> Incoming {
  Incoming { ..@truck, back: @rest().due + load_time + 5m + @demand.journey }
}

// Whether the bay takes these loads one at a time, and each is in time.
spec fn Supply.fits(self, loads: [Loading]) -> Bool {
  every k, load in loads {
    load.is_in_time()
      and load.slot >= if k == 0 { @bay_free } else { loads[k - 1].slot + @load_time }
  }
}

// How many trucks that are back at this time, and of this size, the loads leave unused.
spec fn Supply.spare(self, truck: Incoming, loads: [Loading]) -> Int {
  @trucks.count_of(truck)
    + loads.count(load => load.truck_after(@load_time) == truck)
    - loads.count(load => load.truck == truck)
}

// Whether a demand has its load, or doesn't need one within a day.
spec fn Supply.meets(self, demand: Demand, loads: [Loading]) -> Bool {
  demand.room <= 0 or demand.due > @bay_free + 24h or any load in loads { load.demand == demand }
}

// Whether these loads keep every one of the pours going for a day, or until it's finished. None is
// late or too old, and no truck and no turn in the bay is used twice.
pub spec fn Supply.feeds(self, demands: [Demand], loads: [Loading]) -> Bool {
  @fits(loads)
    and (every truck: Incoming { @spare(truck, loads) >= 0 })
    and (every demand in demands { @meets(demand, loads) })
    and every load in loads { @meets(load.rest(), loads) }
}

// Whether the plant can feed a new pour beside those that are running, if it has the first truck
// now. One that's marked as under way has had its first load from another site.
pub spec fn Supply.has_room_for(self, running: [Demand], newcomer: Demand) -> Bool {
  any schedule: Schedule {
    @feeds(running + [newcomer], schedule.loads)
      and (newcomer.is_under_way or @starts_with(newcomer, schedule.loads))
  }
}

spec fn Supply.starts_with(self, demand: Demand, loads: [Loading]) -> Bool {
  @trucks.size > 0
    and loads.size > 0
    and loads[0] == Loading { demand, truck: @trucks[0], slot: @bay_free }
}

// Whether the first truck is at the plant, and a load for this demand wouldn't get too old.
pub spec fn Supply.could_load(self, demand: Demand) -> Bool {
  @trucks.size > 0 and @trucks[0].back <= @bay_free and demand.earliest <= @bay_free
}

// A schedule for what's left after a first load makes one for the whole.
proof fn with_first_load(
  whole: Supply,
  left: Supply,
  running: [Demand],
  newcomer: Demand,
  later: Schedule,
) {
  require whole.could_load(newcomer) and not newcomer.is_under_way

  spec first = Loading { demand: newcomer, truck: whole.trucks[0], slot: whole.bay_free }

  require left.bay_free == whole.bay_free + whole.load_time and left.load_time == whole.load_time
  require left.trucks == whole.trucks[1..] + [first.truck_after(whole.load_time)]
  require left.feeds(running + [first.rest()], later.loads)

  claim whole.has_room_for(running, newcomer)

  schedule = Schedule { loads: [first] + later.loads }
  prove every truck: Incoming {
    whole.spare(truck, schedule.loads) == left.spare(truck, later.loads)
  }

  prove every demand: Demand {
    if left.meets(demand, later.loads) { whole.meets(demand, schedule.loads) }
  }
}
