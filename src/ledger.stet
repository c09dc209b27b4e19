// The account of one order: what has been delivered, and the loads that are on the way. Every load
// is in exactly one ledger, from the bay until it's poured or dumped.
//
// Other modules decide what to load and where to send it, but they can only act through this one,
// which holds the rules about volume, mix, age and the drive time.
import bytes { Bytes }
import ./batch
import ./roads { Place, Site, Trip }
import ./trip_times { TripTimes }
import ./units { CubicMeters, Minutes, Name, Volume }

pub type Stage =
  | loading(ready: Moment)
  | held  // It's loaded and at the plant, but can't go to its site.
  | driving(Trip)
  | waiting(since: Moment)
  | unloading(since: Moment)
  // The rest are marked for dumping, which means that the driver has been told to dump the load. It
  // counts as on the way until that's confirmed, in case the site had already poured it and the
  // report is late.
  | marked
  | marked_in_bay    // It was never reported loaded, so its truck is still in the way.
  | marked_at_plant  // It was never sent. Earlier builds saved this as `marked`.

// These are saved under the names that earlier builds gave them.
pub Stage is Bytes {
  marked as "condemned"
  marked_in_bay as "condemned_in_bay"
  marked_at_plant as "condemned_at_plant"
}

pub fn Stage.is_in_bay(self) -> Bool { self is :loading(_) | :marked_in_bay }

pub fn Stage.is_marked_for_dumping(self) -> Bool {
  self is :marked | :marked_in_bay | :marked_at_plant
}

// Whether the load is known never to have been sent.
pub fn Stage.is_at_plant(self) -> Bool {
  self is :loading(_) | :held | :marked_in_bay | :marked_at_plant
}

// `made` is when the bay was told to load it, and `use_by` is when it reaches its age limit. Its
// age isn't known if the clock has been set back since. Earlier builds didn't save `left_plant`.
pub data Load {
  number: Int,
  truck: Name,
  mix: Name,
  volume: Volume,
  made: Moment,
  use_by: Moment,
  stage: Stage,
  is_age_known: Bool = true,
  left_plant: Moment? = none,
  is_start_known: Bool = true,  // If not, it may have begun unloading sooner than its stage says.
}

fn Load.set_out(edit self, trip: Trip, now: Moment) {
  if @stage is :held { @left_plant = now }
  @stage = :driving(trip)
}

// Whether it has left the plant, and may still be poured.
pub spec fn Load.is_sent(self) -> Bool { @stage is :driving(_) | :waiting(_) | :unloading(_) }

// An instruction to drive a load to a site. Only this module can make one. A driver who hears it
// after `lapses` may not get there in time.
pub type Direction {
  pub readonly load: Load,
  pub readonly site: Name,
  pub readonly trip: Trip,
  pub readonly lapses: Moment,
}
  claim @load.is_age_known and @trip.arrives <= @load.use_by

// A truck that's on the road drives on until it's told, and may have to come all that way back.
fn lapses(load: Load, trip: Trip, now: Moment) -> Moment {
  claim if trip.arrives <= load.use_by {
    result >= now
      and (result - now) * (if load.stage is :driving(_) { 2 } else { 1 })
        <= load.use_by - trip.arrives
  }

  to_spare = load.use_by - trip.arrives
  now + if load.stage is :driving(_) { to_spare / 2 } else { to_spare }
}

pub type Ledger {
  pub readonly site: Site,
  pub readonly mix: Name,
  pub readonly ordered: Volume,
  pub readonly delivered: CubicMeters = 0,
  pub readonly wasted: CubicMeters = 0,
  pub readonly loads: List<Load> = [],
  pub readonly trip_times: TripTimes = [],
  office_figure: Minutes? = none,  // Until a trip is timed, the site's drive time is the office's.
}
  claim @site.drive >= (@office_figure else @site.drive)
  claim @delivered >= 0 and @delivered + @loads.sum(load => load.volume) <= @ordered
  claim every load in @loads { load.mix == @mix }
  claim every load in @loads {
    if load.stage is :driving(trip) { trip.arrives <= load.use_by }
  }

pub Ledger is Bytes

pub fn Ledger.new(site: Site, mix: Name, ordered: Volume) -> Ledger {
  claim result.ordered == ordered and result.mix == mix
  claim result.delivered == 0 and result.loads.is_empty()
  claim result.office_drive() == site.drive and result.trip_times.is_empty()

  Ledger { site, mix, ordered }
}

pub spec fn Ledger.on_the_way(self) -> Int { @loads.sum(load => load.volume.units) }

// All the concrete that this order answers for, in hundredths of a cubic meter.
pub spec fn Ledger.total(self) -> Int { @delivered.units + @wasted.units + @on_the_way() }

pub spec fn Ledger.in_bay(self) -> Int {
  @loads.count(load => load.stage is :loading(_) | :marked_in_bay)
}

pub spec fn Ledger.loads_in(self, truck: Name) -> Int { @loads.count(load => load.truck == truck) }

// Whether the same trucks have loads of this order, and none has left the bay or gone into it.
pub spec fn Ledger.carries_same(self, before: Ledger) -> Bool {
  @mix == before.mix
    and @in_bay() == before.in_bay()
    and every truck: Name { @loads_in(truck) == before.loads_in(truck) }
}

// The volume that may be loaded now. needs.stet says when to go by this, and when by another.
pub fn Ledger.room(self) -> CubicMeters {
  claim result >= 0

  @room_with(@loads)
}

// The same, if the order had these loads in place of its own.
pub fn Ledger.room_with(self, loads: [Load]) -> CubicMeters {
  @ordered - @delivered - loads.sum(load => load.volume)
}

// The room that there will be once the loads that are marked for dumping have been dumped.
pub fn Ledger.room_after_dumps(self) -> CubicMeters {
  @room() + @loads.sum(load => if load.stage.is_marked_for_dumping() {
    load.volume
  } else {
    CubicMeters(0)
  })
}

// Returns false if more than `ordered` is already delivered or on the way.
pub fn Ledger.amend(edit self, ordered: Volume) -> Bool {
  claim result == (ordered.units >= @delivered.units + @on_the_way())
  claim @ordered == if result { ordered } else { old @ordered }
  claim @total() == (old self).total()

  if ordered < @ordered - @room() { return false }
  @ordered = ordered
  true
}

pub fn Ledger.office_drive(self) -> Minutes { @office_figure else @site.drive }

// Takes the office's word for the drive time. Loads on the road keep their expected arrivals.
pub fn Ledger.set_office_drive(edit self, minutes: Minutes) {
  claim @site.drive == minutes and @office_drive() == minutes and @trip_times.is_empty()
  claim @loads.size == old @loads.size and every load_index, load in old @loads {
    identical(
      @loads[load_index],
      if load.stage is :driving(trip) {
        Load { ..load, stage: :driving(Trip { ..trip, is_timed: false }) }
      } else {
        load
      },
    )
  }

  claim @carries_same(old self) and @on_the_way() == (old self).on_the_way()

  (@site.drive, @office_figure) = (minutes, none)
  @trip_times = []
  for edit load in @loads {
    if edit load.stage is :driving(trip) { trip.is_timed = false }
  }
}

// Learns from a trip that took this long. A first trip that's out of reach may be one bad jam, so
// it's only remembered.
pub fn Ledger.learn_drive(edit self, minutes: Minutes, is_in_reach: Bool) {
  claim @office_drive() == (old self).office_drive() and identical(@loads, old @loads)
  claim @trip_times == (old @trip_times).last_items(2) + [minutes]

  office = @office_drive()
  @office_figure = office
  @trip_times = @trip_times.last_items(2) + [minutes]
  if is_in_reach or @trip_times.size > 1 {
    @site.drive = max(office, trip_times.typical(@trip_times))
  }
}

// Records a new drive time for a site that some of these loads may be coming from.
pub fn Ledger.update_trips_from(edit self, site: Site, drive: Minutes) {
  claim @carries_same(old self) and @on_the_way() == (old self).on_the_way()

  for edit load in @loads {
    if edit load.stage is :driving(Trip { from: :site(from), .. }) and from == site {
      from.drive = drive
    }
  }
}

// Puts a truck in the bay, for as much of the order as it can take without leaving too little.
pub fn Ledger.start_load(
  edit self,
  number: Int,
  truck: Name,
  capacity: Volume,
  now: Moment,
  load_time: Duration,
  age_limit: Duration,
  least_load: Volume? = none,
) -> Load {
  require batch.is_enough(@room(), least_load) and batch.can_share(capacity, least_load)
  claim result.volume == batch.size(capacity, (old self).room(), least_load)
  claim result.use_by == now + age_limit
  claim @loads == old @loads + [result] and result.stage.is_at_plant()
  claim @in_bay() == (old self).in_bay() + 1
  claim every name: Name {
    @loads_in(name) == (old self).loads_in(name) + Int(name == truck)
  }

  claim @total() == (old self).total() + result.volume.units

  volume = batch.size(capacity, @room(), least_load)
  load = Load {
    number,
    truck,
    mix: @mix,
    volume,
    made: now,
    use_by: now + age_limit,
    stage: :loading(now + load_time),
  }

  @loads.push(load)
  load
}

// When one of these loads would get to a site if it were sent now, or none if it can't move.
pub spec fn Ledger.arrival(self, load: Load, to: Site, now: Moment) -> Moment? {
  if not load.is_age_known { return none }
  match load.stage {
    :held => now + 1m * to.drive
    :waiting(_) => now + 1m * roads.minutes_between(:site(@site), to)
    :driving(trip) => trip.soonest_at(@site, to, now)
    else => none
  }
}

// Returns the trip that would take one of these loads to a site, if it set out now. Returns none
// if the load can't move, or might arrive after its age limit.
pub fn Ledger.trip_to(self, load_index: Size, to: Site, now: Moment) -> Trip? {
  require load_index < @loads.size
  claim if result is some(trip) { now <= trip.arrives <= @loads[load_index].use_by }
  claim if @loads[load_index].stage is :held and @loads[load_index].is_age_known {
    result?.arrives
      == if now + 1m * to.drive <= @loads[load_index].use_by { now + 1m * to.drive } else { none }
  }

  claim if @loads[load_index].stage.is_marked_for_dumping() { result is none }
  claim result?.arrives
    == if @arrival(@loads[load_index], to, now) is some(time)
        and time <= @loads[load_index].use_by {
          time
        } else {
          none
        }

  if not @loads[load_index].is_age_known { return none }
  trip = match @loads[load_index].stage {
    :held => Trip { ..Trip(:plant, now, to), is_timed: true }
    :driving(current) => current.diverted(@site, to, now)
    :waiting(_) => Trip(:site(@site), now, to)
    :loading(_) | :unloading(_) | :marked | :marked_in_bay | :marked_at_plant => return none
  }

  if trip.arrives <= @loads[load_index].use_by { trip } else { none }
}

// Sends a load that's held at the plant to this order's site, if it can get there in time.
pub fn Ledger.send(edit self, load_index: Size, now: Moment) -> Direction? {
  require load_index < @loads.size and @loads[load_index].stage is :held
  claim (result is not none)
    == (@loads[load_index].is_age_known
      and now + 1m * @site.drive <= (old @loads)[load_index].use_by)
  claim if result is some(direction) {
    direction.load == @loads[load_index]
      and direction.load.left_plant == now
      and direction.trip.arrives == now + 1m * @site.drive
      and direction.site == @site.name
      and direction.lapses == lapses((old @loads)[load_index], direction.trip, now)
  }

  claim @loads[load_index].use_by == (old @loads)[load_index].use_by
  claim @total() == (old self).total()

  trip = try @trip_to(load_index, @site, now)
  until = lapses(@loads[load_index], trip, now)
  @loads[load_index].set_out(trip, now)
  Direction { load: @loads[load_index], site: @site.name, trip, lapses: until }
}

// Returns the trip that would take one of these loads to another order, if that order can have it.
pub fn Ledger.trip_for(self, load_index: Size, other: Ledger, now: Moment) -> Trip? {
  require load_index < @loads.size

  if other.mix != @mix or other.room() < @loads[load_index].volume { return none }
  @trip_to(load_index, other.site, now)
}

// Moves a load to another order and sends it there, if that order can have it.
pub fn redirect(edit from: Ledger, load_index: Size, edit to: Ledger, now: Moment) -> Direction? {
  require load_index < from.loads.size
  spec load = (old from).loads[load_index]
  claim result?.trip.arrives == (old from).trip_for(load_index, old to, now)?.arrives
  claim from.total() + to.total() == (old from).total() + (old to).total()
  claim from.loads.size + to.loads.size == (old from).loads.size + (old to).loads.size
  claim from.in_bay() == (old from).in_bay() and to.in_bay() == (old to).in_bay()
  claim every truck: Name {
    from.loads_in(truck) + to.loads_in(truck)
      == (old from).loads_in(truck) + (old to).loads_in(truck)
  }

  // The time that it's given is that of the drive from where it is, to the site that it's told.
  claim if result is some(direction) {
    direction.site == to.site.name
      and direction.trip.arrives == (old from).arrival(load, to.site, now)
      and direction.load.stage is :driving(trip)
      and identical(trip, direction.trip)
      and direction.lapses == lapses(load, trip, now)
  }

  // Changing hands doesn't make concrete any younger, or turn it into another mix.
  claim if result is some(direction) {
    now <= direction.trip.arrives <= load.use_by
      and to.mix == load.mix
      and direction.load.use_by == load.use_by
      and direction.load.left_plant == (if load.stage is :held { now } else { load.left_plant })
      and direction.load.volume == load.volume
      and to.loads == (old to).loads + [direction.load]
  }

  trip = try from.trip_for(load_index, to, now)
  until = lapses(from.loads[load_index], trip, now)
  var moved = from.loads.remove(load_index)
  moved.set_out(trip, now)
  to.loads.push(moved)
  Direction { load: moved, site: to.site.name, trip, lapses: until }
}

// Records that the bay has finished with a load.
pub fn Ledger.leave_bay(edit self, load_index: Size) {
  require load_index < @loads.size and @loads[load_index].stage.is_in_bay()
  claim @in_bay() == (old self).in_bay() - 1 and @loads[load_index].stage.is_at_plant()
  claim (@loads[load_index].stage is :held) == ((old @loads)[load_index].stage is :loading(_))
  claim @total() == (old self).total()

  @loads[load_index].stage = if @loads[load_index].stage.is_marked_for_dumping() {
    :marked_at_plant
  } else {
    :held
  }
}

// Records that the driver has been told to dump a load. That doesn't move the truck.
pub fn Ledger.mark_for_dumping(edit self, load_index: Size) {
  require load_index < @loads.size
  claim @loads[load_index].stage is :marked | :marked_in_bay | :marked_at_plant
    and @carries_same(old self)
  claim @loads[load_index].stage.is_at_plant() == (old @loads)[load_index].stage.is_at_plant()
  claim @total() == (old self).total()

  @loads[load_index].stage = match @loads[load_index].stage {
    :loading(_) | :marked_in_bay => :marked_in_bay
    :held | :marked_at_plant => :marked_at_plant
    :driving(_) | :waiting(_) | :unloading(_) | :marked => :marked
  }
}

// Records that the clock has been set back. All that's known of a load is that what has happened to
// it had by now. One that's being unloaded is taken to have begun `sooner` too.
pub fn Ledger.set_clock_back(edit self, now: Moment, sooner: Duration) {
  claim every load in @loads { not load.is_age_known }
  claim @carries_same(old self) and @on_the_way() == (old self).on_the_way()

  for edit load in @loads {
    ahead = max(load.made - now, 0s)
    (load.is_age_known, load.made, load.use_by) = (false, load.made - ahead, load.use_by - ahead)
    load.left_plant = load.left_plant.map(time => min(time, now))
    match edit load.stage {
      :driving(trip) => trip.arrives -= ahead
      :waiting(since) => since = min(since, now)
      :unloading(since) => {
        if since > now { load.is_start_known = false }
        since = min(since - sooner, now)
      }
      else => {}
    }
  }
}

// Records that a load is at its site.
pub fn Ledger.set_stage(edit self, load_index: Size, take stage: Stage) {
  require load_index < @loads.size and stage is :waiting(_) | :unloading(_)

  // A load can't skip the bay or the road, come back from being marked for dumping, or begin too
  // late.
  proved require @loads[load_index].is_sent()
  proved require if stage is :unloading(since) { since <= @loads[load_index].use_by }
  claim @total() == (old self).total()

  @loads[load_index].stage = stage
}

// Records that a load on the road will now arrive at another time. Returns false, and changes
// nothing, if that's after its age limit.
pub fn Ledger.delay(edit self, load_index: Size, arrives: Moment, now: Moment) -> Bool {
  require load_index < @loads.size and @loads[load_index].stage is :driving(_)
  claim result == (arrives <= @loads[load_index].use_by)
  claim @total() == (old self).total()

  :driving(trip) = @loads[load_index].stage else panic("the load is on the road")
  if arrives > @loads[load_index].use_by { return false }
  @loads[load_index].stage = :driving(trip.delayed(arrives, now))
  true
}

// Records that the site poured some or all of a load. What's left stays in the truck.
pub fn Ledger.deliver(edit self, load_index: Size, poured: Volume) {
  require load_index < @loads.size and poured <= @loads[load_index].volume

  // A load only stops being at the plant by `send` or `redirect`, which give a Direction.
  proved require not @loads[load_index].stage.is_at_plant()
  claim @delivered == old @delivered + poured and @wasted == old @wasted
  claim @total() == (old self).total()

  if poured == @loads[load_index].volume {
    _ = @loads.remove(load_index)
  } else {
    @loads[load_index].volume -= poured
  }

  @delivered += poured
}

// Records that a load was dumped, which makes room for another.
pub fn Ledger.waste(edit self, load_index: Size) -> Load {
  require load_index < @loads.size
  claim result == (old @loads)[load_index]
  claim @wasted == old @wasted + result.volume and @delivered == old @delivered
  claim @total() == (old self).total()

  load = @loads.remove(load_index)
  @wasted += load.volume
  load
}
