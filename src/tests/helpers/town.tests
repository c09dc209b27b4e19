// A town for the dispatcher to work in: a bay, drivers and sites that follow its instructions and
// report back, a minute at a time. It keeps its own books from the notices alone, and checks the
// rules at each one.
import random
import ../../dispatcher { Dispatcher, Round }
import ../../notices { LoadTruck, Notice, Send }
import ../../units { CubicMeters, Volume }
import ./samples { minute, order_fields, report }

// Every other truck holds 8 m3, and the rest `small_m3`. C30 is good for 90 minutes.
pub data Plant {
  load_minutes: Int = 3,
  small_m3: Int = 6,
  c40_minutes: Int = 90,
  washout_minutes: Int = 0,
  least_load: Volume? = none,
}

fn Plant.capacity(self, truck: Int) -> Int {
  if truck % 2 == 0 { 8 } else { @small_m3 }
}

fn Plant.age_limit(self, mix: Str) -> Int {
  if mix == "C40" { @c40_minutes } else { 90 }
}

// Volumes are in whole cubic meters. The site pours at the `m3_per_hour` in its order, unless it
// really takes `minutes_per_m3`. It begins no load in the minutes of `stop`, and if it
// `stops_mid_load`, the one that it has begun waits too. `jam` is a minute, and how much longer a
// truck that's then on the road to it will take. A trip from the plant or back takes the `drive` in
// its order, and `slower_by` more.
pub data Job {
  mix: Text = "C30",
  m3: Int,
  drive: Int,
  slower_by: Int = 0,
  placed: Int = 0,
  start: Int,
  m3_per_hour: Int = 30,
  minutes_per_m3: Int? = none,
  stop: (Int, Int) = (-1, -1),
  reports_stop: Bool = true,
  stops_mid_load: Bool = false,
  jam: (Int, Int) = (-1, 0),
  takes_offers: Bool = true,
  delivered: Int = 0,
  dry_minutes: Int = 0,  // after its first load and before its last
  last_dry: Int? = none,
  first_arrival: Int? = none,
  waits: List<Int> = [],  // how long each truck stood at the site, which is the margin that it had
  delays_logged: Int = 0,
  drives_logged: List<Int> = [],
  sends: List<(Int, Int, Int)> = [],  // when each load was made, was sent and was to arrive
}

fn Job.real_drive(self) -> Int { @drive + @slower_by }
fn Job.logged_drive(self) -> Int { @drives_logged.last() else @drive }

fn Job.minutes_for(self, m3: Int) -> Int {
  if @minutes_per_m3 is some(minutes) { return minutes * m3 }
  expect 60 * m3 % @m3_per_hour == 0  // The town's clock has no seconds.
  60 * m3 / @m3_per_hour
}

// An order for now can't have its first load by its start, and a stop puts the start off.
fn Job.is_warned_if_late(self, first_arrival: Int) -> Bool {
  if @start == @placed or 0 <= @stop.0 <= first_arrival { return true }
  first_arrival <= @start or @delays_logged == 1
}

pub fn Job.minutes_late(self) -> Int {
  max((@first_arrival else panic("the town has finished its work")) - @start, 0)
}

type Doing = loading | standing | driving | waiting | unloading | dumping | returning | parked

// `until` is when it will have finished what it's doing.
data Truck {
  doing: Doing = :returning,
  until: Int = 0,
  load: Int = 0,
  job: Int = 0,
  mix: Text = "",
  m3: Int = 0,
  made: Int = 0,
}

pub type Town {
  pub readonly jobs: List<Job>,
  pub readonly wasted: Int = 0,
  pub readonly redirected: Int = 0,
  plant: Plant,
  trucks: List<Truck>,
  mishap_percent: Int,
  rng: random.Rng,
  dispatcher: Dispatcher = Dispatcher(),
  now: Int = 0,
  loaded: Int = 0,
  last_delivery: Int = 0,
  reports: List<List<u8>> = [],
}

// A mishap is a traffic jam, or an offer that's declined or ignored.
pub fn Town.new(
  take jobs: List<Job>,
  trucks: Int,
  plant: Plant = Plant {},
  mishap_percent: Int = 0,
  seed: u64 = 0,
) -> Town {
  var town = Town {
    jobs,
    plant,
    trucks: List.filled(trucks, Truck {}),
    mishap_percent,
    rng: random.new(seed),
  }

  for mix in ["C30", "C40"] {
    town.report("mix", "'mix':'{mix}','age_limit_minutes':{plant.age_limit(mix)}")
  }

  town
}

// Runs until every order has been delivered in full. Half a day with no delivery means that the
// dispatcher is stuck.
pub fn Town.work(edit self) {
  while @jobs.any(job => job.delivered < job.m3) {
    expect @now < @last_delivery + 720
    for index in 0..@trucks.size { @move_truck(index) }
    for index in 0..@jobs.size { @work_site(index) }

    // Answers are given at once, so that none crosses with an instruction.
    @exchange()
    while not @reports.is_empty() { @exchange() }
    @now += 1
  }

  expect @loaded == @jobs.sum(job => job.delivered) + @wasted
}

pub fn Town.longest_wait(self) -> Int { @jobs.flat_map(job => copy job.waits).max() else 0 }

fn Town.report(edit self, kind: Str, fields: Str) { @reports.push(report(kind, fields)) }

fn Town.report_at_site(edit self, kind: Str, truck: Truck) {
  @report(kind, "'load':{truck.load},'order':'{truck.job}'")
}

fn Town.has_mishap(edit self) -> Bool { @rng.below(100) < @mishap_percent }

fn Town.move_truck(edit self, index: Int) {
  truck = copy @trucks[index]
  if truck.until > @now { return }
  match truck.doing {
    :loading => {
      @report("loaded", "'load':{truck.load}")
      @trucks[index].doing = :standing
    }
    :driving if @has_mishap() => {
      minutes = 1 + @rng.below(40)
      @report("delayed", "'load':{truck.load},'minutes_to_go':{minutes}")
      @trucks[index].until = @now + minutes
    }
    :driving => {
      expect @now <= truck.made + @plant.age_limit(truck.mix)
      @report_at_site("arrived", truck)
      @trucks[index].doing = :waiting
      edit job = @jobs[truck.job]
      if job.first_arrival is none {
        job.first_arrival = @now
        expect job.is_warned_if_late(@now)
      }
    }
    :unloading => {
      @report_at_site("unloaded", truck)
      @jobs[truck.job].delivered += truck.m3
      @last_delivery = @now
      @trucks[index] = Truck {
        until: @now + @plant.washout_minutes + @jobs[truck.job].real_drive(),
      }
    }
    :dumping => {
      @report("dumped", "'load':{truck.load}")
      @trucks[index] = Truck { until: @now + @jobs[truck.job].real_drive() }
    }
    :returning => {
      @report("ready", "'truck':'{index}','m3':{@plant.capacity(index)}")
      @trucks[index].doing = :parked
    }
    :standing | :waiting | :parked => {}
  }
}

fn Town.work_site(edit self, index: Int) {
  job = copy @jobs[index]
  if @now == job.placed {
    m3 = CubicMeters(job.m3)
    @report("order", order_fields("{index}", m3, job.drive, job.m3_per_hour, job.start, job.mix))
  }

  if @now == job.jam.0
      and edit @trucks.first_where(it => it.job == index and it.doing is :driving) is some(stuck) {
    stuck.until += job.jam.1
    (load, minutes) = (stuck.load, stuck.until - @now)
    @report("delayed", "'load':{load},'minutes_to_go':{minutes}")
  }

  if @now == job.stop.0 and job.reports_stop { @report("stopped", "'order':'{index}'") }
  if @now == job.stop.1 { @report("resumed", "'order':'{index}'") }
  is_stopped = job.stop.0 <= @now < job.stop.1
  if edit @trucks.first_where(it => it.job == index and it.doing is :unloading) is some(pouring) {
    if is_stopped and job.stops_mid_load { pouring.until += 1 }
    return
  }

  if @now < job.start or is_stopped { return }

  is_here = @trucks.map(truck => truck.job == index and truck.doing is :waiting)
  next = @trucks.find_min_by(
    truck => (not (truck.job == index and truck.doing is :waiting), truck.until)
  )
  if next is some(first)
      and is_here[first]
      and @now <= @trucks[first].made + @plant.age_limit(job.mix) {
    @jobs[index].waits.push(@now - @trucks[first].until)
    @report_at_site("unloading", @trucks[first])
    @trucks[first].doing = :unloading
    @trucks[first].until = @now + job.minutes_for(@trucks[first].m3)
  } else if 0 < job.delivered < job.m3 {
    @jobs[index].dry_minutes += 1
    @jobs[index].last_dry = @now
  }
}

fn Town.exchange(edit self) {
  var round = Round {
    now: minute(@now),
    load_time: 1m * @plant.load_minutes,
    washout: 1m * @plant.washout_minutes,
    least_load: @plant.least_load,
  }

  @dispatcher.run(replace(edit @reports, []), edit round)
  for notice in round.notices { @follow(notice) }
}

fn number(name: Str) -> Int { name.to_int() else panic("the town's names are numbers") }

fn Town.follow(edit self, notice: Notice) {
  match notice {
    :load(load) => @start_loading(load)
    :send(send) => @set_out(send)
    :offer(offer) => if not @has_mishap() {
      @report(
        if @has_mishap() or not @jobs[number(offer.order)].takes_offers {
          "decline"
        } else {
          "accept"
        },
        "'load':{offer.load},'order':'{offer.order}'",
      )
    }
    :dump(dump) => {
      edit truck = @trucks[number(dump.truck)]
      if truck.doing is not :unloading { (truck.doing, truck.until) = (:dumping, @now + 5) }
    }
    :start_delayed(it) => @jobs[number(it.order)].delays_logged += 1
    :drive_changed(it) => @jobs[number(it.order)].drives_logged.push(it.drive_minutes)

    // The office knows that it was only jams.
    :out_of_reach(it) => {
      @report("drive", "'order':'{it.order}','drive_minutes':{@jobs[number(it.order)].drive}")
    }
    :waste(waste) => @wasted += waste.m3.to_int(:down)
    :delivered(it) => expect it.total_m3.to_int(:down) == @jobs[number(it.order)].delivered

    // One acceptance can spoil another, and a site may resume before its stop was noticed.
    :refused(it) => expect it.reason == "the load can't be sent there any more"
      or it.reason == "the site hasn't stopped"
    else => {}
  }

  for index, job in @jobs {
    on_the_way = @trucks.sum(truck => if truck.job == index { truck.m3 } else { 0 })
    expect job.delivered + on_the_way <= job.m3
  }
}

fn Town.start_loading(edit self, load: LoadTruck) {
  expect not @trucks.any(truck => truck.doing is :loading)
  index = number(load.truck)
  m3 = load.m3.to_int(:down)
  expect @trucks[index].doing is :parked and m3 <= @plant.capacity(index)
  if @plant.least_load is some(least) { expect load.m3 >= least }

  @loaded += m3
  @trucks[index] = Truck {
    doing: :loading,
    until: @now + @plant.load_minutes,
    load: load.load,
    job: number(load.order),
    mix: load.mix,
    m3,
    made: @now,
  }
}

fn Town.set_out(edit self, send: Send) {
  edit truck = @trucks[number(send.truck)]
  job = number(send.order)
  arrives = (send.arrives - minute(0)) / 1m
  expect truck.load == send.load and truck.doing is :standing | :driving | :waiting
  expect truck.mix == @jobs[job].mix
  expect arrives <= truck.made + @plant.age_limit(truck.mix)

  // All the town's roads go by the plant.
  if truck.doing is :standing { expect arrives == @now + @jobs[job].logged_drive() }
  if truck.doing is :waiting {
    expect arrives == @now + @jobs[truck.job].logged_drive() + @jobs[job].logged_drive()
  }

  if truck.job != job { @redirected += 1 }
  @jobs[job].sends.push((truck.made, @now, arrives))
  truck.until = if truck.doing is :standing { @now + @jobs[job].real_drive() } else { arrives }
  (truck.doing, truck.job) = (:driving, job)
}
