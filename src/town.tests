// A town for the dispatcher to work in: a bay, drivers and sites that follow its instructions and
// report back, a minute at a time. It keeps its own books from the notices alone, and checks the
// rules at each one.
import random
import ./dispatcher { Dispatcher, Round }
import ./notices { LoadTruck, Notice, Send }
import ./samples { minute }

const load_minutes = 3
const age_limit = 90

// Volumes are in whole cubic meters. The order says that a cubic meter takes 2 minutes, and it
// really takes `minutes_per_m3`. The site does nothing in the minutes of `stop`.
pub data Job {
  mix: Text = "C30",
  m3: Int,
  drive: Int,
  placed: Int = 0,
  start: Int,
  minutes_per_m3: Int = 2,
  stop: (Int, Int) = (-1, -1),
  reports_stop: Bool = true,
  delivered: Int = 0,
  dry_minutes: Int = 0,  // after its first load and before its last
}

type Doing = loading | standing | driving | waiting | unloading | dumping | returning | parked

// `until` is when it will have finished what it's doing.
data Truck {
  doing: Doing = :returning,
  until: Int = 0,
  load: Int = 0,
  job: Int = 0,
  mix: Text = "",
  m3: Int = 0,
  made: Int = 0,
}

pub type Town {
  pub readonly jobs: List<Job>,
  pub readonly wasted: Int = 0,
  pub readonly redirected: Int = 0,
  pub readonly longest_wait: Int = 0,
  trucks: List<Truck>,
  mishap_percent: Int,
  rng: random.Rng,
  dispatcher: Dispatcher = Dispatcher(),
  now: Int = 0,
  loaded: Int = 0,
  last_delivery: Int = 0,
  reports: List<List<u8>> = [],
}

// A mishap is a traffic jam, or an offer that's declined or ignored.
pub fn Town.new(take jobs: List<Job>, trucks: Int, mishap_percent: Int = 0, seed: u64 = 0) -> Town {
  var town = Town {
    jobs,
    trucks: List.filled(trucks, Truck {}),
    mishap_percent,
    rng: random.new(seed),
  }

  for mix in ["C30", "C40"] {
    town.report("mix", "'mix':'{mix}','age_limit_minutes':{age_limit}")
  }

  town
}

// Runs until every order has been delivered in full. Half a day with no delivery means that the
// dispatcher is stuck.
pub fn Town.work(edit self) {
  while @jobs.any(job => job.delivered < job.m3) {
    expect @now < @last_delivery + 720
    for index in 0..@trucks.size { @move_truck(index) }
    for index in 0..@jobs.size { @work_site(index) }

    // Answers are given at once, so that none crosses with an instruction.
    @exchange()
    while not @reports.is_empty() { @exchange() }
    @now += 1
  }

  expect @loaded == @jobs.sum(job => job.delivered) + @wasted
}

fn Town.report(edit self, kind: Str, fields: Str) {
  @reports.push(concat(["\{'type':'{kind}',{fields}}".replace("'", "\"")]))
}

fn Town.report_at_site(edit self, kind: Str, truck: Truck) {
  @report(kind, "'load':{truck.load},'order':'{truck.job}'")
}

fn Town.has_mishap(edit self) -> Bool { @rng.below(100) < @mishap_percent }

fn Town.move_truck(edit self, index: Int) {
  truck = copy @trucks[index]
  if truck.until > @now { return }
  match truck.doing {
    :loading => {
      @report("loaded", "'load':{truck.load}")
      @trucks[index].doing = :standing
    }
    :driving if @has_mishap() => {
      minutes = 1 + @rng.below(40)
      @report("delayed", "'load':{truck.load},'minutes_to_go':{minutes}")
      @trucks[index].until = @now + minutes
    }
    :driving => {
      expect @now <= truck.made + age_limit
      @report_at_site("arrived", truck)
      @trucks[index].doing = :waiting
    }
    :unloading => {
      @report_at_site("unloaded", truck)
      @jobs[truck.job].delivered += truck.m3
      @last_delivery = @now
      @trucks[index] = Truck { until: @now + @jobs[truck.job].drive }
    }
    :dumping => {
      @report("dumped", "'load':{truck.load}")
      @trucks[index] = Truck { until: @now + @jobs[truck.job].drive }
    }
    :returning => {
      @report("ready", "'truck':'{index}','m3':{8 - 2 * (index % 2)}")
      @trucks[index].doing = :parked
    }
    :standing | :waiting | :parked => {}
  }
}

fn Town.work_site(edit self, index: Int) {
  job = copy @jobs[index]
  if @now == job.placed {
    @report(
      "order",
      "'order':'{index}','site':'{index}','mix':'{job.mix}','m3':{job.m3},"
        + "'m3_per_hour':30,'drive_minutes':{job.drive},'start':'{minute(job.start)}'",
    )
  }

  if @now == job.stop.0 and job.reports_stop { @report("stopped", "'order':'{index}'") }
  if @now == job.stop.1 { @report("resumed", "'order':'{index}'") }
  if @now < job.start or job.stop.0 <= @now < job.stop.1 { return }
  if @trucks.any(truck => truck.job == index and truck.doing is :unloading) { return }

  is_here = @trucks.map(truck => truck.job == index and truck.doing is :waiting)
  next = @trucks.find_min_by(
    truck => (not (truck.job == index and truck.doing is :waiting), truck.until)
  )
  if next is some(at) and is_here[at] and @now <= @trucks[at].made + age_limit {
    @longest_wait = max(@longest_wait, @now - @trucks[at].until)
    @report_at_site("unloading", @trucks[at])
    @trucks[at].doing = :unloading
    @trucks[at].until = @now + job.minutes_per_m3 * @trucks[at].m3
  } else if 0 < job.delivered < job.m3 {
    @jobs[index].dry_minutes += 1
  }
}

fn Town.exchange(edit self) {
  var round = Round { now: minute(@now), load_time: 1m * load_minutes }
  @dispatcher.run(replace(edit @reports, []), edit round)
  for notice in round.notices { @follow(notice) }
}

fn number(name: Str) -> Int { name.to_int() else panic("the town's names are numbers") }

fn Town.follow(edit self, notice: Notice) {
  match notice {
    :load(load) => @start_loading(load)
    :send(send) => @set_out(send)
    :offer(offer) => if not @has_mishap() {
      @report(
        if @has_mishap() { "decline" } else { "accept" },
        "'load':{offer.load},'order':'{offer.order}'",
      )
    }
    :dump(dump) => {
      edit truck = @trucks[number(dump.truck)]
      if truck.doing is not :unloading { (truck.doing, truck.until) = (:dumping, @now + 5) }
    }
    :waste(waste) => @wasted += waste.m3.to_int(:down)
    :delivered(it) => expect it.total_m3.to_int(:down) == @jobs[number(it.order)].delivered

    // One acceptance can spoil another, and a site may resume before its stop was noticed.
    :refused(it) => expect it.reason == "the load can't be sent there any more"
      or it.reason == "the site hasn't stopped"
    else => {}
  }

  for index, job in @jobs {
    on_the_way = @trucks.sum(truck => if truck.job == index { truck.m3 } else { 0 })
    expect job.delivered + on_the_way <= job.m3
  }
}

fn Town.start_loading(edit self, load: LoadTruck) {
  expect not @trucks.any(truck => truck.doing is :loading)
  index = number(load.truck)
  m3 = load.m3.to_int(:down)
  expect @trucks[index].doing is :parked and m3 <= 8 - 2 * (index % 2)

  @loaded += m3
  @trucks[index] = Truck {
    doing: :loading,
    until: @now + load_minutes,
    load: load.load,
    job: number(load.order),
    mix: load.mix,
    m3,
    made: @now,
  }
}

fn Town.set_out(edit self, send: Send) {
  edit truck = @trucks[number(send.truck)]
  job = number(send.order)
  arrives = (send.arrives - minute(0)) / 1m
  expect truck.load == send.load and truck.doing is :standing | :driving | :waiting
  expect truck.mix == @jobs[job].mix
  expect arrives <= truck.made + age_limit

  // All the town's roads go by the plant.
  if truck.doing is :standing { expect arrives == @now + @jobs[job].drive }
  if truck.doing is :waiting {
    expect arrives == @now + @jobs[truck.job].drive + @jobs[job].drive
  }

  if truck.job != job { @redirected += 1 }
  (truck.doing, truck.until, truck.job) = (:driving, arrives, job)
}
