// Whole days of work, in a town that checks the rules at every instruction.
import random
import ./helpers/town { Job, Plant, Town }

fn some_jobs(edit rng: random.Rng) -> List<Job> {
  var jobs = List<Job>()
  for _ in 0..2 + rng.below(4) {
    placed = rng.below(120)
    jobs.push(Job {
      mix: if rng.below(4) == 0 { "C40" } else { "C30" },
      m3: 1 + rng.below(90),
      drive: 3 + rng.below(25),
      placed,
      start: placed + rng.below(60),
    })
  }

  jobs
}

fn work_bad_day(seed: u64, plant: Plant = Plant {}) {
  var rng = random.new(seed)
  var jobs = some_jobs(edit rng)
  for edit job in jobs {
    if plant.least_load is some(least) { job.m3 = max(job.m3, least.to_int(:up)) }
    job.minutes_per_m3 = 1 + rng.below(5)
    stops = job.start + rng.below(90)
    job.stop = (stops, stops + 1 + rng.below(150))
    job.reports_stop = rng.below(3) > 0
  }

  var town = Town(jobs, 1 + rng.below(14), plant, mishap_percent: 20, seed: seed)
  town.work()
}

test "whatever goes wrong, the rules hold and every order is delivered" (seed: u64) {
  work_bad_day(seed)
}

// A stopped site finishes a load in the minute that it passes its age limit.
test "an empty truck isn't told to dump its load" { work_bad_day(127) }

// Eight trucks are enough for any one of these pours, but seldom for two.
test "when all goes to plan, starting a pour never runs another dry" (seed: u64) {
  var rng = random.new(seed)
  var town = Town(some_jobs(edit rng), 8 + rng.below(6))
  town.work()
  expect town.jobs.all(job => job.dry_minutes == 0) and town.wasted == 0
}

// The first pour used to start while the trucks that it needed were still at the last three, and
// the second was planned as if all trucks were the same size.
test "a pour doesn't start until there are trucks to keep it going" {
  var town = Town(
    [
      Job { m3: 85, drive: 19, placed: 96, start: 128 },
      Job { m3: 70, drive: 19, placed: 105, start: 149 },
      Job { m3: 26, drive: 26, placed: 55, start: 76 },
      Job { m3: 19, drive: 27, placed: 59, start: 92 },
      Job { m3: 14, drive: 5, placed: 59, start: 69 },
    ],
    8,
  )
  town.work()
  expect town.jobs.all(job => job.dry_minutes == 0)
}

test "a pour that starts late needs its second truck sooner" {
  var town = Town(
    [
      Job { m3: 23, drive: 23, placed: 61, start: 89 },
      Job { m3: 38, drive: 24, placed: 65, start: 79 },
    ],
    8,
  )
  town.work()
  expect town.jobs.all(job => job.dry_minutes == 0)
}

test "pours that fall due together are tried out in the order that they'll be loaded" {
  var rng = random.new(1000)
  var town = Town(some_jobs(edit rng), 9)
  town.work()
  expect town.jobs.all(job => job.dry_minutes == 0)
}

// A site may be dry while the first fresh load gets there, and again if one more would spoil the
// load that's stuck. It takes 16 minutes to pour a load at most.
test "however long a truck is stuck, its site only waits for a fresh load" (seed: u64) {
  var rng = random.new(seed)
  drive = 3 + rng.below(20)
  jam = (60 + rng.below(60), 1 + rng.below(90))
  var town = Town([Job { m3: 200, drive, start: 30, jam }], 12)
  town.work()
  expect town.jobs[0].dry_minutes <= Plant {}.load_minutes + drive + 16
}

test "a site at half the pace that it ordered has no gap, no waste and no long line" {
  var town = Town([Job { m3: 200, drive: 15, start: 30, minutes_per_m3: 4 }], 12)
  town.work()
  expect (town.jobs[0].dry_minutes, town.wasted) == (0, 0)
  expect town.longest_wait() < 60
}

test "a site at twice the pace that it ordered only waits until its pace is known" {
  var town = Town([Job { m3: 400, drive: 15, start: 30, minutes_per_m3: 1 }], 12)
  town.work()
  expect town.jobs[0].dry_minutes <= 15 and town.wasted == 0
}

test "a long stop wastes nothing if another site has the same mix" {
  (mix, is_saved) = each(("C30", true), ("C40", false))
  stopping = Job { m3: 100, drive: 10, start: 20, stop: (60, 200) }
  var town = Town([stopping, Job { mix, m3: 150, drive: 12, start: 30 }], 12)
  town.work()
  expect (town.wasted == 0) == is_saved and (town.redirected > 0) == is_saved
}

test "a site whose road is slower than ordered has its loads made sooner, and no gap" {
  job = Job { m3: 80, m3_per_hour: 16, drive: 20, slower_by: 10, start: 0 }
  var town = Town([job], 10, Plant { load_minutes: 5, small_m3: 8 })
  town.work()
  expect town.jobs[0].drives_logged == [30] and town.jobs[0].dry_minutes == 0
  expect town.jobs[0].first_arrival == 35 and town.jobs[0].sends[2] == (55, 60, 90)
}

test "with a least load, no start runs a pour dry, and trucks of one size make no more trips" (
  seed: u64,
) {
  var rng = random.new(seed)
  jobs = some_jobs(edit rng).map(job => Job { ..job, m3: job.m3 + 3 })
  plants = [
    Plant { least_load: 3 },
    Plant { small_m3: 8, least_load: 2 },
    Plant { small_m3: 8, least_load: 4 },
  ]
  plant = plants[rng.below(plants.size)]
  var town = Town(jobs, 8 + rng.below(6), plant)
  town.work()
  expect town.jobs.all(job => job.dry_minutes == 0) and town.wasted == 0
  if plant.small_m3 == 8 {
    expect town.jobs.all(job => job.sends.size == job.m3.ceil_div(8))
  }
}

// The town's loads are poured or lost whole, so only the worker could leave an order too little.
test "with a least load too, every order is delivered whatever goes wrong" (seed: u64) {
  work_bad_day(seed, Plant { least_load: 3 })
}
