// When pours start, on days when all goes to plan.
import random
import ./helpers/town { Job, Plant, Town }

const plant = Plant { load_minutes: 5, small_m3: 8 }

fn job(m3: Int, m3_per_hour: Int, start: Int, drive: Int = 20) -> Job {
  Job { m3, m3_per_hour, start, drive }
}

// Works a day on which the first pour starts on time and keeps its margin, no pour runs dry,
// nothing is wasted, and no truck stands for long. Returns the jobs as they went.
fn smooth_day(take jobs: List<Job>, trucks: Int = 30) -> List<Job> {
  var town = Town(jobs, trucks, plant)
  town.work()
  expect town.jobs[0].minutes_late() == 0 and town.jobs[0].waits.all(wait => wait >= 5)
  expect town.jobs.all(it => it.dry_minutes == 0) and town.wasted == 0
  expect town.longest_wait() <= 20
  town.jobs
}

test "a pour starts on time beside another, whichever minute it's booked for" {
  jobs = smooth_day([job(200, 40, 60), job(32, 40, each(90..110))])
  expect jobs[1].minutes_late() <= 15
}

test "a slow pour starts beside one that never leaves the bay free for a whole load" {
  jobs = smooth_day([job(200, 60, 60), job(32, 16, 90)])
  expect jobs[1].minutes_late() <= 15
}

test "three pours at different paces share the bay" {
  jobs = smooth_day([job(120, 30, 60), job(120, 24, 92, drive: 15), job(32, 30, 120)])
  expect jobs[1].minutes_late() <= 15 and jobs[2].minutes_late() <= 15
}

test "a pour waits if there are too few trucks, and that's logged once" {
  jobs = smooth_day([job(200, 40, 60), job(32, 40, 92)], trucks: 6)
  expect jobs[1].minutes_late() > 15 and jobs[1].delays_logged == 1
}

test "a pour waits if there's too little time in the bay, and that's logged once" {
  jobs = smooth_day([job(400, 60, 60), job(400, 60, 90)])
  expect jobs[1].minutes_late() > 15 and jobs[1].delays_logged == 1
}

test "orders at the last moment don't take the place of a pour that was booked" {
  rushed = [
    Job { ..job(52, 24, 107, drive: 28), placed: 54 },
    Job { ..job(106, 40, 106, drive: 12), placed: 80 },
  ]
  var town = Town([job(10, 6, 107, drive: 10)] + rushed, 30, Plant { ..plant, load_minutes: 6 })
  town.work()
  expect town.jobs[0].minutes_late() <= 15 and town.jobs.all(it => it.dry_minutes == 0)
}

test "a booked pour isn't held up by the margin that a last-moment order would like to use" {
  jobs = [
    job(46, 20, 128, drive: 11),
    job(10, 15, 127, drive: 21),
    job(6, 10, 126, drive: 12),
    job(14, 8, 104, drive: 18),
    Job { ..job(12, 6, 111, drive: 27), placed: 98 },
    Job { ..job(12, 12, 110, drive: 6), placed: 105 },
  ]
  var town = Town(jobs, 30, Plant { ..plant, load_minutes: 6 })
  town.work()
  expect town.jobs[..4].all(it => it.minutes_late() <= 15)
}

test "a pour that's booked for later gives way to one that's due sooner" {
  jobs = [
    job(20, 6, 174, drive: 27),
    job(6, 6, 179, drive: 16),
    job(28, 10, 161, drive: 48),
    job(16, 10, 161, drive: 47),
    job(30, 6, 168, drive: 16),
    job(2, 10, 169, drive: 25),
    job(30, 10, 169, drive: 47),
    job(30, 8, 184, drive: 17),
    job(14, 6, 167, drive: 27),
  ]
  var town = Town(jobs, 60, Plant { ..plant, load_minutes: 6 })
  town.work()
  expect town.jobs.all(it => it.minutes_late() <= 15 and it.dry_minutes == 0)
}

test "in a real shortage, the pour that's due first starts, whichever was ordered first" {
  (m3_per_hour, trucks) = each((40, 6), (60, 30))
  var town = Town([job(48, m3_per_hour, 110), job(200, m3_per_hour, 100)], trucks, plant)
  town.work()
  expect town.jobs[1].minutes_late() == 0 and town.jobs[0].minutes_late() > 15
}

test "a fast pour that's ordered for now uses up its own margin, and nobody else's" {
  jobs = smooth_day([job(80, 16, 60), Job { ..job(64, 60, 0), placed: each(70..100) }])
  expect (jobs[1].first_arrival else panic("it has started")) <= jobs[1].placed + 25 + 15
}

test "a mix that won't keep isn't loaded early, so the other pour makes the room" {
  (first, second) = each(("C40", "C30"), ("C30", "C40"), ("C40", "C40"))
  jobs = [Job { ..job(120, 40, 60), mix: first }, Job { ..job(32, 40, each(90..102)), mix: second }]
  var town = Town(jobs, 30, Plant { ..plant, c40_minutes: 35 })
  town.work()
  expect town.jobs.all(it => it.dry_minutes == 0 and it.minutes_late() <= 15) and town.wasted == 0
  expect town.jobs[0].waits.all(wait => wait >= 5)
}

// They need 102% of the bay, which loading early would hide for more than four hours.
test "a pour waits for a shortage that would take most of the day to show" {
  var town = Town([job(1200, 60, 60), job(600, 30, 90), job(160, 8, 120)], 30, plant)
  town.work()
  expect town.jobs.all(it => it.dry_minutes == 0) and town.jobs[0].waits.all(wait => wait >= 5)
  expect town.jobs[2].minutes_late() > 15 and town.jobs[2].delays_logged == 1
}

// At each of these, a load of 6 or 8 m3 is poured in whole minutes.
const paces = [6, 8, 10, 12, 15, 20, 24, 30, 40, 60]

fn any_plant(edit rng: random.Rng) -> Plant {
  Plant { load_minutes: 2 + rng.below(5), small_m3: 6 + 2 * rng.below(2) }
}

// A pour of up to this many hours, which is ordered at minute 0.
fn any_job(edit rng: random.Rng, hours: Int, start: Int) -> Job {
  m3_per_hour = paces[rng.below(paces.size)]
  job(2 + 2 * rng.below(m3_per_hour * hours / 2), m3_per_hour, start, drive: 5 + rng.below(25))
}

// The most of the bay's time that the jobs can need together, which is with the small trucks.
fn Plant.is_within(self, percent: Int, jobs: [Job]) -> Bool {
  100 * @load_minutes * jobs.sum(it => it.m3_per_hour) <= percent * 60 * @small_m3
}

// Up to eight pours that need at most 90% of the bay, and start together or spread over two hours.
// Some are ordered at the last moment.
fn light_day(edit rng: random.Rng, works: Plant) -> List<Job> {
  spread = [1, 10, 30, 120][rng.below(4)]
  var jobs = List<Job>()
  for _ in 0..20 {
    var next = any_job(edit rng, 3, start: 100 + rng.below(spread))
    if rng.below(4) == 0 { next.placed = next.start - rng.below(60) }
    if jobs.size < 8 and works.is_within(90, jobs + [next]) { jobs.push(next) }
  }

  jobs
}

fn expect_prompt_starts(take jobs: List<Job>, works: Plant) {
  var town = Town(jobs, 60, works)
  town.work()
  expect town.jobs.all(it => it.dry_minutes == 0) and town.wasted == 0
  for it in town.jobs {
    first_load = it.start - 5 - it.drive - works.load_minutes
    if it.placed <= first_load - 60 { expect it.minutes_late() <= 15 }

    // One that's ordered late has no promise, but doesn't wait for the others to finish either.
    expect it.minutes_late() <= 90
  }
}

test "with trucks and bay time to spare, a pour booked ahead starts within 15 minutes" (seed: u64) {
  var rng = random.new(seed)
  works = any_plant(edit rng)
  expect_prompt_starts(light_day(edit rng, works), works)
}

test "with a least load, no pour runs dry, and booked ones alone start within 15 minutes" (
  seed: u64,
) {
  var rng = random.new(seed)
  works = Plant { ..any_plant(edit rng), small_m3: 8, least_load: 4 }
  jobs = light_day(edit rng, works).map(it => Job { ..it, m3: it.m3 + 2 })
  var town = Town(jobs, 60, works)
  town.work()
  expect town.jobs.all(it => it.dry_minutes == 0 and it.minutes_late() <= 90) and town.wasted == 0
  expect_prompt_starts(jobs.filter(it => it.placed == 0), works)
}

// This is rule 8's exception.
test "a last-moment order can cost a booked pour its 15 minutes" {
  jobs = [Job { ..job(54, 60, 120, drive: 29), placed: 114 }, job(4, 6, 157, drive: 17)]
  works = Plant { ..plant, load_minutes: 6 }
  var town = Town(jobs, 60, each(works, Plant { ..works, least_load: 4 }))
  town.work()
  expect town.jobs[1].minutes_late() == 16
}

// Any one of these pours could be fed alone. Together they may be short of trucks or of the bay,
// and some have a mix that's only just good for the trip.
test "however short the plant is, a start runs no pour dry and spoils no load" (seed: u64) {
  var rng = random.new(seed)
  works = Plant { ..any_plant(edit rng), c40_minutes: 45 + rng.below(15) }
  hours = [4, 4, 4, 14][rng.below(4)]
  var jobs = List<Job>()
  for _ in 0..2 + rng.below(3) {
    next = any_job(edit rng, hours, start: 60 + rng.below(90))
    jobs.push(Job { ..next, mix: if rng.below(2) == 0 { "C30" } else { "C40" } })
  }

  var town = Town(jobs, 14 + rng.below(12), works)
  town.work()
  expect town.jobs.all(it => it.dry_minutes == 0) and town.wasted == 0

  // The pour that was under way before all the others keeps its margin.
  first = town.jobs.min_by(it => (it.first_arrival else 0) - it.drive) else panic("there are jobs")
  expect first.waits.all(wait => wait >= 5)
}
