// When pours start, on days when all goes to plan.
import ./town { Job, Plant, Town }

const plant = Plant { load_minutes: 5, small_m3: 8 }

fn job(m3: Int, m3_per_hour: Int, start: Int, drive: Int = 20) -> Job {
  Job { m3, m3_per_hour, start, drive }
}

// Works a day on which the first pour starts on time and keeps its margin, no pour runs dry,
// nothing is wasted, and no truck stands for long. Returns the jobs as they went.
fn smooth_day(take jobs: List<Job>, trucks: Int = 30) -> List<Job> {
  var town = Town(jobs, trucks, plant)
  town.work()
  expect town.jobs[0].minutes_late() == 0 and town.jobs[0].waits.all(wait => wait >= 5)
  expect town.jobs.all(it => it.dry_minutes == 0) and town.wasted == 0
  expect town.longest_wait() <= 20
  town.jobs
}

test "a pour starts on time beside another, whichever minute it's booked for" {
  jobs = smooth_day([job(200, 40, 60), job(32, 40, each(90..110))])
  expect jobs[1].minutes_late() <= 15
}

test "a slow pour starts beside one that never leaves the bay free for a whole load" {
  jobs = smooth_day([job(200, 60, 60), job(32, 16, 90)])
  expect jobs[1].minutes_late() <= 15
}

test "three pours at different paces share the bay" {
  jobs = smooth_day([job(120, 30, 60), job(120, 24, 92, drive: 15), job(32, 30, 120)])
  expect jobs[1].minutes_late() <= 15 and jobs[2].minutes_late() <= 15
}

test "a pour waits if there are too few trucks, and that's logged once" {
  jobs = smooth_day([job(200, 40, 60), job(32, 40, 92)], trucks: 6)
  expect jobs[1].minutes_late() > 15 and jobs[1].delays_logged == 1
}

test "a pour waits if there's too little time in the bay, and that's logged once" {
  jobs = smooth_day([job(400, 60, 60), job(400, 60, 90)])
  expect jobs[1].minutes_late() > 15 and jobs[1].delays_logged == 1
}
