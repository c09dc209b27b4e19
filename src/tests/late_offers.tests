// Whether a spare load is offered to a pour under way, when it would arrive after the site is dry.
import random
import ../units { CubicMeters }
import ./helpers/desk { Desk }
import ./helpers/town { Job, Town }

// It's minute 32, and T3 is at the plant. B is 10 minutes from there, and will have emptied T1
// at 55. Load 2 is waiting at A, and is good until 95.
fn with_b_pouring(minutes_to_b: Int, b_m3: Int = 16) -> Desk {
  var desk = Desk(3)
  _ = desk.order("B", CubicMeters(b_m3), drive: 10, pace: 12)
  desk.load_at([(5, 1)])
  expect desk.order("A", 8, drive: 20, pace: 24, nearby: [("B", minutes_to_b)])
    == "load 2: 8.00 in T2 for A"
  desk.load_at([(10, 2)])
  _ = (desk.until(15), desk.at_site("unloading", 1, "B"))
  _ = (desk.until(30), desk.at_site("arrived", 2, "A"), desk.until(32))
  desk
}

const t3 = `"truck":"T3"`

test "a site isn't offered a late load if a fresh one would be on time" {
  var desk = with_b_pouring(minutes_to_b: 30)
  _ = desk.until(33)
  expect desk.of_order("stopped", "A") == ""
  expect desk.until(35) == "35: load 3: 8.00 in T3 for B"
}

test "a load that would be on time is offered" {
  var desk = with_b_pouring(minutes_to_b: 15)
  _ = desk.until(33)
  expect desk.of_order("stopped", "A") == "offer 2 to B by 48"
}

test "a late load that shortens a gap is offered, until a truck turns up" {
  var desk = with_b_pouring(minutes_to_b: 30)
  _ = (desk.tell("off", t3), desk.until(33))
  expect desk.of_order("stopped", "A") == "offer 2 to B by 63"
  expect desk.ready("T3") == "withdraw 2 from B"
}

test "an offer can't be accepted once it would leave a gap" {
  var desk = with_b_pouring(minutes_to_b: 22)
  _ = desk.until(33)
  expect desk.of_order("stopped", "A") == "offer 2 to B by 55"
  desk.skip_to(34)
  expect desk.at_site("accept", 2, "B")
    == "refused: the load can't be sent there any more; withdraw 2 from B"
}

// A fresh load would be poured from 55, at 5 minutes a cubic meter, and load 2 arrives at 63.
test "a late load is offered if the order has room for a fresh one that fills the gap" {
  (m3, said) = each((17, ""), (18, "offer 2 to B by 63"), (1_000_000, "offer 2 to B by 63"))
  var desk = with_b_pouring(minutes_to_b: 30, b_m3: m3)
  _ = desk.until(33)
  expect desk.of_order("stopped", "A") == said
}

// C's second load is due at 32, and B's at 35.
test "a late load is offered if another pour will get the truck first" {
  (trucks, said) = each((4, "offer 3 to B by 63"), (5, ""))
  var desk = Desk(9)
  _ = desk.order("B", 16, drive: 10, pace: 12)
  _ = desk.order("C", 9, drive: 40, pace: 15)
  _ = desk.order("A", 8, drive: 10, pace: 24, nearby: [("B", 37)])
  desk.load_at([(5, 1), (10, 2), (15, 3)])
  _ = (desk.at_site("unloading", 1, "B"), desk.until(25), desk.at_site("arrived", 3, "A"))
  _ = desk.until(26)
  for number in trucks + 1..=9 { _ = desk.tell("off", "\"truck\":\"T{number}\"") }
  expect desk.of_order("stopped", "A") == said
}

// T3 could be there by 55, when B is dry. Without it, T1 would be back there at 80, or as much
// later as it washes out for.
test "a load that fills an order is offered just if it's no later than the plant would be" {
  (has_t3, washout, fresh_arrives) = each((true, 0s, 55), (false, 0s, 80), (false, 3m, 83))
  arrives = each(50..85)
  var desk = with_b_pouring(minutes_to_b: arrives - 33)
  desk.washout = washout
  if not has_t3 { _ = desk.tell("off", t3) }
  _ = desk.until(33)
  expect desk.of_order("stopped", "A")
    == if arrives <= fresh_arrives { "offer 2 to B by {arrives}" } else { "" }
}

// The first site stops for the rest of the day, with its one load in a truck. By then the second is
// under way, and has anything from one load to many still to come.
test "when all else goes to plan, accepting an offer never leaves a site dry for longer" (
  seed: u64,
) {
  var rng = random.new(seed)
  stopping = Job {
    m3: 2 + rng.below(7),
    drive: 5 + rng.below(30),
    start: 0,
    stop: (10 + rng.below(40), 700),
  }

  running = Job {
    m3: 12 + rng.below([8, 8, 50][rng.below(3)]),
    drive: 3 + rng.below(15),
    placed: 5,
    start: 5,
    m3_per_hour: [12, 20, 30][rng.below(3)],
  }

  trucks = 2 + rng.below(7)
  dry_minutes = [true, false].map(takes_offers => {
    var town = Town([stopping, Job { ..running, takes_offers }], trucks)
    town.work()
    town.jobs[1].dry_minutes
  })

  expect dry_minutes[0] <= dry_minutes[1]
}
