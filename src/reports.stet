// What the office, the bay, the drivers and the sites tell the worker, as one JSON object a line.
//
// A report that's sent twice in a row does no harm, so a sender that missed the answer can repeat
// it. That's why they give totals and what's left, and never an amount to add.
import json { Json }
import ./units { CubicMeters, Minutes, Name, Volume }

pub type Report =
  | mix(Mix)
  | order(Order)
  | amend(Amendment)
  | drive(Drive)
  | ready(Ready)
  | off(AboutTruck)
  | loaded(AboutLoad)
  | arrived(AtSite)
  | unloading(AtSite)
  | unloaded(Unloaded)
  | delayed(Delay)
  | dumped(AboutLoad)
  | stopped(AboutOrder)
  | resumed(AboutOrder)
  | closed(AboutOrder)
  | accept(Answer)
  | decline(Answer)

pub Report is Json { tag = :member("type") }

pub data Mix { mix: Name, age_limit_minutes: Minutes }

pub data Order {
  order: Name,
  site: Name,
  mix: Name,
  m3: Volume,
  m3_per_hour: Volume,
  drive_minutes: Minutes,
  start: Moment? = none,
  nearby: Map<Text, Minutes> = Map(),
}

pub data Amendment { order: Name, m3: Volume }
pub data Drive { order: Name, drive_minutes: Minutes }
pub data Ready { truck: Name, m3: Volume }
pub data AboutTruck { truck: Name }
pub data AboutLoad { load: Int }
pub data AboutOrder { order: Name }
pub data Answer { load: Int, order: Name }
pub data Delay { load: Int, minutes_to_go: Minutes }

// These name the order too, so that a report from a site that has lost the load isn't counted for
// the one that has it now. `at` is when it happened, if the report was held up.
pub data AtSite { load: Int, order: Name, at: Moment? = none }
pub data Unloaded { load: Int, order: Name, left_m3: Leftover = 0, at: Moment? = none }

pub type Leftover = CubicMeters where it >= 0

// A misspelled field is an error, since leaving out `left_m3` would count as a whole delivery.
pub fn parse(line: [u8]) -> Report { json.decode_strict<Report>(line) }
