// What the worker says: its answers to reports, its instructions, and what it notes for the log.
import format { Flat }
import json { Json }
import ./ledger { Direction, Load }
import ./reports { AboutOrder, Drive, Report }
import ./units { CubicMeters, Name, Volume }

pub type Notice =
  | heard(Heard)
  | refused(Refused)
  | load(LoadTruck)
  | send(Send)
  | offer(OfferLoad)
  | withdrawn(Withdrawn)
  | dump(Dump)
  | delivered(Delivered)
  | waste(Waste)
  | gap_threatened(ThreatenedGap)
  | start_delayed(AboutOrder)
  | stalled(AboutOrder)
  | drive_changed(Drive)
  | out_of_reach(AboutOrder)
  | too_little_left(TooLittleLeft)
  | bay_overdue(BayOverdue)
  | completed(Completed)

pub Notice is Json { tag = :member("type") }

pub data Heard { report: Report }
pub data Refused { line: Text, reason: Text }
pub data LoadTruck { load: Int, truck: Name, order: Name, mix: Name, m3: Volume, use_by: Moment }

// Other modules can't build one, so that a truck can only be sent somewhere by a ledger's
// Direction.
pub type Send {
  pub readonly load: Int,
  pub readonly truck: Name,
  pub readonly order: Name,
  pub readonly site: Name,
  pub readonly m3: Volume,
  pub readonly arrives: Moment,
  pub readonly use_by: Moment,
  lapses: Moment? = none,
}
  claim @arrives <= @use_by

pub Send is Json { skip lapses }

pub data OfferLoad {
  load: Int,
  order: Name,
  m3: Volume,
  arrives: Moment,
  use_by: Moment,
  answer_by: Moment,
}

pub data Withdrawn { load: Int, order: Name }
pub data Dump { load: Int, truck: Name, reason: DumpReason }
pub type DumpReason = too_old | too_late | unwanted

// `m3_per_hour` is the site's pace, including what this load has shown. `after_dump` flags concrete
// that was reported poured after its driver was told to dump it, or should have been.
pub data Delivered {
  load: Int,
  order: Name,
  m3: Volume,
  total_m3: CubicMeters,
  m3_per_hour: CubicMeters,
  after_dump: Bool,
}

pub data ThreatenedGap { order: Name, after_m3: CubicMeters, from: Moment, until: Moment? }
pub data TooLittleLeft { order: Name, m3: Volume }
pub data BayOverdue { load: Int, truck: Name }
pub data Waste { load: Int, order: Name, mix: Name, m3: Volume }

pub data Completed {
  order: Name,
  ordered_m3: Volume,
  delivered_m3: CubicMeters,
  wasted_m3: CubicMeters,
}

pub fn LoadTruck.new(order: Name, load: Load) -> LoadTruck {
  LoadTruck {
    load: load.number,
    truck: load.truck,
    order,
    mix: load.mix,
    m3: load.volume,
    use_by: load.use_by,
  }
}

pub fn Send.new(order: Name, direction: Direction) -> Send {
  claim result.arrives == direction.trip.arrives and result.use_by == direction.load.use_by
  claim result.load == direction.load.number and result.truck == direction.load.truck
  claim result.order == order
    and result.site == direction.site
    and result.lapses == direction.lapses

  Load { number, truck, volume, use_by, .. } = direction.load
  Send {
    load: number,
    truck,
    order,
    site: direction.site,
    m3: volume,
    arrives: direction.trip.arrives,
    use_by,
    lapses: direction.lapses,
  }
}

// Returns when it becomes too late to act on a notice, if it ever does.
pub fn Notice.lapses(self) -> Moment? {
  match self {
    :load(load) => load.use_by
    :send(send) => send.lapses
    :offer(offer) => offer.answer_by
    else => none
  }
}

data Stamped is Json { seq: Int, at: Moment, notice: Flat<Notice> }

// Returns the notice as a line of JSON, with its number and time.
pub fn Notice.line(self, seq: Int, at: Moment) -> Text {
  json.encode(Stamped { seq, at, notice: Flat(self) }) + "\n"
}

pub data Stamp is Json { seq: Int, at: Moment }

// Returns the number and time of the notice on a line, or none if the line isn't whole.
pub fn stamp_of(line: [u8]) -> Stamp? { json.try_decode<Stamp>(try line.utf8()) }

test "a notice is one line, whatever is in it" {
  expect Notice.refused(Refused { line: "a\nb", reason: "no" }).line(7, Moment.epoch())
    == `{"type":"refused","seq":7,"at":"1970-01-01T00:00:00.000Z","line":"a\nb","reason":"no"}`
      + "\n"
}
