// Lets a test talk to a Dispatcher, and read what it says in a short form.
import bytes
import ../../dispatcher { Dispatcher, Round, Washout }
import ../../notices { Notice }
import ../../units { CubicMeters, Volume }
import ./samples { minute, order_fields, report }

pub type Desk {
  dispatcher: Dispatcher = Dispatcher(),
  now: Int = 0,
  pub shows_warnings: Bool = false,
  pub washout: Washout = 0s,
  pub least_load: Volume? = none,
}

// It's minute 0, the bay takes 5 minutes, C30 and C40 are good for 90, and trucks T1, T2 and so on
// hold 8 m3 each.
pub fn Desk.new(trucks: Int) -> Desk {
  var desk = Desk {}
  for mix in ["C30", "C40"] {
    _ = desk.tell("mix", `"mix":"` + mix + `","age_limit_minutes":90`)
  }

  for number in 1..=trucks { _ = desk.ready("T{number}") }
  desk
}

// A orders at this minute, and has its first load sent at once. It has now just begun to unload it,
// 5 minutes and the drive later. By default that's at 15, and it has three loads of 40 minutes.
pub fn with_load_begun(
  m3: CubicMeters = 24,
  drive: Int = 10,
  pace: Int = 12,
  trucks: Int = 10,
  ordered: Int = 0,
) -> Desk {
  var desk = Desk(trucks)
  desk.skip_to(ordered)
  _ = desk.order("A", m3, drive: drive, pace: pace)
  desk.load_at([(ordered + 5, 1)])
  _ = (desk.until(ordered + 5 + drive), desk.at_site("unloading", 1, "A"))
  desk
}

// It's minute 25, and the only truck is waiting at A with load 1, which is good until minute 90.
pub fn with_load_at_a() -> Desk {
  var desk = Desk(1)
  _ = desk.order("A", 8, start: 30)
  desk.load_at([(5, 1)])
  _ = desk.until(25)
  _ = desk.at_site("arrived", 1, "A")
  desk
}

// It's minute 15. A has been sent two loads, and will have poured the first by minute 40.
pub fn with_two_loads_sent(trucks: Int, m3: CubicMeters) -> Desk {
  var desk = Desk(trucks)
  _ = desk.order("A", m3, start: 30)
  desk.load_at([(5, 1), (15, 2)])
  desk
}

fn clock(time: Moment) -> Int { (time - minute(0)) / 1m }

fn brief(notice: Notice, shows_warnings: Bool) -> Text? {
  match notice {
    :heard(_) => none
    :refused(it) => "refused: {it.reason}"
    :load(it) => "load {it.load}: {it.m3} in {it.truck} for {it.order}"
    :send(it) => "send {it.load} to {it.order} by {clock(it.arrives)}"
    :offer(it) => "offer {it.load} to {it.order} by {clock(it.arrives)}"
    :withdrawn(it) => "withdraw {it.load} from {it.order}"
    :dump(it) => "dump {it.load}: {it.reason}"
    :delivered(it) if it.after_dump => "{it.order} got {it.m3} after the order to dump it"
    :delivered(it) => "{it.order} got {it.m3} at {it.m3_per_hour}/h"
    :waste(it) => "{it.order} wasted {it.m3}"
    :gap_threatened(it) if shows_warnings => {
      until = if it.until is some(time) { "{clock(time)}" } else { "?" }
      "gap at {it.order} from {clock(it.from)} to {until}"
    }
    :start_delayed(it) if shows_warnings => "{it.order} starts late"
    :bay_overdue(it) if shows_warnings => "load {it.load} overdue in {it.truck}"
    :too_little_left(it) if shows_warnings => "{it.order} has only {it.m3} left"
    :gap_threatened(_) | :start_delayed(_) | :bay_overdue(_) | :too_little_left(_) => none
    :drive_changed(it) => "{it.order} is {it.drive_minutes} away"
    :out_of_reach(it) => "{it.order} out of reach"
    :stalled(it) => "{it.order} stalled"
    :completed(it) => "{it.order} completed: {it.delivered_m3}, wasted {it.wasted_m3}"
  }
}

fn Desk.round(edit self, lines: [List<u8>]) -> Text {
  var round = Round { now: minute(@now), load_time: 5m, washout: @washout, least_load: @least_load }
  @dispatcher.run(lines, edit round)
  @said_in(round)
}

fn Desk.said_in(self, round: Round) -> Text {
  round.notices.filter_map(notice => brief(notice, @shows_warnings)).join("; ")
}

// Lets time pass, and returns what was said meanwhile, after the minute that it was said in.
pub fn Desk.until(edit self, end: Int) -> Text {
  var said = List<Text>()
  while @now < end {
    @now += 1
    text = @round([])
    if not text.is_empty() { said.push("{@now}: {text}") }
  }

  said.join(" | ")
}

// Sends a report, and returns what's said apart from that it was heard.
pub fn Desk.tell(edit self, kind: Str, fields: Str) -> Text { @round([report(kind, fields)]) }

// The same, for reports of one kind that come in the same round.
pub fn Desk.tell_together(edit self, kind: Str, fields: [Str]) -> Text {
  @round(fields.map(it => report(kind, it)))
}

pub fn Desk.ready(edit self, truck: Str, m3: CubicMeters = 8) -> Text {
  @tell("ready", "\"truck\":\"{truck}\",\"m3\":{m3}")
}

// Places an order, whose site by default is 20 minutes away and pours a load in 10.
pub fn Desk.order(
  edit self,
  name: Str,
  m3: CubicMeters,
  start: Int? = none,
  drive: Int = 20,
  pace: Int = 48,
  mix: Str = "C30",
  site: Str? = none,
  nearby: [(Str, Int)] = [],
) -> Text {
  @tell("order", order_fields(name, m3, drive, pace, start, mix, site, nearby))
}

// From now on, C30 is good for this many minutes.
pub fn Desk.set_age_limit(edit self, minutes: Int) -> Text {
  @tell("mix", "\"mix\":\"C30\",\"age_limit_minutes\":{minutes}")
}

pub fn Desk.of_load(edit self, kind: Str, load: Int, more: Str = "") -> Text {
  @tell(kind, "\"load\":{load}{more}")
}

pub fn Desk.of_order(edit self, kind: Str, order: Str, more: Str = "") -> Text {
  @tell(kind, "\"order\":\"{order}\"{more}")
}

pub fn Desk.drive(edit self, order: Str, minutes: Int) -> Text {
  @of_order("drive", order, ",\"drive_minutes\":{minutes}")
}

pub fn Desk.at_site(edit self, kind: Str, load: Int, order: Str, more: Str = "") -> Text {
  @of_order(kind, order, ",\"load\":{load}{more}")
}

// The bay reports each of these loads as loaded, at the minute that comes before it.
pub fn Desk.load_at(edit self, times: [(Int, Int)]) {
  for (time, load) in times {
    _ = @until(time)
    expect @of_load("loaded", load).starts_with("send {load}")
  }
}

// Moves the clock, without giving the dispatcher a chance to act.
pub fn Desk.skip_to(edit self, time: Int) { @now = time }

// Saves the dispatcher and reads it back.
pub fn Desk.restart(edit self) {
  @dispatcher =
    bytes.try_decode<Dispatcher>(bytes.encode(@dispatcher)) else panic("it's unreadable")
}

// Does what the worker does when it starts on a clock that has been set back.
pub fn Desk.set_clock_back(edit self, time: Int) -> Text {
  @now = time
  var round = Round { now: minute(time), load_time: 5m }
  @dispatcher.set_clock_back(edit round)
  @said_in(round)
}
