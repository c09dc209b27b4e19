// Days of slow roads, cut limits and corrections, beside a plain model of the drive times that's
// kept from the notices alone.
import random
import ../dispatcher { Dispatcher, Round }
import ../notices { Notice }
import ./helpers/samples { minute, order_fields, report }

// `trips` are all that have been timed since the office gave its figure.
data Road {
  office: Int,
  drive: Int,
  trips: List<Int> = [],
  is_warned: Bool = false,
  is_closed: Bool = false,
}

type Position = plant | road | site

// `sent` is when it left the plant, if its trip still counts.
data Cargo { order: Text, use_by: Moment, position: Position = :plant, sent: Moment? = none }

// `estimate` is the last that a driver gave.
data Model {
  limit: Int = 60,
  roads: Map<Text, Road> = Map(),
  loads: Map<Int, Cargo> = Map(),
  estimate: Moment = minute(0),
  last_offer: (Int, Text)? = none,
}

const orders = ["A", "B", "C"]

fn Model.road(self, order: Str) -> edit Road { @roads.get(order) else panic("it was ordered") }
fn Model.cargo(self, load: Int) -> edit Cargo { @loads.get(load) else panic("it was loaded") }
fn Model.is_too_far(self, drive: Int) -> Bool { @limit - 5 - drive < 5 }

fn Model.end_trip(edit self, load: Int, time: Moment) {
  cargo = copy @cargo(load)
  sent = cargo.sent else return
  minutes = ((time - sent).float_seconds() / 60.0).round().to_int_clamped(0, 1440)
  if minutes == 0 { return }

  is_too_far = @is_too_far(minutes)
  edit road = @road(cargo.order)
  road.trips.push(minutes)
  road.drive = max(road.office, match road.trips.last_items(3) {
    [a, b, c] => a + b + c - min(a, min(b, c)) - max(a, max(b, c))
    [a, b] => min(a, b)
    else => if is_too_far { road.drive } else { minutes }
  })
}

// The model doesn't know where a truck on the road is.
fn Model.check_arrival(self, load: Int, order: Str, arrives: Moment, now: Moment) {
  cargo = @cargo(load)
  expect arrives <= cargo.use_by
  match cargo.position {
    :plant => expect arrives == now + 1m * @road(order).drive
    :site => expect arrives == now + 1m * (@road(cargo.order).drive + @road(order).drive)
    :road => {}
  }
}

fn Model.follow(edit self, notice: Notice, now: Moment) {
  match notice {
    :heard(heard) => match heard.report {
      :mix(it) => @limit = it.age_limit_minutes
      :order(it) => @roads[it.order] = Road { office: it.drive_minutes, drive: it.drive_minutes }
      :drive(it) => {
        minutes = it.drive_minutes
        @roads[it.order] = Road { ..@road(it.order), office: minutes, drive: minutes, trips: [] }
        for _, edit cargo in @loads {
          if cargo.order == it.order { cargo.sent = none }
        }
      }
      :arrived(it) => {
        @end_trip(it.load, min(it.at else now, now))
        @cargo(it.load).position = :site
      }
      :delayed(it) => @estimate = now + 1m * it.minutes_to_go
      :closed(it) => @road(it.order).is_closed = true
      else => {}
    }
    :load(it) => @loads[it.load] = Cargo { order: it.order, use_by: it.use_by }
    :send(it) => {
      @check_arrival(it.load, it.order, it.arrives, now)
      edit cargo = @cargo(it.load)
      cargo.sent = if cargo.position is :plant { now } else { none }
      (cargo.order, cargo.position) = (it.order, :road)
    }
    :offer(it) => {
      @check_arrival(it.load, it.order, it.arrives, now)
      @last_offer = (it.load, it.order)
    }
    :dump(it) => if it.reason is :too_late { @end_trip(it.load, @estimate) }
    :delivered(it) => _ = @loads.swap_remove(it.load)
    :waste(it) => _ = @loads.swap_remove(it.load)
    else => {}
  }
}

// Follows a round that had one report, and checks that it logged just what changed.
fn Model.check(edit self, round: Round) {
  before = copy self
  var logged = List<Text>(), expected = List<Text>()
  for notice in round.notices {
    @follow(notice, round.now)
    match notice {
      :drive_changed(it) => logged.push("{it.order} is {it.drive_minutes} away")
      :out_of_reach(it) => logged.push("{it.order} out of reach")
      :load(it) => expect not @is_too_far(@road(it.order).drive)
      else => {}
    }
  }

  for order in @roads.keys() {
    is_too_far = @is_too_far(@road(order).drive)
    edit road = @road(order)
    if road.drive != (before.roads.get(order)?.drive else road.office) {
      expected.push("{order} is {road.drive} away")
    }

    if is_too_far and not (road.is_warned or road.is_closed) {
      expected.push("{order} out of reach")
    }

    road.is_warned = is_too_far
  }

  expect logged == expected
}

fn Model.any_report(self, edit rng: random.Rng, now: Moment) -> List<u8> {
  loads = @loads.keys()
  if loads.is_empty() or rng.below(2) == 0 {
    order = "'order':'{orders[rng.below(3)]}'"
    return match rng.below(100) {
      0 if now > minute(300) => report("closed", order)
      1..=4 => report("mix", "'mix':'C30','age_limit_minutes':{20 + rng.below(70)}")
      5..=10 => report("drive", "{order},'drive_minutes':{1 + rng.below(25)}")
      11..=30 => report(["stopped", "resumed", "resumed"][rng.below(3)], order)
      else => report("ready", "'truck':'T{rng.below(8)}','m3':8")
    }
  }

  if @last_offer is some((load, order)) and rng.below(4) == 0 {
    return report("accept", "'load':{load},'order':'{order}'")
  }

  load = loads[rng.below(loads.size)]
  at = if rng.below(3) == 0 { ",'at':'{now + 2m - 30s * rng.below(30)}'" } else { "" }
  at_site = "'load':{load},'order':'{@cargo(load).order}'{at}"
  if @cargo(load).position is :plant and rng.below(4) > 0 {
    return report("loaded", "'load':{load}")
  }

  match rng.below(10) {
    0..=3 => report("arrived", at_site)
    4 | 5 => report("delayed", "'load':{load},'minutes_to_go':{1 + rng.below(80)}")
    6 => report("unloading", at_site)
    7 | 8 => report("unloaded", at_site)
    else => report("dumped", "'load':{load}")
  }
}

test "drive times, their notices and the arrivals that go by them match a plain model" (seed: u64) {
  var rng = random.new(seed), dispatcher = Dispatcher(), model = Model {}, now = minute(0)
  var opening: List<List<u8>> = [report("mix", "'mix':'C30','age_limit_minutes':60")]
  for truck in 0..8 { opening.push(report("ready", "'truck':'T{truck}','m3':8")) }
  for order in orders {
    opening.push(report("order", order_fields(order, 900, drive: 1 + rng.below(10), pace: 24)))
  }

  for step in 0..400 {
    now += 30s * rng.below(6)
    next = if step < opening.size { copy opening[step] } else { model.any_report(edit rng, now) }
    var round = Round { now, load_time: 5m }
    dispatcher.run([next], edit round)
    model.check(round)
  }
}
