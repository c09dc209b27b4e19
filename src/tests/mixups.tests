// Reports in any order, with extreme values, as confused people and broken devices would send them.
import bytes
import json
import random
import ../dispatcher { Dispatcher, Round }
import ../units { Volume }
import ./helpers/samples { minute, order_fields, report }

fn pick(edit rng: random.Rng, choices: Str) -> Text {
  words = choices.words().list()
  copy words[rng.below(words.size)]
}

fn any_report(edit rng: random.Rng, latest_load: Int) -> List<u8> {
  name = pick(edit rng, "A B C")
  order = "'order':'{name}'"
  load = "'load':{latest_load - rng.below(3)}"
  m3 = pick(edit rng, "0.01 3 8 8 20 20 1000000")
  minutes = pick(edit rng, "1 10 20 90 1440")
  time = pick(edit rng, "0001-01-01 2027-01-07 2027-01-07 9999-12-31") + "T08:30:00Z"
  kind = pick(
    edit rng,
    "mix order order amend drive ready ready off loaded loaded loaded arrived unloading unloaded unloaded delayed dumped stopped resumed closed accept accept decline",
  )
  fields = match kind[..] {
    "mix" => "'mix':'C30','age_limit_minutes':{pick(edit rng, "1 45 90 1440")}"
    "order" => "{order},'site':'{name}','mix':'C30','m3':{m3},'drive_minutes':{minutes},"
      + "'m3_per_hour':{pick(edit rng, "0.01 30 30 1000000")},'start':'{time}'"
    "amend" => "{order},'m3':{m3}"
    "drive" => "{order},'drive_minutes':{minutes}"
    "ready" => "'truck':'{name}','m3':{m3}"
    "off" => "'truck':'{name}'"
    "loaded" | "dumped" => load
    "delayed" => "{load},'minutes_to_go':{minutes}"
    "unloading" if rng.below(3) == 0 => "{load},{order},'at':'{time}'"
    "unloaded" => "{load},{order},'left_m3':{pick(edit rng, "0 0 2.5 1000000")}"
    "stopped" | "resumed" | "closed" => order
    else => "{load},{order}"
  }

  report(kind, fields)
}

fn lines(round: Round) -> List<Text> { round.notices.map(notice => notice.line(1, round.now)) }

test "no reports can break the worker, and one that's refused changes nothing" (seed: u64) {
  var rng = random.new(seed), dispatcher = Dispatcher(), now = 0, latest_load = 0
  for _ in 0..300 {
    // The clock can be behind after a restart.
    now += rng.below(5) - 1
    sent = any_report(edit rng, latest_load)

    // A worker that has restarted has to do just the same.
    var restarted =
      bytes.try_decode<Dispatcher>(bytes.encode(dispatcher)) else panic("it's unreadable")
    var round = Round { now: minute(now), load_time: 5m }
    var other = copy round
    dispatcher.run([sent], edit round)
    is_refused = round.notices[0] is :refused(_)
    restarted.run(if is_refused { List<List<u8>>() } else { [sent] }, edit other)
    expect bytes.encode(restarted) == bytes.encode(dispatcher)
    expect lines(other) == lines(round)[if is_refused { 1 } else { 0 }..]

    expect dispatcher.is_consistent()
    for line in lines(round) { expect json.parse(line) succeeds }
    for notice in round.notices {
      if notice is :load(made) { latest_load = made.load }
      if notice is :send(send) { expect round.now <= send.arrives <= send.use_by }
    }
  }
}

test "an order for next year changes nothing that's said today" (seed: u64) {
  mix = report("mix", "'mix':'C30','age_limit_minutes':90")
  later = report("order", order_fields("Z", 1_000_000, drive: 1, pace: 30, start: 365 * 1440))
  var rng = random.new(seed), plain = Dispatcher(), booked = Dispatcher(), latest_load = 0
  var opening = Round { now: minute(0), load_time: 5m }
  plain.run([mix], edit opening)
  booked.run([mix, later], edit opening)
  for now in 0..200 {
    sent = any_report(edit rng, latest_load)
    var round = Round { now: minute(now), load_time: 5m }
    var other = copy round
    plain.run([sent], edit round)
    booked.run([sent], edit other)

    // A cut to its mix's limit is logged for it, as for any order.
    other.notices.retain(notice => not (notice is :out_of_reach(it) and it.order == "Z"))
    expect lines(other) == lines(round)
    for notice in round.notices {
      if notice is :load(made) { latest_load = made.load }
    }
  }
}

const least_loads: List<Volume?> = [none, 0.01, 1.5, 3.01, 4, 500_000]

// The worker is restarted now and then with another least load, if its trucks allow that.
test "no reports get the bay a load that's less than the least load" (seed: u64) {
  var rng = random.new(seed), dispatcher = Dispatcher(), latest_load = 0
  var least_load: Volume? = none
  for now in 0..600 {
    wanted = least_loads[rng.below(least_loads.size)]
    if now % 20 == 0 and dispatcher.trucks_too_small_for(wanted).is_empty() { least_load = wanted }

    var round = Round { now: minute(now), load_time: 5m, least_load }
    dispatcher.run([any_report(edit rng, latest_load)], edit round)
    expect dispatcher.is_consistent() and dispatcher.trucks_too_small_for(least_load).is_empty()
    for notice in round.notices {
      :load(made) = notice else continue
      latest_load = made.load
      if least_load is some(least) { expect made.m3 >= least }
    }
  }
}
