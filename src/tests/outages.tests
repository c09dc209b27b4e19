// Days on which reports go missing or come late and in heaps, and the worker is down for hours. The
// rules are checked from the notices alone, so these tests share nothing with the claims.
import random
import ../dispatcher { Dispatcher, Round }
import ../notices { Notice }
import ../units { CubicMeters }
import ./helpers/samples { minute, order_fields, report }

// A load that has been made, and hasn't been reported empty.
data Cargo {
  truck: Text,
  order: Text,
  m3: CubicMeters,
  made: Moment,
  use_by: Moment,
  is_in_bay: Bool = true,
  is_overdue: Bool = false,
  first_sent: Moment? = none,
  is_unloading: Bool = false,
  is_marked: Bool = false,
}

fn Cargo.was_sent_by(self, time: Moment) -> Bool { @first_sent is some(sent) and sent <= time }

data Books {
  loads: Map<Int, Cargo> = Map(),
  delivered: Map<Text, CubicMeters> = Map(),
  stopped: Set<Text> = Set(),
  stalled: Set<Text> = Set(),
  offers: List<(Int, Text)> = [],
}

const orders = ["A", "B", "C"]

fn Books.cargo(self, load: Int) -> edit Cargo {
  @loads.get(load) else panic("a notice names a load that no truck has")
}

fn Books.may_pour(self, cargo: Cargo, time: Moment) -> Bool {
  time <= cargo.use_by
    or (cargo.is_unloading and not @stopped.has(cargo.order) and not @stalled.has(cargo.order))
}

// `time` is when the report says that it happened.
fn Books.check(edit self, notice: Notice, now: Moment, edit time: Moment) {
  match notice {
    :heard(it) => match it.report {
      :loaded(about) => @cargo(about.load).is_in_bay = false
      :arrived(arrival) => expect @cargo(arrival.load).was_sent_by(arrival.at else now)
      :unloading(start) => {
        edit cargo = @cargo(start.load)
        expect (start.at else now) <= cargo.use_by and not cargo.is_marked
        expect cargo.was_sent_by(start.at else now)
        cargo.is_unloading = true
        _ = @stalled.swap_remove(start.order)
      }
      :unloaded(end) => time = end.at else now
      :stopped(about) => _ = @stopped.add(about.order)
      :resumed(about) => _ = (@stopped.swap_remove(about.order), @stalled.swap_remove(about.order))
      else => {}
    }
    :load(it) => {
      expect @loads.all((_, cargo) => not cargo.is_in_bay and cargo.truck != it.truck)
      expect it.use_by == now + 60m and not @loads.has(it.load)
      @loads[it.load] = Cargo {
        truck: it.truck,
        order: it.order,
        m3: it.m3,
        made: now,
        use_by: it.use_by,
      }
    }
    :send(it) => {
      edit cargo = @cargo(it.load)
      expect now < it.arrives <= cargo.use_by and not cargo.is_in_bay and not cargo.is_marked
      (cargo.order, cargo.first_sent) = (it.order, cargo.first_sent else now)
    }
    :bay_overdue(it) => {
      edit cargo = @cargo(it.load)
      expect it.truck == cargo.truck and cargo.is_in_bay and now > cargo.made + 10m
      expect not replace(edit cargo.is_overdue, true)
    }
    :stalled(it) => _ = @stalled.add(it.order)
    :offer(it) => @offers.push((it.load, it.order))
    :dump(it) => @cargo(it.load).is_marked = true
    :delivered(it) => {
      cargo = copy @cargo(it.load)
      expect it.order == cargo.order and not cargo.is_in_bay and cargo.was_sent_by(time)
      expect it.after_dump == (cargo.is_marked or not @may_pour(cargo, time))
      _ = @stalled.swap_remove(it.order)
      @delivered.get_or_insert(it.order, 0) += it.m3
      @loads[it.load] = Cargo { ..cargo, m3: cargo.m3 - it.m3, is_unloading: false }
      if it.m3 == cargo.m3 { _ = @loads.swap_remove(it.load) }
    }
    :waste(it) => expect @loads.swap_remove(it.load)?.m3 == it.m3
    else => {}
  }

  for order in orders {
    on_the_way = @loads.values().filter(cargo => cargo.order == order).sum(cargo => cargo.m3)
    expect (@delivered.get(order) else 0) + on_the_way <= 100
  }
}

// Most of these are about a real load, so that they get past the first checks.
fn Books.any_report(self, edit rng: random.Rng, now: Int) -> List<u8> {
  loads = @loads.keys()
  if loads.is_empty() or rng.below(5) == 0 {
    if rng.below(2) == 0 { return report("ready", "'truck':'T{rng.below(5)}','m3':8") }
    kind = ["stopped", "resumed", "resumed"][rng.below(3)]
    return report(kind, "'order':'{orders[rng.below(3)]}'")
  }

  if @offers.last() is some((load, order)) and rng.below(5) == 0 {
    return report("accept", "'load':{load},'order':'{order}'")
  }

  load = loads[rng.below(loads.size)]
  at = if rng.below(3) == 0 { ",'at':'{minute(now - rng.below(40))}'" } else { "" }
  at_site = "'load':{load},'order':'{@cargo(load).order}'{at}"
  match rng.below(10) {
    0..=2 => report("loaded", "'load':{load}")
    3 => report("arrived", at_site)
    4..=6 => report("unloading", at_site)
    7 | 8 => report("unloaded", "{at_site},'left_m3':{[0, 0, 3][rng.below(3)]}")
    else => report("dumped", "'load':{load}")
  }
}

test "the rules hold however late the reports are, and however long the worker is down" (
  seed: u64,
) {
  var rng = random.new(seed), dispatcher = Dispatcher(), books = Books {}, now = 0
  var lines: List<List<u8>> = [report("mix", "'mix':'C30','age_limit_minutes':60")]
  for order in orders {
    lines.push(report("order", order_fields(order, 100, drive: 8, pace: 20)))
  }

  for _ in 0..150 {
    now += if rng.below(10) == 0 { rng.below(90) } else { rng.below(3) }
    for _ in 0..rng.below(4) { lines.push(books.any_report(edit rng, now)) }
    var round = Round { now: minute(now), load_time: 5m }, time = minute(now)
    dispatcher.run(replace(edit lines, []), edit round)
    for notice in round.notices { books.check(notice, round.now, edit time) }
    expect books.loads.all((_, cargo) => cargo.is_marked or books.may_pour(cargo, round.now))
    for _, cargo in books.loads {
      if cargo.is_in_bay { expect cargo.is_overdue == (round.now > cargo.made + 10m) }
    }
  }
}
