// A small plant whose orders keep changing. It draws the reports for a day, and keeps its own books
// from the notices alone.
import random
import ../../dispatcher { Dispatcher, Round }
import ../../notices { Notice }
import ../../units { CubicMeters }
import ./samples { minute, order_fields, report }

pub data Account {
  ordered: CubicMeters,
  drive: Int,
  delivered: CubicMeters = 0,
  is_stopped: Bool = false,
  is_stalled: Bool = false,
  is_closed: Bool = false,
}

pub data Cargo {
  order: Text,
  m3: CubicMeters,
  is_in_bay: Bool = true,
  is_unloading: Bool = false,
  is_marked: Bool = false,
}

pub data Yard {
  rng: random.Rng,
  dispatcher: Dispatcher = Dispatcher(),
  has_mix: Bool = false,
  orders: Map<Text, Account> = Map(),
  loads: Map<Int, Cargo> = Map(),
  empty_trucks: Set<Text> = Set(),
  offers: Map<Int, Text> = Map(),
}

pub fn Yard.new(seed: u64) -> Yard { Yard { rng: random.new(seed) } }

// Runs a round with the next report, and follows its notices. There's no round if that's an
// `amend`, and those are left out.
pub fn Yard.play(edit self, edit round: Round, has_amends: Bool = true) {
  next = @any_report()
  if not has_amends and next.contains("amend") { return }
  @dispatcher.run([next], edit round)
  for notice in round.notices { @follow(notice) }
}

pub fn Yard.account(self, order: Str) -> edit Account {
  @orders.get(order) else panic("it was ordered")
}

fn Yard.cargo(self, load: Int) -> edit Cargo { @loads.get(load) else panic("it was loaded") }

// An order's total, less its deliveries and its loads that aren't to be dumped.
pub fn Yard.left(self, order: Str) -> CubicMeters {
  coming = @loads.values().filter(cargo => cargo.order == order and not cargo.is_marked)
  @account(order).ordered - @account(order).delivered - coming.sum(cargo => cargo.m3)
}

fn Yard.follow(edit self, notice: Notice) {
  match notice {
    :heard(heard) => match heard.report {
      :mix(_) => @has_mix = true
      :order(it) => @orders[it.order] = Account { ordered: it.m3, drive: it.drive_minutes }
      :amend(it) => @account(it.order).ordered = it.m3
      :stopped(it) => @account(it.order).is_stopped = true
      :resumed(it) => {
        edit account = @account(it.order)
        (account.is_stopped, account.is_stalled) = (false, false)
      }
      :closed(it) => @account(it.order).is_closed = true
      :ready(it) => _ = @empty_trucks.add(it.truck)
      :loaded(it) => @cargo(it.load).is_in_bay = false
      :unloading(it) => {
        @cargo(it.load).is_unloading = true
        @account(it.order).is_stalled = false
      }
      :accept(it) | :decline(it) => _ = @offers.swap_remove(it.load)
      else => {}
    }
    :load(it) => {
      @loads[it.load] = Cargo { order: it.order, m3: it.m3 }
      _ = @empty_trucks.swap_remove(it.truck)
    }
    :send(it) => @cargo(it.load).order = it.order
    :offer(it) => @offers[it.load] = it.order
    :withdrawn(it) => _ = @offers.swap_remove(it.load)
    :drive_changed(it) => @account(it.order).drive = it.drive_minutes
    :stalled(it) => @account(it.order).is_stalled = true
    :dump(it) => @cargo(it.load).is_marked = true
    :delivered(it) => {
      edit account = @account(it.order)
      (account.delivered, account.is_stalled) = (it.total_m3, false)
      edit cargo = @cargo(it.load)
      (cargo.m3, cargo.is_unloading) = (cargo.m3 - it.m3, false)
      if cargo.m3 == 0 { _ = @loads.swap_remove(it.load) }
    }
    :waste(it) => _ = @loads.swap_remove(it.load)
    else => {}
  }
}

// Orders are all for minute 0. Most reports fit what's going on, but some are refused.
fn Yard.any_report(edit self) -> List<u8> {
  // With a bay that takes 5 minutes, this mix can reach a site that's up to 50 away.
  if not @has_mix { return report("mix", "'mix':'C30','age_limit_minutes':60") }

  open = @orders.keys().filter(order => not @account(order).is_closed)
  if open.size < 3 {
    (m3, drive) = (CubicMeters(1 + @rng.below(30)), 2 + @rng.below(8))
    return report("order", order_fields("{@orders.size}", m3, drive, pace: 20, start: 0))
  }

  if @loads.is_empty() or @rng.below(2) == 0 {
    order = open[@rng.below(open.size)]
    about = "'order':'{order}'"
    total = @account(order).ordered - @left(order) + CubicMeters(@rng.below(12))
    return match @rng.below(12) {
      0 => report("closed", about)
      1 => report("stopped", about)
      2..=4 => report("resumed", about)
      5 | 6 => report("amend", "{about},'m3':{total}")
      else => report("ready", "'truck':'T{@rng.below(3)}','m3':8")
    }
  }

  load = @loads.keys()[@rng.below(@loads.size)]
  if @cargo(load).is_in_bay { return report("loaded", "'load':{load}") }
  if @offers.get(load) is some(order) {
    return report(["accept", "decline"][@rng.below(2)], "'load':{load},'order':'{order}'")
  }

  at_site = "'load':{load},'order':'{@cargo(load).order}'"
  match @rng.below(10) {
    0 => report("delayed", "'load':{load},'minutes_to_go':{1 + @rng.below(90)}")
    1 | 2 => report("arrived", at_site)
    3..=5 => report("unloading", at_site)
    6..=8 => report("unloaded", "{at_site},'left_m3':{[0, 0, 1][@rng.below(3)]}")
    else => report("dumped", "'load':{load}")
  }
}
