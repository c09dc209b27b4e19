// A small plant whose orders keep changing. It draws the reports for a day, and keeps its own books
// from the notices alone.
import random
import ./notices { Notice }
import ./samples { minute }
import ./units { CubicMeters }

pub data Account {
  ordered: CubicMeters,
  drive: Int,
  delivered: CubicMeters = 0,
  is_stopped: Bool = false,
  is_stalled: Bool = false,
  is_closed: Bool = false,
}

pub data Cargo {
  order: Text,
  m3: CubicMeters,
  is_in_bay: Bool = true,
  is_unloading: Bool = false,
  is_condemned: Bool = false,
}

pub data Yard {
  orders: Map<Text, Account> = Map(),
  loads: Map<Int, Cargo> = Map(),
  empty_trucks: Set<Text> = Set(),
  offers: Map<Int, Text> = Map(),
}

pub fn Yard.account(self, order: Str) -> edit Account {
  @orders.get(order) else panic("it was ordered")
}

fn Yard.cargo(self, load: Int) -> edit Cargo { @loads.get(load) else panic("it was loaded") }

// An order's total, less its deliveries and its loads that aren't to be dumped.
pub fn Yard.left(self, order: Str) -> CubicMeters {
  coming = @loads.values().filter(cargo => cargo.order == order and not cargo.is_condemned)
  @account(order).ordered - @account(order).delivered - coming.sum(cargo => cargo.m3)
}

pub fn Yard.follow(edit self, notice: Notice) {
  match notice {
    :heard(heard) => match heard.report {
      :order(it) => @orders[it.order] = Account { ordered: it.m3, drive: it.drive_minutes }
      :amend(it) => @account(it.order).ordered = it.m3
      :stopped(it) => @account(it.order).is_stopped = true
      :resumed(it) => {
        edit account = @account(it.order)
        (account.is_stopped, account.is_stalled) = (false, false)
      }
      :closed(it) => @account(it.order).is_closed = true
      :ready(it) => _ = @empty_trucks.add(it.truck)
      :loaded(it) => @cargo(it.load).is_in_bay = false
      :unloading(it) => {
        @cargo(it.load).is_unloading = true
        @account(it.order).is_stalled = false
      }
      :accept(it) | :decline(it) => _ = @offers.swap_remove(it.load)
      else => {}
    }
    :load(it) => {
      @loads[it.load] = Cargo { order: it.order, m3: it.m3 }
      _ = @empty_trucks.swap_remove(it.truck)
    }
    :send(it) => @cargo(it.load).order = it.order
    :offer(it) => @offers[it.load] = it.order
    :withdrawn(it) => _ = @offers.swap_remove(it.load)
    :drive_changed(it) => @account(it.order).drive = it.drive_minutes
    :stalled(it) => @account(it.order).is_stalled = true
    :dump(it) => @cargo(it.load).is_condemned = true
    :delivered(it) => {
      edit account = @account(it.order)
      (account.delivered, account.is_stalled) = (it.total_m3, false)
      edit cargo = @cargo(it.load)
      (cargo.m3, cargo.is_unloading) = (cargo.m3 - it.m3, false)
      if cargo.m3 == 0 { _ = @loads.swap_remove(it.load) }
    }
    :waste(it) => _ = @loads.swap_remove(it.load)
    else => {}
  }
}

pub fn line(kind: Str, fields: Str) -> List<u8> {
  concat(["\{'type':'{kind}',{fields}}".replace("'", "\"")])
}

// With a bay that takes 5 minutes, this mix can reach a site that's up to 50 away.
pub fn opening() -> List<u8> { line("mix", "'mix':'C30','age_limit_minutes':60") }

// Orders are all for minute 0. Most reports fit what's going on, but some are refused.
pub fn Yard.any_report(self, edit rng: random.Rng) -> List<u8> {
  open = @orders.keys().filter(order => not @account(order).is_closed)
  if open.size < 3 {
    return line(
      "order",
      "'order':'{@orders.size}','site':'{@orders.size}','mix':'C30','m3':{1 + rng.below(30)},"
        + "'m3_per_hour':20,'drive_minutes':{2 + rng.below(8)},'start':'{minute(0)}'",
    )
  }

  if @loads.is_empty() or rng.below(2) == 0 {
    order = open[rng.below(open.size)]
    about = "'order':'{order}'"
    total = @account(order).ordered - @left(order) + CubicMeters(rng.below(12))
    return match rng.below(12) {
      0 => line("closed", about)
      1 => line("stopped", about)
      2..=4 => line("resumed", about)
      5 | 6 => line("amend", "{about},'m3':{total}")
      else => line("ready", "'truck':'T{rng.below(3)}','m3':8")
    }
  }

  load = @loads.keys()[rng.below(@loads.size)]
  if @cargo(load).is_in_bay { return line("loaded", "'load':{load}") }
  if @offers.get(load) is some(order) {
    return line(["accept", "decline"][rng.below(2)], "'load':{load},'order':'{order}'")
  }

  at_site = "'load':{load},'order':'{@cargo(load).order}'"
  match rng.below(10) {
    0 => line("delayed", "'load':{load},'minutes_to_go':{1 + rng.below(90)}")
    1 | 2 => line("arrived", at_site)
    3..=5 => line("unloading", at_site)
    6..=8 => line("unloaded", "{at_site},'left_m3':{[0, 0, 1][rng.below(3)]}")
    else => line("dumped", "'load':{load}")
  }
}
