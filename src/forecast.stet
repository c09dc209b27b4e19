// Plays a site's line of trucks forward at its pace, to see when it will need more concrete.
import ./ledger { Load }
import ./pour { Pour }
import ./units { CubicMeters, Name }

// A load that the site is expected to pour, when it joins the line, and when its truck will be
// empty.
pub data Turn { load: Int, truck: Name, arrives: Moment, ends: Moment }

// A time without concrete, which comes once `after` has been poured. It has no `until` if no load
// is in sight.
pub data Gap { after: CubicMeters, from: Moment, until: Moment? }

// `dry_at` is when the site will have poured all that's on the way, and may be in the past.
// `poured` is its total by then. A load that would be too old by its turn gets none.
pub data Forecast {
  turns: List<Turn> = [],
  gaps: List<Gap> = [],
  dry_at: Moment,
  poured: CubicMeters,
}

pub fn Forecast.will_pour(self, load: Int) -> Bool { @turns.any(turn => turn.load == load) }

// How much of its order the site will still lack, once it has poured all that it's expected to.
pub fn Forecast.unmet(self, pour: Pour) -> CubicMeters { pour.ledger.ordered - @poured }

// Returns when a load joined the line or is expected to, or none if it isn't coming.
fn arrival(load: Load, drive: Duration, now: Moment) -> Moment? {
  match load.stage {
    :loading(ready) => max(ready, now) + drive
    :driving(trip) => max(trip.arrives, now)
    :waiting(since) | :unloading(since) => since
    :held | :marked | :marked_in_bay | :marked_at_plant => none
  }
}

spec fn is_coming(load: Load) -> Bool { load.stage is :loading(_) or load.is_sent() }

// `loads` are the pour's own, unless the question is what would happen with others.
pub fn Forecast.new(pour: Pour, loads: [Load], now: Moment) -> Forecast {
  // Only loads that are coming are counted on, and none of their trucks is empty yet.
  claim result.turns.size <= loads.size
  claim every turn in result.turns {
    turn.ends >= now and any load in loads {
      load.number == turn.load and load.truck == turn.truck and is_coming(load)
    }
  }

  // The site is dry when the last of them ends, or as soon as it's free if there are none.
  claim result.dry_at == (result.turns.last()?.ends else pour.free_since)

  // A load that gets no turn leaves the site short.
  claim if loads.any(load => not result.will_pour(load.number)) {
    result.poured.units < pour.ledger.delivered.units + loads.sum(load => load.volume.units)
  }

  var forecast = Forecast { dry_at: pour.free_since, poured: pour.ledger.delivered }

  // This is asked of every order in every round, and most have no loads.
  if loads.is_empty() { return forecast }

  drive = 1m * pour.ledger.site.drive
  var line = loads.filter_map(load => (try arrival(load, drive, now), load))
  spec coming = line.sum(entry => entry.1.volume.units)
  spec total = loads.sum(load => load.volume.units)
  prove coming == loads.sum(load => if is_coming(load) { load.volume.units } else { 0 })
  prove coming < total or (coming == total and every load in loads { is_coming(load) })

  line.sort_by(((arrives, load)) => (load.stage is not :unloading(_), arrives, load.use_by))
  prove every load in loads {
    if is_coming(load) { line.any(entry => entry.1.number == load.number) }
  }

  for k, (arrives, load) in line {
    invariant {
      unpoured = pour.ledger.delivered.units
        + line[..k].sum(entry => entry.1.volume.units)
        - forecast.poured.units
      unpoured > 0
        or (unpoured == 0 and every entry in line[..k] { forecast.will_pour(entry.1.number) })
    }

    is_unloading = load.stage is :unloading(_)
    earliest = max(arrives, forecast.dry_at)
    starts = if is_unloading { earliest } else { max(earliest, now) }
    if starts > load.use_by and not is_unloading { continue }

    if forecast.poured > pour.delivered_before
        and arrives > forecast.dry_at
        and load.stage is :loading(_) | :driving(_) {
      forecast.gaps.push(Gap { after: forecast.poured, from: forecast.dry_at, until: arrives })
    }

    forecast.dry_at = max(starts + pour.time_needed(load), now)
    forecast.turns.push(Turn {
      load: load.number,
      truck: load.truck,
      arrives,
      ends: forecast.dry_at,
    })

    forecast.poured += load.volume
  }

  forecast
}
