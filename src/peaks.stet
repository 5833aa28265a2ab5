// Finds how many belts a shift needs at once.
import ./belt_periods { BeltCount }
import ./calendar { Day }
import ./flights { Name }
import ./repeats { Dated, Repeating, fold, occurrences, times_listed }
import ./shifts { Load, belts_given }

// `belts` is the shift's peak for the whole season. `by_date` has its peak for each date on which
// it needs a belt.
pub data ShiftPeak { shift: Name, belts: Int, by_date: List<Repeating<Int>> }

// Whether the shift of this date never has more than this many belts, and at some minute has them
// all.
pub spec fn is_peak(loads: [Load], shift: Name, day: Day, belts: Int) -> Bool {
  (every minute: Int { belts_given(loads, shift, day, minute) <= belts })
    and any minute: Int { belts_given(loads, shift, day, minute) == belts }
}

pub fn peak_of(loads: [Load], shift: Name) -> ShiftPeak {
  claim result.shift == shift
  claim every day: Day, minute: Int { belts_given(loads, shift, day, minute) <= result.belts }
  claim result.belts == 0 or any day: Day { is_peak(loads, shift, day, result.belts) }

  // Each date on which the shift needs a belt is listed once, with its peak, and no other is
  // listed.
  claim every day: Day, belts: Int {
    occurrences(result.by_date, day, belts) == Int(belts > 0 and is_peak(loads, shift, day, belts))
  }

  daily = daily_peaks(loads, shift)
  ShiftPeak { shift, belts: daily.map(peak => peak.value).max() else 0, by_date: fold(daily) }
}

fn daily_peaks(loads: [Load], shift: Name) -> List<Dated<Int>> {
  claim every peak in result { is_peak(loads, shift, peak.day, peak.value) }
  claim every load in loads {
    if load.value.shift == shift { result.any(peak => peak.day == load.day) }
  }

  claim every day: Day, belts: Int {
    times_listed(result, day, belts) == Int(belts > 0 and is_peak(loads, shift, day, belts))
  }

  var by_day = Map<Day, List<Demand>>()
  for done, load in loads {
    invariant every day: Day, minute: Int {
      belts_given(loads[..done], shift, day, minute)
        == if by_day.get(day) is some(group) { open_at(group, minute - day * 24 * 60) } else { 0 }
    }

    invariant every earlier in loads[..done] {
      if earlier.value.shift == shift { by_day.has(earlier.day) }
    }

    invariant every _, group in by_day { not group.is_empty() }

    if load.value.shift == shift { by_day.get_or_insert(load.day, []).push(demand_of(load)) }
  }

  peaks = by_day.map((day, group) => Dated { day, value: most_at_once(group) })

  prove every peak in peaks {
    peak.value > 0 and is_peak(loads, shift, peak.day, peak.value)
  }

  prove every i, peak in peaks {
    every j in 0..i { peaks[j].day != peak.day }
  }

  peaks
}

// All that a peak needs of a load, which is much quicker to copy than its names.
data Demand { opens: Int, closes: Int, belts: BeltCount } where 0 <= opens < closes < 2880

fn demand_of(load: Load) -> Demand {
  Demand { opens: load.value.opens.minutes, closes: load.value.closes.minutes, belts: load.belts }
}

spec fn open_at(demands: [Demand], minute: Int) -> Int {
  demands.sum(demand => if demand.opens <= minute < demand.closes { demand.belts } else { 0 })
}

// Counts the open belts for each minute of one shift.
fn most_at_once(demands: [Demand]) -> Int {
  claim every minute: Int { open_at(demands, minute) <= result }
  claim any minute in 0..=2880 { open_at(demands, minute) == result }
  claim demands.is_empty() or result > 0

  prove every demand in demands { open_at(demands, demand.opens) > 0 }
  end = demands.map(demand => demand.closes).max() else return 0
  var open = List.filled(end, 0)
  for done, demand in demands {
    invariant open.size == end
      and every minute in 0..end { open[minute] == open_at(demands[..done], minute) }

    for edit belts in open[demand.opens..demand.closes] { belts += demand.belts }
  }

  open.max() else panic("a demand lasts at least a minute")
}
