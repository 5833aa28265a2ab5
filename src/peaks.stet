// Finds how many belts a shift needs at once.
import ./belts { BeltCount }
import ./calendar { Day }
import ./flights { Name }
import ./repeats { Dated, Repeating, fold, occurrences, times_listed }
import ./shifts { Load, belts_given }

// `belts` is the shift's peak for the whole season. `by_date` has its peak for each date on which
// it needs a belt.
pub data ShiftPeak { shift: Name, belts: Int, by_date: List<Repeating<Int>> }

// Whether the shift of this date never has more than this many belts, and at some minute has them
// all.
pub spec fn is_peak(pieces: [Load], shift: Name, day: Day, belts: Int) -> Bool {
  (every minute: Int { belts_given(pieces, shift, day, minute) <= belts })
    and any minute: Int { belts_given(pieces, shift, day, minute) == belts }
}

pub fn peak_of(pieces: [Load], shift: Name) -> ShiftPeak {
  claim result.shift == shift
  claim every day: Day, minute: Int { belts_given(pieces, shift, day, minute) <= result.belts }
  claim result.belts == 0 or any day: Day { is_peak(pieces, shift, day, result.belts) }

  // Each date on which the shift needs a belt is listed once, with its peak, and no other is
  // listed.
  claim every day: Day, belts: Int {
    occurrences(result.by_date, day, belts) == Int(belts > 0 and is_peak(pieces, shift, day, belts))
  }

  daily = daily_peaks(pieces, shift)
  ShiftPeak { shift, belts: daily.map(peak => peak.value).max() else 0, by_date: fold(daily) }
}

fn daily_peaks(pieces: [Load], shift: Name) -> List<Dated<Int>> {
  claim every peak in result { is_peak(pieces, shift, peak.day, peak.value) }
  claim every piece in pieces {
    if piece.value.shift == shift { result.any(peak => peak.day == piece.day) }
  }

  claim every day: Day, belts: Int {
    times_listed(result, day, belts) == Int(belts > 0 and is_peak(pieces, shift, day, belts))
  }

  var by_day = Map<Day, List<Demand>>()
  for done, piece in pieces {
    invariant every day: Day, minute: Int {
      belts_given(pieces[..done], shift, day, minute)
        == if by_day.get(day) is some(group) { open_at(group, minute - day * 24 * 60) } else { 0 }
    }

    invariant every earlier in pieces[..done] {
      if earlier.value.shift == shift { by_day.has(earlier.day) }
    }

    invariant every _, group in by_day { not group.is_empty() }

    if piece.value.shift == shift { by_day.get_or_insert(piece.day, []).push(demand_of(piece)) }
  }

  peaks = by_day.map((day, group) => Dated { day, value: most_at_once(group) })

  prove every peak in peaks {
    peak.value > 0 and is_peak(pieces, shift, peak.day, peak.value)
  }

  prove every i, peak in peaks {
    every j in 0..i { peaks[j].day != peak.day }
  }

  peaks
}

// All that a peak needs of a piece, which is much quicker to copy than its names.
data Demand { opens: Int, closes: Int, belts: BeltCount } where 0 <= opens < closes < 2880

fn demand_of(piece: Load) -> Demand {
  Demand {
    opens: piece.value.opens.minutes,
    closes: piece.value.closes.minutes,
    belts: piece.belts,
  }
}

spec fn open_at(pieces: [Demand], minute: Int) -> Int {
  pieces.sum(piece => if piece.opens <= minute < piece.closes { piece.belts } else { 0 })
}

// Counts the open belts for each minute of one shift.
fn most_at_once(pieces: [Demand]) -> Int {
  claim every minute: Int { open_at(pieces, minute) <= result }
  claim any minute in 0..=2880 { open_at(pieces, minute) == result }
  claim pieces.is_empty() or result > 0

  prove every piece in pieces { open_at(pieces, piece.opens) > 0 }
  end = pieces.map(piece => piece.closes).max() else return 0
  var open = List.filled(end, 0)
  for done, piece in pieces {
    invariant open.size == end
      and every minute in 0..end { open[minute] == open_at(pieces[..done], minute) }

    for edit belts in open[piece.opens..piece.closes] { belts += piece.belts }
  }

  open.max() else panic("a piece lasts at least a minute")
}
