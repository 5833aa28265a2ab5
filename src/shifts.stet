// Cuts belt periods where the staff's shifts change. Every date and time here is local.
import ./belt_periods { BeltCount, Minute, Period }
import ./calendar { Day, Time, minutes_per_day }
import ./flights { Name }
import ./repeats { Dated, times_listed }

pub type StartTime = Time where 0 <= it.minutes < minutes_per_day, "must be from 00:00 to 23:59"

// A shift runs every day, until the next one starts, so no minute is left without one.
pub data Shift { name: Name, starts: StartTime }

pub type Roster { pub readonly shifts: List<Shift> }
  claim is_roster(@shifts)

pub type Problem = no_shifts | clash(Name, Name)

pub Problem is Shown {
  fn text(self) -> Text {
    match self {
      :no_shifts => "there has to be at least one shift"
      :clash(one, other) => "the shifts {one} and {other} have the same name or the same start"
    }
  }
}

pub spec fn is_roster(shifts: [Shift]) -> Bool {
  not shifts.is_empty() and every i, shift in shifts {
    every j in 0..i {
      shifts[j].name != shift.name and shifts[j].starts != shift.starts
    }
  }
}

pub fn Roster.new(shifts: [Shift]) -> Roster {
  claim succeeds == is_roster(shifts)
  claim if succeeds { result.shifts == shifts }

  if shifts.is_empty() { fail Problem.no_shifts }
  for i, shift in shifts {
    for earlier in shifts[..i] {
      if earlier.name == shift.name or earlier.starts == shift.starts {
        fail Problem.clash(earlier.name, shift.name)
      }
    }
  }

  Roster { shifts: copy shifts }
}

// Whether the shift of this name that starts on this date has started by this minute, and no shift
// has started since.
pub spec fn is_on_duty(roster: Roster, name: Name, day: Day, minute: Int) -> Bool {
  any shift in roster.shifts {
    shift.name == name and start(shift, day) <= minute and every other in roster.shifts {
      every other_day: Day { not (start(shift, day) < start(other, other_day) <= minute) }
    }
  }
}

pub spec fn start(shift: Shift, day: Int) -> Int { day * 24 * 60 + shift.starts.minutes }

// Whether nobody who's on duty before this minute is on duty from then on.
spec fn is_handover(roster: Roster, minute: Int) -> Bool {
  every name: Name, day: Day, before: Int, after: Int {
    if before < minute <= after {
      not (is_on_duty(roster, name, day, before) and is_on_duty(roster, name, day, after))
    }
  }
}

// One shift on the date that it starts, and the minute at which the next takes over.
data Duty { shift: Name, day: Day, ends: Int }

fn Roster.duty_at(self, now: Minute) -> Duty {
  claim result.day * minutes_per_day <= now < result.ends < (result.day + 2) * minutes_per_day
  claim if Minute.of(result.ends) is not none { is_handover(self, result.ends) }
  claim every minute: Int, name: Name, day: Day {
    if now <= minute < result.ends {
      is_on_duty(self, name, day, minute) == (name == result.shift and day == result.day)
    }
  }

  current = @shifts.min_by(shift => shift.minutes_since_start(now)) else panic("there's a shift")
  next = @shifts.max_by(shift => shift.minutes_since_start(now)) else panic("there's a shift")
  started_on = (now - current.starts.minutes).floor_div(minutes_per_day)
  ends = now - next.minutes_since_start(now) + minutes_per_day

  prove every other in @shifts {
    every day: Day { not (start(current, started_on) < start(other, day) < ends) }
  }

  // No other shift started in the same minute.
  prove every other in @shifts {
    every day: Day {
      if start(other, day) == start(current, started_on) {
        other.name == current.name and day == started_on
      }
    }
  }

  spec next_day = (ends - next.starts.minutes).floor_div(minutes_per_day)
  prove start(next, next_day) == ends
  Duty { shift: current.name, day: started_on, ends }
}

fn Shift.minutes_since_start(self, now: Minute) -> Int {
  (now - @starts.minutes).floor_mod(minutes_per_day)
}

// The part of a period that falls in one shift. It takes the date on which that shift starts, so
// the small hours of Monday's night shift are on Monday, with times such as 01:00+1.
pub data Piece { shift: Name, flight: Name, opens: Time, closes: Time }
  where 0 <= opens.minutes < closes.minutes < 2 * minutes_per_day

// A piece on its date, with the belts that it counts for in a peak. Those aren't part of the piece,
// whose pattern runs on through a change of kind that keeps its times.
pub data Load { day: Day, value: Piece, belts: BeltCount }

pub spec fn times_cut(loads: [Load], day: Day, value: Piece) -> Int {
  loads.count(load => load.value == value and load.day == day)
}

pub fn dated_pieces(take loads: List<Load>) -> List<Dated<Piece>> {
  claim every day: Day, value: Piece {
    times_listed(result, day, value) == times_cut(old loads, day, value)
  }

  var dated = List<Dated<Piece>>()
  dated.reserve(loads.size)
  for load in take loads { dated.push(Dated { day: load.day, value: load.value }) }
  dated
}

pub spec fn load_minutes(loads: [Load]) -> Int {
  loads.sum(load => load.value.closes.minutes - load.value.opens.minutes)
}

// How many belts the loads give to one shift of one date, at this minute.
pub spec fn belts_given(loads: [Load], shift: Name, day: Day, minute: Int) -> Int {
  loads.sum(load => {
    is_open = load.value.opens.minutes <= minute - day * 24 * 60 < load.value.closes.minutes
    if load.value.shift == shift and load.day == day and is_open { load.belts } else { 0 }
  })
}

pub spec fn belts_needed(periods: [Period], minute: Int) -> Int {
  periods.sum(period => if period.opens <= minute < period.closes { period.belts } else { 0 })
}

pub spec fn flight_load_minutes(loads: [Load], flight: Name) -> Int {
  load_minutes(loads.filter(load => load.value.flight == flight))
}

pub spec fn flight_period_minutes(periods: [Period], flight: Name) -> Int {
  periods.filter(period => period.flight == flight).sum(period => period.closes - period.opens)
}

// Whether the piece has all of the period's minutes that fall in its shift, and no others.
pub spec fn is_piece_of(roster: Roster, period: Period, day: Day, piece: Piece) -> Bool {
  piece.flight == period.flight and every minute: Int {
    (piece.opens.minutes <= minute - day * 24 * 60 < piece.closes.minutes)
      == (period.opens <= minute < period.closes and is_on_duty(roster, piece.shift, day, minute))
  }
}

pub spec fn covers(piece: Piece, day: Day, flight: Name, minute: Int) -> Bool {
  piece.flight == flight and piece.opens.minutes <= minute - day * 24 * 60 < piece.closes.minutes
}

pub fn Roster.cut(self, periods: [Period]) -> List<Load> {
  claim every load in result { @shifts.any(shift => shift.name == load.value.shift) }
  claim load_minutes(result) == periods.sum(period => period.closes - period.opens)

  // At every minute, the shift on duty has all the belts that are open, and no other shift has any.
  claim every minute: Int, shift: Name, day: Day {
    belts_given(result, shift, day, minute)
      == if is_on_duty(self, shift, day, minute) { belts_needed(periods, minute) } else { 0 }
  }

  // No flight loses a minute to another.
  claim every flight: Name {
    flight_load_minutes(result, flight) == flight_period_minutes(periods, flight)
  }

  claim every period in periods {
    every minute in period.opens..period.closes {
      any load in result { covers(load.value, load.day, period.flight, minute) }
    }
  }

  // A period has one piece for each shift that it meets, so nothing else cuts it, not even
  // midnight.
  claim every day: Day, piece: Piece {
    times_cut(result, day, piece) == periods.count(period => is_piece_of(self, period, day, piece))
  }

  var loads = List<Load>()
  for done, period in periods {
    invariant every minute: Int, shift: Name, day: Day {
      belts_given(loads, shift, day, minute)
        == if is_on_duty(self, shift, day, minute) {
          belts_needed(periods[..done], minute)
        } else {
          0
        }
    }

    invariant every flight: Name {
      flight_load_minutes(loads, flight) == flight_period_minutes(periods[..done], flight)
    }

    invariant every day: Day, piece: Piece {
      times_cut(loads, day, piece)
        == periods[..done].count(earlier => is_piece_of(self, earlier, day, piece))
    }

    loads.append(@cut_period(period))
  }

  loads
}

fn Roster.cut_period(self, period: Period) -> List<Load> {
  claim every load in result { @shifts.any(shift => shift.name == load.value.shift) }
  claim every load in result { load.value.flight == period.flight }
  claim every flight: Name {
    result.filter(load => load.value.flight == flight)
      == if flight == period.flight { result } else { [] }
  }

  claim load_minutes(result) == period.closes - period.opens
  claim every minute: Int, shift: Name, day: Day {
    belts_given(result, shift, day, minute)
      == if period.opens <= minute < period.closes and is_on_duty(self, shift, day, minute) {
        period.belts
      } else {
        0
      }
  }

  claim every day: Day, piece: Piece {
    times_cut(result, day, piece) == Int(is_piece_of(self, period, day, piece))
  }

  claim every minute in period.opens..period.closes {
    any load in result { covers(load.value, load.day, period.flight, minute) }
  }

  var loads = List<Load>(), opens = period.opens
  while opens < period.closes {
    // Each piece after the first begins at a change of shift.
    invariant opens == period.opens or opens == period.closes or is_handover(self, opens)
    invariant every day: Day, listed: Piece {
      times_cut(loads, day, listed) == Int(
        is_piece_of(self, period, day, listed) and day * 24 * 60 + listed.opens.minutes < opens
      )
    }

    duty = @duty_at(opens)
    closes = min(duty.ends, period.closes)
    midnight = duty.day * minutes_per_day
    spec shift_day = duty.day
    piece = Piece {
      shift: duty.shift,
      flight: period.flight,
      opens: Time { minutes: opens - midnight },
      closes: Time { minutes: closes - midnight },
    }

    // The shift isn't on duty earlier in the period.
    prove every minute in period.opens..opens {
      not is_on_duty(self, piece.shift, shift_day, minute)
    }

    // Nor is it on duty later.
    prove every minute in closes..period.closes {
      not is_on_duty(self, piece.shift, shift_day, minute)
    }

    prove is_piece_of(self, period, shift_day, piece)
    prove every day: Day, other: Piece {
      if is_piece_of(self, period, day, other)
          and opens <= day * 24 * 60 + other.opens.minutes < closes {
        day == shift_day and other == piece
      }
    } by {
      pieces_match(self, period, shift_day, piece, day, other)
    }

    loads.push(Load { day: duty.day, value: piece, belts: period.belts })
    opens = closes
  }

  loads
}

// A period has at most one piece in a shift.
proof fn pieces_match(
  roster: Roster,
  period: Period,
  day: Day,
  piece: Piece,
  other_day: Day,
  other: Piece,
) {
  require is_piece_of(roster, period, day, piece), is_piece_of(roster, period, other_day, other)

  claim is_on_duty(roster, other.shift, other_day, other_day * 24 * 60 + other.opens.minutes)
  claim if day == other_day and piece.shift == other.shift { piece == other }
}
