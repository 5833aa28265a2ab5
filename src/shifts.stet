// Cuts belt periods where the staff's shifts change. Every date and time here is local.
import ./belts { Minute, Period }
import ./calendar { Day, Time, minutes_per_day }
import ./flights { Name }
import ./repeats { Dated }

pub type StartTime = Time where 0 <= it.minutes < minutes_per_day, "must be from 00:00 to 23:59"

// A shift runs every day, until the next one starts, so no minute is left without one.
pub data Shift { name: Name, starts: StartTime }

pub type Roster { pub readonly shifts: List<Shift> }
  claim not @shifts.is_empty()
  claim every i, shift in @shifts {
    every j in 0..i {
      @shifts[j].name != shift.name and @shifts[j].starts != shift.starts
    }
  }

pub type Problem = no_shifts | clash(Name, Name)

pub Problem is Shown {
  fn text(self) -> Text {
    match self {
      :no_shifts => "there has to be at least one shift"
      :clash(one, other) => "the shifts {one} and {other} have the same name or the same start"
    }
  }
}

pub fn Roster.new(shifts: [Shift]) -> Roster {
  claim if succeeds { result.shifts == shifts }

  if shifts.is_empty() { fail Problem.no_shifts }
  for i, shift in shifts {
    for earlier in shifts[..i] {
      if earlier.name == shift.name or earlier.starts == shift.starts {
        fail Problem.clash(earlier.name, shift.name)
      }
    }
  }

  Roster { shifts: copy shifts }
}

// Whether the shift of this name that starts on this date has started by this minute, and no shift
// has started since.
pub spec fn is_on_duty(roster: Roster, name: Name, day: Day, minute: Int) -> Bool {
  any shift in roster.shifts {
    shift.name == name and start(shift, day) <= minute and every other in roster.shifts {
      every other_day: Day { not (start(shift, day) < start(other, other_day) <= minute) }
    }
  }
}

pub spec fn start(shift: Shift, day: Int) -> Int { day * 24 * 60 + shift.starts.minutes }

// One shift on the date that it starts, and the minute at which the next takes over.
data Duty { shift: Name, day: Day, ends: Int }

fn Roster.duty_at(self, now: Minute) -> Duty {
  claim result.day * minutes_per_day <= now < result.ends < (result.day + 2) * minutes_per_day
  claim every minute: Int, name: Name, day: Day {
    if now <= minute < result.ends {
      is_on_duty(self, name, day, minute) == (name == result.shift and day == result.day)
    }
  }

  current = @shifts.min_by(shift => shift.minutes_since_start(now)) else panic("there's a shift")
  next = @shifts.max_by(shift => shift.minutes_since_start(now)) else panic("there's a shift")
  started_on = (now - current.starts.minutes).floor_div(minutes_per_day)
  ends = now - next.minutes_since_start(now) + minutes_per_day

  prove start(current, started_on) <= now
  prove every other in @shifts {
    every day: Day { not (start(current, started_on) < start(other, day) < ends) }
  }

  prove every other in @shifts {
    every day: Day {
      if start(other, day) == start(current, started_on) {
        other.name == current.name and day == started_on
      }
    }
  }

  Duty { shift: current.name, day: started_on, ends }
}

fn Shift.minutes_since_start(self, now: Minute) -> Int {
  (now - @starts.minutes).floor_mod(minutes_per_day)
}

// The part of a period that falls in one shift. It takes the date on which that shift starts, so
// the small hours of Monday's night shift are on Monday, with times such as 01:00+1.
pub data Piece { shift: Name, flight: Name, opens: Time, closes: Time }
  where 0 <= opens.minutes < closes.minutes < 2 * minutes_per_day

pub spec fn piece_minutes(pieces: [Dated<Piece>]) -> Int {
  pieces.sum(piece => piece.value.closes.minutes - piece.value.opens.minutes)
}

// How many belts the pieces give to one shift of one date, at this minute.
pub spec fn belts_given(pieces: [Dated<Piece>], shift: Name, day: Day, minute: Int) -> Int {
  pieces.count(
    piece => piece.value.shift == shift
      and piece.day == day
      and piece.value.opens.minutes <= minute - day * 24 * 60 < piece.value.closes.minutes
  )
}

pub spec fn belts_needed(periods: [Period], minute: Int) -> Int {
  periods.count(period => period.opens <= minute < period.closes)
}

pub fn Roster.cut(self, periods: [Period]) -> List<Dated<Piece>> {
  claim piece_minutes(result) == periods.sum(period => period.closes - period.opens)

  // At every minute, the shift on duty has all the belts that are open, and no other shift has any.
  claim every minute: Int, shift: Name, day: Day {
    belts_given(result, shift, day, minute)
      == if is_on_duty(self, shift, day, minute) { belts_needed(periods, minute) } else { 0 }
  }

  var pieces = List<Dated<Piece>>()
  for done, period in periods {
    invariant every minute: Int, shift: Name, day: Day {
      belts_given(pieces, shift, day, minute)
        == if is_on_duty(self, shift, day, minute) {
          belts_needed(periods[..done], minute)
        } else {
          0
        }
    }

    pieces.append(@cut_period(period))
  }

  pieces
}

fn Roster.cut_period(self, period: Period) -> List<Dated<Piece>> {
  claim every piece in result { piece.value.flight == period.flight }
  claim piece_minutes(result) == period.closes - period.opens
  claim every minute: Int, shift: Name, day: Day {
    belts_given(result, shift, day, minute)
      == Int(period.opens <= minute < period.closes and is_on_duty(self, shift, day, minute))
  }

  var pieces = List<Dated<Piece>>(), opens = period.opens
  while opens < period.closes {
    duty = @duty_at(opens)
    closes = min(duty.ends, period.closes)
    midnight = duty.day * minutes_per_day
    piece = Piece {
      shift: duty.shift,
      flight: period.flight,
      opens: Time { minutes: opens - midnight },
      closes: Time { minutes: closes - midnight },
    }

    pieces.push(Dated { day: duty.day, value: piece })
    opens = closes
  }

  pieces
}
