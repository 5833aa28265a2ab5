// Chooses belts for a group of periods, which are those of one schedule or one exception.
import ./belt_periods { Period }
import ./bookings { Bookings, can_take, is_settled, only_adds, only_adds_from }
import ./flights { Flights }
import ./halls { ClearMinutes, named_belt }
import ./timelines { Timeline, span_of }

// Gives each period its named belt if it fits there, in order, and returns the others.
pub fn book_named(edit booked: Bookings, group: [Period], departures: Flights) -> List<Period> {
  claim only_adds_from(old booked, booked, group)
  claim every period in result { group.has(period) }
  claim every period: Period {
    booked.first_belts.get(period) == (old booked).first_belts.get(period)
      or (group.has(period)
        and not (old booked).first_belts.has(period)
        and booked.first_belts.get(period) == named_belt(booked.hall, departures, period))
  }

  claim every period in group {
    booked.first_belts.has(period)
      or (result.has(period)
        and if named_belt(booked.hall, departures, period) is some(first) {
          not can_take(booked, period, first)
        })
  }

  var missed = List<Period>()
  for period in group {
    if named_belt(booked.hall, departures, period) is some(first) and booked.book(period, first) {
      continue
    }

    missed.push(period)
  }

  missed
}

pub spec fn is_in(groups: [List<Period>], period: Period) -> Bool {
  any group in groups { group.has(period) }
}

pub fn place_groups(edit booked: Bookings, groups: [List<Period>]) {
  claim only_adds(old booked, booked)
  claim every period: Period {
    if is_in(groups, period) {
      is_settled(booked, period)
    } else {
      booked.first_belts.has(period) == (old booked).first_belts.has(period)
    }
  }

  for done, next in groups {
    invariant every period: Period {
      if is_in(groups[..done], period) {
        is_settled(booked, period)
      } else {
        booked.first_belts.has(period) == (old booked).first_belts.has(period)
      }
    }

    place_group(edit booked, next)
  }
}

// A first belt, and the places in a group of the periods that fit there, each taken alone.
data Candidate { first: Size, fitting: List<Size> }

// Gives as much of the group as it can to one first belt, and then does the same with the rest.
// Belts only fill up meanwhile, so a period that doesn't fit somewhere is never tried there again.
pub fn place_group(edit booked: Bookings, group: [Period]) {
  claim only_adds_from(old booked, booked, group)
  claim every period in group { is_settled(booked, period) }

  var is_placed = List.filled(group.size, false)
  var candidates = List.filled_by(booked.hall.belts.size, first => Candidate {
    first,
    fitting: List.filled_by(group.size, at => at),
  })

  while not candidates.is_empty() {
    invariant every at, period in group {
      if is_placed[at] { booked.first_belts.has(period) }
    }

    invariant every at, period in group {
      every first: Size {
        if not booked.first_belts.has(period) and can_take(booked, period, first) {
          any it in candidates { it.first == first and it.fitting.has(at) }
        }
      }
    }

    narrow(edit candidates, booked, group, is_placed)

    // On a tie, this finds the earliest belt.
    best = candidates.find_max_by(it => count_taken(group, it.fitting, booked.hall.clear_minutes))
      else break
    chosen = candidates.remove(best)
    spec earlier = booked
    for done, at in chosen.fitting {
      invariant every period: Period {
        if earlier.first_belts.has(period) { booked.first_belts.has(period) }
      }

      invariant every period: Period, first: Size {
        if can_take(booked, period, first) { can_take(earlier, period, first) }
      }

      invariant every tried in chosen.fitting[..done] {
        booked.first_belts.has(group[tried]) or not can_take(booked, group[tried], chosen.first)
      }

      is_placed[at] = booked.book(group[at], chosen.first)
    }
  }
}

// Drops the periods that are placed or no longer fit, and the candidates that have none left.
fn narrow(edit candidates: List<Candidate>, booked: Bookings, group: [Period], is_placed: [Bool]) {
  proved require is_placed.size == group.size
  proved require every it in candidates {
    every at in it.fitting { at < group.size }
  }

  claim candidates.size <= old candidates.size
  claim every it in candidates {
    every at in it.fitting { at < group.size }
  }

  claim every was in old candidates {
    every at in was.fitting {
      if not is_placed[at] and can_take(booked, group[at], was.first) {
        any it in candidates { it.first == was.first and it.fitting.has(at) }
      }
    }
  }

  for edit it in candidates {
    first = it.first
    it.fitting.retain(at => not is_placed[at] and booked.fits(group[at], first))
  }

  candidates.retain(it => not it.fitting.is_empty())
}

// How many of these periods one belt takes, in order, since they may be too close to each other.
fn count_taken(group: [Period], fitting: [Size], clear_minutes: ClearMinutes) -> Size {
  proved require every at in fitting { at < group.size }

  var taken = Timeline()
  for at in fitting {
    span = span_of(group[at])
    if taken.has_room(span, clear_minutes) { taken.add(span) }
  }

  taken.spans.size
}
