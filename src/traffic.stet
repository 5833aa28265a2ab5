// The departures as they stand partway through the exceptions, seen as the periods that they need.
import ./belt_periods { Kind, Period, has_distinct_names, is_period_of, period_of }
import ./calendar { Pattern }
import ./flights { Exception, Flights, Name, applies_to }

pub type Traffic {
  pub readonly departures: Flights,
  pub readonly kinds: List<Kind>,
  pub readonly peak_dates: List<Pattern>,
}
  claim has_distinct_names(@kinds)

pub fn Traffic.new(take departures: Flights, kinds: [Kind], peak_dates: [Pattern]) -> Traffic {
  proved require has_distinct_names(kinds)

  Traffic { departures, kinds, peak_dates }
}

pub fn Traffic.amend(edit self, exception: Exception) {
  claim every period: Period {
    if not applies_to(exception, period.flight, period.utc_day) {
      @has(period) == (old self).has(period)
    }
  }

  @departures.amend(exception)
}

// Whether the period is one of the departures'. A departure has none while its kind is unlisted or
// it's outside the calendar, which a later exception may still mend.
pub spec fn Traffic.has(self, period: Period) -> Bool {
  is_period_of(period, @departures.departure(period.flight, period.utc_day), @kinds, @peak_dates)
}

// The flight's periods for these UTC dates, in date order.
pub fn Traffic.periods_on(self, flight: Name, dates: Pattern) -> List<Period> {
  claim every period: Period {
    result.has(period) == (period.flight == flight and dates.has(period.utc_day) and @has(period))
  }

  by_day = @departures.by_name.get(flight) else return []
  var periods = List<Period>()
  for day, departure in by_day {
    invariant every period: Period {
      periods.has(period)
        == (not _rest.has(period.utc_day)
          and period.flight == flight
          and dates.has(period.utc_day)
          and @has(period))
    }

    if not dates.has(day) { continue }
    kind = @kinds.first_where(it => it.name == departure.kind) else continue
    periods.push(period_of(flight, day, departure, kind, @peak_dates) else continue)
  }

  periods.sorted_by(period => period.utc_day)
}
