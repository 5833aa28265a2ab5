// Folds dated values into repeating patterns, and expands them again.
import ./calendar { Day, Pattern, Weekdays, in_first_week, last_day, weekday }

pub data Dated<T> { day: Day, value: T }

// A value that occurs once on each of the dates.
pub data Repeating<T> { dates: Pattern, value: T }

// How many times the patterns give this value on this date.
pub spec fn occurrences<T: Key>(patterns: [Repeating<T>], day: Day, value: T) -> Int {
  patterns.count(pattern => pattern.value == value and pattern.dates.has(day))
}

pub spec fn times_listed<T: Key>(items: [Dated<T>], day: Day, value: T) -> Int {
  items.count(item => item.value == value and item.day == day)
}

// Whether the range begins and ends on dates that the pattern includes.
pub spec fn is_tight(dates: Pattern) -> Bool { dates.has(dates.first) and dates.has(dates.last) }

// Every range is tight, and a value never has several patterns where one would do.
pub spec fn is_compact<T: Key>(patterns: [Repeating<T>]) -> Bool {
  (every pattern in patterns { is_tight(pattern.dates) }) and every value: T, single: Pattern {
    if every day: Day { occurrences(patterns, day, value) == Int(single.has(day)) } {
      patterns.count(pattern => pattern.value == value) <= 1
    }
  }
}

// Whether these are the pattern's dates, each listed once.
spec fn are_days_of(days: [Day], pattern: Pattern) -> Bool {
  every day: Day { days.count_of(day) == Int(pattern.has(day)) }
}

// Lists each pattern's value on each of its dates, one pattern after another.
pub fn expand<T: Key + Copy>(patterns: [Repeating<T>]) -> List<Dated<T>> {
  claim every day: Day, value: T {
    times_listed(result, day, value) == occurrences(patterns, day, value)
  }

  var items = List<Dated<T>>()
  for done, pattern in patterns {
    // The inner loop's invariant is this one, plus the part of this pattern that's done.
    invariant every day: Day, value: T {
      times_listed(items, day, value) == occurrences(patterns[..done], day, value)
    }

    days = pattern.dates.days()
    for at, next in days {
      invariant every day: Day, value: T {
        times_listed(items, day, value)
          == occurrences(patterns[..done], day, value)
            + if value == pattern.value { days[..at].count_of(day) } else { 0 }
      }

      items.push(Dated { day: next, value: pattern.value })
    }
  }

  items
}

// Returns a short list of patterns that expands to the items, which may be in any order and may
// repeat.
pub fn fold<T: Key + Copy>(items: [Dated<T>]) -> List<Repeating<T>> {
  claim every day: Day, value: T {
    occurrences(result, day, value) == times_listed(items, day, value)
  }

  claim is_compact(result)

  var days_by_value = Map<T, List<Day>>()
  for done, item in items {
    invariant every day: Day, value: T {
      times_listed(items[..done], day, value)
        == if days_by_value.get(value) is some(days) { days.count_of(day) } else { 0 }
    }

    days_by_value.get_or_insert(item.value, []).push(item.day)
  }

  var patterns = List<Repeating<T>>()
  for next, days in days_by_value {
    invariant every day: Day, value: T {
      occurrences(patterns, day, value)
        == if _rest.has(value) { 0 } else { times_listed(items, day, value) }
    }

    invariant every pattern in patterns { is_tight(pattern.dates) }
    invariant every value: T {
      if _rest.has(value) { patterns.count(pattern => pattern.value == value) == 0 }
    }

    invariant every value: T, single: Pattern {
      if every day: Day { times_listed(items, day, value) == Int(single.has(day)) } {
        patterns.count(pattern => pattern.value == value) <= 1
      }
    }

    prove every day: Day { days.count_of(day) == times_listed(items, day, next) }
    patterns.append(fold_days(days).map(dates => Repeating { dates, value: next }))
  }

  patterns
}

// Whether a pattern may run on past a date that it leaves for a later pattern.
type Layout = consecutive | overlapping

// Consecutive date ranges are the easiest to read, so ranges only overlap if that saves a pattern,
// as it does for Mondays all season and Thursdays in July.
fn fold_days(days: [Day]) -> List<Pattern> {
  claim every day: Day {
    result.count(pattern => pattern.has(day)) == days.count_of(day)
  }

  claim every pattern in result { is_tight(pattern) }
  claim every single: Pattern {
    if are_days_of(days, single) { result.size <= 1 }
  }

  consecutive = cover(days, :consecutive)
  overlapping = cover(days, :overlapping)
  if overlapping.size < consecutive.size { overlapping } else { consecutive }
}

// How many times each day still has to be covered.
type Uncovered = Map<Day, Int>

fn uncovered_count(uncovered: Uncovered, day: Day) -> Int { uncovered.get(day) else 0 }

// Takes the longest pattern that starts on the earliest uncovered day, until none is left.
fn cover(days: [Day], layout: Layout) -> List<Pattern> {
  claim every day: Day {
    result.count(pattern => pattern.has(day)) == days.count_of(day)
  }

  claim every pattern in result { is_tight(pattern) }
  claim every single: Pattern {
    if are_days_of(days, single) { result.size <= 1 }
  }

  var uncovered = Uncovered(), patterns = List<Pattern>()
  for done, next in days {
    invariant every day: Day {
      uncovered_count(uncovered, day) == days[..done].count_of(day)
    }

    uncovered.increment(next)
  }

  in_order = days.sorted()
  for done, first in in_order {
    invariant every day: Day {
      patterns.count(pattern => pattern.has(day)) + uncovered_count(uncovered, day)
        == days.count_of(day)
    }

    invariant every day: Day {
      0 <= uncovered_count(uncovered, day) <= in_order[done..].count_of(day)
    }

    invariant every single: Pattern {
      if are_days_of(days, single) and not patterns.is_empty() {
        patterns.size == 1 and every day: Day { uncovered_count(uncovered, day) == 0 }
      }
    }

    if uncovered_count(uncovered, first) == 0 { continue }
    prove every day: Day {
      if uncovered_count(uncovered, day) > 0 { first <= day }
    }

    pattern = longest_pattern(uncovered, first, layout)
    mark_covered(edit uncovered, pattern)
    patterns.push(pattern)
  }

  patterns
}

fn mark_covered(edit uncovered: Uncovered, pattern: Pattern) {
  proved require every day: Day {
    if pattern.has(day) { uncovered.has(day) }
  }

  claim every day: Day {
    uncovered_count(uncovered, day) == uncovered_count(old uncovered, day) - Int(pattern.has(day))
  }

  days = pattern.days()
  for done, next in days {
    invariant every day: Day {
      uncovered_count(uncovered, day)
        == uncovered_count(old uncovered, day) - days[..done].count_of(day)
    }

    invariant every day: Day {
      if pattern.has(day) { uncovered.has(day) }
    }

    prove pattern.has(next) and uncovered.has(next)
    uncovered[next] -= 1
  }
}

// Whether just the pattern's dates are uncovered, and none of them is before `first`.
spec fn is_all_that_remains(single: Pattern, uncovered: Uncovered, first: Day) -> Bool {
  every day: Day {
    uncovered_count(uncovered, day) == Int(single.has(day))
      and (first <= day or not single.has(day))
  }
}

// The first week decides the weekdays, and the pattern runs until one of them is missing.
fn longest_pattern(uncovered: Uncovered, first: Day, layout: Layout) -> Pattern {
  require uncovered_count(uncovered, first) > 0

  claim result.has(first) and is_tight(result)
  claim every day: Day {
    if result.has(day) { uncovered_count(uncovered, day) > 0 }
  }

  claim every single: Pattern, day: Day {
    if is_all_that_remains(single, uncovered, first) and single.has(day) { result.has(day) }
  }

  var flags = [false; 7], last = first
  flags[weekday(first)] = true
  for day in first + 1..last_day + 1 {
    invariant every other: Day {
      if first <= other < day and flags[weekday(other)] { uncovered_count(uncovered, other) > 0 }
    }

    invariant every single: Pattern, other: Day {
      if is_all_that_remains(single, uncovered, first) and single.has(other) and other < day {
        other <= last and flags[weekday(other)]
      }
    }

    invariant every single: Pattern {
      if is_all_that_remains(single, uncovered, first) {
        every i in 0..7 {
          if flags[i] { single.weekdays.flags[i] }
        }
      }
    }

    // A single pattern shows all of its weekdays in the first week.
    spec earlier = in_first_week(first, day)
    prove every single: Pattern {
      if is_all_that_remains(single, uncovered, first) and single.has(day) and day >= first + 7 {
        flags[weekday(day)]
      }
    } by {
      prove single.has(earlier)
    }

    // A single pattern only lacks an expected date once it has ended.
    prove every single: Pattern {
      if is_all_that_remains(single, uncovered, first)
          and flags[weekday(day)]
          and not single.has(day) {
        single.last < day
      }
    }

    is_expected = flags[weekday(day)]
    if uncovered_count(uncovered, day) <= 0 {
      if is_expected { break }
    } else if is_expected or day < first + 7 {
      flags[weekday(day)] = true
      last = day
    } else if layout is :consecutive {
      break
    }
  }

  Pattern { first, last, weekdays: Weekdays { flags } }
}
