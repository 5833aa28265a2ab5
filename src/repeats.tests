import ./calendar { first_day }
import ./samples { dates, on }

fn without(pattern: Pattern, date: Str) -> List<Day> {
  pattern.days().filter(day => day != on(date))
}

test "a regular season is one pattern, from its first date to its last" {
  expect fold_days(dates("2027-03-28", "2027-10-30", "1.3.5..").days())
    == [dates("2027-03-29", "2027-10-29", "1.3.5..")]
}

test "a missing date splits a pattern in two" {
  expect fold_days(without(dates("2027-06-01", "2027-06-30"), "2027-06-15"))
    == [dates("2027-06-01", "2027-06-14"), dates("2027-06-16", "2027-06-30")]
}

test "ranges overlap if that saves a pattern" {
  mondays = dates("2027-03-29", "2027-10-25", "1")
  thursdays = dates("2027-07-01", "2027-07-29", "4")
  expect fold_days(mondays.days() + thursdays.days()) == [mondays, thursdays]
}

test "a date that's listed twice is in two patterns" {
  june = dates("2027-06-01", "2027-06-30")
  expect fold_days(june.days() + june.days()) == [june, june]
}

test "the ends of the calendar fold like other dates" {
  expect fold_days([last_day, first_day])
    == [dates("0000-01-01", "0000-01-01", "6"), dates("9999-12-31", "9999-12-31", "5")]
  expect fold_days([]).is_empty()
}

type NearDay = Int where -10 <= it <= 30

test "expanding undoes folding" (entries: List<(NearDay, Bool)>) {
  items = entries.map(((day, value)) => Dated { day, value })
  expect expand(fold(items)).map(item => (item.day, item.value)).sorted()
    == items.map(item => (item.day, item.value)).sorted()
}

// Whether sorted days are all the dates of their weekdays between the first and the last.
fn is_one_pattern(days: [Day]) -> Bool {
  var dates_in_range = 0
  for day in days[0]..=days[days.size - 1] {
    if days.any(other => (other - day) % 7 == 0) { dates_in_range += 1 }
  }

  dates_in_range == days.size
}

// Tries every way to split sorted days into consecutive patterns.
fn fewest_consecutive_patterns(days: [Day]) -> Int {
  var fewest: List<Int> = [0]
  for end in 1..=days.size {
    var best = end
    for start in 0..end {
      if is_one_pattern(days[start..end]) { best = min(best, fewest[start] + 1) }
    }

    fewest.push(best)
  }

  fewest[days.size]
}

test "no split into consecutive ranges is shorter" (weekdays: Weekdays, flipped: List<NearDay>) {
  var days = List<Day>()
  for day in -10..=30 {
    if weekdays.flags[weekday(day)] != flipped.has(day) { days.push(day) }
  }

  expect fold_days(days).size <= fewest_consecutive_patterns(days)
}
