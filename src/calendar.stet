// Days, times of day, and patterns of dates such as "Mondays and Fridays in June".
import json { Json }
import time

pub const minutes_per_day = 1440

// A date, counted from 1970-01-01. Convert with `Date.day_number` and `Date.from_day_number`.
pub type Day = time.DayNumber

pub const first_day: Day = -719_528  // 0000-01-01
pub const last_day: Day = 2_932_896  // 9999-12-31

// Each date once, so that a claim can count dates.
pub spec fn all_days() -> [Day] {
  claim result.size == last_day - first_day + 1
  claim every i, day in result { day == first_day + i }

  range_list(first_day, last_day + 1).map(number => Day.of(number) else first_day)
}

// No two times in the calendar are further apart than this.
pub const calendar_minutes = (last_day - first_day + 1) * minutes_per_day

// Minutes from the midnight that starts some date, which may reach into other dates.
pub type Offset = Int where -calendar_minutes <= it <= calendar_minutes

// A time on or near a date. It's written 23:30 on that date, 01:15+1 on the next one, and 23:30-1
// on the one before.
pub data Time { minutes: Offset }

pub Time is Shown {
  fn text(self) -> Text {
    days = @minutes.floor_div(minutes_per_day)
    minute = @minutes.floor_mod(minutes_per_day)
    clock = "{(minute / 60).zero_pad(2)}:{(minute % 60).zero_pad(2)}"
    if days == 0 { clock } else if days > 0 { "{clock}+{days}" } else { "{clock}{days}" }
  }
}

pub Time is FromText {
  misfit = "must be a time from 00:00 to 23:59, with +1 or -1 after it for another day"

  fn read(text: Str) -> Time? {
    clock = try time.TimeOfDay.parse(try text.bytes.slice(0, 5))
    suffix = text.bytes[5..]
    days = match suffix {
      [] => 0
      ['+' | '-', ..] => try suffix.to_int()
      else => return none
    }

    // In 23:30+01, the suffix is a time zone and not the next day.
    if days != 0 and suffix is [_, '0', ..] { return none }

    whole_days = try Offset.of(try days.checked_mul(minutes_per_day))
    Time { minutes: try Offset.of(whole_days + Int(clock.hour) * 60 + Int(clock.minute)) }
  }
}

// 0 is Monday and 6 is Sunday.
pub type Weekday = Int where 0 <= it <= 6

pub fn weekday(day: Day) -> Weekday { (day + 3).floor_mod(7) }  // Day 0 was a Thursday.

// The date in the week from `first` that has the same weekday as a later one.
pub spec fn in_first_week(first: Day, later: Day) -> Day {
  opaque

  claim weekday(result) == weekday(later)
  claim if first <= later { first <= result <= later and result < first + 7 }

  if later < first { later } else { first + (later - first) % 7 }
}

// A set of weekdays, written as airlines do: 1.3...7 is Monday, Wednesday and Sunday.
pub data Weekdays { flags: [Bool; 7] }

pub const every_weekday = Weekdays { flags: [true; 7] }

pub Weekdays is Shown {
  fn text(self) -> Text {
    var text = ""
    for index, is_included in @flags {
      text.add(if is_included { "{index + 1}" } else { "." })
    }

    text
  }
}

pub Weekdays is FromText {
  misfit = "must list weekdays from 1 for Monday to 7 for Sunday, as in 137 or 1.3...7"

  // Ticks, as in 1111111 or ..1...., and ranges, as in 1..5, would be read as the wrong days. So no
  // day may be repeated, and a week that's laid out in places needs each day in its own.
  fn read(text: Str) -> Weekdays? {
    var flags = [false; 7]
    for byte in text.bytes {
      match byte {
        '1'..='7' if not flags[byte - '1'] => flags[byte - '1'] = true
        '.' | ' ' => {}
        else => return none
      }
    }

    days = Weekdays { flags }
    has_places = text.has('.') or text.starts_with(" ")
    if has_places and text.replace(" ", ".") != "{days}" { none } else { days }
  }
}

// The dates from `first` to `last`, including both, that fall on one of the weekdays.
pub data Pattern { first: Day, last: Day, weekdays: Weekdays = every_weekday }

pub fn Pattern.has(self, day: Day) -> Bool {
  @first <= day <= @last and @weekdays.flags[weekday(day)]
}

// Most claims call `has` just as the code does, and would share a mistake in it. So this one ties
// it to the standard library's calendar.
claim every pattern: Pattern, day: Day {
  pattern.has(day)
    == (date(pattern.first) <= date(day) <= date(pattern.last)
      and pattern.weekdays.flags[date(day).weekday() - 1])
}

pub fn Pattern.is_empty(self) -> Bool {
  claim result == every day: Day { not @has(day) }

  for day in @first..min(@last + 1, @first + 7) {
    invariant every earlier: Day {
      if earlier < day { not @has(earlier) }
    }

    if @has(day) { return false }
  }

  prove every day: Day {
    if @first <= day <= @last { not @has(in_first_week(@first, day)) }
  }

  true
}

// Lists the pattern's dates in order.
pub fn Pattern.days(self) -> List<Day> {
  claim every day: Day { result.count_of(day) == Int(@has(day)) }

  var days = List<Day>()
  for day in @first..@last + 1 {
    if @has(day) { days.push(day) }
  }

  days
}

// A pattern as JSON has it. `from` alone is a single date. A null `to`, which is read as
// `some(none)`, or `days` with no `to`, most likely means "until further notice".
pub data WrittenPattern { from: time.Date, to: time.Date??, days: Weekdays? = none }
  where to is some(some(_)) or (to is none and days is none),
    "needs a `to` date, unless it has only `from`"

pub WrittenPattern is Json { null_is_none = false }

pub Pattern is StandIn {
  rejection = "must include at least one date"

  fn stand_in(self) -> WrittenPattern {
    WrittenPattern { from: date(@first), to: date(@last), days: @weekdays }
  }

  fn from_stand_in(take written: WrittenPattern) -> Pattern? {
    pattern = Pattern {
      first: written.from.day_number(),
      last: (if written.to is some(some(to)) { to } else { written.from }).day_number(),
      weekdays: written.days else every_weekday,
    }

    if pattern.is_empty() { none } else { pattern }
  }
}

pub fn date(day: Day) -> time.Date { time.Date.from_day_number(day) }
