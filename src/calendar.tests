import ./samples { dates, on }

test "a time is read with the day that it's on" {
  expect Time.read("00:00") == Time { minutes: 0 }
  expect Time.read("23:59") == Time { minutes: 1439 }
  expect Time.read("01:15+1") == Time { minutes: 1515 }
  expect Time.read("23:30-1") == Time { minutes: -30 }
}

test "a malformed time is refused" {
  text =
    each("", "7:30", "24:00", "12:60", "12:00:30", "12:001", "12:00+", "12:00+9999999999999999")
  expect Time.read(text) is none
}

test "a time zone isn't taken for another day" {
  expect Time.read(each("23:30+01", "23:30-01", "23:30+0100", "23:30+01:00")) is none
  expect Time.read(each("23:30+0", "23:30+00")) == Time { minutes: 1410 }
}

test "a time reads back as it's written" (value: Time) { expect Time.read("{value}") == value }

test "weekdays read back as they're written" (days: Weekdays) {
  expect Weekdays.read("{days}") == days
}

test "weekdays may leave out the dots, but have no day 0 or 8" {
  expect "{Weekdays.read(each("137", "1 3   7", "1.3...7")) else panic("refused")}" == "1.3...7"
  expect Weekdays.read(each("0", "8", "Mon")) is none
}

test "a row of ticks, or a range, isn't taken for fewer weekdays" {
  expect Weekdays.read(each("1111111", "1.1.1..", "..1....", "1..5")) is none
}

// Writes a character for each day of the week: its mark if it's included, and otherwise the gap.
fn spell(days: Weekdays, marks: Str, gap: Str) -> Text {
  List.filled_by(7, i => if days.flags[i] { "{Char(marks[i])}" } else { "{gap}" }).join("")
}

test "weekdays in any notation are read as they were meant, or refused" {
  bits = each(1..128)
  var meant = every_weekday
  for i in 0..7 { meant.flags[i] = (bits >> i) & 1 == 1 }

  for gap in [".", " ", ""] { expect Weekdays.read(spell(meant, "1234567", gap)) == meant }

  for gap in [".", " ", "0", "-"] {
    for marks in ["1111111", "XXXXXXX", "MTWTFSS"] {
      expect (Weekdays.read(spell(meant, marks, gap)) else meant) == meant
    }
  }

  digits = spell(meant, "1234567", "")
  if "1234567".contains(digits) {
    for through in ["..", "...", " .. ", "-"] {
      range = "{digits.first_bytes(1)}{through}{digits.last_bytes(1)}"
      expect (Weekdays.read(range) else meant) == meant
    }
  }
}

test "a day's weekday is the calendar's" (day: Day) {
  expect weekday(day) + 1 == date(day).weekday()
}

test "a pattern has both of its ends, and only its weekdays" {
  expect dates("2028-02-25", "2028-03-03", ".2..5..").days()
    == [on("2028-02-25"), on("2028-02-29"), on("2028-03-03")]
}

test "a pattern without an end is one date" {
  expect json.decode<Pattern>(`{"from":"2027-06-01"}`) == dates("2027-06-01", "2027-06-01")
}

test "a pattern with no date in it is refused" {
  backwards = `{"from":"2027-06-02","to":"2027-06-01"}`
  no_monday = `{"from":"2027-06-01","to":"2027-06-06","days":"1"}`
  expect json.try_decode<Pattern>(each(backwards, no_monday)) is none
}
