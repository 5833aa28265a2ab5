// Lets tests write their values as a planner would.
import time
import ./calendar { Day, Pattern, Time, Weekdays }

pub fn on(date: Str) -> Day { (time.Date.read(date) else panic("not a date")).day_number() }

pub fn at(text: Str) -> Time { Time.read(text) else panic("not a time") }

pub fn dates(from: Str, to: Str, days: Str = "1234567") -> Pattern {
  Pattern {
    first: on(from),
    last: on(to),
    weekdays: Weekdays.read(days) else panic("not weekdays"),
  }
}
