// Days as they're sent and shown, where an end that's left out is open.
import error
import time { Date }
import ./spans { Day, Span }

pub fn date_of(day: Day) -> Date { Date.from_day_number(day) }

// These take dates that were saved, which the database keeps in the calendar and in order.
pub fn day_of(date: Date) -> Day { date.day_number() }

pub fn between(first: Date, last: Date) -> Span {
  Span { from: day_of(first), until: day_of(last) }
}

// Fails with 400 if either isn't a date in the calendar, or if they're out of order.
pub fn read(from: Str?, until: Str?) -> Span {
  first = read_day(from, "from") else spans.first_day
  last = read_day(until, "until") else spans.last_day
  if last < first {
    fail error.with_field(error.bad_request("can't be before from"), "until")
  }

  Span { from: first, until: last }
}

fn read_day(text: Str?, field: Str) -> Day? {
  if Date.parse(try text) is some(date) and Day.of(date.day_number()) is some(day) { return day }
  fail error.with_field(error.bad_request("isn't a date from 1900-01-01 to 9999-12-31"), field)
}

pub fn start_of(days: Span) -> Text? {
  if days.from == spans.first_day { none } else { date_of(days.from).text() }
}

pub fn end_of(days: Span) -> Text? {
  if days.until == spans.last_day { none } else { date_of(days.until).text() }
}
