import time

expect time.Date.from_day_number(first_day).text() == "1900-01-01"
expect time.Date.from_day_number(last_day).text() == "9999-12-31"

// A few days at each end of the calendar and in between, so that spans often touch.
const marks: List<Day> = [first_day, first_day + 1, -1, 0, 1, 2, 3, last_day - 1, last_day]

type Mark = Int where 0 <= it < 9

fn between(ends: (Mark, Mark)) -> Span {
  Span { from: marks[min(ends.0, ends.1)], until: marks[max(ends.0, ends.1)] }
}

fn has_day(spans: [Span], day: Int) -> Bool { spans.any(span => span.from <= day <= span.until) }

test "subtracting leaves whole runs of exactly the other days, in order" (
  wanted: List<(Mark, Mark)>,
  taken: List<(Mark, Mark)>,
) {
  (held, cut) = (wanted.map(between), taken.map(between))
  left = subtract(held, cut)
  for mark in marks {
    for day in mark - 1..=mark + 1 {
      expect has_day(left, day) == (has_day(held, day) and not has_day(cut, day))
    }
  }

  for at in 1..left.size { expect left[at - 1].until + 1 < left[at].from }
}

test "spans that meet are one run, and a day between them makes two" {
  (early, late) = (Span { from: 1, until: 4 }, Span { from: 5, until: 9 })
  expect subtract([late, early], []) == [Span { from: 1, until: 9 }]
  expect subtract([late, early], [Span { from: 5, until: 5 }]) == [early, Span { ..late, from: 6 }]
  expect early.intersection(late) is none
  expect early.intersection(Span { ..late, from: 4 }) == Span { from: 4, until: 4 }
}
