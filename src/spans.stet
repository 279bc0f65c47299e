// Unbroken runs of days. A day is a plain number here, counted from 1970-01-01.

pub const first_day = -25_567   // 1900-01-01
pub const last_day = 2_932_896  // 9999-12-31

pub type Day = Int where first_day <= it <= last_day

// Both days are included.
pub data Span { from: Day, until: Day } where from <= until

// No start and no end.
pub const every_day = Span { from: first_day, until: last_day }

pub spec fn Span.has(self, day: Int) -> Bool { @from <= day <= @until }

pub spec fn include(spans: [Span], day: Int) -> Bool {
  any span in spans { span.has(day) }
}

pub fn Span.intersection(self, other: Span) -> Span? {
  claim every day: Day {
    (result is some(shared) and shared.has(day)) == (@has(day) and other.has(day))
  }

  (from, until) = (max(@from, other.from), min(@until, other.until))
  if from <= until { Span { from, until } } else { none }
}

// Returns the days in `wanted` that aren't in `taken`, as whole runs in order.
pub fn subtract(wanted: [Span], taken: [Span]) -> List<Span> {
  claim every day: Day {
    include(result, day) == (include(wanted, day) and not include(taken, day))
  }

  gaps(gaps(wanted) + taken)
}

// Returns the days that none of `spans` has, as whole runs in order.
fn gaps(spans: [Span]) -> List<Span> {
  claim every day: Day { include(result, day) == not include(spans, day) }

  in_order = spans.sorted_by(span => span.from)
  var found = List<Span>(), next: Int = first_day
  for at, span in in_order {
    invariant every done in in_order[..at] { done.until < next }
    invariant every day: Day {
      include(found, day) == (day < next and not include(in_order, day))
    }

    if next < span.from { found.push(Span { from: next, until: span.from - 1 }) }
    next = max(next, span.until + 1)
  }

  if next <= last_day { found.push(Span { from: next, until: last_day }) }
  found
}
