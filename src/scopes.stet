// Sets of one book's rights, and how they're divided and rejoined. Languages, territories and
// formats are plain numbers here.
import bitset { BitSet }
import ./spans { Day, Span }

// Each day counts as a right of its own, so every rule about rights applies to each day by itself.
pub data Right { language: Size, territory: Size, format: Size, day: Day }

// Every combination of some languages, territories, formats and days, as one record of a grant has.
pub data Scope { languages: BitSet, territories: BitSet, formats: BitSet, days: Span }

pub spec fn Scope.covers(self, right: Right) -> Bool {
  @languages.has(right.language)
    and @territories.has(right.territory)
    and @formats.has(right.format)
    and @days.has(right.day)
}

pub spec fn covers(scopes: [Scope], right: Right) -> Bool {
  any scope in scopes { scope.covers(right) }
}

pub fn Scope.is_empty(self) -> Bool {
  claim result == every right: Right { not @covers(right) }

  language = @languages.first_from(0) else return true
  territory = @territories.first_from(0) else return true
  format = @formats.first_from(0) else return true
  prove @covers(Right { language, territory, format, day: @days.from })
  false
}

pub fn are_empty(scopes: [Scope]) -> Bool {
  claim result == every right: Right { not covers(scopes, right) }

  scopes.all(scope => scope.is_empty())
}

fn Scope.intersection(self, other: Scope) -> Scope? {
  claim every right: Right {
    (result is some(shared) and shared.covers(right)) == (@covers(right) and other.covers(right))
  }

  days = try @days.intersection(other.days)
  var shared = Scope { ..copy self, days }
  shared.languages.retain_all(other.languages)
  shared.territories.retain_all(other.territories)
  shared.formats.retain_all(other.formats)
  shared
}

// Returns the rights in `scopes` that are also in `limit`. The pieces may not be tidy.
pub fn clip(scopes: [Scope], limit: Scope) -> List<Scope> {
  claim every right: Right {
    covers(result, right) == (covers(scopes, right) and limit.covers(right))
  }

  var pieces = List<Scope>()
  for scope in scopes {
    piece = scope.intersection(limit) else continue
    if not piece.is_empty() { pieces.push(piece) }
  }

  pieces
}

// Whether these are the same records in the same order. Tidy records are, if their rights are.
pub fn are_same(a: [Scope], b: [Scope]) -> Bool {
  claim if result {
    every right: Right { covers(a, right) == covers(b, right) }
  }

  a.size == b.size and every at in 0..a.size {
    is_same(a[at].languages, b[at].languages)
      and is_same(a[at].territories, b[at].territories)
      and is_same(a[at].formats, b[at].formats)
      and a[at].days == b[at].days
  }
}

pub fn overlap(a: [Scope], b: [Scope]) -> Bool {
  claim result == any right: Right { covers(a, right) and covers(b, right) }

  a.any(scope => b.any(other => scope.overlaps(other)))
}

fn Scope.overlaps(self, other: Scope) -> Bool {
  claim result == any right: Right { @covers(right) and other.covers(right) }

  prove every language: Size, territory: Size, format: Size {
    if @languages.has(language)
        and other.languages.has(language)
        and @territories.has(territory)
        and other.territories.has(territory)
        and @formats.has(format)
        and other.formats.has(format)
        and @days.intersection(other.days) is some(days) {
      @covers(Right { language, territory, format, day: days.from })
        and other.covers(Right { language, territory, format, day: days.from })
    }
  }

  @days.intersection(other.days) is not none
    and @languages.has_any(other.languages)
    and @territories.has_any(other.territories)
    and @formats.has_any(other.formats)
}

// Returns the rights that `scopes` have on `day` and not on the next, as tidy records with no
// dates.
pub fn ending_on(scopes: [Scope], day: Day) -> List<Scope> {
  claim every right: Right {
    covers(result, right)
      == (day < spans.last_day
        and covers(scopes, Right { ..right, day })
        and not covers(scopes, Right { ..right, day: day + 1 }))
  }

  if day == spans.last_day { return [] }
  subtract(held_on(scopes, day), held_on(scopes, day + 1))
}

// Returns one day's rights, with no dates.
fn held_on(scopes: [Scope], day: Day) -> List<Scope> {
  claim every right: Right {
    covers(result, right) == covers(scopes, Right { ..right, day })
  }

  var held = List<Scope>()
  for scope in scopes {
    if scope.days.from <= day <= scope.days.until {
      held.push(Scope { ..copy scope, days: spans.every_day })
    }
  }

  held
}

// Returns the same rights as tidy records.
pub fn tidy(scopes: [Scope]) -> List<Scope> {
  claim every right: Right { covers(result, right) == covers(scopes, right) }

  subtract(scopes, [])
}

// Returns the rights in `wanted` that aren't in `taken`, as tidy records: each has a whole run of
// days, none is empty, no two overlap, and no two could be written as one. They depend only on
// which rights are left, and not on how those were divided before.
pub fn subtract(wanted: [Scope], taken: [Scope]) -> List<Scope> {
  claim every right: Right {
    covers(result, right) == (covers(wanted, right) and not covers(taken, right))
  }

  bounds = bounds_of(wanted)
  formats = bounds.formats.list()
  var records = ByRun()
  for at, format in formats {
    invariant every right: Right {
      any_run_covers(records, right)
        == (formats[..at].has(right.format) and covers(wanted, right) and not covers(taken, right))
    }

    join_all(edit records, subtract_in_format(wanted, taken, bounds.languages, format))
  }

  in_order(records)
}

fn subtract_in_format(
  wanted: [Scope],
  taken: [Scope],
  languages: BitSet,
  format: Size,
) -> List<Scope> {
  claim every right: Right {
    covers(result, right)
      == (right.format == format
        and languages.has(right.language)
        and covers(wanted, right)
        and not covers(taken, right))
  }

  // Languages that are in just the same scopes have the same rights left, so they're done together.
  var records = ByRun(), left = copy languages
  while left.first_from(0) is some(language) {
    invariant every code: Size {
      if left.has(code) { languages.has(code) }
    }

    invariant every right: Right {
      any_run_covers(records, right)
        == (right.format == format
          and languages.has(right.language)
          and not left.has(right.language)
          and covers(wanted, right)
          and not covers(taken, right))
    }

    var alike = copy left
    held = edition_in(wanted, language, format, edit alike)
    cut = edition_in(taken, language, format, edit alike)
    left.remove_all(alike)
    join_edition(edit records, subtract_in_edition(held, cut), alike, format)
  }

  in_order(records)
}

// The smallest scope with no dates that contains all of `scopes`.
fn bounds_of(scopes: [Scope]) -> Scope {
  claim every right: Right {
    if covers(scopes, right) { result.covers(right) }
  }

  var bounds = Scope {
    languages: BitSet.new(),
    territories: BitSet.new(),
    formats: BitSet.new(),
    days: spans.every_day,
  }

  for scope in scopes {
    bounds.languages.add_all(scope.languages)
    bounds.territories.add_all(scope.territories)
    bounds.formats.add_all(scope.formats)
  }

  bounds
}

// ## One language and format

// The rights to one language in one format, as the territories for each span of days.
type Edition = Map<Span, BitSet>

spec fn span_covers(edition: Edition, days: Span, territory: Size, day: Day) -> Bool {
  edition.get(days) is some(territories) and territories.has(territory) and days.has(day)
}

spec fn edition_covers(edition: Edition, territory: Size, day: Day) -> Bool {
  any days: Span { span_covers(edition, days, territory, day) }
}

fn add_to(edit edition: Edition, days: Span, territories: BitSet) {
  claim every territory: Size, day: Day {
    edition_covers(edition, territory, day)
      == (edition_covers(old edition, territory, day)
        or (territories.has(territory) and days.has(day)))
  }

  edition.get_or_insert(days, BitSet.new()).add_all(territories)
}

fn add_runs(edit edition: Edition, runs: [Span], territories: BitSet) {
  claim every territory: Size, day: Day {
    edition_covers(edition, territory, day)
      == (edition_covers(old edition, territory, day)
        or (territories.has(territory) and spans.include(runs, day)))
  }

  for run in runs { add_to(edit edition, run, territories) }
}

// Returns one edition's rights, and narrows `alike` to languages that have the same in that format.
fn edition_in(scopes: [Scope], language: Size, format: Size, edit alike: BitSet) -> Edition {
  claim every code: Size {
    if alike.has(code) { (old alike).has(code) }
  }

  claim alike.has(language) == (old alike).has(language)
  claim every right: Right {
    if alike.has(right.language) and right.format == format {
      covers(scopes, right) == edition_covers(result, right.territory, right.day)
    }
  }

  var edition = Edition()
  for at, scope in scopes {
    invariant every right: Right {
      if alike.has(right.language) and right.format == format {
        covers(scopes[..at], right) == edition_covers(edition, right.territory, right.day)
      }
    }

    if not scope.formats.has(format) { continue }
    keep_alike(edit alike, language, scope.languages)
    if scope.languages.has(language) { add_to(edit edition, scope.days, scope.territories) }
  }

  edition
}

// Returns the territories for each whole run of days that's left.
fn subtract_in_edition(wanted: Edition, taken: Edition) -> Edition {
  claim every territory: Size, day: Day {
    edition_covers(result, territory, day)
      == (edition_covers(wanted, territory, day) and not edition_covers(taken, territory, day))
  }

  var runs = Edition(), left = BitSet.new()
  for _, territories in wanted { left.add_all(territories) }

  while left.first_from(0) is some(territory) {
    invariant every code: Size, day: Day {
      edition_covers(runs, code, day)
        == (not left.has(code)
          and edition_covers(wanted, code, day)
          and not edition_covers(taken, code, day))
    }

    var alike = copy left
    held = days_in(wanted, territory, edit alike)
    cut = days_in(taken, territory, edit alike)
    left.remove_all(alike)
    add_runs(edit runs, spans.subtract(held, cut), alike)
  }

  runs
}

// Returns one territory's days, and narrows `alike` to territories that have the same.
fn days_in(edition: Edition, territory: Size, edit alike: BitSet) -> List<Span> {
  claim every code: Size {
    if alike.has(code) { (old alike).has(code) }
  }

  claim alike.has(territory) == (old alike).has(territory)
  claim every code: Size, day: Day {
    if alike.has(code) {
      spans.include(result, day) == edition_covers(edition, code, day)
    }
  }

  var found = List<Span>()
  for days, territories in edition {
    invariant every code: Size, day: Day {
      if alike.has(code) {
        spans.include(found, day) == any done: Span {
          not _rest.has(done) and span_covers(edition, done, code, day)
        }
      }
    }

    keep_alike(edit alike, territory, territories)
    if territories.has(territory) { found.push(days) }
  }

  found
}

// Keeps the codes that are in `set` if `code` is, and otherwise those that aren't.
fn keep_alike(edit codes: BitSet, code: Size, set: BitSet) {
  if set.has(code) { codes.retain_all(set) } else { codes.remove_all(set) }
}

// ## Rejoining

// Records by their days, since only those with the same run can be rejoined.
type ByRun = Map<Span, List<Scope>>

spec fn any_run_covers(records: ByRun, right: Right) -> Bool {
  any days: Span { records.get(days) is some(run) and covers(run, right) }
}

// The earliest come first, and of those the longest.
fn in_order(records: ByRun) -> List<Scope> {
  claim every right: Right { covers(result, right) == any_run_covers(records, right) }

  runs = records.keys().sorted_by(it => (it.from, -it.until))
  var listed = List<Scope>()
  for at, days in runs {
    invariant every right: Right {
      covers(listed, right) == any done in runs[..at] { covers(records[done], right) }
    }

    listed.extend(records[days])
  }

  listed
}

fn join_edition(edit records: ByRun, edition: Edition, languages: BitSet, format: Size) {
  claim every right: Right {
    any_run_covers(records, right)
      == (any_run_covers(old records, right)
        or (languages.has(right.language)
          and right.format == format
          and edition_covers(edition, right.territory, right.day)))
  }

  for days, territories in edition {
    invariant every right: Right {
      any_run_covers(records, right)
        == (any_run_covers(old records, right)
          or (languages.has(right.language) and right.format == format and any done: Span {
            not _rest.has(done) and span_covers(edition, done, right.territory, right.day)
          }))
    }

    join(edit records, Scope {
      languages: copy languages,
      territories,
      formats: BitSet.of([format]),
      days,
    })
  }
}

fn join_all(edit records: ByRun, pieces: [Scope]) {
  claim every right: Right {
    any_run_covers(records, right) == (any_run_covers(old records, right) or covers(pieces, right))
  }

  for piece in pieces { join(edit records, piece) }
}

// Adds `piece` to a record that differs from it only in its languages or only in its formats, or
// else as a record of its own.
fn join(edit records: ByRun, piece: Scope) {
  claim every right: Right {
    any_run_covers(records, right) == (any_run_covers(old records, right) or piece.covers(right))
  }

  edit run = records.get_or_insert(piece.days, [])
  at = run.find_where(record => record.lines_up_with(piece)) else return run.push(piece)
  run[at].languages.add_all(piece.languages)
  run[at].formats.add_all(piece.formats)
}

fn Scope.lines_up_with(self, other: Scope) -> Bool {
  is_same(@territories, other.territories)
    and (is_same(@formats, other.formats) or is_same(@languages, other.languages))
    and @days == other.days
}

fn is_same(a: BitSet, b: BitSet) -> Bool { a.has_all(b) and b.has_all(a) }
