// Sets of one book's rights, and how they're divided and rejoined. Languages, territories and
// formats are plain numbers here.
import bitset { BitSet }

pub data Right { language: Size, territory: Size, format: Size }

// Every combination of some languages, territories and formats, as one record of a grant has.
pub data Scope { languages: BitSet, territories: BitSet, formats: BitSet }

pub spec fn Scope.covers(self, right: Right) -> Bool {
  @languages.has(right.language)
    and @territories.has(right.territory)
    and @formats.has(right.format)
}

pub spec fn covers(scopes: [Scope], right: Right) -> Bool {
  any scope in scopes { scope.covers(right) }
}

pub fn Scope.is_empty(self) -> Bool {
  claim result == every right: Right { not @covers(right) }

  language = @languages.first_from(0) else return true
  territory = @territories.first_from(0) else return true
  format = @formats.first_from(0) else return true
  prove @covers(Right { language, territory, format })
  false
}

pub fn are_empty(scopes: [Scope]) -> Bool {
  claim result == every right: Right { not covers(scopes, right) }

  scopes.all(scope => scope.is_empty())
}

fn Scope.intersection(self, other: Scope) -> Scope {
  claim every right: Right {
    result.covers(right) == (@covers(right) and other.covers(right))
  }

  var shared = copy self
  shared.languages.retain_all(other.languages)
  shared.territories.retain_all(other.territories)
  shared.formats.retain_all(other.formats)
  shared
}

// Returns the rights in `scopes` that are also in `limit`. The pieces may not be tidy.
pub fn clip(scopes: [Scope], limit: Scope) -> List<Scope> {
  claim every right: Right {
    covers(result, right) == (covers(scopes, right) and limit.covers(right))
  }

  var pieces = List<Scope>()
  for scope in scopes {
    piece = scope.intersection(limit)
    if not piece.is_empty() { pieces.push(piece) }
  }

  pieces
}

// Whether these are the same records in the same order. Tidy records are, if their rights are.
pub fn are_same(a: [Scope], b: [Scope]) -> Bool {
  claim if result {
    every right: Right { covers(a, right) == covers(b, right) }
  }

  a.size == b.size and every at in 0..a.size {
    is_same(a[at].languages, b[at].languages)
      and is_same(a[at].territories, b[at].territories)
      and is_same(a[at].formats, b[at].formats)
  }
}

pub fn overlap(a: [Scope], b: [Scope]) -> Bool {
  claim result == any right: Right { covers(a, right) and covers(b, right) }

  not are_empty(subtract(a, subtract(a, b)))
}

// Returns the same rights as tidy records.
pub fn tidy(scopes: [Scope]) -> List<Scope> {
  claim every right: Right { covers(result, right) == covers(scopes, right) }

  subtract(scopes, [])
}

// Returns the rights in `wanted` that aren't in `taken`, as tidy records: none is empty, no two
// overlap, and no two could be written as one. They depend only on which rights are left, and not
// on how those were divided before.
pub fn subtract(wanted: [Scope], taken: [Scope]) -> List<Scope> {
  claim every right: Right {
    covers(result, right) == (covers(wanted, right) and not covers(taken, right))
  }

  bounds = bounds_of(wanted)
  (languages, formats) = (bounds.languages.list(), bounds.formats.list())
  var records = List<Scope>()
  for at, format in formats {
    invariant every right: Right {
      covers(records, right)
        == (formats[..at].has(right.format) and covers(wanted, right) and not covers(taken, right))
    }

    join_all(edit records, subtract_in_format(wanted, taken, languages, format))
  }

  records
}

fn subtract_in_format(
  wanted: [Scope],
  taken: [Scope],
  languages: [Size],
  format: Size,
) -> List<Scope> {
  claim every right: Right {
    covers(result, right)
      == (right.format == format
        and languages.has(right.language)
        and covers(wanted, right)
        and not covers(taken, right))
  }

  var records = List<Scope>()
  for language in languages {
    var territories = territories_in(wanted, language, format)
    territories.remove_all(territories_in(taken, language, format))
    if territories.is_empty() { continue }
    join(edit records, Scope {
      languages: BitSet.of([language]),
      territories,
      formats: BitSet.of([format]),
    })
  }

  records
}

// The smallest scope that contains all of `scopes`.
fn bounds_of(scopes: [Scope]) -> Scope {
  claim every right: Right {
    if covers(scopes, right) { result.covers(right) }
  }

  var bounds = Scope { languages: BitSet.new(), territories: BitSet.new(), formats: BitSet.new() }
  for scope in scopes {
    bounds.languages.add_all(scope.languages)
    bounds.territories.add_all(scope.territories)
    bounds.formats.add_all(scope.formats)
  }

  bounds
}

fn territories_in(scopes: [Scope], language: Size, format: Size) -> BitSet {
  claim every territory: Size {
    result.has(territory) == covers(scopes, Right { language, territory, format })
  }

  var territories = BitSet.new()
  for scope in scopes {
    if scope.languages.has(language) and scope.formats.has(format) {
      territories.add_all(scope.territories)
    }
  }

  territories
}

fn join_all(edit records: List<Scope>, pieces: [Scope]) {
  claim every right: Right {
    covers(records, right) == (covers(old records, right) or covers(pieces, right))
  }

  for piece in pieces { join(edit records, piece) }
}

// Adds `piece` to a record that differs from it only in its languages or only in its formats, or
// else as a record of its own.
fn join(edit records: List<Scope>, piece: Scope) {
  claim every right: Right {
    covers(records, right) == (covers(old records, right) or piece.covers(right))
  }

  at = records.find_where(record => record.lines_up_with(piece)) else return records.push(piece)
  records[at].languages.add_all(piece.languages)
  records[at].formats.add_all(piece.formats)
}

fn Scope.lines_up_with(self, other: Scope) -> Bool {
  is_same(@territories, other.territories)
    and (is_same(@formats, other.formats) or is_same(@languages, other.languages))
}

fn is_same(a: BitSet, b: BitSet) -> Bool { a.has_all(b) and b.has_all(a) }
