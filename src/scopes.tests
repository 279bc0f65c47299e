type SmallDay = Int where 0 <= it <= 4

// With only three codes on each axis and five days, scopes often overlap.
data SmallScope {
  languages: [Bool; 3],
  territories: [Bool; 3],
  formats: [Bool; 3],
  ends: (SmallDay, SmallDay)?,
}

fn chosen(flags: [Bool]) -> BitSet {
  var codes = BitSet.new()
  for code, is_chosen in flags {
    if is_chosen { codes.add(code) }
  }

  codes
}

fn SmallScope.scope(self) -> Scope {
  (a, b): (Day, Day) = @ends else (0, 4)
  Scope {
    languages: chosen(@languages),
    territories: chosen(@territories),
    formats: chosen(@formats),
    days: Span { from: min(a, b), until: max(a, b) },
  }
}

fn scope(
  languages: [Size],
  territories: [Size],
  formats: [Size],
  from: Day = 0,
  until: Day = 0,
) -> Scope {
  Scope {
    languages: BitSet.of(languages),
    territories: BitSet.of(territories),
    formats: BitSet.of(formats),
    days: Span { from, until },
  }
}

fn axes(scope: Scope) -> List<List<Int>> {
  codes = [scope.languages, scope.territories, scope.formats]
  codes.map(axis => axis.list().map(code => Int(code))) + [[scope.days.from, scope.days.until]]
}

// Lists a right once for each scope that covers it.
fn rights_in(scopes: [Scope]) -> List<(Size, Size, Size, Int)> {
  var rights = List<(Size, Size, Size, Int)>()
  for scope in scopes {
    for language in scope.languages.list() {
      for territory in scope.territories.list() {
        for format in scope.formats.list() {
          for day in scope.days.from..=scope.days.until {
            rights.push((language, territory, format, day))
          }
        }
      }
    }
  }

  rights
}

fn expect_tidy(records: [Scope]) {
  rights = Set.of(rights_in(records))
  expect rights.size == rights_in(records).size
  for at, record in records {
    expect not rights_in([record]).is_empty()
    for (language, territory, format, _) in rights_in([record]) {
      expect not rights.has((language, territory, format, record.days.from - 1))
      expect not rights.has((language, territory, format, record.days.until + 1))
    }

    for other in records[..at] {
      if other.days != record.days { continue }
      expect [0, 1, 2].count(axis => axes(record)[axis] == axes(other)[axis]) < 2
    }
  }
}

test "cutting one format out of two territories leaves two records" {
  left = subtract([scope([0], [0, 1, 2], [0, 1, 2])], [scope([0], [1, 2], [2])])
  expect left.map(axes) == [axes(scope([0], [0, 1, 2], [0, 1])), axes(scope([0], [0], [2]))]
}

test "subtracting leaves tidy records of exactly the other rights" (
  wanted: List<SmallScope>,
  taken: List<SmallScope>,
) {
  (from, cut) = (wanted.map(small => small.scope()), taken.map(small => small.scope()))
  left = subtract(from, cut)
  expect Set.of(rights_in(left)) == Set.of(rights_in(from)).difference(Set.of(rights_in(cut)))
  expect_tidy(left)
}

test "scopes overlap exactly if they share a right" (a: List<SmallScope>, b: List<SmallScope>) {
  (ours, theirs) = (a.map(small => small.scope()), b.map(small => small.scope()))
  expect overlap(ours, theirs) == Set.of(rights_in(ours)).has_any(Set.of(rights_in(theirs)))
}

test "a piece that's cut out and put back leaves the records as they were" (
  held: List<SmallScope>,
  cut: SmallScope,
) {
  records = tidy(held.map(small => small.scope()))
  pieces = clip(records, cut.scope()) + subtract(records, [cut.scope()])
  expect tidy(pieces).map(axes) == records.map(axes)
}

test "every set of rights in a small world is tidied" {
  world = rights_in([scope([0, 1], [0, 64], [0, 1, 2])])
  for choice in 0..(1 << world.size) {
    var pieces = List<Scope>()
    for at, (language, territory, format, _) in world {
      if (choice >> at) % 2 == 1 { pieces.push(scope([language], [territory], [format])) }
    }

    records = tidy(pieces)
    expect rights_in(records).sorted() == rights_in(pieces)
    expect_tidy(records)
  }
}

test "a record has a right's whole run, even where other rights begin or end inside it" {
  held = tidy([scope([0], [0, 1], [0], 1, 5), scope([0], [0], [0], 6, 9)])
  expect held.map(axes) == [scope([0], [0], [0], 1, 9), scope([0], [1], [0], 1, 5)].map(axes)
}

test "rights with the same run are divided as they would be with no other days" (
  held: List<SmallScope>,
) {
  for run in tidy(held.map(small => small.scope())).chunks_by(record => record.days) {
    expect tidy(run).map(axes) == run.map(axes)
  }
}
