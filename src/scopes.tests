// With only three codes on each axis, scopes often overlap.
data SmallScope { languages: [Bool; 3], territories: [Bool; 3], formats: [Bool; 3] }

fn chosen(flags: [Bool]) -> BitSet {
  var codes = BitSet.new()
  for code, is_chosen in flags {
    if is_chosen { codes.add(code) }
  }

  codes
}

fn SmallScope.scope(self) -> Scope {
  Scope {
    languages: chosen(@languages),
    territories: chosen(@territories),
    formats: chosen(@formats),
  }
}

fn scope(languages: [Size], territories: [Size], formats: [Size]) -> Scope {
  Scope {
    languages: BitSet.of(languages),
    territories: BitSet.of(territories),
    formats: BitSet.of(formats),
  }
}

fn axes(scope: Scope) -> List<List<Size>> {
  [scope.languages.list(), scope.territories.list(), scope.formats.list()]
}

// Lists a right once for each scope that covers it.
fn rights_in(scopes: [Scope]) -> List<(Size, Size, Size)> {
  var rights = List<(Size, Size, Size)>()
  for scope in scopes {
    for language in scope.languages.list() {
      for territory in scope.territories.list() {
        for format in scope.formats.list() { rights.push((language, territory, format)) }
      }
    }
  }

  rights
}

fn expect_tidy(records: [Scope]) {
  rights = rights_in(records)
  expect Set.of(rights).size == rights.size
  for at, record in records {
    expect not rights_in([record]).is_empty()
    for other in records[..at] {
      expect [0, 1, 2].count(axis => axes(record)[axis] == axes(other)[axis]) < 2
    }
  }
}

test "cutting one format out of two territories leaves two records" {
  left = subtract([scope([0], [0, 1, 2], [0, 1, 2])], [scope([0], [1, 2], [2])])
  expect left.map(axes) == [axes(scope([0], [0, 1, 2], [0, 1])), axes(scope([0], [0], [2]))]
}

test "subtracting leaves tidy records of exactly the other rights" (
  wanted: List<SmallScope>,
  taken: List<SmallScope>,
) {
  (from, cut) = (wanted.map(small => small.scope()), taken.map(small => small.scope()))
  left = subtract(from, cut)
  expect Set.of(rights_in(left)) == Set.of(rights_in(from)).difference(Set.of(rights_in(cut)))
  expect_tidy(left)
}

test "a piece that's cut out and put back leaves the records as they were" (
  held: List<SmallScope>,
  cut: SmallScope,
) {
  records = tidy(held.map(small => small.scope()))
  pieces = clip(records, cut.scope()) + subtract(records, [cut.scope()])
  expect tidy(pieces).map(axes) == records.map(axes)
}

test "every set of rights in a small world is tidied" {
  world = rights_in([scope([0, 1], [0, 64], [0, 1, 2])])
  for choice in 0..(1 << world.size) {
    var pieces = List<Scope>()
    for at, (language, territory, format) in world {
      if (choice >> at) % 2 == 1 { pieces.push(scope([language], [territory], [format])) }
    }

    records = tidy(pieces)
    expect rights_in(records).sorted() == rights_in(pieces)
    expect_tidy(records)
  }
}
