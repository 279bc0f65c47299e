const german_audio = Rights { languages: ["de"], territories: ["AT", "DE"], formats: ["audio"] }

test "every code has a number of its own, and reads back as itself" {
  expect [all().languages.size, all().territories.size, all().formats.size] == [183, 250, 5]
  for axis in [language_axis, territory_axis, format_axis] {
    expect axis.numbers.size == axis.codes.size
    for code in axis.codes { expect axis.spell(axis.read([code])) == [code] }
  }
}

test "the order of codes, and repeats, make no difference" {
  scope = Rights { ..german_audio, territories: ["DE", "AT", "DE"] }.scope()
  expect spell(scope) == Codes { languages: ["de"], territories: ["AT", "DE"], formats: ["audio"] }
  expect abbreviate(scope) == german_audio
}

test "a wildcard is saved in full, and shown as a wildcard" {
  world = Rights { ..german_audio, territories: ["*"] }
  saved = to_saved(world.scope())
  expect saved.codes.territories == all().territories
  expect saved.scope().map(abbreviate) == world
  expect abbreviate(
    Rights { ..world, territories: all().territories[1..] }.scope()
  ).territories.size == 249
}

test "other spellings, regions and empty lists are refused" {
  territories: List<List<Text>> = [[], [""], ["UK"], ["de"], ["EU"], ["DE "], ["*", "DE"]]
  for bad in territories {
    expect Rights { ..german_audio, territories: bad }.scope() fails error.Error { status: 400, .. }
  }

  for bad in ["ger", "DE", "de-AT", "zh", "no"] {
    expect Rights { ..german_audio, languages: [bad] }.scope() fails error.Error { status: 400, .. }
  }
}
