test "a span reads back as it's shown" (days: Span) {
  expect read(start_of(days), end_of(days)) == days
}

test "the first and the last date are the same as none, but only at their own ends" {
  expect read("1900-01-01", "9999-12-31") == spans.every_day and read(none, none) == spans.every_day
  expect start_of(spans.every_day) is none and end_of(spans.every_day) is none
  expect end_of(read(none, "1900-01-01")) == "1900-01-01"
  expect start_of(read("9999-12-31", none)) == "9999-12-31"
}

test "a date has one spelling, and has to exist" {
  bad = each(
    "",
    " ",
    "2027-02-29",
    "1900-02-29",
    "2027-04-31",
    "2027-13-01",
    "2027-00-10",
    "2027-1-5",
    "20270105",
    "2027/01/05",
    " 2027-01-05",
    "2027-01-05\n",
    "2027-01-05T00:00:00Z",
    "+027-01-05",
    "2027-+1-05",
    "２０２７-01-05",
    "1899-12-31",
    "0000-01-01",
    "10000-01-01",
    "infinity",
  )

  expect read(bad, none) fails error.Error { status: 400, .. }
  expect read(none, bad) fails error.Error { status: 400, .. }
}
