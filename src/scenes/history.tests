// A book's history of changes.
import json
import /src/codes { Rights }
import /src/helpers/desk { all_items, with_desk }
import /src/helpers/notation { rights, shown, sole }
import /src/main
import /src/register { Terms }

with main

test "the history has one entry for each change, and none for a refusal" {
  with_desk(desk => {
    (adler, biene) = (desk.license("Adler", "de / AT CH DE / *"), desk.contract("Biene"))
    audio = desk.license("Audio", "de / AT DE / audio", under: adler)
    _ = desk.take_back(adler, "* / CH AT / audio")
    expect desk.take_back(biene, "* / * / *").status() == 409
    _ = desk.resell(adler, biene, "de / CH / *")

    listed = desk.history()
    expect listed.int_at("items.size") == 4
    kinds = [0, 1, 2, 3].map(at => listed.text_at("items.{at}.kind"))
    expect kinds == ["grant", "grant", "return", "resale"]
    expect json.decode<Terms>(listed.json_at("items.0.terms")) == sole
    expect json.decode<Rights>(listed.json_at("items.2.rights")) == rights("* / AT CH / audio")
    expect listed.json_at("items.2.changed") == json.encode([adler, audio])
    expect listed.int_at("items.2.account_id") == 2 and listed.int_at("items.3.buyer") == biene

    expect desk.with_new_book("Another").history_size() == 0
  })
}

test "an entry has just the fields of its kind of change, and the history comes in pages" {
  with_desk(desk => {
    adler = desk.license("Adler", "de / DE AT / ebook audio @ 1900-01-01..2033-12-31")
    berg = desk.contract("Berg")
    _ = desk.take_back(adler, "de / AT / audio")
    _ = desk.resell(adler, berg, "de / AT / * @ 2030-01-01..")
    _ = desk.amend(adler, "de / DE / ebook", sole)

    path = "/books/{desk.book}/history?"
    expect desk.manager.get("{path}limit=3").int_at("items.size") == 3
    entries = all_items(desk.manager, path, limit: 3)
    expect entries.map(it => it.at("kind").text()) == ["grant", "return", "resale", "amendment"]
    expect entries.map(it => shown([it.at("rights").decode<Rights>()])) == [
      "de / AT DE / ebook audio @ ..2033-12-31",
      "de / AT / audio",
      "de / AT / * @ 2030-01-01..",
      "de / DE / ebook",
    ]
    expect entries.map(it => it.get("terms") is not none) == [true, false, false, true]
    expect entries.map(it => it.get("buyer") is not none) == [false, false, true, false]
    expect entries.map(it => it.at("changed").decode<List<Int>>())
      == [[adler], [adler], [adler, berg], []]
  })
}
