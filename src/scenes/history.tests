// A book's history of changes.
import json
import /src/codes { Rights }
import /src/helpers/desk { with_desk }
import /src/helpers/notation { rights, sole }
import /src/main
import /src/register { Terms }

with main

test "the history has one entry for each change, and none for a refusal" {
  with_desk(desk => {
    (adler, biene) = (desk.license("Adler", "de / AT CH DE / *"), desk.contract("Biene"))
    audio = desk.license("Audio", "de / AT DE / audio", under: adler)
    _ = desk.take_back(adler, "* / CH AT / audio")
    expect desk.take_back(biene, "* / * / *").status() == 409
    _ = desk.resell(adler, biene, "de / CH / *")

    listed = desk.history()
    expect listed.int_at("items.size") == 4
    kinds = [0, 1, 2, 3].map(at => listed.text_at("items.{at}.kind"))
    expect kinds == ["grant", "grant", "return", "resale"]
    expect json.decode<Terms>(listed.json_at("items.0.terms")) == sole
    expect json.decode<Rights>(listed.json_at("items.2.rights")) == rights("* / AT CH / audio")
    expect listed.json_at("items.2.changed") == json.encode([adler, audio])
    expect listed.int_at("items.2.account_id") == 2 and listed.int_at("items.3.buyer") == biene

    expect desk.with_new_book("Another").history_size() == 0
  })
}
