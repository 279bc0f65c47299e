// Granting rights to a contract.
import /src/helpers/desk { with_desk }
import /src/helpers/hand_edits { saved_rows }
import /src/helpers/notation { audio_in_austria, open, rights, sole, sole_at }
import /src/helpers/replies { expect_conflict, expect_refused, statuses_of }
import /src/main
import /src/register { Terms }

with main

test "grants are rejoined only if their terms are identical" {
  with_desk(desk => {
    adler = desk.license("Adler", "de / DE / ebook")
    for scope in ["de / AT / audio", "de / AT / ebook", "de / DE / audio"] {
      expect desk.grant(adler, scope).int_at("changed.0.contract") == adler
    }

    expect desk.held(adler) == ["sole 8.00: de / AT DE / ebook audio"]

    _ = desk.grant(adler, "de / CH / ebook audio", Terms { ..sole, royalty_percent: 8.01 })
    _ = desk.grant(adler, "de / LI / ebook audio", Terms { ..sole, conditions: "Unabridged only" })
    _ = desk.grant(adler, "de / LU / ebook audio", open)
    expect desk.held(adler) == [
      "sole 8.00: de / AT DE / ebook audio",
      "sole 8.00: de / LI / ebook audio",
      "sole 8.01: de / CH / ebook audio",
      "open 8.00: de / LU / ebook audio",
    ]
  })
}

test "an exclusive right isn't shared, whichever grant comes first" {
  with_desk(desk => {
    adler = desk.license("Adler", "de / * / *")
    _ = desk.license("Belin", "fr / FR / ebook", open)
    late = desk.contract("Corvo")
    refused = desk.grant(late, "de it / CH / audio", open)
    expect refused.status() == 409 and refused.text_at("code") == "blocked"
    expect refused.text_at("error") == "Contract {adler} holds some of those rights."
    expect desk.grant(late, "fr / * / *").text_at("code") == "blocked"
    expect desk.held(late) == []

    expect desk.grant(late, "fr / * / *", open).status() == 201
    expect desk.grant(late, "fr / BE / audio", open).text_at("code") == "already_held"

    other = desk.with_new_book("Another")
    expect other.held(other.license("Adler", "* / * / *")) == ["sole 8.00: * / * / *"]
  })
}

test "a sublicense stays inside the contract above it" {
  with_desk(desk => {
    adler = desk.license("Adler", "de / DE / *")
    _ = desk.grant(adler, "de / AT / *", open)
    biene = desk.contract("Biene", under: adler)
    expect desk.grant(biene, "de / DE CH / audio", open).text_at("code") == "beyond_grantor"
    expect desk.grant(biene, "de / DE AT / audio").text_at("code") == "beyond_grantor"
    expect desk.grant(biene, "de / DE AT / audio", open).status() == 201
  })
}

test "a grant with bad rights or terms is refused" {
  with_desk(desk => {
    adler = desk.contract("Adler")
    expect desk.grant(adler, "en / US UK / audio").text_at("field") == "territories[1]"
    expect desk.grant(adler, "en / US / ").text_at("field") == "formats"
    expect desk.grant(99, "en / US / audio").status() == 404
    for terms in [`{"royalty_percent":8}`, `{"exclusive":true,"royalty_percent":100.01}`] {
      body = `{"rights":{"languages":["en"],"territories":["US"],"formats":["audio"]},"terms":`
      expect desk.manager.post("/contracts/{adler}/grants", "{body}{terms}}").status() == 400
    }

    expect desk.held(adler) == []
  })
}

test "a royalty is 0 to 100 with two places, and conditions have up to 500 characters" {
  with_desk(desk => {
    adler = desk.contract("Adler")
    for (royalty, conditions, field) in [
      ("8.125", Text(""), "terms.royalty_percent"),
      ("-0.01", "", "terms.royalty_percent"),
      ("8", "é".repeat(501), "terms.conditions"),
    ] {
      terms = "\{\"exclusive\":true,\"royalty_percent\":{royalty},\"conditions\":\"{conditions}\"}"
      body = "\{{audio_in_austria},\"terms\":{terms}}"
      expect_refused(desk.manager.post("/contracts/{adler}/grants", body), field)
    }

    longest = Terms { ..sole, conditions: "é".repeat(500) }
    expect desk.grant(adler, "de / AT / audio", sole_at(0)).status() == 201
    expect desk.grant(adler, "de / CH / audio", sole_at(100)).status() == 201
    expect desk.grant(adler, "de / DE / audio", longest).status() == 201
  })
}

test "a grant of other rights under a used idempotency key is refused" {
  with_desk(desk => {
    adler = desk.contract("Adler")
    keyed = desk.with_key("k")
    expect keyed.grant(adler, "de / DE / audio").status() == 201
    before = saved_rows()
    expect_conflict(keyed.grant(adler, "de / AT / audio"), "key_reused")
    expect saved_rows() == before
  })
}

test "when several managers grant one right at once, only one succeeds" {
  with_desk(desk => {
    rivals = ["Adler", "Biene", "Corvo"].map(reference => desk.contract(reference))
    statuses = statuses_of(desk.race(3, at => desk.grant(rivals[at], "de / DE / audio")))

    expect statuses.sorted() == [201, 409, 409]
    expect rivals.count(contract => not desk.held(contract).is_empty()) == 1
  })
}
