// Rights that begin and end on given days.
import json
import /src/helpers/deals { french_deals, german_contracts, german_deals, rising_royalty }
import /src/helpers/desk { with_desk }
import /src/helpers/notation { french, sole }
import /src/helpers/replies { expect_conflict, expect_refused, records_at, statuses_of }
import /src/main

with main

const german_audio: Str = "languages=de&territories=DE&formats=audio"

test "licenses clash only on days that they share" {
  with_desk(desk => {
    (adler, berg, _) = german_contracts(desk)
    expect_conflict(desk.grant(berg, "de / DE / audio @ 2033-12-31.."), "blocked")
    verdict = desk.blockers("{german_audio}&from=2033-12-31")
    expect verdict.int_at("blockers.size") == 1
      and verdict.int_at("blockers.0.contract.id") == adler
    expect records_at(verdict, "blockers.0.records") == "de / DE / audio @ 2033-12-31..2033-12-31"

    expect desk.grant(berg, "de / DE / audio @ 2034-01-01..2040-12-31").status() == 201
    expect desk.free("{german_audio}&from=2030-01-01") == "de / DE / audio @ 2041-01-01.."
    expect desk.free(german_audio)
      == "de / DE / audio @ ..2026-12-31 + de / DE / audio @ 2041-01-01.."
  })
}

test "a sublicense that runs longer than the contract above is refused, and not shortened" {
  with_desk(desk => {
    (adler, berg, lauscher) = german_contracts(desk)
    expect desk.grant(berg, "de / DE / audio @ 2034-01-01..2040-12-31").status() == 201
    expect_conflict(
      desk.grant(lauscher, "de / AT DE / audio @ 2028-01-01..2034-06-30"),
      "beyond_grantor",
    )

    offer = "languages=de&territories=AT,DE&formats=audio&from=2028-01-01&until=2034-06-30"
    verdict = desk.blockers("{offer}&under={adler}")
    expect records_at(verdict, "beyond_grantor") == "de / AT DE / audio @ 2034-01-01..2034-06-30"
    expect verdict.int_at("blockers.size") == 1 and verdict.int_at("blockers.0.contract.id") == berg
    expect records_at(verdict, "blockers.0.records") == "de / DE / audio @ 2034-01-01..2034-06-30"

    expect_conflict(desk.grant(lauscher, "de / AT DE / audio"), "beyond_grantor")
    expect desk.held(lauscher) == []
    expect desk.grant(lauscher, "de / AT DE / audio @ 2028-01-01..2032-12-31").status() == 201
  })
}

test "a return moves only the days that it names, and the history shows those" {
  with_desk(desk => {
    (adler, _, lauscher) = german_deals(desk)
    expect desk.held(adler) == [
      "sole 8.00: de / AT DE / ebook @ 2027-01-01..2033-12-31"
        + " + de / DE / audio @ 2027-01-01..2033-12-31 + de / AT / audio @ 2027-01-01..2030-06-30",
    ]
    expect desk.held(lauscher) == [
      "sole 8.00: de / DE / audio @ 2028-01-01..2032-12-31 + de / AT / audio @ 2028-01-01..2030-06-30",
    ]

    expect desk.history().json_at("items.3.rights")
      == `{"languages":["de"],"territories":["AT"],"formats":["audio"],"from":"2030-07-01"}`
    expect_conflict(desk.take_back(adler, "de / AT / audio @ 2030-07-01.."), "not_held")
  })
}

test "a renewal on the same terms rejoins, and a blocker's runs are joined across its terms" {
  with_desk(desk => {
    roux = rising_royalty(desk)
    expect desk.held(roux) == [
      "sole 8.00: {french(["2027-01-01..2029-12-31"])}",
      "sole 10.00: {french(["2030-01-01..2031-12-31"])}",
    ]

    verdict = desk.blockers("languages=fr&territories=FR&formats=ebook")
    expect verdict.int_at("blockers.size") == 1 and verdict.int_at("blockers.0.contract.id") == roux
    expect records_at(verdict, "blockers.0.records") == french(["2027-01-01..2031-12-31"])
  })
}

test "a buyer gets each day on the terms that it had, and sublicenses lose just those days" {
  with_desk(desk => {
    (roux, petit, blanc) = french_deals(desk)
    expect desk.held(blanc) == [
      "sole 8.00: {french(["2029-07-01..2029-12-31"])}",
      "sole 10.00: {french(["2030-01-01..2030-06-30"])}",
    ]
    expect desk.held(roux) == [
      "sole 8.00: {french(["2027-01-01..2029-06-30"])}",
      "sole 10.00: {french(["2030-07-01..2031-12-31"])}",
    ]
    expect desk.held(petit)
      == ["sole 8.00: {french(["2028-01-01..2029-06-30", "2030-07-01..2031-12-31"])}"]
  })
}

test "of licenses that are granted at once, one is refused only if it shares a day" {
  with_desk(desk => {
    rivals = ["Adler", "Berg", "Corvo"].map(reference => desk.contract(reference))
    runs = ["2027-01-01..2029-12-31", "2029-12-31..2031-12-31", "2032-01-01.."]
    statuses = statuses_of(desk.race(3, at => desk.grant(rivals[at], french([runs[at]]))))
    expect statuses[..2].sorted() == [201, 409] and statuses[2] == 201
    expect rivals.map(it => desk.held(it).is_empty()) == statuses.map(it => it == 409)
  })
}

test "a wrong date is refused by name, and the calendar's ends are the same as no dates" {
  with_desk(desk => {
    adler = desk.contract("Adler")
    for bad in ["2027-02-29", "2027-1-5", "1899-12-31", ""] {
      for field in ["from", "until"] {
        named = `"languages":["de"],"territories":["DE"],"formats":["audio"]`
        body = "\{\"rights\":\{{named},\"{field}\":\"{bad}\"},\"terms\":{json.encode(sole)}}"
        expect_refused(desk.manager.post("/contracts/{adler}/grants", body), field)
        expect_refused(desk.agent.get("/books/{desk.book}/free?{field}={bad}"), field)
      }
    }

    backwards = "de / DE / audio @ 2030-01-02..2030-01-01"
    expect_refused(desk.take_back(adler, backwards), "until")
    expect_refused(desk.resell(adler, desk.contract("Berg"), backwards), "until")
    expect_refused(desk.blockers("from=2030-01-02&until=2030-01-01"), "until")

    endless =
      `{"rights":{"languages":["de"],"territories":["DE"],"formats":["audio"],"until":null}}`
    expect_refused(desk.manager.post("/contracts/{adler}/returns", endless), "rights.until")

    granted = desk.grant(adler, "de / DE / audio @ 1900-01-01..9999-12-31")
    undated = `{"languages":["de"],"territories":["DE"],"formats":["audio"]}`
    expect granted.json_at("changed.0.grants.0.records.0") == undated
    expect desk.expiries("") == [] and desk.expiries("from=9999-12-31") == []
    expect desk.history().json_at("items.0.rights") == undated
  })
}
