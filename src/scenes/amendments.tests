// Changing a contract's terms in place.
import json
import server/scenarios { wait }
import /src/helpers/desk { Desk, with_desk }
import /src/helpers/hand_edits { saved_rows }
import /src/helpers/notation { audio_in_austria, french, open, rights, sole, sole_at }
import /src/helpers/replies { changed_by, expect_conflict, expect_refused }
import /src/main
import /src/register { Terms }

with main

// Adler has German, and Lauscher has some of its audio.
fn Desk.audio_sublicense(self) -> (Int, Int) {
  adler = @license("Adler", "de / AT DE / ebook audio @ 2027-01-01..2033-12-31")
  (adler, @license("Lauscher", "de / DE / audio @ 2028-01-01..2032-12-31", sole_at(20), adler))
}

test "amendments divide and rejoin a contract's records, and leave its sublicense and expiries alone" {
  with_desk(desk => {
    (adler, lauscher) = desk.audio_sublicense()
    (adlers, lauschers) = (desk.grants(adler).body, desk.grants(lauscher).body)

    amended = desk.amend(adler, "de / * / audio", sole_at(12))
    expect amended.status() == 201 and changed_by(amended) == [adler]
    expect amended.json_at("changed.0") == desk.grants(adler).body
    expect desk.held(adler) == [
      "sole 8.00: de / AT DE / ebook @ 2027-01-01..2033-12-31",
      "sole 12.00: de / AT DE / audio @ 2027-01-01..2033-12-31",
    ]
    expect desk.grants(lauscher).body == lauschers

    listed = desk.history()
    expect listed.int_at("items.size") == 3 and listed.text_at("items.2.kind") == "amendment"
    expect listed.int_at("items.2.contract") == adler
    expect listed.json_at("items.2.rights")
      == `{"languages":["de"],"territories":["*"],"formats":["audio"]}`
    expect json.decode<Terms>(listed.json_at("items.2.terms")) == sole_at(12)

    expect desk.amend(adler, "* / * / * @ 2031-01-01..", sole_at(10)).status() == 201
    expect desk.held(adler) == [
      "sole 8.00: de / AT DE / ebook @ 2027-01-01..2030-12-31",
      "sole 12.00: de / AT DE / audio @ 2027-01-01..2030-12-31",
      "sole 10.00: de / AT DE / ebook audio @ 2031-01-01..2033-12-31",
    ]
    expect desk.expiries("")
      == ["2032-12-31 Lauscher: de / DE / audio", "2033-12-31 Adler: de / AT DE / ebook audio"]

    expect changed_by(desk.amend(adler, "* / * / *", sole)) == [adler]
    expect desk.grants(adler).body == adlers and desk.grants(lauscher).body == lauschers

    again = desk.amend(adler, "* / * / *", sole)
    expect again.status() == 201 and changed_by(again) == []
    expect desk.history_size() == 6
  })
}

test "an amendment needs a manager, a contract that holds some of the rights, and valid terms" {
  with_desk(desk => {
    (adler, _) = desk.audio_sublicense()
    before = saved_rows()
    expect_conflict(desk.amend(adler, "fr / FR / ebook", sole), "not_held")
    expect_conflict(desk.amend(adler, "de / DE / ebook @ 2034-01-01..", sole), "not_held")
    for terms in ["", `,"terms":{"exclusive":true,"royalty_percent":101}`] {
      body = "\{{audio_in_austria}{terms}}"
      expect desk.manager.post("/contracts/{adler}/amendments", body).status() == 400
    }

    expect_refused(desk.amend(adler, "de / UK / audio", sole), "territories[0]")
    expect_refused(desk.amend(adler, "* / * / * @ 2030-01-02..2030-01-01", sole), "until")
    as_agent = Desk { ..copy desk, manager: desk.agent }
    expect as_agent.amend(adler, "* / * / *", sole_at(12)).status() == 403
    expect desk.amend(99, "* / * / *", sole).status() == 404
    expect saved_rows() == before
  })
}

test "new terms replace the old ones whole, and a right that's no longer exclusive can be shared" {
  with_desk(desk => {
    unabridged = Terms { ..sole, conditions: "Unabridged" }
    roux = desk.license("Roux", "fr / FR / ebook", unabridged)
    named = json.encode(rights(french(["2030-01-01.."])))
    body = "\{\"rights\":{named},\"terms\":\{\"exclusive\":false,\"royalty_percent\":5}}"
    amended = desk.manager.post("/contracts/{roux}/amendments", body)
    expect desk.held(roux)
      == ["sole 8.00: {french(["..2029-12-31"])}", "open 5.00: {french(["2030-01-01.."])}"]
    expect amended.text_at("changed.0.grants.0.terms.conditions") == "Unabridged"
    expect amended.text_at("changed.0.grants.1.terms.conditions") == ""

    free = desk.free("languages=fr&territories=FR&formats=ebook&exclusive=false")
    expect free == french(["2030-01-01.."])
    expect desk.grant(desk.contract("Blanc"), free, open).status() == 201
  })
}

test "an amendment can't make a right exclusive that's shared, or isn't exclusive above" {
  with_desk(desk => {
    roux = desk.license("Roux", "fr / BE FR / ebook", open)
    petit = desk.license("Petit", "fr / BE FR / ebook", open, under: roux)
    blanc = desk.license("Blanc", "fr / CH FR / ebook @ 2030-01-01..", open)
    before = saved_rows()
    refused = desk.amend(roux, "* / * / * @ ..2030-01-01", sole)
    expect_conflict(refused, "blocked")
    expect refused.text_at("error") == "Contract {blanc} holds some of those rights."
    expect_conflict(desk.amend(petit, "fr / BE / ebook", sole), "beyond_grantor")
    expect saved_rows() == before

    // Its own sublicense doesn't block it, and nor does a right that it names but doesn't hold.
    expect changed_by(desk.amend(roux, "* / * / * @ ..2029-12-31", sole)) == [roux]
    expect changed_by(desk.amend(roux, "fr / BE CH / ebook", sole)) == [roux]
    expect changed_by(desk.amend(petit, "fr / BE / ebook", sole)) == [petit]
  })
}

test "a right stays exclusive while a sublicense has it exclusively" {
  with_desk(desk => {
    (adler, lauscher) = desk.audio_sublicense()
    before = saved_rows()
    refused = desk.amend(adler, "* / * / * @ 2032-12-31..", open)
    expect_conflict(refused, "blocked")
    expect refused.text_at("error")
      == "Contract {lauscher} has an exclusive sublicense of some of those rights."
    expect saved_rows() == before

    expect changed_by(desk.amend(adler, "* / * / * @ 2033-01-01..", open)) == [adler]
    expect changed_by(desk.amend(lauscher, "* / * / *", open)) == [lauscher]
    expect changed_by(desk.amend(adler, "* / * / *", open)) == [adler]
  })
}

test "an amendment is saved whole or not at all, and a retry completes it, whatever fails" {
  set_time_limit(5m)
  with_desk(desk => {
    adler = desk.license("Adler", "de / AT DE / audio")
    keyed = desk.with_key("k")
    first = simulate(() => keyed.amend(adler, "de / AT / audio", sole_at(12)))

    found = desk.held(adler)
    after: List<Text> = ["sole 8.00: de / DE / audio", "sole 12.00: de / AT / audio"]
    expect found == after
      or (found == ["sole 8.00: de / AT DE / audio"] and first.end is not :status(201))

    wait(1m)  // A write goes on after its client is cut off.
    expect changed_by(keyed.amend(adler, "de / AT / audio", sole_at(12))) == [adler]
    expect desk.held(adler) == after and desk.history_size() == 2
  })
}
