// Handing rights back, and selling them on to another contract.
import server/scenarios { kill, start, wait }
import /src/helpers/desk { with_desk }
import /src/helpers/notation { open, sole }
import /src/helpers/replies { changed_by, statuses_of }
import /src/main
import /src/register { Terms }

with main

// ## Returns

test "handing back audio in two countries divides the grant and trims its sublicenses" {
  with_desk(desk => {
    adler = desk.license("Adler", "de / AT CH DE / paperback ebook audio")
    audio = desk.license("Audio", "de / AT CH DE / audio", under: adler)
    alpine = desk.license("Alpine", "de / AT CH / audio", open, under: audio)
    pocket = desk.license("Pocket", "de / AT / paperback", under: adler)
    belin = desk.license("Belin", "fr / CH / audio")

    expect changed_by(desk.take_back(adler, "* / AT CH / audio")) == [adler, audio, alpine]
    kill()
    start([])
    expect desk.held(adler) == ["sole 8.00: de / AT CH DE / paperback ebook + de / DE / audio"]
    expect desk.held(audio) == ["sole 8.00: de / DE / audio"]
    expect desk.held(alpine) == []
    expect desk.held(pocket) == ["sole 8.00: de / AT / paperback"]
    expect desk.held(belin) == ["sole 8.00: fr / CH / audio"]
    expect desk.take_back(adler, "* / AT CH / audio").text_at("code") == "not_held"

    // The pieces rejoin when the rights come back, but the sublicenses stay trimmed.
    expect changed_by(desk.grant(adler, "de / AT CH / audio")) == [adler]
    expect desk.held(adler) == ["sole 8.00: de / AT CH DE / paperback ebook audio"]
  })
}

test "a sublicensee's return goes back to the contract above, and not to the publisher" {
  with_desk(desk => {
    adler = desk.license("Adler", "de / DE / *")
    audio = desk.license("Audio", "de / DE / audio", under: adler)
    expect changed_by(desk.take_back(audio, "* / * / *")) == [audio]
    expect desk.grant(desk.contract("Rival"), "de / DE / audio").text_at("code") == "blocked"
    expect desk.grant(desk.contract("Next", under: adler), "de / DE / audio").status() == 201
  })
}

test "a sublicense that races with a return never outlasts it" {
  with_desk(desk => {
    adler = desk.license("Adler", "de / AT CH DE / audio")
    audio = desk.contract("Audio", under: adler)
    statuses = statuses_of(desk.race(3, at => match at {
      0 => desk.grant(audio, "de / AT DE / audio")
      1 => desk.take_back(adler, "de / AT / audio")
      else => desk.take_back(adler, "de / CH / audio")
    }))

    expect statuses[0] is 201 | 409 and statuses[1..] == [201, 201]
    left: List<Text> = ["sole 8.00: de / DE / audio"]
    expect desk.held(adler) == left
    expect desk.held(audio) == if statuses[0] == 201 { left } else { [] }
  })
}

// ## Resales

test "resold rights keep their terms, and rejoin the buyer's" {
  with_desk(desk => {
    adler = desk.license("Adler", "de / AT DE / ebook")
    _ = desk.grant(adler, "de / AT DE / audio", Terms { ..sole, royalty_percent: 25 })
    audio = desk.license("Audio", "de / AT DE / audio", under: adler)
    biene = desk.license("Biene", "de / CH / ebook")

    expect changed_by(desk.resell(adler, biene, "* / AT / *")) == [adler, audio, biene]
    expect desk.held(adler) == ["sole 8.00: de / DE / ebook", "sole 25.00: de / DE / audio"]
    expect desk.held(audio) == ["sole 8.00: de / DE / audio"]
    expect desk.held(biene) == ["sole 8.00: de / AT CH / ebook", "sole 25.00: de / AT / audio"]

    other = desk.with_new_book("Another")
    expect desk.resell(adler, other.contract("Corvo"), "* / * / *").text_at("field") == "buyer"
    expect desk.resell(adler, audio, "* / * / *").text_at("code") == "not_side_by_side"
    expect desk.resell(adler, biene, "* / AT / *").text_at("code") == "not_held"
  })
}

test "when one right is resold to two buyers at once, only one gets it" {
  with_desk(desk => {
    adler = desk.license("Adler", "de / AT DE / audio")
    buyers = [desk.contract("Biene"), desk.contract("Corvo")]
    replies = desk.race(2, at => desk.resell(adler, buyers[at], "de / AT / audio"))

    (winner, loser) = if replies[0].status() == 201 { (0, 1) } else { (1, 0) }
    expect replies[winner].status() == 201 and replies[loser].text_at("code") == "not_held"
    expect desk.held(buyers[winner]) == ["sole 8.00: de / AT / audio"]
    expect desk.held(buyers[loser]) == []
    expect desk.held(adler) == ["sole 8.00: de / DE / audio"]
  })
}

test "a resale is saved whole or not at all, and a retry completes it, whatever fails" {
  set_time_limit(5m)
  with_desk(desk => {
    (adler, biene) = (desk.license("Adler", "de / AT DE / audio"), desk.contract("Biene"))
    audio = desk.license("Audio", "de / AT / audio", under: adler)
    keyed = desk.with_key("k")
    first = simulate(() => keyed.resell(adler, biene, "de / AT / audio"))

    // A write goes on after its client is cut off, and mustn't commit between the three reads
    // below.
    wait(1m)
    found = [adler, audio, biene].map(contract => desk.held(contract).join(""))
    before: List<Text> = ["sole 8.00: de / AT DE / audio", "sole 8.00: de / AT / audio", ""]
    after: List<Text> = ["sole 8.00: de / DE / audio", "", "sole 8.00: de / AT / audio"]
    expect found == after or (found == before and first.end is not :status(201))

    expect changed_by(keyed.resell(adler, biene, "de / AT / audio")) == [adler, biene, audio]
    expect [adler, audio, biene].map(contract => desk.held(contract).join("")) == after
    expect desk.history_size() == 3
  })
}
