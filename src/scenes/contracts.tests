// Adding and listing contracts.
import /src/helpers/desk { Desk, with_desk }
import /src/main

with main

test "a contract is the publisher's own, or is under another for the same book" {
  with_desk(desk => {
    head = desk.contract("Adler")
    _ = desk.contract("Biene", under: head)
    listed = desk.agent.get("/books/{desk.book}/contracts")
    expect listed.json_at("items.0.under") == "null" and listed.int_at("items.1.under") == head
    expect listed.text_at("items.1.licensee") == "Biene Verlag"
    expect desk.post_contract("Adler").text_at("code") == "reference_taken"

    other = desk.with_new_book("Another")
    expect other.post_contract("Adler", under: head).text_at("field") == "under"
    expect other.post_contract("Adler", under: 99).status() == 400
    expect other.post_contract("Adler").status() == 201
    expect Desk { ..copy desk, book: 99 }.post_contract("Adler").status() == 404
    expect desk.agent.get("/books/99/contracts").status() == 404
  })
}

test "a chain of title has at most 20 contracts" {
  with_desk(desk => {
    var last: Int? = none
    for level in 0..20 { last = desk.contract("Level {level}", under: last) }
    expect desk.post_contract("One more", under: last).text_at("code") == "too_deep"
  })
}
