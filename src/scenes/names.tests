// What a title, an author, a reference, a licensee or an account's name may be.
import json
import sql
import server/db { Schema }
import server/scenarios { Reply }
import /src/database
import /src/helpers/desk { admin, admin_desk, post_book, with_desk }
import /src/helpers/hand_edits { by_hand, saved_rows }
import /src/helpers/replies { expect_refused }
import /src/main { with_upgrade }

with main

test "a blank title, author, reference, licensee or account name isn't saved" {
  with_desk(desk => {
    before = saved_rows()
    expect_refused(post_book(desk.manager, " "), "title")
    expect_refused(post_book(desk.manager, "\u{200b}"), "title")
    expect_refused(post_book(desk.manager, "Night Ferry", "\t"), "author")
    path = "/books/{desk.book}/contracts"
    expect_refused(desk.manager.post(path, `{"reference":"  ","licensee":"Adler"}`), "reference")
    expect_refused(desk.manager.post(path, `{"reference":"A","licensee":"  "}`), "licensee")
    expect_refused(admin().post("/accounts", `{"name":" ","role":"agent"}`), "name")
    expect saved_rows() == before
  })
}

// Each name that can be saved, as its path, the rest of its body, its field and its longest length.
const name_fields: List<(Text, Text, Text, Size)> = [
  ("/books", `"author":"Ida Marsh"`, "title", 300),
  ("/books", `"title":"Night Ferry"`, "author", 300),
  ("/books/1/contracts", `"licensee":"Adler"`, "reference", 200),
  ("/books/1/contracts", `"reference":"A"`, "licensee", 200),
  ("/accounts", `"role":"agent"`, "name", 100),
]

fn post_name(path: Str, rest: Str, field: Str, name: Str) -> Reply {
  admin().post(path, "\{{rest},\"{field}\":{json.quote(name)}}")
}

// All of Unicode's White_Space.
const white_space: Str = "\t\n\u{b}\u{c}\r \u{85}\u{a0}\u{1680}\u{2000}\u{2001}\u{2002}\u{2003}\u{2004}\u{2005}\u{2006}\u{2007}\u{2008}\u{2009}\u{200a}\u{2028}\u{2029}\u{202f}\u{205f}\u{3000}"

test "a name of any white space is blank, until it has one other character" {
  (path, rest, field, _) = each(name_fields)
  with_desk(_ => {
    for blank in white_space.char_list().map(space => "{space}") + [white_space] {
      expect_refused(post_name(path, rest, field, blank), field)
    }

    name = "{white_space}?{white_space}"
    expect post_name(path, rest, field, name).status() == 201
    listed = json.parse(admin().get(path).body).at("items").items()
    expect listed.any(item => item.at(field).text() == name)
  })
}

test "the limit on a name's length counts characters" {
  (path, rest, field, most) = each(name_fields)
  with_desk(_ => {
    expect_refused(post_name(path, rest, field, "é".repeat(most + 1)), field)
    expect post_name(path, rest, field, "é".repeat(most)).status() == 201
  })
}

test "blank names that are already saved can be read, and searched for" {
  inserts: List<sql.Statement> = [
    "insert into account (name, role) values (' ', 'agent')",
    "insert into book (title, author) values (' ', ' ')",
    "insert into contract (book_id, reference, licensee, above) values (1, ' ', ' ', array[]::bigint[])",
  ]

  with_upgrade(
    database.Migrations.steps,
    () => by_hand().send_all(inserts),
    () => {
      desk = admin_desk(1)
      expect admin().get("/accounts").text_at("items.1.name") == " "
      expect admin().get("/books/1").text_at("author") == " "
      expect admin().get("/books?title=%20").text_at("items.0.title") == " "
      expect admin().get("/books/1/contracts").text_at("items.0.reference") == " "
      expect desk.grant(1, "de / DE / audio").status() == 201
      expect desk.blockers("").text_at("blockers.0.contract.licensee") == " "
    },
  )
}
