// Adding books, refusing duplicates, and searching by title.
import sim
import unicode
import server/scenarios { anonymous, kill, start }
import /src/database
import /src/helpers/desk { PageSize, add_book, add_user, admin, all_items, post_book, with_desk }
import /src/helpers/hand_edits { by_hand }
import /src/helpers/replies { expect_exists, expect_refused, statuses_of }
import /src/main { with_server, with_upgrade }
import /src/spans { Day }

with main

test "managers add books, and agents find them by title" {
  with_server(() => {
    (mia, abe) = (add_user("mia", "manager"), add_user("abe", "agent"))
    book = `{"title":"100% Salt","author":"Ida Marsh"}`
    expect anonymous().post("/books", book).status() == 401
    expect abe.post("/books", book).status() == 403
    expect mia.post("/books", book).text_at("title") == "100% Salt"
    expect mia.post("/books", `{"title":"","author":"Ida Marsh"}`).status() == 400

    id = add_book(mia)
    expect abe.get("/books/{id}").text_at("title") == "The Salt Road"
    expect abe.get("/books/99").status() == 404
    expect abe.get("/books?title=salt").int_at("items.size") == 2
    expect abe.get("/books?title=%25").int_at("items.size") == 1
  })
}

// ## Duplicates

test "a book can't be entered again, in any case or spacing" {
  with_desk(desk => {
    expect_exists(post_book(desk.manager, "The Salt Road"), desk.book)
    expect_exists(post_book(desk.manager, "  the SALT   road ", "ida marsh"), desk.book)
    expect_exists(post_book(desk.manager, "The Salt\u{a0}Road"), desk.book)
    listed = desk.agent.get("/books?title=salt")
    expect listed.int_at("items.size") == 1 and listed.text_at("items.0.title") == "The Salt Road"

    summer = post_book(desk.manager, "Été", "Zoë Roux").int_at("id")
    expect_exists(post_book(desk.manager, "ÉTÉ", "ZOË ROUX"), summer)
    for (title, author) in [
      ("The Salt Road", "Jon Marsh"),
      ("The Salt Road (revised edition)", "Ida Marsh"),
      ("The Saltroad", "Ida Marsh"),
      ("Ete", "Zoë Roux"),
      ("Tom Sawyer", "Jones"),
      ("Tom", "Sawyer Jones"),
    ] {
      expect post_book(desk.manager, title, author).status() == 201
    }
  })
}

test "titles that only look alike are different books" {
  with_server(() => {
    for title in [
      "Işık",
      "IŞIK",
      "Mother's Day",
      "Mother\u{2019}s Day",
      "Night Ferry",
      "Night Ferry\u{200b}",
    ] {
      expect post_book(admin(), title).status() == 201
    }
  })
}

test "when several managers enter one book at once, only one succeeds, and may retry" {
  with_desk(desk => {
    managers = ["ada", "ben", "cy"].map(
      name => add_user(name, "manager").with_header("idempotency-key", "k")
    )
    titles = ["Night Ferry", "NIGHT FERRY", "Night  Ferry"]
    replies = desk.race(3, at => post_book(managers[at], titles[at], "Ann Cole"))
    expect statuses_of(replies).sorted() == [201, 409, 409]

    book = desk.agent.get("/books?title=ferry").int_at("items.0.id")
    for at, reply in replies {
      if reply.status() == 409 { expect_exists(reply, book) }
      retry = post_book(managers[at], titles[at], "Ann Cole")
      expect retry.status() == reply.status() and retry.body == reply.body
    }

    expect desk.agent.get("/books?title=ferry").int_at("items.size") == 1
  })
}

// If another version of Unicode folds case differently, saved keys are out of date.
expect unicode.version == "17.0.0"

// The ways to write each word, which differ only in case or in how an accent is encoded.
table Word   | spellings: List<Text> {
  summer     | ["été", "Été", "ÉTÉ", "e\u{301}te\u{301}"]
  unaccented | ["ete", "ETE"]
  joined     | ["étéété", "ÉtéÉté"]
  street     | ["straße", "STRASSE"]
  road       | ["οδός", "ΟΔΌΣ"]
}

const gaps: List<Text> = [" ", "  ", "\t", "\u{a0}", " \r\n", "\u{2009}\u{3000}"]

type Phrase = List<Word> where 1 <= it.size <= 2

// Writes the words in a drawn case, with drawn white space between and around them.
fn spell(phrase: Phrase) -> Text {
  var text = sim.one_of(gaps + [""])
  for at, word in phrase {
    text += sim.one_of(word.spellings)
    text += sim.one_of(if at + 1 < phrase.size { gaps } else { gaps + [""] })
  }

  text
}

// An older copy of the server saves any book, as a hand edit does.
type BookStep = enter | save_by_hand | rename_first_by_hand | restart
type Catalog = List<(Phrase, Phrase)> where 1 <= it.size <= 4
type BookSteps = List<BookStep> where it.size <= 12

test "a book is refused exactly if the register has one with the same words" (
  catalog: Catalog,
  steps: BookSteps,
) {
  set_time_limit(2m)
  with_server(() => {
    var saved = List<(Int, (Phrase, Phrase))>()
    for step in steps + [:enter, :enter] {
      words = sim.one_of(catalog)
      (title, author) = (spell(words.0), spell(words.1))
      match step {
        :enter => {
          reply = post_book(admin(), title, author)
          if saved.first_where(book => book.1 == words) is some((earliest, _)) {
            expect_exists(reply, earliest)
          } else {
            expect reply.text_at("title") == title and reply.text_at("author") == author
            saved.push((reply.int_at("id"), words))
          }
        }
        :save_by_hand => saved.push((by_hand().add_book(title, author), words))
        :rename_first_by_hand => {
          edit first = saved.first() else continue
          by_hand().send("update book set title = {title}, author = {author} where id = {first.0}")
          first.1 = words
        }
        :restart => {
          kill()
          start([])
        }
      }

      expect admin().get("/books").int_at("items.size") == saved.size
    }
  })
}

// ## The search

fn titles_found(text: Str, limit: Int = 100) -> List<Text> {
  all_items(admin(), "/books?title={text.percent_encode()}", limit)
    .map(book => book.at("title").text())
}

// Each title, and a search that finds just it.
const searches: List<(Text, Text)> = [
  ("Le Cafe\u{301} bleu", "Le Caf\u{e9} bleu"),
  ("Qui a tué\u{a0}?", "tué ?"),
  ("The Long  Tide", " long tide "),
  ("Die Straße", "STRASSE"),
  ("Ο ξένος", "ΞΈΝΟΣ"),
  ("100% Wool", "%"),
]

type Arrival = entered | by_hand | before_upgrade

fn add_titles(arrival: Arrival) {
  for (title, _) in searches {
    if arrival == :entered {
      expect post_book(admin(), title, "Ann Roux").status() == 201
    } else {
      _ = by_hand().add_book(title, "Ann Roux")
    }
  }
}

test "the search reads a title as it's read for duplicates, however the book was saved" {
  arrival = each(Arrival.all)
  with_upgrade(
    database.before_match_keys,
    () => if arrival == :before_upgrade { add_titles(arrival) },
    () => {
      if arrival != :before_upgrade { add_titles(arrival) }
      for (title, text) in searches { expect titles_found(text) == [title] }
      for text in ["cafe", "roux", "_"] { expect titles_found(text) == [] }
      expect titles_found(" ") == searches.map(search => search.0)
    },
  )
}

// The ways to write each piece of a title, and an ASCII stand-in for how they all read.
table Piece  | reads_as: Str | spellings: List<Text> {
  e          | "e"           | ["e", "E"]
  e_acute    | "E"           | ["é", "É", "e\u{301}", "E\u{301}"]
  s          | "s"           | ["s", "S"]
  double_s   | "ss"          | ["ß", "ss", "SS"]
  sigma      | "o"           | ["σ", "ς", "Σ"]
  percent    | "%"           | ["%"]
  underscore | "_"           | ["_"]
  backslash  | "/"           | ["\\"]
  gap        | " "           | gaps
}

type Pieces = List<Piece> where it.size <= 5
type Shelf = List<(Pieces, Bool)> where it.size <= 6

fn spell_pieces(pieces: [Piece]) -> Text {
  pieces.map(piece => sim.one_of(piece.spellings)).join("")
}

fn reading_of(pieces: [Piece]) -> Text {
  pieces.map(piece => piece.reads_as).join("").words().list().join(" ")
}

test "a search finds exactly the books whose titles have its text, in order" (
  shelf: Shelf,
  other: Pieces,
  limit: PageSize,
) {
  set_time_limit(2m)
  with_server(() => {
    var saved = List<(Text, List<Piece>)>()
    for at, (drawn, is_by_hand) in shelf + [(Piece.all[..5], false), (Piece.all[4..], true)] {
      (title, author) = (spell_pieces(drawn), "{spell_pieces(Piece.all)} {at}")
      if is_by_hand or title.is_blank() {
        _ = by_hand().add_book(title, author)
      } else {
        expect post_book(admin(), title, author).status() == 201
      }

      saved.push((title, drawn))
    }

    var texts: List<List<Piece>> = [other] + Piece.all.map(piece => [piece])
    for (_, pieces) in saved {
      from = Sim.below(pieces.size + 1)
      texts.push(pieces[from..from + Sim.below(pieces.size - from + 1)])
    }

    for text in texts {
      expected = saved.filter(book => reading_of(book.1).contains(reading_of(text)))
      expect titles_found(spell_pieces(text), limit) == expected.map(book => book.0)
    }
  })
}

test "a search goes through thousands of books that were added by hand" {
  with_server(() => {
    by_hand().send("""
      insert into book (title, author)
      select case when n % 500 = 1 then 'Long  Tide ' else 'Other ' end || n, 'Ann Roux'
      from generate_series(1, 2600) n
      """)

    expected = [1, 501, 1001, 1501, 2001, 2501].map(n => "Long  Tide {n}")
    for limit in [1, 2, 6, 100] { expect titles_found("long tide", limit) == expected }
  })
}

test "a search has up to 300 characters" {
  with_server(() => {
    letter = "é".percent_encode()
    expect admin().get("/books?title={letter.repeat(300)}").status() == 200
    expect_refused(admin().get("/books?title={letter.repeat(301)}"), "title")
  })
}
