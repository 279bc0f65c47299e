# Book rights register

An HTTP service on Postgres that records who holds each book's rights, by language, territory and format. A rights manager records a grant, a return or a resale as one change. The service divides the grant, trims the sublicenses beneath it, and rejoins pieces whose terms are identical. Agents ask what's free, and which contracts block an offer.

## Running it
It needs Postgres 14 or later. Build it with `stet build`, and then:

    export ADMIN_TOKEN=$(openssl rand -hex 16)
    kit/bin/with-database tmp/main &

That serves http://127.0.0.1:8080 on a development database. To use your own, set `DATABASE_URL` and run `tmp/main` directly. `HOST` and `PORT` say where it listens, and `HOSTS` lists the names that it answers to. Several copies can share a database.

## An example
Adler licenses German in three countries, sublicenses the audio, and then hands back audio in two of them.

    api() { curl -s -w '\n' -H "Authorization: Bearer $ADMIN_TOKEN" "127.0.0.1:8080$1" ${2:+--json} ${2:+"$2"}; }

    api /books '{"title": "The Salt Road", "author": "Ida Marsh"}'
    api /books/1/contracts '{"reference": "2027-01", "licensee": "Adler Verlag"}'
    api /contracts/1/grants '{
      "rights": {"languages": ["de"], "territories": ["AT", "CH", "DE"], "formats": ["ebook", "audio"]},
      "terms": {"exclusive": true, "royalty_percent": 8}}'
    api /books/1/contracts '{"reference": "2027-02", "licensee": "Lauscher Audio", "under": 1}'
    api /contracts/2/grants '{
      "rights": {"languages": ["de"], "territories": ["AT", "DE"], "formats": ["audio"]},
      "terms": {"exclusive": true, "royalty_percent": 20}}'

    api /contracts/1/returns '{"rights": {"languages": ["*"], "territories": ["AT", "CH"], "formats": ["audio"]}}'

The reply shows that Adler now has two records, e-books in all three countries and audio in Germany, and that Lauscher has only Germany. An agent then finds that audio is free in Austria and Switzerland, and that both contracts block an offer for Germany:

    api '/books/1/free?languages=de&territories=AT,CH,DE&formats=ebook,audio'
    api '/books/1/blockers?languages=de&territories=DE&formats=audio'

## Routes
Send a token as `Authorization: Bearer …`. A manager may do all that an agent may, and an admin all that a manager may.

| Role | Route | Body, or what it returns |
|-|-|-|
| agent | `GET /codes` | The languages, territories and formats |
| agent | `GET /books?title=…`, `GET /books/:id` | Books, searched by part of a title |
| agent | `GET /books/:id/contracts` | The book's contracts, without their terms |
| agent | `GET /books/:id/free?…` | The rights that a new contract could be granted |
| agent | `GET /books/:id/blockers?…` | `can_be_granted`, each blocking contract with the rights in dispute, and what's `beyond_grantor` |
| manager | `POST /books` | `{title, author}` |
| manager | `POST /books/:id/contracts` | `{reference, licensee}`, and `under` for a sublicense |
| manager | `POST /contracts/:id/grants` | `{rights, terms}` |
| manager | `POST /contracts/:id/returns` | `{rights}` |
| manager | `POST /contracts/:id/resales` | `{rights, buyer}`, where the buyer is a contract's id |
| manager | `GET /contracts/:id/grants` | The contract's records, for each set of terms |
| manager | `GET /books/:id/history` | Each change, who recorded it and which contracts it touched |
| admin | `GET /accounts`, `POST /accounts` | `{name, role}` |
| admin | `POST` or `DELETE /accounts/:id/token` | Replaces or revokes the account's token |

- **`rights`** is `{languages, territories, formats}`, and means every combination of the three lists. `["*"]` is all of a list's codes.
- **`terms`** is `{exclusive, royalty_percent}`, and optionally `conditions`, which is free text.
- **`free` and `blockers`** take `languages`, `territories` and `formats`, with commas between codes. A list that's left out means all. They ask about an exclusive license from the publisher, unless you add `exclusive=false`, or `under=ID` for a sublicense.
- **A refused change** gets 409 and changes nothing. Its `code` is `blocked`, `beyond_grantor`, `already_held`, `not_held`, `not_side_by_side` or `too_many_records`.
- **To retry a write safely,** send it with an `Idempotency-Key` header.
- **A list** has up to 100 `items`. For more, pass its `next` as `after`.

## What's proved, and what's only tested
These are proved of one book's register in memory (src/register.stet and src/scopes.stet), for any series of changes that starts from an empty one:
- An exclusive right is never held by two contracts unless one is beneath the other.
- A sublicense never covers more than the contract above it, and is exclusive only where that is.
- No contract holds a right on two sets of terms.
- A grant adds exactly the named rights. A return removes exactly those, from the contract and all beneath it. A resale does the same, and gives them to the buyer on the terms that they had. Nothing else changes, however records are divided or rejoined, and a refusal changes nobody's rights.
- A grant is accepted exactly when its rights are free and the contract has none of them yet. The rights found free, and the grants found to block an offer, are exactly those that are.

These are only tested:
- That records are tidy, and are the same however their rights were divided before.
- Reading codes and requests, finding which contract is under which, and writing the replies, including `can_be_granted`.
- Loading and saving a register, and that a change is saved whole and once despite races, crashes and retries. The database doesn't check the rules above itself, so don't edit its rows by hand.
- What each role may see and do.

In a book with the most records allowed, the slowest request that test/built_server.py sends takes about 1.5 s.
