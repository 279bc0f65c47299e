# Book rights register

This is an HTTP service for a publisher's foreign rights department. It records who holds each book's rights, by language, territory, format and day, and keeps its data in Postgres.

A rights manager adds a *contract* for one book and one licensee, and then records each deal as a single change:
- A *grant* gives the contract some rights, on *terms* that say whether they're exclusive and what the royalty is.
- A *return* hands some of those rights back to whoever granted them.
- A *resale* moves some of them, on the same terms, to another contract that has the same grantor.
- An *amendment* changes the terms of some of them, and gives or takes no rights.

A licensee may license its own rights onward, under a contract that's called a *sublicense*. A contract's *chain of title* is the line of contracts that leads down to it from the publisher. When rights are returned or resold, the service divides the grant, takes those rights from the sublicenses beneath it, and rejoins pieces whose terms are identical.

Agents ask which rights are free, which contracts block an offer, and what's about to expire.

## Running it
It needs Postgres 14 or later. These commands build it, start it, and wait until it's ready:

    stet build
    export ADMIN_TOKEN=$(openssl rand -hex 16)
    kit/bin/with-database tmp/main &
    curl -fs --retry 30 --retry-delay 1 --retry-connrefused 127.0.0.1:8080/healthz

That serves http://127.0.0.1:8080 on a development database. To use your own, set `DATABASE_URL` and run `tmp/main` directly. `HOST` and `PORT` say where it listens, and `HOSTS` lists the names that it answers to. Several copies can share a database.

## An example
Run this in the same shell, once the server is ready. It assumes an empty register, because it writes out the ids that one gives. The development database keeps its data between runs, so to start afresh, set `DATA` to a new folder before you start the server.

First, the admin adds accounts for a manager and an agent, and gets a token for each.

    api() { curl -s -w '\n' -H "Authorization: Bearer $1" "127.0.0.1:8080$2" ${3:+--json} ${3:+"$3"}; }

    api $ADMIN_TOKEN /accounts '{"name": "Mia", "role": "manager"}'
    api $ADMIN_TOKEN /accounts '{"name": "Abe", "role": "agent"}'
    MANAGER=$(api $ADMIN_TOKEN /accounts/2/token '{}' | cut -d '"' -f 4)
    AGENT=$(api $ADMIN_TOKEN /accounts/3/token '{}' | cut -d '"' -f 4)

Adler licenses German in three countries, sublicenses some of the audio to Lauscher, and then returns audio in two of those countries.

    api $MANAGER /books '{"title": "The Salt Road", "author": "Ida Marsh"}'
    api $MANAGER /books/1/contracts '{"reference": "2027-01", "licensee": "Adler Verlag"}'
    api $MANAGER /contracts/1/grants '{
      "rights": {"languages": ["de"], "territories": ["AT", "CH", "DE"], "formats": ["ebook", "audio"]},
      "terms": {"exclusive": true, "royalty_percent": 8}}'
    api $MANAGER /books/1/contracts '{"reference": "2027-02", "licensee": "Lauscher Audio", "under": 1}'
    api $MANAGER /contracts/2/grants '{
      "rights": {"languages": ["de"], "territories": ["AT", "DE"], "formats": ["audio"]},
      "terms": {"exclusive": true, "royalty_percent": 20}}'

    api $MANAGER /contracts/1/returns '{"rights": {"languages": ["*"], "territories": ["AT", "CH"], "formats": ["audio"]}}'

The reply shows that Adler now has two records, e-books in all three countries and audio in Germany, and that Lauscher has only Germany. It's laid out here for reading:

    {"changed":[
      {"contract":1,"grants":[{
        "terms":{"exclusive":true,"royalty_percent":8.00,"conditions":""},
        "records":[
          {"languages":["de"],"territories":["AT","CH","DE"],"formats":["ebook"]},
          {"languages":["de"],"territories":["DE"],"formats":["audio"]}]}]},
      {"contract":2,"grants":[{
        "terms":{"exclusive":true,"royalty_percent":20.00,"conditions":""},
        "records":[{"languages":["de"],"territories":["DE"],"formats":["audio"]}]}]}]}

An agent then finds that audio is free in Austria and Switzerland, and that both contracts block an offer for Germany:

    api $AGENT '/books/1/free?languages=de&territories=AT,CH,DE&formats=ebook,audio'
    api $AGENT '/books/1/blockers?languages=de&territories=DE&formats=audio'

Adler resells its Swiss e-books to Berg, who gets them on Adler's terms:

    api $MANAGER /books/1/contracts '{"reference": "2027-03", "licensee": "Berg Verlag"}'
    api $MANAGER /contracts/1/resales '{
      "rights": {"languages": ["de"], "territories": ["CH"], "formats": ["ebook"]}, "buyer": 3}'

A license can run for a term, and an agent can list what ends in a year:

    api $MANAGER /contracts/1/grants '{
      "rights": {"languages": ["de"], "territories": ["LU"], "formats": ["ebook"], "from": "2027-01-01", "until": "2033-12-31"},
      "terms": {"exclusive": true, "royalty_percent": 8}}'
    api $AGENT '/expiries?from=2033-01-01&until=2033-12-31'

If terms are renegotiated or were mistyped, amend them. Here Adler's audio rises to 12 percent from 2031, and Lauscher keeps its rights and its own terms:

    api $MANAGER /contracts/1/amendments '{
      "rights": {"languages": ["de"], "territories": ["*"], "formats": ["audio"], "from": "2031-01-01"},
      "terms": {"exclusive": true, "royalty_percent": 12}}'

## What's proved, what's checked and what's only tested
### Proved
These are proved of one book's rights in memory, for each day by itself (src/register.stet, src/scopes.stet and src/spans.stet).

After any series of changes to a new book:
- An exclusive right is never held by two contracts unless one is beneath the other.
- A sublicense never covers more than the contract above it, and is exclusive only where that is.
- No contract holds a right on two sets of terms.

For each change:
- A grant adds exactly the named rights. It's accepted exactly when they're free and the contract has none of them yet. If it's refused, the reason is true, and a contract that's blamed does block it.
- A return removes exactly the named rights, from the contract and all beneath it.
- A resale removes them as a return does, and gives the buyer those that the seller had, on the same terms. Which contracts may buy is only tested.
- An amendment never gives anyone a right or takes one away. The named rights that the contract holds get exactly the new terms.
- An amendment is accepted exactly when the contract holds some of the named rights, and the new exclusivity fits the contract above, its sublicenses and unrelated contracts. So no other contract can block a new royalty or new conditions. Whether a refusal says `blocked` or `beyond_grantor`, and whom it blames, is only tested.
- No other rights or terms change, on any day, however records are divided or rejoined. A refused change alters none.

For an agent's questions:
- `free` gives exactly the rights that are free. `blockers` gives exactly the contracts that block the offer, the rights in dispute with each, and the rights that are `beyond_grantor`.
- `can_be_granted` is true exactly when that grant would be accepted for a contract that has no rights yet. If it's false, the answer has a blocker or something `beyond_grantor`.
- The rights and contracts in those answers don't depend on royalties or conditions.
- An expiry shows exactly the rights that its records have on that day and not on the next. Finding the expiries and their records is only tested.

**What the proofs leave out:**
- **The limits on a book's records and a chain's length.** A change that would take a book past 5,000 records is refused, whatever the rules above say. That can be a grant that `can_be_granted` allowed, a return, or an amendment of only a royalty. Agents aren't told of that limit, since `free` and `can_be_granted` go by the rights alone. Dated changes divide records, so a few hundred can fill a book that has many sublicenses.
- **A book that's entered twice.** Each entry has rights of its own, so a right can be sold under both.
- **Reading a request, loading and saving records, and writing the reply.** It's proved that a change asks for its book's lock before it reads the book's records (src/storage.stet). That the lock keeps other changes out is only tested.

### Checked at run time
The database checks these before each commit, whoever writes to it, and rolls back a transaction that breaks one (src/database.stet). A request would then get 500.
- The first three rules above, of the saved records, on every day.
- A saved record gives both its first and its last day, in order, and between 1900-01-01 and 9999-12-31.
- A saved record spells its codes out, with no `*`.
- A contract's stored chain of title is its parent's, followed by that parent. It never changes, and nor does the contract's book.

Before it commits, each change also reads its book back, and is undone unless that has exactly the rights and terms that were worked out. It's proved that no change succeeds without that check.

The compiler checks that a route reaches records only through src/storage.stet, which needs a manager to load their royalties and conditions. An agent's routes get blanks.

### Only tested
- **The routes, loading and saving.** Drawn series of changes and offers go through the server and its database, and are compared with a plain list of rights (src/model.tests). Each offer is then sent as a grant, which has to be accepted exactly if `can_be_granted` was true.
- **That the expiries list every right that ends, once, and none that carries on.** The database keeps the days on which each contract has one, whoever writes its records. Those days are compared with the plain list after drawn writes, and so is the whole list, in drawn windows and sizes of page.
- **Which contracts may buy in a resale.** The proof uses the code's own test of that, so it would still hold if every buyer were refused.
- **That a book isn't entered twice.** Drawn spellings are compared with the words that they spell, and entries are raced in simulation and on two real servers. The server checks this, so a hand edit can still add a duplicate.
- **That the search finds exactly the right books.** Drawn titles and searches are compared with the letters that they spell, whether the books were entered or added by hand.
- **That no part of a query is ignored.** Each route is sent every name that any route takes, and drawn ones.
- **That a copy from before dates saves nothing wrong.** Drawn changes are saved as it would save them, and have to be refused or agree with the plain list.
- **That the database's checks are right.** It has to accept exactly the drawn writes that the plain list says keep the rules.
- **That records are tidy,** give whole runs of days, and are the same however their rights were divided before.
- **That contracts with the same rights and terms read the same.** After drawn changes, a contract is compared with twins that got its rights one at a time, through the server and by hand.
- **That a change is saved whole and once.** A resale and an amendment are tried with crashes, lost replies and retries. Grants, returns and resales are raced against each other, in simulation and on two real servers. Amendments are raced against each kind of change in simulation.
- **That no reply to an agent depends on a royalty,** even in how its records are divided. Every route is called in two worlds whose royalties differ, and the replies have to be the same. How long a reply takes isn't compared.
- **That a token that has ended doesn't sign in, and saves nothing.** Drawn replacements and revocations are compared with a list of every token. Each route that writes is raced against a revocation and a replacement.
- **What else each role may see and do,** reading codes and dates, and refusing blank names.

## Reference
### Routes
Send a token as `Authorization: Bearer …`. A manager may do all that an agent may, and an admin all that a manager may.

| Role | Route | Body, or what it returns |
|-|-|-|
| agent | `GET /codes` | The languages, territories and formats |
| agent | `GET /books?title=…`, `GET /books/:id` | Books, searched by part of a title |
| agent | `GET /books/:id/contracts` | The book's contracts, without their terms |
| agent | `GET /books/:id/free?…` | The rights that a new contract could be granted |
| agent | `GET /books/:id/blockers?…` | `can_be_granted`, each blocking contract with the rights in dispute, and what's `beyond_grantor` |
| agent | `GET /expiries?from=…&until=…` | `{last_day, book, contract, records}` for each contract and day, across all books |
| manager | `POST /books` | `{title, author}` |
| manager | `POST /books/:id/contracts` | `{reference, licensee}`, and `under` for a sublicense |
| manager | `POST /contracts/:id/grants` | `{rights, terms}` |
| manager | `POST /contracts/:id/returns` | `{rights}` |
| manager | `POST /contracts/:id/resales` | `{rights, buyer}`, where the buyer is a contract's id |
| manager | `POST /contracts/:id/amendments` | `{rights, terms}` |
| manager | `GET /contracts/:id/grants` | The contract's records, for each set of terms |
| manager | `GET /books/:id/history` | Each change, who recorded it and which contracts it touched |
| admin | `GET /accounts`, `POST /accounts` | `{name, role}` |
| admin | `POST` or `DELETE /accounts/:id/token` | Replaces or revokes the account's token |

### Accounts
- **Account 1 signs in only by `ADMIN_TOKEN`,** so replacing or revoking its token gets 409 `admin_token`. Change that setting, and restart every copy.

### Books
- **A book that's already there** gets 409 `book_exists`, and the message has the earliest such book's id. Two entries are the same book if their titles match and their authors match. Matching ignores case and white space at either end, and reads a run of white space as one space. Any other difference makes another book, so **a misspelt second entry isn't noticed,** and its rights can be sold again. A curly apostrophe in place of a straight one, or an invisible character, makes another book too. Tell an edition that has rights of its own apart in its title. Both are saved and shown as they were typed.
- **A search** finds the books whose titles have its text, with both read as they are for duplicates. So accents count, and text that's all white space lists every book. Authors aren't searched.

### Rights and terms
- **`rights`** is `{languages, territories, formats}`, and means every combination of the three lists. `["*"]` is all of a list's codes.
- **`from` and `until`** may be in `rights`, as `YYYY-MM-DD`, and both days are included. Leave one out for no start or no end, which is the same as 1900-01-01 or 9999-12-31. Any other text gets 400 with its name in `field`, and so does an `until` before its `from`. Every rule applies to each day by itself, so a return, a resale or an amendment changes only the days that it names, or every day if it names none.
- **`terms`** is `{exclusive, royalty_percent}`, and optionally `conditions`, which is free text.
- **A record** is a `rights` with the whole unbroken run of days for which its rights are held on those terms. An open end is left out.
- **A contract's sets of terms,** in its grants and in `changed`, are in order of their earliest day, with no start first. Ties go to the exclusive, then the lower royalty, and then the conditions by code point.

### Changes
- **A refused change** gets 409 and changes nothing. Its `code` is `blocked`, `beyond_grantor`, `already_held`, `not_held`, `not_side_by_side` or `too_many_records`.
- **An amendment** gives the new terms to those of the named rights that the contract holds, and gets 409 `not_held` if that's none. They replace the old terms whole, so leaving out `conditions` clears them. If the rights have those terms already, it's accepted and `changed` is empty, but it still has an entry in the history, whose `kind` is "amendment".
- **An amendment that changes exclusivity** has to fit everyone else's rights, in the part that the contract holds. Making a right exclusive gets `beyond_grantor` if it isn't exclusive in the contract above, and `blocked` if an unrelated contract holds it too. Making it non-exclusive gets `blocked` while a sublicense has it exclusively, so amend that first.

### Agents' questions
- **`free` and `blockers`** take `languages`, `territories` and `formats`, with commas between codes. A list that's left out means all. They take `from` and `until` too, and their records are cut to those days. A blocker's runs are joined across its terms. They ask about an exclusive license from the publisher, unless you add `exclusive=false`, or `under=ID` for a sublicense.
- **A right expires** under a contract on a day if the contract holds it that day, and doesn't hold it the next on any terms. So a renewal or a change of terms isn't an expiry. `from` and `until` bound that last day. Items are in order of `last_day` and then of the contract's id, and their records have no dates.

### Lists, queries and retries
- **A list** has up to 100 `items`. For more, pass its `next` as `after`, and for fewer, a `limit`.
- **A query name that a route doesn't take** gets 400 `unknown_name`, with that name in `field`, and nothing is saved. Writes take none, so a change's dates go in its `rights`. An empty `under=`, `from=` or `until=` gets 400 too. An empty `title=` or `after=` is the same as leaving it out.
- **To retry a write safely,** send it with an `Idempotency-Key` header, within a day. If the first reply was over 1 MiB, the retry gets 409 `already_done`, which means that the change was saved. Replacing or revoking a token ignores the key, and always ends the token that the account has then.

[NOTES.md](NOTES.md) has the rules that must always hold, and the smaller rules and limits.

## A map of the source
| Where | What's there |
|-|-|
| src/main.stet | The settings, and starting the server |
| src/routes.stet | How a route is added, which makes it refuse unknown query names |
| src/access.stet | Signing in, and which tables each role may reach |
| src/accounts.stet, books.stet, contracts.stet, changes.stet, history.stet, questions.stet and expiries.stet | The routes for each subject |
| src/register.stet | One book's rights in memory, with the four changes, the agents' questions and their claims |
| src/scopes.stet and spans.stet | Dividing and rejoining sets of rights and runs of days |
| src/codes.stet and dates.stet | How codes and dates are sent, shown and saved |
| src/storage.stet | Locking, loading and saving a book's records |
| src/database.stet | Today's tables and rules. Those in dropped_rules.stet are no longer in force |
| src/*.tests | Each module's own tests. The plain list of rights that tests compare with is model.tests |
| src/scenes/ | Tests of the whole server, with a file for each subject |
| src/helpers/, src/*.fakes | What tests share: requests, hand edits, starting the server and older databases |
| test/, slow/ | Scripts that race two built servers, and send them the largest books |

To check a change, run `stet prove --thorough` and then `stet test --thorough --scripts`.

## Speed
A change to a book of 60 records takes about 15 ms, and half of that is the run-time checks. In the books that test/built_server.py fills with the most records allowed, a question takes up to about 1.5 s, and a change that rewrites every record about 5 s. A question holds its core meanwhile, so 16 agents asking about such a book delay other requests by seconds, and that change to over 20 s. Full books with dates take about as long (test/dated_catalog.py, and slow/dated_books.py, which the gate doesn't run).

A change holds a connection to the database while it waits for its book. So about 16 changes waiting on one book delay requests about other books too.

With 2,000 books of ten dated contracts each, a page of expiries takes under 0.1 s. Its time goes by the records that it shows, and is about 2 s for 18,000 that each have nearly every territory. Far more would run out of memory and get 507, so ask for a smaller `limit`.

## Upgrades
When the server adds its rules to an older database, it checks the saved rows against them, and doesn't start if any breaks one. At each start it also indexes any books that an older version or a hand edit wrote, which takes about 8 s for 100,000. Restart it after a large import, since until then each new book and each search is compared with all of those.

Stop older copies when you upgrade, since they keep their own faults. One from before there were dates can't erase any, because the database refuses the records that it saves. But most of its changes then get 500, its answers ignore dates, and it won't start again. A copy from before there were amendments gives 500 for a page of history that has one.

A stored token that an older version gave account 1 gets 401. If you hold one, use an admin account of your own, which `POST /accounts` adds. Books that an older version saved twice keep their own ids, contracts and rights.

## Hand edits
The database's run-time checks apply to SQL that you send yourself, but the server's own don't.
- A record has to give both of its days. Use 1900-01-01 for no start, and 9999-12-31 for no end.
- The database doesn't know which codes exist, so a hand edit can still misspell one. Every request for that book's rights, and a page of expiries that reads that record, then gets 500 until it's mended. Conditions of over 500 characters aren't refused either, and give 500 for that book's grants and changes.
- A hand edit isn't read back as a change is, so it can add or remove rights within the rules, with no entry in the history.
- Records that a hand edit left untidy are shown tidy, though they stay as they were saved until a change touches them.

## Contrived books
Five contrived kinds of book are slower than the times above, or fail:
- The database's checks compare pairs of records that have different sets of languages. With 2,500 such sublicenses under 2,500 records, a change takes about 12 s. With 5,000 exclusive records in one contract it takes about 17 s on a quiet machine, of the 30 s that a request has.
- To find expiries, it compares a contract's records that end on one day with those that begin on the next. With five terms in a row of 915 records each, a change takes about 12 s.
- `blockers` joins each contract's records across its terms, which can make far more of them. With 60 contracts of 11 crosswise grants each, a question about all rights runs out of memory and gets 507. Ask about fewer at a time.
- `free` can fail with 500 or 507 if a book has a thousand or more dated contracts that each have many languages and territories. Ask about one language at a time.
- An amendment that gives crosswise records the same terms joins them too, and can get `too_many_records`. If 4,763 records would join into about 500,000, it runs out of memory first and gets 500. Nothing is saved either way. If a hand edit saves such records on the same terms, reading that contract's grants has to join them as well.
