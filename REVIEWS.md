# Reviews

## 2027-01-08, of 8aa5eb9
I found one small bug, in the search. I found no right that was lost, shared or moved wrongly.

### Bug: the search misses a book that the register says has that title
1. `POST /books` with `{"title": "Le Cafe\u0301 bleu", "author": "Ann Roux"}`, whose `é` is two characters, as pasted text's can be. It gets 201.
2. The same with `"Le Caf\u00e9 bleu"`, as it's typed, gets 409 `book_exists`: "Book 152 has that title and author."
3. `GET /books?title=Le%20Caf%C3%A9%20bleu` asks for that typed title.

**Right answer:** that book. NOTES.md says that books are matched with `é` the same in either form. That line was written about duplicates, but the server has just said that the book has this title, and nobody can see a difference.

**The program:** 200 with `{"items": []}`, so an agent is told that there's no such book. These pairs do the same:

| Saved | Searched for |
|-|-|
| `Qui a tué ?`, with a no-break space before the `?` | The same, with plain spaces |
| `The Long  Tide`, with two spaces | `The Long Tide` |
| `Die Straße` | `DIE STRASSE` |
| `Ο ξένος` | `Ο ΞΈΝΟΣ` |

### For the owner to decide
Each is a gap that README.md or NOTES.md names, and that I tried. They could hurt a user, worst first.
1. **Should a write refuse a query?** `POST /contracts/:id/returns?from=2030-01-01` gets 201, takes the rights for every day, and empties the sublicense beneath, which granting them again doesn't restore. An amendment with `?from=2031-01-01` likewise changes the royalty for all years. `free` and `blockers` do take dates that way. You settled that writes ignore a query, but it was asked before they had dates.
2. **Should titles that look alike be one book?** "Night Ferry" with a zero-width space after it is a second book, though that counts as white space in a blank name. So is "Mother’s Day" beside "Mother's Day". German audio in Germany was granted exclusively under both of each pair. This follows your rule that any other difference makes another book, but neither looks misspelt.
3. **May very large books go unanswered?** All of these are contrived and within the limit on records. Nothing was saved wrongly.
   - `free` with no query gets 500 after 10 s, for 4,900 non-exclusive dated contracts that each have 170 languages and 200 territories. It gets 507 for 1,000 three-day ones that each have 90 and 120. README.md lists neither. Asking the first about one language takes 0.4 s.
   - As README.md says, `blockers` on crosswise grants gets 507, and an amendment that joins 4,660 crosswise records gets 500.

The other named gaps were as described, and you've settled them. A full book refused a return, and a grant that `can_be_granted` allowed. A code that was misspelt by hand gave 500 for its book and for its page of expiries.

### What I tried
All of it was on the built server and Postgres.
- 7,000 random grants, returns, resales and amendments through two servers, against a model of my own, with a leap day and both ends of the calendar. Grants, `changed`, `free`, `blockers`, tidiness, the history's length and the pages of expiries all agreed.
- Strangers, agents and managers on routes of each role. One idempotency key sent 16 times at once, and reused. 250 amendments of one book, 100 at a time. Reading expiries while they were written.
- Eight kills during 250 resales with retries, each of which was saved once. An upgrade from the first version's database, and a dump and restore.
- Odd royalties, conditions, titles, dates, ids, queries and cursors.
- A book with 720 dated contracts in 80 languages, whose questions took about 0.05 s.

## 2027-01-08, second review, of 9c902b3
I looked where the review above didn't, and found one small bug, in the order of a reply. I found no right that was lost, shared or moved wrongly, apart from the known gap in question 2. The code hasn't changed since that review, so its bug and its questions still stand.

### Bug: a contract with the same rights and terms reads differently after a correction
1. Grant a contract `de`, `DE`, `ebook` until 2029-12-31 at 8 percent, and then the same from 2030-01-01 at 12 percent. `GET /contracts/:id/grants` lists the 8 percent and then the 12.
2. Amend that right until 2029-12-31 to 9 percent, and then back to 8. Both get 201.
3. Send the `GET` again.

**Right answer:** the reply of step 1. NOTES.md says that "the same rights always look the same", and that records are "in order of their first days". The ticket's case 3 expects grants that are amended back to "read exactly as they did before", though it has only one set of terms. You may judge that these are only about the records within one set.

**The program:** the 12 percent from 2030 now comes first, and the 8 percent until 2029 after it. `changed` has the same order. Two contracts that are given the grants of step 1 in opposite orders also read differently. Every right and term is correct, but a caller who compares replies sees a change where there's none.

### For the owner to decide
Each is a gap that README.md or NOTES.md names, and that I tried. They could hurt a user, worst first.
1. **Should revoking account 1's token say that `ADMIN_TOKEN` still works?** `DELETE /accounts/1/token` gets 204, and `POST` there gets 201 with a new token. After both, `ADMIN_TOKEN` still listed the accounts and added a book. NOTES.md gives that rule, but README.md says only "Replaces or revokes the account's token". An admin who revokes a leaked token is told that it worked.
2. **Should the database refuse a write from a copy that's older than dates?** I left one running through the upgrade, which README.md warns against. A contract held e-books and audio from 2027 until 2030, and returned the audio through that copy. It got 201, and the e-book license then had no start and no end, with no warning.
3. **May one busy book hold up all the others?** NOTES.md says that if a copy freezes during a change, other changes *to that book* wait. With 20 of those waiting at a second copy, `free` for an unrelated, empty book took 29 s there. It needs no freeze: 24 amendments sent at once to a nearly full book held up another book's `free` for 8 s. Ten waiting changes did no harm, and 16 did. Nothing was saved wrongly.
4. **Is 5,000 records enough for a book with dates?** You've settled that a full book refuses a return, but it can fill sooner than that number suggests. One licensee had all rights, with 12 worldwide e-book sublicenses. Dated returns, resales and amendments, each of one language or one territory, got `too_many_records` on the 235th.

A hand edit can also save conditions of over 500 characters. The contract's grants and a return then get 500 until it's mended, as with a misspelt code.

### What I tried
All of it was on the built server and Postgres.
- 5,000 requests on four books, 24 at a time, with contracts added among the changes. For 2,000 of them the database's connections were cut at random, and callers retried. Each accepted change had one entry in the history, and replaying each history on a new book gave the same grants and `changed`.
- Hand edits by `copy`, by `merge`, with nested or offset arrays, and by moving a record to another book. Hand edits at stricter isolation levels, raced against a grant. None got a shared right or a stray sublicense past the database.
- A database with another date style, time zone, default isolation level and way of quoting strings.
- An idempotency key used by another account, on another path, after a refusal, after a new token, and with a reply of over 1 MiB.
- An upgrade of 60 randomly divided books from just before dates, which read the same and weren't divided anew. A copy from before amendments, running beside this one.
- Misplaced, misspelt and repeated JSON fields, bare and malformed query values, and other methods and spellings of a manager's paths as an agent.
- 100,000 imported books and 200,000 contracts, where small changes and pages of expiries took under 0.1 s. A return through 4,990 nearly worldwide sublicenses with the longest conditions took 3 s.

I didn't try a database with another locale or encoding.
