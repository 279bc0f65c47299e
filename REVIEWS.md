# Reviews

## 2027-01-08, of 8aa5eb9
I found one small bug, in the search. I found no right that was lost, shared or moved wrongly.

### Bug: the search misses a book that the register says has that title
1. `POST /books` with `{"title": "Le Cafe\u0301 bleu", "author": "Ann Roux"}`, whose `é` is two characters, as pasted text's can be. It gets 201.
2. The same with `"Le Caf\u00e9 bleu"`, as it's typed, gets 409 `book_exists`: "Book 152 has that title and author."
3. `GET /books?title=Le%20Caf%C3%A9%20bleu` asks for that typed title.

**Right answer:** that book. NOTES.md says that books are matched with `é` the same in either form. That line was written about duplicates, but the server has just said that the book has this title, and nobody can see a difference.

**The program:** 200 with `{"items": []}`, so an agent is told that there's no such book. These pairs do the same:

| Saved | Searched for |
|-|-|
| `Qui a tué ?`, with a no-break space before the `?` | The same, with plain spaces |
| `The Long  Tide`, with two spaces | `The Long Tide` |
| `Die Straße` | `DIE STRASSE` |
| `Ο ξένος` | `Ο ΞΈΝΟΣ` |

### For the owner to decide
Each is a gap that README.md or NOTES.md names, and that I tried. They could hurt a user, worst first.
1. **Should a write refuse a query?** `POST /contracts/:id/returns?from=2030-01-01` gets 201, takes the rights for every day, and empties the sublicense beneath, which granting them again doesn't restore. An amendment with `?from=2031-01-01` likewise changes the royalty for all years. `free` and `blockers` do take dates that way. You settled that writes ignore a query, but it was asked before they had dates.
2. **Should titles that look alike be one book?** "Night Ferry" with a zero-width space after it is a second book, though that counts as white space in a blank name. So is "Mother’s Day" beside "Mother's Day". German audio in Germany was granted exclusively under both of each pair. This follows your rule that any other difference makes another book, but neither looks misspelt.
3. **May very large books go unanswered?** All of these are contrived and within the limit on records. Nothing was saved wrongly.
   - `free` with no query gets 500 after 10 s, for 4,900 non-exclusive dated contracts that each have 170 languages and 200 territories. It gets 507 for 1,000 three-day ones that each have 90 and 120. README.md lists neither. Asking the first about one language takes 0.4 s.
   - As README.md says, `blockers` on crosswise grants gets 507, and an amendment that joins 4,660 crosswise records gets 500.

The other named gaps were as described, and you've settled them. A full book refused a return, and a grant that `can_be_granted` allowed. A code that was misspelt by hand gave 500 for its book and for its page of expiries.

### What I tried
All of it was on the built server and Postgres.
- 7,000 random grants, returns, resales and amendments through two servers, against a model of my own, with a leap day and both ends of the calendar. Grants, `changed`, `free`, `blockers`, tidiness, the history's length and the pages of expiries all agreed.
- Strangers, agents and managers on routes of each role. One idempotency key sent 16 times at once, and reused. 250 amendments of one book, 100 at a time. Reading expiries while they were written.
- Eight kills during 250 resales with retries, each of which was saved once. An upgrade from the first version's database, and a dump and restore.
- Odd royalties, conditions, titles, dates, ids, queries and cursors.
- A book with 720 dated contracts in 80 languages, whose questions took about 0.05 s.
