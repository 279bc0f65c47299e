# Notes

## Rules that must always hold
A *right* is one book in one language, territory and format. Every rule about rights applies to each day by itself.
1. On a day that I hold a right exclusively, nobody else holds it, apart from those above me and my own sublicensees.
2. On no day does a sublicense cover more than the contract above it, and it's exclusive only where that is.
3. A change touches only the rights and the days that I named, under the contracts that I named. A return or a resale also takes them from the sublicenses beneath. An amendment alters only terms, and never gives anyone a right or takes one away. Dividing and rejoining records changes nobody's rights or terms.
4. What I'm told is free can be granted, unless the book is full, and if an offer is blocked I'm told each contract that blocks it.
5. A contract's records are tidy: none is empty, no two overlap, and no two with identical terms could be written as one. Each gives the whole unbroken run of days for which its rights are held on those terms. Contracts with the same rights and terms read the same, whatever their history, though not always in the fewest records: they're divided by their runs of days, and then by language and format, so `de fr` in CH and `fr nl` in BE are three. They're in order of their first days, and then longest first.
6. A change is saved whole or not at all, and only once, even if others are made at the same moment. One that would break rule 1 or 2 is refused whole.
7. Only a rights manager changes the register or sees a contract's royalties. Nothing that an agent is sent depends on one.
8. A contract's chain of title is that of the contract above it, followed by that contract, and never changes.
9. If I'm told that an account's token is revoked or replaced, no earlier token signs in as that account, and nothing more is saved with one.
10. I can't add a book that's already in the register, even if someone else is adding it at the same moment.
11. Any request is carried out as I wrote it, or refused. No part of its query is silently ignored.
12. The expiries list every right that ends in the days I asked about, once, and no right that carries on.
13. A change through a copy of the server from before dates is right, or fails and saves nothing.
14. The search finds a book exactly when my text is part of its title, with both read as they are for duplicates.

## Other rules
### Changes
- A grant is refused if the contract already holds any of it on any of those days, even on the same terms. To change terms, amend them.
- A sublicense that runs longer than the contract above is refused, and never shortened to fit.
- Non-exclusive licenses may overlap each other, and may be sublicensed non-exclusively. An offer that's exclusive is blocked by them.
- Contracts are related only if one is beneath the other, whatever names are on them. So one licensee can't hold an exclusive right under two contracts side by side.
- A return or a resale may name more than the contract holds, and moves the part that it does hold. It's refused if that's nothing.
- Returned rights go back to whoever granted them: the contract above, or the publisher.
- Granting rights again doesn't restore the sublicenses that were trimmed.
- A resale's buyer is another contract for the same book with the same grantor. It's refused if the buyer already holds any of what's sold, on a day that it's sold for.
- Pieces rejoin only within one contract, and only if exclusivity, royalty and the exact text of the conditions all match.

### Dates
- A JSON `null` for a date gets 400, so `"until": null` doesn't make a license that never ends.
- A dated return is an expiry like any other, so a return from 1 July is listed on 30 June. A return with no dates leaves no expiry at all.
- Nothing depends on today's date. A license that has ended keeps its records, which count toward the book's limit, and a change may name days in the past.

### Books, contracts and codes
- Books are matched by Unicode's usual rules. So `é` is the same whether it's sent as one character or two, and `ß` matches `SS` and `ss`. Turkish `ı` and `İ` don't match `I` and `i`, so "Işık" and "IŞIK" are two books.
- An accent that Unicode can't join to its letter counts as a character of its own, so a search for `x` finds `x́`, though `e` doesn't find `é`.
- A title, an author, a reference, a licensee or an account's name can't be all white space, which here includes zero-width spaces. One that's already saved stays readable.
- A contract stays listed when it has no rights left. Books and contracts can't be edited or deleted, and a contract's reference is unique within its book.
- Codes have one spelling, and case matters. Languages are ISO 639-1, with `zh-Hans` and `zh-Hant` in place of `zh`, `nb` and `nn` but not `no`, and no `bh`. Territories are ISO 3166-1, with `XK`. There are no regions.
- `*` means the codes that exist when the request is made. A code that's added later isn't part of an older grant.

### Limits and requests
- A chain of title has at most 20 contracts. Asking `free` or `blockers` about a 21st gets the same 409, `too_deep`, as adding it would.
- A royalty is 0 to 100 percent, with two decimal places. Conditions have up to 500 characters, a title, an author or a search 300, a reference or a licensee 200, and an account's name 100.
- A request has 30 s. If a copy of the server freezes during a change, other changes to that book wait for up to that long.
- Revoking or replacing a token waits for the changes that its account has begun. A read that had already arrived may still be answered.
- `/healthz` isn't one of the register's routes, and ignores a query.
