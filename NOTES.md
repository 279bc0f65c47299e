# Notes

## Open questions about the spec
- **Do licenses expire?** The spec's rights have a language, a territory and a format, but no dates. So a grant lasts until it's returned or resold, and a manager records a lapse as a return.
- **Do sublicenses survive a resale?** The spec says that the service "trims any sublicenses beneath" a divided grant. So a resale trims them just as a return does, and the buyer gets the rights free of them.
- **May one licensee hold an exclusive right under two contracts?** Here it may not. Contracts are related only if one is beneath the other, whatever names are on them. Otherwise each could sublicense the same right to someone else.

## Rules that must always hold
A *right* is one book in one language, territory and format.
1. If I hold a right exclusively, nobody else holds it, apart from those above me and my own sublicensees.
2. A sublicense never covers more than the contract above it, and is exclusive only where that is.
3. A change touches only the rights that I named, under the contracts that I named and the sublicenses beneath them. Dividing and rejoining records changes nobody's rights or terms.
4. What I'm told is free can be granted, and if an offer is blocked I'm told each contract that blocks it.
5. A contract's records are tidy: none is empty, no two overlap, and no two with identical terms could be written as one.
6. A change is saved whole or not at all, and only once, even if others are made at the same moment.
7. Only a rights manager changes the register or sees a contract's royalties.
