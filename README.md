# Book rights register

An HTTP service on Postgres that records who holds each book's rights, by language, territory and format. SPEC.md describes it.
