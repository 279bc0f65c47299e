#!/usr/bin/env python3
"""Sends each route the full books with dates that take longest. The gate doesn't run this.

It needs the built server in PROGRAM, a free PORT, and an empty database in DATABASE_URL. It writes
the servers' logs to the current folder.
"""
import os
import random
import sys

sys.path.insert(0, os.path.join(os.path.dirname(__file__), "..", "test"))
from harness import (
    MAX_RECORDS, add_book, add_contract, array, call, grant_of, insert_records, rights, timed,
    two_servers,
)


def book_with(records):
    """Each record is a royalty, three lists of codes, and its first and last day after 2027-01-01."""
    book = add_book()
    holder, buyer = add_contract(book, "Holder"), add_contract(book, "Buyer")
    rows = [
        f"({holder}, true, {royalty}, '', {array(languages)}, {array(territories)}, {array(formats)}, "
        f"date '2027-01-01' + {first}, date '2027-01-01' + {last})"
        for royalty, languages, territories, formats, first, last in records
    ]
    insert_records("values " + ",".join(rows))
    return book, holder, buyer


def try_routes(name, records, fits_on_one_set_of_terms=True):
    print(name, flush=True)
    book, holder, buyer = book_with(records)
    timed(200, f"/books/{book}/free")
    assert len(timed(200, f"/books/{book}/blockers")["blockers"]) == 1
    timed(200, f"/contracts/{holder}/grants")
    assert timed(200, "/expiries")["items"][0]["contract"]["id"] == holder
    timed(201, f"/contracts/{holder}/grants", grant_of({**rights(), "from": "2200-01-01"}, True))
    resale = {"rights": {**rights(), "from": "2027-01-01"}, "buyer": buyer}
    timed(201, f"/contracts/{holder}/resales", resale)
    amendment = (f"/contracts/{buyer}/amendments", grant_of(rights(), False, 50))
    if fits_on_one_set_of_terms:
        assert len(timed(201, *amendment)["changed"][0]["grants"]) == 1
    else:
        assert timed(409, *amendment)["code"] == "too_many_records"
    timed(201, f"/contracts/{buyer}/returns", {"rights": rights()})


with two_servers():
    codes = call("/codes")[1]
    languages, territories, formats = codes["languages"], codes["territories"], codes["formats"]
    choose = random.Random(1).sample
    numbers = range(MAX_RECORDS - 1)
    try_routes(
        "every other day",
        [(8, languages, territories, formats, 2 * n, 2 * n) for n in numbers],
    )
    try_routes(
        "twenty terms in each territory, all on different days",
        [(8, languages, [territories[n % 250]], formats, 2 * n, 2 * n + 400) for n in numbers],
    )
    try_routes(
        "each right by itself, on days that all differ and overlap",
        [(8, [languages[n % 183]], [territories[n // 183]], ["audio"], n, n + 9000) for n in numbers],
    )
    try_routes(
        "five terms that each renew most of every language and format",
        [
            (8 + term, [language], choose(territories, 245), [format], term * 365, term * 365 + 364)
            for term in range(5)
            for format in formats
            for language in languages
        ],
        # Joined, each territory's runs end at its own gaps, which makes more records than before.
        fits_on_one_set_of_terms=False,
    )
