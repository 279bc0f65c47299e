#!/usr/bin/env python3
"""Pages through the expiries of a large catalog, and sends each route a full book that has dates."""
import time

from harness import (
    MAX_RECORDS, array, call, fully_sublicensed_book, grant_of, insert_records, rights, timed,
    two_servers,
)


def busy_catalog(codes):
    """Each contract's royalty rises twice, so most days on which a record ends aren't expiries."""
    contracts = f"""
        with books as (
          insert into book (title, author) select n, 'Backlist' from generate_series(1, 2000) n
          returning id),
        added as (
          insert into contract (book_id, reference, licensee, above)
          select id, n, n, '{{}}' from books, generate_series(1, 10) n
          returning id, reference::int as n, date '2027-01-01' + (id % 365)::int as signed)"""
    insert_records(
        f"""select id, true, 8 + step, '', array[({array(codes["languages"])}::text[])[n]],
          '{{AT,CH,DE}}', '{{ebook,audio}}', signed + step * 365, signed + step * 365 + 364
        from added, generate_series(0, 2) step""",
        contracts,
    )

    listed, after, slowest = [], "", 0
    while after is not None:
        began = time.monotonic()
        page = call(f"/expiries?after={after}")[1]
        slowest = max(slowest, time.monotonic() - began)
        listed += [(item["last_day"], item["contract"]["id"]) for item in page["items"]]
        after = page.get("next")

    print(f"{slowest:5.2f} s  the slowest page of expiries", flush=True)
    assert len(listed) == 20_000 and listed == sorted(set(listed))
    assert slowest < 1


def staggered_sublicenses(codes):
    """Each sublicense has every code, and begins and ends a day after the one before it."""
    book, head, buyer = fully_sublicensed_book(
        codes, first=5, days="date '2100-01-01' + n, date '2200-01-01' + n"
    )

    free = timed(200, f"/books/{book}/free?under={head}")["free"]
    assert free == [{**rights(), "until": "2100-01-05"}, {**rights(), "from": "2213-09-11"}]
    assert len(timed(200, f"/books/{book}/blockers?from=2150-01-01")["blockers"]) == MAX_RECORDS - 3
    assert len(timed(200, "/expiries?from=2200-01-01")["items"]) == 100

    year = {**rights(), "from": "2150-01-01", "until": "2150-12-31"}
    assert timed(409, f"/contracts/{head}/returns", {"rights": year})["code"] == "too_many_records"
    assert len(timed(201, f"/contracts/{head}/amendments", grant_of(year, False))["changed"]) == 1
    body = {"rights": {**rights(), "from": "2150-01-01"}, "buyer": buyer}
    assert len(timed(201, f"/contracts/{head}/resales", body)["changed"]) == MAX_RECORDS - 2


with two_servers():
    all_codes = call("/codes")[1]
    busy_catalog(all_codes)
    staggered_sublicenses(all_codes)
