#!/usr/bin/env python3
"""Races two copies of the built server, and sends each route the largest book that it allows."""
import os
import random
import signal
import subprocess
import time
from concurrent.futures import ThreadPoolExecutor
from urllib.parse import quote

from harness import (
    EVERY_DAY, MAX_RECORDS, PORTS, add_book, add_contract, array, call, full_book,
    fully_sublicensed_book, grant_of, insert_records, psql, rights, timed, two_servers,
    with_sublicenses,
)


def needs_an_admin_token():
    unset = {name: value for name, value in os.environ.items() if name != "ADMIN_TOKEN"}
    for env in [unset, {**unset, "ADMIN_TOKEN": "x" * 15}]:
        ended = subprocess.run([os.environ["PROGRAM"]], env=env, capture_output=True, timeout=60)
        assert ended.returncode == 2 and b"ADMIN_TOKEN" in ended.stderr, ended


def race_entries():
    def enter(n, title):
        return call("/books", {"title": title, "author": "Ann Cole"}, PORTS[n % 2])

    with ThreadPoolExecutor(8) as pool:
        for volume in range(25):
            replies = list(pool.map(enter, range(8), [f"Night Ferry {volume}"] * 8))
            outcomes = sorted((status, reply.get("code")) for status, reply in replies)
            assert outcomes == [(201, None)] + [(409, "book_exists")] * 7, outcomes


def longest_names():
    """Each of these notes is 12 bytes in a book's key, which is more than a b-tree could hold."""
    notes = random.Random(1).choices("\U0001d160\U0001d161\U0001d162\U0001d163\U0001d164", k=600)
    book = {"title": "".join(notes[:300]), "author": "".join(notes[300:])}
    assert timed(201, "/books", book)["title"] == book["title"]
    assert timed(409, "/books", book)["code"] == "book_exists"


def race_two_copies(codes):
    book = add_book()
    rivals = [add_contract(book, f"Rival {n}") for n in range(8)]

    def bid(n, territory):
        body = grant_of(rights("de", territory), True)
        return call(f"/contracts/{rivals[n]}/grants", body, PORTS[n % 2])[0]

    with ThreadPoolExecutor(8) as pool:
        for territory in codes["territories"][:25]:
            statuses = sorted(pool.map(bid, range(8), [territory] * 8))
            assert statuses == [201] + [409] * 7, statuses


def race_resales(codes):
    """Six buyers and two returns all go for one right, which only one of them can get."""
    book = add_book()
    seller = add_contract(book, "Seller")
    buyers = [add_contract(book, f"Buyer {n}") for n in range(6)]
    assert call(f"/contracts/{seller}/grants", grant_of(rights("de"), True))[0] == 201

    def claim(n, territory):
        body = {"rights": rights("de", territory)}
        if n >= len(buyers):
            return call(f"/contracts/{seller}/returns", body, PORTS[n % 2])[0]
        return call(f"/contracts/{seller}/resales", {**body, "buyer": buyers[n]}, PORTS[n % 2])[0]

    with ThreadPoolExecutor(8) as pool:
        for territory in codes["territories"][:25]:
            statuses = list(pool.map(claim, range(8), [territory] * 8))
            assert sorted(statuses) == [201] + [409] * 7, statuses
            verdict = call(f"/books/{book}/blockers?languages=de&territories={territory}")[1]
            holders = [blocker["contract"]["id"] for blocker in verdict["blockers"]]
            assert holders == [buyer for buyer, status in zip(buyers, statuses) if status == 201]


def change_on_a_busy_core(server):
    """Other requests can keep a core busy between a change's statements. A pause stands for them."""
    book = add_book()
    contract = add_contract(book, "Patient")
    command = ["psql", "-qAt", "-v", "ON_ERROR_STOP=1", os.environ["DATABASE_URL"]]
    with (
        subprocess.Popen(command, stdin=subprocess.PIPE, stdout=subprocess.PIPE, text=True) as holder,
        ThreadPoolExecutor(1) as pool,
    ):

        def ask(statement):
            print(statement, file=holder.stdin, flush=True)
            return holder.stdout.readline().strip()

        # The change waits for this lock, so the pause falls inside its transaction.
        ask(f"begin; select id from book where id = {book} for update;")
        change = pool.submit(call, f"/contracts/{contract}/grants", grant_of(rights(), True))
        waiters = "select count(*) from pg_locks where pg_backend_pid() = any(pg_blocking_pids(pid));"
        while ask(waiters) == "0" and not change.done():
            time.sleep(0.05)

        server.send_signal(signal.SIGSTOP)
        try:
            ask("commit; select 1;")
            time.sleep(5)
        finally:
            server.send_signal(signal.SIGCONT)
        assert change.result()[0] == 201, change.result()


def widest_records(codes):
    """Every record is a sublicense of everything, with the longest conditions."""
    book, head, buyer = fully_sublicensed_book(
        codes, first=3, licensee="repeat('📖', 200)", conditions="repeat('📖', 500)"
    )
    last = add_contract(book, "Last", head)
    timed(201, f"/contracts/{last}/grants", grant_of(rights("de"), False))
    refusal = timed(409, f"/contracts/{head}/returns", {"rights": rights("de", "AT", "audio")})
    assert refusal["code"] == "too_many_records"
    amendments = f"/contracts/{head}/amendments"
    assert timed(409, amendments, grant_of(rights("de"), True, 12))["code"] == "too_many_records"
    assert len(timed(201, amendments, grant_of(rights(), True, 12))["changed"]) == 1

    assert timed(200, f"/books/{book}/free")["free"] == []
    assert len(timed(200, f"/books/{book}/blockers")["blockers"]) == MAX_RECORDS
    assert len(timed(200, f"/contracts/{last}/grants")["grants"]) == 1
    reply = timed(201, f"/contracts/{head}/returns", {"rights": rights(territories="AT")})
    assert len(reply["changed"]) == MAX_RECORDS
    assert timed(200, f"/books/{book}/free")["free"] == [rights(territories="AT")]

    timed(201, f"/contracts/{last}/returns", {"rights": rights()})
    body = {"rights": rights(territories="CH"), "buyer": buyer}
    assert len(timed(201, f"/contracts/{head}/resales", body)["changed"]) == MAX_RECORDS
    timed(200, f"/books/{book}/history")


def most_divided_records(codes):
    """Each sublicense has other territories in every language and format, so nothing rejoins."""
    book, head, _ = full_book()
    choose = random.Random(1).sample
    subs = [add_contract(book, f"Sub {n}", head) for n in range(6)]
    rows = [
        f"({sub}, false, 8, '', {array([language])}, "
        f"{array(choose(codes['territories'], 245))}, {array([format])}, {EVERY_DAY})"
        for sub in subs[:5]
        for format in codes["formats"]
        for language in codes["languages"]
    ]
    insert_records("values " + ",".join(rows))

    timed(200, f"/books/{book}/free?under={head}")
    assert len(timed(200, f"/books/{book}/blockers")["blockers"]) == 6
    timed(201, f"/contracts/{subs[0]}/amendments", grant_of(rights(), False, 12))
    timed(201, f"/contracts/{subs[0]}/resales", {"rights": rights(), "buyer": subs[5]})
    reply = timed(201, f"/contracts/{head}/returns", {"rights": rights(territories="AT")})
    assert len(reply["changed"]) == 6


def most_compared_records(codes):
    """The database compares pairs of records, and can't pool these, whose languages all differ."""
    book = add_book()
    head = add_contract(book, "Head")
    languages = f"({array(codes['languages'])}::text[])"
    territories = f"({array(codes['territories'])}::text[])"
    scope = f"""array[{languages}[n % 90 + 1], {languages}[n / 90 + 91]],
        array[{territories}[(n % 90 + n / 90) + 1]], '{{audio}}'::text[], {EVERY_DAY}"""
    insert_records(
        f"""select {head}, true, 8, n, {scope} from added
        union all select id, true, 8, 0, {scope} from added""",
        with_sublicenses(book, head, 1, MAX_RECORDS // 2 - 1),
    )

    timed(201, f"/contracts/{head}/grants", grant_of(rights(formats="ebook"), True))
    assert timed(409, f"/contracts/{head}/amendments", grant_of(rights(), False))["code"] == "blocked"
    assert len(timed(201, f"/contracts/{head}/amendments", grant_of(rights(), True))["changed"]) == 1


def search_an_import():
    """These have no saved keys until the next start, so the server reads each title itself."""
    psql("""
        insert into book (title, author)
        select 'Les Étés  de la Straße ' || n, 'Backlist' from generate_series(1, 100000) n
        union all select repeat('📖', 300), repeat('📖', 300) from generate_series(1, 2000)""")
    assert len(timed(200, "/books?title=STRASSE")["items"]) == 100
    assert len(timed(200, "/books?title=s+de+la+strasse+100000")["items"]) == 1
    assert len(timed(200, f"/books?title={quote('📖' * 300)}")["items"]) == 100


needs_an_admin_token()
with two_servers() as servers:
    all_codes = call("/codes")[1]
    race_entries()
    longest_names()
    race_two_copies(all_codes)
    race_resales(all_codes)
    change_on_a_busy_core(servers[0])
    widest_records(all_codes)
    most_divided_records(all_codes)
    most_compared_records(all_codes)
    search_an_import()
