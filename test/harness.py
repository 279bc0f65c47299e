"""Starts two copies of the built server for a script, and calls them."""
import itertools
import json
import os
import subprocess
import time
import urllib.error
import urllib.request
from contextlib import contextmanager

TOKEN = "the-admin-token-for-this-script"
PORTS = [int(os.environ["PORT"]), int(os.environ["PORT"]) + 1]
MAX_RECORDS = 5000
EVERY_DAY = "date '1900-01-01', date '9999-12-31'"
volumes = itertools.count(1)
http = urllib.request.build_opener(urllib.request.ProxyHandler({}))


def call(path, body=None, port=PORTS[0]):
    request = urllib.request.Request(
        f"http://127.0.0.1:{port}{path}",
        None if body is None else json.dumps(body).encode(),
        {"authorization": f"Bearer {TOKEN}", "content-type": "application/json"},
    )
    try:
        with http.open(request, timeout=60) as reply:
            return reply.status, json.load(reply)
    except urllib.error.HTTPError as refusal:
        return refusal.code, json.load(refusal)


def timed(expected, path, body=None):
    began = time.monotonic()
    status, reply = call(path, body)
    print(f"{time.monotonic() - began:5.2f} s  {status} {path}", flush=True)
    assert status == expected, reply
    return reply


def wait_until_ready(port):
    for _ in range(300):
        try:
            if call("/codes", port=port)[0] == 200:
                return
        except OSError:
            pass
        time.sleep(0.1)
    raise AssertionError("the server didn't start")


def add_book():
    return call("/books", {"title": f"Volume {next(volumes)}", "author": "Ida Marsh"})[1]["id"]


def add_contract(book, name, under=None):
    body = {"reference": name, "licensee": name, "under": under}
    return call(f"/books/{book}/contracts", body)[1]["id"]


def rights(languages="*", territories="*", formats="*"):
    return {"languages": [languages], "territories": [territories], "formats": [formats]}


def grant_of(scope, exclusive, royalty=8):
    """The body of a grant or an amendment."""
    return {"rights": scope, "terms": {"exclusive": exclusive, "royalty_percent": royalty}}


def psql(statement):
    command = ["psql", "-q", "-v", "ON_ERROR_STOP=1", os.environ["DATABASE_URL"]]
    subprocess.run(command, input=statement, text=True, check=True)


def array(codes):
    return "'{" + ",".join(codes) + "}'"


def insert_records(rows, with_clause=""):
    """Saves records by hand. `rows` is a `select` or a `values` that has these columns."""
    psql(f"""
        {with_clause}
        insert into grant_record (contract_id, exclusive, royalty_percent, conditions,
          languages, territories, formats, first_day, last_day)
        {rows}""")


def with_sublicenses(book, head, first, last, licensee="n"):
    """A `with` that adds a contract under `head` for each number n, as `added (id, n)`."""
    return f"""
        with added as (
          insert into contract (book_id, reference, licensee, above)
          select {book}, n, {licensee}, '{{{head}}}' from generate_series({first}, {last}) n
          returning id, reference::int as n)"""


def full_book():
    """Returns a book with one exclusive grant of everything, and an empty contract beside it."""
    book = add_book()
    head, buyer = add_contract(book, "Head"), add_contract(book, "Buyer")
    timed(201, f"/contracts/{head}/grants", grant_of(rights(), True))
    return book, head, buyer


def fully_sublicensed_book(codes, first, days=EVERY_DAY, licensee="n", conditions="''"):
    """Gives a `full_book` a sublicense of every code for each n from `first` to MAX_RECORDS.

    The days, the licensee and the conditions are SQL, which may use n.
    """
    book, head, buyer = full_book()
    insert_records(
        f"""select id, false, 8, {conditions}, {array(codes["languages"])},
          {array(codes["territories"])}, {array(codes["formats"])}, {days} from added""",
        with_sublicenses(book, head, first, MAX_RECORDS, licensee),
    )
    return book, head, buyer


@contextmanager
def two_servers():
    servers = [
        subprocess.Popen(
            [os.environ["PROGRAM"]],
            env={**os.environ, "ADMIN_TOKEN": TOKEN, "PORT": str(port)},
            stderr=open(f"server-{port}.log", "w"),
        )
        for port in PORTS
    ]
    try:
        for port in PORTS:
            wait_until_ready(port)
        yield servers
    except BaseException:
        print("".join(open(f"server-{PORTS[0]}.log").readlines()[-10:]))
        raise
    finally:
        for server in servers:
            server.terminate()
            server.wait()
