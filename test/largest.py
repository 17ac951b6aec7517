#!/usr/bin/env python3
"""Runs the built server at its limits: the largest picture, work, page and merges."""
import hashlib
import http.client
import json
import os
import pathlib
import struct
import subprocess
import threading
import time
import urllib.request
import zlib
from concurrent.futures import ThreadPoolExecutor

OPERATOR = "the-operator's-long-token"
MAX_COVER_BYTES = 10 << 20
MAX_EDITIONS = 5_000
MAX_COVERS = 20_000
MAX_LISTED = 200
MAX_ISBNS = 20
MAX_ENTRIES = 50
LARGE_SERIES = 29_000  # With the longest titles, this is nearly all that one change can write.
LONGEST_TEXT = "\N{OPEN BOOK}" * 500

# The largest work's rows take about a quarter of this, so it's a fair limit to run it under.
SMALL_MEMORY = "128M"

# Merging that work rewrites every edition, for which the store needs about 45 MB more. It refuses
# writes once three quarters of its limit is in use.
MERGING_MEMORY = "160M"

local = threading.local()


def longest_id(name):
    return name.ljust(64, "-")


ACME, EMMA = longest_id("acme"), longest_id("emma")
EDITIONS = [longest_id(f"e{i}") for i in range(MAX_EDITIONS)]
BORROWER = EDITIONS[0]
SERIES = [longest_id(name) for name in ["disc", "discworld", "fantasy"]]


def start(**settings):
    environment = dict(os.environ, OPERATOR_TOKEN=OPERATOR, **settings)
    with open("server.log", "ab") as log:
        server = subprocess.Popen(
            [os.environ["PROGRAM"]], env=environment, stdout=subprocess.PIPE, stderr=log
        )
    assert server.stdout.readline(), "the server didn't start"
    return server


def call(status, method, path, key=None, body=None):
    """Sends a request on this thread's connection, checks its status, and returns its body."""
    if not hasattr(local, "connection"):
        local.connection = http.client.HTTPConnection("127.0.0.1", int(os.environ["PORT"]))
    headers = {"authorization": f"Bearer {key}"} if key else {}
    if isinstance(body, dict):
        headers["content-type"], body = "application/json", json.dumps(body)
    local.connection.request(method, path, body, headers)
    reply = local.connection.getresponse()
    data = reply.read()
    assert reply.status == status, (method, path, reply.status, data[:200])
    return json.loads(data) if reply.getheader("content-type") == "application/json" else data


def timed(what, step):
    began = time.monotonic()
    result = step()
    print(f"{what}: {time.monotonic() - began:.3f} s")
    return result


def in_parallel(count, step):
    with ThreadPoolExecutor(32) as pool:
        list(pool.map(step, range(count)))


def png(note, width=60, height=90):
    def chunk(name, data):
        return struct.pack(">I", len(data)) + name + data + struct.pack(">I", zlib.crc32(name + data))

    header = struct.pack(">IIBBBBB", width, height, 8, 0, 0, 0, 0)
    pixels = zlib.compress(bytes((width + 1) * height))
    chunks = [(b"IHDR", header), (b"noTe", note), (b"IDAT", pixels), (b"IEND", b"")]
    return b"\x89PNG\r\n\x1a\n" + b"".join(chunk(*each) for each in chunks)


def new_member(id, kind):
    call(201, "POST", "/members", OPERATOR, {"id": id, "name": id, "kind": kind})
    return call(201, "POST", f"/members/{id}/keys", OPERATOR, {"holder": "a test"})["key"]


def isbns_of(number):
    """Returns as many ISBNs as an edition may have, which no other number gives."""
    bodies = [f"978{number * MAX_ISBNS + i:09}" for i in range(MAX_ISBNS)]
    return [f"{body}{-sum(int(d) * (1, 3)[i % 2] for i, d in enumerate(body)) % 10}" for body in bodies]


def add_edition(status, id, work, isbns=()):
    edition = {"id": id, "work": work, "language": "eng", "format": "print", "version": LONGEST_TEXT}
    call(status, "POST", "/editions", OPERATOR, dict(edition, isbns=isbns))


def only_copy_of(file):
    """Returns the path of the server's copy, once it has deleted any that this one replaced."""
    def is_copy(path):
        try:
            return path.is_file() and path.read_bytes().startswith(file)
        except FileNotFoundError:
            return False

    deadline = time.monotonic() + 60
    while len(copies := list(filter(is_copy, pathlib.Path("data/blobs").iterdir()))) != 1:
        assert time.monotonic() < deadline, copies
        time.sleep(0.1)
    return copies[0]


def check_largest_picture(york, acme):
    isbns = isbns_of(MAX_EDITIONS)
    add_edition(201, "atlas", "atlas", isbns)
    largest = png(os.urandom(MAX_COVER_BYTES - len(png(b""))))
    timed("largest upload", lambda: call(201, "POST", "/editions/atlas/covers", acme, largest))
    path = "/libraries/york/editions/atlas/cover"
    assert timed("largest download", lambda: call(200, "GET", path)) == largest
    assert call(200, "HEAD", path) == b""
    preview = f"/library/covers/atlas/{ACME}/{hashlib.sha256(largest).hexdigest()}"
    assert timed("largest preview", lambda: call(200, "GET", preview, york)) == largest

    # A slow download outlasts its copy on disk, which the repeat replaces.
    with urllib.request.urlopen(f"http://127.0.0.1:{os.environ['PORT']}{path}") as download:
        beginning = download.read(1_000)
        timed("largest repeat", lambda: call(200, "POST", "/editions/atlas/covers", acme, largest))
        only_copy_of(largest)
        assert beginning + download.read() == largest

    only_copy_of(largest).unlink()
    call(503, "GET", path)
    call(503, "GET", preview, york)
    timed("largest restore", lambda: call(200, "POST", "/editions/atlas/covers", acme, largest))
    assert call(200, "GET", path) == largest

    by_isbn = f"/isbns/{isbns[-1]}/covers"
    timed("largest by ISBN", lambda: call(200, "POST", by_isbn, acme, largest))
    assert call(200, "GET", f"/libraries/york/isbns/{isbns[0]}/cover") == largest

    # These keep the readers of each format busy for the whole file.
    padding = MAX_COVER_BYTES - 40
    empty_chunk = struct.pack(">I4sI", 0, b"noTe", zlib.crc32(b"noTe"))
    for slow in [
        b"\xff\xd8" + b"\xff" * padding,
        b"GIF89a\1\0\1\0\0\0\0" + b"!\0\0" * (padding // 3),
        png(b"")[:33] + empty_chunk * (padding // 12),
    ]:
        timed("damaged upload", lambda: call(415, "POST", "/editions/atlas/covers", acme, slow))

    # The orientation is the last tag that fits in an EXIF block, and more blocks fill the file.
    tags = bytes(12 * 5_458) + struct.pack(">HHIHH", 0x0112, 3, 1, 6, 0)
    block = b"Exif\0\0MM" + struct.pack(">HIH", 42, 8, len(tags) // 12) + tags
    exif = struct.pack(">HH", 0xFFE1, len(block) + 2) + block
    rest = bytes.fromhex("ffc0 000b 08 0258 0384 01011100 ffda 0008 010100003f00 7f ffd9")
    photo = b"\xff\xd8" + exif * (padding // len(exif)) + rest
    call(201, "POST", "/works", OPERATOR, {"id": "album", "title": "Album"})
    add_edition(201, "album", "album")
    added = timed("largest photo", lambda: call(201, "POST", "/editions/album/covers", acme, photo))
    assert (added["width"], added["height"]) == (600, 900)
    return largest


def check_largest_work(york, acme):
    def add(i):
        add_edition(201, EDITIONS[i], EMMA, isbns_of(i))

    timed("editions", lambda: in_parallel(MAX_EDITIONS, add))
    add_edition(409, "one-more", EMMA)

    # One edition is left to borrow. Half of the covers are one file, and the rest all differ.
    def upload(i):
        file = png(b"shared") if i < MAX_COVERS // 2 else png(str(i).encode())
        source = york if i < MAX_EDITIONS else acme
        edition = 1 + i % (MAX_EDITIONS - 1)
        if i in (MAX_EDITIONS - 1, MAX_COVERS // 2 - 1):
            file = png(str(i).encode(), 120, 180 + i % 7)
        call(201, "POST", f"/editions/{EDITIONS[edition]}/covers", source, file)

    timed("covers", lambda: in_parallel(MAX_COVERS, upload))
    call(409, "POST", f"/editions/{BORROWER}/covers", acme, png(b"one more"))

    label = timed("label", lambda: call(200, "GET", f"/libraries/york/editions/{BORROWER}/label"))
    assert (label["match"], label["width"]) == ("borrowed", 120)
    timed("64 readers", lambda: in_parallel(64, lambda _: call(200, "GET", label["image"])))
    path = f"/library/explanations/{BORROWER}?limit=500"
    assert timed("explanation", lambda: call(200, "GET", path, york))["total"] == MAX_COVERS
    shared = hashlib.sha256(png(b"shared")).hexdigest()
    timed("pin", lambda: call(200, "PUT", f"/library/pins/{BORROWER}", york, {"file": shared}))
    timed("correction", lambda: call(200, "PATCH", f"/works/{EMMA}", OPERATOR, {"title": "Emma"}))

    path = "/editions/atlas/covers"
    assert timed("judgment", lambda: call(201, "POST", path, acme, png(b"shared")))["is_placeholder"]
    assert call(200, "GET", f"/libraries/york/editions/{BORROWER}/label") == label

    # Readers get this file at the end, in check_largest_overrides.
    only_copy_of(png(b"shared")).unlink()
    timed("widest restore", lambda: call(200, "POST", path, acme, png(b"shared")))

    # Moving an edition away makes room for a cover, and it can't come back until that's withdrawn.
    call(200, "PATCH", f"/editions/{EDITIONS[9]}", OPERATOR, {"work": "atlas"})
    added = call(201, "POST", f"/editions/{BORROWER}/covers", acme, png(b"one more"))
    call(409, "PATCH", f"/editions/{EDITIONS[9]}", OPERATOR, {"work": EMMA})
    call(204, "DELETE", f"/editions/{BORROWER}/covers/{ACME}/{added['file']}", acme)
    call(200, "PATCH", f"/editions/{EDITIONS[9]}", OPERATOR, {"work": EMMA})


def check_largest_overrides(york):
    """Calls each route that weighs the whole work, with all else that it reads at its largest."""
    others = [longest_id(f"other{i}") for i in range(2 * MAX_LISTED)]
    for id in others:
        call(201, "POST", "/members", OPERATOR, {"id": id, "name": id, "kind": "supplier"})
        call(201, "POST", "/works", york, {"id": id, "title": id})
    policy = {"preferred_sources": others[:MAX_LISTED], "blocked_sources": others[MAX_LISTED:]}
    call(200, "PATCH", "/library/policy", york, policy)
    shared = hashlib.sha256(png(b"shared")).hexdigest()
    ruling = {"verdict": "cleared", "works": others[1:MAX_LISTED] + [EMMA], "note": LONGEST_TEXT}
    call(200, "PUT", f"/library/rulings/{shared}", york, ruling)

    timed("slowest pin", lambda: call(200, "PUT", f"/library/pins/{BORROWER}", york, {"file": shared}))
    path = f"/libraries/york/editions/{BORROWER}"
    assert timed("slowest cover", lambda: call(200, "GET", f"{path}/cover")) == png(b"shared")
    assert timed("slowest label", lambda: call(200, "GET", f"{path}/label"))["file"] == shared
    path = f"/library/explanations/{BORROWER}?limit=500"
    explanation = timed("slowest explanation", lambda: call(200, "GET", path, york))
    assert explanation["total"] == MAX_COVERS

    def look_at(i):
        entry = explanation["covers"][i]
        assert hashlib.sha256(call(200, "GET", entry["image"], york)).hexdigest() == entry["file"]

    timed("500 previews", lambda: in_parallel(500, look_at))


def get_largest_page():
    """Asks for 50 editions of the largest work."""
    isbns = ",".join(isbns_of(i)[-1] for i in range(MAX_ENTRIES))
    return call(200, "GET", f"/libraries/york/labels?isbns={isbns}")["items"]


def check_slowest_page():
    items = timed("slowest page", get_largest_page)
    assert [item["edition"] for item in items] == EDITIONS[:MAX_ENTRIES]
    for i in [0, 1, MAX_ENTRIES - 1]:
        label = call(200, "GET", f"/libraries/york/editions/{EDITIONS[i]}/label")
        assert items[i]["label"] == label
        assert call(200, "GET", f"/libraries/york/isbns/{isbns_of(i)[0]}/label") == label


def merge(status, kind, id, into):
    return call(status, "POST", f"/{kind}/{id}/merge", OPERATOR, {"into": into})


def work_of(edition):
    return call(200, "GET", f"/editions/{edition}", OPERATOR)["work"]


def check_largest_merges(acme):
    """Merges the largest work, and takes it to each of its limits and past them."""
    twin, pair, spare = longest_id("twin"), "pair", "spare"
    for work in [twin, pair, spare]:
        call(201, "POST", "/works", OPERATOR, {"id": work, "title": work})
    label = call(200, "GET", f"/libraries/york/editions/{EDITIONS[1]}/label")
    assert timed("largest merge", lambda: merge(200, "works", EMMA, twin)) == {"moved": MAX_EDITIONS}
    assert call(200, "GET", f"/works/{EMMA}/editions", OPERATOR)["items"] == []

    def check_refused():
        members = call(200, "GET", "/members?limit=500", OPERATOR)
        for id, into in [(pair, twin), (twin, pair)]:
            timed("refused merge", lambda: merge(409, "works", id, into))
        assert [work_of(id) for id in ["p1", "p2", EDITIONS[1]]] == [pair, pair, twin]
        assert call(200, "GET", "/libraries/york/editions/p1/cover") == png(b"p1")
        assert call(200, "GET", f"/libraries/york/editions/{EDITIONS[1]}/label")["file"] == label["file"]
        assert call(200, "GET", "/members?limit=500", OPERATOR) == members

    # Two editions don't fit in a work of 4,999, though there's room for their covers.
    for id in ["p1", "p2"]:
        add_edition(201, id, pair)
    call(201, "POST", "/editions/p1/covers", acme, png(b"p1"))
    call(200, "PATCH", f"/editions/{EDITIONS[9]}", OPERATOR, {"work": spare})
    check_refused()

    # They fit in one of 4,998, unless they have a cover too many.
    call(200, "PATCH", f"/editions/{EDITIONS[10]}", OPERATOR, {"work": spare})
    room = sum(len(call(200, "GET", f"/editions/{id}/covers", acme)["items"]) for id in EDITIONS[9:11])
    for i in range(room):
        last = call(201, "POST", "/editions/p2/covers", acme, png(f"p2 {i}".encode()))
    check_refused()
    call(204, "DELETE", f"/editions/p2/covers/{ACME}/{last['file']}", acme)
    assert merge(200, "works", pair, twin) == {"moved": 2}
    assert [work_of(id) for id in ["p1", "p2"]] == [twin, twin]


def check_largest_series():
    for id in SERIES:
        call(201, "POST", "/series", OPERATOR, {"id": id, "title": id})

    def add_work(i, series):
        work = {"id": longest_id(f"w{i}"), "title": LONGEST_TEXT, "series": series}
        call(201, "POST", "/works", OPERATOR, work)

    in_parallel(LARGE_SERIES, lambda i: add_work(i, SERIES[0]))
    assert timed("series merge", lambda: merge(200, "series", *SERIES[:2])) == {"moved": LARGE_SERIES}

    in_parallel(LARGE_SERIES // 8, lambda i: add_work(LARGE_SERIES + i, SERIES[1]))
    timed("refused series merge", lambda: merge(413, "series", *SERIES[1:]))
    assert call(200, "GET", f"/works/{longest_id('w0')}", OPERATOR)["series"] == SERIES[1]
    assert call(200, "GET", f"/series/{SERIES[1]}", OPERATOR)["merged_into"] is None


def restart(server, **settings):
    server.kill()
    server.wait()
    del local.connection
    return timed("restart", lambda: start(**settings))


def main():
    server = start()
    try:
        york, acme = new_member("york", "library"), new_member(ACME, "supplier")
        for work in ["atlas", EMMA]:
            call(201, "POST", "/works", york, {"id": work, "title": work})
        largest = check_largest_picture(york, acme)
        check_largest_work(york, acme)
        timed("4 pages", lambda: in_parallel(4, lambda _: get_largest_page()))

        server = restart(server, STET_MEMORY=SMALL_MEMORY)
        assert call(200, "GET", "/libraries/york/editions/atlas/cover") == largest
        check_largest_overrides(york)
        check_slowest_page()

        server = restart(server, STET_MEMORY=MERGING_MEMORY)
        check_largest_merges(acme)

        server = restart(server)
        check_largest_series()
        server.terminate()
        assert server.wait(60) == 0, "the server didn't stop cleanly"
    finally:
        server.kill()


if __name__ == "__main__":
    main()
