#!/usr/bin/env python3
"""Runs the built server with the largest work that it takes.

The work is built once. Each check gets its own copy of that data, so none depends on another.
"""
import hashlib
from collections import namedtuple

from harness import (
    LONGEST_TEXT, OPERATOR, Server, add_edition, add_works, call, in_parallel, isbns_of, largest_png,
    longest_id, merge, new_member, png, timed,
)

MAX_EDITIONS = 5_000
MAX_COVERS = 20_000
MAX_LISTED = 200
MAX_ENTRIES = 50

# The largest work's rows take about a quarter of this, so it's a fair limit to run it under.
SMALL_MEMORY = "128M"

# Merging that work rewrites every edition, for which the store needs about 45 MB more. It refuses
# writes once three quarters of its limit is in use. Under 128 MB, `check_merges` passes about half
# of the time, and it has failed under as much as 137 MB.
MERGING_MEMORY = "140M"

ACME, EMMA = longest_id("acme"), longest_id("emma")
EDITIONS = [longest_id(f"e{i}") for i in range(MAX_EDITIONS)]
BORROWER = EDITIONS[0]  # This is the one edition with no cover of its own.
SHARED = png(b"shared")  # Half of the covers are this file, and the rest all differ.
SHARED_HASH = hashlib.sha256(SHARED).hexdigest()
ATLAS_COVER = largest_png()

# The stopped server whose data the checks copy, and the keys of its two members.
Catalog = namedtuple("Catalog", "server york acme")


def build_catalog():
    """Gives Emma all the editions and covers that it may have, and Atlas the largest picture."""
    with Server() as server:
        york, acme = new_member("york", "library"), new_member(ACME, "supplier")
        add_works("atlas", EMMA, key=york)
        add_edition(201, "atlas", "atlas", isbns_of(MAX_EDITIONS))
        call(201, "POST", "/editions/atlas/covers", acme, ATLAS_COVER)

        def add(i):
            add_edition(201, EDITIONS[i], EMMA, isbns_of(i))

        def upload(i):
            file = SHARED if i < MAX_COVERS // 2 else png(str(i).encode())
            source = york if i < MAX_EDITIONS else acme
            edition = 1 + i % (MAX_EDITIONS - 1)
            if i in (MAX_EDITIONS - 1, MAX_COVERS // 2 - 1):
                file = png(str(i).encode(), 120, 180 + i % 7)
            call(201, "POST", f"/editions/{EDITIONS[edition]}/covers", source, file)

        timed("editions", lambda: in_parallel(MAX_EDITIONS, add))
        timed("covers", lambda: in_parallel(MAX_COVERS, upload))
    return Catalog(server, york, acme)


def judge_shared_file(acme):
    added = timed("judgment", lambda: call(201, "POST", "/editions/atlas/covers", acme, SHARED))
    assert added["is_placeholder"]


def set_largest_overrides(york):
    """Gives York the longest policy, and has it clear and pin the shared file, once that's judged."""
    others = [longest_id(f"other{i}") for i in range(2 * MAX_LISTED)]
    for id in others:
        call(201, "POST", "/members", OPERATOR, {"id": id, "name": id, "kind": "supplier"})
    add_works(*others, key=york)
    policy = {"preferred_sources": others[:MAX_LISTED], "blocked_sources": others[MAX_LISTED:]}
    call(200, "PATCH", "/library/policy", york, policy)
    ruling = {"verdict": "cleared", "works": others[1:MAX_LISTED] + [EMMA], "note": LONGEST_TEXT}
    call(200, "PUT", f"/library/rulings/{SHARED_HASH}", york, ruling)
    timed("slowest pin", lambda: pin_shared_file(york))


def pin_shared_file(york):
    call(200, "PUT", f"/library/pins/{BORROWER}", york, {"file": SHARED_HASH})


def cover_of(edition):
    return call(200, "GET", f"/libraries/york/editions/{edition}/cover")


def label_of(edition):
    return call(200, "GET", f"/libraries/york/editions/{edition}/label")


def explain_borrower(york):
    return call(200, "GET", f"/library/explanations/{BORROWER}?limit=500", york)


def get_largest_page():
    """Asks for 50 editions of the largest work."""
    isbns = ",".join(isbns_of(i)[-1] for i in range(MAX_ENTRIES))
    return call(200, "GET", f"/libraries/york/labels?isbns={isbns}")["items"]


def work_of(edition):
    return call(200, "GET", f"/editions/{edition}", OPERATOR)["work"]


def check_limits(catalog):
    acme = catalog.acme
    with Server(copy_of=catalog.server):
        add_edition(409, "one-more", EMMA)
        call(409, "POST", f"/editions/{BORROWER}/covers", acme, png(b"one more"))

        # Moving an edition away makes room for a cover, and it can't come back until that's gone.
        call(200, "PATCH", f"/editions/{EDITIONS[9]}", OPERATOR, {"work": "atlas"})
        added = call(201, "POST", f"/editions/{BORROWER}/covers", acme, png(b"one more"))
        call(409, "PATCH", f"/editions/{EDITIONS[9]}", OPERATOR, {"work": EMMA})
        call(204, "DELETE", f"/editions/{BORROWER}/covers/{ACME}/{added['file']}", acme)
        call(200, "PATCH", f"/editions/{EDITIONS[9]}", OPERATOR, {"work": EMMA})


def check_choices(catalog):
    """Calls each route that weighs the whole work, under the default policy."""
    with Server(copy_of=catalog.server):
        label = timed("label", lambda: label_of(BORROWER))
        assert (label["match"], label["width"]) == ("borrowed", 120)
        timed("64 readers", lambda: in_parallel(64, lambda _: call(200, "GET", label["image"])))
        assert timed("explanation", lambda: explain_borrower(catalog.york))["total"] == MAX_COVERS
        timed("pin", lambda: pin_shared_file(catalog.york))
        timed("correction", lambda: call(200, "PATCH", f"/works/{EMMA}", OPERATOR, {"title": "Emma"}))
        judge_shared_file(catalog.acme)
        assert label_of(BORROWER) == label
        timed("4 pages", lambda: in_parallel(4, lambda _: get_largest_page()))


def check_widest_restore(catalog):
    """One upload for another book restores a file for all of its covers, and that outlasts a kill."""
    with Server(copy_of=catalog.server) as server:
        judge_shared_file(catalog.acme)
        server.only_copy_of(SHARED).unlink()
        path = "/editions/atlas/covers"
        timed("widest restore", lambda: call(200, "POST", path, catalog.acme, SHARED))

        server.restart()
        call(200, "PUT", f"/library/rulings/{SHARED_HASH}", catalog.york, {"verdict": "cleared"})
        pin_shared_file(catalog.york)
        assert cover_of(BORROWER) == SHARED


def check_slowest_choices(catalog):
    """Calls those routes again in little memory, with all else that they read at its largest."""
    york = catalog.york
    with Server(copy_of=catalog.server) as server:
        judge_shared_file(catalog.acme)
        server.restart(memory=SMALL_MEMORY)
        assert cover_of("atlas") == ATLAS_COVER
        set_largest_overrides(york)
        assert timed("slowest cover", lambda: cover_of(BORROWER)) == SHARED
        assert timed("slowest label", lambda: label_of(BORROWER))["file"] == SHARED_HASH
        explanation = timed("slowest explanation", lambda: explain_borrower(york))
        assert explanation["total"] == MAX_COVERS

        def look_at(i):
            entry = explanation["covers"][i]
            assert hashlib.sha256(call(200, "GET", entry["image"], york)).hexdigest() == entry["file"]

        timed("500 previews", lambda: in_parallel(500, look_at))

        items = timed("slowest page", get_largest_page)
        assert [item["edition"] for item in items] == EDITIONS[:MAX_ENTRIES]
        for i in [0, 1, MAX_ENTRIES - 1]:
            label = label_of(EDITIONS[i])
            assert items[i]["label"] == label
            assert call(200, "GET", f"/libraries/york/isbns/{isbns_of(i)[0]}/label") == label


def check_merges(catalog):
    """Merges the work in little memory, and takes its holder to each of its limits and past them."""
    acme = catalog.acme
    twin, pair, spare = longest_id("twin"), "pair", "spare"
    with Server(copy_of=catalog.server) as server:
        judge_shared_file(acme)
        set_largest_overrides(catalog.york)
        server.restart(memory=MERGING_MEMORY)
        add_works(twin, pair, spare)
        label = label_of(EDITIONS[1])
        merged = timed("largest merge", lambda: merge(200, "works", EMMA, twin))
        assert merged == {"moved": MAX_EDITIONS}
        assert call(200, "GET", f"/works/{EMMA}/editions", OPERATOR)["items"] == []

        def check_refused():
            members = call(200, "GET", "/members?limit=500", OPERATOR)
            for id, into in [(pair, twin), (twin, pair)]:
                timed("refused merge", lambda: merge(409, "works", id, into))
            assert [work_of(id) for id in ["p1", "p2", EDITIONS[1]]] == [pair, pair, twin]
            assert cover_of("p1") == png(b"p1")
            assert label_of(EDITIONS[1])["file"] == label["file"]
            assert call(200, "GET", "/members?limit=500", OPERATOR) == members

        # Two editions don't fit in a work of 4,999, though there's room for their covers.
        for id in ["p1", "p2"]:
            add_edition(201, id, pair)
        call(201, "POST", "/editions/p1/covers", acme, png(b"p1"))
        call(200, "PATCH", f"/editions/{EDITIONS[9]}", OPERATOR, {"work": spare})
        check_refused()

        # They fit in one of 4,998, unless they have a cover too many.
        call(200, "PATCH", f"/editions/{EDITIONS[10]}", OPERATOR, {"work": spare})
        moved_away = [call(200, "GET", f"/editions/{id}/covers", acme) for id in EDITIONS[9:11]]
        for i in range(sum(len(covers["items"]) for covers in moved_away)):
            last = call(201, "POST", "/editions/p2/covers", acme, png(f"p2 {i}".encode()))
        check_refused()
        call(204, "DELETE", f"/editions/p2/covers/{ACME}/{last['file']}", acme)
        assert merge(200, "works", pair, twin) == {"moved": 2}
        assert [work_of(id) for id in ["p1", "p2"]] == [twin, twin]



def main():
    catalog = build_catalog()
    check_limits(catalog)
    check_choices(catalog)
    check_widest_restore(catalog)
    check_slowest_choices(catalog)
    check_merges(catalog)


main()
