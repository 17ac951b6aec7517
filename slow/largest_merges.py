#!/usr/bin/env python3
"""Checks that only its size limits a merge, however many rows it has. It takes about 5 minutes.

Run it in an empty folder, with the built server's path in PROGRAM and a free port in PORT. The
2,000,000 works are added once, and each check that needs them gets its own copy of that data.
"""
import pathlib
import sys

sys.path.append(str(pathlib.Path(__file__).resolve().parent.parent / "test"))
from harness import (
    Server, add_ordinary_works, add_series, holder_of, longest_id, merge, new_member, post_many,
    series_of, timed,
)

ORDINARY_WORKS = 300_000
MAX_RECORDS = 2_000_000  # for one member
MERGED_WORKS = 500_000


def check_ordinary_series():
    with Server():
        add_series("a", "b")
        add_ordinary_works(new_member("hull", "library"), "a", ORDINARY_WORKS)
        assert timed("merge", lambda: merge(200, "series", "a", "b")) == {"moved": ORDINARY_WORKS}
        assert series_of("w1", f"w{ORDINARY_WORKS}") == ["b", "b"]


def build_most_works():
    """Returns a stopped server in which series c has the works 0, 1, 2 and so on."""
    with Server() as server:
        york = new_member("york", "library")
        add_series("c")
        work = lambda i: ("/works", {"id": str(i), "title": "T", "series": "c"})
        timed("works", lambda: post_many(201, MAX_RECORDS, work, york))
    return server


def check_work_with_many_merges(most_works):
    """Each work that was merged into this one gets a new holder."""
    with Server(copy_of=most_works):
        post_many(200, MERGED_WORKS, lambda i: (f"/works/{i + 2}/merge", {"into": "0"}))
        assert timed("work merge", lambda: merge(200, "works", "0", "1")) == {"moved": 0}
        assert {holder_of("works", id) for id in [0, 2, MERGED_WORKS + 1]} == {"1"}


def check_series_with_most_works(most_works):
    """These rows fit in one change, unless each has to hold the longest id."""
    ends = [0, MAX_RECORDS - 1]
    with Server(copy_of=most_works):
        add_series("d", longest_id("long"))
        timed("refused merge", lambda: merge(413, "series", "c", longest_id("long")))
        assert series_of(*ends) == ["c", "c"] and holder_of("series", "c") is None
        assert timed("series merge", lambda: merge(200, "series", "c", "d")) == {"moved": MAX_RECORDS}
        assert series_of(*ends) == ["d", "d"] and holder_of("series", "c") == "d"


def main():
    check_ordinary_series()
    most_works = build_most_works()
    check_work_with_many_merges(most_works)
    check_series_with_most_works(most_works)


main()
