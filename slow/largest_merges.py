#!/usr/bin/env python3
"""Checks that only its size limits a merge, however many rows it has. It takes about 5 minutes.

Run it in an empty folder, with the built server's path in PROGRAM and a free port in PORT.
"""
import pathlib
import sys

sys.path.append(str(pathlib.Path(__file__).resolve().parent.parent / "test"))
from large_series import add_series, check_ordinary_series, post_many, series_of
from largest import OPERATOR, call, longest_id, merge, new_member, start, timed

MAX_RECORDS = 2_000_000  # for one member
MERGED_WORKS = 500_000


def holder_of(kind, id):
    return call(200, "GET", f"/{kind}/{id}", OPERATOR)["merged_into"]


def check_work_with_many_merges():
    """Each work that was merged into this one gets a new holder."""
    post_many(200, MERGED_WORKS, lambda i: (f"/works/{i + 2}/merge", {"into": "0"}))
    assert timed("work merge", lambda: merge(200, "works", "0", "1")) == {"moved": 0}
    assert {holder_of("works", id) for id in [0, 2, MERGED_WORKS + 1]} == {"1"}


def check_series_with_most_works():
    """These rows fit in one change, unless each has to hold the longest id."""
    ends = [0, MAX_RECORDS - 1]
    timed("refused merge", lambda: merge(413, "series", "c", longest_id("long")))
    assert series_of(*ends) == ["c", "c"] and holder_of("series", "c") is None
    assert timed("series merge", lambda: merge(200, "series", "c", "d")) == {"moved": MAX_RECORDS}
    assert series_of(*ends) == ["d", "d"] and holder_of("series", "c") == "d"


def main():
    server = start()
    try:
        check_ordinary_series(new_member("hull", "library"), 300_000)
        york = new_member("york", "library")
        add_series("c", "d", longest_id("long"))
        work = lambda i: ("/works", {"id": str(i), "title": "T", "series": "c"})
        timed("works", lambda: post_many(201, MAX_RECORDS, work, york))
        check_work_with_many_merges()
        check_series_with_most_works()
    finally:
        server.kill()


main()
