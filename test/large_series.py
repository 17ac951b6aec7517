#!/usr/bin/env python3
"""Merges large series in the built server. Each check has a server of its own.

slow/largest_merges.py has larger ones, which take too long to add.
"""
from harness import (
    LONGEST_TEXT, OPERATOR, Server, add_ordinary_works, add_series, call, holder_of, in_parallel,
    longest_id, merge, new_member, series_of, timed,
)

ORDINARY_WORKS = 150_000  # These take a development build more than a request's usual CPU time.
LONGEST_WORKS = 29_000  # With the longest titles, this is nearly all that one change can write.


def check_ordinary_series():
    with Server():
        add_series("a", "b")
        add_ordinary_works(new_member("york", "library"), "a", ORDINARY_WORKS)
        assert timed("merge", lambda: merge(200, "series", "a", "b")) == {"moved": ORDINARY_WORKS}
        assert series_of("w1", f"w{ORDINARY_WORKS}") == ["b", "b"]


def check_series_with_longest_titles():
    disc, discworld, fantasy = map(longest_id, ["disc", "discworld", "fantasy"])

    def add_work(i, series):
        work = {"id": longest_id(f"w{i}"), "title": LONGEST_TEXT, "series": series}
        call(201, "POST", "/works", OPERATOR, work)

    with Server() as server:
        add_series(disc, discworld, fantasy)
        in_parallel(LONGEST_WORKS, lambda i: add_work(i, disc))
        merged = timed("series merge", lambda: merge(200, "series", disc, discworld))
        assert merged == {"moved": LONGEST_WORKS}

        in_parallel(LONGEST_WORKS // 8, lambda i: add_work(LONGEST_WORKS + i, discworld))
        timed("refused series merge", lambda: merge(413, "series", discworld, fantasy))
        assert series_of(longest_id("w0")) == [discworld] and holder_of("series", discworld) is None
        server.stop_cleanly()


check_ordinary_series()
check_series_with_longest_titles()
