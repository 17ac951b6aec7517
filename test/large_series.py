#!/usr/bin/env python3
"""Merges a series that takes a development build more than a request's usual CPU time.

slow/largest_merges.py has larger ones, which take too long to add.
"""
import json
import os
import re
import socket

from largest import OPERATOR, call, in_parallel, merge, new_member, start, timed

CONNECTIONS = 32
BATCH = 100


def post_many(status, count, request, key=OPERATOR):
    """Posts each `request(i)`, which is a path and a body, without waiting for every reply."""
    def encode(path, body):
        text = json.dumps(body)
        return (
            f"POST {path} HTTP/1.1\r\nhost: 127.0.0.1\r\nauthorization: Bearer {key}\r\n"
            f"content-type: application/json\r\ncontent-length: {len(text)}\r\n\r\n{text}"
        ).encode()

    def send_share(first):
        share = range(first, count, CONNECTIONS)
        with socket.create_connection(("127.0.0.1", int(os.environ["PORT"]))) as connection:
            for at in range(0, len(share), BATCH):
                batch, replies = share[at : at + BATCH], b""
                connection.sendall(b"".join(encode(*request(i)) for i in batch))
                while replies.count(b"}") < len(batch):  # Each reply is one flat object.
                    chunk = connection.recv(1 << 16)
                    assert chunk, replies[-500:]
                    replies += chunk
                statuses = re.findall(rb"HTTP/1.1 (\d+)", replies)
                assert statuses == [b"%d" % status] * len(batch), replies[-500:]

    in_parallel(CONNECTIONS, send_share)


def add_series(*ids):
    for id in ids:
        call(201, "POST", "/series", OPERATOR, {"id": id, "title": id})


def series_of(*works):
    return [call(200, "GET", f"/works/{id}", OPERATOR)["series"] for id in works]


def check_ordinary_series(library, count):
    add_series("a", "b")
    work = lambda i: ("/works", {"id": f"w{i + 1}", "title": f"Title {i + 1}", "series": "a"})
    timed("works", lambda: post_many(201, count, work, library))
    assert timed("merge", lambda: merge(200, "series", "a", "b")) == {"moved": count}
    assert series_of("w1", f"w{count}") == ["b", "b"]


def main():
    server = start()
    try:
        check_ordinary_series(new_member("york", "library"), 150_000)
    finally:
        server.kill()


if __name__ == "__main__":
    main()
