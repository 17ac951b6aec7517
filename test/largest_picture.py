#!/usr/bin/env python3
"""Sends the built server the largest pictures that it takes. Each check has a server of its own."""
import hashlib
import struct
import urllib.request
import zlib

from harness import (
    MAX_COVER_BYTES, PORT, Server, add_edition, add_works, call, isbns_of, largest_png, longest_id,
    new_member, png, timed,
)

ACME = longest_id("acme")
ISBNS = isbns_of(0)
UPLOAD = "/editions/atlas/covers"
PADDING = MAX_COVER_BYTES - 40


def add_atlas():
    """Adds one book with no cover, and returns Acme's key."""
    add_works("atlas")
    add_edition(201, "atlas", "atlas", ISBNS)
    return new_member(ACME, "supplier")


def check_largest_picture():
    with Server() as server:
        york, acme = new_member("york", "library"), add_atlas()
        largest = largest_png()
        timed("largest upload", lambda: call(201, "POST", UPLOAD, acme, largest))
        path = "/libraries/york/editions/atlas/cover"
        assert timed("largest download", lambda: call(200, "GET", path)) == largest
        assert call(200, "HEAD", path) == b""
        preview = f"/library/covers/atlas/{ACME}/{hashlib.sha256(largest).hexdigest()}"
        assert timed("largest preview", lambda: call(200, "GET", preview, york)) == largest

        # A slow download outlasts its copy on disk, which the repeat replaces.
        with urllib.request.urlopen(f"http://127.0.0.1:{PORT}{path}") as download:
            beginning = download.read(1_000)
            timed("largest repeat", lambda: call(200, "POST", UPLOAD, acme, largest))
            server.only_copy_of(largest)
            assert beginning + download.read() == largest

        server.only_copy_of(largest).unlink()
        call(503, "GET", path)
        call(503, "GET", preview, york)
        timed("largest restore", lambda: call(200, "POST", UPLOAD, acme, largest))
        assert call(200, "GET", path) == largest

        by_isbn = f"/isbns/{ISBNS[-1]}/covers"
        timed("largest by ISBN", lambda: call(200, "POST", by_isbn, acme, largest))
        assert call(200, "GET", f"/libraries/york/isbns/{ISBNS[0]}/cover") == largest
        server.restart()
        assert call(200, "GET", path) == largest


def check_slowest_refusals():
    """These keep the readers of each format busy for the whole file."""
    empty_chunk = struct.pack(">I4sI", 0, b"noTe", zlib.crc32(b"noTe"))
    with Server():
        acme = add_atlas()
        for slow in [
            b"\xff\xd8" + b"\xff" * PADDING,
            b"GIF89a\1\0\1\0\0\0\0" + b"!\0\0" * (PADDING // 3),
            png(b"")[:33] + empty_chunk * (PADDING // 12),
        ]:
            timed("damaged upload", lambda: call(415, "POST", UPLOAD, acme, slow))


def check_largest_photo():
    """The orientation is the last tag that fits in an EXIF block, and more blocks fill the file."""
    tags = bytes(12 * 5_458) + struct.pack(">HHIHH", 0x0112, 3, 1, 6, 0)
    block = b"Exif\0\0MM" + struct.pack(">HIH", 42, 8, len(tags) // 12) + tags
    exif = struct.pack(">HH", 0xFFE1, len(block) + 2) + block
    rest = bytes.fromhex("ffc0 000b 08 0258 0384 01011100 ffda 0008 010100003f00 7f ffd9")
    photo = b"\xff\xd8" + exif * (PADDING // len(exif)) + rest
    with Server():
        acme = add_atlas()
        added = timed("largest photo", lambda: call(201, "POST", UPLOAD, acme, photo))
        assert (added["width"], added["height"]) == (600, 900)


check_largest_picture()
check_slowest_refusals()
check_largest_photo()
