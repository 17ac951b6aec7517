"""Starts the built server and talks to it, for the scripts here and in slow/.

It has no checks of its own, and no #! line, so `stet test --scripts` doesn't run it.
"""
import http.client
import json
import os
import pathlib
import re
import shutil
import socket
import struct
import subprocess
import tempfile
import threading
import time
import zlib
from concurrent.futures import ThreadPoolExecutor

OPERATOR = "the-operator's-long-token"
PORT = int(os.environ["PORT"])
MAX_COVER_BYTES = 10 << 20
MAX_ISBNS = 20
LONGEST_TEXT = "\N{OPEN BOOK}" * 500

# How `post_many` spreads its requests.
CONNECTIONS = 32
BATCH = 100

local = threading.local()


class Server:
    """Runs the server for a `with` block, on a data folder of its own. Only one runs at a time.

    The folder starts empty, or as a copy of the one that an earlier Server left.
    """

    def __init__(self, copy_of=None):
        self.data = pathlib.Path(tempfile.mkdtemp(dir="."))
        if copy_of:
            shutil.copytree(copy_of.data, self.data, dirs_exist_ok=True)

    def __enter__(self):
        self._start()
        return self

    def __exit__(self, *_):
        self._kill()

    def _start(self, **settings):
        environment = dict(os.environ, OPERATOR_TOKEN=OPERATOR, DATA=str(self.data), **settings)
        with open("server.log", "ab") as log:
            self.process = subprocess.Popen(
                [os.environ["PROGRAM"]], env=environment, stdout=subprocess.PIPE, stderr=log
            )
        assert self.process.stdout.readline(), "the server didn't start"

    def _kill(self):
        self.process.kill()
        self.process.wait()
        vars(local).pop("connection", None)

    def restart(self, memory=None):
        """Kills it and starts it again, with a limit such as "128M" if one is given."""
        self._kill()
        timed("restart", lambda: self._start(**({"STET_MEMORY": memory} if memory else {})))

    def stop_cleanly(self):
        self.process.terminate()
        assert self.process.wait(60) == 0, "the server didn't stop cleanly"

    def only_copy_of(self, file):
        """Returns the path of the server's copy, once it has deleted any that this one replaced."""
        def is_copy(path):
            try:
                return path.is_file() and path.read_bytes().startswith(file)
            except FileNotFoundError:
                return False

        deadline = time.monotonic() + 60
        while len(copies := list(filter(is_copy, (self.data / "blobs").iterdir()))) != 1:
            assert time.monotonic() < deadline, copies
            time.sleep(0.1)
        return copies[0]


def call(status, method, path, key=None, body=None):
    """Sends a request on this thread's connection, checks its status, and returns its body."""
    if not hasattr(local, "connection"):
        local.connection = http.client.HTTPConnection("127.0.0.1", PORT)
    headers = {"authorization": f"Bearer {key}"} if key else {}
    if isinstance(body, dict):
        headers["content-type"], body = "application/json", json.dumps(body)
    local.connection.request(method, path, body, headers)
    reply = local.connection.getresponse()
    data = reply.read()
    assert reply.status == status, (method, path, reply.status, data[:200])
    return json.loads(data) if reply.getheader("content-type") == "application/json" else data


def timed(what, step):
    began = time.monotonic()
    result = step()
    print(f"{what}: {time.monotonic() - began:.3f} s")
    return result


def in_parallel(count, step):
    with ThreadPoolExecutor(32) as pool:
        list(pool.map(step, range(count)))


def post_many(status, count, request, key=OPERATOR):
    """Posts each `request(i)`, which is a path and a body, without waiting for every reply."""
    def encode(path, body):
        text = json.dumps(body)
        return (
            f"POST {path} HTTP/1.1\r\nhost: 127.0.0.1\r\nauthorization: Bearer {key}\r\n"
            f"content-type: application/json\r\ncontent-length: {len(text)}\r\n\r\n{text}"
        ).encode()

    def send_share(first):
        share = range(first, count, CONNECTIONS)
        with socket.create_connection(("127.0.0.1", PORT)) as connection:
            for at in range(0, len(share), BATCH):
                batch, replies = share[at : at + BATCH], b""
                connection.sendall(b"".join(encode(*request(i)) for i in batch))
                while replies.count(b"}") < len(batch):  # Each reply is one flat object.
                    chunk = connection.recv(1 << 16)
                    assert chunk, replies[-500:]
                    replies += chunk
                statuses = re.findall(rb"HTTP/1.1 (\d+)", replies)
                assert statuses == [b"%d" % status] * len(batch), replies[-500:]

    in_parallel(CONNECTIONS, send_share)


def longest_id(name):
    return name.ljust(64, "-")


def png(note, width=60, height=90):
    def chunk(name, data):
        return struct.pack(">I", len(data)) + name + data + struct.pack(">I", zlib.crc32(name + data))

    header = struct.pack(">IIBBBBB", width, height, 8, 0, 0, 0, 0)
    pixels = zlib.compress(bytes((width + 1) * height))
    chunks = [(b"IHDR", header), (b"noTe", note), (b"IDAT", pixels), (b"IEND", b"")]
    return b"\x89PNG\r\n\x1a\n" + b"".join(chunk(*each) for each in chunks)


def largest_png():
    return png(os.urandom(MAX_COVER_BYTES - len(png(b""))))


def isbns_of(number):
    """Returns as many ISBNs as an edition may have, which no other number gives."""
    bodies = [f"978{number * MAX_ISBNS + i:09}" for i in range(MAX_ISBNS)]
    return [f"{body}{-sum(int(d) * (1, 3)[i % 2] for i, d in enumerate(body)) % 10}" for body in bodies]


def new_member(id, kind):
    call(201, "POST", "/members", OPERATOR, {"id": id, "name": id, "kind": kind})
    return call(201, "POST", f"/members/{id}/keys", OPERATOR, {"holder": "a test"})["key"]


def add_series(*ids):
    for id in ids:
        call(201, "POST", "/series", OPERATOR, {"id": id, "title": id})


def add_works(*ids, key=OPERATOR):
    for id in ids:
        call(201, "POST", "/works", key, {"id": id, "title": id})


def add_ordinary_works(library, series, count):
    """Adds w1, w2 and so on, with short titles."""
    work = lambda i: ("/works", {"id": f"w{i + 1}", "title": f"Title {i + 1}", "series": series})
    timed("works", lambda: post_many(201, count, work, library))


def add_edition(status, id, work, isbns=()):
    edition = {"id": id, "work": work, "language": "eng", "format": "print", "version": LONGEST_TEXT}
    call(status, "POST", "/editions", OPERATOR, dict(edition, isbns=isbns))


def merge(status, kind, id, into):
    return call(status, "POST", f"/{kind}/{id}/merge", OPERATOR, {"into": into})


def series_of(*works):
    return [call(200, "GET", f"/works/{id}", OPERATOR)["series"] for id in works]


def holder_of(kind, id):
    return call(200, "GET", f"/{kind}/{id}", OPERATOR)["merged_into"]
