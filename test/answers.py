#!/usr/bin/env python3
# Runs the built program's --bundle against servers that frame their answers in each way that HTTP
# allows, or break them off, over http and https. Each of the room's files holds "abc".
import concurrent.futures
import contextlib
import gzip
import itertools
import os
import pathlib
import socket
import ssl
import struct
import subprocess
import sys
import tempfile
import time

sys.dont_write_bytecode = True
from harness import export, joins, make_room, sends, servers

subprocess.run(
    "openssl req -x509 -newkey rsa:2048 -nodes -keyout key.pem -out cert.pem -subj /CN=stand-in"
    " -addext subjectAltName=IP:127.0.0.1 -addext basicConstraints=critical,CA:FALSE".split(),
    check=True, capture_output=True,
)
os.environ["SSL_CERT_FILE"] = os.path.abspath("cert.pem")
https = ssl.SSLContext(ssl.PROTOCOL_TLS_SERVER)
https.load_cert_chain("cert.pem", "key.pem")
schemes = {"http": None, "https": https}


def framed(framing, body):
    """The headers and the body of an answer."""
    if framing == "gzip":
        return b"Content-Encoding: gzip\r\n" + framed("length", gzip.compress(body))
    if framing == "length":
        return b"Content-Length: %d\r\n\r\n%s" % (len(body), body)
    if framing == "chunks":
        return b"Transfer-Encoding: chunked\r\n\r\n%x\r\n%s\r\n0\r\n\r\n" % (len(body), body)
    assert framing == "close"
    return b"\r\n" + body


def close(connection):
    """The server does that by itself, without TLS's close_notify."""


def reset(connection):
    time.sleep(0.2)  # A reset could overtake what was sent.
    connection.setsockopt(socket.SOL_SOCKET, socket.SO_LINGER, struct.pack("ii", 1, 0))
    os.close(connection.detach())


def stall(connection):
    connection.settimeout(120)
    with contextlib.suppress(OSError):
        connection.recv(1)


def answer(framing, status=200, body=None, lost=0, end=close):
    """Returns a way to answer, with the right body or with `body`, but for its last `lost` bytes."""

    def send(handler, right_body):
        whole = b"HTTP/1.1 %d \r\nConnection: close\r\n" % status + framed(framing, body or right_body)
        handler.wfile.write(whole[:len(whole) - lost])
        end(handler.connection)

    return send


def bundle(chat, handler, scheme="http"):
    """Returns the run, and its folder's files if it left one."""
    folder = pathlib.Path(tempfile.mkdtemp(dir=".")) / "copy"
    run = export(chat, "--bundle", folder, port=0, timeout=300, handler=handler, tls=schemes[scheme])
    return run, {path.name: path.read_bytes() for path in folder.iterdir()} if folder.exists() else None


def bundle_after(scheme, subject, answers, people=()):
    """The requests for `subject`, which is "room", "events" or "attachments", get `answers` in turn,
    and then the usual one. Returns the run, its folder's files if it left one, and how many such
    requests were answered."""
    answers, asked = iter(answers), []

    class Handler(servers.Handler):
        def send(self, status, pieces):
            route = self.path.split("?")[0].split("/") + ["room"]
            if status == 200 and route[4] == subject:
                asked.append(self.path)
                if send := next(answers, None):
                    self.close_connection = True
                    return send(self, b"".join(pieces))
            super().send(status, pieces)

    chat = servers.Chat(make_room([joins(1), sends(1, "a", 3)], people), 2, {"2-1": [b"abc"]})
    run, files = bundle(chat, Handler, scheme)
    return run, files, len(asked)


_, whole_bundle, _ = bundle_after("http", "room", [])
assert sorted(whole_bundle) == ["2-1-a", "transcript.txt"] and whole_bundle["2-1-a"] == b"abc"
usual_requests = {subject: bundle_after("http", subject, [])[2] for subject in ("room", "events", "attachments")}


def check_success(scheme, subject, answers, retries, people=()):
    run, files, requests = bundle_after(scheme, subject, answers, people)
    assert (run.returncode, run.stdout, run.stderr, files) == (0, b"", b"", whole_bundle), run
    assert requests == usual_requests[subject] + retries, requests


def check_failure(scheme, subject, way, tries, reason):
    run, files, requests = bundle_after(scheme, subject, itertools.repeat(way))
    assert (run.returncode, run.stdout, files) == (3, b"", None) and reason in run.stderr, run
    assert requests == tries, requests


def check_cut_off_refusals():
    """A 410 or a 404 whose body breaks off still says what it says, and isn't retried."""
    asked = []

    class Handler(servers.Handler):
        def send(self, status, pieces):
            _, server, *route = self.path.split("/")
            if "attachments" in route:
                asked.append((server, route[3]))
                if server == "recent":
                    self.close_connection = True
                    return answer("length", {"2": 410, "4": 404}[route[3]], b"busy".ljust(30), lost=26)(self, None)
            super().send(status, pieces)

    room = make_room([joins(1), sends(1, "secret.jpg", 3, "photo"), joins(2), sends(1, "hello.jpg", 3, "photo")])
    run, files = bundle(servers.Chat(room, 2, {"2-1": [b"abc"], "4-1": [b"abc"]}), Handler)
    assert (run.returncode, run.stdout, run.stderr) == (0, b"", b""), run
    assert asked == [("recent", "2"), ("recent", "4"), ("archive", "4")], asked
    assert sorted(files) == ["4-1-hello.jpg", "transcript.txt"], files
    assert "  @ 2-1 · photo · expired · secret.jpg" in files["transcript.txt"].decode().splitlines()


checks = []
with concurrent.futures.ThreadPoolExecutor(60) as pool:

    def start(title, check, *arguments):
        checks.append((title, pool.submit(check, *arguments)))

    # Any request is retried after one of these statuses, whatever becomes of its body. A stall takes
    # 30 seconds, so those go first.
    bodies = {
        "stalls": ("length", 26, stall),
        "is whole": ("length", 0, close),
        "is cut off": ("length", 26, close),
        "is cut off between chunks": ("chunks", 5, close),
        "has no length": ("close", 0, close),
        "is reset": ("length", 26, reset),
        "has no length and is reset": ("close", 0, reset),
    }
    for fate, scheme, subject, status in itertools.product(bodies, schemes, usual_requests, (429, 500, 502, 503, 504)):
        framing, lost, end = bodies[fate]
        busy = answer(framing, status, b"busy".ljust(30), lost, end)
        title = f"{scheme}, {subject}, a {status} whose body {fate}"
        start(title, check_success, scheme, subject, [busy], 1)
        if status == 503 and fate == "is cut off":
            start(f"{title} every time", check_failure, scheme, subject, busy, 5, b"503")

    for scheme, subject, end in itertools.product(schemes, usual_requests, (close, reset)):
        title = f"{scheme}, {subject}, a 200 that lacks two bytes at a {end.__name__}"
        start(title, check_success, scheme, subject, [answer("length", lost=2, end=end)], 1)

    start("a 410 and a 404 whose bodies are cut off", check_cut_off_refusals)

    # Only its length decides whether a file is taken, whatever the scheme and the framing. One that's
    # too short is retried, and one that's too long isn't.
    for scheme, framing in itertools.product(schemes, ("length", "chunks", "close")):
        title = f"{scheme}, a file framed by {framing}"
        start(title, check_success, scheme, "attachments", [answer(framing)], 0)
        for body, tries in ((b"ab", 5), (b"abcd", 1)):
            wrong = answer(framing, body=body)
            start(f"{title}, as {body}", check_failure, scheme, "attachments", wrong, tries, b"didn't come as 3 B")

    for scheme in schemes:
        title = f"{scheme}, a file with no length that ends at a reset"
        start(title, check_success, scheme, "attachments", [answer("close", end=reset)], 1)

    # A room of any size is read, however it's framed.
    crowd = [{"id": n, "name": "", "last_read": 0, "picture": "x" * (1 << 20)} for n in range(2, 19)]
    for scheme, framing, people in itertools.product(schemes, ("length", "chunks", "close", "gzip"), ([], crowd)):
        title = f"{scheme}, a room of {len(people)} MiB, framed by {framing}"
        start(title, check_success, scheme, "room", itertools.repeat(answer(framing)), 0, people)

failures = [f"{title}: {check.exception()!r}" for title, check in checks if check.exception()]
assert not failures, "\n".join([f"{len(failures)} of {len(checks)} failed", *failures])
