"""Runs a command against stand-ins for the two servers of API.md, and then stops them.

    python3 demo/servers.py tmp/main hike --member 1
"""
import http.server
import json
import os
import pathlib
import subprocess
import sys
import threading
import urllib.parse


def matches(event, query):
    if query.get("only") == "membership":
        return event["type"] not in ("message", "edit", "delete", "reaction")
    if "messages" in query:
        subject = event["seq"] if event["type"] == "message" else event.get("message")
        return event["type"] != "reaction" and f",{subject}," in f",{query['messages']},"
    return True


class Chat:
    """One room, called "hike". More of it moves to the archive with every request.

    `files` has each attachment's bytes by SEQ-N, as a list of pieces. Only the archive holds them.
    """

    def __init__(self, room, page_size, files=None):
        self.room, self.events, self.page_size = room, room["events"], page_size
        self.files = files or {}
        self.dropped = 0

    def file(self, server, route):
        if server == "archive" and route[:3] == ["rooms", "hike", "attachments"]:
            return self.files.get("-".join(route[3:]))
        return None

    def answer(self, server, route, query):
        self.dropped = min(self.dropped + 1, len(self.events))
        if server == "recent" and route == ["rooms", "hike"]:
            return {"title": self.room["title"], "last_seq": len(self.events), "people": self.room["people"]}
        if route != ["rooms", "hike", "events"]:
            return None

        before = int(query["before"])
        oldest, newest = (self.dropped + 1, len(self.events)) if server == "recent" else (1, self.dropped + 2)
        if not oldest <= before - 1 <= newest:
            return {"from": before, "events": []}
        start = max(oldest, before - self.page_size)
        return {"from": start, "events": [e for e in reversed(self.events[start - 1:before - 1]) if matches(e, query)]}


class Handler(http.server.BaseHTTPRequestHandler):
    protocol_version = "HTTP/1.1"
    disable_nagle_algorithm = True

    def do_GET(self):
        chat = self.server.chat
        url = urllib.parse.urlsplit(self.path)
        _, server, *route = url.path.split("/")
        if self.headers["Authorization"] != f"Bearer {server}-token":
            return self.reply(401, {})
        if (pieces := chat.file(server, route)) is not None:
            return self.send(200, pieces)
        answer = chat.answer(server, route, dict(urllib.parse.parse_qsl(url.query)))
        self.reply(404 if answer is None else 200, answer)

    def reply(self, status, value):
        self.send(status, [json.dumps(value, ensure_ascii=False).encode()])

    def send(self, status, pieces):
        self.send_response(status)
        self.send_header("Content-Length", str(sum(map(len, pieces))))
        self.end_headers()
        for piece in pieces:
            self.wfile.write(piece)

    def log_message(self, *_):
        pass


def run(chat, command, port=0, handler=Handler, tls=None, **options):
    """With `tls`, an ssl.SSLContext, the servers are https."""
    with http.server.ThreadingHTTPServer(("127.0.0.1", port), handler) as server:
        server.chat = chat
        if tls:
            server.socket = tls.wrap_socket(server.socket, server_side=True)
        threading.Thread(target=server.serve_forever, daemon=True).start()
        settings = dict(os.environ)
        for name in ("recent", "archive"):
            settings[f"{name.upper()}_URL"] = f"{'https' if tls else 'http'}://127.0.0.1:{server.server_port}/{name}"
            settings[f"{name.upper()}_TOKEN"] = f"{name}-token"
        try:
            return subprocess.run(command, env=settings, **options)
        finally:
            server.shutdown()


def sample():
    here = pathlib.Path(__file__).parent
    room = json.loads((here / "hike.json").read_text(encoding="utf-8"))
    return Chat(room, page_size=4, files={"3-1": [(here / "3-1.png").read_bytes()]})


if __name__ == "__main__":
    sys.exit(run(sample(), sys.argv[1:]).returncode)
