"""What the scripts share: making a room, and running the built program against the demo's stand-ins."""
import os
import pathlib
import sys

sys.path.insert(0, str(pathlib.Path(__file__).resolve().parent.parent / "demo"))
import servers

PORT = int(os.environ["PORT"])


def joins(person):
    return {"type": "join", "person": person}


def says(author, text):
    return {"type": "message", "author": author, "text": text}


def sends(author, name, size, kind="file"):
    return {**says(author, ""), "attachments": [{"kind": kind, "name": name, "size": size}]}


def make_room(changes, people=(), title="", time_of=lambda seq: "2027-01-04T00:00:00Z"):
    """A room whose events are these changes, numbered from 1."""
    events = [{"seq": seq, "at": time_of(seq), **change} for seq, change in enumerate(changes, 1)]
    return {"title": title, "people": list(people), "events": events}


def export(chat, *options, port=PORT, timeout=60, **settings):
    """Exports the chat for member 1, and returns the run. `settings` go to `servers.run`."""
    command = [os.environ["PROGRAM"], "hike", "--member", "1", *options]
    return servers.run(chat, command, port=port, capture_output=True, timeout=timeout, **settings)
