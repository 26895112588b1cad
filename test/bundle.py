#!/usr/bin/env python3
# Runs the built program's --bundle over real sockets and a real disk: on the demo's room, on a
# 300 MB file, on a thousand small ones, and with its folder replaced.
import os
import pathlib
import shutil
import sys
import time

sys.dont_write_bytecode = True
from harness import PORT, export, joins, make_room, sends, servers

folder = pathlib.Path("copy")


def check_bundle(chat, names):
    """`names` has the name that each of the chat's files should get, by SEQ-N."""
    began = time.monotonic()
    run = export(chat, "--bundle", folder, timeout=600, umask=0)
    print(f"{len(names)} files in {time.monotonic() - began:.1f} s")
    assert (run.returncode, run.stdout, run.stderr) == (0, b"", b""), run

    assert sorted(os.listdir(folder)) == sorted([*names.values(), "transcript.txt"])
    assert folder.stat().st_mode & 0o777 == 0o700
    assert all(path.stat().st_mode & 0o777 == 0o600 for path in folder.iterdir())
    for key, name in names.items():
        with open(folder / name, "rb") as file:
            assert all(file.read(len(piece)) == piece for piece in chat.files[key]) and not file.read(1), key
    shutil.rmtree(folder)


def room_with(name, contents):
    """A room with a message for each file, from event 2 on."""
    changes = [joins(1)] + [sends(1, name, sum(map(len, pieces))) for pieces in contents]
    files = {f"{i + 2}-1": pieces for i, pieces in enumerate(contents)}
    return servers.Chat(make_room(changes), page_size=500, files=files)


check_bundle(servers.sample(), {"3-1": "3-1-북한산.png"})

block = os.urandom(999_999)
video = [piece for i in range(300) for piece in (block, bytes([i % 256]))]
check_bundle(room_with("영상.mp4", [video]), {"2-1": "2-1-영상.mp4"})

# Each of these letters takes four bytes, so the names are as long as they can be.
album = room_with("𠀀" * 60, [[os.urandom(size)] for size in range(1000)])
check_bundle(album, {key: f"{key}-{'𠀀' * 50}" for key in album.files})


def check_replaced(evict):
    """Another run takes the name during a download. A real disk is quick to reuse an inode."""

    class Interrupted(servers.Chat):
        def file(self, server, route):
            if (pieces := super().file(server, route)) is not None:
                evict()
                export(room_with("theirs", [[b"xyz"]]), "--bundle", folder, port=PORT + 1, check=True)
            return pieces

    ours = room_with("ours", [[b"abc"]])
    run = export(Interrupted(ours.room, 500, ours.files), "--bundle", folder)
    assert (run.returncode, run.stderr) == (4, b"chat-history: copy was removed or renamed\n"), run
    assert sorted(os.listdir(folder)) == ["2-1-theirs", "transcript.txt"]
    assert "theirs" in (folder / "transcript.txt").read_text(encoding="utf-8")
    shutil.rmtree(folder)


check_replaced(lambda: shutil.rmtree(folder))
check_replaced(lambda: folder.rename("old"))
assert os.listdir("old") == []
