#!/usr/bin/env python3
# Runs the built program over real sockets, on the demo's room and on a large one. The large room
# has 200,000 events, or as many as the first argument says.
import datetime
import os
import re
import sys
import time

sys.dont_write_bytecode = True
sys.path.insert(0, os.path.join(os.path.dirname(os.path.abspath(__file__)), "..", "demo"))
import servers


def export(chat, *options):
    command = [os.environ["PROGRAM"], "hike", "--member", "1", "--out", "copy.txt", *options]
    servers.run(chat, command, port=int(os.environ["PORT"]), check=True, timeout=600)
    assert os.stat("copy.txt").st_mode & 0o777 == 0o600
    with open("copy.txt", encoding="utf-8") as file:
        return file.read()


def refusal(chat, *options):
    """Returns why the export failed, which has to be with exit code 3."""
    command = [os.environ["PROGRAM"], "hike", "--member", "1", *options]
    run = servers.run(chat, command, port=int(os.environ["PORT"]), capture_output=True, timeout=60)
    assert (run.returncode, run.stdout) == (3, b""), run
    return run.stderr.decode()


def unread_counts(transcript):
    return [(int(seq), int(count)) for seq, count in re.findall(r"^\d.* #(\d+) · (\d+) unread", transcript, re.M)]


copy = export(servers.sample())
assert unread_counts(copy) == [(3, 0), (5, 0), (11, 0), (12, 0), (14, 2)], copy
assert "> 토요일 8시" in copy and "1234" not in copy and "케이크" not in copy, copy

# The stand-ins have to send an unknown type along with the joins and leaves.
changes = [{"type": "join", "person": 1}, {"type": "join", "person": 2}, {"type": "kick", "person": 1}]
changes += [{"type": "message", "author": 2, "text": "secret"}] * 8
events = [{"seq": i + 1, "at": f"2027-01-0{max(1, i - 1)}T00:00:00Z", **change} for i, change in enumerate(changes)]
kicked = servers.Chat({"title": "secret", "people": [], "events": events}, page_size=2)
assert "type" in refusal(kicked, "--since", "2027-01-09")

# The room's own answer may be over 16 MiB, and a page may not.
changes = [{"type": "join", "person": 1}, {"type": "message", "author": 1, "text": "hello"}]
events = [{"seq": i + 1, "at": "2027-01-04T00:00:00Z", **change} for i, change in enumerate(changes)]
people = [{"id": n, "name": f"회원 {n}", "last_read": 2, "picture": "x" * 300} for n in range(1, 50_001)]
alone, crowded = (servers.Chat({"title": "", "people": listed, "events": events}, 2) for listed in (people[:1], people))
assert export(crowded) == export(alone)

events[1]["text"] = "x" * (16 << 20)
assert "too large" in refusal(alone)

# 3,000 people join, and the odd-numbered ones never read anything. Member 1 is away for the second
# half of every thousand events, and each reply quotes a message from long before.
size, crowd = int(sys.argv[1]) if len(sys.argv) > 1 else 200_000, 3000
start = datetime.datetime(2020, 1, 1, tzinfo=datetime.timezone.utc)
events, visible = [], []
for seq in range(1, size + 1):
    is_away = seq % 1000 > 500
    if seq <= crowd:
        change = {"type": "join", "person": seq}
    elif seq % 500 == 0:
        change = {"type": "leave" if seq % 1000 else "join", "person": 1}
    elif seq % 10 == 2:
        change = {"type": "delete", "message": seq - 1}
    else:
        word = "secret" if is_away or seq % 10 == 1 else "안녕하세요"
        change = {"type": "message", "author": 2, "text": f"{word} {seq}. 오늘 저녁에 다 같이 만날까요?"}
        if seq % 10 == 3:
            change["reply_to"] = seq // 2
        if not is_away:
            visible.append((seq, crowd // 2))
    events.append({"seq": seq, "at": (start + datetime.timedelta(minutes=seq)).isoformat(), **change})

people = [{"id": n, "name": f"회원 {n}", "last_read": 0 if n % 2 else size} for n in range(1, crowd + 1)]
room = {"title": "큰 방", "people": people, "events": events}

began = time.monotonic()
whole = export(servers.Chat(room, page_size=5000))
print(f"{size} events in {time.monotonic() - began:.1f} s")
assert unread_counts(whole) == visible
assert "secret" not in whole

last_day = (start + datetime.timedelta(minutes=size - 2000)).date()
began = time.monotonic()
ending = export(servers.Chat(room, page_size=5000), "--since", str(last_day))
print(f"the last days in {time.monotonic() - began:.1f} s")
assert "\n  > " in ending and whole.endswith(ending[ending.index("\n--- "):])

# This room has no edits or reactions, and its deletions apply whatever their date.
middle_day = (start + datetime.timedelta(minutes=size // 2)).date()
began = time.monotonic()
opening = export(servers.Chat(room, page_size=5000), "--until", str(middle_day))
print(f"the first half in {time.monotonic() - began:.1f} s")
opening = opening.replace(f"Anything after {middle_day} is left out.\n", "", 1)
assert whole.startswith(opening)
assert re.match(rf"\n--- \w+ {middle_day + datetime.timedelta(days=1)} ---\n", whole[len(opening):])
