#!/usr/bin/env python3
# Runs the built program over real sockets, on five rooms: the demo's, one with an event of an unknown
# type, one with a long list of people, one with a page that's too large, and one with a long history.
# That last has 200,000 events, or as many as the first argument says.
import datetime
import os
import re
import sys
import time

sys.dont_write_bytecode = True
from harness import export, joins, make_room, says, servers


def transcript(chat, *options):
    run = export(chat, "--out", "copy.txt", *options, timeout=600)
    assert run.returncode == 0, run
    assert os.stat("copy.txt").st_mode & 0o777 == 0o600
    with open("copy.txt", encoding="utf-8") as file:
        return file.read()


def refusal(chat, *options):
    """Returns why the export failed, which has to be with exit code 3."""
    run = export(chat, *options)
    assert (run.returncode, run.stdout) == (3, b""), run
    return run.stderr.decode()


def unread_counts(text):
    return [(int(seq), int(count)) for seq, count in re.findall(r"^\d.* #(\d+) · (\d+) unread", text, re.M)]


def check_demo_room():
    copy = transcript(servers.sample())
    assert unread_counts(copy) == [(3, 0), (5, 0), (11, 0), (12, 0), (14, 2)], copy
    assert "> 토요일 8시" in copy and "1234" not in copy and "케이크" not in copy, copy


def check_unknown_type():
    """The stand-ins have to send an unknown type along with the joins and leaves."""
    changes = [joins(1), joins(2), {"type": "kick", "person": 1}] + [says(2, "secret")] * 8
    room = make_room(changes, title="secret", time_of=lambda seq: f"2027-01-0{max(1, seq - 2)}T00:00:00Z")
    assert "type" in refusal(servers.Chat(room, page_size=2), "--since", "2027-01-09")


def greeting(text, head_count):
    """A chat with one message, whose room lists this many people."""
    people = [{"id": n, "name": f"회원 {n}", "last_read": 2, "picture": "x" * 300} for n in range(1, head_count + 1)]
    return servers.Chat(make_room([joins(1), says(1, text)], people), page_size=2)


def check_room_may_be_over_16_mib():
    assert transcript(greeting("hello", 50_000)) == transcript(greeting("hello", 1))


def check_page_may_not_be_over_16_mib():
    assert "too large" in refusal(greeting("x" * (16 << 20), 1))


def long_history_time(seq):
    return datetime.datetime(2020, 1, 1, tzinfo=datetime.timezone.utc) + datetime.timedelta(minutes=seq)


def long_history(size):
    """Returns a room, and the number and unread count of each message that member 1 may see.

    3,000 people join, and the odd-numbered ones never read anything. Member 1 is away for the second
    half of every thousand events, and each reply quotes a message from long before.
    """
    crowd = 3000
    changes, visible = [], []
    for seq in range(1, size + 1):
        is_away = seq % 1000 > 500
        if seq <= crowd:
            change = joins(seq)
        elif seq % 500 == 0:
            change = {"type": "leave" if seq % 1000 else "join", "person": 1}
        elif seq % 10 == 2:
            change = {"type": "delete", "message": seq - 1}
        else:
            word = "secret" if is_away or seq % 10 == 1 else "안녕하세요"
            change = says(2, f"{word} {seq}. 오늘 저녁에 다 같이 만날까요?")
            if seq % 10 == 3:
                change["reply_to"] = seq // 2
            if not is_away:
                visible.append((seq, crowd // 2))
        changes.append(change)

    people = [{"id": n, "name": f"회원 {n}", "last_read": 0 if n % 2 else size} for n in range(1, crowd + 1)]
    return make_room(changes, people, "큰 방", lambda seq: long_history_time(seq).isoformat()), visible


def timed_transcript(label, room, *options):
    began = time.monotonic()
    text = transcript(servers.Chat(room, page_size=5000), *options)
    print(f"{label} in {time.monotonic() - began:.1f} s")
    return text


def check_since_gives_the_ending(room, whole, day):
    ending = timed_transcript("the last days", room, "--since", str(day))
    assert "\n  > " in ending and whole.endswith(ending[ending.index("\n--- "):])


def check_until_gives_the_opening(room, whole, day):
    """The room has no edits or reactions, and its deletions apply whatever their date."""
    opening = timed_transcript("the first half", room, "--until", str(day))
    opening = opening.replace(f"Anything after {day} is left out.\n", "", 1)
    assert whole.startswith(opening)
    assert re.match(rf"\n--- \w+ {day + datetime.timedelta(days=1)} ---\n", whole[len(opening):])


def check_long_history(size):
    room, visible = long_history(size)
    whole = timed_transcript(f"{size} events", room)
    assert unread_counts(whole) == visible
    assert "secret" not in whole

    check_since_gives_the_ending(room, whole, long_history_time(size - 2000).date())
    check_until_gives_the_opening(room, whole, long_history_time(size // 2).date())


check_demo_room()
check_unknown_type()
check_room_may_be_over_16_mib()
check_page_may_not_be_over_16_mib()
check_long_history(int(sys.argv[1]) if len(sys.argv) > 1 else 200_000)
