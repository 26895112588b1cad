// Where --since begins, and the older originals that it fetches.
import time
import server/scenarios { Peers, checkpoint, run_command }
import ../fake_chat { FakeChat, Storage }
import ../main { with_room }
import ../stories { deletes, edits, haeun, joins, leaves, minji, replies, says, seojun }
import ./rooms { delay_from }

with scenarios
with Peers = FakeChat {}

test "--since begins at midnight in Korea, even if the clock then stepped back" {
  with_room([joins(minji), says(minji, "new"), says(minji, "old")], () => {
    Peers.storage = Storage { page_size: 1 }
    Peers.room.events[1].at = time.parse("2027-01-04T15:00:00Z") else panic("it's a time")
    Peers.room.events[2].at = Peers.room.events[1].at - 1ms
    out = run_command("hike --member 1 --since 2027-01-05").stdout
    expect out.contains("| new") and not out.contains("| old")
  })
}

test "--since keeps a message from a clock a day fast, that's followed by one from a day slow" {
  with_room([joins(minji), says(minji, "fast"), says(minji, "slow")], () => {
    Peers.storage = Storage { page_size: 1 }
    both_sent = time.parse("2027-01-05T15:00:00Z") else panic("it's a time")
    Peers.room.events[1].at = both_sent + 24h
    Peers.room.events[2].at = both_sent - 24h
    out = run_command("hike --member 1 --since 2027-01-07").stdout
    expect out.contains("| fast") and not out.contains("| slow")
  })
}

test "--since fetches older originals, and quotes them only as the member may see them" {
  old_news = [
    joins(minji),
    says(seojun, "7시"),
    says(seojun, "oops"),
    edits(2, "8시"),
    leaves(minji),
    says(seojun, "secret"),
    edits(2, "secret"),
    deletes(3),
    joins(minji),
    joins(haeun),
  ]
  filler = List.filled(5, says(seojun, "…"))
  news = [replies(seojun, 2, "a"), replies(seojun, 3, "b"), replies(seojun, 6, "c")]
  with_room(old_news + filler + news, () => {
    delay_from(16)
    Peers.storage = Storage { dropped: each(0, 5, 18), drift: each(0, 1) }
    start = checkpoint()
    expect run_command("hike --member 1 --since 2027-01-11").stdout == """
      Room: 등산
      Copy for 김민지 (1). Times are in Korean time (UTC+9).
      Anything before 2027-01-11 is left out.

      --- Monday 2027-01-11 ---
      09:16 박서준 (2) · #16 · 1 unread
        ↳ reply to 박서준 (2) · #2 · 2027-01-04 09:02 · edited
        > 8시
        | a
      09:17 박서준 (2) · #17 · 1 unread
        ↳ reply to 박서준 (2) · #3 · 2027-01-04 09:03 · deleted
        | b
      09:18 박서준 (2) · #18 · 1 unread
        ↳ reply to a message that isn't available to you
        | c

      """
    expect start.outgoing_calls("GET").any(call => call.contains("messages=2"))
  })
}

test "--since fetches more originals than one request may name" {
  originals = List.filled_by(150, i => says(seojun, "old {i + 2}"))
  filler = List.filled(50, says(seojun, "…"))
  news = List.filled_by(150, i => replies(minji, 151 - i, "new"))
  with_room([joins(minji)] + originals + filler + news, () => {
    delay_from(202)
    Peers.storage = Storage { page_size: 25, dropped: 120 }
    start = checkpoint()
    out = run_command("hike --member 1 --since 2027-01-11").stdout
    expect out.lines().filter_map(line => line.strip_prefix("  > old ")?.to_int())
      == List.filled_by(150, i => 151 - i)
    expect start.outgoing_calls("GET").any(call => call.contains("messages=102%2C103"))
  })
}

test "--since doesn't go back through the history once for every hundred originals" {
  originals = List.filled_by(2000, i => says(seojun, "old {i + 2}"))
  filler = List.filled(1000, says(seojun, "…"))
  news = List.filled_by(2000, i => replies(minji, i + 2, "new"))
  with_room([joins(minji)] + originals + filler + news, () => {
    delay_from(3002)
    Peers.storage = Storage { page_size: 250, dropped: 5001 }
    whole = run_command("hike --member 1").stdout
    pages_for_whole = Peers.traffic.pages.size

    Peers.traffic.pages = []
    ending = run_command("hike --member 1 --since 2027-01-11").stdout
    expect ending.count("\n  > old ") == 2000
      and whole.ends_with(ending.cut_text("\n--- ").1 else "?")
    expect Peers.traffic.pages.size <= 2 * pages_for_whole
  })
}

test "--since fetches no original for a reply that it leaves out" {
  with_room([joins(minji), says(minji, "a"), replies(minji, 2, "b"), says(minji, "c")], () => {
    delay_from(4)
    Peers.storage = Storage { page_size: 1 }
    start = checkpoint()
    expect run_command("hike --member 1 --since 2027-01-11").stdout.ends_with("  | c\n")
    expect not start.outgoing_calls("GET").any(call => call.contains("messages="))
  })
}
