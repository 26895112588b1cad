// The rooms that tests of several subjects share, and their transcripts.
import server/scenarios { Peers }
import ../events { Change }
import ../fake_chat { FakeChat, contents }
import ../main { with_room }
import ../stories {
  deletes, edits, file, haeun, joins, leaves, minji, photo, reacts, replies, says, sends, seojun,
}
import ./disk { Files }

with scenarios
with Peers = FakeChat {}

pub fn hike() -> List<Change> {
  [
    joins(seojun),
    says(seojun, "secret"),
    joins(minji),
    says(seojun, "7시"),
    says(seojun, "oops"),
    edits(4, "8시"),
    leaves(minji),
    says(seojun, "secret"),
    deletes(5),
    edits(4, "secret"),
    joins(haeun),
    joins(minji),
    replies(haeun, 8, "?"),
    replies(minji, 4, "네"),
    reacts(haeun, 14, "👍"),
  ]
}

pub const hike_for_minji = """
  Room: 등산
  Copy for 김민지 (1). Times are in Korean time (UTC+9).

  --- Monday 2027-01-04 ---
  09:03 * 김민지 (1) joined
  09:04 박서준 (2) · #4 · 0 unread · edited
    | 8시
  09:05 박서준 (2) · #5 · 0 unread · deleted
  09:07 * 김민지 (1) left
  09:12 * 김민지 (1) joined
  09:13 이하은 (3) · #13 · 1 unread
    ↳ reply to a message that isn't available to you
    | ?
  09:14 김민지 (1) · #14 · 2 unread
    ↳ reply to 박서준 (2) · #4 · 2027-01-04 09:04 · edited
    > 8시
    | 네
    + 👍 이하은 (3)

  """

pub fn departure() -> List<Change> {
  [joins(minji), joins(seojun), says(seojun, "안녕"), leaves(minji)]
}

// In these rooms, Minji and Seojun have joined and read everything, and every event is at 09:00.
pub fn with_pair(story: [Change], scene: fn()) {
  with_room([joins(minji), joins(seojun)] + story, () => {
    Peers.room.people[1].last_read = 99
    for i in 0..Peers.room.events.size { Peers.room.events[i].at = stories.time_of(1) - 1m }
    scene()
  })
}

pub const pair_heading = """
  Room: 등산
  Copy for 김민지 (1). Times are in Korean time (UTC+9).

  --- Monday 2027-01-04 ---
  09:00 * 김민지 (1) joined
  09:00 * 박서준 (2) joined

  """

pub fn summit() -> List<Change> {
  [
    sends(seojun, [photo("정상.jpg", 5), file("회비 (1월).xlsx", 3)]),
    replies(minji, 3, "멋져요"),
    reacts(minji, 3, "👍"),
  ]
}

pub const summit_for_minji = pair_heading + """
  09:00 박서준 (2) · #3 · 0 unread
    @ 3-1 · photo · 5 B · 정상.jpg
    @ 3-2 · file · 3 B · 회비 [1월].xlsx
    + 👍 김민지 (1)
  09:00 김민지 (1) · #4 · 0 unread
    ↳ reply to 박서준 (2) · #3 · 2027-01-04 09:00
    >@ 3-1 · photo · 5 B · 정상.jpg
    >@ 3-2 · file · 3 B · 회비 [1월].xlsx
    | 멋져요

  """

pub fn summit_bundle() -> Files {
  Map.of_pairs([
    ("transcript.txt", copy summit_for_minji.bytes),
    ("3-1-정상.jpg", contents("3-1", 5)),
    ("3-2-회비__1월_.xlsx", contents("3-2", 3)),
  ])
}

// Moves the events from this number on to a week later, on 2027-01-11.
pub fn delay_from(seq: Int) {
  for i in seq - 1..Peers.room.events.size { Peers.room.events[i].at += 24h * 7 }
}
