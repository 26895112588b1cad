// Where --until ends, and what still counts after it.
import time
import server/scenarios { CommandResult, Peers, read_file, run_command }
import ../fake_chat { FakeChat, Storage }
import ../stories { deletes, edits, file, minji, photo, reacts, replies, sends, seojun }
import ./disk { bundle_command, names_at }
import ./rooms { with_pair }

with scenarios
with Peers = FakeChat {}

fn korean(date_and_time: Str) -> Moment {
  time.parse("{date_and_time}+09:00") else panic("it's a time")
}

// The dues are paid in the last second of Tuesday, and raised in the first second of Wednesday.
fn with_dues(scene: fn()) {
  story = [
    sends(seojun, [file("회비.xlsx", 3)], "회비는 3만 원"),
    reacts(minji, 3, "👍"),
    replies(minji, 3, "보냈어요"),
    edits(3, "회비는 5만 원"),
    reacts(minji, 3, none),
    sends(seojun, [photo("정상.jpg", 5)]),
  ]
  with_pair(story, () => {
    Peers.room.title = "주말 등산"
    Peers.room.events[4].at = korean("2027-01-05T23:59:59")
    Peers.room.events[5].at = korean("2027-01-06T00:00:00")
    for i in 6..8 { Peers.room.events[i].at = korean("2027-01-06T09:00:00") }
    scene()
  })
}

const dues_heading = "Room: 주말 등산\nCopy for 김민지 (1). Times are in Korean time (UTC+9).\n"
const until_tuesday = "Anything after 2027-01-05 is left out.\n"

const dues_monday = """

  --- Monday 2027-01-04 ---
  09:00 * 김민지 (1) joined
  09:00 * 박서준 (2) joined
  09:00 박서준 (2) · #3 · 0 unread
    | 회비는 3만 원
    @ 3-1 · file · 3 B · 회비.xlsx
    + 👍 김민지 (1)

  """

const dues_tuesday = """

  --- Tuesday 2027-01-05 ---
  23:59 김민지 (1) · #5 · 0 unread
    ↳ reply to 박서준 (2) · #3 · 2027-01-04 09:00
    > 회비는 3만 원
    >@ 3-1 · file · 3 B · 회비.xlsx
    | 보냈어요

  """

test "--until gives the conversation as it stood at the end of that day in Korea" {
  with_dues(() => {
    Peers.room.events[4].at += each(0s, 999_999us)
    expected = dues_heading + until_tuesday + dues_monday + dues_tuesday
    expect run_command("hike --member 1 --until 2027-01-05") == CommandResult { stdout: expected }
    expect run_command("hike --member 1 --until 2027-01-05 --out copy.txt") == CommandResult {}
    expect read_file("copy.txt") == expected
  })
}

test "an --until that leaves nothing out only adds a line to the heading" {
  with_dues(() => {
    date = each("2027-01-06", "9999-12-31")
    days = run_command("hike --member 1").stdout.strip_prefix(dues_heading) else panic("it has one")
    expect run_command("hike --member 1 --until {date}")
      == CommandResult { stdout: "{dues_heading}Anything after {date} is left out.\n{days}" }
  })
}

test "an --until from before the member joined gives the heading alone" {
  with_dues(() => {
    date = each("2027-01-03", "0000-01-01")
    expect run_command("hike --member 1 --until {date}")
      == CommandResult { stdout: "{dues_heading}Anything after {date} is left out.\n" }
  })
}

test "--until goes by each event's own time, even where the times are out of order" {
  with_dues(() => {
    Peers.room.events[4].at = korean("2027-01-06T00:00:00")
    Peers.room.events[5].at = korean("2027-01-05T23:59:59")
    monday = dues_monday.replace("unread", "unread · edited").replace("3만", "5만")
    expect run_command("hike --member 1 --until 2027-01-05")
      == CommandResult { stdout: dues_heading + until_tuesday + monday }
  })
}

test "a bundle for one day requests only the files that its transcript lists" {
  with_dues(() => {
    expect run_command("{bundle_command} --since 2027-01-05 --until 2027-01-05") == CommandResult {}
    expect names_at("copy") == ["3-1-회비.xlsx", "transcript.txt"]
    expect read_file("copy/transcript.txt")
      == dues_heading + "Anything before 2027-01-05 is left out.\n" + until_tuesday + dues_tuesday
    expect Peers.traffic.files_asked == ["3-1"]
  })
}

test "what's deleted after --until stays deleted, and its files aren't requested" {
  with_dues(() => {
    Peers.room.events[7].change = deletes(3)
    Peers.storage = Storage { dropped: each(0, 8), drift: 0 }
    expect run_command("{bundle_command} --until 2027-01-05") == CommandResult {}
    expect Peers.traffic.files_asked.is_empty() and names_at("copy") == ["transcript.txt"]
    expect read_file("copy/transcript.txt") is some(text)
      and text.count(" · deleted\n") == 2
      and not text.contains("회비")
  })
}
