// Which files a bundle gets, and what they're called.
import server/scenarios {
  Behavior, CommandResult, Peers, read_file, read_file_bytes, run_command, set_peer_behavior,
}
import ../fake_chat { FakeChat, Holding, Storage, contents }
import ../stories { deletes, file, joins, leaves, minji, photo, replies, says, sends, seojun }
import ./disk { bundle_command, files_at, mode_of, names_at, names_left }
import ./rooms { pair_heading, summit, summit_bundle, summit_for_minji, with_pair }

with scenarios
with Peers = FakeChat {}

test "without --bundle, attachments are listed and no file is requested" {
  with_pair(summit(), () => {
    expect run_command("hike --member 1") == CommandResult { stdout: summit_for_minji }
    expect run_command("hike --member 1 --out copy.txt") == CommandResult {}
    expect Peers.traffic.files_asked.is_empty()
  })
}

test "--bundle makes a private folder, with each file from whichever server has it" {
  with_pair(summit(), () => {
    Peers.holdings = Map.of_pairs([("3-1", :only_on("archive")), ("3-2", :only_on("recent"))])
    expect run_command(bundle_command) == CommandResult {}
    expect names_left() == ["copy"] and files_at("copy") == summit_bundle()
    expect Peers.traffic.files_sent == ["3-1", "3-2"]
    expect mode_of("copy") == 0o700
    for name in names_at("copy") { expect mode_of("copy/{name}") == 0o600 }
  })
}

test "--bundle has the files of a quotation from before --since" {
  with_pair(summit(), () => {
    for i in 3..5 { Peers.room.events[i].at += 24h * 16 }
    Peers.storage = Storage { page_size: each(1, 5) }
    expect run_command("{bundle_command} --since 2027-01-20") == CommandResult {}
    expect names_at("copy") == summit_bundle().keys().sorted()
  })
}

test "a file from an absence is neither requested nor named" {
  story = [
    leaves(minji),
    sends(seojun, [photo("비밀.jpg", 4)]),
    joins(minji),
    replies(seojun, 4, "봤어요?"),
  ]
  with_pair(story, () => {
    expect run_command(bundle_command) == CommandResult {}
    expect Peers.traffic.files_asked.is_empty() and names_at("copy") == ["transcript.txt"]
    expect read_file("copy/transcript.txt") is some(text)
      and not text.contains("비밀")
      and not text.has('@')

    expect run_command("hike --member 2 --bundle other") == CommandResult {}
    expect names_at("other") == ["4-1-비밀.jpg", "transcript.txt"]
  })
}

test "no name can put a file outside the folder, or replace another" {
  names: [Str] = ["../a\nb.sh", "../a\nb.sh", "가".repeat(300) + ".pdf"]
  with_pair([sends(seojun, names.map(name => file(name, 0)))], () => {
    expect run_command(bundle_command) == CommandResult {}
    expect names_left() == ["copy"]
    saved = files_at("copy")
    expect saved.keys()
      == ["3-1-.._a_b.sh", "3-2-.._a_b.sh", "3-3-{"가".repeat(46)}.pdf", "transcript.txt"]
    expect saved.count((_, bytes) => bytes.is_empty()) == 3
    expect saved["transcript.txt"].contains("\n  @ 3-1 · file · 0 B · ../a\u{fffd}b.sh\n")
  })
}

test "a file that has expired is listed as that, and the export succeeds" {
  with_pair(summit(), () => {
    Peers.holdings["3-1"] = :expired
    expect run_command(bundle_command) == CommandResult {}
    expect names_at("copy") == ["3-2-회비__1월_.xlsx", "transcript.txt"]
    expect read_file("copy/transcript.txt") == summit_for_minji.replace("5 B", "expired")
  })
}

test "a file may take minutes to arrive, as long as it keeps coming" {
  with_pair([sends(seojun, [file("영상.mp4", 6000)])], () => {
    set_peer_behavior("recent", Behavior { path: "/rooms/hike/attachments", send_duration: 3m })
    start = Clock.monotonic()
    expect run_command(bundle_command) == CommandResult {}
    expect read_file_bytes("copy/3-1-영상.mp4") == contents("3-1", 6000)
    expect Peers.traffic.files_sent == ["3-1"] and Clock.monotonic() - start > 2m
  })
}

test "a file that can't be had, or has the wrong length, stops the export and leaves nothing" {
  with_pair(summit(), () => {
    (holding, message) = each(
      (Holding.with_size(2), "the recent server: file 3-2: it didn't come as 3 B"),
      (Holding.with_size(4), "the recent server: file 3-2: it didn't come as 3 B"),
      (Holding.lost, "neither server has file 3-2"),
    )
    Peers.holdings["3-2"] = holding
    expect run_command(bundle_command) == CommandResult {
      exit_code: 3,
      stderr: "chat-history: no transcript was written: {message}\n",
    }

    expect names_left().is_empty()
  })
}

test "a file that neither server has stops the export, even if its message has just been deleted" {
  with_pair(summit(), () => {
    Peers.room.during["3-1"] = [deletes(3)]
    Peers.holdings["3-2"] = :lost
    expect run_command(bundle_command) == CommandResult {
      exit_code: 3,
      stderr: "chat-history: no transcript was written: neither server has file 3-2\n",
    }

    expect names_left().is_empty()
    expect run_command(bundle_command) == CommandResult {}
    expect names_at("copy") == ["transcript.txt"]
  })
}

test "no file is requested if its message was deleted while the history was fetched" {
  with_pair(summit() + [deletes(3)], () => {
    Peers.room.upcoming = Peers.room.events.split_off(5)
    Peers.storage = Storage { dropped: 5 }
    expect run_command(bundle_command) == CommandResult {}
    expect Peers.traffic.files_asked.is_empty() and names_at("copy") == ["transcript.txt"]
  })
}

test "a message that's deleted during the downloads is shown as deleted, and its files aren't kept" {
  with_pair(summit(), () => {
    Peers.room.during["3-2"] = [says(seojun, "late"), deletes(3)]
    expect run_command(bundle_command) == CommandResult {}
    expect Peers.traffic.files_sent == ["3-1", "3-2"] and names_at("copy") == ["transcript.txt"]
    expect read_file("copy/transcript.txt") == pair_heading + """
      09:00 박서준 (2) · #3 · 0 unread · deleted
      09:00 김민지 (1) · #4 · 0 unread
        ↳ reply to 박서준 (2) · #3 · 2027-01-04 09:00 · deleted
        | 멋져요

      """
  })
}

test "a file that's erased during the downloads is shown as deleted, and not as expired" {
  with_pair(summit(), () => {
    Peers.room.during["3-1"] = [deletes(3)]
    Peers.holdings["3-2"] = :expired
    expect run_command(bundle_command) == CommandResult {}
    expect names_at("copy") == ["transcript.txt"]
    expect read_file("copy/transcript.txt") is some(text) and not text.has('@')
  })
}

test "a quotation's files aren't kept if the only reply is deleted during the downloads" {
  with_pair(summit(), () => {
    for i in 3..5 { Peers.room.events[i].at += 24h * 16 }
    Peers.room.during["3-2"] = [deletes(4)]
    expect run_command("{bundle_command} --since 2027-01-20") == CommandResult {}
    expect Peers.traffic.files_sent == ["3-1", "3-2"] and names_at("copy") == ["transcript.txt"]
  })
}

test "a last event that goes backward during the downloads stops the export" {
  with_pair(summit() + [says(seojun, "late")], () => {
    Peers.room.upcoming = Peers.room.events.split_off(5)
    Peers.faults.rewind_after_file = 5
    expect run_command(bundle_command) == CommandResult {
      exit_code: 3,
      stderr: "chat-history: no transcript was written: the room's last event has gone backward\n",
    }

    expect names_left().is_empty()
  })
}
