// Fetching the history while it moves and grows, and from servers that fail.
import tasks
import server/scenarios {
  Behavior, CommandResult, Peers, power_loss, read_file, run_command, set_peer, set_peer_behavior,
  write_file,
}
import ../fake_chat { FakeChat, Storage }
import ../main { with_room }
import ../stories { deletes, edits, haeun, joins, leaves, minji, numbered, replies, says, seojun }
import ./rooms { delay_from, hike, hike_for_minji, summit, with_pair }

with scenarios
with Peers = FakeChat {}

test "the transcript is the same wherever the events are, and however fast they move" {
  with_room(hike(), () => {
    Peers.storage = Storage { dropped: each(0, 6, 15), overlap: each(0, 4), drift: each(0, 1, 5) }
    expect run_command("hike --member 1") == CommandResult { stdout: hike_for_minji }
  })
}

test "what else happens during an export is left for the next one" {
  story = hike() + [says(seojun, "late"), edits(14, "late"), leaves(minji), joins(seojun)]
  with_room(story, () => {
    Peers.room.upcoming = Peers.room.events.split_off(hike().size)
    expect run_command("hike --member 1") == CommandResult { stdout: hike_for_minji }
  })
}

test "a deletion during an export applies, even to text that comes from the archive" {
  with_room(hike() + [deletes(4)], () => {
    Peers.room.upcoming = Peers.room.events.split_off(hike().size)
    Peers.storage = Storage { dropped: each(0, 4, 15), drift: 0 }
    run = run_command("hike --member 1")
    expect run.exit_code == 0 and not run.stdout.contains("7시") and not run.stdout.contains("8시")
  })
}

test "a room that's removed during an export stops it, since deletions could be missed" {
  with_room(hike(), () => {
    Peers.faults.is_closing = true
    expect run_command("hike --member 1") == CommandResult {
      exit_code: 3,
      stderr: "chat-history: no transcript was written: the room has been removed\n",
    }
  })
}

test "a room whose last event goes backward stops the export, since deletions could be missed" {
  with_room(hike() + [deletes(4)], () => {
    Peers.room.upcoming = Peers.room.events.split_off(hike().size)
    Peers.storage = Storage { dropped: 6 }
    Peers.faults.rewind_after_page = each(0, 14)
    expect run_command("hike --member 1") == CommandResult {
      exit_code: 3,
      stderr: "chat-history: no transcript was written: the room's last event has gone backward\n",
    }
  })
}

test "an event that both servers have lost stops the export" {
  with_room(hike(), () => {
    Peers.storage = Storage { dropped: 8, overlap: -1, drift: 0 }
    expect run_command("hike --member 1") == CommandResult {
      exit_code: 3,
      stderr: "chat-history: no transcript was written: neither server has event 8\n",
    }
  })
}

test "answers that disagree about an event stop the export" {
  story = [joins(minji), joins(seojun), says(minji, "…"), replies(minji, 2, "?")]
  with_room(story, () => {
    delay_from(4)
    Peers.storage = Storage { page_size: 1 }
    Peers.faults.other_log = numbered([joins(minji), says(minji, "not a join")] + story[2..])
    expect run_command("hike --member 1 --since 2027-01-11") == CommandResult {
      exit_code: 3,
      stderr: "chat-history: no transcript was written: two answers disagree about an event\n",
    }
  })
}

test "a removal of an unknown type stops an export that begins days later" {
  talk = List.filled(8, says(seojun, "secret"))
  with_room([joins(minji), joins(seojun), leaves(minji)] + talk + [joins(haeun)], () => {
    Peers.faults.new_types[3] = "kick"
    for i in 0..12 { Peers.room.events[i].at += 24h * ((i - 2).clamp(0, 8) - 3) }  // January 1 to 9
    Peers.storage = Storage { page_size: 2 }
    run = run_command(each("hike --member 1 --since 2027-01-09", "hike --member 3"))
    expect run.exit_code == 3 and run.stdout == "" and run.stderr.contains("type")
  })
}

test "a server that refuses, fails or talks nonsense leaves an earlier copy alone" {
  with_room(hike(), () => {
    Peers.storage = Storage { dropped: 8 }
    write_file("copy.txt", "earlier")
    behavior = each(
      Behavior { response: :status(401) },
      Behavior { response: :status(404) },
      Behavior { response: :status(414) },
      Behavior { response: :status(503) },
      Behavior { delay: 1h },
      Behavior { body: "<html>secret" },
      Behavior { body: `{"from": 99, "events": []}` },
    )
    set_peer_behavior("archive", behavior)
    run = run_command("hike --member 1 --out copy.txt")
    expect run.exit_code == 3 and run.stderr.contains("the archive: ")
    expect not run.stderr.contains("secret") and not run.stderr.contains("-token")
    expect read_file("copy.txt") == "earlier"
  })
}

test "whatever fails, the transcript is whole or isn't written" {
  with_room(hike(), () => {
    run = simulate(() => run_command("hike --member 1 --out copy.txt"))
    saved = read_file("copy.txt")
    expect saved == hike_for_minji or (saved is none and run.exit_code != 0)
  })
}

test "whatever goes wrong, a run that succeeds says nothing, and one that fails says why" {
  set_time_limit(120s)
  with_pair(summit(), () => {
    options = each("", "--since 2027-01-04 --until 2027-01-04 --out copy.txt", "--bundle copy")
    set_peer("recent", :flaky(20))
    run = simulate(except: [:crash, :power_loss], () => run_command("hike --member 1 {options}"))
    expect if run.exit_code == 0 { run.stderr == "" } else { run.stderr.contains("chat-history: ") }
  })
}

test "exports that run at once against flaky servers are each whole or not written" {
  with_room(hike(), () => {
    set_peer("recent", :flaky(20))
    set_peer("archive", :flaky(20))
    runs = simulate(only: [], () => tasks.map_index(3, _ => run_command("hike --member 1")))
    for run in runs {
      expect (run.exit_code, run.stdout) == (0, hike_for_minji)
        or (run.exit_code, run.stdout) == (3, "")
    }

    expect runs.any(run => run.exit_code == 0)
  })
}
