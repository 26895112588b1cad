// What becomes of a bundle's folder when the run fails, or when someone else changes it.
import file_details
import io
import sim
import tasks
import server/scenarios {
  CommandResult, Peers, main_host, power_loss, read_file, run_command, wait_for, write_file,
}
import ../fake_chat { FakeChat, Hold }
import ../main { with_room }
import ../stories { deletes, joins, minji, photo, sends, seojun }
import ./disk { Files, bundle_command, files_at, names_at, names_left }
import ./rooms { summit, summit_bundle, with_pair }

with scenarios
with Peers = FakeChat {}

// The summit's bundle, and one more file that's deleted while it's being downloaded.
fn with_busy_summit(scene: fn(Files)) {
  with_pair(summit() + [sends(seojun, [photo("oops.jpg", 4)])], () => {
    Peers.holdings["3-1"] = :only_on("archive")
    Peers.room.during["6-1"] = [deletes(6)]
    var whole = summit_bundle()
    whole["transcript.txt"].extend("09:00 박서준 (2) · #6 · 0 unread · deleted\n")
    scene(whole)
  })
}

// Only Minji may have the first photo.
fn with_secret(scene: fn()) {
  story = [
    joins(minji),
    sends(minji, [photo("secret.jpg", 3)], "secret"),
    joins(seojun),
    sends(minji, [photo("hello.jpg", 3)], "hello"),
  ]
  with_room(story, scene)
}

fn seojuns_bundle() -> Files {
  expect run_command("hike --member 2 --bundle sample") == CommandResult {}
  files = files_at("sample")
  main_host().run_function(() => io.remove_tree("sample"))
  files
}

// Makes Minji's bundle, and calls `meanwhile` while a server holds back an answer.
fn held_bundle(hold: Hold, command: Str = bundle_command, meanwhile: fn()) -> CommandResult {
  Peers.faults.hold = hold
  run = scenarios.start_command(command)
  wait_for(10s, () => Peers.faults.hold is none)
  meanwhile()
  exit_code = run.wait_for_exit(5m) else panic("it ends")
  CommandResult { exit_code, stdout: run.stdout(), stderr: run.stderr() }
}

// Makes Minji's bundle, and calls `meanwhile` just before one of its file operations, once the
// folder exists. The test is run for each of them. Returns both results, if `meanwhile` was called.
fn interrupted_bundle<T: Owned>(meanwhile: concurrent fn() -> T) -> (CommandResult, T)? {
  operation = each(1..=80)
  (run, during) = sim.pause_at_file_operation(
    operation,
    1m,
    () => run_command(bundle_command),
    _ => if names_left().has("copy") { some(meanwhile()) } else { none },
  )

  if operation == 80 { expect during is none }  // So no operation was left out.
  (run, try (try during))
}

type Eviction = removed | renamed

fn evict(how: Eviction) {
  main_host().run_function(() => match how {
    :removed => io.remove_tree("copy")
    :renamed => io.rename("copy", "old")
  })
}

test "DIR may be reached through a link, and may end with a slash" {
  with_secret(() => {
    main_host().run_function(() => {
      io.make_folders("real")
      file_details.make_symlink("real", "link")
    })

    expect run_command("hike --member 1 --bundle link/copy/") == CommandResult {}
    expect names_at("real/copy") == ["2-1-secret.jpg", "4-1-hello.jpg", "transcript.txt"]
  })
}

test "a bundle that's refused or can't be saved leaves nothing" {
  with_pair(summit(), () => {
    expect run_command("swim --member 1 --bundle copy").exit_code == 1
    expect run_command("hike --member 9 --bundle copy").exit_code == 1
    expect run_command("hike --member 1 --bundle missing/copy").exit_code == 4

    // There's room for no file, for one, or for both but not the transcript.
    free_bytes = each(0, 6, 100)
    main_host().edit_disk(disk => { disk.free_bytes = free_bytes })
    expect run_command(bundle_command).exit_code == 4
    expect names_left().is_empty()
  })
}

test "whatever fails, a folder that has a transcript is complete" {
  set_time_limit(120s)
  with_busy_summit(whole => {
    run = simulate(() => run_command(bundle_command))
    if run.exit_code == 0 { power_loss() }
    if run.exit_code == 0 or read_file("copy/transcript.txt") is not none {
      expect files_at("copy") == whole
    }
  })
}

test "whatever fails, a run that isn't killed leaves a whole bundle or nothing" {
  set_time_limit(120s)
  with_busy_summit(whole => {
    run = simulate(except: [:crash, :power_loss], () => run_command(bundle_command))
    if run.exit_code == 0 {
      expect names_left() == ["copy"] and files_at("copy") == whole
    } else {
      // No program can get around a disk that refuses the removal too, but it has to say so.
      // These are the reasons that `io.remove_tree` gives for the simulation's faults.
      is_stuck = run.stderr.lines().any(
        line => line.contains("folder may remain")
          and (line.ends_with("system reported an error") or line.ends_with("it's busy"))
      )
      expect run.exit_code is 3 | 4
      expect names_left().is_empty() or (is_stuck and names_left() == ["copy"])
    }
  })
}

test "of the runs that want the same folder at once, one fills it and the others leave it alone" {
  with_pair(summit(), () => {
    runs = simulate(only: [], () => tasks.map_index(3, _ => run_command(bundle_command)))
    expect runs.map(run => run.exit_code).sorted() == [0, 2, 2]
    expect files_at("copy") == summit_bundle()
  })
}

test "a run whose folder is removed or renamed fails, and leaves the next run's bundle alone" {
  with_secret(() => {
    how = each(Eviction.all)
    hold = Hold { path_end: each("events", "4/1"), status: each(none, 403) }
    var theirs = Files()
    run = held_bundle(hold, () => {
      evict(how)
      expect run_command("hike --member 2 --bundle copy") == CommandResult {}
      theirs = files_at("copy")
    })

    expect theirs.keys() == ["4-1-hello.jpg", "transcript.txt"] and files_at("copy") == theirs
    expect how is :removed or names_at("old").is_empty()
    if hold.status is none {
      expect run
        == CommandResult { exit_code: 4, stderr: "chat-history: copy was removed or renamed\n" }
    } else {
      expect run.exit_code == 3
    }
  })
}

test "a run fails and empties its folder if the folder above that is renamed" {
  with_secret(() => {
    main_host().run_function(() => io.make_folders("p"))
    run = held_bundle(Hold { path_end: "4/1" }, "hike --member 1 --bundle p/copy", () => {
      main_host().run_function(() => io.rename("p", "q"))
    })

    expect run.exit_code == 4 and run.stderr.contains("p/copy was removed or renamed")
    expect names_at("q/copy").is_empty()
  })
}

test "whenever a run's folder is replaced, the run fails and leaves the new one alone" {
  set_time_limit(120s)
  with_secret(() => {
    theirs = seojuns_bundle()
    how = each(Eviction.all)
    is_doomed = each(false, true)
    if is_doomed { Peers.holdings["2-1"] = :with_size(4) }
    (run, _) = interrupted_bundle(() => {
      evict(how)
      for name, bytes in theirs { write_file("copy/{name}", bytes) }
    }) else return

    expect run.exit_code == 4 or (is_doomed and run.exit_code == 3)
    expect files_at("copy") == theirs
    expect how is :removed or names_at("old").is_empty()
  })
}

test "whenever another run takes the name, it gets its own bundle, though its folder is empty" {
  set_time_limit(120s)
  with_secret(() => {
    theirs = seojuns_bundle()
    how = each(Eviction.all)
    (run, other) = interrupted_bundle(() => {
      evict(how)
      Peers.faults.hold = Hold { path_end: "hike" }
      started = scenarios.start_command("hike --member 2 --bundle copy")
      wait_for(10s, () => Peers.faults.hold is none)
      started
    }) else return

    expect run.exit_code == 4 and run.stderr.contains("copy")
    expect other.wait_for_exit(5m) == 0 and files_at("copy") == theirs
    expect how is :removed or names_at("old").is_empty()
  })
}

test "whenever a run's folder is renamed, the run fails and empties it, even if a link leads there" {
  set_time_limit(120s)
  with_secret(() => {
    is_linked = each(false, true)
    (run, _) = interrupted_bundle(() => {
      evict(:renamed)
      if is_linked {
        main_host().run_function(() => file_details.make_symlink("old", "copy"))
      }
    }) else return

    expect run.exit_code == 4 and run.stderr.contains("copy")
    expect names_at("old").is_empty() and names_left().has("copy") == is_linked
  })
}

test "a file that goes or changes length before the transcript is saved fails the run" {
  with_secret(() => {
    left = each(none, "", "four")
    run = held_bundle(Hold { path_end: "4/1" }, () => match left {
      some(text) => write_file("copy/2-1-secret.jpg", text)
      none => scenarios.remove_file("copy/2-1-secret.jpg")
    })

    expect run.exit_code == 4 and run.stderr.contains("copy/2-1-secret.jpg")
    expect names_left().is_empty()
  })
}

test "whenever a file is spoiled before the transcript is there, the run fails and leaves nothing" {
  set_time_limit(120s)
  with_secret(() => {
    name = each("2-1-secret.jpg", "4-1-hello.jpg")
    left = each(none, "four")
    (run, is_spoiled) = interrupted_bundle(() => {
      names = names_at("copy")
      if not names.has(name) or names.has("transcript.txt") { return false }
      scenarios.remove_file("copy/{name}")
      if left is some(text) { write_file("copy/{name}", text) }
      true
    }) else return

    expect run.exit_code == if is_spoiled { 4 } else { 0 }
    expect names_left().is_empty() == is_spoiled
  })
}

test "what others add stays if the run succeeds, and goes with the folder if it fails" {
  with_secret(() => {
    (added, exit_code) = each(
      ("notes.txt", 0),
      ("two/transcript.txt", 0),
      ("4-1-hello.jpg", 4),
      ("transcript.txt", 4),
      ("transcript.txt/a", 4),
    )
    is_refused = each(false, true)
    hold = Hold { path_end: "4/1", status: if is_refused { 403 } else { none } }
    run = held_bundle(hold, () => write_file("copy/{added}", "theirs"))
    expect run.exit_code == if is_refused { 3 } else { exit_code }
    if run.exit_code == 0 {
      expect read_file("copy/{added}") == "theirs" and names_at("copy").size == 4
    } else {
      expect names_left().is_empty()
    }
  })
}

test "a run that fails removes a link that was put in its folder, and not what that leads to" {
  with_secret(() => {
    write_file("keep/mine.txt", "keep me")
    run = held_bundle(Hold { path_end: "4/1", status: 403 }, () => {
      main_host().run_function(() => file_details.make_symlink("../keep", "copy/link"))
    })

    expect run.exit_code == 3 and names_left() == ["keep"]
    expect read_file("keep/mine.txt") == "keep me"
  })
}
