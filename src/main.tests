// These tests run the real main against fakes of the two servers, on a simulated network and clock.
import file_details
import random
import shlex
import sim
import tasks
import web
import server/scenarios {
  Behavior, CommandResult, Peers, checkpoint, main_host, peer_address, power_loss, read_file,
  read_file_bytes, run_command, set_peer, set_peer_behavior, wait_for, write_file,
}
import ./events { Change, Person, Post }
import ./fake_chat { FakeChat, Hold, Holding, Storage, contents }
import ./model { Model }
import ./servers { Profile }
import ./stories {
  deletes, edits, file, haeun, joins, leaves, minji, numbered, photo, reacts, replies, says, sends,
  seojun,
}

with scenarios
with Peers = FakeChat {}

fn with_room(story: [Change], scene: fn()) {
  Peers.room.events = numbered(story)
  Peers.room.people = [
    Profile { id: minji, name: "김민지", last_read: 99 },
    Profile { id: seojun, name: "박서준", last_read: 6 },
    Profile { id: haeun, name: "이하은", last_read: 0 },
  ]
  variables: [Str] = [
    "RECENT_URL={peer_address("recent")}",
    "RECENT_TOKEN=recent-token",
    "ARCHIVE_URL={peer_address("archive")}",
    "ARCHIVE_TOKEN=archive-token",
  ]
  scenarios.run(main, autostart: false, settings: variables, scene)
}

fn hike() -> List<Change> {
  [
    joins(seojun),
    says(seojun, "secret"),
    joins(minji),
    says(seojun, "7시"),
    says(seojun, "oops"),
    edits(4, "8시"),
    leaves(minji),
    says(seojun, "secret"),
    deletes(5),
    edits(4, "secret"),
    joins(haeun),
    joins(minji),
    replies(haeun, 8, "?"),
    replies(minji, 4, "네"),
    reacts(haeun, 14, "👍"),
  ]
}

const hike_for_minji = """
  Room: 등산
  Copy for 김민지 (1). Times are in Korean time (UTC+9).

  --- Monday 2027-01-04 ---
  09:03 * 김민지 (1) joined
  09:04 박서준 (2) · #4 · 0 unread · edited
    | 8시
  09:05 박서준 (2) · #5 · 0 unread · deleted
  09:07 * 김민지 (1) left
  09:12 * 김민지 (1) joined
  09:13 이하은 (3) · #13 · 1 unread
    ↳ reply to a message that isn't available to you
    | ?
  09:14 김민지 (1) · #14 · 2 unread
    ↳ reply to 박서준 (2) · #4 · 2027-01-04 09:04 · edited
    > 8시
    | 네
    + 👍 이하은 (3)

  """

test "the transcript is the same wherever the events are, and however fast they move" {
  with_room(hike(), () => {
    Peers.storage = Storage { dropped: each(0, 6, 15), overlap: each(0, 4), drift: each(0, 1, 5) }
    expect run_command("hike --member 1") == CommandResult { stdout: hike_for_minji }
  })
}

test "--out saves the transcript and prints nothing" {
  with_room(hike(), () => {
    expect run_command("hike --member 1 --out copy.txt") == CommandResult {}
    expect read_file("copy.txt") == hike_for_minji
    expect run_command("hike --member 1 --out missing/copy.txt").exit_code == 4
  })
}

test "an unknown room, a stranger and a missing option are refused" {
  with_room(hike(), () => {
    expect run_command("swim --member 1")
      == CommandResult { exit_code: 1, stderr: "chat-history: there's no such room\n" }
    expect run_command("hike --member 9") == CommandResult {
      exit_code: 1,
      stderr: "chat-history: that person has never been in the room\n",
    }

    expect run_command("hike").exit_code == 2
    expect run_command("{each("..", "a/../hike")} --member 1").exit_code == 2
  })
}

fn run_for_room(name: Str) -> CommandResult {
  run_command(shlex.join(["--member", "1", "--", name]))
}

fn is_about_room(run: CommandResult) -> Bool {
  run.exit_code == 2 and run.stdout == "" and run.stderr.starts_with("chat-history: ROOM: ")
}

test "a room name that can't be sent is a wrong option" {
  with_room(hike(), () => {
    name = each("..;", ".;x", `..\a`, "%2e%2e", "..?", "..#", "%252e", "a%00", "%c0%ae", "")
    start = checkpoint()
    run = run_for_room(name)
    expect is_about_room(run) and run == run_for_room("..")
    expect start.outgoing_calls("GET").is_empty()
  })
}

test "a room name that's only odd is sent as it is" {
  with_room(hike(), () => {
    Peers.room.name = each("a;b", "...", "a/b?c#d%20", "주말 등산", "/", "a?..", "100%")
    expect run_for_room(Peers.room.name) == CommandResult { stdout: hike_for_minji }
  })
}

// What means something in a URL's path, as it is or after it has been decoded.
const path_pieces: [Str; 20] = [
  ".",
  "..",
  "/",
  `\`,
  ";",
  "?",
  "#",
  "%",
  "%25",
  "2e",
  "%2E",
  "%2f",
  "%00",
  "%c0",
  "%ae",
  "%e0%80",
  " ",
  "\n",
  "a",
  "가",
]

fn does_client_send(room: Str) -> Bool {
  var http = web.FakeHttp {}
  api = web.Client { site: web.site("https://recent.example") }
  with Http = edit http { _ = api.send("/rooms/{room}", web.Request {}) }
  not http.sent.is_empty()
}

test "any room name is exported if it can be sent, and is otherwise a wrong option" (seed: u64) {
  var rng = random.new(seed)
  with_room(hike(), () => {
    for _ in 0..10 {
      pieces = List.filled_by(1 + rng.below(5), _ => path_pieces[rng.below(path_pieces.size)])
      Peers.room.name = pieces.join("")
      start = checkpoint()
      run = run_for_room(Peers.room.name)
      if does_client_send(Peers.room.name) {
        expect run == CommandResult { stdout: hike_for_minji }
      } else {
        expect is_about_room(run) and start.outgoing_calls("GET").is_empty()
      }
    }
  })
}

test "a bad room name is reported before a missing setting" {
  scenarios.run(main, autostart: false, () => {
    expect is_about_room(run_command("'{each("..;", "%2e%2e")}' --member 1"))
    run = run_command("'a;b' --member 1")
    expect run.exit_code == 2 and run.stdout == "" and run.stderr.contains("RECENT_URL")
  })
}

test "what else happens during an export is left for the next one" {
  story = hike() + [says(seojun, "late"), edits(14, "late"), leaves(minji), joins(seojun)]
  with_room(story, () => {
    Peers.room.upcoming = Peers.room.events.split_off(hike().size)
    expect run_command("hike --member 1") == CommandResult { stdout: hike_for_minji }
  })
}

test "a deletion during an export applies, even to text that comes from the archive" {
  with_room(hike() + [deletes(4)], () => {
    Peers.room.upcoming = Peers.room.events.split_off(hike().size)
    Peers.storage = Storage { dropped: each(0, 4, 15), drift: 0 }
    run = run_command("hike --member 1")
    expect run.exit_code == 0 and not run.stdout.contains("7시") and not run.stdout.contains("8시")
  })
}

test "a room that's removed during an export stops it, since deletions could be missed" {
  with_room(hike(), () => {
    Peers.faults.is_closing = true
    expect run_command("hike --member 1") == CommandResult {
      exit_code: 3,
      stderr: "chat-history: no transcript was written: the room has been removed\n",
    }
  })
}

test "a room whose last event goes backward stops the export, since deletions could be missed" {
  with_room(hike() + [deletes(4)], () => {
    Peers.room.upcoming = Peers.room.events.split_off(hike().size)
    Peers.storage = Storage { dropped: 6 }
    Peers.faults.rewind_after_page = each(0, 14)
    expect run_command("hike --member 1") == CommandResult {
      exit_code: 3,
      stderr: "chat-history: no transcript was written: the room's last event has gone backward\n",
    }
  })
}

test "a missing setting is refused" {
  scenarios.run(main, autostart: false, () => {
    run = run_command("hike --member 1")
    expect run.exit_code == 2 and run.stdout == "" and run.stderr.contains("RECENT_URL")
  })
}

test "an event that both servers have lost stops the export" {
  with_room(hike(), () => {
    Peers.storage = Storage { dropped: 8, overlap: -1, drift: 0 }
    expect run_command("hike --member 1") == CommandResult {
      exit_code: 3,
      stderr: "chat-history: no transcript was written: neither server has event 8\n",
    }
  })
}

test "a server that refuses, fails or talks nonsense leaves an earlier copy alone" {
  with_room(hike(), () => {
    Peers.storage = Storage { dropped: 8 }
    write_file("copy.txt", "earlier")
    behavior = each(
      Behavior { response: :status(401) },
      Behavior { response: :status(404) },
      Behavior { response: :status(414) },
      Behavior { response: :status(503) },
      Behavior { delay: 1h },
      Behavior { body: "<html>secret" },
      Behavior { body: `{"from": 99, "events": []}` },
    )
    set_peer_behavior("archive", behavior)
    run = run_command("hike --member 1 --out copy.txt")
    expect run.exit_code == 3 and run.stderr.contains("the archive: ")
    expect not run.stderr.contains("secret") and not run.stderr.contains("-token")
    expect read_file("copy.txt") == "earlier"
  })
}

test "whatever fails, the transcript is whole or isn't written" {
  with_room(hike(), () => {
    run = simulate(() => run_command("hike --member 1 --out copy.txt"))
    saved = read_file("copy.txt")
    expect saved == hike_for_minji or (saved is none and run.exit_code != 0)
  })
}

test "exports that run at once against flaky servers are each whole or not written" {
  with_room(hike(), () => {
    set_peer("recent", :flaky(20))
    set_peer("archive", :flaky(20))
    runs = simulate(only: [], () => tasks.map_index(3, _ => run_command("hike --member 1")))
    for run in runs {
      expect (run.exit_code, run.stdout) == (0, hike_for_minji)
        or (run.exit_code, run.stdout) == (3, "")
    }

    expect runs.any(run => run.exit_code == 0)
  })
}

fn departure() -> List<Change> {
  [joins(minji), joins(seojun), says(seojun, "안녕"), leaves(minji)]
}

// Exports the room under a title that's only for those who are in it.
fn secret_room_for(member: Person, options: Str = "") -> Text {
  Peers.room.title = "비밀 모임"
  run = run_command("hike --member {member} {options}")
  expect run.exit_code == 0
  run.stdout
}

const with_title = "Room: 비밀 모임\n"
const without_title = "Room: hike (the title is left out, because you are no longer in it)\n"

test "only those who are still in the room get its title" {
  with_room(departure(), () => {
    expect secret_room_for(seojun).starts_with(with_title)
    expect secret_room_for(minji) == without_title + """
      Copy for 김민지 (1). Times are in Korean time (UTC+9).

      --- Monday 2027-01-04 ---
      09:01 * 김민지 (1) joined
      09:02 * 박서준 (2) joined
      09:03 박서준 (2) · #3 · 0 unread
        | 안녕
      09:04 * 김민지 (1) left

      """
  })
}

test "a member who has come back gets the title" {
  with_room(departure() + [joins(minji)], () => {
    expect secret_room_for(minji).starts_with(with_title)
  })
}

test "who gets the title depends on the joins and leaves that --since doesn't show" {
  with_room(departure() + List.filled(16, says(seojun, "…")), () => {
    for day in 1..=16 { Peers.room.events[3 + day].at += 24h * day }
    Peers.storage = Storage { page_size: 1 }
    stayer = secret_room_for(seojun, "--since 2027-01-20")
    expect stayer.starts_with(with_title)
      and stayer.contains("#20")
      and not stayer.contains("joined")
    expect secret_room_for(minji, "--since 2027-01-20") == without_title + """
      Copy for 김민지 (1). Times are in Korean time (UTC+9).
      Anything before 2027-01-20 is left out.

      """
  })
}

test "coming back during an export doesn't earn the title" {
  with_room(departure() + [joins(minji)], () => {
    Peers.room.upcoming = Peers.room.events.split_off(departure().size)
    expect secret_room_for(minji).starts_with(without_title)
  })
}

test "leaving during an export doesn't lose the title" {
  with_room([joins(minji), leaves(minji)], () => {
    Peers.room.upcoming = Peers.room.events.split_off(1)
    expect secret_room_for(minji).starts_with(with_title)
  })
}

test "the name that stands in for a title can't add a line or steer a terminal" {
  with_room(departure(), () => {
    Peers.room.name = "등산\t(1)\n\u{1b}[2J\u{202e}"
    expect run_command(shlex.join([Peers.room.name, "--member", "1"])).stdout
      .starts_with(without_title.replace("hike", "등산\t(1)\u{fffd}\u{fffd}[2J\u{fffd}"))
  })
}

// Moves the events from this number on to a week later, on 2027-01-11.
fn delay_from(seq: Int) {
  for i in seq - 1..Peers.room.events.size { Peers.room.events[i].at += 24h * 7 }
}

test "--since fetches older originals, and quotes them only as the member may see them" {
  old_news = [
    joins(minji),
    says(seojun, "7시"),
    says(seojun, "oops"),
    edits(2, "8시"),
    leaves(minji),
    says(seojun, "secret"),
    edits(2, "secret"),
    deletes(3),
    joins(minji),
    joins(haeun),
  ]
  filler = List.filled(5, says(seojun, "…"))
  news = [replies(seojun, 2, "a"), replies(seojun, 3, "b"), replies(seojun, 6, "c")]
  with_room(old_news + filler + news, () => {
    delay_from(16)
    Peers.storage = Storage { dropped: each(0, 5, 18), drift: each(0, 1) }
    start = checkpoint()
    expect run_command("hike --member 1 --since 2027-01-11").stdout == """
      Room: 등산
      Copy for 김민지 (1). Times are in Korean time (UTC+9).
      Anything before 2027-01-11 is left out.

      --- Monday 2027-01-11 ---
      09:16 박서준 (2) · #16 · 1 unread
        ↳ reply to 박서준 (2) · #2 · 2027-01-04 09:02 · edited
        > 8시
        | a
      09:17 박서준 (2) · #17 · 1 unread
        ↳ reply to 박서준 (2) · #3 · 2027-01-04 09:03 · deleted
        | b
      09:18 박서준 (2) · #18 · 1 unread
        ↳ reply to a message that isn't available to you
        | c

      """
    expect start.outgoing_calls("GET").any(call => call.contains("messages=2"))
  })
}

test "--since fetches more originals than one request may name" {
  originals = List.filled_by(150, i => says(seojun, "old {i + 2}"))
  filler = List.filled(50, says(seojun, "…"))
  news = List.filled_by(150, i => replies(minji, 151 - i, "new"))
  with_room([joins(minji)] + originals + filler + news, () => {
    delay_from(202)
    Peers.storage = Storage { page_size: 25, dropped: 120 }
    start = checkpoint()
    out = run_command("hike --member 1 --since 2027-01-11").stdout
    expect out.lines().filter_map(line => line.strip_prefix("  > old ")?.to_int())
      == List.filled_by(150, i => 151 - i)
    expect start.outgoing_calls("GET").any(call => call.contains("messages=102%2C103"))
  })
}

test "--since doesn't go back through the history once for every hundred originals" {
  originals = List.filled_by(2000, i => says(seojun, "old {i + 2}"))
  filler = List.filled(1000, says(seojun, "…"))
  news = List.filled_by(2000, i => replies(minji, i + 2, "new"))
  with_room([joins(minji)] + originals + filler + news, () => {
    delay_from(3002)
    Peers.storage = Storage { page_size: 250, dropped: 5001 }
    whole = run_command("hike --member 1").stdout
    pages_for_whole = Peers.traffic.pages.size

    Peers.traffic.pages = []
    ending = run_command("hike --member 1 --since 2027-01-11").stdout
    expect ending.count("\n  > old ") == 2000
      and whole.ends_with(ending.cut_text("\n--- ").1 else "?")
    expect Peers.traffic.pages.size <= 2 * pages_for_whole
  })
}

test "--since fetches no original for a reply that it leaves out" {
  with_room([joins(minji), says(minji, "a"), replies(minji, 2, "b"), says(minji, "c")], () => {
    delay_from(4)
    Peers.storage = Storage { page_size: 1 }
    start = checkpoint()
    expect run_command("hike --member 1 --since 2027-01-11").stdout.ends_with("  | c\n")
    expect not start.outgoing_calls("GET").any(call => call.contains("messages="))
  })
}

test "answers that disagree about an event stop the export" {
  story = [joins(minji), joins(seojun), says(minji, "…"), replies(minji, 2, "?")]
  with_room(story, () => {
    delay_from(4)
    Peers.storage = Storage { page_size: 1 }
    Peers.faults.other_log = numbered([joins(minji), says(minji, "not a join")] + story[2..])
    expect run_command("hike --member 1 --since 2027-01-11") == CommandResult {
      exit_code: 3,
      stderr: "chat-history: no transcript was written: two answers disagree about an event\n",
    }
  })
}

test "--since begins at midnight in Korea, even if the clock then stepped back" {
  with_room([joins(minji), says(minji, "new"), says(minji, "old")], () => {
    Peers.storage = Storage { page_size: 1 }
    Peers.room.events[1].at = time.parse("2027-01-04T15:00:00Z") else panic("it's a time")
    Peers.room.events[2].at = Peers.room.events[1].at - 1ms
    out = run_command("hike --member 1 --since 2027-01-05").stdout
    expect out.contains("| new") and not out.contains("| old")
  })
}

test "--since keeps a message from a clock a day fast, that's followed by one from a day slow" {
  with_room([joins(minji), says(minji, "fast"), says(minji, "slow")], () => {
    Peers.storage = Storage { page_size: 1 }
    both_sent = time.parse("2027-01-05T15:00:00Z") else panic("it's a time")
    Peers.room.events[1].at = both_sent + 24h
    Peers.room.events[2].at = both_sent - 24h
    out = run_command("hike --member 1 --since 2027-01-07").stdout
    expect out.contains("| fast") and not out.contains("| slow")
  })
}

test "a removal of an unknown type stops an export that begins days later" {
  talk = List.filled(8, says(seojun, "secret"))
  with_room([joins(minji), joins(seojun), leaves(minji)] + talk + [joins(haeun)], () => {
    Peers.faults.new_types[3] = "kick"
    for i in 0..12 { Peers.room.events[i].at += 24h * ((i - 2).clamp(0, 8) - 3) }  // January 1 to 9
    Peers.storage = Storage { page_size: 2 }
    run = run_command(each("hike --member 1 --since 2027-01-09", "hike --member 3"))
    expect run.exit_code == 3 and run.stdout == "" and run.stderr.contains("type")
  })
}

// In these rooms, Minji and Seojun have joined and read everything, and every event is at 09:00.
fn with_pair(story: [Change], scene: fn()) {
  with_room([joins(minji), joins(seojun)] + story, () => {
    Peers.room.people[1].last_read = 99
    for i in 0..Peers.room.events.size { Peers.room.events[i].at = stories.time_of(1) - 1m }
    scene()
  })
}

fn summit() -> List<Change> {
  [
    sends(seojun, [photo("정상.jpg", 5), file("회비 (1월).xlsx", 3)]),
    replies(minji, 3, "멋져요"),
    reacts(minji, 3, "👍"),
  ]
}

const pair_heading = """
  Room: 등산
  Copy for 김민지 (1). Times are in Korean time (UTC+9).

  --- Monday 2027-01-04 ---
  09:00 * 김민지 (1) joined
  09:00 * 박서준 (2) joined

  """

const summit_for_minji = pair_heading + """
  09:00 박서준 (2) · #3 · 0 unread
    @ 3-1 · photo · 5 B · 정상.jpg
    @ 3-2 · file · 3 B · 회비 [1월].xlsx
    + 👍 김민지 (1)
  09:00 김민지 (1) · #4 · 0 unread
    ↳ reply to 박서준 (2) · #3 · 2027-01-04 09:00
    >@ 3-1 · photo · 5 B · 정상.jpg
    >@ 3-2 · file · 3 B · 회비 [1월].xlsx
    | 멋져요

  """

type Files = Map<Text, List<u8>>

fn summit_bundle() -> Files {
  Map.of_pairs([
    ("transcript.txt", copy summit_for_minji.bytes),
    ("3-1-정상.jpg", contents("3-1", 5)),
    ("3-2-회비__1월_.xlsx", contents("3-2", 3)),
  ])
}

fn names_at(dir: Path) -> List<Text> { main_host().run_function(() => io.list_names(dir)) }

// A scene's machine begins with a folder called data.
fn names_left() -> List<Text> { names_at(".").filter(name => name != "data") }

fn files_at(dir: Path) -> Files {
  main_host()
    .run_function(() => Map.of(io.list_names(dir), name => (name, io.read("{dir}/{name}"))))
}

fn mode_of(path: Path) -> Int? {
  main_host().run_function(() => file_details.metadata(path, false)?.mode)
}

const bundle_command = "hike --member 1 --bundle copy"

test "without --bundle, attachments are listed and no file is requested" {
  with_pair(summit(), () => {
    expect run_command("hike --member 1") == CommandResult { stdout: summit_for_minji }
    expect run_command("hike --member 1 --out copy.txt") == CommandResult {}
    expect Peers.traffic.files_asked.is_empty()
  })
}

test "--bundle makes a private folder, with each file from whichever server has it" {
  with_pair(summit(), () => {
    Peers.holdings = Map.of_pairs([("3-1", :only_on("archive")), ("3-2", :only_on("recent"))])
    expect run_command(bundle_command) == CommandResult {}
    expect names_left() == ["copy"] and files_at("copy") == summit_bundle()
    expect Peers.traffic.files_sent == ["3-1", "3-2"]
    expect mode_of("copy") == 0o700
    for name in names_at("copy") { expect mode_of("copy/{name}") == 0o600 }
  })
}

test "--bundle has the files of a quotation from before --since" {
  with_pair(summit(), () => {
    for i in 3..5 { Peers.room.events[i].at += 24h * 16 }
    Peers.storage = Storage { page_size: each(1, 5) }
    expect run_command("{bundle_command} --since 2027-01-20") == CommandResult {}
    expect names_at("copy") == summit_bundle().keys().sorted()
  })
}

test "a file that has expired is listed as that, and the export succeeds" {
  with_pair(summit(), () => {
    Peers.holdings["3-1"] = :expired
    expect run_command(bundle_command) == CommandResult {}
    expect names_at("copy") == ["3-2-회비__1월_.xlsx", "transcript.txt"]
    expect read_file("copy/transcript.txt") == summit_for_minji.replace("5 B", "expired")
  })
}

test "a file that can't be had, or has the wrong length, stops the export and leaves nothing" {
  with_pair(summit(), () => {
    (holding, message) = each(
      (Holding.with_size(2), "the recent server: file 3-2: it didn't come as 3 B"),
      (Holding.with_size(4), "the recent server: file 3-2: it didn't come as 3 B"),
      (Holding.lost, "neither server has file 3-2"),
    )
    Peers.holdings["3-2"] = holding
    expect run_command(bundle_command) == CommandResult {
      exit_code: 3,
      stderr: "chat-history: no transcript was written: {message}\n",
    }

    expect names_left().is_empty()
  })
}

test "a file that neither server has stops the export, even if its message has just been deleted" {
  with_pair(summit(), () => {
    Peers.room.during["3-1"] = [deletes(3)]
    Peers.holdings["3-2"] = :lost
    expect run_command(bundle_command) == CommandResult {
      exit_code: 3,
      stderr: "chat-history: no transcript was written: neither server has file 3-2\n",
    }

    expect names_left().is_empty()
    expect run_command(bundle_command) == CommandResult {}
    expect names_at("copy") == ["transcript.txt"]
  })
}

test "a message that's deleted during the downloads is shown as deleted, and its files aren't kept" {
  with_pair(summit(), () => {
    Peers.room.during["3-2"] = [says(seojun, "late"), deletes(3)]
    expect run_command(bundle_command) == CommandResult {}
    expect Peers.traffic.files_sent == ["3-1", "3-2"] and names_at("copy") == ["transcript.txt"]
    expect read_file("copy/transcript.txt") == pair_heading + """
      09:00 박서준 (2) · #3 · 0 unread · deleted
      09:00 김민지 (1) · #4 · 0 unread
        ↳ reply to 박서준 (2) · #3 · 2027-01-04 09:00 · deleted
        | 멋져요

      """
  })
}

test "a file that's erased during the downloads is shown as deleted, and not as expired" {
  with_pair(summit(), () => {
    Peers.room.during["3-1"] = [deletes(3)]
    Peers.holdings["3-2"] = :expired
    expect run_command(bundle_command) == CommandResult {}
    expect names_at("copy") == ["transcript.txt"]
    expect read_file("copy/transcript.txt") is some(text) and not text.has('@')
  })
}

test "a quotation's files aren't kept if the only reply is deleted during the downloads" {
  with_pair(summit(), () => {
    for i in 3..5 { Peers.room.events[i].at += 24h * 16 }
    Peers.room.during["3-2"] = [deletes(4)]
    expect run_command("{bundle_command} --since 2027-01-20") == CommandResult {}
    expect Peers.traffic.files_sent == ["3-1", "3-2"] and names_at("copy") == ["transcript.txt"]
  })
}

test "no file is requested if its message was deleted while the history was fetched" {
  with_pair(summit() + [deletes(3)], () => {
    Peers.room.upcoming = Peers.room.events.split_off(5)
    Peers.storage = Storage { dropped: 5 }
    expect run_command(bundle_command) == CommandResult {}
    expect Peers.traffic.files_asked.is_empty() and names_at("copy") == ["transcript.txt"]
  })
}

test "a last event that goes backward during the downloads stops the export" {
  with_pair(summit() + [says(seojun, "late")], () => {
    Peers.room.upcoming = Peers.room.events.split_off(5)
    Peers.faults.rewind_after_file = 5
    expect run_command(bundle_command) == CommandResult {
      exit_code: 3,
      stderr: "chat-history: no transcript was written: the room's last event has gone backward\n",
    }

    expect names_left().is_empty()
  })
}

test "a file from an absence is neither requested nor named" {
  story = [
    leaves(minji),
    sends(seojun, [photo("비밀.jpg", 4)]),
    joins(minji),
    replies(seojun, 4, "봤어요?"),
  ]
  with_pair(story, () => {
    expect run_command(bundle_command) == CommandResult {}
    expect Peers.traffic.files_asked.is_empty() and names_at("copy") == ["transcript.txt"]
    expect read_file("copy/transcript.txt") is some(text)
      and not text.contains("비밀")
      and not text.has('@')

    expect run_command("hike --member 2 --bundle other") == CommandResult {}
    expect names_at("other") == ["4-1-비밀.jpg", "transcript.txt"]
  })
}

test "no name can put a file outside the folder, or replace another" {
  names: [Str] = ["../a\nb.sh", "../a\nb.sh", "가".repeat(300) + ".pdf"]
  with_pair([sends(seojun, names.map(name => file(name, 0)))], () => {
    expect run_command(bundle_command) == CommandResult {}
    expect names_left() == ["copy"]
    saved = files_at("copy")
    expect saved.keys()
      == ["3-1-.._a_b.sh", "3-2-.._a_b.sh", "3-3-{"가".repeat(46)}.pdf", "transcript.txt"]
    expect saved.count((_, bytes) => bytes.is_empty()) == 3
    expect saved["transcript.txt"].contains("\n  @ 3-1 · file · 0 B · ../a\u{fffd}b.sh\n")
  })
}

test "--bundle with --out, or with something in its way, is refused before a missing setting" {
  scenarios.run(main, autostart: false, () => {
    expect names_at(".") == ["data"]
    both = run_command("{bundle_command} --out copy.txt")
    expect both.exit_code == 2 and both.stdout == ""
    expect both.stderr.contains("--bundle") and both.stderr.contains("--out")

    unset = run_command(bundle_command)
    expect unset.exit_code == 2 and unset.stdout == "" and unset.stderr.contains("RECENT_URL")
    expect names_left().is_empty()

    obstacle = each("copy", "copy/old.txt")
    write_file(obstacle, "keep me\n")
    expect run_command(bundle_command)
      == CommandResult { exit_code: 2, stderr: "chat-history: copy already exists\n" }
    expect read_file(obstacle) == "keep me\n"
  })
}

test "a bundle that's refused or can't be saved leaves nothing" {
  with_pair(summit(), () => {
    expect run_command("swim --member 1 --bundle copy").exit_code == 1
    expect run_command("hike --member 9 --bundle copy").exit_code == 1
    expect run_command("hike --member 1 --bundle missing/copy").exit_code == 4

    // There's room for no file, for one, or for both but not the transcript.
    free_bytes = each(0, 6, 100)
    main_host().edit_disk(disk => { disk.free_bytes = free_bytes })
    expect run_command(bundle_command).exit_code == 4
    expect names_left().is_empty()
  })
}

test "a file may take minutes to arrive, as long as it keeps coming" {
  with_pair([sends(seojun, [file("영상.mp4", 6000)])], () => {
    set_peer_behavior("recent", Behavior { path: "/rooms/hike/attachments", send_duration: 3m })
    start = Clock.monotonic()
    expect run_command(bundle_command) == CommandResult {}
    expect read_file_bytes("copy/3-1-영상.mp4") == contents("3-1", 6000)
    expect Peers.traffic.files_sent == ["3-1"] and Clock.monotonic() - start > 2m
  })
}

// The summit's bundle, and one more file that's deleted while it's being downloaded.
fn with_busy_summit(scene: fn(Files)) {
  with_pair(summit() + [sends(seojun, [photo("oops.jpg", 4)])], () => {
    Peers.holdings["3-1"] = :only_on("archive")
    Peers.room.during["6-1"] = [deletes(6)]
    var whole = summit_bundle()
    whole["transcript.txt"].extend("09:00 박서준 (2) · #6 · 0 unread · deleted\n")
    scene(whole)
  })
}

test "whatever fails, a folder that has a transcript is complete" {
  set_time_limit(120s)
  with_busy_summit(whole => {
    run = simulate(() => run_command(bundle_command))
    if run.exit_code == 0 { power_loss() }
    if run.exit_code == 0 or read_file("copy/transcript.txt") is not none {
      expect files_at("copy") == whole
    }
  })
}

test "whatever fails, a run that isn't killed leaves a whole bundle or nothing" {
  set_time_limit(120s)
  with_busy_summit(whole => {
    run = simulate(except: [:crash, :power_loss], () => run_command(bundle_command))
    if run.exit_code == 0 {
      expect names_left() == ["copy"] and files_at("copy") == whole
    } else {
      // No program can get around a disk that refuses the removal too, but it has to say so.
      // These are the reasons that `io.remove_tree` gives for the simulation's faults.
      is_stuck = run.stderr.lines().any(
        line => line.contains("folder may remain")
          and (line.ends_with("system reported an error") or line.ends_with("it's busy"))
      )
      expect run.exit_code is 3 | 4
      expect names_left().is_empty() or (is_stuck and names_left() == ["copy"])
    }
  })
}

test "whatever goes wrong, a run that succeeds says nothing, and one that fails says why" {
  set_time_limit(120s)
  with_pair(summit(), () => {
    options = each("", "--since 2027-01-04 --until 2027-01-04 --out copy.txt", "--bundle copy")
    set_peer("recent", :flaky(20))
    run = simulate(except: [:crash, :power_loss], () => run_command("hike --member 1 {options}"))
    expect if run.exit_code == 0 { run.stderr == "" } else { run.stderr.contains("chat-history: ") }
  })
}

test "of the runs that want the same folder at once, one fills it and the others leave it alone" {
  with_pair(summit(), () => {
    runs = simulate(only: [], () => tasks.map_index(3, _ => run_command(bundle_command)))
    expect runs.map(run => run.exit_code).sorted() == [0, 2, 2]
    expect files_at("copy") == summit_bundle()
  })
}

// Only Minji may have the first photo.
fn with_secret(scene: fn()) {
  story = [
    joins(minji),
    sends(minji, [photo("secret.jpg", 3)], "secret"),
    joins(seojun),
    sends(minji, [photo("hello.jpg", 3)], "hello"),
  ]
  with_room(story, scene)
}

// Makes Minji's bundle, and calls `meanwhile` while a server holds back an answer.
fn held_bundle(hold: Hold, meanwhile: fn()) -> CommandResult {
  Peers.faults.hold = hold
  run = scenarios.start_command(bundle_command)
  wait_for(10s, () => Peers.faults.hold is none)
  meanwhile()
  exit_code = run.wait_for_exit(5m) else panic("it ends")
  CommandResult { exit_code, stdout: run.stdout(), stderr: run.stderr() }
}

type Eviction = removed | renamed

fn evict(how: Eviction) {
  main_host().run_function(() => match how {
    :removed => io.remove_tree("copy")
    :renamed => io.rename("copy", "old")
  })
}

test "a run whose folder is removed or renamed fails, and leaves the next run's bundle alone" {
  with_secret(() => {
    how = each(Eviction.all)
    hold = Hold { path_end: each("events", "4/1"), status: each(none, 403) }
    var theirs = Files()
    run = held_bundle(hold, () => {
      evict(how)
      expect run_command("hike --member 2 --bundle copy") == CommandResult {}
      theirs = files_at("copy")
    })

    expect theirs.keys() == ["4-1-hello.jpg", "transcript.txt"] and files_at("copy") == theirs
    expect how is :removed or names_at("old").is_empty()
    if hold.status is none {
      expect run
        == CommandResult { exit_code: 4, stderr: "chat-history: copy was removed or renamed\n" }
    } else {
      expect run.exit_code == 3
    }
  })
}

test "a file that goes or changes length before the transcript is saved fails the run" {
  with_secret(() => {
    left = each(none, "", "four")
    run = held_bundle(Hold { path_end: "4/1" }, () => match left {
      some(text) => write_file("copy/2-1-secret.jpg", text)
      none => scenarios.remove_file("copy/2-1-secret.jpg")
    })

    expect run.exit_code == 4 and run.stderr.contains("copy/2-1-secret.jpg")
    expect names_left().is_empty()
  })
}

// Makes Minji's bundle, and calls `meanwhile` just before one of its file operations, once the
// folder exists. The test is run for each of them. Returns both results, if `meanwhile` was called.
fn interrupted_bundle<T: Owned>(meanwhile: concurrent fn() -> T) -> (CommandResult, T)? {
  operation = each(1..=80)
  (run, during) = sim.pause_at_file_operation(
    operation,
    1m,
    () => run_command(bundle_command),
    _ => if names_left().has("copy") { some(meanwhile()) } else { none },
  )

  if operation == 80 { expect during is none }  // So no operation was left out.
  (run, try (try during))
}

fn seojuns_bundle() -> Files {
  expect run_command("hike --member 2 --bundle sample") == CommandResult {}
  files = files_at("sample")
  main_host().run_function(() => io.remove_tree("sample"))
  files
}

test "whenever a run's folder is replaced, the run fails and leaves the new one alone" {
  set_time_limit(120s)
  with_secret(() => {
    theirs = seojuns_bundle()
    how = each(Eviction.all)
    is_doomed = each(false, true)
    if is_doomed { Peers.holdings["2-1"] = :with_size(4) }
    (run, _) = interrupted_bundle(() => {
      evict(how)
      for name, bytes in theirs { write_file("copy/{name}", bytes) }
    }) else return

    expect run.exit_code == 4 or (is_doomed and run.exit_code == 3)
    expect files_at("copy") == theirs
    expect how is :removed or names_at("old").is_empty()
  })
}

test "whenever another run takes the name, it gets its own bundle, though its folder is empty" {
  set_time_limit(120s)
  with_secret(() => {
    theirs = seojuns_bundle()
    how = each(Eviction.all)
    (run, other) = interrupted_bundle(() => {
      evict(how)
      Peers.faults.hold = Hold { path_end: "hike" }
      started = scenarios.start_command("hike --member 2 --bundle copy")
      wait_for(10s, () => Peers.faults.hold is none)
      started
    }) else return

    expect run.exit_code == 4 and run.stderr.contains("copy")
    expect other.wait_for_exit(5m) == 0 and files_at("copy") == theirs
    expect how is :removed or names_at("old").is_empty()
  })
}

test "whenever a run's folder is renamed, the run fails and empties it, even if a link leads there" {
  set_time_limit(120s)
  with_secret(() => {
    is_linked = each(false, true)
    (run, _) = interrupted_bundle(() => {
      evict(:renamed)
      if is_linked {
        main_host().run_function(() => file_details.make_symlink("old", "copy"))
      }
    }) else return

    expect run.exit_code == 4 and run.stderr.contains("copy")
    expect names_at("old").is_empty() and names_left().has("copy") == is_linked
  })
}

test "whenever a file is spoiled before the transcript is there, the run fails and leaves nothing" {
  set_time_limit(120s)
  with_secret(() => {
    name = each("2-1-secret.jpg", "4-1-hello.jpg")
    left = each(none, "four")
    (run, is_spoiled) = interrupted_bundle(() => {
      names = names_at("copy")
      if not names.has(name) or names.has("transcript.txt") { return false }
      scenarios.remove_file("copy/{name}")
      if left is some(text) { write_file("copy/{name}", text) }
      true
    }) else return

    expect run.exit_code == if is_spoiled { 4 } else { 0 }
    expect names_left().is_empty() == is_spoiled
  })
}

test "what others add stays if the run succeeds, and goes with the folder if it fails" {
  with_secret(() => {
    (added, exit_code) = each(
      ("notes.txt", 0),
      ("two/transcript.txt", 0),
      ("4-1-hello.jpg", 4),
      ("transcript.txt", 4),
      ("transcript.txt/a", 4),
    )
    is_refused = each(false, true)
    hold = Hold { path_end: "4/1", status: if is_refused { 403 } else { none } }
    run = held_bundle(hold, () => write_file("copy/{added}", "theirs"))
    expect run.exit_code == if is_refused { 3 } else { exit_code }
    if run.exit_code == 0 {
      expect read_file("copy/{added}") == "theirs" and names_at("copy").size == 4
    } else {
      expect names_left().is_empty()
    }
  })
}

fn korean(date_and_time: Str) -> Moment {
  time.parse("{date_and_time}+09:00") else panic("it's a time")
}

// The dues are paid in the last second of Tuesday, and raised in the first second of Wednesday.
fn with_dues(scene: fn()) {
  story = [
    sends(seojun, [file("회비.xlsx", 3)], "회비는 3만 원"),
    reacts(minji, 3, "👍"),
    replies(minji, 3, "보냈어요"),
    edits(3, "회비는 5만 원"),
    reacts(minji, 3, none),
    sends(seojun, [photo("정상.jpg", 5)]),
  ]
  with_pair(story, () => {
    Peers.room.title = "주말 등산"
    Peers.room.events[4].at = korean("2027-01-05T23:59:59")
    Peers.room.events[5].at = korean("2027-01-06T00:00:00")
    for i in 6..8 { Peers.room.events[i].at = korean("2027-01-06T09:00:00") }
    scene()
  })
}

const dues_heading = "Room: 주말 등산\nCopy for 김민지 (1). Times are in Korean time (UTC+9).\n"
const until_tuesday = "Anything after 2027-01-05 is left out.\n"

const dues_monday = """

  --- Monday 2027-01-04 ---
  09:00 * 김민지 (1) joined
  09:00 * 박서준 (2) joined
  09:00 박서준 (2) · #3 · 0 unread
    | 회비는 3만 원
    @ 3-1 · file · 3 B · 회비.xlsx
    + 👍 김민지 (1)

  """

const dues_tuesday = """

  --- Tuesday 2027-01-05 ---
  23:59 김민지 (1) · #5 · 0 unread
    ↳ reply to 박서준 (2) · #3 · 2027-01-04 09:00
    > 회비는 3만 원
    >@ 3-1 · file · 3 B · 회비.xlsx
    | 보냈어요

  """

test "--until gives the conversation as it stood at the end of that day in Korea" {
  with_dues(() => {
    Peers.room.events[4].at += each(0s, 999_999us)
    expected = dues_heading + until_tuesday + dues_monday + dues_tuesday
    expect run_command("hike --member 1 --until 2027-01-05") == CommandResult { stdout: expected }
    expect run_command("hike --member 1 --until 2027-01-05 --out copy.txt") == CommandResult {}
    expect read_file("copy.txt") == expected
  })
}

test "a bundle for one day requests only the files that its transcript lists" {
  with_dues(() => {
    expect run_command("{bundle_command} --since 2027-01-05 --until 2027-01-05") == CommandResult {}
    expect names_at("copy") == ["3-1-회비.xlsx", "transcript.txt"]
    expect read_file("copy/transcript.txt")
      == dues_heading + "Anything before 2027-01-05 is left out.\n" + until_tuesday + dues_tuesday
    expect Peers.traffic.files_asked == ["3-1"]
  })
}

test "an --until that leaves nothing out only adds a line to the heading" {
  with_dues(() => {
    date = each("2027-01-06", "9999-12-31")
    days = run_command("hike --member 1").stdout.strip_prefix(dues_heading) else panic("it has one")
    expect run_command("hike --member 1 --until {date}")
      == CommandResult { stdout: "{dues_heading}Anything after {date} is left out.\n{days}" }
  })
}

test "an --until from before the member joined gives the heading alone" {
  with_dues(() => {
    date = each("2027-01-03", "0000-01-01")
    expect run_command("hike --member 1 --until {date}")
      == CommandResult { stdout: "{dues_heading}Anything after {date} is left out.\n" }
  })
}

test "--until goes by each event's own time, even where the times are out of order" {
  with_dues(() => {
    Peers.room.events[4].at = korean("2027-01-06T00:00:00")
    Peers.room.events[5].at = korean("2027-01-05T23:59:59")
    monday = dues_monday.replace("unread", "unread · edited").replace("3만", "5만")
    expect run_command("hike --member 1 --until 2027-01-05")
      == CommandResult { stdout: dues_heading + until_tuesday + monday }
  })
}

test "what's deleted after --until stays deleted, and its files aren't requested" {
  with_dues(() => {
    Peers.room.events[7].change = deletes(3)
    Peers.storage = Storage { dropped: each(0, 8), drift: 0 }
    expect run_command("{bundle_command} --until 2027-01-05") == CommandResult {}
    expect Peers.traffic.files_asked.is_empty() and names_at("copy") == ["transcript.txt"]
    expect read_file("copy/transcript.txt") is some(text)
      and text.count(" · deleted\n") == 2
      and not text.contains("회비")
  })
}

test "--until doesn't give the title to someone who has left since, or take it from a newcomer" {
  with_room(departure() + [joins(haeun)], () => {
    delay_from(4)
    expect secret_room_for(minji, "--until 2027-01-04").starts_with(without_title)
    expect secret_room_for(haeun, "--until 2027-01-04").starts_with(with_title)
  })
}

test "a bad --until, or one before --since, is refused before a missing setting" {
  scenarios.run(main, autostart: false, () => {
    bad = run_command("hike --member 1 --until {each("2027-02-30", "2027-01-05T00:00:00Z", "''")}")
    expect bad.exit_code == 2 and bad.stdout == "" and bad.stderr.contains("--until")

    backward = run_command("hike --member 1 --since 2027-01-06 --until 2027-01-05")
    expect backward.exit_code == 2 and backward.stdout == ""
    expect backward.stderr.contains("--until is before --since")

    unset = run_command("hike --member 1 --since 2027-01-05 --until 2027-01-05")
    expect unset.exit_code == 2 and unset.stdout == "" and unset.stderr.contains("RECENT_URL")
  })
}

// Each text is different, and most events are about a recent message, so that they often collide.
fn random_change(edit rng: random.Rng, seq: Int) -> Change {
  person = 1 + rng.below(3)
  target = max(1, seq - 1 - rng.below(if rng.below(2) == 0 { 4 } else { seq }))
  photos = List.filled_by(1 + rng.below(2), _ => photo("{rng.below(2)}.jpg", rng.below(12)))
  match rng.below(14) {
    0..=1 => joins(person)
    2 => leaves(person)
    3..=4 => says(person, "text {seq}")
    5 => sends(person, photos, if rng.below(2) == 0 { "" } else { "caption {seq}" })
    6..=7 => replies(person, target, "reply {seq}")
    8 => :message(Post {
      author: person,
      text: "reply {seq}",
      reply_to: target,
      attachments: photos,
    })
    9..=10 => edits(target, "edit {seq}")
    11 => deletes(target)
    else => reacts(person, target, if rng.below(4) == 0 { none } else { "e{rng.below(2)}" })
  }
}

// Gives the room 60 random events over about 12 days, with 30 more to come. In half of the rooms,
// each event's clock is wrong by up to a day.
fn start_room(edit rng: random.Rng, story: [Change]) {
  Peers.room.events = numbered(story)
  skew = if rng.below(2) == 0 { 0h } else { 1h }
  for i in 0..story.size {
    Peers.room.events[i].at += 5h * i + skew * (rng.below(49) - 24)
  }

  Peers.room.upcoming = Peers.room.events.split_off(60)
  Peers.traffic.pages = []
  Peers.storage = Storage {
    page_size: 1 + rng.below(9),
    dropped: rng.below(61),
    overlap: rng.below(5),
    drift: rng.below(4),
    spill: rng.below(4),
  }
}

// Half of the time, this is the day of one of the room's events, or `since` if that's later.
fn random_until(edit rng: random.Rng, since: Str) -> Text? {
  if rng.below(2) == 0 { return none }
  day = model.day(Peers.room.events[rng.below(60)])
  if day < since { copy since } else { day }
}

fn date_options(since: Str, until: Text?) -> Text {
  first = if since == "" { "" } else { " --since {since}" }
  if until is some(day) { "{first} --until {day}" } else { first }
}

fn entries_in(transcript: Str) -> Text {
  lines = transcript.lines().filter(line => line.starts_with("  ") or line.get(2) == ':')
  lines.map(line => "{line}\n").join("")
}

test "the transcript matches a plain model, for any room and any way of storing it" (seed: u64) {
  var rng = random.new(seed), story = List<Change>()
  for seq in 1..=90 { story.push(random_change(edit rng, seq)) }

  with_room(story, () => {
    for i in 0..3 { Peers.room.people[i].last_read = rng.below(61) }
    if rng.below(2) == 0 { _ = Peers.room.people.remove(rng.below(3)) }
    for member in 1..=3 {
      start_room(edit rng, story)
      since = if rng.below(2) == 0 { model.day(Peers.room.events[rng.below(60)]) } else { "" }
      until = random_until(edit rng, since)
      run = run_command("hike --member {member}" + date_options(since, until))

      // Deletions count until the last page of the first 60 events has been sent.
      last_page =
        Peers.traffic.pages.last_where(page => page.before <= 61) else panic("it read a page")
      expected = Model {
        log: Peers.room.events[..60],
        later: Peers.room.events[60..last_page.events_by_then],
        people: Peers.room.people,
        member,
        until,
      }

      expect entries_in(run.stdout) == expected.entries(since)
      expect run.exit_code == if story[..60].has(joins(member)) { 0 } else { 1 }
    }
  })
}

// The SEQ-N, size and name on each attachment's line.
fn attachment_lines(entries: Str) -> List<(Text, Text, Text)> {
  entries.lines().filter_map(line => {
    listed = try (line.strip_prefix("  @ ") else line.strip_prefix("  >@ "))
    fields = listed.split_text(" · ").list()
    (copy fields[0], copy fields[2], copy fields[3])
  })
}

// Puts each file somewhere, and has some messages deleted while files are being sent.
fn scatter_files(edit rng: random.Rng) {
  holdings: [Holding] = [:only_on("recent"), :only_on("archive"), :only_on("archive"), :expired]
  for event in copy Peers.room.events {
    :message(post) = event.change else continue
    for n in 1..=post.attachments.size {
      id = "{event.seq}-{n}"
      if rng.below(5) > 0 { Peers.holdings[id] = holdings[rng.below(holdings.size)] }
      if rng.below(3) == 0 {
        Peers.room.during[id] = [deletes(max(1, event.seq - 2 + rng.below(6)))]
      }
    }
  }
}

test "a bundle has just the files that a plain model lists, for any room" (seed: u64) {
  var rng = random.new(seed), story: List<Change> = [joins(minji)]
  for seq in 2..=90 { story.push(random_change(edit rng, seq)) }

  with_room(story, () => {
    start_room(edit rng, story)
    scatter_files(edit rng)
    since = if rng.below(2) == 0 { model.day(Peers.room.events[rng.below(60)]) } else { "" }
    until = random_until(edit rng, since)
    expect run_command(bundle_command + date_options(since, until)) == CommandResult {}

    last_page =
      Peers.traffic.pages.last_where(page => page.before <= 61) else panic("it read a page")
    at_first = Model {
      log: Peers.room.events[..60],
      later: Peers.room.events[60..last_page.events_by_then],
      people: Peers.room.people,
      member: minji,
      expired: Peers.holdings.filter_map((id, holding) => if holding is :expired {
        id
      } else {
        none
      }),
      until,
    }

    // Only what the member could see is requested, and nothing is downloaded twice.
    visible = attachment_lines(at_first.entries(since)).map(line => line.0)
    expect Set.of(Peers.traffic.files_asked) == Set.of(visible)
    expect Set.of(Peers.traffic.files_sent).size == Peers.traffic.files_sent.size

    // Deletions count until the last file has been sent.
    at_last = Model {
      ..at_first,
      later: Peers.room.events[60..Peers.traffic.events_by_last_file else last_page.events_by_then],
    }

    transcript = read_file("copy/transcript.txt") else panic("there's a transcript")
    expect entries_in(transcript) == at_last.entries(since)

    var expected: Files = Map.of_pairs([("transcript.txt", copy transcript.bytes)])
    for (id, size, name) in attachment_lines(transcript) {
      if size.trim_suffix(" B").to_int() is some(bytes) {
        expected["{id}-{name}"] = contents(id, bytes)
      }
    }

    expect files_at("copy") == expected
  })
}

test "no option gets anyone a transcript of a room with an event of an unknown type" (seed: u64) {
  var rng = random.new(seed), story = List<Change>()
  for seq in 1..=90 { story.push(random_change(edit rng, seq)) }
  odd = 1 + rng.below(60)
  story[odd - 1] = leaves(1 + rng.below(3))

  with_room(story, () => {
    names: [Str] = ["kick", "pin", "Leave", "revise", ""]
    Peers.faults.new_types[odd] = names[rng.below(names.size)]

    // Person 4 has never been in the room.
    for member in 1..=4 {
      start_room(edit rng, story)
      since = if rng.below(3) > 0 { model.day(Peers.room.events[rng.below(60)]) } else { "" }
      dates = date_options(since, random_until(edit rng, since))
      outputs: [Str] = ["", "--out copy.txt", "--bundle copy"]
      run = run_command("hike --member {member}{dates} {outputs[rng.below(outputs.size)]}")
      expect run.exit_code == 3 and run.stdout == "" and run.stderr.contains("type")
      expect names_left().is_empty()
    }
  })
}

test "a title is for those in the room, and changes nothing for the others" (
  seed: u64,
  title: Text,
) {
  var rng = random.new(seed), story = List<Change>()
  for seq in 1..=90 { story.push(random_change(edit rng, seq)) }

  with_room(story, () => {
    member = 1 + rng.below(3)
    since = if rng.below(2) == 0 { "" } else { "--since 2027-01-{10 + rng.below(10)}" }
    copies = ["등산", title].map(called => {
      var same_rng = random.new(seed)
      start_room(edit same_rng, story)
      Peers.room.title = called
      run_command("hike --member {member} {since}")
    })

    if (Model { log: Peers.room.events[..60], later: [], people: [], member }).is_still_in() {
      expect copies[0].stdout.starts_with("Room: 등산\n")
    } else {
      expect copies[0] == copies[1]
    }
  })
}
