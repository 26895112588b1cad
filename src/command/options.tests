// Which command lines are refused, in what order, and where the transcript goes.
import random
import shlex
import web
import server/scenarios { CommandResult, Peers, checkpoint, read_file, run_command, write_file }
import ../fake_chat { FakeChat }
import ../main { with_room, without_settings }
import ./disk { bundle_command, names_at, names_left }
import ./rooms { hike, hike_for_minji }

with scenarios
with Peers = FakeChat {}

// What means something in a URL's path, as it is or after it has been decoded.
const path_pieces: [Str; 20] = [
  ".",
  "..",
  "/",
  `\`,
  ";",
  "?",
  "#",
  "%",
  "%25",
  "2e",
  "%2E",
  "%2f",
  "%00",
  "%c0",
  "%ae",
  "%e0%80",
  " ",
  "\n",
  "a",
  "가",
]

fn run_for_room(name: Str) -> CommandResult {
  run_command(shlex.join(["--member", "1", "--", name]))
}

fn is_about_room(run: CommandResult) -> Bool {
  run.exit_code == 2 and run.stdout == "" and run.stderr.starts_with("chat-history: ROOM: ")
}

// The options were accepted, and the run stopped at the first setting.
fn is_about_setting(run: CommandResult) -> Bool {
  run.exit_code == 2 and run.stdout == "" and run.stderr.contains("RECENT_URL")
}

fn does_client_send(room_name: Str) -> Bool {
  var http = web.FakeHttp {}
  api = web.Client { site: web.site("https://recent.example") }
  with Http = edit http { _ = api.send("/rooms/{room_name}", web.Request {}) }
  not http.sent.is_empty()
}

test "--out saves the transcript and prints nothing" {
  with_room(hike(), () => {
    expect run_command("hike --member 1 --out copy.txt") == CommandResult {}
    expect read_file("copy.txt") == hike_for_minji
    expect run_command("hike --member 1 --out missing/copy.txt").exit_code == 4
  })
}

test "an unknown room, a stranger and a missing option are refused" {
  with_room(hike(), () => {
    expect run_command("swim --member 1")
      == CommandResult { exit_code: 1, stderr: "chat-history: there's no such room\n" }
    expect run_command("hike --member 9") == CommandResult {
      exit_code: 1,
      stderr: "chat-history: that person has never been in the room\n",
    }

    expect run_command("hike").exit_code == 2
    expect run_command("{each("..", "a/../hike")} --member 1").exit_code == 2
  })
}

test "a missing setting is refused" {
  without_settings(() => { expect is_about_setting(run_command("hike --member 1")) })
}

test "a bad room name is reported before a missing setting" {
  without_settings(() => {
    expect is_about_room(run_command("'{each("..;", "%2e%2e")}' --member 1"))
    expect is_about_setting(run_command("'a;b' --member 1"))
  })
}

test "a bad --until, or one before --since, is refused before a missing setting" {
  without_settings(() => {
    bad = run_command("hike --member 1 --until {each("2027-02-30", "2027-01-05T00:00:00Z", "''")}")
    expect bad.exit_code == 2 and bad.stdout == "" and bad.stderr.contains("--until")

    backward = run_command("hike --member 1 --since 2027-01-06 --until 2027-01-05")
    expect backward.exit_code == 2 and backward.stdout == ""
    expect backward.stderr.contains("--until is before --since")

    expect is_about_setting(run_command("hike --member 1 --since 2027-01-05 --until 2027-01-05"))
  })
}

test "--bundle with --out, or with something in its way, is refused before a missing setting" {
  without_settings(() => {
    expect names_at(".") == ["data"]
    both = run_command("{bundle_command} --out copy.txt")
    expect both.exit_code == 2 and both.stdout == ""
    expect both.stderr.contains("--bundle") and both.stderr.contains("--out")

    expect is_about_setting(run_command(bundle_command))
    expect names_left().is_empty()

    obstacle = each("copy", "copy/old.txt")
    write_file(obstacle, "keep me\n")
    expect run_command(bundle_command)
      == CommandResult { exit_code: 2, stderr: "chat-history: copy already exists\n" }
    expect read_file(obstacle) == "keep me\n"
  })
}

test "of several wrong options, the first in NOTES.md's order is reported" {
  without_settings(() => {
    write_file("copy/old.txt", "keep me\n")
    backward = "--member 1 --since 2027-01-06 --until 2027-01-05"
    (options, complaint) = each(
      ("--member minji", "--member"),
      ("--member 1 --since 2027-02-30 --bundle copy --out copy.txt", "--since"),
      ("{backward} --bundle copy --out copy.txt", "together"),
      ("{backward} --bundle copy", "before"),
    )
    run = run_command("hike {options}")
    expect run.exit_code == 2 and run.stdout == "" and run.stderr.contains(complaint)
  })
}

test "a room name that can't be sent is a wrong option" {
  with_room(hike(), () => {
    name = each("..;", ".;x", `..\a`, "%2e%2e", "..?", "..#", "%252e", "a%00", "%c0%ae", "")
    start = checkpoint()
    run = run_for_room(name)
    expect is_about_room(run) and run == run_for_room("..")
    expect start.outgoing_calls("GET").is_empty()
  })
}

test "a room name that's only odd is sent as it is" {
  with_room(hike(), () => {
    Peers.room.name = each("a;b", "...", "a/b?c#d%20", "주말 등산", "/", "a?..", "100%")
    expect run_for_room(Peers.room.name) == CommandResult { stdout: hike_for_minji }
  })
}

test "any room name is exported if it can be sent, and is otherwise a wrong option" (seed: u64) {
  var rng = random.new(seed)
  with_room(hike(), () => {
    for _ in 0..10 {
      pieces = List.filled_by(1 + rng.below(5), _ => path_pieces[rng.below(path_pieces.size)])
      Peers.room.name = pieces.join("")
      start = checkpoint()
      run = run_for_room(Peers.room.name)
      if does_client_send(Peers.room.name) {
        expect run == CommandResult { stdout: hike_for_minji }
      } else {
        expect is_about_room(run) and start.outgoing_calls("GET").is_empty()
      }
    }
  })
}
