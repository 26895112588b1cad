// Who gets the room's title.
import shlex
import server/scenarios { Peers, run_command }
import ../events { Person }
import ../fake_chat { FakeChat, Storage }
import ../main { with_room }
import ../stories { haeun, joins, leaves, minji, says, seojun }
import ./rooms { delay_from, departure }

with scenarios
with Peers = FakeChat {}

const shown_title_line = "Room: 비밀 모임\n"
const withheld_title_line = "Room: hike (the title is left out, because you are no longer in it)\n"

// Exports the room under a title that's only for those who are in it.
fn secret_room_for(member: Person, options: Str = "") -> Text {
  Peers.room.title = "비밀 모임"
  run = run_command("hike --member {member} {options}")
  expect run.exit_code == 0
  run.stdout
}

test "only those who are still in the room get its title" {
  with_room(departure(), () => {
    expect secret_room_for(seojun).starts_with(shown_title_line)
    expect secret_room_for(minji) == withheld_title_line + """
      Copy for 김민지 (1). Times are in Korean time (UTC+9).

      --- Monday 2027-01-04 ---
      09:01 * 김민지 (1) joined
      09:02 * 박서준 (2) joined
      09:03 박서준 (2) · #3 · 0 unread
        | 안녕
      09:04 * 김민지 (1) left

      """
  })
}

test "a member who has come back gets the title" {
  with_room(departure() + [joins(minji)], () => {
    expect secret_room_for(minji).starts_with(shown_title_line)
  })
}

test "coming back during an export doesn't earn the title" {
  with_room(departure() + [joins(minji)], () => {
    Peers.room.upcoming = Peers.room.events.split_off(departure().size)
    expect secret_room_for(minji).starts_with(withheld_title_line)
  })
}

test "leaving during an export doesn't lose the title" {
  with_room([joins(minji), leaves(minji)], () => {
    Peers.room.upcoming = Peers.room.events.split_off(1)
    expect secret_room_for(minji).starts_with(shown_title_line)
  })
}

test "who gets the title depends on the joins and leaves that --since doesn't show" {
  with_room(departure() + List.filled(16, says(seojun, "…")), () => {
    for day in 1..=16 { Peers.room.events[3 + day].at += 24h * day }
    Peers.storage = Storage { page_size: 1 }
    stayer = secret_room_for(seojun, "--since 2027-01-20")
    expect stayer.starts_with(shown_title_line)
      and stayer.contains("#20")
      and not stayer.contains("joined")
    expect secret_room_for(minji, "--since 2027-01-20") == withheld_title_line + """
      Copy for 김민지 (1). Times are in Korean time (UTC+9).
      Anything before 2027-01-20 is left out.

      """
  })
}

test "--until doesn't give the title to someone who has left since, or take it from a newcomer" {
  with_room(departure() + [joins(haeun)], () => {
    delay_from(4)
    expect secret_room_for(minji, "--until 2027-01-04").starts_with(withheld_title_line)
    expect secret_room_for(haeun, "--until 2027-01-04").starts_with(shown_title_line)
  })
}

test "the name that stands in for a title can't add a line or steer a terminal" {
  with_room(departure(), () => {
    Peers.room.name = "등산\t(1)\n\u{1b}[2J\u{202e}"
    expect run_command(shlex.join([Peers.room.name, "--member", "1"])).stdout
      .starts_with(withheld_title_line.replace("hike", "등산\t(1)\u{fffd}\u{fffd}[2J\u{fffd}"))
  })
}
