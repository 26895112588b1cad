// chat-history ROOM --member ID
//
// Writes a transcript of a group chat as one member is entitled to see it. RECENT_URL and
// ARCHIVE_URL say where the two servers are, and RECENT_TOKEN and ARCHIVE_TOKEN are their tokens.
import cli
import io
import time
import ./events { Person }
import ./gather
import ./history
import ./servers { FetchFailure, Servers }
import ./transcript

// Writes a transcript of a group chat as one member is entitled to see it.
data Options {
  room: RoomName,
  member: Person,     // the member that the copy is for
  since: time.Date?,  // begin on this day in Korea, such as 2027-01-04
  out: cli.File?,     // save it in this file, which only you can read, and don't print it
}

type RoomName = Text where is_room_name(it), "can't be empty, or have . or .. as a part"

// The name goes into a URL's path, where those would point somewhere else.
fn is_room_name(name: Str) -> Bool {
  not name.is_empty() and name.split('/').all(part => part != "." and part != "..")
}

Options is cli.Cli {
  room as "ROOM", member as "--member ID", since as "--since DATE", out as "--out FILE"
}

table Refusal  | message: LogLine {
  no_room      | "there's no such room"
  never_joined | "that person has never been in the room"
}

fn export(chat: Servers, options: Options) -> Text {
  room = chat.room(options.room) else fail Refusal.no_room
  start = options.since.map(transcript.korean_midnight)
  log = gather.log_for(chat, options.room, options.member, start, room.last_seq + 1)
    else fail Refusal.never_joined

  marks = Map.of(room.people, profile => (profile.id, Int(profile.last_read)))
  var entries = history.rebuild(log, options.member, marks)
  if start is some(moment) { entries.retain(entry => entry.at >= moment) }

  names = Map.of(room.people, profile => (profile.id, profile.name))
  transcript.write(room.title, options.member, names, entries, options.since)
}

fn deliver(text: Str, out: cli.File?) {
  if out is some(file) { io.save_private(file.path(), text) } else { io.write_stdout(text) }
}

fn main() -> u8 {
  // Nothing is written unless the whole history was fetched.
  claim before deliver(text, _) {
    any export(_, _) returned whole { whole == text }
  }

  claim never uses files except [deliver]
  claim never uses Stdout except [deliver, cli.read, cli.report]  // Those two print --help.

  options = cli.read<Options>("chat-history") catch e { return cli.report(e) }
  chat = Servers.from_env() catch e { return io.report(2, "chat-history: {e}") }

  text = export(chat, options) catch e {
    return match e {
      Refusal(refusal) => io.report(1, "chat-history: {refusal.message}")
      FetchFailure(failure) =>
        io.report(3, "chat-history: no transcript was written: {failure.message}")
    }
  }

  deliver(text, options.out) catch e { return io.report(4, "chat-history: {e}") }
  0
}
