// chat-history ROOM --member ID
//
// Writes a transcript of a group chat as one member is entitled to see it. RECENT_URL and
// ARCHIVE_URL say where the two servers are, and RECENT_TOKEN and ARCHIVE_TOKEN are their tokens.
import cli
import client
import file_details
import io
import time
import ./bundle
import ./downloads
import ./events { Person }
import ./export { Refusal, Request }
import ./servers { FetchFailure, Servers }
import ./transcript

// Writes a transcript of a group chat as one member is entitled to see it.
data Options {
  room_name: RoomName,
  member: Person,     // the member that the copy is for
  since: time.Date?,  // begin on this day in Korea, such as 2027-01-04
  until: time.Date?,  // end on this day in Korea, with the wordings and reactions of that time
  out: cli.File?,     // save it in this file, which only you can read, and don't print it
  // make this folder, which only you can read, with the transcript and its files
  bundle: cli.File?,
}
  where out is none or bundle is none, "--bundle and --out can't be used together",
    not (since is some(first) and until is some(last) and last < first), "--until is before --since"

type RoomName = Text
  where servers.can_send_name(it),
    "can't be empty, or have . or .. as a part, or an unsafe % code such as %2e or %00"

Options is cli.Cli {
  room_name as "ROOM",
  member as "--member ID",
  since as "--since DATE",
  until as "--until DATE",
  out as "--out FILE",
  bundle as "--bundle DIR"
}

fn deliver(text: Str, out: cli.File?) {
  claim before io.save_private(_, saved) { saved == text }
  claim before io.write_stdout(printed) { out is none and printed == text }
  claim if succeeds { io.save_private returned _ or io.write_stdout returned _ }

  if out is some(file) { io.save_private(file.path(), text) } else { io.write_stdout(text) }
}

fn run(chat: Servers, options: Options) {
  // The copy is of the room, member and dates that were asked for, and so is every request.
  claim before export.fetch(_, request) {
    request.room_name == options.room_name
      and request.member == options.member
      and request.since == options.since
      and request.until == options.until
  }

  claim before Servers.room(_, name) { name == options.room_name }
  claim before Servers.page(room_name: name) { name == options.room_name }
  claim if options.bundle is none { downloads.download never called }

  // Nothing is written unless the whole history was fetched.
  claim before deliver(text, out) {
    options.bundle is none
      and identical(out, options.out)
      and any export.transcript_only(_, _) returned whole { whole == text }
  }

  request = Request {
    room_name: options.room_name,
    member: options.member,
    since: options.since,
    until: options.until,
  }

  match options.bundle {
    some(dir) => bundle.make(chat, request, dir.path())
    none => deliver(export.transcript_only(chat, request), options.out)
  }
}

fn main() -> u8 {
  claim before run(_, asked) {
    any cli.read<Options>(_, _, _, _, _) returned options { identical(options, asked) }
  }

  // There's no way around the steps that have the claims.
  claim never uses deliver except [run]
  claim never uses export.fetch except [run]
  claim never uses transcript.write except [export.Draft.write]
  claim never uses export.Draft.write except [export.transcript_only, bundle.collect]

  claim if result == 0 {
    deliver returned _ or bundle.finish returned _ or cli.report called
  }

  claim never uses files except [
    deliver,
    bundle.check_free,
    bundle.create,
    bundle.fill,
    bundle.prune,
    bundle.finish,
    bundle.discard,
  ]

  // A name can pass to another folder, so a bundle is only changed through the one that was opened.
  // Its name is only used to make it, to look, to sync, and to remove a folder that's empty.
  claim io.Folder.open_to_edit.calls.size <= 1
  claim never uses files except [
    deliver,
    io.exists,
    file_details.make_folder,
    file_details.metadata,
    file_details.metadata_of,
    io.sync_parent,
    io.remove_folder_if_empty,
    io.Folder.open_to_edit,
    io.Folder.lock,
    io.Folder.list_names,
    io.Folder.exists,
    io.Folder.stat,
    io.Folder.save_new,
    io.Folder.save_with,
    io.Folder.remove,
    io.Folder.remove_tree,
    io.Folder.sync,
    io.Folder.sync_tree,
  ]

  claim never uses Stdout except [deliver, cli.read, cli.report]  // Those two print --help.

  options = cli.read<Options>("chat-history") catch e { return cli.report(e) }

  {
    if options.bundle is some(dir) { bundle.check_free(dir.path()) }
    chat = Servers.from_env() catch e { return io.report(2, "chat-history: {e}") }

    // The client would log each try that fails, even if the next one works.
    with Http = client.new_pool(quiet: true) { run(chat, options) }
  } catch e {
    return match e {
      Refusal(refusal) => io.report(1, "chat-history: {refusal.message}")
      bundle.Taken(taken) => io.report(2, "chat-history: {taken.path} already exists")
      bundle.Displaced(lost) => io.report(4, "chat-history: {lost.path} was removed or renamed")
      FetchFailure(failure) =>
        io.report(3, "chat-history: no transcript was written: {failure.message}")
      io.Error(failure) => io.report(4, "chat-history: {failure}")
    }
  }

  0
}
