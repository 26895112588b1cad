// chat-history ROOM --member ID
//
// Writes a transcript of a group chat as one member is entitled to see it. RECENT_URL and
// ARCHIVE_URL say where the two servers are, and RECENT_TOKEN and ARCHIVE_TOKEN are their tokens.
import cli
import client
import file_details
import io
import time
import ./attachments { FileId, Listing }
import ./bundle { Contents, OwnFolder }
import ./downloads
import ./entitlement { is_from_start }
import ./events { Event, Person }
import ./gather { Gathered }
import ./history { Entry }
import ./presence { ReadMarks }
import ./promises
import ./servers { FetchFailure, Room, Servers }
import ./transcript
import ./whole_log { is_numbered, is_served }

// Writes a transcript of a group chat as one member is entitled to see it.
data Options {
  room_name: RoomName,
  member: Person,     // the member that the copy is for
  since: time.Date?,  // begin on this day in Korea, such as 2027-01-04
  until: time.Date?,  // end on this day in Korea, with the wordings and reactions of that time
  out: cli.File?,     // save it in this file, which only you can read, and don't print it
  // make this folder, which only you can read, with the transcript and its files
  bundle: cli.File?,
}
  where out is none or bundle is none, "--bundle and --out can't be used together",
    not (since is some(first) and until is some(last) and last < first), "--until is before --since"

type RoomName = Text
  where servers.can_send_name(it),
    "can't be empty, or have . or .. as a part, or an unsafe % code such as %2e or %00"

Options is cli.Cli {
  room_name as "ROOM",
  member as "--member ID",
  since as "--since DATE",
  until as "--until DATE",
  out as "--out FILE",
  bundle as "--bundle DIR"
}

table Refusal  | message: LogLine {
  no_room      | "there's no such room"
  never_joined | "that person has never been in the room"
}

fn read_marks(room: Room) -> ReadMarks {
  claim every profile in room.people { result.get(profile.id) == profile.last_read }
  claim every person, _ in result {
    any profile in room.people { profile.id == person }
  }

  Map.of(room.people, profile => (profile.id, Int(profile.last_read)))
}

fn names_in(room: Room) -> transcript.Names {
  claim every profile in room.people { result.get(profile.id) == profile.name }
  claim every person, _ in result {
    any profile in room.people { profile.id == person }
  }

  Map.of(room.people, profile => (profile.id, profile.name))
}

// The servers have been true to this log, which reaches the last event that they've spoken of.
spec fn is_real_log(whole: [Event]) -> Bool {
  is_served(whole)
    and every Servers.room(_, _) returned answer { (answer?.last_seq else 0) <= whole.size }
}

fn entries_from(
  gathered: Gathered,
  member: Person,
  marks: ReadMarks,
  start_time: Moment?,
  end_time: Moment?,
) -> List<Entry> {
  claim result == history.rebuild(gathered.log, member, marks, end_time)
    .filter(entry => is_from_start(entry.at, start_time))
  claim every began: Size {
    every whole: List<Event> {
      if is_numbered(whole)
          and began <= whole.size
          and gathered.is_true_to(whole, member, start_time, began + 1) {
        promises.are_kept(
          result, whole, member, marks, start_time, end_time, began, gathered.last_seq,
        )
      }
    }
  } by {
    promises.follow_from(gathered.log, result, member, marks, start_time, end_time, began)
  }

  var entries = history.rebuild(gathered.log, member, marks, end_time)
  if start_time is some(moment) { entries.retain(entry => entry.at >= moment) }
  entries
}

// As of the latest look at the room, the member may have each of these files.
spec fn may_have_all(listing: Listing, member: Person) -> Bool {
  last Servers.room returned some(now)
    and any Servers.room(_, _) returned some(room) {
      every whole: List<Event> {
        if is_real_log(whole) {
          every id, file in listing {
            promises.may_have(id, file, whole, member, room.last_seq, now.last_seq)
          }
        }
      }
    }
}

// With --bundle, this also downloads the files that the transcript lists, and says which they are.
fn export(chat: Servers, options: Options, folder: read OwnFolder?) -> Contents {
  proved require (folder is none) == (options.bundle is none)

  // The transcript's entries keep SPEC.md's promises, and only a member who was in the room as the
  // export began gets its title, if the servers are true to the room's log.
  claim before transcript.write(title: title, entries: entries) {
    spec start_time = options.since.map(transcript.korean_midnight)
    spec end_time = options.until.map(transcript.korean_day_end)
    last Servers.room returned some(now)
      and any Servers.room(_, _) returned some(room) {
        every whole: List<Event> {
          if is_real_log(whole) {
            promises.are_kept(
              entries,
              whole,
              options.member,
              read_marks(room),
              start_time,
              end_time,
              room.last_seq,
              now.last_seq,
            )
              and promises.is_due_title(
                title,
                room.title,
                options.room_name,
                whole[..room.last_seq],
                options.member,
              )
          }
        }
      }
  }

  // No file is requested or kept that was sent during an absence, or has been deleted.
  claim before bundle.fill(listing: wanted) { may_have_all(wanted, options.member) }
  claim before bundle.prune(listed: kept) { may_have_all(kept, options.member) }
  claim if options.bundle is none { downloads.download never called }

  // The last look at the room comes after the downloads.
  claim before bundle.prune(_, _, _, _) {
    after bundle.fill returned _ { Servers.room returned _ }
  }

  // The files that are kept are those that the transcript lists.
  claim before transcript.write(entries: entries, expired: expired) {
    if bundle.fill called {
      any bundle.fill(listing: wanted) returned gone {
        gone == expired and any bundle.prune(_, filled, kept, _) returned _ {
          filled == wanted and kept == attachments.listed_in(entries)
        }
      }
    } else {
      expired.is_empty() and (options.bundle is none or attachments.listed_in(entries).is_empty())
    }
  }

  // The look at the room that found the latest deletions wasn't older than any other.
  claim before transcript.write(_, _, _, _, _, _, _) {
    last Servers.room returned some(now)
      and every Servers.room(_, _) returned answer { (answer?.last_seq else 0) <= now.last_seq }
  }

  // Every request is for the room that was asked for.
  claim before Servers.room(_, name) { name == options.room_name }
  claim before Servers.page(room_name: name) { name == options.room_name }

  // The transcript is of this member's history, with the room's own read marks, and it's cut at the
  // dates that were asked for and nowhere else.
  claim before transcript.write(_, member, names, entries, since, until) {
    spec start_time = since.map(transcript.korean_midnight)
    spec end_time = until.map(transcript.korean_day_end)
    member == options.member
      and since == options.since
      and until == options.until
      and any Servers.room(_, _) returned some(room) {
        identical(names, names_in(room))
          and any gather.log_for(_, _, whose, from, end) returned some(gathered) {
            whose == member
              and from == start_time
              and end == room.last_seq + 1
              and (entries == entries_from(gathered, member, read_marks(room), start_time, end_time)
                or any gather.with_new_deletions(_, _, earlier) returned later {
                  earlier == gathered
                    and entries
                      == entries_from(later, member, read_marks(room), start_time, end_time)
                })
          }
      }
  }

  claim if succeeds {
    any transcript.write(entries: entries, expired: expired) returned text {
      text == result.transcript
        and expired == result.expired
        and (options.bundle is none or result.listed == attachments.listed_in(entries))
    }
  }

  room = chat.room(options.room_name) else fail Refusal.no_room
  start_time = options.since.map(transcript.korean_midnight)
  var gathered = gather.log_for(
    chat,
    options.room_name,
    options.member,
    start_time,
    room.last_seq + 1,
  ) else fail Refusal.never_joined

  // The log has no join or leave from after the export began.
  title = if presence.is_still_in(gathered.log.events, options.member) {
    room.title
  } else {
    transcript.withheld_title(options.room_name)
  }

  proof promises.presence_follows_from(gathered.log, options.member, room.last_seq)

  marks = read_marks(room)
  end_time = options.until.map(transcript.korean_day_end)
  var entries = entries_from(gathered, options.member, marks, start_time, end_time)
  var listed = Listing(), expired = Set<FileId>()
  if folder is some(own) {
    wanted = attachments.listed_in(entries)
    if not wanted.is_empty() {
      proof promises.files_follow_from(
        entries, options.member, marks, start_time, end_time, room.last_seq,
      )
      expired = bundle.fill(own, chat, options.room_name, wanted)

      // Downloads take long, and what's deleted meanwhile mustn't be handed over.
      spec earlier = gathered
      gathered = gather.with_new_deletions(chat, options.room_name, gathered)
      proof gather.stays_true(earlier, gathered, options.member, start_time, room.last_seq + 1)
      entries = entries_from(gathered, options.member, marks, start_time, end_time)
      proof promises.files_follow_from(
        entries, options.member, marks, start_time, end_time, room.last_seq,
      )
      listed = attachments.listed_in(entries)
      bundle.prune(own, wanted, listed, expired)
    }
  }

  prove every whole: List<Event> {
    if is_real_log(whole) {
      gathered.is_true_to(whole, options.member, start_time, room.last_seq + 1)
    }
  }

  // `now` is the latest look at the room.
  prove last Servers.room returned some(now) and every whole: List<Event> {
    if is_real_log(whole) {
      promises.are_kept(
        entries, whole, options.member, marks, start_time, end_time, room.last_seq, now.last_seq,
      )
    }
  }

  text = transcript.write(
    title,
    options.member,
    names_in(room),
    entries,
    options.since,
    options.until,
    expired,
  )
  Contents { transcript: text, listed, expired }
}

fn deliver(text: Str, out: cli.File?) {
  claim before io.save_private(_, saved) { saved == text }
  claim before io.write_stdout(printed) { out is none and printed == text }
  claim if succeeds { io.save_private returned _ or io.write_stdout returned _ }

  if out is some(file) { io.save_private(file.path(), text) } else { io.write_stdout(text) }
}

fn export_bundle(chat: Servers, options: Options, dir: Path) {
  proved require options.bundle is not none

  // The transcript is only saved once its files are there.
  claim before bundle.finish(_, contents) {
    any export(_, _, _) returned whole { whole == contents }
  }

  // A run that fails discards the folder that it made.
  claim if fails { bundle.create failed _ or bundle.discard called }
  claim before bundle.discard(_) { bundle.create returned _ }

  folder = bundle.create(dir)
  bundle.finish(folder, export(chat, options, folder)) catch e {
    was_displaced = bundle.discard(folder)
    if was_displaced and e is not FetchFailure(_) { fail bundle.Displaced { path: dir.display() } }
    fail e
  }
}

fn main() -> u8 {
  // Nothing is written unless the whole history was fetched.
  claim before deliver(text, _) {
    any export(_, _, _) returned whole { whole.transcript == text }
  }

  claim before export(_, asked, _) {
    any cli.read<Options>(_, _, _, _, _) returned options { identical(options, asked) }
  }

  claim before deliver(_, out) {
    any export(_, asked, _) returned _ { identical(asked.out, out) }
  }

  claim if result == 0 {
    deliver returned _ or bundle.finish returned _ or cli.report called
  }

  claim never uses files except [
    deliver,
    bundle.check_free,
    bundle.create,
    bundle.fill,
    bundle.prune,
    bundle.finish,
    bundle.discard,
  ]

  // A name can pass to another folder, so a bundle is only changed through the one that was opened.
  // Its name is only used to make it, to look, to sync, and to remove a folder that's empty.
  claim io.Folder.open_to_edit.calls.size <= 1
  claim never uses files except [
    deliver,
    io.exists,
    file_details.make_folder,
    file_details.metadata,
    file_details.metadata_of,
    io.sync_parent,
    io.remove_folder_if_empty,
    io.Folder.open_to_edit,
    io.Folder.lock,
    io.Folder.list_names,
    io.Folder.exists,
    io.Folder.stat,
    io.Folder.save_new,
    io.Folder.save_with,
    io.Folder.remove,
    io.Folder.remove_tree,
    io.Folder.sync,
    io.Folder.sync_tree,
  ]

  claim never uses Stdout except [deliver, cli.read, cli.report]  // Those two print --help.

  options = cli.read<Options>("chat-history") catch e { return cli.report(e) }

  {
    if options.bundle is some(dir) { bundle.check_free(dir.path()) }
    chat = Servers.from_env() catch e { return io.report(2, "chat-history: {e}") }

    // The client would log each try that fails, even if the next one works.
    with Http = client.new_pool(quiet: true) {
      match options.bundle {
        some(dir) => export_bundle(chat, options, dir.path())
        none => deliver(export(chat, options, none).transcript, options.out)
      }
    }
  } catch e {
    return match e {
      Refusal(refusal) => io.report(1, "chat-history: {refusal.message}")
      bundle.Taken(taken) => io.report(2, "chat-history: {taken.path} already exists")
      bundle.Displaced(lost) => io.report(4, "chat-history: {lost.path} was removed or renamed")
      FetchFailure(failure) =>
        io.report(3, "chat-history: no transcript was written: {failure.message}")
      io.Error(failure) => io.report(4, "chat-history: {failure}")
    }
  }

  0
}
