// SPEC.md's promises, of a transcript's entries and the room's real log. Only claims use these.
// A `snapshot` is that log as the export began, so event N is `snapshot[N - 1]`.
import ./attachments { FileId, is_listed_in }
import ./entitlement {
  erases, is_before_end, is_from_start, is_listed, last_edit, saw_message, saw_reaction, saw_text,
  was_deleted,
}
import ./events { Attachment, Event, Log, Person, Seq }
import ./history {
  Body, Entry, describes, has_nothing_late, is_latest, lists_attachments, may_show, quotes_rightly,
  reports,
}
import ./presence { ReadMarks, is_present, people_present, unread_after }
import ./whole_log {
  deletes, has_deletions, has_event, has_joined, has_story, has_visits, is_enough, is_from,
  is_numbered, is_safe_part, keeps_time,
}

part proofs/promises

spec fn saw_body(snapshot: [Event], member: Person, message: Seq, body: Body) -> Bool {
  saw_message(snapshot, member, message) and match body {
    :original(text) | :edited(text) => saw_text(snapshot, member, message, text)
    :deleted => true
  }
}

// Nothing from an absence appears: no entry, no wording, no quotation and no reaction.
pub spec fn hides_absences(entry: Entry, snapshot: [Event], member: Person) -> Bool {
  is_listed(snapshot, member, entry.seq - 1)
    and reports(entry, snapshot[entry.seq - 1])
    and if entry.item is :message(message) {
      saw_body(snapshot, member, entry.seq, message.body)
        and (if message.quote is some(:of(quoted, said)) {
          saw_body(snapshot, member, quoted, said.body)
        })
        and every emote in message.reactions {
          saw_reaction(snapshot, member, entry.seq, emote.person, emote.emoji)
        }
    }
}

// No text appears that an event up to `last` deleted, even in a quotation.
pub spec fn hides_deletions(entry: Entry, whole: [Event], last: Int) -> Bool {
  every event in whole {
    if event.change is :delete(deletion)
        and deletion.message < event.seq <= last
        and entry.item is :message(message) {
      (if entry.seq == deletion.message { message.body is :deleted })
        and if message.quote is some(:of(quoted, said)) and quoted == deletion.message {
          said.body is :deleted
        }
    }
  }
}

// Only a message that was deleted is shown without its text, even in a quotation.
pub spec fn keeps_text(entry: Entry, whole: [Event]) -> Bool {
  if entry.item is :message(message) {
    (if message.body is :deleted { deletes(whole, entry.seq) })
      and if message.quote is some(:of(quoted, said)) and said.body is :deleted {
        deletes(whole, quoted)
      }
  }
}

// A message's count is of the people who were in the room when it was sent, and haven't read it.
pub spec fn counts_unread(entry: Entry, snapshot: [Event], marks: ReadMarks) -> Bool {
  if entry.item is :message(message) {
    entry.seq <= snapshot.size
      and message.unread
        == unread_after(snapshot[..entry.seq - 1], marks, entry.seq, message.author)
  }
}

// A message has its latest wording as of the end time, and quotes the original that it names if the
// member saw that.
pub spec fn is_up_to_date(
  entry: Entry,
  snapshot: [Event],
  member: Person,
  end_time: Moment?,
) -> Bool {
  if entry.item is :message(message) and message.body is not :deleted {
    entry.seq <= snapshot.size
      and snapshot[entry.seq - 1].change is :message(post)
      and is_latest(snapshot, member, entry.seq, post, message.body, end_time)
      and quotes_rightly(snapshot, member, post, message.quote, end_time)
  }
}

// Each message, join and leave that the member was there for appears, if it's from `start_time` on
// and before the end time.
pub spec fn is_complete(
  entries: [Entry],
  snapshot: [Event],
  member: Person,
  start_time: Moment?,
  end_time: Moment?,
) -> Bool {
  every i in 0..snapshot.size {
    if is_listed(snapshot, member, i)
        and is_from_start(snapshot[i].at, start_time)
        and is_before_end(snapshot[i].at, end_time) {
      any entry in entries { reports(entry, snapshot[i]) }
    }
  }
}

pub spec fn is_in_order(entries: [Entry]) -> Bool {
  every j in 0..entries.size {
    every i in 0..j { entries[i].seq < entries[j].seq }
  }
}

// Today's title may have been written during an absence, so it's only for someone who's in the
// room. Anyone else is shown the name that they asked for.
pub spec fn is_due_title(
  shown: Str,
  title: Str,
  room_name: Str,
  snapshot: [Event],
  member: Person,
) -> Bool {
  if is_present(snapshot, member) {
    shown == title
  } else {
    shown.bytes
      == room_name.bytes + " (the title is left out, because you are no longer in it)".bytes
  }
}

// `whole` is the room's real log. Its last event was `began` as the export began, and `ended` at
// the last look at the room. That comes after the history has been fetched, and after any
// downloads.
pub spec fn are_kept(
  entries: [Entry],
  whole: [Event],
  member: Person,
  marks: ReadMarks,
  start_time: Moment?,
  end_time: Moment?,
  began: Int,
  ended: Int,
) -> Bool {
  0 <= began <= whole.size
    and is_in_order(entries)
    and (every entry in entries {
      is_from_start(entry.at, start_time)
        and has_nothing_late(entry, whole[..began], end_time)
        and hides_absences(entry, whole[..began], member)
        and hides_deletions(entry, whole, max(began, ended))
        and keeps_text(entry, whole)
        and lists_attachments(entry, whole[..began])
        and counts_unread(entry, whole[..began], marks)
    })
    and if start_time is none or keeps_time(whole) {
      is_complete(entries, whole[..began], member, start_time, end_time)
        and every entry in entries { is_up_to_date(entry, whole[..began], member, end_time) }
    }
}

// This file was really sent, while the member was in the room, and no event up to `last` deleted
// it.
pub spec fn may_have(
  id: FileId,
  file: Attachment,
  whole: [Event],
  member: Person,
  began: Int,
  last: Int,
) -> Bool {
  id.message <= began <= whole.size
    and is_present(whole[..id.message - 1], member)
    and whole[id.message - 1].change is :message(post)
    and post.attachments.get(id.number - 1) == file
    and not any event in whole {
      event.change is :delete(deletion)
        and deletion.message == id.message
        and id.message < event.seq <= last
    }
}

// Entries that keep the promises only list files that the member may have.
pub proof fn files_follow_from(
  entries: [Entry],
  member: Person,
  marks: ReadMarks,
  start_time: Moment?,
  end_time: Moment?,
  began: Size,
) {
  claim every whole: List<Event> {
    every ended: Int {
      every id: FileId {
        every file: Attachment {
          if is_numbered(whole)
              and are_kept(entries, whole, member, marks, start_time, end_time, began, ended)
              and is_listed_in(entries, id, file) {
            may_have(id, file, whole, member, began, max(began, ended))
          }
        }
      }
    }
  }
}

// What `gather.log_for` claims is enough for `history.rebuild` to keep the promises.
pub proof fn follow_from(
  log: Log,
  entries: [Entry],
  member: Person,
  marks: ReadMarks,
  start_time: Moment?,
  end_time: Moment?,
  began: Size,
) {
  require history.rebuild(log, member, marks, end_time) returns _
  require entries == history.rebuild(log, member, marks, end_time)
    .filter(entry => is_from_start(entry.at, start_time))
  claim every whole: List<Event> {
    every ended: Int {
      if is_numbered(whole)
          and began <= whole.size
          and is_safe_part(log.events, whole, began + 1)
          and has_deletions(log.events, whole, began + 1, ended)
          and (if start_time is none or keeps_time(whole) {
            is_enough(log.events, whole, member, start_time, began + 1)
          }) {
        are_kept(entries, whole, member, marks, start_time, end_time, began, ended)
      }
    }
  } by {
    entries_keep_promises(log, entries, whole, member, marks, start_time, end_time, began, ended)
  }
}

// It's also enough to tell whether the member was in the room as the export began.
pub proof fn presence_follows_from(log: Log, member: Person, began: Size) {
  claim every whole: List<Event> {
    if is_numbered(whole) and began <= whole.size and is_safe_part(log.events, whole, began + 1) {
      is_present(log.events, member) == is_present(whole[..began], member)
    }
  } by {
    same_people(log.events, whole[..began], log.events.size)
  }
}
