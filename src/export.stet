// The steps of an export. `fetch` makes a draft, and `Draft.write` turns that into the transcript.
// A bundle (bundle.stet) downloads its files in between, and then calls `Draft.look_again`.
import time
import ./attachments { FileId, Listing }
import ./entitlement { is_from_start }
import ./events { Event, Person }
import ./gather { Gathered }
import ./history { Entry }
import ./presence { ReadMarks }
import ./promises
import ./servers { Room, Servers }
import ./transcript
import ./whole_log { is_numbered, is_served }

// Whose copy of which room is wanted, and its first and last days in Korea.
pub data Request { room_name: Text, member: Person, since: time.Date?, until: time.Date? }

// The claims below use these two as well, so each has a claim to hold it to its own date.
fn Request.start_time(self) -> Moment? {
  claim result == @since.map(transcript.korean_midnight)

  @since.map(transcript.korean_midnight)
}

fn Request.end_time(self) -> Moment? {
  claim result == @until.map(transcript.korean_day_end)

  @until.map(transcript.korean_day_end)
}

pub table Refusal | message: LogLine {
  no_room         | "there's no such room"
  never_joined    | "that person has never been in the room"
}

// What goes into a transcript, and what that was worked out from.
pub type Draft {
  request: Request,
  room: Room,  // as the export began
  marks: ReadMarks,
  gathered: Gathered,
  title: Text,
  pub readonly entries: List<Entry>,
}

// The whole export, for a run that makes no bundle.
pub fn transcript_only(chat: Servers, request: Request) -> Text {
  claim before Draft.write(draft, expired) { draft.is_ready_for(request) and expired.is_empty() }
  claim if succeeds {
    any Draft.write(_, _) returned text { text == result }
  }

  fetch(chat, request).write(expired: Set())
}

// Fetches the room and the member's history, and works out what they may see.
pub fn fetch(chat: Servers, request: Request) -> Draft {
  claim if succeeds { result.is_ready_for(request) }

  room = chat.room(request.room_name) else fail Refusal.no_room
  gathered = gather.log_for(
    chat,
    request.room_name,
    request.member,
    request.start_time(),
    room.last_seq + 1,
  ) else fail Refusal.never_joined

  marks = read_marks(room)
  title = title_for(gathered, request, room)
  entries = entries_from(gathered, request, marks)
  Draft { request, room, marks, gathered, title, entries }
}

// What has to hold of a draft before it's written, given the calls that the run has made so far. A
// bundle claims it again after its downloads.
pub spec fn Draft.is_ready_for(self, request: Request) -> Bool {
  @request == request
    and @is_from_servers()
    and @is_from_newest_look()
    and every whole: List<Event> {
      if is_real_log(whole) { @has_all_of(whole) and @keeps_promises(whole) }
    }
}

// The entries keep SPEC.md's promises, and only a member who was in the room as the export began
// gets its title.
spec fn Draft.keeps_promises(self, whole: [Event]) -> Bool {
  promises.are_kept(
    @entries,
    whole,
    @request.member,
    @marks,
    @request.start_time(),
    @request.end_time(),
    @room.last_seq,
    @gathered.last_seq,
  )
    and promises.is_due_title(
      @title,
      @room.title,
      @request.room_name,
      whole[..@room.last_seq],
      @request.member,
    )
}

// What was gathered has all that the transcript needs of this log.
spec fn Draft.has_all_of(self, whole: [Event]) -> Bool {
  @gathered.is_true_to(whole, @request.member, @request.start_time(), @room.last_seq + 1)
}

// The servers have been true to this log, which reaches the last event that they've spoken of.
spec fn is_real_log(whole: [Event]) -> Bool {
  is_served(whole)
    and every Servers.room(_, _) returned answer { (answer?.last_seq else 0) <= whole.size }
}

// The entries are of this member's history, with the room's own read marks, and they're cut at the
// dates that were asked for and nowhere else.
spec fn Draft.is_from_servers(self) -> Bool {
  (any Servers.room(_, _) returned some(room) { identical(room, @room) })
    and identical(@marks, read_marks(@room))
    and @entries == entries_from(@gathered, @request, @marks)
    and any gather.log_for(_, _, member, start_time, end) returned some(first) {
      member == @request.member
        and start_time == @request.start_time()
        and end == @room.last_seq + 1
        and (@gathered == first or any gather.with_new_deletions(_, _, earlier) returned later {
          earlier == first and @gathered == later
        })
    }
}

// It has the deletions up to the last look at the room, which wasn't older than any other.
spec fn Draft.is_from_newest_look(self) -> Bool {
  last Servers.room returned some(now)
    and now.last_seq == @gathered.last_seq
    and every Servers.room(_, _) returned answer { (answer?.last_seq else 0) <= now.last_seq }
}

fn read_marks(room: Room) -> ReadMarks {
  claim every profile in room.people { result.get(profile.id) == profile.last_read }
  claim every person, _ in result {
    any profile in room.people { profile.id == person }
  }

  Map.of(room.people, profile => (profile.id, Int(profile.last_read)))
}

// Today's title is only for a member who was in the room as the export began.
fn title_for(gathered: Gathered, request: Request, room: Room) -> Text {
  claim every whole: List<Event> {
    if is_numbered(whole)
        and room.last_seq <= whole.size
        and gathered.is_true_to(whole, request.member, request.start_time(), room.last_seq + 1) {
      promises.is_due_title(
        result,
        room.title,
        request.room_name,
        whole[..room.last_seq],
        request.member,
      )
    }
  }

  proof promises.presence_follows_from(gathered.log, request.member, room.last_seq)

  // The log has no join or leave from after the export began.
  if presence.is_still_in(gathered.log.events, request.member) {
    room.title
  } else {
    transcript.withheld_title(request.room_name)
  }
}

fn entries_from(gathered: Gathered, request: Request, marks: ReadMarks) -> List<Entry> {
  spec member = request.member
  spec start_time = request.start_time()
  spec end_time = request.end_time()
  claim result == history.rebuild(gathered.log, member, marks, end_time)
    .filter(entry => is_from_start(entry.at, start_time))
  claim every began: Size {
    every whole: List<Event> {
      if is_numbered(whole)
          and began <= whole.size
          and gathered.is_true_to(whole, member, start_time, began + 1) {
        promises.are_kept(
          result, whole, member, marks, start_time, end_time, began, gathered.last_seq,
        )
      }
    }
  } by {
    promises.follow_from(gathered.log, result, member, marks, start_time, end_time, began)
  }

  var entries = history.rebuild(gathered.log, request.member, marks, request.end_time())
  if request.start_time() is some(moment) { entries.retain(entry => entry.at >= moment) }
  entries
}

// As of the latest look at the room, the member may have each of these files.
pub spec fn may_have_all(listing: Listing, member: Person) -> Bool {
  last Servers.room returned some(now)
    and any Servers.room(_, _) returned some(room) {
      every whole: List<Event> {
        if is_real_log(whole) {
          every id, file in listing {
            promises.may_have(id, file, whole, member, room.last_seq, now.last_seq)
          }
        }
      }
    }
}

// Returns the files that the transcript would list.
pub fn Draft.files(self) -> Listing {
  // If the entries keep the promises, none of these was sent during an absence or has been deleted.
  claim every whole: List<Event> {
    if is_numbered(whole) and @keeps_promises(whole) and @room.last_seq <= @gathered.last_seq {
      every id, file in result {
        promises.may_have(id, file, whole, @request.member, @room.last_seq, @gathered.last_seq)
      }
    }
  }

  proof promises.files_follow_from(
    @entries,
    @request.member,
    @marks,
    @request.start_time(),
    @request.end_time(),
    @room.last_seq,
  )
  attachments.listed_in(@entries)
}

// Looks at the room again, and applies the deletions that have been made since the last look.
pub fn Draft.look_again(take self, chat: Servers) -> Draft {
  // The draft goes on keeping the promises, now up to this look.
  claim if succeeds { result.is_from_newest_look() }
  claim every whole: List<Event> {
    if succeeds
        and is_real_log(whole)
        and (old self).keeps_promises(whole)
        and (old self).has_all_of(whole) {
      result.keeps_promises(whole)
    }
  }

  Draft { request, room, marks, gathered: earlier, title, .. } = take self
  spec before_look = earlier
  gathered = gather.with_new_deletions(chat, request.room_name, earlier)
  proof gather.stays_true(
    before_look,
    gathered,
    request.member,
    request.start_time(),
    room.last_seq + 1,
  )
  entries = entries_from(gathered, request, marks)
  Draft { request, room, marks, gathered, title, entries }
}

// Returns the transcript, in which these files are marked as expired.
pub fn Draft.write(self, expired: Set<FileId>) -> Text {
  // It's just the draft that's written, with the room's own names.
  claim before transcript.write(title, member, names, entries, since, until, marked) {
    title == @title
      and member == @request.member
      and identical(names, names_in(@room))
      and entries == @entries
      and since == @request.since
      and until == @request.until
      and marked == expired
  }

  claim any transcript.write(_) returned text { text == result }

  transcript.write(
    @title,
    @request.member,
    names_in(@room),
    @entries,
    @request.since,
    @request.until,
    expired,
  )
}

fn names_in(room: Room) -> transcript.Names {
  claim every profile in room.people { result.get(profile.id) == profile.name }
  claim every person, _ in result {
    any profile in room.people { profile.id == person }
  }

  Map.of(room.people, profile => (profile.id, profile.name))
}
