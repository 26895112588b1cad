// Fetches the part of a room's log that one member's history depends on.
import ./entitlement { is_from_start }
import ./events { Event, Log, Person, Seq }
import ./pages { Cursor }
import ./servers { FetchFailure, LastSeq, Servers, Stretch }
import ./whole_log {
  has_deletions, has_event, has_joined, has_story, has_visits, is_copy, is_enough, is_excerpt,
  is_numbered, is_part, is_safe_part, is_served, keeps_time, subject,
}

part proofs/gather

// Events' times needn't rise with their numbers, so paging goes on this far past the time wanted.
// One event's clock may be a day fast, and the next one's a day slow.
const clock_tolerance = 48h

const originals_per_request = 100

// Each batch of originals may page through the whole log, so for more it's quicker to read it once.
const max_originals = 5 * originals_per_request

// Returns the messages that the window's replies quote from before it. One from before the member
// first joined can't be shown, so it isn't worth fetching. Nor is one that's only quoted before
// `start_time`.
fn missing_originals(window: Stretch, first_join: Seq, start_time: Moment?) -> Set<Seq> {
  claim are_quoted(result.keys(), window, first_join, start_time)

  var originals = Set<Seq>()
  for event in window.events {
    if start_time is some(moment) and event.at < moment { continue }
    if event.change is :message(post) and post.reply_to is some(original) {
      if first_join < original < window.from { originals.add(original) }
    }
  }

  originals
}

// Returns the events up to `end`, from the first join or from a little before `start_time`, and the
// originals that are still to be fetched.
fn read_window(
  chat: Servers,
  room_name: Str,
  first_join: Seq,
  start_time: Moment?,
  end: Cursor,
) -> (Stretch, List<Seq>) {
  claim if succeeds {
    reaches_back(result.0, first_join, start_time) and result.0.from <= end
  }

  claim if succeeds { are_quoted(result.1, result.0, first_join, start_time) }
  claim if succeeds { result.1.size <= max_originals }
  claim every whole: List<Event> {
    if succeeds and is_served(whole) {
      is_excerpt(result.0.events, whole, :everything, result.0.from, end)
    }
  }

  horizon = start_time.map(moment => moment - clock_tolerance)
  window = chat.read_back(room_name, :everything, first_join, end, horizon)
  quoted = missing_originals(window, first_join, start_time).keys()
  if quoted.size <= max_originals { return (window, quoted) }

  (chat.read_back(room_name, :everything, first_join, end), [])
}

// Fetches each message along with the edits and deletions that came between it and `before`. They
// go in batches, since a server may take many pages to get back that far.
fn fetch_originals(chat: Servers, room_name: Str, originals: [Seq], before: Cursor) -> List<Event> {
  claim every whole: List<Event> {
    if succeeds and is_served(whole) { are_stories(result, whole, originals, before) }
  }

  claim Servers.read_back.calls.size <= originals.size.ceil_div(originals_per_request)

  var found = List<Event>()
  for batch in originals.sorted().chunks(originals_per_request) {
    invariant every later in _rest.remaining() {
      every original in later { later[0] <= original and originals.has(original) }
    }

    invariant every whole: List<Event> {
      if is_served(whole) {
        are_about(found, whole, originals, before) and every original in originals {
          has_story(found, whole, original, before)
            or any later in _rest.remaining() { later.has(original) }
        }
      }
    }

    prove every original in batch { batch[0] <= original and originals.has(original) }
    found.append(chat.read_back(room_name, :about(copy batch), batch[0], before).events)
  }

  found
}

// The latest look at the room reached this event, and wasn't older than any other.
spec fn has_looked_up_to(seq: Int) -> Bool {
  last Servers.room returned some(now)
    and seq <= now.last_seq
    and every Servers.room(_, _) returned answer { (answer?.last_seq else 0) <= now.last_seq }
}

// An export can take minutes, and the archive goes on holding text that's deleted meanwhile.
// Returns the deletions from `first` up to the room's last event, and that event's number.
fn deletions_from(chat: Servers, room_name: Str, first: Cursor) -> (List<Event>, LastSeq) {
  claim if succeeds {
    last Servers.room returned some(now) and now.last_seq == result.1 and every whole: List<Event> {
      if is_served(whole) {
        has_deletions(result.0, whole, first, now.last_seq)
          and every event in result.0 { is_copy(event, whole) and event.change is :delete(_) }
      }
    }
  }

  now = chat.room(room_name) else fail FetchFailure { message: "the room has been removed" }
  if now.last_seq < first - 1 {
    fail FetchFailure { message: "the room's last event has gone backward" }
  }

  if now.last_seq < first { return ([], now.last_seq) }
  later = chat.read_back(room_name, :everything, first, now.last_seq + 1).events
  (later.filter(event => event.seq >= first and event.change is :delete(_)), now.last_seq)
}

// A log that has the room's deletions up to the event `last_seq`.
pub data Gathered { log: Log, last_seq: LastSeq }

// It has all that the member's transcript needs of the real log, for an export that began at `end`.
pub spec fn Gathered.is_true_to(
  self,
  whole: [Event],
  member: Person,
  start_time: Moment?,
  end: Int,
) -> Bool {
  is_safe_part(@log.events, whole, end)
    and has_deletions(@log.events, whole, end, @last_seq)
    and if start_time is none or keeps_time(whole) {
      is_enough(@log.events, whole, member, start_time, end)
    }
}

// Returns none if the member never joined. Events from `end` on are left out, apart from deletions,
// so that the log agrees with the read marks. With `start_time`, it's complete only from that time
// on.
pub fn log_for(
  chat: Servers,
  room_name: Str,
  member: Person,
  start_time: Moment?,
  end: Cursor,
) -> Gathered? {
  claim every whole: List<Event> {
    if succeeds and is_served(whole) { (result is none) == not has_joined(whole, member, end - 1) }
  }

  // Whatever the answer, the whole log was asked for its joins and leaves. The servers then also
  // send any event of an unknown type, and a page that has one can't be read.
  claim if succeeds {
    any Servers.read_back(filter: filter, before: up_to) returned pass {
      filter is :membership and up_to == end and pass.from == 1
    }
  }

  // No leave, edit or deletion is lost.
  claim every whole: List<Event> {
    if succeeds and is_served(whole) and result is some(gathered) {
      is_safe_part(gathered.log.events, whole, end)
    }
  }

  // Nor is a deletion that's made during the export. The room is asked for its last event again,
  // once all that came before `end` has been fetched.
  claim if succeeds and result is some(gathered) {
    last Servers.room returned some(now)
      and now.last_seq == gathered.last_seq
      and every whole: List<Event> {
        if is_served(whole) { has_deletions(gathered.log.events, whole, end, now.last_seq) }
      }
  }

  claim if succeeds and result is not none { has_looked_up_to(end - 1) }
  claim before Servers.read_back(before: up_to) { up_to > end or Servers.room never called }

  // However long the log is, and whatever it quotes, it's only gone through a few times.
  claim Servers.read_back.calls.size <= 8

  // Nothing is missing that the transcript needs.
  claim every whole: List<Event> {
    if succeeds
        and is_served(whole)
        and result is some(gathered)
        and (start_time is none or keeps_time(whole)) {
      is_enough(gathered.log.events, whole, member, start_time, end)
    }
  }

  // Who was present for a message may depend on a join from long before it.
  visits = chat.read_back(room_name, :membership, 1, end).events
  first_join =
    try visits.last_where(event => { event.change is :join(visit) and visit.person == member })

  // This includes the times when the member was away, because deletions made then still apply.
  (window, quoted) = read_window(chat, room_name, first_join.seq, start_time, end)

  earlier_visits = visits.filter(event => event.seq < window.from)
  originals = fetch_originals(chat, room_name, quoted, window.from)
  (late_deletions, last_seq) = deletions_from(chat, room_name, end)

  spec parts = Parts {
    visits,
    first_join,
    window,
    earlier_visits,
    quoted,
    originals,
    late_deletions,
  }

  log = Log.of(window.events + earlier_visits + originals + late_deletions)
    else fail FetchFailure { message: "two answers disagree about an event" }

  prove parts.make_up(log.events), parts.were_chosen_for(member, start_time)
  prove every whole: List<Event> {
    if is_served(whole) { parts.come_from(whole, end) }
  }

  proof parts_add_up(parts, log.events, member, start_time, end)
  Gathered { log, last_seq }
}

// It has all of `earlier`, and the deletions that came after that, and nothing else.
pub spec fn Gathered.follows(self, earlier: Gathered, whole: [Event]) -> Bool {
  includes(@log.events, earlier.log.events)
    and has_deletions(@log.events, whole, earlier.last_seq + 1, @last_seq)
    and every event in @log.events {
      earlier.log.events.has(event) or (is_copy(event, whole) and event.change is :delete(_))
    }
}

// Looks at the room again, and adds the deletions that have been made since the last look.
pub fn with_new_deletions(chat: Servers, room_name: Str, take earlier: Gathered) -> Gathered {
  claim every whole: List<Event> {
    if succeeds and is_served(whole) { result.follows(old earlier, whole) }
  }

  claim if succeeds {
    has_looked_up_to((old earlier).last_seq)
      and last Servers.room returned some(now)
      and now.last_seq == result.last_seq
  }

  (deletions, last_seq) = deletions_from(chat, room_name, earlier.last_seq + 1)
  log = Log.of(earlier.log.events + deletions)
    else fail FetchFailure { message: "two answers disagree about an event" }

  Gathered { log, last_seq }
}
