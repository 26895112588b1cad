// Fetches the part of a room's log that one member's history depends on.
import ./events { Event, Log, Person, Seq }
import ./pages { Cursor }
import ./servers { FetchFailure, Servers, Stretch }

// Events' times needn't rise with their numbers, so paging goes on this far past the time wanted.
// One event's clock may be a day fast, and the next one's a day slow.
const clock_tolerance = 48h

const originals_per_request = 100

// Returns the messages that the window's replies quote from before it. One from before the member
// first joined can't be shown, so it isn't worth fetching.
fn missing_originals(window: Stretch, first_join: Seq) -> Set<Seq> {
  var originals = Set<Seq>()
  for event in window.events {
    if event.change is :message(post) and post.reply_to is some(original) {
      if first_join < original < window.from { originals.add(original) }
    }
  }

  originals
}

// Fetches each message along with the edits and deletions that came between it and `before`. They
// go in batches, since a server may take many pages to get back that far.
fn fetch_originals(chat: Servers, room: Str, originals: [Seq], before: Cursor) -> List<Event> {
  var found = List<Event>()
  for batch in originals.sorted().chunks(originals_per_request) {
    found.append(chat.read_back(room, :about(copy batch), batch[0], before).events)
  }

  found
}

// An export can take minutes, and the archive goes on holding text that's deleted meanwhile.
fn deletions_from(chat: Servers, room: Str, first: Cursor) -> List<Event> {
  now = chat.room(room) else fail FetchFailure { message: "the room has been removed" }
  if now.last_seq < first { return [] }
  later = chat.read_back(room, :everything, first, now.last_seq + 1).events
  later.filter(event => event.seq >= first and event.change is :delete(_))
}

// Returns none if the member never joined. Events from `end` on are left out, apart from deletions,
// so that the log agrees with the read marks. With `since`, it's complete only from that time on.
pub fn log_for(chat: Servers, room: Str, member: Person, since: Moment?, end: Cursor) -> Log? {
  // Who was present for a message may depend on a join from long before it.
  visits = chat.read_back(room, :membership, 1, end).events
  first_join =
    try visits.last_where(event => { event.change is :join(visit) and visit.person == member })

  // This includes the times when the member was away, because deletions made then still apply.
  horizon = since.map(start => start - clock_tolerance)
  window = chat.read_back(room, :everything, first_join.seq, end, horizon)

  earlier_visits = visits.filter(event => event.seq < window.from)
  quoted = missing_originals(window, first_join.seq).keys()
  originals = fetch_originals(chat, room, quoted, window.from)
  late_deletions = deletions_from(chat, room, end)
  Log.of(window.events + earlier_visits + originals + late_deletions)
    else panic("no event is in two of these lists")
}
