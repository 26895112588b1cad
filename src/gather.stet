// Fetches the part of a room's log that one member's history depends on.
import ./events { Log, Person }
import ./pages { Cursor }
import ./servers { Servers }

// Returns none if the member never joined. Events from `end` on are left out, so that every part of
// the log is read as of the same moment.
pub fn log_for(chat: Servers, room: Str, member: Person, end: Cursor) -> Log? {
  // Who was present for a message may depend on a join from long before it.
  visits = chat.read_back(room, :membership, 1, end).events
  first_join =
    try visits.last_where(event => event.change is :join(visit) and visit.person == member)

  // This includes the times when the member was away, because deletions made then still apply.
  window = chat.read_back(room, :everything, first_join.seq, end)
  earlier = visits.filter(event => event.seq < window.from)

  Log.of(window.events + earlier) else panic("no event is in two of these lists")
}
