// What happens in a room. API.md says how the servers send it.
import json { Json }

// An event's position in its room's log. The limit is the largest integer that JSON carries safely.
pub type Seq = Int where 1 <= it < 1 << 53

// A person's id.
pub type Person = Int

pub data Event { seq: Seq, at: Moment, change: Change }

pub type Change =
  | join(Visit)
  | leave(Visit)
  | message(Post)
  | revise(Revision)
  | delete(Deletion)
  | reaction(Reaction)

pub Change is Json {
  tag = :member("type")
  revise as "edit"
}

pub data Visit { person: Person }

// In these two, `text` is none if the server erased it because the message was deleted.
pub data Post {
  author: Person,
  text: Text?,
  reply_to: Seq? = none,
  attachments: List<Attachment> = [],
}

pub data Revision { message: Seq, text: Text? }

// A photo or another file. Its sender chose the name, which may be any text.
pub data Attachment { kind: Text, name: Text, size: ByteCount }
pub type ByteCount = Int where it >= 0

pub data Deletion { message: Seq }

// A person has one reaction to a message, which they withdraw by sending no emoji.
pub data Reaction { message: Seq, person: Person, emoji: Text? }

// Some of a room's events, oldest first.
pub type Log { pub readonly events: List<Event> }
  // No event is in it twice.
  claim every i in 1..@events.size { @events[i - 1].seq < @events[i].seq }

// Puts events in order. Returns none if two have the same number.
pub fn Log.of(take events: List<Event>) -> Log? {
  claim if result is some(log) { is_permutation(log.events, old events) }

  events.sort_by_int(event => event.seq)
  for i in 1..events.size {
    if events[i - 1].seq == events[i].seq { return none }
  }

  Log { events }
}
