// Short ways to write a room's history in a test.
import ./events {
  Attachment, Change, Deletion, Event, Log, Person, Post, Reaction, Revision, Seq, Visit,
}

pub const minji = 1
pub const seojun = 2
pub const haeun = 3

pub fn joins(person: Person) -> Change { :join(Visit { person }) }
pub fn leaves(person: Person) -> Change { :leave(Visit { person }) }
pub fn says(author: Person, text: Str) -> Change { :message(Post { author, text }) }
pub fn erased(author: Person) -> Change { :message(Post { author, text: none }) }
pub fn edits(message: Seq, text: Str) -> Change { :revise(Revision { message, text }) }
pub fn deletes(message: Seq) -> Change { :delete(Deletion { message }) }

pub fn replies(author: Person, original: Seq, text: Str) -> Change {
  :message(Post { author, text, reply_to: original })
}

pub fn photo(name: Str, size: Int) -> Attachment { Attachment { kind: "photo", name, size } }
pub fn file(name: Str, size: Int) -> Attachment { Attachment { kind: "file", name, size } }

pub fn sends(author: Person, attachments: [Attachment], caption: Str = "") -> Change {
  :message(Post { author, text: caption, attachments: copy attachments })
}

pub fn reacts(person: Person, message: Seq, emoji: Str?) -> Change {
  :reaction(Reaction { message, person, emoji })
}

// Event 1 is at 09:01 in Korea on Monday 2027-01-04, and each of the others is a minute later.
pub fn time_of(seq: Seq) -> Moment { Moment.from_seconds(1_799_020_800) + 1m * seq }

pub fn numbered(changes: [Change]) -> List<Event> {
  List.filled_by(changes.size, i => Event { seq: i + 1, at: time_of(i + 1), change: changes[i] })
}

pub fn log_of(changes: [Change]) -> Log {
  Log.of(numbered(changes)) else panic("the events have different numbers")
}
