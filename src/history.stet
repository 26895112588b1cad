// Rebuilds a room's log as one member is entitled to see it.
import ./entitlement {
  edited_in_time, erases, is_before_end, is_listed, last_edit, last_reaction, reacted_in_time,
  saw_message, saw_reaction, saw_text, was_deleted,
}
import ./events { Attachment, Event, Log, Person, Post, Seq }
import ./presence { ReadMarks, is_present, unread_after }

pub data Entry { seq: Seq, at: Moment, item: Item }
pub type Item = joined(Person) | left(Person) | message(Message)

pub data Message {
  author: Person,
  body: Body,
  attachments: List<Attachment> = [],
  quote: Quote? = none,
  reactions: List<Emote> = [],
  unread: Int,
}

pub data Emote { person: Person, emoji: Text }
pub type Body = original(Text) | edited(Text) | deleted

// Nothing is told of an original that the member never saw, not even who wrote it.
pub type Quote = of(Seq, Said) | unavailable

// A message as it now stands for the member.
pub data Said { author: Person, at: Moment, body: Body, attachments: List<Attachment> = [] }

// The member saw this message. It's marked as deleted exactly if it was, and otherwise has text
// that was written while they were in the room.
pub spec fn may_show(events: [Event], member: Person, message: Seq, body: Body) -> Bool {
  saw_message(events, member, message) and match body {
    :original(text) | :edited(text) => {
      saw_text(events, member, message, text) and not was_deleted(events, message)
    }
    :deleted => was_deleted(events, message)
  }
}

// Unless the message was deleted, this is its latest wording that the member was there for, as it
// stood at the end time.
pub spec fn is_latest(
  events: [Event],
  member: Person,
  message: Seq,
  post: Post,
  body: Body,
  end_time: Moment?,
) -> Bool {
  match body {
    :original(text) => post.text == text and last_edit(events, member, message, end_time) is none
    :edited(text) => last_edit(events, member, message, end_time) == text
    :deleted => true
  }
}

// These are the attachments that the message was sent with, or none if it's shown as deleted.
pub spec fn are_attached(
  events: [Event],
  message: Seq,
  body: Body,
  attachments: [Attachment],
) -> Bool {
  if body is :deleted {
    attachments.is_empty()
  } else {
    any event in events {
      event.seq == message and event.change is :message(post) and post.attachments == attachments
    }
  }
}

// A message and its quotation each list their own attachments.
pub spec fn lists_attachments(entry: Entry, events: [Event]) -> Bool {
  if entry.item is :message(message) {
    are_attached(events, entry.seq, message.body, message.attachments)
      and if message.quote is some(:of(quoted, said)) {
        are_attached(events, quoted, said.body, said.attachments)
      }
  }
}

// This is the message's own author, time and latest wording.
pub spec fn describes(
  events: [Event],
  member: Person,
  message: Seq,
  said: Said,
  end_time: Moment?,
) -> Bool {
  any event in events {
    event.seq == message
      and event.change is :message(post)
      and said.author == post.author
      and said.at == event.at
      and is_latest(events, member, message, post, said.body, end_time)
  }
}

// A reply quotes the message that it names, and that's withheld only if the member never saw it.
pub spec fn quotes_rightly(
  events: [Event],
  member: Person,
  post: Post,
  quote: Quote?,
  end_time: Moment?,
) -> Bool {
  original = post.reply_to else return quote is none
  match quote {
    some(:of(quoted, said)) =>
      quoted == original and describes(events, member, original, said, end_time)
    some(:unavailable) => not saw_message(events, member, original)
    none => false
  }
}

// These are all the reactions to the message as the member last saw them, one for each person.
pub spec fn are_reactions(
  events: [Event],
  member: Person,
  message: Seq,
  emotes: [Emote],
  end_time: Moment?,
) -> Bool {
  (every emote in emotes {
    last_reaction(events, member, message, emote.person, end_time) == emote.emoji
  })
    and every person: Person {
      emotes.count(emote => emote.person == person)
        == if last_reaction(events, member, message, person, end_time) is none { 0 } else { 1 }
    }
}

// This is the text that the message was sent with, or that of an edit from before the end time.
spec fn is_worded_in_time(events: [Event], message: Seq, body: Body, end_time: Moment?) -> Bool {
  match body {
    :original(text) => any event in events {
      event.seq == message and event.change is :message(post) and post.text == text
    }
    :edited(text) => edited_in_time(events, message, text, end_time)
    :deleted => true
  }
}

// Neither the entry, nor an edit or a reaction that it shows, is dated from the end time on.
pub spec fn has_nothing_late(entry: Entry, events: [Event], end_time: Moment?) -> Bool {
  is_before_end(entry.at, end_time)
    and if entry.item is :message(message) {
      is_worded_in_time(events, entry.seq, message.body, end_time)
        and (if message.quote is some(:of(quoted, said)) {
          is_worded_in_time(events, quoted, said.body, end_time)
        })
        and every emote in message.reactions {
          reacted_in_time(events, entry.seq, emote.person, emote.emoji, end_time)
        }
    }
}

// The entry stands for this event.
pub spec fn reports(entry: Entry, event: Event) -> Bool {
  entry.seq == event.seq and entry.at == event.at and match entry.item {
    :joined(person) => event.change is :join(visit) and visit.person == person
    :left(person) => event.change is :leave(visit) and visit.person == person
    :message(message) => event.change is :message(post) and post.author == message.author
  }
}

// Returns the message that this event shows to have been deleted. Erased text counts, because the
// `delete` event itself may have happened too late to be fetched.
fn deletion_shown_by(event: Event) -> Seq? {
  claim every message: Seq { (result == message) == erases(event, message) }

  match event.change {
    :delete(deletion) => deletion.message
    :message(post) if post.text is none => event.seq
    :revise(revision) if revision.text is none => revision.message
    :message(_) | :revise(_) | :join(_) | :leave(_) | :reaction(_) => none
  }
}

fn deleted_messages(events: [Event]) -> Set<Seq> {
  claim every message: Seq { result.has(message) == was_deleted(events, message) }

  var deleted = Set<Seq>()
  for event in events {
    if deletion_shown_by(event) is some(message) { deleted.add(message) }
  }

  deleted
}

fn is_late(event: Event, end_time: Moment?) -> Bool {
  end_time is some(moment) and event.at >= moment
}

// Returns what's left of each message that the member saw, even a late one, which may be quoted. A
// deletion always applies, but an edit applies only if they were there for it and it isn't late.
fn messages_seen(events: [Event], member: Person, end_time: Moment?) -> Map<Seq, Said> {
  proved require every j in 0..events.size {
    every i in 0..j { events[i].seq < events[j].seq }
  }

  claim every message, said in result { may_show(events, member, message, said.body) }
  claim every message, said in result { describes(events, member, message, said, end_time) }
  claim every message, said in result { are_attached(events, message, said.body, said.attachments) }
  claim every message: Seq { result.has(message) == saw_message(events, member, message) }

  was_there = presence.attendance(events, member)
  deleted = deleted_messages(events)
  var seen = Map<Seq, Said>()
  for i, event in events {
    invariant every message, _ in seen {
      any k in 0..i { events[k].seq == message }
    }

    invariant every message, said in seen { (said.body is :deleted) == deleted.has(message) }
    invariant every k in 0..i {
      if events[k].change is :message(post) and seen.get(events[k].seq) is some(said) {
        said.author == post.author
          and said.at == events[k].at
          and is_latest(events[..i], member, events[k].seq, post, said.body, end_time)
      }
    }

    prove last_edit(events[..i + 1], member, event.seq, end_time) is none

    prove if event.change is :revise(revision) and revision.text is none {
      deleted.has(revision.message)
    }

    if not was_there[i] { continue }
    if event.change is :message(post) {
      var said = Said { author: post.author, at: event.at, body: :deleted }
      if post.text is some(text) and not deleted.has(event.seq) {
        said.body = :original(text)
        said.attachments = post.attachments
      }

      seen[event.seq] = said
    } else if event.change is :revise(revision) and not deleted.has(revision.message) {
      if is_late(event, end_time) { continue }
      if revision.text is some(text) and edit seen.get(revision.message) is some(said) {
        said.body = :edited(text)
      }
    }
  }

  seen
}

// Returns each message's reactions as the member last saw them before the end time, oldest first.
fn reactions_seen(events: [Event], member: Person, end_time: Moment?) -> Map<Seq, List<Emote>> {
  claim every message: Seq {
    are_reactions(events, member, message, result.get(message) else [], end_time)
  }

  was_there = presence.attendance(events, member)
  var reactions = Map<Seq, List<Emote>>()
  for i, event in events {
    invariant every message: Seq {
      are_reactions(events[..i], member, message, reactions.get(message) else [], end_time)
    }

    if was_there[i] and not is_late(event, end_time) and event.change is :reaction(reaction) {
      edit emotes = reactions.get_or_insert(reaction.message, [])
      proof removal_counts(emotes, reaction.person)
      emotes.retain(emote => emote.person != reaction.person)
      if reaction.emoji is some(emoji) { emotes.push(Emote { person: reaction.person, emoji }) }
    }
  }

  reactions
}

proof fn removal_counts(emotes: [Emote], removed: Person) {
  claim every person: Person {
    emotes.filter(emote => emote.person != removed).count(emote => emote.person == person)
      == if person == removed { 0 } else { emotes.count(emote => emote.person == person) }
  }
}

// A quotation comes from the same place as the message that it quotes, so it can never show more.
fn quotation(seen: Map<Seq, Said>, original: Seq?) -> Quote? {
  seq = try original
  if seen.get(seq) is some(said) { :of(seq, said) } else { :unavailable }
}

// Returns the messages, arrivals and departures that the member was there for, oldest first.
// Whatever is dated `end_time` or later gets no entry, and changes no wording or reaction. It still
// decides who was present and what's deleted.
pub fn rebuild(
  log: Log,
  member: Person,
  marks: ReadMarks,
  end_time: Moment? = none,
) -> List<Entry> {
  // No text appears that was sent during an absence or was deleted, even in a quotation.
  claim every entry in result {
    if entry.item is :message(message) {
      may_show(log.events, member, entry.seq, message.body)
        and if message.quote is some(:of(original, said)) {
          may_show(log.events, member, original, said.body)
        }
    }
  }

  // A message has its latest wording, and quotes what it replies to, unless it was deleted.
  claim every entry in result {
    if entry.item is :message(message) {
      any event in log.events {
        event.seq == entry.seq
          and event.change is :message(post)
          and is_latest(log.events, member, entry.seq, post, message.body, end_time)
          and if message.body is :deleted {
            message.quote is none
          } else {
            quotes_rightly(log.events, member, post, message.quote, end_time)
          }
      }
    }
  }

  claim every entry in result { lists_attachments(entry, log.events) }
  claim every entry in result { has_nothing_late(entry, log.events, end_time) }

  // No reaction appears that was made during an absence, since its emoji could be any text.
  claim every entry in result {
    if entry.item is :message(message) {
      every emote in message.reactions {
        saw_reaction(log.events, member, entry.seq, emote.person, emote.emoji)
      }
    }
  }

  // A message has the reactions that the member last saw, unless it was deleted.
  claim every entry in result {
    if entry.item is :message(message) {
      if message.body is :deleted {
        message.reactions.is_empty()
      } else {
        are_reactions(log.events, member, entry.seq, message.reactions, end_time)
      }
    }
  }

  // The entries are the messages, joins and leaves that the member was there for before the end
  // time, and no others.
  claim every entry in result {
    any i in 0..log.events.size {
      is_listed(log.events, member, i) and reports(entry, log.events[i])
    }
  }

  claim every i in 0..log.events.size {
    if is_listed(log.events, member, i) and is_before_end(log.events[i].at, end_time) {
      any entry in result { reports(entry, log.events[i]) }
    }
  }

  // Entries are in order, so none comes twice.
  claim every i in 1..result.size { result[i - 1].seq < result[i].seq }

  // Each of those messages appears with its author and its unread count.
  claim every i in 0..log.events.size {
    if log.events[i].change is :message(post)
        and is_present(log.events[..i], member)
        and is_before_end(log.events[i].at, end_time) {
      any entry in result {
        entry.seq == log.events[i].seq
          and entry.item is :message(message)
          and message.author == post.author
          and message.unread == unread_after(log.events[..i], marks, entry.seq, post.author)
      }
    }
  }

  was_there = presence.attendance(log.events, member)
  unread = presence.unread_counts(log.events, marks)
  seen = messages_seen(log.events, member, end_time)
  reactions = reactions_seen(log.events, member, end_time)

  var entries = List<Entry>()
  for i, event in log.events {
    if is_late(event, end_time) { continue }
    item: Item = match event.change {
      :join(visit) if was_there[i] or visit.person == member => :joined(visit.person)
      :leave(visit) if was_there[i] => :left(visit.person)
      :message(post) if was_there[i] => {
        said = seen[event.seq]
        var message = Message { author: post.author, body: said.body, unread: unread[i] }
        if message.body is not :deleted {
          message.attachments = said.attachments
          message.quote = quotation(seen, post.reply_to)
          message.reactions = reactions.get(event.seq) else []
        }

        :message(message)
      }
      :join(_) | :leave(_) | :message(_) | :revise(_) | :delete(_) | :reaction(_) => continue
    }

    entries.push(Entry { seq: event.seq, at: event.at, item })
  }

  entries
}
