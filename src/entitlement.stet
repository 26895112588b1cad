// What a member may see, in SPEC.md's terms. Only claims use these, and they share no code with
// the functions that they judge.
import ./events { Event, Person, Seq }
import ./presence { is_present }

pub spec fn writes(event: Event, message: Seq, text: Str) -> Bool {
  match event.change {
    :message(post) => event.seq == message and post.text is some(sent) and sent == text
    :revise(revision) =>
      revision.message == message and revision.text is some(sent) and sent == text
    else => false
  }
}

pub spec fn erases(event: Event, message: Seq) -> Bool {
  match event.change {
    :delete(deletion) => deletion.message == message
    :message(post) => event.seq == message and post.text is none
    :revise(revision) => revision.message == message and revision.text is none
    else => false
  }
}

pub spec fn was_deleted(events: [Event], message: Seq) -> Bool {
  any event in events { erases(event, message) }
}

// The message was sent while the member was in the room.
pub spec fn saw_message(events: [Event], member: Person, message: Seq) -> Bool {
  any i in 0..events.size {
    events[i].seq == message and events[i].change is :message(_) and is_present(events[..i], member)
  }
}

// The message was given this text while the member was in the room.
pub spec fn saw_text(events: [Event], member: Person, message: Seq, text: Str) -> Bool {
  any i in 0..events.size {
    writes(events[i], message, text) and is_present(events[..i], member)
  }
}

// The text of the message's latest edit that the member was there for.
pub spec fn last_edit(events: [Event], member: Person, message: Seq) -> Text? {
  claim result is none or any event in events { event.seq > message }

  last = events.last() else return none
  earlier = events[..events.size - 1]
  if last.change is :revise(revision) and revision.message == message and message < last.seq {
    if is_present(earlier, member) { return revision.text }
  }

  last_edit(earlier, member, message)
}

// The person's reaction to the message, as the member last saw it.
pub spec fn last_reaction(events: [Event], member: Person, message: Seq, person: Person) -> Text? {
  claim if result is some(emoji) { saw_reaction(events, member, message, person, emoji) }

  last = events.last() else return none
  earlier = events[..events.size - 1]
  if last.change is :reaction(made) and made.message == message and made.person == person {
    if is_present(earlier, member) { return made.emoji }
  }

  last_reaction(earlier, member, message, person)
}

// The person made this reaction while the member was in the room.
pub spec fn saw_reaction(
  events: [Event],
  member: Person,
  message: Seq,
  person: Person,
  emoji: Str,
) -> Bool {
  any i in 0..events.size {
    events[i].change is :reaction(made)
      and made.message == message
      and made.person == person
      and made.emoji is some(sent)
      and sent == emoji
      and is_present(events[..i], member)
  }
}

// Event `i` gets an entry. A member isn't yet present for their own join.
pub spec fn is_listed(events: [Event], member: Person, i: Int) -> Bool {
  0 <= i < events.size and match events[i].change {
    :join(visit) => visit.person == member or is_present(events[..i], member)
    :leave(_) | :message(_) => is_present(events[..i], member)
    :revise(_) | :delete(_) | :reaction(_) => false
  }
}
