// What a member may see, in SPEC.md's terms. Only claims use these, and they share no code with
// the functions that they judge.
import ./events { Event, Person, Seq }
import ./presence { is_present }

pub spec fn writes(event: Event, message: Seq, text: Str) -> Bool {
  match event.change {
    :message(post) => event.seq == message and post.text is some(sent) and sent == text
    :revise(revision) =>
      revision.message == message and revision.text is some(sent) and sent == text
    else => false
  }
}

pub spec fn erases(event: Event, message: Seq) -> Bool {
  match event.change {
    :delete(deletion) => deletion.message == message
    :message(post) => event.seq == message and post.text is none
    :revise(revision) => revision.message == message and revision.text is none
    else => false
  }
}

pub spec fn was_deleted(events: [Event], message: Seq) -> Bool {
  any event in events { erases(event, message) }
}

// The message was sent while the member was in the room.
pub spec fn saw_message(events: [Event], member: Person, message: Seq) -> Bool {
  any i in 0..events.size {
    events[i].seq == message and events[i].change is :message(_) and is_present(events[..i], member)
  }
}

// The message was given this text while the member was in the room.
pub spec fn saw_text(events: [Event], member: Person, message: Seq, text: Str) -> Bool {
  any i in 0..events.size {
    writes(events[i], message, text) and is_present(events[..i], member)
  }
}

// The start time is the first moment of the day of --since.
pub spec fn is_from_start(at: Moment, start_time: Moment?) -> Bool {
  if start_time is some(moment) { at >= moment }
}

// The end time is the first moment after the day of --until.
pub spec fn is_before_end(at: Moment, end_time: Moment?) -> Bool {
  if end_time is some(moment) { at < moment }
}

// An edit that's dated before the end time gave the message this text.
pub spec fn edited_in_time(events: [Event], message: Seq, text: Text, end_time: Moment?) -> Bool {
  any event in events {
    event.change is :revise(revision)
      and revision.message == message
      and revision.text == text
      and is_before_end(event.at, end_time)
  }
}

// The person made this reaction before the end time.
pub spec fn reacted_in_time(
  events: [Event],
  message: Seq,
  person: Person,
  emoji: Text,
  end_time: Moment?,
) -> Bool {
  any event in events {
    event.change is :reaction(made)
      and made.message == message
      and made.person == person
      and made.emoji == emoji
      and is_before_end(event.at, end_time)
  }
}

// The text of the message's latest edit that the member was there for, of those before the end
// time.
pub spec fn last_edit(events: [Event], member: Person, message: Seq, end_time: Moment?) -> Text? {
  claim result is none or any event in events { event.seq > message }
  claim if result is some(text) { edited_in_time(events, message, text, end_time) }

  last = events.last() else return none
  earlier = events[..events.size - 1]
  if last.change is :revise(revision) and revision.message == message and message < last.seq {
    if is_present(earlier, member) and is_before_end(last.at, end_time) { return revision.text }
  }

  last_edit(earlier, member, message, end_time)
}

// The person's reaction to the message, as the member last saw it before the end time.
pub spec fn last_reaction(
  events: [Event],
  member: Person,
  message: Seq,
  person: Person,
  end_time: Moment?,
) -> Text? {
  claim if result is some(emoji) { saw_reaction(events, member, message, person, emoji) }
  claim if result is some(emoji) { reacted_in_time(events, message, person, emoji, end_time) }

  last = events.last() else return none
  earlier = events[..events.size - 1]
  if last.change is :reaction(made) and made.message == message and made.person == person {
    if is_present(earlier, member) and is_before_end(last.at, end_time) { return made.emoji }
  }

  last_reaction(earlier, member, message, person, end_time)
}

// The person made this reaction while the member was in the room.
pub spec fn saw_reaction(
  events: [Event],
  member: Person,
  message: Seq,
  person: Person,
  emoji: Str,
) -> Bool {
  any i in 0..events.size {
    events[i].change is :reaction(made)
      and made.message == message
      and made.person == person
      and made.emoji is some(sent)
      and sent == emoji
      and is_present(events[..i], member)
  }
}

// Event `i` gets an entry. A member isn't yet present for their own join.
pub spec fn is_listed(events: [Event], member: Person, i: Int) -> Bool {
  0 <= i < events.size and match events[i].change {
    :join(visit) => visit.person == member or is_present(events[..i], member)
    :leave(_) | :message(_) => is_present(events[..i], member)
    :revise(_) | :delete(_) | :reaction(_) => false
  }
}
