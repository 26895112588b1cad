// Why what's proved of the log that was fetched also holds of the room's real log.
part of promises

// `events` is a safe part of `snapshot`, and then some deletions.
spec fn mirrors(events: [Event], snapshot: [Event]) -> Bool {
  is_numbered(snapshot)
    and (every j in 0..events.size {
      every i in 0..j { events[i].seq < events[j].seq }
    })
    and (every event in events {
      if event.seq <= snapshot.size { is_from(event, snapshot) } else { event.change is :delete(_) }
    })
    and has_visits(events, snapshot, snapshot.size + 1)
    and every sent in events {
      if sent.change is :message(_) { has_story(events, snapshot, sent.seq, snapshot.size + 1) }
    }
}

// The first `kept` of these events are the ones that are numbered up to `seq`.
spec fn is_cut(events: [Event], kept: Int, seq: Int) -> Bool {
  0 <= kept <= events.size and every i in 0..events.size { (i < kept) == (events[i].seq <= seq) }
}

// The same people are present in both, since no join or leave is missing.
proof fn same_people_at(events: [Event], snapshot: [Event], kept: Int, seq: Int) {
  require mirrors(events, snapshot), 0 <= seq <= snapshot.size, is_cut(events, kept, seq)
  claim people_present(events[..kept]) == people_present(snapshot[..seq])
  decreases seq

  if kept > 0 and events[kept - 1].seq == seq {
    same_people_at(events, snapshot, kept - 1, seq - 1)
  } else if seq > 0 {
    same_people_at(events, snapshot, kept, seq - 1)
  }
}

// The deletions that follow the snapshot's last event bring nobody in or out.
proof fn same_people(events: [Event], snapshot: [Event], kept: Int) {
  require mirrors(events, snapshot),
    0 <= kept <= events.size,
    every i in kept..events.size { events[i].seq > snapshot.size }
  claim people_present(events[..kept]) == people_present(snapshot)
  decreases kept

  if kept > 0 and events[kept - 1].seq > snapshot.size {
    same_people(events, snapshot, kept - 1)
  } else {
    same_people_at(events, snapshot, kept, snapshot.size)
  }
}

spec fn agrees_at(events: [Event], snapshot: [Event], i: Int) -> Bool {
  0 <= i < events.size
    and events[i].seq <= snapshot.size
    and is_from(events[i], snapshot)
    and people_present(events[..i]) == people_present(snapshot[..events[i].seq - 1])
    and every person: Person {
      is_present(events[..i], person) == is_present(snapshot[..events[i].seq - 1], person)
    }
}

proof fn agree_at(events: [Event], snapshot: [Event], i: Int) {
  require mirrors(events, snapshot), 0 <= i < events.size, events[i].seq <= snapshot.size
  claim agrees_at(events, snapshot, i)

  same_people_at(events, snapshot, i, events[i].seq - 1)
}

// What the member saw in the fetched events, they really saw.
proof fn same_sights(events: [Event], snapshot: [Event], member: Person, message: Seq) {
  require mirrors(events, snapshot)
  claim saw_message(events, member, message)
    == (has_event(events, message) and saw_message(snapshot, member, message))
  claim every text: Text {
    if saw_text(events, member, message, text) { saw_text(snapshot, member, message, text) }
  }

  claim every person: Person {
    every emoji: Text {
      if saw_reaction(events, member, message, person, emoji) {
        saw_reaction(snapshot, member, message, person, emoji)
      }
    }
  }

  prove every i in 0..events.size {
    if events[i].seq <= snapshot.size { agrees_at(events, snapshot, i) }
  } by {
    agree_at(events, snapshot, i)
  }
}

// A message's latest edit is the same in both, since none of its edits is missing or erased.
proof fn same_edit_at(
  events: [Event],
  snapshot: [Event],
  member: Person,
  message: Seq,
  kept: Int,
  seq: Int,
  end_time: Moment?,
) {
  require mirrors(events, snapshot), 0 <= seq <= snapshot.size, is_cut(events, kept, seq)
  require has_story(events, snapshot, message, snapshot.size + 1), not was_deleted(events, message)
  claim last_edit(events[..kept], member, message, end_time)
    == last_edit(snapshot[..seq], member, message, end_time)
  decreases seq

  if kept > 0 and events[kept - 1].seq == seq {
    same_edit_at(events, snapshot, member, message, kept - 1, seq - 1, end_time)
    agree_at(events, snapshot, kept - 1)
    prove not erases(events[kept - 1], message)
    prove events[..kept][..kept - 1] == events[..kept - 1],
      snapshot[..seq][..seq - 1] == snapshot[..seq - 1]
  } else if seq > 0 {
    prove not (snapshot[seq - 1].change is :revise(revision)
      and revision.message == message
      and message < seq)
    same_edit_at(events, snapshot, member, message, kept, seq - 1, end_time)
  }
}

// The deletions that follow the snapshot's last event don't change that.
proof fn same_edit(
  events: [Event],
  snapshot: [Event],
  member: Person,
  message: Seq,
  kept: Int,
  end_time: Moment?,
) {
  require mirrors(events, snapshot),
    0 <= kept <= events.size,
    every i in kept..events.size { events[i].seq > snapshot.size }
  require has_story(events, snapshot, message, snapshot.size + 1), not was_deleted(events, message)
  claim last_edit(events[..kept], member, message, end_time)
    == last_edit(snapshot, member, message, end_time)
  decreases kept

  if kept > 0 and events[kept - 1].seq > snapshot.size {
    same_edit(events, snapshot, member, message, kept - 1, end_time)
  } else {
    same_edit_at(events, snapshot, member, message, kept, snapshot.size, end_time)
  }
}

// What `history.rebuild` claims of the entry for event `i`.
spec fn is_rebuilt_from(
  entry: Entry,
  events: [Event],
  i: Int,
  member: Person,
  marks: ReadMarks,
  end_time: Moment?,
) -> Bool {
  is_listed(events, member, i)
    and reports(entry, events[i])
    and if entry.item is :message(message) and events[i].change is :message(post) {
      may_show(events, member, entry.seq, message.body)
        and (if message.quote is some(:of(quoted, said)) {
          may_show(events, member, quoted, said.body)
        })
        and is_latest(events, member, entry.seq, post, message.body, end_time)
        and (message.body is :deleted
          or quotes_rightly(events, member, post, message.quote, end_time))
        and message.unread == unread_after(events[..i], marks, entry.seq, post.author)
        and every emote in message.reactions {
          saw_reaction(events, member, entry.seq, emote.person, emote.emoji)
        }
    }
}

spec fn is_rebuilt(
  entry: Entry,
  events: [Event],
  member: Person,
  marks: ReadMarks,
  end_time: Moment?,
) -> Bool {
  any i in 0..events.size { is_rebuilt_from(entry, events, i, member, marks, end_time) }
}

proof fn filter_keeps_order(entries: [Entry], start_time: Moment?) {
  require is_in_order(entries)
  claim is_in_order(entries.filter(entry => is_from_start(entry.at, start_time)))
}

proof fn entry_is_true(
  entry: Entry,
  events: [Event],
  snapshot: [Event],
  member: Person,
  marks: ReadMarks,
  end_time: Moment?,
) {
  require mirrors(events, snapshot), is_rebuilt(entry, events, member, marks, end_time)
  claim hides_absences(entry, snapshot, member), counts_unread(entry, snapshot, marks)

  same_sights(events, snapshot, member, entry.seq)
  if entry.item is :message(message) and message.quote is some(:of(quoted, _)) {
    same_sights(events, snapshot, member, quoted)
  }

  prove every i in 0..events.size {
    if is_rebuilt_from(entry, events, i, member, marks, end_time) {
      hides_absences(entry, snapshot, member) and counts_unread(entry, snapshot, marks)
    }
  } by {
    agree_at(events, snapshot, i)
  }
}

proof fn deletions_apply(
  entry: Entry,
  events: [Event],
  whole: [Event],
  member: Person,
  marks: ReadMarks,
  began: Int,
  ended: Int,
  end_time: Moment?,
) {
  require is_numbered(whole),
    is_safe_part(events, whole, began + 1),
    has_deletions(events, whole, began + 1, ended)
  require is_rebuilt(entry, events, member, marks, end_time)
  claim hides_deletions(entry, whole, max(began, ended))

  // Each deletion of a message that the member saw is among the events that were fetched.
  prove every event in whole {
    if event.change is :delete(deletion)
        and deletion.message < event.seq <= max(began, ended)
        and saw_message(events, member, deletion.message) {
      was_deleted(events, deletion.message)
    }
  }
}

proof fn deletions_are_real(
  entry: Entry,
  events: [Event],
  whole: [Event],
  member: Person,
  marks: ReadMarks,
  end: Int,
  end_time: Moment?,
) {
  require is_safe_part(events, whole, end), is_rebuilt(entry, events, member, marks, end_time)
  claim keeps_text(entry, whole)

  prove every message: Seq {
    if was_deleted(events, message) { deletes(whole, message) }
  }
}

proof fn attachments_are_real(
  entry: Entry,
  events: [Event],
  snapshot: [Event],
  member: Person,
  marks: ReadMarks,
  end_time: Moment?,
) {
  require mirrors(events, snapshot),
    is_rebuilt(entry, events, member, marks, end_time),
    lists_attachments(entry, events)
  claim lists_attachments(entry, snapshot)
}

proof fn times_are_real(entry: Entry, events: [Event], snapshot: [Event], end_time: Moment?) {
  require mirrors(events, snapshot), has_nothing_late(entry, events, end_time)
  claim has_nothing_late(entry, snapshot, end_time)
}

// `is_enough`, in terms of what the member was there for.
spec fn has_enough(
  events: [Event],
  snapshot: [Event],
  member: Person,
  start_time: Moment?,
) -> Bool {
  every i in 0..snapshot.size {
    if is_listed(snapshot, member, i) and is_from_start(snapshot[i].at, start_time) {
      has_event(events, i + 1)
        and if snapshot[i].change is :message(post)
            and post.reply_to is some(original)
            and saw_message(snapshot, member, original) {
              has_event(events, original)
            }
    }
  }
}

// Nobody is present before their first join.
proof fn joined_earlier(whole: [Event], member: Person, i: Int) {
  require is_numbered(whole), 0 <= i <= whole.size
  claim if is_present(whole[..i], member) { has_joined(whole, member, i) }
  decreases i

  if i > 0 { joined_earlier(whole, member, i - 1) }
}

proof fn enough_of_snapshot(
  events: [Event],
  whole: [Event],
  member: Person,
  start_time: Moment?,
  began: Int,
) {
  require is_numbered(whole),
    0 <= began <= whole.size,
    is_enough(events, whole, member, start_time, began + 1)
  claim has_enough(events, whole[..began], member, start_time)

  // `is_enough` starts at the member's first join, and nothing that they're shown is before that.
  prove every i in 0..began {
    if is_listed(whole[..began], member, i) { has_joined(whole, member, i + 1) }
  } by {
    // Event `i` is their own join, or they were present for it and so had joined earlier.
    joined_earlier(whole, member, i)
  }
}

proof fn same_wording(
  events: [Event],
  snapshot: [Event],
  member: Person,
  i: Int,
  body: Body,
  end_time: Moment?,
) {
  require mirrors(events, snapshot),
    0 <= i < events.size,
    may_show(events, member, events[i].seq, body)
  require events[i].change is :message(post)
    and is_latest(events, member, events[i].seq, post, body, end_time)
  claim events[i].seq <= snapshot.size
    and snapshot[events[i].seq - 1].change is :message(post)
    and is_latest(snapshot, member, events[i].seq, post, body, end_time)

  if body is not :deleted {
    same_edit(events, snapshot, member, events[i].seq, events.size, end_time)
  }
}

proof fn same_description(
  events: [Event],
  snapshot: [Event],
  member: Person,
  message: Seq,
  said: history.Said,
  end_time: Moment?,
) {
  require mirrors(events, snapshot),
    describes(events, member, message, said, end_time),
    may_show(events, member, message, said.body)
  claim describes(snapshot, member, message, said, end_time)

  prove every i in 0..events.size {
    if events[i].seq == message
        and events[i].change is :message(post)
        and said.author == post.author
        and said.at == events[i].at
        and is_latest(events, member, message, post, said.body, end_time) {
      describes(snapshot, member, message, said, end_time)
    }
  } by {
    same_wording(events, snapshot, member, i, said.body, end_time)
  }
}

proof fn entry_is_current(
  entry: Entry,
  events: [Event],
  snapshot: [Event],
  member: Person,
  marks: ReadMarks,
  start_time: Moment?,
  end_time: Moment?,
) {
  require mirrors(events, snapshot), has_enough(events, snapshot, member, start_time)
  require is_rebuilt(entry, events, member, marks, end_time), is_from_start(entry.at, start_time)
  claim is_up_to_date(entry, snapshot, member, end_time)

  if entry.item is :message(message) and message.body is not :deleted {
    prove every i in 0..events.size {
      if is_rebuilt_from(entry, events, i, member, marks, end_time) {
        is_up_to_date(entry, snapshot, member, end_time)
      }
    } by {
      agree_at(events, snapshot, i)
      same_wording(events, snapshot, member, i, message.body, end_time)
      if events[i].change is :message(post) and post.reply_to is some(original) {
        same_sights(events, snapshot, member, original)
        if message.quote is some(:of(_, said)) {
          same_description(events, snapshot, member, original, said, end_time)
        }
      }
    }
  }
}

proof fn nothing_is_missing(
  entries: [Entry],
  events: [Event],
  snapshot: [Event],
  member: Person,
  start_time: Moment?,
  end_time: Moment?,
) {
  require mirrors(events, snapshot), has_enough(events, snapshot, member, start_time)
  require every i in 0..events.size {
    if is_listed(events, member, i) and is_before_end(events[i].at, end_time) {
      any entry in entries { reports(entry, events[i]) }
    }
  }

  claim is_complete(entries, snapshot, member, start_time, end_time)

  prove every i in 0..events.size {
    if events[i].seq <= snapshot.size
        and is_listed(snapshot, member, events[i].seq - 1)
        and is_before_end(events[i].at, end_time) {
      any entry in entries { reports(entry, snapshot[events[i].seq - 1]) }
    }
  } by {
    agree_at(events, snapshot, i)
  }
}

proof fn entries_keep_promises(
  log: Log,
  entries: [Entry],
  whole: [Event],
  member: Person,
  marks: ReadMarks,
  start_time: Moment?,
  end_time: Moment?,
  began: Int,
  ended: Int,
) {
  require is_numbered(whole), 0 <= began <= whole.size
  require is_safe_part(log.events, whole, began + 1),
    has_deletions(log.events, whole, began + 1, ended)
  require if start_time is none or keeps_time(whole) {
    is_enough(log.events, whole, member, start_time, began + 1)
  }

  require history.rebuild(log, member, marks, end_time) returns _
  require entries == history.rebuild(log, member, marks, end_time)
    .filter(entry => is_from_start(entry.at, start_time))
  claim are_kept(entries, whole, member, marks, start_time, end_time, began, ended)

  spec snapshot = whole[..began]
  spec events = log.events
  spec all = history.rebuild(log, member, marks, end_time)
  prove mirrors(events, snapshot)
  filter_keeps_order(all, start_time)
  prove every entry in all { is_rebuilt(entry, events, member, marks, end_time) }

  prove every entry in entries {
    hides_absences(entry, snapshot, member) and counts_unread(entry, snapshot, marks)
  } by {
    entry_is_true(entry, events, snapshot, member, marks, end_time)
  }

  prove every entry in entries { hides_deletions(entry, whole, max(began, ended)) } by {
    deletions_apply(entry, events, whole, member, marks, began, ended, end_time)
  }

  prove every entry in entries { keeps_text(entry, whole) } by {
    deletions_are_real(entry, events, whole, member, marks, began + 1, end_time)
  }

  prove every entry in entries { lists_attachments(entry, snapshot) } by {
    attachments_are_real(entry, events, snapshot, member, marks, end_time)
  }

  prove every entry in entries { has_nothing_late(entry, snapshot, end_time) } by {
    times_are_real(entry, events, snapshot, end_time)
  }

  if start_time is none or keeps_time(whole) {
    prove has_enough(events, snapshot, member, start_time) by {
      enough_of_snapshot(events, whole, member, start_time, began)
    }

    prove every entry in entries { is_up_to_date(entry, snapshot, member, end_time) } by {
      entry_is_current(entry, events, snapshot, member, marks, start_time, end_time)
    }

    nothing_is_missing(all, events, snapshot, member, start_time, end_time)
  }
}
