// A room's whole log, which the program never has, and what it means for the servers to be true to
// it (API.md). Only claims use these. They call that log `whole`, and event N is `whole[N - 1]`.
import ./entitlement { is_from_start }
import ./events { Change, Event, Person }
import ./pages { Filter, Page }

pub spec fn is_numbered(whole: [Event]) -> Bool {
  every i in 0..whole.size { whole[i].seq == i + 1 }
}

// A server sent this for the real change. It may have erased the text, and with it the attachments.
pub spec fn is_sent_for(sent: Change, real: Change) -> Bool {
  match real {
    :message(post) => sent is :message(copied)
      and copied.author == post.author
      and copied.reply_to == post.reply_to
      and (copied.text is none
        or (copied.text == post.text and copied.attachments == post.attachments))
    :revise(revision) => sent is :revise(copied)
      and copied.message == revision.message
      and (copied.text is none or copied.text == revision.text)
    else => sent == real
  }
}

// This is a real event, though perhaps without its text.
pub spec fn is_from(event: Event, whole: [Event]) -> Bool {
  event.seq <= whole.size
    and event.at == whole[event.seq - 1].at
    and is_sent_for(event.change, whole[event.seq - 1].change)
}

pub spec fn deletes(whole: [Event], message: Int?) -> Bool {
  any event in whole {
    event.change is :delete(deletion) and message == deletion.message
  }
}

spec fn lacks_text(change: Change) -> Bool {
  match change {
    :message(post) => post.text is none
    :revise(revision) => revision.text is none
    else => false
  }
}

// This is a real event, and has its text unless the message was deleted.
pub spec fn is_copy(event: Event, whole: [Event]) -> Bool {
  is_from(event, whole) and if lacks_text(event.change) { deletes(whole, subject(event)) }
}

pub spec fn has_event(events: [Event], seq: Int) -> Bool {
  any event in events { event.seq == seq }
}

// The message that this event sends, edits or deletes.
pub spec fn subject(event: Event) -> Int? {
  match event.change {
    :message(_) => event.seq
    :revise(revision) => revision.message
    :delete(deletion) => deletion.message
    else => none
  }
}

pub spec fn asks_for(filter: Filter, event: Event) -> Bool {
  match filter {
    :everything => true
    :membership => event.change is :join(_) | :leave(_)
    :about(messages) => any message in messages { subject(event) == message }
  }
}

// The page makes nothing up, and if it's filtered, it leaves out nothing that was asked for. Holes
// in any other page are found by the program.
pub spec fn is_true_page(page: Page, before: Int, filter: Filter, whole: [Event]) -> Bool {
  (every record in page.events {
    is_copy(Event { seq: record.seq, at: record.at, change: record.change.value }, whole)
  })
    and every event in whole {
      if filter is not :everything and page.from <= event.seq < before and asks_for(filter, event) {
        any record in page.events { record.seq == event.seq }
      }
    }
}

// This is all that the proofs assume of the servers' pages.
pub spec fn is_served(whole: [Event]) -> Bool {
  is_numbered(whole)
    and every Page.checked_events(page, before, filter) returned _ {
      is_true_page(page, before, filter, whole)
    }
}

// These are just the events that the filter asks for, from `from` up to `before`.
pub spec fn is_excerpt(
  events: [Event],
  whole: [Event],
  filter: Filter,
  from: Int,
  before: Int,
) -> Bool {
  (every event in events {
    is_copy(event, whole) and asks_for(filter, event) and from <= event.seq < before
  })
    and every event in whole {
      if from <= event.seq < before and asks_for(filter, event) { has_event(events, event.seq) }
    }
}

// Each clock is right to within a day, so no event is dated over two days before an earlier one.
pub spec fn keeps_time(whole: [Event]) -> Bool {
  every j in 0..whole.size {
    every i in 0..j { whole[i].at <= whole[j].at + 48h }
  }
}

// The member had first joined by this event.
pub spec fn has_joined(whole: [Event], member: Person, seq: Int) -> Bool {
  any event in whole {
    event.seq <= seq and event.change is :join(visit) and visit.person == member
  }
}

// These are all real events, and from `end` on they're only deletions.
pub spec fn is_part(events: [Event], whole: [Event], end: Int) -> Bool {
  every event in events {
    is_copy(event, whole) and (event.seq < end or event.change is :delete(_))
  }
}

pub spec fn has_visits(events: [Event], whole: [Event], end: Int) -> Bool {
  every event in whole {
    if event.seq < end and event.change is :join(_) | :leave(_) { has_event(events, event.seq) }
  }
}

// These have the message, and its edits and deletions up to `end`.
pub spec fn has_story(events: [Event], whole: [Event], message: Int, end: Int) -> Bool {
  every event in whole {
    if subject(event) == message and message <= event.seq < end { has_event(events, event.seq) }
  }
}

// These leave out nothing that would hide or change a message: no leave, edit or deletion.
pub spec fn is_safe_part(events: [Event], whole: [Event], end: Int) -> Bool {
  is_part(events, whole, end) and has_visits(events, whole, end) and every sent in events {
    if sent.change is :message(_) { has_story(events, whole, sent.seq, end) }
  }
}

pub spec fn has_deletions(events: [Event], whole: [Event], first: Int, last: Int) -> Bool {
  every event in whole {
    if first <= event.seq <= last and event.change is :delete(_) { has_event(events, event.seq) }
  }
}

// These have every event from the member's first join on, or from the first after it that's dated
// `start_time` or later, up to `end`. They also have what those reply to, if it's from after that
// join.
pub spec fn is_enough(
  events: [Event],
  whole: [Event],
  member: Person,
  start_time: Moment?,
  end: Int,
) -> Bool {
  every due in whole {
    if due.seq < end and has_joined(whole, member, due.seq) and is_from_start(due.at, start_time) {
      (every event in whole {
        if due.seq <= event.seq < end { has_event(events, event.seq) }
      })
        and every original in whole {
          if due.change is :message(post) and post.reply_to == original.seq and original.seq < end {
            if original.change is :message(_) and has_joined(whole, member, original.seq) {
              has_event(events, original.seq)
            }
          }
        }
    }
  }
}
