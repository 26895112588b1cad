// A room's whole log, which the program never has, and what it means for the servers to be true to
// it (API.md). Only claims use these. They call that log `whole`, and event N is `whole[N - 1]`.
import ./events { Change, Event }
import ./pages { Filter, Page }

pub spec fn is_numbered(whole: [Event]) -> Bool {
  every i in 0..whole.size { whole[i].seq == i + 1 }
}

// A server sent this for the real change. It may have erased the text.
pub spec fn is_sent_for(sent: Change, real: Change) -> Bool {
  match real {
    :message(post) => sent is :message(copied)
      and copied.author == post.author
      and copied.reply_to == post.reply_to
      and (copied.text is none or copied.text == post.text)
    :revise(revision) => sent is :revise(copied)
      and copied.message == revision.message
      and (copied.text is none or copied.text == revision.text)
    else => sent == real
  }
}

pub spec fn is_copy(event: Event, whole: [Event]) -> Bool {
  event.seq <= whole.size
    and event.at == whole[event.seq - 1].at
    and is_sent_for(event.change, whole[event.seq - 1].change)
}

pub spec fn has_event(events: [Event], seq: Int) -> Bool {
  any event in events { event.seq == seq }
}

// The message that this event sends, edits or deletes.
pub spec fn subject(event: Event) -> Int? {
  match event.change {
    :message(_) => event.seq
    :revise(revision) => revision.message
    :delete(deletion) => deletion.message
    else => none
  }
}

pub spec fn asks_for(filter: Filter, event: Event) -> Bool {
  match filter {
    :everything => true
    :membership => event.change is :join(_) | :leave(_)
    :about(messages) => any message in messages { subject(event) == message }
  }
}

// The page makes nothing up, and if it's filtered, it leaves out nothing that was asked for. Holes
// in any other page are found by the program.
pub spec fn is_true_page(page: Page, before: Int, filter: Filter, whole: [Event]) -> Bool {
  (every record in page.events {
    is_copy(Event { seq: record.seq, at: record.at, change: record.change.value }, whole)
  })
    and every event in whole {
      if filter is not :everything and page.from <= event.seq < before and asks_for(filter, event) {
        any record in page.events { record.seq == event.seq }
      }
    }
}

// This is all that the proofs assume of the servers' pages.
pub spec fn is_served(whole: [Event]) -> Bool {
  is_numbered(whole)
    and every Page.checked_events(page, before, filter) returned _ {
      is_true_page(page, before, filter, whole)
    }
}

// These are just the events that the filter asks for, from `from` up to `before`.
pub spec fn is_excerpt(
  events: [Event],
  whole: [Event],
  filter: Filter,
  from: Int,
  before: Int,
) -> Bool {
  (every event in events {
    is_copy(event, whole) and asks_for(filter, event) and from <= event.seq < before
  })
    and every event in whole {
      if from <= event.seq < before and asks_for(filter, event) { has_event(events, event.seq) }
    }
}
