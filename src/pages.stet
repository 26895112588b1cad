// A page of events, and the checks that it must pass before any of it is believed (API.md).
import format
import json { Json }
import time
import ./events { Change, Event, Seq }
import ./whole_log { asks_for, has_event, is_excerpt, is_numbered, is_true_page }

// Which events a request asks for.
pub type Filter = everything | membership | about(List<Seq>)

pub fn Filter.matches(self, event: Event) -> Bool {
  claim result == asks_for(self, event)

  match self {
    :everything => true
    :membership => event.change is :join(_) | :leave(_)
    :about(messages) => match event.change {
      :message(_) => messages.has(event.seq)
      :revise(revision) => messages.has(revision.message)
      :delete(deletion) => messages.has(deletion.message)
      :join(_) | :leave(_) | :reaction(_) => false
    }
  }
}

// A boundary in the log, just before the event with this number, which needn't exist yet.
pub type Cursor = Int where 1 <= it <= 1 << 53

pub data Page { from: Cursor, events: List<Record> }
pub Page is Json

pub data Record { seq: Seq, at: SentAt, change: format.Flat<Change> }

// The last day of 9999 is left out, since it may have no date in Korean time.
pub type SentAt = Moment where it.ms() <= time.max_millis - 86_400_000

pub table Flaw | message: LogLine {
  runs_forward | "a page begins after the point that was asked for"
  out_of_order | "a page's events are repeated, out of order or outside its range"
  incomplete   | "a page lacks some of the events in its range"
}

// Returns the matching events from `@from` up to `before`, newest first.
pub fn Page.checked_events(self, before: Cursor, filter: Filter) -> List<Event> {
  claim if succeeds {
    @from <= before and every event in result { @from <= event.seq < before }
  }

  claim if succeeds {
    every i in 1..result.size { result[i - 1].seq > result[i].seq }
  }

  claim if succeeds and filter is :everything { result.size == before - @from }

  // If the page is true to the room's log, this is all of the log that was asked for.
  claim every whole: List<Event> {
    if succeeds and is_numbered(whole) and is_true_page(self, before, filter, whole) {
      is_excerpt(result, whole, filter, @from, before)
    }
  }

  if @from > before { fail Flaw.runs_forward }

  var kept = List<Event>(), bound: Int = before
  for i, record in @events {
    invariant every event in kept { bound <= event.seq }
    invariant @from <= bound <= before and kept.size <= before - bound
    invariant if kept.size == before - bound {
      every seq in bound..before { has_event(kept, seq) }
    }

    invariant every done in @events[..i] {
      if done.seq < before
          and asks_for(filter, Event { seq: done.seq, at: done.at, change: done.change.value }) {
        has_event(kept, done.seq)
      }
    }

    if record.seq >= before { continue }
    if not (@from <= record.seq < bound) { fail Flaw.out_of_order }
    bound = record.seq

    event = Event { seq: record.seq, at: record.at, change: record.change.value }
    if filter.matches(event) { kept.push(event) }
  }

  if filter is :everything and kept.size != before - @from { fail Flaw.incomplete }

  kept
}
