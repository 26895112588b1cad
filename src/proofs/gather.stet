// Why the lists that `log_for` fetches add up to the log that it claims.
part of gather

spec fn are_about(events: [Event], whole: [Event], messages: [Seq], before: Int) -> Bool {
  every event in events {
    is_copy(event, whole)
      and event.seq < before
      and any message in messages { subject(event) == message }
  }
}

// These are the stories of just these messages, up to `before`.
spec fn are_stories(events: [Event], whole: [Event], messages: [Seq], before: Int) -> Bool {
  are_about(events, whole, messages, before)
    and every message in messages { has_story(events, whole, message, before) }
}

spec fn are_quoted(messages: [Seq], window: Stretch, first_join: Seq, start_time: Moment?) -> Bool {
  every event in window.events {
    if event.change is :message(post) and post.reply_to is some(original) {
      if first_join < original < window.from and is_from_start(event.at, start_time) {
        messages.has(original)
      }
    }
  }
}

spec fn reaches_back(window: Stretch, first_join: Seq, start_time: Moment?) -> Bool {
  window.from <= first_join
    or (start_time is some(moment) and any event in window.events { event.at + 48h < moment })
}

spec fn includes(events: [Event], some_events: [Event]) -> Bool {
  every event in some_events { events.has(event) }
}

spec fn is_first_join(join: Event, events: [Event], member: Person) -> Bool {
  join.change is :join(_) and every event in events {
    if event.change is :join(visit) and visit.person == member { join.seq <= event.seq }
  }
}

// The locals of `log_for`.
spec data Parts {
  visits: List<Event>,
  first_join: Event,
  window: Stretch,
  earlier_visits: List<Event>,
  quoted: List<Seq>,
  originals: List<Event>,
  late_deletions: List<Event>,
}

spec fn Parts.make_up(self, events: [Event]) -> Bool {
  includes(events, @window.events)
    and includes(events, @earlier_visits)
    and includes(events, @originals)
    and includes(events, @late_deletions)
    and every event in events {
      @window.events.has(event)
        or @earlier_visits.has(event)
        or @originals.has(event)
        or @late_deletions.has(event)
    }
}

spec fn Parts.were_chosen_for(self, member: Person, start_time: Moment?) -> Bool {
  @visits.has(@first_join)
    and is_first_join(@first_join, @visits, member)
    and are_quoted(@quoted, @window, @first_join.seq, start_time)
    and reaches_back(@window, @first_join.seq, start_time)
}

spec fn Parts.come_from(self, whole: [Event], end: Int) -> Bool {
  is_numbered(whole)
    and @window.from <= end
    and is_excerpt(@visits, whole, :membership, 1, end)
    and is_excerpt(@window.events, whole, :everything, @window.from, end)
    and is_excerpt(@earlier_visits, whole, :membership, 1, @window.from)
    and are_stories(@originals, whole, @quoted, @window.from)
    and every event in @late_deletions { is_copy(event, whole) and event.change is :delete(_) }
}

proof fn parts_add_up(
  parts: Parts,
  events: [Event],
  member: Person,
  start_time: Moment?,
  end: Int,
) {
  require parts.make_up(events), parts.were_chosen_for(member, start_time)

  claim every whole: List<Event> {
    if parts.come_from(whole, end) { is_safe_part(events, whole, end) }
  } by {
    parts_are_safe(parts, events, whole, end)
  }

  claim every whole: List<Event> {
    every last: Int {
      if has_deletions(parts.late_deletions, whole, end, last) {
        has_deletions(events, whole, end, last)
      }
    }
  }

  claim every whole: List<Event> {
    if parts.come_from(whole, end) and (start_time is none or keeps_time(whole)) {
      is_enough(events, whole, member, start_time, end)
    }
  } by {
    parts_are_enough(parts, events, whole, member, start_time, end)
  }
}

proof fn parts_are_safe(parts: Parts, events: [Event], whole: [Event], end: Int) {
  require parts.make_up(events), parts.come_from(whole, end)
  claim is_safe_part(events, whole, end)

  prove every message in parts.quoted { has_story(events, whole, message, end) }
}

proof fn parts_are_enough(
  parts: Parts,
  events: [Event],
  whole: [Event],
  member: Person,
  start_time: Moment?,
  end: Int,
) {
  require parts.make_up(events),
    parts.come_from(whole, end),
    parts.were_chosen_for(member, start_time)
  require start_time is none or keeps_time(whole)
  claim is_enough(events, whole, member, start_time, end)

  prove is_copy(parts.first_join, whole), is_first_join(parts.first_join, whole, member)
  prove every due in whole {
    if parts.first_join.seq <= due.seq and is_from_start(due.at, start_time) {
      parts.window.from <= due.seq
    }
  }

  prove every event in whole {
    if parts.window.from <= event.seq < end { has_event(events, event.seq) }
  }
}

// More deletions take nothing away that a transcript needs.
pub proof fn stays_true(
  earlier: Gathered,
  later: Gathered,
  member: Person,
  start_time: Moment?,
  end: Int,
) {
  claim every whole: List<Event> {
    if earlier.is_true_to(whole, member, start_time, end) and later.follows(earlier, whole) {
      later.is_true_to(whole, member, start_time, end)
    }
  }
}
