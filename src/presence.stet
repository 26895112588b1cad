// Who is in the room at each point of its log, and how many of them have yet to read a message.
import ./events { Event, Person, Seq }

// The last event that each person has read. Someone who isn't listed has read nothing.
pub type ReadMarks = Map<Person, Int>

// Someone is present after these events if the last thing that they did at the door was to join.
pub spec fn is_present(earlier: [Event], person: Person) -> Bool {
  last = earlier.last() else return false
  match last.change {
    :join(visit) if visit.person == person => true
    :leave(visit) if visit.person == person => false
    else => is_present(earlier[..earlier.size - 1], person)
  }
}

// Everyone who is present after these events, once each.
pub spec fn people_present(earlier: [Event]) -> [Person] {
  claim every person: Person {
    result.count_of(person) == if is_present(earlier, person) { 1 } else { 0 }
  }

  last = earlier.last() else return []
  people = people_present(earlier[..earlier.size - 1])
  match last.change {
    :join(visit) if not people.has(visit.person) => people + [visit.person]
    :leave(visit) => people.filter(person => person != visit.person)
    else => people
  }
}

// How many of those present, apart from its author, haven't read the message that follows
// `earlier`.
pub spec fn unread_after(earlier: [Event], marks: ReadMarks, message: Seq, author: Person) -> Int {
  people_present(earlier).count(person => person != author and (marks.get(person) else 0) < message)
}

// The read mark is kept here so that counting a large room needs no lookups.
data Reader { person: Person, last_read: Int }

// The people in the room, as a log is played forward.
type Roster { readers: List<Reader> = [] }

spec fn Roster.follows(self, earlier: [Event], marks: ReadMarks) -> Bool {
  @readers.map(reader => reader.person) == people_present(earlier)
    and every reader in @readers { reader.last_read == (marks.get(reader.person) else 0) }
}

fn Roster.apply(edit self, event: Event, marks: ReadMarks) {
  match event.change {
    :join(visit) => if not @has(visit.person) {
      @readers.push(Reader { person: visit.person, last_read: marks.get(visit.person) else 0 })
    }
    :leave(visit) => @readers.retain(reader => reader.person != visit.person)
    :message(_) | :revise(_) | :delete(_) | :reaction(_) => {}
  }
}

fn Roster.has(self, person: Person) -> Bool { @readers.any(reader => reader.person == person) }

fn Roster.unread(self, message: Seq, author: Person) -> Int {
  @readers.count(reader => reader.person != author and reader.last_read < message)
}

// Returns, for each event, whether the member was in the room just before it.
pub fn attendance(events: [Event], member: Person) -> List<Bool> {
  claim result.size == events.size
  claim every i in 0..events.size { result[i] == is_present(events[..i], member) }

  var was_there = List<Bool>(), is_there = false
  for event in events {
    was_there.push(is_there)
    if event.change is :join(visit) and visit.person == member { is_there = true }
    if event.change is :leave(visit) and visit.person == member { is_there = false }
  }

  was_there
}

// Returns whether the member is in the room after all of these events.
pub fn is_still_in(events: [Event], member: Person) -> Bool {
  claim result == is_present(events, member)

  for event in reverse events {
    if event.change is :join(visit) and visit.person == member { return true }
    if event.change is :leave(visit) and visit.person == member { return false }
  }

  false
}

// Returns, for each event, how many people have yet to read it. That's 0 unless it's a message.
pub fn unread_counts(events: [Event], marks: ReadMarks) -> List<Int> {
  claim result.size == events.size
  claim every i in 0..events.size {
    if events[i].change is :message(post) {
      result[i] == unread_after(events[..i], marks, events[i].seq, post.author)
    }
  }

  var counts = List<Int>(), roster = Roster {}
  for i, event in events {
    invariant roster.follows(events[..i], marks)

    counts.push(
      if event.change is :message(post) { roster.unread(event.seq, post.author) } else { 0 }
    )
    if event.change is :leave(visit) {
      proof removal_matches(roster.readers, visit.person)
    }

    roster.apply(event, marks)
  }

  counts
}

proof fn removal_matches(readers: [Reader], leaver: Person) {
  claim readers.filter(reader => reader.person != leaver).map(reader => reader.person)
    == readers.map(reader => reader.person).filter(person => person != leaver)
}
