import ./events { Change, Revision }
import ./stories {
  deletes, edits, erased, haeun, joins, leaves, log_of, minji, reacts, replies, says, seojun,
  time_of,
}

// Each story is told from Minji's side.
fn items(story: [Change]) -> List<Item> {
  rebuild(log_of(story), minji, Map()).map(entry => entry.item)
}

fn messages(story: [Change]) -> List<Message> {
  items(story).filter_map(item => if item is :message(message) { message } else { none })
}

fn bodies(story: [Change]) -> List<Body> { messages(story).map(message => message.body) }

test "nothing appears from before joining, between stays or after leaving" {
  story = [
    joins(seojun),
    says(seojun, "before"),
    joins(minji),
    says(seojun, "first"),
    leaves(minji),
    says(seojun, "between"),
    joins(haeun),
    joins(minji),
    leaves(haeun),
    says(seojun, "second"),
    leaves(minji),
    says(seojun, "after"),
    leaves(seojun),
  ]
  expect items(story) == [
    :joined(minji),
    :message(Message { author: seojun, body: :original("first"), unread: 1 }),
    :left(minji),
    :joined(minji),
    :left(haeun),
    :message(Message { author: seojun, body: :original("second"), unread: 1 }),
    :left(minji),
  ]
}

test "the last edit that the member was there for wins, even after they rejoin" {
  story = [
    joins(minji),
    says(seojun, "one"),
    edits(2, "two"),
    edits(2, "three"),
    leaves(minji),
    edits(2, "secret"),
    joins(minji),
  ]
  expect bodies(story) == [:edited("three")]
}

test "an edit doesn't bring in a message that the member missed" {
  expect bodies([says(seojun, "secret"), joins(minji), edits(1, "secret!")]).is_empty()
}

test "a deletion applies while the member is away, and no edit undoes it" {
  expect bodies([joins(minji), says(seojun, "oops"), leaves(minji), deletes(2)]) == [:deleted]
  expect bodies([joins(minji), says(seojun, "oops"), deletes(2), edits(2, "back")]) == [:deleted]
}

test "a deletion that's numbered before its message still deletes it" {
  expect bodies([joins(minji), deletes(3), says(seojun, "oops")]) == [:deleted]
}

test "erased text marks a message as deleted, even with no delete event" {
  erased_edit = Change.revise(Revision { message: 2, text: none })
  expect bodies([joins(minji), erased(seojun), edits(2, "oops")]) == [:deleted]
  expect bodies([joins(minji), says(seojun, "oops"), erased_edit]) == [:deleted]
}

// What the story's last message quotes.
fn quote(story: [Change]) -> Quote? { (try messages(story).last()).quote }

test "a reply quotes the original as it now stands" {
  story = [joins(minji), says(seojun, "at 7"), replies(haeun, 2, "ok")]
  said = Said { author: seojun, at: time_of(2), body: :original("at 7") }
  expect quote(story) == :of(2, said)
  expect quote(story + [edits(2, "at 8")]) == :of(2, Said { ..said, body: :edited("at 8") })
  expect quote(story + [leaves(minji), edits(2, "secret")]) == :of(2, said)
  expect quote(story + [leaves(minji), deletes(2)]) == :of(2, Said { ..said, body: :deleted })
}

test "a reply can't quote what the member missed, or what isn't a message" {
  story = [
    says(seojun, "secret"),
    joins(minji),
    leaves(minji),
    says(seojun, "secret"),
    joins(minji),
  ]
  expect quote(story + [replies(haeun, each(1, 2, 4, 99), "ok")]) == :unavailable
}

test "a deleted reply quotes nothing" {
  expect quote([joins(minji), says(seojun, "a"), replies(haeun, 2, "b"), deletes(3)]) is none
}

fn emotes(later: [Change]) -> List<(Person, Text)> {
  first = messages([joins(minji), says(minji, "a"), reacts(seojun, 2, "👍")] + later)[0]
  first.reactions.map(emote => (emote.person, emote.emoji))
}

test "each person has one reaction to a message, which they can change or withdraw" {
  expect emotes([reacts(haeun, 2, "👍")]) == [(seojun, "👍"), (haeun, "👍")]
  expect emotes([reacts(seojun, 2, "😢")]) == [(seojun, "😢")]
  expect emotes([reacts(seojun, 2, none)]).is_empty()
}

test "reactions stay as the member last saw them, and go when their message is deleted" {
  expect emotes([leaves(minji), reacts(seojun, 2, "😢"), reacts(haeun, 2, "😢"), joins(minji)])
    == [(seojun, "👍")]
  expect emotes([deletes(2)]).is_empty()
}
