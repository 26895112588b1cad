import ./events { Change, Revision }
import ./stories {
  deletes, edits, erased, haeun, joins, leaves, minji, numbered, reacts, replies, says, seojun,
  time_of,
}

// Each story is told from Minji's side. If any events are `late`, they're dated just at the end
// time.
fn items(story: [Change], late: [Seq] = []) -> List<Item> {
  var dated = numbered(story)
  for seq in late { dated[seq - 1].at = time_of(999) }
  log = Log.of(dated) else panic("the events have different numbers")
  end_time = if late.is_empty() { none } else { time_of(999) }
  rebuild(log, minji, Map(), end_time).map(entry => entry.item)
}

fn messages(story: [Change], late: [Seq] = []) -> List<Message> {
  items(story, late).filter_map(item => if item is :message(message) { message } else { none })
}

fn bodies(story: [Change], late: [Seq] = []) -> List<Body> {
  messages(story, late).map(message => message.body)
}

test "nothing appears from before joining, between stays or after leaving" {
  story = [
    joins(seojun),
    says(seojun, "before"),
    joins(minji),
    says(seojun, "first"),
    leaves(minji),
    says(seojun, "between"),
    joins(haeun),
    joins(minji),
    leaves(haeun),
    says(seojun, "second"),
    leaves(minji),
    says(seojun, "after"),
    leaves(seojun),
  ]
  expect items(story) == [
    :joined(minji),
    :message(Message { author: seojun, body: :original("first"), unread: 1 }),
    :left(minji),
    :joined(minji),
    :left(haeun),
    :message(Message { author: seojun, body: :original("second"), unread: 1 }),
    :left(minji),
  ]
}

test "the last edit that the member was there for wins, even after they rejoin" {
  story = [
    joins(minji),
    says(seojun, "one"),
    edits(2, "two"),
    edits(2, "three"),
    leaves(minji),
    edits(2, "secret"),
    joins(minji),
  ]
  expect bodies(story) == [:edited("three")]
}

test "an edit doesn't bring in a message that the member missed" {
  expect bodies([says(seojun, "secret"), joins(minji), edits(1, "secret!")]).is_empty()
}

test "a deletion applies while the member is away, and no edit undoes it" {
  expect bodies([joins(minji), says(seojun, "oops"), leaves(minji), deletes(2)]) == [:deleted]
  expect bodies([joins(minji), says(seojun, "oops"), deletes(2), edits(2, "back")]) == [:deleted]
}

test "a deletion that's numbered before its message still deletes it" {
  expect bodies([joins(minji), deletes(3), says(seojun, "oops")]) == [:deleted]
}

test "erased text marks a message as deleted, even with no delete event" {
  erased_edit = Change.revise(Revision { message: 2, text: none })
  expect bodies([joins(minji), erased(seojun), edits(2, "oops")]) == [:deleted]
  expect bodies([joins(minji), says(seojun, "oops"), erased_edit]) == [:deleted]
}

// What the story's last message quotes.
fn quote(story: [Change], late: [Seq] = []) -> Quote? { (try messages(story, late).last()).quote }

test "a reply quotes the original as it now stands" {
  story = [joins(minji), says(seojun, "at 7"), replies(haeun, 2, "ok")]
  said = Said { author: seojun, at: time_of(2), body: :original("at 7") }
  expect quote(story) == :of(2, said)
  expect quote(story + [edits(2, "at 8")]) == :of(2, Said { ..said, body: :edited("at 8") })
  expect quote(story + [leaves(minji), edits(2, "secret")]) == :of(2, said)
  expect quote(story + [leaves(minji), deletes(2)]) == :of(2, Said { ..said, body: :deleted })
}

test "a reply can't quote what the member missed, or what isn't a message" {
  story = [
    says(seojun, "secret"),
    joins(minji),
    leaves(minji),
    says(seojun, "secret"),
    joins(minji),
  ]
  expect quote(story + [replies(haeun, each(1, 2, 4, 99), "ok")]) == :unavailable
}

test "a deleted reply quotes nothing" {
  expect quote([joins(minji), says(seojun, "a"), replies(haeun, 2, "b"), deletes(3)]) is none
}

fn emotes(later: [Change], late: [Seq] = []) -> List<(Person, Text)> {
  first = messages([joins(minji), says(minji, "a"), reacts(seojun, 2, "👍")] + later, late)[0]
  first.reactions.map(emote => (emote.person, emote.emoji))
}

test "each person has one reaction to a message, which they can change or withdraw" {
  expect emotes([reacts(haeun, 2, "👍")]) == [(seojun, "👍"), (haeun, "👍")]
  expect emotes([reacts(seojun, 2, "😢")]) == [(seojun, "😢")]
  expect emotes([reacts(seojun, 2, none)]).is_empty()
}

test "reactions stay as the member last saw them, and go when their message is deleted" {
  expect emotes([leaves(minji), reacts(seojun, 2, "😢"), reacts(haeun, 2, "😢"), joins(minji)])
    == [(seojun, "👍")]
  expect emotes([deletes(2)]).is_empty()
}

test "a late message, join or leave gets no entry, even if an earlier-dated one follows it" {
  story = [joins(minji), joins(seojun), says(seojun, "late"), leaves(seojun), says(minji, "a")]
  expect items(story, late: [2, 3, 4])
    == [:joined(minji), :message(Message { author: minji, body: :original("a"), unread: 0 })]
}

test "a late join or leave still decides who was present" {
  expect bodies([joins(minji), leaves(minji), says(seojun, "secret")], late: [2]).is_empty()
  expect items([joins(minji), joins(haeun), says(seojun, "a")], late: [1, 2])
    == [:message(Message { author: seojun, body: :original("a"), unread: 2 })]
}

test "a late edit doesn't count, in a quotation either" {
  story = [joins(minji), says(seojun, "a"), edits(2, "b"), edits(2, "c"), replies(haeun, 2, "?")]
  (late, body): (List<Seq>, Body) =
    each(([3, 4], :original("a")), ([4], :edited("b")), ([3], :edited("c")))
  expect bodies(story, late)[0] == body
  expect quote(story, late) == :of(2, Said { author: seojun, at: time_of(2), body })
}

test "a late original is still quoted, with the edits that aren't late" {
  story = [joins(minji), says(seojun, "a"), edits(2, "b"), replies(haeun, 2, "?")]
  said = Said { author: seojun, at: time_of(999), body: :original("a") }
  expect bodies(story, late: [2]) == [:original("?")]
  expect quote(story, late: [2, 3]) == :of(2, said)
  expect quote(story, late: [2]) == :of(2, Said { ..said, body: :edited("b") })
}

test "a reaction that's made, changed or withdrawn late doesn't count" {
  change = each(reacts(haeun, 2, "👍"), reacts(seojun, 2, "😢"), reacts(seojun, 2, none))
  expect emotes([change], late: [4]) == [(seojun, "👍")]
  expect emotes([change, reacts(seojun, 2, "🙂")], late: [4]) == [(seojun, "🙂")]
}

test "a late deletion still applies, and so does a late edit whose text was erased" {
  deletion = each(deletes(2), Change.revise(Revision { message: 2, text: none }))
  story = [joins(minji), says(seojun, "oops"), replies(haeun, 2, "?"), deletion]
  expect bodies(story, late: [4]) == [:deleted, :original("?")]
  expect quote(story, late: [4]) == :of(2, Said { author: seojun, at: time_of(2), body: :deleted })
}
