import ./stories { deletes, edits, joins, leaves, minji, numbered, reacts, replies, says, time_of }

// The numbers of the events that are kept from a page of messages, asked for before event 6.
fn kept(from: Cursor, seqs: [Seq], filter: Filter = :everything) -> List<Seq> {
  records = seqs.map(seq => Record { seq, at: time_of(seq), change: format.Flat(says(minji, "a")) })
  Page { from, events: records }.checked_events(6, filter).map(event => event.seq)
}

test "a page gives the events in its range, without those that overlap the last page" {
  expect kept(3, [5, 4, 3]) == [5, 4, 3]
  expect kept(4, [7, 6, 5, 4]) == [5, 4]
  expect kept(6, []).is_empty()
  expect kept(1, [5, 2], :about([2])) == [2]
  expect kept(1, [], :membership).is_empty()
}

test "a page with a hole, a repeat or a wrong range is refused" {
  expect kept(3, [5, 3]) fails :incomplete
  expect kept(3, []) fails :incomplete
  expect kept(3, [5, 5, 3]) fails :out_of_order
  expect kept(3, [3, 4, 5]) fails :out_of_order
  expect kept(3, [5, 4, 2]) fails :out_of_order
  expect kept(7, []) fails :runs_forward
}

test "each filter matches what API.md says" {
  story = numbered([
    joins(minji),
    says(minji, "a"),
    replies(minji, 2, "b"),
    edits(2, "c"),
    edits(3, "d"),
    reacts(minji, 2, "e"),
    deletes(2),
    deletes(3),
    leaves(minji),
  ])
  expect story.filter(event => Filter.membership.matches(event)).map(event => event.seq) == [1, 9]
  expect story.filter(event => Filter.about([2]).matches(event)).map(event => event.seq)
    == [2, 4, 7]
}

test "an unknown type of event spoils a page, even if it's in the overlap" {
  text =
    `{"from": 5, "events": [{"seq": 6, "at": "2027-01-04T00:06:00Z", "type": "TYPE", "person": 1},`
      + ` {"seq": 5, "at": "2027-01-04T00:05:00Z", "type": "join", "person": 1}]}`
  expect json.decode<Page>(text.replace("TYPE", "leave")).checked_events(6, :everything).size == 1
  expect json.try_decode<Page>(text.replace("TYPE", "ban")) is none
}

test "a page is read from JSON, without the server's own copy of a quotation" {
  text = `{"from": 5, "events": [{"seq": 5, "at": "2027-01-04T09:05:00+09:00", "type": "message",`
    + ` "author": 1, "text": "네", "reply_to": 2, "quote": "secret"}]}`
  expect json.decode<Page>(text).checked_events(6, :everything)
    == [Event { seq: 5, at: time_of(5), change: replies(minji, 2, "네") }]
  expect json.try_decode<Page>(text.replace("2027-01-04T09", "9999-12-31T23")) is none
}
