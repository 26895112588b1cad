import ./stories {
  deletes, edits, erased, joins, leaves, minji, numbered, photo, reacts, replies, says, sends,
}

fn read_change(text: Str) -> Change? { json.try_decode<Change>(text) }

test read_change {
  `{"type":"join","person":1}`                              => joins(minji)
  `{"type":"leave","person":1}`                             => leaves(minji)
  `{"type":"message","author":1,"text":"안녕"}`             => says(minji, "안녕")
  `{"type":"message","author":1,"text":"네","reply_to":4}`  => replies(minji, 4, "네")
  `{"type":"message","author":1,"text":null}`               => erased(minji)
  `{"type":"edit","message":4,"text":"네!"}`                => edits(4, "네!")
  `{"type":"delete","message":4}`                           => deletes(4)
  `{"type":"reaction","message":4,"person":1,"emoji":"👍"}` => reacts(minji, 4, "👍")
  `{"type":"reaction","message":4,"person":1,"emoji":null}` => reacts(minji, 4, none)
  `{"type":"delete","message":0}`                           => none
  `{"type":"ban","person":1}`                               => none
}

fn read_attachments(list: Str) -> Change? {
  read_change(`{"type":"message","author":1,"text":"","attachments":` + list + "}")
}

test read_attachments {
  `[{"kind":"photo","name":"정상.jpg","size":5}]` => sends(minji, [photo("정상.jpg", 5)])
  `[{"kind":"photo","name":"","size":0}]`   => sends(minji, [photo("", 0)])
  `[]`                                      => says(minji, "")
  `null`                                    => says(minji, "")
  `[{"kind":"photo","name":"a","size":-1}]` => none
}

test "a log puts events in order, and refuses one that comes twice" {
  three = numbered([joins(minji), says(minji, "a"), leaves(minji)])
  expect Log.of([three[2], three[0], three[1]])?.events == three
  expect Log.of([three[1], three[0], three[1]]) is none
  expect Log.of([])?.events == []
}
