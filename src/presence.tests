import ./stories { haeun, joins, leaves, minji, numbered, says, seojun }

test "a member is present from each join to the next leave, however often either is repeated" {
  story = numbered([
    leaves(minji),
    joins(seojun),
    joins(minji),
    joins(minji),
    leaves(seojun),
    leaves(minji),
    leaves(minji),
    joins(minji),
    says(minji, "a"),
  ])
  expect attendance(story, minji) == [false, false, false, true, true, true, false, false, true]
  expect attendance(story, haeun).all(was_there => not was_there)
  expect attendance([], minji).is_empty()
}

test "an unread count leaves out the author, and anyone who came later or had gone" {
  story = numbered([
    joins(minji),
    says(minji, "alone"),
    joins(seojun),
    says(minji, "two"),
    joins(haeun),
    joins(haeun),
    says(minji, "three"),
    leaves(seojun),
    says(minji, "two again"),
  ])
  expect unread_counts(story, Map()) == [0, 0, 0, 1, 0, 0, 2, 0, 1]
}

test "a message is read once a mark reaches it" {
  story = numbered([joins(minji), joins(seojun), says(minji, "a"), says(minji, "b")])
  expect unread_counts(story, Map.of_pairs([(seojun, 2)])) == [0, 0, 1, 1]
  expect unread_counts(story, Map.of_pairs([(seojun, 3)])) == [0, 0, 0, 1]
  expect unread_counts(story, Map.of_pairs([(seojun, 999)])) == [0, 0, 0, 0]
}
