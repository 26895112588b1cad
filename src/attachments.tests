import ./events { Change }
import ./history
import ./stories { deletes, joins, leaves, log_of, minji, photo, replies, sends, seojun }

fn name_of_first(given: Str) -> Text { file_name(FileId { message: 3, number: 1 }, given) }

test name_of_first {
  "정상.jpg"             => "3-1-정상.jpg"
  "회비 (1월).xlsx"      => "3-1-회비__1월_.xlsx"
  "../a\nb.sh"           => "3-1-.._a_b.sh"
  "C:\\a\u{0}\u{202e}-_" => "3-1-C__a__-_"
  "Жǅ漢٣Ⅷ½"              => "3-1-Жǅ漢٣Ⅷ½"
  "e\u{301}👩‍👧"           => "3-1-e____"
  ""                     => "3-1-"
}

test "a name keeps its last 50 code points" {
  expect name_of_first("가".repeat(300) + ".pdf") == "3-1-" + "가".repeat(46) + ".pdf"
  expect name_of_first("a" + "𠀀".repeat(49)) == "3-1-a" + "𠀀".repeat(49)
  expect name_of_first("a" + "𠀀".repeat(50)) == "3-1-" + "𠀀".repeat(50)
}

test "any name can be saved on a usual disk, and is safe to print" (id: FileId, given: Text) {
  name = file_name(id, given + "𠀀".repeat(each(0, 60)))
  expect name.size <= 255 and not name.has('/') and not name.has('\\')
  expect not name.char_list().any(c => c.is_unsafe_to_print())
}

// What Minji's entries list, from this event on.
fn names_listed(story: [Change], from: Int) -> List<Text> {
  entries = history.rebuild(log_of(story), minji, Map()).filter(entry => entry.seq >= from)
  listed_in(entries).map((id, attachment) => file_name(id, attachment.name))
}

test "a file is listed once, even if it's only in a quotation" {
  story = [joins(minji), sends(seojun, [photo("a", 1), photo("a", 1)]), replies(minji, 2, "!")]
  expect names_listed(story, from: each(1, 3)) == ["2-1-a", "2-2-a"]
  expect names_listed(story + [deletes(3)], from: 3).is_empty()
}

test "no file is listed that was deleted or sent during an absence, even if it's quoted" {
  story = [
    joins(minji),
    sends(seojun, [photo("oops", 1)]),
    leaves(minji),
    sends(seojun, [photo("secret", 1)]),
    deletes(2),
    joins(minji),
    replies(seojun, 2, "?"),
    replies(seojun, 4, "?"),
  ]
  expect names_listed(story, from: 1).is_empty()
}
