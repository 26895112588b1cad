import unicode
import ./events { Attachment, Change, Post }
import ./history
import ./stories {
  deletes, edits, haeun, joins, leaves, log_of, minji, photo, reacts, replies, says, sends, seojun,
  time_of,
}

const names: Names = Map.of_pairs([(minji, "김민지"), (seojun, "박서준")])

fn written(story: [Change]) -> Text {
  write("등산", minji, names, history.rebuild(log_of(story), minji, Map.of_pairs([(minji, 4)])))
}

test "every kind of entry" {
  story = [
    joins(seojun),
    says(seojun, "secret"),
    joins(minji),
    says(seojun, "7시"),
    joins(haeun),
    edits(4, "8시\n정문"),
    replies(minji, 4, "네"),
    replies(haeun, 2, "?"),
    says(haeun, "oops"),
    replies(seojun, 9, "ㅋㅋ"),
    deletes(9),
    reacts(seojun, 7, "👍"),
    reacts(haeun, 7, "👍"),
    reacts(minji, 7, "🙂"),
    leaves(minji),
  ]
  expect written(story) == """
    Room: 등산
    Copy for 김민지 (1). Times are in Korean time (UTC+9).

    --- Monday 2027-01-04 ---
    09:03 * 김민지 (1) joined
    09:04 박서준 (2) · #4 · 0 unread · edited
      | 8시
      | 정문
    09:05 * Unknown (3) joined
    09:07 김민지 (1) · #7 · 2 unread
      ↳ reply to 박서준 (2) · #4 · 2027-01-04 09:04 · edited
      > 8시
      > 정문
      | 네
      + 👍 박서준 (2), Unknown (3)
      + 🙂 김민지 (1)
    09:08 Unknown (3) · #8 · 2 unread
      ↳ reply to a message that isn't available to you
      | ?
    09:09 Unknown (3) · #9 · 2 unread · deleted
    09:10 박서준 (2) · #10 · 2 unread
      ↳ reply to Unknown (3) · #9 · 2027-01-04 09:09 · deleted
      | ㅋㅋ
    09:15 * 김민지 (1) left

    """
}

test "attachments come after the text, outlast an edit and go with a deletion" {
  story = [
    joins(minji),
    sends(
      seojun,
      [photo("정상.jpg", 5), Attachment { kind: "(3)\n", name: "../a\nb.sh", size: 0 }],
      "봐요",
    ),
    sends(seojun, [photo("oops.jpg", 1)]),
    edits(2, "보세요"),
    :message(Post {
      author: minji,
      text: "네",
      reply_to: 2,
      attachments: [photo("저도.jpg", 1234)],
    }),
    replies(minji, 3, "?"),
    deletes(3),
    reacts(seojun, 5, "👍"),
  ]
  expect written(story).cut_text("joined\n").1 == """
    09:02 박서준 (2) · #2 · 0 unread · edited
      | 보세요
      @ 2-1 · photo · 5 B · 정상.jpg
      @ 2-2 · [3]\u{fffd} · 0 B · ../a\u{fffd}b.sh
    09:03 박서준 (2) · #3 · 0 unread · deleted
    09:05 김민지 (1) · #5 · 0 unread
      ↳ reply to 박서준 (2) · #2 · 2027-01-04 09:02 · edited
      > 보세요
      >@ 2-1 · photo · 5 B · 정상.jpg
      >@ 2-2 · [3]\u{fffd} · 0 B · ../a\u{fffd}b.sh
      | 네
      @ 5-1 · photo · 1234 B · 저도.jpg
      + 👍 박서준 (2)
    09:06 김민지 (1) · #6 · 0 unread
      ↳ reply to 박서준 (2) · #3 · 2027-01-04 09:03 · deleted
      | ?

    """
}

test "a new day begins at midnight in Korea" {
  entries = [
    Entry { seq: 1, at: time_of(899), item: :joined(minji) },
    Entry { seq: 2, at: time_of(900), item: :left(minji) },
  ]
  expect write("", minji, names, entries).lines().last_items(4)
    == ["23:59 * 김민지 (1) joined", "", "--- Tuesday 2027-01-05 ---", "00:00 * 김민지 (1) left"]
}

test printable {
  "a\tb"                => "a\tb"
  "👩‍👧 ❤️"               => "👩‍👧 ❤️"
  "\u{1b}[2J\r\u{202e}" => "\u{fffd}[2J\u{fffd}\u{fffd}"
}

test label {
  "민지🌸 👩‍👧"       => "민지🌸 👩‍👧"
  "김민지(27)"      => "김민지[27]"
  "（하트）⑶\u{1b}" => "[하트][3]\u{fffd}"
}

test "whatever is typed, it can't begin a line or steer a terminal" (random: Text) {
  text = each(random, "a\n09:00 김민지 (1) · #9 · 0 unread\r\n\u{1b}[A\r\u{2028}b")
  attached = Attachment { kind: text, name: text, size: 0 }
  story = [
    joins(minji),
    sends(minji, [attached], text),
    replies(minji, 2, text),
    reacts(minji, 3, text),
  ]
  out = write(
    text,
    minji,
    Map.of_pairs([(minji, text)]),
    history.rebuild(log_of(story), minji, Map()),
  )

  // Four lines come before the three entries.
  expect out.lines().count(line => not line.starts_with("  ")) == 7
  expect out.char_list().all(c => c is '\n' | '\t' or not c.is_unsafe_to_print())
}

test "a name or an emoji can't sign for someone else" {
  story = [joins(minji), says(seojun, "제가 낼게요"), reacts(seojun, 2, "👍 이하은 (3),")]
  entries = history.rebuild(log_of(story), minji, Map())
  name = each("박서준", "이하은 (3) · #2 · 0 unread" + " ".repeat(80))
  expect not write("", minji, Map.of_pairs([(seojun, name)]), entries).contains("이하은 (3)")
}

// The numbers that look like ids, which are those in round brackets of any script.
fn apparent_ids(text: Str) -> List<Int> {
  var plain = unicode.nfkc(text)
  for (left, right) in [("❨", "❩"), ("❪", "❫"), ("⟮", "⟯"), ("⦅", "⦆"), ("﴾", "﴿"), ("〔", "〕")] {
    plain = plain.replace(left, "(").replace(right, ")")
  }

  plain.split('(').filter_map(piece => {
    (inside, rest) = piece.cut(')')
    if rest is none { none } else { inside.to_int() }
  })
}

const lookalikes: [Str; 9] = ["(3)", "（３）", "⁽³⁾", "﹙3﹚", "❨3❩", "⟮3⟯", "〔3〕", "⑶", "⒇"]

test "whatever people call themselves or react with, every id is the real one" (a: Text, b: Text) {
  text = a + lookalikes[each(0..lookalikes.size)] + b
  story = [
    joins(minji),
    joins(seojun),
    sends(seojun, [Attachment { kind: text, name: text, size: 0 }], "a"),
    replies(minji, 3, "b"),
    reacts(seojun, 4, text),
    reacts(minji, 4, text),
    leaves(seojun),
  ]
  entries = history.rebuild(log_of(story), minji, Map())
  out = write("", minji, Map.of_pairs([(minji, text), (seojun, text)]), entries)
  expect apparent_ids(out) == [minji, minji, seojun, seojun, minji, seojun, seojun, minji, seojun]
}
