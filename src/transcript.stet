// Writes a member's history as text for a person to read.
//
// Each line of a message goes behind a mark of ours, so that nothing typed in the chat can begin a
// line and pass for another entry. Names aren't unique, so each is followed by its owner's id,
// in round brackets that no name or emoji can have.
import printf
import time
import unicode
import ./attachments { FileId }
import ./events { Attachment, Person, Seq }
import ./history { Body, Emote, Entry, Quote }
import ./pages { SentAt }

pub type Names = Map<Person, Text>

// Korea has had no summer time since 1988.
const korean_offset = 9h

const weekdays: [Str; 7] = [
  "Monday", "Tuesday", "Wednesday", "Thursday", "Friday", "Saturday", "Sunday",
]

pub fn korean_midnight(date: time.Date) -> Moment { date.start_of_day() - korean_offset }

// The first moment that's after this day in Korea. The last day of 9999 has one, but no next date.
pub fn korean_day_end(date: time.Date) -> Moment {
  // What comes before it is just what a transcript would date on that day or earlier.
  claim every at: SentAt { (at < result) == (korean_date(at) <= date) }

  korean_midnight(date) + 24h
}

fn korean_date(at: Moment) -> time.Date { time.date(at + korean_offset) }

fn korean_time(at: Moment) -> Text {
  claim not result.has('\n')

  clock = time.time_of_day(at + korean_offset)
  "{clock.hour.zero_pad(2)}:{clock.minute.zero_pad(2)}"
}

// This has no ASCII control character, such as an escape, apart from tabs and line feeds.
spec fn is_plain(text: [u8]) -> Bool {
  every byte in text { byte is '\t' | '\n' or (byte >= ' ' and byte != 127) }
}

// Every line that begins after byte `from` is indented, so it can't be the start of an entry.
spec fn is_indented_after(text: [u8], from: Size) -> Bool {
  every i in from + 1..text.size {
    if text[i - 1] == '\n' { text[i] == ' ' }
  }
}

// `text` is `earlier`, followed only by indented lines.
spec fn adds_indented(earlier: [u8], text: [u8]) -> Bool {
  earlier.is_prefix_of(text) and every i in earlier.size..text.size {
    if i == earlier.size or text[i - 1] == '\n' { text[i] == ' ' }
  }
}

// Replaces whatever could break a line or steer a terminal. Tabs do neither.
fn printable(text: Str) -> Text {
  claim is_plain(result) and not result.has('\n')

  text.split('\t').map(piece => printf.replace_control_chars(piece)).join("\t")
}

// A name or an emoji shares its line with ids, so its brackets, of any script, are made square.
fn label(text: Str) -> Text {
  claim is_plain(result) and not result.has('\n')

  var squared = ""
  for c in text.chars {
    match unicode.category(c) {
      :open_punctuation => squared.push('[')
      :close_punctuation => squared.push(']')
      _ if c is '⑴'..='⒇' => squared.add("[{Int(c) - Int('⑴') + 1}]")
      else => squared.push_char(c)
    }
  }

  printable(squared)
}

fn name_of(names: Names, person: Person) -> Text {
  claim is_plain(result) and not result.has('\n')

  "{label(names.get(person) else "Unknown")} ({person})"
}

table remark(body: Body) -> Str {
  :original(_) => ""
  :edited(_)   => " · edited"
  :deleted     => " · deleted"
}

fn add_body(edit out: Text, mark: Str, body: Body) {
  claim if not mark.has('\n') { adds_indented(old out, out) }
  claim if is_plain(old out) and is_plain(mark) { is_plain(out) }

  match body {
    :original(text) | :edited(text) => for line in text.lines() {
      out.add("  {mark} {printable(line)}\n")
    }
    :deleted => {}
  }
}

fn add_attachments(
  edit out: Text,
  mark: Str,
  message: Seq,
  attachments: [Attachment],
  expired: Set<FileId>,
) {
  claim if not mark.has('\n') { adds_indented(old out, out) }
  claim if is_plain(old out) and is_plain(mark) { is_plain(out) }

  for i, file in attachments {
    size = if expired.has(FileId { message, number: i + 1 }) { "expired" } else { "{file.size} B" }
    out.add("  {mark} {message}-{i + 1} · {label(file.kind)} · {size} · {label(file.name)}\n")
  }
}

fn add_quote(edit out: Text, quote: Quote, names: Names, expired: Set<FileId>) {
  claim adds_indented(old out, out)
  claim if is_plain(old out) { is_plain(out) }

  match quote {
    :of(seq, said) => {
      sent = "{korean_date(said.at)} {korean_time(said.at)}"
      out.add("  ↳ reply to {name_of(names, said.author)} · #{seq} · {sent}{remark(said.body)}\n")
      add_body(edit out, ">", said.body)
      add_attachments(edit out, ">@", seq, said.attachments, expired)
    }
    :unavailable => out.add("  ↳ reply to a message that isn't available to you\n")
  }
}

fn add_reactions(edit out: Text, reactions: [Emote], names: Names) {
  claim adds_indented(old out, out)
  claim if is_plain(old out) { is_plain(out) }

  for emoji, emotes in reactions.group_by(emote => emote.emoji) {
    people = emotes.map(emote => name_of(names, emote.person)).join(", ")
    out.add("  + {label(emoji)} {people}\n")
  }
}

fn add_entry(edit out: Text, entry: Entry, names: Names, expired: Set<FileId>) {
  // Whatever was typed, an entry's own first line is the only one that isn't indented.
  claim is_indented_after(out, old out.size)
  claim if is_plain(old out) { is_plain(out) }

  out.add("{korean_time(entry.at)} ")
  match entry.item {
    :joined(person) => out.add("* {name_of(names, person)} joined\n")
    :left(person) => out.add("* {name_of(names, person)} left\n")
    :message(message) => {
      author = name_of(names, message.author)
      out.add("{author} · #{entry.seq} · {message.unread} unread{remark(message.body)}\n")
      if message.quote is some(quote) { add_quote(edit out, quote, names, expired) }
      add_body(edit out, "|", message.body)
      add_attachments(edit out, "@", entry.seq, message.attachments, expired)
      add_reactions(edit out, message.reactions, names)
    }
  }
}

// What a former member is shown in place of the room's title.
pub fn withheld_title(room_name: Str) -> Text {
  "{room_name} (the title is left out, because you are no longer in it)"
}

pub fn write(
  title: Str,
  member: Person,
  names: Names,
  entries: [Entry],
  since: time.Date? = none,
  until: time.Date? = none,
  expired: Set<FileId> = Set(),
) -> Text {
  // Nothing that was typed can put an escape or a carriage return in the transcript.
  claim is_plain(result)

  // Nor can the title or the member's name add a line above the entries.
  claim if entries.is_empty() {
    result.bytes.count_of('\n')
      == (if since is none { 2 } else { 3 }) + (if until is none { 0 } else { 1 })
  }

  var out = "Room: {printable(title)}\n"
  out.add("Copy for {name_of(names, member)}. Times are in Korean time (UTC+9).\n")
  if since is some(date) { out.add("Anything before {date} is left out.\n") }
  if until is some(date) { out.add("Anything after {date} is left out.\n") }

  var last_date: time.Date? = none
  for entry in entries {
    date = korean_date(entry.at)
    if last_date != date { out.add("\n--- {weekdays[date.weekday() - 1]} {date} ---\n") }
    last_date = date
    add_entry(edit out, entry, names, expired)
  }

  out
}
