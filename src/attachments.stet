// Which files a transcript lists, and what they're called in a member's folder.
import unicode
import ./events { Attachment, Seq }
import ./history { Entry }

// The Nth attachment of a message, counted from 1.
pub data FileId { message: Seq, number: Int }

pub type Listing = Map<FileId, Attachment>

spec fn is_among(message: Seq, attachments: [Attachment], id: FileId, file: Attachment) -> Bool {
  id.message == message and attachments.get(id.number - 1) == file
}

spec fn lists(entry: Entry, id: FileId, file: Attachment) -> Bool {
  entry.item is :message(message)
    and (is_among(entry.seq, message.attachments, id, file)
      or (message.quote is some(:of(quoted, said))
        and is_among(quoted, said.attachments, id, file)))
}

// One of these entries has a line for the file, of its own or in a quotation.
pub spec fn is_listed_in(entries: [Entry], id: FileId, file: Attachment) -> Bool {
  any entry in entries { lists(entry, id, file) }
}

fn add_all(edit listing: Listing, message: Seq, attachments: [Attachment]) {
  claim every id, file in listing {
    (old listing).get(id) == file or is_among(message, attachments, id, file)
  }

  claim every id: FileId {
    if (old listing).has(id) or (id.message == message and 1 <= id.number <= attachments.size) {
      listing.has(id)
    }
  }

  for i, attachment in attachments { listing[FileId { message, number: i + 1 }] = attachment }
}

// Returns the attachments of these entries and of their quotations, once each.
pub fn listed_in(entries: [Entry]) -> Listing {
  claim every id, file in result { is_listed_in(entries, id, file) }
  claim every id: FileId {
    every file: Attachment {
      if is_listed_in(entries, id, file) { result.has(id) }
    }
  }

  var listing = Listing()
  for entry in entries {
    :message(message) = entry.item else continue
    if message.quote is some(:of(quoted, said)) { add_all(edit listing, quoted, said.attachments) }
    add_all(edit listing, entry.seq, message.attachments)
  }

  listing
}

const max_name_chars = 50

fn may_be_in_name(c: Char) -> Bool {
  c is '.' | '-'
    or unicode.is_letter(c)
    or unicode.category(c) is :decimal_number | :letter_number | :other_number
}

// The end of the sender's name is kept, since that has the extension.
pub fn file_name(id: FileId, given: Str) -> Text {
  // It's a single name, so it can't lead out of the folder, and it isn't the transcript's.
  claim not result.has('/') and not result.has('\\') and not result.has(0)
  claim result.size > 0 and result[0].is_digit()
  claim result.starts_with("{id.message}-{id.number}-")

  var ending = ""
  for c in given.char_list().last_items(max_name_chars) {
    ending.push_char(if may_be_in_name(c) { c } else { '_' })
  }

  "{id.message}-{id.number}-{ending}"
}

// No name that someone gives a file can make it replace another.
pub proof fn names_differ(a: FileId, a_given: Str, b: FileId, b_given: Str) {
  require a.number >= 1, b.number >= 1
  claim if a != b { file_name(a, a_given) != file_name(b, b_given) }
}
