// Which files a transcript lists, and what they're called in a member's folder.
import unicode
import ./events { Attachment, Seq }
import ./history { Entry }

// The Nth attachment of a message, counted from 1.
pub data FileId { message: Seq, number: Int }

pub type Listing = Map<FileId, Attachment>

fn add_all(edit listing: Listing, message: Seq, attachments: [Attachment]) {
  for i, attachment in attachments { listing[FileId { message, number: i + 1 }] = attachment }
}

// Returns the attachments of these entries and of their quotations, once each.
pub fn listed_in(entries: [Entry]) -> Listing {
  var listing = Listing()
  for entry in entries {
    :message(message) = entry.item else continue
    if message.quote is some(:of(quoted, said)) { add_all(edit listing, quoted, said.attachments) }
    add_all(edit listing, entry.seq, message.attachments)
  }

  listing
}

const max_name_chars = 50

fn may_be_in_name(c: Char) -> Bool {
  c is '.' | '-'
    or unicode.is_letter(c)
    or unicode.category(c) is :decimal_number | :letter_number | :other_number
}

// The end of the sender's name is kept, since that has the extension.
pub fn file_name(id: FileId, given: Str) -> Text {
  var ending = ""
  for c in given.char_list().last_items(max_name_chars) {
    ending.push_char(if may_be_in_name(c) { c } else { '_' })
  }

  "{id.message}-{id.number}-{ending}"
}
