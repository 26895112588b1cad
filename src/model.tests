// A slow, plain version of the whole transcript, which searches the log afresh for every answer. It
// must call nothing of the program's. Its texts and names have to be single, printable lines.
import time
import ./events { Event, Person, Seq }
import ./servers { Profile }

// The first and last days that count, such as "2027-01-04".
pub data Dates { since: Text? = none, until: Text? = none }

// `log` is the room when the export began, and `later` is what happened while that was fetched.
// `expired` has the SEQ-N of each file that gets a 410.
pub data Model {
  log: List<Event>,
  later: List<Event>,
  people: List<Profile>,
  member: Person,
  expired: List<Text> = [],
  dates: Dates = Dates {},
}

fn Model.was_in(self, person: Person, seq: Seq) -> Bool {
  earlier = @log[..seq - 1]
  joined = earlier.find_last_where(event => event.change is :join(v) and v.person == person)
  left = earlier.find_last_where(event => event.change is :leave(v) and v.person == person)
  (joined else -1) > (left else -1)
}

fn Model.witnessed(self) -> List<Event> { @log.filter(event => @was_in(@member, event.seq)) }

fn Model.counts(self, event: Event) -> Bool {
  not (@dates.until is some(last) and day(event) > last)
}

fn Model.is_deleted(self, seq: Seq) -> Bool {
  (@log + @later).any(event => event.change is :delete(deletion) and deletion.message == seq)
}

fn Model.profile(self, person: Person) -> Profile {
  @people.first_where(profile => profile.id == person)
    else Profile { id: person, name: "Unknown", last_read: 0 }
}

fn Model.name(self, person: Person) -> Text { "{@profile(person).name} ({person})" }

fn Model.everyone(self) -> List<Person> {
  joiners = @log.filter_map(event => if event.change is :join(visit) { visit.person } else { none })
  Set.of(joiners).keys()
}

fn line_of(mark: Str, text: Text?) -> Text {
  if text == "" { "" } else { "  {mark} {text else ""}\n" }
}

// The end of a message's heading, its text behind `mark`, and its attachments behind `file_mark`.
fn Model.wording(self, seq: Seq, mark: Str, file_mark: Str) -> Text {
  if @is_deleted(seq) { return " · deleted\n" }
  var wording = "", files = ""
  for event in @witnessed() {
    if event.change is :message(post) and event.seq == seq {
      wording = "\n" + line_of(mark, post.text)
      for n in 1..=post.attachments.size {
        file = post.attachments[n - 1]
        size = if @expired.has("{seq}-{n}") { "expired" } else { "{file.size} B" }
        files.add("  {file_mark} {seq}-{n} · {file.kind} · {size} · {file.name}\n")
      }
    } else if event.change is :revise(revision) and revision.message == seq and event.seq > seq {
      if @counts(event) { wording = " · edited\n" + line_of(mark, revision.text) }
    }
  }

  wording + files
}

fn Model.quote(self, seq: Seq) -> Text {
  for event in @witnessed() {
    if event.seq == seq and event.change is :message(post) {
      sent = "{day(event)} {minute(event)}"
      return "  ↳ reply to {@name(post.author)} · #{seq} · {sent}{@wording(seq, ">", ">@")}"
    }
  }

  "  ↳ reply to a message that isn't available to you\n"
}

fn Model.reactions(self, seq: Seq) -> Text {
  made = @witnessed().filter(event => @counts(event)).filter_map(event => {
    if event.change is :reaction(reaction) and reaction.message == seq { reaction } else { none }
  })

  var names_by_emoji = Map<Text, List<Text>>()
  for i, reaction in made {
    is_latest = not made[i + 1..].any(later => later.person == reaction.person)
    if is_latest and reaction.emoji is some(emoji) {
      names_by_emoji.get_or_insert(emoji, []).push(@name(reaction.person))
    }
  }

  names_by_emoji.map((emoji, names) => "  + {emoji} {names.join(", ")}\n").join("")
}

fn Model.entry(self, event: Event) -> Text? {
  is_seen = @was_in(@member, event.seq)
  match event.change {
    :join(visit) if is_seen or visit.person == @member => "* {@name(visit.person)} joined\n"
    :leave(visit) if is_seen => "* {@name(visit.person)} left\n"
    :message(post) if is_seen => {
      unread = @everyone().count(other => {
        other != post.author and @was_in(other, event.seq) and @profile(other).last_read < event.seq
      })

      heading = "{@name(post.author)} · #{event.seq} · {unread} unread"
      wording = @wording(event.seq, "|", "@")
      if @is_deleted(event.seq) { return heading + wording }

      (remark, text) = wording.cut('\n')
      quote = if post.reply_to is some(original) { @quote(original) } else { "" }
      "{heading}{remark}\n{quote}{text else ""}{@reactions(event.seq)}"
    }
    else => none
  }
}

pub fn day(event: Event) -> Text { time.format(event.at + 9h)[..10] }
fn minute(event: Event) -> Text { time.format(event.at + 9h)[11..16] }

pub fn Model.is_still_in(self) -> Bool { @was_in(@member, @log.size + 1) }

// The transcript's entries, without its heading or the lines between days.
pub fn Model.entries(self) -> Text {
  var out = ""
  for event in @log {
    if @dates.since is some(first) and day(event) < first { continue }
    if @counts(event) and @entry(event) is some(entry) { out.add("{minute(event)} {entry}") }
  }

  out
}
