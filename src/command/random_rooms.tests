// The whole command on random rooms, mostly against the plain model.
import random
import server/scenarios { CommandResult, Peers, read_file, run_command }
import ../events { Change, Person, Post }
import ../fake_chat { FakeChat, Holding, Storage, contents }
import ../main { with_room }
import ../model { Dates, Model }
import ../stories {
  deletes, edits, joins, leaves, minji, numbered, photo, reacts, replies, says, sends,
}
import ./disk { Files, bundle_command, files_at, names_left }

with scenarios
with Peers = FakeChat {}

// A story has this many events before the export begins, and this many in all.
const past_events = 60
const all_events = 90

// Each text is different, and most events are about a recent message, so that they often collide.
fn random_change(edit rng: random.Rng, seq: Int) -> Change {
  person = 1 + rng.below(3)
  target = max(1, seq - 1 - rng.below(if rng.below(2) == 0 { 4 } else { seq }))
  photos = List.filled_by(1 + rng.below(2), _ => photo("{rng.below(2)}.jpg", rng.below(12)))
  match rng.below(14) {
    0..=1 => joins(person)
    2 => leaves(person)
    3..=4 => says(person, "text {seq}")
    5 => sends(person, photos, if rng.below(2) == 0 { "" } else { "caption {seq}" })
    6..=7 => replies(person, target, "reply {seq}")
    8 => :message(Post {
      author: person,
      text: "reply {seq}",
      reply_to: target,
      attachments: photos,
    })
    9..=10 => edits(target, "edit {seq}")
    11 => deletes(target)
    else => reacts(person, target, if rng.below(4) == 0 { none } else { "e{rng.below(2)}" })
  }
}

fn random_story(edit rng: random.Rng, opening: [Change] = []) -> List<Change> {
  var story: List<Change> = copy opening
  for seq in opening.size + 1..=all_events { story.push(random_change(edit rng, seq)) }
  story
}

// Spreads the story's past over about 12 days, with the rest to come. In half of the rooms, each
// event's clock is wrong by up to a day.
fn start_room(edit rng: random.Rng, story: [Change]) {
  Peers.room.events = numbered(story)
  skew = if rng.below(2) == 0 { 0h } else { 1h }
  for i in 0..story.size {
    Peers.room.events[i].at += 5h * i + skew * (rng.below(49) - 24)
  }

  Peers.room.upcoming = Peers.room.events.split_off(past_events)
  Peers.traffic.pages = []
  Peers.storage = Storage {
    page_size: 1 + rng.below(9),
    dropped: rng.below(past_events + 1),
    overlap: rng.below(5),
    drift: rng.below(4),
    spill: rng.below(4),
  }
}

// Puts each file somewhere, and has some messages deleted while files are being sent.
fn scatter_files(edit rng: random.Rng) {
  holdings: [Holding] = [:only_on("recent"), :only_on("archive"), :only_on("archive"), :expired]
  for event in copy Peers.room.events {
    :message(post) = event.change else continue
    for n in 1..=post.attachments.size {
      id = "{event.seq}-{n}"
      if rng.below(5) > 0 { Peers.holdings[id] = holdings[rng.below(holdings.size)] }
      if rng.below(3) == 0 {
        Peers.room.during[id] = [deletes(max(1, event.seq - 2 + rng.below(6)))]
      }
    }
  }
}

fn random_day(edit rng: random.Rng) -> Text { model.day(Peers.room.events[rng.below(past_events)]) }

// Half of the time there's an `until`, which is never before `since`.
fn random_dates(edit rng: random.Rng, has_since: Bool) -> Dates {
  since: Text? = if has_since { random_day(edit rng) } else { none }
  if rng.below(2) == 0 { return Dates { since } }
  day = random_day(edit rng)
  Dates { since, until: if since is some(first) and day < first { first } else { day } }
}

fn date_options(dates: Dates) -> Text {
  var options = ""
  if dates.since is some(day) { options.add(" --since {day}") }
  if dates.until is some(day) { options.add(" --until {day}") }
  options
}

// The model of the export that has just run. Deletions count until the last page of the room's past
// was sent.
fn model_of_export(member: Person, dates: Dates = Dates {}) -> Model {
  last_page = Peers.traffic.pages.last_where(page => page.before <= past_events + 1)
    else panic("it read a page")
  Model {
    log: Peers.room.events[..past_events],
    later: Peers.room.events[past_events..last_page.events_by_then],
    people: Peers.room.people,
    member,
    expired: Peers.holdings.keys().filter(id => Peers.holdings[id] is :expired),
    dates,
  }
}

fn entries_in(transcript: Str) -> Text {
  lines = transcript.lines().filter(line => line.starts_with("  ") or line.get(2) == ':')
  lines.map(line => "{line}\n").join("")
}

// The SEQ-N, size and name on each attachment's line.
fn attachment_lines(entries: Str) -> List<(Text, Text, Text)> {
  entries.lines().filter_map(line => {
    listed = try (line.strip_prefix("  @ ") else line.strip_prefix("  >@ "))
    fields = listed.split_text(" · ").list()
    (copy fields[0], copy fields[2], copy fields[3])
  })
}

test "the transcript matches a plain model, for any room and any way of storing it" (seed: u64) {
  var rng = random.new(seed)
  story = random_story(edit rng)

  with_room(story, () => {
    for i in 0..3 { Peers.room.people[i].last_read = rng.below(past_events + 1) }
    if rng.below(2) == 0 { _ = Peers.room.people.remove(rng.below(3)) }
    for member in 1..=3 {
      start_room(edit rng, story)
      dates = random_dates(edit rng, has_since: rng.below(2) == 0)
      run = run_command("hike --member {member}" + date_options(dates))
      expect entries_in(run.stdout) == model_of_export(member, dates).entries()
      expect run.exit_code == if story[..past_events].has(joins(member)) { 0 } else { 1 }
    }
  })
}

test "a bundle has just the files that a plain model lists, for any room" (seed: u64) {
  var rng = random.new(seed)
  story = random_story(edit rng, [joins(minji)])

  with_room(story, () => {
    start_room(edit rng, story)
    scatter_files(edit rng)
    dates = random_dates(edit rng, has_since: rng.below(2) == 0)
    expect run_command(bundle_command + date_options(dates)) == CommandResult {}

    // Only what the member could see is requested, and nothing is downloaded twice.
    at_first = model_of_export(minji, dates)
    visible = attachment_lines(at_first.entries()).map(line => line.0)
    expect Set.of(Peers.traffic.files_asked) == Set.of(visible)
    expect Set.of(Peers.traffic.files_sent).size == Peers.traffic.files_sent.size

    // Deletions count until the last file has been sent.
    var at_last = at_first
    if Peers.traffic.events_by_last_file is some(count) {
      at_last.later = Peers.room.events[past_events..count]
    }

    transcript = read_file("copy/transcript.txt") else panic("there's a transcript")
    expect entries_in(transcript) == at_last.entries()

    var expected: Files = Map.of_pairs([("transcript.txt", copy transcript.bytes)])
    for (id, size, name) in attachment_lines(transcript) {
      if size.trim_suffix(" B").to_int() is some(bytes) {
        expected["{id}-{name}"] = contents(id, bytes)
      }
    }

    expect files_at("copy") == expected
  })
}

test "no option gets anyone a transcript of a room with an event of an unknown type" (seed: u64) {
  var rng = random.new(seed), story = random_story(edit rng)
  odd = 1 + rng.below(past_events)
  story[odd - 1] = leaves(1 + rng.below(3))

  with_room(story, () => {
    names: [Str] = ["kick", "pin", "Leave", "revise", ""]
    Peers.faults.new_types[odd] = names[rng.below(names.size)]

    // Person 4 has never been in the room.
    for member in 1..=4 {
      start_room(edit rng, story)
      dates = date_options(random_dates(edit rng, has_since: rng.below(3) > 0))
      outputs: [Str] = ["", "--out copy.txt", "--bundle copy"]
      run = run_command("hike --member {member}{dates} {outputs[rng.below(outputs.size)]}")
      expect run.exit_code == 3 and run.stdout == "" and run.stderr.contains("type")
      expect names_left().is_empty()
    }
  })
}

test "a title is for those in the room, and changes nothing for the others" (
  seed: u64,
  title: Text,
) {
  var rng = random.new(seed)
  story = random_story(edit rng)

  with_room(story, () => {
    member = 1 + rng.below(3)
    since: Text? = if rng.below(2) == 0 { none } else { "2027-01-{10 + rng.below(10)}" }
    copies = ["등산", title].map(called => {
      var same_rng = random.new(seed)
      start_room(edit same_rng, story)
      Peers.room.title = called
      run_command("hike --member {member}" + date_options(Dates { since }))
    })

    if model_of_export(member).is_still_in() {
      expect copies[0].stdout.starts_with("Room: 등산\n")
    } else {
      expect copies[0] == copies[1]
    }
  })
}
