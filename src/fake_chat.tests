// The two servers of API.md, with one room.
import format
import json
import server/scenarios { FakeResponse, PeerRequest, Peers }
import ./events { Change, Event, Post, Revision }
import ./pages { Page, Record }
import ./servers { Profile, Room }

pub shared type FakeChat {
  pub room: FakeRoom = FakeRoom {},
  pub storage: Storage = Storage {},
  pub holdings: Map<Text, Holding> = Map(),  // By SEQ-N. Any other file is on both servers.
  pub faults: Faults = Faults {},
  pub traffic: Traffic = Traffic {},
}

// What has happened in the room, and what will happen during an export.
pub data FakeRoom {
  name: Text = "hike",
  title: Text = "등산",
  people: List<Profile> = [],
  events: List<Event> = [],
  upcoming: List<Event> = [],               // One of these happens after each request.
  during: Map<Text, List<Change>> = Map(),  // What happens while each file is sent, by SEQ-N.
}

// Which server has each event, and how they're paged.
pub data Storage {
  page_size: Int = 3,
  dropped: Int = 0,  // The recent server no longer has this many of the oldest events.
  overlap: Int = 2,  // The archive has those, and this many more.
  drift: Int = 1,    // This many more are dropped after each request.
  spill: Int = 0,    // A page also has up to this many events from `before` on.
}

pub type Holding = only_on(Text) | lost | expired | with_size(Int)

// What a test sets to make the servers go wrong.
pub data Faults {
  is_closing: Bool = false,           // The room is removed once a page has been asked for.
  rewind_after_page: Int? = none,     // The `last_seq` to give once a page has been asked for.
  rewind_after_file: Int? = none,     // The `last_seq` to give once a file has been asked for.
  other_log: List<Event>? = none,     // Requests for originals are answered from this.
  new_types: Map<Int, Text> = Map(),  // The leaves with these numbers have another type.
  hold: Hold? = none,                 // It's taken once its request has come.
}

// The next request whose path ends like this is answered 20 seconds late, perhaps with a refusal.
pub data Hold { path_end: Text, status: Int? = none }

// What the servers record of their requests, for a test to read.
pub data Traffic {
  pages: List<PageRequest> = [],
  files_asked: List<Text> = [],      // The SEQ-N of each request for a file.
  files_sent: List<Text> = [],       // The same, for those that got a 200.
  events_by_last_file: Int? = none,  // How many events there were after the last such request.
}

// A request for a page, and how many events there were before the next request.
pub data PageRequest { before: Int, events_by_then: Int }

// Each file's bytes are different, and aren't UTF-8.
pub fn contents(id: Str, size: Int) -> List<u8> {
  List.filled_by(size, i => 255 - id.bytes[i % id.size])
}

pub FakeChat is Peers {
  fn respond(edit self, request: PeerRequest) -> FakeResponse {
    expect request.header("authorization") == "Bearer {request.peer}-token"

    response = match request.route {
      ["GET", "rooms", name] if name == @room.name and request.peer == "recent" => @answer_room()
      ["GET", "rooms", name, "events"] if name == @room.name => @answer_page(request)
      ["GET", "rooms", name, "attachments", seq, n] if name == @room.name =>
        @answer_file(request, seq, n)
      else => FakeResponse { status: 404 }
    }

    @move_on()
    if request.query.get("before")?.to_int() is some(before) {
      @traffic.pages.push(PageRequest { before, events_by_then: @room.events.size })
    }

    if request.route.has("attachments") { @traffic.events_by_last_file = @room.events.size }
    if @faults.hold is some(hold) and request.route.join("/").ends_with(hold.path_end) {
      status = hold.status else response.status
      @faults.hold = none
      return FakeResponse { ..response, status, delay_ms: 20_000 }
    }

    response
  }
}

fn FakeChat.answer_room(self) -> FakeResponse {
  var last_seq: Int = @room.events.size
  if not @traffic.pages.is_empty() {
    if @faults.is_closing { return FakeResponse { status: 404 } }
    last_seq = @faults.rewind_after_page else last_seq
  }

  if not @traffic.files_asked.is_empty() { last_seq = @faults.rewind_after_file else last_seq }
  FakeResponse { body: json.encode(Room { title: @room.title, last_seq, people: @room.people }) }
}

fn FakeChat.answer_page(self, request: PeerRequest) -> FakeResponse {
  is_for_originals = request.query.has("messages")
  log = if is_for_originals { @faults.other_log else @room.events } else { @room.events }
  FakeResponse { body: encode(page(log, @faults.new_types, @storage, request), @faults.new_types) }
}

fn FakeChat.answer_file(edit self, request: PeerRequest, seq: Str, n: Str) -> FakeResponse {
  id = "{seq}-{n}"
  response = file_response(id, size_of(@room.events, seq, n), @holdings.get(id), request.peer)
  @traffic.files_asked.push(id)
  if response.status == 200 { @traffic.files_sent.push(id) }
  for change in @room.during.swap_remove(id) else [] {
    @room.events.push(Event { seq: @room.events.size + 1, at: request.at, change })
  }

  response
}

// After each request, more of the log moves to the archive, and the next event happens.
fn FakeChat.move_on(edit self) {
  @storage.dropped = min(@storage.dropped + @storage.drift, @room.events.size)
  if not @room.upcoming.is_empty() {
    @room.events.push(Event { ..@room.upcoming.remove(0), seq: @room.events.size + 1 })
  }
}

fn size_of(log: [Event], seq: Str, n: Str) -> Int {
  (some(message), some(number)) = (seq.to_int(), n.to_int()) else panic("they're numbers")
  :message(post) = log[message - 1].change else panic("only a message has files")
  post.attachments[number - 1].size
}

// Both servers go on holding a deleted message's files.
fn file_response(id: Str, size: Int, holding: Holding?, server: Str) -> FakeResponse {
  match holding {
    some(:only_on(holder)) if holder != server => FakeResponse { status: 404 }
    some(:lost) => FakeResponse { status: 404 }
    some(:expired) => FakeResponse { status: 410 }
    some(:with_size(wrong)) => FakeResponse { binary_body: contents(id, wrong) }
    some(:only_on(_)) | none => FakeResponse { binary_body: contents(id, size) }
  }
}

// A Page can't hold an unknown type, so each is patched into the JSON as text, over a leave's. That
// relies on `json.encode` writing a record's `seq` straight after its `type`, and fails if it
// doesn't.
fn encode(page: Page, new_types: Map<Int, Text>) -> Text {
  var text = json.encode(page)
  for record in page.events {
    new_type = new_types.get(record.seq) else continue
    next_field = ",\"seq\":{record.seq},"
    expect text.contains(`"leave"` + next_field)
    text = text.replace(`"leave"` + next_field, json.encode(new_type) + next_field)
  }

  text
}

fn page(log: [Event], new_types: Map<Int, Text>, storage: Storage, request: PeerRequest) -> Page {
  before = request.query["before"].to_int() else panic("`before` is a number")
  is_recent = request.peer == "recent"
  oldest = if is_recent { storage.dropped + 1 } else { 1 }
  newest = if is_recent { log.size } else { storage.dropped + storage.overlap }
  if not (oldest <= before - 1 <= newest) { return Page { from: before, events: [] } }

  from = max(oldest, before - storage.page_size)
  last = min(before - 1 + storage.spill, min(newest, log.size))
  wanted = log[from - 1..last].reversed()
    .filter(event => is_wanted(event, new_types.has(event.seq), request))
  records = wanted.map(event => {
    change = if is_recent { without_deleted_text(log, event) } else { event.change }
    Record { seq: event.seq, at: event.at, change: format.Flat(change) }
  })

  Page { from, events: records }
}

fn is_wanted(event: Event, is_unknown: Bool, request: PeerRequest) -> Bool {
  if request.query.get("only") == "membership" {
    return is_unknown or event.change is :join(_) | :leave(_)
  }

  messages = (request.query.get("messages") else return true).split(',').list()
  expect messages.size <= 100

  match event.change {
    :message(_) => messages.has("{event.seq}")
    :revise(revision) => messages.has("{revision.message}")
    :delete(deletion) => messages.has("{deletion.message}")
    else => false
  }
}

// Only the recent server erases text. The archive keeps it for ever.
fn without_deleted_text(log: [Event], event: Event) -> Change {
  match event.change {
    :message(post) if is_deleted(log, event.seq) => :message(Post { ..post, text: none })
    :revise(revision) if is_deleted(log, revision.message) => {
      :revise(Revision { ..revision, text: none })
    }
    else => event.change
  }
}

fn is_deleted(log: [Event], message: Int) -> Bool {
  log.any(event => event.change is :delete(deletion) and deletion.message == message)
}
