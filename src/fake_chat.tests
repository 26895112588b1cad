// The two servers of API.md, with one room.
import format
import json
import server/scenarios { FakeResponse, PeerRequest, Peers }
import ./events { Change, Event, Post, Revision }
import ./pages { Page, Record }
import ./servers { Profile, Room }

pub data Storage {
  page_size: Int = 3,
  dropped: Int = 0,  // The recent server no longer has this many of the oldest events.
  overlap: Int = 2,  // The archive has those, and this many more.
  drift: Int = 1,    // This many more are dropped after each request.
  spill: Int = 0,    // A page also has up to this many events from `before` on.
}

pub shared type FakeChat {
  pub name: Text = "hike",
  pub title: Text = "등산",
  pub events: List<Event> = [],
  pub upcoming: List<Event> = [],  // One of these happens after each request.
  pub people: List<Profile> = [],
  pub storage: Storage = Storage {},
  pub is_closing: Bool = false,        // The room is removed once a page has been asked for.
  pub later_last_seq: Int? = none,     // From then on, the room gives this as its last event.
  pub final_last_seq: Int? = none,     // Its last event, once a file has been asked for.
  pub other_log: List<Event>? = none,  // Requests for originals are answered from this.
  pub answered: List<Answered> = [],
  pub files: Map<Text, Holding> = Map(),  // By SEQ-N. Any other file is on both servers.
  pub downloads: List<Text> = [],         // The SEQ-N of each file that was sent.
  pub file_requests: List<Text> = [],
  pub last_seq_after_files: Int? = none,  // How many events there were after the last of those.
  pub during: Map<Text, List<Change>> = Map(),  // What happens while each file is being sent.
  pub new_types: Map<Int, Text> = Map(),  // The leaves with these numbers have another type.
  pub hold: Hold? = none,  // It's taken once its request has come.
}

// The next request whose path ends like this is answered 20 seconds late, perhaps with a refusal.
pub data Hold { path_end: Text, status: Int? = none }

pub type Holding = only_on(Text) | lost | expired | with_size(Int)

// Each file's bytes are different, and aren't UTF-8.
pub fn contents(id: Str, size: Int) -> List<u8> {
  List.filled_by(size, i => 255 - id.bytes[i % id.size])
}

// A request for a page, and how many events there were before the next request.
pub data Answered { before: Int, last_seq: Int }

pub FakeChat is Peers {
  fn respond(edit self, request: PeerRequest) -> FakeResponse {
    expect request.header("authorization") == "Bearer {request.peer}-token"

    is_removed = @is_closing and not @answered.is_empty()
    var last_seq: Int = @events.size
    if not @answered.is_empty() { last_seq = @later_last_seq else last_seq }
    if not @file_requests.is_empty() { last_seq = @final_last_seq else last_seq }
    response = match request.route {
      ["GET", "rooms", name]
        if name == @name and request.peer == "recent" and not is_removed => FakeResponse {
          body: json.encode(Room { title: @title, last_seq, people: @people }),
        }
      ["GET", "rooms", name, "events"] if name == @name => {
        log = if request.query.has("messages") { @other_log else @events } else { @events }
        FakeResponse { body: encode(page(log, @new_types, @storage, request), @new_types) }
      }
      ["GET", "rooms", name, "attachments", seq, n] if name == @name => {
        id = "{seq}-{n}"
        answer = file_response(id, size_of(@events, seq, n), @files.get(id), request.peer)
        @file_requests.push(id)
        if answer.status == 200 { @downloads.push(id) }
        for change in @during.swap_remove(id) else [] {
          @events.push(Event { seq: @events.size + 1, at: request.at, change })
        }

        answer
      }
      else => FakeResponse { status: 404 }
    }

    @storage.dropped = min(@storage.dropped + @storage.drift, @events.size)
    if not @upcoming.is_empty() {
      @events.push(Event { ..@upcoming.remove(0), seq: @events.size + 1 })
    }

    if request.query.get("before")?.to_int() is some(before) {
      @answered.push(Answered { before, last_seq: @events.size })
    }

    if request.route.has("attachments") { @last_seq_after_files = @events.size }
    if @hold is some(hold) and request.route.join("/").ends_with(hold.path_end) {
      status = hold.status else response.status
      @hold = none
      return FakeResponse { ..response, status, delay_ms: 20_000 }
    }

    response
  }
}

fn size_of(log: [Event], seq: Str, n: Str) -> Int {
  (some(message), some(number)) = (seq.to_int(), n.to_int()) else panic("they're numbers")
  :message(post) = log[message - 1].change else panic("only a message has files")
  post.attachments[number - 1].size
}

// Both servers go on holding a deleted message's files.
fn file_response(id: Str, size: Int, holding: Holding?, server: Str) -> FakeResponse {
  match holding {
    some(:only_on(holder)) if holder != server => FakeResponse { status: 404 }
    some(:lost) => FakeResponse { status: 404 }
    some(:expired) => FakeResponse { status: 410 }
    some(:with_size(wrong)) => FakeResponse { binary_body: contents(id, wrong) }
    some(:only_on(_)) | none => FakeResponse { binary_body: contents(id, size) }
  }
}

fn encode(page: Page, new_types: Map<Int, Text>) -> Text {
  var text = json.encode(page)
  for seq, name in new_types {
    text = text.replace(`"leave","seq":` + "{seq},", json.encode(name) + ",\"seq\":{seq},")
  }

  text
}

fn page(log: [Event], new_types: Map<Int, Text>, storage: Storage, request: PeerRequest) -> Page {
  before = request.query["before"].to_int() else panic("`before` is a number")
  is_recent = request.peer == "recent"
  oldest = if is_recent { storage.dropped + 1 } else { 1 }
  newest = if is_recent { log.size } else { storage.dropped + storage.overlap }
  if not (oldest <= before - 1 <= newest) { return Page { from: before, events: [] } }

  from = max(oldest, before - storage.page_size)
  last = min(before - 1 + storage.spill, min(newest, log.size))
  wanted = log[from - 1..last].reversed()
    .filter(event => is_wanted(event, new_types.has(event.seq), request))
  records = wanted.map(event => {
    change = if is_recent { without_deleted_text(log, event) } else { event.change }
    Record { seq: event.seq, at: event.at, change: format.Flat(change) }
  })

  Page { from, events: records }
}

fn is_wanted(event: Event, is_unknown: Bool, request: PeerRequest) -> Bool {
  if request.query.get("only") == "membership" {
    return is_unknown or event.change is :join(_) | :leave(_)
  }

  messages = (request.query.get("messages") else return true).split(',').list()
  expect messages.size <= 100

  match event.change {
    :message(_) => messages.has("{event.seq}")
    :revise(revision) => messages.has("{revision.message}")
    :delete(deletion) => messages.has("{deletion.message}")
    else => false
  }
}

// Only the recent server erases text. The archive keeps it for ever.
fn without_deleted_text(log: [Event], event: Event) -> Change {
  match event.change {
    :message(post) if is_deleted(log, event.seq) => :message(Post { ..post, text: none })
    :revise(revision) if is_deleted(log, revision.message) => {
      :revise(Revision { ..revision, text: none })
    }
    else => event.change
  }
}

fn is_deleted(log: [Event], message: Int) -> Bool {
  log.any(event => event.change is :delete(deletion) and deletion.message == message)
}
