// The recent server and the archive, read together as one log (API.md).
import client
import json { Json }
import system
import tasks
import web
import ./events { Event, Person, Seq }
import ./pages { Cursor, Filter, Page }
import ./whole_log { is_excerpt, is_served }

pub type Servers { recent: web.Client, archive: web.Client }

// Says why part of a room couldn't be fetched.
pub data FetchFailure { message: LogLine }

pub table Source | title: LogLine {
  recent         | "the recent server"
  archive        | "the archive"
}

// Every call only reads, so any that fails can be made again.
pub const retry = web.Retry {
  max_attempts: 5,
  statuses: [429, 500, 502, 503, 504],
  first_delay: 500ms,
}

fn patient(api: web.Client) -> web.Client { web.Client { ..api, timeout: 30s, retry } }

pub fn Servers.from_env() -> Servers {
  Servers {
    recent: patient(web.from_env(url: "RECENT_URL", bearer: "RECENT_TOKEN")),
    archive: patient(web.from_env(url: "ARCHIVE_URL", bearer: "ARCHIVE_TOKEN")),
  }
}

pub fn Servers.client(self, source: Source) -> read web.Client {
  if source is :recent { @recent } else { @archive }
}

// While an event or a file moves to the archive, neither server may have it for a moment. So both
// are asked in five rounds over 15 seconds (API.md), and these are the waits before each round.
const pauses: [Duration; 5] = [0s, 1s, 2s, 4s, 8s]

// Asks each server in turn, beginning with `first`, until one has what's wanted. `ask` returns none
// if that server doesn't, and so does this if neither ever did.
pub fn ask_both<T, E>(first: Source, ask: fn(Source) -> T? fails E) -> T? {
  second: Source = if first is :recent { :archive } else { :recent }
  for pause in pauses {
    if tasks.sleep(pause) is not :woke { fail FetchFailure { message: "interrupted" } }
    for source in [first, second] {
      if ask(source) is some(found) { return found }
    }
  }

  none
}

pub data Room { title: Text, last_seq: LastSeq, people: List<Profile> }
  where Set.of(people.map(profile => profile.id)).size == people.size, "lists someone twice"

pub Room is Json

pub type LastSeq = Int where 0 <= it < 1 << 53
pub data Profile { id: Person, name: Text, last_read: LastSeq }

// A room's name goes into each request's path, and the client won't send one that a server could
// take to point somewhere else. That doesn't depend on the host, so no setting is needed.
pub fn can_send_name(room_name: Str) -> Bool {
  url: Url = "https://server.invalid/rooms/{room_name}"
  client.validate_url(url) catch _ { return false }
  true
}

// This is what `get_json` sends, but with no limit: a room lists everyone who has ever been in it.
const room_request = web.Request {
  headers: [("accept", "application/json")],
  max_body: system.no_limit,
  decompress: true,
  allow_close_delimited: true,
}

// Returns none if there's no such room.
pub fn Servers.room(self, room_name: Str) -> Room? {
  @recent.request("/rooms/{room_name}", room_request).parse_json<Room>() catch e {
    if e.cause is :missing { return none }
    fail FetchFailure { message: "{Source.recent.title}: {e}" }
  }
}

// The matching events from `from` up to the point where reading began, newest first.
pub data Stretch { from: Cursor, events: List<Event> }

pub spec fn Stretch.descends_from(self, before: Int) -> Bool {
  (every event in @events { @from <= event.seq < before })
    and every i in 1..@events.size { @events[i - 1].seq > @events[i].seq }
}

fn Servers.page(self, source: Source, room_name: Str, filter: Filter, before: Cursor) -> Stretch {
  claim every whole: List<Event> {
    if succeeds and is_served(whole) {
      is_excerpt(result.events, whole, filter, result.from, before)
    }
  }

  path: Url = match filter {
    :everything => "/rooms/{room_name}/events?before={before}"
    :membership => "/rooms/{room_name}/events?before={before}&only=membership"
    :about(messages) => {
      numbers = messages.map(seq => "{seq}").join(",")
      "/rooms/{room_name}/events?before={before}&messages={numbers}"
    }
  }

  page = @client(source).get_json<Page>(path) catch e {
    fail FetchFailure { message: "{source.title}: {e}" }
  }

  found = page.checked_events(before, filter) catch flaw {
    fail FetchFailure { message: "{source.title}: {flaw.message}" }
  }

  Stretch { from: page.from, events: found }
}

// Returns the page that ends at `before`, from whichever server has it. It asks `source` first, and
// leaves it as the one that answered.
fn Servers.next_page(
  self,
  edit source: Source,
  room_name: Str,
  filter: Filter,
  before: Cursor,
) -> Stretch {
  claim if succeeds { result.from < before and result.descends_from(before) }
  claim if succeeds and filter is :everything { result.events.size == before - result.from }

  claim every whole: List<Event> {
    if succeeds and is_served(whole) {
      is_excerpt(result.events, whole, filter, result.from, before)
    }
  }

  (holder, found) = ask_both(source, asked => {
    page = @page(asked, room_name, filter, before)
    if page.from < before { (asked, page) } else { none }
  }) else fail FetchFailure { message: "neither server has event {before - 1}" }

  source = holder
  found
}

// Pages backward from `before` to `first`. The cursor is a position in the log and not in a server,
// so it doesn't matter where the boundary between the two is, or how it moves between requests.
// It stops sooner at a page whose events are all dated before `horizon`.
pub fn Servers.read_back(
  self,
  room_name: Str,
  filter: Filter,
  first: Seq,
  before: Cursor,
  horizon: Moment? = none,
) -> Stretch {
  // No event comes twice, and none is skipped.
  claim if succeeds { result.descends_from(before) }
  claim if succeeds and filter is :everything { result.events.size == before - result.from }
  claim if succeeds and horizon is none { result.from <= first }

  // It only stops short once it has seen an event that's dated before the horizon.
  claim if succeeds and filter is :everything and result.from > first {
    horizon is some(limit) and any event in result.events { event.at < limit }
  }

  // It loses nothing that the pages had, and adds nothing.
  claim every whole: List<Event> {
    if succeeds and is_served(whole) {
      is_excerpt(result.events, whole, filter, result.from, before)
    }
  }

  var stretch = Stretch { from: before, events: [] }, source = Source.recent
  while stretch.from > first {
    invariant stretch.from <= before and stretch.descends_from(before)

    page = @next_page(edit source, room_name, filter, stretch.from)
    stretch.from = page.from
    is_past_horizon = horizon is some(limit) and page.events.all(event => event.at < limit)
    stretch.events.append(page.events)
    if is_past_horizon { break }
  }

  stretch
}
