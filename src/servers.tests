import sim
import system { FakeDisk }

with Fs, Disk, FileInfo, FileControl = FakeDisk.new()

fn page(from: Int, seqs: [Int]) -> web.SendResult {
  records =
    seqs.map(seq => `{"at":"2027-01-04T00:00:00Z","type":"join","person":1,"seq":` + "{seq}}")
  web.reply(200, `{"events":[` + records.join(",") + "],\"from\":{from}}")
}

fn both() -> Servers {
  Servers {
    recent: patient(web.Client { site: web.site("https://recent.example") }),
    archive: patient(web.Client { site: web.site("https://archive.example") }),
  }
}

fn read_four() -> List<Seq> {
  both().read_back("r", :everything, 1, 5).events.map(event => event.seq)
}

test "reading goes on in the archive from where the recent server ends" {
  var http = web.FakeHttp { replies: [page(3, [4, 3]), page(3, []), page(2, [3, 2]), page(1, [1])] }
  with Http = edit http { expect read_four() == [4, 3, 2, 1] }
  expect http.sent.map(request => request.url) == [
    "https://recent.example/rooms/r/events?before=5",
    "https://recent.example/rooms/r/events?before=3",
    "https://archive.example/rooms/r/events?before=3",
    "https://archive.example/rooms/r/events?before=2",
  ]
}

test "events that are on their way to the archive are waited for" {
  var http = web.FakeHttp {
    replies: [page(5, []), page(5, []), page(5, []), page(1, [4, 3, 2, 1])],
  }

  with Http = edit http { expect read_four() == [4, 3, 2, 1] }
}

test "events that neither server has end the reading" {
  var http = web.FakeHttp { replies: List.filled(10, page(5, [])) }
  with Http = edit http { expect read_four() fails FetchFailure { .. } }
  expect http.sent.size == 10
}

test "a room that lists someone twice is refused, since their read mark is in doubt" {
  person = `{"id":1,"name":"a","last_read":0}`
  answer = `{"title":"t","last_seq":0,"people":[PEOPLE]}`
  expect json.try_decode<Room>(answer.replace("PEOPLE", person)) is not none
  expect json.try_decode<Room>(answer.replace("PEOPLE", "{person},{person}")) is none
}

// Asks for a file of five bytes, to be saved as "a".
fn download_five() -> Download {
  both().download("r", FileId { message: 3, number: 2 }, 5, io.Folder.open_to_edit("."), "a")
}

fn failure_of_download() -> Text {
  _ = download_five() catch FetchFailure(failure) { return "{failure.message}" }
  "none"
}

test "a file that's on its way to the archive is waited for" {
  var http = web.FakeHttp {
    replies: List.filled(3, web.reply(404, "not here")) + [web.reply(200, "12345")],
  }

  with Http = edit http { expect download_five() == :saved }
  expect io.read_text("a") == "12345"
  expect http.sent.map(request => request.url) == ["recent", "archive", "recent", "archive"].map(
    host => "https://{host}.example/rooms/r/attachments/3/2"
  )
}

test "a 410 from either server is final" {
  misses = each(0, 1)
  var http = web.FakeHttp {
    replies: List.filled(misses, web.reply(404)) + [web.reply(410, "it has expired")],
  }

  with Http = edit http { expect download_five() == :expired }
  expect http.sent.size == misses + 1 and io.list_names(".").is_empty()
}

test "a file that neither server has is asked for five times over 15 seconds" {
  sim.set_max_delay(0ms)
  var http = web.FakeHttp {}
  start = Clock.monotonic()
  with Http = edit http {
    expect failure_of_download() == "neither server has file 3-2"
  }

  expect http.sent.size == 10 and Clock.monotonic() - start == 15s
}

test "a download that fails is tried up to five times" {
  failure =
    each(web.reply(503, "a long explanation"), web.reply(500), web.reply(200, "12"), :timed_out)
  var http = web.FakeHttp { replies: List.filled(4, failure) + [web.reply(200, "12345")] }
  with Http = edit http { expect download_five() == :saved }
  expect io.read_text("a") == "12345"

  http = web.FakeHttp { replies: List.filled(6, failure) }
  with Http = edit http {
    expect failure_of_download().starts_with("the recent server: file 3-2: ")
  }

  expect http.sent.size == 5
}

test "nothing is saved from an answer with the wrong length or status" {
  reply = each(
    web.reply(200, ""),
    web.reply(200, "1234"),
    web.reply(200, "123456"),
    web.reply(206, "12345"),
    web.reply(403, "12345"),
  )
  var http = web.FakeHttp { replies: List.filled(5, reply) }
  with Http = edit http {
    expect failure_of_download().starts_with("the recent server: file 3-2: ")
  }

  expect io.list_names(".").is_empty()
}

test "a full disk isn't blamed on the server, and the file isn't asked for again" {
  var http = web.FakeHttp { replies: [web.reply(200, "12345")] }
  Fs.free_bytes = 2
  with Http = edit http { expect download_five() fails io.Error { reason: :full, .. } }
  expect http.sent.size == 1 and io.list_names(".").is_empty()
}
