import sim
import system { FakeDisk }

with Fs, Disk, FileInfo, FileControl = FakeDisk.new()

// Asks for a file of five bytes, to be saved as "a".
fn download_five() -> Download {
  download(
    servers.both(),
    "r",
    FileId { message: 3, number: 2 },
    5,
    io.Folder.open_to_edit("."),
    "a",
  )
}

fn failure_of_download() -> Text {
  _ = download_five() catch FetchFailure(failure) { return "{failure.message}" }
  "none"
}

test "a file that's on its way to the archive is waited for" {
  var http = web.FakeHttp {
    replies: List.filled(3, web.reply(404, "not here")) + [web.reply(200, "12345")],
  }

  with Http = edit http { expect download_five() == :saved }
  expect io.read_text("a") == "12345"
  expect http.sent.map(request => request.url) == ["recent", "archive", "recent", "archive"].map(
    host => "https://{host}.example/rooms/r/attachments/3/2"
  )
}

test "a 410 from either server is final" {
  misses = each(0, 1)
  var http = web.FakeHttp {
    replies: List.filled(misses, web.reply(404)) + [web.reply(410, "it has expired")],
  }

  with Http = edit http { expect download_five() == :expired }
  expect http.sent.size == misses + 1 and io.list_names(".").is_empty()
}

test "a file that neither server has is asked for five times over 15 seconds" {
  sim.set_max_delay(0ms)
  var http = web.FakeHttp {}
  start = Clock.monotonic()
  with Http = edit http {
    expect failure_of_download() == "neither server has file 3-2"
  }

  expect http.sent.size == 10 and Clock.monotonic() - start == 15s
}

test "a download that fails is tried up to five times" {
  failure =
    each(web.reply(503, "a long explanation"), web.reply(500), web.reply(200, "12"), :timed_out)
  var http = web.FakeHttp { replies: List.filled(4, failure) + [web.reply(200, "12345")] }
  with Http = edit http { expect download_five() == :saved }
  expect io.read_text("a") == "12345"

  http = web.FakeHttp { replies: List.filled(6, failure) }
  with Http = edit http {
    expect failure_of_download().starts_with("the recent server: file 3-2: ")
  }

  expect http.sent.size == 5
}

test "nothing is saved from an answer with the wrong length or status" {
  reply = each(
    web.reply(200, ""),
    web.reply(200, "1234"),
    web.reply(200, "123456"),
    web.reply(206, "12345"),
    web.reply(403, "12345"),
  )
  var http = web.FakeHttp { replies: List.filled(5, reply) }
  with Http = edit http {
    expect failure_of_download().starts_with("the recent server: file 3-2: ")
  }

  expect io.list_names(".").is_empty()
}

test "a full disk isn't blamed on the server, and the file isn't asked for again" {
  headers: [(Str, Str)] = each([], [("retry-after", "1"), ("x-should-retry", "true")])
  var http = web.FakeHttp { replies: [web.reply(200, "12345", headers)] }

  Fs.free_bytes = 2
  with Http = edit http { expect download_five() fails io.Error { reason: :full, .. } }
  expect http.sent.size == 1 and io.list_names(".").is_empty()
}
