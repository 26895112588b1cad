fn page(from: Int, seqs: [Int]) -> web.SendResult {
  records =
    seqs.map(seq => `{"at":"2027-01-04T00:00:00Z","type":"join","person":1,"seq":` + "{seq}}")
  web.reply(200, `{"events":[` + records.join(",") + "],\"from\":{from}}")
}

pub fn both() -> Servers {
  Servers {
    recent: patient(web.Client { site: web.site("https://recent.example") }),
    archive: patient(web.Client { site: web.site("https://archive.example") }),
  }
}

fn read_four() -> List<Seq> {
  both().read_back("r", :everything, 1, 5).events.map(event => event.seq)
}

test "reading goes on in the archive from where the recent server ends" {
  var http = web.FakeHttp { replies: [page(3, [4, 3]), page(3, []), page(2, [3, 2]), page(1, [1])] }
  with Http = edit http { expect read_four() == [4, 3, 2, 1] }
  expect http.sent.map(request => request.url) == [
    "https://recent.example/rooms/r/events?before=5",
    "https://recent.example/rooms/r/events?before=3",
    "https://archive.example/rooms/r/events?before=3",
    "https://archive.example/rooms/r/events?before=2",
  ]
}

test "events that are on their way to the archive are waited for" {
  var http = web.FakeHttp {
    replies: [page(5, []), page(5, []), page(5, []), page(1, [4, 3, 2, 1])],
  }

  with Http = edit http { expect read_four() == [4, 3, 2, 1] }
}

test "events that neither server has end the reading" {
  var http = web.FakeHttp { replies: List.filled(10, page(5, [])) }
  with Http = edit http { expect read_four() fails FetchFailure { .. } }
  expect http.sent.size == 10
}

test "a room that lists someone twice is refused, since their read mark is in doubt" {
  person = `{"id":1,"name":"a","last_read":0}`
  answer = `{"title":"t","last_seq":0,"people":[PEOPLE]}`
  expect json.try_decode<Room>(answer.replace("PEOPLE", person)) is not none
  expect json.try_decode<Room>(answer.replace("PEOPLE", "{person},{person}")) is none
}
