const languages = Languages { source: "en", target: "de" }

fn search_with(edit http: web.FakeHttp, texts: [Text]) -> Outcome {
  with Http = edit http { search(at("https://store.example", none), languages, texts) }
}

// A reply that finds nothing for the first `count` searches of a batch.
fn nothing_for(count: Size) -> Text {
  json.encode(Reply { results: List.filled_by(count, id => SearchResult { id, candidates: [] }) })
}

fn numbered(count: Size) -> List<Text> { List.filled_by(count, i => "s{i}") }

test "each text is asked for once, and answers may come in any order" {
  body = `{"results":[{"id":1,"candidates":[{"source":"b","target":"B","score":1}]},{"id":0,"candidates":[]}]}`
  var http = web.FakeHttp { replies: [web.reply(200, body)] }
  outcome = search_with(edit http, ["a", "b", "a"])
  expect outcome.problem is none
  expect outcome.answers.get("a") == []
  expect outcome.answers.get("b") == [Candidate { source: "b", target: "B" }]
  expect json.decode<Search>(http.sent[0].body).queries.map(query => query.text) == ["a", "b"]
}

test "a busy store is tried again" {
  var http = web.FakeHttp {
    replies: [web.reply(each(429, 500, 503)), web.reply(200, nothing_for(1))],
  }

  outcome = search_with(edit http, ["a"])
  expect outcome.answers.has("a") and outcome.problem is none
}

test "a reply that can't be trusted answers nothing" {
  body = each(
    "<html>",
    `{"error":"index offline"}`,
    `{"results":[{"id":0},{"id":1,"candidates":[]}]}`,
    `{"results":[{"id":1,"candidates":[]},{"id":2,"candidates":[]}]}`,
    `{"results":[{"id":-1,"candidates":[]}]}`,
    `{"results":[{"id":0,"candidates":[]},{"id":0,"candidates":[]}]}`,
  )
  var http = web.FakeHttp { replies: [web.reply(200, body)] }
  outcome = search_with(edit http, ["a", "b"])
  expect outcome.answers.is_empty() and outcome.problem is not none
}

test "a search that a reply leaves out is unanswered" {
  var http = web.FakeHttp { replies: [web.reply(200, nothing_for(1))] }
  outcome = search_with(edit http, ["a", "b"])
  expect outcome.answers.keys() == ["a"] and outcome.problem is not none
}

test "a store is given up on only after three batches in a row have failed" {
  var http = web.FakeHttp {
    replies: [400, 400, 200, 400, 400, 400, 200].map(
      status => web.reply(u16(status), nothing_for(50))
    ),
  }

  outcome = search_with(edit http, numbered(350))
  expect outcome.answers.keys() == numbered(150)[100..]
  expect http.sent.size == 6
}
