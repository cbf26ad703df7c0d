// Searches a store of past translations over HTTP. README.md describes the API.
import error
import json { Json }
import web
import ./analysis { Answers, Candidate }

const batch_size = 50
const candidates_wanted = 10

// Without this, a store that hangs would cost a minute for every batch of a long document.
const max_failures_in_a_row = 3

pub data Languages { source: Text, target: Text }

// `problem` says why the first search that has no answer has none.
pub data Outcome { answers: Answers, problem: Text? }

pub fn at(url: Url, take auth: web.Auth?) -> web.Client {
  retry = web.Retry { max_attempts: 3, statuses: [429, 500, 502, 503, 504], time_limit: 1m }
  web.Client { site: web.site(url), auth, timeout: 20s, retry }
}

// Asks for each of these masked texts. It never fails: what wasn't answered is left out.
pub fn search(store: web.Client, languages: Languages, texts: [Text]) -> Outcome {
  var outcome = Outcome { answers: Map(), problem: none }, failures_in_a_row = 0
  for batch in Set.of(texts).keys().chunks(batch_size) {
    answers = search_batch(store, languages, batch) catch e {
      if outcome.problem is none { outcome.problem = e.operator_message() }
      failures_in_a_row += 1
      if failures_in_a_row == max_failures_in_a_row { break }
      continue
    }

    failures_in_a_row = 0
    if answers.size < batch.size and outcome.problem is none {
      outcome.problem = "its reply left out some of the searches"
    }

    for text, candidates in answers { outcome.answers[text] = candidates }
  }

  outcome
}

data Query { id: Int, text: Text }

data Search is Json {
  source_language: Text,
  target_language: Text,
  limit: Int,
  queries: List<Query>,
}

// No field has a default, so that an error that's sent with a 200 can't be read as "no match".
data SearchResult { id: Int, candidates: List<Candidate> }
data Reply is Json { results: List<SearchResult> }

fn search_batch(store: web.Client, languages: Languages, texts: [Text]) -> Answers {
  request = Search {
    source_language: languages.source,
    target_language: languages.target,
    limit: candidates_wanted,
    queries: List.filled_by(texts.size, id => Query { id, text: texts[id] }),
  }

  reply = store.post_json<Reply>("/search", json.encode(request), effect: :reads)

  // If one id is wrong, as when a store counts from 1, the others can't be trusted either.
  var answers: Answers = Map()
  for found in reply.results {
    text = texts.get(found.id) else fail error.new(502, "its reply has an id that wasn't asked for")
    if answers.has(text) { fail error.new(502, "its reply has an id twice") }
    answers[text] = found.candidates
  }

  answers
}
