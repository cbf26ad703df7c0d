// These tests run the real main against two fake stores, on a simulated network and clock.
import json
import tasks
import server/scenarios {
  CommandResult, FakeResponse, PeerRequest, Peers, checkpoint, peer_address, read_file, write_file,
  run_command, set_peer,
}

with scenarios

// ## The fake stores

const client_work = `[{"source": "Tighten the 4 screws.", "target": "Die 4 Schrauben anziehen."}]`
const own_work = `[{"source": "Open the red valve.", "target": "Das rote Ventil öffnen."}]`

// Each store offers all that it has for every search.
shared type Stores { batch_sizes: List<Size> = [] }

Stores is Peers {
  fn respond(edit self, request: PeerRequest) -> FakeResponse {
    expect request.route == ["POST", "search"]
    expect request.header("authorization") == "Bearer {request.peer}-token"
    expect request.text_at("source_language") == "en" and request.text_at("target_language") == "de"
    expect not ["red valve", "Ventil", "Schrauben"].any(work => request.body.contains(work))

    ids = query_ids(request.body) catch e { panic("a search can't be read: {e}") }
    @batch_sizes.push(ids.size)
    work = if request.peer == "client" { client_work } else { own_work }
    results = ids.map(id => "\{\"id\":{id},\"candidates\":{work}}")
    FakeResponse { body: json.object().raw_list("results", results).finish() }
  }
}

fn query_ids(body: Str) -> List<Int> {
  search = json.parse(body)
  search.at("queries").items().map(query => query.at("id").int())
}

with Peers = Stores {}

// ## Running the tool

const manual = """
  \u{feff}# Pump care

  Tighten the **6** screws. Open the blue valve.
  Wait 5 minutes before you start the pump.
  Wait 10 minutes before you start the pump. Wait 2 minutes before you stop the pump.
  """

const job = "in --from en --to de --rate 0.50 --currency EUR --draft out"

fn with_stores(document: Str, scene: fn()) {
  variables: [Str] = [
    "CLIENT_STORE_URL={peer_address("client")}",
    "CLIENT_STORE_TOKEN=client-token",
    "OWN_STORE_URL={peer_address("own")}",
    "OWN_STORE_TOKEN=own-token",
  ]
  scenarios.run(main, autostart: false, settings: variables, files: [("in", document)], scene)
}

// Each is different from the others, and like none of them.
fn many_sentences(count: Size) -> Text { List.filled_by(count, i => "Part{i}.").join(" ") }

// ## Tests

const final_quote = """
  QUOTE
  in, en to de, at 0.5 EUR a word

  Band          Sentences  Words  Charged at  Amount
  Repetition            1      7         20%    0.70
  100% match            1      3         30%    0.45
  95-99% match          0      0         50%    0.00
  85-94% match          1      7         70%    2.45
  75-84% match          1      4         85%    1.70
  New                   2      9        100%    4.50
  Total                 6     30                9.80

  """

const final_draft = """
  [1] line 1, 2 words, New
  source:  Pump care
  draft:

  [2] line 3, 3 words, 100% match
  source:  Tighten the **6** screws.
  draft:   Die 6 Schrauben anziehen.
  match:   the client's store, 100%: Tighten the 4 screws.
  check:   the numbers were updated
  check:   the formatting differs

  [3] line 3, 4 words, 75-84% match
  source:  Open the blue valve.
  draft:   Das rote Ventil öffnen.
  match:   the translator's store, 75%: Open the red valve.

  [4] line 4, 7 words, New
  source:  Wait 5 minutes before you start the pump.
  draft:

  [5] line 5, 7 words, Repetition
  source:  Wait 10 minutes before you start the pump.
  draft:
  earlier: [4], 100%: Wait 5 minutes before you start the pump.

  [6] line 5, 7 words, 85-94% match
  source:  Wait 2 minutes before you stop the pump.
  draft:
  earlier: [4], 85%: Wait 5 minutes before you start the pump.

  """

test "it saves a draft with the best suggestions" {
  with_stores(manual, () => {
    expect run_command(job).exit_code == 0
    expect read_file("out") == final_draft
  })
}

test "a draft is only replaced on request, and the document never is" {
  with_stores(manual, () => {
    write_file("out", "an hour's work")
    expect run_command(job).exit_code == 2 and read_file("out") == "an hour's work"
    expect run_command("in --from en --to de --rate 1 --draft ./in --overwrite")
      == CommandResult { exit_code: 2, stderr: "tmquote: --draft is the document itself\n" }
    expect read_file("in") == manual and Peers.batch_sizes.is_empty()

    expect run_command("{job} --overwrite").exit_code == 0 and read_file("out") == final_draft
  })
}

test "of two runs at once, only one saves the draft" {
  with_stores(manual, () => {
    set_peer("own", :slow(1s))
    runs = tasks.map_index(2, _ => run_command(job))
    expect runs.map(run => run.exit_code).sorted() == [0, 3]
    expect read_file("out") == final_draft
  })
}

test "it prints a quote by band" {
  with_stores(manual, () => {
    expect run_command(job) == CommandResult { stdout: final_quote }
  })
}

test "the stores are sent masked sentences, each once, in batches" {
  with_stores("{many_sentences(120)} Pay <b>9876</b> now. Pay 9875 now.", () => {
    since = checkpoint()
    expect run_command(job).exit_code == 0
    expect Peers.batch_sizes.sorted() == [21, 21, 50, 50, 50, 50]
    calls = since.outgoing_calls("POST /search")
    expect calls.count(call => call.contains(`"Pay {0} now."`)) == 2
    expect not calls.any(call => call.contains("987"))
  })
}

test "a store that doesn't answer makes the quote provisional" {
  with_stores("Tighten the 6 screws.\n\nTighten the 8 screws.", () => {
    set_peer("own", each(:down, :stall, :drop, :status(401), :status(404), :status(503)))
    run = run_command(job)
    expect run.exit_code == 1 and run.stdout.starts_with("PROVISIONAL QUOTE\n")
    expect run.stdout.contains("100% match            1      3")
    expect run.stdout.ends_with("""
      A store didn't answer for 2 sentences, so there may be better matches for:
      [1] line 1, no answer from the translator's store
          Tighten the 6 screws.
      [2] line 3, no answer from the translator's store
          Tighten the 8 screws.

      """)
    expect run.stderr.starts_with("tmquote: the translator's store didn't answer every search: ")
  })
}

test "with both stores down, repetitions are still found" {
  with_stores(manual, () => {
    set_peer("own", :down)
    set_peer("client", :stall)
    run = run_command(job)
    expect run.exit_code == 1 and run.stdout.contains("Repetition            1      7")
    expect run.stdout.count("no answer from the client's store or the translator's store") == 6
  })
}

test "whatever fails, a quote that isn't provisional is right" {
  with_stores(manual, () => {
    run = simulate(() => run_command(job))
    expect (run.exit_code == 0) == (run.stdout == final_quote)
    if run.exit_code == 0 { expect read_file("out") == final_draft }
    expect run.stdout.starts_with("QUOTE") == (run.exit_code == 0)
    expect run.stdout.starts_with("PROVISIONAL") == (run.exit_code == 1)
  })
}

test "the shares and the layout are options" {
  with_stores("Safety\nSafety", () => {
    expect run_command(job).stdout.ends_with("1      2                1.00\n")
    expect run_command("{job} --overwrite --by-line --repetition 0").stdout
      .ends_with("2      2                0.50\n")
  })
}

test "an empty document costs nothing, and needs no search" {
  with_stores("", () => {
    run = run_command(job)
    expect run.exit_code == 0 and run.stdout.ends_with(" 0.00\n") and Peers.batch_sizes.is_empty()
  })
}

test "a mistake is refused before anything is sent" {
  (arguments, message) = each(
    ("missing --from en --to de --rate 1", "no such file"),
    ("in --from en --to de --rate=-1", "--rate"),
    ("in --from en --to de --rate 0.00001", "--rate"),
    ("in --from ' ' --to de --rate 1", "can't be blank"),
    ("in --from en --to de --rate 1 --low 101", "--low"),
    ("in --from en --to de --rate 1 --exact 60", "a closer match can't cost more"),
    ("OWN_STORE_URL= in --from en --to de --rate 1", "OWN_STORE_URL"),
  )
  with_stores(manual, () => {
    run = run_command("{arguments} --draft out")
    expect run.exit_code == 2 and run.stderr.contains(message)
    expect run.stdout.is_empty() and Peers.batch_sizes.is_empty()
  })
}
