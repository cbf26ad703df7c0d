// A store that offers all of its (source, target) pairs for every sentence.
fn answers(texts: [Str], pairs: [(Str, Str)]) -> Answers {
  candidates = pairs.map(((source, target)) => Candidate { source, target })
  Map.of(texts, text => (masking.mask(text).text, candidates))
}

fn findings(texts: [Str], client: [(Str, Str)] = [], own: [(Str, Str)] = []) -> List<Finding> {
  analyze(texts.map(text => masking.mask(text)), answers(texts, client), answers(texts, own))
}

test "each band begins and ends where its label says" {
  (kept, band) = each(
    (100, Band.exact),
    (99, Band.high),
    (95, Band.high),
    (94, Band.medium),
    (85, Band.medium),
    (84, Band.low),
    (75, Band.low),
    (74, Band.new),
  )
  sentence = "a ".repeat(100)
  similar = "a ".repeat(kept) + "b ".repeat(100 - kept)
  expect findings([sentence], own: [(similar, "x")])[0].band == band
  expect findings([sentence], client: [(similar, "x")])[0].band == band
  expect findings([similar, sentence])[1].band == if kept == 100 { :repetition } else { band }
}

test "a first appearance is priced by its match, and the rest as repetitions" {
  texts: [Str] = ["Wait 1 hour.", "Go.", "Wait 2 hour.", "Go."]
  expect findings(texts, own: [("Go.", "Los.")]).map(finding => finding.band)
    == [:new, :exact, :repetition, :repetition]
}

test "the best score wins, then the client's store, then the same numbers" {
  expect findings(["Go 1."], [("go 1.", "c")], [("Go 2.", "o")])[0].suggestion?.store == :own
  expect findings(["Go 1."], [("Go 2.", "c")], [("Go 1.", "o")])[0].suggestion?.store == :client

  found = findings(["Go 1."], [("go 1.", "a"), ("Go 2.", "b"), ("Go 1.", "c"), ("Go 1.", "d")])
  expect found[0].suggestion?.candidate == Candidate { source: "Go 1.", target: "c" }
}

test "a closer earlier sentence sets the price, and the store's suggestion is kept" {
  found = findings(["a b c d.", "a b c d!"], own: [("a b c x", "y")])[1]
  expect found.band == :high and found.suggestion?.score == 75
}

test "a candidate with no translation earns no discount" {
  expect findings(["Go."], own: [("Go.", " ")])[0].band == :new
}

test "no answer is different from no match" {
  sentences = [masking.mask("Go."), masking.mask("Stop.")]
  found = analyze(sentences, answers(["Go."], []), Map())
  expect found.map(finding => finding.unanswered) == [[:own], [:client, :own]]
}
