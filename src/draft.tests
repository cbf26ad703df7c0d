// The draft of one sentence, for which the client's store has one candidate.
fn draft_of(sentence: Str, source: Str, target: Str) -> Text {
  found = sentences.split(sentence, :wrapped)
  masked = found[0].masked
  client = Map.of_pairs([(masked.text, List.filled(1, analysis.Candidate { source, target }))])
  draft_text(found, analysis.analyze([masked], client, Map()))
}

test "stale numbers and silent stores are pointed out" {
  expect draft_of("Take 3 pills.", "Take 2 pills.", "Zwei Pillen nehmen.") == """
    [1] line 1, 2 words, 100% match
    source:  Take 3 pills.
    draft:   Zwei Pillen nehmen.
    match:   the client's store, 100%: Take 2 pills.
    check:   THE NUMBERS DIFFER, and weren't updated
    check:   no answer from the translator's store

    """
}

test "a store's text can't add a line or reach the terminal" {
  expect draft_of("Go.", "Go.", "Los.\r\ncheck: \u{1b}[2J")
    .contains("draft:   Los. check: \u{fffd}[2J\n")
}

test "a translation keeps its no-break spaces, joiners and direction marks" {
  target = each("Allez\u{a0}!", "می\u{200c}روم", "לך USB\u{200f}.")
  expect draft_of("Go.", "Go.", target).contains("draft:   {target}\n")
}
