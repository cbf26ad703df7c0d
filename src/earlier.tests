import random

fn masked(texts: [Str]) -> List<Masked> { texts.map(text => masking.mask(text)) }

test "a repetition leads back to its first appearance" {
  expect first_appearances(masked(["Go 1.", "Stop.", "Go *2*.", "go 1.", "Go 3."]))
    == [0, 1, 0, 3, 0]
}

test "a near match is only with an earlier sentence" {
  sentences = masked(["a b c d", "w x y z", "a b c e", "a b c e f", "a b c d"])
  expect near_matches(sentences, first_appearances(sentences)) == [none, none, 0, 2, none]
}

// Most sentences are a few edits away from an earlier one, so scores fall on both sides of 75.
fn similar_sentences(seed: u64) -> List<Masked> {
  var rng = random.new(seed), drafts: List<List<Text>> = [[]]
  vocabulary = 2 + rng.below(30)
  for _ in 0..25 {
    var words = copy drafts[rng.below(drafts.size)]
    for _ in 0..rng.below(if words.is_empty() { 24 } else { 4 }) {
      if not words.is_empty() and rng.below(3) == 0 { _ = words.remove(rng.below(words.size)) }
      if rng.below(4) > 0 {
        words.insert(rng.below(words.size + 1), "w{rng.below(vocabulary)}")
      }
    }

    drafts.push(words)
  }

  drafts.map(words => masking.mask(words.join(" ") + if rng.below(4) == 0 { "!" } else { "." }))
}

test "the index finds as good a match as scoring every pair does" (seed: u64) {
  sentences = similar_sentences(seed)
  matches = near_matches(sentences, first_appearances(sentences))
  for at, sentence in sentences {
    best = sentences[..at].map(other => scoring.score(sentence, other)).max() else 0
    found = matches[at].map(other => scoring.score(sentence, sentences[..at][other]))
    expect found == if 75 <= best < 100 { best } else { none }
  }
}
