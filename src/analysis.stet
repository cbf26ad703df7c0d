// Decides each sentence's price band, from what the stores answered and from the sentences before
// it.
import unicode
import ./earlier
import ./masking { Masked }
import ./scoring { Score, min_score }

pub table Band | label: Str {
  repetition   | "Repetition"
  exact        | "100% match"
  high         | "95-99% match"
  medium       | "85-94% match"
  low          | "75-84% match"
  new          | "New"
}

table band_for(score: Score) -> Band {
  100     => :exact
  95..=99 => :high
  85..=94 => :medium
  75..=84 => :low
  else    => :new
}

pub table Store | label: Str {
  client        | "the client's store"
  own           | "the translator's store"
}

// A past translation that a store offers.
pub data Candidate { source: Text, target: Text }

// What one store answered, by the masked text that it was asked for. A search that found nothing
// has an empty list, and one that wasn't answered has no entry.
pub type Answers = Map<Text, List<Candidate>>

pub data Suggestion { store: Store, candidate: Candidate, score: Score }

// `at` is the position of an earlier sentence in the document.
pub data Likeness { at: Size, score: Score }

pub data Finding {
  words: Size,
  band: Band,
  suggestion: Suggestion?,
  likeness: Likeness?,
  unanswered: List<Store>,
}

// Returns a finding for each sentence.
pub fn analyze(sentences: [Masked], client: Answers, own: Answers) -> List<Finding> {
  claim result.size == sentences.size
  claim every at, finding in result { finding.words == sentences[at].words.size }

  // A sentence is a repetition if it has appeared before, and only then.
  claim every at, finding in result {
    (finding.band == :repetition) == any i in 0..at { sentences[i].text == sentences[at].text }
  }

  claim every at, finding in result { names_silent_stores(finding, sentences[at], client, own) }
  claim every at, finding in result { has_true_scores(finding, sentences[at], sentences[..at]) }
  claim every finding in result { is_earned(finding) }

  firsts = earlier.first_appearances(sentences)
  near = earlier.near_matches(sentences, firsts)
  var findings = List<Finding>()
  for at, sentence in sentences {
    // The index only proposes an earlier sentence. It's scored here.
    closest = if firsts[at] < at { firsts[at] } else { near[at] }
    findings.push(assess(sentence, sentences[..at], closest, client, own))
  }

  findings
}

spec fn names_silent_stores(
  finding: Finding,
  sentence: Masked,
  client: Answers,
  own: Answers,
) -> Bool {
  finding.unanswered.has(:client) == not client.has(sentence.text)
    and finding.unanswered.has(:own) == not own.has(sentence.text)
}

spec fn has_true_scores(finding: Finding, sentence: Masked, before: [Masked]) -> Bool {
  (if finding.suggestion is some(found) { is_scored(found, sentence) } else { true })
    and if finding.likeness is some(found) {
      found.at < before.size and found.score == scoring.score(sentence, before[found.at])
    } else {
      true
    }
}

spec fn is_scored(suggestion: Suggestion, sentence: Masked) -> Bool {
  suggestion.score == scoring.score(sentence, masking.mask(suggestion.candidate.source))
}

// Nobody gets a discount without a match to show for it, or is denied one that's shown.
spec fn is_earned(finding: Finding) -> Bool {
  best = max(finding.suggestion?.score else 0, finding.likeness?.score else 0)
  match finding.band {
    :repetition => finding.likeness?.score == 100
    :exact => finding.suggestion?.score == 100
    :high => 95 <= best <= 99
    :medium => 85 <= best <= 94
    :low => 75 <= best <= 84
    :new => best < 75
  }
}

fn assess(
  sentence: Masked,
  before: [Masked],
  closest: Size?,
  client: Answers,
  own: Answers,
) -> Finding {
  claim result.words == sentence.words.size
  claim (result.band == :repetition) == (closest is some(at) and before[at].text == sentence.text)
  claim names_silent_stores(result, sentence, client, own)
  claim has_true_scores(result, sentence, before) and is_earned(result)

  likeness = closest.map(at => Likeness { at, score: scoring.score(sentence, before[at]) })
  suggestion = better(best_in(:client, client, sentence), best_in(:own, own, sentence))
  band = if likeness?.score == 100 {
    Band.repetition
  } else {
    band_for(max(likeness?.score else 0, suggestion?.score else 0))
  }

  var unanswered = List<Store>()
  if not client.has(sentence.text) { unanswered.push(:client) }
  if not own.has(sentence.text) { unanswered.push(:own) }
  Finding { words: sentence.words.size, band, suggestion, likeness, unanswered }
}

// The client's wording wins a tie.
fn better(take client: Suggestion?, take own: Suggestion?) -> Suggestion? {
  if (own?.score else 0) > (client?.score else 0) { own } else { client }
}

// Of the candidates with the best score, this prefers the first that has the sentence's numbers.
fn best_in(store: Store, answers: Answers, sentence: Masked) -> Suggestion? {
  claim if result is some(found) { is_scored(found, sentence) }

  var best: Suggestion? = none, best_rank = (0, false)
  for candidate in answers.get(sentence.text) else return none {
    if unicode.trim(candidate.target).is_empty() { continue }
    source = masking.mask(candidate.source)
    score = scoring.score(sentence, source)
    rank = (Int(score), source.numbers == sentence.numbers)
    if score >= min_score and rank > best_rank {
      best = Suggestion { store, candidate, score }
      best_rank = rank
    }
  }

  best
}
