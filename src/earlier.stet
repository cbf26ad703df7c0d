// Finds the sentences of a document that repeat or resemble an earlier one.
import ./masking { Masked }
import ./scoring { min_score }

// Returns, for each sentence, where it first appears.
pub fn first_appearances(sentences: [Masked]) -> List<Size> {
  claim result.size == sentences.size
  claim every at, first in result { is_first_appearance(sentences, at, first) }

  var seen = Map<Text, Size>(), firsts = List<Size>()
  for at, sentence in sentences {
    invariant firsts.size == at
    invariant every i in 0..at { seen.get(sentences[i].text) == firsts[i] }
    invariant every text, first in seen {
      first < at and sentences[first].text == text and firsts[first] == first
    }

    firsts.push(seen.get_or_insert(sentence.text, at))
  }

  firsts
}

pub spec fn is_first_appearance(sentences: [Masked], at: Int, first: Int) -> Bool {
  0 <= first <= at < sentences.size
    and sentences[first].text == sentences[at].text
    and every i in 0..first { sentences[i].text != sentences[at].text }
}

// Returns, for each sentence, where the earlier one with the best score is. That's none if no score
// reaches `min_score`, and for a repetition, which needs no near match.
//
// Scoring every pair would take too long on a book. So each sentence's words are sorted with the
// rarest first, and only its first few are indexed. Two sentences that share enough words to reach
// `min_score` must share one of those.
pub fn near_matches(sentences: [Masked], firsts: [Size]) -> List<Size?> {
  var index = Index { sentences, bags: ranked_words(sentences), by_word: Map() }
  var matches = List<Size?>()
  for at, first in firsts {
    matches.push(if first == at { index.closest(at) } else { none })
    if first == at { index.add(at) }
  }

  matches
}

type Index {
  sentences: [Masked],
  bags: List<List<Int>>,
  // The sentences so far that have each word among their rare ones.
  by_word: Map<Int, List<Size>>,
}

fn Index.add(edit self, at: Size) {
  for word in rare_words(@bags[at]) {
    edit having = @by_word.get_or_insert(word, [])
    if having.last() != at { having.push(at) }
  }
}

fn Index.closest(self, at: Size) -> Size? {
  bag = @bags[at]
  var best: Size? = none, best_score = min_score - 1
  for skipped, word in rare_words(bag) {
    // A sentence that hasn't been tried yet lacks all of the words before this one.
    ceiling = min(100 * (bag.size - skipped) / bag.size, 99)
    for other in @by_word.get(word) else continue {
      if best_score >= ceiling { return best }
      if not could_score(bag, @bags[other], best_score + 1) { continue }
      score = scoring.score(@sentences[at], @sentences[other])
      if score > best_score {
        best = other
        best_score = score
      }
    }
  }

  best
}

// One word more than a match can lack.
fn rare_words(bag: [Int]) -> [Int] { bag.first_items(bag.size * (100 - min_score) / 100 + 1) }

// Whether two sorted bags share enough words to reach this score, if the words were in order.
fn could_score(a: [Int], b: [Int], score: Int) -> Bool {
  needed = (score * max(a.size, b.size)).ceil_div(100)
  var i = 0, j = 0, shared = 0
  while shared < needed {
    if shared + min(a.size - i, b.size - j) < needed { return false }
    (left, right) = (a[i], b[j])
    if left == right { shared += 1 }
    if left <= right { i += 1 }
    if left >= right { j += 1 }
  }

  true
}

// Numbers the document's words from the rarest up, and returns each sentence's numbers, sorted.
fn ranked_words(sentences: [Masked]) -> List<List<Int>> {
  var counts = Map<Text, Int>()
  for sentence in sentences {
    for word in sentence.words { counts.increment(word) }
  }

  var ranks = Map<Text, Int>()
  for rank, entry in counts.entry_list().sorted_by(entry => entry.value) { ranks[entry.key] = rank }

  sentences.map(sentence => {
    sentence.words.map(word => ranks.get(word) else panic("every word was counted")).sorted()
  })
}
