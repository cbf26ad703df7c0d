// Measures how alike two sentences are, word by word.
import ./masking { Masked }

pub type Score = Int where 0 <= it <= 100

// A match that scores less than this is no help to a translator.
pub const min_score = 75

// Returns the percentage of the longer sentence's words that need no edit, rounded down. It's at
// most 99 if anything differs but numbers and formatting, even just case or punctuation.
pub fn score(a: Masked, b: Masked) -> Score {
  claim (result == 100) == (a.text == b.text)

  // A near match is never overstated, and is understated by less than a point, apart from the cap.
  spec longest = max(a.words.size, b.words.size)
  spec kept = longest - fewest_edits(a.words, b.words)
  claim if result < 100 { result * longest <= 100 * kept }
  claim if result < 99 and longest > 0 { 100 * kept < (result + 1) * longest }

  if a.text == b.text { return 100 }
  size = max(a.words.size, b.words.size)
  if size == 0 { return 0 }
  min(100 * (size - edit_distance(a.words, b.words)) / size, 99)
}

// The fewest words to insert, delete or replace to turn one list into the other.
spec fn fewest_edits(a: [Text], b: [Text]) -> Int { prefix_edits(a, b, a.size, b.size) }

// The same for the first `i` words of `a` and the first `j` of `b`.
spec fn prefix_edits(a: [Text], b: [Text], i: Int, j: Int) -> Int {
  require 0 <= i <= a.size, 0 <= j <= b.size
  decreases i + j
  claim 0 <= result <= max(i, j)

  if i == 0 or j == 0 { return i + j }
  replacing = prefix_edits(a, b, i - 1, j - 1) + if a[i - 1] == b[j - 1] { 0 } else { 1 }
  min(replacing, min(prefix_edits(a, b, i - 1, j), prefix_edits(a, b, i, j - 1)) + 1)
}

fn edit_distance(a: [Text], b: [Text]) -> Int {
  claim result == fewest_edits(a, b)

  var row = List.filled_by(b.size + 1, j => j)
  for i in 0..a.size {
    invariant every k in 0..=b.size { row[k] == prefix_edits(a, b, i, k) }

    var diagonal = replace(edit row[0], i + 1)
    for j in 0..b.size {
      invariant row.size == b.size + 1 and diagonal == prefix_edits(a, b, i, j)
      invariant every k in 0..=j { row[k] == prefix_edits(a, b, i + 1, k) }

      // Past `j`, the row still holds the distances for one word fewer of `a`.
      invariant every k in j + 1..=b.size { row[k] == prefix_edits(a, b, i, k) }

      replacing = diagonal + if a[i] == b[j] { 0 } else { 1 }
      diagonal = row[j + 1]
      row[j + 1] = min(replacing, min(diagonal, row[j]) + 1)
    }
  }

  row[b.size]
}
