// Splits a document into the sentences that are searched for and charged.
import unicode
import ./formatting { Span }
import ./layout
import ./masking { Masked }
import ./boundaries

// `text` is the sentence as it's written, on one line, and `line` is where it begins.
pub data Sentence { line: Int, text: Text, masked: Masked }

// A stretch with no words, such as a page number, has nothing to translate and is left out.
pub fn split(document: Str, lines: layout.Layout) -> List<Sentence> {
  source = layout.unwrap(document, lines)
  plain = formatting.strip(source)

  var sentences = List<Sentence>(), line = 1, counted: Size = 0
  for span in sentence_spans(plain.text) {
    Span { start, end } = plain.around(span)
    text = unicode.words(source[start..end]).join(" ")
    masked = masking.mask(text)
    if masked.words.is_empty() { continue }

    line += document.bytes[counted..start].count(byte => byte == '\n')
    counted = start
    sentences.push(Sentence { line, text, masked })
  }

  sentences
}

// Returns where each sentence of a plain text is, without the space around it.
fn sentence_spans(text: Str) -> List<Span> {
  var spans = List<Span>(), offset: Size = 0, previous: Str = "\n"
  for piece in boundaries.sentence_pieces(text) {
    (leading, rest) = unicode.split_prefix_where(piece, c => c.is_space())
    words = unicode.trim(rest)
    start = offset + leading.size
    if runs_on(previous, words) {
      spans[spans.size - 1].end = start + words.size
    } else if not words.is_empty() {
      spans.push(Span { start, end: start + words.size })
    }

    offset += piece.size
    previous = piece
  }

  spans
}

const abbreviations = Set.of(
  "Mr Mrs Ms Dr Prof St Mme Mlle Sr Sra Hr e.g i.e cf vs z.B d.h bzw".words().map(word => "{word}")
)

// These are words too, so they only count as abbreviations before a number.
const number_labels =
  Set.of("no nr fig p pp art vol ch sec ca approx".words().map(word => "{word}"))

// A stop doesn't end a sentence in "Dr.", or in the middle of `"Stop!" he said`.
fn runs_on(previous: Str, next: Str) -> Bool {
  first = next.chars.first_where(c => unicode.is_letter(c) or unicode.is_digit(c)) else return false
  (ending, gap) = unicode.split_suffix_where(previous, c => c.is_space())
  if ending.is_empty() or gap.has('\n') { return false }
  if unicode.is_lower(first) { return true }

  stem = ending.strip_suffix(".") else return false
  (_, word) = unicode.split_suffix_where(
    stem,
    c => unicode.is_letter(c) or unicode.is_digit(c) or c is '.' | '°' | '-',
  )
  is_initial = word.char_list() is [letter] and unicode.is_upper(letter) and letter != 'I'
  is_initial
    or abbreviations.has(word)
    or (unicode.is_digit(first) and number_labels.has(word.lower_ascii()))
}
