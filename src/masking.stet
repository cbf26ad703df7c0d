// Reduces a sentence to what matters when it's compared with another.
import unicode
import ./formatting { Span }
import ./boundaries

// A "{0}" that's really in a sentence is masked as "{{0}}", so it can't be taken for this.
const number_mask = `{0}`

pub data Masked {
  // The sentence with no formatting, single spaces, and a mask for each number. Two sentences are
  // the same if these are equal.
  text: Text,
  // The words that are scored and charged, with their case folded. A number isn't a word.
  words: List<Text>,
  numbers: List<Text>,
  markup: List<Text>,
}

pub fn mask(sentence: Str) -> Masked {
  plain = formatting.strip(sentence)
  normal = unicode.nfc(unicode.words(plain.text.replace(soft_hyphen, "")).join(" "))

  var masked = Masked { text: "", words: [], numbers: [], markup: plain.markup }
  for token in tokens(normal) {
    text = normal[token.span.start..token.span.end]
    masked.text.add(if token.kind is :number { number_mask } else { text })
    match token.kind {
      :word => masked.words.push(unicode.fold_simple(text).replace("’", "'"))
      :number => masked.numbers.push(text)
      :other => {}
    }
  }

  masked
}

// Returns where the numbers in a text are, apart from those in its formatting.
pub fn find_numbers(text: Str) -> List<Span> {
  plain = formatting.strip(text)
  tokens(plain.text).filter(token => token.kind is :number).map(token => plain.within(token.span))
}

const soft_hyphen = "\u{ad}"

type Kind = word | number | other
data Token { kind: Kind, span: Span }

// Splits plain text at its word boundaries, except that "5mg" is a number and a word, and
// "e-mail" is one word. The tokens cover all of the text.
fn tokens(text: Str) -> List<Token> {
  var found = List<Token>(), end: Size = 0
  for segment in boundaries.word_segments(text) {
    number = leading_number(segment)
    if not number.is_empty() {
      sign = if ends_with_minus(text, found) { found.pop() } else { none }
      span = Span { start: sign?.span.start else end, end: end + number.size }
      found.push(Token { kind: :number, span })
    }

    var start = end + number.size
    end += segment.size
    if start == end { continue }

    is_word = text[start..end].chars.any(c => unicode.is_letter(c))
    if is_word
        and found.last_items(2) is [first_half, hyphen]
        and first_half.kind is :word
        and text[hyphen.span.start..hyphen.span.end] is "-" | "\u{2010}" | "\u{2011}" {
      start = first_half.span.start
      found.truncate(found.size - 2)
    }

    found.push(Token { kind: if is_word { :word } else { :other }, span: Span { start, end } })
  }

  found
}

// The dash in "5-10" or "COVID-19" isn't a minus sign.
fn ends_with_minus(text: Str, found: [Token]) -> Bool {
  dash = found.last() else return false
  text[dash.span.start..dash.span.end] is "-" | "−"
    and found.last_items(2).all(token => token.kind is :other)
}

// This includes "½" and "²".
fn is_numeral(c: Char) -> Bool { unicode.category(c) is :decimal_number | :other_number }

// A segment only has separators, as in "1,000.50", between its digits.
fn leading_number(segment: Str) -> Str {
  (digits, _) = unicode.split_prefix_where(segment, c => is_numeral(c))
  if digits.is_empty() { return digits }
  unicode.split_prefix_where(segment, c => is_numeral(c) or c is '.' | ',' | '\'' | '’').0
}
