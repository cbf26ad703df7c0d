// Finds where words and sentences may end, by a simpler form of Unicode's rules.
import unicode

// Splits a text into runs of letters and digits, and single characters of any other kind. The
// segments cover all of the text.
pub fn word_segments(text: Str) -> List<Str> {
  var segments = List<Str>(), rest = text
  while not rest.is_empty() {
    size = segment_size(rest)
    segments.push(rest[..size])
    rest = rest[size..]
  }

  segments
}

// `unspaced` is a letter of a script that has no spaces. Without a dictionary, each is a word.
type Class = letter | digit | katakana | unspaced | mark | other

fn class_of(c: Char) -> Class {
  if unicode.is_digit(c) { return :digit }
  if not unicode.is_letter(c) {
    is_mark = unicode.category(c) is :nonspacing_mark | :spacing_mark | :enclosing_mark
    return if is_mark or c is '\u{200c}' | '\u{200d}' { :mark } else { :other }
  }

  match unicode.script(c) {
    :han | :hiragana | :thai | :lao | :khmer | :myanmar => :unspaced
    :katakana => :katakana
    else => if c == 'ー' { :katakana } else { :letter }
  }
}

table joins(left: Class, right: Class) -> Bool {
  :letter or :digit | :letter or :digit => true
  :katakana         | :katakana         => true
  _                 | _                 => false
}

// As in "don't", "a.example", "1,000.5" and "file_name".
fn joins_across(left: Class, middle: Char, right: Class) -> Bool {
  match middle {
    '.' | '\'' | '’' => left == right and left is :letter | :digit
    ',' => left is :digit and right is :digit
    '_' => joins(left, right)
    else => false
  }
}

fn segment_size(text: Str) -> Size {
  var rest = text
  var last = class_of(rest.next_char() else return 0)
  loop {
    size = text.size - rest.size
    c = rest.next_char() else return size
    class = class_of(c)
    if class is :mark { continue }
    if joins(last, class) {
      last = class
    } else if not (rest.chars.first() is some(next) and joins_across(last, c, class_of(next))) {
      return size
    }
  }
}

// Splits a text after each line break, and after each stop with the quotes, brackets and spaces
// that follow it. The pieces cover all of the text.
pub fn sentence_pieces(text: Str) -> List<Str> {
  var pieces = List<Str>(), rest = text
  while not rest.is_empty() {
    size = piece_size(rest)
    pieces.push(rest[..size])
    rest = rest[size..]
  }

  pieces
}

fn piece_size(text: Str) -> Size {
  var rest = text
  while rest.next_char() is some(c) and c != '\n' {
    if not is_stop(c) { continue }
    (_, after_closers) =
      unicode.split_prefix_where(rest, next => is_stop(next) or is_closer(next, c))
    rest = skip_spaces(after_closers)

    // French puts a space before its closing quote.
    if rest.strip_prefix("»") is some(after) and (after.chars.first() else ' ').is_space() {
      rest = skip_spaces(after)
    }

    is_spaced = rest.size < after_closers.size
    if (is_spaced or is_wide_stop(c)) and not rest.starts_with("\n") { break }
  }

  text.size - rest.size
}

fn skip_spaces(text: Str) -> Str {
  unicode.split_prefix_where(text, c => c.is_space() and c != '\n').1
}

fn is_stop(c: Char) -> Bool {
  is_wide_stop(c) or c is '.' | '!' | '?' | '…' | '؟' | '۔' | '।' | '։' | '።'
}

// These need no space after them.
fn is_wide_stop(c: Char) -> Bool { c is '。' | '！' | '？' }

// German closes a quotation with the mark that opens one in English and Chinese.
fn is_closer(c: Char, stop: Char) -> Bool {
  match unicode.category(c) {
    :close_punctuation | :final_punctuation => true
    :initial_punctuation => not is_wide_stop(stop)
    else => c is '"' | '\''
  }
}
