// Takes the HTML tags and the Markdown emphasis and links out of a text, and remembers where they
// were. Whatever isn't clearly formatting stays, since a word that's taken out is never charged.
import html
import unicode

// A range of bytes.
pub data Span { start: Size, end: Size }

// A piece of formatting in the source, and the text that stands for it, which is usually empty.
data Mark { source: Span, plain: Span }

pub type Plain {
  pub readonly text: Text,
  // The tags and the Markdown that were taken out, in order.
  pub readonly markup: List<Text>,
  marks: List<Mark>,
}

// A tag that separates blocks becomes a line break, and a character reference its character.
pub fn strip(source: Str) -> Plain {
  var text = "", markup = List<Text>(), marks = List<Mark>()
  var copied: Size = 0, at: Size = 0
  while source[at..].find_in(may_start_formatting) is some(skipped) {
    start = at + skipped
    piece = piece_at(source[..start], source[start..])
    at = start + piece.size
    replacement = piece.replacement else continue

    text.add(source[copied..start])
    plain = Span { start: text.size, end: text.size + replacement.size }
    text.add(replacement)
    marks.push(Mark { source: Span { start, end: at }, plain })
    if replacement.is_empty() { markup.push(source[start..at]) }
    copied = at
  }

  text.add(source[copied..])
  Plain { text, markup, marks }
}

// Returns the part of the source that a part of the plain text came from, with the formatting that
// touches it on either side.
pub fn Plain.around(self, span: Span) -> Span {
  Span {
    start: @source_offset(span.start, mark => mark.plain.start < span.start),
    end: @source_offset(span.end, mark => mark.plain.end <= span.end),
  }
}

// The same without the formatting on either side.
pub fn Plain.within(self, span: Span) -> Span {
  Span {
    start: @source_offset(span.start, mark => mark.plain.end <= span.start),
    end: @source_offset(span.end, mark => mark.plain.start < span.end),
  }
}

fn Plain.source_offset(self, offset: Size, is_before: fn(Mark) -> Bool) -> Size {
  last = @marks[..@marks.partition_point(is_before)].last() else return offset

  // An offset inside a reference that stands for several characters goes to its end.
  last.source.end + max(offset - last.plain.end, 0)
}

// ## Recognizing one piece

const may_start_formatting = ascii_set("<&*_~`[]")

// The next `size` bytes are formatting if they have a replacement, and otherwise they're text.
data Piece { size: Size, replacement: Text? = none }

fn piece_at(before: Str, rest: Str) -> Piece {
  found = match rest[0] {
    '<' => comment(rest) else tag(rest)
    '&' => reference(rest)
    '[' => link_start(rest)
    ']' => link_end(rest)
    else => emphasis(before, rest)
  }

  found else Piece { size: 1 }
}

const block_elements = Set.of(
  """
    address article aside blockquote body br caption dd details div dl dt figcaption figure footer
    form h1 h2 h3 h4 h5 h6 head header hr html li link main meta nav ol option p pre script section
    select style summary table tbody td tfoot th thead title tr ul
    """.words()
    .map(name => "{name}")
)

const inline_elements = Set.of(
  """
    a abbr b big button cite code del em font i img input ins kbd label mark q s samp small span
    strong sub sup time tt u var wbr
    """.words()
    .map(name => "{name}")
)

const name_chars = ascii_set_where(c => c.is_letter() or c.is_digit())
const tag_stops = ascii_set("<>\n")

// Only HTML's own elements are tags, so "press <Enter>" keeps both of its words.
fn tag(rest: Str) -> Piece? {
  end = 1 + try rest[1..].find_in(tag_stops)
  if rest[end] != '>' { return none }
  inside = rest[1..end].trim_prefix("/")
  name_size = inside.skip(0, name_chars)
  if inside.get(name_size) is some(next) and next != '/' and not next.is_space() { return none }

  name = inside[..name_size].lower_ascii()
  if inline_elements.has(name) { return Piece { size: end + 1, replacement: "" } }
  if not block_elements.has(name) { return none }

  // What's inside these isn't for people to read.
  is_code = (name == "script" or name == "style") and rest[1] != '/'
  whole = if is_code {
    closed_size(rest, rest[..name_size + 1], "</{rest[1..name_size + 1]}>")
  } else {
    none
  }

  Piece { size: whole else (end + 1), replacement: "\n" }
}

fn comment(rest: Str) -> Piece? {
  if rest.first_bytes(9).equals_no_case_ascii("<!doctype") {
    return Piece { size: try closed_size(rest, "<", ">"), replacement: "\n" }
  }

  if not rest.starts_with("<!--") { return none }
  Piece { size: try closed_size(rest, "<!--", "-->"), replacement: "" }
}

// Returns the size of `rest` from its opener through its closer, or none if another opener comes
// first. Stopping there keeps a text that's full of unclosed openers from taking quadratic time.
fn closed_size(rest: Str, opener: Str, closer: Str) -> Size? {
  (inside, _) = rest[opener.size..].cut_text(opener)
  opener.size + (try inside.find_bytes(closer)) + closer.size
}

const reference_chars = ascii_set_where(c => c.is_letter() or c.is_digit() or c == '#')

fn reference(rest: Str) -> Piece? {
  end = rest.skip(1, reference_chars)
  if rest.get(end) != ';' { return none }
  name = rest[1..end]
  meaning = if name.starts_with("#") {
    html.unescape(rest[..end + 1])
  } else {
    "{try html.entity(name)}"
  }

  Piece { size: end + 1, replacement: meaning }
}

const bracket_stops = ascii_set("[]\n")
const address_stops = ascii_set(")] \n")

// The "[" of "[text](address)".
fn link_start(rest: Str) -> Piece? {
  end = 1 + try rest[1..].find_in(bracket_stops)
  _ = try link_end(rest[end..])
  Piece { size: 1, replacement: "" }
}

// The "](address)" of "[text](address)".
fn link_end(rest: Str) -> Piece? {
  if not rest.starts_with("](") { return none }
  end = 2 + try rest[2..].find_in(address_stops)
  if rest[end] == ')' { Piece { size: end + 1, replacement: "" } } else { none }
}

// A run of *, _, ~ or `. It's text in "2 * 3", "2*3", "file_name" and "~5".
fn emphasis(before: Str, rest: Str) -> Piece {
  sign = rest[0]
  size = rest.bytes.find_where(byte => byte != sign) else rest.size
  var behind = before, ahead = rest[size..]
  left = behind.next_back() else ' '
  right = ahead.next_char() else ' '

  is_text = (left.is_space() and right.is_space())
    or (is_alphanumeric(left) and is_alphanumeric(right) and size == 1)
    or (sign == '~' and size != 2)
  Piece { size, replacement: if is_text { none } else { "" } }
}

fn is_alphanumeric(c: Char) -> Bool { unicode.is_letter(c) or unicode.is_digit(c) }
