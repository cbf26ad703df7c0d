// Tells the line breaks that end a block of text from those that only wrap it, much as Markdown
// does.

// `wrapped` paragraphs may run over several lines. `by_line` has one on each line.
pub type Layout = wrapped | by_line

// Returns the document with a line break only where a block ends. The marks of headings, lists,
// quotes and tables are blanked out, and every other byte stays where it was.
pub fn unwrap(document: Str, layout: Layout) -> Text {
  var unwrapped = "", line_break = "", previous = Block.blank
  for whole_line in document.split_inclusive('\n') {
    line = whole_line.trim_suffix("\n").trim_suffix("\r")
    (block, text) = classify(line, previous)
    is_wrap = layout is :wrapped and block is :continued
    unwrapped.add((if is_wrap { " " } else { "\n" }).repeat(line_break.size))
    unwrapped.add(" ".repeat(line.size - text.size))
    if block is :table_row { unwrapped.add(text.replace("|", "\n")) } else { unwrapped.add(text) }

    line_break = whole_line[line.size..]
    if block is not :continued { previous = block }
  }

  unwrapped + line_break
}

type Block = blank | heading | table_row | list_item | paragraph | continued

const indent = ascii_set(" \t")
const rule_chars = ascii_set("-=*_~` \t")
const digits = ascii_set_where(c => c.is_digit())

// Returns what a line is, and the end of it that's text.
fn classify(line: Str, previous: Block) -> (Block, Str) {
  var rest = line.trim_start_chars(indent)
  while rest == ">" or rest.starts_with("> ") or rest.starts_with(">>") {
    rest = rest[1..].trim_start_chars(indent)
  }

  // A code fence may name its language.
  is_fence = rest.starts_with("```") and rest.trim_start_chars("`").bytes.all(c => c.is_letter())
  if is_fence or rest.trim_chars(rule_chars).is_empty() { return (:blank, "") }
  if rest.starts_with("|") { return (:table_row, rest) }

  (marker, after_marker) = rest.cut_in(indent)
  is_in_paragraph = previous is :paragraph
  if after_marker is some(text) {
    if marker.trim_chars("#").is_empty() { return (:heading, text) }
    if is_list_marker(marker, is_in_paragraph) { return (:list_item, text) }
  }

  (if is_in_paragraph or previous is :list_item { :continued } else { :paragraph }, rest)
}

// A wrapped line may begin with "1999.", so only a 1 can start a list inside a paragraph.
fn is_list_marker(marker: Str, is_in_paragraph: Bool) -> Bool {
  if marker is "-" | "*" | "+" | "•" { return true }
  size = marker.skip(0, digits)
  size > 0 and marker[size..] is "." | ")" and (marker[..size] == "1" or not is_in_paragraph)
}
