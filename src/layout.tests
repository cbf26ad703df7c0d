fn blocks(document: Str, layout: Layout = :wrapped) -> List<Text> {
  unwrap(document, layout)
    .lines()
    .map(line => line.words().list().join(" "))
    .filter(line => not line.is_empty())
}

test "a paragraph runs until a blank line" {
  expect blocks("One\r\ntwo\r\n \r\nThree\n---\nFour") == ["One two", "Three", "Four"]
  expect blocks("One\ntwo", :by_line) == ["One", "two"]
  expect blocks("> One\n> two\n>\n> Three") == ["One two", "Three"]
}

test "headings, items and cells are blocks, and their marks aren't text" {
  expect blocks("## Title\nText\n- a\n  b\n- c") == ["Title", "Text", "a b", "c"]
  expect blocks("Do this:\n1. a\n2) b") == ["Do this:", "a", "b"]
  expect blocks("| a | b |\n| c |\nd") == ["a", "b", "c", "d"]
  expect blocks("```sh\nls\n```") == ["ls"]
}

test "a wrapped line that begins with a number isn't an item" {
  expect blocks("It was in\n1999. Then\n#2 came") == ["It was in 1999. Then #2 came"]
}

table Fragment | text: Str {
  word         | "é"
  space        | " "
  newline      | "\n"
  carriage     | "\r"
  dash         | "-"
  hash         | "#"
  quote        | ">"
  bar          | "|"
  number       | "1."
}

test "every word stays where it was" (fragments: List<Fragment>, layout: Layout) {
  document = fragments.map(fragment => fragment.text).join("")
  unwrapped = unwrap(document, layout)
  expect unwrapped.size == document.size
  for at, byte in document.bytes {
    if byte > 127 { expect unwrapped[at] == byte }
  }
}
