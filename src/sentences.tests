fn texts(document: Str) -> List<Text> { split(document, :wrapped).map(sentence => sentence.text) }

test "a document is split at the ends of its sentences" {
  expect texts("Stop. Is it 3.5\nmm? \"Yes!\" Good") == ["Stop.", "Is it 3.5 mm?", `"Yes!"`, "Good"]
  expect texts("你好。再见！") == ["你好。", "再见！"]
  expect texts("I said no. So did I. Heat to 20 °C. Go.").size == 4
  expect texts("It's done. 5 screws remain.").size == 2
  expect texts("Ask the Dr.\n\nthen go").size == 2
  expect texts(each("", " \n", "12.\n\n***")).is_empty()
}

test "an abbreviation or a quotation doesn't end one" {
  text = each(
    "Ask Dr. Lee or J. K. Smith.",
    "See Fig. 3 and No. 4.",
    "Use a solvent, e.g. Acetone, etc. and wait.",
    "Bolts, nuts etc. (see below).",
    `"Stop!" he said.`,
  )
  expect texts(text) == [text]
}

test "a sentence keeps its formatting, and knows its line" {
  found = split("# Title\n\n<p><b>One.</b> *Two\nlines.*</p>\n<p>R&amp;D</p>", :wrapped)
  expect found.map(sentence => (sentence.line, sentence.text))
    == [(1, "Title"), (3, "<b>One.</b>"), (3, "*Two lines.*"), (5, "R&amp;D")]
}

table Fragment | text: Str         | words: Int {
  word         | " Wörd "          | 1
  lower        | " word "          | 1
  title        | " Dr. "           | 1
  bold         | " <b>word</b> "   | 1
  starred      | " **Word.** "     | 1
  link         | " [A b. C d](e) " | 4
  ideograph    | " 字。"           | 1
  stop         | ". "              | 0
  question     | "? "              | 0
  number       | " 12 "            | 0
  newline      | "\n"              | 0
  item         | "\n- "            | 0
  row          | "\n| "            | 0
  block        | "<p>"             | 0
  comment      | "<!-- a. B -->"   | 0
}

test "every word is in exactly one sentence" (fragments: List<Fragment>, lines: layout.Layout) {
  found = split(fragments.map(fragment => fragment.text).join(""), lines)
  expect found.sum(sentence => sentence.masked.words.size)
    == fragments.sum(fragment => fragment.words)
}

test "any text can be split" (document: Text, lines: layout.Layout) {
  expect split(document, lines).map(sentence => sentence.line).is_sorted()
}
