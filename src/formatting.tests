test "tags, emphasis and links are taken out" {
  plain = strip(`<B>Save</B> the **new** _file_ [here](https://a.example/1)<!-- or not -->.`)
  expect plain.text == "Save the new file here."
  expect plain.markup[..4] == ["<B>", "</B>", "**", "**"]
  expect strip(`un<span class="x">believ</span>able ~~no~~`).text == "unbelievable no"
  expect strip("run `ls`").text == "run ls"
}

test "what only looks like formatting stays" {
  text = each(
    "Press <Enter> now",
    "a < b and c > d",
    "<b.smith@a.example>",
    "2 * 3 = 2*3",
    "file_name takes ~5 s",
    "[sic] (really)",
    "see [1](in the appendix)",
    "R&D; Q&A",
    "<!-- never closed",
    "é<é&é[é](é",
  )
  expect strip(text).text == text
}

test "references are decoded, and blocks are separated" {
  expect strip("caf&eacute; &amp; th&#233; &lt;b&gt;").text == "café & thé <b>"
  expect strip("<!DOCTYPE html><p>One</p>Two<br/>Three").text == "\n\nOne\nTwo\nThree"
  expect strip("a<script>if (x < 1) go()</script>b<style>p</style>").text == "a\nb\n"
}

test "a part of the plain text leads back to its source" {
  source = "R&amp;D <b>wins.</b> *Yes*"
  plain = strip(source)
  (start, end, expected) = each((0, 3, "R&amp;D"), (4, 9, "<b>wins.</b>"), (10, 13, "*Yes*"))
  span = plain.around(Span { start, end })
  expect source[span.start..span.end] == expected
}
