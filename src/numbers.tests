fn adapted(past: Str, translation: Str, sentence: Str) -> Adapted {
  adapt(translation, masking.mask(past), masking.mask(sentence))
}

test "the same numbers need nothing done" {
  expect adapted("Cut 1.5 m", "1,5 m kürzen", "Cut off 1.5 m")
    == Adapted { text: "1,5 m kürzen", fit: :same }
}

test "numbers are replaced by value, in the translation's order" {
  expect adapted("Take 2 for 5 days", "5 Tage lang 2 nehmen", "Take 5 for 10 days")
    == Adapted { text: "10 Tage lang 5 nehmen", fit: :updated }
}

test "the translation's formatting is left alone" {
  expect adapted("Step 1", `<h1>&Eacute;tape <b>1</b>[!](p/1)</h1>`, "Step 20").text
    == `<h1>&Eacute;tape <b>20</b>[!](p/1)</h1>`
}

test "in any doubt, the old numbers stay and are called stale" {
  (past, translation, sentence) = each(
    ("Take 2 pills", "Zwei Pillen nehmen", "Take 3 pills"),
    ("Take 2 for 2 days", "2 Tage lang 2", "Take 2 for 7 days"),
    ("Take 2 mg", "2 mg nehmen", "Take 1,500 mg"),
    ("Take 1.5 mg", "1,5 mg nehmen", "Take 3 mg"),
    ("Add ½ cup", "½ Tasse zugeben", "Add ¼ cup"),
    ("Keep at 5 °C", "Bei 5 °C lagern", "Keep at -5 °C"),
    ("Walk 5 miles", "5 Meilen (8 km) gehen", "Walk 9 miles"),
    ("Take 2 mg", "2 mg nehmen", "Take 3 mg now"),
    ("Take 2 mg", "2 mg nehmen", "Take mg"),
  )
  expect adapted(past, translation, sentence) == Adapted { text: translation, fit: :stale }
}

test "an updated translation has just the sentence's numbers" (past: (u8, u8), now: (u8, u8)) {
  got = adapted("A {past.0} b {past.1}.", "X *{past.1}* y {past.0}.", "A {now.0} b {now.1}.")
  if past.0 == past.1 and now.0 != now.1 {
    expect got.fit == :stale
  } else {
    expect got.text == "X *{now.1}* y {now.0}."
  }
}
