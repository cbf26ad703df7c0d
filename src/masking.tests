test "numbers and formatting are masked" {
  expect mask("Take <b>2</b>  tablets,\u{a0}or 1,000.5mg.") == Masked {
    text: `Take {0} tablets, or {0}mg.`,
    words: ["take", "tablets", "or", "mg"],
    numbers: ["2", "1,000.5"],
    markup: ["<b>", "</b>"],
  }

  expect mask("صفحة ٣").numbers == ["٣"]
  expect mask(`Use {0}`).text != mask("Use 7").text
}

test "a sign or a fraction is part of the numbers" {
  expect mask("-5 to −2 (-1), 5-10, COVID-19, 1½ m²").numbers
    == ["-5", "−2", "-1", "5", "10", "19", "1", "½", "²"]
}

test "what counts as a word" {
  expect mask("Don’t e-mail my mother-in-law - call").words
    == ["don't", "e-mail", "my", "mother-in-law", "call"]
  expect mask("An M8 bolt, a 10-year plan").words == ["an", "m8", "bolt", "a", "year", "plan"]
  expect mask("un<i>believ</i>able").words == ["unbelievable"]
  expect mask("你好。").words == ["你", "好"]
  expect mask(each("", "12 + 3 = 15", "<br> --- !")).words.is_empty()
}

test "spellings that look the same are the same" {
  expect mask("Cafe\u{301} bar\u{ad}code").text == mask("Caf&eacute; barcode").text
}

test "every letter of any text is in a word" (text: Text) {
  letters = tokens(text)
    .filter(token => token.kind is :word)
    .sum(
      token => text[token.span.start..token.span.end].char_list().count(c => unicode.is_letter(c))
    )
  expect letters == text.char_list().count(c => unicode.is_letter(c))
}
