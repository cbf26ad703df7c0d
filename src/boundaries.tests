test "a word holds together across its marks and apostrophes" {
  expect word_segments("l'eau, 1,000.5 a_b. x,y")
    == ["l'eau", ",", " ", "1,000.5", " ", "a_b", ".", " ", "x", ",", "y"]
  expect word_segments("हिन्दी می\u{200c}روم").size == 3
  expect word_segments("サーバーを4台") == ["サーバー", "を", "4", "台"]
}

test "a stop ends a piece, with what closes it" {
  expect sentence_pieces("(Go.) „Ja!“ « Quoi ? » A.b?c\nEnd. \nNext")
    == ["(Go.) ", "„Ja!“ ", "« Quoi ? » ", "A.b?c\n", "End. \n", "Next"]
  expect sentence_pieces("「はい。」次。“好”") == ["「はい。」", "次。", "“好”"]
}

test "nothing is lost" (text: Text) {
  expect word_segments(text).join("") == text and sentence_pieces(text).join("") == text
}
