// Writes the draft, in which each sentence has its best suggestion and what to check in it.
import unicode
import ./analysis { Finding, Suggestion }
import ./masking
import ./numbers
import ./sentences { Sentence }

pub fn draft_text(sentences: [Sentence], findings: [Finding]) -> Text {
  var text = ""
  for at, finding in findings {
    sentence = sentences[at]
    if at > 0 { text.add("\n") }
    words = finding.words.with_noun("word", "words")
    text.add("[{at + 1}] line {sentence.line}, {words}, {finding.band.label}\n")
    text.add(field("source", sentence.text))

    if finding.suggestion is some(suggestion) {
      text.add(suggested(suggestion, sentence))
    } else {
      text.add(field("draft", ""))
    }

    if finding.likeness is some(likeness) {
      text.add(
        field("earlier", "[{likeness.at + 1}], {likeness.score}%: {sentences[likeness.at].text}")
      )
    }

    for store in finding.unanswered { text.add(field("check", "no answer from {store.label}")) }
  }

  text
}

fn suggested(suggestion: Suggestion, sentence: Sentence) -> Text {
  candidate = suggestion.candidate
  past = masking.mask(candidate.source)
  adapted = numbers.adapt(candidate.target, past, sentence.masked)

  var text = field("draft", adapted.text)
  text.add(field("match", "{suggestion.store.label}, {suggestion.score}%: {candidate.source}"))
  match adapted.fit {
    :same => {}
    :updated => text.add(field("check", "the numbers were updated"))
    :stale => text.add(field("check", "THE NUMBERS DIFFER, and weren't updated"))
  }

  if past.markup != sentence.masked.markup { text.add(field("check", "the formatting differs")) }
  text
}

fn field(name: Str, value: Str) -> Text {
  if value.is_empty() { return "{name}:\n" }
  label = "{name}:".pad_end(9)
  "{label}{one_line(value)}\n"
}

// A value stays on its line, so that a store's text can't pass for another field. No-break spaces
// and direction marks are part of a translation, so printf.replace_control_chars would spoil it.
fn one_line(value: Str) -> Text {
  var line = ""
  for c in value.words().list().join(" ").chars {
    is_control = unicode.category(c) is :control | :line_separator | :paragraph_separator
    line.push_char(if is_control { '\u{fffd}' } else { c })
  }

  line
}
