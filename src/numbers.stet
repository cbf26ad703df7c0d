// Puts a sentence's own numbers into a past translation, where that's safe.
import ./masking { Masked }

pub type Fit =
  | same     // The past sentence had the same numbers.
  | updated  // Its numbers have been replaced.
  | stale    // They differ, and the translator has to replace them.

pub data Adapted { text: Text, fit: Fit }

// `translation` is the translation of `past`, and is being suggested for `sentence`.
pub fn adapt(translation: Str, past: Masked, sentence: Masked) -> Adapted {
  claim (result.fit == :same) == (past.numbers == sentence.numbers)
  claim if result.fit != :updated { result.text == translation }

  if past.numbers == sentence.numbers { return Adapted { text: translation, fit: :same } }

  // In a near match, a number in the same position may mean something else.
  stale = Adapted { text: translation, fit: :stale }
  if past.text != sentence.text { return stale }

  spans = masking.find_numbers(translation)
  translated = spans.map(span => "{translation[span.start..span.end]}")
  numbers = replacements(translated, past.numbers, sentence.numbers) else return stale

  var text = "", copied: Size = 0
  for at, span in spans {
    text.add(translation[copied..span.start])
    text.add(numbers[at])
    copied = span.end
  }

  text.add(translation[copied..])
  Adapted { text, fit: :updated }
}

// Returns what each number in a translation becomes, or none if that's in any doubt. They're paired
// by value, since a translation may reorder them.
fn replacements(translated: [Text], past: [Text], wanted: [Text]) -> List<Text>? {
  claim if result is some(numbers) {
    numbers.size == translated.size and past.size == wanted.size and every k in 0..translated.size {
      past.has(translated[k]) and every i in 0..past.size {
        if past[i] == translated[k] { numbers[k] == wanted[i] }
      }
    }
  }

  if past.size != wanted.size or translated.sorted() != past.sorted() { return none }
  var numbers = List<Text>()
  for number in translated { numbers.push(try replacement(number, past, wanted)) }
  numbers
}

fn replacement(number: Text, past: [Text], wanted: [Text]) -> Text? {
  require past.size == wanted.size
  claim if result is some(new) {
    past.has(number) and every i in 0..past.size {
      if past[i] == number { new == wanted[i] }
    }
  }

  new = wanted[try past.find(number)]
  for at, other in past {
    if other == number and wanted[at] != new { return none }
  }

  // "1,500" is one and a half in German, so a number with a separator is left to the translator.
  if new == number or (is_plain(number) and is_plain(new)) { new } else { none }
}

fn is_plain(number: Str) -> Bool { number.bytes.all(byte => byte.is_digit()) }
