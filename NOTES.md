# Notes

## Open questions
SPEC.md is a short brief, so these were decided here. The owner may want them otherwise.

1. **What do the stores speak?** The brief names no API, so README.md defines a small one in JSON.
   A real store may need an adapter.
2. **Is a number a word?** Here it isn't: numbers are masked, so they're neither scored nor charged.
   Some agencies count them.
3. **What are the bands and discounts?** The trade's usual ones: repetition, 100%, 95-99%, 85-94%,
   75-84% and new. Each discount is an option.
4. **Does a near match with an earlier sentence earn a discount?** Here it does, like one with a
   store. The brief only says that earlier sentences are considered.

## Rules that must always hold
1. Every word is charged once, in exactly one price band, and the bands add up to the total.
2. A sentence is charged as a repetition only after its first appearance, and always after it.
3. If a store doesn't answer for a sentence, the quote names that sentence and says that it's
   provisional. Silence is never taken for "no match".
4. Nobody gets a discount for a likeness that isn't there. A match is scored here, word by word,
   and is 100% only if nothing but numbers and formatting differs.
5. The draft never shows an old job's number in place of this document's without saying so.
6. The client's store never sees the translator's token or past work, and her store never sees the
   client's.
7. A run never overwrites the document, nor a draft unless it's told to.

## Other rules
- There's no dictionary, so each Chinese character is one, as is each Thai letter.
  "e-mail" and "M8" are one word each, and "5mg" is a number and a word.
- Only HTML's own elements are tags, so "<Enter>" is a word. Comments, scripts, styles, attributes and
  links' addresses aren't charged. Markdown code and bare addresses are.
- A heading, a list item, a table cell or an HTML block ends a sentence. A full stop after an initial
  or a common abbreviation doesn't, nor one before a lowercase letter. The abbreviations are a fixed,
  mostly English list.
- A stretch with no words, such as a page number, is in neither the quote nor the draft.
- Sentences that differ only in numbers or formatting are the same sentence. Ones that differ only in
  case or punctuation score 99%.
- A repetition is priced as one even if a store has a 100% match for it.
- Below 75% there's no suggestion. A candidate with a blank translation is ignored.
- Between equal scores, the client's store wins, and within a store, a candidate with the same numbers.
- Numbers are only updated in a 100% match whose translation has just the past sentence's numbers, and
  only from one plain whole number to another. Otherwise the draft says that they differ.
- Formatting is never carried into a suggestion. The draft says when it differs.
- A closer match can't be set to cost more than a looser one.
- The rate has up to four decimal places. Each band is rounded to two, with a half rounded up,
  whatever the currency.
- A batch is tried up to three times, for 20 s each. After three failed batches in a row, that store
  isn't asked again, and its remaining sentences are unanswered.
- A reply with an unknown or repeated id leaves its whole batch unanswered.
- A provisional quote prices each sentence by what did answer. Repetitions of an unanswered sentence
  are listed as affected too.
- The quote has no text from either store, so it can go to the client. The draft can have other
  clients' text from the translator's store.
- If the draft can't be saved, no quote is printed.
