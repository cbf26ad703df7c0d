# Notes

## Open questions
SPEC.md is a short brief, so these were decided here. The owner may want them otherwise.

1. **What do the stores speak?** The brief names no API, so README.md defines a small one in JSON.
   A real store may need an adapter.
2. **Is a number a word?** Here it isn't: numbers are masked, so they're neither scored nor charged.
   Some agencies count them.
3. **What are the bands and discounts?** The trade's usual ones: repetition, 100%, 95-99%, 85-94%,
   75-84% and new. Each discount is an option.
4. **Does a near match with an earlier sentence earn a discount?** Here it does, like one with a
   store. The brief only says that earlier sentences are considered.

## Rules that must always hold
1. Every word is charged once, in exactly one price band, and the bands add up to the total.
2. A sentence is charged as a repetition only after its first appearance, and always after it.
3. If a store doesn't answer for a sentence, the quote names that sentence and says that it's
   provisional. Silence is never taken for "no match".
4. Nobody gets a discount for a likeness that isn't there. A match is scored here, word by word,
   and is 100% only if nothing but numbers and formatting differs.
5. The draft never shows an old job's number in place of this document's without saying so.
6. The client's store never sees the translator's token or past work, and her store never sees the
   client's.
7. A run never overwrites the document, nor a draft unless it's told to.
