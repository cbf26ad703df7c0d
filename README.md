# tmquote
Prices a translation job by how much of it has been translated before. It splits a document into
sentences, looks them up in your own store of past translations and your client's, and compares each
with the sentences before it. It prints a quote by price band, and saves a draft that has the best
suggestion for each sentence.

## Running it
`stet build` writes tmp/main. To try it with the two small stores in example/:

    python3 example/store.py 8701 example/own.tsv &
    python3 example/store.py 8702 example/client.tsv &
    sleep 1
    export OWN_STORE_URL=http://127.0.0.1:8701 CLIENT_STORE_URL=http://127.0.0.1:8702
    tmp/main example/manual.md --from en --to de --rate 0.12 --currency EUR --draft tmp/draft.txt

It prints:

    QUOTE
    example/manual.md, en to de, at 0.12 EUR a word

    Band          Sentences  Words  Charged at  Amount
    Repetition            1      7         20%    0.17
    100% match            1      3         30%    0.11
    95-99% match          0      0         50%    0.00
    85-94% match          1      7         70%    0.59
    75-84% match          1      4         85%    0.41
    New                   2      9        100%    1.08
    Total                 6     30                2.36

The draft has an entry like this for each sentence:

    [2] line 3, 3 words, 100% match
    source:  Tighten the **6** screws.
    draft:   Die 6 Schrauben anziehen.
    match:   the client's store, 100%: Tighten the 4 screws.
    check:   the numbers were updated
    check:   the formatting differs

- The document is UTF-8 text, and may have Markdown or HTML in it. A paragraph runs until a blank
  line. If it has one on each line, as a word processor's export does, pass `--by-line`.
- `--repetition`, `--exact`, `--high`, `--medium` and `--low` set the percentage that each band pays.
- An existing draft is only replaced with `--overwrite`.
- OWN_STORE_TOKEN and CLIENT_STORE_TOKEN are optional bearer tokens. They need an https address,
  unless the store is on this machine.
- It exits with 0 for a final quote, 1 for a provisional one, 2 for a bad option, setting or
  document, and 3 if the draft or the quote couldn't be written.

## What a store has to do
It answers `POST /search`, below its URL, with up to `limit` candidates for each of up to 50 queries.
A query has no formatting, and `{0}` in place of each number. A store's own scores aren't used.

    {"source_language": "en", "target_language": "de", "limit": 10,
     "queries": [{"id": 0, "text": "Tighten the {0} screws."}]}

    {"results": [{"id": 0, "candidates": [
      {"source": "Tighten the 4 screws.", "target": "Die 4 Schrauben anziehen."}]}]}

"No match" is an empty `candidates`. A query with no result is unanswered.

## What's proved
These start from the sentences once they've been split and masked, and from the stores' answers once
they've been read. They hold whenever a quote is worked out.
- Each sentence's words are charged in exactly one band. A band's amount is its words at its share of
  the rate, to the nearest cent, and the total is the sum of the bands.
- A sentence is a repetition if the same masked sentence came earlier, and only then.
- A score is 100 only for the same masked sentence. Any other is the share of the longer sentence's
  words that need no edit, rounded down, and at most 99.
- Any other sentence's band is the one for the best of the matches that were chosen for it, and
  those have their true scores.
- The quote is provisional just when some sentence lacks an answer from a store, and its list of
  affected sentences has every such sentence and no other.
- A suggestion's numbers count as the same only if the past sentence had the same ones. The number
  that's chosen to replace another stands where that one stood in the past sentence.

## What's only tested
- Splitting, masking and counting words, and finding and rewriting the numbers in a translation.
- That the chosen match is the best one. The search for earlier sentences is compared with scoring
  every pair.
- The calls to the stores, against fakes that fail, hang and send bad replies, and that neither store
  is sent the other's token or work.
- Which option sets which band's share, the wording of the quote and the draft, and that files aren't
  overwritten.
- Size: test/run.py prices a million words, which takes about 5 s and 300 MB with local stores.
