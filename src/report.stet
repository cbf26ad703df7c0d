// Writes the quote. It's meant for the client, so it has no text from either store.
import printf
import unicode
import ./pricing { Quote, Rate }
import ./analysis { Finding }
import ./sentences { Sentence }

// What the quote says about the job, above its table.
pub data Heading { document: Text, source: Text, target: Text, rate: Rate, currency: Text? }

pub fn quote_text(
  heading: Heading,
  quote: Quote,
  sentences: [Sentence],
  findings: [Finding],
) -> Text {
  title = if quote.is_provisional() { "PROVISIONAL QUOTE" } else { "QUOTE" }
  currency = if heading.currency is some(name) { " {name}" } else { "" }
  rate = heading.rate.text().without_trailing_zeros()
  about = "{heading.document}, {heading.source} to {heading.target}, at {rate}{currency} a word"

  var text = "{title}\n{printf.replace_control_chars(about)}\n\n{band_table(quote)}"
  if not quote.is_provisional() { return text }

  count = quote.affected.size.with_noun("sentence", "sentences")
  text.add("\nA store didn't answer for {count}, so there may be better matches for:\n")
  for at in quote.affected {
    stores = findings[at].unanswered.map(store => store.label).join(" or ")
    text.add("[{at + 1}] line {sentences[at].line}, no answer from {stores}\n")
    text.add("    {printf.replace_control_chars(sentences[at].text)}\n")
  }

  text
}

fn band_table(quote: Quote) -> Text {
  var rows: List<List<Text>> = [["Band", "Sentences", "Words", "Charged at", "Amount"]]
  for charge in quote.charges {
    rows.push([
      charge.band.label,
      "{charge.sentences}",
      "{charge.words}",
      "{charge.share}%",
      "{charge.amount}",
    ])
  }

  sentences = quote.charges.sum(charge => charge.sentences)
  words = quote.charges.sum(charge => charge.words)
  rows.push(["Total", "{sentences}", "{words}", "", "{quote.total}"])
  unicode.format_table(rows, [:left, :right, :right, :right, :right])
}
