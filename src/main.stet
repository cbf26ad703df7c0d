// tmquote DOCUMENT --from LANGUAGE --to LANGUAGE --rate PRICE --draft FILE
//
// Prices a translation job by how much of it has been translated before. OWN_STORE_URL and
// CLIENT_STORE_URL say where the two stores are.
import cli
import client
import io
import settings
import tasks
import web
import ./analysis { Store }
import ./draft
import ./pricing { Percent, Rate, Tariff }
import ./report
import ./sentences
import ./stores

// Prints a quote for translating a document, and saves a draft with the best suggestions.
data Options {
  document: cli.File,        // UTF-8 text, which may have Markdown or HTML in it
  source: Name,              // the document's language, as the stores name it
  target: Name,              // the language to translate it into
  rate: Rate,                // the price of a new word
  draft: cli.File,           // where to save the draft
  overwrite: Bool,           // replace the draft if it exists
  currency: Name?,           // shown in the quote
  repetition: Percent = 20,  // the percentage of the rate that's charged for a repetition
  exact: Percent = 30,       // the same for a 100% match
  high: Percent = 50,        // the same for a 95-99% match
  medium: Percent = 70,      // the same for an 85-94% match
  low: Percent = 85,         // the same for a 75-84% match
  by_line: Bool,             // every line break ends a sentence
}
  where exact <= high <= medium <= low,
    "a closer match can't cost more: keep --exact <= --high <= --medium <= --low"

type Name = Text where not it.is_blank(), "can't be blank"

Options is cli.Cli {
  document as "DOCUMENT",
  source as "--from LANGUAGE",
  target as "--to LANGUAGE",
  rate as "--rate PRICE",
  currency as "--currency NAME"
}

fn Options.tariff(self) -> Tariff {
  Tariff {
    rate: @rate,
    repetition: @repetition,
    exact: @exact,
    high: @high,
    medium: @medium,
    low: @low,
  }
}

const exit_provisional: u8 = 1

// The ways that a run can fail. Each one holds the message for the user.
type Failure = refused(LogLine) | output_lost(LogLine)

// Returns the client's store and the translator's. Each token can only go to its own store.
fn connect() -> (web.Client, web.Client) {
  client_url =
    settings.url("CLIENT_STORE_URL") else fail settings.invalid("CLIENT_STORE_URL", "isn't set")
  own_url = settings.url("OWN_STORE_URL") else fail settings.invalid("OWN_STORE_URL", "isn't set")

  var client_auth: web.Auth? = none, own_auth: web.Auth? = none
  if settings.has("CLIENT_STORE_TOKEN") {
    client_auth = web.bearer_from_env("CLIENT_STORE_TOKEN", client_url)
  }

  if settings.has("OWN_STORE_TOKEN") { own_auth = web.bearer_from_env("OWN_STORE_TOKEN", own_url) }

  (stores.at(client_url, client_auth), stores.at(own_url, own_auth))
}

fn warn_of_silence(store: Store, outcome: stores.Outcome) {
  problem = outcome.problem else return
  io.print_error("tmquote: {store.label} didn't answer every search: {problem}")
}

// She may have begun to translate in an earlier draft, so it's only replaced on request.
fn draft_refusal(document: Path, draft_file: Path, overwrite: Bool) -> LogLine? {
  if io.is_same_file(document, draft_file) { return "--draft is the document itself" }
  if not overwrite and io.exists(draft_file) {
    return "the draft already exists, so choose another name or pass --overwrite"
  }

  none
}

fn save_draft(file: Path, text: Str, overwrite: Bool) {
  if overwrite { io.save(file, text) } else { io.save_new(file, text) }
}

fn run(options: Options) -> u8 {
  claim if not options.overwrite { io.save never called }

  (client_store, own_store) = connect() catch e { fail Failure.refused("{e}") }
  document = io.read_text(options.document.path()) catch e { fail Failure.refused("{e}") }
  refusal = draft_refusal(
    options.document.path(),
    options.draft.path(),
    options.overwrite,
  ) catch e {
    fail Failure.refused("{e}")
  }

  if refusal is some(reason) { fail Failure.refused(reason) }

  found = sentences.split(
    document.trim_prefix("\u{feff}"),
    if options.by_line { :by_line } else { :wrapped },
  )
  masked = found.map(sentence => sentence.masked)

  // Both searches are made from the document alone, so neither store learns what the other holds.
  languages = stores.Languages { source: options.source, target: options.target }
  texts = masked.map(sentence => sentence.text)
  (from_client, from_own) = with Http = client.new_pool(quiet: true) {
    tasks.all(
      () => stores.search(client_store, languages, texts),
      () => stores.search(own_store, languages, texts),
    )
  }

  warn_of_silence(:client, from_client)
  warn_of_silence(:own, from_own)

  findings = analysis.analyze(masked, from_client.answers, from_own.answers)
  quote = pricing.quote(findings, options.tariff()) catch _ {
    fail Failure.refused("the price is too large to work out, so check --rate")
  }

  save_draft(options.draft.path(), draft.draft_text(found, findings), options.overwrite) catch e {
    fail Failure.output_lost("can't save the draft: {e}")
  }

  heading = report.Heading {
    document: "{options.document}",
    source: options.source,
    target: options.target,
    rate: options.rate,
    currency: options.currency,
  }

  io.write_stdout(report.quote_text(heading, quote, found, findings)) catch e {
    fail Failure.output_lost("the quote is incomplete: {e}")
  }

  if quote.is_provisional() { exit_provisional } else { 0 }
}

fn main() -> u8 {
  options = cli.read<Options>("tmquote") catch e { return cli.report(e) }
  run(options) catch failure {
    match failure {
      :refused(message) => io.report(2, "tmquote: {message}")
      :output_lost(message) => io.report(3, "tmquote: {message}")
    }
  }
}
