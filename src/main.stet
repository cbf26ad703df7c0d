// tmquote DOCUMENT
//
// Lists a document's sentences, and counts their words.
import cli
import io
import ./sentences

// Lists a document's sentences, and counts their words.
data Options { document: cli.File }

Options is cli.Cli { document as "DOCUMENT" }

fn main() -> u8 {
  options = cli.read<Options>("tmquote") catch e { return cli.report(e) }
  document = io.read_text(options.document.path()) catch e { return io.report(2, "tmquote: {e}") }
  for sentence in sentences.split(document, :wrapped) {
    Console.print("{sentence.masked.words.size} {sentence.text}")
  }

  0
}
