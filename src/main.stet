// tmquote DOCUMENT
//
// Counts the words in a document.
import cli
import io
import ./masking

// Counts the words in a document.
data Options { document: cli.File }

Options is cli.Cli { document as "DOCUMENT" }

fn main() -> u8 {
  options = cli.read<Options>("tmquote") catch e { return cli.report(e) }
  document = io.read_text(options.document.path()) catch e { return io.report(2, "tmquote: {e}") }
  Console.print(masking.mask(document).words.size.with_noun("word", "words"))
  0
}
