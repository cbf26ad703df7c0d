// tmquote DOCUMENT
//
// Prints a document without its formatting.
import cli
import io
import ./formatting

// Prints a document without its formatting.
data Options { document: cli.File }

Options is cli.Cli { document as "DOCUMENT" }

fn main() -> u8 {
  options = cli.read<Options>("tmquote") catch e { return cli.report(e) }
  document = io.read_text(options.document.path()) catch e { return io.report(2, "tmquote: {e}") }
  Console.print(formatting.strip(document).text)
  0
}
