// longnames FOLDER
import cli
import io
import ./short_names { Clipped }

// Lists the clipped names in a folder of recovered files.
data Options { folder: cli.File }

Options is cli.Cli { folder as "FOLDER" }

fn main() -> u8 {
  options = cli.read<Options>("longnames") catch e { return cli.report(e) }
  names = io.list_names(options.folder.path()) catch e { return io.report(2, "longnames: {e}") }
  for name in names {
    if Clipped.read(name) is not none { Console.print(name) }
  }

  0
}
