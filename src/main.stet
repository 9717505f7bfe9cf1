// longnames FOLDER
import cli
import io
import ./source { Source }

// Lists the clipped names in a tree of recovered files.
data Options { folder: cli.File }

Options is cli.Cli { folder as "FOLDER" }

fn main() -> u8 {
  options = cli.read<Options>("longnames") catch e { return cli.report(e) }
  source = Source.open(options.folder.path()) catch e { return io.report(2, "longnames: {e}") }
  for entry in source.tree.entries {
    if entry.clipped is not none { Console.print(entry.path) }
  }

  for path in source.left_out { Console.print("left out: {path}") }

  0
}
