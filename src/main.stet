// longnames FOLDER
import cli
import io
import ./gather
import ./plan { Plan }
import ./report
import ./source { Source }

// Finds the long names of the clipped files in FOLDER.
data Options { folder: cli.File }

Options is cli.Cli { folder as "FOLDER" }

fn run(options: Options) -> u8 {
  source = Source.open(options.folder.path())
  candidates = gather.gather(source)
  plan = Plan(source.tree, candidates)
  io.write_stdout(report.write(source.tree, candidates, plan, source.left_out))
  if source.left_out.is_empty() { 0 } else { 1 }
}

fn main() -> u8 {
  options = cli.read<Options>("longnames") catch e { return cli.report(e) }
  run(options) catch e { io.report(2, "longnames: {e}") }
}
