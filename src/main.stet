// longnames FOLDER [COPY] [--catalog FILE]... [--choices FILE] [--questions] [--save-report]
import cli
import io
import sockets
import system
import ./choices { Choices }
import ./choices_file
import ./gather
import ./plan { Plan }
import ./renamed_copy
import ./report
import ./short_names
import ./source { Source }

// Finds the long names of the clipped files in FOLDER, and says where each was found. With COPY, it
// also builds a renamed copy in a new folder of that name.
data Options {
  folder: cli.File,
  destination: cli.File?,
  catalogs: List<cli.File>,  // also search this file, from outside FOLDER
  choices: cli.File?,        // obey the decisions in this file, from outside FOLDER
  questions: Bool,           // in place of the report, print lines to paste into the choices
  save_report: Bool,         // also save the report in COPY, as "Long names.txt"
}
  where not questions or destination is none, "--questions can't be used with COPY",
    not save_report or destination is not none, "--save-report needs COPY"

Options is cli.Cli {
  folder as "FOLDER",
  destination as "COPY",
  catalogs as "-c --catalog FILE",
  choices as "--choices FILE"
}

// Returns false if a time couldn't be kept. Ctrl-C removes what has been copied so far.
fn save_copy(source: Source, plan: Plan, to: Path, saved_report: Str?) -> Bool {
  (undated, signal) = sockets.until_signal([:int, :term, :hup], 30s, () => {
    renamed_copy.save(source, plan.new_paths(source.tree), to, saved_report)
  })

  if signal is some(received) { Signals.exit_with_signal(received) }
  for path in undated { Log.line("longnames: couldn't keep the time of {path}") }
  undated.is_empty()
}

fn run(options: Options) -> u8 {
  // There's never a copy whose sources weren't printed, or one that wasn't asked for.
  claim before renamed_copy.save(_, _, _, _) { io.write_stdout returned _ }
  claim if options.destination is none { renamed_copy.save never called }
  claim if options.questions { renamed_copy.save never called }
  claim never uses files except [files.read, renamed_copy.save]

  // Nothing is printed, and so nothing is copied, unless the choices were read without a mistake.
  claim before io.write_stdout(_) { options.choices is none or choices_file.load returned _ }

  // A copy is given a report just if one was asked for, and that's all that the run prints.
  claim before renamed_copy.save(_, _, _, saved) {
    if saved is some(text) {
      options.save_report and io.printed() == text.bytes
    } else {
      not options.save_report
    }
  }

  claim io.write_stdout.calls.size <= 1
  claim never uses Stdout except [io.write_stdout]

  // The report never takes a recovered file's place, even on a disk that ignores capitals.
  claim before renamed_copy.save(_, paths, _, saved) {
    if saved is not none {
      every path in paths { short_names.key(path) != short_names.key("Long names.txt") }
    }
  }

  source = Source.open(options.folder.path())
  if options.destination is some(to) {
    renamed_copy.check_destination(options.folder.path(), to.path())
  }

  choices = if options.choices is some(file) {
    choices_file.load(file.text(), file.path(), options.folder.path(), source.tree)
  } else {
    Choices.empty()
  }

  survey = gather.gather(source, options.catalogs)
  if options.questions {
    plan = Plan(source.tree, survey, choices, :all_open)
    io.write_stdout(report.questions(source.tree, survey.candidates, plan))
  } else {
    plan = Plan(source.tree, survey, choices)
    if options.save_report {
      renamed_copy.check_report_name(source.tree, plan.new_paths(source.tree))
    }

    text = report.write(source.tree, survey.candidates, plan, source.left_out, choices)
    io.write_stdout(text)
    saved_report: Str? = if options.save_report { text } else { none }
    if options.destination is some(to) and not save_copy(source, plan, to.path(), saved_report) {
      return 1
    }
  }

  if source.left_out.is_empty() { 0 } else { 1 }
}

fn main() -> u8 {
  // A second --choices would otherwise replace the first, whose choices wouldn't be obeyed.
  options = cli.read<Options>("longnames", reject_repeats: true) catch e { return cli.report(e) }
  run(options) catch e {
    if e is choices_file.BadLines(bad) {
      for message in bad.messages { Log.line("longnames: {system.unquoted_line(message)}") }
      return 2
    }

    io.report(2, "longnames: {e}")
  }
}
