// Builds the copy out of sight, syncs it, and then gives it its name in one step.
import error
import file_trees
import io
import system
import ./access
import ./short_names
import ./source { Source }
import ./tree { EntryId, Tree, top }

const report_name = "Long names.txt"

// Refuses a destination before any time is spent on the search.
pub fn check_destination(from: Path, to: Path) {
  if io.exists(to) {
    fail error.other("the copy has to be a new folder, and that name is taken")
  }

  if io.is_within(to, from) {
    fail error.other("the copy can't be inside the recovered folder")
  }

  // A save begins by removing what a killed one left behind.
  if io.real_path(from).split('/').any(name => file_trees.is_unfinished(name)) {
    fail error.other("the recovered folder is part of an unfinished copy, so move it out first")
  }
}

// Refuses to save the report if one of the copy's `paths` has its name. Linux would keep both if
// their capitals differed, but the disk of whoever gets the copy may not.
pub fn check_report_name(tree: Tree, paths: [Text]) {
  key = short_names.key(report_name)
  id = paths.find_where(path => short_names.key(path) == key) else return
  fail error.other(
    "the report can't be saved as {report_name}, since {tree.entries[id].path} takes that name in the copy"
  )
}

data OpenEntry { id: EntryId, file: io.File, offset: Size = 0 }

// What's left to do for the report. Its file is made in one step, and filled in the next.
type ReportStage = to_make(Str) | to_fill(Str) | nothing

// How far the copy has got.
type Progress { report: ReportStage, next: EntryId = top + 1, open: OpenEntry? = none }

fn Progress.step(
  edit self,
  source: Source,
  paths: [Text],
  edit bytes: List<u8>,
) -> system.UnpackStep {
  // Nothing else is added, and the copy isn't finished, until the report is in it.
  claim if succeeds {
    match old @report {
      :to_make(text) => {
        result is :file(name, _)
          and name == "Long names.txt"
          and bytes == old bytes
          and @report == :to_fill(text)
      }
      :to_fill(text) => result is :bytes and bytes == old bytes + text.bytes and @report is :nothing
      :nothing => @report is :nothing
    }
  }

  match @report {
    :to_make(text) => {
      @report = :to_fill(text)
      mode = access.report_mode(source.top_mode())
      return :file(report_name, system.EntryMetadata { mode })
    }
    :to_fill(text) => {
      bytes.extend(text)
      @report = :nothing
      return :bytes
    }
    :nothing => {}
  }

  if edit @open is some(open) {
    if open.file.next_at(edit open.offset) is some(chunk) {
      bytes.append(chunk)
      return :bytes
    }

    source.check_unchanged(open.id, open.file)
    @open = none
  }

  id = @next
  entry = source.tree.entries.get(id) else return :done
  @next += 1
  if entry.kind == :folder { return :folder(paths[id], source.metadata(id)) }
  @open = OpenEntry { id, file: source.open_file(id) }
  :file(paths[id], source.metadata(id))
}

// Copies each entry to its place in `paths`. Any report is part of the same tree, so the copy can't
// appear without it. Returns the paths whose time the disk couldn't keep.
pub fn save(source: Source, paths: [Text], to: Path, report: Str? = none) -> List<Text> {
  // The library's limits are against hostile archives. This tree is on the user's disk already.
  options = system.TreeOptions {
    max_total_bytes: Size.largest(),
    max_entries: Size.largest(),
    max_name_bytes: Size.largest(),
    max_depth: Size.largest(),
    allow_control_chars: true,
    mode: access.tree_mode(source.top_mode()),  // This is the only way to set COPY's own mode.
  }

  var progress = Progress { report: if report is some(text) { :to_make(text) } else { :nothing } }
  keep = file_trees.Preserve { times: true, modes: true }
  file_trees.save_tree_preserving(to, options, keep, none, (_, edit bytes) => {
    progress.step(source, paths, edit bytes)
  })
}
