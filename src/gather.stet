// Searches every file for long names.
import ./candidates { Candidates, Citation }
import ./lines { Line, Splitter }
import ./reader { Reader }
import ./source { Source }
import ./tree { EntryId, Tree }

// The search of one file.
type Search { file: Text, folder: EntryId, splitter: Splitter, reader: Reader }

fn Search.new(file: Str, folder: EntryId) -> Search {
  Search { file, folder, splitter: Splitter(), reader: Reader(file) }
}

fn Search.add(edit self, chunk: [u8], tree: Tree, edit found: Candidates) {
  lines = @splitter.add(chunk)
  @read(lines, tree, edit found)
}

fn Search.finish(edit self, tree: Tree, edit found: Candidates) {
  lines = @splitter.finish()
  @read(lines, tree, edit found)
}

fn Search.read(edit self, lines: [Line], tree: Tree, edit found: Candidates) {
  for line in lines {
    for reference in @reader.read(line.text) {
      found.add(tree, reference, @folder, Citation { file: @file, position: line.position })
    }
  }
}

pub fn gather(source: Source) -> Candidates {
  var found = Candidates()
  for id, entry in source.tree.entries {
    if entry.kind != :file { continue }
    var search = Search(entry.path, entry.parent)
    source.open_file(id).read_with(chunk => search.add(chunk, source.tree, edit found))
    search.finish(source.tree, edit found)
  }

  found
}
