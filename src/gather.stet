// Reads every file once, for its type and for the long names in it.
import cli
import io
import ./candidates { Candidates, Citation }
import ./decoding { Decoder }
import ./file_types { FileType }
import ./lines { Splitter }
import ./reader { Reader }
import ./source { Source }
import ./tree { EntryId, Tree, top }

pub data Survey { candidates: Candidates = Candidates(), types: Map<EntryId, FileType> = Map() }

// The search of one file.
type Search {
  file: Text,
  folder: EntryId,
  splitter: Splitter,
  decoder: Decoder,
  reader: Reader,
  head: List<u8> = [],
}

fn Search.new(file: Str, folder: EntryId) -> Search {
  Search { file, folder, splitter: Splitter(), decoder: Decoder(), reader: Reader(file) }
}

fn Search.add(edit self, chunk: [u8], tree: Tree, edit found: Candidates) {
  @head.extend(chunk.first_items(file_types.head_size - @head.size))
  @splitter.add(chunk, edit @decoder)
  @read(tree, edit found)
}

fn Search.finish(edit self, tree: Tree, edit found: Candidates) {
  @splitter.finish(edit @decoder)
  @read(tree, edit found)
}

fn Search.read(edit self, tree: Tree, edit found: Candidates) {
  lines = @decoder.take_lines()
  for line in lines {
    for reference in @reader.read(line, tree) {
      found.add(tree, reference, @folder, Citation { file: @file, position: line.position })
    }
  }
}

// The `catalogs` are read as if they lay at the top of the tree.
pub fn gather(source: Source, catalogs: [cli.File]) -> Survey {
  var survey = Survey {}
  for catalog in catalogs {
    var search = Search("{catalog}", top), reader = io.reader(catalog.path())
    while reader.next() is some(chunk) { search.add(chunk, source.tree, edit survey.candidates) }
    search.finish(source.tree, edit survey.candidates)
  }

  for id, entry in source.tree.entries {
    if entry.kind != :file { continue }
    var search = Search(entry.path, entry.parent)
    source.open_file(id).read_with(chunk => search.add(chunk, source.tree, edit survey.candidates))
    search.finish(source.tree, edit survey.candidates)
    if file_types.sniff(search.head) is some(file_type) { survey.types[id] = file_type }
  }

  survey
}
