// Saves the papers, and reads them back. The folder is swapped whole, so that it never holds an old
// letter beside a new run sheet. That removes all that was in it, so it has to hold nothing but an
// earlier run's papers.
import error
import file_trees
import io
import system
import ./pairing { PartyKey }
import ./papers { Paper }
import ./record
import ./revision { Sent }

// Lists the papers in the folder, one on each line.
const index_name = ".departure-papers"

// File managers leave these in any folder that's opened.
const litter = [".DS_Store", "Thumbs.db"]

pub data NotOurs { name: Text }

// For a revision in place, `revising` is what was read from the folder.
pub fn save(folder: Path, papers: [Paper], revising: Map<PartyKey, Sent>? = none) {
  claim before file_trees.save_tree_with(_, _, _) { last foreign_file(folder) returned none }

  if foreign_file(folder) is some(name) { fail NotOurs { name } }

  options = system.TreeOptions {
    max_total_bytes: Size.largest(),
    mode: 0o666,
    replace_target: true,
  }

  file_trees.save_tree_with(folder, options, tree => {
    // No other run can save while this one does, but one may have since the folder was read.
    if revising is some(sent) and read_sent(folder) != sent {
      fail error.other("it's busy: another run has just changed them, so revise them again")
    }

    for paper in papers { tree.add_file(paper.name, add => add(paper.text)) }
    tree.add_file(index_name, add => {
      for paper in papers { add("{paper.name}\n") }
    })
  })
}

// Returns a file in the folder that this program didn't write, if there is one.
fn foreign_file(folder: Path) -> Text? {
  if not io.exists(folder) { return none }
  index = io.read_text("{folder}/{index_name}") catch io.Error { reason: :missing, .. } { "" }
  ours = Set.of(index.lines().map(line => Text(line)))
  for entry in io.walk(folder, _ => true) {
    name = "{entry.name}"
    is_litter = litter.any(each => "/{name}".ends_with("/{each}"))
    if not (entry.stat.kind == :folder or is_litter or name == index_name or ours.has(name)) {
      return name
    }
  }

  none
}

// It tries twice, since another run's save removes the folder that's being read.
pub fn read_sent(path: Path) -> Map<PartyKey, Sent> {
  read_once(path) catch _ { read_once(path) }
}

fn read_once(path: Path) -> Map<PartyKey, Sent> {
  folder = io.Folder.open_to_read(path)
  var sent = Map<PartyKey, Sent>()
  for entry in record.parse(folder.read_text(record.file_name)).parties {
    key = PartyKey(entry.villa, entry.name, entry.flight_date)
    if sent.has(key) { fail error.other("its record lists a party twice") }
    text: Text? = if entry.letter is some(name) { folder.read_text(name) } else { none }
    sent[key] = Sent { entry, text }
  }

  sent
}
