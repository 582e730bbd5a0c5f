// Reads the saved results of earlier good imports.
import io
import ./results
import ./school_list { SchoolList }
import ./totals { Totals }

// A mistyped path mustn't pass as a history in which nothing was ever rejected.
pub data NoResults { path: Text }

// `path` is one import's results, or a folder of them.
pub fn read(edit history: Totals, path: Path, list: SchoolList?) {
  if not is_folder(path) { return read_file(edit history, path, list) }

  names = io.list_names(path).filter(name => not name.starts_with("."))
  if names.is_empty() { fail NoResults { path: path.display() } }
  for name in names { read_file(edit history, "{path}/{name}", list) }
}

fn is_folder(path: Path) -> Bool { io.stat(path)?.kind is some(:folder) }

fn read_file(edit history: Totals, path: Path, list: SchoolList?) {
  rows_before = history.all.rows
  var line_number = 0
  io.reader(path).each_line(line => {
    line_number += 1
    var row = results.parse(line, line_number) else return
    _ = school_list.identify(list, edit row)
    history.add(row)
  })

  if history.all.rows == rows_before { fail NoResults { path: path.display() } }
}
