// What's noted about each line of the importer's output, whether or not it's a result.
import ./results { Place }
import ./run_together { Watch }

pub data UnknownStatuses { count: Int, first_line: Size } where count > 0

pub spec fn count_of(unknown: UnknownStatuses?) -> Int { unknown?.count else 0 }

pub type Lines {
  count: Size = 0,
  pub readonly last_row: Place? = none,
  pub readonly others: Size = 0,                           // Those that weren't results.
  pub readonly unknown_statuses: UnknownStatuses? = none,  // These are among the others.
  pub readonly watch: Watch?,                              // None without --line-buffered.
}

pub fn Lines.new(line_buffered: Bool) -> Lines {
  Lines { watch: if line_buffered { Watch.new() } else { none } }
}

pub fn Lines.next_number(self) -> Size { @count + 1 }

// `row` is the place of the line's row, or none if it isn't a result.
pub fn Lines.add(edit self, line: [u8], row: Place?) {
  proved require (row is not none) == results.is_result(line)

  @count += 1
  if edit @watch is some(watch) { watch.add(line, is_result: row is not none) }
  if row is not none {
    @last_row = row
    return
  }

  @others += 1
  if results.has_unknown_status(line) {
    @unknown_statuses = UnknownStatuses {
      count: (@unknown_statuses?.count else 0) + 1,
      first_line: @unknown_statuses?.first_line else @count,
    }
  }
}
