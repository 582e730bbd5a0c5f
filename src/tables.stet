// The tables at the end of the report. A table with no lines is an empty text.
import unicode
import ./limits { Limits, Rate }
import ./monitor { Monitor }
import ./totals { Tally }
import ./unlisted { Unlisted }

// A line of a table, whose rate is `rejected` out of `rows`.
data Entry { name: Text, rows: Size, rejected: Size, usual: Rate? = none }

// A shifted column can make up a school or a reason for every row.
const max_entries = 20

// If there are too many entries, the last to fit is replaced by one that sums up all from there on.
// `sum_up` makes it from its name and those entries.
fn shortened<T: Owned>(take entries: List<T>, sum_up: fn(Text, [T]) -> T) -> List<T> {
  if entries.size > max_entries {
    rest = entries.split_off(max_entries - 1)
    entries.push(sum_up("({rest.size.with_commas()} more)", rest))
  }

  entries
}

fn worst_first(entries: [Entry]) -> List<Entry> {
  entries.sorted_by(entry => (-entry.rejected, entry.name[..]))
}

pub fn by_reason(all: Tally, rates: Limits) -> Text {
  reasons = all.by_reason.map((name, rejected) => {
    Entry { name, rows: all.rows, rejected, usual: rates.usual(none, :reason(name)) }
  })

  entries = shortened(worst_first(reasons), (name, rest) => {
    Entry { name, rows: all.rows, rejected: rest.sum(entry => entry.rejected) }
  })

  format_table("Reason", entries)
}

pub fn by_school(monitor: Monitor) -> Text { format_table("School", school_entries(monitor)) }

fn school_entries(monitor: Monitor) -> List<Entry> {
  // Every row is in the table once, whatever the list says.
  claim result.sum(entry => entry.rows) == monitor.totals.all.rows
  claim result.sum(entry => entry.rejected) == monitor.totals.all.rejected

  counted = monitor.totals
  schools = counted.by_school.map((name, tally) => {
    Entry {
      name,
      rows: tally.rows,
      rejected: tally.rejected,
      usual: monitor.rates.usual(name, :any_reason),
    }
  })

  prove schools.sum(entry => entry.rows) == counted.by_school.values().sum(tally => tally.rows)
  prove schools.sum(entry => entry.rejected)
    == counted.by_school.values().sum(tally => tally.rejected)
  var entries = shortened_schools(worst_first(schools))
  prove entries.sum(entry => entry.rows) == schools.sum(entry => entry.rows)
  prove entries.sum(entry => entry.rejected) == schools.sum(entry => entry.rejected)
  not_listed = monitor.unlisted
  if not_listed.rows > 0 {
    entries.push(Entry {
      name: "(not listed)",
      rows: not_listed.rows,
      rejected: not_listed.rejected,
    })
  }

  blank = Entry {
    name: "(no school)",
    rows: counted.without_school.rows - not_listed.rows,
    rejected: counted.without_school.rejected - not_listed.rejected,
  }

  if blank.rows > 0 { entries.push(blank) }

  entries
}

fn shortened_schools(take entries: List<Entry>) -> List<Entry> {
  claim result.sum(entry => entry.rows) == (old entries).sum(entry => entry.rows)
  claim result.sum(entry => entry.rejected) == (old entries).sum(entry => entry.rejected)

  shortened(entries, (name, rest) => {
    Entry { name, rows: rest.sum(entry => entry.rows), rejected: rest.sum(entry => entry.rejected) }
  })
}

fn format_table(title: Str, entries: [Entry]) -> Text {
  if entries.is_empty() { return "" }
  var rows: List<List<Text>> = [[title, "Rejected", "Out of", "Rate", "Usual"]]
  for entry in entries {
    rows.push([
      entry.name,
      entry.rejected.with_commas(),
      entry.rows.with_commas(),
      percent(entry.rejected, entry.rows),
      entry.usual.map(rate => rate_text(rate)) else "",
    ])
  }

  unicode.format_table(rows, [:left, :right, :right, :right, :right])
}

pub fn by_unlisted_name(not_listed: Unlisted) -> Text {
  if not_listed.by_name.is_empty() { return "" }
  var names = not_listed.by_name.map((name, counts) => (name, counts))
  names.sort_by(((_, counts)) => (-counts.accepted, -counts.rejected, counts.first.line))
  entries =
    shortened(names, (name, rest) => (name, unlisted.combined(rest.map(((_, counts)) => counts))))

  var rows: List<List<Text>> = [["Not listed", "Accepted", "Rejected", "First"]]
  for (name, counts) in entries {
    rows.push([
      name,
      counts.accepted.with_commas(),
      counts.rejected.with_commas(),
      "{counts.first}",
    ])
  }

  unicode.format_table(rows, [:left, :right, :right, :right])
}

pub fn percent(part: Int, whole: Int) -> Text { "{(100.0 * F64(part) / F64(whole)).to_fixed(1)}%" }

pub fn rate_text(rate: Rate) -> Text { percent(rate, limits.one) }
