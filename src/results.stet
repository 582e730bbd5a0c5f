// The importer's result lines. Their fields are separated by tabs:
//
//     ok        ROW  SCHOOL
//     rejected  ROW  SCHOOL  REASON  [anything else]
import system

// Where a result is: its line in the importer's output, and the row number that it gives.
pub data Place { line: Size, row_number: Int? }

// A row number is written as the importer wrote it, so that it can be searched for.
pub Place is Shown {
  fn text(self) -> LogLine {
    if @row_number is some(number) { "row {number}" } else { "line {@line} of the results" }
  }
}

pub data Row {
  place: Place,
  school: Text?,     // None if it was blank.
  rejection: Text?,  // The reason, or none if the row was accepted.
}

pub fn Row.is_rejected(self) -> Bool { @rejection is not none }

pub fn Row.is_from(self, school: Str) -> Bool { @school == school }

const no_reason = "(no reason given)"

// Some programs print this before their first line, and there may be several such programs.
const byte_order_mark = "\u{feff}"

spec fn begins_with(line: [u8], start: [u8]) -> Bool {
  start.is_prefix_of(line) or ([0xef, 0xbb, 0xbf] + start).is_prefix_of(line)
}

pub spec fn is_rejection(line: [u8]) -> Bool { begins_with(line, "rejected\t") }

pub spec fn is_result(line: [u8]) -> Bool { begins_with(line, "ok\t") or is_rejection(line) }

// The line looks like a row's, but doesn't say what became of it in a word that's known.
pub spec fn is_unknown_status(line: [u8]) -> Bool {
  fields = line.parts('\t')
  not is_result(line) and fields.size >= 3 and is_digits(fields[1].trim())
}

// After its own status, the result has `ok` or `rejected`, a tab, digits and a tab.
pub spec fn holds_another_result(line: [u8]) -> Bool {
  fields = line.parts('\t')
  is_result(line) and any at in 1..fields.size - 2 {
    (fields[at].ends_with("ok") or fields[at].ends_with("rejected")) and is_digits(fields[at + 1])
  }
}

spec fn is_digits(field: [u8]) -> Bool {
  field.size > 0 and every byte in field { '0' <= byte <= '9' }
}

// Returns none for a line that isn't a result. A result with damaged fields still counts, since a
// shifted column is just what would damage them.
pub fn parse(line: [u8], line_number: Size) -> Row? {
  claim (result is not none) == is_result(line)
  claim (result is some(row) and row.rejection is not none) == is_rejection(line)

  unmarked = line.strip_prefix(byte_order_mark) else line
  (status, some(fields)) = unmarked.cut('\t') else return none
  if status != "ok" and status != "rejected" { return none }

  (number, after_number) = next_field(fields)
  (school, after_school) = next_field(after_number)
  (reason, _) = next_field(after_school)
  Row {
    place: Place { line: line_number, row_number: number.to_int() },
    school: name(school),
    rejection: if status == "ok" { none } else { name(reason) else no_reason },
  }
}

pub fn has_unknown_status(line: [u8]) -> Bool {
  proved require not is_result(line)
  claim result == is_unknown_status(line)

  (_, some(fields)) = line.cut('\t') else return false
  (second, some(_)) = fields.cut('\t') else return false
  is_number(second.trim())
}

pub fn has_another_result(line: [u8]) -> Bool {
  proved require is_result(line)
  claim result == holds_another_result(line)

  fields = line.split('\t').list()
  for at in 1..fields.size - 2 {
    ends_in_status = fields[at].ends_with("ok") or fields[at].ends_with("rejected")
    if ends_in_status and is_number(fields[at + 1]) { return true }
  }

  false
}

fn is_number(field: [u8]) -> Bool { not field.is_empty() and field.all(byte => byte.is_digit()) }

// Drops the last field of a line that was cut short, where "row 1234" might read as "row 12".
pub fn whole_fields(line: [u8]) -> [u8] {
  claim is_result(result) == is_result(line) and is_rejection(result) == is_rejection(line)

  if line.find_last('\t') is some(at) { line[..at + 1] } else { line }
}

// Whether a result that was cut short still has its school, even a blank one.
pub fn has_whole_school(line: [u8]) -> Bool { line.count(byte => byte == '\t') >= 3 }

fn next_field(fields: [u8]) -> ([u8], [u8]) {
  (field, rest) = fields.cut('\t')
  (field.trim(), rest else [])
}

// Bytes that aren't UTF-8 are escaped and not replaced, so different names stay different.
pub fn name(field: [u8]) -> Text? {
  if field.is_empty() { none } else { system.decode_file_name(field) }
}
