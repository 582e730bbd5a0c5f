// Rows and limits for the tests of several modules.
import ./limits { Limits }
import ./results { Place, Row }
import ./totals { Totals }

// A row whose number is also its line. An empty reason means that it was accepted.
pub fn row(number: Size, school: Str, reason: Str = "") -> Row {
  Row {
    place: Place { line: number, row_number: number },
    school: if school.is_empty() { none } else { school },
    rejection: if reason.is_empty() { none } else { reason },
  }
}

// The default limits, after a history in which each (school, rows, rejected) had that many rows
// rejected as no_email.
pub fn limits_after(schools: [(Str, Int, Int)]) -> Limits {
  var history = Totals.new()
  for (school, rows, rejected) in schools {
    for n in 0..rows {
      history.add(row(n, school, if n < rejected { "no_email" } else { "" }))
    }
  }

  Limits { history, factor: 2, margin: 10 }
}

// As a reason for `result_line`, this gives a rejection whose line ends with its school.
pub const no_reason = "(no reason given)"

// An empty reason means that the row was accepted.
pub fn result_line(number: Int, school: Str, reason: Str = "") -> Text {
  if reason.is_empty() { return "ok\t{number}\t{school}\n" }
  if reason == no_reason { return "rejected\t{number}\t{school}\n" }
  "rejected\t{number}\t{school}\t{reason}\n"
}

// `fields` takes a row's number, and gives its school and its reason.
pub fn result_lines(first: Int, last: Int, fields: fn(Int) -> (Text, Text)) -> Text {
  var lines = ""
  for number in first..=last {
    (school, reason) = fields(number)
    lines.add(result_line(number, school, reason))
  }

  lines
}

// The school whose turn it is at this row. Row 1 is the first school's.
pub fn in_turn(schools: [Str], number: Int) -> Text { schools[(number - 1) % schools.size] }

pub fn reason_if(is_rejected: Bool, reason: Str = "bad_date") -> Text {
  if is_rejected { reason } else { "" }
}
