// Rows and limits for the tests of several modules.
import ./limits { Limits }
import ./results { Place, Row }
import ./totals { Totals }

// A row whose number is also its line. An empty reason means that it was accepted.
pub fn row(number: Size, school: Str, reason: Str = "") -> Row {
  Row {
    place: Place { line: number, row_number: number },
    school: if school.is_empty() { none } else { school },
    rejection: if reason.is_empty() { none } else { reason },
  }
}

// The default limits, after a history in which each (school, rows, rejected) had that many rows
// rejected as no_email.
pub fn limits_after(schools: [(Str, Int, Int)]) -> Limits {
  var history = Totals.new()
  for (school, rows, rejected) in schools {
    for n in 0..rows {
      history.add(row(n, school, if n < rejected { "no_email" } else { "" }))
    }
  }

  Limits { history, factor: 2, margin: 10 }
}
