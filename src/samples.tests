// Rows for the tests of several modules.
import ./results { Place, Row }

// A row whose number is also its line. An empty reason means that it was accepted.
pub fn row(number: Size, school: Str, reason: Str = "") -> Row {
  Row {
    place: Place { line: number, row_number: number },
    school: if school.is_empty() { none } else { school },
    rejection: if reason.is_empty() { none } else { reason },
  }
}
