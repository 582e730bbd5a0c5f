// Counts the result lines on standard input.
import io
import ./results
import ./totals { Totals }

fn main() -> u8 {
  var counted = Totals.new(), line_number = 0
  io.each_stdin_line(line => {
    line_number += 1
    if results.parse(line, line_number) is some(row) { counted.add(row) }
  }) catch e {
    return io.report(2, "import-guard: {e}")
  }

  Console.print("{counted.all.rows} rows, {counted.all.rejected} rejected")
  0
}
