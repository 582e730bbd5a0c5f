// Results that ran together. A terminal can take just part of a worker's line, and then another
// worker's line lands inside it. The rest comes later, as a line that isn't a result.
import ./results

// The result on line `number` has another inside it, and some later line isn't a result.
pub spec fn ran_together_at(lines: [[u8]], number: Int) -> Bool {
  1 <= number <= lines.size
    and results.holds_another_result(lines[number - 1])
    and any later in number..lines.size { not results.is_result(lines[later]) }
}
