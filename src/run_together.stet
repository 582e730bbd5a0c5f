// Results that ran together. A terminal can take just part of a worker's line, and then another
// worker's line lands inside it. The rest comes later, as a line that isn't a result.
import ./results

// The result on line `number` has another inside it, and some later line isn't a result.
pub spec fn ran_together_at(lines: [[u8]], number: Int) -> Bool {
  1 <= number <= lines.size
    and results.holds_another_result(lines[number - 1])
    and any later in number..lines.size { not results.is_result(lines[later]) }
}

pub spec fn is_first_to_run_together(lines: [[u8]], found: Size?) -> Bool {
  match found {
    some(first) => ran_together_at(lines, first)
      and every number in 1..first { not ran_together_at(lines, number) }
    none => every number: Int { not ran_together_at(lines, number) }
  }
}

pub type Watch {
  lines: Size = 0,
  first_suspect: Size? = none,       // The first result that seems to have another inside it.
  pub readonly found: Size? = none,  // The same, once a later line isn't a result.
  pub readonly seen: ProofOnly<List<List<u8>>> = proof_only([]),
}
  claim @lines == @seen.size
  claim every at in 0..@seen.size {
    if results.holds_another_result(@seen[at]) { @first_suspect is some(first) and first <= at + 1 }
  }

  claim if @first_suspect is some(first) {
    1 <= first <= @seen.size and results.holds_another_result(@seen[first - 1])
  }

  claim @found is none or @found == @first_suspect
  claim is_first_to_run_together(@seen, @found)

pub fn Watch.new() -> Watch {
  claim result.seen.size == 0

  Watch {}
}

pub fn Watch.add(edit self, line: [u8], is_result: Bool) {
  proved require is_result == results.is_result(line)
  claim @seen == old @seen + [line]

  @seen = proof_only(@seen + [line])
  @lines += 1
  if not is_result {
    @found = @first_suspect
  } else if @first_suspect is none and results.has_another_result(line) {
    @first_suspect = @lines
  }
}
