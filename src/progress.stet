// Turns the importer's output, which arrives in pieces, into rows for the monitor.
import ./lines { Lines }
import ./monitor { Monitor }
import ./results
import ./totals { Tally }

// The tally has each of the result lines in `output` once, as accepted or as rejected.
pub spec fn is_tally_of(tally: Tally, output: [u8]) -> Bool {
  tally.rows == results_in(output) and tally.rejected == rejections_in(output)
}

spec fn results_in(output: [u8]) -> Int {
  output.parts('\n').count(line => results.is_result(line))
}

spec fn rejections_in(output: [u8]) -> Int {
  output.parts('\n').count(line => results.is_rejection(line))
}

pub spec fn unknown_statuses_in(output: [u8]) -> Int {
  output.parts('\n').count(line => results.is_unknown_status(line))
}

// The last line may have no line ending.
pub spec fn lines_in(output: [u8]) -> [[u8]] {
  parts = output.parts('\n')
  if output.size == 0 or output.last() == '\n' { parts[..parts.size - 1] } else { parts }
}

pub type Progress {
  pub readonly monitor: Monitor,
  pub readonly lines: Lines,
  whole_lines: ProofOnly<List<u8>> = proof_only([]),
  unfinished_line: List<u8> = [],
}
  claim is_tally_of(@monitor.totals.all, @whole_lines)
  claim lines.count_of(@lines.unknown_statuses) == unknown_statuses_in(@whole_lines)
  claim if @lines.watch is some(watch) { watch.seen == lines_in(@whole_lines) }
  claim @whole_lines.size == 0 or @whole_lines.last() == '\n'
  claim not @unfinished_line.has('\n')

// All that has been added.
pub spec fn Progress.output(self) -> [u8] { @whole_lines + @unfinished_line }

// It goes by the same rules as `earlier`, and hasn't forgotten a failure or found one too soon.
spec fn Progress.continues(self, earlier: Progress) -> Bool {
  @monitor.continues(earlier.monitor)
    and (@lines.watch is none) == (earlier.lines.watch is none)
    and (@monitor.has_not_failed_early() or not earlier.monitor.has_not_failed_early())
}

pub fn Progress.new(take monitor: Monitor, line_buffered: Bool = false) -> Progress {
  proved require monitor.totals.all.rows == 0
  claim result.output().size == 0 and identical(result.monitor, monitor)
  claim (result.lines.watch is not none) == line_buffered

  Progress { monitor, lines: Lines.new(line_buffered) }
}

pub fn Progress.add(edit self, bytes: [u8]) {
  claim @output() == (old self).output() + bytes
  claim @continues(old self) and @monitor.unjudged == old @monitor.unjudged

  var rest = bytes
  while rest.cut('\n') is (end_of_line, some(after)) {
    invariant @output() + rest == (old self).output() + bytes

    // Copying every line would be slower.
    if @is_in_mid_line() {
      @unfinished_line.extend(end_of_line)
      line = replace(edit @unfinished_line, [])
      @add_line(line)
    } else {
      @add_line(end_of_line)
    }

    rest = after
  }

  @unfinished_line.extend(rest)
}

pub fn Progress.is_in_mid_line(self) -> Bool { not @unfinished_line.is_empty() }

// Counts a last line that has no line ending, and judges the last rows.
pub fn Progress.finish(edit self, was_cut_short: Bool) {
  claim is_tally_of(@monitor.totals.all, (old self).output())
  claim lines.count_of(@lines.unknown_statuses) == unknown_statuses_in((old self).output())
  claim (@lines.watch is none) == (old @lines.watch is none)
  claim if @lines.watch is some(watch) { watch.seen == lines_in((old self).output()) }
  claim @monitor.has_missed_nothing() and @monitor.continues(old @monitor)
  claim was_cut_short or @monitor.unjudged == old @monitor.unjudged

  proof one_more_line(@whole_lines, @unfinished_line)
  if @is_in_mid_line() {
    line = replace(edit @unfinished_line, [])
    if was_cut_short { @add_broken_line(line) } else { @add_line(line) }
  }

  @monitor.judge()
}

fn Progress.add_line(edit self, line: [u8]) {
  proved require not line.has('\n')
  claim before Monitor.add(_, row) { last results.parse returned some(parsed) and parsed == row }
  claim @whole_lines == old @whole_lines + line + ['\n']
    and @unfinished_line == old @unfinished_line
  claim @continues(old self) and @monitor.unjudged == old @monitor.unjudged

  proof one_more_line(@whole_lines, line)
  @whole_lines = proof_only(@whole_lines + line + ['\n'])
  parsed_row = results.parse(line, @lines.next_number())
  @lines.add(line, parsed_row?.place)
  if take parsed_row is some(row) { @monitor.add(row) }
}

// The last line, if the importer was cut off in it. Its last field can't be trusted, and a row that
// has no school without that field isn't judged.
fn Progress.add_broken_line(edit self, line: [u8]) {
  proved require not line.has('\n')
  claim before Monitor.add(_, row) { last results.parse returned some(parsed) and parsed == row }
  claim @whole_lines == old @whole_lines + line + ['\n'] and @continues(old self)

  proof one_more_line(@whole_lines, line)
  @whole_lines = proof_only(@whole_lines + line + ['\n'])
  parsed_row = results.parse(results.whole_fields(line), @lines.next_number())
  @lines.add(line, parsed_row?.place)
  row = parsed_row else return
  if results.has_whole_school(line) { @monitor.add(row) } else { @monitor.add_unjudged(row) }
}

proof fn one_more_line(whole_lines: [u8], line: [u8]) {
  require whole_lines.size == 0 or whole_lines.last() == '\n', not line.has('\n')
  claim results_in(whole_lines + line + ['\n'])
    == results_in(whole_lines + line)
    == results_in(whole_lines) + if results.is_result(line) { 1 } else { 0 }
  claim rejections_in(whole_lines + line + ['\n'])
    == rejections_in(whole_lines + line)
    == rejections_in(whole_lines) + if results.is_rejection(line) { 1 } else { 0 }
  claim unknown_statuses_in(whole_lines + line + ['\n'])
    == unknown_statuses_in(whole_lines + line)
    == unknown_statuses_in(whole_lines) + if results.is_unknown_status(line) { 1 } else { 0 }
  claim lines_in(whole_lines + line + ['\n']) == lines_in(whole_lines) + [line]
  claim if line.size > 0 {
    lines_in(whole_lines + line) == lines_in(whole_lines) + [line]
  }

  parts_one(line, '\n')
  parts_join(whole_lines + line, '\n', [])
  if whole_lines.size > 0 {
    before = whole_lines[..whole_lines.size - 1]
    prove whole_lines == before + ['\n'] + []
    prove whole_lines + line == before + ['\n'] + line
    parts_join(before, '\n', [])
    parts_join(before, '\n', line)
  }
}
