// Reading the importer's output: its pieces, its other lines and a last line that broke off.
import exec { Script, ScriptStep }
import tasks
import server/scenarios { CommandResult, read_file, run_command, start_command, write_file }
import /src/main { all_rejected, printing, three_schools, with_importer }
import /src/samples { in_turn, no_reason, reason_if, result_lines }

with scenarios

test "a line counts once, wherever the output is split" {
  output = "ok\t1\tNorth\r\nrejected\t2\tNorth\tbad_date\n"
  at = each(0..output.size)
  script = Script { steps: [:stdout(output[..at]), :sleep(1s), :stdout(output[at..])] }
  with_importer(script, () => {
    printed = run_command("--results out importer").stdout
    expect printed.contains(
      "Rows reported: 2 (1 accepted, 1 rejected)\nLast reported: row 2\nNo earlier good imports"
    )
    expect printed.ends_with("\nNorth          1       2  50.0%   0.0%\n")
  })
}

test "a row after a byte-order mark counts, now and as history" {
  with_importer(printing("\u{feff}ok\t1\tA\r\nok\t2\tA\r\n\u{feff}rejected\t3\tB\tx\r\n"), () => {
    printed = run_command("--results first importer").stdout
    expect printed.contains("Rows reported: 3 (2 accepted, 1 rejected)")
    next_time = run_command("--good first --results second importer").stdout
    expect next_time.contains("Rows in earlier good imports: 3 (33.3% rejected)")
  })
}

test "lines about progress have no status, and losing just half of a tiny file is no trouble" {
  output = """
    Importing 4 rows
    rejected\t1\tAshby\tno_email
    ok\t2\tBrook
    progress\t50%\t2 of 4
    rejected\t3\tBrook\tno_email
    ok\t4\tAshby
    total\t4

    """

  with_importer(printing(output), () => {
    expect run_command("--results out importer") == CommandResult {
      stdout: """
        OK: the import finished.

        Rows reported: 4 (2 accepted, 2 rejected)
        Last reported: row 4
        Lines that weren't results: 3
        No earlier good imports were given, so no rejections count as usual.

        Reason    Rejected  Out of   Rate  Usual
        no_email         2       4  50.0%   0.0%

        School  Rejected  Out of   Rate  Usual
        Ashby          1       2  50.0%   0.0%
        Brook          1       2  50.0%   0.0%

        """,
    }
  })
}

test "rejections that can't be read don't pass as a good import" {
  unreadable = each("\u{1b}[31mrejected\u{1b}[0m", "REJECTED")
  output = result_lines(1, 3000, row => ("S{row % 5}", reason_if(row > 1000)))
    .replace("rejected", unreadable)
  with_importer(printing(output), () => {
    expect run_command("--results out importer") == CommandResult {
      exit_code: 4,
      stderr: "import-guard: line 1001 of the results has an unknown status\n",
      stdout: """
        CHECK: the import didn't go as it should.
        Lines with an unknown status: 2,000, from line 1001 of the results.

        Rows reported: 1,000 (1,000 accepted, 0 rejected)
        Last reported: row 1000
        Lines that weren't results: 2,000
        No earlier good imports were given, so no rejections count as usual.

        School  Rejected  Out of  Rate  Usual
        S0             0     200  0.0%   0.0%
        S1             0     200  0.0%   0.0%
        S2             0     200  0.0%   0.0%
        S3             0     200  0.0%   0.0%
        S4             0     200  0.0%   0.0%

        """,
    }

    expect read_file("out") == output and Exec.signals.is_empty()
  })
}

test "the first unknown status is announced at once, and only the first" {
  steps: List<ScriptStep> = [
    :stdout("starting\nok\t1\tA\nskipped\t2"),
    :sleep(1s),
    :stdout("\tA\n"),
    :sleep(1m),
    :stdout("skipped\t3\tA\n"),
  ]

  with_importer(Script { steps }, () => {
    announcement = "import-guard: line 3 of the results has an unknown status\n"
    process = start_command("--results out importer")
    expect process.wait_for_exit(2s) is none and process.stderr() == announcement
    expect process.wait_for_exit(1m) == 4 and process.stderr() == announcement
    expect process.stdout().contains("unknown status: 2, from line 3 of the results.\n\n")
    expect Exec.signals.is_empty()
  })
}

test "an unknown status ends the first paragraph, whatever else went wrong" {
  (rows, code, exit_code, line_before) = each(
    ("", 0, 4, "It printed no result lines."),
    ("ok\t1\tA\n", 7, 4, "The importer failed with exit code 7."),
    ("rejected\t1\tA\tx\n".repeat(20), 0, 4, "CHECK: the import didn't go as it should."),
    (all_rejected(1, 1200), 0, 1, "The importer was told to stop."),
  )

  // In a general failure, this line is printed during the shutdown.
  last_line = "skipped\t9\tA{each("\n", "")}"
  steps: List<ScriptStep> = [:stdout(rows), :sleep(1s), :stdout(last_line)]
  with_importer(Script { steps, code, ignores_signals: true }, () => {
    run = run_command("--results out importer")
    line = rows.count("\n") + 1
    first_paragraph = run.stdout.cut_text("\n\n").0
    expect run.exit_code == exit_code and first_paragraph.contains("{line_before}\n")
    expect first_paragraph.ends_with(
      "\nLines with an unknown status: 1, from line {line} of the results."
    )
    expect run.stderr.ends_with("line {line} of the results has an unknown status\n")
  })
}

test "an unknown status in an earlier good import is skipped" {
  with_importer(printing("ok\t1\tA\n"), () => {
    write_file("earlier", "ok\t1\tA\nREJECTED\t2\tA\tbad_date\n")
    run = run_command("--good earlier --results out importer")
    expect run.exit_code == 0 and run.stderr == ""
    expect run.stdout.contains("Rows in earlier good imports: 1 (0.0% rejected)")
  })
}

test "a row whose line breaks off is counted, without the field that was cut" {
  (fragment, place) =
    each(("rejected\t12", "line 2 of the results"), ("rejected\t1234\tNor", "row 1234"))
  with_importer(printing("ok\t1233\tNorth\n{fragment}", code: 1), () => {
    printed = run_command("--results out importer").stdout
    expect printed.contains("Its output broke off in mid-line")
    expect printed.contains("Rows reported: 2 (1 accepted, 1 rejected)\nLast reported: {place}\n")
    expect printed.contains("\n(no school) ") and not printed.contains("\nNor ")
  })
}

test "a stopped importer's last field isn't trusted, even if it exits with 0" {
  steps: List<ScriptStep> = [:stdout("ok\t1\tNorth\n"), :sleep(2s), :stdout("ok\t2\tNor")]
  with_importer(Script { steps, ignores_signals: true }, () => {
    process = start_command("--results out importer")
    _ = tasks.sleep(1s)
    process.signal(:term)
    expect process.wait_for_exit(5s) == 143
    expect process.stdout().contains("Its output broke off in mid-line")
    expect process.stdout().contains("\n(no school) ") and not process.stdout().contains("\nNor ")
  })
}

test "a last line with no line ending is whole if the importer finished before it could be stopped" {
  with_importer(printing(all_rejected(1, 900).trim_end()), () => {
    printed = run_command("--results out importer").stdout
    expect printed.contains("The importer had already ended, so it couldn't be stopped.\n\n")
    expect printed.contains("\nbad_date       900     900  100.0%")
  })
}

test "however the import ends, its last field is dropped only if the importer was cut off" {
  is_bad = each(false, true)
  lingers = each(false, true)
  code = each(0, 1)
  rows = result_lines(1, 900, row => (in_turn(three_schools, row), reason_if(is_bad)))
  var steps: List<ScriptStep> = [:stdout(rows + "ok\t901\tEast")]
  if lingers { steps.push(:sleep(5s)) }
  with_importer(Script { steps, code, ignores_signals: true }, () => {
    process = start_command("--results out importer")
    if lingers and each(false, true) {
      _ = tasks.sleep(1s)
      process.signal(:int)
    }

    expect process.wait_for_exit(1m) is not none
    was_cut_off = Exec.signals.has(:term) or code != 0
    expect process.stdout().contains("Its output broke off in mid-line") == was_cut_off
    expect process.stdout().contains("\nEast ") == not was_cut_off
  })
}

test "a last row that lost its school isn't taken for a second school's" {
  output = result_lines(1, 1000, row => if row % 100 == 0 {
    ("Dale", no_reason)
  } else {
    ("S{row % 4}", "")
  })

  with_importer(printing(output.trim_end(), code: 1), () => {
    run = run_command("--stop-on '(no reason given)' --results out importer")
    expect run.exit_code == 4 and run.stdout == """
      CHECK: the import didn't go as it should.
      The importer failed with exit code 1.
      Its output broke off in mid-line, so it may not have reported its last rows.

      Rows reported: 1,000 (990 accepted, 10 rejected)
      Last reported: row 1000
      No earlier good imports were given, so no rejections count as usual.

      Reason             Rejected  Out of  Rate  Usual
      (no reason given)        10   1,000  1.0%   0.0%

      School       Rejected  Out of    Rate  Usual
      Dale                9       9  100.0%   0.0%
      S0                  0     240    0.0%   0.0%
      S1                  0     250    0.0%   0.0%
      S2                  0     250    0.0%   0.0%
      S3                  0     250    0.0%   0.0%
      (no school)         1       1  100.0%

      """
  })
}

test "a last row that lost only its reason is judged, and can be a second school's" {
  output =
    result_lines(1, 599, row => if row % 60 == 0 { ("Dale", " ") } else { ("S{row % 4}", "") })

  with_importer(printing(output + "rejected\t600\tAshby\tbad_da", code: 1), () => {
    run = run_command("--stop-on '(no reason given)' --results out importer")
    expect run.exit_code == 1 and run.stdout == """
      GENERAL FAILURE: the rejections aren't confined to one school.
      The trouble began at about row 60. Look for: (no reason given).
      At row 600, 10 rows had been rejected as (no reason given), which --stop-on names.
      The importer had already ended, so it couldn't be stopped.
      The importer failed with exit code 1.
      Its output broke off in mid-line, so it may not have reported its last rows.

      Rows reported: 600 (590 accepted, 10 rejected)
      Last reported: row 600
      No earlier good imports were given, so no rejections count as usual.

      Reason             Rejected  Out of  Rate  Usual
      (no reason given)        10     600  1.7%   0.0%

      School  Rejected  Out of    Rate  Usual
      Dale           9       9  100.0%   0.0%
      Ashby          1       1  100.0%   0.0%
      S0             0     140    0.0%   0.0%
      S1             0     150    0.0%   0.0%
      S2             0     150    0.0%   0.0%
      S3             0     150    0.0%   0.0%

      """
  })
}
