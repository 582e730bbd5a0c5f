// Results that ran together under --line-buffered.
import exec { Script, ScriptStep }
import server/scenarios { CommandResult, read_file, run_command }
import /src/main { printing, still_running_after, with_importer }
import /src/samples { in_turn, reason_if, result_lines }

with scenarios

// The simulated machine has no terminals, so the next one that's opened is a pipe.
fn offer_terminal() {
  :ok(near_end, far_end) = Exec.pipe() else panic("a pipe can be made")
  Exec.open_terminal.answer_next(:ok(near_end, far_end))
  Exec.terminal = exec.TerminalModes {}
}

test "results that ran together don't pass as a good import" {
  // Rows 601 and 602 land in the middle of row 600.
  output = result_lines(1, 1000, row => ("School {row % 4}", ""))
    .replace("\t600\tSchool 0\n", "\t600\tSc")
    .replace("\t602\tSchool 2\n", "\t602\tSchool 2\nhool 0\n")

  with_importer(still_running_after(output), () => {
    offer_terminal()
    expect run_command("--line-buffered --results out importer") == CommandResult {
      exit_code: 4,
      stdout: """
        CHECK: the import didn't go as it should.
        Results ran together at line 600 of the results, so the totals may be short.

        Rows reported: 999 (999 accepted, 0 rejected)
        Last reported: row 1000
        Lines that weren't results: 1
        No earlier good imports were given, so no rejections count as usual.

        School    Rejected  Out of  Rate  Usual
        School 0         0     249  0.0%   0.0%
        School 1         0     249  0.0%   0.0%
        School 2         0     250  0.0%   0.0%
        School 3         0     250  0.0%   0.0%
        Scok             0       1  0.0%   0.0%

        """,
    }

    expect Exec.signals.is_empty() and read_file("out") == output
    expect run_command("--results piped importer").exit_code == 0
  })
}

test "a school that ends in ok isn't taken for a result, if only results follow" {
  // Each line has two further fields.
  output = result_lines(1, 1000, row => {
    ("{in_turn(["S1", "S2", "S3", "Holbrook"], row)}\t{88_000 + row}\tnew", "")
  })

  with_importer(printing("Importing applications\n" + output), () => {
    offer_terminal()
    expect run_command("--line-buffered --results out importer") == CommandResult {
      stdout: """
        OK: the import finished.

        Rows reported: 1,000 (1,000 accepted, 0 rejected)
        Last reported: row 1000
        Lines that weren't results: 1
        No earlier good imports were given, so no rejections count as usual.

        School    Rejected  Out of  Rate  Usual
        Holbrook         0     250  0.0%   0.0%
        S1               0     250  0.0%   0.0%
        S2               0     250  0.0%   0.0%
        S3               0     250  0.0%   0.0%

        """,
    }
  })
}

test "results that ran together during a shutdown are reported with the general failure" {
  output = result_lines(1, 1100, row => ("School {row % 4}", reason_if(row > 1000)))
  steps: List<ScriptStep> = [
    :stdout(output),
    :sleep(1s),
    :stdout("rejected\t1101\tSchool 1\tbad_daterejected\t1102\tSchool 2\tbad_date\n\n"),
  ]

  with_importer(Script { steps, ignores_signals: true }, () => {
    offer_terminal()
    expect run_command("--line-buffered --results out importer") == CommandResult {
      exit_code: 1,
      stdout: """
        GENERAL FAILURE: the rejections aren't confined to one school.
        The trouble began at about row 1001. Look for: bad_date.
        At row 1100, 100 of the last 500 rows had been rejected.
        That's 20.0%, where 0.0% is usual and 10.0% is the limit.
        The importer was told to stop.
        Results ran together at line 1101 of the results, so the totals may be short.

        Rows reported: 1,101 (1,000 accepted, 101 rejected)
        Of those, read after it was told to stop: 1
        Last reported: row 1101
        Lines that weren't results: 1
        No earlier good imports were given, so no rejections count as usual.

        Reason            Rejected  Out of  Rate  Usual
        bad_date               100   1,101  9.1%   0.0%
        bad_daterejected         1   1,101  0.1%   0.0%

        School    Rejected  Out of  Rate  Usual
        School 1        26     276  9.4%   0.0%
        School 0        25     275  9.1%   0.0%
        School 2        25     275  9.1%   0.0%
        School 3        25     275  9.1%   0.0%

        """,
    }
  })
}

test "wherever one worker's line lands in another's, the missing row doesn't pass unseen" {
  broken = each("ok\t2\tNorth\n", "rejected\t2\tB\tx\n")
  at = each(1..broken.size)
  between = each("ok\t3\tSouth\n", "rejected\t3\t\tx\nok\t4\tWest\n")
  output = "ok\t1\tWest\n{broken[..at]}{between}{broken[at..]}ok\t5\tWest\n"
  with_importer(printing(output), () => {
    offer_terminal()
    run = run_command("--line-buffered --results out importer")
    warning = if broken[..at].has('\t') {
      "Results ran together at line 2 of the results, so the totals may be short.\n\n"
    } else {
      " from line 2 of the results.\n\n"  // Its status was broken, so it's an unknown one.
    }

    expect run.exit_code == 4 and run.stdout.contains(warning)
  })
}

test "the first line to run together ends the first paragraph, whatever else went wrong" {
  output = "starting\nok\t1\tAok\t2\tB\nok\t3\tAok\t4\tB\nskipped\t5\tA{each("\n", "")}"
  with_importer(printing(output, code: each(0, 7)), () => {
    offer_terminal()
    run = run_command("--line-buffered --results out importer")
    expect run.exit_code == 4 and run.stdout.contains("""
      Lines with an unknown status: 1, from line 4 of the results.
      Results ran together at line 2 of the results, so the totals may be short.

      Rows reported: 2 (2 accepted, 0 rejected)
      """)
  })
}
