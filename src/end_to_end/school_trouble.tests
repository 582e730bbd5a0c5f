// Trouble that's confined to single schools.
import exec { Script, ScriptStep }
import server/scenarios { CommandResult, run_command }
import /src/main {
  printing, still_running_after, three_schools, with_importer, poor_and_clean, write_uneven_history,
}
import /src/samples { in_turn, reason_if, result_lines }

with scenarios

test "one school's trouble is announced and reported, and the import goes on" {
  output = result_lines(1, 120, row => {
    school = in_turn(three_schools, row)
    (school, reason_if(row > 30 and school == "West"))
  })

  with_importer(still_running_after(output), () => {
    run = run_command("--good good --results out --min-rows 30 importer")
    expect run.exit_code == 3 and Exec.signals.is_empty()
    expect run.stderr == "import-guard: too many rejections for West, from row 32\n"
    expect run.stdout.starts_with("""
      SCHOOL TROUBLE: the import finished, with trouble only in the schools below.

      West: from row 32 to row 119, 30 of its 30 rows were rejected, where 10.0% is usual. Look for: bad_date.

      Rows reported: 120 (90 accepted, 30 rejected)
      """)
  })
}

test "each school's trouble is announced once" {
  // West's rows are rejected throughout, and South's from row 61 on.
  steps: List<ScriptStep> = [
    :stdout(result_lines(1, 60, row => (in_turn(three_schools, row), reason_if(row % 3 == 2)))),
    :sleep(1s),
    :stdout(result_lines(61, 120, row => (in_turn(three_schools, row), reason_if(row % 3 != 0)))),
  ]

  with_importer(Script { steps }, () => {
    expect run_command("--results out importer").stderr == """
      import-guard: too many rejections for West, from row 2
      import-guard: too many rejections for South, from row 61

      """
  })
}

test "the same rejections are trouble for a clean school, and not for a poor one" {
  // Each school loses two rows in five.
  rows = result_lines(
    1,
    200,
    row => (in_turn(poor_and_clean, row), reason_if(row % 10 is 1..=4, "no_email")),
  )
  with_importer(printing(rows + "rejected\t201\tNew\tbad_date\n"), () => {
    write_uneven_history()
    expect run_command("--good uneven --results out --min-rows 100 importer") == CommandResult {
      exit_code: 3,
      stderr: "import-guard: too many rejections for Clean, from row 2\n",
      stdout: """
        SCHOOL TROUBLE: the import finished, with trouble only in the schools below.

        Clean: from row 2 to row 194, 40 of its 97 rows were rejected, where 0.0% is usual. Look for: no_email.

        Rows reported: 201 (120 accepted, 81 rejected)
        Last reported: row 201
        Rows in earlier good imports: 400 (5.0% rejected)

        Reason    Rejected  Out of   Rate  Usual
        no_email        80     201  39.8%   5.0%
        bad_date         1     201   0.5%   0.0%

        School  Rejected  Out of    Rate  Usual
        Clean         40     100   40.0%   0.0%
        Poor          40     100   40.0%  20.0%
        New            1       1  100.0%   5.0%

        """,
    }
  })
}

test "a school's trouble is only confined to it once the others have had the minimum of rows" {
  (other_rows, headline) = each((99, "TROUBLE: "), (100, "SCHOOL TROUBLE: "))
  output = "rejected\t1\tNorth\tbad_date\n".repeat(12)
    + "ok\t1\tNorth\n".repeat(200)
    + "ok\t1\tSouth\n".repeat(other_rows)
  with_importer(printing(output), () => {
    expect run_command("--results out --min-rows 100 importer").stdout.starts_with(headline)
  })
}

test "a school's line includes the last of its trouble, but not a lone mistake after it" {
  output = result_lines(1, 8000, row => {
    ("S{row % 4}", reason_if(row % 4 == 0 and row is 1..=400 | 1001..=1060 | 1400))
  })

  with_importer(printing(output), () => {
    run = run_command("--results out importer")
    expect run.exit_code == 3 and run.stdout == """
      SCHOOL TROUBLE: the import finished, with trouble only in the schools below.

      S0: from row 4 to row 1060, 115 of its 265 rows were rejected, where 0.0% is usual. Look for: bad_date.

      Rows reported: 8,000 (7,884 accepted, 116 rejected)
      Last reported: row 8000
      No earlier good imports were given, so no rejections count as usual.

      Reason    Rejected  Out of  Rate  Usual
      bad_date       116   8,000  1.4%   0.0%

      School  Rejected  Out of  Rate  Usual
      S0           116   2,000  5.8%   0.0%
      S1             0   2,000  0.0%   0.0%
      S2             0   2,000  0.0%   0.0%
      S3             0   2,000  0.0%   0.0%

      """
  })
}
