// The order of the report's tables, and how they're cut short.
import server/scenarios { CommandResult, run_command, write_file }
import /src/main { printing, with_importer, four_schools, with_list }
import /src/samples { in_turn, reason_if, result_line, result_lines }

with scenarios

test "long tables are cut short, and still add up" {
  output = result_lines(1, 30, row => ("school {row}", "reason {row}"))
  with_importer(printing(output), () => {
    printed = run_command("--results out importer").stdout
    expect printed.contains("\n(11 more)        11      30  36.7%\n")
    expect printed.contains("\n(11 more)        11      11  100.0%\n")
  })
}

test "the unlisted and the blank rows follow the twenty lines of schools" {
  names = List.filled_by(21, n => "S{n + 10}")
  output = result_lines(1, 21, row => (names[row - 1], ""))
    + "ok\t1\t\nrejected\t1\t \tx\nok\t1\t\nrejected\t1\tT\tx\nrejected\t1\tU\tx\n"
  with_importer(printing(output), () => {
    write_file("schools", names.join("\n"))
    expect run_command("--schools schools --results out importer").stdout.contains("""
      S28                  0       1    0.0%   0.0%
      (2 more)             0       2    0.0%
      (not listed)         2       2  100.0%
      (no school)          1       3   33.3%

      """)
  })
}

test "unlisted names go by accepted rows, then rejected ones, and then their order in the output" {
  output =
    "starting\nrejected\t9\tZ\tx\nrejected\t8\tY\tx\nok\t?\t X \nok\t6\tW\nrejected\t5\tW\tx\n"
      + "rejected\t4\tV\tx\n".repeat(3)
      + "ok\t1234\t\u{1b}U\n".repeat(1000)
  with_list(printing(output), () => {
    expect run_command("--schools schools --results out importer").stdout.ends_with("""

      Not listed  Accepted  Rejected                  First
      \u{fffd}U             1,000         0               row 1234
      W                  1         1                  row 6
      X                  1         0  line 4 of the results
      V                  0         3                  row 4
      Z                  0         1                  row 9
      Y                  0         1                  row 8

      """)
  })
}

test "the twentieth line sums up the rest only if there are over twenty unlisted names" {
  (names, last_line) = each(
    (20, "N20                1         0  row 80"),
    (21, "(2 more)           2         0  row 80"),
  )

  output = List.filled_by(names, n => result_line(99 - n, "N{n + 1}")).join("")
  with_list(printing(output), () => {
    printed = run_command("--schools schools --results out importer").stdout
    expect printed.ends_with("\nN19                1         0  row 81\n{last_line}\n")
  })
}

test "a long table of unlisted names ends with the sums of the rest, and their earliest place" {
  output = result_lines(1, 800, row => match row {
    5 => ("Ashbey High", "bad_school")
    780..=800 => ("Applicant {1000 - row}", "")
    else => (in_turn(four_schools, row), "")
  })

  applicants = List.filled_by(19, n => "Applicant {220 - n}         1         0  row {780 + n}")
  with_list(printing(output), () => {
    expect run_command("--schools schools --results out importer") == CommandResult {
      exit_code: 3,
      stderr: "import-guard: the school \"Applicant 220\" is not listed\n",
      stdout: """
        TROUBLE: the import finished, but with schools that aren't listed.

        Rows reported: 800 (799 accepted, 1 rejected)
        Last reported: row 800
        No earlier good imports were given, so no rejections count as usual.

        Reason      Rejected  Out of  Rate  Usual
        bad_school         1     800  0.1%   0.0%

        School         Rejected  Out of  Rate  Usual
        Ashby High            0     194  0.0%   0.0%
        Brook School          0     195  0.0%   0.0%
        Cedar Academy         0     195  0.0%   0.0%
        Dale College          0     194  0.0%   0.0%
        (not listed)          1      22  4.5%

        Not listed     Accepted  Rejected    First
        {applicants.join("\n")}
        (3 more)              2         1    row 5

        """,
    }
  })
}

test "a name can't control the terminal" {
  with_importer(printing("rejected\t1\t\u{1b}[31mA\t\u{1b}[2Jb\n".repeat(20)), () => {
    run = run_command("--results out importer")
    expect run.exit_code == 3 and not (run.stdout + run.stderr).contains("\u{1b}")
  })
}

test "a long table keeps its nineteen worst lines, and ties go by name" {
  output = result_lines(1, 2200, row => {
    hundred = row.ceil_div(100).zero_pad(2)
    school = if row % 1000 == 1 { "" } else { "School {hundred}" }
    (school, reason_if(row % 100 == 0 or row == 2150, "reason_{hundred}"))
  })

  with_importer(printing(output), () => {
    run = run_command("--results out importer")
    expect run.exit_code == 0 and run.stdout == """
      OK: the import finished.

      Rows reported: 2,200 (2,177 accepted, 23 rejected)
      Last reported: row 2200
      No earlier good imports were given, so no rejections count as usual.

      Reason     Rejected  Out of  Rate  Usual
      reason_22         2   2,200  0.1%   0.0%
      reason_01         1   2,200  0.0%   0.0%
      reason_02         1   2,200  0.0%   0.0%
      reason_03         1   2,200  0.0%   0.0%
      reason_04         1   2,200  0.0%   0.0%
      reason_05         1   2,200  0.0%   0.0%
      reason_06         1   2,200  0.0%   0.0%
      reason_07         1   2,200  0.0%   0.0%
      reason_08         1   2,200  0.0%   0.0%
      reason_09         1   2,200  0.0%   0.0%
      reason_10         1   2,200  0.0%   0.0%
      reason_11         1   2,200  0.0%   0.0%
      reason_12         1   2,200  0.0%   0.0%
      reason_13         1   2,200  0.0%   0.0%
      reason_14         1   2,200  0.0%   0.0%
      reason_15         1   2,200  0.0%   0.0%
      reason_16         1   2,200  0.0%   0.0%
      reason_17         1   2,200  0.0%   0.0%
      reason_18         1   2,200  0.0%   0.0%
      (3 more)          3   2,200  0.1%

      School       Rejected  Out of  Rate  Usual
      School 22           2     100  2.0%   0.0%
      School 01           1      99  1.0%   0.0%
      School 02           1     100  1.0%   0.0%
      School 03           1     100  1.0%   0.0%
      School 04           1     100  1.0%   0.0%
      School 05           1     100  1.0%   0.0%
      School 06           1     100  1.0%   0.0%
      School 07           1     100  1.0%   0.0%
      School 08           1     100  1.0%   0.0%
      School 09           1     100  1.0%   0.0%
      School 10           1     100  1.0%   0.0%
      School 11           1      99  1.0%   0.0%
      School 12           1     100  1.0%   0.0%
      School 13           1     100  1.0%   0.0%
      School 14           1     100  1.0%   0.0%
      School 15           1     100  1.0%   0.0%
      School 16           1     100  1.0%   0.0%
      School 17           1     100  1.0%   0.0%
      School 18           1     100  1.0%   0.0%
      (3 more)            3     299  1.0%
      (no school)         0       3  0.0%

      """
  })
}
