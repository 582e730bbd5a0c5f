// The order of the report's tables, and how they're cut short.
import server/scenarios { CommandResult, run_command, write_file }
import /src/main { printing, with_importer, four_schools, with_list }
import /src/samples { in_turn, result_line, result_lines }

with scenarios

test "long tables are cut short, and still add up" {
  output = result_lines(1, 30, row => ("school {row}", "reason {row}"))
  with_importer(printing(output), () => {
    printed = run_command("--results out importer").stdout
    expect printed.contains("\n(11 more)        11      30  36.7%\n")
    expect printed.contains("\n(11 more)        11      11  100.0%\n")
  })
}

test "the unlisted and the blank rows follow the twenty lines of schools" {
  names = List.filled_by(21, n => "S{n + 10}")
  output = result_lines(1, 21, row => (names[row - 1], ""))
    + "ok\t1\t\nrejected\t1\t \tx\nok\t1\t\nrejected\t1\tT\tx\nrejected\t1\tU\tx\n"
  with_importer(printing(output), () => {
    write_file("schools", names.join("\n"))
    expect run_command("--schools schools --results out importer").stdout.contains("""
      S28                  0       1    0.0%   0.0%
      (2 more)             0       2    0.0%
      (not listed)         2       2  100.0%
      (no school)          1       3   33.3%

      """)
  })
}

test "unlisted names go by accepted rows, then rejected ones, and then their order in the output" {
  output =
    "starting\nrejected\t9\tZ\tx\nrejected\t8\tY\tx\nok\t?\t X \nok\t6\tW\nrejected\t5\tW\tx\n"
      + "rejected\t4\tV\tx\n".repeat(3)
      + "ok\t1234\t\u{1b}U\n".repeat(1000)
  with_list(printing(output), () => {
    expect run_command("--schools schools --results out importer").stdout.ends_with("""

      Not listed  Accepted  Rejected                  First
      \u{fffd}U             1,000         0               row 1234
      W                  1         1                  row 6
      X                  1         0  line 4 of the results
      V                  0         3                  row 4
      Z                  0         1                  row 9
      Y                  0         1                  row 8

      """)
  })
}

test "the twentieth line sums up the rest only if there are over twenty unlisted names" {
  (names, last_line) = each(
    (20, "N20                1         0  row 80"),
    (21, "(2 more)           2         0  row 80"),
  )

  output = List.filled_by(names, n => result_line(99 - n, "N{n + 1}")).join("")
  with_list(printing(output), () => {
    printed = run_command("--schools schools --results out importer").stdout
    expect printed.ends_with("\nN19                1         0  row 81\n{last_line}\n")
  })
}

test "a long table of unlisted names ends with the sums of the rest, and their earliest place" {
  output = result_lines(1, 800, row => match row {
    5 => ("Ashbey High", "bad_school")
    780..=800 => ("Applicant {1000 - row}", "")
    else => (in_turn(four_schools, row), "")
  })

  applicants = List.filled_by(19, n => "Applicant {220 - n}         1         0  row {780 + n}")
  with_list(printing(output), () => {
    expect run_command("--schools schools --results out importer") == CommandResult {
      exit_code: 3,
      stderr: "import-guard: the school \"Applicant 220\" is not listed\n",
      stdout: """
        TROUBLE: the import finished, but with schools that aren't listed.

        Rows reported: 800 (799 accepted, 1 rejected)
        Last reported: row 800
        No earlier good imports were given, so no rejections count as usual.

        Reason      Rejected  Out of  Rate  Usual
        bad_school         1     800  0.1%   0.0%

        School         Rejected  Out of  Rate  Usual
        Ashby High            0     194  0.0%   0.0%
        Brook School          0     195  0.0%   0.0%
        Cedar Academy         0     195  0.0%   0.0%
        Dale College          0     194  0.0%   0.0%
        (not listed)          1      22  4.5%

        Not listed     Accepted  Rejected    First
        {applicants.join("\n")}
        (3 more)              2         1    row 5

        """,
    }
  })
}

test "a name can't control the terminal" {
  with_importer(printing("rejected\t1\t\u{1b}[31mA\t\u{1b}[2Jb\n".repeat(20)), () => {
    run = run_command("--results out importer")
    expect run.exit_code == 3 and not (run.stdout + run.stderr).contains("\u{1b}")
  })
}
