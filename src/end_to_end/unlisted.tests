// When a name that isn't on the list of schools puts an import in doubt.
import exec { Script, ScriptStep }
import server/scenarios { CommandResult, run_command, start_command }
import /src/main { printing, four_schools, with_list }
import /src/samples { in_turn, reason_if, result_lines }

with scenarios

test "rejected mistypings are ordinary mistakes, and are reported just as they were written" {
  output = result_lines(1, 800, row => match row {
    301 => ("", "")
    400 => ("FERN ACADEMY", "bad_school")
    else => if row % 80 == 0 {
      ("Fern Academy", "bad_school")
    } else {
      (in_turn(four_schools, row), "")
    }
  })

  with_list(printing(output), () => {
    expect run_command("--schools schools --results out importer") == CommandResult {
      stdout: """
        OK: the import finished.

        Rows reported: 800 (790 accepted, 10 rejected)
        Last reported: row 800
        No earlier good imports were given, so no rejections count as usual.

        Reason      Rejected  Out of  Rate  Usual
        bad_school        10     800  1.3%   0.0%

        School         Rejected  Out of    Rate  Usual
        Ashby High            0     199    0.0%   0.0%
        Brook School          0     200    0.0%   0.0%
        Cedar Academy         0     200    0.0%   0.0%
        Dale College          0     190    0.0%   0.0%
        (not listed)         10      10  100.0%
        (no school)           0       1    0.0%

        Not listed    Accepted  Rejected    First
        Fern Academy         0         9   row 80
        FERN ACADEMY         0         1  row 400

        """,
    }
  })
}

test "an accepted row of an unlisted name doesn't pass as a good import" {
  output = result_lines(1, 800, row => match row {
    40 => ("Ashbey High", "bad_school")
    150 | 611 => ("Fern Academy", "")
    301 => ("", "")
    else => (in_turn(four_schools, row), "")
  })

  with_list(printing(output), () => {
    expect run_command("--schools schools --results out importer") == CommandResult {
      exit_code: 3,
      stderr: "import-guard: the school \"Fern Academy\" is not listed\n",
      stdout: """
        TROUBLE: the import finished, but with schools that aren't listed.

        Rows reported: 800 (799 accepted, 1 rejected)
        Last reported: row 800
        No earlier good imports were given, so no rejections count as usual.

        Reason      Rejected  Out of  Rate  Usual
        bad_school         1     800  0.1%   0.0%

        School         Rejected  Out of   Rate  Usual
        Ashby High            0     199   0.0%   0.0%
        Brook School          0     199   0.0%   0.0%
        Cedar Academy         0     199   0.0%   0.0%
        Dale College          0     199   0.0%   0.0%
        (not listed)          1       3  33.3%
        (no school)           0       1   0.0%

        Not listed    Accepted  Rejected    First
        Fern Academy         2         0  row 150
        Ashbey High          0         1   row 40

        """,
    }
  })
}

test "ten rejected rows under one unlisted name don't pass as a good import" {
  output = result_lines(1, 800, row => if row % 80 == 0 {
    ("Fern Academy", "bad_school")
  } else {
    (in_turn(four_schools, row), "")
  })

  with_list(printing(output), () => {
    expect run_command("--schools schools --results out importer") == CommandResult {
      exit_code: 3,
      stderr: "import-guard: the school \"Fern Academy\" is not listed\n",
      stdout: """
        TROUBLE: the import finished, but with schools that aren't listed.

        Rows reported: 800 (790 accepted, 10 rejected)
        Last reported: row 800
        No earlier good imports were given, so no rejections count as usual.

        Reason      Rejected  Out of  Rate  Usual
        bad_school        10     800  1.3%   0.0%

        School         Rejected  Out of    Rate  Usual
        Ashby High            0     200    0.0%   0.0%
        Brook School          0     200    0.0%   0.0%
        Cedar Academy         0     200    0.0%   0.0%
        Dale College          0     190    0.0%   0.0%
        (not listed)         10      10  100.0%

        Not listed    Accepted  Rejected   First
        Fern Academy         0        10  row 80

        """,
    }
  })
}

test "the first name to be in doubt is announced at once, and only that one" {
  steps: List<ScriptStep> = [
    :stdout("rejected\t1\tElm\tx\n" + "rejected\t2\tFern\tx\n".repeat(9)),
    :sleep(1m),
    :stdout("rejected\t3\tFern\tx\nok\t4\tElm\n"),
    :sleep(1m),
    :stdout("ok\t5\tGrove\n"),
  ]

  with_list(Script { steps }, () => {
    announcement = "import-guard: the school Fern is not listed\n"
    process = start_command("--schools schools --results out importer")
    expect process.wait_for_exit(30s) is none and process.stderr() == ""
    expect process.wait_for_exit(1m) is none and process.stderr() == announcement
    expect process.wait_for_exit(1m) == 3 and process.stderr() == announcement
    expect Exec.signals.is_empty()
  })
}

test "a name in doubt changes no other headline or exit code, even if it comes in a shutdown" {
  (count, first_bad, code, exit_code, beginning) = each(
    (800, 801, 7, 4, "CHECK: the import didn't go as it should.\nThe importer failed "),
    (
      800,
      781,
      0,
      3,
      "TROUBLE: the import finished, but a burst of its rows was rejected.\nThe trouble began at about row 781.",
    ),
    (8, 1, 0, 3, "TROUBLE: the import finished, with too few rows"),
    (800, 601, 0, 1, "GENERAL FAILURE: "),
  )

  rows = result_lines(1, count, row => (in_turn(four_schools, row), reason_if(row >= first_bad)))
  steps: List<ScriptStep> = [:stdout(rows), :sleep(1s), :stdout("ok\t900\tFern\t{each("\n", "")}")]
  with_list(Script { steps, code, ignores_signals: true }, () => {
    run = run_command("--schools schools --results out importer")
    expect run.exit_code == exit_code and run.stdout.starts_with(beginning)
    expect run.stdout.ends_with("\nFern               1         0  row 900\n")
    expect run.stderr == "import-guard: the school Fern is not listed\n"
  })
}

test "a name that was cut short isn't taken for an unlisted one" {
  with_list(printing("ok\t1\tAshby High\nok\t2\tAsh", code: 1), () => {
    run = run_command("--schools schools --results out importer")
    expect run.stderr == "" and run.stdout.ends_with("\n(no school)         0       1  0.0%\n")
  })
}
