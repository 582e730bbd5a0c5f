// The reasons that --stop-on names.
import exec { Script, ScriptStep }
import server/scenarios { CommandResult, run_command, write_file }
import /src/main { printing, still_running_after, with_importer, four_schools, with_list }
import /src/samples { in_turn, no_reason, reason_if, result_lines }

with scenarios

test "a named reason stops the import once it has the minimum number of rows" {
  output = result_lines(1, 500, row => ("S{row % 5}", reason_if(row % 33 == 0, "bad_encoding")))
  with_importer(still_running_after(output), () => {
    expect run_command("--stop-on bad_encoding --results out importer") == CommandResult {
      exit_code: 1,
      stdout: """
        GENERAL FAILURE: the rejections aren't confined to one school.
        The trouble began at about row 33. Look for: bad_encoding.
        At row 500, 15 rows had been rejected as bad_encoding, which --stop-on names.
        The importer was told to stop.

        Rows reported: 500 (485 accepted, 15 rejected)
        Of those, read after it was told to stop: 0
        Last reported: row 500
        No earlier good imports were given, so no rejections count as usual.

        Reason        Rejected  Out of  Rate  Usual
        bad_encoding        15     500  3.0%   0.0%

        School  Rejected  Out of  Rate  Usual
        S0             3     100  3.0%   0.0%
        S1             3     100  3.0%   0.0%
        S2             3     100  3.0%   0.0%
        S3             3     100  3.0%   0.0%
        S4             3     100  3.0%   0.0%

        """,
    }

    expect Exec.signals.has(:term)
  })
}

test "a named reason is found at the next check, and rows from the shutdown are only in the totals" {
  output = result_lines(1, 750, row => {
    reason = if row % 73 == 0 { "bad_encoding" } else { reason_if(row % 49 == 0, "no_email") }
    ("S{row % 5}", reason)
  })

  steps: List<ScriptStep> = [
    :stdout(output),
    :sleep(1s),
    :stdout("rejected\t751\tS1\tbad_encoding\nok\t752\tS2\n"),
  ]
  with_importer(Script { steps, ignores_signals: true }, () => {
    expect run_command("--stop-on bad_encoding --results out importer") == CommandResult {
      exit_code: 1,
      stdout: """
        GENERAL FAILURE: the rejections aren't confined to one school.
        The trouble began at about row 73. Look for: bad_encoding.
        At row 750, 10 rows had been rejected as bad_encoding, which --stop-on names.
        The importer was told to stop.

        Rows reported: 752 (726 accepted, 26 rejected)
        Of those, read after it was told to stop: 2
        Last reported: row 752
        No earlier good imports were given, so no rejections count as usual.

        Reason        Rejected  Out of  Rate  Usual
        no_email            15     752  2.0%   0.0%
        bad_encoding        11     752  1.5%   0.0%

        School  Rejected  Out of  Rate  Usual
        S1             6     151  4.0%   0.0%
        S0             5     150  3.3%   0.0%
        S2             5     151  3.3%   0.0%
        S3             5     150  3.3%   0.0%
        S4             5     150  3.3%   0.0%

        """,
    }
  })
}

test "named reasons are matched exactly, and nine rows of each are no trouble" {
  output = result_lines(1, 1000, row => {
    reason = if row % 101 == 0 {
      "bad_encoding"
    } else if row % 103 == 0 {
      "wrong_columns"
    } else {
      reason_if(row % 79 == 0, "BAD_ENCODING")
    }

    ("S{row % 5}", reason)
  })

  with_importer(printing(output), () => {
    expect run_command("--stop-on bad_encoding --stop-on wrong_columns --results out importer")
      == CommandResult {
        stdout: """
          OK: the import finished.

          Rows reported: 1,000 (970 accepted, 30 rejected)
          Last reported: row 1000
          No earlier good imports were given, so no rejections count as usual.

          Reason         Rejected  Out of  Rate  Usual
          BAD_ENCODING         12   1,000  1.2%   0.0%
          bad_encoding          9   1,000  0.9%   0.0%
          wrong_columns         9   1,000  0.9%   0.0%

          School  Rejected  Out of  Rate  Usual
          S3             7     200  3.5%   0.0%
          S4             7     200  3.5%   0.0%
          S1             6     200  3.0%   0.0%
          S2             6     200  3.0%   0.0%
          S0             4     200  2.0%   0.0%

          """,
      }
  })
}

test "a short import fails for a named reason after its last row, and isn't stopped" {
  output = result_lines(1, 160, row => ("S{row % 5}", reason_if(row % 16 == 7, "bad_encoding")))
  with_importer(still_running_after(output), () => {
    expect run_command("--stop-on bad_encoding --results out importer") == CommandResult {
      exit_code: 1,
      stdout: """
        GENERAL FAILURE: the rejections aren't confined to one school.
        The trouble began at about row 7. Look for: bad_encoding.
        At row 160, 10 rows had been rejected as bad_encoding, which --stop-on names.
        The importer had already ended, so it couldn't be stopped.

        Rows reported: 160 (150 accepted, 10 rejected)
        Last reported: row 160
        No earlier good imports were given, so no rejections count as usual.

        Reason        Rejected  Out of  Rate  Usual
        bad_encoding        10     160  6.3%   0.0%

        School  Rejected  Out of  Rate  Usual
        S0             2      32  6.3%   0.0%
        S1             2      32  6.3%   0.0%
        S2             2      32  6.3%   0.0%
        S3             2      32  6.3%   0.0%
        S4             2      32  6.3%   0.0%

        """,
    }

    expect Exec.signals.is_empty()
  })
}

test "of the named reasons with ten rows, the one that came first is reported" {
  output = result_lines(1, 500, row => {
    reason = if row == 3 {
      "no_id"
    } else if row % 47 == 12 {
      "wrong_columns"
    } else {
      reason_if(row % 31 == 0, "bad_encoding")
    }

    ("S{row % 5}", reason)
  })

  named = "--stop-on bad_encoding --stop-on wrong_columns --stop-on no_id"
  with_importer(still_running_after(output), () => {
    expect run_command("{named} --results out importer") == CommandResult {
      exit_code: 1,
      stdout: """
        GENERAL FAILURE: the rejections aren't confined to one school.
        The trouble began at about row 12. Look for: wrong_columns.
        At row 500, 11 rows had been rejected as wrong_columns, which --stop-on names.
        The importer was told to stop.

        Rows reported: 500 (473 accepted, 27 rejected)
        Of those, read after it was told to stop: 0
        Last reported: row 500
        No earlier good imports were given, so no rejections count as usual.

        Reason         Rejected  Out of  Rate  Usual
        bad_encoding         15     500  3.0%   0.0%
        wrong_columns        11     500  2.2%   0.0%
        no_id                 1     500  0.2%   0.0%

        School  Rejected  Out of  Rate  Usual
        S2             6     100  6.0%   0.0%
        S3             6     100  6.0%   0.0%
        S0             5     100  5.0%   0.0%
        S1             5     100  5.0%   0.0%
        S4             5     100  5.0%   0.0%

        """,
    }
  })
}

test "a named reason's usual rate doesn't excuse it" {
  output = result_lines(1, 330, row => ("S{row % 5}", reason_if(row % 33 == 0, "bad_encoding")))
  options = "--stop-on bad_encoding --good usual --min-rows 100 {each("--factor 2", "--factor 100 --margin 50")}"
  with_importer(still_running_after(output), () => {
    write_file(
      "usual",
      result_lines(1, 200, row => ("S{row % 5}", reason_if(row % 33 == 0, "bad_encoding"))),
    )
    expect run_command("{options} --results out importer") == CommandResult {
      exit_code: 1,
      stdout: """
        GENERAL FAILURE: the rejections aren't confined to one school.
        The trouble began at about row 33. Look for: bad_encoding.
        At row 330, 10 rows had been rejected as bad_encoding, which --stop-on names.
        The importer was told to stop.

        Rows reported: 330 (320 accepted, 10 rejected)
        Of those, read after it was told to stop: 0
        Last reported: row 330
        Rows in earlier good imports: 200 (3.0% rejected)

        Reason        Rejected  Out of  Rate  Usual
        bad_encoding        10     330  3.0%   3.0%

        School  Rejected  Out of  Rate  Usual
        S0             2      66  3.0%   3.0%
        S1             2      66  3.0%   3.0%
        S2             2      66  3.0%   3.0%
        S3             2      66  3.0%   3.0%
        S4             2      66  3.0%   3.0%

        """,
    }
  })
}

test "if a rate fails at the same check as a named reason, the report is on the rate" {
  output = result_lines(1, 800, row => {
    ("S{row % 5}", if row > 750 { "bad_encoding" } else { reason_if(row > 700) })
  })

  with_importer(still_running_after(output), () => {
    expect run_command("--stop-on bad_encoding --results out importer") == CommandResult {
      exit_code: 1,
      stdout: """
        GENERAL FAILURE: the rejections aren't confined to one school.
        The trouble began at about row 701. Look for: bad_date, bad_encoding.
        At row 800, 100 of the last 500 rows had been rejected.
        That's 20.0%, where 0.0% is usual and 10.0% is the limit.
        The importer was told to stop.

        Rows reported: 800 (700 accepted, 100 rejected)
        Of those, read after it was told to stop: 0
        Last reported: row 800
        No earlier good imports were given, so no rejections count as usual.

        Reason        Rejected  Out of  Rate  Usual
        bad_date            50     800  6.3%   0.0%
        bad_encoding        50     800  6.3%   0.0%

        School  Rejected  Out of   Rate  Usual
        S0            20     160  12.5%   0.0%
        S1            20     160  12.5%   0.0%
        S2            20     160  12.5%   0.0%
        S3            20     160  12.5%   0.0%
        S4            20     160  12.5%   0.0%

        """,
    }
  })
}

test "one school's rows for a named reason don't stop the import, and don't pass as good" {
  output = result_lines(1, 1000, row => ("S{row % 5}", reason_if(row % 100 == 1, "bad_encoding")))
  with_importer(still_running_after(output), () => {
    expect run_command("--stop-on bad_encoding --results out importer") == CommandResult {
      exit_code: 3,
      stdout: """
        SCHOOL TROUBLE: the import finished, with trouble only in the schools below.

        S1: from row 1 on, 10 of its rows were rejected as bad_encoding, which --stop-on names. No other school's were.

        Rows reported: 1,000 (990 accepted, 10 rejected)
        Last reported: row 1000
        No earlier good imports were given, so no rejections count as usual.

        Reason        Rejected  Out of  Rate  Usual
        bad_encoding        10   1,000  1.0%   0.0%

        School  Rejected  Out of  Rate  Usual
        S1            10     200  5.0%   0.0%
        S0             0     200  0.0%   0.0%
        S2             0     200  0.0%   0.0%
        S3             0     200  0.0%   0.0%
        S4             0     200  0.0%   0.0%

        """,
    }

    expect Exec.signals.is_empty()
  })
}

test "a listed school's spellings are one school for a named reason, and other names are none" {
  (odd, even, exit_code) = each(
    ("Dale Coll.", "DALE COLLEGE", 3),
    ("Dale College", "Ashby High", 1),
    ("Dale College", "", 1),
    ("Fern", "Fern", 1),
    ("", "", 1),
  )

  output = result_lines(1, 1000, row => if row % 75 == 0 {
    (if row % 2 == 1 { odd } else { even }, "bad_encoding")
  } else {
    (in_turn(four_schools, row), "")
  })

  with_list(still_running_after(output), () => {
    run = run_command("--stop-on bad_encoding --schools schools --results out importer")
    expect run.exit_code == exit_code and Exec.signals.has(:term) == (exit_code == 1)
    expect run.stdout.contains("\nDale College: from row 75 on, 13 of its rows") == (exit_code == 3)
  })
}

test "one school's named reason hides no other trouble, and isn't in a general failure's report" {
  (first_bad, code, exit_code, headline) = each(
    (801, 7, 4, "CHECK: "),
    (781, 0, 3, "TROUBLE: the import finished, but a burst"),
    (601, 0, 1, "GENERAL FAILURE: "),
  )

  output = result_lines(1, 800, row => {
    reason = if row >= first_bad {
      "bad_date"
    } else {
      reason_if(row % 60 == 1 and row < 600, "bad_encoding")
    }

    ("S{row % 5}", reason)
  })

  with_importer(printing(output, code), () => {
    run = run_command("--stop-on bad_encoding --results out importer")
    expect run.exit_code == exit_code and run.stdout.starts_with(headline)
    expect run.stdout.contains("which --stop-on names") == (exit_code != 1)
  })
}

test "--stop-on takes its value as it is" {
  (named, reason, exit_code) =
    each(("(no reason given)", no_reason, 1), ("", no_reason, 0), (" x", " x", 0), ("x", " x ", 1))

  output = result_lines(1, 200, row => ("", reason_if(row % 20 == 1, reason)))
  with_importer(printing(output), () => {
    expect run_command("--stop-on '{named}' --results out importer").exit_code == exit_code
  })
}

test "one school's line for a named reason counts its rows past the tenth" {
  output = result_lines(1, 1200, row => ("S{row % 4}", reason_if(row % 100 == 2, "bad_encoding")))

  with_importer(printing(output), () => {
    run = run_command("--stop-on bad_encoding --results out importer")
    expect run.exit_code == 3 and run.stdout == """
      SCHOOL TROUBLE: the import finished, with trouble only in the schools below.

      S2: from row 2 on, 12 of its rows were rejected as bad_encoding, which --stop-on names. No other school's were.

      Rows reported: 1,200 (1,188 accepted, 12 rejected)
      Last reported: row 1200
      No earlier good imports were given, so no rejections count as usual.

      Reason        Rejected  Out of  Rate  Usual
      bad_encoding        12   1,200  1.0%   0.0%

      School  Rejected  Out of  Rate  Usual
      S2            12     300  4.0%   0.0%
      S0             0     300  0.0%   0.0%
      S1             0     300  0.0%   0.0%
      S3             0     300  0.0%   0.0%

      """
  })
}
