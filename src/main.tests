// The tests here and in end_to_end/ run the real main on a simulated machine, with a scripted
// importer. This file has the helpers that they share, and the tests of starting an import. The
// scripts in test/ use real processes.
import exec { Script, ScriptStep }
import server/scenarios { CommandResult, read_file, run_command, write_file }
import ./samples { in_turn, no_reason, reason_if, result_lines }

with scenarios

pub fn with_importer(script: Script, scene: fn()) {
  files: List<(Str, [u8])> = [
    ("taken", "earlier results"),
    ("good/2025", "ok\t1\tNorth\nok\t2\tSouth\nok\t3\tSouth\nok\t4\tSouth\nok\t5\tSouth\n"),
    (
      "good/2026",
      "ok\t1\tNorth\nok\t2\tNorth\nok\t3\tNorth\nok\t4\tNorth\nrejected\t5\tSouth\tbad_date\n",
    ),
    ("good/.hidden", "rejected\t1\tNorth\tbad_date\n"),
    ("empty/.hidden", ""),
  ]

  scenarios.run(main, autostart: false, files: files, () => {
    Exec.only_scripts = true
    Exec.register("importer", script)
    scene()
  })
}

// An importer that prints this, and exits.
pub fn printing(output: Str, code: Int = 0) -> Script { Script { steps: [:stdout(output)], code } }

// An importer that prints this, and then goes on for long enough to be stopped.
pub fn still_running_after(output: Str) -> Script {
  Script { steps: [:stdout(output), :sleep(1m)] }
}

pub const three_schools = ["South", "West", "North"]

pub fn all_rejected(first: Int, last: Int) -> Text {
  result_lines(first, last, row => (in_turn(three_schools, row), "bad_date"))
}

pub const poor_and_clean = ["Poor", "Clean"]

// Poor usually loses 20% of its rows to no_email and Clean none, which makes 5% over all.
pub fn write_uneven_history() {
  write_file(
    "uneven",
    "rejected\t1\tPoor\tno_email\n".repeat(20)
      + "ok\t1\tPoor\n".repeat(80)
      + "ok\t1\tClean\n".repeat(300),
  )
}

pub const four_schools = ["Ashby High", "Brook School", "Cedar Academy", "Dale College"]

// Like `with_importer`, with `four_schools` in the file `schools`.
pub fn with_list(script: Script, scene: fn()) {
  with_importer(script, () => {
    write_file(
      "schools",
      "Ashby High\nBrook School\nCedar Academy\nDale College\tDale Coll.\tDale Sixth Form\n",
    )
    scene()
  })
}

test "a finished import is saved and reported" {
  output = "starting\nok\t1\tNorth\nrejected\t2\tSouth\tbad_date\r\nok\t3\tSouth\nok\t4\t"
  with_importer(printing(output), () => {
    expect run_command("--good good --results out importer --fast a.csv") == CommandResult {
      stdout: """
        OK: the import finished.

        Rows reported: 4 (3 accepted, 1 rejected)
        Last reported: row 4
        Lines that weren't results: 1
        Rows in earlier good imports: 10 (10.0% rejected)

        Reason    Rejected  Out of   Rate  Usual
        bad_date         1       4  25.0%  10.0%

        School       Rejected  Out of   Rate  Usual
        South               1       2  50.0%  10.0%
        North               0       1   0.0%  10.0%
        (no school)         0       1   0.0%

        """,
    }

    expect read_file("out") == output
    expect Exec.calls == [["importer", "--fast", "a.csv"]]
  })
}

test "earlier results are never replaced" {
  with_importer(printing("ok\t1\tNorth\n"), () => {
    expect run_command("--results taken importer").exit_code == 2
    expect read_file("taken") == "earlier results" and Exec.calls.is_empty()
  })
}

test "an importer that can't start leaves no results file" {
  with_importer(printing(""), () => {
    expect run_command("--results out missing") == CommandResult {
      exit_code: 2,
      stderr: "import-guard: can't run missing: no such file or folder\n",
    }

    expect read_file("out") is none
  })
}

test "several earlier imports can be named" {
  with_importer(printing("ok\t1\tNorth\n"), () => {
    printed = run_command("--good good/2025 --good good/.hidden --results out importer").stdout
    expect printed.contains("Rows in earlier good imports: 6 (16.7% rejected)")
  })
}

test "nothing is imported if the history or the options are wrong" {
  (arguments, message) = each(
    ("--good missing --results out", "no such file"),
    ("--good taken --results out", "taken has no result lines"),
    ("--good good --good taken --results out", "taken has no result lines"),
    ("--good empty --results out", "empty has no result lines"),
    ("--good good --results good/2027", "can't be among the --good imports"),
    ("--margin 0 --results out", "--margin"),
    ("--factor 0 --results out", "--factor"),
    ("--min-rows 0 --results out", "--min-rows"),
    ("--min-rows 10001 --results out", "--min-rows"),
  )

  with_importer(printing(""), () => {
    run = run_command("{arguments} importer")
    expect run.exit_code == 2 and run.stderr.contains(message) and Exec.calls.is_empty()
  })
}

test "a named reason stops the import once it has the minimum number of rows" {
  output = result_lines(1, 500, row => ("S{row % 5}", reason_if(row % 33 == 0, "bad_encoding")))
  with_importer(still_running_after(output), () => {
    expect run_command("--stop-on bad_encoding --results out importer") == CommandResult {
      exit_code: 1,
      stdout: """
        GENERAL FAILURE: the rejections aren't confined to one school.
        The trouble began at about row 33. Look for: bad_encoding.
        At row 500, 15 rows had been rejected as bad_encoding, which --stop-on names.
        The importer was told to stop.

        Rows reported: 500 (485 accepted, 15 rejected)
        Of those, read after it was told to stop: 0
        Last reported: row 500
        No earlier good imports were given, so no rejections count as usual.

        Reason        Rejected  Out of  Rate  Usual
        bad_encoding        15     500  3.0%   0.0%

        School  Rejected  Out of  Rate  Usual
        S0             3     100  3.0%   0.0%
        S1             3     100  3.0%   0.0%
        S2             3     100  3.0%   0.0%
        S3             3     100  3.0%   0.0%
        S4             3     100  3.0%   0.0%

        """,
    }

    expect Exec.signals.has(:term)
  })
}

test "it's found at the next check, and rows printed during the shutdown are only in the totals" {
  output = result_lines(1, 750, row => {
    reason = if row % 73 == 0 { "bad_encoding" } else { reason_if(row % 49 == 0, "no_email") }
    ("S{row % 5}", reason)
  })

  steps: List<ScriptStep> = [
    :stdout(output),
    :sleep(1s),
    :stdout("rejected\t751\tS1\tbad_encoding\nok\t752\tS2\n"),
  ]
  with_importer(Script { steps, ignores_signals: true }, () => {
    expect run_command("--stop-on bad_encoding --results out importer") == CommandResult {
      exit_code: 1,
      stdout: """
        GENERAL FAILURE: the rejections aren't confined to one school.
        The trouble began at about row 73. Look for: bad_encoding.
        At row 750, 10 rows had been rejected as bad_encoding, which --stop-on names.
        The importer was told to stop.

        Rows reported: 752 (726 accepted, 26 rejected)
        Of those, read after it was told to stop: 2
        Last reported: row 752
        No earlier good imports were given, so no rejections count as usual.

        Reason        Rejected  Out of  Rate  Usual
        no_email            15     752  2.0%   0.0%
        bad_encoding        11     752  1.5%   0.0%

        School  Rejected  Out of  Rate  Usual
        S1             6     151  4.0%   0.0%
        S0             5     150  3.3%   0.0%
        S2             5     151  3.3%   0.0%
        S3             5     150  3.3%   0.0%
        S4             5     150  3.3%   0.0%

        """,
    }
  })
}

test "named reasons are matched exactly, and nine rows of each are no trouble" {
  output = result_lines(1, 1000, row => {
    reason = if row % 101 == 0 {
      "bad_encoding"
    } else if row % 103 == 0 {
      "wrong_columns"
    } else {
      reason_if(row % 79 == 0, "BAD_ENCODING")
    }

    ("S{row % 5}", reason)
  })

  with_importer(printing(output), () => {
    expect run_command("--stop-on bad_encoding --stop-on wrong_columns --results out importer")
      == CommandResult {
        stdout: """
          OK: the import finished.

          Rows reported: 1,000 (970 accepted, 30 rejected)
          Last reported: row 1000
          No earlier good imports were given, so no rejections count as usual.

          Reason         Rejected  Out of  Rate  Usual
          BAD_ENCODING         12   1,000  1.2%   0.0%
          bad_encoding          9   1,000  0.9%   0.0%
          wrong_columns         9   1,000  0.9%   0.0%

          School  Rejected  Out of  Rate  Usual
          S3             7     200  3.5%   0.0%
          S4             7     200  3.5%   0.0%
          S1             6     200  3.0%   0.0%
          S2             6     200  3.0%   0.0%
          S0             4     200  2.0%   0.0%

          """,
      }
  })
}

test "a short import fails for a named reason after its last row, and isn't stopped" {
  output = result_lines(1, 160, row => ("S{row % 5}", reason_if(row % 16 == 7, "bad_encoding")))
  with_importer(still_running_after(output), () => {
    expect run_command("--stop-on bad_encoding --results out importer") == CommandResult {
      exit_code: 1,
      stdout: """
        GENERAL FAILURE: the rejections aren't confined to one school.
        The trouble began at about row 7. Look for: bad_encoding.
        At row 160, 10 rows had been rejected as bad_encoding, which --stop-on names.
        The importer had already ended, so it couldn't be stopped.

        Rows reported: 160 (150 accepted, 10 rejected)
        Last reported: row 160
        No earlier good imports were given, so no rejections count as usual.

        Reason        Rejected  Out of  Rate  Usual
        bad_encoding        10     160  6.3%   0.0%

        School  Rejected  Out of  Rate  Usual
        S0             2      32  6.3%   0.0%
        S1             2      32  6.3%   0.0%
        S2             2      32  6.3%   0.0%
        S3             2      32  6.3%   0.0%
        S4             2      32  6.3%   0.0%

        """,
    }

    expect Exec.signals.is_empty()
  })
}

test "of the named reasons with ten rows, the one that came first is reported" {
  output = result_lines(1, 500, row => {
    reason = if row == 3 {
      "no_id"
    } else if row % 47 == 12 {
      "wrong_columns"
    } else {
      reason_if(row % 31 == 0, "bad_encoding")
    }

    ("S{row % 5}", reason)
  })

  named = "--stop-on bad_encoding --stop-on wrong_columns --stop-on no_id"
  with_importer(still_running_after(output), () => {
    expect run_command("{named} --results out importer") == CommandResult {
      exit_code: 1,
      stdout: """
        GENERAL FAILURE: the rejections aren't confined to one school.
        The trouble began at about row 12. Look for: wrong_columns.
        At row 500, 11 rows had been rejected as wrong_columns, which --stop-on names.
        The importer was told to stop.

        Rows reported: 500 (473 accepted, 27 rejected)
        Of those, read after it was told to stop: 0
        Last reported: row 500
        No earlier good imports were given, so no rejections count as usual.

        Reason         Rejected  Out of  Rate  Usual
        bad_encoding         15     500  3.0%   0.0%
        wrong_columns        11     500  2.2%   0.0%
        no_id                 1     500  0.2%   0.0%

        School  Rejected  Out of  Rate  Usual
        S2             6     100  6.0%   0.0%
        S3             6     100  6.0%   0.0%
        S0             5     100  5.0%   0.0%
        S1             5     100  5.0%   0.0%
        S4             5     100  5.0%   0.0%

        """,
    }
  })
}

test "a named reason's usual rate doesn't excuse it" {
  output = result_lines(1, 330, row => ("S{row % 5}", reason_if(row % 33 == 0, "bad_encoding")))
  options = "--stop-on bad_encoding --good usual --min-rows 100 {each("--factor 2", "--factor 100 --margin 50")}"
  with_importer(still_running_after(output), () => {
    write_file(
      "usual",
      result_lines(1, 200, row => ("S{row % 5}", reason_if(row % 33 == 0, "bad_encoding"))),
    )
    expect run_command("{options} --results out importer") == CommandResult {
      exit_code: 1,
      stdout: """
        GENERAL FAILURE: the rejections aren't confined to one school.
        The trouble began at about row 33. Look for: bad_encoding.
        At row 330, 10 rows had been rejected as bad_encoding, which --stop-on names.
        The importer was told to stop.

        Rows reported: 330 (320 accepted, 10 rejected)
        Of those, read after it was told to stop: 0
        Last reported: row 330
        Rows in earlier good imports: 200 (3.0% rejected)

        Reason        Rejected  Out of  Rate  Usual
        bad_encoding        10     330  3.0%   3.0%

        School  Rejected  Out of  Rate  Usual
        S0             2      66  3.0%   3.0%
        S1             2      66  3.0%   3.0%
        S2             2      66  3.0%   3.0%
        S3             2      66  3.0%   3.0%
        S4             2      66  3.0%   3.0%

        """,
    }
  })
}

test "if a rate fails at the same check as a named reason, the report is on the rate" {
  output = result_lines(1, 800, row => {
    ("S{row % 5}", if row > 750 { "bad_encoding" } else { reason_if(row > 700) })
  })

  with_importer(still_running_after(output), () => {
    expect run_command("--stop-on bad_encoding --results out importer") == CommandResult {
      exit_code: 1,
      stdout: """
        GENERAL FAILURE: the rejections aren't confined to one school.
        The trouble began at about row 701. Look for: bad_date, bad_encoding.
        At row 800, 100 of the last 500 rows had been rejected.
        That's 20.0%, where 0.0% is usual and 10.0% is the limit.
        The importer was told to stop.

        Rows reported: 800 (700 accepted, 100 rejected)
        Of those, read after it was told to stop: 0
        Last reported: row 800
        No earlier good imports were given, so no rejections count as usual.

        Reason        Rejected  Out of  Rate  Usual
        bad_date            50     800  6.3%   0.0%
        bad_encoding        50     800  6.3%   0.0%

        School  Rejected  Out of   Rate  Usual
        S0            20     160  12.5%   0.0%
        S1            20     160  12.5%   0.0%
        S2            20     160  12.5%   0.0%
        S3            20     160  12.5%   0.0%
        S4            20     160  12.5%   0.0%

        """,
    }
  })
}

test "one school's rows for a named reason don't stop the import, and don't pass as good" {
  output = result_lines(1, 1000, row => ("S{row % 5}", reason_if(row % 100 == 1, "bad_encoding")))
  with_importer(still_running_after(output), () => {
    expect run_command("--stop-on bad_encoding --results out importer") == CommandResult {
      exit_code: 3,
      stdout: """
        SCHOOL TROUBLE: the import finished, with trouble only in the schools below.

        S1: from row 1 on, 10 of its rows were rejected as bad_encoding, which --stop-on names. No other school's were.

        Rows reported: 1,000 (990 accepted, 10 rejected)
        Last reported: row 1000
        No earlier good imports were given, so no rejections count as usual.

        Reason        Rejected  Out of  Rate  Usual
        bad_encoding        10   1,000  1.0%   0.0%

        School  Rejected  Out of  Rate  Usual
        S1            10     200  5.0%   0.0%
        S0             0     200  0.0%   0.0%
        S2             0     200  0.0%   0.0%
        S3             0     200  0.0%   0.0%
        S4             0     200  0.0%   0.0%

        """,
    }

    expect Exec.signals.is_empty()
  })
}

test "a listed school's spellings are one school for a named reason, and other names are none" {
  (odd, even, exit_code) = each(
    ("Dale Coll.", "DALE COLLEGE", 3),
    ("Dale College", "Ashby High", 1),
    ("Dale College", "", 1),
    ("Fern", "Fern", 1),
    ("", "", 1),
  )

  output = result_lines(1, 1000, row => if row % 75 == 0 {
    (if row % 2 == 1 { odd } else { even }, "bad_encoding")
  } else {
    (in_turn(four_schools, row), "")
  })

  with_list(still_running_after(output), () => {
    run = run_command("--stop-on bad_encoding --schools schools --results out importer")
    expect run.exit_code == exit_code and Exec.signals.has(:term) == (exit_code == 1)
    expect run.stdout.contains("\nDale College: from row 75 on, 13 of its rows") == (exit_code == 3)
  })
}

test "one school's named reason hides no other trouble, and isn't in a general failure's report" {
  (first_bad, code, exit_code, headline) = each(
    (801, 7, 4, "CHECK: "),
    (781, 0, 3, "TROUBLE: the import finished, but a burst"),
    (601, 0, 1, "GENERAL FAILURE: "),
  )

  output = result_lines(1, 800, row => {
    reason = if row >= first_bad {
      "bad_date"
    } else {
      reason_if(row % 60 == 1 and row < 600, "bad_encoding")
    }

    ("S{row % 5}", reason)
  })

  with_importer(printing(output, code), () => {
    run = run_command("--stop-on bad_encoding --results out importer")
    expect run.exit_code == exit_code and run.stdout.starts_with(headline)
    expect run.stdout.contains("which --stop-on names") == (exit_code != 1)
  })
}

test "--stop-on takes its value as it is" {
  (named, reason, exit_code) =
    each(("(no reason given)", no_reason, 1), ("", no_reason, 0), (" x", " x", 0), ("x", " x ", 1))

  output = result_lines(1, 200, row => ("", reason_if(row % 20 == 1, reason)))
  with_importer(printing(output), () => {
    expect run_command("--stop-on '{named}' --results out importer").exit_code == exit_code
  })
}
