// Bursts, and imports with too few rows to judge. Neither is stopped, or passes as good.
import server/scenarios { CommandResult, run_command }
import /src/main {
  all_rejected, printing, still_running_after, with_importer, write_uneven_history,
}
import /src/samples { reason_if, result_lines }

with scenarios

test "a burst at the end of a long import doesn't pass as good" {
  output = result_lines(1, 2000, row => ("S{row % 5}", reason_if(row > 1950)))
  with_importer(printing(output), () => {
    expect run_command("--results out importer") == CommandResult {
      exit_code: 3,
      stdout: """
        TROUBLE: the import finished, but a burst of its rows was rejected.
        The trouble began at about row 1951.

        Rows reported: 2,000 (1,950 accepted, 50 rejected)
        Last reported: row 2000
        No earlier good imports were given, so no rejections count as usual.

        Reason    Rejected  Out of  Rate  Usual
        bad_date        50   2,000  2.5%   0.0%

        School  Rejected  Out of  Rate  Usual
        S0            10     400  2.5%   0.0%
        S1            10     400  2.5%   0.0%
        S2            10     400  2.5%   0.0%
        S3            10     400  2.5%   0.0%
        S4            10     400  2.5%   0.0%

        """,
    }
  })
}

test "the trouble began with the first burst, and a burst doesn't stop the importer" {
  // The first 11 rejections are only 9.9 more than the limit allows.
  output = result_lines(1, 3000, row => {
    ("S{row % 5}", reason_if(row is 701..=711 | 1501..=1512 | 2401..=2430))
  })

  with_importer(still_running_after(output), () => {
    expect run_command("--results out importer") == CommandResult {
      exit_code: 3,
      stdout: """
        TROUBLE: the import finished, but a burst of its rows was rejected.
        The trouble began at about row 1501.

        Rows reported: 3,000 (2,947 accepted, 53 rejected)
        Last reported: row 3000
        No earlier good imports were given, so no rejections count as usual.

        Reason    Rejected  Out of  Rate  Usual
        bad_date        53   3,000  1.8%   0.0%

        School  Rejected  Out of  Rate  Usual
        S1            12     600  2.0%   0.0%
        S2            11     600  1.8%   0.0%
        S0            10     600  1.7%   0.0%
        S3            10     600  1.7%   0.0%
        S4            10     600  1.7%   0.0%

        """,
    }

    expect Exec.signals.is_empty()
  })
}

test "a burst changes nothing in the report if a school is in trouble, or the importer failed" {
  (is_school_bad, code, beginning) = each(
    (
      true,
      0,
      "SCHOOL TROUBLE: the import finished, with trouble only in the schools below.\n\nS0: ",
    ),
    (
      false,
      7,
      "CHECK: the import didn't go as it should.\nThe importer failed with exit code 7.\n\nRows ",
    ),
  )

  output = result_lines(1, 3000, row => {
    ("S{row % 5}", reason_if(row > 2950 or (is_school_bad and row < 100 and row % 5 == 0)))
  })

  with_importer(printing(output, code), () => {
    printed = run_command("--results out importer").stdout
    expect printed.starts_with(beginning) and not printed.contains("began")
  })
}

test "a short import's burst is located, unless the report names a school" {
  (schools, next_lines) = each((20, "The trouble began at about row 101.\n\nRows "), (2, "\nS1: "))
  output = result_lines(1, 140, row => ("S{row % schools}", reason_if(row == 5 or row > 100)))
  with_importer(printing(output), () => {
    printed = run_command("--results out importer").stdout
    expect printed.starts_with("TROUBLE: the import finished, with too few rows")
    expect printed.cut('\n').1 is some(rest) and rest.starts_with(next_lines)
  })
}

test "a bad import that's too short to judge isn't stopped, and doesn't pass as good" {
  output = each(
    all_rejected(1, 749),
    result_lines(1, 499, row => ("applicant {row}", "bad_date")),
    "rejected\t1\tNorth\tbad_date\n".repeat(2000),
  )

  with_importer(still_running_after(output), () => {
    run = run_command("--results out importer")
    expect run.exit_code == 3 and Exec.signals.is_empty()
    expect run.stdout.starts_with("TROUBLE: the import finished, with too few rows")
  })
}

test "a good start or a poor history doesn't let a bad import that's too short to judge pass as good" {
  output = each(
    "ok\t1\tClean\n".repeat(10_000) + "rejected\t1\t\tbad_date\n".repeat(499),
    "ok\t1\t\nok\t1\t\nok\t1\t\nok\t1\t\nrejected\t1\t\tbad_date\n".repeat(99),
  )

  with_importer(printing(output), () => {
    write_uneven_history()
    run = run_command("--good uneven --results out importer")
    expect run.exit_code == 3
    expect run.stdout.starts_with("TROUBLE: the import finished, with too few rows")
  })
}

test "a tiny file that lost every row doesn't pass as good" {
  output = result_lines(1, 11, row => ("S{row % 3}", "bad_date"))
  with_importer(still_running_after(output), () => {
    expect run_command("--results out importer") == CommandResult {
      exit_code: 3,
      stdout: """
        TROUBLE: the import finished, with too few rows from different schools to tell if the trouble is general.
        The trouble began at about row 1.

        Rows reported: 11 (0 accepted, 11 rejected)
        Last reported: row 11
        No earlier good imports were given, so no rejections count as usual.

        Reason    Rejected  Out of    Rate  Usual
        bad_date        11      11  100.0%   0.0%

        School  Rejected  Out of    Rate  Usual
        S1             4       4  100.0%   0.0%
        S2             4       4  100.0%   0.0%
        S0             3       3  100.0%   0.0%

        """,
    }

    expect Exec.signals.is_empty()
  })
}

test "a tiny file that lost most rows doesn't pass as good, and its trouble began at the first" {
  output = """
    ok\t21\tAshby
    rejected\t22\tAshby\tno_email
    ok\t23\tAshby
    rejected\t24\tAshby\tbad_date
    rejected\t25\tAshby\tbad_date

    """

  with_importer(printing(output), () => {
    expect run_command("--results out importer") == CommandResult {
      exit_code: 3,
      stdout: """
        TROUBLE: the import finished, with too few rows from different schools to tell if the trouble is general.
        The trouble began at about row 22.

        Rows reported: 5 (2 accepted, 3 rejected)
        Last reported: row 25
        No earlier good imports were given, so no rejections count as usual.

        Reason    Rejected  Out of   Rate  Usual
        bad_date         2       5  40.0%   0.0%
        no_email         1       5  20.0%   0.0%

        School  Rejected  Out of   Rate  Usual
        Ashby          3       5  60.0%   0.0%

        """,
    }
  })
}
