// Where the report says that a general failure began. onset.tests tries many more layouts.
import exec { Script }
import server/scenarios { run_command }
import /src/main { printing, still_running_after, three_schools, with_importer }
import /src/samples { in_turn, reason_if, result_lines }

with scenarios

test "a school's earlier trouble is reported apart from a general failure" {
  output = result_lines(1, 900, row => {
    school = in_turn(three_schools, row)
    (school, reason_if(row > 300 or school == "West"))
  })

  with_importer(printing(output), () => {
    printed = run_command("--results out importer").stdout
    expect printed.contains("The trouble began at about row 301.")
    expect printed.contains("\nWest: from row 2 ") and not printed.contains("\nNorth: ")
  })
}

test "19 good rows between two bad schools don't move the beginning" {
  output = result_lines(1, 1100, row => match row {
    1..=600 => ("A", "")
    601..=1000 => ("B", "bad_date")
    else => ("C", reason_if(row > 1019))
  })

  with_importer(still_running_after(output), () => {
    run = run_command("--results out importer")
    expect run.exit_code == 1 and run.stdout == """
      GENERAL FAILURE: the rejections aren't confined to one school.
      The trouble began at about row 601. Look for: bad_date.
      At row 1100, 481 of the last 500 rows had been rejected.
      That's 96.2%, where 0.0% is usual and 10.0% is the limit.
      The importer was told to stop.

      Rows reported: 1,100 (619 accepted, 481 rejected)
      Of those, read after it was told to stop: 0
      Last reported: row 1100
      No earlier good imports were given, so no rejections count as usual.

      Reason    Rejected  Out of   Rate  Usual
      bad_date       481   1,100  43.7%   0.0%

      School  Rejected  Out of    Rate  Usual
      B            400     400  100.0%   0.0%
      C             81     100   81.0%   0.0%
      A              0     600    0.0%   0.0%

      """
  })
}

test "two schools' earlier troubles are each reported apart from a general failure" {
  output = result_lines(1, 1400, row => {
    school = in_turn(["A", "B", "C", "D"], row)
    is_bad = (600 < row <= 700 and school == "A") or (row > 700 and school == "B") or row > 1300
    (school, reason_if(is_bad))
  })

  with_importer(still_running_after(output), () => {
    run = run_command("--results out importer")
    expect run.exit_code == 1 and run.stdout == """
      GENERAL FAILURE: the rejections aren't confined to one school.
      The trouble began at about row 1301. Look for: bad_date.
      At row 1400, 200 of the last 500 rows had been rejected.
      That's 40.0%, where 0.0% is usual and 10.0% is the limit.
      The importer was told to stop.

      A: from row 601 to row 1397, 50 of its 200 rows were rejected, where 0.0% is usual. Look for: bad_date.
      B: from row 702 to row 1398, 175 of its 175 rows were rejected, where 0.0% is usual. Look for: bad_date.

      Rows reported: 1,400 (1,125 accepted, 275 rejected)
      Of those, read after it was told to stop: 0
      Last reported: row 1400
      No earlier good imports were given, so no rejections count as usual.

      Reason    Rejected  Out of   Rate  Usual
      bad_date       275   1,400  19.6%   0.0%

      School  Rejected  Out of   Rate  Usual
      B            175     350  50.0%   0.0%
      A             50     350  14.3%   0.0%
      C             25     350   7.1%   0.0%
      D             25     350   7.1%   0.0%

      """
  })
}

test "a shift in a sorted file isn't dated from an earlier school's trouble" {
  output = result_lines(1, 4100, row => match row {
    1..=400 => ("A", "unknown_course")
    401..=500 => ("B", "")
    501..=4000 => ("B", "bad_date")
    else => ("C", "bad_date")
  })

  with_importer(still_running_after(output), () => {
    run = run_command("--results out importer")
    expect run.exit_code == 1 and run.stdout == """
        GENERAL FAILURE: the rejections aren't confined to one school.
        The trouble began at about row 501. Look for: bad_date.
        At row 4100, 500 of the last 500 rows had been rejected.
        That's 100.0%, where 0.0% is usual and 10.0% is the limit.
        The importer was told to stop.

        A: from row 1 to row 400, 400 of its 400 rows were rejected, where 0.0% is usual. Look for: unknown_course.

        Rows reported: 4,100 (100 accepted, 4,000 rejected)
        Of those, read after it was told to stop: 0
        Last reported: row 4100
        No earlier good imports were given, so no rejections count as usual.

        Reason          Rejected  Out of   Rate  Usual
        bad_date           3,600   4,100  87.8%   0.0%
        unknown_course       400   4,100   9.8%   0.0%

        School  Rejected  Out of    Rate  Usual
        B          3,500   3,600   97.2%   0.0%
        A            400     400  100.0%   0.0%
        C            100     100  100.0%   0.0%

        """
  })
}

test "a shift in a mixed file isn't dated from a school's trouble that the window has passed" {
  output = result_lines(1, 4170, row => match row {
    1001..=4000 => ("A", "unknown_course")
    else => ("S{row % 4}", reason_if(row > 4150))
  })

  with_importer(still_running_after(output), () => {
    run = run_command("--min-rows 100 --results out importer")
    expect run.exit_code == 1 and run.stdout == """
        GENERAL FAILURE: the rejections aren't confined to one school.
        The trouble began at about row 4151. Look for: bad_date.
        At row 4170, 20 of the last 100 rows had been rejected.
        That's 20.0%, where 0.0% is usual and 10.0% is the limit.
        The importer was told to stop.

        A: from row 1001 to row 4000, 3,000 of its 3,000 rows were rejected, where 0.0% is usual. Look for: unknown_course.

        Rows reported: 4,170 (1,150 accepted, 3,020 rejected)
        Of those, read after it was told to stop: 0
        Last reported: row 4170
        No earlier good imports were given, so no rejections count as usual.

        Reason          Rejected  Out of   Rate  Usual
        unknown_course     3,000   4,170  71.9%   0.0%
        bad_date              20   4,170   0.5%   0.0%

        School  Rejected  Out of    Rate  Usual
        A          3,000   3,000  100.0%   0.0%
        S0             5     292    1.7%   0.0%
        S1             5     293    1.7%   0.0%
        S2             5     293    1.7%   0.0%
        S3             5     292    1.7%   0.0%

        """
  })
}

test "a shift after two schools' troubles is dated from neither, and each has its line" {
  output = result_lines(1, 1150, row => match row {
    1..=600 => ("A", "unknown_course")
    601..=650 => ("B", "")
    651..=750 => (in_turn(["C", "D", "A", "B"], row), reason_if(row % 4 == 0, "no_email"))
    else => ("S{row % 4}", "bad_date")
  })

  with_importer(still_running_after(output), () => {
    run = run_command("--results out importer")
    expect run.exit_code == 1 and run.stdout == """
      GENERAL FAILURE: the rejections aren't confined to one school.
      The trouble began at about row 751. Look for: bad_date.
      At row 1150, 425 of the last 500 rows had been rejected.
      That's 85.0%, where 0.0% is usual and 10.0% is the limit.
      The importer was told to stop.

      A: from row 1 to row 600, 600 of its 600 rows were rejected, where 0.0% is usual. Look for: unknown_course.
      B: from row 652 to row 748, 25 of its 25 rows were rejected, where 0.0% is usual. Look for: no_email.

      Rows reported: 1,150 (125 accepted, 1,025 rejected)
      Of those, read after it was told to stop: 0
      Last reported: row 1150
      No earlier good imports were given, so no rejections count as usual.

      Reason          Rejected  Out of   Rate  Usual
      unknown_course       600   1,150  52.2%   0.0%
      bad_date             400   1,150  34.8%   0.0%
      no_email              25   1,150   2.2%   0.0%

      School  Rejected  Out of    Rate  Usual
      A            600     625   96.0%   0.0%
      S0           100     100  100.0%   0.0%
      S1           100     100  100.0%   0.0%
      S2           100     100  100.0%   0.0%
      S3           100     100  100.0%   0.0%
      B             25      75   33.3%   0.0%
      C              0      25    0.0%   0.0%
      D              0      25    0.0%   0.0%

      """
  })
}

test "of two schools whose troubles meet, the first has its line and the second dates the failure" {
  output = result_lines(1, 850, row => {
    school = in_turn(["A", "B", "C", "D"], row)
    (school, reason_if(school == if row <= 600 { "B" } else { "D" }))
  })

  with_importer(still_running_after(output), () => {
    run = run_command("--results out importer")
    expect run.exit_code == 1 and run.stdout == """
      GENERAL FAILURE: the rejections aren't confined to one school.
      The trouble began at about row 604. Look for: bad_date.
      At row 850, 124 of the last 500 rows had been rejected.
      That's 24.8%, where 0.0% is usual and 10.0% is the limit.
      The importer was told to stop.

      B: from row 2 to row 598, 150 of its 150 rows were rejected, where 0.0% is usual. Look for: bad_date.

      Rows reported: 850 (638 accepted, 212 rejected)
      Of those, read after it was told to stop: 0
      Last reported: row 850
      No earlier good imports were given, so no rejections count as usual.

      Reason    Rejected  Out of   Rate  Usual
      bad_date       212     850  24.9%   0.0%

      School  Rejected  Out of   Rate  Usual
      B            150     213  70.4%   0.0%
      D             62     212  29.2%   0.0%
      A              0     213   0.0%   0.0%
      C              0     212   0.0%   0.0%

      """
  })
}

test "the report dates a failure from the worse of two short stretches after a school's trouble" {
  output = result_lines(1, 300, row => match row {
    1..=100 => ("A", "unknown_course")
    else => ("S{row % 4}", reason_if(row is 201..=209 | 293..=300))
  })

  with_importer(still_running_after(output), () => {
    run = run_command("--min-rows 100 --results out importer")
    expect run.exit_code == 1 and run.stdout == """
      GENERAL FAILURE: the rejections aren't confined to one school.
      The trouble began at about row 201. Look for: bad_date.
      At row 300, 17 of the last 100 rows had been rejected.
      That's 17.0%, where 0.0% is usual and 10.0% is the limit.
      The importer was told to stop.

      A: from row 1 to row 100, 100 of its 100 rows were rejected, where 0.0% is usual. Look for: unknown_course.

      Rows reported: 300 (183 accepted, 117 rejected)
      Of those, read after it was told to stop: 0
      Last reported: row 300
      No earlier good imports were given, so no rejections count as usual.

      Reason          Rejected  Out of   Rate  Usual
      unknown_course       100     300  33.3%   0.0%
      bad_date              17     300   5.7%   0.0%

      School  Rejected  Out of    Rate  Usual
      A            100     100  100.0%   0.0%
      S1             5      50   10.0%   0.0%
      S0             4      50    8.0%   0.0%
      S2             4      50    8.0%   0.0%
      S3             4      50    8.0%   0.0%

      """
  })
}

test "rows with no row number are found by their lines, even if the importer has to be killed" {
  output = result_lines(1, 600, row => ("S{row % 4}", ""))
    + List.filled_by(100, n => "rejected\tSmith\tS{(n + 1) % 4}\twrong_columns\n").join("")

  with_importer(Script { ..still_running_after(output), ignores_signals: true }, () => {
    run = run_command("--grace 300ms --results out importer")
    expect run.exit_code == 1 and run.stdout == """
      GENERAL FAILURE: the rejections aren't confined to one school.
      The trouble began at about line 601 of the results. Look for: wrong_columns.
      At line 700 of the results, 100 of the last 500 rows had been rejected.
      That's 20.0%, where 0.0% is usual and 10.0% is the limit.
      The importer was told to stop.
      The importer didn't shut down in time and was killed, so it may not have reported its last rows.

      Rows reported: 700 (600 accepted, 100 rejected)
      Of those, read after it was told to stop: 0
      Last reported: line 700 of the results
      No earlier good imports were given, so no rejections count as usual.

      Reason         Rejected  Out of   Rate  Usual
      wrong_columns       100     700  14.3%   0.0%

      School  Rejected  Out of   Rate  Usual
      S0            25     175  14.3%   0.0%
      S1            25     175  14.3%   0.0%
      S2            25     175  14.3%   0.0%
      S3            25     175  14.3%   0.0%

      """
  })
}
