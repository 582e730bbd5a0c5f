// A rate that's over its limit whichever school is left out, and what the report says of it.
import exec { Script, ScriptStep }
import server/scenarios { run_command, write_file }
import /src/main {
  all_rejected, printing, still_running_after, three_schools, with_importer, poor_and_clean,
  write_uneven_history,
}
import /src/samples { in_turn, reason_if, result_lines }

with scenarios

test "a general failure stops the importer, and rows printed during its shutdown are included" {
  steps: List<ScriptStep> = [
    :stdout(result_lines(1, 111, row => (in_turn(three_schools, row), reason_if(row > 90)))),
    :sleep(1s),
    :stdout(all_rejected(112, 120)),
  ]

  with_importer(Script { steps, ignores_signals: true }, () => {
    run = run_command("--good good --results out --min-rows 30 importer")
    expect run.exit_code == 1 and Exec.signals.has(:term) and not Exec.signals.has(:kill)
    expect run.stdout == """
      GENERAL FAILURE: the rejections aren't confined to one school.
      The trouble began at about row 91. Look for: bad_date.
      At row 105, 15 of the last 30 rows had been rejected.
      That's 50.0%, where 10.0% is usual and 30.0% is the limit.
      The importer was told to stop.

      Rows reported: 120 (90 accepted, 30 rejected)
      Of those, read after it was told to stop: 9
      Last reported: row 120
      Rows in earlier good imports: 10 (10.0% rejected)

      Reason    Rejected  Out of   Rate  Usual
      bad_date        30     120  25.0%  10.0%

      School  Rejected  Out of   Rate  Usual
      North         10      40  25.0%  10.0%
      South         10      40  25.0%  10.0%
      West          10      40  25.0%  10.0%

      """
  })
}

test "a general failure that shows only at the very end is reported as too late to stop" {
  with_importer(printing(all_rejected(1, 47)), () => {
    run = run_command("--results out --min-rows 31 importer")
    expect run.exit_code == 1 and Exec.signals.is_empty()
    expect run.stdout.contains("The importer had already ended, so it couldn't be stopped.")
  })
}

test "--factor and --margin set the limit, and one rejection more than that stops the import" {
  // The earlier imports lost 10% of their rows.
  (options, limit) = each(
    ("", 30),
    ("--factor 1", 20),
    ("--factor 4", 50),
    ("--margin 1", 21),
    ("--margin 25", 45),
    ("--factor 3 --margin 7", 37),
    ("--factor 100 --margin 50", 55),
  )

  // Leaving out one school excuses one rejection.
  is_over = each(false, true)
  rejected = limit + if is_over { 2 } else { 1 }
  output =
    result_lines(1, 200, row => ("school {row % 100}", reason_if(100 < row <= 100 + rejected)))
  with_importer(still_running_after(output), () => {
    run = run_command("--good good --results out --min-rows 100 {options} importer")
    expect Exec.signals.has(:term) == is_over and (run.exit_code == 1) == is_over
    expect run.stdout.contains("where 10.0% is usual and {limit}.0% is the limit.") == is_over
  })
}

test "a general failure is explained by the usual rates and the limits of its own schools" {
  // Poor's limit is 50% and Clean's is 10%.
  output =
    result_lines(1, 400, row => (in_turn(poor_and_clean, row), reason_if(row > 200, "no_email")))
  with_importer(printing(output), () => {
    write_uneven_history()
    printed = run_command("--good uneven --results out --min-rows 100 importer").stdout
    expect printed.contains("""
      At row 310, 100 of the last 100 rows had been rejected.
      That's 100.0%, where 10.0% is usual and 30.0% is the limit.
      """)
  })
}

test "a failure for one reason names that reason, and counts only its rows" {
  // Past row 200, each school loses one row in five to bad_date, and Poor has its usual mistakes.
  output = result_lines(1, 400, row => {
    reason = if row > 200 and row % 10 is 1 | 2 {
      "bad_date"
    } else {
      reason_if(row % 10 == 5, "no_email")
    }

    (in_turn(poor_and_clean, row), reason)
  })

  with_importer(printing(output), () => {
    write_uneven_history()
    printed = run_command("--good uneven --results out --min-rows 100 importer").stdout
    expect printed.contains("""
      The trouble began at about row 201. Look for: bad_date, no_email.
      At row 310, 20 of the last 100 rows had been rejected as bad_date.
      That's 20.0%, where 0.0% is usual and 10.0% is the limit.
      """)
  })
}

test "the three commonest reasons are named" {
  reasons = "rare few few some some some most most most most".words().list()
  output = result_lines(1, 200, row => (in_turn(poor_and_clean, row), reasons[(row - 1) % 10]))
  with_importer(printing(output), () => {
    printed = run_command("--results out --min-rows 100 importer").stdout
    expect printed.contains("Look for: most, some, few and others.\n")
  })
}

test "a new reason fails by the options given, against a folder of earlier imports" {
  output = result_lines(1, 260, row => {
    reason = if row > 200 and row % 10 is 1 | 2 {
      "bad_date"
    } else {
      reason_if(row % 10 == 5, "no_email")
    }

    (in_turn(poor_and_clean, row), reason)
  })

  with_importer(still_running_after(output), () => {
    write_file("good/2025", result_lines(1, 100, row => ("Poor", reason_if(row <= 20, "no_email"))))
    write_file("good/2026", result_lines(1, 100, _ => ("Clean", "")))
    run = run_command("--good good --min-rows 100 --factor 3 --margin 5 --results out importer")
    expect run.exit_code == 1 and run.stdout == """
      GENERAL FAILURE: the rejections aren't confined to one school.
      The trouble began at about row 201. Look for: bad_date, no_email.
      At row 260, 12 of the last 100 rows had been rejected as bad_date.
      That's 12.0%, where 0.0% is usual and 5.0% is the limit.
      The importer was told to stop.

      Rows reported: 260 (222 accepted, 38 rejected)
      Of those, read after it was told to stop: 0
      Last reported: row 260
      Rows in earlier good imports: 200 (10.0% rejected)

      Reason    Rejected  Out of   Rate  Usual
      no_email        26     260  10.0%  10.0%
      bad_date        12     260   4.6%   0.0%

      School  Rejected  Out of   Rate  Usual
      Poor          32     130  24.6%  20.0%
      Clean          6     130   4.6%   0.0%

      """
  })
}
