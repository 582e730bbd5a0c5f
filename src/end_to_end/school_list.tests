// How --schools changes which school a row belongs to.
import server/scenarios { CommandResult, read_file, run_command, write_file }
import /src/main {
  printing, still_running_after, with_importer, write_uneven_history, four_schools, with_list,
}
import /src/samples { in_turn, reason_if, result_lines }

with scenarios

test "nothing is imported or created if the list of schools is wrong" {
  (path, message) = each(
    ("missing", "\"missing\": no such file or folder"),
    ("good", "\"good\": it's a folder"),
    ("blank", "blank has no schools"),
    ("clash", "lines 1 and 3 of --schools both have \"ST MARY'S\""),
  )

  with_importer(printing("ok\t1\tAshby High\n"), () => {
    write_file("blank", "\u{feff}\r\n \t\n")
    write_file("clash", "St Mary's, Leeds\tSt Mary's\nAshby High\nSt Mary's, York\tST MARY'S\n")
    expect run_command("--schools {path} --results out importer")
      == CommandResult { exit_code: 2, stderr: "import-guard: {message}\n" }
    expect read_file("out") is none and Exec.calls.is_empty()
  })
}

test "a second list of schools is refused" {
  output = result_lines(1, 2000, row => ("S{row % 4}", reason_if(row % 4 == 0 and row > 1000)))
  with_importer(printing(output), () => {
    write_file("north.txt", "S0\nS1\n")
    write_file("south.txt", "S2\nS3\n")
    run = run_command("--schools north.txt --schools south.txt --results out importer")
    expect run.exit_code == 2 and run.stdout == "" and run.stderr.contains("--schools")
    expect read_file("out") is none and Exec.calls.is_empty()
  })
}

test "however the options are written, an import goes ahead just if it has at most one list" {
  options = List.filled_by(3, _ => {
    each("--schools schools", "--schools=other", "--margin 5", "--stop-on=--schools", "")
  })

  with_list(printing("ok\t1\tAshby High\n"), () => {
    write_file("other", "Ashby High\n")

    // What follows the importer's name is the importer's.
    run = run_command("{options.join(" ")} --results out importer --schools a --schools b")
    is_refused = options.count(option => option.starts_with("--schools")) > 1
    expect run.exit_code == if is_refused { 2 } else { 0 }
    expect run.stderr.contains("--schools") == is_refused
    expect (read_file("out") is none) == is_refused and Exec.calls.is_empty() == is_refused
  })
}

test "a shift that puts one word in every school field is stopped if there's a list" {
  output = result_lines(1, 700, row => if row > 600 {
    ("2027", "bad_date")
  } else {
    (in_turn(four_schools, row), "")
  })

  with_list(still_running_after(output), () => {
    expect run_command("--results unchecked importer").exit_code == 3 and Exec.signals.is_empty()
    expect run_command("--schools schools --results out importer") == CommandResult {
      exit_code: 1,
      stderr: "import-guard: the school 2027 is not listed\n",
      stdout: """
        GENERAL FAILURE: the rejections aren't confined to one school.
        The trouble began at about row 601. Look for: bad_date.
        At row 700, 100 of the last 500 rows had been rejected.
        That's 20.0%, where 0.0% is usual and 10.0% is the limit.
        The importer was told to stop.

        Rows reported: 700 (600 accepted, 100 rejected)
        Of those, read after it was told to stop: 0
        Last reported: row 700
        No earlier good imports were given, so no rejections count as usual.

        Reason    Rejected  Out of   Rate  Usual
        bad_date       100     700  14.3%   0.0%

        School         Rejected  Out of    Rate  Usual
        Ashby High            0     150    0.0%   0.0%
        Brook School          0     150    0.0%   0.0%
        Cedar Academy         0     150    0.0%   0.0%
        Dale College          0     150    0.0%   0.0%
        (not listed)        100     100  100.0%

        Not listed  Accepted  Rejected    First
        2027               0       100  row 601

        """,
    }
  })
}

test "a listed school's bad rows don't stop an import, however it's spelled" {
  output = result_lines(1, 1200, row => match row {
    601..=900 => (["Dale Sixth Form", "DALE COLLEGE", "dale coll."][row % 3], "bad_course")
    1000 => ("Fern Academy", "")
    else => (in_turn(four_schools, row), "")
  })

  with_list(still_running_after(output), () => {
    expect run_command("--schools schools --results out importer") == CommandResult {
      exit_code: 3,
      stderr: """
        import-guard: too many rejections for "Dale College", from row 601
        import-guard: the school "Fern Academy" is not listed

        """,
      stdout: """
        SCHOOL TROUBLE: the import finished, with trouble only in the schools below.

        Dale College: from row 601 to row 900, 300 of its 300 rows were rejected, where 0.0% is usual. Look for: bad_course.

        Rows reported: 1,200 (900 accepted, 300 rejected)
        Last reported: row 1200
        No earlier good imports were given, so no rejections count as usual.

        Reason      Rejected  Out of   Rate  Usual
        bad_course       300   1,200  25.0%   0.0%

        School         Rejected  Out of   Rate  Usual
        Dale College        300     524  57.3%   0.0%
        Ashby High            0     225   0.0%   0.0%
        Brook School          0     225   0.0%   0.0%
        Cedar Academy         0     225   0.0%   0.0%
        (not listed)          0       1   0.0%

        Not listed    Accepted  Rejected     First
        Fern Academy         1         0  row 1000

        """,
    }

    expect Exec.signals.is_empty() and read_file("out") == output
    expect run_command("--results unchecked importer").exit_code == 1
  })
}

test "in earlier imports, a school's spellings count together, and an unlisted name only over all" {
  earlier = result_lines(1, 400, row => match row {
    1..=120 => (
      if row <= 60 { "Dale College" } else { "DALE COLL." },
      reason_if(row % 10 is 1..=3, "no_email"),
    )
    121..=300 => (four_schools[(row - 1) % 3], "")
    else => ("Closed School", reason_if(row <= 304, "no_email"))
  })

  output = result_lines(1, 800, row => {
    school = if row % 4 == 0 { "Dale Sixth Form" } else { in_turn(four_schools, row) }
    (school, reason_if(row % 8 == 0, "no_email"))
  })

  with_importer(printing(output), () => {
    write_file("earlier", earlier)
    write_file(
      "schools",
      "\u{feff}Ashby High\t\t\r\n\r\n Brook School \tbrook school\r\n\tCedar Academy\r\n"
        + "Dale College\tDale Coll.\t Dale Sixth Form\r\nElm School",
    )
    expect run_command("--schools schools --good earlier --results out importer") == CommandResult {
      stdout: """
        OK: the import finished.

        Rows reported: 800 (700 accepted, 100 rejected)
        Last reported: row 800
        Rows in earlier good imports: 400 (10.0% rejected)

        Reason    Rejected  Out of   Rate  Usual
        no_email       100     800  12.5%  10.0%

        School         Rejected  Out of   Rate  Usual
        Dale College        100     200  50.0%  30.0%
        Ashby High            0     200   0.0%  10.0%
        Brook School          0     200   0.0%  10.0%
        Cedar Academy         0     200   0.0%  10.0%

        """,
    }
  })
}

test "an unlisted name is held to the rate over all schools, whatever its own used to be" {
  // Poor loses 40%. Its own limit was 50%, and the one over all schools is 20%.
  output = result_lines(1, 200, row => ("Poor", reason_if(row % 5 < 2, "no_email")))
  with_list(printing(output), () => {
    write_uneven_history()
    run = run_command("--schools schools --good uneven --results out --min-rows 100 importer")
    expect run.exit_code == 1 and not run.stderr.contains("too many rejections")
    expect run.stdout.contains("That's 40.0%, where 5.0% is usual and 20.0% is the limit.")
  })
}
