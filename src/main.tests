// The tests here and in end_to_end/ run the real main on a simulated machine, with a scripted
// importer. This file has the helpers that they share, and the tests of starting an import. The
// scripts in test/ use real processes.
import exec { Script }
import server/scenarios { CommandResult, read_file, run_command, write_file }
import ./samples { in_turn, result_lines }

with scenarios

pub fn with_importer(script: Script, scene: fn()) {
  files: List<(Str, [u8])> = [
    ("taken", "earlier results"),
    ("good/2025", "ok\t1\tNorth\nok\t2\tSouth\nok\t3\tSouth\nok\t4\tSouth\nok\t5\tSouth\n"),
    (
      "good/2026",
      "ok\t1\tNorth\nok\t2\tNorth\nok\t3\tNorth\nok\t4\tNorth\nrejected\t5\tSouth\tbad_date\n",
    ),
    ("good/.hidden", "rejected\t1\tNorth\tbad_date\n"),
    ("empty/.hidden", ""),
  ]

  scenarios.run(main, autostart: false, files: files, () => {
    Exec.only_scripts = true
    Exec.register("importer", script)
    scene()
  })
}

// An importer that prints this, and exits.
pub fn printing(output: Str, code: Int = 0) -> Script { Script { steps: [:stdout(output)], code } }

// An importer that prints this, and then goes on for long enough to be stopped.
pub fn still_running_after(output: Str) -> Script {
  Script { steps: [:stdout(output), :sleep(1m)] }
}

pub const three_schools = ["South", "West", "North"]

pub fn all_rejected(first: Int, last: Int) -> Text {
  result_lines(first, last, row => (in_turn(three_schools, row), "bad_date"))
}

pub const poor_and_clean = ["Poor", "Clean"]

// Poor usually loses 20% of its rows to no_email and Clean none, which makes 5% over all.
pub fn write_uneven_history() {
  write_file(
    "uneven",
    "rejected\t1\tPoor\tno_email\n".repeat(20)
      + "ok\t1\tPoor\n".repeat(80)
      + "ok\t1\tClean\n".repeat(300),
  )
}

pub const four_schools = ["Ashby High", "Brook School", "Cedar Academy", "Dale College"]

// Like `with_importer`, with `four_schools` in the file `schools`.
pub fn with_list(script: Script, scene: fn()) {
  with_importer(script, () => {
    write_file(
      "schools",
      "Ashby High\nBrook School\nCedar Academy\nDale College\tDale Coll.\tDale Sixth Form\n",
    )
    scene()
  })
}

test "a finished import is saved and reported" {
  output = "starting\nok\t1\tNorth\nrejected\t2\tSouth\tbad_date\r\nok\t3\tSouth\nok\t4\t"
  with_importer(printing(output), () => {
    expect run_command("--good good --results out importer --fast a.csv") == CommandResult {
      stdout: """
        OK: the import finished.

        Rows reported: 4 (3 accepted, 1 rejected)
        Last reported: row 4
        Lines that weren't results: 1
        Rows in earlier good imports: 10 (10.0% rejected)

        Reason    Rejected  Out of   Rate  Usual
        bad_date         1       4  25.0%  10.0%

        School       Rejected  Out of   Rate  Usual
        South               1       2  50.0%  10.0%
        North               0       1   0.0%  10.0%
        (no school)         0       1   0.0%

        """,
    }

    expect read_file("out") == output
    expect Exec.calls == [["importer", "--fast", "a.csv"]]
  })
}

test "earlier results are never replaced" {
  with_importer(printing("ok\t1\tNorth\n"), () => {
    expect run_command("--results taken importer").exit_code == 2
    expect read_file("taken") == "earlier results" and Exec.calls.is_empty()
  })
}

test "an importer that can't start leaves no results file" {
  with_importer(printing(""), () => {
    expect run_command("--results out missing") == CommandResult {
      exit_code: 2,
      stderr: "import-guard: can't run missing: no such file or folder\n",
    }

    expect read_file("out") is none
  })
}

test "several earlier imports can be named" {
  with_importer(printing("ok\t1\tNorth\n"), () => {
    printed = run_command("--good good/2025 --good good/.hidden --results out importer").stdout
    expect printed.contains("Rows in earlier good imports: 6 (16.7% rejected)")
  })
}

test "nothing is imported if the history or the options are wrong" {
  (arguments, message) = each(
    ("--good missing --results out", "no such file"),
    ("--good taken --results out", "taken has no result lines"),
    ("--good good --good taken --results out", "taken has no result lines"),
    ("--good empty --results out", "empty has no result lines"),
    ("--good good --results good/2027", "can't be among the --good imports"),
    ("--margin 0 --results out", "--margin"),
    ("--factor 0 --results out", "--factor"),
    ("--min-rows 0 --results out", "--min-rows"),
    ("--min-rows 10001 --results out", "--min-rows"),
  )

  with_importer(printing(""), () => {
    run = run_command("{arguments} importer")
    expect run.exit_code == 2 and run.stderr.contains(message) and Exec.calls.is_empty()
  })
}
