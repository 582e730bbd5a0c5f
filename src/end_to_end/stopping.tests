// How the importer ends or is stopped, and how its results are saved.
import exec { Script, ScriptStep }
import tasks
import unix
import server/scenarios { main_host, read_file, run_command, start_command }
import /src/main { all_rejected, printing, still_running_after, with_importer }

with scenarios

test "an importer that fails, or prints no results, isn't reported as fine" {
  with_importer(printing("hello\n", code: 7), () => {
    run = run_command("--results out importer")
    expect run.exit_code == 4
    expect run.stdout.contains("The importer failed with exit code 7.\nIt printed no result lines.")
  })
}

test "an importer that isn't seen to end may still be running" {
  with_importer(still_running_after("ok\t1\tA\n"), () => {
    Exec.wait.answer_next(each(:closed, :malformed))
    run = run_command("--results out importer")
    expect run.exit_code == 4
      and run.stdout.contains("wasn't seen to end, and may still be running")
  })
}

test "a signal stops the importer, and what it prints until it's killed is counted" {
  (signal, name, exit_code) = each(
    (unix.SignalKind.hup, "SIGHUP", 129),
    (unix.SignalKind.int, "SIGINT", 130),
    (unix.SignalKind.quit, "SIGQUIT", 131),
    (unix.SignalKind.term, "SIGTERM", 143),
  )

  steps: List<ScriptStep> = [
    :stdout("ok\t1\tA\n"),
    :sleep(5s),
    :stdout("ok\t2\tA\n"),
    :sleep(1h),
    :stdout("ok\t3\tA\n"),
  ]
  with_importer(Script { steps, ignores_signals: true }, () => {
    process = start_command("--results out importer")
    _ = tasks.sleep(1s)
    process.signal(signal)
    expect process.wait_for_exit(9s) is none and not Exec.signals.has(:kill)
    expect process.wait_for_exit(2s) == exit_code
    expect process.stdout()
      .contains("interrupted by {name}.\nThe importer didn't shut down in time")
    expect process.stdout().contains("Rows reported: 2 ")
    expect process.stdout().contains("read after it was told to stop: 1\n")
  })
}

test "a signal during the shutdown changes neither its cause nor its deadline" {
  steps: List<ScriptStep> = [:stdout(all_rejected(1, 900)), :sleep(1h)]
  with_importer(Script { steps, ignores_signals: true }, () => {
    process = start_command("--results out --grace 30s importer")
    _ = tasks.sleep(20s)
    process.signal(:int)
    expect process.wait_for_exit(9s) is none and Exec.signals == [:term, :cont]
    expect process.wait_for_exit(2s) == 1 and Exec.signals == [:term, :cont, :kill]
    expect process.stdout().contains("The importer was told to stop.\n")
  })
}

test "an importer that has ended by its deadline isn't said to have been killed" {
  with_importer(still_running_after(all_rejected(1, 900)), () => {
    run = run_command("--results out --grace 0s importer")
    expect run.exit_code == 1 and not run.stdout.contains("killed")
  })
}

test "a full disk is reported, and doesn't stop the import" {
  script = Script { steps: [:stdout("ok\t1\tA\n"), :sleep(1s), :stdout("ok\t2\tA\n")] }
  with_importer(script, () => {
    main_host().edit_disk(disk => disk.free_bytes = 0)
    run = run_command("--results out importer")
    expect run.exit_code == 4 and run.stdout.contains("Its results weren't all saved: ")
    expect run.stdout.contains("Rows reported: 2 ")
  })
}

test "the saved results have no gap, even if the disk has room again" {
  steps: List<ScriptStep> = [
    :stdout("ok\t1\tA\n"),
    :sleep(2s),
    :stdout("ok\t2\tA\n"),
    :sleep(2s),
    :stdout("ok\t3\tA\n"),
  ]

  with_importer(Script { steps }, () => {
    process = start_command("--results out importer")
    _ = tasks.sleep(1s)
    main_host().edit_disk(disk => disk.free_bytes = 0)
    _ = tasks.sleep(2s)
    main_host().edit_disk(disk => disk.free_bytes = 1 << 20)
    expect process.wait_for_exit(5s) == 4 and process.stdout().contains("Rows reported: 3 ")
    expect read_file("out") == "ok\t1\tA\n"
  })
}

test "the saved results survive a power cut once the report is printed" {
  with_importer(printing("ok\t1\tA\n"), () => {
    expect run_command("--results out importer").exit_code == 0
    scenarios.power_loss()
    expect read_file("out") == "ok\t1\tA\n"
  })
}
