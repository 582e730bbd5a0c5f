# Reviews

## 2027-01-07, of ebe6c0f
Two bugs, both in what the report says about a general failure. I found no row missing from the totals, no panic, and no missed stop beyond README.md's limits.

### What was tried
- 8,000 drawn imports against a model written for this review, with histories, lists, named reasons, blank schools, CRLF and small windows. The exit code, the failing check, the named reason and its first row, the schools in trouble, the totals and the saved results all matched.
- 2,000 drawn shifts in sorted, mixed and batched files, for where the trouble began, and then layouts made by hand (bug 1).
- Signals to the program and its helper, `nohup`, closed streams, a limit on file size, a worker that keeps forking and ignores SIGTERM, the ends of `--grace`, 300 runs with `--line-buffered`, and the program as its own importer.
- Latin-1 and control characters in names, reasons and arguments, `--good` through a link, and a line of 200 MB.
- A million rows with a new school or reason on each, or thousands of schools in trouble. The slowest took 8 s, with `--margin 1 --min-rows 10000`.

### Bugs
**1. One school's earlier trouble is given as the start of a general failure, despite good rows in between.** In this sorted file, A's 400 rows are rejected for a reason of its own, B's first 100 are good, and a shift begins at row 501.

    awk 'BEGIN { for (i = 1; i <= 6000; i++) {
      school = i <= 400 ? "A" : i <= 4000 ? "B" : "C"
      reason = i <= 400 ? "unknown_course" : i > 500 ? "bad_date" : ""
      print (reason ? "rejected" : "ok") "\t" i "\t" school "\t" reason } }' > tmp/sorted.tsv
    tmp/main --results tmp/sorted.out cat tmp/sorted.tsv

- Right: `The trouble began at about row 501. Look for: bad_date.`, and a line for A's trouble. SPEC.md says that the report identifies where the trouble began. NOTES.md says that one school's earlier trouble is told apart from it if the others had 20 rows in between.
- Seen: `The trouble began at about row 1. Look for: bad_date, unknown_course.`, and no line for A's trouble. The office is sent to the wrong row, and to a reason that has nothing to do with the shift.
- It's as wrong with 20 or 190 good rows in between, and right with 210.
- It happens with mixed schools too. Let four schools take turns, except that rows 1001 to 4000 are A's and all rejected. With `--min-rows 100`, a shift at row 4151 is put at row 1001. With `--margin 2`, so is a shift at row 4901, after 900 good rows.

**2. One school's rows alone are called a general failure, if a failing importer's last line has no line ending.** This is a narrow case. Ten rows are rejected with no reason, all of them Dale's, and the last row is one of them.

    awk 'BEGIN { for (i = 1; i <= 1000; i++)
      printf "%s%s\t%d\t%s", (i > 1 ? "\n" : ""), (i % 100 ? "ok" : "rejected"), i, (i % 100 ? "S" i % 4 : "Dale") }' > tmp/cut.tsv
    tmp/main --stop-on '(no reason given)' --results tmp/cut.out sh -c 'cat tmp/cut.tsv; exit 1'

- Right: exit 4, as it gives when the last line has an ending. SPEC.md says that one school's bad rows alone never count as a general failure. NOTES.md lets the last field be ignored, but nothing here shows a second school.
- Seen: exit 1, and `GENERAL FAILURE: the rejections aren't confined to one school.`

### For the owner to decide
I saw each of these. Most are named in README.md or NOTES.md, and look deliberate, but each could hurt.

**Lost rows that exit with 0**
- A `--stop-on` value that matches nothing gives no warning. With `Bad_encoding` or `bad_encoding,x`, a file that lost 1,818 of 60,000 rows as `bad_encoding` is OK. The report doesn't say which reasons were named.
- If rejections are printed with spaces for tabs, a file that lost 5,000 of 6,000 rows is OK.
- A worker that exits with 9 after 100 rows is OK, if its script ends with a plain `wait`.
- A bad import that's given as `--good` is believed. With one that lost 40% of its rows, losing 40% again is OK.

**Bad files that run to their end, with exit 3**
- A single school's file in the wrong encoding lost 1,818 of 60,000 rows, although `--stop-on` named the reason. The ticket asks for a stop. This is NOTES.md's open question.
- Without a list, a shift that put `UK` in every school field lost 15,000 of 20,000 rows, as one school's trouble.
- Twenty schools of 600 rows, of which every second one lost all its rows, lost half of the file.

**Stops for what's nearly all one school's trouble**
- One school had 6,262 rows for a named reason, and a single row from another school stopped the import.
- A had 60 bad rows near the top of a file. B's trouble, after 14,400 good rows of its own, then stopped the import.
- One school's bad rows stop an import if its name is blank on them, or it's missing from the list. It can go missing by accident: a second `--schools` silently replaces the first, and if two lists are joined with `cat`, the second's byte-order mark becomes part of a name.

**Reports that leave something out**
- A named reason first came at row 33, and had ten rows by row 45,050. One school had lost all its rows since row 1004. That was announced, but the report has no line for it, apart from the school table.
- With one school in trouble, a burst of 45 rejections across 40 others isn't mentioned, and the headline says `trouble only in the schools below`.
- A stopped Python importer that held back its output had imported 1,435 rows, and the report gave 1,432 with no warning. `--line-buffered` is the cure, but the report doesn't suggest it.
- An importer's closing summary, `ok<TAB>3000` and `rejected<TAB>0`, counts as two more rows, one of them rejected.
- A worker that suspends itself is waited for in silence, until the import is interrupted.

## 2027-01-07, second review, of 6c358eb
Three more bugs. The first loses rows from the totals. The code hasn't changed since the review above, so its two bugs are still open.

### What was tried
- Importers with parallel workers, through a pipe and with `--line-buffered`, against the workers' own counts (bug 1).
- 3,000 drawn imports, for the counts in each school's line and in the tables. Where there was no general failure, also for which schools are named and announced. All matched. Then trouble that returns, by hand (bug 3).
- What the importer inherits: its variables, limits, signals, descriptors, and arguments that look like options.
- A shutdown of 80 s under `--grace 2m`, a worker that a thread starts in a new session, and suspending the program during the grace.
- `--good` with odd file names, links, a file cut short, a line of 300 MB, and the import's own results. Lists from a pipe, in UTF-16 and with CR endings.
- A results file that's removed, replaced, renamed or emptied while in use, and two runs that ask for the same one.
- Reasons that come in runs (bug 2), and memory with many schools and reasons.

### Bugs
**1. With `--line-buffered`, rows from parallel workers go missing from the totals, with no warning.** Each of these eight workers prints whole lines, flushes each one, and finishes its row on SIGTERM. The loop prints the runs whose total isn't what the workers counted.

    cat > tmp/workers.py <<'END'
    import os, signal, time
    stop = []
    signal.signal(signal.SIGTERM, lambda *_: stop.append(1))
    worker = sum(bit for bit in (1, 2, 4) if os.fork())
    time.sleep(0.1)  # until all eight have started
    n = 0
    while not stop:
        n += 1
        status = "rejected" if n > 2000 else "ok"
        print(f"{status}\t{8 * n + worker}\tSchool {n % 7}\tbad_date\n", end="", flush=True)
    os.write(3, b"%d\n" % n)
    END
    for run in $(seq 200); do
      rm -f tmp/workers.out
      tmp/main --line-buffered --results tmp/workers.out python3 tmp/workers.py > tmp/report 2> /dev/null 3> tmp/counts
      printed=$(awk '{ n += $1 } END { print n }' tmp/counts)
      tr -d , < tmp/report | grep '^Rows reported' | grep -v ": $printed " | sed "s/$/, of $printed/"
    done

- Right: no output. SPEC.md says that the totals match every row that the importer reported, including those printed during shutdown. Without `--line-buffered`, they matched in all of 600 runs.
- Seen: 26 of 600 runs were a row or two short, as in `Rows reported: 11035 (10504 accepted 531 rejected), of 11036`. The saved results have one line inside another, such as `rejected<TAB>21347<TAB>Scok<TAB>13184<TAB>School 6<TAB>bad_date`. That report had no row 13184, which was imported, and listed a school `Scok` and a reason `13184`.
- It can happen with no stop, and exit 0. Four workers that handle a timer's signal every 10 ms printed 200,000 rows. In 23 of 50 runs the total was up to three short, and 19 of those said OK.
- I saw it only with workers that print at full speed, or in batches of 1,000 rows. It didn't happen with one process, or with a pause after each row.

**2. It takes minutes if one school's rows have many different reasons, each in a run.** A shift has put `UK` in every school field. The reason includes a value that the file is sorted by, and 30 rows share each value. README.md advises against such reasons, but doesn't refuse them.

    awk 'BEGIN { for (i = 1; i <= 3000000; i++) print "rejected\t" i "\tUK\tbad_date " int(i / 30) }' > tmp/runs.tsv
    time tmp/main --results tmp/runs.out cat tmp/runs.tsv

- Right: seconds. With a different reason on every row, the same file takes 8 s.
- Seen: 365 s, and 74 s for half as many rows. The importer is held up meanwhile.

**3. A school's line can leave out the last of its trouble.** S0 loses its first 100 rows, has 150 good ones, and then loses 15 in a row, up to row 1060.

    awk 'BEGIN { for (i = 1; i <= 8000; i++) {
      bad = i % 4 == 0 && (i <= 400 || i > 1000 && i <= 1060)
      print (bad ? "rejected" : "ok") "\t" i "\tS" i % 4 "\tbad_date" } }' > tmp/again.tsv
    tmp/main --results tmp/again.out cat tmp/again.tsv

- Right: `S0: from row 4 to row 1060, 115 of its 265 rows were rejected`. By README.md, those 15 rows are trouble by themselves. They're included if 100 or 200 good rows come before them, but not if 150 or 180 do.
- Seen: `S0: from row 4 to row 400, 100 of its 100 rows were rejected`. An office that mends that range misses 15 applicants. The exit code and the tables are right.

### For the owner to decide
I saw each of these, and the review above doesn't list them.
- **A good import can fail against its own results,** if it's sorted by school and its usual rows with no school come together. With 600 of 60,000 at the top, it's stopped at row 500. With just 60 at the bottom, it exits with 1. That follows from README.md's rule for blank schools, but sits badly with NOTES.md's rule 4, that mistakes at the usual rate don't stop an import.
- **CR line endings,** as old Mac programs write them, make a file one line. From an importer, 6,000 results with 5,000 rejected were one accepted row, and OK. In a list whose lines end with a tab and a CR, four schools became one, so a shift in all of them was never stopped (exit 3).
- **`--line-buffered` doesn't reach an importer that has a filter after it.** With README.md's command, a stopped Python importer had imported 665 rows, and the report gave 659 with no warning. README.md tells only the filter to flush.
- **`Look for:` can leave out the reason that caused the stop.** With `--margin 2` and three usual reasons at 5% each, a stop for `bad_date` said `Look for: no_phone, duplicate, no_email and others.` The next line does name it.
- **A results file that's emptied while in use** isn't noticed. It kept 2,000 of 4,000 rows, and the import was OK. Removing or replacing it is reported.
- **A list in UTF-16,** as a spreadsheet may save it, isn't refused. Its schools are then unlisted, which is announced, so none would be excused.
- **Memory** grows with each pair of a school and a reason, which README.md doesn't say. Five million rows with 3,000 schools and 100 reasons took 52 MB.
