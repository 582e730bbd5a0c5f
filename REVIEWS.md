# Reviews

## 2027-01-07, of ebe6c0f
Two bugs, both in what the report says about a general failure. I found no row missing from the totals, no panic, and no missed stop beyond README.md's limits.

### What was tried
- 8,000 drawn imports against a model written for this review, with histories, lists, named reasons, blank schools, CRLF and small windows. The exit code, the failing check, the named reason and its first row, the schools in trouble, the totals and the saved results all matched.
- 2,000 drawn shifts in sorted, mixed and batched files, for where the trouble began, and then layouts made by hand (bug 1).
- Signals to the program and its helper, `nohup`, closed streams, a limit on file size, a worker that keeps forking and ignores SIGTERM, the ends of `--grace`, 300 runs with `--line-buffered`, and the program as its own importer.
- Latin-1 and control characters in names, reasons and arguments, `--good` through a link, and a line of 200 MB.
- A million rows with a new school or reason on each, or thousands of schools in trouble. The slowest took 8 s, with `--margin 1 --min-rows 10000`.

### Bugs
**1. One school's earlier trouble is given as the start of a general failure, despite good rows in between.** In this sorted file, A's 400 rows are rejected for a reason of its own, B's first 100 are good, and a shift begins at row 501.

    awk 'BEGIN { for (i = 1; i <= 6000; i++) {
      school = i <= 400 ? "A" : i <= 4000 ? "B" : "C"
      reason = i <= 400 ? "unknown_course" : i > 500 ? "bad_date" : ""
      print (reason ? "rejected" : "ok") "\t" i "\t" school "\t" reason } }' > tmp/sorted.tsv
    tmp/main --results tmp/sorted.out cat tmp/sorted.tsv

- Right: `The trouble began at about row 501. Look for: bad_date.`, and a line for A's trouble. SPEC.md says that the report identifies where the trouble began. NOTES.md says that one school's earlier trouble is told apart from it if the others had 20 rows in between.
- Seen: `The trouble began at about row 1. Look for: bad_date, unknown_course.`, and no line for A's trouble. The office is sent to the wrong row, and to a reason that has nothing to do with the shift.
- It's as wrong with 20 or 190 good rows in between, and right with 210.
- It happens with mixed schools too. Let four schools take turns, except that rows 1001 to 4000 are A's and all rejected. With `--min-rows 100`, a shift at row 4151 is put at row 1001. With `--margin 2`, so is a shift at row 4901, after 900 good rows.

**2. One school's rows alone are called a general failure, if a failing importer's last line has no line ending.** This is a narrow case. Ten rows are rejected with no reason, all of them Dale's, and the last row is one of them.

    awk 'BEGIN { for (i = 1; i <= 1000; i++)
      printf "%s%s\t%d\t%s", (i > 1 ? "\n" : ""), (i % 100 ? "ok" : "rejected"), i, (i % 100 ? "S" i % 4 : "Dale") }' > tmp/cut.tsv
    tmp/main --stop-on '(no reason given)' --results tmp/cut.out sh -c 'cat tmp/cut.tsv; exit 1'

- Right: exit 4, as it gives when the last line has an ending. SPEC.md says that one school's bad rows alone never count as a general failure. NOTES.md lets the last field be ignored, but nothing here shows a second school.
- Seen: exit 1, and `GENERAL FAILURE: the rejections aren't confined to one school.`

### For the owner to decide
I saw each of these. Most are named in README.md or NOTES.md, and look deliberate, but each could hurt.

**Lost rows that exit with 0**
- A `--stop-on` value that matches nothing gives no warning. With `Bad_encoding` or `bad_encoding,x`, a file that lost 1,818 of 60,000 rows as `bad_encoding` is OK. The report doesn't say which reasons were named.
- If rejections are printed with spaces for tabs, a file that lost 5,000 of 6,000 rows is OK.
- A worker that exits with 9 after 100 rows is OK, if its script ends with a plain `wait`.
- A bad import that's given as `--good` is believed. With one that lost 40% of its rows, losing 40% again is OK.

**Bad files that run to their end, with exit 3**
- A single school's file in the wrong encoding lost 1,818 of 60,000 rows, although `--stop-on` named the reason. The ticket asks for a stop. This is NOTES.md's open question.
- Without a list, a shift that put `UK` in every school field lost 15,000 of 20,000 rows, as one school's trouble.
- Twenty schools of 600 rows, of which every second one lost all its rows, lost half of the file.

**Stops for what's nearly all one school's trouble**
- One school had 6,262 rows for a named reason, and a single row from another school stopped the import.
- A had 60 bad rows near the top of a file. B's trouble, after 14,400 good rows of its own, then stopped the import.
- One school's bad rows stop an import if its name is blank on them, or it's missing from the list. It can go missing by accident: a second `--schools` silently replaces the first, and if two lists are joined with `cat`, the second's byte-order mark becomes part of a name.

**Reports that leave something out**
- A named reason first came at row 33, and had ten rows by row 45,050. One school had lost all its rows since row 1004. That was announced, but the report has no line for it, apart from the school table.
- With one school in trouble, a burst of 45 rejections across 40 others isn't mentioned, and the headline says `trouble only in the schools below`.
- A stopped Python importer that held back its output had imported 1,435 rows, and the report gave 1,432 with no warning. `--line-buffered` is the cure, but the report doesn't suggest it.
- An importer's closing summary, `ok<TAB>3000` and `rejected<TAB>0`, counts as two more rows, one of them rejected.
- A worker that suspends itself is waited for in silence, until the import is interrupted.
