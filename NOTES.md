# Notes

## What must always hold
1. Neither a rate nor a named reason stops an import before its minimum number of rows has been seen.
2. One school's bad rows alone never stop an import and are never a general failure, even if `--stop-on` names their reason, and wherever the output breaks off. Without `--schools`, a row's school is the name in its result line. With it, that's the listed school that the name is a spelling of, so this holds under any mix of its spellings. A row with a blank or unlisted school is never excused.
3. A general failure does stop the import, however many good rows came first. Ten rows for one named reason are such a failure, unless they're all one school's. They're found at the next check that has `--min-rows` rows, or after the last row. A last row whose school was cut off isn't one of the ten.
4. Mistakes at the usual rate don't stop an import, unless `--stop-on` names their reason, and a named reason with under ten rows changes no answer. For a row with a blank or unlisted school, the usual rate is the one over all schools.
5. The totals match every row that the importer reported, including those that it printed while shutting down. Every row is counted once in the totals and once in the school table, whatever the list of schools says. The exception is a row that's inside another's line.
6. Once the report is printed, nothing that the importer started is still importing, unless the report says so.
7. An import never exits with 0 if any of these is true. None of them stops an importer or is a general failure by itself.
   - It printed a line with an unknown status, or its results ran together by README.md's rule. The report says so.
   - It had a burst, or had too few rows to judge and lost over half of them, beyond its limit.
   - It accepted an unlisted row, or had ten rows under one unlisted name.
   - One school had ten rows rejected for one named reason.

## Other rules

### Reading results
- A line that begins with `ok` or `rejected` and a tab counts as a row, even if the rest is damaged or its row number is a repeat. A byte-order mark may come first.
- Schools and reasons are compared exactly, apart from spaces around them. Only a match with the list of schools ignores the case of A to Z, so `Fern` and `FERN` are two unlisted names, and `É` doesn't match `é`.
- An importer that exits with 0, and wasn't stopped, isn't taken to have broken off. Its last line is read and judged as it is, even with no line ending.
- In an earlier good import, a line with an unknown status is skipped, and an unlisted name raises no doubt. Neither is reported.

### Options and files
- If an option that takes one value is repeated, its last value counts, unless it's `--schools`. Naming a reason twice changes nothing.
- The value of `--stop-on` is taken as it is, so one that's empty or has spaces around it matches no row. `(no reason given)` matches the rejections with a blank reason.
- `--min-rows` is at most 10,000, because confirming a failure can take that number squared in steps.
- The line numbers of the list of schools count its blank lines. If it has several clashes, only the first is reported.
- Hidden files in a `--good` folder are skipped. A `--good` file or folder with no results is refused, and so is a `--results` that exists or is inside one. So is a folder that holds a subfolder or a link that leads out of it, and a shell's `<(command)`. A file that's named twice counts twice.
- The results are on disk before the report is printed. If they can't be saved, the import goes on, and the report says so.

### The report
- The first burst is the first stretch, by any rate, to have ten rejections too many. On a tie, it's the one that began earlier.
- Where trouble began is an estimate. An ordinary mistake just before it can make it a few rows early, and a rate that's barely over its limit can make it late. One school's earlier trouble is told apart from it if the others had 20 rows in between (or half of `--min-rows`, if that's fewer), and were within their limit at the end of those. That holds however long ago it was, and for several schools' troubles in turn. So in a sorted file, a shift that spoils only some rows can be dated from its second school, if that one's first rows happen to be good.
- The report on a general failure lists only the schools whose trouble was noticed before it began.
- A named reason whose rows are all one school's isn't announced. It's passed over when several have ten rows at a check, and the report on a general failure has no line for it. It gives the headline SCHOOL TROUBLE only where that would have been OK or about schools that aren't listed.
- The first unlisted name in doubt is announced even during a shutdown, or after a general failure.
- The tables have at most 20 lines of names, and the last of those sums up the rest. The school table's `(not listed)` and `(no school)` come after those, in that order.

### Processes
- The import lasts until all that the importer started has ended, so an importer that leaves a daemon running has to be interrupted.
- The importer gets standard input unless that's a terminal. If it or any of its workers tries to use the terminal, as for a password, it's stopped. A worker is found through /proc once the output has been silent for a second.
- Each of the importer's processes is sent SIGTERM. So a worker under a wrapper that passes signals on, such as `timeout`, may get it again while it's shutting down.
- When the importer is stopped, its suspended processes are woken, so that they can shut down. One that has left its process group is woken once the output has been silent for a second, so it needs a longer `--grace` than that.
- Ctrl-Z suspends only this program. The importer goes on until its output is full, which takes a few thousand rows, and they're judged afterward.
- After SIGINT, SIGTERM, SIGHUP or SIGQUIT, the program prints its report if it can, and ends by that signal, unless it was already stopping the importer. If it's killed outright, the importer is still stopped.
