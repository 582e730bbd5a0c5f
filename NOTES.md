# Notes

## Open questions about the spec
**Should a result with another inside it be enough, with no later line that isn't a result?** The rule for results that ran together needs both, so that a school like Holbrook raises no alarm. But Python with `-u` or PYTHONUNBUFFERED drops the rest of an interrupted line. With `--line-buffered`, such workers can still be a few rows short and exit with 0, against SPEC.md's rule on totals. For now the rule is as its ticket gives it.

**Should a last row be judged if it lost only its reason?** If a rejected row's line breaks off after its school, it's judged as that school's, with no reason given. So under `--stop-on '(no reason given)'` it can be the one row from a second school that makes a general failure. The ticket excuses only a row that lost its school, so for now this one counts.

## What must always hold
1. No rate stops an import before its minimum number of rows has been seen, and nor does a reason that `--stop-on` names.
2. One school's bad rows alone never stop an import and are never a general failure, even if `--stop-on` names their reason, and wherever the output breaks off. Without `--schools`, a row's school is the name in its result line. With it, that's the listed school that the name is a spelling of, so this holds under any mix of its spellings, and an unlisted name is never excused.
3. A general failure does stop it, however many good rows came first.
4. Mistakes at the usual rate don't stop it, unless `--stop-on` names their reason.
5. The totals match every row that the importer reported, including those that it printed while shutting down. Every row is counted once in the totals and once in the school table, whatever the list of schools says. The exception is a row that's inside another's line. An import whose results ran together, by README.md's rule, says so and never exits with 0.
6. Once the report is printed, nothing that the importer started is still importing, unless the report says so.
7. An import never exits with 0 if it printed a line with an unknown status, had a burst, or had too few rows to judge and lost over half of them, beyond its limit. None of these stops an importer, or changes the totals or what counts as a general failure.
8. With a list of schools, an import never exits with 0 if it accepted an unlisted row, or had ten rows under one unlisted name. That doubt never stops an importer.
9. An import with ten rows rejected for one named reason never exits with 0. Unless they're all one school's, they're a general failure at the next check that has `--min-rows` rows, or after the last row. A last row whose school was cut off isn't one of the ten.
10. With under ten rows for each named reason, every answer is as it would be without `--stop-on`.

## Other rules
- A result line is as README.md defines it. An importer that prints something else needs a filter after it.
- Only one school is excused. Two bad schools are a general failure if the rate is over its limit without either one, even if the second had many good rows before its trouble began. No number of schools in trouble stops an import by itself.
- A row with a blank school is nobody's, so it always counts toward a general failure. So does an unlisted row. Without `--schools`, any other name is a school.
- A named reason whose rows are all one school's is passed over when several have ten rows at a check. It isn't announced, and the report on a general failure has no line for it. It gives the headline SCHOOL TROUBLE only where that would have been OK or about schools that aren't listed.
- The value of `--stop-on` is taken as it is, so one that's empty or has spaces around it matches no row. `(no reason given)` matches the rejections with a blank reason. Naming a reason twice changes nothing.
- A suspended worker stops the import only if it's seen to want the terminal, since the operator may have paused it.
- A school with fewer than 100 rows in the earlier imports is held to the usual rate over all schools. With no earlier imports, the usual rate is 0.
- A stretch begins at a rejection, and ends once its rejections are no more than its limit allows. Each rate has its own stretches. The first burst is the first of them to have ten too many, or on a tie the one that began earlier.
- The report on a general failure lists only the schools whose trouble was noticed before it began.
- Where trouble began is an estimate. An ordinary mistake just before it can make it a few rows early, and a rate that's barely over its limit can make it late. One school's earlier trouble is told apart from it if the others had 20 rows in between (or half of `--min-rows`, if that's fewer), and were within their limit at the end of those. That holds however long ago it was, and for several schools' troubles in turn. So in a sorted file, a shift that spoils only some rows can be dated from its second school, if that one's first rows happen to be good.
- Names are compared exactly, apart from spaces around them. Only a match with the list of schools ignores the case of A to Z, so `Fern` and `FERN` are two unlisted names, and `É` doesn't match `é`.
- Of the options that take one value, only `--schools` is refused if it's given twice. For the rest, the last value counts.
- The list's line numbers count its blank lines. If it has several clashes, only the first is reported.
- An unlisted name in an earlier good import raises no doubt, and isn't reported.
- The first name in doubt is announced even during a shutdown, or after a general failure.
- A line that begins with `ok` or `rejected` and a tab counts as a row, even if the rest is damaged or its row number is a repeat. A byte-order mark may come first.
- Lines with an unknown status in earlier good imports are skipped, like any others that aren't results.
- An importer that exits with 0, and wasn't stopped, isn't taken to have broken off. Its last line is read and judged as it is, even with no line ending.
- The report's tables have at most 20 lines of names, and the last of those sums up the rest. The school table's `(not listed)` and `(no school)` come after those, in that order.
- `--min-rows` is at most 10,000, because confirming a failure can take that number squared in steps.
- Hidden files in a `--good` folder are skipped. A `--good` file or folder with no results is refused, and so is a `--results` that exists or is inside one. So is a folder that holds a subfolder or a link that leads out of it, and a shell's `<(command)`. A file that's named twice counts twice.
- The results are on disk before the report is printed. If they can't be saved, the import goes on, and the report says so.
- The import lasts until all that the importer started has ended, so an importer that leaves a daemon running has to be interrupted. Only the first process's exit code is known, so a worker's failure shows only if that process passes it on.
- Ctrl-Z suspends only this program. The importer goes on until its output is full, which takes a few thousand rows, and they're judged afterward.
- The importer gets standard input unless that's a terminal. If it or any of its workers tries to use the terminal, as for a password, it's stopped. A worker is found through /proc once the output has been silent for a second.
- Each of the importer's processes is sent SIGTERM. So a worker under a wrapper that passes signals on, such as `timeout`, may get it again while it's shutting down.
- When the importer is stopped, its suspended processes are woken, so that they can shut down. One that has left its process group is woken once the output has been silent for a second, so it needs a longer `--grace` than that.
- After SIGINT, SIGTERM, SIGHUP or SIGQUIT, the program prints its report if it can, and ends by that signal, unless it was already stopping the importer. If it's killed outright, the importer is still stopped.
