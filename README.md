# import-guard
An admissions office imports huge files of applications. A few bad rows are normal, but a shifted column spoils every row after it. This Linux program runs the importer, reads the result that it prints for each row, and compares the rejections with those of earlier good imports. It tells three situations apart:

- **Scattered mistakes** at about the usual rate are tolerated.
- **One school's trouble** is reported, and the import goes on.
- **A general failure** is when too many rows are rejected, and no single school accounts for them. The importer is then stopped, and the report says where the trouble began.

## Try it
Run these commands from this folder. They build the program, save the results of one good import, and then guard two more. The demo's importer only prints results, and imports nothing.

    stet build -o tmp/import-guard
    mkdir -p tmp/good && demo/importer good > tmp/good/2026.tsv
    rm -f tmp/one-school.tsv tmp/shifted.tsv
    tmp/import-guard --good tmp/good --results tmp/one-school.tsv demo/importer one-school
    tmp/import-guard --good tmp/good --results tmp/shifted.tsv demo/importer shifted

The first of the two runs to its end, and its report names Castle School. The second is stopped, and its report begins:

    GENERAL FAILURE: the rejections aren't confined to one school.
    The trouble began at about row 5001. Look for: bad_date.
    At row 5100, 108 of the last 500 rows had been rejected.
    That's 21.6%, where 1.9% is usual and 13.8% is the limit.
    The importer was told to stop.

## Running it
    import-guard [options] --results FILE IMPORTER [ARGUMENT...]

`--results` names a new file, where the importer's output is saved. `--good` names the saved results of an earlier good import, or a folder of them, and can be repeated. If an import turns out well, move its results into that folder. The other options are explained below, and `--help` lists them all.

The report goes to standard output, and the exit code sums it up.

| Exit code | Meaning |
|-|-|
| 0 | The import finished, with no trouble. |
| 1 | There was a general failure. Rows that were already imported aren't undone. |
| 2 | Nothing was imported, because an option, a file that one names or the importer's name is wrong. |
| 3 | The import finished, but someone should look at it. A school had trouble, many rows close together were rejected, there were too few rows to judge, or a school wasn't on the office's list. |
| 4 | There was no general failure, but the importer failed, it printed no results or some that couldn't be read, or the results or the report couldn't be written. |

## What the importer prints
The importer has to print one result line for each row on standard output, with tabs between the fields. They are `ok` or `rejected`, the row's number, its school and, for a rejection, the reason. Further fields and other lines are saved, but not judged.

    ok	1201	Ashby High
    rejected	1202	Dale College	bad_date

A line has an unknown status if it isn't a result, but has at least three fields and only digits in its second, apart from spaces around them. A colored `rejected` is one, and so is `REJECTED`. It isn't judged and doesn't stop the import, but the exit code is 4 unless there's a general failure. The first is announced on standard error at once, and the report counts them.

If a stopped or failed importer's last line has no line ending, its output is taken to have broken off, and that line's last field is ignored. A row that's left with no school by that is in the totals and the tables, but isn't judged.

A reason should be a fixed word, with any details in a further field. If the importer doesn't flush each line, pass `--line-buffered`. Otherwise it's stopped later, and the results that it was holding back may be lost.

With `--line-buffered`, the lines of parallel workers can run together, if a signal interrupts one in mid-line. A row is then missing from the totals. Results are taken to have **run together** if a result line has, after its own status, `ok` or `rejected`, a tab, digits and a tab, and some later line isn't a result. The report names the first such result line, and the exit code is 4 unless there's a general failure. It doesn't stop the import, and the lines aren't mended. Workers that flush each line don't need the option, and without it their lines of up to 4 KB stay whole.

If the importer prints something else, put a filter after it. The filter has to flush each line and ignore SIGTERM, or the results printed during a shutdown are lost. Without `pipefail`, a failure of the importer would pass unseen.

    import-guard --results FILE bash -o pipefail -c 'importer FILE.csv | (trap "" TERM; exec filter)'

## When it stops
- The program follows the rate of all rejections, and a rate for each reason. Each is taken over the latest 500 rows (`--min-rows`), and never over fewer.
- The usual rate is the one in the earlier good imports. A rate's limit is twice the usual rate (`--factor`) plus 10 percentage points (`--margin`), but at most halfway from the usual rate to 100%. Each row is held to what's usual for its own school. A school with under 100 rows in the earlier imports is held to the usual rate over all schools, and with no earlier imports that's 0.
- There's a general failure if one rate is over its limit **whichever school is left out**, taking the latest 500 rows of the other schools. A row with a blank school is never left out. This is checked every 50 rows (a tenth of `--min-rows`), and after the last.

The importer and all that it started then get SIGTERM, and SIGKILL 10 seconds later (`--grace`). Their output is read to its end before the report is printed. Ctrl-C stops an import in the same way.

## When it's in doubt
The findings below never stop an import, but turn exit code 0 into 3. Two of them are about a *stretch* of rows, which begins at a rejection, and ends once its rejections are no more than the limit allows. Each rate has its own stretches.
- **A school is in trouble** once a stretch of its rows has ten more rejections than a limit allows. That's announced on standard error at once. Its line in the report runs to the end of the last rows that would be trouble by themselves, so a lone mistake after a recovery isn't in it.
- **A burst** is such a stretch of the whole import, whichever schools its rows are from and wherever it lies. With the default options and no history, 12 rejections in a row are one. A TROUBLE report gives the first row of the first burst. But where any school is in trouble, a burst changes nothing in the report, even if it's in other schools' rows.
- **An import with too few rows to judge** has fewer than `--min-rows` outside its largest school. It's also in doubt if more than half of all its rows were rejected, and that's over the limit for all rejections. With no burst and no school in trouble, the report gives its first rejected row.
- **An unlisted name** is one that isn't on the list of schools, if there's a list (see below). It's in doubt once a row of it is accepted, or it has ten rows. These names are compared exactly, apart from spaces around them. The first is announced on standard error at once. The headline says so only if nothing else was wrong.

## Reasons that mean the file is wrong
A file in the wrong encoding may lose only the few rows with accents, which no rate would notice. Name such a reason with `--stop-on REASON`, which can be repeated.

- **Ten rows** rejected for one named reason are a general failure. Reasons are matched exactly, and each is counted separately, over the whole import. Its usual rate doesn't excuse it, and `--factor` and `--margin` don't apply. It still counts in every rate and table.
- This is looked for at the usual checks, once `--min-rows` rows have been reported, and always after the last row, however short the import.
- **If all of a reason's rows are one school's,** the import goes on, since one school's bad rows alone never stop it. The report names the school and the reason, and exit code 0 turns into 3. A single row for that reason from another school, or with a blank or unlisted one, makes it a general failure.

The report gives the reason's first row, and its count at the check:

    GENERAL FAILURE: the rejections aren't confined to one school.
    The trouble began at about row 33. Look for: bad_encoding.
    At row 500, 15 rows had been rejected as bad_encoding, which --stop-on names.
    The importer was told to stop.

If several named reasons fail at one check, it's about the one whose first row came earliest. If a rate fails at that check too, it's about the rate.

## The list of schools
Without `--schools`, every name in a result line is a school. With it, the schools are those in the file, one to a line: its name and then any other spellings, with tabs between them.

    Ashby High
    Dale College	Dale Coll.	Dale Sixth Form

Spellings match if they differ at most in the case of A to Z. Spaces around them, empty fields, blank lines, a byte-order mark and CRLF endings are ignored. The list is refused if it can't be read, has no school, or has matching spellings on two lines. A second `--schools` is refused too, so put all the schools in one file.

- **A listed row** matches a spelling, and is that school's in every rule, report and announcement, under the line's first name. That goes for earlier good imports too. The saved results keep the importer's own spellings, so a later list applies to them.
- **An unlisted row** has a name that matches none. Like a row with a blank school, it's held to the usual rate over all schools, is never left out, and is never a school in trouble. In earlier good imports it counts only toward the rates over all schools.

The school table sums the unlisted rows as `(not listed)`. One more table then gives their names and where each first came, with the most accepted first.

## Limits
- **Lines in another form aren't noticed.** A row is only noticed if its line is a result or has an unknown status. So an importer that prints its rejections with spaces for tabs, or with both an unknown word and no plain row number, can still exit with 0.
- **Lines that ran together can be missed,** and the import can then exit with 0. A result with another inside it isn't enough without a later line that isn't a result, and Python drops the rest of a broken line under `-u` or PYTHONUNBUFFERED. They're also missed if the inner line is broken too or has no plain row number. A line that's broken in its status shows as an unknown status instead. Nothing is looked for without `--line-buffered`, or in earlier good imports.
- **Whole lines can seem to have run together.** `ok`, `7`, `Holbrook`, `88007`, `new` is such a line, since its school ends in `ok` and a number follows. Any later line that isn't a result, even a blank one or a closing summary, then gives exit code 4. If lines really ran together further on, the report still names this one.
- **Two bad schools** are a general failure if the rate is over its limit without either one, as when they're neighbors in a sorted file, or even if the second had many good rows before its trouble began. But if good schools of over `--min-rows` rows lie between the bad ones, half of a file can be lost with no stop. The exit code is then 3.
- **A school's name has to survive.** One school's rows can stop the import, if their damage blanks or varies its name. With a list, that takes a blank or a name that isn't among its spellings.
- **A school that's missing from the list** is never excused, so its bad rows alone can stop an import. So can its usual mistakes, if they're over the limit for all schools.
- **A shift may put one word in every school field.** Without a list, or if the word is on it, that looks just like one school's bad rows, even if it comes partway through, so the import is never stopped. The trouble is announced as it happens, and the exit code is 3.
- **A file from a single school** is never stopped, even for a reason that `--stop-on` names. Ten rows for that reason still keep it from exiting with 0.
- **A last row that lost only its reason** is judged as its school's, with no reason given. So under `--stop-on '(no reason given)'`, it can be the one row from a second school that makes a general failure.
- **A good, sorted file can be stopped** if its usual rows with no school come together, since those are held to the rate over all schools.
- **Some files are misread, and not refused.** Output or a list with CR line endings is taken as one line. In a list that's in UTF-16, no name matches. A byte-order mark partway through a list, as when two lists are joined, becomes part of a name.
- **`--line-buffered` doesn't reach an importer that has a filter after it.** Such an importer has to flush each line itself, or the results that it holds back are lost when it's stopped.
- **The options are believed.** A misspelled `--stop-on` matches no row and gives no warning. A bad import that's given as `--good` makes its losses count as usual.
- **The report can point to the wrong place.** One early row for a named reason dates the failure, and can hide the line of a school whose trouble came later. `Look for:` names only the three commonest reasons, so it can omit the one that caused the stop.
- **A results file that's emptied while in use** isn't noticed.
- **Many different reasons in one school,** each in a run of rows, can take minutes, and the importer is held up meanwhile.
- **A suspended worker** is waited for, since the operator may have paused it, unless it's seen to want the terminal. That can't be seen on an old kernel, under another user, or once a shell with job control (`set -m`) has noticed the suspension. The import then waits until it's interrupted.

## What's proved, and what's tested
The compiler proves the statements below for any output, earlier imports and options. They're about each row's school and reason as they were read, and reading those is only tested. The rules for rates, named reasons and the list leave out a last row that isn't judged, and there's none unless the output broke off.
- **The limits.** Each row is held to its own school's usual rate if that school has 100 earlier rows, and otherwise to the rate over all schools. Its limit has exactly the value given above, to a millionth. The import is judged by the `--min-rows`, `--factor` and `--margin` that were given.
- **The rule for rates.** At each check, and after the last row, a rate that's over its limit whichever school is left out is a general failure. Nothing else is one, apart from a named reason.
- **No rate fails too soon, or for one school.** Whichever school is left out, the others must have had `--min-rows` rows, more rejections than the margin allows in that many, and a rate above their usual one.
- **Losing every row is caught.** There's a general failure at a check if, whichever school is left out, the others' latest `--min-rows` rows were all rejected. The exception is where losing every row is usual for one of their schools.
- **Named reasons.** Ten rows for a named reason, if they aren't all one school's, are a general failure at any check from `--min-rows` rows on, and after the last row. A reason is blamed for nothing less, and only if no rate fails at that check. The importer is never signaled for it before `--min-rows` rows.
- **The list.** A line is refused exactly when one of its spellings matches an earlier line's. Each row of the import is counted and judged as the school whose spelling it matches, or as nobody's if it's unlisted. There's no general failure if all the rejected rows are one listed school's, under any mix of its spellings. There is one at a check if the latest `--min-rows` rows were all unlisted and rejected, unless losing every row is usual over all schools.
- **The stop.** The importer is signaled only for a general failure, an interruption or its use of the terminal. Once one of those is noticed, the system is asked to send it SIGTERM before any more is read, unless it has ended.
- **The totals.** The output is read until the importer has ended and nothing is left. Each result line is counted once, as accepted or rejected, even if it came in pieces or after the stop. The counts by school and by reason add up to the totals, and so do the numbers behind the school table. Each line with an unknown status is counted once too.
- **Results that ran together.** With `--line-buffered`, they're found exactly by the rule above, at the first such line.
- **Exit code 1** is given exactly for a general failure, even if the report is lost. But if an interruption was noted as the cause of the stop, the system is asked to end the program by that signal instead.
- **Exit code 0** can still mean that scattered rows were lost. It's never given if:
  - the importer was stopped or printed no results, or the report wasn't written
  - any line has an unknown status, or results ran together by that rule
  - any consecutive rows have ten more rejections than a limit allows
  - there are too few rows to judge, and over half were rejected, beyond their limit
  - a named reason has ten rows, whichever schools they're from
  - an unlisted row was accepted, or one unlisted name had ten rows. The headline about unlisted schools appears only then.
  - it was noted that the importer failed, its output didn't end, its results weren't saved or a school was in trouble. Noting these is only tested. Only the first process's exit code is seen, so a worker's failure counts only if that process passes it on.

The proofs don't cover what the system does or how the report is written, and they don't say that the program ends. These are only tested:
- reading a line's row number, school and reason, and telling whether a line that broke off has lost its school
- reading the command line, the lines of the list of schools, and the files of earlier imports, with the list applied to them
- noting how the importer ended, and which cause it was stopped for
- finding trouble in single schools, and that an import is never put in doubt without cause (other than for an unlisted name)
- where trouble, the unknown statuses, an unlisted name or a named reason began
- which of several named reasons is reported, and that one with under ten rows changes no report
- the report's text, the announcements, the choice among codes 0, 3 and 4 beyond what's said above, and saving the results
- all that the system does: noticing a signal or a use of the terminal, reaching every process that the importer started, and the kill after `--grace`. The scripts in test/ try these on real processes, and one needs util-linux's `script`.

Indexes and overflow are checked at run time. So are a few assumptions behind the report, such as that an import in doubt has a rejected row. If such a check failed, the program would end with no report.

It handled five million rows in 1 to 11 seconds, in 4 MB. Memory grows by up to half a kilobyte for each different school, unlisted name or reason, and for each spelling in the list. It also grows with each pair of a school and a reason, so 3,000 schools with 100 reasons took 52 MB.

## Finding your way in the code
The importer's output passes through these modules in src/, in this order:

1. importer.stet runs the processes, and supervisor.stet decides when to stop them.
2. progress.stet cuts the output into lines, and results.stet reads a row from each.
3. monitor.stet counts and judges the rows. The rule for rates is in recent.stet, and onset.stet explains how a failure is dated. guarantees.stet proves what the rules mean for the office.
4. verdict.stet chooses the exit code, and report.stet words the report.

A module's tests are beside it, and those of the whole program are in src/end_to_end/ by topic. To check a change, run `stet prove --thorough` and then `stet test --thorough --scripts`. NOTES.md has the rules that must always hold, and the finer ones that aren't given here.
