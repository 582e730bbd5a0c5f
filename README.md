# import-guard
Runs an importer on Linux, reads the result that it prints for each row, and stops it when the rejections show that the whole file is wrong. Scattered mistakes are tolerated, and one school's trouble is reported without stopping the import.

    import-guard [--good PATH]... --results FILE [options] IMPORTER [ARGUMENT...]

`--good` names the saved results of an earlier good import, or a folder of them. `--results` is a new file for this import's output. If the import turns out well, move that file into the folder. `--help` lists the options.

## Try it
    stet build -o tmp/import-guard
    mkdir -p tmp/good && demo/importer good > tmp/good/2026.tsv
    tmp/import-guard --good tmp/good --results tmp/one-school.tsv demo/importer one-school
    tmp/import-guard --good tmp/good --results tmp/shifted.tsv demo/importer shifted

The first import runs to its end, and the report names the school. The second is stopped, and its report begins:

    GENERAL FAILURE: the rejections aren't confined to one school.
    The trouble began at about row 5001. Look for: bad_date.
    At row 5100, 108 of the last 500 rows had been rejected.
    That's 21.6%, where 1.9% is usual and 13.8% is the limit.
    The importer was told to stop.

| Exit code | Meaning |
|-|-|
| 0 | The import finished, with no trouble. |
| 1 | There was a general failure. Rows that were already imported aren't undone. |
| 2 | Nothing was imported: an option, the history or the importer's name is wrong. |
| 3 | The import finished, with trouble in some schools, or with too few rows to tell if it was general. |
| 4 | The importer failed or printed no results, or its results or the report couldn't be written. |

## What the importer prints
One line for each row, on standard output, with tabs between the fields. Further fields and other lines are saved, but not judged.

    ok	1201	Ashby High
    rejected	1202	Dale College	bad_date

A reason should be a fixed word, with any details in a further field. If the importer doesn't flush each line, pass `--line-buffered`. Otherwise it's stopped later, and the results that it was holding back may be lost.

## When it stops
- There's a rate for all rejections, and one for each reason. Each is taken over the latest 500 rows (`--min-rows`), and never over fewer.
- Its limit is twice the usual rate (`--factor`) plus 10 percentage points (`--margin`), but at most halfway from the usual rate to 100%. Each row is held to what's usual for its own school.
- The failure is general if one rate is over its limit **whichever school is left out**, taking the latest 500 rows of the other schools. This is checked every tenth of that many rows, and after the last.

The importer and all that it started then get SIGTERM, and SIGKILL 10 seconds later (`--grace`). Their output is read to its end before the report is printed. Ctrl-C stops an import in the same way.

## What's proved, and what's tested
Proved, for any sequence of rows:
- No general failure is declared until, whichever school is left out, the others have had the minimum number of rows and some rejections of their own.
- At each check, a general failure is declared exactly when the last rule above holds, even though old rows are forgotten.
- A limit is never below the usual rate or the margin, and is below 100% unless that's usual.
- Each row that's handed to the totals is counted once, under its own school, even after a failure. The counts by school and by reason add up to the totals.

Only tested: reading the lines, working out the usual rates and the limits' exact values, finding trouble in single schools and where trouble began, the report, and all that touches the system. That includes sending the signals and reading every result during shutdown, which the scripts in test/ try on real processes. Indexes and overflow are checked at run time.

It handled five million rows in 1 to 11 seconds, in 4 MB. Memory grows by up to half a kilobyte for each different school or reason.
