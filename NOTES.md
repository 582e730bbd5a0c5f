# Notes

## Open questions about the spec
- **What does a result line look like?** The spec doesn't say, so README.md defines one. An importer that prints something else needs a filter after it.
- **Are two bad schools a general failure?** The spec only excuses one. So they are, if each would be over the limit without the other, at the same point in the file.
- **Whose is a row with a blank school?** Nobody's, so it always counts toward a general failure. A shifted column can blank the school, and that mustn't pass as one school's problem.
- **What if every row names the same school?** Then the import is never stopped, as the spec says, even if a shifted column put that name there. The trouble is still announced as it happens, and shows in the report and the exit code.

## What must always hold
1. No rate stops an import before its minimum number of rows has been seen.
2. One school's bad rows alone never stop an import.
3. A general failure does stop it, however many good rows came first.
4. Mistakes at the usual rate don't stop it.
5. The totals match every row that the importer reported, including those that it printed while shutting down.
6. Once the report is printed, nothing that the importer started is still importing, unless the report says so.
