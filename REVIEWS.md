# Reviews

## 2027-01-07, of ccac694
Two bugs, both narrow. Neither is in `b`, and neither brings a borrower's date forward.

Dates below are in January 2027. The branches are the ticket's: Central opens every day, Eastside from Monday to Saturday, and Mill Road on Tuesdays, Thursdays and Saturdays, all 9-17. Lists that aren't mentioned have just their header.

### What I tried
All of it was on the built program, in a terminal.
- 400 random sessions of closures, openings, hosts, spreads and removals, with 1,376 exports by `b`. Each file had just the rows that `y` gave for that branch. The others' rows were the same after a restart, and on newer lists that had taken in the exports.
- `b` against a host's drafts, and two branches that host each other.
- Names and ids with commas, quotes, line breaks, escapes and Chinese; a BOM and CRLF; extra columns; files that are cut short, linked, or replaced during a run; a second copy through a link; a pipe; SIGKILL; and terminals down to 1 by 1.
- Size: 500,000 checkouts at one branch, with 52 overlapping spreads (0.6 s), with 30 presses of `+` (5 s in all), and with a year's closure under 100 later exceptions (7 s to start). A closure until 2099, and 3,000 van runs, each took under a second.

### Bugs
**1. An old export moves a van away from the day that the list and the newest export both give it, without a word.**
1. vans.csv has `V1,Eastside,2027-01-13,5`. Close Eastside on the 13th and export, which moves V1 to the 14th. Remove the closure and export again.
2. Restart on newer lists that rebook it, as `V1,Eastside,2027-01-12,5`, and have the pickup `P2,Eastside,,V1,2027-01-14,3`. Close Eastside on the 12th and export. That has `extra_van,Eastside,V1,2027-01-12,2027-01-13`, and moves P2's deadline to the 15th.
3. Restart on lists that have taken in that export, with V1 on the 13th and P2's deadline on the 15th.

*Right:* V1 comes on the 13th, and there are no changes. The branch is open, the list and the last export agree, and NOTES.md says that any new date for a van wins. A restart on step 2's lists does show that.

*Seen:* the chart has V1's 5 books on the 14th, and there's one change, which takes P2 from the 15th to the 16th. Nothing warns. Closing the 13th again then gives no row for V1, so the van would come to a closed branch.

**2. A list is refused if two of its other columns have the same name.** checkouts.csv has the header `id,branch,due,note,note` and the row `C1,Eastside,2027-01-13,a,b`. `note,Note` does the same.

*Right:* it opens, since README.md says that other columns are ignored.

*Seen:* it exits with 1, saying "checkouts.csv: two columns have the same name, on line 1".

### For the owner to decide
I saw each of these. The first five are gaps that README.md or NOTES.md names. P1 is Eastside's, ready on the 11th, with 3 open days and a deadline of the 13th.
- **`b` can make a host's draft closure final, against rule 4.** Open Mill Road on the 13th, and then close it on the 13th. Close Eastside on the 13th and 14th, with Mill Road as host. `b` on Eastside sends P1 on the 14th, with a deadline of the 19th. Remove Mill Road's closure, which was never exported, and those stay. Had it never been added, they'd be the 13th and the 16th.
- **`b` can send a reader to a branch that's only open in a draft.** Open Mill Road on the 13th, and close Eastside that day, with Mill Road as host. `b` on Eastside sends P1 there on the 13th, with no warning, though Mill Road's people were never told to open. If the opening is removed, P1's deadline becomes a pending change from the 16th to the 19th, and the transfer stands.
- **`b` can refuse over a closure that was exported.** At Central, set 10-14 on the 20th, close the 20th, close the 15th, export, and remove the closure on the 20th. Close Eastside on the 13th, with Central as host. `b` says that P1 "depends on a draft closure at Central", which has none.
- **Exported dates can be forgotten without a word.** A book that was exported as due on the 14th is due on the 13th again if the export loses its last line, if exports/ and export-count.txt are both lost, or if a renamed branch's old name is marked as having left.
- **A pickup id that's used again is taken for the sent book,** even at the same branch. After P1 is sent to Central, a new P1 at Eastside, ready on the 25th, gets no more days when Eastside closes on the 26th. You've accepted this limit for two branches.
- **A waiting load doesn't follow the run that it waits for.** V1's load is exported as waiting from the 13th for V2 on the 20th, and P2, which comes by V1, gets a deadline of the 22nd. A newer list rebooks V2 for the 25th. The load still shows on the 20th, when no van comes, and P2's deadline stays, with no change or warning. If the load really comes with V2, that breaks rule 3.
- **Files that change during a run aren't noticed.** A row that's added to exceptions.csv by hand is lost at the next edit. A book that a newer checkouts.csv renews until the 28th is still exported as moving from the 13th to the 14th.
- **Two branches that host each other can each refuse `b`,** and each says to export the other first. `y` is the way out, or removing a draft.
- **Smaller things.** If exceptions.csv is a symbolic link, it's read, but saving says "access is denied", and nothing can be exported. A due date of 9999-12-31 at a branch that's closed on Fridays stops the start, without the file and the line. At 80 columns, once a book is sent, `l` cuts 14-digit barcodes to 11 digits, so they can look alike.
