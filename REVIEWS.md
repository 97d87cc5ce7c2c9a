# Reviews

## 2027-01-07, of ccac694
Two bugs, both narrow. Neither is in `b`, and neither brings a borrower's date forward.

Dates below are in January 2027. The branches are the ticket's: Central opens every day, Eastside from Monday to Saturday, and Mill Road on Tuesdays, Thursdays and Saturdays, all 9-17. Lists that aren't mentioned have just their header.

### What I tried
All of it was on the built program, in a terminal.
- 400 random sessions of closures, openings, hosts, spreads and removals, with 1,376 exports by `b`. Each file had just the rows that `y` gave for that branch. The others' rows were the same after a restart, and on newer lists that had taken in the exports.
- `b` against a host's drafts, and two branches that host each other.
- Names and ids with commas, quotes, line breaks, escapes and Chinese; a BOM and CRLF; extra columns; files that are cut short, linked, or replaced during a run; a second copy through a link; a pipe; SIGKILL; and terminals down to 1 by 1.
- Size: 500,000 checkouts at one branch, with 52 overlapping spreads (0.6 s), with 30 presses of `+` (5 s in all), and with a year's closure under 100 later exceptions (7 s to start). A closure until 2099, and 3,000 van runs, each took under a second.

### Bugs
**1. An old export moves a van away from the day that the list and the newest export both give it, without a word.**
1. vans.csv has `V1,Eastside,2027-01-13,5`. Close Eastside on the 13th and export, which moves V1 to the 14th. Remove the closure and export again.
2. Restart on newer lists that rebook it, as `V1,Eastside,2027-01-12,5`, and have the pickup `P2,Eastside,,V1,2027-01-14,3`. Close Eastside on the 12th and export. That has `extra_van,Eastside,V1,2027-01-12,2027-01-13`, and moves P2's deadline to the 15th.
3. Restart on lists that have taken in that export, with V1 on the 13th and P2's deadline on the 15th.

*Right:* V1 comes on the 13th, and there are no changes. The branch is open, the list and the last export agree, and NOTES.md says that any new date for a van wins. A restart on step 2's lists does show that.

*Seen:* the chart has V1's 5 books on the 14th, and there's one change, which takes P2 from the 15th to the 16th. Nothing warns. Closing the 13th again then gives no row for V1, so the van would come to a closed branch.

**2. A list is refused if two of its other columns have the same name.** checkouts.csv has the header `id,branch,due,note,note` and the row `C1,Eastside,2027-01-13,a,b`. `note,Note` does the same.

*Right:* it opens, since README.md says that other columns are ignored.

*Seen:* it exits with 1, saying "checkouts.csv: two columns have the same name, on line 1".

### For the owner to decide
I saw each of these. The first five are gaps that README.md or NOTES.md names. P1 is Eastside's, ready on the 11th, with 3 open days and a deadline of the 13th.
- **`b` can make a host's draft closure final, against rule 4.** Open Mill Road on the 13th, and then close it on the 13th. Close Eastside on the 13th and 14th, with Mill Road as host. `b` on Eastside sends P1 on the 14th, with a deadline of the 19th. Remove Mill Road's closure, which was never exported, and those stay. Had it never been added, they'd be the 13th and the 16th.
- **`b` can send a reader to a branch that's only open in a draft.** Open Mill Road on the 13th, and close Eastside that day, with Mill Road as host. `b` on Eastside sends P1 there on the 13th, with no warning, though Mill Road's people were never told to open. If the opening is removed, P1's deadline becomes a pending change from the 16th to the 19th, and the transfer stands.
- **`b` can refuse over a closure that was exported.** At Central, set 10-14 on the 20th, close the 20th, close the 15th, export, and remove the closure on the 20th. Close Eastside on the 13th, with Central as host. `b` says that P1 "depends on a draft closure at Central", which has none.
- **Exported dates can be forgotten without a word.** A book that was exported as due on the 14th is due on the 13th again if the export loses its last line, if exports/ and export-count.txt are both lost, or if a renamed branch's old name is marked as having left.
- **A pickup id that's used again is taken for the sent book,** even at the same branch. After P1 is sent to Central, a new P1 at Eastside, ready on the 25th, gets no more days when Eastside closes on the 26th. You've accepted this limit for two branches.
- **A waiting load doesn't follow the run that it waits for.** V1's load is exported as waiting from the 13th for V2 on the 20th, and P2, which comes by V1, gets a deadline of the 22nd. A newer list rebooks V2 for the 25th. The load still shows on the 20th, when no van comes, and P2's deadline stays, with no change or warning. If the load really comes with V2, that breaks rule 3.
- **Files that change during a run aren't noticed.** A row that's added to exceptions.csv by hand is lost at the next edit. A book that a newer checkouts.csv renews until the 28th is still exported as moving from the 13th to the 14th.
- **Two branches that host each other can each refuse `b`,** and each says to export the other first. `y` is the way out, or removing a draft.
- **Smaller things.** If exceptions.csv is a symbolic link, it's read, but saving says "access is denied", and nothing can be exported. A due date of 9999-12-31 at a branch that's closed on Fridays stops the start, without the file and the line. At 80 columns, once a book is sent, `l` cuts 14-digit barcodes to 11 digits, so they can look alike.

## 2027-01-07, again, of caaa1b3
Two more bugs. Each needs a mishap with the folder first, and each then breaks a rule without a word. I found none in ordinary editing and exporting. The code hasn't changed, so the two bugs above are still open.

The dates, the branches and P1 are as above.

### What I tried
All of it was on the built program, in a terminal.
- 600 random counties, each through 8 runs, against a model that I wrote of the rules. Between runs, the weekly hours changed, the branches and rows were shuffled, and records came, went, were renewed or lost their dates. All 3,575 exports matched, row for row and in order. The model has hosts, vans and undo, but no spreads, `b`, shared ids or rebooked vans.
- 1,000 random sessions of closures, openings, `+`, `-` and `x`. Each exported the same file in one run as it did with a restart after every edit.
- Keys typed ahead, pasted, or pressed in the wrong dialog; a list of 39 hosts; Ctrl-C, SIGHUP and SIGTERM; a save that fails and then works; `--sample` on every weekday; time zones; the first and last dates; odd hours; and names such as `none`, `closed` and `No host`.
- README.md's advice for a lost export, a stray copy in exports/, and a folder that's renamed or replaced during a run.
- Size, with 500,000 checkouts at 50 branches: 300 old exports with 4.5 million rows (4.5 s to start), and 50 edits of the whole county in one run (11 s in all, and 2.3 GB).

### Bugs
**1. Following README.md's advice for a lost export takes a sent book from its host.**
1. Close Eastside on the 13th and 14th, with Central as host, and export. P1 is sent on the 13th, with a deadline of the 15th.
2. Get a list that has those dates, as `P1,Eastside,2027-01-13,,2027-01-15,3`. README.md allows either branch there. Remove the closure, and export again.
3. changes-0001.csv is lost. As README.md says, put a file with just the header row in its place.
4. Restart, close Central on the 14th, and export.

*Right:* P1's deadline moves to the 16th at Central, as it does if the file isn't lost. Rules 3 and 8 say so, and she did all that README.md asks.

*Seen:* there's no row for P1 and no warning, so its reader gets 2 of the 3 open days. If step 2 changes the closure's host to Mill Road in place of removing it, the export after step 3 sends P1 a second time, as `transfer,Eastside,P1,2027-01-13,2027-01-14,Mill Road`, while the book is at Central. Listing P1 under Central, still ready on the 11th, loses the day too.

**2. If the folder is renamed during a run, an export succeeds and is then forgotten, so a due date can come forward.**
1. C1 is due at Eastside on the 13th. Close Eastside from the 13th to the 20th, which moves it to the 21st.
2. With the program still open, rename the folder from `county` to `county-2027`. Press `e` and `y`, and quit.
3. Open `county-2027`. Remove the closure, close just the 13th, and export.

*Right:* step 2 either fails, or puts the export with the lists, so that C1 stays on the 21st (rule 1).

*Seen:* step 2 says "Exported to exports/changes-0001.csv". It has made a new `county`, which holds only exports/ and export-count.txt. Step 3 starts with the same 8 changes pending and no warning, and writes a second changes-0001.csv, which has C1 due on the 14th. If the folder is instead replaced by a copy of itself, a second copy of the program can open it, and the first overwrites that one's closures.

### For the owner to decide
I saw each of these. The first five follow the rules as they're written, but could hurt a reader.
- **New weekly hours count for past days too.** P4 is ready at Mill Road on the 12th, with 5 open days and a deadline of the 21st. On the 18th, hours.csv starts opening Mill Road from Monday to Saturday. Close the 18th to the 21st. P4 moves to the 22nd, which is only its 4th real open day, since the 13th and 15th now count. Rule 3 needs the 23rd.
- **So does removing a closure to reopen early.** P5 is ready at Eastside on the 12th, with 6 open days. Export a closure from the 13th to the 19th, and on the 18th press `x` and export. That reopens the 13th to the 16th as well. Closing the 19th to the 25th then moves P5 to the 26th, its 3rd real open day. Neither the help nor README.md says how to reopen early.
- **A newer list can send a book on a day that's past.** P1 stays through Eastside's closure from the 13th to the 19th, hosted by Central, because Central lists a P1 too. It's exported with a deadline of the 20th. On the 20th, Central's P1 has left the list. With no edit, the next export sends Eastside's P1 to Central on the 13th, though Eastside has reopened, and its deadline is still the 20th. A host that gains a weekday in hours.csv can also cause a transfer in the past.
- **A loan that's relisted at another branch loses its exported date.** C1 is exported at Eastside from the 13th to the 21st. A newer list has it at Central, due on the 13th, and there's no warning or correction. That could happen when a branch leaves and another takes over its loans.
- **A spread jumps over a long closure.** Eastside is closed from 15 January to 30 June. Close the 13th too, and press `+` once. Half of that day's books become due on 1 July.
- **Smaller things.** A copy of an export that's named exports/changes-20270113.csv stops the start, saying to put back changes-0002.csv, which never existed. A Windows-1252 `é`, even in an ignored column, stops it with no line, and README.md doesn't ask for UTF-8. It won't start if exports/ is a link to a folder elsewhere. Pressing `c` again on a hosted closure covers it with one that has no host, so its books are no longer sent. A closure that's typed into exceptions.csv as lasting until 9998 takes 26 s to start and 27 s for a `+`, with 1,000 checkouts.
