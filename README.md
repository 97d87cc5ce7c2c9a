# Library closures and due dates

A full-screen terminal program for a county library's circulation supervisor. She edits opening hours in a grid of branches against days, and sees which due dates, pickup deadlines and van runs move, and how many books will come back on reopening day. She can spread those returns over several days, and export the changes.

```text
Jan 2027   Wed   Thu   Fri   Sat   Sun   Mon   Tue   Wed   Thu   Fri   Sat
           13    14    15    16    17    18    19    20    21    22    23
Central   9-20  9-20  9-18  9-17  13-17 9-20  9-20  9-20  9-20  9-18  9-17
Eastside  shut  shut  shut  shut  shut  shut  shut  shut  shut  shut  shut
────────────────────────────────────────────────────────────────────────────────
Moving at this branch: 530 due dates, 49 pickup deadlines, 2 van runs
────────────────────────────────────────────────────────────────────────────────
Reopens Mon 25 Jan, returns not spread                        ▒due   ░van █moved
Mon 25 Jan    566  ▒▒▒█████████████████████████████████████     36      0    530
Tue 26 Jan     50  ▒▒▒▒                                         50      0      0
Wed 27 Jan    160  ▒▒▒░░░░░░░░░                                 41    119      0
```

## Running it

    stet build
    tmp/main --sample tmp/demo            # makes up a county in a new folder, and opens it
    tmp/main tmp/demo                     # opens a folder again, at today's date
    tmp/main tmp/demo --date 2027-03-01   # or at another

To try it, press Down, Space, `]` and `c`, which closes Eastside for eight days. Then press `+` a few times to spread the returns, `l` to list the changes, and `e` and `y` to export them. `h` sets other hours, `x` removes an exception, `u` undoes, `?` lists all the keys and `q` quits.

## The folder

You supply four CSV files, each with a header row even if it lists nothing. Dates are written 2027-01-11. Other columns are ignored, and never reach an export. An id has to be unique at its branch.

| File | Columns |
|-|-|
| hours.csv | `branch`, and `mon` to `sun`, each `closed` or 24-hour times such as `9:30-17` |
| checkouts.csv | `id`, `branch`, `due` |
| vans.csv | `id`, `branch`, `date`, and `returns`, the number of returned books that the run brings there |
| pickups.csv | `id`, `branch`, `ready`, `van`, `deadline`, and the promised `open_days`. Fill in either `ready`, the day the book reached the shelf, or `van`, the id of the run that brings it |

The program never changes those. It saves exceptions.csv after every edit, and writes each export to a new file, from exports/changes-0001.csv on:

    kind,branch,id,was,now
    hours,Eastside,2027-01-13,09:00-17:00,closed
    van,Eastside,V1,2027-01-13,2027-01-20
    pickup,Eastside,P1,2027-01-13,2027-01-14
    due,Eastside,C3,2027-01-13,2027-01-14

`van` is a load that waits for a later run, and `extra_van` is one that needs a run of its own. **Copy an export to send it, and leave the file where it is.** It's how the program knows what people have been told, so it counts them in export-count.txt, and won't start while one is missing. If one is lost for good, get lists that already have its dates, and put a file with just the header row in its place.

If a newer list has a due date or a deadline earlier than it was exported, the exported date stands. Unless some export already moves it from the listed date, it's *disputed*: the program warns you as it starts, and `l` and the next export have a change whose `was` is the listed date.

If you rename a branch, rename it in exceptions.csv and every export too. The program won't start while one of them names a branch that isn't in hours.csv.

If a branch leaves, keep its row in hours.csv with all seven days `closed`, and take it out of the other lists and exceptions.csv. It's then off the screen and out of new exports, and its rows in old ones are skipped. At least one branch must still open. **Don't mark a renamed branch as having left,** since that forgets its exported dates.

In exceptions.csv, a row whose hours are `widen` or `narrow` is a press of `+` or `-` whose effect could change if an exception were removed. The order of the rows matters. Once hours have been exported, the program won't start without this file. To start again with no exceptions, leave just its header row, `branch,first,last,hours,spread`.

## What's proved

These hold for every preview that's made, whatever the lists and the exceptions. They start from the lists as they were read, and stop short of the screen and the files.
- No due date or van run moves earlier or lands on a closed day, and one that's on an open day doesn't move.
- Every reserved book has at least its promised open days, counted from its ready date or its van's new date. Its deadline is an open day, and never earlier than it was. Its van is looked up by the id that it names, in a table whose making is only tested.
- A day has the hours of the newest exception that covers it, or else the weekly pattern's.
- Removing a closure before an export leaves exactly the dates that the other edits alone would give, whatever was added, spread or removed in between, as long as none of those is refused. Turning keys into edits is only tested, and so is an undo or a restart in between.
- With spreading, no day is busier than the busiest would be with none, counting the vans' loads. Each day's total behind the chart is its due books plus those loads.
- A displaced book's day has at most one more return than any other day of its spread. Which days those are is only tested.
- The changes to export have every date and every day's hours that differ from what people were told, and every disputed date, from its listed date to its previewed one, and nothing else. Their order, and that none is repeated, are only tested.

And these hold as the program runs:
- An export makes the previewed dates the ones that people have been told, and leaves none disputed. No edit or undo afterwards brings one forward. That needs each id to be unique, and refusing a repeated id is only tested.
- Once an export has been read back and applied, no due date or deadline that it names is earlier than it says, whatever the lists had. A van run only moves if it's still on the day that the export started from. Nothing else moves, and nothing moves earlier. Matching an export's rows to their branch is only tested, and so is the warning about disputed dates.
- If a list has a due date or a deadline earlier than people were told, then one of the exports that were applied, or else a pending change, takes it from that listed date to a later one. That every export is read and applied at the start is only tested.
- Every edit and undo marks the exceptions as needing to be saved. The save itself is only tested.
- The check at the start only passes if every export up to the newest that's listed or counted is there. Listing and counting them are only tested.

Two things are checked on every call: books that are packed again for overlapping spreads are only used if the busiest day is quieter, and each moved date that's listed, or read from an export, has to be later than it was.

## What's only tested

Reading and writing the files, working out weekdays, the keys and the screen, which run a delayed load takes, and that an edit isn't refused needlessly. So is how far a spread goes, and that it leaves the busiest day as quiet as it can be, so that one more `+` never makes it busier. That's the branch's busiest day of all, and not each reopening. Of exports, it's only tested that the file has the changes, that its dates stay put after a restart, that a crash or a failing disk can't leave part of one, and that after a disk error the screen agrees with the next run or says to start again. Branches that have left are only tested, and so is that a new name stops the program until it's in every file.

Random sessions at the keyboard, on three branches, are compared with a plain model of the rules. They select, close, open, remove, widen, narrow, undo, export, and restart on newer lists, some of which have lost exported dates. A script closes 50 branches with 500,000 checkouts for a year, and then corrects lists that have lost every exported date. Each step of that takes about half a second or less.

Nothing notices rows that are deleted from an export by hand, a renamed branch whose old name is still in hours.csv, open or marked as having left, or the loss of the newest export if export-count.txt is lost too or hasn't counted it yet.
