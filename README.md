# Library closures and due dates

A full-screen terminal program for a county library's circulation supervisor. She edits opening hours in a grid of branches against days, and sees which due dates, pickup deadlines and van runs move, and how many books will come back on reopening day. She can spread those returns over several days, and export the changes.

```text
Jan 2027   Wed   Thu   Fri   Sat   Sun   Mon   Tue   Wed   Thu   Fri   Sat
           13    14    15    16    17    18    19    20    21    22    23
Central   9-20  9-20  9-18  9-17  13-17 9-20  9-20  9-20  9-20  9-18  9-17
Eastside  shut  shut  shut  shut  shut  shut  shut  shut  shut  shut  shut
────────────────────────────────────────────────────────────────────────────────
Moving at this branch: 530 due dates, 49 pickup deadlines, 2 van runs
────────────────────────────────────────────────────────────────────────────────
Reopens Mon 25 Jan, returns not spread                        ▒due   ░van █moved
Mon 25 Jan    566  ▒▒▒█████████████████████████████████████     36      0    530
Tue 26 Jan     50  ▒▒▒▒                                         50      0      0
Wed 27 Jan    160  ▒▒▒░░░░░░░░░                                 41    119      0
```

## Running it

    stet build
    tmp/main --sample tmp/demo            # makes up a county in a new folder, and opens it
    tmp/main tmp/demo                     # opens a folder again, at today's date
    tmp/main tmp/demo --date 2027-03-01   # or at another

To try it, press Down, Space, `]` and `c`, which closes Eastside for eight days. Then press `+` a few times to spread the returns, `l` to list the changes, and `e` and `y` to export them. `h` sets other hours, `x` removes an exception, `u` undoes, `?` lists all the keys and `q` quits.

## The folder

You supply four CSV files, each with a header row. Dates are written 2027-01-11. Other columns are ignored, and never reach an export. An id has to be unique at its branch.

| File | Columns |
|-|-|
| hours.csv | `branch`, and `mon` to `sun`, each `closed` or 24-hour times such as `9:30-17` |
| checkouts.csv | `id`, `branch`, `due` |
| vans.csv | `id`, `branch`, `date`, and `returns`, the number of returned books that the run brings there |
| pickups.csv | `id`, `branch`, `ready`, `van`, `deadline`, and the promised `open_days`. Fill in either `ready`, the day the book reached the shelf, or `van`, the id of the run that brings it |

The program never changes those. It saves exceptions.csv after every edit, and writes each export to a new file, from exports/changes-0001.csv on:

    kind,branch,id,was,now
    hours,Eastside,2027-01-13,09:00-17:00,closed
    van,Eastside,V1,2027-01-13,2027-01-20
    pickup,Eastside,P1,2027-01-13,2027-01-14
    due,Eastside,C3,2027-01-13,2027-01-14

`van` is a load that waits for a later run, and `extra_van` is one that needs a run of its own. **Copy an export to send it, and leave the file where it is.** It's how the program knows what people have been told.

## What's proved

These hold for every preview that's made, whatever the lists and the exceptions:
- No due date or van run moves earlier or lands on a closed day, and one that's on an open day doesn't move.
- Every reserved book has at least its promised open days, counted from its ready date or its van's new date. Its deadline is an open day, and never earlier than it was.
- The dates depend only on the lists and the exceptions as they now are. Removing a closure restores exactly the dates from before it, and if an exception was added after it, the dates that this alone would give.
- A day has the hours of the newest exception that covers it, or else the weekly pattern's.
- Spreading never makes the busiest day busier. Adding up the vans' loads for that is only tested.

## What's only tested

Reading the files, working out weekdays, the keys and the screen, which run a delayed load takes, how far and how evenly a spread goes, and that an edit isn't refused needlessly. So is everything about exports: that one matches the screen, that its dates stay put afterwards, and that a crash or a failing disk can't leave part of one.

Random sessions at the keyboard are compared with a plain model of the rules. A script closes 50 branches with 500,000 checkouts for a year, and each step of that takes about half a second or less.
