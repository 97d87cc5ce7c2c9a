# Library closures and due dates

This is a full-screen terminal program for a county library's circulation supervisor. When a branch has to close, she edits its opening hours in a grid of branches against days. The screen shows which due dates, pickup deadlines and van runs move, and how many books will come back on reopening day. She can spread those returns over several days, and then export the changes so that people can be told.

## Closing a branch

These commands build the program, make up a county in a new folder, and open it:

    stet build
    tmp/main --sample tmp/demo --date 2027-01-11

Press Down to go to Eastside, Space to start a selection, `]` to stretch it by a week, and `c` to close those eight days. A terminal of 80 columns by 24 rows then shows this:

```text
Library closures and due dates  ? help                     340 changes to export
Jan 2027   Mon   Tue   Wed   Thu   Fri   Sat   Sun   Mon   Tue   Wed   Thu
           11    12    13    14    15    16    17    18    19    20    21
Central   9-20  9-20  9-20  9-20  9-18  9-17  13-17 9-20  9-20  9-20  9-20
Eastside  shut  shut  shut  shut  shut  shut  shut  shut  10-18 10-20 10-18
Mill Road   ·   10-18 10-18 12-20 10-18 9-13*   ·     ·   10-18 10-18 12-20
Oak Hill  10-17 10-17   ·   10-19 10-17 10-14   ·   10-17 10-17   ·   10-19
Riverbend   ·   13-18   ·   13-18   ·   9-13    ·     ·   13-18   ·   13-18
────────────────────────────────────────────────────────────────────────────────
Eastside, Mon 18 Jan 2027: closed (usually 10:00-18:00)
Exception: closed Mon 11 Jan to Mon 18 Jan
Moving at this branch: 279 due dates, 53 pickup deadlines, 1 van run
────────────────────────────────────────────────────────────────────────────────
Reopens Tue 19 Jan, returns not spread                        ▒due   ░van █moved
Tue 19 Jan    328  ▒▒▒▒▒▒██████████████████████████████████     49      0    279
Wed 20 Jan    139  ▒▒▒▒▒▒▒░░░░░░░░░░                            50     89      0
Thu 21 Jan     44  ▒▒▒▒▒▒                                       44      0      0
Fri 22 Jan     32  ▒▒▒▒                                         32      0      0
Sat 23 Jan     40  ▒▒▒▒▒                                        40      0      0
Mon 25 Jan     46  ▒▒▒▒▒▒                                       46      0      0
Tue 26 Jan     42  ▒▒▒▒▒▒                                       42      0      0
Wed 27 Jan     80  ▒▒▒▒▒▒░░░░                                   44     36      0

space select  c close  h hours  x remove  + spread  l list  e export  q quit
```

Eastside reopens on Tuesday the 19th to 328 returns. Press `+` three times to spread them, and the 19th to the 22nd have 135, 139, 135 and 134. Press `l` to list the changes, and then `e` and `y` to export them to tmp/demo/exports/changes-0001.csv. Exported dates are final. If you remove the closure afterwards, the branch reopens and those dates stay.

A closure is one kind of *exception* to the weekly hours, and `h` makes the other kind, which sets different hours. An exception is a *draft* until it's exported. `x` removes the top exception, `u` undoes an edit, `?` lists all the keys and `q` quits. Your exceptions are saved as you make them.

`--sample` only fills a new or empty folder. To open a folder again, leave it out:

    tmp/main tmp/demo                     # at today's date
    tmp/main tmp/demo --date 2027-01-11   # or at another

## The four lists

For a real county, put these four CSV files in a folder. The program never changes them.

| File | Columns |
|-|-|
| hours.csv | `branch`, and `mon` to `sun`, each `closed` or 24-hour times such as `9:30-17` |
| checkouts.csv | `id`, `branch` and `due` |
| vans.csv | `id`, `branch`, `date`, and `returns`, the number of returned books that the run brings there |
| pickups.csv | `id`, `branch`, `ready`, `van`, `deadline`, and the promised `open_days`. Fill in either `ready`, the day the book reached the shelf, or `van`, the id of the run that brings it |

Each file must be UTF-8, and needs a header row even if it lists nothing. Dates are written 2027-01-11. Other columns are ignored and never reach an export, but no two columns may share a name, even with different capitals. An id has to be unique at its branch, and mustn't be used again for another record. A mistake in any file stops the program from starting, with a message that names the file and the line.

To change a branch's weekly hours, edit hours.csv.

## Exports

Each export is a new file, from exports/changes-0001.csv on, with rows like these:

    kind,branch,id,was,now
    hours,Eastside,2027-01-11,10:00-18:00,closed
    van,Eastside,V3752,2027-01-13,2027-01-20
    pickup,Eastside,P3753,2027-01-19,2027-01-26
    due,Eastside,C3636,2027-01-11,2027-01-22

A `van` row is a load that waits for a later run, and an `extra_van` row is one that needs a run of its own.

**Copy an export to send it, and leave the file where it is.** It's how the program knows what people have been told. The program counts the exports in export-count.txt, and won't start while one is missing.

## Reopening early

If repairs end early, **put the cursor on today and press `x`,** and then export. The closure now ends yesterday, and keeps its first day, host and spread, so the days that have passed don't count as open days for pickup. Today is the `--date`, or else the date when the program started.

`x` does that whenever the cursor is on today or later, and removing the closure would open a past day that was last exported as closed. It never makes a closure longer. Each selected branch is judged by itself, and `u` undoes them all. To remove a closure that never happened, press `x` on one of its past days.

## Hosting reserved books

Press `n` on a closure to choose a *host*, another branch that takes its reserved books. The host is part of that closure, and is removed with it. **To start hosting partway, close the remaining days again,** and give that closure the host.

A book's *wait* starts on its ready date, or its van's date before any pending change, and ends on the deadline that it would get with no hosts. It's sent on the first day of its wait when its branch's top exception is a closure whose host is open. It reaches the host's shelf that day and gets all its promised open days afresh, by the host's hours, and its deadline never comes forward. Due dates, van runs, spreads and the chart aren't affected.

A book stays if there's no such day, or if another branch lists a pickup with its id. It's only ever sent once, so it waits out its host's own closures. Below the grid, each branch shows how many books it will send and receive, and how many stay because of their ids.

An export that sends books has a sixth column, `to`, which is blank except on a `transfer`. There, `was` is the start of the book's wait and `now` is the day it's sent. A new deadline is the old branch's row in that export, and the host's in later ones:

    kind,branch,id,was,now,to
    transfer,Eastside,P1,2027-01-11,2027-01-13,Central
    pickup,Eastside,P1,2027-01-13,2027-01-15,

Once it's exported, the book is the host's, whatever becomes of the closure. A newer pickups.csv may have it under either branch, but not under both, and not at all once its host has left. It's ready on the day it was sent, unless the list gives a later `ready`, or a later van of the host's.

## Exporting one branch

In the export dialog, `y` exports everything. `b` exports only the branch under the grid's cursor, whatever is selected, and from `l` too. The dialog names that branch and counts its changes. The file is the next numbered export, with just the rows that `y` would write for that `branch`, so a transfer goes with the branch that sends the book. The other branches' changes stay pending, also after a restart, and their exceptions are still drafts that you can spread or remove.

If the branch has no changes, `b` says so and changes nothing. **It also refuses if one of the branch's reserved books depends on a draft closure at its host,** since removing that draft could no longer restore the book's place and dates. It names the book and the host. Export the host first, remove its draft, or use `y`.

## Looking after the folder

**A newer list can't bring an exported due date or deadline forward,** though it can make one later. If it has an earlier date, the exported one stands. Unless some export already moves the record from that listed date, the date is *disputed*. The program then warns you as it starts, and `l` and the branch's next export have a change whose `was` is the listed date.

**A newer list can rebook a van.** A run is settled by its newest exported row that has its listed day, as `was` or `now`, and by the later rows that move it on from there. Older rows don't count. If no row has that day, the list stands.

**If a file changes while the program is open, start it again.** Nothing is exported if a list, exceptions.csv or an old export differs from what the program last read or wrote, or if an export has come or gone. The screen names the file. Only the contents matter, so exporting works again if you put the file back as it was. Your edits are still saved, unless it's exceptions.csv that someone has changed, created or removed. That file is then left as it is, and the screen says that your edits aren't saved. Exceptions that can't be saved, for any reason, are printed on exit, and nothing is exported until they're saved.

**If the folder is moved while the program is open,** saving and exporting fail, say so and create nothing, even if another folder has taken its name. They work again once it's back.

**If an export is lost for good,** get lists that already have its dates, and put a file with just the header row in its place. List each book that it sent under its host, ready on the day that it was sent. Otherwise the book can lose open days, or be sent a second time.

**If you rename a branch,** rename it in the lists, exceptions.csv and every export, including their `host` and `to` columns. The program won't start while one of them names a branch that isn't in hours.csv.

**If a branch leaves,** keep its row in hours.csv with all seven days `closed`. Take it out of the other lists and exceptions.csv, since the program won't start while they name it. It's then off the screen and out of new exports, and its rows in old ones are skipped, except for those of books that it sent to a host. At least one branch must still open.

**If you edit exceptions.csv by hand,** keep the order of its rows. Its `host` column is only written if a closure has a host, and has to name another branch that hasn't left. A row whose hours are `widen` or `narrow` is a press of `+` or `-` whose effect could change if an exception were removed. Once hours have been exported, the program won't start without this file. To start again with no exceptions, leave just its header row, `branch,first,last,hours,spread`.

## What's proved

`stet prove` proves these of the dates that the program works out, for every preview that it makes:
- No due date or van run moves earlier or lands on a closed day, and one that's on an open day doesn't move.
- Every reserved book has at least its promised open days, by the present hours of the branch where it ends up. They're counted from its ready date, its van's new date or the day it's sent. Its deadline is the first open day that gives them and isn't earlier than it was.
- A reserved book is sent on the first day of its wait that a host can take it. It stays if there's no such day, or if it's known to have been sent before or to share its id.
- A day has the hours of the newest exception that covers it, or else the weekly pattern's.
- If you remove a closure before any export, every book at every branch has the place and dates that your other edits alone would give it, as long as none of those edits is refused.
- Spreading never makes a branch's busiest day busier than it would be with no spreading. A day's total, here and for the chart, is its due books plus the vans' loads.
- A displaced book's day has at most one more return than any other day of its spread.
- The changes to export have every sent book, every date and every day's hours that differ from what people were told, and every disputed date, from its listed date to its previewed one. They have nothing else.

It proves these of what the program remembers as it runs. The first three need each id to be unique at its branch.
- After a branch is exported, its previewed places and dates count as what people have been told, and none of them is disputed.
- No later edit or undo makes one of those dates earlier, or takes a sent book from its host.
- Exporting one branch leaves every other with just the exceptions and the pending changes that it had, even a host that it sends books to.
- Exporting one branch makes rows only of that branch's changes, and under its name.
- No export, edit or undo loses, adds or repeats a reserved book, anywhere in the county. Each is at just one branch, and every branch keeps its books in the order of pickups.csv.
- With the cursor on today or later, `x` never opens a past day that was last exported as closed.
- Whatever changes the exceptions marks them as needing to be saved.
- An export is only written once the check for changed files or a missing folder has passed.

It proves these of the old exports' rows, which are applied to the lists at each start:
- The check for missing exports fails if there's a gap in their numbers, or if there are fewer than were counted.
- Once an export is applied, no due date or deadline that it names is earlier than it says, whatever the lists had. It moves no other due date or deadline, and it moves none earlier.
- A van run that's listed on its newest row's `was` or `now` is taken to be on that `now`. Exports only move a run later, and only if one of its rows starts from its listed day.
- If a list has a due date or a deadline earlier than people were told, then an old export, or else a pending change, takes it from that listed date to a later one.

Two things are checked on every call. Books that are packed again for overlapping spreads are only used if the busiest day is quieter. Each moved date that's listed, or read from an export, has to be later than it was.

## What's only tested

`stet test --scripts` tests the rest, and none of it is proved:
- **Reading the lists** is only tested. That includes working out weekdays, reading every row, refusing a repeated id, finding a book's van, and recognizing a book that was sent before or shares its id.
- **The keys and the screen** are only tested. That includes turning keys into edits, choosing the branch for `b`, showing the dates, and not refusing an edit needlessly.
- **Which days a spread has** is only tested. So is that it leaves the branch's busiest day of all as quiet as it can be, so that one more `+` never makes that day busier.
- **Which run a delayed load takes** is only tested, and so is that hosts don't affect due dates or vans.
- **Removing a closure after an undo, a restart or another branch's export** is only tested, and so is when `b` refuses.
- **Where a closure ends when you reopen early** is only tested, and so is that it keeps its host and spread.
- **Writing the files** is only tested. An export has the changes, in order and with none repeated. A crash or a failing disk can't leave part of one, and after a disk error the screen agrees with the next run or says to start again.
- **What a restart makes of the files** is only tested. It finds and reads every export, matches each row to its branch or to a sent book's host, finds a van's newest row and follows its older ones, warns of disputed dates, and shows the same dates and pending changes as before.
- **Noticing changed files** is only tested, and so is that someone else's exceptions.csv isn't overwritten.
- **Branches that leave or are renamed** are only tested.

Besides tests of single cases, random sessions at the keyboard are compared with a plain model of the rules, on three branches. They make every kind of edit and export, and restart on newer lists, some of which have lost exported dates, rebook vans or have sent books under their hosts. A script also takes 50 branches with 500,000 checkouts through a year's closure, lost dates, hosting, `b` and reopening early. There, each start takes up to three seconds, and each other step about one or less.

## Known limits

These can cost a reader days, or give people a wrong date or place, with no warning:
- New weekly hours count for past days too, so a waiting book can be credited with days when its branch wasn't open. Close those past days by hand.
- A van's load that was exported as waiting for a later run doesn't follow that run if it's rebooked, and nor do its books' deadlines. List the load's own run on the new day as well.
- A loan that's listed at another branch than the one it was exported for loses its exported date. Give it that date in the new list.
- A newer list can send a book on a day that's past, as when its id is no longer shared or its host gains a weekday. Set a closure's host to "No host" once it's over.
- Once a book has been sent, any pickup with its id at either branch is taken for that book, or for the newest such book if there are several. The host's rows from before the transfer don't count for it. Keep pickup ids unique in the whole county, and never use one again.
- Pressing `c` on a hosted closure covers it with one that has no host, so its books are no longer sent. Press `u`, or give the new closure the host.
- A spread counts open days, so it jumps over a long closure, and some books can become due months later. Look at the chart's dates, and press `-` if it has.

`b` works out which of a host's exceptions are drafts from its pending hours, and `y` has none of these limits:
- `b` misses a host's draft closure that tells people nothing new, such as one that cancels a draft opening, so removing that closure afterwards won't restore a book that was sent. Remove it first, or use `y`.
- `b` can send a book to a host that's only open in a draft. Export the host first.
- `b` can refuse over a closure that was exported, if removing another exception has uncovered an older one. Export the host first, or use `y`.
- Two branches that host each other can each refuse `b`, and say to export the other first. Use `y`, or remove a draft.

The program can't notice these:
- Exported dates are forgotten if rows are deleted from an export between runs, or if the newest exports are lost while export-count.txt is lost too or hasn't counted them yet. Keep a backup of the whole folder.
- An export's rows go to the branch that has their name now. So their dates are forgotten if two branches swap names, or if a renamed branch's old name is still in hours.csv, open or marked as having left. Rename it in the exports too.
- A change to exceptions.csv in the instant that it's saved is overwritten. Quit before you edit it.

These stop the program or slow it down:
- A file that isn't UTF-8 stops the start, even if the odd byte is in an ignored column, and the message has no line. Save it as UTF-8.
- Two columns with one name stop the start, even if both are ignored. Rename or remove one.
- A copy in exports/ with a name such as changes-20270113.csv is taken for an export, so the program asks for those before it, which never existed. Keep copies in another folder.
- The program won't start if exports/ is a link to a folder elsewhere, and if exceptions.csv is a link, it can't save or export. Use a real folder and a real file.
- A listed date that would have to move past 9999-12-31 stops the start with its id, but no file or line. Search the lists for that id.
- A closure that's typed into exceptions.csv as lasting for thousands of years can make each start and each `+` take half a minute. Give it a nearer end, or mark the branch as having left.
