# Library closures and due dates

A full-screen terminal program for a county library's circulation supervisor. She edits opening hours in a grid of branches against days, and sees which due dates, pickup deadlines and van runs move, and how many books will come back on reopening day. She can spread those returns over several days, have a neighbor host the reserved books, and export the changes.

```text
Jan 2027   Wed   Thu   Fri   Sat   Sun   Mon   Tue   Wed   Thu   Fri   Sat
           13    14    15    16    17    18    19    20    21    22    23
Central   9-20  9-20  9-18  9-17  13-17 9-20  9-20  9-20  9-20  9-18  9-17
Eastside  shut  shut  shut  shut  shut  shut  shut  shut  shut  shut  shut
────────────────────────────────────────────────────────────────────────────────
Moving at this branch: 530 due dates, 49 pickup deadlines, 2 van runs
────────────────────────────────────────────────────────────────────────────────
Reopens Mon 25 Jan, returns not spread                        ▒due   ░van █moved
Mon 25 Jan    566  ▒▒▒█████████████████████████████████████     36      0    530
Tue 26 Jan     50  ▒▒▒▒                                         50      0      0
Wed 27 Jan    160  ▒▒▒░░░░░░░░░                                 41    119      0
```

## Running it

    stet build
    tmp/main --sample tmp/demo            # makes up a county in a new folder, and opens it
    tmp/main tmp/demo                     # opens a folder again, at today's date
    tmp/main tmp/demo --date 2027-03-01   # or at another

To try it, press Down, Space, `]` and `c`, which closes Eastside for eight days. Then press `+` a few times to spread the returns, `l` to list the changes, and `e` and `y` to export them, or `e` and `b` for just that branch's. `n` chooses a host, `h` sets other hours, `x` removes an exception, `u` undoes, `?` lists all the keys and `q` quits.

## Reopening early

If repairs end early, **put the cursor on today and press `x`,** and then export. The closure now ends yesterday, and keeps its first day, host and spread, so the days that have passed don't count as open days for pickup. Today is the `--date`, or else the date when the program started.

`x` does that whenever the cursor is on today or later, and removing the closure would open a past day that was last exported as closed. It never makes a closure longer. Each selected branch is judged by itself, and `u` undoes them all. To remove a closure that never happened, press `x` on one of its past days.

## Hosting reserved books

Press `n` on a closure to choose a *host*, another branch that takes its reserved books. The host is part of that closure, and is removed with it. **To start hosting partway, close the remaining days again,** and give that closure the host.

A book's *wait* starts on its ready date, or its van's date before any pending change, and ends on the deadline that it would get with no hosts. It's sent on the first day of its wait when its branch's top exception is a closure whose host is open. It reaches the host's shelf that day and gets all its promised open days afresh, by the host's hours, and its deadline never comes forward. Due dates, van runs, spreads and the chart aren't affected.

A book stays if there's no such day, or if another branch lists a pickup with its id. It's only ever sent once, so it waits out its host's own closures. Below the grid, each branch shows how many books it will send and receive, and how many stay because of their ids.

Once it's exported, the book is the host's, whatever becomes of the closure. A newer pickups.csv may have it under either branch, but not under both, and not at all once its host has left. It's ready on the day it was sent, unless the list gives a later `ready`, or a later van of the host's.

## Exporting one branch

In the export dialog, `y` exports everything, and `b` only the branch under the grid's cursor, whatever is selected, and from `l` too. The dialog names that branch and counts its changes. The file is the next numbered export, with just the rows that `y` would write with that `branch`, so a transfer goes with the branch that sends the book. Undo stops there. The other branches' changes stay pending, also after a restart, and their exceptions are still drafts that you can spread or remove.

If the branch has no changes, `b` says so and changes nothing. **It also refuses if one of the branch's reserved books depends on a draft closure at its host,** since removing that draft could no longer restore the book's place and dates. It names the book and the host. Export the host first, remove its draft, or use `y`.

## The folder

You supply four CSV files, each with a header row even if it lists nothing. Dates are written 2027-01-11. Other columns are ignored, and never reach an export. An id has to be unique at its branch.

| File | Columns |
|-|-|
| hours.csv | `branch`, and `mon` to `sun`, each `closed` or 24-hour times such as `9:30-17` |
| checkouts.csv | `id`, `branch`, `due` |
| vans.csv | `id`, `branch`, `date`, and `returns`, the number of returned books that the run brings there |
| pickups.csv | `id`, `branch`, `ready`, `van`, `deadline`, and the promised `open_days`. Fill in either `ready`, the day the book reached the shelf, or `van`, the id of the run that brings it |

The program never changes those. It saves exceptions.csv after every edit, and writes each export to a new file, from exports/changes-0001.csv on:

    kind,branch,id,was,now
    hours,Eastside,2027-01-13,09:00-17:00,closed
    van,Eastside,V1,2027-01-13,2027-01-20
    pickup,Eastside,P1,2027-01-13,2027-01-14
    due,Eastside,C3,2027-01-13,2027-01-14

`van` is a load that waits for a later run, and `extra_van` is one that needs a run of its own. An export that sends books has a sixth column, `to`, which is blank except on a `transfer`. There, `was` is the start of the book's wait and `now` is the day it's sent. A new deadline is the old branch's row in that export, and the host's in later ones:

    kind,branch,id,was,now,to
    transfer,Eastside,P1,2027-01-11,2027-01-13,Central
    pickup,Eastside,P1,2027-01-13,2027-01-15,

**Copy an export to send it, and leave the file where it is.** It's how the program knows what people have been told, so it counts them in export-count.txt, and won't start while one is missing. If one is lost for good, get lists that already have its dates, and put a file with just the header row in its place.

**If a file changes while the program is open, start it again.** Neither `y` nor `b` exports if a list, exceptions.csv or an old export differs from what the program last read or wrote, or if an export has come or gone. It names the file, and changes nothing. Rewriting a file with the same contents doesn't count. Your edits are still saved, unless it's exceptions.csv that someone has changed, created or removed. That's left as it is, the screen says that your edits aren't saved, and your exceptions are printed on exit.

While the folder is no longer at the path that you gave, saving and exporting fail, say so and create nothing, even if another folder has taken its name. They work again once it's back.

If a newer list has a due date or a deadline earlier than it was exported, the exported date stands. Unless some export already moves it from the listed date, it's *disputed*: the program warns you as it starts, and `l` and its branch's next export have a change whose `was` is the listed date.

A van run is settled by its newest exported row that has its listed day, as `was` or `now`, and by the later rows that move it on from there. Older rows don't count. If no row has that day, the list stands.

If you rename a branch, rename it in exceptions.csv and every export too, including their `host` and `to` columns. The program won't start while one of them names a branch that isn't in hours.csv.

If a branch leaves, keep its row in hours.csv with all seven days `closed`, and take it out of the other lists and exceptions.csv. It's then off the screen and out of new exports, and its rows in old ones are skipped, except for those of books that it sent to a host. At least one branch must still open. **Don't mark a renamed branch as having left,** since that forgets its exported dates.

In exceptions.csv, the `host` column is only written if a closure has one, and has to name another branch that hasn't left. A row whose hours are `widen` or `narrow` is a press of `+` or `-` whose effect could change if an exception were removed. The order of the rows matters. Once hours have been exported, the program won't start without this file. To start again with no exceptions, leave just its header row, `branch,first,last,hours,spread`.

## What's proved

These hold for every preview that's made, whatever the lists and the exceptions. They're about the dates that the program works out. Reading the lists, and showing or writing those dates, are only tested.
- No due date or van run moves earlier or lands on a closed day, and one that's on an open day doesn't move.
- Every reserved book has at least its promised open days, by the present hours of the branch where it ends up. They're counted from its ready date, its van's new date or the day it's sent. Its deadline is the first open day that gives them and isn't earlier than it was. Finding its van is only tested.
- A reserved book is sent on the first day of its wait that a host can take it. It stays if there's no such day, if it was sent before, or if another branch lists its id. Recognizing those last two from the files is only tested.
- A day has the hours of the newest exception that covers it, or else the weekly pattern's.
- If you remove a closure before any export, every book at every branch has the place and dates that your other edits alone would give it, as long as none of those edits is refused. Turning keys into edits is only tested, and so is an undo or a restart in between. Exporting another branch in between isn't proved safe. `b` can miss a host's draft closure that tells people nothing new, such as one that cancels a draft opening, and removing it then won't restore a book that was sent.
- Spreading never makes a branch's busiest day busier than it would be with no spreading. A day's total, here and for the chart, is its due books plus the vans' loads.
- A displaced book's day has at most one more return than any other day of its spread. Which days those are is only tested.
- The changes to export have every sent book, every date and every day's hours that differ from what people were told, and every disputed date, from its listed date to its previewed one, and nothing else. Their order, and that none is repeated, are only tested.

The next rules are about what the program remembers as it runs. That the files say the same is only tested. The first three need each id to be unique at its branch, and refusing a repeated id is only tested too.
- After a branch is exported, its previewed places and dates count as what people have been told, and none of them is disputed.
- No later edit or undo makes one of those dates earlier, or takes a sent book from its host.
- Exporting one branch leaves every other with just the exceptions and the pending changes that it had, even a host that it sends books to. The changes' order, and that they're the same after a restart, are only tested.
- Exporting one branch makes rows only of that branch's changes, and under its name. Choosing the branch by the cursor is only tested.
- No export, edit or undo loses, adds or repeats a reserved book, anywhere in the county. Each is at just one branch, and every branch keeps its books in the order of pickups.csv. It's only tested that every row of pickups.csv is read, and that an export's own rows are in order, with none repeated.
- With the cursor on today or later, `x` never opens a past day that was last exported as closed. That the closure then ends yesterday, with its host and spread, is only tested.
- Every edit and undo marks the exceptions as needing to be saved.
- An export is only written once the check for changed files or a missing folder has passed. What that check notices is only tested, and so is that someone else's exceptions.csv isn't overwritten.

At each start, the program applies the old exports to the lists, oldest first. It's only tested that it finds and reads them all, matches each row to its branch or to a sent book's host, and warns of disputed dates. These are proved:
- The check for missing exports fails if there's a gap in their numbers, or if there are fewer than were counted.
- Once an export is applied, no due date or deadline that it names is earlier than it says, whatever the lists had. It moves nothing that it doesn't name, and moves nothing earlier.
- A van run that's listed on its newest row's `was` or `now` is taken to be on that `now`. Exports only move a run later, and only if one of its rows starts from its listed day. Where a run ends up otherwise, and finding its rows, are only tested.
- If a list has a due date or a deadline earlier than people were told, then an old export, or else a pending change, takes it from that listed date to a later one.

Two things are checked on every call: books that are packed again for overlapping spreads are only used if the busiest day is quieter, and each moved date that's listed, or read from an export, has to be later than it was.

## What's only tested

Reading and writing the files, working out weekdays, the keys and the screen, which run a delayed load takes, that hosts don't affect due dates or vans, and that an edit isn't refused needlessly. So is how far a spread goes, and that it leaves the busiest day as quiet as it can be, so that one more `+` never makes it busier. That's the branch's busiest day of all, and not each reopening. Of exports, it's only tested that the file has the changes, that its dates stay put after a restart, that a crash or a failing disk can't leave part of one, and that after a disk error the screen agrees with the next run or says to start again. When `b` refuses is only tested. Branches that have left are only tested, and so is that a new name stops the program until it's in every file.

Random sessions at the keyboard, on three branches, are compared with a plain model of the rules. They select, close, open, remove, reopen early, widen, narrow, choose hosts, undo, export one branch or all, and restart on newer lists, some of which have lost exported dates, rebook vans or have sent books under their hosts. A script closes 50 branches with 500,000 checkouts for a year, corrects lists that have lost every exported date, sends 49,000 reserved books to one host, exports 600,000 changes of one branch, and reopens them all early. Each start takes up to two seconds, and each other step about one or less.

Nothing notices a change to exceptions.csv in the instant that it's saved, rows that are deleted from an export between runs, a renamed branch whose old name is still in hours.csv, open or marked as having left, or the loss of the newest export if export-count.txt is lost too or hasn't counted it yet.

Two branches that use one pickup id at different times can have their books confused. Only a pickup that's listed now makes a book stay, and the host's rows from before a transfer are another book's, and don't count. But once a book has been sent, any pickup with its id at either branch is taken for that book, or for the newest such book if there are several. Pickup ids that are unique in the whole county rule that out.
