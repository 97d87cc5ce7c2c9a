# Notes

## Open questions
None.

## Rules that must always hold
1. My book is never due earlier than I was told, even if I was told by an earlier export, or my branch has a new name.
2. My book is never due on a day when the branch is closed.
3. My reserved book waits for all the open days I was promised, at the branch where it ends up, counted from when it really reaches the shelf, and its deadline never comes forward.
4. If I remove a closure before I export its branch, every book's place and dates, at every branch, are just what they would be had I never added it.
5. Spreading the returns only moves books that were due on a closed day, and never makes the busiest day busier.
6. The export holds exactly the changes that the screen showed me.
7. If a list has my date earlier than I was told, some export, past or pending, takes it from that listed date to a later one.
8. Once I'm told that my book goes to another branch, it stays there.
9. Exporting one branch writes no other branch's rows.
10. Exporting one branch neither loses nor alters another's pending changes.
11. An export neither repeats nor reorders reserved books, anywhere in the county.
12. Reopening a branch early never opens a past day that people were told was closed.
13. Nothing is exported from files that had changed or gone by the time I pressed the key, and no one else's change to my exceptions is overwritten.
14. A van that's listed on the day that its newest export gave it stays there, unless that day is closed.

## Other rules
- Today's date only places the cursor, and decides whether `x` reopens early. It doesn't change at midnight. A closure can be entered for past days, and an overdue book that was due on a closed day moves like any other.
- A list that already breaks a rule, such as a book due on a Sunday, shows as a change before any edit.
- A newer list can't bring an exported due date or deadline forward, even as a correction. A later date wins, and so does a date for a van that none of its exported rows has.
- A due date or deadline is *disputed* if the list has it earlier than the latest date exported for that record, and none of that record's exported rows has the listed date as its `was`. The warning at the start counts each such record once, and the "next export" that it promises is the next that includes the record's branch.
- A disputed record is one change, from the listed date to the previewed one, until it's exported. The preview, the spreads and the chart start from its exported date, and no removal or undo drops the change.
- If a closure is removed after export, the branch reopens and the exported dates stay.
- Only a day that an export's row closed makes `x` reopen early, and not one that's just closed by the weekly pattern. A selected closure that's already over stays as it is, which isn't a step to undo.
- A closure that ends early keeps the spread that it has then. For other closures, each `+` and `-` counts as if that one had always been shorter.
- The day that a reserved book reaches the shelf counts as one of its open days, and so does a day with shortened hours.
- A van's load that finds the branch closed waits for its next listed run on an open day. If none is listed, an extra run is booked for the first open day.
- A pickup deadline moves to the first day that keeps the promise, and spreading doesn't affect it.
- The chart assumes that each book comes back on its due date, and adds what the vans bring that day.
- A spread counts open days, starting with reopening day. Displaced books go to the quietest of them, unless another closure needs that room to keep the busiest day down. Vans aren't spread.
- Closures with no open day between them share a reopening, and the widest of their spreads applies. `+` widens the closure under the cursor, or else the newest, and `-` narrows the reopening whichever was widened.
- A spread outlives its closure, as rule 4 says: once an exception is removed, each `+` and `-` pressed since it was added counts as it would have without it, even one that did nothing at the time. So a `+` on a day that's also a neighboring closure's reopening passes to that neighbor.
- `+` and `-` only apply to the cursor's branch, even if several are selected, and `a` moves the cursor to the first branch.
- `n` only applies to the cursor's branch and day, even if more are selected. Choosing the present host again isn't a step to undo. A branch with a blank name can't be a host, since a blank in exceptions.csv means that there's none.
- A closure's host takes books on any of its days, even one when the branch is usually closed.
- A book only counts as staying because of its id if it would otherwise be sent.
- After its export, a sent book comes among its host's pickups in the order of pickups.csv.
- A sent book's `van` has to be a run of the branch that it's listed under. The old branch's run no longer matters to it. With the host's, it's ready on the day that it was sent or the run's previewed date, whichever is later.
- Exported due dates can't be spread afterwards, and undo stops at an export or a restart.
- `b` closes the export dialog whether or not it exports, and keeps the selection. If no branch has a change, `e` says so and opens no dialog.
- `b` refuses if a host's draft closure moves one of the branch's deadlines, or delays or prevents a transfer. A draft that makes no difference to the branch's rows doesn't stop it.
- A host's draft opening doesn't stop `b`. If the opening is later removed, a book that was sent stays with the host, and gets its open days there.
- A host's drafts are the oldest exception that gives a day its pending hours, and all that came after it. An earlier closure counts as exported, even if it was just entered, and an exported exception counts as a draft again if removing another uncovers it. The owner accepts that limit on rule 4.
- From 80 columns up, `l` shows dates and ids of up to 15 characters whole, and cuts branch names to make room. An id that doesn't fit keeps its end.
- New hours apply to every selected day, even one that's usually closed. The dialog warns of that.
- The weekly pattern is edited in hours.csv. A branch whose seven days are all `closed` has left, and at least one branch must still open.
- A branch that has left isn't on the screen or in any new export, and its rows in old exports are skipped, except for those of books that it sent to a host. A checkout, van, pickup or exception that names it is a mistake, and so is a pickup that was sent to it.
- Exports know a branch by its name. One that names a branch that isn't in hours.csv stops the program from starting, since it can't tell a new name from a branch that has left.
- An export's rows go to the branch that has their name now. So if two branches swap names, or a new name is added as a second row, the exports have to be renamed too, or their dates are forgotten without a word. The owner accepts that limit on rule 1.
- The lists and the exports are plain CSV, and each record needs an id that isn't used again for another.
- Exports have no checksum, so rows that are deleted from one are forgotten.
- A mistake in any file stops the program from starting, with the file and the line. An edit that would push a date past 9999-12-31 is refused.
- One copy of the program can have a folder open at a time.
- Exceptions that can't be saved are printed on exit, and nothing is exported until they're saved.
- A changed file that's put back as it was no longer stops a save or an export. A change to export-count.txt never does.
- An export counts once its file is in exports/, even if the disk then reports an error. The screen warns of that.
