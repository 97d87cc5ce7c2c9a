# Notes

## Open questions
None.

## Rules that must always hold
1. My book is never due earlier than I was told, even if I was told by an earlier export, or my branch has a new name.
2. My book is never due on a day when the branch is closed.
3. My reserved book waits for all the open days I was promised, at the branch where it ends up, counted from when it really reaches the shelf, and its deadline never comes forward.
4. If I remove a closure before I export its branch, every book's place and dates, at every branch, are just what they would be had I never added it.
5. Spreading the returns only moves books that were due on a closed day, and never makes the busiest day busier.
6. The export holds exactly the changes that the screen showed me.
7. If a list has my date earlier than I was told, some export, past or pending, takes it from that listed date to a later one.
8. Once I'm told that my book goes to another branch, it stays there.
9. Exporting one branch writes no other branch's rows, and neither loses nor alters another's pending changes.
10. An export neither repeats nor reorders reserved books, anywhere in the county.
11. Reopening a branch early never opens a past day that people were told was closed.
12. Nothing is exported from files that had changed or gone by the time I pressed the key, and no one else's change to my exceptions is overwritten.
13. A van that's listed on the day that its newest export gave it stays there, unless that day is closed.

README.md's known limits say where these fall short. The owner has accepted three: exports that know a branch only by its name (rule 1), a pickup id that two branches use (rule 3), and how `b` finds a host's drafts (rule 4).

## Other rules
- Today's date only places the cursor, and decides whether `x` reopens early. A closure can be entered for past days, and an overdue book that was due on a closed day moves like any other.
- A list that already breaks a rule, such as a book due on a Sunday, shows as a change before any edit.
- New hours apply to every selected day, even one that's usually closed, and the dialog warns of that.
- An edit that would push a date past 9999-12-31 is refused.
- `+`, `-` and `n` only apply to the cursor's branch and day, even if more are selected, and `a` moves the cursor to the first branch. `=` does what `+` does.
- Undo stops at any export or a restart. A key that changes nothing isn't a step to undo, such as an idle `+` or `-`, choosing the present host again, or `x` on a closure that's already over.
- The day that a reserved book reaches the shelf counts as one of its open days, and so does a day with shortened hours.
- A van's load that finds the branch closed waits for its next listed run on an open day. If none is listed, an extra run is booked for the first open day.
- The chart assumes that each book comes back on its due date.
- A spread counts open days, starting with reopening day. Displaced books go to the quietest of them, unless another closure needs that room to keep the busiest day down. Vans, pickup deadlines and exported due dates aren't spread.
- Closures with no open day between them share a reopening, and the widest of their spreads applies. `+` widens the closure under the cursor, or else the newest, and `-` narrows the reopening whichever was widened.
- Once an exception is removed, each `+` and `-` pressed since it was added counts as it would have without it, even one that did nothing at the time. So a `+` on a day that's also a neighboring closure's reopening passes to that neighbor. If a closure ends early, each counts for the other closures as if that one had always been shorter.
- Only a day that an export's row closed makes `x` reopen early, and not one that's just closed by the weekly pattern.
- A closure's host takes books on any of its days, even one when the branch is usually closed. A branch with a blank name can't be a host. A book only counts as staying because of its id if it would otherwise be sent.
- A sent book's `van` has to be a run of the branch that it's listed under. If that's its host, the run's previewed date counts.
- A disputed record counts once in the warning, and is one change until it's exported, whatever is removed or undone. The preview, the spreads and the chart start from its latest exported date.
- `b` refuses if a host's draft closure moves one of the branch's deadlines, or delays or prevents a transfer. No other draft stops it, so if a host's draft opening is later removed, a book that was sent gets its open days there all the same. For this, a host's drafts are the oldest exception that gives a day its pending hours, and all that came after it. `b` closes the dialog whether or not it exports, and keeps the selection.
- If no branch has a change, `e` says so and opens no dialog.
- An export counts once its file is in exports/, even if the disk then reports an error, and the screen warns of that. A change to export-count.txt during a run never stops an export.
- From 80 columns up, `l` shows dates and ids of up to 15 characters whole, and cuts branch names to make room. An id that doesn't fit keeps its end.
- One copy of the program can have a folder open at a time.
