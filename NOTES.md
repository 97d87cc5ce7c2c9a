# Notes

## Open questions
- **What format does the circulation system give and take?** The spec names none. The program reads and writes plain CSV, and each record needs an id that isn't used again for another.
- **What happens when a closure is removed after export?** The spec only says what happens before. Borrowers may have been told by then, so the branch reopens and the exported dates stay.
- **Does the day a reserved book reaches the shelf count as one of its open days?** Here it does, and so does a day with shortened hours.
- **What does a van do at a closed branch?** Here its load waits for the branch's next listed run on an open day. If none is listed, an extra run is booked for the first open day.

## Rules that must always hold
1. My book is never due earlier than I was told, even if I was told by an earlier export.
2. My book is never due on a day when the branch is closed.
3. My reserved book waits for all the open days I was promised, counted from when it really reaches the shelf, and its deadline never comes forward.
4. If I remove a closure before I export, every date is just what it would be had I never added it.
5. Spreading the returns only moves books that were due on a closed day, and never makes the busiest day busier.
6. The export holds exactly the changes that the screen showed me.
