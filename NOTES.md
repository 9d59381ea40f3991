# Notes

## Rules that always hold
1. Only a piece that was begun on or before its owner's last day earns extra days.
2. A canceled firing never leaves a piece with fewer open days for glazing, or fewer for collecting. Nor does one that's moved, posted or marked done.
3. A shelf is never released while one of its pieces awaits a firing, whatever the screen showed, or before its owner's last day and all their extra days are over.
4. Once a membership has ended, only staff can change its last day, or record a piece as begun before it.
5. A shelf, with its pieces and its leaving date, is seen and changed only by its owner and staff.
6. Only staff post, finish or cancel a firing, post or call off a closure, or release a shelf. Only an admin changes the studio's settings, or its opening days.
7. A firing keeps its date and its kind. Once it's done or canceled, it stays that way.
8. A piece stops awaiting a firing only by a firing that staff mark done, by being marked unglazed, or by leaving the shelf. Its start date never changes.
9. A firing that's marked done moves on every piece that was waiting for it, apart from those that staff left out, and no others. So a piece that was off its shelf for all of a firing's day is never recorded as fired in it.
10. Bringing a last day forward never makes a deadline, or the day for clearing a shelf, later.
11. A delay that was over before notice was given adds no days.
12. Every day that's given for glazing or collecting is an open day, and each step of a piece that earns days has its whole allowance of them.
13. Posting a closure never leaves a piece with fewer days, and never brings a deadline or a day for clearing forward.
14. No change to opening days or closures alters a day that has passed, ends a step that's still running today, or brings back one that has run out.
15. When more pieces like one on a shelf are asked for, either all of them are added, or none is. Adding pieces changes no piece that was already on a shelf, nor its plan.
16. An update leaves out no piece whose plan changed.
17. A member is never mailed an older update after a newer one.
18. Nobody who's disabled, or hasn't accepted their invitation, is mailed an update.

## Other rules
### Who may do what
- A visitor can only sign in or join.
- A member also sees the kiln dates, the opening days and the closures that aren't over. On their own shelf, they record pieces, add more like one, mark them glazed, take them off, and give, change or withdraw their leaving date.
- Staff can do that for any member. They also label shelves, welcome a former member back, and invite or disable members. Only an admin gives roles.
- An invitation can't be deleted while there are pieces on that person's shelf.

### Dates
- A day is a day in the studio's time zone, which is UTC until an admin sets it. No date that's typed can be over two years from today.
- A date that isn't in the studio's current year is written with its year, in updates, emails, refusals and screens, apart from the squares of a calendar. Days that span two years get both. An update goes by the year in which it's made, and keeps its words.

### Opening days and closures
- A day is open if it's an opening day and no closure covers it. That only matters to the days for glazing and collecting, so a firing, a last day or anything else can fall on a closed day.
- The studio opens on at least one weekday, and on all seven to begin with. A change applies from tomorrow.
- A closure begins today or later, and can't overlap another. Its note has up to 200 characters. Calling it off ends it after today, or removes it if it hasn't begun. One that's over can't be called off.
- A closure is made up just if it was posted on or after the day on which the leaving date was first given. That member's promises, and each step's number of days, are worked out as if it weren't there, and the step runs for that many days that are really open. If a new time zone has put the studio's day back to before someone's notice, a closure counts as posted on the day of that notice.
- Plans follow the opening days and closures as they now stand. Opening more often or calling off a closure can bring dates forward, and opening less often can leave a step with fewer days.
- On a closed day, every shelf and Today say so, and when the studio next opens. Today expects nobody.
- Where a step's dates span closed days, the shelf and the emails say how many open days it has.

### Leaving dates
- The last day is still a day of membership. A member can choose today or later, and staff can enter a day that has passed.
- The allowances are 5 open days for glazing and 7 for collecting, and an admin can change both. A leaving date keeps those that applied when it was first given. One that an earlier release saved counts as first given on the day that it was last changed.
- A first notice promises each step until the last day, or until its allowance ends, counted from the day after the notice, if that's later. A date that's withdrawn and then given again is a first notice.
- After a change of date, take the earlier of the day that was promised before and the end of the allowance, counted from the change. The step is promised until then, or until the new last day if that's later. The day that's carried over is saved as a date, and isn't counted again when opening days or closures change.

### A piece's days
- The days for glazing or collecting begin on the first open day after the piece comes out of the kiln. They run to the day that was promised for that step, or for the whole allowance if that ends later. A promised day that isn't open moves to the next open day.
- A piece is delayed from the first firing that it could have been in until it comes out, whether that firing is canceled, is moved, is marked done late, or leaves the piece out. A firing that was canceled before the piece was recorded, or while it was off its shelf, counts too. For either firing, the open days of a delay that come after the day on which the leaving date was first given are added to the promised day.
- A plan assumes that a piece is glazed on its last glazing day, and goes into the first glaze firing after that. Glazing it sooner can bring the later dates forward, and so can posting or moving a firing.
- If no firing is posted for a piece, it keeps its number of days, and they have no dates yet. Nor has its shelf a day for clearing. A closure can cause that, by putting the glazing days past the last glaze firing.
- A piece that isn't glazed in time gets the collecting allowance, to be taken home unglazed. Only staff can still mark it glazed.
- A glazed piece can be marked unglazed again, unless its glazing days are over. Its wait for the second firing then begins when it's next marked glazed, so it gains nothing from a firing that was canceled for an earlier day.
- A piece whose collecting days are over can still be marked collected, until its shelf is released.

### The kiln
- A firing takes the pieces that were waiting for its kind by its date. Staff untick any that didn't go in, and those wait for the next. Their browser keeps the ticks until the firing is marked done, unless they sign out.
- A piece misses a firing of the kind that it awaits if it's taken off before that firing's day and put back after it, even if that isn't marked done yet, or if it's marked done while the piece is off. It then isn't on that firing's list, and begins its wait again on the day that it's put back, as a new piece would. A firing that's already canceled doesn't count, and nor does one on the day that its wait began. A piece that missed none keeps its wait.
- A firing can't be posted for a day that has passed, or marked done before its day. Two of one kind can't be planned for the same day.
- A firing can be canceled but not deleted, so one that was posted by mistake counts as a delay. It's moved by canceling it and naming a later day, which posts a new one that can also take pieces that were too late for the old.
- A firing that's overdue is treated as today's until staff mark it done or canceled. No update reports the days by which that puts plans off until then.
- Staff are told on Today when pieces have no firing to go into, with the day on which the first of them will be ready.

### Shelves
- A piece can be recorded at any stage, with a start date that isn't in the future. One that's recorded as already fired counts as having come out of the kiln that day.
- A shelf holds at most 200 pieces. It remembers the last 200 that left it, which can be put back until it's released. A former member can only put one back on the day that it was taken off.
- A shelf can be cleared from the calendar day after the last thing that holds it. A piece that was begun after the last day only holds it until it's fired or taken off.
- Releasing a shelf records what's still on it as left behind, and frees its label. No two shelves in use share a label.
- A shelf's calendar shows at most ten weeks. If a day for glazing or collecting, a firing or the day for clearing comes after its end, it says that the plan runs on. A step that has no dates yet doesn't count.

### Adding more like a piece
- From 1 to 20 pieces can be added at once, like a piece at any stage. They go on the end of the shelf, in order, and nobody is told.
- Each has the shape, note, start date and stage that the original has when the request is saved. It counts as recorded that day, so it gets nothing from a delay that the original had.
- Its name is the original's, a space and the lowest number from 2 that gives a name which no piece on that shelf has. A space and digits at the end of the original's name are replaced. If the name would be over 60 characters, the end is cut off the part before the space. Names are compared exactly as they were typed, so "mug 2" doesn't rule out "Mug 2", and nor does a piece that has left the shelf.
- None is added if they wouldn't all fit, and the refusal says how many would. Nor is any if the original has left the shelf, or if a piece with its start date couldn't be recorded. So a former member is told to ask staff for more like a piece that they began by their last day, and nobody can add any while a new time zone has put that date in the future.

### Updates
- A member is told when posting, finishing or canceling a firing, choosing opening days, or posting or calling off a closure changes the plan for one of their pieces. A step that keeps its first and last day, but has other open days between them, has changed too.
- They're also told when staff enter, change or remove their leaving date, with each plan that this changed, and when staff take a piece off their shelf or release it. When staff put a piece back, they're told its plan.
- When a piece's glazing days run out and it isn't marked glazed, its owner is told as the next day begins, or late if the server was down. The update says that its glazing days are over and to tell staff if they did glaze it, and gives its days for collecting. Pieces on one shelf that are due such an update at the same time share it.
- That's sent once for each last glazing day, so it's sent again if a new leaving date gives the piece later days and it misses those too. If the piece was off its shelf then, or its days ran out under an earlier release, it's sent within a quarter of an hour of the piece coming back or this release starting.
- An update that gives a plan also gives the day for clearing, if its owner is leaving. Pieces of which it says the same thing share one line, with their names in shelf order, separated by commas. Lines are in the order of their first pieces.
- Nobody is told of what they do themselves. The shelf shows the latest ten updates.
- Each of a member's emails waits until the one before it has gone or been given up, and holds up nobody else's. One is given up if the relay refuses it for good, or once it has been failing for three days. One that was being sent when the server stopped can arrive twice.
