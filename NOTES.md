# Notes

## Open questions for the owner
None.

## Rules that always hold
1. Only a piece that was begun on or before its owner's last day earns extra days.
2. A canceled firing never leaves a piece with fewer open days for glazing, or fewer for collecting. Nor does one that's moved, posted or marked done.
3. A shelf is never released while one of its pieces awaits a firing, whatever the screen showed.
4. A shelf is never released before its owner's last day and all their extra days are over.
5. Once a membership has ended, only staff can change its last day, or record a piece as begun before it.
6. A shelf, with its pieces and its leaving date, is seen and changed only by its owner and staff.
7. Only staff post, finish or cancel a firing, post or call off a closure, or release a shelf.
8. A firing keeps its date and its kind. Once it's done or canceled, it stays that way.
9. Only an admin changes the studio's settings, or its opening days.
10. A piece stops awaiting a firing only by a firing that staff mark done, by being marked unglazed, or by leaving the shelf. Its start date never changes.
11. A firing that's marked done moves on every piece that was waiting for it, apart from those that staff left out, and no others.
12. Bringing a last day forward never makes a deadline, or the day for clearing a shelf, later.
13. A delay that was over before notice was given adds no days.
14. Every day that's given for glazing or collecting is an open day, and each step of a piece that earns days has its whole allowance of them.
15. Posting a closure never leaves a piece with fewer days, and never brings a deadline or a day for clearing forward.
16. No change to opening days or closures alters a day that has passed, ends a step that's still running today, or brings back one that has run out.
17. When more pieces like one on a shelf are asked for, either all of them are added, or none is.
18. Adding pieces changes no piece that was already on a shelf, nor its plan.
19. A piece that was off its shelf for all of a firing's day is never recorded as fired in it.
20. An update leaves out no piece whose plan changed.
21. A member is never mailed an older update after a newer one.
22. Nobody who's disabled, or hasn't accepted their invitation, is mailed an update.

## Who may do what
- **A visitor** can only sign in or join. Anyone may create an account.
- **A member** sees the kiln dates, the opening days, the closures that aren't over, and their own shelf. They record pieces, add more like one that's on the shelf, mark them glazed, take them off the shelf, and give, change or withdraw their leaving date.
- **Staff** can do all that for any member. They also run the kiln, post and call off closures, label and release shelves, welcome a former member back, and invite or disable members.
- **An admin** can also give roles, choose the opening days and change the settings.

## Other rules
### Opening days and closures
- A day is open if it's an opening day and no closure covers it.
- The studio opens on at least one weekday, and on all seven to begin with. A change applies from tomorrow.
- A closure begins today or later, ends within two years, and can't overlap another. Its note has up to 200 characters.
- Calling a closure off ends it after today, or removes it if it hasn't begun. One that's over can't be called off.
- Firings can be on closed days. Pieces can be marked, and shelves released, on closed days too.
- On a closed day, every shelf and Today say so, and when the studio next opens. Today expects nobody.
- Where a step's dates span closed days, the shelf and the emails say how many open days it has.

### Days
- A day is a day in the studio's time zone, which is UTC until an admin sets it. The last day is still a day of membership. It needn't be an open day.
- A date that isn't in the studio's current year is written with its year, in updates, emails, refusals and screens, apart from the squares of a calendar. Days that span two years get both. An update goes by the year in which it's made, and keeps its words.
- The allowances are 5 open days for glazing and 7 for collecting, whatever they're counted from. An admin can change both.
- Days are counted for each piece. So a cancellation can put one piece's days on top of another's, which leaves their owner fewer days to come in.
- The days for glazing or collecting begin on the first open day after the piece comes out of the kiln. They run to the day that was promised for that step, or for the whole allowance if that ends later. A promised day that isn't open moves to the next open day.
- A first notice promises each step until the last day, or until its allowance ends, counted from the day after the notice, if that's later. A date that's withdrawn and then given again is a first notice.
- After a change of date, take the earlier of the day that was promised before and the end of the allowance, counted from the change. The step is promised until then, or until the new last day if that's later. The day that's carried over is saved as a date, and isn't counted again when opening days or closures change.
- A piece is delayed from the first firing that it could have been in until it comes out, whether that firing is canceled, is moved, is marked done late, or leaves the piece out. A firing that was canceled before the piece was recorded counts too.
- The open days of a delay that come after the day on which the leaving date was first given are added to the promised day, for either firing. Changing the date doesn't move that day.
- A closure is made up if it was posted on or after the day on which the leaving date was first given. That member's promises, and each step's number of days, are worked out as if it weren't there, and the step runs for that many days that are really open. A closure that was posted earlier isn't made up.
- A closure can put a piece's glazing days past the last glaze firing that's posted. Its collecting days then have no dates, and its shelf no day for clearing, until another is posted.
- If a new time zone has put the studio's day back to before someone's notice, a closure counts as posted on the day of that notice, so that rule 15 holds.
- Plans follow the opening days and closures as they now stand, so opening more often or calling off a closure can bring dates forward. Opening less often can leave a step with fewer days, but never fewer than its allowance.
- A piece misses a firing of the kind that it awaits if it's taken off before that firing's day and put back after it, whether or not the firing has been marked done, or if that's marked done while the piece is off its shelf. A firing that's already canceled doesn't count, and nor does one on the day that its wait began.
- A piece that has missed a firing isn't on its list, and begins its wait again on the day that it's put back, as a new piece would. Any other piece is put back as it was.
- If no firing is posted for a piece, it keeps its number of days, and they have no dates yet. Nor has its shelf a day for clearing.
- A plan assumes that a piece is glazed on its last glazing day. Glazing it sooner can bring the later dates forward, and so can posting or moving a firing.
- A piece that isn't glazed in time gets the collecting allowance, to be taken home unglazed. Only staff can still mark it glazed.
- A piece whose collecting days are over can still be marked collected, until its shelf is released.
- A glazed piece can be marked unglazed again, unless its glazing days are over. Its wait for the second firing then begins when it's next marked glazed, so it gains nothing from a firing that was canceled for an earlier day.
- A leaving date keeps the allowances that applied when it was first given. One that an earlier release saved counts as first given on the day that it was last changed.
- A member's leaving date is today or later. Staff can enter one that has passed. No date is over two years from today.

### The kiln
- A firing takes the pieces that were waiting for its kind by its date. Staff untick any that didn't go in, and those wait for the next. Until it's marked done, the ticks are kept in that person's browser, unless they sign out.
- A firing can't be posted for a day that has passed, or marked done before its day. Two of one kind can't be planned for the same day.
- A firing is moved by canceling it and naming a later day, which posts a new one. A piece that was too late for the old day can go into it, which can bring that piece's dates forward.
- For now, a firing can't be deleted. One that was posted by mistake can only be canceled, which counts as a delay.
- Staff are told on Today when pieces have no firing to go into, with the day on which the first of them will be ready.
- A firing that's overdue is treated as today's until staff mark it done or canceled. No update reports the days by which that puts plans off until then.

### Shelves
- A piece can be recorded at any stage. Its start date can't be in the future, and can't be edited. One that's recorded as already fired counts as having come out of the kiln that day.
- A shelf holds at most 200 pieces. It remembers the last 200 that left it, which can be put back until it's released. A former member can only put one back on the day that it was taken off.
- A piece that was begun after the last day holds its shelf until it's fired or taken off.
- A shelf can be cleared from the calendar day after the last thing that holds it.
- A shelf's calendar shows at most ten weeks. If a day for glazing or collecting, a firing or the day for clearing comes after its end, it says that the plan runs on. A step that has no dates yet doesn't count.
- Releasing a shelf records what's still on it as left behind, and frees its label. No two shelves in use share a label.
- An invitation can't be deleted while there are pieces on that person's shelf.

### Updates
- A member is told, on their shelf and by email, when posting, finishing or canceling a firing changes the plan for one of their pieces, and likewise when opening days change or a closure is posted or called off. A step that keeps its first and last day, but has other open days between them, has changed too.
- They're also told when staff enter, change or remove their leaving date, with the plan of each piece whose plan that changed, and when staff take a piece off their shelf or release it. When staff put a piece back, they're told its plan.
- When a piece's glazing days run out and it isn't marked glazed, its owner is told as the next day begins, or late if the server was down. The update says that its glazing days are over and to tell staff if they did glaze it, and gives its days for collecting. Pieces on one shelf that are due such an update at the same time share it.
- That's sent once for each last glazing day, so it's sent again if a new leaving date gives the piece later days and it misses those too. If the piece was off its shelf then, it's sent once the piece is back. It's also sent for a piece whose days ran out under an earlier release. Either can take a quarter of an hour.
- An update that gives a plan also gives the day for clearing, if its owner is leaving.
- Pieces of which an update says the same thing share one line, with their names in shelf order, separated by commas. Lines are in the order of their first pieces.
- Each of a member's emails waits until the one before it has gone or been given up, and holds up nobody else's. One is given up if the relay refuses it for good, or once it has been failing for three days, and only the log says so. One that was being sent when the server stopped can arrive twice.
- Nobody is told of what they do themselves. The shelf shows the latest ten updates.

### Adding more like a piece
- From 1 to 20 pieces can be added at once, like a piece at any stage. They go on the end of the shelf, in order, and nobody is told.
- Each has the shape, note, start date and stage that the original has when the request is saved. It's planned like a piece that's recorded that day, so it gets nothing from a delay that the original had.
- Its name is the original's, a space and the lowest number from 2 that gives a name which no piece on that shelf has. A space and digits at the end of the original's name are replaced. If the name would be over 60 characters, the end is cut off the part before the space.
- Names are compared exactly as they were typed, so "mug 2" doesn't rule out "Mug 2". Nor does a piece that has left the shelf.
- None is added if they wouldn't all fit, and the refusal says how many would. None is added if the original has left the shelf.
- A former member may not add more like a piece that they began by their last day (rule 5). They're told to ask staff, who can.
- If a new time zone has put the studio's day back to before the original's start date, none can be added until that day comes, since a new piece's start date can't be in the future.
