# Reviews

## 2027-01-09, of c29733e
Dates are in 2027 unless a year is given, and anything with no date is done on Mar 1. The studio opens every day, and the allowances are 5 and 7. Each case below was run, as a scene.

### Bugs, worst first
**1. After a short mail outage, a member's newest email can have the old plan.**
- Input: Ann has a glazed Mug, her last day is Mar 2, and a glaze firing is posted for Mar 26. The mail relay goes down (`set_peer("smtp", :down)`). Staff cancel that firing, and a minute later post one for Mar 5. A minute after that, the relay is back.
- Right: her newest email says to collect Mar 6–12, and that the shelf can be cleared from Mar 13, as her shelf does. NOTES.md says that she's told by email when her plan changes, and someone who has left may read nothing else.
- Seen: that email came first, dated 09:02:33. The cancellation came after it, dated 09:02:37, and says "second firing not posted yet, 7 days to collect. Your shelf is kept until the firings it needs are posted." Neither says when its change was made. So she waits for a date, while her days run out. Three of four outages, of 2 to 40 minutes, ended that way. With the relay up, the order was right.

**2. Updates and emails give another year's dates as if they were this year's.**
- Input: on Mar 20, Ann records a Mug that's ready to glaze, and it stays on her shelf. On Mar 1, 2028, she gives Mar 25, 2028 as her last day, and staff post a glaze firing for Mar 28, 2028.
- Right: she's told that she can glaze it from now until Mar 25. Her Mug's card says "Until Mar 25, 25 days left".
- Seen: the update and the email say "glaze Mar 21 – Mar 25", which reads as five days that begin in three weeks. The first of those dates is in 2027. With Mar 10, 2028 as her last day, the update said "glaze Mar 21 – Mar 10".
- It goes for later years too. Ann has a glazed Mug and leaves on Mar 2, and staff post a glaze firing for Mar 5, 2028, which is allowed, and is an easy slip. She's mailed "second firing Mar 5, collect Mar 6–12. Your shelf can be cleared from Mon, Mar 13", and would come next week for a pot that isn't fired. Only the weekdays hint at the year. Her card has "Collect Mar 6–12" too, though its firing says "in 370 days". The staff's list of shelves likewise shows last days of Mar 10 and Mar 10, 2028 as "Wed, Mar 10" and "Fri, Mar 10". A closure's dates do get their year.

### For the owner to decide
These follow NOTES.md or look deliberate, but each could hurt someone. The worst are first.

1. **Should a member be told when missed glazing brings their dates forward?** Ann leaves on Mar 6, her Mug has its first firing on Mar 7, and a glaze firing is posted for Mar 26. She's told "glaze Mar 8–12, second firing Mar 26, collect Mar 27 – Apr 2. Your shelf can be cleared from Sat, Apr 3." She doesn't mark it glazed, which could be just forgetting to. Staff could release her shelf on Mar 20, and the next that she heard was "1 piece was left behind". If staff enter the last day, she can be told only that the shelf is kept until firings are posted, and never hear of a day for glazing.
2. **Should a member be told when staff mark their piece unglazed or glazed?** Ann leaves on Mar 2, and has been told to collect her glazed Mug Mar 27 – Apr 2. On Mar 4 staff mark it unglazed. She hears nothing, so she misses glazing, and her shelf was released on Mar 14.
3. **Should a firing's ticks be shared among staff?** One of them unticked Ann's Mug, and another, who saw it ticked, marked the firing done. The unfired Mug was then ready to collect, which can't be undone, and her shelf was released on Mar 9.
4. **Should a canceled first firing add days for collecting?** Ann leaves on Mar 31. Bisque firings are on Mar 3 and 17, glaze firings on Mar 10 and 24, and she glazes the day after her Mug is out. She gets 21 days to collect, but only 7 if the Mar 3 firing is canceled. Her plan says 7 until she glazes, so the proved rule holds, but SPEC.md says that a canceled firing never reduces them.
5. **Should a plan count a glaze firing that's on the last day for glazing?** Glazing is Mar 2–6, and glaze firings are on Mar 6 and 20. The plan, which assumes glazing on Mar 6, has collecting Mar 21–27. Marking it glazed on Mar 6 makes that Mar 7–13. Today also says that a piece "has no glaze firing to go into" when the only one is on that last day.
6. **Should a slip be easier to undo?**
   - Marking a piece unglazed and at once glazed again, on Mar 10, lost the 14 days that it had from a firing that was canceled for Mar 5.
   - If staff mark a piece glazed after its glazing days, even they can't take that back, and its shelf waits for a firing.
   - Posting a firing for Mar 2 by mistake, and canceling it, moved a Mar 31 leaver's day for clearing from Apr 3 to Apr 25.
7. **Should a disabled member still be mailed?** One whose collecting days moved three weeks forward got no email, and can't sign in to see. NOTES.md doesn't give this exception.
8. **Should these put off clearing a shelf?** On Mar 19, a member withdrew Mar 20 and gave Mar 19, which moved it from Mar 21 to Mar 27. On Mar 20, staff added one more like a former member's piece whose time ran out on Mar 8, which moved it from Mar 9 to Mar 28.
9. **Should spaces at the end of a name count?** More like "Mug " are named with two spaces before the number, so a shelf can have two that look like "Mug 2".

### What else was tried, and held
- On the built server: a visitor, a member calling for another's shelf or as staff, one request sent eight times at once, 14 requests racing to fill a shelf, a repeat after `kill -9`, and impossible dates and time zones.
- A studio with 150 leavers who have 200 pieces each, 576 firings, one opening day and a closure of almost two years. The slowest call, canceling a firing, took 1.2 s, and a shelf 4 ms.
- In scenes: adding more like a piece with odd names and counts, a lost reply, a late request and a restart; a form left open overnight; Undo; and a firing that's marked done late.
- A time zone that goes back past a notice showed collecting as ending a day early, as README.md says. It came right once the firing was done.

Upgrading an earlier release's data, and damaged data files, weren't tried.
