# Reviews
The three bugs below have since been fixed, and so has what each review's first question asks. The owner has decided that the other questions stay as built.

## 2027-01-09, second review, of f15ad15
The code is the same as in the review below, so its two bugs and nine questions still stand, and aren't repeated here. Dates and settings are as they are there, and each case was run as a scene.

### Bugs
**1. A piece that was at home on a firing's day goes into that firing, if it's put back before staff mark it done.**
- Input: Ann has a glazed Mug, her last day is Mar 10, and glaze firings are posted for Mar 5 and 19. On Mar 2 she chooses "Taken home unfinished". The kiln is fired on Mar 5 without it. She puts it back on Mar 6, and staff unload the kiln and mark the firing done on Mar 7.
- Right: the Mug isn't on that firing's list. It waits for Mar 19, is collected Mar 20–26, and holds the shelf until Mar 27. NOTES.md says that a piece which misses a firing by being off its shelf begins its wait again, as a new piece would, and that a firing takes the pieces that were waiting by its date. Those are the dates of a piece that's recorded on Mar 6, and of this Mug if staff mark the firing done just before she puts it back.
- Seen: on Mar 7 the Mug was on the list for Mar 5, and ticked. Marking that done made the unfired Mug ready to collect, which can't be undone. Ann was told "Mug: collect Mar 8–14", and her shelf was released on Mar 15, four days before the firing that the Mug still needed.
- Unticking it gives a wrong answer too, since the time at home then counts as a delay. With Mar 31 as her last day, she could collect until Apr 14. It should be Mar 31.

### For the owner to decide
These follow NOTES.md or look deliberate, but each could hurt someone. The worst are first.

1. **Should an update name every piece that has different dates?** It names the first six that changed, which one set of mugs uses up, and NOTES.md doesn't give that limit. Ann leaves on Mar 6, and has six mugs and then a Teapot. The Mar 7 bisque firing takes only the Teapot. Her email said "glaze Mar 15–19" six times, and then "And 1 more." The Teapot's days were Mar 8–12, so on Mar 15 she was refused. Likewise, when the last two of eight mugs were left out, she was told "ready to collect" six times, and "And 2 more."
2. **Should a piece start out ticked if it joined the list after the kiln was loaded?** Staff went through the list on the morning of Mar 5, and Ann marked her Mug glazed that afternoon. When they came back on Mar 7 it was ticked, with nothing to say that it was new. It was recorded as fired, and her shelf was released on Mar 15. A piece that staff left out on Mar 9 is also ticked in a Mar 2 firing that nobody has marked done, and its owner isn't told that it was left out.
3. **Should a member be told the new day for clearing when staff take a piece off?** Ann leaves on Mar 2, with a finished Bowl and a glazed Mug, and is told that her shelf can be cleared from Apr 3. On Mar 12 staff mark the Mug broken. She was told only "Mug: broken or recycled", and her shelf was released that same day, with the Bowl on it.
4. **Should days go by while a piece is off its shelf by a slip of the staff's?** Ann leaves on Mar 1, and on Mar 2 staff mark her Mug collected by mistake. Today no longer expected her. When they put it back on Mar 10, she was told "collect Mar 2–8", and her shelf was released at once.
5. **Should a member be told when staff record a piece for them?** Once they've left, only staff can record one that earns days. Ann left on Mar 1, and on Mar 3 staff recorded her Mug as ready to glaze. Her only email came on Mar 16, and said "1 piece was left behind."
6. **Should staff be warned that someone won't get the email?** A person who hasn't accepted their invitation is sent no updates, and NOTES.md doesn't give that exception. One whose last day was entered, whose Mug was fired and whose shelf was released got none. An email is also given up if the relay is down for three days, or refuses the address, which only the log says.
7. **Should staff be able to tell two people with one name apart?** Anyone can join, and take any name. Shelves then lists two called "Ann", with no address, so staff could record pieces or a last day for the wrong one.
8. **Should a firing that's canceled while a piece is at home add days?** Ann leaves on Mar 31, and takes her glazed Mug home on Mar 1. The Mar 5 firing is canceled, and she puts it back on Mar 25, for one on Mar 26. Her shelf is kept until Apr 22, where the allowance alone would keep it until Apr 3.
9. **Should a release say which shelf to clear?** It erases the label, and neither the question before it nor the message after it gives that.

### What else was tried, and held
- Upgrading the built server's data from dfb2e08 and from fb71396, after a clean stop and after `kill -9`. Shelves, plans, updates and sessions came through, and the old builds then refused to start on the new data.
- Each data file deleted, emptied, cut in half or with a byte changed, a second server on one folder, and a folder behind a link. The server kept every piece or refused to start, except with a journal that was cut short after `kill -9`. It then started without the later pieces, and its log said that the journal had been cut.
- Mail through a relay on the loopback address, with control characters in names, and with a refused address and a full mailbox ahead of good mail. An email also outlasted an outage of 70 hours.
- 150 random seasons of 150 steps in which the time zone and the allowances keep changing, with no panic or broken rule, and random clicks in Chromium after 40 more.
- Joining with an invited address, inviting one that's taken or that outranks the inviter, labels that differ by case or outer spaces, Today left open past midnight, long names on a phone, and releasing 200 pieces with the longest names and notes.

Backups weren't tried, since `stet deploy` needs tools that weren't installed. README.md wasn't checked again.

## 2027-01-09, of c29733e
Dates are in 2027 unless a year is given, and anything with no date is done on Mar 1. The studio opens every day, and the allowances are 5 and 7. Each case below was run, as a scene.

### Bugs, worst first
**1. After a short mail outage, a member's newest email can have the old plan.**
- Input: Ann has a glazed Mug, her last day is Mar 2, and a glaze firing is posted for Mar 26. The mail relay goes down (`set_peer("smtp", :down)`). Staff cancel that firing, and a minute later post one for Mar 5. A minute after that, the relay is back.
- Right: her newest email says to collect Mar 6–12, and that the shelf can be cleared from Mar 13, as her shelf does. NOTES.md says that she's told by email when her plan changes, and someone who has left may read nothing else.
- Seen: that email came first, dated 09:02:33. The cancellation came after it, dated 09:02:37, and says "second firing not posted yet, 7 days to collect. Your shelf is kept until the firings it needs are posted." Neither says when its change was made. So she waits for a date, while her days run out. Three of four outages, of 2 to 40 minutes, ended that way. With the relay up, the order was right.

**2. Updates and emails give another year's dates as if they were this year's.**
- Input: on Mar 20, Ann records a Mug that's ready to glaze, and it stays on her shelf. On Mar 1, 2028, she gives Mar 25, 2028 as her last day, and staff post a glaze firing for Mar 28, 2028.
- Right: she's told that she can glaze it from now until Mar 25. Her Mug's card says "Until Mar 25, 25 days left".
- Seen: the update and the email say "glaze Mar 21 – Mar 25", which reads as five days that begin in three weeks. The first of those dates is in 2027. With Mar 10, 2028 as her last day, the update said "glaze Mar 21 – Mar 10".
- It goes for later years too. Ann has a glazed Mug and leaves on Mar 2, and staff post a glaze firing for Mar 5, 2028, which is allowed, and is an easy slip. She's mailed "second firing Mar 5, collect Mar 6–12. Your shelf can be cleared from Mon, Mar 13", and would come next week for a pot that isn't fired. Only the weekdays hint at the year. Her card has "Collect Mar 6–12" too, though its firing says "in 370 days". The staff's list of shelves likewise shows last days of Mar 10 and Mar 10, 2028 as "Wed, Mar 10" and "Fri, Mar 10". A closure's dates do get their year.

### For the owner to decide
These follow NOTES.md or look deliberate, but each could hurt someone. The worst are first.

1. **Should a member be told when missed glazing brings their dates forward?** Ann leaves on Mar 6, her Mug has its first firing on Mar 7, and a glaze firing is posted for Mar 26. She's told "glaze Mar 8–12, second firing Mar 26, collect Mar 27 – Apr 2. Your shelf can be cleared from Sat, Apr 3." She doesn't mark it glazed, which could be just forgetting to. Staff could release her shelf on Mar 20, and the next that she heard was "1 piece was left behind". If staff enter the last day, she can be told only that the shelf is kept until firings are posted, and never hear of a day for glazing.
2. **Should a member be told when staff mark their piece unglazed or glazed?** Ann leaves on Mar 2, and has been told to collect her glazed Mug Mar 27 – Apr 2. On Mar 4 staff mark it unglazed. She hears nothing, so she misses glazing, and her shelf was released on Mar 14.
3. **Should a firing's ticks be shared among staff?** One of them unticked Ann's Mug, and another, who saw it ticked, marked the firing done. The unfired Mug was then ready to collect, which can't be undone, and her shelf was released on Mar 9.
4. **Should a canceled first firing add days for collecting?** Ann leaves on Mar 31. Bisque firings are on Mar 3 and 17, glaze firings on Mar 10 and 24, and she glazes the day after her Mug is out. She gets 21 days to collect, but only 7 if the Mar 3 firing is canceled. Her plan says 7 until she glazes, so the proved rule holds, but SPEC.md says that a canceled firing never reduces them.
5. **Should a plan count a glaze firing that's on the last day for glazing?** Glazing is Mar 2–6, and glaze firings are on Mar 6 and 20. The plan, which assumes glazing on Mar 6, has collecting Mar 21–27. Marking it glazed on Mar 6 makes that Mar 7–13. Today also says that a piece "has no glaze firing to go into" when the only one is on that last day.
6. **Should a slip be easier to undo?**
   - Marking a piece unglazed and at once glazed again, on Mar 10, lost the 14 days that it had from a firing that was canceled for Mar 5.
   - If staff mark a piece glazed after its glazing days, even they can't take that back, and its shelf waits for a firing.
   - Posting a firing for Mar 2 by mistake, and canceling it, moved a Mar 31 leaver's day for clearing from Apr 3 to Apr 25.
7. **Should a disabled member still be mailed?** One whose collecting days moved three weeks forward got no email, and can't sign in to see. NOTES.md doesn't give this exception.
8. **Should these put off clearing a shelf?** On Mar 19, a member withdrew Mar 20 and gave Mar 19, which moved it from Mar 21 to Mar 27. On Mar 20, staff added one more like a former member's piece whose time ran out on Mar 8, which moved it from Mar 9 to Mar 28.
9. **Should spaces at the end of a name count?** More like "Mug " are named with two spaces before the number, so a shelf can have two that look like "Mug 2".

### What else was tried, and held
- On the built server: a visitor, a member calling for another's shelf or as staff, one request sent eight times at once, 14 requests racing to fill a shelf, a repeat after `kill -9`, and impossible dates and time zones.
- A studio with 150 leavers who have 200 pieces each, 576 firings, one opening day and a closure of almost two years. The slowest call, canceling a firing, took 1.2 s, and a shelf 4 ms.
- In scenes: adding more like a piece with odd names and counts, a lost reply, a late request and a restart; a form left open overnight; Undo; and a firing that's marked done late.
- A time zone that goes back past a notice showed collecting as ending a day early, as README.md says. It came right once the firing was done.

Upgrading an earlier release's data, and damaged data files, weren't tried.
