# Reviews

Since these were written, their three bugs have been fixed, and so have points 2 and 3 that the second left for the owner. The rest stand.

## 2027-01-09, at 5162467

I found one bug, on the Review screen, and no wrong figure for credit, the road or a statement.

### Bug: Accept on Review can accept a sheet that the engineer hasn't seen
Seen on the built server in Chromium, at 1,200 and 390 px wide, pressing by position as a mouse does. A scene presses by label, so it won't show this.

**Input**
1. The pass is km 0 to 20. Yak's sheet 1, for km 0 to 5 on day 2, is accepted. Yak's sheet 2, for km 6 to 7 on day 5, is the only one waiting.
2. The engineer opens Review, reads that sheet 2 would earn 1,000 m and take nothing, and aims at its Accept.
3. Ibex hands in sheet 3, for km 0 to 20 on day 1. Review is redrawn with sheet 3 on top, and its Accept is just where sheet 2's was.
4. The engineer's press lands 0.1 s after that.

**The right answer** is that sheet 3 is still waiting. NOTES.md says, of accepting, "If the screen has been redrawn for someone else's change, the first press is stopped". The engineer never read sheet 3, or what it would earn and take.

**What it did.** It accepted sheet 3 on that first press, with only the usual "Sheet 3 is accepted." Ibex had 20,000 m, Yak's sheet 1 went from 5,000 m to 0, and sheet 2 was still waiting. Returning sheet 3 undoes the credit, if the engineer notices.

It also happens when two engineers work down the queue. A colleague accepts the top sheet, the next takes its place, and a press 0 to 0.5 s later accepts that one. I saw that in all five tries. The engineer's own double click is harmless.

### For the owner to decide
README.md or NOTES.md allows each of these. I tried them, and each could hurt someone.

1. **A part lets a crew hold its place with a guess.** Ibex hands in km 0 to 20 first thing. Yak's km 10 to 13 for that day is accepted. Ibex's sheet is then accepted for km 12 to 15, and Yak falls from 3,000 m to 2,000 m. NOTES.md sends corrections to the back of the line to prevent this. The engineer sees what the part takes, and can return the sheet instead.
2. **What was left out can come back unmarked.** Km 11 to 14.1 is accepted for km 11 to 14, and the crew hands in km 14 to 14.1 for the same day. Review says that it would earn 100 m of winter snow, and not that an engineer has turned those meters down.
3. **"Could still move" says 0 m of credit that can all go.** Yak's km 0 to 5 is returned, and Ibex's for the same day is accepted. Neither Credit nor Ibex's sheet gives a warning. Yak's is accepted after all, and Ibex goes from 5,000 m to 0.
4. **One engineer can hand in a sheet and accept it, under a member's name.** They invite a second address of their own, name it "ann" like a real member, and put it in her crew. The history says that ann handed it in. Only People shows that there are two.
5. **Crews that always claim from km 0 to the day's front can in time make closing impossible.** Credit took 0.2 s with 600 such sheets, 1 s with 1,000, 8 s with 2,000 and 25 s with 3,000. At 3,000, closing the season was refused after 10 s, with "ask for less at once". That's about five seasons, and a server keeps them all.
6. **Disable can turn into Enable in an open menu.** An engineer opens someone's menu to disable them, and a colleague does it first. That item now says Enable, and pressing it lets them back in.
7. **One member can fill the register for good.** A script handed in and withdrew 10,000 sheets in 32 s. The register's reply was then 1.4 MB, for everyone.

### What else I tried
- 40 random seasons of 220 steps on the built server, against a model of my own, with parts, returns, withdrawals, late and struck-out blockages, closings and kills. Credit, the road, previews, "could still move", adjustments and their whys all agreed, and no closed download changed.
- The form for a part, in Chromium at 360 px and in scenes: odd markers, blank reasons, Enter before its answer has come, an outage, and a colleague who returns or accepts the sheet meanwhile.
- Forms left open over midnight or reloaded, markers in four languages' settings, and the pass with the server down, which says that it's out of date.
- Calls by a visitor and a newcomer, an engineer changing an admin's invitation, a member's address as ADMIN_EMAIL, a repeated call across a restart, and dates in the years 1 and 9999.

## 2027-01-09, a second review, at 73dba26

I looked where the review above didn't, on the built server and in Chromium. I found two more bugs, both on the page, and the second is small. I didn't try the bug above again, and no code has changed since.

### Bug 1: a press aimed at Return can accept the whole sheet
This is on a sheet's own page, at 1,200 px wide, pressing by position. Unlike the bug above, no other sheet moves into place.

**Input**
1. The pass is km 0 to 20. Yak's sheet 1, for km 0 to 20 on day 2, is accepted in part, for km 0 to 5. Ibex's sheet 2, for km 15 to 20 on day 3, is accepted. Each crew has 5,000 m.
2. The engineer opens sheet 1, and aims at Return, its only button.
3. A colleague returns sheet 1. The page is redrawn with "Accept after all" just where Return was.
4. The engineer's press lands 0.1 s after that.

**The right answer** is that sheet 1 stays returned, with 15 km still blocked. Both engineers wanted that. NOTES.md says, of accepting, "If the screen has been redrawn for someone else's change, the first press is stopped".

**What it did.** It accepted all of sheet 1 on that first press, with only the usual "Sheet 1 is accepted." Yak had 20,000 m and Ibex 0, and the pass said "Reported clear from end to end". Returning it again undoes that, if the engineer notices.

A sheet that had been accepted whole was accepted again in the same way, by presses 0.1, 0.5 and 2 s after the redraw. At 390 px the press lands on "Accept part", and saves nothing. If the sheet was waiting when the colleague returned it, the first press is stopped, as it should be.

### Bug 2: the register's search doesn't find a sheet by its name or its markers
**Input.** Sheets has a row that reads "Sheet 9", "Ibex", "km 11.35 to 14.1". Search there for "Sheet 9", "km 11.35", "11.35" or "14.1".

**The right answer** includes that row, since it shows those very words. Statements and other sheets' pages call it "Sheet 9" too.

**What it did.** Each search said "No results", so someone who looks for a claim by its marker is told that there's none. "9" and "Ibex" did find it.

### For the owner to decide
No rule forbids these. I tried them, and each could hurt someone.

1. **Striking out can open the road with no warning.** A slide on km 3 to 4 is all that closes the pass. The dialog says only that it "no longer blocks km 3 to 4", and the pass is then "Reported clear from end to end". That also happens between striking out a misdated slide and recording it again. Unlike Accept, the press isn't stopped if the credit at stake has just changed.
2. **A sheet that's typed for one crew can go to another.** Ann types Yak's sheet, and is moved to Ibex before she sends it. It's handed in as Ibex's, and Ibex reads its note. That's so for an open form and for one that was kept on the device. On a phone, nothing on that screen names her crew.
3. **A disabled admin can come back.** They invite a second address of their own as an admin, and are then disabled. The link still works, and signs them in as an admin. Whoever disables them has to look for such invitations on People.
4. **Nothing notices a slide that's recorded twice.** The same date and markers are taken again. If one is recorded as before the day's work and one as after, a crew that claims that 1,000 m on both days earns it again on the second.
5. **A returned sheet can stop the pass from being corrected, and no engineer can clear it.** Only its crew can withdraw it. If they've all left, someone has to be put in that crew to do it.
6. **A sheet that's handed in with no signal is given up after about 30 s.** The page says "Please try again" beside "It will keep trying", which is only about the screen. The sheet isn't sent when the signal returns, so a crew that misreads that loses its place in line.

### Small things
- With 25 blockages listed, a colleague's new one pushes the oldest to page 2. An open Strike out dialog for that one vanishes, with the reason that was typed.
- A crew name of 40 wide letters makes Statements, People and its sheet's page scroll sideways at 360 px.

### What else I tried, and found sound
- Upgrading data from af3c642, before parts, with pages left open. The downloads were unchanged, and a part was then carried forward rightly. Going back to that build was refused, and so was starting with the journal cut in half or missing.
- 60 races of accepting, returning, withdrawing and correcting one sheet. Just one won each time.
- Close's question left open while a colleague accepts a sheet, or closes an earlier day or the same one. The browser's Back with Return or Withdraw open.
- Describing the pass from blank, removing a landmark, and two engineers editing it at once.
- Dates typed key by key on a slow connection, in a browser in Los Angeles, Look back on a slow connection, odd addresses, and typing in a form that's being sent.
- Crew names with commas, quotes, formulas and Devanagari, in the register's filter and Credit's download.
- Being disabled or taken out of a crew with a page open, a disabled invitation's link, and other sessions after a new password.
- 600 sheets accepted after their period closed. Their adjustments added up to the credit, each had a why, and closing took under 0.1 s.
