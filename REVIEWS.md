# Reviews

## 2027-01-09, at 5162467

I found one bug, on the Review screen, and no wrong figure for credit, the road or a statement.

### Bug: Accept on Review can accept a sheet that the engineer hasn't seen
Seen on the built server in Chromium, at 1,200 and 390 px wide, pressing by position as a mouse does. A scene presses by label, so it won't show this.

**Input**
1. The pass is km 0 to 20. Yak's sheet 1, for km 0 to 5 on day 2, is accepted. Yak's sheet 2, for km 6 to 7 on day 5, is the only one waiting.
2. The engineer opens Review, reads that sheet 2 would earn 1,000 m and take nothing, and aims at its Accept.
3. Ibex hands in sheet 3, for km 0 to 20 on day 1. Review is redrawn with sheet 3 on top, and its Accept is just where sheet 2's was.
4. The engineer's press lands 0.1 s after that.

**The right answer** is that sheet 3 is still waiting. NOTES.md says, of accepting, "If the screen has been redrawn for someone else's change, the first press is stopped". The engineer never read sheet 3, or what it would earn and take.

**What it did.** It accepted sheet 3 on that first press, with only the usual "Sheet 3 is accepted." Ibex had 20,000 m, Yak's sheet 1 went from 5,000 m to 0, and sheet 2 was still waiting. Returning sheet 3 undoes the credit, if the engineer notices.

It also happens when two engineers work down the queue. A colleague accepts the top sheet, the next takes its place, and a press 0 to 0.5 s later accepts that one. I saw that in all five tries. The engineer's own double click is harmless.

### For the owner to decide
README.md or NOTES.md allows each of these. I tried them, and each could hurt someone.

1. **A part lets a crew hold its place with a guess.** Ibex hands in km 0 to 20 first thing. Yak's km 10 to 13 for that day is accepted. Ibex's sheet is then accepted for km 12 to 15, and Yak falls from 3,000 m to 2,000 m. NOTES.md sends corrections to the back of the line to prevent this. The engineer sees what the part takes, and can return the sheet instead.
2. **What was left out can come back unmarked.** Km 11 to 14.1 is accepted for km 11 to 14, and the crew hands in km 14 to 14.1 for the same day. Review says that it would earn 100 m of winter snow, and not that an engineer has turned those meters down.
3. **"Could still move" says 0 m of credit that can all go.** Yak's km 0 to 5 is returned, and Ibex's for the same day is accepted. Neither Credit nor Ibex's sheet gives a warning. Yak's is accepted after all, and Ibex goes from 5,000 m to 0.
4. **One engineer can hand in a sheet and accept it, under a member's name.** They invite a second address of their own, name it "ann" like a real member, and put it in her crew. The history says that ann handed it in. Only People shows that there are two.
5. **Crews that always claim from km 0 to the day's front can in time make closing impossible.** Credit took 0.2 s with 600 such sheets, 1 s with 1,000, 8 s with 2,000 and 25 s with 3,000. At 3,000, closing the season was refused after 10 s, with "ask for less at once". That's about five seasons, and a server keeps them all.
6. **Disable can turn into Enable in an open menu.** An engineer opens someone's menu to disable them, and a colleague does it first. That item now says Enable, and pressing it lets them back in.
7. **One member can fill the register for good.** A script handed in and withdrew 10,000 sheets in 32 s. The register's reply was then 1.4 MB, for everyone.

### What else I tried
- 40 random seasons of 220 steps on the built server, against a model of my own, with parts, returns, withdrawals, late and struck-out blockages, closings and kills. Credit, the road, previews, "could still move", adjustments and their whys all agreed, and no closed download changed.
- The form for a part, in Chromium at 360 px and in scenes: odd markers, blank reasons, Enter before its answer has come, an outage, and a colleague who returns or accepts the sheet meanwhile.
- Forms left open over midnight or reloaded, markers in four languages' settings, and the pass with the server down, which says that it's out of date.
- Calls by a visitor and a newcomer, an engineer changing an admin's invitation, a member's address as ADMIN_EMAIL, a repeated call across a restart, and dates in the years 1 and 9999.
