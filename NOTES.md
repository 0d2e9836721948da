# Notes

## Open questions
None.

## Rules that always hold

### Credit
- A meter earns credit once each time it's blocked. Claiming it again earns nothing until a snowfall or a slide has covered it.
- Two snowfalls on a meter that nobody cleared in between are one clearing's worth.
- On one date, blockages come before clearing.
- If two sheets claim a meter on one date, the one that was handed in first gets it, whichever is accepted first.
- Only accepted sheets earn credit or clear the road, and a blockage that's struck out counts for nothing.
- A sheet that's accepted in part earns no credit and clears no road outside that part. The rest isn't a repeat either.
- Within the part, it earns just the meters that it would if it were accepted whole.
- No meter is reported clear unless an accepted sheet covers it and no blockage is dated later.
- The meters that the form says would stay clear are just those of its stretch that are reported clear once the blockage is recorded, if nothing else has changed.

### Records
- A sheet's crew, date, markers and place in line never change, and no sheet is deleted.
- A part is one stretch of at least 1 m, within its sheet's markers, and never all of them. Only an accepted sheet has one, and it changes only by returning the sheet and accepting it again.
- A first press never accepts a sheet whose Accept someone else's change has just put under the pointer.
- Every step that a sheet takes is recorded with who took it, and that record never changes.
- A sheet is replaced only by a correction from its own crew, and by just one.
- A blockage is never edited or deleted. A wrong one is struck out, with a reason.
- No sheet is dated after today at the pass, and no blockage after tomorrow.
- Every record that counts, or could come to count, lies on the road and isn't dated before the first day of work. Those are the waiting, returned and accepted sheets, and the blockages that aren't struck out.
- Correcting the pass changes no record, and no crew's credit.

### Statements
- A closed statement never changes, whatever happens later. It keeps the names that it was closed with, the crews' and the engineer's.
- Just after any closing, each sheet dated through that day has lines, over all statements, that add up to exactly its credit. So no meter is paid twice, and none is lost.
- Only an engineer closes a period, and doing so changes no credit and nothing on the road.
- A period ends before today at the pass, not before the first day of work, and after the last day closed.
- A period covers every day up to its last. So days that are added by moving the first day earlier count as closed, and a sheet for one of them is an adjustment. Statement 1 goes on showing the first day that it was closed with.
- A statement quotes no note or reason.

### People
| Who | Sees | Does |
|-|-|-|
| A visitor, or a member who has no crew yet | Nothing about the pass | Joins, and waits to be put in a crew |
| A crew member | The pass, the blockages, the credit, the statements, the adjustments to come, and every sheet's crew, date, markers, status and accepted part. Only their own crew's notes and remarks | Hands in, withdraws and corrects their own crew's sheets |
| An engineer | All of that, with every crew's notes and remarks, and people's addresses | Describes the pass, forms crews, invites and disables members, accepts sheets whole or in part, returns them, records and strikes out blockages, closes periods |
| An admin | What an engineer sees | What an engineer does, and gives out roles |

- Nobody hands in a sheet for another crew, or in another's name.
- No sheet, or its note, goes to another crew than the one that the form named.
- Nobody gets in by an invitation whose sender has since been disabled or given a lower role.
- Nobody accepts or returns a sheet that they handed in, even once they've been made an engineer.

## Other rules
- The engineer gives the two markers between which winter closed the road, and all of that is under snow on the first day of work.
- A corrected sheet is a new one, at the back of the line, or a crew could hold a place with a guess and fill it in later. A returned sheet that's accepted after all, unchanged, keeps its place. So does a guess that's handed in at dawn and turns out true.
- A waiting sheet doesn't hold its meters. A later sheet that's accepted first has the credit until the earlier one is accepted, and that credit is shown as "could still move". That figure leaves out returned sheets, though one that's accepted after all takes its meters too.
- Only a statement is final. A late sheet or blockage is taken even in a closed period, and the pass, the register and Credit show the replay as it stands. The app counts meters, and not money.
- A statement has a line of work for each accepted sheet in its period, even for 0 m. It has an adjustment for each earlier sheet whose credit differs from its lines so far, and a sheet that isn't accepted has a credit of 0. It lists every crew, even one with no lines, and what's due may be negative. Waiting sheets don't stop a closing, and nor does having no lines.
- An adjustment names each record that has begun or ceased to count since the last closing, if that's the sheet itself, or shares a meter with it and is replayed before it. So it can name one that moved no credit, and never names one that changed and changed back. A sheet that's accepted in part goes by that part. One that now counts for another stretch than it did at that closing is named once, with both, if either shares a meter.
- Closing is refused if anything on the statement has changed since it was shown, even a why or a crew's name. The number of waiting sheets isn't part of it. If the screen has been redrawn for someone else's change, the first press is stopped, and the next goes through.
- A preview of a sheet or a blockage names the sheets in closed periods whose credit would move, and says that this will be carried forward. A crew that's typing a sheet sees that too. A closing doesn't stop a press on Accept, unless that notice moves the button.
- An engineer may decide for a crew that they were in, on all but the sheets that they handed in themselves. They may return a rival's sheet, or record a blockage, that raises their own old sheet's credit, and may invite a second address of their own into a crew. Each step has a name on it, but none needs a second person.
- Markers are kilometers, to the meter, and can be given in either order. A stretch from km 2 to km 3 is 1,000 m, and shares no meter with one from km 3.
- A sheet is one stretch on one day. A crew that worked in two places hands in two.
- A crew that has 1,000 sheets waiting can't hand in another until one is decided on or withdrawn. It can still correct one. There's no limit on the sheets that it withdraws or corrects, which stay in the register for good.
- A sheet that's typed and not sent stays on the device with its date, for that account alone, even after signing out. On a later day it's offered, and the form starts blank.
- The form names the sheet's crew, which is fixed once a marker or a note is typed, and is kept on the device with them. If the member is in another crew when Hand in arrives, it's refused, naming both. What was typed stays, the form then names the new crew, and the next press hands it in for that. Renaming a crew doesn't stop Hand in. A correction is refused in the same way, and can't go to the new crew.
- A blockage isn't recorded until the engineer says whether it fell before that day's work or after it, and the form starts with neither. "After" saves it under the next day's date, which the form shows. The limits on dates and the previews go by that date, and the pass shows a blockage that's dated tomorrow at once.
- If some of a new blockage's stretch would still be reported clear, the form says how many meters, and the engineer may record it anyway. It names every accepted sheet that claims one of those meters with no blockage dated later, even one that earned nothing for it. It shows no answer until it has the one for the markers and date that are typed.
- A crew can't hand in the same date and markers twice while the first sheet is waiting or accepted.
- Returning a sheet takes a reason. An engineer can return one that was accepted by mistake, which takes back its credit.
- Wherever an engineer can accept a sheet, they can accept part of it, with a reason that only its crew and the engineers can read. It keeps its place in line, and counts for credit and the road as if it had been handed in for just that part. The register's filter lists it under Accepted.
- Statements and downloads give the part's markers for a sheet that's accepted in part. Once it's returned it has no part, so an adjustment that takes back its credit gives the markers that were handed in.
- The check for a double, and what the pass has to fit, go by the markers that were handed in, even for a sheet that's accepted in part. So its crew can hand in what was left out, as a new sheet.
- A crew can withdraw a sheet that's waiting or returned. A withdrawn or corrected sheet can't be accepted.
- A person is in one crew at a time, and engineers are in none. Someone who is made an engineer, or invited again as one, leaves their crew. Sheets stay with the crew when someone moves.
- Putting someone in a crew, or taking them out, is refused if their crew is no longer the one that the screen showed when their menu was opened. The refusal says where they are now. Renaming a crew stops no press.
- Disabling someone, or lowering their role, withdraws every unused invitation that they were the last to send, whatever role it's for. Enabling or promoting them brings none back, and those people can be invited again.
- For a change of role, Disable and Enable, the last press wins.
- Accepting, returning, withdrawing or correcting a sheet is refused if it has taken any step since it was shown, even if its status is the same again. So every crew is sent how many steps a sheet has taken.
- Accepting a sheet, whole or in part, is refused if what it would earn or take has changed since the engineer's screen showed it. A part can't be accepted until the form has the answer for the markers that are typed. If the screen has been redrawn for someone else's change, the first press is stopped, and the next goes through.
- Once someone else's change has brought an Accept onto the screen, moved it, or uncovered it by closing a dialog, the first press on any such Accept saves nothing and says why. That change then stops no other press, even on a sheet whose figures it altered. A double click is one press. An engineer's own decisions never cause this, on any device.
- The search on Sheets lists each row that has all of the words typed, anywhere in what it shows. So "Sheet 2" can list other sheets too.
- A period on the Credit screen chooses sheets by their dates. Road that was cleared before it is still a repeat within it.
- Dates are the pass's, by the time zone that the engineer chose. A pass has up to 20 landmarks.
- A sheet that's left wholly or partly off the road, or before the first day, still has its page and its history. The page says that it's outside the pass.
- A server has one pass. Its ends and first day can be moved past any record that can no longer count, which stays listed as it was typed. Otherwise the refusal names a record that's in the way. Its time zone can't be changed so as to put any record in the future, even one that can't count. So just after midnight, a zone that's still on the day before may have to wait. The next winter is recorded as a snowfall.
