# Notes

## Open questions
None.

## Rules that always hold

### Credit and the road
- A meter earns credit once each time it's blocked. So a repeated claim earns nothing, and two snowfalls with no clearing between them are one clearing's worth.
- On one date, blockages come before clearing, and the sheet that was handed in first gets a meter, whichever is accepted first.
- Only accepted sheets earn credit or clear the road, and a blockage that's struck out counts for nothing.
- A sheet that's accepted in part keeps its place in line. Within the part, it earns just what it would if it were accepted whole. The rest earns nothing, clears nothing and isn't a repeat.
- No meter is reported clear unless an accepted sheet covers it and no blockage is dated later.
- The meters that the blockage form says would stay clear are just those that are reported clear once it's recorded, if nothing else has changed.

### Records
- A sheet's crew, date, markers and place in line never change, and no sheet is deleted.
- Every step that a sheet takes is recorded with who took it, and that record never changes.
- A part is one stretch of at least 1 m, within its sheet's markers, and never all of them. Only an accepted sheet has one, and it changes only by returning the sheet and accepting it again.
- A sheet is replaced only by a correction from its own crew, and by just one.
- A blockage is never edited or deleted. A wrong one is struck out, with a reason.
- No sheet is dated after today at the pass, and no blockage after tomorrow.
- Every record that can count lies on the road and isn't dated before the first day of work. Those are the waiting, returned and accepted sheets, and the blockages that aren't struck out.
- Correcting the pass changes no record, and no crew's credit.

### Statements
- A closed statement never changes. It keeps the names and the first day that it was closed with, and quotes no note or reason.
- Just after any closing, each sheet dated through that day has lines, over all statements, that add up to exactly its credit. So no meter is paid twice, and none is lost.
- Only an engineer closes a period, and doing so changes no credit and nothing on the road.
- A period ends before today at the pass, not before the first day of work, and after the last day closed.
- A period covers every day up to its last. So days that are added by moving the first day earlier count as closed, and a sheet for one of them is an adjustment.

### People
| Who | Sees | Does |
|-|-|-|
| A visitor, or a member who has no crew yet | Nothing about the pass | Joins, and waits to be put in a crew |
| A crew member | The pass, the blockages, the credit, the statements, the adjustments to come, and every sheet's crew, date, markers, status, accepted part and number of steps. Only their own crew's notes and remarks | Hands in, withdraws and corrects their own crew's sheets |
| An engineer | All of that, with every crew's notes and remarks, and people's addresses | Describes the pass, forms crews, invites and disables members, accepts sheets whole or in part, returns them, records and strikes out blockages, closes periods |
| An admin | What an engineer sees | What an engineer does, and gives out roles. Can demote or disable another admin |

- A person is in one crew at a time, and engineers are in none. Someone who is made an engineer, or invited again as one, leaves their crew. Sheets stay with the crew when someone moves.
- Nobody accepts or returns a sheet that they handed in, even once they've been made an engineer. They may decide on their old crew's other sheets.
- A sheet and its note go only to the crew that the form names, in the name of one of its members. That crew is fixed once a marker or a note is typed, and renaming it doesn't stop Hand in. If the sender has been moved, the sheet is refused, naming both crews, and what was typed stays. The form then names the new crew, and the next press hands it in for that. A correction is refused in the same way, and can't go to the new crew.
- Nobody gets in by an invitation whose sender has since been disabled or given a lower role. Either change withdraws every unused invitation that they were the last to send, whatever role it's for, and no account that's in use. Enabling or promoting them brings none back, and those people can be invited again.

### Stopping a press
- A decision is refused if what it was made on has changed since it was shown. If the screen has already been redrawn for someone else's change, the first press is stopped, and the next goes through.
  - Accepting, returning, withdrawing and correcting go by the sheet, with its crew's name and every step that it has taken, even if its status is the same again.
  - Accepting, whole or in part, also goes by what the sheet would earn and take. A part can't be accepted until the form has that for the markers that are typed.
  - Closing goes by everything on the statement, even a why or a crew's name, but not by the number of waiting sheets.
  - Putting someone in a crew, or taking them out, goes by the crew that they were in when the menu was opened, and not by its name. The refusal says where they are now.
- For 5 seconds after someone else's change has brought an Accept onto the screen, moved it, or uncovered it by closing a dialog, the first press on any such Accept saves nothing and says why. That change then stops no other press, even on a sheet whose figures it altered. A double click is one press. An engineer's own decisions never cause this, on any device, and a closing does only if its notice moves the button.

## Other rules

### The pass
- Dates are the pass's, by the time zone that the engineer chose.
- Markers are kilometers, to the meter, and can be given in either order. A stretch from km 2 to km 3 is 1,000 m, and shares no meter with one from km 3.
- The pass's ends and first day can be moved past any record that can no longer count. That stays listed as it was typed, and a sheet keeps its history and its page, which says that it's outside the pass. Otherwise the refusal names a record that's in the way.
- The time zone can't be changed so as to put any record in the future, even one that can't count. So just after midnight, a zone that's still on the day before may have to wait.

### Sheets
- A sheet is one stretch on one day. A crew that worked in two places hands in two.
- A crew can't hand in the same date and markers twice while the first sheet is waiting or accepted.
- That check, and what the pass has to fit, go by the markers that were handed in, even for a sheet that's accepted in part. So its crew can hand in what was left out, as a new sheet.
- A sheet that's typed and not sent stays on the device with its date and its crew, for that account alone, even after signing out. On a later day it's offered, and the form starts blank. One that was kept before the form named a crew is for the crew that its author is in when they next open it.
- A crew can withdraw or correct a sheet that's waiting or returned, and that sheet can then never be accepted.
- A correction is a new sheet, at the back of the line, or a crew could hold a place with a guess and fill it in later. A returned sheet that's accepted after all keeps its place.
- Returning a sheet takes a reason, and so does accepting part of one. An engineer can return a sheet that was accepted by mistake, which takes back its credit.
- Wherever an engineer can accept a sheet, they can accept part of it. The register's filter lists it under Accepted.
- A waiting sheet doesn't hold its meters. A later sheet that's accepted first has the credit until the earlier one is accepted, and that credit is shown as "could still move".
- A period on the Credit screen chooses sheets by their dates. Road that was cleared before it is still a repeat within it.

### Blockages
- A blockage isn't recorded until the engineer says whether it fell before that day's work or after it, and the form starts with neither. "After" saves it under the next day's date, which the form shows. The limits on dates and the previews go by that date, and the pass shows a blockage that's dated tomorrow at once.
- If some of a new blockage's stretch would still be reported clear, the form says how many meters, and the engineer may record it anyway. It names every accepted sheet that claims one of those meters with no blockage dated later, even one that earned nothing for it. It shows no answer until it has the one for the markers and date that are typed.

### Statements
- Only a statement is final. The pass, the register and Credit show the replay as it stands, even for a closed period.
- A statement has a line of work for each accepted sheet in its period, even for 0 m. It has an adjustment for each earlier sheet whose credit differs from its lines so far, and a sheet that isn't accepted has a credit of 0. It lists every crew, even one with no lines, and what's due may be negative. Waiting sheets don't stop a closing, and nor does having no lines.
- Statements and downloads give the part's markers for a sheet that's accepted in part. Once it's returned it has no part, so an adjustment that takes back its credit gives the markers that were handed in.
- An adjustment names each record that has begun or ceased to count since the last closing, if that's the sheet itself, or shares a meter with it and is replayed before it. So it can name one that moved no credit, and never names one that changed and changed back. A sheet that's accepted in part goes by that part. One that now counts for another stretch than it did at that closing is named once, with both, if either shares a meter.
- A preview of a sheet or a blockage names the sheets in closed periods whose credit would move, and says that this will be carried forward. A crew that's typing a sheet sees that too.
