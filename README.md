# Clearing the Pass

Snow crews opening a Himalayan pass hand in the markers between which they cleared the road each day. An engineer accepts those sheets, whole or in part, or returns them, and records snowfalls and slides. The app replays it all in order, so it can tell a repeated claim from road that really was buried again. It credits each crew, draws the pass as it stands or stood on any day, and says how far the road is reported clear from either end.

Blockages come before clearing on a date, so one that fell after the day's work is saved under the next day. The app can't know when something fell. It asks, and takes the engineer's word for before or after.

A sheet goes only to the crew that its form names. One that was left unsent on a device before the form named a crew is taken to be for the crew that its author is in when they next open it.

When someone else's change brings an Accept onto an engineer's screen or moves it, their first press on it saves nothing, and says why. That lasts 5 seconds from the redraw.

Crews are paid from statements. An engineer closes a period, which fixes its statement for good. Late records are still taken, and any credit that they move in a closed period is carried to the next statement, as an adjustment that says why.

## Starting it

    ADMIN_EMAIL=you@example.com ADMIN_PASSWORD=a-long-password stet run --watch

Open http://127.0.0.1:8081, sign in with those, and describe the pass. Under People, add the crews. Their members join by themselves or are invited, and see nothing until an engineer puts them in a crew. `stet run` prints the mail that it would send, and needs Node 22.15 or later. The server also starts with no settings, but then nobody is in charge.

The admin is an engineer who also gives out roles, and any admin can demote or disable another. Disabling someone, or lowering their role, withdraws the unused invitations that they were the last to send. That leaves alone accounts that are already in use, and invitations from before the app recorded their senders, so look over People for those.

[NOTES.md](NOTES.md) has the rules, who may do what, and the questions that the brief left open.

## What's proved
`stet prove` shows these for every input.

### Credit and the road
- **A sheet is credited with exactly the meters that it should be:** those that no accepted sheet ahead of it claims, and those that have been blocked again since the last that does. Blockages come first on a date, and then sheets as they were handed in. The order of accepting plays no part. That's the figure in the register and on the sheet's own page.
- **Two sheets are never both credited for a meter** unless it was blocked between their dates.
- **What's replayed is the accepted sheets and the blockages that haven't been struck out,** each just once. A sheet that's accepted in part is replayed as just that part, in its own place in line, so the rest isn't a repeat either.
- **A sheet that's accepted in part earns no credit and clears no road outside that part.** There the road, and every sheet's credit, are as they'd be if it weren't accepted.
- **Within the part, it earns just the meters that it would if it were accepted whole.**
- **Every figure in the totals is exact,** for each crew and any period: credited, winter snow, buried again, repeated, could still move, and the number of sheets. So are the figures that the download is written from, for each accepted sheet in the period. "Could still move" counts only what waiting sheets would take, and not returned ones.
- **The crews add up to the total, and a period cut in two adds up to the whole.**
- **The crews are never credited with more road than was blocked.** Their credit is winter snow plus road buried again. The first is at most the road's length, and the second at most the blockages' lengths together.
- **The distance that's reported clear from each end is exact,** on any day. Each meter of it has an accepted sheet and no later blockage, and the next meter doesn't. So is the length that's still blocked, and which pieces of road are clear. "As it stands" counts every record, whatever its date.
- **The blockage form's count of meters that would stay clear is exact.** That many are reported clear on its stretch once it's recorded, if nothing else has changed. Which sheets it names is only tested.

### Records
- **A sheet or a blockage is taken just when it's valid, and is saved with the date, markers and note that were typed.** A blockage that fell after the day's work is judged and saved by the next day's date.
- **A sheet and its note go to the crew that the page names,** or nowhere. It's refused if that isn't the sender's crew when it arrives. That the page sends the crew that its form shows, and what the refusal says, are only tested.
- **Correcting, withdrawing, accepting, returning and striking out are refused just when** NOTES.md doesn't allow them, or the record is no longer as it was shown. For a sheet, a new name for its crew counts as a change. Each changes the record that the page names.
- **A part is accepted just when** that engineer could accept the sheet, the markers give at least 1 m of it and not all of it, and what the part would earn and take is still as it was shown. It's saved with those markers and the reason.
- **A crew that has 1,000 sheets waiting can hand in no more,** apart from corrections. That's the only time that a valid sheet is refused, unless it's a double or names another crew.
- **No call to the server can** hand in a sheet for another crew or ahead of its place in line, change a sheet's crew, date or markers, edit its history or a blockage, or delete any of them. No new record is off the road or outside the dates allowed.
- **Every record that counts, or could come to count, is on the road and isn't dated before the first day,** after any change.
- **A change to the pass is refused just when** it would leave out such a record, or put any record or the first day in the future. That's if its landmarks are in order and nobody else has changed it, both of which are only tested. It changes nothing else that's saved, and so no crew's credit.
- **Each change to a sheet adds one line to its history,** with its new status and part, the time and who made the change. A return has a reason, and so does a part. A part can't change while its sheet stays accepted. That the sheet's page gives all of those lines is only tested.
- **A sheet is replaced just when its own crew hands in a correction that names it.** A blockage is never struck out already when it's recorded.

### Statements
- **No call to the server can change or delete a saved statement.** That its page and its download show just what was saved is only tested.
- **Just after a closing, each sheet dated through that day has lines, over all statements, that add up to exactly its credit.** So no meter is paid twice, and none is lost, as long as negative adjustments are really taken back.
- **A statement is saved with just the lines that it should have:** work for each accepted sheet in the period, and an adjustment for each earlier sheet whose credit differs from its lines so far. Each has its sheet's crew, date and markers, which are the part's if it's accepted in part. Every crew is listed, and the sums are exact for each and for all.
- **Only an engineer closes a period, and that changes nothing else that's saved,** and so no credit and nothing on the road.
- **A closing is refused just when** its day isn't over, is before the first day or is already closed, or the statement is no longer as it was shown. The two are compared by a SHA-256 fingerprint, and that every change alters the fingerprint is only tested.

### People
- **Only an engineer can** accept or return a sheet, and never from the account that handed it in. Nothing stops one person from having two accounts. Only an engineer can describe the pass, form crews, set someone else's name, or record or strike out a blockage.
- **An engineer can't be put in a crew,** or hand in, correct or withdraw a sheet. The only function that changes someone's role takes a new engineer out of their crew.
- **Putting a member in a crew, or taking them out, is refused just when** the crew doesn't exist, or theirs is no longer the one that was shown. It moves nobody else. What the refusal says is only tested.
- **A crew is never sent the lines of another crew's history,** which hold its notes and the engineers' reasons. It's still told who handed in each sheet and when, and how many steps the sheet has taken.

### Where the proofs stop
- They're about what the server replies and saves, and not about what the page draws or sends. The server takes the page's word for what was typed and shown, and for which record was meant. That's only tested.
- They say nothing of a call that panics or runs out of time, as a closing can with thousands of overlapping sheets.
- They take Stet's word for its store and for who is signed in. An export for engineers relies on Stet to turn others away before it runs.
- Those about dates share `Pass.date_at` with the code, so which day it is at the pass is only tested.
- Accepting, whole or in part, is proved to be refused if a sheet's effect has changed, but working out what it takes from other sheets is only tested.
- A note could still be copied elsewhere before it's saved, or quoted by a rule, since the rules may open any history. That neither happens is only tested.
- The sums, the limit on credit, that a sheet's lines add up, and the privacy of notes rest on the rows being valid: each sheet that can count is on the road, each sheet's crew exists, its history belongs to that crew, and it has no line on a statement that ends before its date. Every change is proved to keep that so, and a new release tests it on the rows that it starts with.

## What's checked as it runs
That nobody is left in a crew by a change that makes them an engineer is also checked on every change, which is refused if they are.

So is that no unused invitation has a recorded sender who is disabled, or has a lower role than when they sent it. That sending one records its sender, and that just the right ones are withdrawn, are only tested, against a plain model in src/people.tests.

## What's only tested
- Which sheet or blockage is named as the reason, what one sheet would take from another, the previews of credit, the queue, the day-by-day chart, and writing out the download. src/model.tests compares these, and the proved figures, with a plain model on generated seasons. src/outcome.tests compares what's taken with two runs of the proved replay.
- Each adjustment's why, a statement's first day, the count of waiting sheets, the adjustments to come, and the lines on a sheet's page. All but the first day are compared with the model too. Which sheets a preview says are in a closed period is tested by example.
- The screens and the drawings. That includes keeping an unsent sheet's date and crew, stopping Accept, Accept this part or Close when its figure has just been redrawn, and hiding a preview that's out of date. src/strays.tests measures in Chromium which Accepts a change has moved, and checks that just those are stopped.
- That a sheet is saved just once through a lost reply, a race or a crash, and a statement or a part through a lost reply or a race.
- The rest of who can see what, and the accounts. Every export is tried as a visitor, a newcomer, a member and an engineer. Five tests play a scene twice, changing only a crew's note, an engineer's reason or someone's address, and compare all that outsiders are sent.

Each screen replays the records afresh. With 3,000 sheets and 300 blockages, which is about five seasons, the slowest query took about 0.1 s here, and about 0.2 s with a crew's full backlog waiting too (test/long_season.py). That time grows with the square of the number of sheets, and faster if many cover the same road. With 30 statements as well, and a third of the sheets accepted in part, a closing, accepting a part and each of their queries took under 0.1 s (test/many_statements.py). In the worst case tried, 3,000 sheets that each cover all of the earlier ones and a little more, Credit took 28 s and a closing was refused for taking over 10 s.

## Reading the code
- src/credit_rules.stet says the brief's rules of one meter, and src/replay.stet is proved to follow them. src/tally_rules.stet does the same for the totals, src/statement_rules.stet for statements, and src/record_rules.stet for what each call saves. src/credit_sums.stet, src/credit_limit.stet and src/part_limits.stet are only proofs.
- src/state.stet has what's saved, src/rules.stet how it may change, and src/access.stet who may do what. Most other files in src/ export what the screens in site/src/ call, and share/ has what both sides need.
- site/src/strays.stet stops a press on an Accept that has just moved.
- `stet test --scripts` runs the tests, some of which need Chromium. src/season.tests has a realistic month, for screenshots. After changing a saved type, run `stet accept`.

The page uses Stet's look, data table, dialogs, menus, toasts, avatars and icons. It leaves out extra/zoomable, since the whole road should stay in view and the list under the drawing has each blocked stretch to the meter. It leaves out widgets/range_slider for markers, which have to be typed exactly, and widgets/tabs, since each screen has an address. The day-by-day chart is a drawing and not a data table, and Stet has no part for charts.

## Putting it online
Stet's pages are experimental.

For a hosting service, run `stet release --verify --target x86_64-linux-gnu` and then `stet deploy docker`, which adds a Dockerfile and out/backup. Ship everything in out/, and give it these settings. `stet doc DEPLOY BACKUPS` has the rest.
- HOST=0.0.0.0 serves other machines, and PORT is 8080 by default. HOSTS lists the names that people call it by, separated by commas, such as notes.example.com or a router's nas.lan or nas.fritz.box. The server refuses any other, apart from an address or a local name such as localhost.
- STET_BEHIND_PROXY=https says that a proxy in front of it handles TLS. With no proxy, as on a local network, set it to `none`. Passwords and cookies then travel unencrypted.
- DATA is the folder that it saves in, which has to be on a disk that lasts. After the first start, set DATA_THERE=1, so that it won't start empty if that disk is missing. Back it up with `out/backup --from FOLDER --to NEW_FOLDER`, and never with cp.
- ADMIN_EMAIL and ADMIN_PASSWORD add an admin. Use an address that's yours, since its mail can reset the password. If no admin can sign in, a new address adds another.
- SMTP is the mail relay's HOST:PORT, and SMTP_LOGIN is user:password@HOST if it needs a login. MAIL_FROM is the sender's address, and SITE_URL is where a mail's links lead.
