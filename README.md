# Clearing the Pass

This is a web app for the crews who clear a Himalayan pass of snow, and for the engineers who check their work. It tells a repeated claim from road that really was buried again, so that a crew is credited only for road that was blocked.

Each day, a crew hands in a *sheet*, which gives the two distance markers between which it cleared the road. An engineer accepts the sheet, whole or in part, or returns it. Engineers also record each snowfall or slide, which is a *blockage*. The app replays these records in order of date. It credits each crew in meters, draws the pass as it stands or stood on any day, and says how far the road is reported clear from either end.

Crews are paid from *statements*. An engineer closes a period, which fixes its statement for good. Late records are still taken, and any credit that they move in a closed period is carried to the next statement, as an adjustment that says why.

[NOTES.md](NOTES.md) has the rules in full, and says who may do what.

## An example
You need Stet, and Node 22.15 or later. Start the server from the project's folder:

    ADMIN_EMAIL=you@example.com ADMIN_PASSWORD=a-long-password stet run

1. Open http://127.0.0.1:8080, and sign in with that address and password. You're the admin, an engineer who also gives out roles.
2. Choose **Describe the pass**. Name it Rohtang La, with 1 March 2026 as the first day of work. The near end is Gulaba, at marker 0 and height 2900, and the far end is Koksar, at marker 20 and height 3140. Choose **Save the pass**. All of that road starts under snow.
3. Under **People**, add the crew Yak. Then choose **Invite someone**, and invite Ann, at ann@example.com. Open the menu on her row, and choose **Put in Yak**.
4. The server prints the mail that it would send. Open the link in that mail in a private window, set a password, and sign in there as Ann.
5. As Ann, choose **Hand in a sheet** on the Pass screen, and hand in km 0 to 5 for 2 March 2026. In the same way, hand in km 4 to 6 for 3 March, and km 1 to 3 for 5 March.
6. As the engineer, choose **Record a blockage** under **Blockages**. Record a snowfall on km 2 to 4, which fell on 4 March 2026, before that day's work.
7. Under **Review**, accept the three sheets.

Each sheet's page now says what it earns, and why.

| Sheet | Claim | Earns | Why |
|-|-|-|-|
| 1 | km 0 to 5 | 5,000 m | All of it was winter snow. |
| 2 | km 4 to 6 | 1,000 m | Km 4 to 5 repeats sheet 1. |
| 3 | km 1 to 3 | 1,000 m | Km 1 to 2 repeats sheet 1, but km 2 to 3 was buried again. |

**Credit** gives Yak 7,000 m, of which 6,000 m is for winter snow and 1,000 m for road that was buried again. Another 2,000 m was repeated, and isn't credited. **Pass** reports the road clear as far as km 3, where the rest of the snowfall lies.

## What's proved
`stet prove` shows that these hold for every input.

**Credit and the road**
- A sheet is credited with exactly the meters that no accepted sheet ahead of it claims, and those that have been blocked again since. The order of accepting plays no part. Two sheets are never both credited for a meter unless it was blocked between their dates.
- A sheet that's accepted in part earns what it would within that part, and does nothing outside it.
- Every figure in Credit's totals is exact, for each crew and any period. The crews add up to the total, and are never credited with more road than was blocked.
- The distance that's reported clear from each end is exact on any day, and so is which road is blocked. So is the blockage form's count of meters that would stay clear.

**Records**
- A sheet or a blockage is taken just when the rules allow it, and is saved with the date, markers and note that were sent. A sheet goes only to the crew that the request names.
- Correcting, withdrawing, accepting, returning and striking out are refused just when the rules don't allow them, or what was shown has since changed.
- No call can delete a record, edit a blockage, or change a sheet's crew, date, markers or place in line. Each change to a sheet adds one line to its history, which says who made it, and is never edited.
- Every record that can count stays on the road, and isn't dated before the first day of work. Correcting the pass changes no crew's credit.

**Statements**
- No call can change or delete a saved statement, and closing a period changes nothing else.
- A statement is saved with just the lines that it should have, and its sums are exact.
- Just after a closing, each sheet dated through that day has lines that add up to exactly its credit. So no meter is paid twice and none is lost, as long as negative adjustments are really taken back.

**People**
- Only an engineer can describe the pass, form crews, record or strike out a blockage, close a period, or decide on a sheet. Nobody decides on a sheet from the account that handed it in.
- An engineer can't be put in a crew, or hand in, correct or withdraw a sheet.
- A crew is never sent the lines of another crew's history, which hold its notes and the engineers' reasons.

The proofs are about what the server saves and replies. They take the page's word for what was typed and shown, and Stet's word for its store and for who is signed in. They say nothing of a call that panics or runs out of time. Some rest on the saved rows being valid, which every change is proved to keep, and a new release checks as it starts.

Two more rules are checked on every change, which is refused if it would break one. Someone who is made an engineer leaves their crew, and no unused invitation outlasts its recorded sender's access or role.

## What's only tested
`stet test --scripts` runs the tests, some of which need Chromium. No proof covers what follows.
- Scenes check everything that the page draws or sends. That includes stopping a press, keeping an unsent sheet, and showing a sheet's history or a statement just as it was saved.
- A plain model checks the explanations, on generated seasons: which record is named as a reason, what one sheet would take from another, and why a line was adjusted. It also checks the previews' figures, the queue, the day-by-day chart, the downloads and the adjustments to come.
- Examples check which day it is at the pass, a statement's first day, the landmarks, and that Close notices any change to the statement that was shown.
- Simulations check that a sheet, a part or a statement is saved just once through a lost reply or a race, and a sheet through a crash too.
- Other tests cover the accounts, which invitations are withdrawn, and the rest of who can see what. Every call is tried as a visitor, a newcomer, a member and an engineer, and five scenes look for a note, a reason or an address that leaks by some other way.

## Limits
- A server has one pass, with up to 20 landmarks. The next winter is recorded as a snowfall. The app counts meters, and not money.
- The app takes people's word. It can't know whether a blockage fell before the day's work or after it, or whether a sheet was a guess that turned out true.
- Nothing notices a blockage that's recorded twice.
- Striking out a blockage gives no warning that the road will be reported clear.
- A sheet that's handed in with no signal isn't sent later by itself.
- Only its own crew can withdraw a returned sheet that stops the pass from being corrected.
- "Could still move" leaves out returned sheets, though one that's accepted after all takes its meters too.
- A note or a reason has up to 500 characters. A crew that has 1,000 sheets waiting can correct them, but can hand in no more. There's no limit on the sheets that it withdraws or corrects, which stay in the register for good.
- The search on Sheets lists each row that has all of the words typed, anywhere in what it shows. So "Sheet 2" can list other sheets too.
- Each step has a name on it, but none needs a second person. An engineer can invite a second address of their own into a crew, and can return a sheet or record a blockage so as to raise their own old sheet's credit.
- If two people change someone's role, or disable and enable them, the last press wins.
- An invitation from before the app recorded senders isn't withdrawn when its sender loses access, so look over People for those.
- Each screen replays the records afresh, in a time that grows with the square of the number of sheets. With 3,000 sheets and 300 blockages, which is about five seasons, the slowest query took about 0.1 s, or 0.2 s with a crew's full backlog waiting. But with 3,000 sheets that each cover all of the earlier ones, Credit took 28 s, and a closing was refused for taking over 10 s.

## Working on it
[AGENTS.md](AGENTS.md) is the guide to the code.

The page uses Stet's look, data table, dialogs, menus, toasts, avatars and icons. It leaves out extra/zoomable, since the whole road should stay in view, widgets/range_slider, since markers have to be typed exactly, and widgets/tabs, since each screen has an address. The day-by-day chart is a drawing and not a table, and Stet has no part for charts.

## Putting it online
Stet's pages are experimental.

For a hosting service, run `stet release --verify --target x86_64-linux-gnu` and then `stet deploy docker`, which adds a Dockerfile and out/backup. Ship everything in out/, and give it these settings. `stet doc DEPLOY BACKUPS` has the rest.
- HOST=0.0.0.0 serves other machines, and PORT is 8080 by default. HOSTS lists the names that people call it by, separated by commas, such as notes.example.com or a router's nas.lan or nas.fritz.box. The server refuses any other, apart from an address or a local name such as localhost.
- STET_BEHIND_PROXY=https says that a proxy in front of it handles TLS. With no proxy, as on a local network, set it to `none`. Passwords and cookies then travel unencrypted.
- DATA is the folder that it saves in, which has to be on a disk that lasts. After the first start, set DATA_THERE=1, so that it won't start empty if that disk is missing. Back it up with `out/backup --from FOLDER --to NEW_FOLDER`, and never with cp.
- ADMIN_EMAIL and ADMIN_PASSWORD add an admin. Use an address that's yours, since its mail can reset the password. If no admin can sign in, a new address adds another.
- SMTP is the mail relay's HOST:PORT, and SMTP_LOGIN is user:password@HOST if it needs a login. MAIL_FROM is the sender's address, and SITE_URL is where a mail's links lead.
