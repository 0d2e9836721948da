# Clearing the Pass

Snow crews opening a Himalayan pass hand in the markers between which they cleared the road each day. An engineer accepts or returns those sheets, and records snowfalls and slides. The app replays it all in order, so it can tell a repeated claim from road that really was buried again. It credits each crew, draws the pass as it stands or stood on any day, and says how far the road is reported clear from either end.

## Starting it

    ADMIN_EMAIL=you@example.com ADMIN_PASSWORD=a-long-password stet run --watch

Open http://127.0.0.1:8081, sign in with those, and describe the pass. Under People, add the crews. Their members join by themselves or are invited, and see nothing until an engineer puts them in a crew. `stet run` prints the mail that it would send, and needs Node 22.15 or later. The server also starts with no settings, but then nobody is in charge.

The admin is an engineer who also gives out roles, and any admin can demote or disable another. [NOTES.md](NOTES.md) has the rules, who may do what, and the questions that the brief left open.

## What's proved
`stet prove` shows these for every input.

- **The replay credits a sheet with exactly the meters that it should:** those that no accepted sheet ahead of it claims, and those that have been blocked again since the last that does. Blockages come first on a date, and then sheets as they were handed in. The order of accepting plays no part.
- **Two sheets are never both credited for a meter** unless it was blocked between their dates.
- **The distance that the replay finds clear from each end is exact.** Each meter of it has an accepted sheet and no later blockage, and the next meter doesn't.
- **What's replayed is just the accepted sheets and the blockages that haven't been struck out.**
- **No call to the server can** hand in a sheet for another crew or out of turn, edit or delete a sheet or its history, or change a status without adding to that history. Only an engineer can accept or return a sheet, and never one that they handed in. Only an engineer can describe the pass, form crews, or record or strike out a blockage. No new record is off the road or outside the dates allowed.

That changing the pass leaves no record out is checked on every change.

## What's only tested
- Everything between the replay and the screen: adding up each crew's credit, its split into winter snow and road buried again, which sheet or blockage is named as the reason, the previews, the download and the drawings. The totals are also compared with a plain model, on generated seasons.
- That a sheet is saved with the date and markers that were typed, and just once through a lost reply, a race or a crash.
- Who can see what. A sheet's notes are private rows, which only one function can open.

Each screen replays the records afresh. With 3,000 sheets and 300 blockages, which is about five seasons, the slowest query took 0.15 s here (test/long_season.py). That time grows with the square of the number of sheets.

## Reading the code
- src/credit_rules.stet says the brief's rules of one meter, and src/replay.stet is proved to follow them.
- src/state.stet has what's saved, src/rules.stet how it may change, and src/access.stet who may do what. Most other files in src/ export what the screens in site/src/ call, and share/ has what both sides need.
- `stet test --scripts` runs the tests. src/season.tests has a realistic month, for screenshots. After changing a saved type, run `stet accept`.

The page uses Stet's look, data table, dialogs, menus, toasts, avatars and icons. It leaves out extra/zoomable, since the whole road should stay in view and the list under the drawing has each blocked stretch to the meter. It leaves out widgets/range_slider for markers, which have to be typed exactly, and widgets/tabs, since each screen has an address. The day-by-day chart is a drawing and not a data table, and Stet has no part for charts.

## Putting it online
Stet's pages are experimental.

For a hosting service, run `stet release --verify --target x86_64-linux-gnu` and then `stet deploy docker`, which adds a Dockerfile and out/backup. Ship everything in out/, and give it these settings. `stet doc DEPLOY BACKUPS` has the rest.
- HOST=0.0.0.0 serves other machines, and PORT is 8080 by default. HOSTS lists the names that people call it by, separated by commas, such as notes.example.com or a router's nas.lan or nas.fritz.box. The server refuses any other, apart from an address or a local name such as localhost.
- STET_BEHIND_PROXY=https says that a proxy in front of it handles TLS. With no proxy, as on a local network, set it to `none`. Passwords and cookies then travel unencrypted.
- DATA is the folder that it saves in, which has to be on a disk that lasts. After the first start, set DATA_THERE=1, so that it won't start empty if that disk is missing. Back it up with `out/backup --from FOLDER --to NEW_FOLDER`, and never with cp.
- ADMIN_EMAIL and ADMIN_PASSWORD add an admin. Use an address that's yours, since its mail can reset the password. If no admin can sign in, a new address adds another.
- SMTP is the mail relay's HOST:PORT, and SMTP_LOGIN is user:password@HOST if it needs a login. MAIL_FROM is the sender's address, and SITE_URL is where a mail's links lead.
