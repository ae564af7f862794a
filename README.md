# How the Clocks Are Keeping

This is a web app for a restorer who looks after tower clocks in several Czech towns. Each clock's keeper checks in with how fast or slow it is, and what they did to it. The app works out the clock's true rate over its last four measured weeks, allowing for every reset of the hands, and tells the keeper how far to turn the pendulum's rating nut. It learns what a turn is worth from the adjustments that they report.

The restorer's board shows which clocks only look right because they're reset, which are overdue for winding, and which to regulate. Each clock's screen charts its drift since the last adjustment, and gives it month by month for up to two years.

## Try it
Build the server and start it, from this folder. It saves in data/, and Ctrl-C stops it.

    stet build
    SMTP=log ADMIN_EMAIL=you@example.com ADMIN_PASSWORD=a-long-password tmp/main

1. Open http://127.0.0.1:8080, and sign in as `you@example.com` with the password `a-long-password`. You're the restorer.
2. Press "Add a clock". Give `Telč` as the town, `Town hall` as the building, `994` as the pendulum length and `1.00` as the thread pitch. Press "Add this clock".
3. Enter the three visits below. For each, press "Check in", give the answers, and tick "This visit wasn't just now". Give that day's date and 09:00, and press "Save reading".

   | Day | How was the clock? | What did you do? |
   |-|-|-|
   | 15 days ago | Exactly right | Wound it |
   | 8 days ago | Slow, by 140 seconds | Wound it, and Reset the hands |
   | Yesterday | Slow, by 140 seconds | Wound it, and Reset the hands |

The clock's screen now says that its dial was last left exactly right, but that its true rate is **−20.0 s/day**. The verdict is **Only looks right**, and the advice is **Raise the bob by ½ a turn.** The board lists it under "To regulate".

To hand the clock to a keeper, invite them under People, and then choose them under the clock's "Edit". With SMTP=log, the server prints their link instead of mailing it.

To put a mistyped reading right, press "Strike out" on its line of the log, choose "Only its figures", and enter the visit again for the minute that the log shows. If none of it belonged there after all, press "Strike the rest".

## Limits
Entering readings:
- A paper log can be copied in, up to 365 days back. An older reading can be struck, but not entered again.
- A check-in made "just now" is dated when it reaches the server, even if it waited hours for a signal. It never corrects another, so if a keeper sends one again to mend a slip, strike out all of the first, or its reset or adjustment counts twice.
- A typed time is refused while the log shows a reading in that minute that isn't struck out. If two check-ins share a minute, both have to be struck first, and one correction then stands for both.
- A dial can be at most six hours out, so one that drifts past six hours slow is entered as nearly six hours fast. Nothing is measured up to a check that finds it over six hours from how it was last left, though measuring goes on from there. A clock that really drifts that far is either not measured, or taken to have gone the shorter way round.

Trusting the figures:
- Gains and losses cancel, both in the true rate and within a month. A clock that loses 20 s a day for two weeks and gains as much for two is "Keeping time", and only its charts show otherwise.
- A verdict only knows what was measured, and never lapses. A clock that was last checked a year ago can still be "Keeping time". So can one whose resets hide drift in gaps that are under six hours or end with no time check.
- The board doesn't list a dial for being wrong, even by the hour of summer time. Only "Dial last left" says so. If the chart's line "Had nobody reset it" begins with the hands an hour out, it stays an hour out.
- A wild reading stops the advice if the recent checks disagree, but it isn't caught with under 120 other hours to compare. Until it's struck out, it counts in the rates, the verdict, an adjustment's outcome and a turn's worth.
- A learned worth isn't forgotten when a clock gets a new pendulum or rating nut, even if you change the pitch or the length. The old nut counts in the advice until three more adjustments have gone as expected.

People:
- Any restorer can demote or disable another, which withdraws their open invitations. People who have joined stay. So do invitations from before the app saved who sent them, until they're sent again, so look through People for those.

## Putting it online
Stet's pages are experimental.

For a hosting service, run `stet release --verify --target x86_64-linux-gnu` and then `stet deploy docker`, which adds a Dockerfile and out/backup. Ship everything in out/, and give it these settings. `stet doc DEPLOY BACKUPS` has the rest.
- HOST=0.0.0.0 serves other machines, and PORT is 8080 by default. HOSTS lists the names that people call it by, separated by commas, such as notes.example.com or a router's nas.lan or nas.fritz.box. The server refuses any other, apart from an address or a local name such as localhost.
- STET_BEHIND_PROXY=https says that a proxy in front of it handles TLS. With no proxy, as on a local network, set it to `none`. Passwords and cookies then travel unencrypted.
- DATA is the folder that it saves in, which has to be on a disk that lasts. After the first start, set DATA_THERE=1, so that it won't start empty if that disk is missing. Back it up with `out/backup --from FOLDER --to NEW_FOLDER`, and never with cp.
- ADMIN_EMAIL and ADMIN_PASSWORD add the restorer. Use an address that's yours, since its mail can reset the password. If no restorer can sign in, a new address adds another.
- SMTP is the mail relay's HOST:PORT, and SMTP_LOGIN is user:password@HOST if it needs a login. MAIL_FROM is the sender's address, and SITE_URL is where a mail's links lead.

## What's proved
NOTES.md has the rules that these refer to. A *stretch* goes from how one visit left the hands to how the next time check found them, and a *run* is the time between stoppages and adjustments.
- **Who may change what** (src/state.stet). Keepers report only on their own clocks. Nobody reports in another's name, ahead of time, or on a retired clock. Only the restorer strikes out a reading, or changes a clock, its keeper or anyone's name. No reading or strike is changed or removed, and no clock is deleted.
- **Who may read a log** (src/access.stet). A clock's details and log are opened for the restorer and its keeper alone, and the page is sent every reading with its strikes. Who keeps a clock, and how many readings and strikes it has, are outside that proof.
- **Strikes and corrections** (src/visits.stet). The visits are just those that the rules give. No struck figure is used, and no reset, stoppage, adjustment or winding is lost unless its reading is struck out whole.
- **Drift** (src/stretches.stet, src/runs.stet). If the reports are true and leave out no reset, a stretch's gain is the movement's own, however the hands were reset and whenever summer time changed. That holds so long as it drifted by under six hours in that stretch. A run has every stretch that can be measured, once, and no rate crosses a stoppage or an adjustment.
- **The board** (src/assessment.stet, src/board.stet). It has every clock that its reader may see. The true rate, the count of resets, the verdict and when winding is overdue follow the rules.
- **Regulating** (src/adjustments.stet, src/worth.stet, src/advice.stet). Each adjustment's outcome, a turn's worth and the advised turns follow the rules. Nobody is told to raise a gaining clock's bob or lower a losing one's, or to move it while the recent checks disagree. At the worth shown, the advised turns bring the rate nearer zero, though the real nut may not be worth as much.
- **Bars and months** (src/charts.stet, src/months.stet). Each bar has its own stretch's rate. Each month has just the stretches that end in it, and has a rate only if they're all in one run.

The proofs end at the server, and cover working out one clock's figures from its log. They take Czech time (share/czech_time.stet) and Stet's store and sign-in on trust. They don't rule out a panic, and say nothing of rows that an older build saved.

One more rule is checked on every change, but isn't proved: only the restorer can give someone else a name when they have none.

## What's only tested
- The whole page is only tested, including its words, the board's lists, the millimetres that it advises and where the charts draw their marks. It's tried with stale screens, lost replies, people acting at once, restarts and other time zones. The steps of the example above are a test too (src/main.tests).
- Only tests show that a check-in saves what was sent, that each query passes on the right figures and names, and that a keeper can't tell what's in another clock's log.
- Only tests show that a keeper can't invite anyone or change a role, that nobody joins without an invitation, and that a removed restorer's invitations are withdrawn.
- Czech time is compared with the law on summer time. The chart's line "Had nobody reset it", and the whole way from check-ins to advice, are compared with simulated clocks.
- Generated logs show that a full correction gives the same answers as a faultless log, and a widened strike the same as a whole one.
- Data from older builds is opened by test/old_data.py.

`stet prove` checks the proofs. `stet test --scripts` runs the tests, and needs Node 22.15 or later, Python 3 and Chromium.

## Reading the code
The server is in src/. Begin with state.stet, and then follow a log through visits, stretches, runs and assessment.stet, and on to adjustments, worth and advice.stet. The lemmas in src/proofs/ can be skipped. The page starts in site/src/app.stet, and share/ has what both use. AGENTS.md says how to work here.

The page uses Stet's look, data tables, dialogs, menus, toasts, tooltips and icons. Stet has no part for charts, so they're plain SVG. We left out the widget for relative times, since its title is in the browser's zone; the combobox, since a restorer's few keepers fit in a select, and turns are easier to pick than to type as fractions; tabs, since the two charts are meant to be compared; and zoomable, since it would magnify a chart's labels and move its axes out of view.
