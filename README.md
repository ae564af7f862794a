# How the Clocks Are Keeping

A tower clock restorer's board. Village keepers check in with how fast or slow their clock is, and what they did to it. The app works out each clock's true rate over its last four measured weeks, allowing for every reset, and charts its drift since the last adjustment. The restorer sees which clocks only look right because they're reset, which are overdue for winding, and which to regulate. The app learns what a turn of each clock's rating nut is worth from the adjustments that keepers report, and tells them how far to turn it. A clock's screen also gives its drift month by month, for up to two years, so that a season can be compared with the last year's. A month that was measured on both sides of a stoppage or an adjustment has no rate.

    stet build
    SMTP=log ADMIN_EMAIL=you@example.com ADMIN_PASSWORD=… tmp/main    # then open http://127.0.0.1:8080

Sign in with those details as the restorer, invite the keepers under People, and add the clocks. With SMTP=log, the server prints each invitation's link instead of mailing it. A paper log can be copied in, up to a year back. Give a clock's thread pitch and pendulum length to get advice in turns before any adjustment has been measured.

Any restorer can demote or disable another, which withdraws the open invitations that they were the last to send. People who have joined stay. So do invitations from before the app saved who sent them, until they're sent again, so look through People for those.

Gains and losses can still cancel within those weeks. A clock that loses 20 s a day for two of them, and gains 20 s a day for the other two, is "Keeping time", and only its charts show otherwise. They cancel within a month's line in the same way.

A verdict only knows what was measured, and never lapses. A clock that was last checked a year ago can still be "Keeping time", and so can one whose resets hide drift in gaps that are under six hours or end with no time check. Nor does the board list a dial for being wrong, even by the hour of summer time. Only "Dial last left" says so.

If leaving out one recent stretch would change a clock's true rate by more than 20.0 s/day, the checks *disagree*, and the only advice is to leave the nut alone and look for a mistake. A wild reading still counts in the rates, the verdict, an adjustment's outcome and a turn's worth until it's struck out. It isn't caught with under 120 other hours to compare.

Nothing is measured across a change of summer time, and the chart's line "Had nobody reset it" leaves out that gap. The line does begin where the dial stood, so if a run's first stretch begins with the hands an hour out, so does the line.

A dial that drifts past six hours slow has to be entered as nearly six hours fast. So where a check finds it more than six hours from how it was last left, the reading is accepted, but nothing is measured up to it, and the chart's line leaves that gap out. A clock that really drifts that far between two checks is either not measured, or taken to have gone the shorter way round the dial.

A learned worth isn't forgotten when a clock gets a new pendulum or rating nut. Once an adjustment has gone as expected, changing the pitch or the length doesn't change the worth, and the old nut counts in the advice until three more adjustments have gone as expected.

To put a mistyped reading right, strike out only its figures, and enter the visit again for the minute that the log shows. A typed time is refused while the log shows a reading in that minute that isn't struck out. So where two check-ins made "just now" share a minute, both have to be struck before that minute can be entered again, and one correction then stands for both. If none of a reading belonged there after all, "Strike the rest" on its line widens the strike.

A reading that's over 365 days old can be struck, but not entered again. A check-in made "just now" is dated when it reaches the server, even if it waited hours for a signal. It never corrects another, so if a keeper sends one again to mend a slip, strike out all of the first, or its reset or adjustment counts twice.

## What's proved
No call to the server can break these (src/state.stet):
- Keepers report only on their own clocks. Nobody reports in another's name, ahead of time, or on a retired clock.
- Only the restorer strikes out a reading or widens a strike, or changes a clock, its keeper or anyone's name.
- An invitation's sender is only ever saved as the restorer who's making the call. That each invitation saves one, and is withdrawn when they're removed, is only tested.
- A reading is numbered and dated as it's entered, and a strike says who made it and when.
- A reading or a strike is never changed or removed, and a clock is never deleted. A reading's second strike can only widen its first, from the figures to all of it.

The rest follow a clock from its saved readings to the board. A *visit* is a reading together with any corrections of it. A *stretch* goes from how one visit left the hands to how the next time check found them, is at least six hours long, and has at most six hours of drift. A *run* is the time between stoppages and adjustments. A rate is *firm* if it rests on at least 120 hours, or on more than 60 s of drift.

Opening a clock's log (src/access.stet):
- A clock's details and log are opened for the restorer and its keeper, and for nobody else. Who keeps a clock, and how many readings and strikes it has, are outside that proof.
- The log has each of the clock's readings once, with its own strike, and nothing else. A widened strike counts as if the reading had been struck out whole at first.
- The page is sent every reading, with each of its strikes' kind, reason and time as they were saved (src/readings.stet).

Making visits of the readings (src/visits.stet):
- The visits are just those that the rules for strikes and corrections give, as src/corrections.stet states them. That covers which readings are joined, and each visit's time, summer time, figures and work. An adjustment's turns are among its figures.
- They're in the order that they were made. A correction takes the place in that order of the first reading that it corrects, whatever time was typed.
- No struck figure reaches a visit. No reset, stoppage, adjustment or winding is lost, unless its reading is struck out whole. None is made up, apart from the restart of a stopped clock whose correction reads a time.
- No drift is measured across a reading that notes a reset, a stoppage or an adjustment, unless it's struck out whole.

Measuring (src/stretches.stet, src/runs.stet):
- If the reports are true and leave out no reset, the gain between two checks is the movement's own, however the hands were reset and whenever summer time changed. That holds for a dial that passes six hours out too, so long as the movement drifted by less than six hours between them.
- No change of summer time falls inside a stretch, however long it is (src/visits.stet).
- Each stoppage or adjustment ends a run. A run has every stretch in it that can be measured, once, with no stoppage or adjustment in or between them.
- A run has an average rate if it has any stretch. That's its gain over its time in whole seconds, to the nearest tenth of a second a day. So is the rate of each bar that's sent for the chart (src/charts.stet).

Judging (src/assessment.stet, src/board.stet):
- The true rate is that of the recent stretches. Those are the current run's, counted back from the latest until they make 28 days or there are no more. Once they make 28 days, no earlier stretch or reset counts in the rate, the count of resets or the verdict.
- Visits that differ only in their turns give the same true rate, count of resets and verdict. The pitch has no part in those.
- Each verdict, including "Only looks right", is given exactly when NOTES.md says. The gain, the resets and the dial that it rests on are proved too.
- A clock whose drift over its recent stretches is within its tolerance is never said to gain, lose or only look right. One that's over by a twentieth of a second a day or more is never said to keep time. Gains and losses within those stretches cancel, and they may be months old, so this says nothing of how it's going this week.
- Winding is overdue exactly from the day after it's due, counting from the last winding in the log, or else from when the clock was added.
- The board that's sent has every clock that its reader may see. A clock's summary is worked out from its own log and settings.

Regulating (src/adjustments.stet, src/worth.stet, src/advice.stet):
- Each visit that adjusted the pendulum is listed once, in order, with the move, rates and outcome that NOTES.md gives it. Its rates are from the runs on either side, so neither crosses a stoppage or an adjustment, or uses a struck figure.
- A turn's worth is learned from that clock's own latest three adjustments that went as expected, or else estimated, and is rounded as NOTES.md says.
- Which clocks get advice, and its direction, turns and limit, are exactly as NOTES.md says. A retired clock gets none.
- Nobody is told to move the bob while the recent stretches disagree. A clock that gets advice is told that they disagree exactly when NOTES.md says that they do.
- Advice never raises a gaining clock's bob or lowers a losing one's. At the worth that's sent with it, an advised number of turns always brings the rate nearer zero. That doesn't say that the real nut is worth as much.

Month by month (src/months.stet):
- The lines go back a month at a time from the latest that has a stretch, to the earliest or until there are 24. With no stretch, there are none.
- A line's time and drift are those of just the stretches that end in its Czech month, so no stretch counts in two. With fewer than 24 lines, their drifts add up to that of all the log's stretches.
- A line has a rate exactly when it has a stretch, and all of its stretches are in one run. That's their drift over their time, rounded as other rates are, and it's rough exactly when it isn't firm.
- The table has no part in a true rate, verdict or advice, which are proved above to follow from the log and the clock's settings.

Where the proofs stop:
- They take Czech dates, minutes and summer time from share/czech_time.stet on trust, and also Stet's store and its sign-in.
- They don't cover who becomes a restorer. That a keeper can't invite anyone or change a role is only tested.
- They're about calls that return, and don't rule out a panic. The rules about changes say nothing of rows that an older build saved.
- They end at the server. For the board, the charts, the adjustments and the months, they cover making one clock's summary, one run's bars, and one log's adjustments and months. That each query passes on the right ones is only tested, and so are the figures and names in the log that's sent.

## What's checked as it runs
Every change is checked against the rules in src/state.stet before it's saved. One of those isn't also proved: only the restorer can give someone else a name when they have none.

## What's only tested
- Czech time, which is compared with the law on summer time, and the millimetres that are advised when a turn's worth isn't known.
- The whole way from check-ins to the board, the charts, the months, the adjustments and the advice, on a simulated clock that drifts while its keeper reports late, mistypes and corrects (src/drifting.tests). Another is visited around each change of summer time, and a third goes for up to 400 days between visits (src/summer_time.tests).
- That following the advice leaves a steady clock's rate no more than 20 s/day and half an eighth of a turn from zero, however wild one of its checks is, on generated logs with 120 other hours.
- That two clocks with the same last 28 days and different pasts get the same rate, count of resets and verdict, on generated logs.
- The chart's line "Had nobody reset it", which is compared with a simulated clock's own drift in one winter, around each change of summer time, over years, and at the edge of the dial (src/dial_edge.tests).
- That a log whose visits were corrected in full gives the same answers as a faultless one, and that no correction makes a perfect clock drift or loses a stretch that could be measured. Both are tried on generated logs, as is refusing a minute that's taken.
- That a log whose strikes were widened gives the same board, charts, months and adjustments as one that was struck out whole at first, on generated logs (src/widening.tests).
- That a check-in saves what was sent, that each call that should work does, that nobody joins without an invitation, and that a keeper can't tell what's in another clock's log.
- That nobody joins by an invitation whose last sender has since been disabled or made a keeper, as people come and go in generated orders (src/invitations.tests).
- That data from before turns and pitches opens, with its adjustments unmeasured, and that an invitation with no saved sender stays (test/old_data.py).
- The whole page: which clocks it lists as overdue, only looking right or to regulate, the words of the advice, how the months are written and that they fit a phone, the line through what's struck, and where the charts draw their marks. It's tried with stale screens, lost replies, people acting at once, restarts and other time zones.

`stet prove` checks the proofs. `stet test --scripts` runs the tests, and needs Node 22.15 or later, Python 3 and Chromium.

## Reading the code
NOTES.md has the rules. The server is in src/: begin with state.stet, and then follow a log through visits, stretches, runs and assessment.stet, and on to adjustments, worth and advice.stet. months.stet adds up the same stretches by month. The lemmas in src/proofs/ can be skipped. The page starts in site/src/app.stet, and share/ has what both use.

The page uses Stet's look, data tables, dialogs, menus, toasts, tooltips and icons. Stet has no part for charts, so they're plain SVG. We left out the widget for relative times, since its title is in the browser's zone; the combobox, since a restorer's few keepers fit in a select, and turns are easier to pick than to type as fractions; tabs, since the two charts are meant to be compared; and zoomable, since it would magnify a chart's labels and move its axes out of view.

## Putting it online
Stet's pages are experimental.

For a hosting service, run `stet release --verify --target x86_64-linux-gnu` and then `stet deploy docker`, which adds a Dockerfile and out/backup. Ship everything in out/, and give it these settings. `stet doc DEPLOY BACKUPS` has the rest.
- HOST=0.0.0.0 serves other machines, and PORT is 8080 by default. HOSTS lists the names that people call it by, separated by commas, such as notes.example.com or a router's nas.lan or nas.fritz.box. The server refuses any other, apart from an address or a local name such as localhost.
- STET_BEHIND_PROXY=https says that a proxy in front of it handles TLS. With no proxy, as on a local network, set it to `none`. Passwords and cookies then travel unencrypted.
- DATA is the folder that it saves in, which has to be on a disk that lasts. After the first start, set DATA_THERE=1, so that it won't start empty if that disk is missing. Back it up with `out/backup --from FOLDER --to NEW_FOLDER`, and never with cp.
- ADMIN_EMAIL and ADMIN_PASSWORD add the restorer. Use an address that's yours, since its mail can reset the password. If no restorer can sign in, a new address adds another.
- SMTP is the mail relay's HOST:PORT, and SMTP_LOGIN is user:password@HOST if it needs a login. MAIL_FROM is the sender's address, and SITE_URL is where a mail's links lead.
