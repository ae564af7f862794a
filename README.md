# How the Clocks Are Keeping

A tower clock restorer's board. Village keepers check in with how fast or slow their clock is, and what they did to it. The app works out each clock's true drift, allowing for every reset, and charts it since the last adjustment. The restorer sees which clocks only look right because they're reset, which are overdue for winding, and how far to move each bob.

    stet build
    SMTP=log ADMIN_EMAIL=you@example.com ADMIN_PASSWORD=… tmp/main    # then open http://127.0.0.1:8080

Sign in with those details as the restorer, invite the keepers under People, and add the clocks. With SMTP=log, the server prints each invitation's link instead of mailing it. A paper log can be copied in, up to a year back. Any restorer can demote or disable another.

To put a mistyped reading right, strike out only its figures, and enter the visit again for the minute that the log shows. A typed time is refused while the log shows a reading in that minute that isn't struck out. So where two check-ins made "just now" share a minute, both have to be struck before that minute can be entered again, and one correction then stands for both.

## What's proved
No call to the server can break these (src/state.stet):
- Keepers report only on their own clocks. Nobody reports in another's name, ahead of time, or on a retired clock.
- Only the restorer strikes out a reading, or changes a clock or its keeper.
- A reading or a strike is never changed or removed, and a clock is never deleted.

These are proved of the functions that decide them:
- A clock's details and log are opened only for the restorer or its keeper (src/access.stet). Who keeps a clock, and how many readings and strikes it has, are outside that proof.
- If the reports are true, the gain between two checks is the movement's own, however the hands were reset (src/stretches.stet).
- The gains that are gathered into one run have no stoppage or adjustment in or between them (src/runs.stet). That none is left out, and dividing them into a rate, are only tested.
- A struck-out reading passes on no figures, and striking out only its figures hides no reset, stoppage or adjustment (src/visits.stet).
- Joining a correction to struck readings gives a visit with the correction's time and figures, apart from one that a stoppage or a reset leaves unknown. It loses no reset, stoppage, adjustment or winding (src/visits.stet). Finding which readings to join is only tested.

## What's only tested
- Putting the log in order, the verdicts, winding dates, Czech time and the advice about the bob. Rates are also compared with those of a simulated clock.
- That a log whose visits were corrected in full gives the same answers as a faultless one, and that no correction makes a perfect clock drift. Both are tried on generated logs, as is refusing a minute that's taken.
- That struck-out readings stay on the screen with a line through what's struck, that each call that should work does, and that a keeper can't tell what's in another clock's log.
- The whole page, including where the charts draw their marks, with stale screens, lost replies, people acting at once and restarts.

`stet prove` checks the proofs. `stet test --scripts` runs the tests, and needs Node 22.15 or later, Python 3 and Chromium.

## Reading the code
NOTES.md has the rules and the open questions. The server is in src/: begin with state.stet, and then follow a log through visits, stretches, runs and assessment.stet. The page starts in site/src/app.stet, and share/ has what both use.

The page uses Stet's look, data tables, dialogs, menus, toasts, tooltips and icons. Stet has no part for charts, so they're plain SVG. We left out the combobox, since a restorer's few keepers fit in a select; tabs, since the two charts are meant to be compared; and zoomable, since it would magnify a chart's labels and move its axes out of view.

## Putting it online
Stet's pages are experimental.

For a hosting service, run `stet release --verify --target x86_64-linux-gnu` and then `stet deploy docker`, which adds a Dockerfile and out/backup. Ship everything in out/, and give it these settings. `stet doc DEPLOY BACKUPS` has the rest.
- HOST=0.0.0.0 serves other machines, and PORT is 8080 by default. HOSTS lists the names that people call it by, separated by commas, such as notes.example.com or a router's nas.lan or nas.fritz.box. The server refuses any other, apart from an address or a local name such as localhost.
- STET_BEHIND_PROXY=https says that a proxy in front of it handles TLS. With no proxy, as on a local network, set it to `none`. Passwords and cookies then travel unencrypted.
- DATA is the folder that it saves in, which has to be on a disk that lasts. After the first start, set DATA_THERE=1, so that it won't start empty if that disk is missing. Back it up with `out/backup --from FOLDER --to NEW_FOLDER`, and never with cp.
- ADMIN_EMAIL and ADMIN_PASSWORD add the restorer. Use an address that's yours, since its mail can reset the password. If no restorer can sign in, a new address adds another.
- SMTP is the mail relay's HOST:PORT, and SMTP_LOGIN is user:password@HOST if it needs a login. MAIL_FROM is the sender's address, and SITE_URL is where a mail's links lead.
