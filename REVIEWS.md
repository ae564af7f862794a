# Reviews

Nothing below is still open. The three bugs are mended, no turns are advised while the recent checks disagree, and a removed restorer's invitations are withdrawn. The owner settled the other questions as built, and README.md gives those limits.

## 8 January 2027, after "Month by month"
I found two bugs, both about summer time, and none in the table of months itself.

### What I tried
- 1,000 random logs on the built server, with late reports, stoppages, adjustments, strikes, widenings and corrections. Their rates, resets, verdicts, adjustments, worths, advice and months all matched a model written from NOTES.md, and the board was the same after the server was killed. None had two changes of summer time between one check and the next.
- A stranger, another clock's keeper and a disabled restorer; a repeated call; and eight callers entering or striking the same reading at once.
- The limits of the dial, the dates and the notes, odd text, and 20,000 readings on one clock, where each query took under 0.1 s.
- In the page: a half-filled check-in after a reload, Back, a closed tab, an outage and lost replies; a stale edit; a clock taken from its keeper while they look at it; the board's sorting and search; and pictures at desktop and phone widths.

### Bugs
**1. Drift is measured across two changes of summer time, so the hour can be taken for drift.**
- Input: a clock with a tolerance of 3 s a day, a 994 mm pendulum and a 1.00 mm pitch. All times are 09:00 in 2026. On 20 March it's exactly right. On 1 June it's only wound. On 26 October it's 3,600 s fast, and is reset. This is a perfect clock whose hands were put forward in spring with no report, and hadn't yet been put back.
- Right answer: "No rate yet", no advice and no table of months. NOTES.md says "Nothing is measured across a change of summer time", and that the hour never counts as drift. The page also says that a rate needs two checks "with no change of summer time between them". The program does give that answer if the first check is on 20 April instead.
- What it did: "Gaining" at +16.4 s/day, with advice to lower the bob by ⅜ of a turn. October's line has 220 days, +3600 s and +16.4 s/day. It takes a gap of at least five months between time checks.

**2. The chart's line "Had nobody reset it" can keep the hour of summer time all winter.**
- Input: a perfect clock with every reset reported. All times are 09:00 in 2026. It's exactly right on 15 and 22 March. On 29 March it's 3,600 s slow, and is left so. On 30 March it's 3,600 s slow, and is reset. It's exactly right on 30 June and 18 October. On 25 October it's 3,600 s fast, and is reset. It's exactly right on 1 November and 20 December.
- Right answer: the line is at 0 from 25 October, since a perfect clock that nobody reset would be right again in winter. NOTES.md says that the hour never counts as drift. Its rule on which gaps the line leaves out is followed here, so that rule may need mending too.
- What it did: the line falls to −3,600 s on 29 March, and is still there on 20 December. So the chart says that resets are hiding an hour's loss, beside "Keeping time" at 0.0 s/day. Rates and advice aren't affected.

### For the owner to decide
These follow README.md and NOTES.md, or neither rules them out, but each could hurt someone.
- **Should an old verdict lapse?** A clock that was last checked on 17 January 2026, and is still being wound, is "Keeping time" a year later, and counts as such on the board. Only its "Checked" date and its rate's period show how old that is.
- **Should a clock whose gains and losses cancel be pointed out?** One that's found 140 s slow, 140 s slow, 140 s fast and 140 s fast in four weeks, and reset each time, is "Keeping time" at 0.0 s/day. Its month's line says 0.0 s/day too.
- **Should a correction be allowed after a year?** The table of months goes back two years, but a typed time over 365 days old is refused. So an older mistyped figure can be struck but not entered again, and the stretches beside it are lost from the months that are there to be compared.
- **Should a check-in that waited for a signal keep the time when it was filled in?** It's dated when it reaches the server, and nothing warns the keeper. A check that's saved hours late lengthens one stretch and shortens the next.
- **Should disabling a restorer end the invitations that they sent?** A restorer invited another address as a restorer, and was then disabled. The link still worked, and that account could sign in. The invitation does show under People, where it can be withdrawn.

## 8 January 2027, a second review of the same code
I looked where the review above didn't, and found one bug, which will be rare. Nothing has been mended since that review, so its bugs and questions still stand.

### What I tried
- Accounts on the built server: inviting an address that's taken, or again with another role; links that were replaced, withdrawn, or sent before a disabling or a new password; two restorers demoting each other at once; restarts with other ADMIN_EMAILs; and writes with the headers that a browser sends from another site.
- Mail and data: a relay that's down until after the server is killed, and a refused address beside a good one; a second server on the same folder; and a data file that's cut short, damaged or reached through a link. The server warns of the cut, and won't start on the damage.
- In scenes: a half-filled late check-in after a reload, Back or a week away; a form that's changed and sent again after its replies were lost; a session that ends in the middle of one; the next keeper on the same device; and seconds typed as "1,5", "1:30" or "1 300", in English and Czech browsers.
- In Chromium: searching and sorting the log, and then striking from it; a pitch typed as "0,8"; a Czech time that New York skips, typed there; and long names and links on a phone. A clock with 1,440 readings opened in about a second, and a board of 64 clocks in less.
- The gaps that NOTES.md names, and the edge of the dial, which gave what follows.

### Bugs
**1. A dial that drifts past six hours out is taken to have gone almost twelve hours the other way.**
- Input: a clock with a 994 mm pendulum and a 1.00 mm pitch, which is going with its hands unset, as it may be after a stoppage. At 09:00 on 2 November 2026 it's 21,560 s slow. A week later it has lost another 70 s. 21,630 s slow is refused, so it's entered as 21,570 s fast, which is the same place on the dial.
- Right answer: "Losing" at −10.0 s/day, or else no rate for that week. Both readings are true, and NOTES.md says that six hours either way is all that a dial can show. It also says that advice never lowers a losing clock's bob.
- What it did: "Gaining" at +6161.4 s/day, with advice to lower the bob by 10 turns, and that more may be needed. November's line has +43130 s. It takes a clock that's left going about six hours out.

### For the owner to decide
These follow README.md and NOTES.md, or neither rules them out, but each could hurt someone. Each clock has a 994 mm pendulum and a 1.00 mm pitch.
- **Should one wild reading be enough for advice?** A clock is exactly right on four Mondays, and two hours slow on the fifth, as if it had stood for a while unseen. Its keeper is at once told to raise the bob by 5⅞ turns, which would make it gain over four minutes a day. Nothing points out that one stretch is unlike the rest.
- **Should a check-in that's sent again "just now" be able to correct the first?** A week after an exact check, a keeper sends "700 s fast, reset", sees the slip, and sends "70 s fast, reset". If the restorer strikes "Only its figures", as the dialog starts with, the week is lost and two resets are counted. An adjustment in both is listed twice, and neither has a rate before it. "All of it" gives the right answer, but the dialog offers that for a reading that "didn't happen then, or not to this clock". The page never says how to enter a correction.
- **Should a clock be "Keeping time" while its resets hide what wasn't measured?** On five Mondays, one is right at 09:00, and is 15 minutes slow and reset at 14:00, as when its hands slip after winding. Those stretches are under six hours, so it's "Keeping time" at 0.0 s/day, though its chart's line falls by 15 minutes a week. So is one that had a good week, and was then reset for five weeks with "Didn't check". Neither is among those that only look right.
- **Should the board point out a dial that's an hour wrong?** A perfect clock that's still on summer time on 9 November is "Keeping time", and is on none of the board's lists for that. Only "Dial last left" gives the hour in words.
