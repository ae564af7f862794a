# Reviews

## 8 January 2027, after "Month by month"
I found two bugs, both about summer time, and none in the table of months itself.

### What I tried
- 1,000 random logs on the built server, with late reports, stoppages, adjustments, strikes, widenings and corrections. Their rates, resets, verdicts, adjustments, worths, advice and months all matched a model written from NOTES.md, and the board was the same after the server was killed. None had two changes of summer time between one check and the next.
- A stranger, another clock's keeper and a disabled restorer; a repeated call; and eight callers entering or striking the same reading at once.
- The limits of the dial, the dates and the notes, odd text, and 20,000 readings on one clock, where each query took under 0.1 s.
- In the page: a half-filled check-in after a reload, Back, a closed tab, an outage and lost replies; a stale edit; a clock taken from its keeper while they look at it; the board's sorting and search; and pictures at desktop and phone widths.

### Bugs
**1. Drift is measured across two changes of summer time, so the hour can be taken for drift.**
- Input: a clock with a tolerance of 3 s a day, a 994 mm pendulum and a 1.00 mm pitch. All times are 09:00 in 2026. On 20 March it's exactly right. On 1 June it's only wound. On 26 October it's 3,600 s fast, and is reset. This is a perfect clock whose hands were put forward in spring with no report, and hadn't yet been put back.
- Right answer: "No rate yet", no advice and no table of months. NOTES.md says "Nothing is measured across a change of summer time", and that the hour never counts as drift. The page also says that a rate needs two checks "with no change of summer time between them". The program does give that answer if the first check is on 20 April instead.
- What it did: "Gaining" at +16.4 s/day, with advice to lower the bob by ⅜ of a turn. October's line has 220 days, +3600 s and +16.4 s/day. It takes a gap of at least five months between time checks.

**2. The chart's line "Had nobody reset it" can keep the hour of summer time all winter.**
- Input: a perfect clock with every reset reported. All times are 09:00 in 2026. It's exactly right on 15 and 22 March. On 29 March it's 3,600 s slow, and is left so. On 30 March it's 3,600 s slow, and is reset. It's exactly right on 30 June and 18 October. On 25 October it's 3,600 s fast, and is reset. It's exactly right on 1 November and 20 December.
- Right answer: the line is at 0 from 25 October, since a perfect clock that nobody reset would be right again in winter. NOTES.md says that the hour never counts as drift. Its rule on which gaps the line leaves out is followed here, so that rule may need mending too.
- What it did: the line falls to −3,600 s on 29 March, and is still there on 20 December. So the chart says that resets are hiding an hour's loss, beside "Keeping time" at 0.0 s/day. Rates and advice aren't affected.

### For the owner to decide
These follow README.md and NOTES.md, or neither rules them out, but each could hurt someone.
- **Should an old verdict lapse?** A clock that was last checked on 17 January 2026, and is still being wound, is "Keeping time" a year later, and counts as such on the board. Only its "Checked" date and its rate's period show how old that is.
- **Should a clock whose gains and losses cancel be pointed out?** One that's found 140 s slow, 140 s slow, 140 s fast and 140 s fast in four weeks, and reset each time, is "Keeping time" at 0.0 s/day. Its month's line says 0.0 s/day too.
- **Should a correction be allowed after a year?** The table of months goes back two years, but a typed time over 365 days old is refused. So an older mistyped figure can be struck but not entered again, and the stretches beside it are lost from the months that are there to be compared.
- **Should a check-in that waited for a signal keep the time when it was filled in?** It's dated when it reaches the server, and nothing warns the keeper. A check that's saved hours late lengthens one stretch and shortens the next.
- **Should disabling a restorer end the invitations that they sent?** A restorer invited another address as a restorer, and was then disabled. The link still worked, and that account could sign in. The invitation does show under People, where it can be withdrawn.
