# Notes

These are the program's rules, apart from the limits that README.md gives.

## Rules that always hold
Who may do what:
- The restorer sees every clock and may report on any. Only the restorer adds, edits or retires a clock, chooses its keeper, invites people, changes a name, or strikes out a reading.
- A keeper sees only the clocks that they keep now, and reports only on those. A clock's instructions may say where the tower's key is kept.
- Someone who isn't signed in sees nothing, and nobody joins without an invitation.
- Disabling a restorer, or making them a keeper, withdraws for good every open invitation that they were the last to send, for either role, just as if by hand, unless it's from before senders were saved. Changing an invited person's name or role isn't sending.

The log:
- No clock is ever deleted, and no reading or strike is ever changed or removed. A reading that's struck out stays visible, and so does each strike, with who made it, when and why.
- A strike takes away either a reading's figures, which leaves the work that it notes, or all of it. What's struck out is never used. The figures are the dial as found and as left, and the turns.
- A reading's only second strike is one that widens the first from its figures to all of it, with its own reason. Every answer is then what it would be had the reading been struck out whole at first.
- Nobody reports in someone else's name, for a time that hasn't come, or on a retired clock.
- A clock's readings are numbered in the order that they were entered.

The figures:
- Resetting the hands never counts as drift.
- Nor does the hour of summer time, in a rate, a month or the chart's line. Nothing is measured between two checks that have any change between them, however many. A check from 02:00 to 02:59 on the night that autumn repeats that hour is compared with no other.
- No rate is calculated across a stoppage or a pendulum adjustment.
- Turns and pitch have no part in a rate, a count of resets or a verdict. Once the recent stretches make 28 days, nor has any earlier stretch or reset in the true rate, the count or the verdict. An earlier stretch counts in the advice only through a turn's worth and its limit.
- No stretch counts in more than one month.
- A clock whose mistyped figures were struck, and the visit entered again in full, has the rate, charts, months, resets, verdict, adjustments and advice that it would have had if that visit had been entered rightly for that time.

Regulating:
- Advice never raises a gaining clock's bob or lowers a losing one's. At the worth shown, an advised number of turns always brings the rate nearer zero.
- Nobody is told to move the bob while the recent stretches disagree.
- A learned worth rests only on that clock's own adjustments.

## Other rules that a user would notice
Readings:
- The page is in English. All dates and times are Czech, wherever the reader is.
- A late reading takes its place by when it was made. A typed time that summer time skipped is refused, and one in the hour that autumn repeats means the first.
- Check-ins made "just now" are accepted however close together, in the order made. Stet's server refuses one person's changes beyond 100,000 in a day.
- A stopped clock counts as going again once someone sets its hands or reads a time from it.
- An adjustment may say whether the bob was raised or lowered, and by how many turns of the nut, in eighths from ⅛ to 10. It gives both or neither, and they start blank. With neither, or with its figures struck, its size is unknown. Turns with no adjustment are refused.
- The strike dialog starts with "Only its figures", and the log draws a line through just those. If the figures were struck while the dialog was open, "All of it" widens that strike.

Corrections:
- A reading whose typed time is the minute that the log shows for an earlier entry with struck figures is its correction, unless an earlier correction of that entry still stands. Together they are one visit, at the typed time.
- The visit's figures are the correction's. A reset, stoppage, adjustment or winding that either notes counts, once.
- If the struck reading notes a reset and the correction doesn't, how the hands were left stays unknown.
- If either found the clock stopped, no drift is measured up to that visit. A correction that reads a time leaves it going from that figure.
- A correction keeps the struck reading's place in the order, even if its typed time would put it ahead of a reading that really came first. The figures of a reading that was made between two that one correction joins aren't used.
- A correction can be struck and corrected in its turn. If the strike on what it corrected is widened, it counts by itself.

Rates:
- Drift is measured in stretches, each from how one visit left the hands to how the next time check found them. A run is the time between stoppages and adjustments.
- Stretches under six hours are left out, and aren't joined, so checks at 8:00, 12:00 and 16:00 measure nothing.
- The recent stretches are the current run's, taken whole from the latest backwards until they make at least 672 hours, or the run has no more. Time that wasn't measured doesn't count.
- The true rate is their drift over their time. A run's average is all of its drift over all of its measured time. Every rate is to the nearest tenth of a second a day, and a tie is rounded away from zero.
- A rate is firm if it rests on at least 120 measured hours, or on more than 60 s of drift. Gains and losses cancel in that drift.

Charts:
- They go back to the last adjustment, but a run starts afresh at a stoppage too. The chart of bars draws each run's average, and the true rate over just the recent stretches. The table of runs gives the averages.
- The line "Had nobody reset it" begins where the dial stood at the start of each run's first stretch. It also has the drift in the gap between one stretch and the next. It leaves out the whole of a gap that has a reset of unknown size, a change of summer time or a jump of over six hours, and goes on from where it stood. The chart says that it leaves the hour out.

Month by month:
- A clock's screen has this table for everyone who may see it, even once the clock is retired. It draws on the whole log. With no stretch, there's no table.
- A stretch belongs, whole, to the Czech calendar month in which it ends, so a month can have more time measured than it has days.
- There's a line for each month, from the latest that has a stretch back to the earliest that has one. Only the newest 24 are shown. A month with no stretch counts among them, and has three dashes.
- A line gives the month and year, the time measured, the drift in seconds, and the rate, which is that drift over that time. It's marked "rough" if it isn't firm.
- A month with stretches from more than one run has a dash for its rate, and a line under the table then says why. A stoppage or an adjustment before its first stretch or after its last takes nothing away.

Verdicts:
- The verdict and its explanation rest on the true rate, and on the recent stretches' drift and time.
- A clock is keeping time if its true rate is within its tolerance, which the restorer sets for each clock.
- Otherwise it only looks right if it was last left within a minute of the time, though it has drifted by more than a minute and been reset at least twice. Any other is gaining or losing.
- Until the recent stretches make 28 days, all of the run's resets are counted. From then on, only those after the visit that begins the earliest of them are.
- A reset that's made at a stoppage or an adjustment isn't counted in the run that follows. Nor is one at the later visit that gets a stopped clock going again.

Adjustments:
- A clock's screen lists every adjustment, newest first, with its date, move, both rates and outcome. A rate is given even if it isn't firm.
- The rate before is the true rate of the run that it ends. The rate after is that of the run that it begins, over the earliest whole stretches that make 28 days, or else all. So an outcome can change until those days have been measured.
- It's "Not measured" if its size is unknown, that visit found the clock stopped, or either rate is missing or isn't firm.
- Otherwise it's "As expected" if the rate changed by at least 2.0 s/day the right way, "Went the wrong way" if it changed that much the other way, or else "No clear effect". Raising the bob makes a clock faster.

A turn's worth:
- It's learned from the latest three adjustments that went as expected, or as many as there are: their total change over their total turns, ignoring signs.
- With none, it's estimated as 43,200 × thread pitch ÷ pendulum length, if both are known. The pitch is from 0.25 to 10.00 mm, in hundredths.
- It uses the rates as shown, and is rounded as a rate is. The clock's screen gives it, as estimated or as learned from so many adjustments.

Advice:
- A clock in service gets advice if it has a true rate and isn't keeping time. It shows on the clock's screen, the keeper's card and the check-in form.
- The recent stretches disagree if leaving out any one of them, with at least 120 hours still measured, would change the true rate by more than 20.0 s/day. The rates are compared as rounded, and no earlier stretch takes the place of the one that's left out. The only advice is then to leave the nut alone and look through the log for a mistake.
- If the rate isn't firm, the advice is to leave the nut alone and check again.
- Otherwise, with no worth, it says which way to move the bob, and by how many millimetres if the pendulum's length is known.
- Otherwise it's the true rate over the worth as shown, to the nearest eighth of a turn, with a tie going to the smaller. If that's zero, it says that less than an eighth is needed.
- It never exceeds 10 turns, or twice the total turns that a learned worth rests on. If it's cut short, it says that more may be needed.
- "To regulate", on the board, has each clock with advice and a firm rate, even one that needs less than an eighth, or whose recent stretches disagree. They're furthest from zero first, and then by name.

Winding:
- Winding is due a set number of days after the day it was last wound, and is overdue from the day after that. Until a winding is reported, the days count from when the clock was added.

Keepers:
- A clock has one keeper or none, and a new keeper sees its whole log.
- Disabling someone, or withdrawing their invitation, leaves their clocks with no keeper. Their readings keep their name.
