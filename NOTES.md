# Notes

## Rules that must always hold
1. No quake is announced or revised unless enough distinct stations' P reports agree, and every
   report that it lists is within the tolerance for its wave.
2. A report supports at most one current quake, as one wave, after every line of output. With
   `--min-shift`, that goes by the lines that are printed.
3. A quake's update numbers only rise, and nothing follows its withdrawal.
4. A slow search never overwrites an estimate that is based on newer evidence.
5. A chattering station can't crowd out the rest: nobody else loses a report of either wave because
   of it, even when a burst is judged again.
6. Every search ends by its deadline, which moves once at most, so a stream of reports can't put off
   a warning.
7. At most 200 quakes are open to revision, in whatever order the reports come.
8. A settled quake's reports, of either wave, never support another, however often they're sent.
9. A replay with `--min-shift` prints only lines that it prints without it, in the same order.
10. No early estimate or withdrawal is left out.
11. A standing quake's last printed update has its current location, and an origin less than
    `--min-shift` from its current one. A revision that gives up a report which that update lists is
    always printed, even if no other quake ever takes the report.
12. A report that a station gives up to make room is counted as forgotten, unless it was ignored.
13. A newly read report is late, and raises no warning, if it's within the tolerance, ends included,
    of a time that one of the last 10,000 settled quakes predicts for its station, as either wave.
14. A newly read report is chatter, and raises no warning, if it's from a stretch of time that its
    station's chatter has covered, ends included, unless it's late or still known as a repeat.
15. Canceling a search that had time to finish never costs its warning, unless its station has more
    searches than the chatter limit. That counts those that are running or waiting, and this one.
    There's one exception, since rule 6 gives a search no second new deadline. If strays lead it to
    another quake when it starts again, and chatter or a newer quake then leaves that one too few
    reports, its retry may have no time to find the first.

## Other rules
These are the rules that neither SPEC.md nor README.md gives.

### Input and output
- Times are rounded to the millisecond. A report's is within 10^12 s of zero, and a travel time is
  at most a day.
- The same station and time sent twice is one report. Blank lines and unknown fields are skipped.
- `--min-shift` isn't rounded, so 1.5ms leaves out a move of 1 ms.
- Reading pauses while 1,000 updates are waiting for a slow subscriber. That counts any that
  `--min-shift` will leave out.
- At the end of the input, the searches that are left run to their ends. A signal stops the worker
  at once, and nothing is kept from one run to the next.

### Grouping
- An estimate is adopted only if all the quakes together then explain the reports better, so it
  leaves out a report that would drag its origin too far from the rest. It may take reports from
  other quakes, which are first revised, or withdrawn if too few P reports are left. A withdrawn
  quake's id is never used again in that run.
- Gaining or losing a report of either wave is a revision, and a revision may move a quake anywhere.
  A report that a quake lets go gets a new search, with a new deadline. It counts as its station's
  newest, and makes it forget none.
- If a search uses just one of a station's reports, and it fits as either wave, it's the P, and
  weighs by how well it fits as that. An S whose P is struck or taken stays an S until a search
  revises its quake.

### Searches
- A report's search ends when a quake takes it, unless it could join another quake too, or a
  quake at the same location and nearly the same time has none of the same stations for either wave.
- A new report cancels a search just if all of these hold:
  - The report is accepted, and some location is felt by both its station and the search's.
  - The search is running for the first time, with more than half of `--deadline` left.
  - The report's time differs from that of the search's own report by no more than the longest
    travel time anywhere in either table, plus twice the tolerance. They needn't fit one quake.
- A search whose result has been overtaken tries again, if its deadline allows. That includes one
  that uses a report which a newer update has let go. It only announces what's left of that result,
  without the reports that are now ignored or in a quake, if it would have been a new quake.
- Restarts and retries that keep their turns go first, the newest first. The rest go in this order:
  stations with the fewest searches, then restarts and retries, then the newest. A report whose
  search was skipped still counts in other searches.

### Chatter
- Chatter is judged by the reports' own times, in whatever order they come. A report that's one too
  many for a window is ignored, with the others in that window. All that support no quake count,
  even ignored ones, except that those waiting for a search are excused as a backlog.
- A stretch of chatter runs from the first to the last report of the windows that were over the
  limit, and stretches that overlap are one. A new report from one is remembered like any other
  that's ignored. Unless it's also one too many for a window, it strikes nothing and its station
  isn't named again.
- A report that needed the excuse is judged again, even if a quake has taken it. That waits for
  every station's searches that could explain a report in its window, except any that's due over two
  deadlines after it was read. This judgment alone doesn't count a report whose search was skipped
  or cut short, whose time was settled first, or whose quake fell with another station's chatter.
  If it finds chatter, it names the station with no line number, and the totals still count those
  reports as accepted.
- Each of a chatterer's reports is struck by its own time, and a P and an S that both go make one
  update. A quake that still stands gets one new search, with a new deadline. One that's withdrawn
  lets go of all its other reports, including the chatterer's from outside the chatter.

### Settling
- The earliest quake is settled once 100 that were announced after it are open. Coincidences count,
  and withdrawn quakes don't. If over 200 are still open, as when the newest come first, the first
  to be announced is settled.
- A station keeps the times of its settled reports as 16 stretches at most, and beyond that the two
  nearest are joined. No search uses a report from those settled times, even one that was accepted.
- The times that settled quakes predict are never joined. They only refuse a report as it's read,
  so one that was accepted earlier can still be used.
