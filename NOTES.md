# Notes

## Rules that must always hold
1. No quake is announced or revised unless enough distinct stations' P reports agree, and every
   report that it lists is within the tolerance for its wave.
2. A report supports at most one current quake, as one wave, after every line of output. With
   `--min-shift`, that goes by the lines that are printed.
3. A quake's update numbers only rise, and nothing follows its withdrawal.
4. A slow search never overwrites an estimate that is based on newer evidence.
5. A chattering station can't crowd out the rest: nobody else loses a report of either wave because
   of it, even when a burst is judged again.
6. Every search ends by its deadline, which moves once at most, so a stream of reports can't put off
   a warning.
7. At most 200 quakes are open to revision, in whatever order the reports come.
8. A settled quake's reports, of either wave, never support another, however often they're sent.
9. A replay with `--min-shift` prints only lines that it prints without it, in the same order.
10. No early estimate or withdrawal is left out.
11. A standing quake's last printed update has its current location, and an origin less than
    `--min-shift` from its current one. A revision that gives up a report which that update lists is
    always printed, even if no other quake ever takes the report.
12. A report that a station gives up to make room is counted as forgotten, unless it was ignored.
13. A newly read report is late, and raises no warning, if it's within the tolerance, ends included,
    of a time that one of the last 10,000 settled quakes predicts for its station, as either wave.
14. A newly read report is chatter, and raises no warning, if it's from a stretch of time that its
    station's chatter has covered, ends included, unless it's late or still known as a repeat.
15. Canceling a search that had time to finish never costs its warning, unless its station has more
    searches than the chatter limit. That counts those that are running or waiting, and this one.
    There's one exception, since rule 6 gives a search no second new deadline. If strays lead it to
    another quake when it starts again, and chatter or a newer quake then leaves that one too few
    reports, its retry may have no time to find the first.

## Other rules
- How many stations are enough, and the tolerance, are options. By default four stations have to be
  within 0.5 s of the times that one location and one origin predict.
- A deadline starts when the report is read, and not when its search starts. An overloaded worker
  skips searches and says so, since a late warning is of no use.
- Times are rounded to the millisecond. A report's is within 10^12 s of zero, and a travel time is
  at most a day.
- The same station and time sent twice is one report. Blank lines and unknown fields are skipped.
- A quake holds at most one P and one S report from a station, and the S is the later. A quake's
  reports means both, and they weigh the same, but only P reports count toward enough stations.
- If a search uses just one of a station's reports, and it fits as either wave, it's the P, and
  weighs by how well it fits as that. An S whose P is struck or taken stays an S until a search
  revises its quake, so it doesn't save a quake that's left with too few P reports.
- An estimate is adopted only if all the quakes together then explain the reports better. It may
  take reports from other quakes, which are first revised, or withdrawn if too few are left.
- A report that could be fitted into a quake is left out if that would drag the origin too far from
  the other reports.
- An estimate that takes over half of a quake's reports is that quake's revision, even if it moves
  it. A withdrawn quake's id is never used again.
- A report that a quake lets go gets a new search, with a new deadline.
- A report's search ends when a quake takes it, unless it could join another quake too, or a
  quake at the same location and nearly the same time has none of the same stations for either wave.
- A new report cancels a search just if all of these hold. The search then starts again with that
  report's deadline.
  - The report is accepted.
  - The search is running, and hasn't started again before, after a cancel or as a retry.
  - The search has more than half of `--deadline` left.
  - Some location is felt by both the report's station and the search's.
  - The report's time differs from that of the search's own report by no more than the longest
    travel time anywhere in either table, plus twice the tolerance. They needn't fit one quake.
- A search whose result has been overtaken tries again, if its deadline allows. That includes one
  that uses a report which a newer update has let go. If the result would have been a new quake,
  and has enough reports without those that are now ignored or in a quake, they're announced first.
- A search that's starting again goes first, the newest of those first, unless its station has more
  searches than the chatter limit. The rest go in this order: stations with the fewest searches,
  then restarts, then the newest. A report whose search was skipped still counts in other searches.
- Chatter is too many reports that support no quake. In a swarm every honest station reports often,
  so a plain rate limit would silence the network when it's needed most.
- Chatter is judged by the reports' own times, in whatever order they come. A report that's one too
  many for a window is ignored, with the others in that window, and ignored reports count too.
- A stretch of chatter runs from the first to the last report of the windows that were over the
  limit. Stretches that overlap are one, and beyond 16 a station's two nearest are joined.
- A new report from such a stretch is remembered and counts like any other that's ignored. Unless
  it's also one too many for a window, it strikes nothing and its station isn't named again.
- Ignored reports can't be explained, so an ignored station stays so while it reports more often
  than the limit allows, even of real quakes. At two quakes a second, the defaults silence most of
  the network. A higher default limit would let slow chatter make false quakes.
- Reports that are still waiting for a search are excused, up to three times the limit, so a backlog
  isn't chatter. Even with those, a station may have no more than 100 in a window.
- A report that needed that excuse is judged again, even if a quake has taken it. If a window that
  includes it then has more unexplained reports than the limit, that's chatter. The station is
  named, with no line number, and the totals still count those reports as accepted.
- That judgment waits for every station's searches that could explain a report in the window, since
  the first searches of a backlog may not have seen the rest of it. It doesn't wait for any that's
  due over two deadlines after the report was read.
- It counts the reports that a whole search failed to explain, and ignored ones. It doesn't count
  one whose search was skipped or cut short, one that became late first, or one whose quake was
  withdrawn because of another station's chatter.
- Those are excused only from the second judgment. They count against their station's next report,
  like any that isn't waiting for a search, so a station that's left with the limit of them in one
  window is ignored if it sends another there. Excusing them would let a chatterer send four times
  the limit whenever the worker is overloaded.
- When a station chatters, its reports from during the chatter are struck from their quakes, which
  may withdraw one. Each goes by its own time, and a P and an S that both go make one update. A quake
  that still stands gets one new search, with a new deadline, which may revise it again.
- If the quake is withdrawn, the chatterer's report from outside the chatter is let go with the
  rest. It has no excuse at a second judgment, since the chatter was its own station's.
- Once a station has 100 unexplained reports, each new one that it sends replaces its oldest. One
  that a quake lets go replaces none, and counts as the newest.
- The earliest quake is settled once 100 that were announced after it are open, so withdrawn ones
  don't count. If over 200 are still open, as when the newest come first, the first to be announced
  is settled.
- A quake that's a coincidence counts toward settling a real one, unless it's withdrawn, since
  nothing tells them apart.
- A settled quake stands as last published, and its own reports are refused as late for good. A
  station remembers 16 stretches of those times, and beyond that the two nearest are joined, which
  makes the times between them late.
- So a long recording that's been shuffled has many reports refused as late, and one that runs
  newest first doesn't. That's the price of keeping few quakes open, so that each report is cheap.
- The times that settled quakes predict are never joined, and a coincidence counts as a quake.
  They only refuse a report as it's read, so one that was accepted earlier can still be used.
- A line of any length is read into memory, and the worker stalls if nobody reads standard error.
- Reading pauses while 1,000 updates are waiting for a slow subscriber. That counts any that
  `--min-shift` will leave out.
- `--min-shift` isn't rounded, so 1.5ms leaves out a move of 1 ms.
- A report that only changes its wave hasn't been given up, so that revision may be left out.
- At the end of the input, the searches that are left run to their ends. A signal stops the worker
  at once, and nothing is kept from one run to the next.
