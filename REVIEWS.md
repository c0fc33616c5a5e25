# Reviews

## 2027-01-08, at 9ff6045

I found one bug. Everything here was run on the built program.

### Bug: chatter that's sent again raises a new false warning

With the README's table (`west,0,2,4,6` and `east,6,4,2,0`) in t.csv:

    r() { echo "{\"station\":\"$1\",\"time\":$2}"; }
    { r A 16; r B 14; r C 12; for t in $(seq 5 124); do r D $t; done; r D 10; } | ./tremor replay t.csv

D's chatter makes a false quake, which is rightly withdrawn at line 10. D never calms down. The last
line repeats one of the reports that were struck.

**Right answer:** nothing after the withdrawal. NOTES.md says that the same station and time sent
twice is one report, and that one was struck as chatter. That's what happens if the repeat comes
after 57 of D's reports, and not 120.

**What it did:** it counted the repeat as accepted, and announced the false quake again under a new
id. That's never withdrawn, nothing is said on standard error, and the exit code is 0. `watch` does
the same.

    {"quake":2,"update":1,"status":"early","evidence":124,"location":"east","origin":10.000,"reports":{"D":10.000,"C":12.000,"B":14.000,"A":16.000}}

A rehearsal that's delivered twice shows it too. This leaves quake 61 standing, at F7 and -2.811 s,
before any real quake. One copy doesn't.

    ./tremor swarm examples/valley.csv --quakes 50 --chatterers 2 --seed 6 > once
    cat once once | ./tremor replay examples/valley.csv

The second copy raised new warnings for 1 of 40 seeds with two chatterers, 3 with three and 13 with
four. Most were withdrawn again. NOTES.md limits what a station remembers, but doesn't say that a
repeat may then count as a new report.

### For the owner to decide

These follow from gaps that README.md or NOTES.md names, and each could hurt a user.

1. **A recording that's grouped by station loses quakes without a word.** Pass `swarm
   examples/valley.csv --quakes 300 --gap 30s --chatterers 0` through `sort -s -t, -k1,1`, as if the
   stations' logs had been joined. `replay` locates 205 of the 300, yet counts every report as
   accepted, with none late or skipped, and exits with 0. Should forgotten reports be counted?
2. **In a long run, nearly every time before the open quakes is late.** After that rehearsal in
   order, the same worker was given seed 2's, which also starts at zero. It refused 2,242 reports and
   located 144 of 300. Only the closing totals say so, and `watch` prints none while it runs.
3. **Chatterers can explain each other.** The reports from before the noticed chatter stay, so
   `swarm examples/valley.csv --quakes 20 --chatterers 12` leaves 63 false quakes standing. With 50
   chatterers among 200 stations and the defaults, just 27 stations were named and 1,137 quakes
   stood for 20 real ones. `--min-stations 12 --tolerance 200ms` named 50 and left just the 20.
4. **`--min-shift` prints a revision that gives up a report,** which the ticket would leave out. On
   t.csv, D 10.3, C 12, B 14, A 16, D 10 prints two lines even at 24h. This is NOTES.md's open
   question. I'd keep it, since SPEC.md lets a report support just one quake.
5. **`--min-shift` can change the exit code,** though the ticket and README.md say that it doesn't.
   With one slowly sent quake and `watch … | head -1`, it's 3 without the option and 0 with it. No
   line is lost.
6. **S waves can hide a quake or invent one.** The README's missed aftershock does happen. And 2 of
   3,000 pairs of overlapping quakes with exact times left a third standing, such as C4 at 100 s with
   F7 at 100.487 s in the valley, which adds one at D5.

These are as the owner has already decided. At two quakes a second the defaults located 54 of 300.
5,000 bad lines held up a warning while nobody read standard error. A line of 1 GB took 2 GB.

### What else I tried, and found right

- 22,000 random small tables and recordings, with ties, empty cells, equal P and S times, times near
  the limit, repeats and any order. Each went through `replay` and `watch`, with and without
  `--min-shift`. Rules 1 to 3 held after every line, evidence never fell, nothing panicked, and the
  shifted replay matched test/large.py's model.
- Known answers: lone quakes on 12 to 200 stations with jitter up to 95% of the tolerance, and in the
  valley, shuffled ones, ones with strays or struck chatter, and pairs as little as milliseconds apart.
- Live swarms on up to 200 stations and 40,000 locations, a flood of 300,000 reports, 1,024 searches,
  and recordings with their parts swapped or every line doubled. The README's 7 false quakes, and its
  578 of 5,935 updates, came out as given.
- Tables with a byte-order mark, CR LF, quotes, NaN or an unclosed quote, and through a link or a
  pipe. Odd, deeply nested and cut-off JSON, the edges of `--min-shift`, a full disk, closed streams,
  and the program piped into itself.
