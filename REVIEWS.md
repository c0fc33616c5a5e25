# Reviews

## 2027-01-08, at 9ff6045

I found one bug. Everything here was run on the built program.

### Bug: chatter that's sent again raises a new false warning

With the README's table (`west,0,2,4,6` and `east,6,4,2,0`) in t.csv:

    r() { echo "{\"station\":\"$1\",\"time\":$2}"; }
    { r A 16; r B 14; r C 12; for t in $(seq 5 124); do r D $t; done; r D 10; } | ./tremor replay t.csv

D's chatter makes a false quake, which is rightly withdrawn at line 10. D never calms down. The last
line repeats one of the reports that were struck.

**Right answer:** nothing after the withdrawal. NOTES.md says that the same station and time sent
twice is one report, and that one was struck as chatter. That's what happens if the repeat comes
after 57 of D's reports, and not 120.

**What it did:** it counted the repeat as accepted, and announced the false quake again under a new
id. That's never withdrawn, nothing is said on standard error, and the exit code is 0. `watch` does
the same.

    {"quake":2,"update":1,"status":"early","evidence":124,"location":"east","origin":10.000,"reports":{"D":10.000,"C":12.000,"B":14.000,"A":16.000}}

A rehearsal that's delivered twice shows it too. This leaves quake 61 standing, at F7 and -2.811 s,
before any real quake. One copy doesn't.

    ./tremor swarm examples/valley.csv --quakes 50 --chatterers 2 --seed 6 > once
    cat once once | ./tremor replay examples/valley.csv

The second copy raised new warnings for 1 of 40 seeds with two chatterers, 3 with three and 13 with
four. Most were withdrawn again. NOTES.md limits what a station remembers, but doesn't say that a
repeat may then count as a new report.

### For the owner to decide

These follow from gaps that README.md or NOTES.md names, and each could hurt a user.

1. **A recording that's grouped by station loses quakes without a word.** Pass `swarm
   examples/valley.csv --quakes 300 --gap 30s --chatterers 0` through `sort -s -t, -k1,1`, as if the
   stations' logs had been joined. `replay` locates 205 of the 300, yet counts every report as
   accepted, with none late or skipped, and exits with 0. Should forgotten reports be counted?
2. **In a long run, nearly every time before the open quakes is late.** After that rehearsal in
   order, the same worker was given seed 2's, which also starts at zero. It refused 2,242 reports and
   located 144 of 300. Only the closing totals say so, and `watch` prints none while it runs.
3. **Chatterers can explain each other.** The reports from before the noticed chatter stay, so
   `swarm examples/valley.csv --quakes 20 --chatterers 12` leaves 63 false quakes standing. With 50
   chatterers among 200 stations and the defaults, just 27 stations were named and 1,137 quakes
   stood for 20 real ones. `--min-stations 12 --tolerance 200ms` named 50 and left just the 20.
4. **`--min-shift` prints a revision that gives up a report,** which the ticket would leave out. On
   t.csv, D 10.3, C 12, B 14, A 16, D 10 prints two lines even at 24h. This is NOTES.md's open
   question. I'd keep it, since SPEC.md lets a report support just one quake.
5. **`--min-shift` can change the exit code,** though the ticket and README.md say that it doesn't.
   With one slowly sent quake and `watch … | head -1`, it's 3 without the option and 0 with it. No
   line is lost.
6. **S waves can hide a quake or invent one.** The README's missed aftershock does happen. And 2 of
   3,000 pairs of overlapping quakes with exact times left a third standing, such as C4 at 100 s with
   F7 at 100.487 s in the valley, which adds one at D5.

These are as the owner has already decided. At two quakes a second the defaults located 54 of 300.
5,000 bad lines held up a warning while nobody read standard error. A line of 1 GB took 2 GB.

### What else I tried, and found right

- 22,000 random small tables and recordings, with ties, empty cells, equal P and S times, times near
  the limit, repeats and any order. Each went through `replay` and `watch`, with and without
  `--min-shift`. Rules 1 to 3 held after every line, evidence never fell, nothing panicked, and the
  shifted replay matched test/large.py's model.
- Known answers: lone quakes on 12 to 200 stations with jitter up to 95% of the tolerance, and in the
  valley, shuffled ones, ones with strays or struck chatter, and pairs as little as milliseconds apart.
- Live swarms on up to 200 stations and 40,000 locations, a flood of 300,000 reports, 1,024 searches,
  and recordings with their parts swapped or every line doubled. The README's 7 false quakes, and its
  578 of 5,935 updates, came out as given.
- Tables with a byte-order mark, CR LF, quotes, NaN or an unclosed quote, and through a link or a
  pipe. Odd, deeply nested and cut-off JSON, the edges of `--min-shift`, a full disk, closed streams,
  and the program piped into itself.

## 2027-01-08, second review, at c9fbd2c

I looked where the first review didn't, and found two more bugs, both in canceling searches. The
code is unchanged, so its bug stands too. Everything here was run on the built program.

### Bug: stray reports can cost a warning whose search was running and had time

With these lines in line.csv:

    location,A,B,C,D,E
    west,0,2,4,6,8
    east,8,6,4,2,0

four stations report a quake exactly. Its search takes 700 ms of its 1 s, and two strays come 200 ms
into it:

    r() { echo "{\"station\":\"$1\",\"time\":$2}"; }
    { r A 10; r B 12; r C 14; sleep 1; r D 16; sleep .2; r E 15; r D 19; } |
      ./tremor watch line.csv --drag 700ms --searches 1

**Right answer:** an early estimate at west, with origin 10. README.md says that "a search which fits
its deadline gives its warning, whenever stray reports come", and rule 6 of NOTES.md says that a
stream of reports can't put off a warning. It's printed without the strays, with just `E 15`, and if
both come after `sleep .6`.

**What it did:** it never announced the quake, in 10 runs of 10. The exit code is 0, and the only sign
is `1 outdated, 1 cut short, 1 skipped` in the closing totals.

The default of four searches loses it too, with the strays `r D 19; r E 15; r A 15; r B 17; r C 19`.
In each case a stray came from the station that had completed the quake. It took a close burst: with
four searches, up to seven strays at random over 450 ms lost no warning in 1,400 runs on the valley.

### Lesser bug: a report that can't share a quake cancels the search

Here X feels only a location that no other station feels. With these lines in two.csv:

    location,A,B,C,D,X
    west,0,2,4,6,
    east,6,4,2,0,
    island,,,,,0

and `r` as above:

    { r D 10; r C 12; r B 14; sleep 1; r A 16; sleep 1.5; r X 16; } |
      ./tremor watch two.csv --drag 2s --deadline 4s

**Right answer:** the warning after 3 s, as it is without X's report or with `X 100`. NOTES.md says
that a newer report cancels a search "only if the two could share a quake", and these can't.

**What it did:** it counted the search as outdated, and warned after 4.5 s. Such a report can also set
off the bug above. On two.csv with `X 15` in place of `E 15`, the warning is lost.

### For the owner to decide

These follow from gaps that README.md or NOTES.md names, and aren't in the first review's list.

1. **A backlog can announce settled quakes a second time.** Take `swarm examples/valley.csv --quakes
   300 --chatterers 0`, and hold back the reports of ALDER, BIRCH, CEDAR and ELM from 100 s until
   1,000 s, as if their link had been down. `replay` leaves about 70 quakes standing twice, each with
   a second early warning, and 26 false ones in place of 2. No report is late, and nothing is said.
   It takes an outage of over 100 quakes, at enough stations to make a quake by themselves.
2. **A long deadline doesn't save a backlog.** Give that recording, in order, to `watch --drag 5ms
   --deadline 1h`. It ends within a second, having skipped over 2,000 searches and located about 120
   of 300, since a station remembers just 100 reports. Only the closing totals show it, and a worker
   that's stopped by a signal prints none.
3. **A restarted worker uses quake ids again.** Nothing is kept between runs, so a subscriber that
   outlives one sees quake 1 go back to update 1, as another quake. No field tells the runs apart.

### What else I tried, and found right

- 20,000 random recordings of up to five overlapping quakes, with 1 to 16 searches that had time to
  spare. None left an agreeing group of reports unannounced, and without S waves none split a quake.
  Seven left a quake without a spare report or two that fit it.
- Shorter outages at up to eight stations, backlogs of up to 50 quakes through `watch`, a station
  whose clock is off, and one that chatters in bursts every 13 s. Those bursts cost no quake.
- One quake on 1,200 stations, a table of a million locations, and a replay of 50,000 quakes, which
  took 31 s and 3 MB. A subscriber that keeps pausing gets the same replay.
- A quake a second with `--chatter-limit 10`. No station is silenced, but just 729 of 1,000 are
  located. With `--tolerance 200ms` as well, as README.md advises, all are.
- SIGINT, SIGTERM and SIGHUP while idle, searching or stuck on output, a folder as input, and the
  edges of the other options.
