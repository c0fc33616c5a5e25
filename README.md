# tremor

tremor lets an earthquake warning center rehearse a swarm of aftershocks. Stations report the moment
that shaking began, and tremor groups those reports into quakes, using your table of travel times.
It prints an early estimate as soon as enough stations agree, and then numbered revisions or a
withdrawal. It keeps overlapping quakes apart, and ignores noisy stations until they calm down.

## A first run

Build the program with `stet build -o tremor`. Then give it a table, which says how many seconds
shaking takes to reach each station from each location, and some reports:

```sh
cat > line.csv <<END
location,A,B,C,D,E
west,0,2,4,6,8
east,8,6,4,2,0
END

./tremor replay line.csv <<END
{"station":"A","time":10.0}
{"station":"B","time":12.0}
{"station":"C","time":14.1}
{"station":"D","time":16.0}
{"station":"E","time":18.0}
END
```

The first four reports agree on a quake in the west that began at 10 s, and the fifth revises it.
The two updates go to standard output, and the closing totals go to standard error:

```text
{"quake":1,"update":1,"status":"early","evidence":4,"location":"west","origin":10.000,"reports":{"A":10.000,"B":12.000,"C":14.100,"D":16.000}}
{"quake":1,"update":2,"status":"revised","evidence":5,"location":"west","origin":10.000,"reports":{"A":10.000,"B":12.000,"C":14.100,"D":16.000,"E":18.000}}
reports: 5 accepted, 0 chatter, 0 repeated, 0 late, 0 bad, 0 forgotten
searches: 0 outdated, 0 cut short, 0 skipped
```

The examples folder has tables for a valley with a dozen stations. To rehearse a made-up swarm there
in real time, which takes about a minute, run this:

    ./tremor swarm examples/valley.csv --live | ./tremor watch examples/valley.csv

## How it works

Each accepted report starts a **search** for a location and an **origin**, or starting time, that
explain it along with other reports. Searches run side by side, each with a deadline. A newer report
may cancel one, which then starts again with that report's deadline. A **stray** is a report that
belongs to no real quake.

A quake **stands** unless it's withdrawn. It's **open** to revision at first, and is **settled**
after about 100 newer ones, so that it can no longer change. A new report that could belong to a
settled quake is refused as **late**.

A station **chatters** if it sends too many reports that support no quake. Those are ignored, and
any of its reports from that time which had joined quakes are **struck** from them, which may
withdraw one. A burst that comes all at once might be a real backlog, so it's let in, and judged
again once its searches have run.

A station remembers 100 reports that support no quake. After that, its oldest is **forgotten** to
make room for each new one.

A quake shakes a station twice, by its **P wave** and then by the slower **S wave**. Reports don't
say which they are, and tremor only looks for S reports if you give it a second table.

## Commands and options

- `watch TABLE` takes reports from standard input as they come. If they come faster than it can
  search, it skips searches rather than be late.
- `replay TABLE` has each report wait for the searches before it. Use it for a recording.
- `swarm TABLE` prints the reports of made-up quakes, with jitter, misses, false alarms and chatter.
  The truth goes to standard error. `--s-table` adds S reports, and changes nothing else that a seed
  prints. `swarm --help` lists its options.

A run of `watch` or `replay` is called a worker, and takes these options:

| Option | Default | Meaning |
|-|-|-|
| `--s-table` | none | A table of the S wave's travel times |
| `--min-stations` | 4 | How many distinct stations' P reports have to agree |
| `--tolerance` | 500ms | How far a report may be from the time that the estimate predicts |
| `--deadline` | 1s | How long after a report is read its search has to end, and offer its best so far |
| `--searches` | 4 for `watch`, 1 for `replay` | How many searches run at once |
| `--chatter-limit`, `--chatter-window` | 5, 10s | How many reports that support no quake a station may send, and in how long |
| `--min-shift` | none | How far a revision has to move a quake's origin to be printed, from 1ms to 24h |
| `--drag` | 0s | How much to slow each search for every 256 locations, to rehearse a slow machine |

### S waves

If stations report both waves, give each command the S table, or the S reports are taken for new
quakes. The valley's S times are 1.73 times its P times:

    ./tremor swarm examples/valley.csv --s-table examples/valley-s.csv \
        --quakes 300 --gap 30s --chatterers 0 |
      ./tremor replay examples/valley.csv --s-table examples/valley-s.csv

That locates all 300 quakes, and leaves 7 false ones. Over 200 seeds, the average was 13 false ones
and the most was 30.

A quake may hold a P report and a later S report from each station, or just one of them. Only P
reports count toward `--min-stations`, so a warning never waits for S reports, and they can't keep a
quake from being withdrawn. Otherwise the two weigh the same, so S reports can move a quake, and
another quake may take a report as either wave.

### Fewer revisions

Most revisions hardly move their quake. With `--min-shift 100ms`, the rehearsal above prints 578
updates in place of 5,935. A revision is left out if all of these hold, going by its quake's last
printed update:
- It has the same location.
- Its origin differs by less than the shift, so small moves add up until they show.
- It still has every report that was listed, as either wave.

Every other line is printed unchanged and just as soon, so a quake's update numbers may skip.
Nothing makes up for a revision that was left out, so a quake may end with more reports than its
last line lists. Grouping and standard error don't change.

## Input and output

A table is CSV, and an empty cell means that the station can't feel that location. An S table has
the same stations and locations, in any order. There an empty cell means that no S report is
expected. Any other needs a P time, and can't be less than it.

A report is a line of JSON, whose time is in seconds from any zero that the stations share.

An update is a line of JSON too. Its `status` is `early`, `revised` or `withdrawn`, and `evidence`
is how many reports had been read when its search began, or when its chatter was struck. `reports`
lists the P reports, and any S reports follow as in `"s_reports":{"C":13.460}`. A withdrawal has no
estimate:

    {"quake":1,"update":3,"status":"withdrawn","evidence":9}

Standard error tells you at once about bad lines, chattering stations, and each station's first
forgotten report and first late one:

    tremor: line 101: forgetting old reports from A
    tremor: line 405: refusing late reports from E

In the totals, a forgotten report still counts as accepted, and one that was ignored as chatter is
never counted as forgotten.

The exit code is 1 if a bad line was skipped, 2 for a bad table, option or input stream, and 3 if
output was lost.

## Limits and advice

### False and missed quakes
- Grouping is a heuristic. An early estimate may be a coincidence, and a few are never withdrawn.
- The defaults suit a dozen stations and a quake every five seconds or so. With more stations, more
  quakes or S reports, raise `--min-stations` or narrow `--tolerance`. At that rate, 300 quakes with
  S waves in the valley left about 50 false ones, or 8 with `--tolerance 200ms`.
- A small aftershock may be missed because one of its P reports fits an earlier quake's S.

### Chatter
- In a dense swarm, honest stations may be taken for chatterers. An ignored station stays ignored
  while it's over the limit, even if it reports real quakes. So set `--chatter-limit` to at least
  the number of quakes that you expect in one `--chatter-window`, or twice that with S waves.
  At two quakes a second, the defaults silence most of the network. A higher limit has its price,
  since it lets slow chatter make false quakes.
- A backlog is only let in until a window holds four times the chatter limit, or 100 reports.
- When many stations chatter at once, their reports can explain each other, and false quakes may
  stand.
- A report from a stretch of time that its station's chatter has covered is chatter whenever it
  comes, unless it's late or a repeat. A station keeps 16 such stretches. Beyond that its two
  nearest are joined, and real reports from between them are ignored too.

### Warnings under load
- A canceled search keeps its turn, unless its station has more searches running or waiting than
  `--chatter-limit`. It then goes behind stations with fewer, and its warning may be lost.
- A search that's awaiting its first turn may run out of time, even behind strays.
- If some of a search's reports are ignored or go to a newer quake while it runs, it announces the
  rest, if they're enough, and tries again with no more time. So if strays had led it to the wrong
  quake, and too few of that one's reports are left, the right one's warning may be lost.

### Recordings and long runs
- Give each rehearsal a fresh worker. Every rehearsal starts at zero, so a worker that has been
  through one refuses much of the next as late or as chatter.
- Quake ids start again at 1 in each run.
- Sort joined logs by time. If one station's log follows another's, reports are forgotten and quakes
  are lost. In any long run, stations also forget their old false alarms.
- Keep a long recording roughly in order, forward or backward. If it's shuffled, many reports are
  late. With S waves, forward is better, since S reports that come first make more false quakes.
- A recording always gives the same replay only if no deadline is missed and `--searches` is 1.
- A report is late if it's within the tolerance of either wave of a settled quake, even one that was
  a coincidence. That keeps a backlog from announcing the last 10,000 settled quakes again, but it
  doesn't cover older ones.
- Once a station has over 16 settled reports, as in any long run, new reports from between them may
  be refused as late too.

### Pipes
- Standard error has to be read, or the worker stalls once its pipe is full.
- Lines of input have no length limit, and each is read into memory whole.
- With `--min-shift`, the exit code is 0, and not 3, if only left-out lines would have met a closed
  pipe.

## What's proved

The proofs cover the associator, which holds all of the worker's state (src/associator.stet and its
parts). They begin once a line has been read as a report, and stop where updates are handed over to
be printed. They hold whatever the searches propose, and in whatever order they end.

### Updates
- Each estimate has enough distinct stations' P reports. Every report is within the tolerance for
  its wave, and a station's S is later than its P. Every proposal is checked for this, and one that
  failed would stop the worker. That the search never makes one is only tested.
- No report supports two quakes, even settled ones, or one quake as both waves, going by each
  quake's last printed update. That's proved after each batch of lines that are printed together,
  and only tested partway through one.
- A quake's update numbers only rise, and nothing follows its withdrawal.
- `evidence` is counted as described above, and a quake's never goes down, so an older search can't
  overwrite a newer estimate. Every proposal is checked to list only reports from that evidence.
- An estimate is a quake's revision if it takes over half of that quake's reports. Counting the
  quake's reports for that choice, and publishing the estimate as chosen, is only tested.
- No update is changed, repeated or reordered, and only `--min-shift` leaves any out. It leaves out
  no early estimate or withdrawal, and no revision except as described above. That it leaves out
  all that it may depends on its keeping each open quake's last line, which is only tested.

### Reports
- One station's reports never make another lose a report or a waiting search, even when its chatter
  withdraws a quake. That quake's other reports then count toward their own stations' limits.
- A report is accepted unless it's late, it's a repeat, it's from a stretch of its station's
  chatter, or its station is at its limit. Repeats and limits go by what open quakes hold and what
  the station remembers, so a forgotten report counts as new if it's sent again. Which of its own
  reports a station remembers is only tested.
- Chatter that has been noticed is never accepted if it's sent again. That the stretches cover no
  more, until there are over 16, is only tested.
- A report that a new one pushes out is counted as forgotten, unless it's from a stretch of chatter.
  That no others are counted is only tested.
- A report that's judged again is chatter exactly if a window that includes it has more than the
  limit that were ignored, or that a whole search failed to explain. That judgment is only put off
  while there's a search to wait for. Picking those reports, and noting which searches failed, is
  only tested.
- Chatter strikes just its own station's reports, from between its first and last times, and
  striking just S reports never withdraws a quake. Finding those times, and ignoring the other
  reports between them, is only tested.
- The end of a search loses no report, except by settling a quake. Settling leaves at least 100
  quakes open, and at most 200 ever stay open. Which quake is settled is only tested.
- A settled quake's reports are late for good, and a new report is late if it fits one of the last
  10,000 settled quakes. A late report isn't kept, and starts no search. No other time is late until
  its station has over 16 settled reports. That newer reports aren't refused then is only tested.
- A station's own reports never take it past 100 that are remembered. With those that quakes let go,
  it has at most 500, which is checked at run time.

### Searches
- A search only starts before its deadline, and one is handed out on request if any is waiting in
  time.
- New reports cancel a search at most once, and only if some location is felt by both stations. That
  moves its deadline by at most half of `--deadline`, and nothing else moves it. A new report only
  ends a search for good by making its own station give up that search's report.
- A search that's waiting to start again goes before any that's awaiting its first turn, unless its
  station has more searches than the chatter limit. No other goes before one whose station has
  fewer.

## What's only tested

The proofs would allow a worker that never published anything. So besides the gaps that are named
above, these are only tested:
- Real quakes are announced if their searches have time, overlapping ones are kept apart, and each
  report is taken for the right wave. The search is compared with slow models, and whole rehearsals
  with their truth.
- A quake is withdrawn only when too few P reports are left. Strays don't split a lone quake, and
  it's as good once chatter has been struck from it as if there had been none.
- Each report that's accepted, or that a quake lets go, gets a search. A running search with time to
  finish gives its warning whatever strays come, within the limits above.
- Searches stop at their deadlines, canceled ones stop at once, and one station's flood doesn't hold
  up a warning. The built program has to be within a second of its deadline, even behind 20,000
  reports.
- A burst of chatter is named however fast it comes, and a backlog that quakes explain isn't.
- Your options, tables and reports reach the associator as you gave them, and its updates and
  notices are printed correctly. A listener that shares no code with the program checks the printed
  updates against the input, with the worker's tasks and searches running in random orders.
- A recording gives the same replay each time. `--min-shift` changes neither the grouping nor
  standard error, and holds up no line.
- The program copes with 2,000 quakes in either order, a backlog of 10,000 settled ones, and
  overload on a table of 200 stations and 40,000 locations.

To run the proofs and the tests, use `stet prove --thorough` and then
`stet test --thorough --scripts`. NOTES.md has the numbered rules that the code's comments cite.
