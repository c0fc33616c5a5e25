# tremor

A worker that groups stations' reports of shaking into earthquakes, for rehearsing a swarm of
aftershocks. It publishes an early estimate as soon as enough stations agree, and then numbered
revisions or a withdrawal. Searches run side by side, each with a deadline, and newer reports cancel
outdated ones. Stations that chatter are ignored until they calm down. A burst that comes all at once
is let in as a backlog, and judged again once its searches have run.

## Running it

    stet build -o tremor

Rehearse a made-up swarm in real time, which takes about a minute:

    ./tremor swarm examples/valley.csv --live | ./tremor watch examples/valley.csv

Or work through a recording at full speed:

    ./tremor swarm examples/valley.csv --quakes 100 | ./tremor replay examples/valley.csv

A quake shakes a station twice, by its P wave and then by the slower S wave. If stations report
both, give each command the S times too, or the S reports are taken for new quakes. The valley's are
1.73 times its P times:

    ./tremor swarm examples/valley.csv --s-table examples/valley-s.csv \
        --quakes 300 --gap 30s --chatterers 0 |
      ./tremor replay examples/valley.csv --s-table examples/valley-s.csv

That locates all 300 quakes, and leaves 7 false ones. Over 200 seeds, the average was 13 false ones
and the most was 30.

| Command | What it does |
|-|-|
| `watch TABLE` | Takes reports from standard input as they come. If they come faster than it can search, it skips searches rather than be late. |
| `replay TABLE` | The same, but each report waits for the searches before it. Use it for a file. |
| `swarm TABLE` | Prints the reports of made-up quakes, with jitter, misses, false alarms and chatter. The truth goes to standard error. `--s-table` adds S reports, and changes nothing else that a seed prints. `swarm --help` lists its options. |

`watch` and `replay` take these options:

| Option | Default | Meaning |
|-|-|-|
| `--s-table` | none | A table of the S wave's travel times |
| `--min-stations` | 4 | How many distinct stations' P reports have to agree |
| `--tolerance` | 500ms | How far a report may be from the time that the estimate predicts |
| `--deadline` | 1s | How long after a report is read its search has to end. It then offers its best so far. If a newer report cancels it, it starts again with that one's deadline |
| `--searches` | 4 for `watch`, 1 for `replay` | How many searches run at once |
| `--chatter-limit`, `--chatter-window` | 5, 10s | How many reports that support no quake a station may send, and in how long |
| `--min-shift` | none | Leaves out revisions that move a quake's origin by less than this, from 1ms to 24h. See [Fewer revisions](#fewer-revisions) |
| `--drag` | 0s | Slows each search by this much for every 256 locations, to rehearse a slow machine |

The defaults suit a dozen stations and a quake every five seconds or so. With more stations or more
quakes, reports agree by chance more often, so raise `--min-stations` or narrow `--tolerance`.
S reports have the same effect. At a quake every five seconds, 300 in the valley left about 50 false
ones, or 8 with `--tolerance 200ms`.

In a dense swarm, honest stations may be taken for chatterers. An ignored station stays ignored
while it reports more often than `--chatter-limit` allows, even of real quakes. So set the limit to
at least the number of quakes that you expect in one `--chatter-window`, or twice that with S waves.

A report from a time that its station's chatter has covered counts as chatter, however much later it
comes, unless it's late or a repeat. **A station keeps 16 such stretches of time.** Beyond that its
two nearest are joined, and real reports from between them are then ignored too.

A search that's canceled keeps its turn, and starts again at once. So if it had time to finish, the
cancel doesn't cost its warning, **unless its station has more searches than `--chatter-limit`,**
running or waiting. It then goes behind stations with fewer, so that a flood can't crowd them out.
**A search that's awaiting its first turn may run out of time,** even behind strays.

If some of a search's reports are ignored or go to a newer quake while it runs, it announces the
rest, if they're enough, and tries again. A retry gets no more time. So if strays had led it to the
wrong quake, and too few of that one's reports are left, **the right one's warning may be lost.**

One recording always gives the same replay, so long as no deadline is missed and `--searches` is 1.
With more, searches end in any order.

A long recording should be roughly in order of time, either forward or backward. If it's shuffled,
many of its reports come after their neighbors' quakes have been settled, and are refused as late.
With S waves, forward is better, since S reports that come before their P reports make more false
quakes.

A report is also late if it's within the tolerance of a time that a settled quake predicts for its
station, as either wave, even if that quake was a coincidence. So a backlog doesn't announce old
quakes again. **That covers the last 10,000 quakes to be settled,** but no older ones.

**Sort joined logs by time.** A station remembers just 100 reports that support no quake, and then
forgets its oldest to make room. So if one station's log follows another's, quakes are lost.

**Give each rehearsal a fresh worker.** Every rehearsal starts at zero, and a worker that has been
through one refuses much of the next as late or as chatter.

Bad lines, chattering stations and the closing totals go to standard error. So does each station's
first forgotten report and its first late one, at once, with the line that was being read:

    tremor: line 101: forgetting old reports from A
    tremor: line 405: refusing late reports from E
    reports: 408 accepted, 0 chatter, 0 repeated, 4 late, 0 bad, 6 forgotten

A forgotten report still counts as accepted, and one that was ignored as chatter isn't counted as
forgotten. In a long run, stations also forget their old false alarms.

The exit code is 1 if a bad line was skipped, 2 for a bad table, option or input stream, and 3 if
output was lost.

Standard error has to be read, or the worker stalls once its pipe is full. Lines of input have no
length limit, and each is read into memory whole.

## S waves

Reports don't say which wave they are. A quake may hold one P and one S report from each station,
or an S without its P, and if it holds both the S is the later. If a search uses just one of a
station's reports, and it fits as either wave, it's the P.

Only P reports count toward `--min-stations`, so a warning never waits for S reports, and they can't
keep a quake from being withdrawn. Otherwise the two weigh the same. S reports can move a quake, and
another quake may take a report as either wave.

Times alone can't always settle which wave a report is. **A small aftershock may be missed because
one of its P reports fits an earlier quake's S.**

## Fewer revisions

Most revisions add a report and hardly move the quake. With `--min-shift`, a revision is left out if
all of these hold, going by its quake's last printed update:
- It has the same location.
- Its origin differs by less than the shift, in either direction. So small moves add up until they
  show, and a move of exactly the shift is printed.
- It still has every report that was listed, as either wave. A revision that gives one up is printed
  even if nothing moves, so that a subscriber never has one report in two quakes.

With `--min-shift 100ms`, the rehearsal with S waves above prints 578 updates in place of 5,935.

Early estimates and withdrawals are always printed. A printed line is just what it would be without
the option, and comes as soon, so a quake's `update` numbers may skip. Nothing makes up for a
revision that was left out, even at the end of the input, so a quake may have more reports than its
last line lists. Grouping, standard error and the exit code don't change.

## Formats

The table is CSV, in seconds. An empty cell means that the station can't feel that location.

    location,A,B,C,D
    west,0,2,4,6
    east,6,4,2,0

An S table has the same form, with the same stations and locations in any order. An empty cell means
that no S report is expected. Any other needs a P time, and can't be less than it.

A report is a line of JSON. Its time is in seconds from any zero that the stations share.

    {"station":"D","time":10.0}

So is an update. Its `status` is `early`, `revised` or `withdrawn`, and `evidence` is how many
reports had been read when its search began.

    {"quake":1,"update":1,"status":"early","evidence":4,"location":"east","origin":10.000,"reports":{"D":10.000,"C":12.000,"B":14.000,"A":16.000}}
    {"quake":1,"update":2,"status":"withdrawn","evidence":9}

`reports` lists just the P reports. Any S reports follow in a last field of the same form, as in
`"s_reports":{"C":13.460}`. Gaining or losing one is a revision.

## What's proved

The proofs are about the associator (src/associator.stet), which holds all of the worker's state.
They hold whatever the searches propose, and in whatever order they end. They begin once a line has
been read as a report, and stop where updates are handed over to be printed. Every update is handed
over, in order, unless `--min-shift` is set.

These gaps apply throughout, and are only tested:
- That the rules are given your options and your tables' times, and the tasks that read, search and
  print (src/worker.stet).
- That each accepted report gets a search, that a quake is announced, and that it's withdrawn only
  when too few P reports are left.
- That no report is in two quakes partway through lines that are printed together. It's proved
  after the last of them.

**Updates**
- Each estimate has enough distinct stations' P reports. Every report is within the tolerance for
  its wave, and a station's S is later than its P. Every proposal is checked for this, and one that
  failed would stop the worker. That the search never makes one is tested.
- No report supports two quakes, or one quake as both waves, going by each quake's latest update.
  That includes settled quakes, which are old ones that can no longer change.
- A quake's update numbers only rise, and nothing follows its withdrawal.
- A quake's `evidence` never goes down, so an older search can't overwrite a newer estimate.
- `evidence` is how many reports had been read when the update's search began, or when its chatter
  was struck. An estimate lists only reports from among those. Every proposal is checked for this.
- An estimate is a quake's revision if it takes over half of that quake's reports, and otherwise
  it's a new quake. Making that choice is proved. Counting the quake's reports for it, and
  publishing the estimate as chosen, is only tested.

**With `--min-shift`**
- Updates are only left out, and never changed, repeated or put in another order.
- No early estimate or withdrawal is left out.
- A standing quake's last printed update has its current location, and an origin less than the shift
  from its current one. The quake still has every report that it lists. That includes settled
  quakes.
- No report supports two quakes, going by each one's last printed update.
- Every revision that may be left out is, so long as its quake's last printed update is remembered.
  That it's remembered while the quake is open, and then forgotten, is only tested.

**Chatter and lost reports, of either wave**
- One station's reports never make another station lose a report or a waiting search, even when its
  chatter withdraws a quake. That quake's other reports are kept, but they then count toward their
  own stations' chatter limits.
- A report is accepted unless it's late, it's a repeat, it's from a stretch of its station's
  chatter, or its station is at its limit in a window that includes it. Reports that are waiting for
  a search are excused, until the window holds four times the limit or 100.
- Those stretches cover all the chatter that has been noticed, for good, so none of it is accepted
  if it's sent again. That they cover no more, until there are over 16, is only tested.
- Repeats and limits go by the reports that open quakes hold and that the station remembers. Which
  of its own reports a station remembers is only tested. One that it has forgotten counts as new if
  it's sent again.
- A report that a new one pushes out is counted as forgotten, unless it's from a stretch of chatter.
  That no others are counted, and announcing a station's first, is only tested.
- When a burst is judged again, a report is chatter exactly if a window that includes it has more
  than the limit that were ignored, or that a whole search failed to explain. No other station loses
  a report or a search, and the judgment is only put off while there's a search to wait for. Picking
  the reports to judge again, and noting which ones a search failed to explain, is only tested.
- Chatter strikes just its own station's reports, from between its first and last times. If that
  withdraws a quake, the station's report from outside those times is kept. Striking just S reports
  never withdraws one. Finding those times, and ignoring the other reports between them, is only
  tested.
- The end of a search loses no report, except by settling a quake. Settling leaves at least 100
  quakes open, though some may be coincidences. Which quake is settled is only tested.
- A settled quake's reports are late for good. A new report is late if it fits one of the last
  10,000 settled quakes, as last published. A late report isn't kept, and starts no search.
- Other times at a station only become late once it has over 16 settled reports. **Any long run gets
  there, and then new reports from between settled ones are refused too.** That newer reports aren't
  refused is only tested.

**Deadlines**
- A search is only started before its deadline. A searcher that asks for work gets some, if any is
  waiting in time.
- A search that a report cancels waits to start again with that report's deadline, which is at most
  half of `--deadline` later than its own was. Nothing else moves a deadline, not even a retry. Only
  a new report, or one that a quake held, gets a new one.
- A search that's waiting to start again goes before any that's awaiting its first turn, unless its
  station has more searches than the chatter limit. No other goes before one whose station has
  fewer.
- A report only cancels a search if some location is felt by both their stations.
- New reports cancel a search at most once. They only end it for good if they're from its own
  station, and have made that station give up the report that it's for.
- Stopping a running search at its deadline is only tested.

**Size**
- At most 200 quakes are open to revision.
- A station's own reports never take it past 100 that are remembered. With those that quakes let go,
  it has at most 500, which is checked at run time.

## What's only tested

- Reading the tables and the reports, and printing the updates. An independent listener checks the
  printed lines against the input, with searches ending in random orders. That test also accounts
  for every report, deadline and cancel after each step, with chatter and with full memories.
- That real quakes are found and overlapping ones kept apart. The search is compared with a slow
  model, and whole rehearsals with their truth. Grouping is a heuristic, so an early estimate may be
  a coincidence, and now and then one is never withdrawn.
- Which wave a search takes a report for, against a slow model. And that `--s-table` only adds to
  what `swarm` prints.
- That a quake is announced at all, however the searches overlap, if they have time. The proofs
  would allow a worker that never published anything.
- That stray reports don't split a lone quake, and that it's as good once chatter has been struck
  from it as if there had been none.
- That a report which a quake lets go gets a new search, and that a search which has been overtaken
  announces what's left of a new quake and tries again.
- That a search which is running with time to finish gives its warning, whenever reports come that
  fit no quake, unless its station has more searches than the chatter limit.
- That searches stop at their deadlines, that canceled ones stop at once, and that a flood from one
  station doesn't hold up a warning. The built program is timed too, while it's really computing and
  behind a backlog of 20,000 reports, and has to be within a second of the deadline.
- That a burst is named however fast it comes, and that a backlog which quakes explain isn't, even
  if those quakes then fall with another station's chatter.
- That a recording gives the same replay each time.
- That `--min-shift` changes neither the grouping nor standard error, and holds up no line. Its
  output is compared with what a slow model makes of the output without it.
- Size: a swarm of 2,000 quakes, both in order and newest first, a backlog of 10,000 settled ones,
  and overload on a table of 200 stations and 40,000 locations, with and without an S table.
