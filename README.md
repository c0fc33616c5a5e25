# tremor

A worker that groups stations' reports of shaking into earthquakes, for rehearsing a swarm of
aftershocks. It publishes an early estimate as soon as enough stations agree, and then numbered
revisions or a withdrawal. Searches run side by side, each with a deadline, and newer reports cancel
outdated ones. Stations that chatter are ignored until they calm down.

## Running it

    stet build -o tremor

Rehearse a made-up swarm in real time, which takes about a minute:

    ./tremor swarm examples/valley.csv --live | ./tremor watch examples/valley.csv

Or work through a recording at full speed:

    ./tremor swarm examples/valley.csv --quakes 100 | ./tremor replay examples/valley.csv

| Command | What it does |
|-|-|
| `watch TABLE` | Takes reports from standard input as they come. If they come faster than it can search, it skips searches rather than be late. |
| `replay TABLE` | The same, but each report waits for the searches before it. Use it for a file. |
| `swarm TABLE` | Prints the reports of made-up quakes, with jitter, misses, false alarms and chatter. The truth goes to standard error. `swarm --help` lists its options. |

`watch` and `replay` take these options:

| Option | Default | Meaning |
|-|-|-|
| `--min-stations` | 4 | How many distinct stations have to agree |
| `--tolerance` | 500ms | How far a report may be from the time that the estimate predicts |
| `--deadline` | 1s | How long after a report is read its search has to end. It then offers its best so far |
| `--searches` | 4 | How many searches run at once |
| `--chatter-limit`, `--chatter-window` | 5, 10s | How many reports that support no quake a station may send, and in how long |
| `--drag` | 0s | Slows each search by this much for every 256 locations, to rehearse a slow machine |

The defaults suit a dozen stations and a quake every five seconds or so. With more stations or more
quakes, reports agree by chance more often, so raise `--min-stations` or narrow `--tolerance`.

Bad lines, chattering stations and the closing totals go to standard error. The exit code is 1 if a
bad line was skipped, 2 for a bad table, option or input stream, and 3 if output was lost.

## Formats

The table is CSV, in seconds. An empty cell means that the station can't feel that location.

    location,A,B,C,D
    west,0,2,4,6
    east,6,4,2,0

A report is a line of JSON. Its time is in seconds from any zero that the stations share.

    {"station":"D","time":10.0}

So is an update. Its `status` is `early`, `revised` or `withdrawn`, and `evidence` is how many
reports had been read when its search began.

    {"quake":1,"update":1,"status":"early","evidence":4,"location":"east","origin":10.000,"reports":{"D":10.000,"C":12.000,"B":14.000,"A":16.000}}
    {"quake":1,"update":2,"status":"withdrawn","evidence":9}

## What's proved

Every update comes from the catalog (src/catalog.stet). Whatever the searches propose, and in
whatever order, these hold of all the updates that it has made:

- Each estimate has enough distinct stations, all within the tolerance. The catalog checks this of
  every proposal. That the search only proposes such estimates is tested.
- No report supports two quakes, going by each quake's latest update.
- A quake's update numbers only rise, and nothing follows its withdrawal.
- A quake's `evidence` never goes down, so an older search can't overwrite a newer estimate. That
  each search is given the right count is only tested.

Two smaller things are proved too. Whether a station counts as chattering depends on its own reports
alone, and ignoring it leaves the other stations' unexplained reports as they were. And a new report
never cancels a search that has already been restarted, or moves its deadline.

## What's only tested

- Reading the table and the reports, and printing the catalog's updates whole and in order. An
  independent listener checks the four rules on the printed lines, with searches ending in random
  orders.
- That real quakes are found and overlapping ones kept apart. The search is compared with a slow
  model, and whole rehearsals with their truth. Grouping is a heuristic, so an early estimate may be
  a coincidence, and now and then one is never withdrawn.
- That searches stop at their deadlines, that canceled ones stop at once, and that a flood from one
  station doesn't hold up a warning.
- Size: a swarm of 2,000 quakes, and overload on a table of 200 stations and 40,000 locations.
