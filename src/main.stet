// tremor watch TABLE
// tremor replay TABLE
// tremor swarm TABLE
//
// Groups stations' reports of shaking into earthquakes. README.md describes the formats.
import cli
import io
import system
import tasks
import ./associator { Settings }
import ./estimates { Criteria, MinStations }
import ./messages
import ./millis
import ./stations { ChatterLimit, ReportLimit }
import ./swarm
import ./travel { Table }
import ./worker

// Groups stations' reports of shaking into earthquakes.
type Command =
  | watch(table: cli.File, Tuning)     // follow live reports on standard input
  | replay(table: cli.File, Tuning)    // work through recorded reports on standard input
  | swarm(table: cli.File, Rehearsal)  // print the reports of a made-up swarm of quakes

data Tuning {
  s_table: cli.File?,              // the S wave's travel times
  min_stations: MinStations = 4,   // how many stations have to agree
  tolerance: Interval = 500ms,     // how far a report may be from its predicted time
  deadline: Interval = 1s,         // how long after a report its search has to end
  searches: SearcherCount?,        // how many searches run at once: 4 by default, or 1 in a replay
  chatter_limit: ReportLimit = 5,  // how many unexplained reports a station may send in the window
  chatter_window: Interval = 10s,  // the window for that limit
  min_shift: Interval?,            // leave out revisions that move a quake's origin by less
  drag: Duration = 0s,             // slow each search by this much for every 256 locations
}

data Rehearsal {
  s_table: cli.File?,             // the S wave's travel times
  quakes: swarm.QuakeCount = 10,  // how many quakes
  gap: Interval = 5s,             // the average time from one quake to the next
  jitter: Jitter = 100ms,         // how far a report may be from the table's time
  chatterers: Size = 1,           // how many stations chatter
  seed: Int = 1,                  // the same seed gives the same swarm
  live: Bool,                     // print each report when its time comes
}

Command is cli.Cli
Tuning is cli.Cli { s_table as "--s-table TABLE" }
Rehearsal is cli.Cli { s_table as "--s-table TABLE" }

type Interval = Duration where 1ms <= it <= 24h
type Jitter = Duration where 0s <= it <= 24h
type SearcherCount = Int where 1 <= it <= 1024

// Why the program stopped early.
data Failure { exit_code: u8, message: Text }

fn load_tables(file: cli.File, s_file: cli.File?) -> Table {
  times = load_table(file, text => travel.parse(text))
  load_table(s_file else return times, text => times.with_s_times(text))
}

fn load_table(file: cli.File, parse: fn(Str) -> Table fails travel.BadTable) -> Table {
  text = io.read_text(file.path()) catch e { fail Failure { exit_code: 2, message: "{e}" } }
  parse(text) catch e {
    fail Failure { exit_code: 2, message: "{file}: {e.message}" }
  }
}

fn output_lost(cause: io.Error) -> Failure {
  Failure { exit_code: 3, message: "output was lost: {cause}" }
}

fn check_station_count(times: Table, option: Str, count: Int) {
  if count > times.stations.size {
    fail Failure {
      exit_code: 2,
      message: "{option} is {count}, but the table has just {times.stations.size}",
    }
  }
}

// Searches that run side by side end in any order, which would make each replay different.
table default_searches(pace: worker.Pace) -> SearcherCount {
  :live     => 4
  :recorded => 1
}

fn worker_options(take times: Table, tuning: Tuning, pace: worker.Pace) -> worker.Options {
  check_station_count(times, "--min-stations", tuning.min_stations)
  worker.Options {
    pace,
    settings: Settings {
      criteria: Criteria {
        times: Frozen.of(times),
        min_stations: tuning.min_stations,
        tolerance: tuning.tolerance.ms(),
      },
      chatter_limit: ChatterLimit {
        max_reports: tuning.chatter_limit,
        window: tuning.chatter_window.ms(),
      },
      time_limit: tuning.deadline,
      min_shift: tuning.min_shift,
    },
    searcher_count: tuning.searches else default_searches(pace),
    drag: tuning.drag,
  }
}

fn associate(options: worker.Options) -> u8 {
  worker.Summary { totals, bad_lines } = worker.run(options, io.stdin()) catch e {
    match e {
      io.Error(cause) => fail Failure { exit_code: 2, message: "{cause}" }
      worker.OutputLost(lost) => fail output_lost(lost.cause)
    }
  }

  Log.line(
    "reports: {totals.accepted} accepted, {totals.chatter} chatter, {totals.repeated} repeated, {totals.late} late, {bad_lines} bad, {totals.forgotten} forgotten"
  )
  Log.line(
    "searches: {totals.outdated} outdated, {totals.cut_short} cut short, {totals.skipped} skipped"
  )
  if bad_lines > 0 { 1 } else { 0 }
}

// Prints the reports, and on standard error the truth that a rehearsal can be judged by.
fn rehearse(times: Table, rehearsal: Rehearsal) -> u8 {
  check_station_count(times, "--chatterers", rehearsal.chatterers)
  var made = swarm.Swarm.new(times, swarm.Plan {
    seed: rehearsal.seed,
    quake_count: rehearsal.quakes,
    mean_gap: rehearsal.gap.ms(),
    jitter: rehearsal.jitter.ms(),
    chatterer_count: rehearsal.chatterers,
  })

  for station in made.chatterers { Log.line("truth: {times.stations[station]} chatters") }
  started = Clock.monotonic()
  while made.next() is some(event) {
    match event {
      :quake(quake) => Log.line(
        "truth: quake at {times.locations[quake.location]}, origin {millis.to_seconds(quake.origin)}"
      )
      :report(report) => {
        if rehearsal.live {
          _ = tasks.sleep(started + Duration.from_ms(report.time) - Clock.monotonic())
        }

        io.write_stdout(messages.format_report(times, report)) catch e { fail output_lost(e) }
      }
    }
  }

  0
}

fn run(command: Command) -> u8 {
  match command {
    :watch(file, tuning) =>
      associate(worker_options(load_tables(file, tuning.s_table), tuning, :live))
    :replay(file, tuning) =>
      associate(worker_options(load_tables(file, tuning.s_table), tuning, :recorded))
    :swarm(file, rehearsal) => rehearse(load_tables(file, rehearsal.s_table), rehearsal)
  }
}

fn main() -> u8 {
  command = cli.read<Command>("tremor") catch e { return cli.report(e) }
  run(command) catch failure {
    io.report(failure.exit_code, "tremor: {system.unquoted_line(failure.message)}")
  }
}
