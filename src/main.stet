// tremor watch TABLE
// tremor replay TABLE
//
// Groups stations' reports of shaking into earthquakes. README.md describes the formats.
import cli
import io
import system
import ./associator { Settings }
import ./estimates { Criteria, MinStations }
import ./stations { ChatterLimit, ReportLimit }
import ./travel { Table }
import ./worker

// Groups stations' reports of shaking into earthquakes.
type Command =
  | watch(table: cli.File, Tuning)   // follow live reports on standard input
  | replay(table: cli.File, Tuning)  // work through recorded reports on standard input

data Tuning {
  min_stations: MinStations = 4,   // how many stations have to agree
  tolerance: Interval = 500ms,     // how far a report may be from its predicted time
  deadline: Interval = 1s,         // how long after a report its search has to end
  searches: SearcherCount = 4,     // how many searches run at once
  chatter_limit: ReportLimit = 5,  // how many unexplained reports a station may send in the window
  chatter_window: Interval = 10s,  // the window for that limit
  drag: Duration = 0s,             // slow each search by this much for every 256 locations
}

Command is cli.Cli
Tuning is cli.Cli

type Interval = Duration where 1ms <= it <= 24h
type SearcherCount = Int where 1 <= it <= 1024

// Why the program stopped early.
data Failure { exit_code: u8, message: Text }

fn load_table(file: cli.File) -> Table {
  text = io.read_text(file.path()) catch e { fail Failure { exit_code: 2, message: "{e}" } }
  travel.parse(text) catch e {
    fail Failure { exit_code: 2, message: "{file}: {e.message}" }
  }
}

fn worker_options(take times: Table, tuning: Tuning, pace: worker.Pace) -> worker.Options {
  if tuning.min_stations > times.stations.size {
    fail Failure {
      exit_code: 2,
      message: "--min-stations is {tuning.min_stations}, but the table has just {times.stations.size}",
    }
  }

  worker.Options {
    pace,
    settings: Settings {
      criteria: Criteria {
        times: Frozen.of(times),
        min_stations: tuning.min_stations,
        tolerance: tuning.tolerance.ms(),
      },
      chatter_limit: ChatterLimit {
        max_reports: tuning.chatter_limit,
        window: tuning.chatter_window.ms(),
      },
      time_limit: tuning.deadline,
    },
    searcher_count: tuning.searches,
    drag: tuning.drag,
  }
}

fn associate(options: worker.Options) -> u8 {
  worker.Summary { totals, bad_lines } = worker.run(options, io.stdin()) catch e {
    match e {
      io.Error(cause) => fail Failure { exit_code: 2, message: "{cause}" }
      worker.OutputLost(lost) => fail Failure {
        exit_code: 3,
        message: "output was lost: {lost.cause}",
      }
    }
  }

  Log.line(
    "reports: {totals.accepted} accepted, {totals.chatter} chatter, {totals.repeated} repeated, {totals.late} late, {bad_lines} bad"
  )
  Log.line(
    "searches: {totals.outdated} outdated, {totals.cut_short} cut short, {totals.skipped} skipped"
  )
  if bad_lines > 0 { 1 } else { 0 }
}

fn run(command: Command) -> u8 {
  match command {
    :watch(file, tuning) => associate(worker_options(load_table(file), tuning, :live))
    :replay(file, tuning) => associate(worker_options(load_table(file), tuning, :recorded))
  }
}

fn main() -> u8 {
  command = cli.read<Command>("tremor") catch e { return cli.report(e) }
  run(command) catch failure {
    io.report(failure.exit_code, "tremor: {system.unquoted_line(failure.message)}")
  }
}
