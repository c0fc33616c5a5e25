// Reads the worker's output beside the input that it was given, and checks rules 1 to 4 after every
// line. It's written from SPEC.md and README.md, and uses none of the program's code.
import json { Json }

pub type Seconds = Decimal(3)

pub data Heard is Json {
  quake: Int,
  update: Int,
  status: Text,
  evidence: Int,
  location: Text = "",
  origin: Seconds = 0,
  reports: Map<Text, Seconds> = Map(),
  s_reports: Map<Text, Seconds> = Map(),
}

data Sent is Json { station: Text, time: Seconds }

// The tables that a worker was given, as CSV, and the options that the rules go by.
pub data Network {
  p_table: Text,
  s_table: Text? = none,
  min_stations: Int = 4,
  tolerance: Seconds = 0.5,
}

// Returns the last update of each quake that stands at the end.
pub fn check_output(
  network: Network,
  input: Str,
  output: Str,
  may_skip: Bool = false,
) -> List<Heard> {
  travel_times = read_table(network.p_table)
  s_travel_times = network.s_table.map(table_csv => read_table(table_csv)) else Map()
  sent = read_input(network.p_table, input)
  var latest = Map<Int, Heard>(), supported = Map<(Text, Seconds), Int>()
  for line in output.lines() {
    heard = json.decode<Heard>(line)
    if latest.get(heard.quake) is some(before) {
      expect if may_skip { heard.update > before.update } else { heard.update == before.update + 1 }
      expect heard.evidence >= before.evidence
      expect before.status != "withdrawn" and heard.status != "early"
      for station, time in before.reports { supported.swap_remove((station, time)) }
      for station, time in before.s_reports { supported.swap_remove((station, time)) }
    } else {
      expect heard.update == 1 and heard.status == "early"
    }

    expect heard.status == "withdrawn" or heard.reports.size >= network.min_stations
    expect 1 <= heard.evidence <= sent.size
    listed = heard.reports.map(
      (station, time) => (station, time, travel_times[(heard.location, station)])
    )
      + heard.s_reports.map(
        (station, time) => (station, time, s_travel_times[(heard.location, station)])
      )
    for (station, time, travel_time) in listed {
      expect sent[..heard.evidence].has(Sent { station, time })
      expect (time - heard.origin - travel_time).abs() <= network.tolerance
      expect not supported.has((station, time))
      supported[(station, time)] = heard.quake
    }

    for station, time in heard.s_reports {
      if heard.reports.get(station) is some(p_time) { expect p_time < time }
    }

    latest[heard.quake] = heard
  }

  latest.values().filter(heard => heard.status != "withdrawn")
}

// A slow model of `--min-shift`, which turns the output without it into the output with it.
pub fn leave_out_small_moves(output: Str, shift: Seconds) -> Text {
  var printed = List<Heard>(), kept = ""
  for line in output.lines() {
    heard = json.decode<Heard>(line)
    if heard.status == "revised"
        and printed.last_where(each => each.quake == heard.quake) is some(last)
        and heard.location == last.location
        and last.origin - shift < heard.origin < last.origin + shift
        and both_waves(heard).has_all(both_waves(last)) {
      continue
    }

    printed.push(heard)
    kept.add("{line}\n")
  }

  kept
}

fn both_waves(heard: Heard) -> Set<Sent> {
  Set.of(
    heard.reports.map((station, time) => Sent { station, time })
      + heard.s_reports.map((station, time) => Sent { station, time })
  )
}

// Returns the reports in the order that they were sent. A line that isn't one is no evidence.
fn read_input(table_csv: Str, input: Str) -> List<Sent> {
  stations = table_csv.lines()[0].split(',').list()
  input.lines()
    .filter_map(line => json.try_decode<Sent>(line))
    .filter(sent => stations[1..].has(sent.station))
}

fn read_table(table_csv: Str) -> Map<(Text, Text), Seconds> {
  rows = table_csv.lines().map(line => line.split(',').list())
  var travel_times = Map<(Text, Text), Seconds>()
  for row in rows[1..] {
    for column in 1..row.size {
      if Seconds.read(row[column]) is some(seconds) {
        travel_times[(row[0], rows[0][column])] = seconds
      }
    }
  }

  travel_times
}
