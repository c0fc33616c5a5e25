// Reads the worker's output as a subscriber would, and checks rules 1 to 4 after every line. It's
// written from SPEC.md, and uses none of the program's code.
import json { Json }

pub type Seconds = Decimal(3)

pub data Heard is Json {
  quake: Int,
  update: Int,
  status: Text,
  evidence: Int,
  location: Text = "",
  origin: Seconds = 0,
  reports: Map<Text, Seconds> = Map(),
}

// Returns the last update of each quake that stands at the end.
pub fn check_output(
  table_csv: Str,
  min_stations: Int,
  tolerance: Seconds,
  output: Str,
) -> List<Heard> {
  travel_times = read_table(table_csv)
  var latest = Map<Int, Heard>(), supported = Map<(Text, Seconds), Int>()
  for line in output.lines() {
    heard = json.decode<Heard>(line)
    if latest.get(heard.quake) is some(before) {
      expect heard.update == before.update + 1 and heard.evidence >= before.evidence
      expect before.status != "withdrawn" and heard.status != "early"
      for station, time in before.reports { supported.swap_remove((station, time)) }
    } else {
      expect heard.update == 1 and heard.status == "early"
    }

    expect heard.status == "withdrawn" or heard.reports.size >= min_stations
    for station, time in heard.reports {
      expect (time - heard.origin - travel_times[(heard.location, station)]).abs() <= tolerance
      expect not supported.has((station, time))
      supported[(station, time)] = heard.quake
    }

    latest[heard.quake] = heard
  }

  latest.values().filter(heard => heard.status != "withdrawn")
}

fn read_table(table_csv: Str) -> Map<(Text, Text), Seconds> {
  rows = table_csv.lines().map(line => line.split(',').list())
  var travel_times = Map<(Text, Text), Seconds>()
  for row in rows[1..] {
    for column in 1..row.size {
      if Seconds.read(row[column]) is some(seconds) {
        travel_times[(row[0], rows[0][column])] = seconds
      }
    }
  }

  travel_times
}
