// A small network for tests. Six stations, A to F, stand in a row, and shaking takes 2 s to get
// from one to the next. The locations are at A, at C and at F, and F can't feel a quake at A.
import ./estimates { Criteria, Estimate }
import ./millis { Time }
import ./travel { Location, Station, Wave }

pub const row_table = """
  location,A,B,C,D,E,F
  west,0,2,4,6,8,
  middle,4,2,0,2,4,6
  east,10,8,6,4,2,0
  """

// Its S waves. At a quake's own station, the two are near enough for one report to fit as either.
pub const row_s_table = """
  location,A,B,C,D,E,F
  west,0.05,3.5,7,10.5,14,
  middle,7,3.5,0,3.5,7,10.5
  east,,14,10.5,7,3.5,0.15
  """

pub const west: Location = 0
pub const middle: Location = 1
pub const east: Location = 2

// Three stations have to agree within 100 ms.
pub fn row_criteria() -> Criteria {
  times = travel.parse(row_table) catch e { panic("the sample table is bad: {e.message}") }
  Criteria { times: Frozen.of(times), min_stations: 3, tolerance: 100 }
}

const both_waves = parse_both()

fn parse_both() -> travel.Table {
  travel.parse(row_table).with_s_times(row_s_table) catch e {
    panic("a sample table is bad: {e.message}")
  }
}

pub fn two_wave_criteria() -> Criteria {
  Criteria { ..row_criteria(), times: Frozen.of(both_waves) }
}

// Returns an estimate whose stations all reported exactly on time.
pub fn exact(
  location: Location,
  origin: Time,
  stations: [Station],
  s_stations: [Station] = [],
) -> Estimate {
  onsets = exact_onsets(location, origin, stations, :p)
  Estimate { location, origin, onsets, s_onsets: exact_onsets(location, origin, s_stations, :s) }
}

fn exact_onsets(
  location: Location,
  origin: Time,
  stations: [Station],
  wave: Wave,
) -> Map<Station, Time> {
  Map.of(stations, station => {
    (
      station,
      Time(origin + (both_waves.travel_time(location, station, wave) else panic("out of range"))),
    )
  })
}
