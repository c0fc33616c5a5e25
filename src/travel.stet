// The table of travel times. It's a CSV file with a row for each candidate location, and a column
// for each station. The S wave's times, if there are any, come from a second such file.
import bitset { BitSet }
import csv
import ./millis { Span }

// Positions in the table's lists of names.
pub type Station = Size
pub type Location = Size

// A quake shakes a station twice, first by its P wave and then by the slower S wave.
pub type Wave = p | s

pub type Table {
  pub readonly stations: List<Text>,
  pub readonly locations: List<Text>,
  // The longest travel time of each wave.
  pub readonly longest_p: Span,
  pub readonly longest_s: Span = 0,
  station_by_name: Map<Text, Station>,
  rows: List<List<Span?>>,
  s_rows: List<List<Span?>> = [],
  // The locations that each station feels. A flood of reports couldn't each look through the rows.
  felt: List<BitSet>,
}
  claim every row in @rows { has_none_over(row, @longest_p) }
  claim every row in @s_rows { has_none_over(row, @longest_s) }
  claim @felt.size == @stations.size and are_felt(@felt, @rows)

spec fn are_felt(felt: [BitSet], rows: [List<Span?>]) -> Bool {
  every station, own in felt {
    every location: Location {
      own.has(location) == (cell_at(rows, location, station) is not none)
    }
  }
}

spec fn has_none_over(row: [Span?], longest: Span) -> Bool {
  every cell in row {
    if cell is some(span) { span <= longest }
  }
}

// `place` names the row or the cell at fault, if the message gives just its line.
pub data BadTable { message: Text, place: Text? = none }

// Returns none if this wave from this location doesn't reach this station.
pub fn Table.travel_time(self, location: Location, station: Station, wave: Wave = :p) -> Span? {
  match wave {
    :p => cell_at(@rows, location, station)
    :s => cell_at(@s_rows, location, station)
  }
}

fn cell_at(rows: [List<Span?>], location: Location, station: Station) -> Span? {
  row = try rows.get(location)
  try row.get(station)
}

// Returns whether some location is felt by both stations.
pub fn Table.share_location(self, first: Station, second: Station) -> Bool {
  claim result == any location: Location {
    @travel_time(location, first) is not none and @travel_time(location, second) is not none
  }

  @felt[first].has_any(@felt[second])
}

fn felt_locations(rows: [List<Span?>], station_count: Size) -> List<BitSet> {
  claim result.size == station_count and are_felt(result, rows)

  var felt = List.filled(station_count, BitSet.new())
  for location, row in rows {
    for station, edit own in felt {
      if row[station] is not none { own.add(location) }
    }
  }

  felt
}

pub fn Table.find_station(self, name: Str) -> Station? { @station_by_name.get(name) }

pub fn parse(text: Str) -> Table {
  var reader = csv.reader(text, ',')
  if not next_row(edit reader) { fail BadTable { message: "the table is empty" } }
  station_by_name = parse_header(reader)
  stations = station_by_name.keys()

  var locations = Set<Text>(), rows = List<List<Span?>>(), longest: Span = 0
  while next_row(edit reader) {
    name = reader.row[0].trim()
    if reader.row.size != stations.size + 1 {
      problem = "expected {stations.size + 1} cells, but found {reader.row.size}"
      fail bad_line(reader, problem, place: "location {name}")
    }

    if name.is_empty() { fail bad_line(reader, "a location has no name") }
    if not locations.add(name) { fail bad_line(reader, "location {name} is listed twice") }

    row = List.filled_by(
      stations.size,
      at => parse_cell(reader, reader.row[at + 1].trim(), name, stations[at]),
    )
    for cell in row {
      if cell is some(span) { longest = max(longest, span) }
    }

    rows.push(row)
  }

  if rows.is_empty() { fail BadTable { message: "the table has no locations" } }
  felt = felt_locations(rows, stations.size)
  Table { stations, locations: locations.keys(), longest_p: longest, station_by_name, rows, felt }
}

// Adds the S times from a second table, which has the same stations and locations in any order.
pub fn Table.with_s_times(take self, text: Str) -> Table {
  second = parse(text) catch e {
    place = e.place else fail e
    fail BadTable { message: "{e.message} ({place})" }
  }

  columns = positions_of("station", @stations, second.stations)
  var s_rows = List<List<Span?>>()
  for location, position in positions_of("location", @locations, second.locations) {
    row = columns.map(column => second.rows[position][column])
    for station, s_time in row {
      problem = s_time_problem(@rows[location][station], s_time) else continue
      fail BadTable { message: "{problem} ({cell_name(@locations[location], @stations[station])})" }
    }

    s_rows.push(row)
  }

  Table { ..self, longest_s: second.longest_p, s_rows }
}

// Returns where each of the first table's names is in the second, which has to have just those.
fn positions_of(kind: Str, first: [Text], second: [Text]) -> List<Size> {
  known = Set.of(first)
  var positions = Map<Text, Size>()
  for position, name in second {
    if not known.has(name) {
      fail BadTable { message: "{kind} {name} isn't in the P table" }
    }

    positions[name] = position
  }

  first.map(name => positions.get(name) else fail BadTable { message: "{kind} {name} is missing" })
}

fn s_time_problem(p_cell: Span?, s_cell: Span?) -> Text? {
  s_time = try s_cell
  p_time = p_cell else return "an S time has no P time"
  if s_time < p_time { "an S time is less than its P time" } else { none }
}

fn cell_name(location: Str, station: Str) -> Text { "location {location}, station {station}" }

fn next_row(edit reader: csv.Reader) -> Bool {
  reader.next() catch e { fail BadTable { message: "{e}" } }
}

fn parse_header(reader: csv.Reader) -> Map<Text, Station> {
  if reader.row.first()?.trim() != "location" or reader.row.size < 2 {
    fail bad_line(reader, "expected the word location, and then the stations' names")
  }

  var station_by_name = Map<Text, Station>()
  for station, cell in reader.row[1..] {
    name = cell.trim()
    if name.is_empty() { fail bad_line(reader, "a station has no name") }
    if station_by_name.has(name) { fail bad_line(reader, "station {name} is listed twice") }
    station_by_name[name] = station
  }

  station_by_name
}

fn parse_cell(reader: csv.Reader, cell: Str, location: Str, station: Str) -> Span? {
  if cell.is_empty() { return none }
  if cell.to_float() is some(seconds) and millis.span_from_seconds(seconds) is some(span) {
    return span
  }

  problem = "{cell} isn't a travel time from 0 to 86400 seconds"
  fail bad_line(reader, problem, place: cell_name(location, station))
}

fn bad_line(reader: csv.Reader, problem: Str, take place: Text? = none) -> BadTable {
  BadTable { message: "line {reader.line}: {problem}", place }
}
