// The table of travel times. It's a CSV file with a row for each candidate location, and a column
// for each station.
import csv
import ./millis { Span }

// Positions in the table's lists of names.
pub type Station = Size
pub type Location = Size

pub type Table {
  pub readonly stations: List<Text>,
  pub readonly locations: List<Text>,
  // The longest travel time in the table.
  pub readonly longest: Span,
  station_by_name: Map<Text, Station>,
  rows: List<List<Span?>>,
}

pub data BadTable { message: Text }

// Returns none if shaking from this location doesn't reach this station.
pub fn Table.travel_time(self, location: Location, station: Station) -> Span? {
  row = try @rows.get(location)
  try row.get(station)
}

pub fn Table.find_station(self, name: Str) -> Station? { @station_by_name.get(name) }

pub fn parse(text: Str) -> Table {
  var reader = csv.reader(text, ',')
  if not next_row(edit reader) { fail BadTable { message: "the table is empty" } }
  station_by_name = parse_header(reader)
  stations = station_by_name.keys()

  var locations = Set<Text>(), rows = List<List<Span?>>(), longest: Span = 0
  while next_row(edit reader) {
    if reader.row.size != stations.size + 1 {
      fail bad_line(reader, "expected {stations.size + 1} cells, but found {reader.row.size}")
    }

    name = reader.row[0].trim()
    if name.is_empty() { fail bad_line(reader, "a location has no name") }
    if not locations.add(name) { fail bad_line(reader, "location {name} is listed twice") }

    row = reader.row[1..].map(cell => parse_cell(reader, cell.trim()))
    for cell in row {
      if cell is some(span) { longest = max(longest, span) }
    }

    rows.push(row)
  }

  if rows.is_empty() { fail BadTable { message: "the table has no locations" } }
  Table { stations, locations: locations.keys(), longest, station_by_name, rows }
}

fn next_row(edit reader: csv.Reader) -> Bool {
  reader.next() catch e { fail BadTable { message: "{e}" } }
}

fn parse_header(reader: csv.Reader) -> Map<Text, Station> {
  if reader.row.first()?.trim() != "location" or reader.row.size < 2 {
    fail bad_line(reader, "expected the word location, and then the stations' names")
  }

  var station_by_name = Map<Text, Station>()
  for station, cell in reader.row[1..] {
    name = cell.trim()
    if name.is_empty() { fail bad_line(reader, "a station has no name") }
    if station_by_name.has(name) { fail bad_line(reader, "station {name} is listed twice") }
    station_by_name[name] = station
  }

  station_by_name
}

fn parse_cell(reader: csv.Reader, cell: Str) -> Span? {
  if cell.is_empty() { return none }
  if cell.to_float() is some(seconds) and millis.span_from_seconds(seconds) is some(span) {
    return span
  }

  fail bad_line(reader, "{cell} isn't a travel time from 0 to 86400 seconds")
}

fn bad_line(reader: csv.Reader, problem: Str) -> BadTable {
  BadTable { message: "line {reader.line}: {problem}" }
}
