test "a table has a row for each location and a column for each station" {
  times = parse("location, A, B\r\nnorth, 1.5, 0\r\n\r\n\"south, deep\",,12.0004\r\n")
  expect times.stations == ["A", "B"] and times.locations == ["north", "south, deep"]
  expect times.travel_time(0, 0) == 1500 and times.travel_time(0, 1) == 0
  expect times.travel_time(1, 0) is none and times.travel_time(1, 1) == 12_000
  expect times.longest_p == 12_000
  expect times.find_station("B") == 1 and times.find_station("b") is none
}

fn problem(text: Str) -> Text {
  _ = parse(text) catch e { return e.message }
  "accepted"
}

test problem {
  ""                       => "the table is empty"
  "location,A\n"           => "the table has no locations"
  "north,1,2\n"            => "line 1: expected the word location, and then the stations' names"
  "location\nnorth\n"      => "line 1: expected the word location, and then the stations' names"
  "location,A,\n"          => "line 1: a station has no name"
  "location,A,A\n"         => "line 1: station A is listed twice"
  "location,A\nx,1,2\n"    => "line 2: expected 2 cells, but found 3"
  "location,A\n,1\n"       => "line 2: a location has no name"
  "location,A\nx,1\nx,2\n" => "line 3: location x is listed twice"
  "location,A\nx,-1\n"     => "line 2: -1 isn't a travel time from 0 to 86400 seconds"
  "location,A\nx,NaN\n"    => "line 2: NaN isn't a travel time from 0 to 86400 seconds"
  "location,A\nx,soon\n"   => "line 2: soon isn't a travel time from 0 to 86400 seconds"
}

expect problem("location,A\n\"x,1\n").contains("line 2")

const p_table = "location,A,B\nx,1,2\ny,3,\n"

test "an S table's stations and locations may be in any order" {
  times = parse(p_table).with_s_times("location,B,A\ny,,5\nx,2,\n")
  cells = [(0, 0), (0, 1), (1, 0), (1, 1)]
  expect cells.map(((at, station)) => times.travel_time(at, station, :s))
    == [none, 2000, 5000, none]
  expect cells.map(((at, station)) => times.travel_time(at, station, :p))
    == [1000, 2000, 3000, none]
  expect times.longest_p == 3000 and times.longest_s == 5000
}

expect parse(p_table).travel_time(0, 0, :s) is none

fn s_problem(text: Str) -> Text {
  _ = parse(p_table).with_s_times("location,{text}") catch e { return e.message }
  "accepted"
}

test s_problem {
  "A,B\nx,,\ny,,"      => "accepted"
  "A\nx,1\ny,3"        => "station B is missing"
  "A,B,C\nx,,,\ny,,,"  => "station C isn't in the P table"
  "A,B,A\nx,,,\ny,,,"  => "line 1: station A is listed twice"
  "A,B\ny,,"           => "location x is missing"
  "A,B\nx,,\ny,,\nz,," => "location z isn't in the P table"
  "B,A\ny,9,\nx,,"     => "an S time has no P time (location y, station B)"
  "B,A\ny,,2.999\nx,," => "an S time is less than its P time (location y, station A)"
  "A,B\nx,,\ny,3"      => "line 3: expected 3 cells, but found 2 (location y)"
}

expect s_problem("B,A\nx,-1,\ny,,")
  == "line 2: -1 isn't a travel time from 0 to 86400 seconds (location x, station B)"

const valley: [u8] = embed "../examples/valley.csv"
const valley_s: [u8] = embed "../examples/valley-s.csv"

test "the valley's S times are 1.73 times its P times" {
  times = parse(valley.utf8_lossy()).with_s_times(valley_s.utf8_lossy())
  for location, row in times.rows {
    for station, cell in row {
      expect times.travel_time(location, station, :s) == cell.map(time => (173 * time + 50) / 100)
    }
  }
}
