test "a table has a row for each location and a column for each station" {
  times = parse("location, A, B\r\nnorth, 1.5, 0\r\n\r\n\"south, deep\",,12.0004\r\n")
  expect times.stations == ["A", "B"] and times.locations == ["north", "south, deep"]
  expect times.travel_time(0, 0) == 1500 and times.travel_time(0, 1) == 0
  expect times.travel_time(1, 0) is none and times.travel_time(1, 1) == 12_000
  expect times.longest == 12_000
  expect times.find_station("B") == 1 and times.find_station("b") is none
}

fn problem(text: Str) -> Text {
  _ = parse(text) catch e { return e.message }
  "accepted"
}

test problem {
  ""                       => "the table is empty"
  "location,A\n"           => "the table has no locations"
  "north,1,2\n"            => "line 1: expected the word location, and then the stations' names"
  "location\nnorth\n"      => "line 1: expected the word location, and then the stations' names"
  "location,A,\n"          => "line 1: a station has no name"
  "location,A,A\n"         => "line 1: station A is listed twice"
  "location,A\nx,1,2\n"    => "line 2: expected 2 cells, but found 3"
  "location,A\n,1\n"       => "line 2: a location has no name"
  "location,A\nx,1\nx,2\n" => "line 3: location x is listed twice"
  "location,A\nx,-1\n"     => "line 2: -1 isn't a travel time from 0 to 86400 seconds"
  "location,A\nx,NaN\n"    => "line 2: NaN isn't a travel time from 0 to 86400 seconds"
  "location,A\nx,soon\n"   => "line 2: soon isn't a travel time from 0 to 86400 seconds"
}

expect problem("location,A\n\"x,1\n").contains("line 2")
