// The networks on which tests check what the worker prints.
import ./listener { Network }
import ./samples { row_s_table, row_table }

// The sample row. The worker has to be given these options for it.
pub const row = Network { p_table: row_table, min_stations: 3, tolerance: 0.1 }
pub const row_with_s = Network { ..row, s_table: row_s_table }
pub const row_options = "--min-stations 3 --tolerance 100ms"

// The row with 1,000 more locations that no station can feel, so a search takes four passes. Only
// the second has the middle.
pub const long_row = Network {
  ..row,
  p_table: row_table + List.filled_by(1000, n => "\nfar{n},,,,,,").join(""),
}

// Five stations in a line.
pub const line_of_five = Network { p_table: "location,A,B,C,D,E\nwest,0,2,4,6,8\neast,8,6,4,2,0\n" }

// The same line, and a station that feels just a location of its own.
pub const island = Network {
  p_table: "location,A,B,C,D,E,X\nwest,0,2,4,6,8,\neast,8,6,4,2,0,\nisland,,,,,,0\n",
}

// Five stations in a line, with a location 2 s beyond each end, and times for both waves.
pub const two_waves = Network {
  p_table: "location,A,B,C,D,E\nwest,2,4,6,8,10\neast,10,8,6,4,2\n",
  s_table: "location,A,B,C,D,E\nwest,3.5,7,10.5,14,17.5\neast,17.5,14,10.5,7,3.5\n",
}

// Like that, but the west's two waves reach A just 0.3 s apart, and its S doesn't reach C. The S
// table is in another order.
pub const close_waves = Network {
  p_table: "location,A,B,C,D,E\nwest,0.4,4,6,8,10\neast,10,8,6,4,2\n",
  s_table: "location,E,D,C,B,A\neast,3.5,7,10.5,14,17.5\nwest,17.5,14,,7,0.7\n",
}

// Six stations in a line.
pub const line_of_six = Network {
  p_table: "location,A,B,C,D,E,F\nwest,0,2,4,6,8,10\neast,10,8,6,4,2,0\n",
}

pub const six_with_s = Network {
  ..line_of_six,
  s_table: "location,A,B,C,D,E,F\nwest,3,5.5,9,12.5,16,19.5\neast,19.5,16,12.5,9,5.5,3\n",
}

// Eight stations, so that either half could announce a quake by itself.
pub const line_of_eight = Network { p_table: "location,A,B,C,D,E,F,G,H\nwest,0,2,4,6,8,10,12,14\n" }

pub const eight_with_s = Network {
  ..line_of_eight,
  s_table: "location,A,B,C,D,E,F,G,H\nwest,3,5.5,9,12.5,16,19.5,23,\n",
}

// Nine stations and one location, so that a quake gets many revisions.
pub const line_of_nine = Network { p_table: "location,A,B,C,D,E,F,G,H,I\nwest,0,1,2,3,4,5,6,7,8\n" }

// Only C and D feel both locations.
pub const overlap = Network {
  p_table: "location,A,B,C,D,E,F,G\nwest,0,2,4,6,,,\neast,,,0,2,4,6,8\n",
}

// Only the far stations tell these two locations apart.
pub const two_depths = Network {
  p_table: "location,A,B,C,D,E,F,G\nnear,0,1,2,3,4,5,6\ndeep,0,1,2,3.2,4.4,5.6,6.8\n",
}

const valley_csv: [u8] = embed "../examples/valley.csv"
pub const valley = Network { p_table: valley_csv.utf8_lossy() }

// Returns a network with one more row in each of its tables.
pub fn with_location(network: Network, p_row: Str, s_row: Str) -> Network {
  Network {
    ..network,
    p_table: network.p_table + p_row,
    s_table: network.s_table.map(s_table => s_table + s_row),
  }
}
