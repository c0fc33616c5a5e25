// These tests run the real main on a simulated machine, and cover its input, output and exit codes.
// Those in scenes/ do the same for one subject each, with the helpers that are here.
import tasks
import server/scenarios { CommandResult, HostProcess, run_command, start_command }
import ./listener { Network }
import ./networks { line_of_five, line_of_six, overlap, row, row_options, two_waves }
import ./outlines { reports, standing, two_quakes, update_line, west_quakes, west_warning }

pub const watch_row = "watch p.csv {row_options}"
pub const replay_both = "replay p.csv --s-table s.csv"

// Plays a scene on a machine that has a network's tables in p.csv and s.csv.
pub fn with_network(network: Network, scene: fn()) {
  var files: List<(Str, [u8])> = [("p.csv", network.p_table.bytes)]
  if network.s_table is some(s_table) { files.push(("s.csv", s_table.bytes)) }
  scenarios.run(main, autostart: false, files: files, scene)
}

pub fn send(process: HostProcess, outline: Str, then_wait: Duration) {
  process.type_text(reports(outline))
  _ = tasks.sleep(then_wait)
}

// Ends a worker's input, and returns its totals of searches once it has exited.
pub fn finish(process: HostProcess) -> Text {
  process.close_input()
  expect process.wait_for_exit(1m) == 0
  process.stderr().lines().last() else panic("a run ends with its totals")
}

test "updates are printed while the input is still open" with scenarios {
  with_network(row, () => {
    process = start_command(watch_row)
    send(process, "A 10, B 12", 2s)
    expect process.stdout() == ""
    send(process, "C 14.05", 2s)
    early = `{"quake":1,"update":1,"status":"early","evidence":3,"location":"west","origin":10.000,`
      + `"reports":{"A":10.000,"B":12.000,"C":14.050}}`
    expect process.stdout().lines() == [early]

    send(process, "D 16", 2s)
    expect process.stdout().lines().size == 2
    expect standing(row, "A 10, B 12, C 14.05, D 16", process.stdout()) == ["west 10.000 ABCD"]
    process.close_input()
    expect process.wait_for_exit(1s) == 0
  })
}

test "searches that run at once keep overlapping quakes apart, in any order" with scenarios {
  with_network(row, () => {
    result =
      simulate(only: [], () => run_command("{watch_row} --deadline 1h", input: reports(two_quakes)))
    expect result.exit_code == 0
    expect standing(row, two_quakes, result.stdout) == ["east 0.500 ABCDEF", "west 0.000 ABCDE"]
  })
}

test "an estimate that takes just half of a quake's reports is a new quake" with scenarios {
  with_network(overlap, () => {
    sent = reports("A 10, B 12, C 14, D 16, E 18, F 20, G 22")
    expect run_command("replay p.csv", input: sent).stdout.lines() == [
      `{"quake":1,"update":1,"status":"early","evidence":4,"location":"west","origin":10.000,`
        + `"reports":{"A":10.000,"B":12.000,"C":14.000,"D":16.000}}`,
      `{"quake":1,"update":2,"status":"withdrawn","evidence":7}`,
      `{"quake":2,"update":1,"status":"early","evidence":7,"location":"east","origin":14.000,`
        + `"reports":{"C":14.000,"D":16.000,"E":18.000,"F":20.000,"G":22.000}}`,
    ]
  })
}

test "two reports agree if they're off by twice the tolerance, and no more" with scenarios {
  with_network(Network { p_table: "location,A,B\nhere,0,2\n" }, () => {
    sent = reports("A 10, B 12.2, A 100, B 102.201")
    result = run_command("replay p.csv --min-stations 2 --tolerance 100ms", input: sent)
    expect result.exit_code == 0 and result.stderr.contains("4 accepted")
    expect result.stdout == update_line("1 1 2 here 10.100", "A 10, B 12.2") + "\n"
  })
}

test "times are rounded to the millisecond before they're compared" with scenarios {
  with_network(line_of_five, () => {
    sent = reports("A -5.0004, A -4.9996, B -3, C -1.0004, D 0.9996")
    result = run_command("replay p.csv", input: sent)
    expect result.exit_code == 0 and result.stdout == west_warning(1, 5, -5)
    expect result.stderr.contains("4 accepted, 0 chatter, 1 repeated")
  })
}

test "a time may be 10^12 seconds from zero, and no more" with scenarios {
  with_network(line_of_five, () => {
    sent = "A 999999999994, B 999999999996, C 999999999998, D 1000000000000.001, D 1000000000000"
    result = run_command("replay p.csv", input: reports(sent))
    expect result.exit_code == 1 and result.stdout == west_warning(1, 4, 999_999_999_994)
    expect result.stderr.contains("line 4: the time is over 10^12 seconds from zero")
  })
}

test "bad lines are counted, and blank lines and unknown fields are skipped" with scenarios {
  with_network(line_of_five, () => {
    sent = `{"time":10,"peak":0.2,"station":"A"}`
      + "\n\nnot a report\n{reports("Z 11, B 12")}"
      + `{"station":"C"}`
      + "\n{reports("C 14, D 16")}"
    result = run_command("replay p.csv", input: sent)
    expect result.exit_code == 1 and result.stdout == west_warning(1, 4, 10)
    expect result.stderr.contains("4 accepted, 0 chatter, 0 repeated, 0 late, 3 bad, 0 forgotten")
  })
}

test "a bad line is reported and skipped, and the exit code is 1" with scenarios {
  with_network(row, () => {
    result = run_command(watch_row, input: reports("A 0, Z 1") + "\n" + reports("B 2, C 4"))
    expect result.exit_code == 1
      and standing(row, "A 0, Z 1, B 2, C 4", result.stdout) == ["west 0.000 ABC"]
    expect result.stderr.starts_with("tremor: line 2: station \"Z\" isn't in the table\n")
  })
}

test "a bad table or option stops the program with 2" with scenarios {
  bad = Network { p_table: "location,A,B\nx,1,soon\n" }
  twice = Network { p_table: "location,A,B,C,D\nwest,0,2,4,6\nwest,6,4,2,0\n" }
  (network, arguments, message) = each(
    (row, "watch none.csv", `"none.csv": no such file or folder`),
    (bad, "watch p.csv", "p.csv: line 2: soon isn't a travel time from 0 to 86400 seconds"),
    (twice, "watch p.csv", "p.csv: line 3: location west is listed twice"),
    (
      line_of_five,
      "replay p.csv --min-stations 6",
      "--min-stations is 6, but the table has just 5",
    ),
    (row, "watch p.csv --min-stations 7", "--min-stations is 7, but the table has just 6"),
    (row, "swarm p.csv --chatterers 7", "--chatterers is 7, but the table has just 6"),
  )
  sent = each("", reports("{west_quakes(10)}, E 18"))
  with_network(network, () => {
    expect run_command(arguments, input: sent)
      == CommandResult { exit_code: 2, stderr: "tremor: {message}\n" }
  })
}

test "a bad S table stops each command with 2, before anything else is printed" with scenarios {
  command = each("watch", "replay", "swarm")
  (good, bad, message) = each(
    ("17.5,14", "17.5,7.999", "an S time is less than its P time (location east, station B)"),
    ("west,3.5,7,10.5,14,17.5\n", "", "location west is missing"),
  )
  with_network(Network { ..two_waves, s_table: two_waves.s_table?.replace(good, bad) }, () => {
    expect run_command("{command} p.csv --s-table s.csv", input: reports("A 12, B 14, C 16, D 18"))
      == CommandResult { exit_code: 2, stderr: "tremor: s.csv: {message}\n" }
  })
}

test "a shift that isn't from 1ms to 24h stops the program with 2" with scenarios {
  command = each("watch", "replay")
  shift = each("0s", "999us", "86400001ms", "-1s", "100", "soon")
  with_network(line_of_six, () => {
    sent = reports("A 10, B 12, C 14, D 16")
    expect run_command("{command} p.csv --min-shift 1ms", input: sent).exit_code == 0
    result = run_command("{command} p.csv --min-shift {shift}", input: sent)
    expect result.exit_code == 2 and result.stdout == "" and result.stderr.contains("min-shift")
  })
}

test "the worker stops with 3 when its subscriber goes away" with scenarios {
  with_network(row, () => {
    process = start_command(watch_row)
    process.close_output()
    send(process, "A 0, B 2, C 4", 0s)
    expect process.wait_for_exit(5s) == 3
  })
}
