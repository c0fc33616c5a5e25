// Which revisions `--min-shift` leaves out.
import tasks
import server/scenarios { CommandResult, run_command, start_command }
import ../main { finish, replay_both, send, with_network }
import ../networks { line_of_nine, line_of_six, six_with_s, two_depths }
import ../outlines { reports, update_line, west_quakes }

// Returns a replay's result with a shift, having checked that it only left lines out.
fn replay_shifted(command: Str, shift: Str, sent: Str) -> CommandResult {
  whole = run_command(command, input: reports(sent))
  result = run_command("{command} --min-shift {shift}", input: reports(sent))
  expect result.exit_code == 0 and whole.exit_code == 0 and result.stderr == whole.stderr
  printed = result.stdout.lines()
  expect whole.stdout.lines().filter(line => printed.has(line)) == printed
  result
}

test "revisions that only add reports are left out, even at the end of the input" with scenarios {
  with_network(six_with_s, () => {
    sent = "A 10, B 12, A 13, C 14, B 15.5, D 16, E 18, C 19, F 20, D 22.5, E 26, F 29.5"
    result = replay_shifted(replay_both, "100ms", sent)
    expect result.stderr.contains("12 accepted")
    expect result.stdout.lines()
      == [update_line("1 1 6 west 10.000", "A 10, B 12, C 14, D 16", "A 13, B 15.5")]
  })
}

test "small moves are printed once they add up to the shift" with scenarios {
  (shift, count) = each(("80ms", 2), ("80001us", 1), ("81ms", 1))
  with_network(line_of_nine, () => {
    four = "A 10, B 11, C 12.04, D 13.1"
    seven = "{four}, E 14.1, F 15.14, G 16.14"
    lines = [update_line("1 1 4 west 10.020", four), update_line("1 4 7 west 10.100", seven)]
    expect replay_shifted("replay p.csv", shift, "{seven}, H 17.14, I 18.14").stdout
      == lines[..count].join("\n") + "\n"
  })
}

test "a move of the shift to an earlier origin is printed" with scenarios {
  with_network(line_of_nine, () => {
    four = "A 10, B 11, C 12, D 12.8"
    six = "{four}, E 13.8, F 14.8"
    expect replay_shifted("replay p.csv", "100ms", "{six}, G 15.8, H 16.8").stdout.lines() == [
      update_line("1 1 4 west 10.000", four),
      update_line("1 3 6 west 9.900", six),
      update_line("1 4 7 west 9.800", "{six}, G 15.8"),
    ]
  })
}

test "a change of location is printed under the largest shift" with scenarios {
  with_network(two_depths, () => {
    four = "A 10, B 11, C 12, D 13"
    expect replay_shifted("replay p.csv", "24h", "{four}, E 14.4, F 15.6, G 16.8").stdout.lines()
      == [
        update_line("1 1 4 near 10.000", four),
        update_line("1 2 5 deep 10.000", "{four}, E 14.4"),
      ]
  })
}

test "overlapping quakes are each compared with their own last printed update" with scenarios {
  with_network(line_of_six, () => {
    sent = "A 10, F 11, B 12, E 13, C 14, D 15, D 16, C 17, E 18, B 19, F 20, A 21"
    expect replay_shifted("replay p.csv", "100ms", sent).stdout.lines() == [
      update_line("1 1 6 west 9.500", "A 10, B 12, C 14, D 15"),
      update_line("1 2 7 west 10.000", "A 10, B 12, C 14, D 16"),
      update_line("2 1 8 east 11.000", "F 11, E 13, D 15, C 17"),
    ]
  })
}

test "a withdrawal keeps its number after revisions that were left out" with scenarios {
  with_network(six_with_s, () => {
    sent = "D 14.8, D 15.1, D 15.3, A 10, B 12, C 14, D 16, A 13, B 15.5, D 16.7, D 17.4, D 18.1"
    result = replay_shifted(replay_both, "100ms", sent)
    expect result.stderr.contains("ignoring D")
    expect result.stdout.lines() == [
      update_line("1 1 6 west 9.800", "A 10, B 12, C 14, D 15.3"),
      update_line("1 2 7 west 10.000", "A 10, B 12, C 14, D 16"),
      `{"quake":1,"update":5,"status":"withdrawn","evidence":12}`,
    ]
  })
}

test "a quake that doesn't move is seen to give up a report before another takes it"
    with scenarios {
  with_network(line_of_six, () => {
    sent = "A 10, B 12, E 18.3, C 14, D 16, F 16.3, D 20.3, C 22.3"
    expect replay_shifted("replay p.csv", "24h", sent).stdout.lines() == [
      update_line("1 1 4 west 10.000", "A 10, B 12, C 14, E 18.3"),
      update_line("1 3 8 west 10.000", "A 10, B 12, C 14, D 16"),
      update_line("2 1 8 east 16.300", "F 16.3, E 18.3, D 20.3, C 22.3"),
    ]
  })
}

test "a quake that doesn't move is seen to let a report go, though none takes it yet"
    with scenarios {
  with_network(line_of_six, () => {
    sent = "A 10, B 12, C 14, D 16.3, D 16, F 12.3, E 14.3, C 18.3"
    expect replay_shifted("replay p.csv", "24h", sent).stdout.lines() == [
      update_line("1 1 4 west 10.000", "A 10, B 12, C 14, D 16.3"),
      update_line("1 2 5 west 10.000", "A 10, B 12, C 14, D 16"),
      update_line("2 1 8 east 12.300", "F 12.3, E 14.3, D 16.3, C 18.3"),
    ]
  })
}

test "watch prints a move at once, and nothing later for one that it left out" with scenarios {
  with_network(line_of_nine, () => {
    process = start_command("watch p.csv --min-shift 100ms")
    four = "A 10, B 11, C 12, D 12.8"
    six = "{four}, E 13.8, F 14.8"
    lines = [update_line("1 1 4 west 10.000", four), update_line("1 3 6 west 9.900", six)]
    for (sent, count) in [(four, 1), ("E 13.8", 1), ("F 14.8", 2), ("G 15.9", 2)] {
      send(process, sent, 10ms)
      expect process.stdout() == lines[..count].join("\n") + "\n"
      _ = tasks.sleep(1m)
    }

    expect finish(process) == "searches: 0 outdated, 0 cut short, 0 skipped"
    expect process.stdout() == lines.join("\n") + "\n"
  })
}

test "a replay goes on after a revision that's left out, in whatever order the tasks run"
    with scenarios {
  with_network(line_of_six, () => {
    sent = reports("A 10, B 12, C 14, D 16, E 18, F 20, {west_quakes(70)}")
    command = "replay p.csv --min-shift 1s --deadline 1h"
    expect simulate(only: [], () => run_command(command, input: sent)).stdout.lines() == [
      update_line("1 1 4 west 10.000", "A 10, B 12, C 14, D 16"),
      update_line("2 1 10 west 70.000", west_quakes(70)),
    ]
  })
}

test "the exit code is 0 if only a line that's left out would have met a closed pipe"
    with scenarios {
  (option, exit_code) = each(("", 3), ("--min-shift 1s", 0))
  with_network(line_of_six, () => {
    process = start_command("watch p.csv {option}")
    send(process, west_quakes(10), 1s)
    process.close_output()
    send(process, "E 18", 0s)
    process.close_input()
    expect process.wait_for_exit(5s) == exit_code
  })
}
