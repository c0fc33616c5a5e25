// Reports that the worker refuses as late or forgets, and what it says about them.
import server/scenarios { CommandResult, run_command, start_command }
import ../main { finish, replay_both, send, with_network }
import ../networks { eight_with_s, island, line_of_eight, line_of_five, two_waves }
import ../outlines { four_p, reports, series, standing, update_line, west_quakes, west_warning }

// Replays a backlog after enough quakes at A to D to settle the first, which is at 10 s. Their
// warnings are left out of the result.
fn replay_backlog(command: Str, backlog: Str) -> CommandResult {
  result = run_command(command, input: reports("{west_quakes(10, 101)}, {backlog}"))
  warnings = List.filled_by(101, n => west_warning(n + 1, 4 * n + 4, 10 + 60 * n)).join("")
  expect result.exit_code == 0 and result.stdout.starts_with(warnings)
  CommandResult { ..result, stdout: result.stdout.trim_prefix(warnings) }
}

test "stations are heard again once their clocks are put right" with scenarios {
  with_network(line_of_five, () => {
    sent = "{west_quakes(1_000_000, 101)}, {west_quakes(10)}"
    result = run_command("replay p.csv", input: reports(sent))
    quakes = standing(line_of_five, sent, result.stdout)
    expect quakes.size == 102 and quakes.has("west 10.000 ABCD")
    expect result.stderr.contains(" 0 late")
  })
}

test "settled quakes' reports stay late on both sides of a clock's jump" with scenarios {
  with_network(line_of_five, () => {
    again = [2000, 0, 600, 1_000_000].map(origin => west_quakes(origin)).join(",")
    sent = "{west_quakes(0, 20)}, {west_quakes(1_000_000, 101)}, {again}"
    result = run_command("replay p.csv", input: reports(sent))
    quakes = standing(line_of_five, sent, result.stdout)
    expect quakes.size == 122 and quakes.has("west 2000.000 ABCD")
    expect result.stderr.contains(" 12 late")
  })
}

test "a settled quake's S report is late" with scenarios {
  with_network(two_waves, () => {
    var sent = "A 12, A 13.5, B 14, C 16, D 18"
    var expected: List<Text> = [update_line("1 1 5 west 10.000", four_p, "A 13.5")]
    for n in 1..=100 {
      quake = "A {n}12, B {n}14, C {n}16, D {n}18"
      sent.add(", {quake}")
      expected.push(update_line("{n + 1} 1 {5 + 4 * n} west {n}10.000", quake))
    }

    result = run_command(replay_both, input: reports("{sent}, A 13.5"))
    expect result.stdout == expected.join("\n") + "\n"
      and result.stderr.contains("0 repeated, 1 late")
  })
}

test "other stations' backlog is late for a settled quake, and revises an open one" with scenarios {
  with_network(line_of_eight, () => {
    result = replay_backlog("replay p.csv", "E 18, F 20, G 22, H 24, E 78")
    expect result.stdout.lines() == [update_line("2 2 409 west 70.000", "{west_quakes(70)}, E 78")]
    expect result.stderr.starts_with("tremor: line 405: refusing late reports from E\n")
  })
}

test "a backlog is late just within the tolerance of a settled quake's P or S" with scenarios {
  with_network(eight_with_s, () => {
    edges = "E 18.5, F 19.5, G 33.5, E 18.501, F 19.499, G 33.501"
    another = "E 48, F 50, G 52, H 54"
    result = replay_backlog(replay_both, "{edges}, {another}")
    expect result.stdout.lines() == [update_line("102 1 414 west 40.000", another)]
    expect result.stderr.contains("411 accepted, 0 chatter, 0 repeated, 3 late, 0 bad, 0 forgotten")
  })
}

test "a running worker announces each station's first late report" with scenarios {
  with_network(island, () => {
    process = start_command("watch p.csv")
    for n in 0..=100 { send(process, west_quakes(10 + 60 * n), 1s) }
    process.type_text("\n")
    send(process, "A 10, A 10, B 12", 1ms)
    expect process.stderr().lines() == [
      "tremor: line 406: refusing late reports from A",
      "tremor: line 408: refusing late reports from B",
    ]
  })
}

test "reports that stations give up to make room are counted" with scenarios {
  with_network(island, () => {
    logs = [("A", 10), ("B", 12), ("C", 14), ("D", 16)].map(
      ((station, first)) => series(station, first, 102, 60)
    )
    result = run_command("replay p.csv", input: reports(logs.join(",")))
    located = List.filled_by(100, n => west_warning(n + 1, 309 + n, 130 + 60 * n))
    expect result.exit_code == 0 and result.stdout == located.join("")
    expect result.stderr.lines() == [
      "tremor: line 101: forgetting old reports from A",
      "tremor: line 203: forgetting old reports from B",
      "tremor: line 305: forgetting old reports from C",
      "reports: 408 accepted, 0 chatter, 0 repeated, 0 late, 0 bad, 6 forgotten",
      "searches: 0 outdated, 0 cut short, 0 skipped",
    ]
  })
}

test "a running worker announces a station's first forgotten report" with scenarios {
  with_network(island, () => {
    process = start_command("watch p.csv")
    send(process, series("A", 10, 100, 60), 1s)
    expect process.stderr() == ""
    for report in ["A 6010", "A 6070"] {
      send(process, report, 1ms)
      expect process.stderr() == "tremor: line 101: forgetting old reports from A\n"
    }

    _ = finish(process)
    expect process.stdout() == ""
  })
}
