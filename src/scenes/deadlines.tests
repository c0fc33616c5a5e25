// Slow searches: how they run side by side, are canceled and stop at their deadlines.
import json
import random
import tasks
import server/scenarios { run_command, start_command }
import ../listener
import ../main { finish, send, watch_row, with_network }
import ../networks { island, line_of_five, long_row, row, row_options }
import ../outlines { describe, reports, standing, two_quakes, west_quakes, west_warning }

type SearchMillis = Int where 1 <= it <= 990
type PauseMillis = Int where 0 <= it <= 600

fn evidence_counts(output: Str) -> List<Int> {
  output.lines().map(line => json.decode<listener.Heard>(line).evidence)
}

test "a search that runs out of time publishes its best so far, at its deadline" with scenarios {
  with_network(long_row, () => {
    process = start_command("watch p.csv {row_options} --drag 400ms")
    send(process, "C 0, B 2", 1s)
    send(process, "A 4", 950ms)
    expect process.stdout() == ""
    _ = tasks.sleep(100ms)
    expect standing(long_row, "C 0, B 2, A 4", process.stdout()) == ["middle 0.000 ABC"]
    expect finish(process) == "searches: 0 outdated, 1 cut short, 0 skipped"
  })
}

test "searches that could never end still stop at their deadlines" with scenarios {
  with_network(row, () => {
    process = start_command("{watch_row} --drag 1h --searches 2")
    send(process, two_quakes, 0s)
    process.close_input()
    expect process.wait_for_exit(1100ms) == 0 and process.stdout() == ""
  })
}

test "a replay's search is cut short at its deadline" with scenarios {
  with_network(line_of_five, () => {
    result = run_command("replay p.csv --drag 1h", input: reports(west_quakes(10)))
    expect result.exit_code == 0 and result.stdout == ""
    expect result.stderr.ends_with("searches: 0 outdated, 1 cut short, 0 skipped\n")
  })
}

test "slow searches run side by side" with scenarios {
  (searches, found) = each((1, 1), (2, 2))
  with_network(row, () => {
    process = start_command("{watch_row} --drag 600ms --searches {searches}")
    send(process, "A 0, B 2, D 100, E 102", 1s)
    send(process, "C 4, F 104", 2s)
    expect standing(row, "A 0, B 2, D 100, E 102, C 4, F 104", process.stdout()).size == found
  })
}

test "watch runs four searches at once by default" with scenarios {
  with_network(row, () => {
    process = start_command("{watch_row} --drag 600ms")
    first = List.filled_by(5, n => "A {100 * n}, B {100 * n + 2}").join(",")
    last = List.filled_by(5, n => "C {100 * n + 4}").join(",")
    send(process, first, 1s)
    send(process, last, 2s)
    expect standing(row, "{first}, {last}", process.stdout()).size == 4
  })
}

// The window is too short to catch this flood as chatter, so only the schedule holds it back.
test "a flood from one station doesn't hold up a warning" with scenarios {
  with_network(row, () => {
    process = start_command("{watch_row} --drag 300ms --searches 1 --chatter-window 1ms")
    send(process, "A 0, B 2", 1s)
    send(process, "C 4", 0s)
    flood = List.filled_by(70, n => "F 1.{n.zero_pad(2)}")
    for report in flood { send(process, report, 10ms) }
    expect standing(row, "A 0, B 2, C 4, {flood.join(",")}", process.stdout()) == ["west 0.000 ABC"]
  })
}

test "a replay gives every report its own search, however slow they are" with scenarios {
  with_network(row, () => {
    result = run_command("replay p.csv {row_options} --drag 900ms", input: reports(two_quakes))
    expect standing(row, two_quakes, result.stdout) == ["east 0.500 ABCDEF", "west 0.000 ABCDE"]
    expect result.stdout.count(`"early"`) == 2 and result.stdout.count(`"revised"`) == 5
    expect result.stderr.ends_with("searches: 0 outdated, 0 cut short, 0 skipped\n")
  })
}

test "a newer report cancels a slow search, so the first estimate has that report too"
    with scenarios {
  with_network(row, () => {
    process = start_command("{watch_row} --drag 400ms --searches 1")
    send(process, "A 0, B 2", 1s)
    send(process, "C 4", 200ms)
    send(process, "D 6", 300ms)
    expect process.stdout() == ""

    // It started again at once, and didn't first sit out its 400 ms.
    _ = tasks.sleep(200ms)
    expect process.stdout().lines().size == 1
    expect standing(row, "A 0, B 2, C 4, D 6", process.stdout()) == ["west 0.000 ABCD"]
    expect finish(process) == "searches: 1 outdated, 0 cut short, 0 skipped"
  })
}

test "a stray report that cancels a slow search doesn't cost the warning" with scenarios {
  with_network(line_of_five, () => {
    process = start_command("watch p.csv --drag 700ms")
    send(process, "A 10, B 12, C 14, D 16", 400ms)
    send(process, "E 15", 2s)
    expect standing(line_of_five, "A 10, B 12, C 14, D 16, E 15", process.stdout())
      == ["west 10.000 ABCD"]
  })
}

test "strays whose own searches could take a canceled one's turn don't cost the warning"
    with scenarios {
  (searches, strays) = each((1, "E 15, D 19"), (4, "D 19, E 15, A 15, B 17, C 19"))
  with_network(island, () => {
    process = start_command("watch p.csv --drag 700ms --searches {searches}")
    send(process, "A 10, B 12, C 14", 1s)
    send(process, "D 16", 200ms)
    send(process, strays, 720ms)
    expect standing(island, "{west_quakes(10)}, {strays}", process.stdout()) == ["west 10.000 ABCD"]
  })
}

test "a cancel by a report that fits the quake, but is chatter, doesn't cost the warning"
    with scenarios {
  with_network(island, () => {
    process = start_command("watch p.csv --drag 700ms")
    send(process, "A 10, B 12, C 14", 1s)
    send(process, "D 16", 200ms)
    send(process, "E 18", 200ms)
    send(process, List.filled_by(20, n => "E 19.{n.zero_pad(2)}").join(","), 520ms)
    expect process.stderr() == "tremor: line 25: ignoring E while it chatters\n"
    expect process.stdout() == west_warning(1, 5, 10)
  })
}

test "a report from a station that shares no location doesn't put off a warning" with scenarios {
  with_network(island, () => {
    process = start_command("watch p.csv --drag 2s --deadline 4s")
    send(process, "A 10, B 12, C 14", 1s)
    send(process, "D 16", 1500ms)
    send(process, "X 16", 510ms)
    expect process.stdout() == west_warning(1, 4, 10)
  })
}

test "a search that fits its deadline warns in time, whenever strays come" (
  drag: SearchMillis,
  first_pause: PauseMillis,
  second_pause: PauseMillis,
) with scenarios {
  with_network(line_of_five, () => {
    process = start_command("watch p.csv --drag {drag}ms")
    send(process, "A 10, B 12, C 14", 1s)
    send(process, "D 16", 1ms * first_pause)
    send(process, "E 15", 1ms * second_pause)

    // A search is only canceled in the first half of its time, so 1.5 s is the longest wait.
    send(process, "E 14", 1ms * (1500 - first_pause - second_pause))
    expect standing(line_of_five, "A 10, B 12, C 14, D 16, E 15, E 14", process.stdout())
      == ["west 10.000 ABCD"]
  })
}

test "a search that's running with time to finish warns, whatever bursts of strays come" (seed: u32)
    with scenarios {
  var rng = random.new(seed), strays = List<Text>()

  // Each station's are off by their own fraction, so they fit nothing. The quake's stations stay
  // within the chatter limit, and E may flood.
  for at, station in ["A", "B", "C", "D", "E", "X"] {
    for n in 0..rng.below(if station == "E" { 30 } else { 5 }) {
      strays.push("{station} {listener.Seconds.units(14_010 + 200 * n + 10 * at)}")
    }
  }

  rng.shuffle(edit strays)
  drag = 1ms * rng.between(1, 990)
  options = "--tolerance 1ms --drag {drag} --searches {rng.between(1, 4)}"
  with_network(island, () => {
    process = start_command("watch p.csv {options}")
    send(process, "A 10, B 12, C 14", 1s)
    send(process, "D 16", 1ms)

    // It may be canceled for half a second, and then has to start again at once.
    due = Clock.monotonic() + 500ms + drag + 5ms
    for burst in strays.chunks(rng.between(1, 12)) {
      _ = tasks.sleep(min(1ms * rng.below(300), due - Clock.monotonic()))
      send(process, burst.join(","), 0s)
    }

    _ = tasks.sleep(due - Clock.monotonic())
    warnings = process.stdout().lines().map(line => json.decode<listener.Heard>(line))
    expect describe(warnings) == ["west 10.000 ABCD"]
  })
}

// The window is too short to catch the stream as chatter, and each of its reports is near enough to
// cancel the search.
test "a stream of new reports cancels a search just once" with scenarios {
  with_network(row, () => {
    process = start_command("{watch_row} --drag 400ms --searches 1 --chatter-window 1ms")
    send(process, "A 0, B 2", 1s)
    send(process, "C 4", 100ms)
    stream = List.filled_by(5, n => "C 5.{n}")
    for report in stream { send(process, report, 90ms) }
    expect standing(row, "A 0, B 2, C 4, {stream.join(",")}", process.stdout())
      == ["west 0.000 ABC"]
    expect evidence_counts(process.stdout()) == [4]
  })
}

test "evidence counts the reports that were read before a search began, and none after"
    with scenarios {
  with_network(row, () => {
    process = start_command("{watch_row} --drag 800ms")

    // The repeat is a report, and the line from an unknown station isn't.
    send(process, "A 0, A 0, Z 1, B 2", 1s)
    send(process, "C 4", 600ms)
    send(process, "F 500, D 6", 2s)
    expect evidence_counts(process.stdout()) == [4, 6]
    expect standing(row, "A 0, A 0, Z 1, B 2, C 4, F 500, D 6", process.stdout())
      == ["west 0.000 ABCD"]
  })
}
