// These tests run the real main on a simulated machine.
import json
import random
import tasks
import server/scenarios { CommandResult, HostProcess, run_command, start_command }
import ./listener { Network }
import ./networks {
  close_waves, line_of_eight, eight_with_s, line_of_five, island, long_row, line_of_nine, overlap,
  row, row_options, line_of_six, six_with_s, two_depths, two_waves, valley, with_location,
}

const watch_row = "watch p.csv {row_options}"

// Plays a scene on a machine that has a network's tables in p.csv and s.csv.
fn with_network(network: Network, scene: fn()) {
  var files: List<(Str, [u8])> = [("p.csv", network.p_table.bytes)]
  if network.s_table is some(s_table) { files.push(("s.csv", s_table.bytes)) }
  scenarios.run(main, autostart: false, files: files, scene)
}

// Turns "A 0, B 2.5" into lines of input.
fn reports(outline: Str) -> Text {
  outline.split(',')
    .map(report => {
      words = report.words().list()
      "\{\"station\":\"{words[0]}\",\"time\":{words[1]}}\n"
    })
    .join("")
}

// Returns each quake that stands at the end, having checked the rules at every line.
fn standing(network: Network, sent: Str, output: Str) -> List<Text> {
  describe(listener.check_output(network, reports(sent), output))
}

fn describe(quakes: [listener.Heard]) -> List<Text> {
  quakes
    .map(quake => "{quake.location} {quake.origin} {quake.reports.keys().sorted().join("")}")
    .sorted()
}

fn send(process: HostProcess, outline: Str, then_wait: Duration) {
  process.type_text(reports(outline))
  _ = tasks.sleep(then_wait)
}

test "updates are printed while the input is still open" with scenarios {
  with_network(row, () => {
    process = start_command(watch_row)
    send(process, "A 10, B 12", 2s)
    expect process.stdout() == ""
    send(process, "C 14.05", 2s)
    early = `{"quake":1,"update":1,"status":"early","evidence":3,"location":"west","origin":10.000,`
      + `"reports":{"A":10.000,"B":12.000,"C":14.050}}`
    expect process.stdout().lines() == [early]

    send(process, "D 16", 2s)
    expect process.stdout().lines().size == 2
    expect standing(row, "A 10, B 12, C 14.05, D 16", process.stdout()) == ["west 10.000 ABCD"]
    process.close_input()
    expect process.wait_for_exit(1s) == 0
  })
}

const two_quakes = "A 0, F 0.5, B 2, E 2.5, C 4, D 4.5, D 6, C 6.5, E 8, B 8.5, A 10.5"

test "searches that run at once keep overlapping quakes apart, in any order" with scenarios {
  with_network(row, () => {
    result =
      simulate(only: [], () => run_command("{watch_row} --deadline 1h", input: reports(two_quakes)))
    expect result.exit_code == 0
    expect standing(row, two_quakes, result.stdout) == ["east 0.500 ABCDEF", "west 0.000 ABCDE"]
  })
}

test "an estimate that takes just half of a quake's reports is a new quake" with scenarios {
  with_network(overlap, () => {
    sent = reports("A 10, B 12, C 14, D 16, E 18, F 20, G 22")
    expect run_command("replay p.csv", input: sent).stdout.lines() == [
      `{"quake":1,"update":1,"status":"early","evidence":4,"location":"west","origin":10.000,`
        + `"reports":{"A":10.000,"B":12.000,"C":14.000,"D":16.000}}`,
      `{"quake":1,"update":2,"status":"withdrawn","evidence":7}`,
      `{"quake":2,"update":1,"status":"early","evidence":7,"location":"east","origin":14.000,`
        + `"reports":{"C":14.000,"D":16.000,"E":18.000,"F":20.000,"G":22.000}}`,
    ]
  })
}

fn finish(process: HostProcess) -> Text {
  process.close_input()
  expect process.wait_for_exit(1m) == 0
  process.stderr().lines().last() else panic("a run ends with its totals")
}

test "a newer report cancels a slow search, so the first estimate has that report too"
    with scenarios {
  with_network(row, () => {
    process = start_command("{watch_row} --drag 400ms --searches 1")
    send(process, "A 0, B 2", 1s)
    send(process, "C 4", 200ms)
    send(process, "D 6", 300ms)
    expect process.stdout() == ""

    // It started again at once, and didn't first sit out its 400 ms.
    _ = tasks.sleep(200ms)
    expect process.stdout().lines().size == 1
    expect standing(row, "A 0, B 2, C 4, D 6", process.stdout()) == ["west 0.000 ABCD"]
    expect finish(process) == "searches: 1 outdated, 0 cut short, 0 skipped"
  })
}

test "a stray report that cancels a slow search doesn't cost the warning" with scenarios {
  with_network(line_of_five, () => {
    process = start_command("watch p.csv --drag 700ms")
    send(process, "A 10, B 12, C 14, D 16", 400ms)
    send(process, "E 15", 2s)
    expect standing(line_of_five, "A 10, B 12, C 14, D 16, E 15", process.stdout())
      == ["west 10.000 ABCD"]
  })
}

test "strays whose own searches could take a canceled one's turn don't cost the warning"
    with scenarios {
  (searches, strays) = each((1, "E 15, D 19"), (4, "D 19, E 15, A 15, B 17, C 19"))
  with_network(island, () => {
    process = start_command("watch p.csv --drag 700ms --searches {searches}")
    send(process, "A 10, B 12, C 14", 1s)
    send(process, "D 16", 200ms)
    send(process, strays, 720ms)
    expect standing(island, "{west_quakes(10)}, {strays}", process.stdout()) == ["west 10.000 ABCD"]
  })
}

test "a cancel by a report that fits the quake, but is chatter, doesn't cost the warning"
    with scenarios {
  with_network(island, () => {
    process = start_command("watch p.csv --drag 700ms")
    send(process, "A 10, B 12, C 14", 1s)
    send(process, "D 16", 200ms)
    send(process, "E 18", 200ms)
    send(process, List.filled_by(20, n => "E 19.{n.zero_pad(2)}").join(","), 520ms)
    expect process.stderr() == "tremor: line 25: ignoring E while it chatters\n"
    expect process.stdout() == west_warning(1, 5, 10)
  })
}

test "a report from a station that shares no location doesn't put off a warning" with scenarios {
  with_network(island, () => {
    process = start_command("watch p.csv --drag 2s --deadline 4s")
    send(process, "A 10, B 12, C 14", 1s)
    send(process, "D 16", 1500ms)
    send(process, "X 16", 510ms)
    expect process.stdout() == west_warning(1, 4, 10)
  })
}

type SearchMillis = Int where 1 <= it <= 990
type PauseMillis = Int where 0 <= it <= 600

test "a search that fits its deadline warns in time, whenever strays come" (
  drag: SearchMillis,
  first_pause: PauseMillis,
  second_pause: PauseMillis,
) with scenarios {
  with_network(line_of_five, () => {
    process = start_command("watch p.csv --drag {drag}ms")
    send(process, "A 10, B 12, C 14", 1s)
    send(process, "D 16", 1ms * first_pause)
    send(process, "E 15", 1ms * second_pause)

    // A search is only canceled in the first half of its time, so 1.5 s is the longest wait.
    send(process, "E 14", 1ms * (1500 - first_pause - second_pause))
    expect standing(line_of_five, "A 10, B 12, C 14, D 16, E 15, E 14", process.stdout())
      == ["west 10.000 ABCD"]
  })
}

test "a search that's running with time to finish warns, whatever bursts of strays come" (seed: u32)
    with scenarios {
  var rng = random.new(seed), strays = List<Text>()

  // Each station's are off by their own fraction, so they fit nothing. The quake's stations stay
  // within the chatter limit, and E may flood.
  for at, station in ["A", "B", "C", "D", "E", "X"] {
    for n in 0..rng.below(if station == "E" { 30 } else { 5 }) {
      strays.push("{station} {listener.Seconds.units(14_010 + 200 * n + 10 * at)}")
    }
  }

  rng.shuffle(edit strays)
  drag = 1ms * rng.between(1, 990)
  options = "--tolerance 1ms --drag {drag} --searches {rng.between(1, 4)}"
  with_network(island, () => {
    process = start_command("watch p.csv {options}")
    send(process, "A 10, B 12, C 14", 1s)
    send(process, "D 16", 1ms)

    // It may be canceled for half a second, and then has to start again at once.
    due = Clock.monotonic() + 500ms + drag + 5ms
    for burst in strays.chunks(rng.between(1, 12)) {
      _ = tasks.sleep(min(1ms * rng.below(300), due - Clock.monotonic()))
      send(process, burst.join(","), 0s)
    }

    _ = tasks.sleep(due - Clock.monotonic())
    warnings = process.stdout().lines().map(line => json.decode<listener.Heard>(line))
    expect describe(warnings) == ["west 10.000 ABCD"]
  })
}

// The window is too short to catch the stream as chatter, and each of its reports is near enough to
// cancel the search.
test "a stream of new reports cancels a search just once" with scenarios {
  with_network(row, () => {
    process = start_command("{watch_row} --drag 400ms --searches 1 --chatter-window 1ms")
    send(process, "A 0, B 2", 1s)
    send(process, "C 4", 100ms)
    stream = List.filled_by(5, n => "C 5.{n}")
    for report in stream { send(process, report, 90ms) }
    expect standing(row, "A 0, B 2, C 4, {stream.join(",")}", process.stdout())
      == ["west 0.000 ABC"]
    expect evidence_counts(process.stdout()) == [4]
  })
}

fn evidence_counts(output: Str) -> List<Int> {
  output.lines().map(line => json.decode<listener.Heard>(line).evidence)
}

test "evidence counts the reports that were read before a search began, and none after"
    with scenarios {
  with_network(row, () => {
    process = start_command("{watch_row} --drag 800ms")

    // The repeat is a report, and the line from an unknown station isn't.
    send(process, "A 0, A 0, Z 1, B 2", 1s)
    send(process, "C 4", 600ms)
    send(process, "F 500, D 6", 2s)
    expect evidence_counts(process.stdout()) == [4, 6]
    expect standing(row, "A 0, A 0, Z 1, B 2, C 4, F 500, D 6", process.stdout())
      == ["west 0.000 ABCD"]
  })
}

test "a search that runs out of time publishes its best so far, at its deadline" with scenarios {
  with_network(long_row, () => {
    process = start_command("watch p.csv {row_options} --drag 400ms")
    send(process, "C 0, B 2", 1s)
    send(process, "A 4", 950ms)
    expect process.stdout() == ""
    _ = tasks.sleep(100ms)
    expect standing(long_row, "C 0, B 2, A 4", process.stdout()) == ["middle 0.000 ABC"]
    expect finish(process) == "searches: 0 outdated, 1 cut short, 0 skipped"
  })
}

test "searches that could never end still stop at their deadlines" with scenarios {
  with_network(row, () => {
    process = start_command("{watch_row} --drag 1h --searches 2")
    send(process, two_quakes, 0s)
    process.close_input()
    expect process.wait_for_exit(1100ms) == 0 and process.stdout() == ""
  })
}

test "slow searches run side by side" with scenarios {
  (searches, found) = each((1, 1), (2, 2))
  with_network(row, () => {
    process = start_command("{watch_row} --drag 600ms --searches {searches}")
    send(process, "A 0, B 2, D 100, E 102", 1s)
    send(process, "C 4, F 104", 2s)
    expect standing(row, "A 0, B 2, D 100, E 102, C 4, F 104", process.stdout()).size == found
  })
}

test "watch runs four searches at once by default" with scenarios {
  with_network(row, () => {
    process = start_command("{watch_row} --drag 600ms")
    first = List.filled_by(5, n => "A {100 * n}, B {100 * n + 2}").join(",")
    last = List.filled_by(5, n => "C {100 * n + 4}").join(",")
    send(process, first, 1s)
    send(process, last, 2s)
    expect standing(row, "{first}, {last}", process.stdout()).size == 4
  })
}

// The window is too short to catch this flood as chatter, so only the schedule holds it back.
test "a flood from one station doesn't hold up a warning" with scenarios {
  with_network(row, () => {
    process = start_command("{watch_row} --drag 300ms --searches 1 --chatter-window 1ms")
    send(process, "A 0, B 2", 1s)
    send(process, "C 4", 0s)
    flood = List.filled_by(70, n => "F 1.{n.zero_pad(2)}")
    for report in flood { send(process, report, 10ms) }
    expect standing(row, "A 0, B 2, C 4, {flood.join(",")}", process.stdout()) == ["west 0.000 ABC"]
  })
}

test "a replay gives every report its own search, however slow they are" with scenarios {
  with_network(row, () => {
    result = run_command("replay p.csv {row_options} --drag 900ms", input: reports(two_quakes))
    expect standing(row, two_quakes, result.stdout) == ["east 0.500 ABCDEF", "west 0.000 ABCDE"]
    expect result.stdout.count(`"early"`) == 2 and result.stdout.count(`"revised"`) == 5
    expect result.stderr.ends_with("searches: 0 outdated, 0 cut short, 0 skipped\n")
  })
}

test "chatter is reported once, and the other stations are still heard" with scenarios {
  with_network(row, () => {
    chatter = List.filled_by(200, n => "C 3.{n.zero_pad(3)}").join(",")
    sent = "A 0, {chatter}, B 2, D 6"
    result = run_command(watch_row, input: reports(sent))
    expect standing(row, sent, result.stdout) == ["west 0.000 ABD"]
    expect result.stderr.lines()[..2] == [
      "tremor: line 7: ignoring C while it chatters",
      "reports: 8 accepted, 195 chatter, 0 repeated, 0 late, 0 bad, 0 forgotten",
    ]
  })
}

test "watch names a station whose burst came all at once, and no quake stands" with scenarios {
  with_network(line_of_five, () => {
    burst = List.filled_by(19, n => "D {(13.0 + 0.3 * F64(n)).to_fixed(1)}").join(",")
    sent = "A 10, B 12, C 14, {burst}"
    result = run_command("watch p.csv --drag 50ms", input: reports(sent))
    expect standing(line_of_five, sent, result.stdout) == []
    expect result.stderr.lines()[..2] == [
      "tremor: ignoring D while it chatters",
      "reports: 22 accepted, 0 chatter, 0 repeated, 0 late, 0 bad, 0 forgotten",
    ]
  })
}

test "a burst is chatter even if none of it fits a quake" with scenarios {
  with_network(line_of_five, () => {
    sent = "A 10, B 15, C 10, D 13, D 13.5, D 14, D 14.5, D 15, D 15.5, D 16, D 16.5"
    result = run_command("watch p.csv --drag 50ms --deadline 5s", input: reports(sent))
    expect result.exit_code == 0 and result.stdout == "" and result.stderr.contains("ignoring D")
  })
}

test "a burst whose searches run out of time isn't chatter" with scenarios {
  with_network(line_of_five, () => {
    burst = List.filled_by(19, n => "D 13.{n.zero_pad(2)}").join(",")
    result = run_command("watch p.csv --drag 1h", input: reports("A 10, B 12, C 14, {burst}"))
    expect result.stderr.starts_with("reports: 22 accepted, 0 chatter")
  })
}

test "however fast a burst comes, it ends up named or within its limit" (seed: u32) with scenarios {
  var rng = random.new(seed), names: List<Text> = ["A", "B", "C", "D", "E"]
  at = rng.below(5)
  chatterer = names[at]

  // The others' reports fit a quake in the west at 10 s, and one of the burst may fit it too.
  lures = [0, 1, 2, 3, 4].filter(n => n != at)[..3].map(n => "{names[n]} {10 + 2 * n}").join(",")
  first = 10_000 + 2000 * at - rng.below(4000)
  gap = rng.between(50, 400)
  times = List.filled_by(rng.between(1, 24), n => listener.Seconds.units(first + gap * n))
  burst = times.map(time => "{chatterer} {time}")
  options = "--drag {rng.between(0, 200)}ms --searches {rng.between(1, 6)} --deadline 1m"
  with_network(line_of_five, () => {
    process = start_command("watch p.csv {options}")
    send(process, lures, 0s)
    for part in burst.chunks(rng.between(1, 24)) {
      send(process, part.join(","), 1ms * rng.below(300))
    }

    _ = finish(process)

    sent = reports("{lures}, {burst.join(",")}")
    explained = listener.check_output(line_of_five, sent, process.stdout())
      .map(quake => quake.reports[chatterer])
    match process.stderr().lines().filter(line => line.contains("ignoring")) {
      [] => expect times.size - explained.size <= 5
      [line] => {
        expect line.ends_with("ignoring {chatterer} while it chatters") and times.size > 5

        // The first report may be the real shaking that set the station off.
        expect explained.all(time => time == times[0])
      }
      else => panic("a burst is named once")
    }
  })
}

test "chatter that's delayed doesn't strike a report from after it" with scenarios {
  with_network(line_of_five, () => {
    sent = "A 100, B 102, C 104, D 106, D 10, D 11, D 12, D 13, D 14, D 15"
    result = run_command("replay p.csv", input: reports(sent))
    expect standing(line_of_five, sent, result.stdout) == ["west 100.000 ABCD"]
    expect result.stdout.lines().size == 1 and result.stderr.contains("ignoring D")
  })
}

test "a flood is caught under a high chatter limit" with scenarios {
  with_network(row, () => {
    flood = List.filled_by(500, n => "C 3.{n.zero_pad(3)}").join(",")
    result = run_command(
      "{watch_row} --chatter-limit 30 --drag 100ms",
      input: reports("A 0, B 1, {flood}"),
    )
    expect result.stderr.starts_with("tremor: line 103: ignoring C while it chatters\n")
  })
}

// Returns the outline of quakes in the west of the line, a minute apart, at A, B, C and D.
fn west_quakes(first_origin: Int, count: Int = 1) -> Text {
  List
    .filled_by(count, n => first_origin + 60 * n)
    .map(origin => "A {origin}, B {origin + 2}, C {origin + 4}, D {origin + 6}")
    .join(",")
}

// Returns the line that announces one of those.
fn west_warning(quake: Int, evidence: Int, origin: Int) -> Text {
  update_line("{quake} 1 {evidence} west {origin}.000", west_quakes(origin)) + "\n"
}

test "stations are heard again once their clocks are put right" with scenarios {
  with_network(line_of_five, () => {
    sent = "{west_quakes(1_000_000, 101)}, {west_quakes(10)}"
    result = run_command("replay p.csv", input: reports(sent))
    quakes = standing(line_of_five, sent, result.stdout)
    expect quakes.size == 102 and quakes.has("west 10.000 ABCD")
    expect result.stderr.contains(" 0 late")
  })
}

test "settled quakes' reports stay late on both sides of a clock's jump" with scenarios {
  with_network(line_of_five, () => {
    again = [2000, 0, 600, 1_000_000].map(origin => west_quakes(origin)).join(",")
    sent = "{west_quakes(0, 20)}, {west_quakes(1_000_000, 101)}, {again}"
    result = run_command("replay p.csv", input: reports(sent))
    quakes = standing(line_of_five, sent, result.stdout)
    expect quakes.size == 122 and quakes.has("west 2000.000 ABCD")
    expect result.stderr.contains(" 12 late")
  })
}

// Returns the outline of one station's reports, which are this many seconds apart.
fn series(station: Str, first: Int, count: Int, gap: Int) -> Text {
  List.filled_by(count, n => "{station} {first + gap * n}").join(",")
}

test "reports that stations give up to make room are counted" with scenarios {
  with_network(island, () => {
    logs = [("A", 10), ("B", 12), ("C", 14), ("D", 16)].map(
      ((station, first)) => series(station, first, 102, 60)
    )
    result = run_command("replay p.csv", input: reports(logs.join(",")))
    located = List.filled_by(100, n => west_warning(n + 1, 309 + n, 130 + 60 * n))
    expect result.exit_code == 0 and result.stdout == located.join("")
    expect result.stderr.lines() == [
      "tremor: line 101: forgetting old reports from A",
      "tremor: line 203: forgetting old reports from B",
      "tremor: line 305: forgetting old reports from C",
      "reports: 408 accepted, 0 chatter, 0 repeated, 0 late, 0 bad, 6 forgotten",
      "searches: 0 outdated, 0 cut short, 0 skipped",
    ]
  })
}

test "a running worker announces a station's first forgotten report" with scenarios {
  with_network(island, () => {
    process = start_command("watch p.csv")
    send(process, series("A", 10, 100, 60), 1s)
    expect process.stderr() == ""
    for report in ["A 6010", "A 6070"] {
      send(process, report, 1ms)
      expect process.stderr() == "tremor: line 101: forgetting old reports from A\n"
    }

    _ = finish(process)
    expect process.stdout() == ""
  })
}

test "a running worker announces each station's first late report" with scenarios {
  with_network(island, () => {
    process = start_command("watch p.csv")
    for n in 0..=100 { send(process, west_quakes(10 + 60 * n), 1s) }
    process.type_text("\n")
    send(process, "A 10, A 10, B 12", 1ms)
    expect process.stderr().lines() == [
      "tremor: line 406: refusing late reports from A",
      "tremor: line 408: refusing late reports from B",
    ]
  })
}

// What's printed for A 10, B 12 and C 14, when D then reports every second from 11 s.
fn false_quake() -> Text {
  update_line("1 1 8 west 9.500", "A 10, B 12, C 14, D 15")
    + "\n"
    + update_line("1 2 9 west 10.000", west_quakes(10))
    + "\n"
    + `{"quake":1,"update":3,"status":"withdrawn","evidence":10}`
    + "\n"
}

test "chatter that's sent again doesn't bring back its false quake" with scenarios {
  with_network(island, () => {
    sent = "A 10, B 12, C 14, {series("D", 11, 120, 1)}, D 16"
    result = run_command("replay p.csv", input: reports(sent))
    expect result.exit_code == 0 and result.stdout == false_quake()
    expect result.stderr.lines()[..2] == [
      "tremor: line 10: ignoring D while it chatters",
      "reports: 9 accepted, 115 chatter, 0 repeated, 0 late, 0 bad, 0 forgotten",
    ]
  })
}

test "a station that has calmed down is heard, but not from when it chattered" with scenarios {
  with_network(island, () => {
    sent = "A 10, B 12, C 14, {series("D", 11, 7, 1)}, {series("D", 1000, 100, 20)}, "
      + "D 16, D 11, D 17, {west_quakes(500)}"
    result = run_command("replay p.csv", input: reports(sent))
    expect result.exit_code == 0 and result.stdout == false_quake() + west_warning(2, 117, 500)
    expect result.stderr.contains("113 accepted, 4 chatter, 0 repeated")
  })
}

test "a 17th burst makes chatter of the time between the two nearest" with scenarios {
  with_network(island, () => {
    starts = List.filled_by(16, n => 1000 * (n + 1)) + [16_100]
    bursts = starts.map(start => series("D", start, 6, 1)).join(",")
    sent = "{bursts}, {west_quakes(16_040)}, {west_quakes(1500)}"
    result = run_command("replay p.csv", input: reports(sent))
    expect result.exit_code == 0 and result.stdout == west_warning(1, 110, 1500)
    expect result.stderr.contains("92 accepted, 18 chatter")
  })
}

test "a bad line is reported and skipped, and the exit code is 1" with scenarios {
  with_network(row, () => {
    result = run_command(watch_row, input: reports("A 0, Z 1") + "\n" + reports("B 2, C 4"))
    expect result.exit_code == 1
      and standing(row, "A 0, Z 1, B 2, C 4", result.stdout) == ["west 0.000 ABC"]
    expect result.stderr.starts_with("tremor: line 2: station \"Z\" isn't in the table\n")
  })
}

test "a bad table or option stops the program with 2" with scenarios {
  bad = Network { p_table: "location,A,B\nx,1,soon\n" }
  (network, arguments, message) = each(
    (row, "watch none.csv", `"none.csv": no such file or folder`),
    (bad, "watch p.csv", "p.csv: line 2: soon isn't a travel time from 0 to 86400 seconds"),
    (row, "watch p.csv --min-stations 7", "--min-stations is 7, but the table has just 6"),
    (row, "swarm p.csv --chatterers 7", "--chatterers is 7, but the table has just 6"),
  )
  with_network(network, () => {
    expect run_command(arguments) == CommandResult { exit_code: 2, stderr: "tremor: {message}\n" }
  })
}

test "a bad S table stops each command with 2, before anything else is printed" with scenarios {
  command = each("watch", "replay", "swarm")
  (good, bad, message) = each(
    ("17.5,14", "17.5,7.999", "an S time is less than its P time (location east, station B)"),
    ("west,3.5,7,10.5,14,17.5\n", "", "location west is missing"),
  )
  with_network(Network { ..two_waves, s_table: two_waves.s_table?.replace(good, bad) }, () => {
    expect run_command("{command} p.csv --s-table s.csv", input: reports("A 12, B 14, C 16, D 18"))
      == CommandResult { exit_code: 2, stderr: "tremor: s.csv: {message}\n" }
  })
}

const replay_both = "replay p.csv --s-table s.csv"

// Turns "A 0, B 2.5" into an update's list of reports.
fn listed(outline: Str) -> Text {
  fields = outline.split(',').map(report => {
    words = report.words().list()
    "\"{words[0]}\":{listener.Seconds.read(words[1]) else panic("it's a time")}"
  })

  "\{{fields.join(",")}}"
}

// Turns "QUAKE UPDATE EVIDENCE LOCATION ORIGIN" and outlines of both waves into a line of output.
fn update_line(head: Str, p_outline: Str, s_outline: Str = "") -> Text {
  [quake, update, evidence, location, origin] = head.words().list() else panic("it has five words")
  status = if update == "1" { "early" } else { "revised" }
  last = if s_outline.is_empty() { "" } else { ",\"s_reports\":{listed(s_outline)}" }
  "\{\"quake\":{quake},\"update\":{update},\"status\":\"{status}\",\"evidence\":{evidence},"
    + "\"location\":\"{location}\",\"origin\":{origin},\"reports\":{listed(p_outline)}{last}}"
}

// The P reports of a quake in the west at 10 s.
const four_p = "A 12, B 14, C 16, D 18"

test "S reports revise their own quake, though they'd fit another as P reports" with scenarios {
  network = with_location(two_waves, "far,4.5,8,11.5,15,18.5", "far,7.875,14,20.125,26.25,32.375")
  with_network(network, () => {
    sent = "A 12, A 13.5, B 14, C 16, B 17, D 18, E 20, C 20.5, D 24, E 27.5, D 24"
    result = run_command(replay_both, input: reports(sent))
    expect result.exit_code == 0 and result.stderr.contains("1 repeated")
    expect result.stdout.lines() == [
      update_line("1 1 6 west 10.000", four_p, "A 13.5, B 17"),
      update_line("1 2 7 west 10.000", "{four_p}, E 20", "A 13.5, B 17"),
      update_line("1 3 8 west 10.000", "{four_p}, E 20", "A 13.5, B 17, C 20.5"),
      update_line("1 4 9 west 10.000", "{four_p}, E 20", "A 13.5, B 17, C 20.5, D 24"),
      update_line("1 5 10 west 10.000", "{four_p}, E 20", "A 13.5, B 17, C 20.5, D 24, E 27.5"),
    ]
  })
}

test "S reports don't make up for too few P reports" with scenarios {
  with_network(two_waves, () => {
    sent = "A 12, A 13.5, B 14, C 16, B 17, C 20.5, D 24, E 27.5"
    result = run_command(replay_both, input: reports(sent))
    expect result.exit_code == 0 and result.stdout == "" and result.stderr.contains("8 accepted")
  })
}

test "an aftershock takes a quake's S report as its own P" with scenarios {
  with_network(two_waves, () => {
    aftershock = "E 22.3, D 24.3, C 26.3, B 28.3"
    expect run_command(replay_both, input: reports("{four_p}, {aftershock}")).stdout.lines() == [
      update_line("1 1 4 west 10.000", four_p),
      update_line("1 2 6 west 10.000", four_p, "D 24.3"),
      update_line("1 3 8 west 10.000", four_p),
      update_line("2 1 8 east 20.300", aftershock),
    ]
  })
}

test "a small aftershock is missed if one of its P reports fits better as an earlier quake's S"
    with scenarios {
  with_network(two_waves, () => {
    sent = reports("{four_p}, E 22.3, D 24, C 26.3, B 28.3")
    expect run_command("replay p.csv", input: sent).stdout.contains("east")
    expect run_command(replay_both, input: sent).stdout.lines() == [
      update_line("1 1 4 west 10.000", four_p),
      update_line("1 2 6 west 10.000", four_p, "D 24"),
    ]
  })
}

test "an S report can move a quake" with scenarios {
  with_network(with_location(two_waves, "deep,6,8,10,12,14", "deep,10.5,14,17.5,21,24.5"), () => {
    expect run_command(replay_both, input: reports("{four_p}, B 20")).stdout.lines()
      == [update_line("1 1 4 west 10.000", four_p), update_line("1 2 5 deep 6.000", four_p, "B 20")]
  })
}

test "chatter strikes one station's S, and then another's P" with scenarios {
  with_network(two_waves, () => {
    sent = "A 12, A 13.5, B 14, C 16, D 18, D 21, D 22, D 24, D 26, D 27, D 28, D 29, "
      + "A 7, A 8, A 9, A 10, A 10.9, A 12.7"
    result = run_command(replay_both, input: reports(sent))
    expect result.exit_code == 0 and result.stderr.contains("ignoring D")
    expect result.stdout.lines() == [
      update_line("1 1 5 west 10.000", four_p, "A 13.5"),
      update_line("1 2 8 west 10.000", four_p, "A 13.5, D 24"),
      update_line("1 3 12 west 10.000", four_p, "A 13.5"),
      `{"quake":1,"update":4,"status":"withdrawn","evidence":18}`,
    ]
  })
}

test "a report that fits as either wave is the P until an earlier one comes" with scenarios {
  with_network(close_waves, () => {
    sent = "A 10.7, B 14, C 16, D 18, A 10.4, C 20.5, E 27.5"
    expect run_command(replay_both, input: reports(sent)).stdout.lines() == [
      update_line("1 1 4 west 10.000", "A 10.7, B 14, C 16, D 18"),
      update_line("1 2 5 west 10.000", "A 10.4, B 14, C 16, D 18", "A 10.7"),
      update_line("1 3 7 west 10.000", "A 10.4, B 14, C 16, D 18", "A 10.7, E 27.5"),
    ]
  })
}

test "a settled quake's S report is late" with scenarios {
  with_network(two_waves, () => {
    var sent = "A 12, A 13.5, B 14, C 16, D 18"
    var expected: List<Text> = [update_line("1 1 5 west 10.000", four_p, "A 13.5")]
    for n in 1..=100 {
      quake = "A {n}12, B {n}14, C {n}16, D {n}18"
      sent.add(", {quake}")
      expected.push(update_line("{n + 1} 1 {5 + 4 * n} west {n}10.000", quake))
    }

    result = run_command(replay_both, input: reports("{sent}, A 13.5"))
    expect result.stdout == expected.join("\n") + "\n"
      and result.stderr.contains("0 repeated, 1 late")
  })
}

// Replays a backlog after enough quakes at A to D to settle the first, which is at 10 s. Their
// warnings are left out of the result.
fn replay_backlog(command: Str, backlog: Str) -> CommandResult {
  result = run_command(command, input: reports("{west_quakes(10, 101)}, {backlog}"))
  warnings = List.filled_by(101, n => west_warning(n + 1, 4 * n + 4, 10 + 60 * n)).join("")
  expect result.exit_code == 0 and result.stdout.starts_with(warnings)
  CommandResult { ..result, stdout: result.stdout.trim_prefix(warnings) }
}

test "other stations' backlog is late for a settled quake, and revises an open one" with scenarios {
  with_network(line_of_eight, () => {
    result = replay_backlog("replay p.csv", "E 18, F 20, G 22, H 24, E 78")
    expect result.stdout.lines() == [update_line("2 2 409 west 70.000", "{west_quakes(70)}, E 78")]
    expect result.stderr.starts_with("tremor: line 405: refusing late reports from E\n")
  })
}

test "a backlog is late just within the tolerance of a settled quake's P or S" with scenarios {
  with_network(eight_with_s, () => {
    edges = "E 18.5, F 19.5, G 33.5, E 18.501, F 19.499, G 33.501"
    another = "E 48, F 50, G 52, H 54"
    result = replay_backlog(replay_both, "{edges}, {another}")
    expect result.stdout.lines() == [update_line("102 1 414 west 40.000", another)]
    expect result.stderr.contains("411 accepted, 0 chatter, 0 repeated, 3 late, 0 bad, 0 forgotten")
  })
}

test "searches that run at once give two quakes their own S reports, in any order" with scenarios {
  with_network(two_waves, () => {
    sent = reports(
      "A 12, E 13, A 13.5, B 14, E 14.5, D 15, C 16, B 17, C 17, D 18, B 19, E 20, C 20.5, A 21, "
        + "C 21.5, D 24, B 25, E 27.5, A 28.5"
    )
    command = "watch p.csv --s-table s.csv --tolerance 100ms --deadline 1h"
    result = simulate(only: [], () => run_command(command, input: sent))
    quakes = listener.check_output(Network { ..two_waves, tolerance: 0.1 }, sent, result.stdout)
    expect quakes.map(quake => "{quake.location} {quake.origin}").sorted()
      == ["east 11.000", "west 10.000"]
    expect quakes.sum(quake => quake.reports.size + quake.s_reports.size) == 19
  })
}

// Returns a replay's result with a shift, having checked that it only left lines out.
fn replay_shifted(command: Str, shift: Str, sent: Str) -> CommandResult {
  whole = run_command(command, input: reports(sent))
  result = run_command("{command} --min-shift {shift}", input: reports(sent))
  expect result.exit_code == 0 and whole.exit_code == 0 and result.stderr == whole.stderr
  printed = result.stdout.lines()
  expect whole.stdout.lines().filter(line => printed.has(line)) == printed
  result
}

test "revisions that only add reports are left out, even at the end of the input" with scenarios {
  with_network(six_with_s, () => {
    sent = "A 10, B 12, A 13, C 14, B 15.5, D 16, E 18, C 19, F 20, D 22.5, E 26, F 29.5"
    result = replay_shifted(replay_both, "100ms", sent)
    expect result.stderr.contains("12 accepted")
    expect result.stdout.lines()
      == [update_line("1 1 6 west 10.000", "A 10, B 12, C 14, D 16", "A 13, B 15.5")]
  })
}

test "small moves are printed once they add up to the shift" with scenarios {
  (shift, count) = each(("80ms", 2), ("80001us", 1), ("81ms", 1))
  with_network(line_of_nine, () => {
    four = "A 10, B 11, C 12.04, D 13.1"
    seven = "{four}, E 14.1, F 15.14, G 16.14"
    lines = [update_line("1 1 4 west 10.020", four), update_line("1 4 7 west 10.100", seven)]
    expect replay_shifted("replay p.csv", shift, "{seven}, H 17.14, I 18.14").stdout
      == lines[..count].join("\n") + "\n"
  })
}

test "a move of the shift to an earlier origin is printed" with scenarios {
  with_network(line_of_nine, () => {
    four = "A 10, B 11, C 12, D 12.8"
    six = "{four}, E 13.8, F 14.8"
    expect replay_shifted("replay p.csv", "100ms", "{six}, G 15.8, H 16.8").stdout.lines() == [
      update_line("1 1 4 west 10.000", four),
      update_line("1 3 6 west 9.900", six),
      update_line("1 4 7 west 9.800", "{six}, G 15.8"),
    ]
  })
}

test "a change of location is printed under the largest shift" with scenarios {
  with_network(two_depths, () => {
    four = "A 10, B 11, C 12, D 13"
    expect replay_shifted("replay p.csv", "24h", "{four}, E 14.4, F 15.6, G 16.8").stdout.lines()
      == [
        update_line("1 1 4 near 10.000", four),
        update_line("1 2 5 deep 10.000", "{four}, E 14.4"),
      ]
  })
}

test "overlapping quakes are each compared with their own last printed update" with scenarios {
  with_network(line_of_six, () => {
    sent = "A 10, F 11, B 12, E 13, C 14, D 15, D 16, C 17, E 18, B 19, F 20, A 21"
    expect replay_shifted("replay p.csv", "100ms", sent).stdout.lines() == [
      update_line("1 1 6 west 9.500", "A 10, B 12, C 14, D 15"),
      update_line("1 2 7 west 10.000", "A 10, B 12, C 14, D 16"),
      update_line("2 1 8 east 11.000", "F 11, E 13, D 15, C 17"),
    ]
  })
}

test "a withdrawal keeps its number after revisions that were left out" with scenarios {
  with_network(six_with_s, () => {
    sent = "D 14.8, D 15.1, D 15.3, A 10, B 12, C 14, D 16, A 13, B 15.5, D 16.7, D 17.4, D 18.1"
    result = replay_shifted(replay_both, "100ms", sent)
    expect result.stderr.contains("ignoring D")
    expect result.stdout.lines() == [
      update_line("1 1 6 west 9.800", "A 10, B 12, C 14, D 15.3"),
      update_line("1 2 7 west 10.000", "A 10, B 12, C 14, D 16"),
      `{"quake":1,"update":5,"status":"withdrawn","evidence":12}`,
    ]
  })
}

test "a shift that isn't from 1ms to 24h stops the program with 2" with scenarios {
  command = each("watch", "replay")
  shift = each("0s", "999us", "86400001ms", "-1s", "100", "soon")
  with_network(line_of_six, () => {
    sent = reports("A 10, B 12, C 14, D 16")
    expect run_command("{command} p.csv --min-shift 1ms", input: sent).exit_code == 0
    result = run_command("{command} p.csv --min-shift {shift}", input: sent)
    expect result.exit_code == 2 and result.stdout == "" and result.stderr.contains("min-shift")
  })
}

test "a quake that doesn't move is seen to give up a report before another takes it"
    with scenarios {
  with_network(line_of_six, () => {
    sent = "A 10, B 12, E 18.3, C 14, D 16, F 16.3, D 20.3, C 22.3"
    expect replay_shifted("replay p.csv", "24h", sent).stdout.lines() == [
      update_line("1 1 4 west 10.000", "A 10, B 12, C 14, E 18.3"),
      update_line("1 3 8 west 10.000", "A 10, B 12, C 14, D 16"),
      update_line("2 1 8 east 16.300", "F 16.3, E 18.3, D 20.3, C 22.3"),
    ]
  })
}

test "a quake that doesn't move is seen to let a report go, though none takes it yet"
    with scenarios {
  with_network(line_of_six, () => {
    sent = "A 10, B 12, C 14, D 16.3, D 16, F 12.3, E 14.3, C 18.3"
    expect replay_shifted("replay p.csv", "24h", sent).stdout.lines() == [
      update_line("1 1 4 west 10.000", "A 10, B 12, C 14, D 16.3"),
      update_line("1 2 5 west 10.000", "A 10, B 12, C 14, D 16"),
      update_line("2 1 8 east 12.300", "F 12.3, E 14.3, D 16.3, C 18.3"),
    ]
  })
}

test "watch prints a move at once, and nothing later for one that it left out" with scenarios {
  with_network(line_of_nine, () => {
    process = start_command("watch p.csv --min-shift 100ms")
    four = "A 10, B 11, C 12, D 12.8"
    six = "{four}, E 13.8, F 14.8"
    lines = [update_line("1 1 4 west 10.000", four), update_line("1 3 6 west 9.900", six)]
    for (sent, count) in [(four, 1), ("E 13.8", 1), ("F 14.8", 2), ("G 15.9", 2)] {
      send(process, sent, 10ms)
      expect process.stdout() == lines[..count].join("\n") + "\n"
      _ = tasks.sleep(1m)
    }

    expect finish(process) == "searches: 0 outdated, 0 cut short, 0 skipped"
    expect process.stdout() == lines.join("\n") + "\n"
  })
}

test "a replay goes on after a revision that's left out, in whatever order the tasks run"
    with scenarios {
  with_network(line_of_six, () => {
    sent = reports("A 10, B 12, C 14, D 16, E 18, F 20, {west_quakes(70)}")
    command = "replay p.csv --min-shift 1s --deadline 1h"
    expect simulate(only: [], () => run_command(command, input: sent)).stdout.lines() == [
      update_line("1 1 4 west 10.000", "A 10, B 12, C 14, D 16"),
      update_line("2 1 10 west 70.000", west_quakes(70)),
    ]
  })
}

test "the worker stops with 3 when its subscriber goes away" with scenarios {
  with_network(row, () => {
    process = start_command(watch_row)
    process.close_output()
    send(process, "A 0, B 2, C 4", 0s)
    expect process.wait_for_exit(5s) == 3
  })
}

test "a live swarm prints the same reports, each when its time comes" with scenarios {
  with_network(row, () => {
    whole = run_command("swarm p.csv --quakes 3").stdout
    process = start_command("swarm p.csv --quakes 3 --live")
    _ = tasks.sleep(5s)
    due = whole.lines().count(line => json.parse(line).at("time").float() < 5.0)
    expect due > 0 and process.stdout().lines().size == due
    expect process.wait_for_exit(10m) == 0 and process.stdout() == whole
  })
}

test "a rehearsal ends with every real quake located, and no other" with scenarios {
  set_time_limit(120s)
  command = each("replay", "watch")
  with_network(valley, () => {
    made = run_command("swarm p.csv --quakes 8 --gap 3s --chatterers 2")
    truth =
      made.stderr.lines().filter_map(line => line.strip_prefix("truth: quake at ")?.cut(',').0)
    result = run_command("{command} p.csv --tolerance 200ms --deadline 1h", input: made.stdout)

    found = listener.check_output(Network { ..valley, tolerance: 0.2 }, made.stdout, result.stdout)
    expect truth.size == 8
      and found.sorted_by(quake => quake.origin).map(quake => quake.location).join(" ")
        == truth.join(" ")
  })
}

test "a recording gives one replay, in whatever order the tasks run" with scenarios {
  set_time_limit(120s)
  seed = each(1..=4)
  with_network(valley, () => {
    made = run_command("swarm p.csv --quakes 8 --gap 1s --chatterers 0 --seed {seed}").stdout
    replay = "replay p.csv --chatter-limit 20 --deadline 1h"
    first = run_command(replay, input: made)
    expect first.exit_code == 0 and first.stdout.contains("revised")
    expect simulate(only: [], () => run_command(replay, input: made)) == first
  })
}
