// Stations that chatter, and bursts that may or may not be chatter.
import random
import server/scenarios { run_command, start_command }
import ../listener
import ../main { finish, send, watch_row, with_network }
import ../networks { island, line_of_five, row }
import ../outlines { reports, series, standing, update_line, west_quakes, west_warning }

// What's printed for A 10, B 12 and C 14, when D then reports every second from 11 s.
fn false_quake() -> Text {
  update_line("1 1 8 west 9.500", "A 10, B 12, C 14, D 15")
    + "\n"
    + update_line("1 2 9 west 10.000", west_quakes(10))
    + "\n"
    + `{"quake":1,"update":3,"status":"withdrawn","evidence":10}`
    + "\n"
}

test "chatter is reported once, and the other stations are still heard" with scenarios {
  with_network(row, () => {
    chatter = List.filled_by(200, n => "C 3.{n.zero_pad(3)}").join(",")
    sent = "A 0, {chatter}, B 2, D 6"
    result = run_command(watch_row, input: reports(sent))
    expect standing(row, sent, result.stdout) == ["west 0.000 ABD"]
    expect result.stderr.lines()[..2] == [
      "tremor: line 7: ignoring C while it chatters",
      "reports: 8 accepted, 195 chatter, 0 repeated, 0 late, 0 bad, 0 forgotten",
    ]
  })
}

test "two reports that are exactly a chatter window apart aren't in the same one" with scenarios {
  with_network(line_of_five, () => {
    sent = "D 11, D 13.5, D 16, A 10, B 12, C 14, D 111.001, D 113.5, D 116, A 110, B 112, C 114"
    result = run_command("replay p.csv --chatter-limit 2 --chatter-window 5s", input: reports(sent))
    expect result.exit_code == 0 and result.stdout == west_warning(1, 6, 10)
    expect result.stderr.starts_with("tremor: line 9: ignoring D while it chatters\n")
  })
}

test "watch names a station whose burst came all at once, and no quake stands" with scenarios {
  with_network(line_of_five, () => {
    burst = List.filled_by(19, n => "D {(13.0 + 0.3 * F64(n)).to_fixed(1)}").join(",")
    sent = "A 10, B 12, C 14, {burst}"
    result = run_command("watch p.csv --drag 50ms", input: reports(sent))
    expect standing(line_of_five, sent, result.stdout) == []
    expect result.stderr.lines()[..2] == [
      "tremor: ignoring D while it chatters",
      "reports: 22 accepted, 0 chatter, 0 repeated, 0 late, 0 bad, 0 forgotten",
    ]
  })
}

test "a burst is chatter even if none of it fits a quake" with scenarios {
  with_network(line_of_five, () => {
    sent = "A 10, B 15, C 10, D 13, D 13.5, D 14, D 14.5, D 15, D 15.5, D 16, D 16.5"
    result = run_command("watch p.csv --drag 50ms --deadline 5s", input: reports(sent))
    expect result.exit_code == 0 and result.stdout == "" and result.stderr.contains("ignoring D")
  })
}

test "a burst whose searches run out of time isn't chatter" with scenarios {
  with_network(line_of_five, () => {
    burst = List.filled_by(19, n => "D 13.{n.zero_pad(2)}").join(",")
    result = run_command("watch p.csv --drag 1h", input: reports("A 10, B 12, C 14, {burst}"))
    expect result.stderr.starts_with("reports: 22 accepted, 0 chatter")
  })
}

test "however fast a burst comes, it ends up named or within its limit" (seed: u32) with scenarios {
  var rng = random.new(seed), names: List<Text> = ["A", "B", "C", "D", "E"]
  at = rng.below(5)
  chatterer = names[at]

  // The others' reports fit a quake in the west at 10 s, and one of the burst may fit it too.
  lures = [0, 1, 2, 3, 4].filter(n => n != at)[..3].map(n => "{names[n]} {10 + 2 * n}").join(",")
  first = 10_000 + 2000 * at - rng.below(4000)
  gap = rng.between(50, 400)
  times = List.filled_by(rng.between(1, 24), n => listener.Seconds.units(first + gap * n))
  burst = times.map(time => "{chatterer} {time}")
  options = "--drag {rng.between(0, 200)}ms --searches {rng.between(1, 6)} --deadline 1m"
  with_network(line_of_five, () => {
    process = start_command("watch p.csv {options}")
    send(process, lures, 0s)
    for part in burst.chunks(rng.between(1, 24)) {
      send(process, part.join(","), 1ms * rng.below(300))
    }

    _ = finish(process)

    sent = reports("{lures}, {burst.join(",")}")
    explained = listener.check_output(line_of_five, sent, process.stdout())
      .map(quake => quake.reports[chatterer])
    match process.stderr().lines().filter(line => line.contains("ignoring")) {
      [] => expect times.size - explained.size <= 5
      [line] => {
        expect line.ends_with("ignoring {chatterer} while it chatters") and times.size > 5

        // The first report may be the real shaking that set the station off.
        expect explained.all(time => time == times[0])
      }
      else => panic("a burst is named once")
    }
  })
}

test "chatter that's delayed doesn't strike a report from after it" with scenarios {
  with_network(line_of_five, () => {
    sent = "A 100, B 102, C 104, D 106, D 10, D 11, D 12, D 13, D 14, D 15"
    result = run_command("replay p.csv", input: reports(sent))
    expect standing(line_of_five, sent, result.stdout) == ["west 100.000 ABCD"]
    expect result.stdout.lines().size == 1 and result.stderr.contains("ignoring D")
  })
}

test "a flood is caught under a high chatter limit" with scenarios {
  with_network(row, () => {
    flood = List.filled_by(500, n => "C 3.{n.zero_pad(3)}").join(",")
    result = run_command(
      "{watch_row} --chatter-limit 30 --drag 100ms",
      input: reports("A 0, B 1, {flood}"),
    )
    expect result.stderr.starts_with("tremor: line 103: ignoring C while it chatters\n")
  })
}

test "chatter that's sent again doesn't bring back its false quake" with scenarios {
  with_network(island, () => {
    sent = "A 10, B 12, C 14, {series("D", 11, 120, 1)}, D 16"
    result = run_command("replay p.csv", input: reports(sent))
    expect result.exit_code == 0 and result.stdout == false_quake()
    expect result.stderr.lines()[..2] == [
      "tremor: line 10: ignoring D while it chatters",
      "reports: 9 accepted, 115 chatter, 0 repeated, 0 late, 0 bad, 0 forgotten",
    ]
  })
}

test "a station that has calmed down is heard, but not from when it chattered" with scenarios {
  with_network(island, () => {
    sent = "A 10, B 12, C 14, {series("D", 11, 7, 1)}, {series("D", 1000, 100, 20)}, "
      + "D 16, D 11, D 17, {west_quakes(500)}"
    result = run_command("replay p.csv", input: reports(sent))
    expect result.exit_code == 0 and result.stdout == false_quake() + west_warning(2, 117, 500)
    expect result.stderr.contains("113 accepted, 4 chatter, 0 repeated")
  })
}

test "a 17th burst makes chatter of the time between the two nearest" with scenarios {
  with_network(island, () => {
    starts = List.filled_by(16, n => 1000 * (n + 1)) + [16_100]
    bursts = starts.map(start => series("D", start, 6, 1)).join(",")
    sent = "{bursts}, {west_quakes(16_040)}, {west_quakes(1500)}"
    result = run_command("replay p.csv", input: reports(sent))
    expect result.exit_code == 0 and result.stdout == west_warning(1, 110, 1500)
    expect result.stderr.contains("92 accepted, 18 chatter")
  })
}
