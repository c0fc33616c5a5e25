// Grouping with `--s-table`.
import server/scenarios { run_command }
import ../listener { Network }
import ../main { replay_both, with_network }
import ../networks { close_waves, two_waves, with_location }
import ../outlines { four_p, reports, update_line }

test "S reports revise their own quake, though they'd fit another as P reports" with scenarios {
  network = with_location(two_waves, "far,4.5,8,11.5,15,18.5", "far,7.875,14,20.125,26.25,32.375")
  with_network(network, () => {
    sent = "A 12, A 13.5, B 14, C 16, B 17, D 18, E 20, C 20.5, D 24, E 27.5, D 24"
    result = run_command(replay_both, input: reports(sent))
    expect result.exit_code == 0 and result.stderr.contains("1 repeated")
    expect result.stdout.lines() == [
      update_line("1 1 6 west 10.000", four_p, "A 13.5, B 17"),
      update_line("1 2 7 west 10.000", "{four_p}, E 20", "A 13.5, B 17"),
      update_line("1 3 8 west 10.000", "{four_p}, E 20", "A 13.5, B 17, C 20.5"),
      update_line("1 4 9 west 10.000", "{four_p}, E 20", "A 13.5, B 17, C 20.5, D 24"),
      update_line("1 5 10 west 10.000", "{four_p}, E 20", "A 13.5, B 17, C 20.5, D 24, E 27.5"),
    ]
  })
}

test "S reports don't make up for too few P reports" with scenarios {
  with_network(two_waves, () => {
    sent = "A 12, A 13.5, B 14, C 16, B 17, C 20.5, D 24, E 27.5"
    result = run_command(replay_both, input: reports(sent))
    expect result.exit_code == 0 and result.stdout == "" and result.stderr.contains("8 accepted")
  })
}

test "an aftershock takes a quake's S report as its own P" with scenarios {
  with_network(two_waves, () => {
    aftershock = "E 22.3, D 24.3, C 26.3, B 28.3"
    expect run_command(replay_both, input: reports("{four_p}, {aftershock}")).stdout.lines() == [
      update_line("1 1 4 west 10.000", four_p),
      update_line("1 2 6 west 10.000", four_p, "D 24.3"),
      update_line("1 3 8 west 10.000", four_p),
      update_line("2 1 8 east 20.300", aftershock),
    ]
  })
}

test "a small aftershock is missed if one of its P reports fits better as an earlier quake's S"
    with scenarios {
  with_network(two_waves, () => {
    sent = reports("{four_p}, E 22.3, D 24, C 26.3, B 28.3")
    expect run_command("replay p.csv", input: sent).stdout.contains("east")
    expect run_command(replay_both, input: sent).stdout.lines() == [
      update_line("1 1 4 west 10.000", four_p),
      update_line("1 2 6 west 10.000", four_p, "D 24"),
    ]
  })
}

test "an S report can move a quake" with scenarios {
  with_network(with_location(two_waves, "deep,6,8,10,12,14", "deep,10.5,14,17.5,21,24.5"), () => {
    expect run_command(replay_both, input: reports("{four_p}, B 20")).stdout.lines()
      == [update_line("1 1 4 west 10.000", four_p), update_line("1 2 5 deep 6.000", four_p, "B 20")]
  })
}

test "chatter strikes one station's S, and then another's P" with scenarios {
  with_network(two_waves, () => {
    sent = "A 12, A 13.5, B 14, C 16, D 18, D 21, D 22, D 24, D 26, D 27, D 28, D 29, "
      + "A 7, A 8, A 9, A 10, A 10.9, A 12.7"
    result = run_command(replay_both, input: reports(sent))
    expect result.exit_code == 0 and result.stderr.contains("ignoring D")
    expect result.stdout.lines() == [
      update_line("1 1 5 west 10.000", four_p, "A 13.5"),
      update_line("1 2 8 west 10.000", four_p, "A 13.5, D 24"),
      update_line("1 3 12 west 10.000", four_p, "A 13.5"),
      `{"quake":1,"update":4,"status":"withdrawn","evidence":18}`,
    ]
  })
}

test "a report that fits as either wave is the P until an earlier one comes" with scenarios {
  with_network(close_waves, () => {
    sent = "A 10.7, B 14, C 16, D 18, A 10.4, C 20.5, E 27.5"
    expect run_command(replay_both, input: reports(sent)).stdout.lines() == [
      update_line("1 1 4 west 10.000", "A 10.7, B 14, C 16, D 18"),
      update_line("1 2 5 west 10.000", "A 10.4, B 14, C 16, D 18", "A 10.7"),
      update_line("1 3 7 west 10.000", "A 10.4, B 14, C 16, D 18", "A 10.7, E 27.5"),
    ]
  })
}

test "searches that run at once give two quakes their own S reports, in any order" with scenarios {
  with_network(two_waves, () => {
    sent = reports(
      "A 12, E 13, A 13.5, B 14, E 14.5, D 15, C 16, B 17, C 17, D 18, B 19, E 20, C 20.5, A 21, "
        + "C 21.5, D 24, B 25, E 27.5, A 28.5"
    )
    command = "watch p.csv --s-table s.csv --tolerance 100ms --deadline 1h"
    result = simulate(only: [], () => run_command(command, input: sent))
    quakes = listener.check_output(Network { ..two_waves, tolerance: 0.1 }, sent, result.stdout)
    expect quakes.map(quake => "{quake.location} {quake.origin}").sorted()
      == ["east 11.000", "west 10.000"]
    expect quakes.sum(quake => quake.reports.size + quake.s_reports.size) == 19
  })
}
