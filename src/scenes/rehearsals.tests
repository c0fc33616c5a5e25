// Made-up swarms, and what the worker makes of them.
import json
import tasks
import server/scenarios { run_command, start_command }
import ../listener { Network }
import ../main { with_network }
import ../networks { row, valley }

test "a live swarm prints the same reports, each when its time comes" with scenarios {
  with_network(row, () => {
    whole = run_command("swarm p.csv --quakes 3").stdout
    process = start_command("swarm p.csv --quakes 3 --live")
    _ = tasks.sleep(5s)
    due = whole.lines().count(line => json.parse(line).at("time").float() < 5.0)
    expect due > 0 and process.stdout().lines().size == due
    expect process.wait_for_exit(10m) == 0 and process.stdout() == whole
  })
}

test "a rehearsal ends with every real quake located, and no other" with scenarios {
  set_time_limit(120s)
  command = each("replay", "watch")
  with_network(valley, () => {
    made = run_command("swarm p.csv --quakes 8 --gap 3s --chatterers 2")
    truth =
      made.stderr.lines().filter_map(line => line.strip_prefix("truth: quake at ")?.cut(',').0)
    result = run_command("{command} p.csv --tolerance 200ms --deadline 1h", input: made.stdout)

    found = listener.check_output(Network { ..valley, tolerance: 0.2 }, made.stdout, result.stdout)
    expect truth.size == 8
      and found.sorted_by(quake => quake.origin).map(quake => quake.location).join(" ")
        == truth.join(" ")
  })
}

test "a recording gives one replay, in whatever order the tasks run" with scenarios {
  set_time_limit(120s)
  seed = each(1..=4)
  with_network(valley, () => {
    made = run_command("swarm p.csv --quakes 8 --gap 1s --chatterers 0 --seed {seed}").stdout
    replay = "replay p.csv --chatter-limit 20 --deadline 1h"
    first = run_command(replay, input: made)
    expect first.exit_code == 0 and first.stdout.contains("revised")
    expect simulate(only: [], () => run_command(replay, input: made)) == first
  })
}
