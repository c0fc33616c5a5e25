#!/usr/bin/env python3
"""Runs the built program on a long swarm, and on a table too large to search in time."""
import json
import math
import os
import random
import re
import resource
import shutil
import subprocess
import threading
from subprocess import PIPE

PROGRAM = os.environ["PROGRAM"]
EXAMPLES = os.path.join(os.path.dirname(__file__), "..", "examples")


def write_table(path, station_count, side, speed=6):
    """Writes a table for a square grid of locations, 8 km below a 100 km square of stations."""
    rng = random.Random(1)
    stations = [(rng.uniform(0, 100), rng.uniform(0, 100), 0) for _ in range(station_count)]
    with open(path, "w") as file:
        print("location", *(f"S{n}" for n in range(station_count)), sep=",", file=file)
        for n in range(side * side):
            place = (n // side * 100 / side, n % side * 100 / side, 8)
            seconds = (f"{math.dist(place, station) / speed:.3f}" for station in stations)
            print(f"L{n}", *seconds, sep=",", file=file)


def run(command, input=None):
    arguments = [PROGRAM, *command.split()]
    return subprocess.run(arguments, input=input, capture_output=True, text=True, check=True, timeout=240)


def millis(seconds):
    return round(float(seconds) * 1000)


def read_table(path):
    """Returns a function that gives a location's travel times by station."""
    with open(path) as file:
        columns = next(file).strip().split(",")
        rows = {row.partition(",")[0]: row for row in file}
    return lambda location: dict(zip(columns, rows[location].split(",")))


def standing_quakes(table, sent, output, min_stations, tolerance, s_table=None):
    """Checks the rules after every update, and returns the quakes that stand at the end."""
    tables = {"reports": read_table(table), "s_reports": s_table and read_table(s_table)}
    reports_sent = [json.loads(line) for line in sent.splitlines()]
    first_read = {}
    for count, report in enumerate(reports_sent, 1):
        first_read.setdefault((report["station"], report["time"]), count)

    latest, supported = {}, set()
    for line in output.splitlines():
        update = json.loads(line)
        before = latest.get(update["quake"], {"update": 0, "evidence": 0, "reports": {}})
        assert "reports" in before, f"follows a withdrawal: {line}"
        assert update["update"] > before["update"], f"its number didn't rise: {line}"
        assert update["evidence"] >= before["evidence"], f"its evidence is older: {line}"
        assert update["evidence"] <= len(reports_sent), f"more evidence than was sent: {line}"
        supported -= {report for wave in tables for report in before.get(wave, {}).items()}
        if update["status"] != "withdrawn":
            assert len(update["reports"]) >= min_stations, f"too few stations: {line}"
        for wave in tables.keys() & update.keys():
            reports = set(update[wave].items())
            assert not reports & supported, f"a report is used twice: {line}"
            travel_times = tables[wave](update["location"])
            for station, time in reports:
                assert first_read.get((station, time), math.inf) <= update["evidence"], f"not yet read: {line}"
                residual = millis(time) - millis(update["origin"]) - millis(travel_times[station])
                assert abs(residual) <= millis(tolerance), f"{station} doesn't agree: {line}"
            supported |= reports
        for station, time in update.get("s_reports", {}).items():
            assert update["reports"].get(station, -math.inf) < time, f"an S isn't after its P: {line}"
        latest[update["quake"]] = update
    return [update for update in latest.values() if update["status"] != "withdrawn"]


def leave_out_small_moves(output, shift):
    """Turns the output without --min-shift into the output with it."""
    printed, kept = {}, ""
    for line in output.splitlines(keepends=True):
        update = json.loads(line)
        reports = {*update.get("reports", {}).items(), *update.get("s_reports", {}).items()}
        if update["status"] == "revised":
            last, last_reports = printed[update["quake"]]
            moved = abs(millis(update["origin"]) - millis(last["origin"]))
            if update["location"] == last["location"] and moved < millis(shift) and last_reports <= reports:
                continue
        printed[update["quake"]] = update, reports
        kept += line
    return kept


def read_truth(made):
    return re.findall(r"quake at (\w+), origin ([\d.]+)", made.stderr)


def count_located(quakes, truth):
    return sum(
        any(quake["location"] == location and abs(quake["origin"] - float(origin)) < 0.2 for quake in quakes)
        for location, origin in truth
    )


def replay(sent, truth):
    """Checks that a recording's quakes are located, and returns the processor time that it took."""
    before = resource.getrusage(resource.RUSAGE_CHILDREN).ru_utime
    output = run("replay small.csv --min-stations 5 --tolerance 200ms --deadline 1m", sent).stdout
    spent = resource.getrusage(resource.RUSAGE_CHILDREN).ru_utime - before
    quakes = standing_quakes("small.csv", sent, output, 5, 0.2)
    located = count_located(quakes, truth)
    print(f"located {located} of {len(truth)} quakes in {spent:.1f} s, and {len(quakes)} stand")
    assert len(truth) == 2000 and located >= 1980 and len(quakes) <= 2020
    return spent


def long_swarm():
    write_table("small.csv", station_count=16, side=8)
    made = run("swarm small.csv --quakes 2000 --chatterers 2")
    truth = read_truth(made)
    in_order = replay(made.stdout, truth)

    # Quakes that were never settled would make every report slower than the last.
    newest_first = replay("".join(reversed(made.stdout.splitlines(keepends=True))), truth)
    assert newest_first < 2.5 * in_order


def copy_valley():
    for name in ["valley.csv", "valley-s.csv"]:
        shutil.copyfile(os.path.join(EXAMPLES, name), name)


def valley_with_an_outage():
    """Four stations' reports from 100 s on are delivered at 1,000 s, when many quakes are settled."""
    made = run("swarm valley.csv --quakes 300 --chatterers 0")

    def delivery_time(line):
        report = json.loads(line)
        is_held = report["station"] in ["ALDER", "BIRCH", "CEDAR", "ELM"] and 100 <= report["time"] < 1000
        return 1000 if is_held else report["time"]

    sent = "".join(sorted(made.stdout.splitlines(keepends=True), key=delivery_time))
    quakes = standing_quakes("valley.csv", sent, run("replay valley.csv --deadline 1m", sent).stdout, 4, 0.5)
    truth = read_truth(made)
    real = [{"location": location, "origin": float(origin)} for location, origin in truth]

    # Two of the real quakes are at one location, and just 136 ms apart.
    def count_at(source, among):
        return sum(count_located([quake], [source]) for quake in among)

    twice = sum(count_at(source, quakes) > count_at(source, real) for source in truth)
    print(f"located {count_located(quakes, truth)} of 300 quakes after an outage, and {twice} stand twice")
    assert twice == 0 and count_located(quakes, truth) >= 285 and len(quakes) <= 305


def valley_by_station():
    """Each station's log follows the last one's, so the first three wait too long for a fourth."""
    made = run("swarm valley.csv --quakes 300 --gap 30s --chatterers 0")
    lines = sorted(made.stdout.splitlines(keepends=True), key=lambda line: json.loads(line)["station"])
    errors = run("replay valley.csv --deadline 1m", "".join(lines)).stderr
    assert errors.startswith("tremor: line 101: forgetting old reports from ALDER\n")
    overflow = sum(made.stdout.count(station) - 100 for station in ["ALDER", "BIRCH", "CEDAR"])
    assert int(re.search(r"0 bad, (\d+) forgotten\n", errors)[1]) >= overflow


def longest_backlog():
    """Half of the stations deliver their reports of the 10,000 quakes that have been settled."""
    with open("eight.csv", "w") as file:
        file.write("location,A,B,C,D,E,F,G,H\nhere,0,0,0,0,0,0,0,0\n")
    halves = [("ABCD", 10_100), ("EFGH", 10_000)]
    reports = [{"station": s, "time": 60 * n} for half, count in halves for n in range(count) for s in half]
    result = run("replay eight.csv --deadline 1m", "".join(json.dumps(report) + "\n" for report in reports))
    assert result.stdout.count("\n") == 10_100 and " 40000 late" in result.stderr


def valley_with_s_waves(seed):
    tables = "valley.csv --s-table valley-s.csv"
    made = run(f"swarm {tables} --quakes 300 --gap 30s --chatterers 0 --seed {seed}")
    whole = run(f"replay {tables} --deadline 1m", made.stdout)
    output = whole.stdout
    quakes = standing_quakes("valley.csv", made.stdout, output, 4, 0.5, "valley-s.csv")
    located = count_located(quakes, read_truth(made))
    print(f"located {located} of 300 quakes with S waves, and {len(quakes)} stand")
    assert located >= 295 and len(quakes) - located <= 30

    sifted = run(f"replay {tables} --deadline 1m --min-shift 100ms", made.stdout)
    assert (sifted.stdout, sifted.stderr) == (leave_out_small_moves(output, 0.1), whole.stderr)
    shown = standing_quakes("valley.csv", made.stdout, sifted.stdout, 4, 0.5, "valley-s.csv")
    for last, current in zip(shown, quakes, strict=True):
        assert (last["quake"], last["location"]) == (current["quake"], current["location"])
        assert abs(millis(last["origin"]) - millis(current["origin"])) < 100
    count, whole_count = sifted.stdout.count("\n"), output.count("\n")
    print(f"--min-shift 100ms prints {count} of its {whole_count} updates")
    assert count < whole_count / 8


def same_replays():
    write_table("dense.csv", station_count=12, side=7)
    made = run("swarm dense.csv --quakes 1000 --gap 1s")
    # Only a missed deadline may make a difference.
    results = [run("replay dense.csv --deadline 1m", made.stdout) for _ in range(3)]
    assert len({(result.stdout, result.stderr) for result in results}) == 1, "the replays differ"


def bursts_among_quakes():
    """Each burst comes in one write, and fits a false quake with three stray reports."""
    with open("line.csv", "w") as file:
        file.write("location,A,B,C,D,E\nwest,0,2,4,6,8\neast,8,6,4,2,0\n")
    quake = [(station, 2 * n) for n, station in enumerate("ABCDE")]
    burst = [("A", 10), ("B", 12), ("C", 14)] + [("D", 13 + 0.3 * n) for n in range(19)]
    sent, forgetful = "", []
    with open("updates", "w+") as output:
        command = [PROGRAM, "watch", "line.csv", "--deadline", "1m"]
        with subprocess.Popen(command, stdin=PIPE, stdout=output, stderr=PIPE, text=True) as process:
            watchdog = threading.Timer(120, process.kill)
            watchdog.daemon = True
            watchdog.start()
            for n in range(150):
                parts = enumerate([quake, quake, burst], 3 * n)
                reports = [(s, round(100 * k + t, 3)) for k, part in parts for s, t in part]
                lines = "".join(json.dumps({"station": s, "time": t}) + "\n" for s, t in reports)
                print(lines, end="", file=process.stdin, flush=True)
                sent += lines
                while "forgetting" in (complaint := process.stderr.readline()):
                    forgetful.append(complaint.split()[-1])
                assert "ignoring D" in complaint
            process.communicate()
        output.seek(0)
        quakes = standing_quakes("line.csv", sent, output.read(), 4, 0.5)
    assert process.returncode == 0
    assert sorted(forgetful) == ["A", "B", "C"], "their strays pile up, and all that D gives up was ignored"
    assert sorted(quake["origin"] for quake in quakes) == [100 * n for n in range(450) if n % 3 < 2]


def overload():
    # Searching for every report would take many minutes, so this only ends if deadlines are kept.
    write_table("large.csv", station_count=200, side=200)
    write_table("large-s.csv", station_count=200, side=200, speed=3.5)
    for s_table in [None, "large-s.csv"]:
        tables = f"large.csv --s-table {s_table}" if s_table else "large.csv"
        made = run(f"swarm {tables} --quakes 50")
        result = run(f"watch {tables} --min-stations 12 --tolerance 200ms", made.stdout)
        print(result.stderr, end="")
        standing_quakes("large.csv", made.stdout, result.stdout, 12, 0.2, s_table)
        assert re.search(r"[1-9]\d* skipped", result.stderr)


long_swarm()
copy_valley()
valley_with_an_outage()
valley_by_station()
longest_backlog()
for seed in range(1, 6):
    valley_with_s_waves(seed)
same_replays()
bursts_among_quakes()
overload()
