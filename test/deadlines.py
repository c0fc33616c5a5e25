#!/usr/bin/env python3
"""Times the built program while its searches are really computing, which no simulation can."""
import json
import os
import subprocess
import threading
import time

PROGRAM = os.environ["PROGRAM"]

# How many seconds late a busy machine may make the program.
SLACK = 1.0


class Worker:
    """Runs `watch` on a table whose locations all fit alike, so that a search can skip none."""

    def __init__(self, station_count, location_count, deadline, options):
        with open("flat.csv", "w") as file:
            print("location", *(f"S{n}" for n in range(station_count)), sep=",", file=file)
            file.writelines(f"L{n}{',0' * station_count}\n" for n in range(location_count))

        self.deadline = deadline
        command = f"watch flat.csv --deadline {deadline}s --chatter-limit 100 {options}"
        pipe = subprocess.PIPE
        self.process = subprocess.Popen([PROGRAM, *command.split()], stdin=pipe, stdout=pipe, stderr=pipe, text=True)
        self.watchdog = threading.Timer(120, self.process.kill)
        self.watchdog.daemon = True
        self.watchdog.start()

    def send(self, reports):
        """Returns once they've been read, which shows in the complaint about a bad line after them."""
        lines = [json.dumps({"station": f"S{station}", "time": seconds}) for station, seconds in reports]
        print(*lines, "bad", sep="\n", file=self.process.stdin, flush=True)
        complaint = self.process.stderr.readline()
        assert complaint.startswith("tremor: line") and "chatters" not in complaint, complaint

    def finish(self, last_reports):
        """Checks that everything ends by these reports' deadline. Returns the updates and totals."""
        self.send(last_reports)
        read = time.monotonic()
        self.process.stdin.close()
        updates = [json.loads(line) for line in self.process.stdout]
        totals = self.process.stderr.read().splitlines()[-1]
        ended = time.monotonic()
        assert self.process.wait() == 1
        print(f"ended {ended - read:.2f} s after the last report, with a deadline of {self.deadline} s; {totals}")
        assert ended <= read + self.deadline + SLACK
        return updates, totals


def one_long_search(station_count, reports_each, location_count, deadline):
    """Only the last station's report makes a search worthwhile, and that has all the rest to try."""
    worker = Worker(station_count, location_count, deadline, f"--min-stations {station_count} --tolerance 1m")
    last = station_count - 1
    worker.send((station, n * 37 % reports_each + station / 1000) for station in range(last) for n in range(reports_each))
    time.sleep(deadline + SLACK)
    sent = time.monotonic()
    ending = worker.finish([(last, reports_each / 2)])
    assert time.monotonic() >= sent + deadline
    return ending


def many_short_passes():
    """The whole search would take about ten seconds. Its best so far comes at the deadline."""
    updates, totals = one_long_search(station_count=50, reports_each=20, location_count=150_000, deadline=1)
    assert totals.startswith("searches: 0 outdated, 1 cut short")
    assert [(update["status"], len(update["reports"])) for update in updates] == [("early", 50)]


def one_long_pass():
    """The search has just one pass, of about a second, which has to be dropped partway."""
    updates, totals = one_long_search(station_count=250, reports_each=100, location_count=256, deadline=0.2)
    assert totals.startswith("searches: 0 outdated, 1 cut short") and updates == []


def backlog_of_hopeless_reports():
    """The reports that pile up behind slow searches are too far apart to be worth one themselves."""
    worker = Worker(200, 1, 1, "--min-stations 200 --drag 1h")
    worker.send((station, 0) for station in range(200))
    updates, _ = worker.finish((n % 200, 100 * n) for n in range(200, 20_000))
    assert updates == []


def warning_behind_a_backlog():
    """The backlog's deadlines are later than the slow search's, whose best so far mustn't wait."""
    worker = Worker(200, 300, 4, "--min-stations 200 --drag 3s --searches 1")
    worker.send((station, 0) for station in range(200))
    read = time.monotonic()
    backlog = threading.Timer(2.5, worker.send, [((n % 200, 100 * n) for n in range(200, 20_000))])
    backlog.start()
    assert json.loads(worker.process.stdout.readline())["evidence"] == 200
    waited = time.monotonic() - read
    print(f"warned {waited:.2f} s after the reports, with a deadline of {worker.deadline} s")
    assert waited <= worker.deadline + SLACK
    backlog.join()
    worker.finish([])


many_short_passes()
one_long_pass()
backlog_of_hopeless_reports()
warning_behind_a_backlog()
