import ./samples { row_criteria }

fn from(station: Station) -> Report { Report { station, time: 0 } }

// Returns a schedule with limits of 1 s and three jobs, and a job from each of these stations 1 ms
// apart.
fn with_jobs(stations: [Station]) -> Schedule {
  var schedule = Schedule.new(1s, 3)
  for at, station in stations { schedule.add(Report { station, time: Int(at) }, 1ms * at) }
  schedule
}

fn Schedule.start(edit self) -> SearchId { @start_next()?.search else panic("a job is waiting") }

fn Schedule.start_all(edit self) -> List<Station> {
  var started = List<Station>()
  while @start_next() is some(job) { started.push(job.seed.station) }
  started
}

test "the newest job goes first, unless its station has more jobs than another" {
  var schedule = with_jobs([0, 1, 2, 5, 5, 5])
  expect schedule.start_all() == [2, 1, 0, 5, 5, 5]
}

test "jobs go in the same order whether or not the clock moves" {
  var schedule = with_jobs([0, 1, 2])
  _ = schedule.start()
  now = each(2ms, 3ms)
  for station in [3, 4] { schedule.add(from(station), now) }
  expect schedule.start_all() == [3, 4, 1, 0]
}

test "newer evidence restarts a search once, ahead of newer jobs and with its own deadline" {
  var schedule = with_jobs([0])
  first = schedule.start()
  expect schedule.cancel_outdated(row_criteria(), from(1), 10ms) == 1
  schedule.add(from(1), 10ms)
  expect not schedule.is_running(first) and schedule.finish(first) is none

  second = schedule.start()
  expect schedule.cancel_outdated(row_criteria(), from(2), 20ms) == 0
  expect schedule.finish(second)?.deadline == 1010ms
}

test "a restart keeps its turn, unless its station has more jobs than the limit" {
  (more, is_retry) = (each(0..=4), each(false, true))
  var schedule = with_jobs([0])
  search = schedule.start()
  if is_retry {
    schedule.retry(schedule.finish(search) else panic("it was running"))
  } else {
    expect schedule.cancel_outdated(row_criteria(), from(1), 10ms) == 1
  }

  schedule.add(from(1), 10ms)
  for time in 1..=more { schedule.add(Report { station: 0, time }, 10ms) }
  expect schedule.start_next()?.seed == from(if more < 3 { 0 } else { 1 })
}

test "a restart that lost its turn in a flood doesn't take that of one that was just canceled" {
  var schedule = with_jobs([0, 0, 0, 0])
  _ = schedule.start()
  _ = schedule.cancel_outdated(row_criteria(), from(1), 400ms)
  schedule.add(from(1), 900ms)
  expect schedule.start_next()?.seed == from(1)

  expect schedule.cancel_outdated(row_criteria(), Report { station: 1, time: 1 }, 1100ms) == 1
  schedule.add(Report { station: 1, time: 1 }, 1100ms)
  expect schedule.drop_overdue(1100ms) == 3 and schedule.start_next()?.seed == from(1)
}

test "a search isn't canceled once half of its time is gone, or by an unrelated report" {
  var schedule = with_jobs([0])
  search = schedule.start()
  expect schedule.cancel_outdated(row_criteria(), Report { station: 1, time: 10_201 }, 0s) == 0
  expect schedule.cancel_outdated(row_criteria(), from(1), 500ms) == 0
  expect schedule.is_running(search)
}

test "a report only cancels a search if some location is felt by both their stations" {
  times = travel.parse("location,A,B,C,D\nwest,0,2,,\neast,,2,0,")
  criteria = Criteria { ..row_criteria(), times: Frozen.of(times) }
  (searched, sender) = (each(0..4), each(0..4))
  var schedule = with_jobs([searched])
  _ = schedule.start()
  cancels = [[1, 1, 0, 0], [1, 1, 1, 0], [0, 1, 1, 0], [0, 0, 0, 0]]
  expect schedule.cancel_outdated(criteria, Report { station: sender, time: 2200 }, 499ms)
    == cancels[searched][sender]
}

test "a job that waits past its deadline is dropped, and one that's running is left to end" {
  var schedule = with_jobs([0, 1, 2])
  search = schedule.start()
  expect schedule.drop_overdue(999ms) == 0 and schedule.drop_overdue(1s) == 1
  expect schedule.drop_overdue(2s) == 1 and schedule.is_running(search)
}

test "dropping a job cancels its search" {
  var schedule = with_jobs([0, 1])
  search = schedule.start()
  expect schedule.drop_where(seed => seed.station == 1) == 1
  expect not schedule.is_running(search) and schedule.start_all() == [0]
}

test "a retry isn't canceled, however much time it has left" {
  var schedule = with_jobs([0])
  first = schedule.start()
  schedule.retry(schedule.finish(first) else panic("it was running"))
  second = schedule.start()
  expect schedule.cancel_outdated(row_criteria(), from(1), 0s) == 0 and schedule.is_running(second)
}

test "a restart that's retried keeps the deadline that it was given" {
  var schedule = with_jobs([0])
  _ = schedule.start()
  expect schedule.cancel_outdated(row_criteria(), from(1), 400ms) == 1
  restart = schedule.start()
  schedule.retry(schedule.finish(restart) else panic("it was running"))
  retry = schedule.start()
  expect schedule.cancel_outdated(row_criteria(), from(2), 500ms) == 0
  expect schedule.finish(retry)?.deadline == 1400ms
}

test "a retry gets no more time" {
  var schedule = with_jobs([0])
  search = schedule.start()
  schedule.retry(schedule.finish(search) else panic("it was running"))
  expect schedule.start_next()?.deadline == 1s
}
