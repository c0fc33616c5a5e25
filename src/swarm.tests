import ./samples { row_criteria, two_wave_criteria }

test "a swarm has its quakes, its chatter, and most of its stations' reports in order" (seed: u8) {
  times = row_criteria().times
  plan = Plan { seed, quake_count: 20, mean_gap: 2000, jitter: 100, chatterer_count: 2 }
  var swarm = Swarm.new(times, plan), quakes = List<TrueQuake>(), reports = List<Report>()
  while swarm.next() is some(event) {
    match event {
      :quake(quake) => quakes.push(quake)
      :report(report) => reports.push(report)
    }
  }

  expect quakes.size == 20 and reports.map(report => report.time).is_sorted()
  for station in 0..5 {
    own = reports.filter(report => report.station == station)
    felt = quakes.count(quake => {
      predicted = quake.origin + (times.travel_time(quake.location, station) else panic("in range"))
      own.any(report => (report.time - predicted).abs() <= 100)
    })

    expect felt >= 12 and (own.size > 50) == swarm.chatterers.has(station)
  }
}

fn events_of(times: Table, plan: Plan) -> List<Event> {
  var swarm = Swarm.new(times, plan), events = List<Event>()
  while swarm.next() is some(event) { events.push(event) }
  events
}

fn Event.as_report(self) -> Report? {
  if self is :report(report) { report } else { none }
}

// Returns the reports that S times add to a swarm, each with the latest quake, having checked that
// the rest is the same and that all are in order.
fn added_reports(plan: Plan) -> List<(TrueQuake, Report)> {
  events = events_of(two_wave_criteria().times, plan)
  expect events.filter_map(event => event.as_report()?.time).is_sorted()

  var rest = events_of(row_criteria().times, plan).reversed()
  var added = List<(TrueQuake, Report)>(), latest: TrueQuake? = none
  for event in events {
    if event is :quake(quake) { latest = quake }
    if rest.last() == event {
      _ = rest.pop()
    } else {
      added.push(
        (
          latest else panic("a quake comes first"),
          event.as_report() else panic("no quake is added"),
        )
      )
    }
  }

  expect rest.is_empty()
  added
}

test "S times add to a swarm and change nothing else, even the order of ties" (seed: u8) {
  (mean_gap, jitter) = each((1, 0), (2000, 100), (2000, 9000))
  plan = Plan { seed, quake_count: 20, mean_gap, jitter, chatterer_count: 2 }
  expect added_reports(plan).size >= 80
}

test "S reports have the same jitter and chance of a miss" {
  times = two_wave_criteria().times

  // No two of these quakes overlap.
  plan = Plan { seed: 1, quake_count: 600, mean_gap: 86_400_000, jitter: 100, chatterer_count: 0 }
  errors = added_reports(plan).map(((quake, report)) => {
    report.time
      - quake.origin
      - (times.travel_time(quake.location, report.station, :s) else panic("it's expected"))
  })

  expect errors.min() == -100 and errors.max() == 100

  // The three locations have 16 S times, so with no misses there would be about 3,200.
  expect 3000 <= errors.size <= 3080
}
