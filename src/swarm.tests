import ./samples { row_criteria }

test "a swarm has its quakes, its chatter, and most of its stations' reports in order" (seed: u8) {
  times = row_criteria().times
  plan = Plan { seed, quake_count: 20, mean_gap: 2000, jitter: 100, chatterer_count: 2 }
  var swarm = Swarm.new(times, plan), quakes = List<TrueQuake>(), reports = List<Report>()
  while swarm.next() is some(event) {
    match event {
      :quake(quake) => quakes.push(quake)
      :report(report) => reports.push(report)
    }
  }

  expect quakes.size == 20 and reports.map(report => report.time).is_sorted()
  for station in 0..5 {
    own = reports.filter(report => report.station == station)
    felt = quakes.count(quake => {
      predicted = quake.origin + (times.travel_time(quake.location, station) else panic("in range"))
      own.any(report => (report.time - predicted).abs() <= 100)
    })

    expect felt >= 12 and (own.size > 50) == swarm.chatterers.has(station)
  }
}
