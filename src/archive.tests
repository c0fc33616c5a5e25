import ./samples { row_criteria, west }

test "just the last 10,000 quakes to be settled make reports late, whatever their times" {
  set_time_limit(120s)
  (count, step) = (each(10_001, 11_000), each(1, 4001, -1))
  origins = List.filled_by(count, n => 60_000 * (n * step % count))
  var archive = Archive.new()
  for origin in origins { archive.add(Source { location: west, origin }) }
  expect archive.kept.size < 11_000

  criteria = row_criteria()
  for at, origin in origins {
    report = Report { station: 4, time: origin + 8000 }
    expect archive.predicts(criteria, report) == (at >= count - 10_000)
    expect not archive.predicts(criteria, Report { ..report, time: origin + 30_000 })
  }
}
