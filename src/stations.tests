// Each of two stations may have two unexplained reports within 10 s.
fn two_stations() -> Stations {
  Stations.new(2, ChatterLimit { max_reports: 2, window: 10_000 })
}

fn at(time: Time) -> Report { Report { station: 0, time } }

// Returns the times that are loose after the first station has sent these.
fn loose_after(times: [Time]) -> List<Time> {
  var stations = two_stations()
  for time in times { _ = stations.hear(at(time), 0) }
  stations.loose_reports().map(report => report.time)
}

test "a report that's one too many is ignored, along with those near it" {
  expect loose_after([0, 5000, 10_000]) == [0, 5000, 10_000]
  expect loose_after([0, 5000, 9999]) == []
  expect loose_after([-60_000, 0, 5000, 9999]) == [-60_000]
}

// They're coarse, so that reports are often exactly a window apart.
type Tick = Int where 0 <= it <= 16

// Returns the times that share any 10 s with the last of them and with two others.
fn model_chatter(times: [Time]) -> Set<Time> {
  var chatter = Set<Time>()
  for from in -10_000..=40_000 by 500 {
    inside = times.filter(time => from <= time < from + 10_000)
    if inside.has(times[times.size - 1]) and inside.size > 2 { chatter.extend(inside) }
  }

  chatter
}

test "just the reports in an overfull window are chatter, in any order" (ticks: List<Tick>) {
  times = Set.of(ticks.map(tick => Time(2500 * tick))).keys()
  var stations = two_stations(), ignored = Set<Time>()
  for count in 1..=times.size {
    expected = model_chatter(times[..count])
    verdict = stations.hear(at(times[count - 1]), 0).verdict
    chatter = if verdict is :chatter(found) { some(found) } else { none }
    expect chatter?.from == expected.keys().min() and chatter?.to == expected.keys().max()

    ignored.add_all(expected)
    expect stations.loose_reports().map(report => report.time)
      == times[..count].filter(time => not ignored.has(time))
  }
}

test "a report that's judged again takes along just those in an overfull window" (
  ticks: List<Tick>,
) {
  times = Set.of(ticks.map(tick => Time(2500 * tick))).keys()
  last = times.last() else return
  var stations = two_stations()
  for time in times {
    expect stations.hear(at(time), 0, unsearched: times).verdict is :accepted
    stations.note_unexplained(at(time))
  }

  expected = model_chatter(times)
  chatter = stations.judge_again(at(last))
  expect chatter?.from == expected.keys().min() and chatter?.to == expected.keys().max()
  expect stations.loose_reports().map(report => report.time)
    == times.filter(time => not expected.has(time))
}

test "a station is ignored for as long as it chatters, and no longer" {
  chatter = List.filled_by(500, n => Time(1000 * n))
  expect loose_after(chatter) == []
  expect loose_after(chatter + [508_000]) == [508_000]
}

test "chatter is new once, and doesn't silence another station" {
  var stations = two_stations()
  other = Report { station: 1, time: 1 }
  for report in [at(0), other, at(2)] { expect stations.hear(report, 0).verdict is :accepted }
  expect stations.hear(at(1), 0).verdict == :chatter(Chatter { from: 0, to: 2, is_new: true })
  expect stations.hear(at(3), 0).verdict == :chatter(Chatter { from: 0, to: 3, is_new: false })
  expect stations.loose_reports() == [other]
}

test "reports that quakes take don't count toward the chatter limit" {
  var stations = two_stations()
  for time in 0..50 {
    expect stations.hear(at(time), 0).verdict is :accepted
    stations.remove(at(time))
  }

  stations.put_back(at(7), 0)
  expect stations.loose_reports() == [at(7)]
}

test "times far in the future neither hide chatter nor silence a station" {
  future = 999_000_000_000_000
  expect loose_after([0, future, 1, future + 60_000, 2]) == [future, future + 60_000]
  expect loose_after([future, future + 1, future + 2, 0]) == [0]
}

test "only a station's latest reports are remembered" {
  times = List.filled_by(150, n => Time(60_000 * n))
  expect loose_after(times) == times[50..]
}

test "the report that makes room is forgotten unless it's ignored, even by the one that's new" {
  (last, is_loose) = each(([-60_000, -120_000], true), ([60_001, 60_002], true), ([1, 2], false))
  var stations = two_stations()
  times = List.filled_by(99, n => 60_000 * n) + last
  for time in times[..100] { expect stations.hear(at(time), 0).forgotten is none }
  expect stations.hear(at(times[100]), 0).forgotten == if is_loose { some(at(0)) } else { none }
}

test "a report that's put back pushes out none, and a new one pushes out just one" {
  var stations = two_stations()
  times = List.filled_by(103, n => Time(60_000 * n))
  for time in times[..100] { _ = stations.hear(at(time), 0) }
  for time in times[100..102] { stations.put_back(at(time), 0) }
  expect stations.loose_reports().map(report => report.time) == times[..102]
  _ = stations.hear(at(times[102]), 0)
  expect stations.loose_reports().map(report => report.time) == times[1..]
}
