fn with_moments(times: [Time]) -> Settled {
  var settled = Settled.new()
  for time in times { settled.add(0, Stretch { from: time, to: time }) }
  settled
}

fn at(time: Time) -> Report { Report { station: 0, time } }

test "a stretch covers both of its ends, at its own station alone" {
  var settled = Settled.new()
  settled.add(0, Stretch { from: 10, to: 20 })
  expect [9, 10, 20, 21].map(time => settled.covers(at(Time(time)))) == [false, true, true, false]
  expect not settled.covers(Report { station: 1, time: 15 })
}

test "joining stretches leaves the gap before a wrong clock's times open" {
  near = List.filled_by(50, n => Time(5000 * n))
  ahead = near.map(time => Time(time + 3_600_000))
  times = each(near + ahead, ahead + near, (near + ahead).reversed())
  settled = with_moments(times)
  expect times.all(time => settled.covers(at(time)))
  expect settled.stretches[0].size == 16
  expect not [-1, 245_001, 3_599_999, 3_845_001].any(time => settled.covers(at(Time(time))))
}
