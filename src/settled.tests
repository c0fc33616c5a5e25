fn with_moments(times: [Time]) -> Settled {
  var settled = Settled.new()
  for time in times { settled.add(at(time)) }
  settled
}

fn at(time: Time) -> Report { Report { station: 0, time } }

test "a stretch covers both of its ends, at its own station alone" {
  // The two nearest of these 17 are joined.
  settled = with_moments([10, 20] + List.filled_by(15, n => Time(1000 * (n + 1))))
  expect [9, 10, 20, 21].map(time => settled.covers(at(Time(time)))) == [false, true, true, false]
  expect not settled.covers(Report { station: 1, time: 15 })
}

test "up to 16 reports make no other time late, however often they're added" {
  times = List.filled_by(16, n => Time(10 * n))
  settled = with_moments(times + times)
  for time in -10..170 { expect settled.covers(at(time)) == times.has(time) }
}

test "joining stretches leaves the gap before a wrong clock's times open" {
  near = List.filled_by(50, n => Time(5000 * n))
  ahead = near.map(time => Time(time + 3_600_000))
  times = each(near + ahead, ahead + near, (near + ahead).reversed())
  settled = with_moments(times)
  expect times.all(time => settled.covers(at(time)))
  expect settled.stretches[0].size == 16
  expect not [-1, 245_001, 3_599_999, 3_845_001].any(time => settled.covers(at(Time(time))))
}
