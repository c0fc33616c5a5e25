import random

fn with_moments(times: [Time]) -> Stretches {
  var stretches = Stretches.new()
  for time in times { stretches.add(0, time, time) }
  stretches
}

fn at(time: Time) -> Report { Report { station: 0, time } }

test "a stretch covers both of its ends, at its own station alone" {
  // The two nearest of these 17 are joined.
  stretches = with_moments([10, 20] + List.filled_by(15, n => Time(1000 * (n + 1))))
  expect [9, 10, 20, 21].map(time => stretches.covers(at(Time(time)))) == [false, true, true, false]
  expect not stretches.covers(Report { station: 1, time: 15 })
}

test "up to 16 reports cover no other time, however often they're added" {
  times = List.filled_by(16, n => Time(10 * n))
  stretches = with_moments(times + times)
  for time in -10..170 { expect stretches.covers(at(time)) == times.has(time) }
}

test "joining stretches leaves the gap before a wrong clock's times open" {
  near = List.filled_by(50, n => Time(5000 * n))
  ahead = near.map(time => Time(time + 3_600_000))
  times = each(near + ahead, ahead + near, (near + ahead).reversed())
  stretches = with_moments(times)
  expect times.all(time => stretches.covers(at(time)))
  expect stretches.by_station[0].size == 16
  expect not [-1, 245_001, 3_599_999, 3_845_001].any(time => stretches.covers(at(Time(time))))
}

// A slow model, which fills in the moments that are covered. They're half a millisecond apart, so
// that there's a gap between any two stretches that don't overlap.
fn paint(edit covered: [Bool], from: Int, to: Int) {
  for moment in 2 * from..=2 * to { covered[moment] = true }
  var gaps = List<(Int, Int)>(), last: Int? = none
  for moment, is_covered in covered {
    if not is_covered { continue }
    if last is some(before) and before < moment - 1 { gaps.push((before, moment)) }
    last = moment
  }

  if gaps.size >= 16 and gaps.min_by(gap => gap.1 - gap.0) is some((start, end)) {
    for moment in start..end { covered[moment] = true }
  }
}

test "stretches that overlap are one, and beyond 16 the two nearest are joined" (seed: u32) {
  var rng = random.new(seed), stretches = Stretches.new(), covered = List.filled(600, false)
  for _ in 0..rng.below(60) {
    from = rng.below(270)
    to = from + rng.below(if rng.chance(0.1) { 30 } else { 4 })
    stretches.add(0, from, to)
    paint(edit covered, from, to)
  }

  for time in 0..300 { expect stretches.covers(at(time)) == covered[2 * time] }
}
