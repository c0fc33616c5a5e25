import ./samples { exact, row_criteria, two_wave_criteria, west }

fn is_accepted_with(station: Station, time: Time) -> Bool {
  var estimate = exact(west, 50_000, [0, 1])
  estimate.onsets[station] = time
  row_criteria().accepts(estimate)
}

test "the tolerance includes both of its edges" {
  expect is_accepted_with(2, 53_900) and is_accepted_with(2, 54_100)
  expect not is_accepted_with(2, 53_899) and not is_accepted_with(2, 54_101)
}

test "a station that reports twice counts once" { expect not is_accepted_with(1, 52_001) }

test "a station that's out of range, or isn't in the table, doesn't agree" {
  expect not is_accepted_with(5, 60_000) and not is_accepted_with(6, 62_000)
}

test "estimates share a report only if both its station and its time are the same" {
  estimate = exact(west, 0, [0, 1, 2])
  expect estimate.shares_report(exact(west, 0, [2, 3, 4]))
  expect not estimate.shares_report(exact(west, 0, [3, 4]))
  expect not estimate.shares_report(exact(west, 2000, [0, 1, 2]))
}

// A, B and C have reported the P wave of a quake in the west at 0 s.
fn is_accepted_with_s(station: Station, time: Time) -> Bool {
  var estimate = exact(west, 0, [0, 1, 2])
  estimate.s_onsets[station] = time
  two_wave_criteria().accepts(estimate)
}

test "an S report goes by its own table, and needs no P" {
  expect is_accepted_with_s(3, 10_400) and is_accepted_with_s(3, 10_600)
  expect not is_accepted_with_s(3, each(6000, 10_399, 10_601))
}

test "a station's S is later than its P" {
  expect is_accepted_with_s(0, 1) and not is_accepted_with_s(0, each(0, -1))
}

test "S reports don't count toward enough stations" {
  expect not two_wave_criteria().accepts(exact(west, 0, [0, 1], [0, 1, 2, 3, 4]))
}

test "estimates share a report even as different waves" {
  (first, second) = (exact(west, 0, [0, 1, 2], [2]), exact(west, 3000, [0, 1, 2]))
  expect first.shares_report(second) and second.shares_report(first)
}

// A's S is due just 50 ms after its P.
fn could_add(station: Station, time: Time) -> Bool {
  two_wave_criteria().could_add(exact(west, 0, [0, 1, 2], [2, 3]), Report { station, time })
}

test could_add {
  0, -10    => true
  0, 0      => false
  0, 10     => true
  1, 2010   => false
  1, 3500   => true
  2, 7010   => false
  3, 6000   => true
  3, 10_510 => false
  4, 14_000 => true
}

// The estimate has nothing from E, a P from B and an S from D.
test "a report could be added at either edge of the tolerance, as either wave" {
  (station, due) = each((4, 8000), (4, 14_000), (1, 3500), (3, 6000))
  sign = each(1, -1)
  expect could_add(station, due + sign * 100) and not could_add(station, due + sign * 101)
}

test "a report that makes way for another may be at the edge of the tolerance as its new wave" {
  (held, fits_as_s) = each((-50, true), (-51, false))
  var estimate = exact(west, 0, [1, 2])
  estimate.onsets[0] = held
  expect two_wave_criteria().could_add(estimate, Report { station: 0, time: -60 }) == fits_as_s
}
