import ./samples { east, exact, middle, row_criteria, two_wave_criteria, west }

// Appraises an estimate beside these quakes. Its reports that they don't hold are loose.
fn appraise_beside(quakes: [Estimate], estimate: Estimate) -> Appraisal? {
  var known = Catalog.new(two_wave_criteria())
  for quake in quakes { _ = known.adopt(quake, 0, none) }
  loose = estimate.reports().filter(report => not quakes.any(quake => quake.has(report)))
  Snapshot.new(known, loose, loose[0], 0).appraise(estimate)
}

test "the smallest and worst-fitting group of loose reports is still a gain" {
  estimate = Estimate { ..exact(west, 0, [0, 1, 2]), origin: 100 }
  expect appraise_beside([], estimate) == Appraisal { gain: 1, revises: none }
}

test "a group with most of a quake's reports revises it, wherever it puts the quake" {
  expect appraise_beside([exact(west, 0, [2, 3, 4])], exact(middle, 4000, [2, 3, 4, 5]))
    == Appraisal { gain: 400, revises: 1 }
}

test "a group that borrows a report from a larger quake is a new quake" {
  expect appraise_beside([exact(west, 0, [0, 1, 2, 3, 4])], exact(middle, 4000, [0, 1, 4, 5]))
    == Appraisal { gain: 301, revises: none }
}

test "a revision that drops more reports than it adds is a loss" {
  expect appraise_beside([exact(west, 0, [0, 1, 2, 3, 4])], exact(middle, 4000, [2, 3, 4, 5]))
    == Appraisal { gain: -400, revises: 1 }
}

test "an estimate can't be appraised once one of its reports has been dropped" {
  estimate = exact(east, 0, [3, 4, 5])
  loose = estimate.reports()[..2]
  expect Snapshot.new(Catalog.new(row_criteria()), loose, loose[0], 0).appraise(estimate) is none
}

test "a snapshot has just the reports that are within reach of its seed" {
  var known = Catalog.new(row_criteria())
  _ = known.adopt(exact(west, 0, [0, 1, 2]), 0, none)
  seed = Report { station: 5, time: 12_200 }
  loose = [seed, Report { station: 4, time: 22_400 }, Report { station: 3, time: 22_401 }]
  expect Snapshot.new(known, loose, seed, 0).clues.map(own => own.size) == [0, 1, 1, 0, 1, 1]
}

test "an S report weighs as much as a P report that fits as well" {
  grown = each(exact(west, 0, [0, 1, 2, 3]), exact(west, 0, [0, 1, 2], [3]))
  expect appraise_beside([exact(west, 0, [0, 1, 2])], grown) == Appraisal { gain: 400, revises: 1 }
}

test "it takes over half of both waves' reports to revise a quake" {
  taker = exact(middle, 4000, [2, 3, 4, 5])
  expect appraise_beside([exact(west, 0, [2, 3, 4], [1, 2])], taker)?.revises == 1
  expect appraise_beside([exact(west, 0, [2, 3, 4], [1, 2, 3])], taker)
    == Appraisal { gain: -800, revises: none }
}

test "taking a P report can cost a whole quake, and taking an S report can't" {
  quake = exact(west, 0, [0, 1, 2], [2, 3, 4])
  expect appraise_beside([quake], exact(middle, 4000, [2, 3, 4, 5]))?.gain == 701 - 1501
  expect appraise_beside([quake], exact(middle, 7000, [2, 3, 4, 5]))?.gain == 701 - 400
}

test "with an S table, a snapshot's reach goes by the longest S time" {
  loose = [0, 14_200, 14_201].map(time => Report { station: 0, time })
  expect Snapshot.new(Catalog.new(two_wave_criteria()), loose, loose[0], 0).clues[0].size == 2
}
