import ./catalog { Catalog }
import ./estimates { Report }
import ./samples { east, exact, row_criteria, west }

// Returns an estimate in the west, whose reports are the same wherever its origin is.
fn at_origin(origin: Int) -> Estimate { Estimate { ..exact(west, 0, [0, 1, 2]), origin } }

// Sifts one quake's updates, and returns the numbers of those that are printed.
fn printed_numbers(min_shift: MinShift, estimates: [Estimate?]) -> List<Int> {
  updates = List.filled_by(estimates.size, at => {
    Update { quake: 1, number: at + 1, evidence: 9, estimate: estimates[at] }
  })

  var sieve = Sieve.new(min_shift)
  sieve.sift(updates, Map()).map(update => update.number)
}

test "a move of the shift is printed and a smaller one isn't, in either direction" {
  (min_shift, smallest_printed) = each((100ms, 100), (1ms, 1), (1500us, 2), (24h, 86_400_000))
  sign = each(1, -1)
  origins = [0, sign * (smallest_printed - 1), sign * smallest_printed]
  expect printed_numbers(min_shift, origins.map(origin => some(at_origin(origin)))) == [1, 3]
}

test "small moves add up, from the last update that was printed" {
  origins = [0, 60, -60, 60, 120, 180, 21, 20]
  expect printed_numbers(100ms, origins.map(origin => some(at_origin(origin)))) == [1, 5, 8]
}

test "a change of location and a withdrawal are printed under any shift" {
  moved = Estimate { ..at_origin(0), location: east }
  expect printed_numbers(24h, [at_origin(0), moved, at_origin(0), at_origin(1), none])
    == [1, 2, 3, 5]
}

test "a revision that gives up a printed report of either wave is printed" {
  first = exact(west, 0, [0, 1, 2, 3], [1, 2])
  second = each(
    exact(west, 0, [0, 1, 2], [1, 2]),
    exact(west, 0, [0, 1, 2, 3], [1]),
    exact(west, 0, [0, 1, 2, 4], [1, 2, 3]),
    exact(west, 1, [0, 1, 2, 3], [1, 2]),
  )
  expect printed_numbers(24h, [first, second]) == [1, 2]
}

test "a revision that gives up a report which was never printed is left out" {
  first = exact(west, 0, [0, 1, 2])
  expect printed_numbers(1ms, [first, exact(west, 0, [0, 1, 2, 3], [1]), first]) == [1]
}

test "a revision in which a report only changes its wave is left out" {
  first = exact(west, 0, [0, 1, 2])
  var second = copy first
  second.s_onsets[0] = first.onsets[0]
  second.onsets[0] = -50
  expect printed_numbers(1ms, [first, second]) == [1]
}

test "a sieve drops settled quakes, but only once their last revisions have been sifted" {
  batch_size = each(1, 7, 250)
  var catalog = Catalog.new(row_criteria()), sieve = Sieve.new(100ms), updates = List<Update>()
  for id in 1..=500 {
    updates += catalog.adopt(exact(west, 60_000 * id, [0, 1, 2]), 9, none)
    if id > 99 {
      updates += catalog.adopt(exact(west, 60_000 * (id - 99), [0, 1, 2, 3]), 9, id - 99)
    }

    catalog.settle_old_quakes()
    if id % batch_size == 0 {
      kept = sieve.sift(replace(edit updates, []), catalog.quakes)
      expect kept.map(update => update.number) == List.filled(batch_size, 1)
      expect sieve.shown.keys().sorted() == catalog.quakes.keys().sorted()
    }
  }
}
