import random
import ./millis { Time }
import ./samples { east, exact, middle, row_criteria, two_wave_criteria, west }

// Returns a catalog with one quake, at A, B, C and D, based on four reports.
fn with_one_quake() -> Catalog {
  var catalog = Catalog.new(row_criteria())
  _ = catalog.adopt(exact(west, 0, [0, 1, 2, 3]), 4, none)
  catalog
}

// Returns each update's quake, its number, and the stations that support it.
fn outline(updates: [Update]) -> Text {
  updates
    .map(update => {
      stations = update.estimate.map(estimate => "{estimate.onsets.keys()}") else "withdrawn"
      "{update.quake}.{update.number} {stations}"
    })
    .join("; ")
}

test "each quake numbers its own updates" {
  var catalog = with_one_quake()
  expect outline(catalog.adopt(exact(west, 30_000, [0, 1, 2]), 7, none)) == "2.1 [0, 1, 2]"
  expect outline(catalog.adopt(exact(west, 0, [0, 1, 2, 3, 4]), 8, 1)) == "1.2 [0, 1, 2, 3, 4]"
}

test "too few stations can neither announce a quake nor revise one" {
  var catalog = with_one_quake()
  expect catalog.adopt(exact(west, 30_000, [0, 1]), 9, each(none, 1)) fails :not_agreed
}

// From C onward, a quake in the middle at 4 s looks just like one in the west at 0 s.
test "a quake gives up a report before another takes it" {
  var catalog = with_one_quake()
  expect outline(catalog.adopt(exact(middle, 4000, [3, 4, 5]), 6, none))
    == "1.2 [0, 1, 2]; 2.1 [3, 4, 5]"
}

test "a quake that's left with too few reports is withdrawn, and its id isn't used again" {
  var catalog = with_one_quake()
  expect outline(catalog.adopt(exact(middle, 4000, [2, 3, 4, 5]), 6, none))
    == "1.2 withdrawn; 2.1 [2, 3, 4, 5]"
  expect catalog.quakes.keys() == [2]
}

test "a slow search can neither revise a newer estimate nor take its reports" {
  var catalog = with_one_quake()
  expect catalog.adopt(exact(west, 30_000, [0, 1, 2]), 3, 1) fails :outdated
  expect catalog.adopt(exact(middle, 4000, [3, 4, 5]), 3, none) fails :outdated
}

test "a slow search may still announce a quake that touches no other" {
  var catalog = with_one_quake()
  expect outline(catalog.adopt(exact(west, 30_000, [0, 1, 2]), 3, none)) == "2.1 [0, 1, 2]"
}

fn Catalog.announce_many(edit self, count: Int, first_origin: Time) {
  for n in 0..count {
    _ = @adopt(exact(west, first_origin + 60_000 * n, [0, 1, 2]), 9, none)
    @settle_old_quakes()
  }
}

test "a quake is settled after 100 more, and its reports can't be used again" {
  var catalog = with_one_quake()
  catalog.announce_many(99, 60_000)
  expect catalog.quakes.has(1) and not catalog.is_settled_time(Report { station: 0, time: 0 })

  catalog.announce_many(1, 30_000)
  expect not catalog.quakes.has(1) and catalog.quakes.size == 100
  expect catalog.is_settled_time(Report { station: 3, time: 6000 })
  expect not [5999, 6001].any(time => catalog.is_settled_time(Report { station: 3, time }))
  expect catalog.adopt(exact(middle, 4000, [3, 4, 5]), 9, none) fails :settled_time
}

test "a quake far in the future doesn't settle the times of later reports" {
  var catalog = Catalog.new(row_criteria())
  catalog.announce_many(1, 999_000_000_000_000)
  catalog.announce_many(150, 0)
  expect catalog.quakes.size == 101
    and not catalog.is_settled_time(Report { station: 0, time: 150 * 60_000 })
}

test "stations that keep agreeing on wrong times don't settle other stations' times" {
  var catalog = Catalog.new(row_criteria())
  catalog.announce_many(150, 999_000_000_000_000)
  expect catalog.adopt(exact(east, 0, [3, 4, 5]), 9, none) succeeds
}

test "open quakes stay few when the newest come first, and the earlier ones are still heard" {
  var catalog = Catalog.new(row_criteria())
  for n in reverse 0..500 {
    catalog.announce_many(1, 60_000 * n)
    expect catalog.quakes.size == min(500 - n, 200)
  }

  expect catalog.quakes.keys().min() == 301
  for n in 200..500 {
    expect catalog.adopt(exact(west, 60_000 * n, [0, 1, 2]), 9, none) fails :settled_time
  }
}

test "open quakes stay few while some stations' clocks are far ahead of the others'" {
  var catalog = Catalog.new(row_criteria())
  for n in 0..500 {
    _ = catalog.adopt(exact(east, 60_000 * n, [3, 4, 5]), 9, none)
    catalog.announce_many(1, 999_000_000_000_000 + 60_000 * n)
    expect catalog.quakes.size <= 200
  }

  // They're heard again once their clocks are put right.
  expect catalog.adopt(exact(west, 60_000 * 500, [0, 1, 2]), 9, none) succeeds
}

test "however the clocks jump, only the times among settled quakes are settled" (seed: u32) {
  set_time_limit(120s)
  var rng = random.new(seed), catalog = Catalog.new(row_criteria()), origins = List<Time>()

  // The clocks spend a while in each of some days, going forward or backward.
  day = 24 * 60 * 60_000
  days = rng.sample(List.filled_by(12, n => Int(n) - 6), rng.between(2, 6))
  for number in days {
    run = List.filled_by(rng.between(1, 110), n => Time(number * day + 60_000 * n))
    origins.extend(if rng.chance(0.5) { run } else { run.reversed() })
  }

  for origin in origins { catalog.announce_many(1, origin) }
  open = Set.of(catalog.quakes.map((_, quake) => quake.estimate.origin))
  settled = origins.filter(origin => not open.has(origin))
  expect settled.all(time => catalog.is_settled_time(Report { station: 0, time }))
  for number in -7..7 {
    own = settled.filter(time => time.floor_div(day) == number)
    outside = [(own.min() else number * day) - 1, (own.max() else number * day) + 1]
    expect not outside.any(time => catalog.is_settled_time(Report { station: 0, time }))
  }
}

// Returns a catalog with one quake, which has P reports from A to D, and S reports from B to E.
fn with_both_waves() -> Catalog {
  var catalog = Catalog.new(two_wave_criteria())
  _ = catalog.adopt(exact(west, 0, [0, 1, 2, 3], [1, 2, 3, 4]), 8, none)
  catalog
}

test "a quake gives up an S report before another takes it as either wave" {
  var catalog = with_both_waves()
  taker = each(exact(west, 3000, [0, 1, 2]), exact(east, -3500, [3, 4, 5], [2]))
  expect catalog.adopt(taker, 9, none).map(update => update.estimate)
    == [exact(west, 0, [0, 1, 2, 3], [1, 3, 4]), taker]
}

test "a quake that's left with too few P reports is withdrawn, whatever its S reports" {
  var catalog = with_both_waves()
  expect outline(catalog.adopt(exact(middle, 4000, [2, 3, 4]), 9, none))
    == "1.2 withdrawn; 2.1 [2, 3, 4]"
}

test "a twin may have the same stations, but not for the same wave" {
  var catalog = Catalog.new(two_wave_criteria())
  _ = catalog.adopt(exact(middle, 0, [0, 1, 2], [3]), 4, none)
  seed = Report { station: 0, time: 7150 }
  expect catalog.has_twin(exact(middle, 150, [3, 4, 5], [0]), seed)
  expect not catalog.has_twin(exact(middle, 150, [3, 4, 5], [0, 3]), seed)
}

test "a twin may be twice the tolerance from the report, and no more" {
  (gap, is_twin) = each((200, true), (-200, true), (201, false), (-201, false))
  var catalog = Catalog.new(row_criteria())
  _ = catalog.adopt(exact(middle, 0, [0, 1, 2]), 3, none)
  other_half = exact(middle, gap, [3, 4, 5])
  expect catalog.has_twin(other_half, other_half.reports()[0]) == is_twin
}

test "a settled quake's reports can't be used again as either wave" {
  var catalog = with_both_waves()
  catalog.announce_many(100, 60_000)
  expect [4000, 5000, 7000].map(time => catalog.is_settled_time(Report { station: 2, time }))
    == [true, false, true]
  taker = each(exact(west, 3000, [0, 1, 2]), exact(east, -6500, [3, 4, 5], [2]))
  expect catalog.adopt(taker, 9, none) fails :settled_time
}
