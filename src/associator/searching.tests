import random
import ../samples { east, exact, middle, row_criteria, west }
import ../search

fn found(estimate: Estimate) -> Outcome { Outcome { estimate, is_complete: true } }

// Returns an associator with a slow search, due at 1 s, whose result has been overtaken.
fn with_overtaken_search() -> (Associator, Assignment) {
  var associator = on_the_row()

  // C, D and E fit the west and the middle alike. A would settle it for the west.
  associator.play(exact(middle, 4000, [2, 3, 4]).reports())
  _ = associator.hear(Report { station: 0, time: 0 }, 0s)
  slow = associator.start(0s)

  // F's report for the middle fits less well, so only its being newer protects it.
  associator.play([Report { station: 5, time: 10_090 }], 600ms)
  expect associator.outline() == ["1.1 west CDE", "1.2 middle CDEF"]
  (associator, slow)
}

test "an early estimate comes as soon as enough stations agree, and then its revisions" {
  var associator = on_the_row()
  reports = exact(west, 0, [0, 1, 2, 3, 4]).reports()
  associator.play(reports[..2])
  expect associator.outline() == []
  associator.play(reports[2..])
  expect associator.outline() == ["1.1 west ABC", "1.2 west ABCD", "1.3 west ABCDE"]
  expect associator.is_idle()
}

test "quakes that overlap are kept apart" {
  var associator = on_the_row()
  quakes = [exact(west, 0, [0, 1, 2, 3, 4]), exact(east, 500, [0, 1, 2, 3, 4, 5])]
  associator.play(quakes.flat_map(quake => quake.reports()).sorted_by(report => report.time))
  expect associator.known.quakes.map((_, quake) => quake.estimate) == quakes
}

test "a stray report doesn't split a quake in two" {
  var associator = in_a_ring()
  real = List.filled_by(29, station => Report { station, time: 0 })
  associator.play(real[..20] + [Report { station: 29, time: 900 }] + real[20..])
  expect associator.known.quakes.map((_, quake) => quake.estimate.onsets.size) == [29]
}

test "a stray that's searched first doesn't keep the reports that are waiting to join a quake" {
  var associator = in_a_ring()
  real = List.filled_by(29, station => Report { station, time: 0 })
  associator.play(real[..23])
  associator.play_backlog([Report { station: 29, time: 900 }] + real[23..])
  expect associator.known.quakes.map((_, quake) => quake.estimate.onsets.size) == [29]
}

test "an early stray and a late one don't each take half of a quake's backlog" {
  times: List<Time> = [
    95, -71, -79, 95, -85, -41, -54, -50, -77, 19, -96, 25, -85, -28, 77, 55, 3, 86, 48, -27, 65,
    83,
  ]
  real = List.filled_by(times.size, station => Report { station, time: times[station] })
  var associator = in_a_ring()
  associator.play_backlog(
    [Report { station: 29, time: 990 }, Report { station: 28, time: -1025 }] + real
  )
  expect associator.known.quakes.map((_, quake) => quake.estimate.onsets.size) == [22]
}

test "strays that are searched first leave one quake, however they divide its reports" (seed: u32) {
  var rng = random.new(seed), associator = in_a_ring()
  real = List.filled_by(rng.between(12, 28), station => {
    Report { station, time: rng.between(-100, 100) }
  })

  // Each is in reach of just some of the real reports.
  late = Report { station: 28, time: rng.between(900, 1100) }
  early = Report { station: 29, time: rng.between(-1100, -900) }
  associator.play_backlog([late, early] + real)
  expect associator.known.quakes.size == 1 and real.all(report => associator.known.holds(report))
}

test "one quake ends up with all of its reports, whatever strays come" (seed: u32) {
  var rng = random.new(seed), associator = in_a_ring()
  real = List.filled_by(rng.between(12, 28), station => {
    Report { station, time: rng.between(-100, 100) }
  })

  var coming = real + [28, 29].map(station => Report { station, time: rng.between(-1200, 1200) })
  rng.shuffle(edit coming)
  for backlog in coming.chunks(each(1, 3, 6, 10, 30)) { associator.play_backlog(backlog) }
  expect associator.known.quakes.size == 1 and real.all(report => associator.known.holds(report))
}

test "a quake is withdrawn once other quakes explain its reports better" {
  var associator = on_the_row()

  // A, B and F happen to fit a quake in the middle, until more reports of the real ones come.
  associator.play(exact(middle, 0, [0, 1, 5]).reports())
  associator.play(exact(east, 6000, [2, 3, 4]).reports())
  expect associator.outline() == ["1.1 middle ABF", "1.2 withdrawn", "2.1 east CDEF"]
  expect associator.senders.loose_reports() == exact(middle, 0, [0, 1]).reports()
}

test "a lone quake ends up with both waves, in any order and at any pace" (seed: u32) {
  var rng = random.new(seed), associator = on_the_row(has_s_times: true)
  quake = exact(rng.below(3), 0, [0, 1, 2, 3, 4], [1, 3, 4])
  var coming = quake.reports()
  rng.shuffle(edit coming)
  for backlog in coming.chunks(rng.between(1, 8)) { associator.play_backlog(backlog) }
  expect associator.known.quakes.map((_, each) => each.estimate) == [quake]
}

test "a search that newer evidence has canceled publishes nothing" {
  var associator = on_the_row()
  reports = exact(west, 0, [0, 1, 2, 3]).reports()
  associator.play(reports[..2])
  _ = associator.hear(reports[2], 0s)
  canceled = associator.start(0s)
  _ = associator.hear(reports[3], 100ms)
  expect not associator.is_wanted(canceled.id)

  associator.complete(canceled, 200ms)
  expect associator.outline() == []
  associator.complete(associator.start(200ms), 200ms)
  expect associator.outline() == ["1.1 west ABCD"] and associator.is_idle()
}

test "a slow search doesn't overwrite a newer estimate, and tries again instead" {
  (start, slow) = with_overtaken_search()
  var associator = start
  associator.complete(slow, 700ms)
  expect associator.outline() == [] and associator.totals.outdated == 1
  expect associator.start(700ms).snapshot.evidence == 5
}

test "a retry keeps its deadline, and publishes with the newer evidence" {
  (start, slow) = with_overtaken_search()
  var associator = start
  associator.complete(slow, 700ms)
  retry = associator.start(999ms)
  expect retry.deadline == 1s
  associator.complete(retry, 1s)
  expect associator.outbox.map(update => update.evidence) == [5]
  expect associator.outline() == ["1.3 west ACDE"]
}

test "a search that's overtaken at its deadline isn't tried again" {
  (start, slow) = with_overtaken_search()
  var associator = start
  associator.complete(slow, 1s)
  expect associator.start_search(1s) is none and associator.is_idle()
}

test "a search with no time to try again warns once, if enough of what it found is left" (
  seed: u32,
) {
  var rng = random.new(seed), associator = in_a_ring()
  real =
    List.filled_by(rng.between(4, 12), station => Report { station, time: rng.between(-100, 100) })
  associator.hear_backlog(real[1..])
  associator.hear_backlog(real[..1], 1s)
  slow = associator.start(1s)

  // Meanwhile its other reports may be ignored, or go to newer quakes.
  var left = copy real[..1], spare: Station = 12
  for report in real[1..] {
    match rng.below(4) {
      0 => for n in 1..=20 {
        _ = associator.hear(Report { ..report, time: 5000 + n }, 1600ms)
      }
      1 if spare < 30 => {
        others = List.filled_by(3, n => Report { station: spare + n, time: 850 })
        spare += 3
        associator.hear_backlog(others, 1600ms)
        onsets = Map.of(others + [report], each => (each.station, each.time))
        _ = associator.known.adopt(
          Estimate { location: 0, origin: 400, onsets },
          associator.evidence,
          none,
        )
        for taken in others + [report] { associator.senders.remove(taken) }
      }
      else => left.push(report)
    }
  }

  associator.complete(slow, 2s)
  warnings = associator.take_updates().filter_map(update => update.estimate)
  expect warnings.map(estimate => Set.of(estimate.reports()))
    == if left.size >= 4 { [Set.of(left)] } else { [] }
}

test "what's left of an overtaken search isn't announced if its quake has been" {
  var associator = in_a_ring()
  real = List.filled_by(9, station => Report { station, time: 0 })
  associator.hear_backlog(real[..8])
  slow = associator.start(0s)
  associator.hear_backlog(real[8..], 600ms)
  onsets = Map.of(real[5..], report => (report.station, report.time))
  associator.finish_search(
    associator.start(600ms),
    found(Estimate { location: 0, origin: 0, onsets }),
    700ms,
  )
  associator.complete(slow, 1s)
  expect associator.take_updates().size == 1 and associator.totals.outdated == 1
}

test "what's left of an overtaken search is announced if it found just half of a newer quake" {
  var associator = in_a_ring()
  real = List.filled_by(10, station => Report { station, time: 0 })
  associator.hear_backlog(real[..8])
  slow = associator.start(0s)
  associator.hear_backlog(real[8..], 600ms)
  onsets = Map.of(real[6..], report => (report.station, report.time))
  newer = Estimate { location: 0, origin: 0, onsets }
  associator.finish_search(associator.start(600ms), found(newer), 700ms)
  associator.complete(slow, 1s)
  warnings = associator.take_updates().filter_map(update => update.estimate)
  expect warnings.map(estimate => estimate.onsets.keys()) == [[6, 7, 8, 9], [0, 1, 2, 3, 4, 5]]
}

test "an estimate is refused if it has a report that came after its search began" {
  var associator = on_the_row()
  estimate = exact(west, 0, [0, 1, 2, 3])
  associator.play(estimate.reports()[..2])
  _ = associator.hear(estimate.reports()[2], 0s)
  slow = associator.start(0s)
  _ = associator.hear(estimate.reports()[3], 600ms)
  associator.finish_search(slow, found(estimate), 700ms)
  expect associator.outline() == [] and associator.totals.outdated == 1
}

test "a slow search doesn't bring back a quake that newer evidence has withdrawn" {
  var associator = on_the_row()
  associator.play(exact(west, 0, [0, 1]).reports() + from_c([3000, 4000]))
  _ = associator.hear(Report { station: 3, time: 6000 }, 0s)
  slow = associator.start(0s)
  for report in from_c(List.filled_by(12, n => Time(5000 + n))) {
    _ = associator.hear(report, 600ms)
  }

  expect associator.outline() == ["1.1 west ABC", "1.2 withdrawn"]

  // It takes a search that knows of the withdrawal.
  associator.finish_search(slow, found(exact(west, 0, [0, 1, 3])), 700ms)
  expect associator.outline() == []
  associator.complete(associator.start(700ms), 700ms)
  expect associator.outbox.map(update => update.evidence) == [17]
  expect associator.outline() == ["2.1 west ABD"]
}

test "a search that doesn't start by its deadline is skipped, but its report still counts" {
  var associator = on_the_row()
  reports = exact(west, 0, [0, 1, 2, 3]).reports()
  for report in reports[..3] { _ = associator.hear(report, 0s) }
  expect associator.start_search(1s) is none and associator.totals.skipped == 3
  associator.play(reports[3..], 2s)
  expect associator.outline() == ["1.1 west ABCD"]
}

test "with time to spare, no quake is left unannounced, however the searches overlap" (seed: u32) {
  has_s_times = each(false, true)
  var rng = random.new(seed)
  coming = tangle(edit rng, has_s_times)
  var race = Race { associator: on_the_row(has_s_times), steps: [:hear, :start, :finish], coming }
  while race.has_work() {
    _ = race.associator.judge_bursts(0s)
    _ = race.step(edit rng)
  }

  loose = race.associator.senders.loose_reports()
  for report in loose {
    expect search.run_pass(Snapshot.new(Catalog.new(row_criteria()), loose, report, 0), 0) is none
  }
}
