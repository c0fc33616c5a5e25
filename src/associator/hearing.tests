import random
import ../samples { east, exact, middle, row_criteria, west }
import ../travel { Wave }

// Returns the report that an estimate predicts for each station and wave.
fn Associator.predictions(self, estimate: Estimate) -> List<Report> {
  var predicted = List<Report>()
  for station in 0..6 {
    for wave in Wave.all {
      travel_time =
        @known.criteria.times.travel_time(estimate.location, station, wave) else continue
      predicted.push(Report { station, time: estimate.origin + travel_time })
    }
  }

  predicted
}

test "reports that are sent twice don't make a second quake" {
  var associator = on_the_row()
  reports = exact(west, 0, [0, 1, 2]).reports()
  associator.play(reports[..2] + reports + reports)
  expect associator.outline() == ["1.1 west ABC"]
  expect associator.totals == Totals { accepted: 3, repeated: 5 }
}

test "a chattering station doesn't count toward a quake" {
  var associator = on_the_row()
  chatter = List.filled_by(100, n => Report { station: 2, time: 100 * n })
  associator.play(chatter[..3])
  expect associator.hear(chatter[3], 0s).begins_chatter()
  expect associator.hear(chatter[4], 0s).continues_chatter()
  expect associator.is_idle()

  associator.play(chatter[5..] + exact(west, 0, [0, 1, 3, 4]).reports())
  expect associator.outline() == ["1.1 west ABD", "1.2 west ABDE"]
}

test "a report that comes out of order doesn't make chatter of those on either side of it" {
  var associator = on_the_row()

  // No 10 s have more than three of C's reports, which is its limit.
  associator.play(from_c([-5500, -5000, 13_000]) + exact(west, 0, [0, 1, 2]).reports())
  expect associator.outline() == ["1.1 west ABC"] and associator.totals.chatter == 0
}

test "a report that's waiting for a search doesn't excuse those that have had one" {
  var associator = on_the_row()
  associator.play(exact(west, 0, [0, 1]).reports() + from_c([2500, 3000, 3500]))
  _ = associator.hear(Report { station: 2, time: 500_000 }, 0s)
  associator.play(from_c([4000]))
  expect associator.outline() == [] and associator.totals.chatter == 1
}

test "a flood is chatter at four times the limit, even before it has been searched" {
  var associator = on_the_row()
  flood = from_c(List.filled_by(13, n => Time(n)))
  expect flood.map(report => associator.hear(report, 0s).begins_chatter()).find(true) == 12
  expect associator.searches.jobs.is_empty()
  expect associator.catch_up() == [] and associator.is_idle()
}

test "a flood is caught before it overruns its station's memory, whatever the limit" {
  (limit, is_searched) = (each(1..=100), each(true, false))
  var associator = Associator.new(Settings {
    criteria: row_criteria(),
    chatter_limit: ChatterLimit { max_reports: limit, window: 10_000 },
    time_limit: 1s,
  })

  for report in from_c(List.filled_by(110, n => Time(n))) {
    if is_searched { associator.play([report]) } else { _ = associator.hear(report, 0s) }
  }

  expect associator.totals.accepted == if is_searched { limit } else { min(4 * limit, 100) }
  expect associator.senders.loose_reports() == [] and associator.searches.jobs.is_empty()
  expect associator.catch_up() == [] and associator.is_idle()
}

test "a time that chatter has covered never raises a warning, however it was noticed" (seed: u32) {
  set_time_limit(120s)
  var rng = random.new(seed), associator = on_the_row()
  var bursts = List.filled_by(rng.between(1, 20), n => {
    burst(100_000 * n + rng.below(50_000), rng.between(4, 14))
  })

  // A backlog isn't chatter until it's judged again.
  rng.shuffle(edit bursts)
  for reports in bursts {
    coming = rng.sample(reports, reports.size)
    if rng.chance(0.5) { associator.play(coming) } else { associator.play_backlog(coming) }
  }

  associator.play(strays_of(2))
  for reports in bursts {
    (first, last) = (reports[0].time, reports[reports.size - 1].time)
    time = [first, rng.between(first, last), last][rng.below(3)]
    associator.play(exact(west, time - 4000, [0, 1]).reports())
    report = Report { station: 2, time }
    expect associator.hear(report, 0s).continues_chatter()
    expect associator.hear(report, 0s).verdict == :repeated
    expect associator.is_idle()
    if bursts.size <= 16 {
      associator.hear_backlog(from_c([first - 1, last + 1]))
      expect associator.start_search(1s) is none
    }
  }
}

test "S reports that support quakes aren't chatter" {
  quakes = List.filled_by(12, n => exact(middle, 2500 * n + 40 * n * n, [1, 2, 3], [1]))
  reports = quakes.flat_map(quake => quake.reports()).sorted_by(report => report.time)
  has_s_times = each(true, false)
  var associator = on_the_row(has_s_times)
  associator.play(reports)
  expect (associator.totals.chatter == 0) == has_s_times
  expect (associator.known.quakes.map((_, quake) => quake.estimate) == quakes) == has_s_times
}

test "a settled quake isn't announced again when its reports are sent again" {
  var associator = on_the_row()
  for n in 0..=100 {
    associator.play(exact(west, 60_000 * n, [0, 1, 2]).reports())
  }

  expect associator.outline().size == 101

  associator.play(exact(west, 0, [0, 1, 2]).reports())
  expect associator.outline() == [] and associator.totals.late == 3
}

test "a report that was read before a quake that it fits was settled can still support another" {
  var associator = on_the_row()
  aftershock = exact(east, 6000, [4, 3, 2]).reports()
  associator.play(aftershock[..1])
  for n in 0..=100 {
    _ = associator.known.adopt(exact(west, 60_000 * n, [0, 1, 2]), 0, none)
    associator.known.settle_old_quakes()
  }

  expect associator.hear(aftershock[0], 0s).verdict == :late
  associator.play(aftershock[1..])
  expect associator.outline() == ["102.1 east CDE"]
}

test "a report is late just if it fits a settled quake or a settled time, and gets no search" (
  seed: u32,
  is_backward: Bool,
) {
  set_time_limit(120s)
  var rng = random.new(seed), associator = on_the_row(has_s_times: true)
  var announced = List<Estimate>()
  for n in 0..rng.between(1, 30) + (if is_backward { 200 } else { 100 }) {
    // They overlap, but never share a report.
    origin = (if is_backward { -4001 } else { 4001 }) * n + 1000 * rng.below(20)
    estimate = exact(rng.below(3), origin, rng.sample([0, 1, 2, 3, 4], 3).map(at => Station(at)))
    _ = associator.known.adopt(estimate, 0, none)
    associator.known.settle_old_quakes()
    announced.push(estimate)
  }

  var settled = List<Report>(), open = List<Report>()
  for at, estimate in announced {
    edit predicted = if associator.known.quakes.has(at + 1) { open } else { settled }
    predicted.extend(associator.predictions(estimate))
  }

  for near in rng.sample(settled, 10) + rng.sample(open, 2) {
    for error in [-101, -100, rng.between(-99, 99), 100, 101] {
      report = Report { ..near, time: near.time + error }
      is_late = associator.known.is_settled_time(report)
        or settled.any(
          due => due.station == report.station and (due.time - report.time).abs() <= 100
        )
      expect (associator.hear(report, 0s).verdict is :late) == is_late
      expect not (is_late and associator.searches.jobs.any(job => job.seed == report))
    }
  }
}
