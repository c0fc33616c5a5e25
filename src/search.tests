import random
import ./catalog { Catalog }
import ./estimates { Criteria, Report }
import ./samples { east, exact, middle, row_criteria, two_wave_criteria, west }
import ./millis

fn search_beside(quakes: [Estimate], loose: [Report], seed: Report) -> Estimate? {
  var known = Catalog.new(row_criteria())
  for quake in quakes { _ = known.adopt(quake, 0, none) }
  run_pass(Snapshot.new(known, loose, seed, 0), 0)?.estimate
}

test "a search tells two overlapping quakes apart" {
  first = exact(west, 0, [0, 1, 2, 3, 4])
  second = exact(east, 1000, [0, 1, 2, 3, 4, 5])
  loose = first.reports() + second.reports()
  for quake in [first, second] {
    for seed in quake.reports() { expect search_beside([], loose, seed) == quake }
  }
}

test "a new report can move a quake" {
  seed = Report { station: 0, time: 8000 }
  expect search_beside([exact(west, 0, [2, 3, 4])], [seed], seed)
    == exact(middle, 4000, [0, 2, 3, 4])
}

test "a report that fits better replaces its station's earlier one" {
  var early = exact(west, 0, [0, 1, 2])
  early.onsets[3] = 5920
  seed = Report { station: 3, time: 6000 }
  expect search_beside([early], [seed], seed) == exact(west, 0, [0, 1, 2, 3])
}

test "a report that fits worse changes nothing" {
  seed = Report { station: 3, time: 6050 }
  expect search_beside([exact(west, 0, [0, 1, 2, 3])], [seed], seed) is none
}

test "the passes of a large table cover every location" {
  rows = List.filled_by(600, n => "at{n},0,{n},{2 * n}").join("\n")
  criteria = Criteria { ..row_criteria(), times: Frozen.of(travel.parse("location,A,B,C\n{rows}")) }
  for location in 0..600 {
    loose = List.filled_by(3, station => Report { station, time: 1000 * station * location })
    snapshot = Snapshot.new(Catalog.new(criteria), loose, loose[0], 0)
    found = List.filled_by(pass_count(snapshot), pass => run_pass(snapshot, pass))
    expect found.filter_map(finding => finding?.estimate.location) == [location]
  }
}

// A report of a quake at 10 s in one of the three places, which may be off by up to 150 ms.
type Place = Int where 0 <= it <= 2
type Sender = Int where 0 <= it <= 4
type Offset = Int where -3 <= it <= 3
data Drawn { place: Place, station: Sender, offset: Offset }

// The sample table again, for A to E, so that the model shares nothing with the code.
const model_times = [
  [0, 2000, 4000, 6000, 8000],
  [4000, 2000, 0, 2000, 4000],
  [10_000, 8000, 6000, 4000, 2000],
]

// Tries every location with every origin that could matter, and returns the best score. A report is
// worth 400 less its error, and a quake costs 899.
fn model_best_score(reports: [Report], seed: Report) -> Int? {
  var scores = List<Int>()
  for times in model_times {
    for error in -100..=100 by 50 {
      origin = seed.time - times[seed.station] + error
      var errors: List<Int> = [error.abs()]
      for station in 0..5 {
        own = reports.filter(each => each.station == station and station != seed.station)
        nearest = own.map(each => (each.time - origin - times[station]).abs()).min() else continue
        if nearest <= 100 { errors.push(nearest) }
      }

      if errors.size >= 3 { scores.push(400 * errors.size - errors.sum() - 899) }
    }
  }

  scores.max()
}

fn reports_of(drawn: [Drawn]) -> List<Report> {
  Set.of(drawn.map(each => Report {
    station: each.station,
    time: 10_000 + model_times[each.place][each.station] + 50 * each.offset,
  })).keys()
}

test "a search finds the best estimate for a loose report, if enough stations agree with it" (
  drawn: List<Drawn>,
) {
  loose = reports_of(drawn)
  for seed in loose {
    found = search_beside([], loose, seed)
    expect found.map(estimate => snapshots.score(row_criteria(), estimate))
      == model_best_score(loose, seed)
    if found is some(estimate) {
      expect row_criteria().accepts(estimate) and estimate.has(seed)
      expect estimate.reports().all(report => loose.has(report))
    }
  }
}

type Millisecond = Int where -7 <= it <= 7
type Narrow = Int where 1 <= it <= 4

test "the origin is the best to the millisecond" (
  drawn: List<(Sender, Millisecond)>,
  tolerance: Narrow,
) {
  times = Frozen.of(travel.parse("location,A,B,C,D,E\nhere,0,0,0,0,0"))
  criteria = Criteria { times, min_stations: 3, tolerance }
  loose = Set.of(drawn.map(((station, time)) => Report { station, time })).keys()
  for seed in loose {
    usable = loose.filter(each => each == seed or each.station != seed.station)
    var scores = List<Int>()
    for origin in seed.time - tolerance..=seed.time + tolerance {
      var onsets = Map<travel.Station, millis.Time>()
      for report in usable.sorted_by(each => -(each.time - origin).abs()) {
        if (report.time - origin).abs() <= tolerance { onsets[report.station] = report.time }
      }

      estimate = Estimate { location: 0, origin, onsets }
      if criteria.accepts(estimate) { scores.push(snapshots.score(criteria, estimate)) }
    }

    found = run_pass(Snapshot.new(Catalog.new(criteria), loose, seed, 0), 0)
    expect found?.gain == scores.max()
    if found is some(finding) {
      expect criteria.accepts(finding.estimate) and finding.estimate.has(seed)
    }
  }
}

// A station's travel times from the one location, and the times of its reports.
data Post { p_time: Int, s_time: Int?, times: List<millis.Time> }

// Tries every use of a station's reports that the rules allow, and that has the seed if there is
// one. Returns how many P reports each has, and what it's worth.
fn Post.model_uses(self, origin: Int, tolerance: Int, seed: Int?) -> List<(Int, Int)> {
  var uses: List<(Int, Int)> = if seed is none { [(0, 0)] } else { [] }
  for first in @times {
    p_error = (first - origin - @p_time).abs()
    if p_error <= tolerance and (seed else first) == first {
      uses.push((1, 4 * tolerance - p_error))
    }

    for second in @times {
      s_error = (second - origin - (@s_time else continue)).abs()
      if s_error > tolerance or not (seed is none or seed == first or seed == second) { continue }
      if first == second and p_error > tolerance { uses.push((0, 4 * tolerance - s_error)) }
      if first < second and p_error <= tolerance {
        uses.push((1, 8 * tolerance - p_error - s_error))
      }
    }
  }

  uses
}

// Tries every origin with every mix of those, and returns the best score with two P reports or
// more.
fn model_two_wave_score(posts: [Post], tolerance: Int, seed: Report) -> Int? {
  var scores = List<Int>()
  for origin in seed.time - 30..=seed.time + tolerance {
    var mixes: List<(Int, Int)> = [(0, 0)]
    for station, post in posts {
      uses =
        post.model_uses(origin, tolerance, if station == seed.station { seed.time } else { none })
      mixes = mixes.flat_map(mix => uses.map(use => (mix.0 + use.0, mix.1 + use.1)))
    }

    scores.extend(mixes.filter(mix => mix.0 >= 2).map(mix => mix.1 - (6 * tolerance - 1)))
  }

  scores.max()
}

test "a search makes the best use of both waves, however close they are" (draw: u32) {
  compare_with_two_wave_model(draw)
}

test "a lone report that fits as either wave is the P, even where the seed changes its wave" {
  compare_with_two_wave_model(3606926975)
}

fn compare_with_two_wave_model(draw: u32) {
  var rng = random.new(draw)
  tolerance = rng.between(1, 6)
  posts = List.filled_by(3, _ => {
    p_time = rng.below(4)
    s_time: Int? = if rng.chance(0.9) { p_time + rng.below(3 * tolerance) } else { none }
    times = rng.sample(List.filled_by(5 * tolerance, n => millis.Time(n)), rng.below(5))
    Post { p_time, s_time, times }
  })

  p_row = posts.map(post => "{millis.to_seconds(post.p_time)}").join(",")
  s_row = posts.map(post => post.s_time.map(time => "{millis.to_seconds(time)}") else "").join(",")
  times = travel.parse("location,A,B,C\nhere,{p_row}").with_s_times("location,A,B,C\nhere,{s_row}")
  criteria = Criteria { times: Frozen.of(times), min_stations: 2, tolerance }
  loose = [0, 1, 2].flat_map(station => posts[station].times.map(time => Report { station, time }))
  for seed in loose {
    found = run_pass(Snapshot.new(Catalog.new(criteria), loose, seed, 0), 0)
    expect found?.gain == model_two_wave_score(posts, tolerance, seed)
    estimate = found?.estimate else continue
    expect criteria.accepts(estimate) and estimate.has(seed)
    expect found?.gain == snapshots.score(criteria, estimate)
    for station, time in estimate.s_onsets {
      expect estimate.onsets.has(station)
        or (time - estimate.origin - posts[station].p_time).abs() > tolerance
    }
  }
}

test "passing over hopeless locations loses nothing" (drawn: List<Drawn>) {
  check_shortcuts(row_criteria(), reports_of(drawn))
}

test "passing over hopeless locations loses nothing with S reports" (
  drawn: List<Drawn>,
  drawn_s: List<Drawn>,
  seed: u8,
) {
  criteria = two_wave_criteria()
  s_reports = drawn_s.filter_map(each => Report {
    station: each.station,
    time: 10_000
      + (try criteria.times.travel_time(each.place, each.station, :s))
      + 50 * each.offset,
  })

  var rng = random.new(seed), reports = Set.of(reports_of(drawn) + s_reports).keys()
  rng.shuffle(edit reports)
  check_shortcuts(criteria, reports)
}

fn check_shortcuts(criteria: Criteria, reports: [Report]) {
  var known = Catalog.new(criteria)
  for at, seed in reports {
    loose = reports[..at + 1].filter(
      report => not known.quakes.any((_, quake) => quake.estimate.has(report))
    )
    snapshot = Snapshot.new(known, loose, seed, 0)
    var best: Finding? = none
    for location in 0..3 {
      for wave in Wave.all {
        guess = guess_at(snapshot, location, wave) else continue
        clues = clues_for(snapshot, guess)
        found = try_guess(snapshot, guess, clues)
        expect found.map(finding => finding.gain <= snapshot.gain_limit(clues)) != false
        best = better(best, found)
      }
    }

    expect run_pass(snapshot, 0) == best
    finding = best else continue
    appraisal = snapshot.appraise(finding.estimate) else panic("its reports are in the snapshot")
    expect appraisal.gain == finding.gain
    _ = known.adopt(finding.estimate, 0, appraisal.revises)
  }
}
