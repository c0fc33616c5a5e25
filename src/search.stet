// Tests groups of reports against the table's locations. It only computes, so it can run on any
// thread, and it only proposes, so a mistake here can't break the catalog's rules.
import ./estimates { Estimate }
import ./snapshots { Clue, Snapshot }
import ./travel { Location }

// A search goes a pass at a time, so that it has something to show if its deadline comes first.
const locations_per_pass = 256

pub data Finding { estimate: Estimate, gain: Int }

// A clue, and when a quake at some location would have begun to cause it.
data Candidate { clue: Clue, origin: Int }

pub fn pass_count(snapshot: Snapshot) -> Int {
  snapshot.criteria.times.locations.size.ceil_div(locations_per_pass)
}

// Returns the best estimate that explains the seed, at this pass's share of the locations. Each
// share is spread evenly through the table, so that even one pass covers the whole map coarsely.
pub fn run_pass(snapshot: Snapshot, pass: Int) -> Finding? {
  var best: Finding? = none, location = pass
  while location < snapshot.criteria.times.locations.size {
    clues = clues_at(snapshot, location)
    if snapshot.gain_limit(clues) > (best?.gain else 0) {
      best = better(best, search_location(snapshot, location, clues))
    }

    location += pass_count(snapshot)
  }

  best
}

// The first wins a tie.
pub fn better(take first: Finding?, take second: Finding?) -> Finding? {
  if (second?.gain else 0) > (first?.gain else 0) { second } else { first }
}

// Returns the seed, and the other stations' reports that could agree with it at this location.
fn clues_at(snapshot: Snapshot, location: Location) -> List<Clue> {
  times = snapshot.criteria.times
  seed = snapshot.seed
  seed_origin = seed.time - (times.travel_time(location, seed.station) else return [])

  var clues = List<Clue>()
  for station, own in snapshot.clues {
    expected = seed_origin + (times.travel_time(location, station) else continue)
    slack = if station == seed.station { 0 } else { 2 * snapshot.criteria.tolerance }
    for clue in own[own.partition_point(each => each.report.time < expected - slack)..] {
      if clue.report.time > expected + slack { break }
      clues.push(clue)
    }
  }

  clues
}

fn search_location(snapshot: Snapshot, location: Location, clues: [Clue]) -> Finding? {
  var candidates = clues.map(clue => {
    travel_time = snapshot.criteria.times.travel_time(location, clue.report.station)
      else panic("a location's clues are in its range")
    Candidate { clue, origin: clue.report.time - travel_time }
  })

  candidates.sort_by(candidate => candidate.origin)

  // The largest group may cost other quakes more than it gains. So there are three kinds of try: a
  // new quake of loose reports, a quake that grows by loose reports, and a free choice of them all.
  var best = fit(snapshot, location, candidates.filter(each => each.clue.holder is none))
  held = snapshots.shares(clues)
  for share in held {
    if not snapshot.is_majority(share) { continue }
    own = candidates.filter(each => each.clue.holder is none or each.clue.holder == share.quake)
    best = better(best, fit(snapshot, location, own))
  }

  if held.is_empty() { best } else { better(best, fit(snapshot, location, candidates)) }
}

// Returns the estimate that the most stations agree with, if it's a gain.
fn fit(snapshot: Snapshot, location: Location, candidates: [Candidate]) -> Finding? {
  criteria = snapshot.criteria
  group = one_per_station(try widest_window(snapshot, candidates))

  // The median fits best, but it may have to move to keep both ends within the tolerance.
  origin = median_origin(group)
    .clamp(group[group.size - 1].origin - criteria.tolerance, group[0].origin + criteria.tolerance)
  score = group.sum(each => snapshots.worth(criteria, (each.origin - origin).abs()))
    - snapshots.quake_cost(criteria)
  gain = snapshot.appraise_group(group.map(each => each.clue), score).gain
  if gain <= 0 { return none }

  onsets = Map.of(group, each => (each.clue.report.station, each.clue.report.time))
  Finding { estimate: Estimate { location, origin, onsets }, gain }
}

// Returns the run of candidates with the most stations, among those that have the seed and span no
// more than twice the tolerance. Returns none if no such run has enough stations.
fn widest_window(snapshot: Snapshot, candidates: [Candidate]) -> [Candidate]? {
  criteria = snapshot.criteria
  if candidates.size < criteria.min_stations { return none }
  if not candidates.any(each => each.clue.report == snapshot.seed) { return none }

  var reports_at = List.filled(criteria.times.stations.size, 0), station_count = 0, end = 0
  var best = (0, 0), most = 0
  for start, first in candidates {
    while end < candidates.size
        and candidates[end].origin - first.origin <= 2 * criteria.tolerance {
      edit count = reports_at[candidates[end].clue.report.station]
      if count == 0 { station_count += 1 }
      count += 1
      end += 1
    }

    if station_count > most {
      best = (start, end)
      most = station_count
    }

    if first.clue.report == snapshot.seed { break }
    edit count = reports_at[first.clue.report.station]
    count -= 1
    if count == 0 { station_count -= 1 }
  }

  if most < criteria.min_stations { none } else { candidates[best.0..best.1] }
}

// Keeps each station's report that is nearest to the median, in order of their origins.
fn one_per_station(window: [Candidate]) -> List<Candidate> {
  center = median_origin(window)
  var group = window.sorted_by(each => (each.clue.report.station, (each.origin - center).abs()))
  group.dedup_by(each => each.clue.report.station)
  group.sort_by(each => each.origin)
  group
}

fn median_origin(sorted: [Candidate]) -> Int {
  (sorted[(sorted.size - 1) / 2].origin + sorted[sorted.size / 2].origin).floor_div(2)
}
