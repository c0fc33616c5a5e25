// Tests groups of reports against the table's locations. It only computes, so it can run on any
// thread, and it only proposes, so a mistake here can't break the catalog's rules.
import ./estimates { Criteria, Estimate }
import ./snapshots { Clue, Snapshot }
import ./travel { Location }

// A search goes a pass at a time, so that it has something to show if its deadline comes first.
const locations_per_pass = 256

pub data Finding { estimate: Estimate, gain: Int }

// A clue, and when a quake at some location would have begun to cause it.
data Candidate { clue: Clue, origin: Int }

pub fn pass_count(snapshot: Snapshot) -> Int {
  snapshot.criteria.times.locations.size.ceil_div(locations_per_pass)
}

// Returns the best estimate that explains the seed, at this pass's share of the locations. Each
// share is spread evenly through the table, so that even one pass covers the whole map coarsely.
pub fn run_pass(snapshot: Snapshot, pass: Int) -> Finding? {
  var best: Finding? = none, location = pass
  while location < snapshot.criteria.times.locations.size {
    clues = clues_at(snapshot, location)
    if snapshot.gain_limit(clues) > (best?.gain else 0) {
      best = better(best, search_location(snapshot, location, clues))
    }

    location += pass_count(snapshot)
  }

  best
}

// The first wins a tie.
pub fn better(take first: Finding?, take second: Finding?) -> Finding? {
  if (second?.gain else 0) > (first?.gain else 0) { second } else { first }
}

// Returns the seed, and the other stations' reports that could agree with it at this location.
// They're listed by station, in order of time.
fn clues_at(snapshot: Snapshot, location: Location) -> List<Clue> {
  times = snapshot.criteria.times
  seed = snapshot.seed
  seed_origin = seed.time - (times.travel_time(location, seed.station) else return [])

  var clues = List<Clue>()
  for station, own in snapshot.clues {
    expected = seed_origin + (times.travel_time(location, station) else continue)
    slack = if station == seed.station { 0 } else { 2 * snapshot.criteria.tolerance }
    for clue in own[own.partition_point(each => each.report.time < expected - slack)..] {
      if clue.report.time > expected + slack { break }
      clues.push(clue)
    }
  }

  clues
}

fn search_location(snapshot: Snapshot, location: Location, clues: [Clue]) -> Finding? {
  candidates = clues.map(clue => {
    travel_time = snapshot.criteria.times.travel_time(location, clue.report.station)
      else panic("a location's clues are in its range")
    Candidate { clue, origin: clue.report.time - travel_time }
  })

  // The best group may cost other quakes more than it gains. So there are three kinds of try: a
  // new quake of loose reports, a quake that grows by loose reports, and a free choice of them all.
  var best = fit(snapshot, location, candidates.filter(each => each.clue.holder is none))
  held = snapshots.shares(clues)
  for share in held {
    if not snapshot.is_majority(share) { continue }
    own = candidates.filter(each => each.clue.holder is none or each.clue.holder == share.quake)
    best = better(best, fit(snapshot, location, own))
  }

  if held.is_empty() { best } else { better(best, fit(snapshot, location, candidates)) }
}

// Returns the estimate with the best score that has the seed, if it's a gain. It may not have the
// most stations, since fitting a stray report in can drag the origin away from all the rest.
fn fit(snapshot: Snapshot, location: Location, candidates: [Candidate]) -> Finding? {
  criteria = snapshot.criteria
  if candidates.size < criteria.min_stations { return none }
  seed = try candidates.first_where(each => each.clue.report == snapshot.seed)
  turfs = turfs_of(candidates, criteria.tolerance)
  origin = try best_origin(criteria, turfs, seed.origin)

  group = turfs.filter(turf => turf.from <= origin < turf.end).map(turf => turf.owner)
  score = group.sum(each => snapshots.worth(criteria, (each.origin - origin).abs()))
    - snapshots.quake_cost(criteria)
  gain = snapshot.appraise_group(group.map(each => each.clue), score).gain
  if gain <= 0 { return none }

  onsets = Map.of(group, each => (each.clue.report.station, each.clue.report.time))
  Finding { estimate: Estimate { location, origin, onsets }, gain }
}

// The origins, from `from` until just before `end`, that a candidate agrees with and is nearer to
// than its station's other candidates are.
data Turf { owner: Candidate, from: Int, end: Int }

// The candidates have to be listed by station, in order of time.
fn turfs_of(candidates: [Candidate], tolerance: Int) -> List<Turf> {
  var turfs = List<Turf>()
  for owner in candidates {
    var from = owner.origin - tolerance
    if edit turfs.last() is some(last)
        and last.owner.clue.report.station == owner.clue.report.station {
      halfway = (last.owner.origin + owner.origin).floor_div(2) + 1
      last.end = min(last.end, halfway)
      from = max(from, halfway)
    }

    turfs.push(Turf { owner, from, end: owner.origin + tolerance + 1 })
  }

  turfs
}

// What changes as the origin gets to `at`: how many stations agree, what their reports are worth,
// and how much that rises with each millisecond after it.
data Change { at: Int, stations: Int = 0, worth: Int = 0, slope: Int }

// Returns the origin that makes the reports worth the most, among those that the seed and enough
// stations agree with. Their worth is a straight line from each change to the next.
fn best_origin(criteria: Criteria, turfs: [Turf], seed_origin: Int) -> Int? {
  var changes = List<Change>()
  for turf in turfs {
    peak = turf.owner.origin
    changes.extend([
      Change {
        at: turf.from,
        stations: 1,
        worth: snapshots.worth(criteria, peak - turf.from),
        slope: 1,
      },
      Change { at: peak, slope: -2 },
      Change {
        at: turf.end,
        stations: -1,
        worth: -snapshots.worth(criteria, turf.end - peak),
        slope: 1,
      },
    ])
  }

  changes.sort_by_int(change => change.at)

  var best: Int? = none, most = 0, stations = 0, worth = 0, slope = 0
  for index, change in changes[..changes.size - 1] {
    stations += change.stations
    worth += change.worth
    slope += change.slope
    length = changes[index + 1].at - change.at
    has_seed = (change.at - seed_origin).abs() <= criteria.tolerance
    if length > 0 and has_seed and stations >= criteria.min_stations {
      step = if slope > 0 { length - 1 } else if slope < 0 { 0 } else { length / 2 }
      if worth + slope * step > most {
        most = worth + slope * step
        best = change.at + step
      }
    }

    worth += slope * length
  }

  best
}
