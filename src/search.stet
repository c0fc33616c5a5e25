// Tests groups of reports against the table's locations. It only computes, so it can run on any
// thread, and it only proposes, so a mistake here can't break the catalog's rules.
import ./estimates { Criteria, Estimate, Report }
import ./snapshots { Clue, Snapshot }
import ./travel { Location, Station, Wave }

// A search goes a pass at a time, so that it has something to show if its deadline comes first.
const locations_per_pass = 256

pub data Finding { estimate: Estimate, gain: Int }

// A guess at what caused the seed: this wave of a quake at this location, at about this origin.
data Guess { location: Location, wave: Wave, origin: Int }

// A clue, and when a quake at some location would have begun to cause it by this wave.
data Candidate { clue: Clue, wave: Wave, origin: Int }

fn Candidate.residual(self, origin: Int) -> Int { (@origin - origin).abs() }

pub fn pass_count(snapshot: Snapshot) -> Int {
  snapshot.criteria.times.locations.size.ceil_div(locations_per_pass)
}

// Returns the best estimate that explains the seed, at this pass's share of the locations. Each
// share is spread evenly through the table, so that even one pass covers the whole map coarsely.
pub fn run_pass(snapshot: Snapshot, pass: Int) -> Finding? {
  var best: Finding? = none, location = pass
  while location < snapshot.criteria.times.locations.size {
    for wave in Wave.all {
      guess = guess_at(snapshot, location, wave) else continue
      clues = clues_for(snapshot, guess)
      if snapshot.gain_limit(clues) > (best?.gain else 0) {
        best = better(best, try_guess(snapshot, guess, clues))
      }
    }

    location += pass_count(snapshot)
  }

  best
}

// The first wins a tie.
pub fn better(take first: Finding?, take second: Finding?) -> Finding? {
  if (second?.gain else 0) > (first?.gain else 0) { second } else { first }
}

fn guess_at(snapshot: Snapshot, location: Location, wave: Wave) -> Guess? {
  travel_time = try snapshot.criteria.times.travel_time(location, snapshot.seed.station, wave)
  Guess { location, wave, origin: snapshot.seed.time - travel_time }
}

// Returns the first and last times at which a station could report a wave, and agree with the seed.
inline fn window(snapshot: Snapshot, guess: Guess, station: Station, wave: Wave) -> (Int, Int)? {
  seed = snapshot.seed
  travel_time = try snapshot.criteria.times.travel_time(guess.location, station, wave)
  first = guess.origin + travel_time - 2 * snapshot.criteria.tolerance
  last = guess.origin + travel_time + 2 * snapshot.criteria.tolerance
  if station != seed.station { return (first, last) }
  if wave == guess.wave { return (seed.time, seed.time) }

  // A seed that's guessed to be an S is still the P, if it fits as that and no earlier report does.
  if wave is :p { (first, min(last, seed.time)) } else { (max(first, seed.time + 1), last) }
}

// Returns the seed, and the other reports that could agree with it as either wave. They're listed
// once each, by station, in order of time. There are none if too few stations could have a P.
fn clues_for(snapshot: Snapshot, guess: Guess) -> List<Clue> {
  var clues = List<Clue>(), possible: Int = snapshot.clues.size
  clues.reserve(snapshot.clues.size)
  for station, own in snapshot.clues {
    before = clues.size
    passed = add_within(edit clues, own, window(snapshot, guess, station, :p))
    if clues.size == before { possible -= 1 }
    if possible < snapshot.criteria.min_stations { return [] }
    _ = add_within(edit clues, own[passed..], window(snapshot, guess, station, :s))
  }

  clues
}

// Adds those of a station's clues that are within some times, and returns how many it has passed.
inline fn add_within(edit clues: List<Clue>, own: [Clue], times: (Int, Int)?) -> Size {
  (first, last) = times else return 0
  var at = own.partition_point(each => each.report.time < first)
  while at < own.size and own[at].report.time <= last {
    clues.push(own[at])
    at += 1
  }

  at
}

// They're listed by wave, and then as the clues are.
fn candidates_for(snapshot: Snapshot, guess: Guess, clues: [Clue]) -> List<Candidate> {
  var candidates = List<Candidate>()
  candidates.reserve(clues.size)
  for wave in Wave.all {
    for clue in clues {
      Report { station, time } = clue.report
      travel_time = snapshot.criteria.times.travel_time(guess.location, station, wave) else continue
      if window(snapshot, guess, station, wave) is some((first, last)) and first <= time <= last {
        candidates.push(Candidate { clue, wave, origin: time - travel_time })
      }
    }
  }

  candidates
}

fn try_guess(snapshot: Snapshot, guess: Guess, clues: [Clue]) -> Finding? {
  candidates = candidates_for(snapshot, guess, clues)

  // The best group may cost other quakes more than it gains. So there are three kinds of try: a
  // new quake of loose reports, a quake that grows by loose reports, and a free choice of them all.
  var best = fit(snapshot, guess, candidates.filter(each => each.clue.holder is none))
  held = snapshots.shares(clues)
  for share in held {
    if not snapshot.is_majority(share) { continue }
    own = candidates.filter(each => each.clue.holder is none or each.clue.holder == share.quake)
    best = better(best, fit(snapshot, guess, own))
  }

  if held.is_empty() { best } else { better(best, fit(snapshot, guess, candidates)) }
}

// Returns the estimate with the best score that has the seed, if it's a gain. It may not have the
// most stations, since fitting a stray report in can drag the origin away from all the rest.
fn fit(snapshot: Snapshot, guess: Guess, candidates: [Candidate]) -> Finding? {
  criteria = snapshot.criteria
  if candidates.partition_point(each => each.wave is :p) < criteria.min_stations { return none }
  if not candidates.any(each => each.clue.report == snapshot.seed) { return none }
  turfs = turfs_of(candidates, criteria.tolerance)
  origin = try best_origin(criteria, turfs, guess.origin)

  group = turfs.filter(turf => turf.from <= origin < turf.end).map(turf => turf.owner)
  score = group.sum(each => snapshots.worth(criteria, each.residual(origin)))
    - snapshots.quake_cost(criteria)
  gain = snapshot.appraise_group(group.map(each => each.clue), score).gain
  if gain <= 0 { return none }

  var estimate = Estimate { location: guess.location, origin, onsets: Map() }
  for each in group {
    edit onsets = if each.wave is :p { estimate.onsets } else { estimate.s_onsets }
    onsets[each.clue.report.station] = each.clue.report.time
  }

  Finding { estimate, gain }
}

// The origins, from `from` until just before `end`, at which a candidate is its station's best
// choice for its wave. Unless a report fits as either wave, that's the nearest that agrees.
data Turf { owner: Candidate, from: Int, end: Int }

fn Candidate.competes_with(self, other: Candidate) -> Bool {
  @clue.report.station == other.clue.report.station and @wave == other.wave
}

// The candidates have to be listed by wave, then by station, in order of time.
fn turfs_of(candidates: [Candidate], tolerance: Int) -> List<Turf> {
  var turfs = List<Turf>()
  turfs.reserve(candidates.size)
  for owner in candidates {
    var from = owner.origin - tolerance
    if edit turfs.last() is some(last) and last.owner.competes_with(owner) {
      halfway = (last.owner.origin + owner.origin).floor_div(2) + 1
      last.end = min(last.end, halfway)
      from = max(from, halfway)
    }

    turfs.push(Turf { owner, from, end: owner.origin + tolerance + 1 })
  }

  p_count = turfs.partition_point(turf => turf.owner.wave is :p)
  for s_at in p_count..turfs.size {
    report = turfs[s_at].owner.clue.report
    p_at = turfs[..p_count].partition_point(turf => {
      (turf.owner.clue.report.station, turf.owner.clue.report.time) < (report.station, report.time)
    })

    if p_at < p_count and turfs[p_at].owner.clue.report == report {
      choose_wave(edit turfs, p_at, s_at, tolerance)
    }
  }

  turfs
}

// Divides the origins at which one report is the nearest for both waves. At the earlier ones it's
// the S, for as long as the report before it fits as the P and they make the better pair. At the
// rest it's the P, and the report after it is the S if it fits.
fn choose_wave(edit turfs: [Turf], p_at: Size, s_at: Size, tolerance: Int) {
  Turf { owner: as_p, from, .. } = turfs[p_at]
  Turf { owner: as_s, end, .. } = turfs[s_at]
  if end <= from { return }
  has_earlier = p_at > 0 and turfs[p_at - 1].owner.competes_with(as_p)
  has_later = s_at + 1 < turfs.size and turfs[s_at + 1].owner.competes_with(as_s)

  turn = from + (end - from).partition_point(step => {
    origin = from + step
    if not has_earlier { return false }
    earlier = turfs[p_at - 1].owner.residual(origin)
    if earlier > tolerance { return false }
    if not has_later { return true }
    later = turfs[s_at + 1].owner.residual(origin)
    later > tolerance or earlier + as_s.residual(origin) <= as_p.residual(origin) + later
  })

  turfs[s_at].end = turn
  turfs[p_at].from = turn
  if has_earlier {
    turfs[p_at - 1].end = min(turn, turfs[p_at - 1].owner.origin + tolerance + 1)
  }

  if has_later {
    turfs[s_at + 1].from = max(turn, turfs[s_at + 1].owner.origin - tolerance)
  }
}

// What changes as the origin gets to `at`: how many stations' P reports agree, what all the reports
// are worth, and how much that rises with each millisecond after it.
data Change { at: Int, stations: Int = 0, worth: Int = 0, slope: Int }

// Returns the origin that makes the reports worth the most, among those that the seed and enough
// stations agree with. Their worth is a straight line from each change to the next.
fn best_origin(criteria: Criteria, turfs: [Turf], seed_origin: Int) -> Int? {
  var changes = List<Change>()
  changes.reserve(3 * turfs.size)
  for turf in turfs {
    // A turf that has been divided may have lost the origin that fits its owner exactly.
    peak = min(max(turf.owner.origin, turf.from), turf.end)
    count = if turf.owner.wave is :p { 1 } else { 0 }
    changes.extend([
      Change {
        at: turf.from,
        stations: count,
        worth: snapshots.worth(criteria, turf.owner.residual(turf.from)),
        slope: 1,
      },
      Change { at: peak, slope: -2 },
      Change {
        at: turf.end,
        stations: -count,
        worth: -snapshots.worth(criteria, turf.owner.residual(turf.end)),
        slope: 1,
      },
    ])
  }

  changes.sort_by_int(change => change.at)

  var best: Int? = none, most = 0, stations = 0, worth = 0, slope = 0
  for index, change in changes[..changes.size - 1] {
    stations += change.stations
    worth += change.worth
    slope += change.slope
    length = changes[index + 1].at - change.at
    has_seed = (change.at - seed_origin).abs() <= criteria.tolerance
    if length > 0 and has_seed and stations >= criteria.min_stations {
      // A seed that turns from S to P still agrees after this, but there the candidates run out.
      usable = min(length, seed_origin + criteria.tolerance + 1 - change.at)
      step = if slope > 0 { usable - 1 } else if slope < 0 { 0 } else { usable / 2 }
      if worth + slope * step > most {
        most = worth + slope * step
        best = change.at + step
      }
    }

    worth += slope * length
  }

  best
}
