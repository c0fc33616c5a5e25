// What a search knows when it begins, and how it tells a better grouping of reports from a worse.
//
// A quake scores for each report that it explains, a little less for one that fits badly, and pays
// a fixed cost for existing. An estimate is only adopted if it raises the total score of all the
// quakes. So two overlapping quakes aren't traded for one mixture of them, and reports can't be
// passed back and forth forever.
import ./catalog { Catalog, Evidence, QuakeId }
import ./estimates { Criteria, Estimate, Report, is_enough_to_revise }

// A report, with the quake that holds it, what it adds to that quake's score, and whether it's one
// of that quake's P reports.
pub data Clue { report: Report, holder: QuakeId? = none, worth: Int = 0, is_p: Bool = false }

// `report_count` is of both waves.
pub data Holder { report_count: Size, p_count: Size, score: Int }

pub data Snapshot {
  criteria: Criteria,
  evidence: Evidence,
  // The report that the search has to explain. It's usually loose, which means that it supports no
  // quake. If it does support one, that may be the wrong one or have had chatter struck from it.
  seed: Report,
  // The reports that are close enough in time to share a quake with the seed. That includes the
  // seed, unless its time has been settled. They're listed by station, in order of time.
  clues: List<List<Clue>>,
  holders: Map<QuakeId, Holder>,
}

// What adopting an estimate would add to the total score, and which quake it would revise.
pub data Appraisal { gain: Int, revises: QuakeId? }

pub fn worth(criteria: Criteria, residual: Int) -> Int { 4 * criteria.tolerance - residual }

// It's just low enough that the smallest, worst-fitting quake is still worth announcing.
pub fn quake_cost(criteria: Criteria) -> Int {
  criteria.min_stations * worth(criteria, criteria.tolerance) - 1
}

fn worth_in(criteria: Criteria, estimate: Estimate, report: Report) -> Int {
  worth(criteria, criteria.own_residual(estimate, report))
}

pub fn score(criteria: Criteria, estimate: Estimate) -> Int {
  estimate.reports().sum(report => worth_in(criteria, estimate, report)) - quake_cost(criteria)
}

pub fn Snapshot.new(known: Catalog, loose: [Report], seed: Report, evidence: Evidence) -> Snapshot {
  criteria = known.criteria
  var clues =
    loose.filter(report => criteria.are_within_reach(seed, report)).map(report => Clue { report })
  var holders = Map<QuakeId, Holder>()
  for id, quake in known.quakes {
    estimate = quake.estimate

    // A quake's reports are all within reach of its origin.
    if (estimate.origin - seed.time).abs() > 2 * criteria.reach() { continue }
    holders[id] = Holder {
      report_count: estimate.report_count(),
      p_count: estimate.onsets.size,
      score: score(criteria, estimate),
    }

    for report in estimate.reports() {
      if criteria.are_within_reach(seed, report) {
        is_p = estimate.wave_of(report) is :p
        clues.push(Clue { report, holder: id, worth: worth_in(criteria, estimate, report), is_p })
      }
    }
  }

  var by_station = List.filled(criteria.times.stations.size, List<Clue>())
  for clue in clues {
    if not known.is_settled_time(clue.report) { by_station[clue.report.station].push(clue) }
  }

  for edit own in by_station { own.sort_by(clue => clue.report.time) }
  Snapshot { criteria, evidence, seed, clues: by_station, holders }
}

fn Snapshot.find_clue(self, report: Report) -> Clue? {
  @clues[report.station].first_where(clue => clue.report == report)
}

pub fn Snapshot.is_worth_searching(self) -> Bool {
  @find_clue(@seed) is not none
    and @clues.count(own => not own.is_empty()) >= @criteria.min_stations
}

// Returns none if one of the estimate's reports is no longer to be had.
pub fn Snapshot.appraise(self, estimate: Estimate) -> Appraisal? {
  group = estimate.reports().filter_map(report => @find_clue(report))
  if group.size != estimate.report_count() { return none }
  @appraise_group(group, score(@criteria, estimate))
}

// The group revises the quake that it takes the most reports from, if that's over half of them. The
// older quake wins a tie, so that the answer doesn't depend on the group's order.
pub fn Snapshot.appraise_group(self, group: [Clue], group_score: Int) -> Appraisal {
  // A quake is revised just if the group takes more of its reports than it leaves.
  claim match result.revises {
    some(id) => @takes_most(group, id)
    none => every clue in group {
      if clue.holder is some(id) { not @takes_most(group, id) }
    }
  }

  taken = shares(group)
  revises = taken
    .filter(share => @is_majority(share))
    .min_by(share => (-share.report_count, share.quake))?.quake

  loss = taken.sum(share => {
    if share.quake == revises or @leaves_too_few(share) {
      @holders[share.quake].score
    } else {
      share.worth
    }
  })

  Appraisal { gain: group_score - loss, revises }
}

spec fn Snapshot.takes_most(self, group: [Clue], quake: QuakeId) -> Bool {
  taken = group.count(clue => clue.holder == quake)
  @holders.get(quake) is some(holder) and taken > holder.report_count - taken
}

// Returns a gain that no group of these clues can beat. It supposes that they all fit perfectly.
pub fn Snapshot.gain_limit(self, clues: [Clue]) -> Int {
  least_loss = shares(clues).sum(share => {
    may_end = @is_majority(share) or @leaves_too_few(share)
    if may_end { min(share.worth, @holders[share.quake].score) } else { share.worth }
  })

  clues.size * worth(@criteria, 0) - quake_cost(@criteria) - least_loss
}

// What some clues make up of one quake.
pub data Share { quake: QuakeId, report_count: Size, p_count: Size, worth: Int }

// Each quake that holds any of the clues has one share, which counts them.
pub spec fn are_shares(found: [Share], clues: [Clue]) -> Bool {
  every share in found {
    share.report_count == clues.count(clue => clue.holder == share.quake)
  }
    and every clue in clues {
      clue.holder is none or any share in found { clue.holder == share.quake }
    }
    and every i in 0..found.size {
      every j in 0..i { found[i].quake != found[j].quake }
    }
}

pub fn shares(clues: [Clue]) -> List<Share> {
  claim are_shares(result, clues)

  var found = List<Share>()
  for clue in clues {
    quake = clue.holder else continue
    p_count = if clue.is_p { 1 } else { 0 }
    if edit found.first_where(share => share.quake == quake) is some(share) {
      share.report_count += 1
      share.p_count += p_count
      share.worth += clue.worth
    } else {
      found.push(Share { quake, report_count: 1, p_count, worth: clue.worth })
    }
  }

  found
}

pub fn Snapshot.is_majority(self, share: Share) -> Bool {
  is_enough_to_revise(share.report_count, @holders[share.quake].report_count)
}

fn Snapshot.leaves_too_few(self, share: Share) -> Bool {
  @holders[share.quake].p_count - share.p_count < @criteria.min_stations
}
