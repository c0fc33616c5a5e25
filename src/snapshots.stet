// What a search knows when it begins, and how it tells a better grouping of reports from a worse.
//
// A quake scores for each report that it explains, a little less for one that fits badly, and pays
// a fixed cost for existing. An estimate is only adopted if it raises the total score of all the
// quakes. So two overlapping quakes aren't traded for one mixture of them, and reports can't be
// passed back and forth forever.
import ./catalog { Catalog, Evidence, QuakeId }
import ./estimates { Criteria, Estimate, Report }

// A report, with the quake that holds it and what it adds to that quake's score.
pub data Clue { report: Report, holder: QuakeId? = none, worth: Int = 0 }

pub data Holder { report_count: Size, score: Int }

pub data Snapshot {
  criteria: Criteria,
  evidence: Evidence,
  // The report that the search has to explain. It supports no quake, so it's called loose.
  seed: Report,
  // The reports that are close enough in time to share a quake with the seed. That includes the
  // seed, unless it has become late.
  clues: List<Clue>,
  holders: Map<QuakeId, Holder>,
}

// What adopting an estimate would add to the total score, and which quake it would revise.
pub data Appraisal { gain: Int, revises: QuakeId? }

pub fn worth(criteria: Criteria, residual: Int) -> Int { 4 * criteria.tolerance - residual }

// It's just low enough that the smallest, worst-fitting quake is still worth announcing.
pub fn quake_cost(criteria: Criteria) -> Int {
  criteria.min_stations * worth(criteria, criteria.tolerance) - 1
}

fn worth_in(criteria: Criteria, estimate: Estimate, report: Report) -> Int {
  worth(criteria, criteria.residual(estimate, report) else panic("its stations are in range"))
}

pub fn score(criteria: Criteria, estimate: Estimate) -> Int {
  estimate.reports().sum(report => worth_in(criteria, estimate, report)) - quake_cost(criteria)
}

pub fn Snapshot.new(known: Catalog, loose: [Report], seed: Report, evidence: Evidence) -> Snapshot {
  criteria = known.criteria
  var clues =
    loose.filter(report => criteria.may_share_quake(seed, report)).map(report => Clue { report })
  var holders = Map<QuakeId, Holder>()
  for id, quake in known.quakes {
    estimate = quake.estimate

    // A quake's reports are all within reach of its origin.
    if (estimate.origin - seed.time).abs() > 2 * criteria.reach() { continue }
    holders[id] = Holder { report_count: estimate.onsets.size, score: score(criteria, estimate) }
    for report in estimate.reports() {
      if criteria.may_share_quake(seed, report) {
        clues.push(Clue { report, holder: id, worth: worth_in(criteria, estimate, report) })
      }
    }
  }

  clues.retain(clue => not known.is_late(clue.report.time))
  Snapshot { criteria, evidence, seed, clues, holders }
}

pub fn Snapshot.is_worth_searching(self) -> Bool {
  @clues.any(clue => clue.report == @seed)
    and Set.of(@clues.map(clue => clue.report.station)).size >= @criteria.min_stations
}

// Returns none if one of the estimate's reports is no longer to be had.
pub fn Snapshot.appraise(self, estimate: Estimate) -> Appraisal? {
  group = @clues.filter(clue => estimate.has(clue.report))
  if group.size != estimate.onsets.size { return none }
  @appraise_group(group, score(@criteria, estimate))
}

// The group revises the quake that it takes the most reports from, if that's over half of them. The
// older quake wins a tie, so that the answer doesn't depend on the group's order.
pub fn Snapshot.appraise_group(self, group: [Clue], group_score: Int) -> Appraisal {
  var taken = Map<QuakeId, Holder>()
  for clue in group {
    id = clue.holder else continue
    edit share = taken.get_or_insert(id, Holder { report_count: 0, score: 0 })
    share.report_count += 1
    share.score += clue.worth
  }

  revises = taken.keys()
    .filter(id => @is_majority(id, taken[id].report_count))
    .min_by(id => (-taken[id].report_count, id))

  var gain = group_score
  for id, share in taken {
    holder = @holders[id]
    survives = id != revises and holder.report_count - share.report_count >= @criteria.min_stations
    gain -= if survives { share.score } else { holder.score }
  }

  Appraisal { gain, revises }
}

pub fn Snapshot.is_majority(self, id: QuakeId, report_count: Int) -> Bool {
  2 * report_count > @holders[id].report_count
}
