// The quakes that have been announced. Every update comes from here, so this is where rules 1 to 4
// of NOTES.md are kept, whatever the searches propose and in whatever order they end.
import ./archive { Archive, source_of }
import ./estimates { Criteria, Estimate, Report, are_disjoint, is_agreed, is_enough_to_revise }
import ./stretches { Stretches }
import ./travel { Station }

// A quake stays open to revision at least until this many newer ones stand. Those that have been
// withdrawn don't count, or a station could have real quakes settled by chattering now and then.
pub const open_for = 100

// No more than this many stay open, in whatever order their times come.
pub const max_open = 200

pub type QuakeId = Int

// How many reports had been heard when a search began, so that more is newer.
pub type Evidence = Int

// A quake's latest update.
pub data Quake { number: Int, evidence: Evidence, estimate: Estimate }

// An update with no estimate withdraws its quake.
pub data Update { quake: QuakeId, number: Int, evidence: Evidence, estimate: Estimate? }

pub type Refusal = not_agreed | settled_time | outdated

pub type Catalog {
  pub readonly criteria: Criteria,
  // The quakes that may still change. Those that have been settled go to the archive.
  pub readonly quakes: Map<QuakeId, Quake> = Map(),
  pub readonly last_id: QuakeId = 0,
  // The times of settled quakes' reports, and any between them that joining stretches has covered.
  settled_times: Stretches = Stretches.new(),
  pub readonly archive: Archive = Archive.new(),
  // Every update that has been returned, in order.
  pub readonly history: ProofOnly<List<Update>> = proof_only([]),
  // Every report that has been read, in order, whether or not it was accepted.
  pub readonly input: ProofOnly<List<Report>> = proof_only([]),
}
  // Rule 1: no update has an estimate that too few stations agree with.
  claim every update in @history {
    if update.estimate is some(estimate) { is_agreed(@criteria, estimate) }
  }

  // Rule 2: no report supports two quakes, going by the latest update of each.
  claim every i in 0..@history.size {
    every j in 0..i {
      if is_latest(@history, i) and is_latest(@history, j) {
        have_no_common_report(@history[i], @history[j])
      }
    }
  }

  // Rule 2: nor does an update list one report as both waves.
  claim every update in @history {
    if update.estimate is some(estimate) {
      every station, time in estimate.s_onsets { estimate.onsets.get(station) != time }
    }
  }

  // Rules 3 and 4: a quake's numbers rise, its evidence never gets older, and a withdrawal is
  // final.
  claim every i in 0..@history.size {
    every j in 0..i {
      if @history[j].quake == @history[i].quake { may_follow(@history[j], @history[i]) }
    }
  }

  // Rule 4: an update's reports were all among the first `evidence` that were read.
  claim every update in @history {
    if update.estimate is some(estimate) { rests_on(estimate, update.evidence, @input) }
  }

  // Rule 13: a quake that stands is open, or was archived where and when it was last published.
  claim every i in 0..@history.size {
    if is_latest(@history, i) and @history[i].estimate is some(estimate) {
      @quakes.has(@history[i].quake) or @archive.added.has(source_of(estimate))
    }
  }

  // The rest say how the state stands for that history.
  claim every _, quake in @quakes { rests_on(quake.estimate, quake.evidence, @input) }
  claim every id, quake in @quakes { id <= @last_id and is_agreed(@criteria, quake.estimate) }
  claim every id, quake in @quakes {
    every other_id, other in @quakes {
      id == other_id or are_disjoint(quake.estimate, other.estimate)
    }
  }
  claim every update in @history {
    update.quake <= @last_id
      and if @quakes.get(update.quake) is some(quake) {
        update.estimate is not none
          and update.number <= quake.number
          and update.evidence <= quake.evidence
      }
  }
  claim every i in 0..@history.size {
    if is_latest(@history, i) and @history[i].estimate is some(estimate) {
      match @quakes.get(@history[i].quake) {
        some(quake) => identical(quake.estimate, estimate)
        none => is_settled(estimate, @settled_times)
          and every _, quake in @quakes { are_disjoint(estimate, quake.estimate) }
      }
    }
  }

pub spec fn was_read(report: Report, evidence: Evidence, input: [Report]) -> Bool {
  evidence <= input.size and any at in 0..evidence { input[at] == report }
}

pub spec fn rests_on(estimate: Estimate, evidence: Evidence, input: [Report]) -> Bool {
  every report: Report {
    if estimate.has(report) { was_read(report, evidence, input) }
  }
}

spec fn is_latest(history: [Update], at: Int) -> Bool {
  0 <= at < history.size
    and every later in at + 1..history.size { history[later].quake != history[at].quake }
}

spec fn have_no_common_report(first: Update, second: Update) -> Bool {
  if first.estimate is some(a) and second.estimate is some(b) { are_disjoint(a, b) } else { true }
}

spec fn is_settled(estimate: Estimate, settled_times: Stretches) -> Bool {
  every report: Report {
    if estimate.has(report) { settled_times.covers(report) }
  }
}

spec fn may_follow(earlier: Update, later: Update) -> Bool {
  earlier.number < later.number
    and earlier.evidence <= later.evidence
    and earlier.estimate is not none
}

// It's none for a quake that hasn't been announced, or has been withdrawn.
pub spec fn last_estimate(updates: [Update], id: QuakeId) -> Estimate? {
  updates.last_where(update => update.quake == id)?.estimate
}

// Rule 2: someone who has read just these updates has no report in two quakes.
pub spec fn shares_no_report(updates: [Update]) -> Bool {
  every id: QuakeId {
    every other: QuakeId {
      if id != other
          and last_estimate(updates, id) is some(first)
          and last_estimate(updates, other) is some(second) {
        are_disjoint(first, second)
      }
    }
  }
}

pub proof fn history_shares_no_report(catalog: Catalog) {
  claim shares_no_report(catalog.history)

  history = catalog.history
  prove every id: QuakeId {
    if last_estimate(history, id) is some(estimate) {
      history.find_last_where(update => update.quake == id) is some(at)
        and is_latest(history, at)
        and history[at].quake == id
        and identical(history[at].estimate, estimate)
    }
  }
}

pub fn Catalog.new(criteria: Criteria) -> Catalog { Catalog { criteria } }

// This only tells the proofs what has been read, and does nothing when it runs.
pub fn Catalog.note_input(edit self, report: Report) { @input = proof_only(@input + [report]) }

// Publishes what a search found, as a revision of the quake `revises` or else as a new quake. Other
// quakes give up its reports first, so that none is ever in two.
pub fn Catalog.adopt(
  edit self,
  estimate: Estimate,
  evidence: Evidence,
  revises: QuakeId?,
) -> List<Update> {
  require if revises is some(id) { @quakes.has(id) }
  proved require evidence <= @input.size
  proved require @has_newer(estimate, evidence, revises) or rests_on(estimate, evidence, @input)
  claim if succeeds {
    every update in result { update.evidence == evidence }
  }

  claim if succeeds { identical(@history, old @history + result) }
  claim if fails { identical(self, old self) }
  claim fails
    == old (not is_agreed(@criteria, estimate)
      or @has_settled_time(estimate)
      or @has_newer(estimate, evidence, revises))
  claim if succeeds {
    result.last() is some(update) and identical(update.estimate, estimate)
  }

  claim identical(@settled_times, old @settled_times)
  claim if succeeds {
    @quakes.any((_, quake) => identical(quake.estimate, estimate))
  }

  claim @leaves_bystanders(old self, estimate, revises)

  if not @criteria.accepts(estimate) { fail Refusal.not_agreed }
  if @has_settled_time(estimate) { fail Refusal.settled_time }
  if @has_newer(estimate, evidence, revises) { fail Refusal.outdated }

  var updates = List<Update>()
  while @find_rival(estimate, revises) is some(id) {
    invariant identical(@history, old @history + updates) and identical(@criteria, old @criteria)
    invariant not @has_settled_time(estimate) and not @has_newer(estimate, evidence, revises)
    invariant if revises is some(revised) { @quakes.has(revised) }
    invariant every update in updates { update.evidence == evidence }
    invariant identical(@settled_times, old @settled_times)
      and @leaves_bystanders(old self, estimate, revises)

    var remainder = copy @quakes[id].estimate
    remainder.remove_where(report => estimate.has(report))
    updates.push(@shrink(id, remainder, evidence))
  }

  updates.push(match revises {
    some(id) => @revise(id, estimate, evidence)
    none => @announce(estimate, evidence)
  })

  updates
}

// The quakes that an estimate neither revises nor takes from are as they were.
pub spec fn Catalog.leaves_bystanders(
  self,
  before: Catalog,
  estimate: Estimate,
  revises: QuakeId?,
) -> Bool {
  every id, quake in before.quakes {
    if id != revises and are_disjoint(quake.estimate, estimate) {
      identical(@quakes.get(id), quake)
    }
  }
}

// Returns whether to refuse a report that has just been read, by rule 8 or rule 13. One that was
// already kept can still be used if it only fits a settled quake, since it may belong to another.
pub fn Catalog.is_late(self, report: Report) -> Bool {
  @is_settled_time(report) or @archive.predicts(@criteria, report)
}

// A report from a settled time can never be used, since it might support a settled quake.
pub fn Catalog.is_settled_time(self, report: Report) -> Bool { @settled_times.covers(report) }

// Returns whether a report supports a quake that's open.
pub fn Catalog.holds(self, report: Report) -> Bool {
  @quakes.any((_, quake) => quake.estimate.has(report))
}

// Returns whether an open quake could take a report without giving one up.
pub fn Catalog.has_place_for(self, report: Report) -> Bool {
  @quakes.any((_, quake) => @criteria.could_add(quake.estimate, report))
}

// Returns whether an estimate is of a quake that's open, and not of a new one.
pub fn Catalog.is_revision(self, estimate: Estimate) -> Bool {
  @quakes.any((_, quake) => {
    taken = quake.estimate.reports().count(report => estimate.has(report))
    is_enough_to_revise(taken, quake.estimate.report_count())
  })
}

// Returns whether an open quake may be the other half of an estimate. It's at the same location and
// has none of the same stations for either wave, and one origin could agree with both it and this
// report of the estimate's.
pub fn Catalog.has_twin(self, estimate: Estimate, report: Report) -> Bool {
  wave = estimate.wave_of(report)
  @quakes.any((_, quake) => {
    quake.estimate.location == estimate.location
      and @criteria.residual(quake.estimate, report, wave) is some(residual)
      and residual <= 2 * @criteria.tolerance
      and not estimate.onsets.any((station, _) => quake.estimate.onsets.has(station))
      and not estimate.s_onsets.any((station, _) => quake.estimate.s_onsets.has(station))
  })
}

// A report supports one of the quakes that adopting an estimate would change.
pub spec fn Catalog.is_at_stake(
  self,
  report: Report,
  estimate: Estimate,
  revises: QuakeId?,
) -> Bool {
  any id, quake in @quakes {
    quake.estimate.has(report) and (id == revises or not are_disjoint(quake.estimate, estimate))
  }
}

pub fn Catalog.reports_at_stake(self, estimate: Estimate, revises: QuakeId?) -> List<Report> {
  claim every report: Report {
    result.has(report) == @is_at_stake(report, estimate, revises)
  }

  var reports = List<Report>()
  for id, quake in @quakes {
    if id == revises or quake.estimate.shares_report(estimate) {
      reports.append(quake.estimate.reports())
    }
  }

  reports
}

fn Catalog.has_settled_time(self, estimate: Estimate) -> Bool {
  estimate.has_any(report => @is_settled_time(report))
}

// Returns whether adopting an estimate would change a quake that is based on newer evidence.
fn Catalog.has_newer(self, estimate: Estimate, evidence: Evidence, revises: QuakeId?) -> Bool {
  @quakes.any((id, quake) => {
    quake.evidence > evidence and (id == revises or quake.estimate.shares_report(estimate))
  })
}

// Returns a quake, other than `except`, that holds one of an estimate's reports.
fn Catalog.find_rival(self, estimate: Estimate, except: QuakeId?) -> QuakeId? {
  for id, quake in @quakes {
    if id != except and quake.estimate.shares_report(estimate) { return id }
  }

  none
}

// Takes some reports away from a quake.
pub fn Catalog.strike(edit self, id: QuakeId, struck: [Report], evidence: Evidence) -> Update {
  require @quakes.get(id) is some(quake) and quake.evidence <= evidence
  proved require evidence <= @input.size
  claim identical(@history, old @history + [result])
  claim result.quake == id and result.evidence == evidence
  claim if result.estimate is some(estimate) {
    every report: Report {
      estimate.has(report) == ((old @quakes)[id].estimate.has(report) and not struck.has(report))
    }
  }

  claim identical(@settled_times, old @settled_times) and @quakes.size <= (old @quakes).size
  claim every report: Report {
    if not struck.has(report) and (old self).holds(report) {
      @holds(report) or (result.estimate is none and (old @quakes)[id].estimate.has(report))
    }
  }

  claim every report: Report {
    if @holds(report) { (old self).holds(report) }
  }

  claim every other: QuakeId {
    other == id or identical(@quakes.get(other), (old @quakes).get(other))
  }

  claim identical(@quakes.get(id)?.estimate, result.estimate)

  // Losing just S reports never takes back a warning.
  claim if result.estimate is none {
    any station, time in (old @quakes)[id].estimate.onsets { struck.has(Report { station, time }) }
  }

  var remainder = copy @quakes[id].estimate
  remainder.remove_where(report => struck.has(report))
  @shrink(id, remainder, evidence)
}

// Closes old quakes to revision, so that they stand as they were last published.
pub fn Catalog.settle_old_quakes(edit self) {
  claim identical(@history, old @history)
  claim @quakes.size <= 200  // Rule 7
  claim is_settling(old self, self)
  claim every report: Report {
    (@quakes.size >= 100 and @is_settled_time(report))
      or (@is_settled_time(report) == (old self).is_settled_time(report)
        and @holds(report) == (old self).holds(report))
  }

  // The earliest goes first, since it's the least likely to get more reports.
  while @quakes.keys().min_by(id => @quakes[id].estimate.origin) is some(id) {
    invariant identical(@history, old @history) and is_settling(old self, self)
    invariant @quakes.size <= (old @quakes).size

    if @quakes.count((other, _) => other > id) < open_for { break }
    @settle(id)
  }

  // If the earliest is always a new one, as when time runs backward, then the others pile up behind
  // it.
  while @quakes.size > max_open {
    invariant identical(@history, old @history) and is_settling(old self, self)
    invariant @quakes.size <= (old @quakes).size

    @settle(@quakes.keys().min() else panic("some are open"))
  }
}

// Rule 5: settling changes no quake, and only closes one once 100 others are left open. Its
// reports' times are then settled, and no more are at any station that it doesn't have.
pub spec fn is_settling(before: Catalog, after: Catalog) -> Bool {
  opaque
  every id, quake in after.quakes { identical(before.quakes.get(id), quake) }
    and every id, quake in before.quakes {
      after.quakes.has(id)
        or (after.quakes.size >= 100 and is_settled(quake.estimate, after.settled_times))
    }
    and every report: Report {
      if before.is_settled_time(report) { after.is_settled_time(report) }
    }
    and every report: Report {
      after.is_settled_time(report) == before.is_settled_time(report)
        or any id, quake in before.quakes {
          not after.quakes.has(id) and count_from(quake.estimate, report.station) > 0
        }
    }
}

spec fn count_from(estimate: Estimate, station: Station) -> Int {
  (if estimate.onsets.has(station) { 1 } else { 0 })
    + (if estimate.s_onsets.has(station) { 1 } else { 0 })
}

// Moves a quake to the archive, and settles its reports' times.
fn Catalog.settle(edit self, id: QuakeId) {
  proved require @quakes.has(id)
  claim identical(@history, old @history) and @quakes.size == (old @quakes).size - 1
  claim not @quakes.has(id) and is_settled((old @quakes)[id].estimate, @settled_times)
  claim every other: QuakeId {
    other == id or identical(@quakes.get(other), (old @quakes).get(other))
  }

  claim every report: Report {
    if (old self).is_settled_time(report) { @is_settled_time(report) }
  }

  claim every report: Report {
    @is_settled_time(report) == (old self).is_settled_time(report)
      or count_from((old @quakes)[id].estimate, report.station) > 0
  }

  // Rule 13: it takes just one of the archive's places.
  claim @archive.added == old (@archive.added + [source_of(@quakes[id].estimate)])

  // Only its own reports' times are settled, except at a station that has to join two stretches.
  claim every report: Report {
    if @is_settled_time(report) and not (old self).is_settled_time(report) {
      (old @quakes)[id].estimate.has(report)
        or (old @settled_times).stretch_count(report.station)
            + count_from((old @quakes)[id].estimate, report.station)
          > 16
    }
  }

  @archive.add(source_of(@quakes[id].estimate))
  @settled_times.add_all(@quakes[id].estimate.onsets)
  @settled_times.add_all(@quakes[id].estimate.s_onsets)
  @quakes.swap_remove(id)
}

// Leaves a quake with just some of its reports, or withdraws it if too few are P reports.
fn Catalog.shrink(edit self, id: QuakeId, remainder: Estimate, evidence: Evidence) -> Update {
  proved require @quakes.get(id) is some(quake)
    and quake.evidence <= evidence <= @input.size
    and every report: Report {
      if remainder.has(report) { quake.estimate.has(report) }
    }

  if @criteria.accepts(remainder) {
    @revise(id, remainder, evidence)
  } else {
    @withdraw(id, evidence)
  }
}

fn Catalog.announce(edit self, estimate: Estimate, evidence: Evidence) -> Update {
  proved require is_agreed(@criteria, estimate) and not @has_settled_time(estimate)
  proved require every _, quake in @quakes { are_disjoint(quake.estimate, estimate) }
  proved require rests_on(estimate, evidence, @input)

  @last_id += 1
  @quakes[@last_id] = Quake { number: 1, evidence, estimate }
  update = Update { quake: @last_id, number: 1, evidence, estimate }
  @history = proof_only(@history + [update])
  update
}

fn Catalog.revise(edit self, id: QuakeId, estimate: Estimate, evidence: Evidence) -> Update {
  proved require is_agreed(@criteria, estimate) and rests_on(estimate, evidence, @input)
  proved require @quakes.get(id) is some(quake) and quake.evidence <= evidence
  proved require every report: Report {
    if estimate.has(report) and @is_settled_time(report) { @quakes[id].estimate.has(report) }
  }

  proved require every other_id, other in @quakes {
    other_id == id or are_disjoint(other.estimate, estimate)
  }

  number = @quakes[id].number + 1
  @quakes[id] = Quake { number, evidence, estimate }
  update = Update { quake: id, number, evidence, estimate }
  @history = proof_only(@history + [update])
  update
}

fn Catalog.withdraw(edit self, id: QuakeId, evidence: Evidence) -> Update {
  proved require @quakes.get(id) is some(quake) and quake.evidence <= evidence

  update = Update { quake: id, number: @quakes[id].number + 1, evidence, estimate: none }
  @quakes.swap_remove(id)
  @history = proof_only(@history + [update])
  update
}
