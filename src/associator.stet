// All of the worker's state, and how it changes when a report comes or a search ends. It never
// waits and reads no clock, so a test can try searches that end in any order.
import ./archive { fits_recent }
import ./catalog {
  Catalog, Evidence, QuakeId, Update, history_shares_no_report, shares_no_report, was_read,
}
import ./estimates { Criteria, Estimate, Report }
import ./millis { Time }
import ./probation { Probation, Suspect }
import ./receipts { Chatter, Receipt }
import ./schedule { Job, Schedule, SearchId, carries_on, restarts }
import ./sieve { MinShift, Sieve }
import ./snapshots { Snapshot }
import ./stations { ChatterLimit, Reason, Stations }
import ./travel { Station }

pub data Settings {
  criteria: Criteria,
  chatter_limit: ChatterLimit,
  time_limit: Duration,
  min_shift: MinShift? = none,
}

// A station whose burst has been judged again and is chatter, and whether that's news.
pub data Chatterer { station: Station, is_new: Bool }

// Only this module can make or change one, so its snapshot's evidence can be trusted.
pub type Assignment {
  pub readonly id: SearchId,
  pub readonly deadline: Duration,
  pub readonly snapshot: Snapshot,
}

// The best that a search found, and whether it had tried every location.
pub data Outcome { estimate: Estimate?, is_complete: Bool }

pub data Totals {
  accepted: Int = 0,
  late: Int = 0,
  repeated: Int = 0,
  chatter: Int = 0,
  // Accepted reports that their stations gave up to make room, while searches could still use them.
  forgotten: Int = 0,
  // Searches that newer evidence stopped, or whose results it had overtaken.
  outdated: Int = 0,
  // Searches that ran out of time, or never got a turn.
  cut_short: Int = 0,
  skipped: Int = 0,
}

pub type Associator {
  known: Catalog,
  senders: Stations,
  searches: Schedule,
  probation: Probation,
  evidence: Evidence = 0,
  outbox: List<Update> = [],
  sieve: Sieve?,
  // Every update that has been taken for output, in order.
  taken: ProofOnly<List<Update>> = proof_only([]),
  pub readonly totals: Totals = Totals {},
}
  // What's taken for output is the catalog's history, whole and in order, so it keeps rules 1 to 4.
  claim identical(@known.history, @taken + @outbox)

  // A sieve is given all of it, so what it returns keeps rules 9 to 11.
  claim if @sieve is some(sieve) { identical(sieve.given, @taken) }

  // Rule 4: the evidence is the number of reports that have been read.
  claim @evidence == @known.input.size
  claim @senders.were_read(@known.input)

  // Rule 7: the quakes that are open stay few.
  claim @known.quakes.size <= 200

// Rule 4: updates have only been added, and they all have this evidence.
spec fn adds_updates(before: [Update], after: [Update], evidence: Evidence) -> Bool {
  before.size <= after.size and every at, update in after {
    if at < before.size { identical(update, before[at]) } else { update.evidence == evidence }
  }
}

// Rule 5: a report isn't lost while it's loose or supports a quake.
spec fn Associator.keeps(self, report: Report) -> Bool {
  @senders.is_loose(report) or @known.holds(report)
}

// No other station has lost a report, and no time has been settled.
spec fn spares_others(before: Associator, after: Associator, station: Station) -> Bool {
  every report: Report {
    after.known.is_settled_time(report) == before.known.is_settled_time(report)
      and if report.station != station and before.keeps(report) { after.keeps(report) }
  }
}

// Rule 5: only these chatterers have lost a report or a search, and no time has been settled.
spec fn spares_all_but(before: Associator, after: Associator, chatterers: [Chatterer]) -> Bool {
  every report: Report {
    after.known.is_settled_time(report) == before.known.is_settled_time(report)
      and if before.keeps(report) { after.keeps(report) or names(chatterers, report.station) }
  }
    and every job in before.searches.jobs {
      after.searches.jobs.has(job) or names(chatterers, job.seed.station)
    }
}

spec fn names(chatterers: [Chatterer], station: Station) -> Bool {
  any chatterer in chatterers { chatterer.station == station }
}

spec fn holds_no_more(before: Catalog, after: Catalog) -> Bool {
  every report: Report {
    if after.holds(report) { before.holds(report) }
  }
}

// No report is lost and no time is settled, except by settling a quake with 100 others left open.
spec fn loses_none(before: Associator, after: Associator) -> Bool {
  every report: Report {
    may_be_settled = after.known.quakes.size >= 100 and after.known.is_settled_time(report)
    may_be_settled
      or (after.known.is_settled_time(report) == before.known.is_settled_time(report)
        and if before.keeps(report) { after.keeps(report) })
  }
}

spec fn Associator.is_late(self, report: Report) -> Bool {
  @known.is_settled_time(report) or fits_recent(@known.archive.added, @known.criteria, report)
}

spec fn Associator.is_new_job(self, job: Job, now: Duration) -> Bool {
  job.deadline == now + @searches.time_limit
}

// Each job is as it was, or else is a new one for a report that a quake held.
spec fn adds_jobs_for_held(before: Associator, after: Associator, now: Duration) -> Bool {
  after.searches.time_limit == before.searches.time_limit and every job in after.searches.jobs {
    before.searches.jobs.has(job) or (after.is_new_job(job, now) and before.known.holds(job.seed))
  }
}

pub fn Associator.new(settings: Settings) -> Associator {
  Associator {
    known: Catalog.new(settings.criteria),
    senders: Stations.new(settings.criteria.times.stations.size, settings.chatter_limit),
    searches: Schedule.new(settings.time_limit, settings.chatter_limit.max_reports),
    probation: Probation.new(settings.chatter_limit.window + settings.criteria.reach()),
    sieve: settings.min_shift.map(shift => Sieve.new(shift)),
  }
}

pub fn Associator.hear(edit self, report: Report, now: Duration) -> Receipt {
  claim @known.input == old @known.input + [report]
  claim adds_updates(old @outbox, @outbox, @known.input.size)
  claim spares_others(old self, self, report.station)
  claim if result.verdict is :accepted { @senders.is_loose(report) }

  // Rule 12: a report is only lost if it's counted as forgotten, or is from during chatter.
  claim every other: Report {
    if (old self).keeps(other) and not @keeps(other) {
      @totals.forgotten == old @totals.forgotten + 1 or @senders.chattered.covers(other)
    }
  }

  // Rules 8 and 13: a late report can raise no warning, since it's neither kept nor searched for.
  claim (result.verdict is :late) == old @is_late(report)
  claim if result.verdict is :late {
    identical(@senders, old @senders)
      and identical(@searches, old @searches)
      and identical(@outbox, old @outbox)
  }

  // Rule 14: searches can't use a report that's chatter, now or if it's sent again.
  claim if result.verdict is :chatter(_) {
    @senders.chattered.covers(report) and not @keeps(report)
  }

  // Rule 5: a report is accepted just if it's in time, it's new, it isn't from during chatter, and
  // its station is within its limit.
  claim (result.verdict is :accepted)
    == old (not @is_late(report)
      and not @senders.remembers(report)
      and not @known.holds(report)
      and not @senders.chattered.covers(report)
      and @senders.has_room(report, @searches.unsearched(report.station)))

  // Rules 5 and 6: a report cancels a search at most once, and only ends one if it has made its own
  // station give up that search's seed.
  claim every job in old @searches.jobs {
    @searches.jobs.has(job)
      or (job.seed.station == report.station and not @keeps(job.seed))
      or any again in @searches.jobs { restarts(job, again, now + @searches.time_limit) }
  }

  // Rule 6: a report can't leave a search with too little time. One that it stops has a whole time
  // limit to start again in.
  claim every job in old @searches.jobs {
    if @keeps(job.seed) and not @searches.jobs.has(job) {
      any again in @searches.jobs { again.seed == job.seed and @is_new_job(again, now) }
    }
  }

  // Rule 6: no other deadline moves.
  claim every job in @searches.jobs {
    carries_on(job, old @searches.jobs)
      or (@is_new_job(job, now) and (job.seed == report or (old @known).holds(job.seed)))
      or any before in old @searches.jobs { restarts(before, job, now + @searches.time_limit) }
  }

  @evidence += 1
  @known.note_input(report)

  if @known.is_late(report) {
    @totals.late += 1
    return Receipt { verdict: :late }
  }

  if @senders.remembers(report) or @known.holds(report) {
    @totals.repeated += 1
    return Receipt { verdict: :repeated }
  }

  unsearched = @searches.unsearched(report.station)
  receipt = @senders.hear(report, @evidence, unsearched)
  if receipt.forgotten is not none { @totals.forgotten += 1 }
  if receipt.verdict is :chatter(chatter) {
    @totals.chatter += 1
    @strike_chatter(report.station, chatter, now)
    _ = @drop_needless_jobs(report)
    return receipt
  }

  @totals.accepted += 1
  @totals.outdated += @searches.cancel_outdated(@known.criteria, report, now)
  @searches.add(report, now)

  // It waits for the searches of the reports that are read before its own deadline.
  if not unsearched.is_empty() and @senders.needs_excuse(report) {
    @probation.add(Suspect { report, cutoff: now + 2 * @searches.time_limit })
  }

  // The station may have had to forget a report to make room for this one.
  @totals.skipped += @drop_needless_jobs(report)
  receipt
}

// Judges the reports that were let in only because others were waiting, once the searches have run.
// Call it before each `start_search`, with the same time.
pub fn Associator.judge_bursts(edit self, now: Duration) -> List<Chatterer> {
  claim adds_updates(old @outbox, @outbox, @known.input.size)
  claim spares_all_but(old self, self, result)

  // Rule 6: no deadline moves.
  claim adds_jobs_for_held(old self, self, now)

  // No report that's due is left unjudged.
  claim every suspect in @probation.suspects { @probation.waits(suspect, @searches.jobs, now) }

  var chatterers = List<Chatterer>()

  // Chatter's searches are dropped, and other suspects may have been waiting for just those.
  loop {
    invariant spares_all_but(old self, self, chatterers) and adds_jobs_for_held(old self, self, now)
    invariant holds_no_more(old @known, @known)

    due = @probation.take_due(@searches.jobs, now)
    if due.is_empty() { return chatterers }
    for report in due {
      invariant adds_updates(old @outbox, @outbox, @evidence) and @evidence == old @evidence
      invariant spares_all_but(old self, self, chatterers)
        and adds_jobs_for_held(old self, self, now)

      chatter = @judge_again(report, now) else continue
      chatterers.push(Chatterer { station: report.station, is_new: chatter.is_new })
    }
  }
}

fn Associator.judge_again(edit self, report: Report, now: Duration) -> Chatter? {
  claim (result is none) == (old @senders).is_within_limit(report)
  claim if result is none { identical(self, old self) }
  claim adds_updates(old @outbox, @outbox, @evidence) and @evidence == old @evidence
  claim spares_others(old self, self, report.station) and holds_no_more(old @known, @known)
  claim adds_jobs_for_held(old self, self, now)
  claim every job in old @searches.jobs {
    @searches.jobs.has(job) or job.seed.station == report.station
  }

  chatter = try @senders.judge_again(report)
  @strike_chatter(report.station, chatter, now)
  _ = @drop_needless_jobs(report)
  chatter
}

// Some of a station's chatter may have fitted quakes by chance before it was noticed. A report from
// before the chatter began stays, since it may be the real shaking that set the station off.
//
// A quake that still stands may have been pulled out of place, so it gets a search. It gets just
// one, since one for each of its reports would hold up the warnings of other quakes.
fn Associator.strike_chatter(edit self, station: Station, chatter: Chatter, now: Duration) {
  claim adds_updates(old @outbox, @outbox, @evidence)
  claim spares_others(old self, self, station) and holds_no_more(old @known, @known)
  claim adds_jobs_for_held(old self, self, now)
  claim every job in old @searches.jobs { @searches.jobs.has(job) }

  // The station's reports from during the chatter are struck, and it keeps its others.
  claim every time: Time {
    if chatter.from <= time <= chatter.to { not @known.holds(Report { station, time }) }
  }

  claim spares_other_times(old self, self, station, chatter)

  // Only a quake that had one of those changes. If it stands, it has lost just those.
  claim every id, quake in old @known.quakes {
    if not quake.estimate.has_between(station, chatter.from, chatter.to) {
      identical(@known.quakes.get(id), quake)
    } else if @known.quakes.get(id) is some(after) {
      is_remainder(quake.estimate, after.estimate, station, chatter)
    } else {
      true
    }
  }

  misled = @known.quakes.filter_map((id, quake) => {
    if quake.estimate.has_between(station, chatter.from, chatter.to) { id } else { none }
  })

  for at, id in misled {
    invariant adds_updates(old @outbox, @outbox, @evidence)
    invariant spares_others(old self, self, station)
    invariant adds_jobs_for_held(old self, self, now)
    invariant every job in old @searches.jobs { @searches.jobs.has(job) }
    invariant holds_no_more(old @known, @known)
    invariant spares_other_times(old self, self, station, chatter)
    invariant every other: QuakeId {
      if misled[..at].has(other) {
        if @known.quakes.get(other) is some(after) {
          is_remainder((old @known.quakes)[other].estimate, after.estimate, station, chatter)
        }
      } else {
        identical(@known.quakes.get(other), (old @known.quakes).get(other))
      }
    }

    @strike_from(id, station, chatter, now)
  }
}

fn Associator.strike_from(
  edit self,
  id: QuakeId,
  station: Station,
  chatter: Chatter,
  now: Duration,
) {
  require @known.quakes.has(id)
  claim adds_updates(old @outbox, @outbox, @evidence) and @evidence == old @evidence
  claim spares_others(old self, self, station) and holds_no_more(old @known, @known)
  claim spares_other_times(old self, self, station, chatter)
  claim adds_jobs_for_held(old self, self, now)
  claim every job in old @searches.jobs { @searches.jobs.has(job) }
  claim every other: QuakeId {
    other == id or identical(@known.quakes.get(other), (old @known.quakes).get(other))
  }

  claim if @known.quakes.get(id) is some(after) {
    is_remainder((old @known.quakes)[id].estimate, after.estimate, station, chatter)
  }

  reports = @known.quakes[id].estimate.reports()
  prove every report in reports {
    @known.holds(report) and was_read(report, @evidence, @known.input)
  }

  own = reports.filter(report => report.station == station)
  struck = own.filter(report => chatter.from <= report.time <= chatter.to)
  update = @known.strike(id, struck, @evidence)
  prove if update.estimate is some(remainder) {
    every report: Report {
      if remainder.has(report) { (old @known).holds(report) }
    }
  }

  @outbox.push(update)
  match update.estimate {
    some(remainder) => @searches.add(@known.criteria.best_fitting(remainder), now)
    none => {
      @put_back(reports.filter(report => report.station != station), :orphaned, @evidence, now)
      @put_back(own.filter(report => not struck.has(report)), :unsearched, @evidence, now)
    }
  }
}

// A chatterer keeps its reports from outside the chatter, and none from inside it is let go.
spec fn spares_other_times(
  before: Associator,
  after: Associator,
  station: Station,
  chatter: Chatter,
) -> Bool {
  every time: Time {
    report = Report { station, time }
    if chatter.from <= time <= chatter.to {
      after.senders.is_loose(report) == before.senders.is_loose(report)
    } else {
      after.keeps(report) == before.keeps(report)
    }
  }
}

spec fn is_remainder(
  before: Estimate,
  after: Estimate,
  station: Station,
  chatter: Chatter,
) -> Bool {
  every report: Report {
    after.has(report)
      == (before.has(report)
        and (report.station != station or not (chatter.from <= report.time <= chatter.to)))
  }
}

// Drops the jobs of this report's station whose seeds it has given up, and returns how many.
fn Associator.drop_needless_jobs(edit self, report: Report) -> Int {
  claim every job in @searches.jobs { (old @searches.jobs).has(job) }
  claim every job in old @searches.jobs {
    @searches.jobs.has(job) or (job.seed.station == report.station and not @keeps(job.seed))
  }

  @searches.drop_where(seed => {
    seed.station == report.station and not @senders.is_loose(seed) and not @known.holds(seed)
  })
}

// Starts one job, even if it isn't worth searching. Passing over those here could take seconds when
// there's a backlog, and no running search could be stopped meanwhile.
pub fn Associator.start_search(edit self, now: Duration) -> Assignment? {
  claim identical(@known, old @known) and identical(@senders, old @senders)

  // Rule 4: a search is given the number of reports that have been read as it begins.
  claim if result is some(assignment) { assignment.snapshot.evidence == @known.input.size }

  // Rule 6: a search starts before its job's deadline, and is given that deadline.
  claim if result is some(assignment) {
    assignment.deadline > now and any job in old @searches.jobs {
      job.seed == assignment.snapshot.seed and job.deadline == assignment.deadline
    }
  }

  claim (result is none)
    == every job in old @searches.jobs { job.search is not none or job.deadline <= now }
  claim every job in @searches.jobs { carries_on(job, old @searches.jobs) }

  // No other job is touched, unless its deadline passed while it waited.
  claim every job in old @searches.jobs {
    @searches.jobs.has(job)
      or (job.search is none and (job.deadline <= now or result?.snapshot.seed == job.seed))
  }

  @totals.skipped += @searches.drop_overdue(now)
  job = try @searches.start_next()
  id = job.search else panic("a job that has started has a search")
  Assignment { id, deadline: job.deadline, snapshot: @snapshot(job.seed) }
}

fn Associator.snapshot(self, seed: Report) -> Snapshot {
  Snapshot.new(@known, @senders.loose_reports(), seed, @evidence)
}

// A search that's no longer wanted should stop, and its result is ignored.
pub fn Associator.is_wanted(self, search: SearchId) -> Bool { @searches.is_running(search) }

pub fn Associator.finish_search(
  edit self,
  assignment: Assignment,
  outcome: Outcome,
  now: Duration,
) {
  require assignment.snapshot.evidence <= @evidence
  claim adds_updates(old @outbox, @outbox, assignment.snapshot.evidence)
  claim loses_none(old self, self)

  // Rule 6: a retry gets no more time. Only a report that a quake has let go gets a new deadline.
  claim every job in @searches.jobs {
    carries_on(job, old @searches.jobs) or (@is_new_job(job, now) and (old @known).holds(job.seed))
  }

  // Another search only ends if this one has explained its seed.
  claim every job in old @searches.jobs {
    @searches.jobs.has(job)
      or job.search == assignment.id
      or (outcome.estimate is some(estimate) and estimate.has(job.seed))
  }

  job = @searches.finish(assignment.id) else return
  if not outcome.is_complete { @totals.cut_short += 1 }
  estimate = outcome.estimate else {
    // A seed whose time was settled while it waited has had no real search.
    if outcome.is_complete and not @known.is_settled_time(job.seed) {
      @senders.note_unexplained(job.seed)
    }

    return
  }

  evidence = assignment.snapshot.evidence
  if not @adopt(job.seed, estimate, evidence, now) {
    @announce_remainder(job.seed, estimate, evidence, now)
    @totals.outdated += 1
    @searches.retry(job)
  }
}

// Announces the loose reports of an estimate that has been overtaken, if they're enough, since its
// retry may not have time to. One that would have been a revision has had its warning.
fn Associator.announce_remainder(
  edit self,
  seed: Report,
  overtaken: Estimate,
  evidence: Evidence,
  now: Duration,
) {
  proved require evidence <= @evidence
  claim adds_updates(old @outbox, @outbox, evidence)
  claim loses_none(old self, self)
  claim adds_jobs_for_held(old self, self, now)
  claim every job in old @searches.jobs { @searches.jobs.has(job) or overtaken.has(job.seed) }

  remainder = @loose_part(overtaken)
  if @known.criteria.accepts(remainder) and not @known.is_revision(overtaken) {
    _ = @adopt(seed, remainder, evidence, now)
  }
}

fn Associator.loose_part(self, estimate: Estimate) -> Estimate {
  claim every report: Report {
    result.has(report) == (estimate.has(report) and @senders.is_loose(report))
  }

  var remainder = copy estimate
  remainder.remove_where(report => not @senders.is_loose(report))
  remainder
}

// Returns false if the estimate has been overtaken by what happened during its search.
fn Associator.adopt(
  edit self,
  seed: Report,
  estimate: Estimate,
  evidence: Evidence,
  now: Duration,
) -> Bool {
  proved require evidence <= @evidence
  claim result or identical(self, old self)
  claim adds_updates(old @outbox, @outbox, evidence)
  claim loses_none(old self, self)
  claim adds_jobs_for_held(old self, self, now)
  claim every job in old @searches.jobs { @searches.jobs.has(job) or estimate.has(job.seed) }

  appraisal = @snapshot(seed).appraise(estimate) else return false
  if appraisal.gain <= 0 { return false }

  // The catalog keeps a search from the reports that newer quakes hold, and this keeps it from the
  // loose ones that have been read or let go since it began.
  at_stake = @known.reports_at_stake(estimate, appraisal.revises)
  reports = estimate.reports()
  if not reports.all(report => at_stake.has(report) or @senders.had_by(report, evidence)) {
    return false
  }

  updates = @known.adopt(estimate, evidence, appraisal.revises) catch refusal {
    match refusal {
      :outdated => return false
      :not_agreed => panic("a search only proposes what enough stations agree with")
      :settled_time => panic("an estimate with a settled time has no appraisal")
    }
  }

  prove every report: Report {
    if (old @known).holds(report) { @known.holds(report) or at_stake.has(report) }
  }

  prove every report in at_stake { was_read(report, evidence, @known.input) }

  @senders.remove_all(reports, @known.input)
  @searches.drop_explained(estimate, @known)
  let_go = at_stake.filter(report => not estimate.has(report) and not @known.holds(report))
  prove every report: Report {
    if (old self).keeps(report) { @keeps(report) or let_go.has(report) }
  }

  @known.settle_old_quakes()
  @outbox.extend(updates)
  @put_back(let_go, :unsearched, evidence, now)
  true
}

// Looks for a new home for each report that an update with this evidence has let go.
fn Associator.put_back(
  edit self,
  let_go: [Report],
  reason: Reason,
  evidence: Evidence,
  now: Duration,
) {
  proved require every report in let_go { was_read(report, evidence, @known.input) }
  claim identical(@known, old @known) and @searches.time_limit == old @searches.time_limit
  claim every job in old @searches.jobs { @searches.jobs.has(job) }
  claim every job in @searches.jobs {
    (old @searches.jobs).has(job) or (@is_new_job(job, now) and let_go.has(job.seed))
  }

  claim every report: Report {
    @senders.is_loose(report) == ((old @senders).is_loose(report) or let_go.has(report))
  }

  for report in let_go {
    @senders.put_back(report, evidence, reason)
    @searches.add(report, now)
  }
}

pub fn Associator.update_count(self) -> Size { @outbox.size }

// Takes every update that's waiting, and returns those to print.
pub fn Associator.take_updates(edit self) -> List<Update> {
  claim identical(@taken, @known.history)
  claim match (old @sieve, @sieve) {
    (none, none) => identical(@taken, old @taken + result)
    (some(before), some(after)) =>
      identical(after.printed, before.printed + result) and shares_no_report(after.printed)
    else => false
  }

  proof history_shares_no_report(@known)
  @taken = proof_only(@taken + @outbox)
  updates = replace(edit @outbox, [])
  if edit @sieve is some(sieve) { sieve.sift(updates, @known.quakes) } else { updates }
}

// Returns whether every search has ended, every burst been judged and every update been taken.
pub fn Associator.is_idle(self) -> Bool {
  @searches.jobs.is_empty() and @probation.suspects.is_empty() and @outbox.is_empty()
}
