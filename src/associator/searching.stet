// Hands out searches, and adopts what they find.
part of associator

// Starts one job, even if it isn't worth searching. Passing over those here could take seconds when
// there's a backlog, and no running search could be stopped meanwhile.
pub fn Associator.start_search(edit self, now: Duration) -> Assignment? {
  claim identical(@known, old @known) and identical(@senders, old @senders)

  // Rule 4: a search is given the number of reports that have been read as it begins.
  claim if result is some(assignment) { assignment.snapshot.evidence == @known.input.size }

  // Rule 6: a search starts before its job's deadline, and is given that deadline.
  claim if result is some(assignment) {
    assignment.deadline > now and any job in old @searches.jobs {
      job.seed == assignment.snapshot.seed and job.deadline == assignment.deadline
    }
  }

  claim (result is none)
    == every job in old @searches.jobs { job.search is not none or job.deadline <= now }
  claim every job in @searches.jobs { carries_on(job, old @searches.jobs) }

  // No other job is touched, unless its deadline passed while it waited.
  claim every job in old @searches.jobs {
    @searches.jobs.has(job)
      or (job.search is none and (job.deadline <= now or result?.snapshot.seed == job.seed))
  }

  @totals.skipped += @searches.drop_overdue(now)
  job = try @searches.start_next()
  id = job.search else panic("a job that has started has a search")
  Assignment { id, deadline: job.deadline, snapshot: @snapshot(job.seed) }
}

fn Associator.snapshot(self, seed: Report) -> Snapshot {
  Snapshot.new(@known, @senders.loose_reports(), seed, @evidence)
}

// A search that's no longer wanted should stop, and its result is ignored.
pub fn Associator.is_wanted(self, search: SearchId) -> Bool { @searches.is_running(search) }

pub fn Associator.finish_search(
  edit self,
  assignment: Assignment,
  outcome: Outcome,
  now: Duration,
) {
  require assignment.snapshot.evidence <= @evidence
  claim adds_updates(old @outbox, @outbox, assignment.snapshot.evidence)
  claim loses_none(old self, self)

  // Rule 6: a retry gets no more time. Only a report that a quake has let go gets a new deadline.
  claim every job in @searches.jobs {
    carries_on(job, old @searches.jobs) or (@is_new_job(job, now) and (old @known).holds(job.seed))
  }

  // Another search only ends if this one has explained its seed.
  claim every job in old @searches.jobs {
    @searches.jobs.has(job)
      or job.search == assignment.id
      or (outcome.estimate is some(estimate) and estimate.has(job.seed))
  }

  job = @searches.finish(assignment.id) else return
  if not outcome.is_complete { @totals.cut_short += 1 }
  estimate = outcome.estimate else {
    // A seed whose time was settled while it waited has had no real search.
    if outcome.is_complete and not @known.is_settled_time(job.seed) {
      @senders.note_unexplained(job.seed)
    }

    return
  }

  evidence = assignment.snapshot.evidence
  if not @adopt(job.seed, estimate, evidence, now) {
    @announce_remainder(job.seed, estimate, evidence, now)
    @totals.outdated += 1
    @searches.retry(job)
  }
}

// Returns false if the estimate has been overtaken by what happened during its search.
fn Associator.adopt(
  edit self,
  seed: Report,
  estimate: Estimate,
  evidence: Evidence,
  now: Duration,
) -> Bool {
  proved require evidence <= @evidence
  claim result or identical(self, old self)
  claim adds_updates(old @outbox, @outbox, evidence)
  claim loses_none(old self, self)
  claim adds_jobs_for_held(old self, self, now)
  claim every job in old @searches.jobs { @searches.jobs.has(job) or estimate.has(job.seed) }

  appraisal = @snapshot(seed).appraise(estimate) else return false
  if appraisal.gain <= 0 { return false }

  // The catalog keeps a search from the reports that newer quakes hold, and this keeps it from the
  // loose ones that have been read or let go since it began.
  at_stake = @known.reports_at_stake(estimate, appraisal.revises)
  reports = estimate.reports()
  if not reports.all(report => at_stake.has(report) or @senders.had_by(report, evidence)) {
    return false
  }

  updates = @known.adopt(estimate, evidence, appraisal.revises) catch refusal {
    match refusal {
      :outdated => return false
      :not_agreed => panic("a search only proposes what enough stations agree with")
      :settled_time => panic("an estimate with a settled time has no appraisal")
    }
  }

  prove every report: Report {
    if (old @known).holds(report) { @known.holds(report) or at_stake.has(report) }
  }

  prove every report in at_stake { was_read(report, evidence, @known.input) }

  @senders.remove_all(reports, @known.input)
  @searches.drop_explained(estimate, @known)
  let_go = at_stake.filter(report => not estimate.has(report) and not @known.holds(report))
  prove every report: Report {
    if (old self).keeps(report) { @keeps(report) or let_go.has(report) }
  }

  @known.settle_old_quakes()
  @outbox.extend(updates)
  @put_back(let_go, :unsearched, evidence, now)
  true
}

// Announces the loose reports of an estimate that has been overtaken, if they're enough, since its
// retry may not have time to. One that would have been a revision has had its warning.
fn Associator.announce_remainder(
  edit self,
  seed: Report,
  overtaken: Estimate,
  evidence: Evidence,
  now: Duration,
) {
  proved require evidence <= @evidence
  claim adds_updates(old @outbox, @outbox, evidence)
  claim loses_none(old self, self)
  claim adds_jobs_for_held(old self, self, now)
  claim every job in old @searches.jobs { @searches.jobs.has(job) or overtaken.has(job.seed) }

  remainder = @loose_part(overtaken)
  if @known.criteria.accepts(remainder) and not @known.is_revision(overtaken) {
    _ = @adopt(seed, remainder, evidence, now)
  }
}

fn Associator.loose_part(self, estimate: Estimate) -> Estimate {
  claim every report: Report {
    result.has(report) == (estimate.has(report) and @senders.is_loose(report))
  }

  var remainder = copy estimate
  remainder.remove_where(report => not @senders.is_loose(report))
  remainder
}
