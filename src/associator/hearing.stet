// What happens when a report is read.
part of associator

pub fn Associator.hear(edit self, report: Report, now: Duration) -> Receipt {
  claim @known.input == old @known.input + [report]
  claim adds_updates(old @outbox, @outbox, @known.input.size)
  claim spares_others(old self, self, report.station)
  claim if result.verdict is :accepted { @senders.is_loose(report) }

  // Rule 12: a report is only lost if it's counted as forgotten, or is from during chatter.
  claim every other: Report {
    if (old self).keeps(other) and not @keeps(other) {
      @totals.forgotten == old @totals.forgotten + 1 or @senders.chattered.covers(other)
    }
  }

  // Rules 8 and 13: a late report can raise no warning, since it's neither kept nor searched for.
  claim (result.verdict is :late) == old @is_late(report)
  claim if result.verdict is :late {
    identical(@senders, old @senders)
      and identical(@searches, old @searches)
      and identical(@outbox, old @outbox)
  }

  // Rule 14: searches can't use a report that's chatter, now or if it's sent again.
  claim if result.verdict is :chatter(_) {
    @senders.chattered.covers(report) and not @keeps(report)
  }

  // Rule 5: a report is accepted just if it's in time, it's new, it isn't from during chatter, and
  // its station is within its limit.
  claim (result.verdict is :accepted)
    == old (not @is_late(report)
      and not @senders.remembers(report)
      and not @known.holds(report)
      and not @senders.chattered.covers(report)
      and @senders.has_room(report, @searches.unsearched(report.station)))

  // Rules 5 and 6: a report cancels a search at most once, and only ends one if it has made its own
  // station give up that search's seed.
  claim every job in old @searches.jobs {
    @searches.jobs.has(job)
      or (job.seed.station == report.station and not @keeps(job.seed))
      or any again in @searches.jobs { restarts(job, again, now + @searches.time_limit) }
  }

  // Rule 6: a report can't leave a search with too little time. One that it stops has a whole time
  // limit to start again in.
  claim every job in old @searches.jobs {
    if @keeps(job.seed) and not @searches.jobs.has(job) {
      any again in @searches.jobs { again.seed == job.seed and @is_new_job(again, now) }
    }
  }

  // Rule 6: no other deadline moves.
  claim every job in @searches.jobs {
    carries_on(job, old @searches.jobs)
      or (@is_new_job(job, now) and (job.seed == report or (old @known).holds(job.seed)))
      or any before in old @searches.jobs { restarts(before, job, now + @searches.time_limit) }
  }

  @evidence += 1
  @known.note_input(report)

  if @known.is_late(report) {
    @totals.late += 1
    return Receipt { verdict: :late }
  }

  if @senders.remembers(report) or @known.holds(report) {
    @totals.repeated += 1
    return Receipt { verdict: :repeated }
  }

  unsearched = @searches.unsearched(report.station)
  receipt = @senders.hear(report, @evidence, unsearched)
  if receipt.forgotten is not none { @totals.forgotten += 1 }
  if receipt.verdict is :chatter(chatter) {
    @totals.chatter += 1
    @strike_chatter(report.station, chatter, now)
    _ = @drop_needless_jobs(report)
    return receipt
  }

  @totals.accepted += 1
  @totals.outdated += @searches.cancel_outdated(@known.criteria, report, now)
  @searches.add(report, now)

  // It waits for the searches of the reports that are read before its own deadline.
  if not unsearched.is_empty() and @senders.needs_excuse(report) {
    @probation.add(Suspect { report, cutoff: now + 2 * @searches.time_limit })
  }

  // The station may have had to forget a report to make room for this one.
  @totals.skipped += @drop_needless_jobs(report)
  receipt
}

// Drops the jobs of this report's station whose seeds it has given up, and returns how many.
fn Associator.drop_needless_jobs(edit self, report: Report) -> Int {
  claim every job in @searches.jobs { (old @searches.jobs).has(job) }
  claim every job in old @searches.jobs {
    @searches.jobs.has(job) or (job.seed.station == report.station and not @keeps(job.seed))
  }

  @searches.drop_where(seed => {
    seed.station == report.station and not @senders.is_loose(seed) and not @known.holds(seed)
  })
}
