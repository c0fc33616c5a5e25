// The terms in which the associator's claims state the rules of NOTES.md. None of this runs.
part of associator

// Rule 4: updates have only been added, and they all have this evidence.
spec fn adds_updates(before: [Update], after: [Update], evidence: Evidence) -> Bool {
  before.size <= after.size and every at, update in after {
    if at < before.size { identical(update, before[at]) } else { update.evidence == evidence }
  }
}

// Rule 5: a report isn't lost while it's loose or supports a quake.
spec fn Associator.keeps(self, report: Report) -> Bool {
  @senders.is_loose(report) or @known.holds(report)
}

// Rules 8 and 13: the two ways in which a new report may be late.
spec fn Associator.is_late(self, report: Report) -> Bool {
  @known.is_settled_time(report) or fits_recent(@known.archive.added, @known.criteria, report)
}

// No other station has lost a report, and no time has been settled.
spec fn spares_others(before: Associator, after: Associator, station: Station) -> Bool {
  every report: Report {
    after.known.is_settled_time(report) == before.known.is_settled_time(report)
      and if report.station != station and before.keeps(report) { after.keeps(report) }
  }
}

// Rule 5: only these chatterers have lost a report or a search, and no time has been settled.
spec fn spares_all_but(before: Associator, after: Associator, chatterers: [Chatterer]) -> Bool {
  every report: Report {
    after.known.is_settled_time(report) == before.known.is_settled_time(report)
      and if before.keeps(report) { after.keeps(report) or names(chatterers, report.station) }
  }
    and every job in before.searches.jobs {
      after.searches.jobs.has(job) or names(chatterers, job.seed.station)
    }
}

spec fn names(chatterers: [Chatterer], station: Station) -> Bool {
  any chatterer in chatterers { chatterer.station == station }
}

// A chatterer keeps its reports from outside the chatter, and none from inside it is let go.
spec fn spares_other_times(
  before: Associator,
  after: Associator,
  station: Station,
  chatter: Chatter,
) -> Bool {
  every time: Time {
    report = Report { station, time }
    if chatter.from <= time <= chatter.to {
      after.senders.is_loose(report) == before.senders.is_loose(report)
    } else {
      after.keeps(report) == before.keeps(report)
    }
  }
}

// A quake has lost just a station's reports from during its chatter.
spec fn is_remainder(
  before: Estimate,
  after: Estimate,
  station: Station,
  chatter: Chatter,
) -> Bool {
  every report: Report {
    after.has(report)
      == (before.has(report)
        and (report.station != station or not (chatter.from <= report.time <= chatter.to)))
  }
}

spec fn holds_no_more(before: Catalog, after: Catalog) -> Bool {
  every report: Report {
    if after.holds(report) { before.holds(report) }
  }
}

// No report is lost and no time is settled, except by settling a quake with 100 others left open.
spec fn loses_none(before: Associator, after: Associator) -> Bool {
  every report: Report {
    may_be_settled = after.known.quakes.size >= 100 and after.known.is_settled_time(report)
    may_be_settled
      or (after.known.is_settled_time(report) == before.known.is_settled_time(report)
        and if before.keeps(report) { after.keeps(report) })
  }
}

spec fn Associator.is_new_job(self, job: Job, now: Duration) -> Bool {
  job.deadline == now + @searches.time_limit
}

// Each job is as it was, or else is a new one for a report that a quake held.
spec fn adds_jobs_for_held(before: Associator, after: Associator, now: Duration) -> Bool {
  after.searches.time_limit == before.searches.time_limit and every job in after.searches.jobs {
    before.searches.jobs.has(job) or (after.is_new_job(job, now) and before.known.holds(job.seed))
  }
}
