// Judges bursts again, and strikes chatter from the quakes that it has misled.
part of associator

// Judges the reports that were let in only because others were waiting, once the searches have run.
// Call it before each `start_search`, with the same time.
pub fn Associator.judge_bursts(edit self, now: Duration) -> List<Chatterer> {
  claim adds_updates(old @outbox, @outbox, @known.input.size)
  claim spares_all_but(old self, self, result)

  // Rule 6: no deadline moves.
  claim adds_jobs_for_held(old self, self, now)

  // No report that's due is left unjudged.
  claim every suspect in @probation.suspects { @probation.waits(suspect, @searches.jobs, now) }

  var chatterers = List<Chatterer>()

  // Chatter's searches are dropped, and other suspects may have been waiting for just those.
  loop {
    invariant spares_all_but(old self, self, chatterers) and adds_jobs_for_held(old self, self, now)
    invariant holds_no_more(old @known, @known)

    due = @probation.take_due(@searches.jobs, now)
    if due.is_empty() { return chatterers }
    for report in due {
      invariant adds_updates(old @outbox, @outbox, @evidence) and @evidence == old @evidence
      invariant spares_all_but(old self, self, chatterers)
        and adds_jobs_for_held(old self, self, now)

      chatter = @judge_again(report, now) else continue
      chatterers.push(Chatterer { station: report.station, is_new: chatter.is_new })
    }
  }
}

fn Associator.judge_again(edit self, report: Report, now: Duration) -> Chatter? {
  claim (result is none) == (old @senders).is_within_limit(report)
  claim if result is none { identical(self, old self) }
  claim adds_updates(old @outbox, @outbox, @evidence) and @evidence == old @evidence
  claim spares_others(old self, self, report.station) and holds_no_more(old @known, @known)
  claim adds_jobs_for_held(old self, self, now)
  claim every job in old @searches.jobs {
    @searches.jobs.has(job) or job.seed.station == report.station
  }

  chatter = try @senders.judge_again(report)
  @strike_chatter(report.station, chatter, now)
  _ = @drop_needless_jobs(report)
  chatter
}

// Some of a station's chatter may have fitted quakes by chance before it was noticed. A report from
// before the chatter began stays, since it may be the real shaking that set the station off.
//
// A quake that still stands may have been pulled out of place, so it gets a search. It gets just
// one, since one for each of its reports would hold up the warnings of other quakes.
fn Associator.strike_chatter(edit self, station: Station, chatter: Chatter, now: Duration) {
  claim adds_updates(old @outbox, @outbox, @evidence)
  claim spares_others(old self, self, station) and holds_no_more(old @known, @known)
  claim adds_jobs_for_held(old self, self, now)
  claim every job in old @searches.jobs { @searches.jobs.has(job) }

  // The station's reports from during the chatter are struck, and it keeps its others.
  claim every time: Time {
    if chatter.from <= time <= chatter.to { not @known.holds(Report { station, time }) }
  }

  claim spares_other_times(old self, self, station, chatter)

  // Only a quake that had one of those changes. If it stands, it has lost just those.
  claim every id, quake in old @known.quakes {
    if not quake.estimate.has_between(station, chatter.from, chatter.to) {
      identical(@known.quakes.get(id), quake)
    } else if @known.quakes.get(id) is some(after) {
      is_remainder(quake.estimate, after.estimate, station, chatter)
    } else {
      true
    }
  }

  misled = @known.quakes.filter_map((id, quake) => {
    if quake.estimate.has_between(station, chatter.from, chatter.to) { id } else { none }
  })

  for at, id in misled {
    invariant adds_updates(old @outbox, @outbox, @evidence)
    invariant spares_others(old self, self, station)
    invariant adds_jobs_for_held(old self, self, now)
    invariant every job in old @searches.jobs { @searches.jobs.has(job) }
    invariant holds_no_more(old @known, @known)
    invariant spares_other_times(old self, self, station, chatter)
    invariant every other: QuakeId {
      if misled[..at].has(other) {
        if @known.quakes.get(other) is some(after) {
          is_remainder((old @known.quakes)[other].estimate, after.estimate, station, chatter)
        }
      } else {
        identical(@known.quakes.get(other), (old @known.quakes).get(other))
      }
    }

    @strike_from(id, station, chatter, now)
  }
}

fn Associator.strike_from(
  edit self,
  id: QuakeId,
  station: Station,
  chatter: Chatter,
  now: Duration,
) {
  require @known.quakes.has(id)
  claim adds_updates(old @outbox, @outbox, @evidence) and @evidence == old @evidence
  claim spares_others(old self, self, station) and holds_no_more(old @known, @known)
  claim spares_other_times(old self, self, station, chatter)
  claim adds_jobs_for_held(old self, self, now)
  claim every job in old @searches.jobs { @searches.jobs.has(job) }
  claim every other: QuakeId {
    other == id or identical(@known.quakes.get(other), (old @known.quakes).get(other))
  }

  claim if @known.quakes.get(id) is some(after) {
    is_remainder((old @known.quakes)[id].estimate, after.estimate, station, chatter)
  }

  reports = @known.quakes[id].estimate.reports()
  prove every report in reports {
    @known.holds(report) and was_read(report, @evidence, @known.input)
  }

  own = reports.filter(report => report.station == station)
  struck = own.filter(report => chatter.from <= report.time <= chatter.to)
  update = @known.strike(id, struck, @evidence)
  prove if update.estimate is some(remainder) {
    every report: Report {
      if remainder.has(report) { (old @known).holds(report) }
    }
  }

  @outbox.push(update)
  match update.estimate {
    some(remainder) => @searches.add(@known.criteria.best_fitting(remainder), now)
    none => {
      @put_back(reports.filter(report => report.station != station), :orphaned, @evidence, now)
      @put_back(own.filter(report => not struck.has(report)), :unsearched, @evidence, now)
    }
  }
}
