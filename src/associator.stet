// All of the worker's state, and how it changes when a report comes or a search ends. It never
// waits and reads no clock, so a test can try searches that end in any order.
part associator/chatter, associator/hearing, associator/rules, associator/searching

import ./archive { fits_recent }
import ./catalog {
  Catalog, Evidence, QuakeId, Update, history_shares_no_report, shares_no_report, was_read,
}
import ./estimates { Criteria, Estimate, Report }
import ./millis { Time }
import ./probation { Probation, Suspect }
import ./receipts { Chatter, Receipt }
import ./schedule { Job, Schedule, SearchId, carries_on, restarts }
import ./sieve { MinShift, Sieve }
import ./snapshots { Snapshot }
import ./stations { ChatterLimit, Reason, Stations }
import ./travel { Station }

pub data Settings {
  criteria: Criteria,
  chatter_limit: ChatterLimit,
  time_limit: Duration,
  min_shift: MinShift? = none,
}

// A station whose burst has been judged again and is chatter, and whether that's news.
pub data Chatterer { station: Station, is_new: Bool }

// Only this module can make or change one, so its snapshot's evidence can be trusted.
pub type Assignment {
  pub readonly id: SearchId,
  pub readonly deadline: Duration,
  pub readonly snapshot: Snapshot,
}

// The best that a search found, and whether it had tried every location.
pub data Outcome { estimate: Estimate?, is_complete: Bool }

pub data Totals {
  accepted: Int = 0,
  late: Int = 0,
  repeated: Int = 0,
  chatter: Int = 0,
  // Accepted reports that their stations gave up to make room, while searches could still use them.
  forgotten: Int = 0,
  // Searches that newer evidence stopped, or whose results it had overtaken.
  outdated: Int = 0,
  // Searches that ran out of time, or never got a turn.
  cut_short: Int = 0,
  skipped: Int = 0,
}

pub type Associator {
  known: Catalog,
  senders: Stations,
  searches: Schedule,
  probation: Probation,
  evidence: Evidence = 0,
  outbox: List<Update> = [],
  sieve: Sieve?,
  // Every update that has been taken for output, in order.
  taken: ProofOnly<List<Update>> = proof_only([]),
  pub readonly totals: Totals = Totals {},
}
  // What's taken for output is the catalog's history, whole and in order, so it keeps rules 1 to 4.
  claim identical(@known.history, @taken + @outbox)

  // A sieve is given all of it, so what it returns keeps rules 9 to 11.
  claim if @sieve is some(sieve) { identical(sieve.given, @taken) }

  // Rule 4: the evidence is the number of reports that have been read.
  claim @evidence == @known.input.size
  claim @senders.were_read(@known.input)

  // Rule 7: the quakes that are open stay few.
  claim @known.quakes.size <= 200

pub fn Associator.new(settings: Settings) -> Associator {
  Associator {
    known: Catalog.new(settings.criteria),
    senders: Stations.new(settings.criteria.times.stations.size, settings.chatter_limit),
    searches: Schedule.new(settings.time_limit, settings.chatter_limit.max_reports),
    probation: Probation.new(settings.chatter_limit.window + settings.criteria.reach()),
    sieve: settings.min_shift.map(shift => Sieve.new(shift)),
  }
}

// Looks for a new home for each report that an update with this evidence has let go.
fn Associator.put_back(
  edit self,
  let_go: [Report],
  reason: Reason,
  evidence: Evidence,
  now: Duration,
) {
  proved require every report in let_go { was_read(report, evidence, @known.input) }
  claim identical(@known, old @known) and @searches.time_limit == old @searches.time_limit
  claim every job in old @searches.jobs { @searches.jobs.has(job) }
  claim every job in @searches.jobs {
    (old @searches.jobs).has(job) or (@is_new_job(job, now) and let_go.has(job.seed))
  }

  claim every report: Report {
    @senders.is_loose(report) == ((old @senders).is_loose(report) or let_go.has(report))
  }

  for report in let_go {
    @senders.put_back(report, evidence, reason)
    @searches.add(report, now)
  }
}

pub fn Associator.update_count(self) -> Size { @outbox.size }

// Takes every update that's waiting, and returns those to print.
pub fn Associator.take_updates(edit self) -> List<Update> {
  claim identical(@taken, @known.history)
  claim match (old @sieve, @sieve) {
    (none, none) => identical(@taken, old @taken + result)
    (some(before), some(after)) =>
      identical(after.printed, before.printed + result) and shares_no_report(after.printed)
    else => false
  }

  proof history_shares_no_report(@known)
  @taken = proof_only(@taken + @outbox)
  updates = replace(edit @outbox, [])
  if edit @sieve is some(sieve) { sieve.sift(updates, @known.quakes) } else { updates }
}

// Returns whether every search has ended, every burst been judged and every update been taken.
pub fn Associator.is_idle(self) -> Bool {
  @searches.jobs.is_empty() and @probation.suspects.is_empty() and @outbox.is_empty()
}
