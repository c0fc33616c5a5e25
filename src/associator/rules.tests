// The audit. It plays a tangle of quakes and chatter in a random order, accounts for every report,
// deadline and cancel after each step, and then has the listener check what would be printed.
import random
import ../listener
import ../messages
import ../networks { row, row_with_s }
import ../samples { row_criteria }

test "the rules hold in whatever order reports come and searches end" (seed: u32, is_full: Bool) {
  run_audit(seed, is_full)
}

test "the rules hold with S reports, in whatever order they come and searches end" (
  seed: u32,
  is_full: Bool,
) {
  run_audit(seed, is_full, has_s_times: true)
}

test "the rules hold when two stations are struck from one quake at once" {
  run_audit(1838821286, false)
}

fn run_audit(seed: u32, is_full: Bool, has_s_times: Bool = false) {
  var rng = random.new(seed), associator = on_the_row(has_s_times)

  // After a long run, stations remember as many reports as they can.
  strays = if is_full { [0, 2, 4].flat_map(station => strays_of(Station(station))) } else { [] }
  associator.play(strays)

  coming = tangle(edit rng, has_s_times)
  race = Race { associator, steps: [:hear, :start, :judge, :finish], coming }
  var audit = Audit { race, sent: strays, owed: Set.of(strays) }
  while audit.race.has_work() or not audit.race.associator.probation.suspects.is_empty() {
    audit.step(edit rng)
  }

  times = row_criteria().times
  input = audit.sent.map(report => messages.format_report(times, report))
  output = audit.race.associator.take_updates().map(update => messages.format_update(times, update))
  network = if has_s_times { row_with_s } else { row }
  standing = listener.check_output(network, input.join(""), output.join(""))
  expect standing.size == audit.race.associator.known.quakes.size
}

// Watches a race, and keeps its own account of what rules 4 to 6 and 12 allow.
type Audit {
  race: Race,
  sent: List<Report>,
  // The reports that the associator has to keep.
  owed: Set<Report>,
  due: List<Due> = [],
  // The seeds of the searches that this step's judging of bursts has added for quakes.
  strike_seeds: List<Report> = [],
}

// A search that a report is due, going by when it became loose or its quake had chatter struck.
data Due { seed: Report, deadline: Duration, may_be_held: Bool, was_canceled: Bool = false }

fn Due.is_for(self, seed: Report, deadline: Duration) -> Bool {
  @seed == seed and @deadline == deadline
}

fn Audit.step(edit self, edit rng: random.Rng) {
  @race.now += 1ms * rng.below(100)
  before = @race.associator
  match @race.step(edit rng) {
    some(:heard(report, receipt)) => @check_hearing(before, report, receipt)
    some(:started(assignment)) => @check_start(assignment)
    some(:judged(chatterers)) => @check_judging(before, chatterers.map(each => each.station))
    some(:finished(assignment)) => @check_finish(before, assignment)
    some(:printed(_)) => panic("an audit leaves the updates for its listener")
    none => {}
  }

  @check_accounts(before)
}

fn Audit.check_hearing(edit self, before: Associator, report: Report, receipt: Receipt) {
  after = @race.associator
  published = after.outbox[before.outbox.size..]
  Receipt { verdict, forgotten } = receipt
  @sent.push(report)
  if verdict is :accepted { expect @owed.add(report) }
  expect published.all(update => update.evidence == @sent.size)

  // A quake that stands once chatter has been struck from it gets one search.
  for update in published {
    estimate = update.estimate else continue
    seeds = estimate.reports().filter(each => @added_jobs(before.searches.jobs, each) > 0)
    expect seeds.size == 1 and @added_jobs(before.searches.jobs, seeds[0]) == 1
    @due.push(Due { seed: seeds[0], deadline: @race.now + 1s, may_be_held: true })
  }

  // It may push out its own station's oldest, and chatter takes along those within the window.
  var lost = @owed.difference(after.checked_reports()).keys()
  expect lost.all(each => each.station == report.station)
  for each in lost { @owed.swap_remove(each) }
  if verdict is :chatter(_) {
    lost.retain(each => (each.time - report.time).abs() >= 10_000)
  }

  expect lost.size <= 1 and lost.all(each => strays_of(report.station).has(each))
  expect after.totals.forgotten == before.totals.forgotten + lost.size and forgotten == lost.first()

  for assignment in @race.running.filter(each => before.is_wanted(each.id)) {
    seed = assignment.snapshot.seed
    if after.is_wanted(assignment.id) or not @owed.has(seed) { continue }
    expect verdict is :accepted and after.searches.jobs.any(job => job.seed == seed)
    edit due = @due.first_where(
      each => each.is_for(seed, assignment.deadline) and not each.was_canceled
    ) else panic("a search was canceled twice")
    due.was_canceled = true
    due.deadline = @race.now + 1s
  }
}

// Only a station that has sent more than its limit within a window may lose reports.
fn Audit.check_judging(edit self, before: Associator, chatterers: [Station]) {
  after = @race.associator
  published = after.outbox[before.outbox.size..]

  // Several stations may be struck from one quake, and each strike that leaves it adds a search.
  for update in published {
    expect update.evidence == @sent.size
    seed = after.known.criteria.best_fitting(update.estimate else continue)
    @strike_seeds.push(seed)
    @due.push(Due { seed, deadline: @race.now + 1s, may_be_held: true })
  }

  for lost in @owed.difference(after.checked_reports()).keys() {
    near =
      @sent.count(each => each.station == lost.station and (each.time - lost.time).abs() < 10_000)
    expect chatterers.has(lost.station) and near > 3
    @owed.swap_remove(lost)
  }
}

fn Audit.check_start(self, assignment: Assignment) {
  expect assignment.snapshot.evidence == @sent.size
  expect assignment.deadline > @race.now
  expect @due.any(due => due.is_for(assignment.snapshot.seed, assignment.deadline))
}

fn Audit.check_finish(edit self, before: Associator, assignment: Assignment) {
  after = @race.associator
  published = after.outbox[before.outbox.size..]
  expect published.all(update => update.evidence == assignment.snapshot.evidence)

  // An overtaken search may only announce one new quake, and tries again even if that has its seed.
  if after.totals.outdated > before.totals.outdated and not published.is_empty() {
    expect published.map(update => update.number) == [1]
    for edit due in @due {
      if due.is_for(assignment.snapshot.seed, assignment.deadline) { due.may_be_held = true }
    }
  }
}

// Checks that no report has been lost, that each one that has just become loose gets a search, and
// that every search is due.
fn Audit.check_accounts(edit self, before: Associator) {
  after = @race.associator
  expect after.checked_reports() == @owed
  loose = Set.of(after.senders.loose_reports())
  freed = loose.difference(Set.of(before.senders.loose_reports()))
  for seed in freed {
    @due.push(Due { seed, deadline: @race.now + 1s, may_be_held: false })
  }

  owed_searches = freed.keys() + replace(edit @strike_seeds, []).filter(seed => @owed.has(seed))
  for seed in owed_searches {
    expect @added_jobs(before.searches.jobs, seed) == owed_searches.count(each => each == seed)
  }

  // A search may outlast its seed's being taken, if another quake could have taken it too, or is a
  // twin of the one that did.
  known = after.known
  for edit due in @due {
    if loose.has(due.seed) { continue }
    for _, quake in known.quakes {
      if quake.estimate.has(due.seed) and known.has_twin(quake.estimate, due.seed) {
        due.may_be_held = true
      }

      if ways_to_add(quake.estimate, due.seed).any(joined => known.criteria.accepts(joined)) {
        due.may_be_held = true
      }
    }
  }

  jobs = after.searches.jobs
  @due.retain(due => {
    (due.may_be_held or loose.has(due.seed)) and jobs.any(job => due.is_for(job.seed, job.deadline))
  })

  expect jobs.all(job => @due.any(due => due.is_for(job.seed, job.deadline)))
}

// Returns how many jobs with a new deadline this step has added for a report.
fn Audit.added_jobs(self, before: [Job], seed: Report) -> Int {
  @race.associator.searches.jobs.count(job => job.seed == seed and job.deadline == @race.now + 1s)
    - before.count(job => job.seed == seed and job.deadline == @race.now + 1s)
}

// Returns an estimate with one more report, as each wave. Its station's other report is the other.
fn ways_to_add(estimate: Estimate, report: Report) -> List<Estimate> {
  var as_p = estimate, as_s = estimate
  for other in estimate.reports().filter(each => each.station == report.station) {
    as_p.s_onsets[other.station] = other.time
    as_s.onsets[other.station] = other.time
  }

  as_p.onsets[report.station] = report.time
  as_s.s_onsets[report.station] = report.time
  [as_p, as_s].filter(joined => joined.report_count() > estimate.report_count())
}

// Returns the reports that are loose or support a quake, having checked that none is in two places
// and that no others are waiting for a search.
fn Associator.checked_reports(self) -> Set<Report> {
  loose = @senders.loose_reports()
  held = @known.quakes.values().flat_map(quake => quake.estimate.reports())
  kept = Set.of(loose + held)
  expect kept.size == loose.size + held.size
  expect @searches.jobs.all(job => kept.has(job.seed))
  kept
}
