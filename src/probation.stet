// Reports that were let in only because others were waiting for a search, and when each is due to
// be judged again.
import ./estimates { Report }
import ./schedule { Job }

// It doesn't wait for a search whose deadline is after `cutoff`, so that a stream of reports can't
// put off its judgment.
pub data Suspect { report: Report, cutoff: Duration }

pub type Probation {
  // How far from a suspect a search's seed may be, and still explain a report in its window.
  span: Int,
  pub readonly suspects: List<Suspect> = [],
}

pub fn Probation.new(span: Int) -> Probation { Probation { span } }

pub fn Probation.add(edit self, suspect: Suspect) { @suspects.push(suspect) }

// A suspect waits for other stations' searches as well as for its own. Those of its own may have
// begun before the rest of a backlog was read, and then it takes the others to find the quakes.
pub spec fn Probation.waits(self, suspect: Suspect, jobs: [Job], now: Duration) -> Bool {
  any job in jobs {
    (job.search is not none or job.deadline > now)
      and job.deadline <= suspect.cutoff
      and suspect.report.time - @span <= job.seed.time <= suspect.report.time + @span
  }
}

// Removes the suspects that have no search left to wait for, and returns their reports.
pub fn Probation.take_due(edit self, jobs: [Job], now: Duration) -> List<Report> {
  claim every suspect in @suspects { @waits(suspect, jobs, now) }
  claim every suspect in old @suspects {
    if @waits(suspect, jobs, now) { @suspects.has(suspect) } else { result.has(suspect.report) }
  }

  claim every report in result {
    any suspect in old @suspects { suspect.report == report and not @waits(suspect, jobs, now) }
  }

  if @suspects.is_empty() { return [] }

  // There may be thousands of both, so each suspect looks at just the jobs that are near it.
  var live = jobs.filter(job => job.search is not none or job.deadline > now)
  live.sort_by_int(job => job.seed.time)

  var due = List<Report>()
  for suspect in replace(edit @suspects, []) {
    if any_near(live, suspect, @span) { @suspects.push(suspect) } else { due.push(suspect.report) }
  }

  due
}

// The jobs have to be in order of their seeds' times.
fn any_near(jobs: [Job], suspect: Suspect, span: Int) -> Bool {
  time = suspect.report.time
  for job in jobs[jobs.partition_point(each => each.seed.time < time - span)..] {
    if job.seed.time > time + span { break }
    if job.deadline <= suspect.cutoff { return true }
  }

  false
}
