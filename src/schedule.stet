// Which reports still need a search, which goes next, and which searches are outdated. Times here
// are the worker's own, counted from its start, and have nothing to do with the stations' clocks.
import ./catalog { Catalog }
import ./estimates { Criteria, Estimate, Report }
import ./millis { Time }
import ./travel { Location, Station }

pub type SearchId = Int

pub data Job {
  seed: Report,
  deadline: Duration,
  // The latest search to have started when it was added.
  added_after: SearchId,
  // The search that's working on it now. Each run gets a new id.
  search: SearchId? = none,
  // Whether it's a restart after a cancel, or a retry after its result was overtaken.
  has_run_before: Bool = false,
}

// The jobs are in the order that they were added.
pub type Schedule {
  pub readonly time_limit: Duration,
  // A station with more jobs than this is flooding.
  job_limit: Int,
  pub readonly jobs: List<Job> = [],
  last_id: SearchId = 0,
}

// Rule 6: a job carries on from one of these. It has no more time, and if it had run before
// then it's still marked so.
pub spec fn carries_on(job: Job, before: [Job]) -> Bool {
  any earlier in before {
    job.seed == earlier.seed
      and job.deadline == earlier.deadline
      and (job.has_run_before or not earlier.has_run_before)
  }
}

// Rule 6: a running job has been canceled for the first time, and is now a restart with this
// deadline. A restart is never canceled, so that's the only time that its deadline moves.
pub spec fn restarts(before: Job, after: Job, deadline: Duration) -> Bool {
  before.search is not none
    and not before.has_run_before
    and after == Job { ..before, deadline, search: none, has_run_before: true }
}

pub fn Schedule.new(time_limit: Duration, job_limit: Int) -> Schedule {
  Schedule { time_limit, job_limit }
}

pub fn Schedule.add(edit self, seed: Report, now: Duration) {
  @jobs.push(Job { seed, deadline: now + @time_limit, added_after: @last_id })
}

// Returns the times of a station's reports whose searches haven't ended.
pub fn Schedule.unsearched(self, station: Station) -> List<Time> {
  claim every time: Time {
    result.has(time) == any job in @jobs { job.seed == Report { station, time } }
  }

  @jobs.filter(job => job.seed.station == station).map(job => job.seed.time)
}

// Cancels the running searches that a new report bears on, so that they start again with it and
// with its deadline, and returns how many. In a swarm there's always a newer report, so a search is
// left to finish if its job has run before or has used half of its time.
pub fn Schedule.cancel_outdated(
  edit self,
  criteria: Criteria,
  report: Report,
  now: Duration,
) -> Int {
  // Rule 6: no job is lost, and one that has run before isn't canceled.
  claim @jobs.size == (old @jobs).size
  claim every at, before in old @jobs {
    @jobs[at] == before or restarts(before, @jobs[at], now + @time_limit)
  }

  // A search is only put off by a report that's within reach, from a station that shares a
  // location.
  claim every at, before in old @jobs {
    @jobs[at] == before
      or (criteria.are_within_reach(before.seed, report) and any location: Location {
        criteria.times.travel_time(location, before.seed.station) is not none
          and criteria.times.travel_time(location, report.station) is not none
      })
  }

  // Rule 6: a warning is put off by half of the time limit at most.
  claim every at, before in old @jobs {
    @jobs[at].deadline - before.deadline <= max(@time_limit / 2, 0s)
  }

  var canceled = 0
  for edit job in @jobs {
    may_cancel =
      job.search is not none and not job.has_run_before and job.deadline - now > @time_limit / 2
    if may_cancel
        and criteria.are_within_reach(job.seed, report)
        and criteria.times.share_location(job.seed.station, report.station) {
      job.search = none
      job.deadline = now + @time_limit
      job.has_run_before = true
      canceled += 1
    }
  }

  canceled
}

// Removes the jobs for these seeds, which cancels their searches, and returns how many there were.
pub fn Schedule.drop_where(edit self, is_unwanted: fn(Report) -> Bool) -> Int {
  before = @jobs.size
  @jobs.retain(job => not is_unwanted(job.seed))
  before - @jobs.size
}

// Removes the jobs whose seeds a quake has taken. One stays if its seed could join another quake
// instead, or if this quake has a twin, since only its search would find that the two are one.
pub fn Schedule.drop_explained(edit self, estimate: Estimate, known: Catalog) {
  claim every job in old @jobs { @jobs.has(job) or estimate.has(job.seed) }
  claim every job in @jobs { (old @jobs).has(job) }

  _ = @drop_where(seed => {
    estimate.has(seed) and not known.has_place_for(seed) and not known.has_twin(estimate, seed)
  })
}

// Removes the jobs whose deadlines passed while they waited, and returns how many there were.
pub fn Schedule.drop_overdue(edit self, now: Duration) -> Int {
  before = @jobs.size
  @jobs.retain(job => job.search is not none or job.deadline > now)
  before - @jobs.size
}

spec fn Schedule.job_count(self, station: Station) -> Int {
  @jobs.count(job => job.seed.station == station)
}

spec fn Schedule.keeps_turn(self, job: Job) -> Bool {
  job.has_run_before and @job_count(job.seed.station) <= @job_limit
}

// Starts the most deserving job that's waiting:
// - A restart or a retry keeps the turn that it had, unless its station is flooding.
// - Otherwise a station with few jobs goes before one with many, so a flood only delays its sender.
// - A flooding station's restart or retry goes before its other jobs, as its time is running out.
// - Then the newest goes. Its search sees the older reports too, and under overload the oldest
//   would always be about to miss its deadline. `added_after` tells which is newer if the clock
//   hasn't moved, so that a replay doesn't depend on when the clock ticks.
pub fn Schedule.start_next(edit self) -> Job? {
  // Rule 15: a job that keeps its turn is only passed over for another that's at least as new.
  claim every job in old @jobs {
    if job.search is none and (old self).keeps_turn(job) {
      result is some(started)
        and (old self).keeps_turn(started)
        and started.deadline >= job.deadline
    }
  }

  // Rule 5: nothing else goes before a job whose station has fewer.
  claim every job in old @jobs {
    if job.search is none and result is some(started) and not (old self).keeps_turn(started) {
      (old self).job_count(started.seed.station) <= (old self).job_count(job.seed.station)
    }
  }

  var job_counts = Map<Station, Int>()
  for done, job in @jobs {
    invariant every station: Station {
      (job_counts.get(station) else 0) == @jobs[..done].count(each => each.seed.station == station)
    }

    job_counts.increment(job.seed.station)
  }

  at = try @jobs.find_min_by(job => {
    age = (0s - job.deadline, -job.added_after)
    count = job_counts[job.seed.station]
    rank = if job.has_run_before and count <= @job_limit { 0 } else { count }
    (job.search is not none, rank, not job.has_run_before, age)
  })

  if @jobs[at].search is not none { return none }
  @last_id += 1
  @jobs[at].search = @last_id
  @jobs[at]
}

pub fn Schedule.is_running(self, search: SearchId) -> Bool {
  @jobs.any(job => job.search == search)
}

// Removes a search's job and returns it, or returns none if the search had been canceled.
pub fn Schedule.finish(edit self, search: SearchId) -> Job? {
  @jobs.remove(try @jobs.find_where(job => job.search == search))
}

// Gives a finished job another try, within its old deadline.
pub fn Schedule.retry(edit self, job: Job) {
  @jobs.push(Job { ..job, search: none, has_run_before: true })
}
