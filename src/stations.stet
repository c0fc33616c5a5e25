// Each station's reports that support no quake, and the limit on how many it may send.
//
// Only those unexplained reports count toward the limit, since in a swarm an honest station reports
// often too. Ignored ones count as well, so a station stays ignored for as long as it chatters.
import ./catalog { Evidence, max_open, was_read }
import ./estimates { Report }
import ./millis { Span, Time }
import ./receipts { Chatter, Receipt, Verdict }
import ./stretches { Stretches }
import ./travel { Station }

// Once a station has this many unexplained reports, each new one replaces its oldest. There's no
// expiry by time, since a station whose clock was wrong could then make everyone's reports expire.
pub const max_remembered = 100

// A report that a quake lets go replaces none, since another station's chatter may be the cause. So
// there's also room for a P and an S from each open quake.
const capacity = max_remembered + 2 * max_open

// Reports that are still waiting for a search may yet be explained, as when a link comes back up
// and delivers a backlog. So some of them are excused, up to this many times the limit, and a
// report that needed that excuse is judged again later.
const excused_per_limit = 3

pub type ReportLimit = Int where 1 <= it <= max_remembered
pub type Window = Span where it >= 1
pub data ChatterLimit { max_reports: ReportLimit, window: Window }

// Why a report supports no quake. Only `unexplained` counts when a burst is judged again. Against a
// new report they all count, unless they're waiting for a search. Otherwise a chatterer could send
// four times the limit whenever the worker is overloaded.
pub type Reason =
  | unsearched   // Its search is still to end, or was skipped or cut short.
  | unexplained  // A whole search found no quake for it.
  | orphaned     // Another station's chatter was struck from its quake, which left too few.

// A report is loose if searches may use it, and otherwise it was part of some chatter. `since` is
// the evidence when it was read, or else that of the update that let it go.
data Entry { time: Time, is_loose: Bool, since: Evidence, reason: Reason = :unsearched }

pub type Stations {
  limit: ChatterLimit,
  // A list for each station, in the order that they came.
  entries: List<List<Entry>>,
  // The times that chatter has covered, which outlast its entries.
  pub readonly chattered: Stretches = Stretches.new(),
}
  claim every own in @entries { own.size <= capacity }

  // Rule 14: a time that chatter has covered stays covered.
  claim every method {
    every report: Report {
      if (old @chattered).covers(report) { @chattered.covers(report) }
    }
  }

// Rule 14: a station's new chatter is covered, and so is all that was. No other station's changes.
spec fn records(before: Stations, after: Stations, station: Station, chatter: Chatter?) -> Bool {
  every report: Report {
    was_covered = before.chattered.covers(report)
    if report.station == station and chatter is some(found) {
      if was_covered or found.from <= report.time <= found.to { after.chattered.covers(report) }
    } else {
      after.chattered.covers(report) == was_covered
    }
  }
}

// Each report that's remembered had been read by the evidence that's kept with it.
pub spec fn Stations.were_read(self, input: [Report]) -> Bool {
  every station, own in @entries {
    every entry in own {
      was_read(Report { station, time: entry.time }, entry.since, input)
    }
  }
}

// Every window that includes a new report has room for it, going by its own station's reports
// alone. Those whose times are in `unsearched` are waiting for a search, and only they are excused.
pub spec fn Stations.has_room(self, report: Report, unsearched: [Time]) -> Bool {
  own = @entries[report.station]
  searched = own.filter(entry => not unsearched.has(entry.time))
  every from: Int {
    if from <= report.time < from + @limit.window {
      sent_within(searched, from, @limit.window) < @limit.max_reports
        and sent_within(own, from, @limit.window) < min(4 * @limit.max_reports, 100)
    }
  }
}

// No window that includes a report has more than the limit, of those that have been ignored or
// that a whole search has failed to explain.
pub spec fn Stations.is_within_limit(self, report: Report) -> Bool {
  held_against =
    @entries[report.station].filter(entry => not entry.is_loose or entry.reason is :unexplained)
  every from: Int {
    if from <= report.time < from + @limit.window {
      sent_within(held_against, from, @limit.window) <= @limit.max_reports
    }
  }
}

// Two reports that are exactly a window apart are never in the same one.
spec fn sent_within(own: [Entry], from: Int, window: Window) -> Int {
  own.count(entry => 0 <= entry.time - from < window)
}

pub fn Stations.new(count: Size, limit: ChatterLimit) -> Stations {
  Stations { limit, entries: List.filled(count, []) }
}

// Keeps a new report, which is loose unless it's chatter.
pub fn Stations.hear(
  edit self,
  report: Report,
  evidence: Evidence,
  unsearched: [Time] = [],
) -> Receipt {
  claim (result.verdict is :accepted)
    == old (@has_room(report, unsearched) and not @chattered.covers(report))
  claim match result.verdict {
    :accepted => records(old self, self, report.station, none)
    :chatter(found) => records(old self, self, report.station, found)
    :late | :repeated => false
  }

  claim if result.verdict is :chatter(found) { found.from <= report.time <= found.to }
  claim if result.verdict is :chatter(_) and @is_loose(report) { (old self).is_loose(report) }
  claim if result.verdict is :accepted { @is_loose(report) }
  claim @entries[report.station].size <= max(100, old @entries[report.station].size)

  // Rule 12: a loose report stays so, unless it's the one that's forgotten or is part of the
  // chatter.
  claim every other: Report {
    if (old self).is_loose(other) and not @is_loose(other) {
      other == result.forgotten
        or (result.verdict is :chatter(found) and found.from <= other.time <= found.to)
    }
  }

  claim if result.forgotten is some(other) {
    (old self).is_loose(other) and old @entries[report.station].size >= 100
  }

  // Rule 5: nothing that it sends touches another station's reports.
  claim every station in 0..@entries.size {
    station == report.station or @entries[station] == old @entries[station]
  }

  verdict = @judge_new(report, unsearched)
  forgotten = @make_room(report.station)
  @entries[report.station].push(Entry {
    time: report.time,
    is_loose: verdict is :accepted,
    since: evidence,
  })

  Receipt { verdict, forgotten }
}

// If a new report is one too many for a window, then it and the station's other reports in that
// window are chatter. If it's only from a time that chatter has covered, then just it is.
fn Stations.judge_new(edit self, report: Report, unsearched: [Time]) -> Verdict {
  if @find_full_windows(report, unsearched) is some(windows) {
    :chatter(@ignore(report, windows))
  } else if @chattered.covers(report) {
    :chatter(Chatter { from: report.time, to: report.time, is_new: false })
  } else {
    :accepted
  }
}

// Removes a full station's oldest report. If that was loose, it's returned as forgotten.
fn Stations.make_room(edit self, station: Station) -> Report? {
  edit own = @entries[station]
  if own.size < max_remembered { return none }
  oldest = own.remove(0)
  if oldest.is_loose { Report { station, time: oldest.time } } else { none }
}

// Returns whether a window that includes this report would be over the limit if none were excused,
// which means counting every report that its station remembers.
pub fn Stations.needs_excuse(self, report: Report) -> Bool {
  @find_overfull_windows(report, counted: @entries[report.station]) is not none
}

pub fn Stations.note_unexplained(edit self, report: Report) {
  claim every other: Report { @is_loose(other) == (old self).is_loose(other) }

  for edit entry in @entries[report.station] {
    if entry.time == report.time and entry.reason is :unsearched { entry.reason = :unexplained }
  }
}

// Judges a report that needed an excuse, even if a quake has taken it since. If a window that
// includes it is over the limit, then the station's reports in that window are ignored.
pub fn Stations.judge_again(edit self, report: Report) -> Chatter? {
  claim (result is none) == (old self).is_within_limit(report)
  claim if result is none { identical(self, old self) }
  claim records(old self, self, report.station, result)
  claim every other: Report {
    if (old self).is_loose(other) { @is_loose(other) or @chattered.covers(other) }
  }

  // Rule 5: it touches no other station's reports.
  claim every station in 0..@entries.size {
    station == report.station or @entries[station] == old @entries[station]
  }

  counted =
    @entries[report.station].filter(entry => entry.reason is :unexplained or not entry.is_loose)
  @ignore(report, try @find_overfull_windows(report, counted))
}

// Ignores a station's reports in some windows that include this one, and records their stretch.
fn Stations.ignore(edit self, report: Report, windows: Windows) -> Chatter {
  claim every at, entry in old @entries[report.station] {
    @entries[report.station][at] == entry or result.from <= entry.time <= result.to
  }

  var chatter = Chatter { from: windows.from, to: report.time, is_new: true }
  for edit entry in @entries[report.station] {
    if not (windows.from <= entry.time < windows.end) { continue }
    chatter.to = max(chatter.to, entry.time)
    if not entry.is_loose { chatter.is_new = false }
    entry.is_loose = false
  }

  @chattered.add(report.station, chatter.from, chatter.to)
  chatter
}

// Finds the windows that would include a new report, and have no room for it.
fn Stations.find_full_windows(self, report: Report, unsearched: [Time]) -> Windows? {
  claim (result is none) == @has_room(report, unsearched)

  own = @entries[report.station]
  searched = own.filter(entry => not unsearched.has(entry.time))
  starts = window_starts(own, report.time, @limit.window)
  @limit.windows_where(starts, start => @limit.is_full(own, searched, start))
}

// Finds the windows that include a report, and have more of `counted` than the limit. A window may
// begin at any of its station's reports, whether or not that one is counted.
fn Stations.find_overfull_windows(self, report: Report, counted: [Entry]) -> Windows? {
  // Under overload, thousands of reports that were never searched may be judged at once.
  if counted.size <= @limit.max_reports { return none }
  starts = window_starts(@entries[report.station], report.time, @limit.window)
  @limit.windows_where(
    starts,
    start => count_in(counted, start, @limit.window) > @limit.max_reports,
  )
}

// Windows that overlap, from the start of the first until just before the `end` of the last.
data Windows { from: Time, end: Int }

// The starts have to be in order. Those between the first match and the last aren't tested.
inline fn ChatterLimit.windows_where(self, starts: [Time], matches: fn(Time) -> Bool) -> Windows? {
  first = try starts.first_where(start => matches(start))
  last = starts.last_where(start => matches(start)) else panic("the first is one")
  Windows { from: first, end: last + @window }
}

// Returns whether the window that starts at `from` has no room for another of a station's reports.
fn ChatterLimit.is_full(self, own: [Entry], searched: [Entry], from: Int) -> Bool {
  // A station's own reports never take it past what it remembers, so it couldn't exceed any more.
  with_excused = min((1 + excused_per_limit) * @max_reports, max_remembered)
  count_in(searched, from, @window) >= @max_reports or count_in(own, from, @window) >= with_excused
}

fn count_in(own: [Entry], from: Int, window: Window) -> Size {
  claim result == sent_within(own, from, window)

  own.count(entry => from <= entry.time < from + window)
}

// The window at `start` has all of the reports that the one at `other` has.
spec fn has_all_of(own: [Entry], start: Int, other: Int, window: Window) -> Bool {
  every entry in own {
    if other <= entry.time < other + window { start <= entry.time < start + window }
  }
}

// Returns the starts, in order, of the windows that begin at a report and include this time.
fn window_starts(own: [Entry], time: Time, window: Window) -> List<Time> {
  claim every start in result { start <= time < start + window }

  // They're the only ones worth trying, since any other can slide forward to one and lose nothing.
  claim every from: Int {
    if from <= time < from + window {
      any start in result { has_all_of(own, start, from, window) }
    }
  }

  starts =
    (own.map(entry => entry.time) + [time]).filter(start => start <= time < start + window).sorted()
  prove starts.has(time)
  prove every entry in own {
    if entry.time <= time < entry.time + window { starts.has(entry.time) }
  }

  prove every from: Int {
    if from <= time < from + window {
      any start in starts { has_all_of(own, start, from, window) }
    }
  } by {
    if starts.first_where(start => start >= from) is some(next) {
      prove has_all_of(own, next, from, window)
    }
  }

  starts
}

// Removes a report that a quake has taken.
pub fn Stations.remove(edit self, report: Report) {
  claim every other: Report {
    @is_loose(other) == (other != report and (old self).is_loose(other))
  }

  @entries[report.station].retain(entry => entry.time != report.time)
}

// `input` is every report that has been read, which only the proofs need.
pub fn Stations.remove_all(edit self, taken: [Report], input: ProofOnly<List<Report>>) {
  proved require @were_read(input)
  claim @were_read(input)
  claim every report: Report {
    if (old self).is_loose(report) { @is_loose(report) or taken.has(report) }
  }

  for report in taken { @remove(report) }
}

// Takes back a report that a quake has let go.
pub fn Stations.put_back(
  edit self,
  report: Report,
  evidence: Evidence,
  reason: Reason = :unsearched,
) {
  require @entries[report.station].size < capacity

  @entries[report.station].push(Entry {
    time: report.time,
    is_loose: true,
    since: evidence,
    reason,
  })
}

pub fn Stations.remembers(self, report: Report) -> Bool {
  @entries[report.station].any(entry => entry.time == report.time)
}

pub fn Stations.is_loose(self, report: Report) -> Bool {
  @entries.get(report.station) is some(own)
    and own.any(entry => entry.time == report.time and entry.is_loose)
}

// Returns whether a search with this evidence could have seen the report here.
pub fn Stations.had_by(self, report: Report, evidence: Evidence) -> Bool {
  @entries[report.station].any(entry => entry.time == report.time and entry.since <= evidence)
}

pub fn Stations.loose_reports(self) -> List<Report> {
  var reports = List<Report>()
  for station, own in @entries {
    for entry in own {
      if entry.is_loose { reports.push(Report { station, time: entry.time }) }
    }
  }

  reports
}
