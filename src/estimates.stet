// What an estimate of a quake is, and what it takes for one to be announced.
import ./millis { Span, Time }
import ./travel { Location, Station, Table, Wave }

// A station's word that shaking began there at this time. The same word twice is one report.
pub data Report { station: Station, time: Time }

pub data Estimate {
  location: Location,
  // When the quake began, at that location.
  origin: Int,
  // The P reports that support it. They're kept by station, so no station can count twice.
  onsets: Map<Station, Time>,
  // Its S reports, which don't count toward enough stations.
  s_onsets: Map<Station, Time> = Map(),
}

pub inline fn Estimate.has(self, report: Report) -> Bool {
  @onsets.get(report.station) == report.time or @s_onset(report.station) == report.time
}

// Every report is looked up in every open quake, and with no S table this saves the call.
inline fn Estimate.s_onset(self, station: Station) -> Time? {
  if @s_onsets.is_empty() { none } else { @s_onsets.get(station) }
}

// Returns which wave one of its own reports is.
pub fn Estimate.wave_of(self, report: Report) -> Wave {
  if @s_onset(report.station) == report.time { :s } else { :p }
}

pub fn Estimate.report_count(self) -> Size { @onsets.size + @s_onsets.size }

pub fn Estimate.reports(self) -> List<Report> {
  claim every report: Report { result.has(report) == @has(report) }

  @onsets.map((station, time) => Report { station, time })
    + @s_onsets.map((station, time) => Report { station, time })
}

pub inline fn Estimate.has_any(self, matches: fn(Report) -> Bool) -> Bool {
  @onsets.any((station, time) => matches(Report { station, time }))
    or @s_onsets.any((station, time) => matches(Report { station, time }))
}

pub fn Estimate.has_between(self, station: Station, from: Time, to: Time) -> Bool {
  claim result == any time: Time { from <= time <= to and @has(Report { station, time }) }

  (@onsets.get(station) is some(p_time) and from <= p_time <= to)
    or (@s_onset(station) is some(s_time) and from <= s_time <= to)
}

pub fn Estimate.remove_where(edit self, matches: fn(Report) -> Bool) {
  @onsets.retain((station, time) => not matches(Report { station, time }))
  @s_onsets.retain((station, time) => not matches(Report { station, time }))
}

pub fn Estimate.shares_report(self, other: Estimate) -> Bool {
  claim result == not are_disjoint(self, other)

  @has_any(report => other.has(report))
}

// No report is in both, even as different waves.
pub spec fn are_disjoint(first: Estimate, second: Estimate) -> Bool {
  every report: Report { not (first.has(report) and second.has(report)) }
}

// An estimate is a quake's revision if it takes over half of that quake's reports.
pub fn is_enough_to_revise(taken: Size, report_count: Size) -> Bool { 2 * taken > report_count }

// One station would agree with itself at every location.
pub type MinStations = Int where it >= 2
pub type Tolerance = Span where it >= 1

pub data Criteria { times: Frozen<Table>, min_stations: MinStations, tolerance: Tolerance }

// Rule 1: enough distinct stations' P reports agree with the estimate, and every report is within
// the tolerance for its wave. Rule 2: a station's S is later than its P, so no report is both.
pub spec fn is_agreed(criteria: Criteria, estimate: Estimate) -> Bool {
  estimate.onsets.size >= criteria.min_stations
    and every station, time in estimate.onsets { is_on_time(criteria, estimate, station, time, :p) }
    and every station, time in estimate.s_onsets {
      is_on_time(criteria, estimate, station, time, :s)
        and if estimate.onsets.get(station) is some(p_time) { p_time < time }
    }
}

spec fn is_on_time(
  criteria: Criteria,
  estimate: Estimate,
  station: Station,
  time: Time,
  wave: Wave,
) -> Bool {
  criteria.times.travel_time(estimate.location, station, wave) is some(travel_time)
    and estimate.origin + travel_time - criteria.tolerance <= time
    and time <= estimate.origin + travel_time + criteria.tolerance
}

pub fn Criteria.accepts(self, estimate: Estimate) -> Bool {
  claim result == is_agreed(self, estimate)

  estimate.onsets.size >= @min_stations
    and estimate.onsets.all((station, time) => @fits(estimate, Report { station, time }, :p))
    and estimate.s_onsets.all((station, time) => {
      @fits(estimate, Report { station, time }, :s)
        and not (estimate.onsets.get(station) is some(p_time) and time <= p_time)
    })
}

// Returns whether an estimate has room for a report. One that it has from the same station may have
// to change its wave.
pub fn Criteria.could_add(self, estimate: Estimate, report: Report) -> Bool {
  station = report.station
  match (estimate.onsets.get(station), estimate.s_onset(station)) {
    (none, none) => @fits(estimate, report, :p) or @fits(estimate, report, :s)
    (some(held), none) | (none, some(held)) => held != report.time
      and @fits(estimate, Report { station, time: max(held, report.time) }, :s)
      and @fits(estimate, Report { station, time: min(held, report.time) }, :p)
    (some(_), some(_)) => false
  }
}

fn Criteria.fits(self, estimate: Estimate, report: Report, wave: Wave) -> Bool {
  @residual(estimate, report, wave) is some(residual) and residual <= @tolerance
}

// Returns how far a report is from the time that an estimate predicts for a wave, or none if that
// wave doesn't reach the station.
pub fn Criteria.residual(self, estimate: Estimate, report: Report, wave: Wave) -> Int? {
  travel_time = try @times.travel_time(estimate.location, report.station, wave)
  (report.time - travel_time - estimate.origin).abs()
}

// Returns the residual of one of an estimate's own reports.
pub fn Criteria.own_residual(self, estimate: Estimate, report: Report) -> Int {
  @residual(estimate, report, estimate.wave_of(report)) else panic("its stations are in range")
}

// Returns the report that is nearest to the time that its estimate predicts.
pub fn Criteria.best_fitting(self, estimate: Estimate) -> Report {
  claim estimate.has(result)

  estimate.reports().min_by(report => @own_residual(estimate, report))
    else panic("an estimate has reports")
}

// Returns the longest time that can separate two reports of one quake.
pub fn Criteria.reach(self) -> Int { max(@times.longest_p, @times.longest_s) + 2 * @tolerance }

// It compares just their times, so two reports that are within reach needn't fit any one quake.
pub fn Criteria.are_within_reach(self, first: Report, second: Report) -> Bool {
  (first.time - second.time).abs() <= @reach()
}
