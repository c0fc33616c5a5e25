// What an estimate of a quake is, and what it takes for one to be announced.
import ./millis { Span, Time }
import ./travel { Location, Station, Table }

// A station's word that shaking began there at this time. The same word twice is one report.
pub data Report { station: Station, time: Time }

pub data Estimate {
  location: Location,
  // When the quake began, at that location.
  origin: Int,
  // The reports that support it. They're kept by station, so no station can count twice.
  onsets: Map<Station, Time>,
}

pub fn Estimate.has(self, report: Report) -> Bool { @onsets.get(report.station) == report.time }

pub fn Estimate.reports(self) -> List<Report> {
  claim every report: Report { result.has(report) == @has(report) }

  @onsets.map((station, time) => Report { station, time })
}

pub fn Estimate.shares_report(self, other: Estimate) -> Bool {
  claim result == not are_disjoint(self, other)

  @onsets.any((station, time) => other.onsets.get(station) == time)
}

pub spec fn are_disjoint(first: Estimate, second: Estimate) -> Bool {
  every station, time in first.onsets { second.onsets.get(station) != time }
}

// One station would agree with itself at every location.
pub type MinStations = Int where it >= 2
pub type Tolerance = Span where it >= 1

pub data Criteria { times: Frozen<Table>, min_stations: MinStations, tolerance: Tolerance }

// Rule 1: enough distinct stations agree with the estimate, each within the tolerance.
pub spec fn is_agreed(criteria: Criteria, estimate: Estimate) -> Bool {
  estimate.onsets.size >= criteria.min_stations and every station, time in estimate.onsets {
    criteria.times.travel_time(estimate.location, station) is some(travel_time)
      and estimate.origin + travel_time - criteria.tolerance <= time
      and time <= estimate.origin + travel_time + criteria.tolerance
  }
}

pub fn Criteria.accepts(self, estimate: Estimate) -> Bool {
  claim result == is_agreed(self, estimate)

  estimate.onsets.size >= @min_stations and estimate.onsets.all((station, time) => {
    @residual(estimate, Report { station, time }) is some(residual) and residual <= @tolerance
  })
}

// Returns how far a report is from the time that an estimate predicts for it, or none if the
// station is out of the location's range.
pub fn Criteria.residual(self, estimate: Estimate, report: Report) -> Int? {
  travel_time = try @times.travel_time(estimate.location, report.station)
  (report.time - travel_time - estimate.origin).abs()
}

// Returns the report that is nearest to the time that its estimate predicts.
pub fn Criteria.best_fitting(self, estimate: Estimate) -> Report {
  claim estimate.has(result)

  estimate.reports()
      .min_by(report => @residual(estimate, report) else panic("its stations are in range"))
    else panic("an estimate has reports")
}

// Returns the longest time that can separate two reports of one quake.
pub fn Criteria.reach(self) -> Int { max(@times.longest_p, @times.longest_s) + 2 * @tolerance }

pub fn Criteria.may_share_quake(self, first: Report, second: Report) -> Bool {
  (first.time - second.time).abs() <= @reach()
}
