// Reports and updates as lines of JSON.
import json { Json }
import ./catalog { Update }
import ./estimates { Report }
import ./millis { Seconds, Time, to_seconds }
import ./travel { Station, Table }

data ReportLine is Json { station: Text, time: F64 }

type Status = early | revised | withdrawn

data UpdateLine is Json {
  quake: Int,
  update: Int,
  status: Status,
  evidence: Int,
  location: Text? = none,
  origin: Seconds? = none,
  reports: Map<Text, Seconds>? = none,
  s_reports: Map<Text, Seconds>? = none,
}

pub data BadReport { message: Text }

pub fn parse_report(times: Table, line: [u8]) -> Report {
  sent = json.decode<ReportLine>(line) catch e { fail BadReport { message: "{e}" } }
  station = times.find_station(sent.station)
    else fail BadReport { message: "station {json.quote(sent.station)} isn't in the table" }
  time = millis.time_from_seconds(sent.time)
    else fail BadReport { message: "the time is over 10^12 seconds from zero" }
  Report { station, time }
}

pub fn format_report(times: Table, report: Report) -> Text {
  line = ReportLine { station: times.stations[report.station], time: F64(report.time) / 1000.0 }
  "{json.encode(line)}\n"
}

pub fn format_update(times: Table, update: Update) -> Text {
  var line = UpdateLine {
    quake: update.quake,
    update: update.number,
    status: :withdrawn,
    evidence: update.evidence,
  }

  if update.estimate is some(estimate) {
    line.status = if update.number == 1 { :early } else { :revised }
    line.location = times.locations[estimate.location]
    line.origin = to_seconds(estimate.origin)
    line.reports = list_onsets(times, estimate.onsets)
    if not estimate.s_onsets.is_empty() { line.s_reports = list_onsets(times, estimate.s_onsets) }
  }

  "{json.encode(line)}\n"
}

fn list_onsets(times: Table, onsets: Map<Station, Time>) -> Map<Text, Seconds> {
  in_order = onsets.map((station, time) => (time, station)).sorted()
  Map.of(in_order, ((time, station)) => (times.stations[station], to_seconds(time)))
}
