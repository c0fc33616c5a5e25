// What the worker says about a station on standard error, and when.
import ./receipts { Receipt }
import ./travel { Station }

pub type Notice = chatter | late | forgetting

pub fn Notice.wording(self, station_name: Str) -> LogLine {
  match self {
    :chatter => "ignoring {station_name} while it chatters"
    :late => "refusing late reports from {station_name}"
    :forgetting => "forgetting old reports from {station_name}"
  }
}

pub type Notices { given: Set<(Station, Notice)> = Set() }

pub fn Notices.new() -> Notices { Notices {} }

// Returns the notices that a report calls for. Chatter gets one whenever it begins. A running
// worker prints no totals, so a station's first late report and its first forgotten one do too.
pub fn Notices.take_due(edit self, station: Station, receipt: Receipt) -> List<Notice> {
  var due = List<Notice>()
  match receipt.verdict {
    :chatter(chatter) => if chatter.is_new { due.push(:chatter) }
    :late => if @given.add((station, :late)) { due.push(:late) }
    :accepted | :repeated => {}
  }

  if receipt.forgotten is not none and @given.add((station, :forgetting)) { due.push(:forgetting) }
  due
}
