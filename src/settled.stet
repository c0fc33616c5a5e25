// The times at which each station's reports are late, because they might support a quake that has
// been settled and forgotten. They're kept by station, so that stations with wrong clocks can only
// make their own reports late.
import ./estimates { Report }
import ./millis { Time }
import ./travel { Station }

// Beyond this many, a station's two nearest stretches are joined. The widest gaps last, such as the
// one between the present and where a wrong clock once put a quake.
const max_stretches = 16

// Both of its ends are included.
data Stretch { from: Time, to: Time }

// Each station's stretches are in order of their starts.
pub type Settled { stretches: Map<Station, List<Stretch>> = Map() }
  claim every _, own in @stretches { own.size <= max_stretches }

pub fn Settled.new() -> Settled { Settled {} }

pub fn Settled.covers(self, report: Report) -> Bool {
  @stretches.get(report.station) is some(own) and is_within(own, report.time)
}

pub spec fn Settled.is_full(self, station: Station) -> Bool {
  @stretches.get(station) is some(own) and own.size >= 16
}

fn is_within(stretches: [Stretch], time: Time) -> Bool {
  stretches.any(stretch => stretch.from <= time <= stretch.to)
}

pub fn Settled.add(edit self, added: Report) {
  // The report is late, and what was late stays so.
  claim @covers(added)
  claim every report: Report {
    if (old self).covers(report) { @covers(report) }
  }

  // No other becomes late, unless this station has to join two stretches.
  claim every report: Report {
    report == added
      or @covers(report) == (old self).covers(report)
      or (report.station == added.station and (old self).is_full(added.station))
  }

  claim every station: Station {
    station == added.station or @is_full(station) == (old self).is_full(station)
  }

  time = added.time
  edit own = @stretches.get_or_insert(added.station, [])
  if is_within(own, time) { return }
  own.insert(own.count(stretch => stretch.from < time), Stretch { from: time, to: time })
  if own.size > max_stretches { join_nearest(edit own) }
}

fn join_nearest(edit stretches: List<Stretch>) {
  require stretches.size >= 2
  claim stretches.size == (old stretches).size - 1
  claim every time: Time {
    if is_within(old stretches, time) { is_within(stretches, time) }
  }

  gaps = List.filled_by(stretches.size - 1, at => stretches[at + 1].from - stretches[at].to)
  at = gaps.find_min_by(gap => gap) else panic("two stretches have a gap")
  next = stretches.remove(at + 1)
  stretches[at] = Stretch {
    from: min(stretches[at].from, next.from),
    to: max(stretches[at].to, next.to),
  }
}
