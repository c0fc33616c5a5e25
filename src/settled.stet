// The times at which each station's reports are late, because they might support a quake that has
// been settled and forgotten. They're kept by station, so that stations with wrong clocks can only
// make their own reports late.
import ./estimates { Report }
import ./millis { Time }
import ./travel { Station }

// Beyond this many, a station's two nearest stretches are joined. The widest gaps last, such as the
// one between the present and where a wrong clock once put a quake.
const max_stretches = 16

// Both of its ends are included.
data Stretch { from: Time, to: Time }

// Each station's stretches are in order of their starts.
pub type Settled { stretches: Map<Station, List<Stretch>> = Map() }
  claim every _, own in @stretches { own.size <= max_stretches }

pub fn Settled.new() -> Settled { Settled {} }

pub fn Settled.covers(self, report: Report) -> Bool {
  @stretches.get(report.station) is some(own) and is_within(own, report.time)
}

pub spec fn Settled.stretch_count(self, station: Station) -> Int {
  if @stretches.get(station) is some(own) { own.size } else { 0 }
}

spec fn Settled.is_full(self, station: Station) -> Bool { @stretch_count(station) >= 16 }

fn is_within(stretches: [Stretch], time: Time) -> Bool {
  stretches.any(stretch => stretch.from <= time <= stretch.to)
}

fn Settled.add(edit self, added: Report) {
  // The report is late, and what was late stays so.
  claim @covers(added)
  claim every report: Report {
    if (old self).covers(report) { @covers(report) }
  }

  // No other becomes late, unless this station has to join two stretches.
  claim every report: Report {
    report == added
      or @covers(report) == (old self).covers(report)
      or (report.station == added.station and (old self).is_full(added.station))
  }

  claim every station: Station {
    station == added.station or @stretch_count(station) == (old self).stretch_count(station)
  }

  claim @stretch_count(added.station) <= (old self).stretch_count(added.station) + 1

  time = added.time
  edit own = @stretches.get_or_insert(added.station, [])
  if is_within(own, time) { return }
  own.insert(own.count(stretch => stretch.from < time), Stretch { from: time, to: time })
  if own.size > max_stretches { join_nearest(edit own) }
}

// Adds one wave's reports.
pub fn Settled.add_all(edit self, onsets: Map<Station, Time>) {
  claim every report: Report {
    if onsets.get(report.station) == report.time or (old self).covers(report) { @covers(report) }
  }

  claim adds_no_more(old self, self, onsets)

  for station, time in onsets {
    invariant every other: Station {
      if _rest.has(other) { @stretch_count(other) == (old self).stretch_count(other) }
    }

    @add(Report { station, time })
  }
}

// Only these reports have become late, except where one of their stations had to join two
// stretches. Each has added one stretch at most.
spec fn adds_no_more(before: Settled, after: Settled, onsets: Map<Station, Time>) -> Bool {
  every report: Report {
    if after.covers(report) and not before.covers(report) {
      onsets.get(report.station) is some(time)
        and (time == report.time or before.is_full(report.station))
    }
  }
    and every station: Station {
      after.stretch_count(station)
        <= before.stretch_count(station) + (if onsets.has(station) { 1 } else { 0 })
    }
}

fn join_nearest(edit stretches: List<Stretch>) {
  require stretches.size >= 2
  claim stretches.size == (old stretches).size - 1
  claim every time: Time {
    if is_within(old stretches, time) { is_within(stretches, time) }
  }

  gaps = List.filled_by(stretches.size - 1, at => stretches[at + 1].from - stretches[at].to)
  at = gaps.find_min_by(gap => gap) else panic("two stretches have a gap")
  next = stretches.remove(at + 1)
  stretches[at] = Stretch {
    from: min(stretches[at].from, next.from),
    to: max(stretches[at].to, next.to),
  }
}
