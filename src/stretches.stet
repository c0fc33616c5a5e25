// A set of each station's times that only grows, and yet stays small. They're kept by station, so
// that one with a wrong clock can only widen its own.
import ./estimates { Report }
import ./millis { Time }
import ./travel { Station }

// Beyond this many, a station's two nearest stretches are joined. The widest gaps last, such as the
// one between the present and where a wrong clock once put a quake.
const max_stretches = 16

// Both of its ends are included.
data Stretch { from: Time, to: Time }

fn Stretch.overlaps(self, other: Stretch) -> Bool { @from <= other.to and other.from <= @to }

// Each station's stretches are in order of their starts.
pub type Stretches { by_station: Map<Station, List<Stretch>> = Map() }
  claim every _, own in @by_station { own.size <= max_stretches }

pub fn Stretches.new() -> Stretches { Stretches {} }

pub fn Stretches.covers(self, report: Report) -> Bool {
  @by_station.get(report.station) is some(own) and is_within(own, report.time)
}

pub spec fn Stretches.stretch_count(self, station: Station) -> Int {
  if @by_station.get(station) is some(own) { own.size } else { 0 }
}

spec fn Stretches.is_full(self, station: Station) -> Bool { @stretch_count(station) >= 16 }

fn is_within(stretches: [Stretch], time: Time) -> Bool {
  stretches.any(stretch => stretch.from <= time <= stretch.to)
}

pub fn Stretches.add(edit self, station: Station, from: Time, to: Time) {
  require from <= to

  // These times are covered, and what was covered stays so.
  claim every report: Report {
    if (report.station == station and from <= report.time <= to) or (old self).covers(report) {
      @covers(report)
    }
  }

  // No other becomes covered, unless this station has to join two stretches.
  claim every report: Report {
    @covers(report) == (old self).covers(report)
      or (report.station == station and (from <= report.time <= to or (old self).is_full(station)))
  }

  claim every other: Station {
    other == station or @stretch_count(other) == (old self).stretch_count(other)
  }

  claim @stretch_count(station) <= (old self).stretch_count(station) + 1

  edit own = @by_station.get_or_insert(station, [])
  merge_in(edit own, Stretch { from, to })
  if own.size > max_stretches { join_nearest(edit own) }
}

// Adds one wave's reports.
pub fn Stretches.add_all(edit self, onsets: Map<Station, Time>) {
  claim every report: Report {
    if onsets.get(report.station) == report.time or (old self).covers(report) { @covers(report) }
  }

  claim adds_no_more(old self, self, onsets)

  for station, time in onsets {
    invariant every other: Station {
      if _rest.has(other) { @stretch_count(other) == (old self).stretch_count(other) }
    }

    @add(station, time, time)
  }
}

// Only these reports have become covered, except where one of their stations had to join two
// stretches. Each has added one stretch at most.
spec fn adds_no_more(before: Stretches, after: Stretches, onsets: Map<Station, Time>) -> Bool {
  every report: Report {
    if after.covers(report) and not before.covers(report) {
      onsets.get(report.station) is some(time)
        and (time == report.time or before.is_full(report.station))
    }
  }
    and every station: Station {
      after.stretch_count(station)
        <= before.stretch_count(station) + (if onsets.has(station) { 1 } else { 0 })
    }
}

// Adds a stretch, as one with those that it overlaps.
fn merge_in(edit stretches: List<Stretch>, added: Stretch) {
  require added.from <= added.to
  claim stretches.size <= (old stretches).size + 1
  claim every time: Time {
    is_within(stretches, time) == (is_within(old stretches, time) or added.from <= time <= added.to)
  }

  var whole = added
  for stretch in stretches {
    if stretch.overlaps(added) { whole = spanning(whole, stretch) }
  }

  stretches.retain(stretch => not stretch.overlaps(added))
  stretches.insert(stretches.count(stretch => stretch.from < whole.from), whole)
}

fn spanning(first: Stretch, second: Stretch) -> Stretch {
  Stretch { from: min(first.from, second.from), to: max(first.to, second.to) }
}

fn join_nearest(edit stretches: List<Stretch>) {
  require stretches.size >= 2
  claim stretches.size == (old stretches).size - 1
  claim every time: Time {
    if is_within(old stretches, time) { is_within(stretches, time) }
  }

  gaps = List.filled_by(stretches.size - 1, at => stretches[at + 1].from - stretches[at].to)
  at = gaps.find_min_by(gap => gap) else panic("two stretches have a gap")
  next = stretches.remove(at + 1)
  stretches[at] = spanning(stretches[at], next)
}
