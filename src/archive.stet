// Where and when the latest settled quakes were. Stations that a quake never heard from may deliver
// their reports of it long afterward, and those mustn't announce it again.
import ./estimates { Criteria, Estimate, Report }
import ./travel { Location, Wave }

// Only this many of the latest count.
const max_recent = 10_000

// Older ones are dropped this many at a time, since that visits every entry.
const batch_size = 1000

pub data Source { location: Location, origin: Int }

pub fn source_of(estimate: Estimate) -> Source {
  Source { location: estimate.location, origin: estimate.origin }
}

// `number` is how many quakes were settled before this one.
data Entry { source: Source, number: Size }

pub type Archive {
  // They're in order of origin, so that a report is only compared with those near it.
  kept: Deque<Entry> = Deque(),
  count: Size = 0,
  // Every quake that has been settled, in order.
  pub readonly added: ProofOnly<List<Source>> = proof_only([]),
}
  claim @count == @added.size
  claim is_in_order(@kept.items())
  claim every entry in @kept {
    entry.number < @count and @added[entry.number] == entry.source
  }
  claim every number, source in @added {
    number < @count - max_recent
      or any entry in @kept { entry.number == number and entry.source == source }
  }

spec fn is_in_order(entries: [Entry]) -> Bool {
  every i in 0..entries.size {
    every j in 0..i { entries[j].source.origin <= entries[i].source.origin }
  }
}

// Rule 13: a report is within the tolerance of a time that one of the last 10,000 predicts.
pub spec fn fits_recent(sources: [Source], criteria: Criteria, report: Report) -> Bool {
  any number, source in sources {
    number >= sources.size - 10_000
      and (source.predicts(criteria, report, :p) or source.predicts(criteria, report, :s))
  }
}

fn Source.predicts(self, criteria: Criteria, report: Report, wave: Wave) -> Bool {
  claim result
    == (criteria.times.travel_time(@location, report.station, wave) is some(travel_time)
      and -criteria.tolerance <= report.time - (@origin + travel_time) <= criteria.tolerance)

  travel_time = criteria.times.travel_time(@location, report.station, wave) else return false
  (report.time - travel_time - @origin).abs() <= criteria.tolerance
}

pub fn Archive.new() -> Archive { Archive {} }

pub fn Archive.add(edit self, source: Source) {
  claim @added == old @added + [source]

  at = @kept.size.partition_point(i => @kept[i].source.origin <= source.origin)
  @kept.insert(at, Entry { source, number: @count })
  @count += 1
  @added = proof_only(@added + [source])
  if @kept.size >= max_recent + batch_size {
    first = @count - max_recent
    proof stays_in_order(@kept.items(), first)
    @kept.retain(entry => entry.number >= first)
  }
}

proof fn stays_in_order(entries: [Entry], first: Int) {
  require is_in_order(entries)
  claim is_in_order(entries.filter(entry => entry.number >= first))
}

pub fn Archive.predicts(self, criteria: Criteria, report: Report) -> Bool {
  claim result == fits_recent(@added, criteria, report)

  from = @kept.size.partition_point(i => @kept[i].source.origin < report.time - criteria.reach())
  for at in from..@kept.size {
    Entry { source, number } = @kept[at]
    if source.origin > report.time + criteria.tolerance { break }
    if number < @count - max_recent { continue }
    if source.predicts(criteria, report, :p) or source.predicts(criteria, report, :s) {
      return true
    }
  }

  false
}
