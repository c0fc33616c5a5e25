import random
import ./listener
import ./messages
import ./networks { row, row_with_s }
import ./samples { east, exact, middle, row_criteria, two_wave_criteria, west }
import ./search
import ./travel { Wave }

fn on_the_row(has_s_times: Bool = false, min_shift: MinShift? = none) -> Associator {
  Associator.new(Settings {
    criteria: if has_s_times { two_wave_criteria() } else { row_criteria() },
    chatter_limit: ChatterLimit { max_reports: 3, window: 10_000 },
    time_limit: 1s,
    min_shift,
  })
}

fn Associator.complete(edit self, assignment: Assignment, now: Duration = 0s) {
  var best: search.Finding? = none
  if assignment.snapshot.is_worth_searching() {
    for pass in 0..search.pass_count(assignment.snapshot) {
      best = search.better(best, search.run_pass(assignment.snapshot, pass))
    }
  }

  @finish_search(assignment, Outcome { estimate: best?.estimate, is_complete: true }, now)
}

// Runs the searches that are waiting, as one searcher would, and returns the stations it names.
fn Associator.catch_up(edit self, now: Duration = 0s) -> List<Station> {
  var named = List<Station>()
  loop {
    named.extend(@judge_bursts(now).filter(each => each.is_new).map(each => each.station))
    assignment = @start_search(now) else return named
    @complete(assignment, now)
  }
}

// Hears each report and runs its searches before the next.
fn Associator.play(edit self, reports: [Report], now: Duration = 0s) {
  for report in reports {
    _ = @hear(report, now)
    _ = @catch_up(now)
  }
}

fn Associator.hear_backlog(edit self, reports: [Report], now: Duration = 0s) {
  for report in reports { expect @hear(report, now).verdict == :accepted }
}

fn Associator.start(edit self, now: Duration) -> Assignment {
  @start_search(now) else panic("a search is waiting")
}

// Takes the updates, and returns each one's quake, number, location and stations.
fn Associator.outline(edit self) -> List<Text> {
  @take_updates().map(update => {
    estimate = update.estimate else return "{update.quake}.{update.number} withdrawn"
    times = @known.criteria.times
    names = estimate.onsets.keys().sorted().map(station => times.stations[station]).join("")
    "{update.quake}.{update.number} {times.locations[estimate.location]} {names}"
  })
}

type Step = hear | start | judge | finish | print

// What a step did.
type Event =
  | heard(Report, Receipt)
  | started(Assignment)
  | judged(List<Chatterer>)
  | finished(Assignment)
  | printed(List<Update>)

// An associator whose reports come, and whose searches start and end, in a random order.
type Race {
  associator: Associator,
  // The steps to draw from. One that's listed twice is twice as likely.
  steps: List<Step>,
  coming: List<Report> = [],
  running: List<Assignment> = [],
  now: Duration = 0s,
}

fn Race.has_work(self) -> Bool {
  not @coming.is_empty() or not @associator.searches.jobs.is_empty()
}

// Returns none if the step that it drew had nothing to do.
fn Race.step(edit self, edit rng: random.Rng) -> Event? {
  match @steps[rng.below(@steps.size)] {
    :hear => {
      if @coming.is_empty() { return none }
      report = @coming.remove(0)
      :heard(report, @associator.hear(report, @now))
    }
    :start => :started(try @start())
    :judge => :judged(@associator.judge_bursts(@now))
    :finish => {
      if @running.is_empty() { return none }
      assignment = @running.remove(rng.below(@running.size))
      @associator.complete(assignment, @now)
      :finished(assignment)
    }
    :print => :printed(@associator.take_updates())
  }
}

fn Race.start(edit self) -> Assignment? {
  assignment = try @associator.start_search(@now)
  @running.push(assignment)
  assignment
}

test "an early estimate comes as soon as enough stations agree, and then its revisions" {
  var associator = on_the_row()
  reports = exact(west, 0, [0, 1, 2, 3, 4]).reports()
  associator.play(reports[..2])
  expect associator.outline() == []
  associator.play(reports[2..])
  expect associator.outline() == ["1.1 west ABC", "1.2 west ABCD", "1.3 west ABCDE"]
  expect associator.is_idle()
}

test "quakes that overlap are kept apart" {
  var associator = on_the_row()
  quakes = [exact(west, 0, [0, 1, 2, 3, 4]), exact(east, 500, [0, 1, 2, 3, 4, 5])]
  associator.play(quakes.flat_map(quake => quake.reports()).sorted_by(report => report.time))
  expect associator.known.quakes.map((_, quake) => quake.estimate) == quakes
}

// Thirty stations feel the one location at the same moment, and four have to agree within 500 ms.
fn in_a_ring() -> Associator {
  names = List.filled_by(30, n => "S{n}").join(",")
  times = travel.parse("location,{names}\ncenter{",0".repeat(30)}")
  Associator.new(Settings {
    criteria: Criteria { times: Frozen.of(times), min_stations: 4, tolerance: 500 },
    chatter_limit: ChatterLimit { max_reports: 5, window: 10_000 },
    time_limit: 1s,
  })
}

test "a stray report doesn't split a quake in two" {
  var associator = in_a_ring()
  real = List.filled_by(29, station => Report { station, time: 0 })
  associator.play(real[..20] + [Report { station: 29, time: 900 }] + real[20..])
  expect associator.known.quakes.map((_, quake) => quake.estimate.onsets.size) == [29]
}

fn Associator.play_backlog(edit self, reports: [Report]) {
  for report in reports { _ = @hear(report, 0s) }
  _ = @catch_up()
}

test "a stray that's searched first doesn't keep the reports that are waiting to join a quake" {
  var associator = in_a_ring()
  real = List.filled_by(29, station => Report { station, time: 0 })
  associator.play(real[..23])
  associator.play_backlog([Report { station: 29, time: 900 }] + real[23..])
  expect associator.known.quakes.map((_, quake) => quake.estimate.onsets.size) == [29]
}

test "an early stray and a late one don't each take half of a quake's backlog" {
  times: List<Time> = [
    95, -71, -79, 95, -85, -41, -54, -50, -77, 19, -96, 25, -85, -28, 77, 55, 3, 86, 48, -27, 65,
    83,
  ]
  real = List.filled_by(times.size, station => Report { station, time: times[station] })
  var associator = in_a_ring()
  associator.play_backlog(
    [Report { station: 29, time: 990 }, Report { station: 28, time: -1025 }] + real
  )
  expect associator.known.quakes.map((_, quake) => quake.estimate.onsets.size) == [22]
}

test "strays that are searched first leave one quake, however they divide its reports" (seed: u32) {
  var rng = random.new(seed), associator = in_a_ring()
  real = List.filled_by(rng.between(12, 28), station => {
    Report { station, time: rng.between(-100, 100) }
  })

  // Each is in reach of just some of the real reports.
  late = Report { station: 28, time: rng.between(900, 1100) }
  early = Report { station: 29, time: rng.between(-1100, -900) }
  associator.play_backlog([late, early] + real)
  expect associator.known.quakes.size == 1 and real.all(report => associator.known.holds(report))
}

test "one quake ends up with all of its reports, whatever strays come" (seed: u32) {
  var rng = random.new(seed), associator = in_a_ring()
  real = List.filled_by(rng.between(12, 28), station => {
    Report { station, time: rng.between(-100, 100) }
  })

  var coming = real + [28, 29].map(station => Report { station, time: rng.between(-1200, 1200) })
  rng.shuffle(edit coming)
  for backlog in coming.chunks(each(1, 3, 6, 10, 30)) { associator.play_backlog(backlog) }
  expect associator.known.quakes.size == 1 and real.all(report => associator.known.holds(report))
}

test "a quake is withdrawn once other quakes explain its reports better" {
  var associator = on_the_row()

  // A, B and F happen to fit a quake in the middle, until more reports of the real ones come.
  associator.play(exact(middle, 0, [0, 1, 5]).reports())
  associator.play(exact(east, 6000, [2, 3, 4]).reports())
  expect associator.outline() == ["1.1 middle ABF", "1.2 withdrawn", "2.1 east CDEF"]
  expect associator.senders.loose_reports() == exact(middle, 0, [0, 1]).reports()
}

test "reports that are sent twice don't make a second quake" {
  var associator = on_the_row()
  reports = exact(west, 0, [0, 1, 2]).reports()
  associator.play(reports[..2] + reports + reports)
  expect associator.outline() == ["1.1 west ABC"]
  expect associator.totals == Totals { accepted: 3, repeated: 5 }
}

test "a chattering station doesn't count toward a quake" {
  var associator = on_the_row()
  chatter = List.filled_by(100, n => Report { station: 2, time: 100 * n })
  associator.play(chatter[..3])
  expect associator.hear(chatter[3], 0s).begins_chatter()
  expect associator.hear(chatter[4], 0s).continues_chatter()
  expect associator.is_idle()

  associator.play(chatter[5..] + exact(west, 0, [0, 1, 3, 4]).reports())
  expect associator.outline() == ["1.1 west ABD", "1.2 west ABDE"]
}

fn Receipt.begins_chatter(self) -> Bool { @verdict is :chatter(chatter) and chatter.is_new }

fn Receipt.continues_chatter(self) -> Bool { @verdict is :chatter(chatter) and not chatter.is_new }

fn from_c(times: [Time]) -> List<Report> { times.map(time => Report { station: 2, time }) }

test "a report that comes out of order doesn't make chatter of those on either side of it" {
  var associator = on_the_row()

  // No 10 s have more than three of C's reports, which is its limit.
  associator.play(from_c([-5500, -5000, 13_000]) + exact(west, 0, [0, 1, 2]).reports())
  expect associator.outline() == ["1.1 west ABC"] and associator.totals.chatter == 0
}

test "a backlog of real reports isn't taken for chatter" {
  var associator = on_the_row()
  for n in 0..8 {
    for report in exact(west, 700 * n, [0, 1, 2]).reports() {
      expect associator.hear(report, 0s).verdict == :accepted
    }
  }

  expect associator.catch_up() == [] and associator.known.quakes.size == 8
}

// Returns eight quakes in the west at A, B and C, which are all within one window.
fn dense_quakes() -> List<Report> {
  List.filled_by(8, n => exact(west, 700 * n, [0, 1, 2])).flat_map(quake => quake.reports())
}

test "a backlog isn't chatter even if its first searches began before the rest was read" (
  seed: u32,
) {
  var rng = random.new(seed), backlog = dense_quakes()
  if rng.chance(0.5) {
    rng.shuffle(edit backlog)
  } else {
    backlog.sort_by(report => report.station)
  }

  var race = Race { associator: on_the_row(), steps: [:start, :finish, :finish] }
  for report in backlog {
    race.associator.hear_backlog([report])
    if rng.chance(0.7) { _ = race.start() }
  }

  while race.has_work() {
    expect race.associator.judge_bursts(0s) == []
    _ = race.step(edit rng)
  }

  expect race.associator.catch_up() == [] and race.associator.known.quakes.size == 8
}

// Returns reports from C that are 500 ms apart.
fn burst(first: Time, count: Int) -> List<Report> {
  from_c(List.filled_by(count, n => Time(first + 500 * n)))
}

test "a backlog is chatter once searches have left more than the limit unexplained" {
  (count, is_one_explained) = (each(1..=12), each(true, false))
  var associator = on_the_row()
  if is_one_explained { associator.play(exact(west, 0, [0, 1]).reports()) }
  associator.hear_backlog(burst(4000, count))
  expect associator.probation.suspects.size == max(count - 3, 0)
  unexplained = if is_one_explained { count - 1 } else { count }
  expect associator.catch_up() == if unexplained > 3 { [2] } else { [] }
  expect associator.senders.loose_reports().size == if unexplained > 3 { 0 } else { unexplained }

  // The first came before the chatter began.
  expect associator.known.quakes.size == if is_one_explained { 1 } else { 0 }
  expect associator.totals.chatter == 0 and associator.probation.suspects.is_empty()
}

test "a report that needed an excuse is judged again even if a quake has taken it" {
  var associator = on_the_row()
  others = exact(west, 0, [0, 1]).reports()
  associator.play(others)
  associator.hear_backlog(burst(2000, 5))
  expect associator.catch_up() == [2]
  expect associator.outline() == ["1.1 west ABC", "1.2 withdrawn"]
  expect associator.senders.loose_reports() == others
}

test "a report whose search was skipped or cut short stays excused" {
  (searched, is_cut_short) = (each(0..=5), each(true, false))
  var associator = on_the_row()
  associator.hear_backlog(burst(0, 8))
  for _ in 0..searched { associator.complete(associator.start(0s)) }
  while is_cut_short and associator.start_search(0s) is some(assignment) {
    associator.finish_search(assignment, Outcome { estimate: none, is_complete: false }, 1s)
  }

  expect associator.catch_up(1s) == if searched > 3 { [2] } else { [] }
  expect associator.is_idle()
}

test "a report whose time was settled while it waited stays excused" {
  var associator = on_the_row()
  associator.hear_backlog(burst(10_000, 8))

  // The first 17 are settled, and C's two nearest stretches are on either side of the burst.
  for n in 0..117 {
    _ = associator.known.adopt(exact(west, 20_000 * n + n * n, [0, 1, 2]), 0, none)
    associator.known.settle_old_quakes()
  }

  expect burst(10_000, 8).all(report => associator.known.is_settled_time(report))
  expect associator.catch_up() == []
}

test "a burst isn't judged while a search could explain it, but a stream can't put that off" {
  // The burst's deadline is at 1 s, and the last of these is too far away to explain any of it.
  (time, read, waits) = each((21_700, 1s, true), (0, 1001ms, false), (21_701, 1s, false))
  var associator = on_the_row()
  associator.hear_backlog(burst(0, 4))
  running = List.filled_by(4, _ => associator.start(0s))
  associator.hear_backlog([Report { station: 0, time }], read)
  for assignment in running { associator.complete(assignment, read) }
  expect associator.judge_bursts(read).is_empty() == waits
  expect associator.catch_up(read) == if waits { [2] } else { [] }
}

test "quakes that fall with one station's burst don't make chatterers of their other stations" {
  var associator = on_the_row()
  honest = dense_quakes().filter(report => report.station != 2)
  associator.hear_backlog(from_c([3000, 3200, 3400, 3600]))
  associator.hear_backlog(dense_quakes().filter(report => report.station == 2))
  associator.hear_backlog(honest, 500ms)
  while associator.start_search(500ms) is some(assignment) {
    associator.complete(assignment, 500ms)
  }

  expect associator.known.quakes.size == 8

  // A and B wait for this one's search, and C doesn't, so their quakes fall before they're judged.
  strays = List.filled(each(0, 1), Report { station: 5, time: 20_000 })
  associator.hear_backlog(strays, 1200ms)
  expect associator.catch_up(1200ms) == [2] and associator.known.quakes.is_empty()
  expect Set.of(associator.senders.loose_reports()) == Set.of(honest + strays)
}

test "a report that's waiting for a search doesn't excuse those that have had one" {
  var associator = on_the_row()
  associator.play(exact(west, 0, [0, 1]).reports() + from_c([2500, 3000, 3500]))
  _ = associator.hear(Report { station: 2, time: 500_000 }, 0s)
  associator.play(from_c([4000]))
  expect associator.outline() == [] and associator.totals.chatter == 1
}

test "a flood is chatter at four times the limit, even before it has been searched" {
  var associator = on_the_row()
  flood = from_c(List.filled_by(13, n => Time(n)))
  expect flood.map(report => associator.hear(report, 0s).begins_chatter()).find(true) == 12
  expect associator.searches.jobs.is_empty()
  expect associator.catch_up() == [] and associator.is_idle()
}

test "a flood is caught before it overruns its station's memory, whatever the limit" {
  (limit, is_searched) = (each(1..=100), each(true, false))
  var associator = Associator.new(Settings {
    criteria: row_criteria(),
    chatter_limit: ChatterLimit { max_reports: limit, window: 10_000 },
    time_limit: 1s,
  })

  for report in from_c(List.filled_by(110, n => Time(n))) {
    if is_searched { associator.play([report]) } else { _ = associator.hear(report, 0s) }
  }

  expect associator.totals.accepted == if is_searched { limit } else { min(4 * limit, 100) }
  expect associator.senders.loose_reports() == [] and associator.searches.jobs.is_empty()
  expect associator.catch_up() == [] and associator.is_idle()
}

test "a report that turns out to be chatter is struck, which revises or withdraws its quake" {
  (others, expected) = if each(true, false) {
    (exact(west, 0, [0, 1, 3]), "1.3 west ABD")
  } else {
    (exact(west, 0, [0, 1]), "1.2 withdrawn")
  }

  var associator = on_the_row()
  associator.play(others.reports() + from_c([3000, 4000]))
  _ = associator.outline()
  associator.play(from_c([4500, 5000, 5500]))
  expect associator.outline() == [expected]
}

test "a quake that chatter has moved goes back, and regains the report that it gave up" {
  var associator = on_the_row()
  associator.play([Report { station: 0, time: 50 }] + exact(west, 0, [2, 3, 4]).reports())
  associator.play(List.filled_by(5, n => Report { station: 5, time: 9500 + 500 * n }))
  expect associator.outline()
    == ["1.1 west ACD", "1.2 west ACDE", "1.3 middle CDEF", "1.4 middle CDE", "1.5 west ACDE"]
}

test "a quake's search after a strike outlives its stations' next reports" {
  var associator = on_the_row()
  associator.play([Report { station: 0, time: 50 }] + exact(west, 0, [2, 3, 4]).reports())
  associator.play(List.filled_by(4, n => Report { station: 5, time: 9500 + 500 * n }))
  _ = associator.hear(Report { station: 5, time: 11_500 }, 0s)
  for report in exact(east, 500_000, [2, 3, 4]).reports() { _ = associator.hear(report, 0s) }
  while associator.start_search(0s) is some(assignment) { associator.complete(assignment) }
  expect associator.outline().has("1.5 west ACDE")
}

test "a report that came before its station began to chatter still counts" {
  var associator = on_the_row()
  associator.play(exact(west, 0, [0, 1, 2]).reports() + from_c([4500, 5000, 5500, 6000, 6500]))
  expect associator.outline() == ["1.1 west ABC"] and associator.totals.chatter == 2
}

test "a search that newer evidence has canceled publishes nothing" {
  var associator = on_the_row()
  reports = exact(west, 0, [0, 1, 2, 3]).reports()
  associator.play(reports[..2])
  _ = associator.hear(reports[2], 0s)
  canceled = associator.start(0s)
  _ = associator.hear(reports[3], 100ms)
  expect not associator.is_wanted(canceled.id)

  associator.complete(canceled, 200ms)
  expect associator.outline() == []
  associator.complete(associator.start(200ms), 200ms)
  expect associator.outline() == ["1.1 west ABCD"] and associator.is_idle()
}

// Returns an associator with a slow search, due at 1 s, whose result has been overtaken.
fn with_overtaken_search() -> (Associator, Assignment) {
  var associator = on_the_row()

  // C, D and E fit the west and the middle alike. A would settle it for the west.
  associator.play(exact(middle, 4000, [2, 3, 4]).reports())
  _ = associator.hear(Report { station: 0, time: 0 }, 0s)
  slow = associator.start(0s)

  // F's report for the middle fits less well, so only its being newer protects it.
  associator.play([Report { station: 5, time: 10_090 }], 600ms)
  expect associator.outline() == ["1.1 west CDE", "1.2 middle CDEF"]
  (associator, slow)
}

test "a slow search doesn't overwrite a newer estimate, and tries again instead" {
  (start, slow) = with_overtaken_search()
  var associator = start
  associator.complete(slow, 700ms)
  expect associator.outline() == [] and associator.totals.outdated == 1
  expect associator.start(700ms).snapshot.evidence == 5
}

test "a retry keeps its deadline, and publishes with the newer evidence" {
  (start, slow) = with_overtaken_search()
  var associator = start
  associator.complete(slow, 700ms)
  retry = associator.start(999ms)
  expect retry.deadline == 1s
  associator.complete(retry, 1s)
  expect associator.outbox.map(update => update.evidence) == [5]
  expect associator.outline() == ["1.3 west ACDE"]
}

test "a search that's overtaken at its deadline isn't tried again" {
  (start, slow) = with_overtaken_search()
  var associator = start
  associator.complete(slow, 1s)
  expect associator.start_search(1s) is none and associator.is_idle()
}

test "a search with no time to try again warns once, if enough of what it found is left" (
  seed: u32,
) {
  var rng = random.new(seed), associator = in_a_ring()
  real =
    List.filled_by(rng.between(4, 12), station => Report { station, time: rng.between(-100, 100) })
  associator.hear_backlog(real[1..])
  associator.hear_backlog(real[..1], 1s)
  slow = associator.start(1s)

  // Meanwhile its other reports may be ignored, or go to newer quakes.
  var left = copy real[..1], spare: Station = 12
  for report in real[1..] {
    match rng.below(4) {
      0 => for n in 1..=20 {
        _ = associator.hear(Report { ..report, time: 5000 + n }, 1600ms)
      }
      1 if spare < 30 => {
        others = List.filled_by(3, n => Report { station: spare + n, time: 850 })
        spare += 3
        associator.hear_backlog(others, 1600ms)
        onsets = Map.of(others + [report], each => (each.station, each.time))
        _ = associator.known.adopt(
          Estimate { location: 0, origin: 400, onsets },
          associator.evidence,
          none,
        )
        for taken in others + [report] { associator.senders.remove(taken) }
      }
      else => left.push(report)
    }
  }

  associator.complete(slow, 2s)
  warnings = associator.take_updates().filter_map(update => update.estimate)
  expect warnings.map(estimate => Set.of(estimate.reports()))
    == if left.size >= 4 { [Set.of(left)] } else { [] }
}

test "what's left of an overtaken search isn't announced if its quake has been" {
  var associator = in_a_ring()
  real = List.filled_by(9, station => Report { station, time: 0 })
  associator.hear_backlog(real[..8])
  slow = associator.start(0s)
  associator.hear_backlog(real[8..], 600ms)
  onsets = Map.of(real[5..], report => (report.station, report.time))
  associator.finish_search(
    associator.start(600ms),
    found(Estimate { location: 0, origin: 0, onsets }),
    700ms,
  )
  associator.complete(slow, 1s)
  expect associator.take_updates().size == 1 and associator.totals.outdated == 1
}

test "what's left of an overtaken search is announced if it found just half of a newer quake" {
  var associator = in_a_ring()
  real = List.filled_by(10, station => Report { station, time: 0 })
  associator.hear_backlog(real[..8])
  slow = associator.start(0s)
  associator.hear_backlog(real[8..], 600ms)
  onsets = Map.of(real[6..], report => (report.station, report.time))
  newer = Estimate { location: 0, origin: 0, onsets }
  associator.finish_search(associator.start(600ms), found(newer), 700ms)
  associator.complete(slow, 1s)
  warnings = associator.take_updates().filter_map(update => update.estimate)
  expect warnings.map(estimate => estimate.onsets.keys()) == [[6, 7, 8, 9], [0, 1, 2, 3, 4, 5]]
}

fn found(estimate: Estimate) -> Outcome { Outcome { estimate, is_complete: true } }

test "an estimate is refused if it has a report that came after its search began" {
  var associator = on_the_row()
  estimate = exact(west, 0, [0, 1, 2, 3])
  associator.play(estimate.reports()[..2])
  _ = associator.hear(estimate.reports()[2], 0s)
  slow = associator.start(0s)
  _ = associator.hear(estimate.reports()[3], 600ms)
  associator.finish_search(slow, found(estimate), 700ms)
  expect associator.outline() == [] and associator.totals.outdated == 1
}

test "a slow search doesn't bring back a quake that newer evidence has withdrawn" {
  var associator = on_the_row()
  associator.play(exact(west, 0, [0, 1]).reports() + from_c([3000, 4000]))
  _ = associator.hear(Report { station: 3, time: 6000 }, 0s)
  slow = associator.start(0s)
  for report in from_c(List.filled_by(12, n => Time(5000 + n))) {
    _ = associator.hear(report, 600ms)
  }

  expect associator.outline() == ["1.1 west ABC", "1.2 withdrawn"]

  // It takes a search that knows of the withdrawal.
  associator.finish_search(slow, found(exact(west, 0, [0, 1, 3])), 700ms)
  expect associator.outline() == []
  associator.complete(associator.start(700ms), 700ms)
  expect associator.outbox.map(update => update.evidence) == [17]
  expect associator.outline() == ["2.1 west ABD"]
}

test "a search that doesn't start by its deadline is skipped, but its report still counts" {
  var associator = on_the_row()
  reports = exact(west, 0, [0, 1, 2, 3]).reports()
  for report in reports[..3] { _ = associator.hear(report, 0s) }
  expect associator.start_search(1s) is none and associator.totals.skipped == 3
  associator.play(reports[3..], 2s)
  expect associator.outline() == ["1.1 west ABCD"]
}

test "a settled quake isn't announced again when its reports are sent again" {
  var associator = on_the_row()
  for n in 0..=100 {
    associator.play(exact(west, 60_000 * n, [0, 1, 2]).reports())
  }

  expect associator.outline().size == 101

  associator.play(exact(west, 0, [0, 1, 2]).reports())
  expect associator.outline() == [] and associator.totals.late == 3
}

test "a report that was read before a quake that it fits was settled can still support another" {
  var associator = on_the_row()
  aftershock = exact(east, 6000, [4, 3, 2]).reports()
  associator.play(aftershock[..1])
  for n in 0..=100 {
    _ = associator.known.adopt(exact(west, 60_000 * n, [0, 1, 2]), 0, none)
    associator.known.settle_old_quakes()
  }

  expect associator.hear(aftershock[0], 0s).verdict == :late
  associator.play(aftershock[1..])
  expect associator.outline() == ["102.1 east CDE"]
}

// Returns the report that an estimate predicts for each station and wave.
fn Associator.predictions(self, estimate: Estimate) -> List<Report> {
  var predicted = List<Report>()
  for station in 0..6 {
    for wave in Wave.all {
      travel_time =
        @known.criteria.times.travel_time(estimate.location, station, wave) else continue
      predicted.push(Report { station, time: estimate.origin + travel_time })
    }
  }

  predicted
}

test "a report is late just if it fits a settled quake or a settled time, and gets no search" (
  seed: u32,
  is_backward: Bool,
) {
  set_time_limit(120s)
  var rng = random.new(seed), associator = on_the_row(has_s_times: true)
  var announced = List<Estimate>()
  for n in 0..rng.between(1, 30) + (if is_backward { 200 } else { 100 }) {
    // They overlap, but never share a report.
    origin = (if is_backward { -4001 } else { 4001 }) * n + 1000 * rng.below(20)
    estimate = exact(rng.below(3), origin, rng.sample([0, 1, 2, 3, 4], 3).map(at => Station(at)))
    _ = associator.known.adopt(estimate, 0, none)
    associator.known.settle_old_quakes()
    announced.push(estimate)
  }

  var settled = List<Report>(), open = List<Report>()
  for at, estimate in announced {
    edit predicted = if associator.known.quakes.has(at + 1) { open } else { settled }
    predicted.extend(associator.predictions(estimate))
  }

  for near in rng.sample(settled, 10) + rng.sample(open, 2) {
    for error in [-101, -100, rng.between(-99, 99), 100, 101] {
      report = Report { ..near, time: near.time + error }
      is_late = associator.known.is_settled_time(report)
        or settled.any(
          due => due.station == report.station and (due.time - report.time).abs() <= 100
        )
      expect (associator.hear(report, 0s).verdict is :late) == is_late
      expect not (is_late and associator.searches.jobs.any(job => job.seed == report))
    }
  }
}

// Has C send just enough around this time to be taken for chatter.
fn Associator.chatter_at(edit self, time: Time) {
  @play(from_c([time - 1000, time, time + 500, time + 1000, time + 1500]))
}

test "quakes that chatter announces and withdraws don't settle a real one" {
  var associator = on_the_row()
  real = exact(east, 100_000, [0, 1, 3, 4, 5])
  waiting = exact(west, 0, [0, 1, 3])
  associator.play(waiting.reports()[..2] + real.reports()[..4])
  for n in 0..120 {
    strays = exact(west, 1_000_000 + 60_000 * n, [0, 1]).reports()
    associator.play(strays)
    associator.chatter_at(strays[0].time + 4000)

    // A and B would otherwise run out of room for their reports that are waiting.
    for stray in strays { associator.senders.remove(stray) }
  }

  expect associator.outline().count(line => line.ends_with("withdrawn")) == 120
  associator.play(waiting.reports()[2..] + real.reports()[4..])
  expect associator.outline() == ["122.1 west ABD", "1.3 east ABDEF"]
}

// Returns reports from long ago that agree with nothing, as many as a station remembers.
fn strays_of(station: Station) -> List<Report> {
  List.filled_by(100, n => Report { station, time: -60_000 * (1000 - 6 * n - station) })
}

test "a time that chatter has covered never raises a warning, however it was noticed" (seed: u32) {
  set_time_limit(120s)
  var rng = random.new(seed), associator = on_the_row()
  var bursts = List.filled_by(rng.between(1, 20), n => {
    burst(100_000 * n + rng.below(50_000), rng.between(4, 14))
  })

  // A backlog isn't chatter until it's judged again.
  rng.shuffle(edit bursts)
  for reports in bursts {
    coming = rng.sample(reports, reports.size)
    if rng.chance(0.5) { associator.play(coming) } else { associator.play_backlog(coming) }
  }

  associator.play(strays_of(2))
  for reports in bursts {
    (first, last) = (reports[0].time, reports[reports.size - 1].time)
    time = [first, rng.between(first, last), last][rng.below(3)]
    associator.play(exact(west, time - 4000, [0, 1]).reports())
    report = Report { station: 2, time }
    expect associator.hear(report, 0s).continues_chatter()
    expect associator.hear(report, 0s).verdict == :repeated
    expect associator.is_idle()
    if bursts.size <= 16 {
      associator.hear_backlog(from_c([first - 1, last + 1]))
      expect associator.start_search(1s) is none
    }
  }
}

test "striking chatter costs other stations nothing, even if their memories are full" {
  var associator = on_the_row()

  // C's chatter makes as many quakes as can be open, each with one report from A and one from B.
  var misled = List<Report>()
  for n in reverse 0..200 {
    reports = exact(west, 20 * n, [0, 1, 2])
    _ = associator.known.adopt(reports, 0, none)
    misled.extend(reports.reports()[..2])
  }

  associator.play(strays_of(0) + strays_of(1))
  for report in from_c([3000] + List.filled_by(12, n => Time(9000 + n))) {
    _ = associator.hear(report, 0s)
  }

  expect associator.known.quakes.is_empty()
  expect Set.of(associator.senders.loose_reports()) == Set.of(misled + strays_of(0) + strays_of(1))
  expect Set.of(associator.searches.jobs.map(job => job.seed)) == Set.of(misled)
}

test "S reports that support quakes aren't chatter" {
  quakes = List.filled_by(12, n => exact(middle, 2500 * n + 40 * n * n, [1, 2, 3], [1]))
  reports = quakes.flat_map(quake => quake.reports()).sorted_by(report => report.time)
  has_s_times = each(true, false)
  var associator = on_the_row(has_s_times)
  associator.play(reports)
  expect (associator.totals.chatter == 0) == has_s_times
  expect (associator.known.quakes.map((_, quake) => quake.estimate) == quakes) == has_s_times
}

test "a lone quake ends up with both waves, in any order and at any pace" (seed: u32) {
  var rng = random.new(seed), associator = on_the_row(has_s_times: true)
  quake = exact(rng.below(3), 0, [0, 1, 2, 3, 4], [1, 3, 4])
  var coming = quake.reports()
  rng.shuffle(edit coming)
  for backlog in coming.chunks(rng.between(1, 8)) { associator.play_backlog(backlog) }
  expect associator.known.quakes.map((_, each) => each.estimate) == [quake]
}

fn Associator.hear_chatter(edit self, from: Time, to: Time) {
  flood = from_c(List.filled_by(12, n => Time(from + n)) + [to])
  expect flood.map(report => @hear(report, 0s).begins_chatter()).last() == true
}

test "striking chatter costs other stations none of their S reports" {
  var associator = on_the_row(has_s_times: true), misled = List<Report>()
  for n in reverse 0..200 {
    estimate = exact(west, 2 * n, [0, 1, 2], [1, 3])
    _ = associator.known.adopt(estimate, 0, none)
    misled.extend(estimate.reports().filter(report => report.station != 2))
  }

  associator.play(strays_of(1))
  associator.hear_chatter(3000, 9000)
  expect Set.of(associator.senders.loose_reports()) == Set.of(misled + strays_of(1))
  expect Set.of(associator.searches.jobs.map(job => job.seed)) == Set.of(misled)
}

// C's P is at 4 s, and its S at 7 s.
test "chatter strikes each wave by its own time, in one update" {
  (from, to, left) = each(
    (3000, 6999, exact(west, 0, [0, 1, 3], [1, 2])),
    (4001, 8000, exact(west, 0, [0, 1, 2, 3], [1])),
    (3000, 8000, exact(west, 0, [0, 1, 3], [1])),
  )
  var associator = on_the_row(has_s_times: true)
  _ = associator.known.adopt(exact(west, 0, [0, 1, 2, 3], [1, 2]), 0, none)
  associator.hear_chatter(from, to)
  expect associator.outbox.map(update => update.estimate) == [left]
  expect associator.searches.jobs.size == 1
}

test "a quake that falls with a chatterer's P lets its S go with the rest" {
  var associator = on_the_row(has_s_times: true)
  _ = associator.known.adopt(exact(west, 0, [0, 1, 2], [1, 2, 3, 4]), 0, none)
  associator.hear_chatter(3000, 6999)
  expect associator.outline() == ["1.2 withdrawn"]

  let_go = Set.of(exact(west, 0, [0, 1], [1, 2, 3, 4]).reports())
  expect Set.of(associator.senders.loose_reports()) == let_go
  expect Set.of(associator.searches.jobs.map(job => job.seed)) == let_go
}

// Returns the reports of each quake that stands, and how well it explains them.
fn Associator.standing(self) -> List<(Set<Report>, Int)> {
  @known.quakes.map((_, quake) => {
    (Set.of(quake.estimate.reports()), snapshots.score(@known.criteria, quake.estimate))
  })
}

test "once chatter has been struck, a quake is as good as if there had been none" (seed: u32) {
  var rng = random.new(seed), stations: List<Station> = [0, 1, 2, 3, 4, 5]
  rng.shuffle(edit stations)
  chatterer = stations[0]
  place = rng.below(3)
  honest = stations[1..rng.between(4, 6)].filter(station => place != west or station != 5)
  real = exact(place, 0, honest)
    .reports()
    .map(report => Report { ..report, time: report.time + rng.between(-100, 100) })
  var quiet = on_the_row()
  quiet.play(real)

  // The burst's second report may fit this quake or another. The others fit nothing.
  lure = 2000 * rng.between(-2, 7) + rng.between(-100, 100)
  burst =
    [-1000, 0, 500, 1000, 1500].map(after => Report { station: chatterer, time: lure + after })
  begins = rng.between(0, real.size)
  ends = rng.between(begins, real.size)
  var noisy = on_the_row()
  noisy.play(real[..begins] + burst[..2] + real[begins..ends] + burst[2..] + real[ends..])
  expect noisy.standing() == quiet.standing()
}

// Returns the reports of quakes that overlap a great deal, with some noise, roughly in order.
fn tangle(edit rng: random.Rng, has_s_times: Bool) -> List<Report> {
  var reports = List<Report>()
  s_stations: List<Station> = if has_s_times { [1, 2, 3, 4] } else { [] }
  for _ in 0..8 {
    for report in exact(rng.below(3), 2000 * rng.below(15), [0, 1, 2, 3, 4], s_stations).reports() {
      if rng.chance(0.8) {
        reports.push(Report { ..report, time: report.time + 50 * rng.between(-2, 2) })
      }
    }

    reports.push(Report { station: rng.below(6), time: 2000 * rng.below(20) })
  }

  // A burst of chatter, some of which fits those quakes.
  chatterer = rng.below(6)
  start = 2000 * rng.below(15)
  for n in 0..rng.below(16) {
    reports.push(Report { station: chatterer, time: start + 500 * n })
  }

  reports
    .map(report => (report.time + rng.below(3000), report))
    .sorted_by(pair => pair.0)
    .map(pair => pair.1)
}

// Returns the reports that are loose or support a quake, having checked that none is in two places
// and that no others are waiting for a search.
fn Associator.checked_reports(self) -> Set<Report> {
  loose = @senders.loose_reports()
  held = @known.quakes.values().flat_map(quake => quake.estimate.reports())
  kept = Set.of(loose + held)
  expect kept.size == loose.size + held.size
  expect @searches.jobs.all(job => kept.has(job.seed))
  kept
}

// A search that a report is due, going by when it became loose or its quake had chatter struck.
data Due { seed: Report, deadline: Duration, may_be_held: Bool, was_canceled: Bool = false }

fn Due.is_for(self, seed: Report, deadline: Duration) -> Bool {
  @seed == seed and @deadline == deadline
}

// Watches a race, and keeps its own account of what rules 4 to 6 and 12 allow.
type Audit {
  race: Race,
  sent: List<Report>,
  // The reports that the associator has to keep.
  owed: Set<Report>,
  due: List<Due> = [],
  // The seeds of the searches that this step's judging of bursts has added for quakes.
  strike_seeds: List<Report> = [],
}

fn Audit.step(edit self, edit rng: random.Rng) {
  @race.now += 1ms * rng.below(100)
  before = @race.associator
  match @race.step(edit rng) {
    some(:heard(report, receipt)) => @check_hearing(before, report, receipt)
    some(:started(assignment)) => @check_start(assignment)
    some(:judged(chatterers)) => @check_judging(before, chatterers.map(each => each.station))
    some(:finished(assignment)) => @check_finish(before, assignment)
    some(:printed(_)) => panic("an audit leaves the updates for its listener")
    none => {}
  }

  @check_accounts(before)
}

fn Audit.check_hearing(edit self, before: Associator, report: Report, receipt: Receipt) {
  after = @race.associator
  published = after.outbox[before.outbox.size..]
  Receipt { verdict, forgotten } = receipt
  @sent.push(report)
  if verdict is :accepted { expect @owed.add(report) }
  expect published.all(update => update.evidence == @sent.size)

  // A quake that stands once chatter has been struck from it gets one search.
  for update in published {
    estimate = update.estimate else continue
    seeds = estimate.reports().filter(each => @added_jobs(before.searches.jobs, each) > 0)
    expect seeds.size == 1 and @added_jobs(before.searches.jobs, seeds[0]) == 1
    @due.push(Due { seed: seeds[0], deadline: @race.now + 1s, may_be_held: true })
  }

  // It may push out its own station's oldest, and chatter takes along those within the window.
  var lost = @owed.difference(after.checked_reports()).keys()
  expect lost.all(each => each.station == report.station)
  for each in lost { @owed.swap_remove(each) }
  if verdict is :chatter(_) {
    lost.retain(each => (each.time - report.time).abs() >= 10_000)
  }

  expect lost.size <= 1 and lost.all(each => strays_of(report.station).has(each))
  expect after.totals.forgotten == before.totals.forgotten + lost.size and forgotten == lost.first()

  for assignment in @race.running.filter(each => before.is_wanted(each.id)) {
    seed = assignment.snapshot.seed
    if after.is_wanted(assignment.id) or not @owed.has(seed) { continue }
    expect verdict is :accepted and after.searches.jobs.any(job => job.seed == seed)
    edit due = @due.first_where(
      each => each.is_for(seed, assignment.deadline) and not each.was_canceled
    ) else panic("a search was canceled twice")
    due.was_canceled = true
    due.deadline = @race.now + 1s
  }
}

// Only a station that has sent more than its limit within a window may lose reports.
fn Audit.check_judging(edit self, before: Associator, chatterers: [Station]) {
  after = @race.associator
  published = after.outbox[before.outbox.size..]

  // Several stations may be struck from one quake, and each strike that leaves it adds a search.
  for update in published {
    expect update.evidence == @sent.size
    seed = after.known.criteria.best_fitting(update.estimate else continue)
    @strike_seeds.push(seed)
    @due.push(Due { seed, deadline: @race.now + 1s, may_be_held: true })
  }

  for lost in @owed.difference(after.checked_reports()).keys() {
    near =
      @sent.count(each => each.station == lost.station and (each.time - lost.time).abs() < 10_000)
    expect chatterers.has(lost.station) and near > 3
    @owed.swap_remove(lost)
  }
}

// Returns how many jobs with a new deadline this step has added for a report.
fn Audit.added_jobs(self, before: [Job], seed: Report) -> Int {
  @race.associator.searches.jobs.count(job => job.seed == seed and job.deadline == @race.now + 1s)
    - before.count(job => job.seed == seed and job.deadline == @race.now + 1s)
}

fn Audit.check_start(self, assignment: Assignment) {
  expect assignment.snapshot.evidence == @sent.size
  expect assignment.deadline > @race.now
  expect @due.any(due => due.is_for(assignment.snapshot.seed, assignment.deadline))
}

fn Audit.check_finish(edit self, before: Associator, assignment: Assignment) {
  after = @race.associator
  published = after.outbox[before.outbox.size..]
  expect published.all(update => update.evidence == assignment.snapshot.evidence)

  // An overtaken search may only announce one new quake, and tries again even if that has its seed.
  if after.totals.outdated > before.totals.outdated and not published.is_empty() {
    expect published.map(update => update.number) == [1]
    for edit due in @due {
      if due.is_for(assignment.snapshot.seed, assignment.deadline) { due.may_be_held = true }
    }
  }
}

// Returns an estimate with one more report, as each wave. Its station's other report is the other.
fn ways_to_add(estimate: Estimate, report: Report) -> List<Estimate> {
  var as_p = estimate, as_s = estimate
  for other in estimate.reports().filter(each => each.station == report.station) {
    as_p.s_onsets[other.station] = other.time
    as_s.onsets[other.station] = other.time
  }

  as_p.onsets[report.station] = report.time
  as_s.s_onsets[report.station] = report.time
  [as_p, as_s].filter(joined => joined.report_count() > estimate.report_count())
}

// Checks that no report has been lost, that each one that has just become loose gets a search, and
// that every search is due.
fn Audit.check_accounts(edit self, before: Associator) {
  after = @race.associator
  expect after.checked_reports() == @owed
  loose = Set.of(after.senders.loose_reports())
  freed = loose.difference(Set.of(before.senders.loose_reports()))
  for seed in freed {
    @due.push(Due { seed, deadline: @race.now + 1s, may_be_held: false })
  }

  owed_searches = freed.keys() + replace(edit @strike_seeds, []).filter(seed => @owed.has(seed))
  for seed in owed_searches {
    expect @added_jobs(before.searches.jobs, seed) == owed_searches.count(each => each == seed)
  }

  // A search may outlast its seed's being taken, if another quake could have taken it too, or is a
  // twin of the one that did.
  known = after.known
  for edit due in @due {
    if loose.has(due.seed) { continue }
    for _, quake in known.quakes {
      if quake.estimate.has(due.seed) and known.has_twin(quake.estimate, due.seed) {
        due.may_be_held = true
      }

      if ways_to_add(quake.estimate, due.seed).any(joined => known.criteria.accepts(joined)) {
        due.may_be_held = true
      }
    }
  }

  jobs = after.searches.jobs
  @due.retain(due => {
    (due.may_be_held or loose.has(due.seed)) and jobs.any(job => due.is_for(job.seed, job.deadline))
  })

  expect jobs.all(job => @due.any(due => due.is_for(job.seed, job.deadline)))
}

test "with time to spare, no quake is left unannounced, however the searches overlap" (seed: u32) {
  has_s_times = each(false, true)
  var rng = random.new(seed)
  coming = tangle(edit rng, has_s_times)
  var race = Race { associator: on_the_row(has_s_times), steps: [:hear, :start, :finish], coming }
  while race.has_work() {
    _ = race.associator.judge_bursts(0s)
    _ = race.step(edit rng)
  }

  loose = race.associator.senders.loose_reports()
  for report in loose {
    expect search.run_pass(Snapshot.new(Catalog.new(row_criteria()), loose, report, 0), 0) is none
  }
}

test "the rules hold in whatever order reports come and searches end" (seed: u32, is_full: Bool) {
  run_audit(seed, is_full)
}

test "the rules hold with S reports, in whatever order they come and searches end" (
  seed: u32,
  is_full: Bool,
) {
  run_audit(seed, is_full, has_s_times: true)
}

test "the rules hold when two stations are struck from one quake at once" {
  run_audit(1838821286, false)
}

fn run_audit(seed: u32, is_full: Bool, has_s_times: Bool = false) {
  var rng = random.new(seed), associator = on_the_row(has_s_times)

  // After a long run, stations remember as many reports as they can.
  strays = if is_full { [0, 2, 4].flat_map(station => strays_of(Station(station))) } else { [] }
  associator.play(strays)

  coming = tangle(edit rng, has_s_times)
  race = Race { associator, steps: [:hear, :start, :judge, :finish], coming }
  var audit = Audit { race, sent: strays, owed: Set.of(strays) }
  while audit.race.has_work() or not audit.race.associator.probation.suspects.is_empty() {
    audit.step(edit rng)
  }

  times = row_criteria().times
  input = audit.sent.map(report => messages.format_report(times, report))
  output = audit.race.associator.take_updates().map(update => messages.format_update(times, update))
  network = if has_s_times { row_with_s } else { row }
  standing = listener.check_output(network, input.join(""), output.join(""))
  expect standing.size == audit.race.associator.known.quakes.size
}

// Returns what's printed when searches end, and updates are taken, in an order that the seed sets.
fn print_at_random(reports: [Report], seed: u32, min_shift: MinShift?) -> Text {
  var rng = random.new(seed), printed = List<Update>()
  var race = Race {
    associator: on_the_row(has_s_times: true, min_shift: min_shift),
    steps: [:hear, :start, :start, :print, :finish, :finish, :finish],
    coming: reports,
  }

  while race.has_work() or not race.associator.is_idle() {
    _ = race.associator.judge_bursts(0s)
    if race.step(edit rng) is some(:printed(updates)) { printed += updates }
  }

  times = race.associator.known.criteria.times
  printed.map(update => messages.format_update(times, update)).join("")
}

test "a shift leaves out what a slow model does, and the rules hold of the rest" (seed: u32) {
  var rng = random.new(seed)
  reports = tangle(edit rng, true)
  times = row_criteria().times
  input = reports.map(report => messages.format_report(times, report)).join("")
  whole = print_at_random(reports, seed, none)
  current = listener.check_output(row_with_s, input, whole)

  for milliseconds in [1, rng.between(2, 60), 86_400_000] {
    shift = listener.Seconds.units(milliseconds)
    output = print_at_random(reports, seed, 1ms * milliseconds)
    expect output == listener.leave_out_small_moves(whole, shift)

    shown = listener.check_output(row_with_s, input, output, may_skip: true)
    expect shown.map(last => (last.quake, last.location))
      == current.map(quake => (quake.quake, quake.location))
    for at, last in shown { expect (last.origin - current[at].origin).abs() < shift }
  }
}
