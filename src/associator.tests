// What the tests of the associator's parts share, and the test of the updates that it hands over.
// The audit of the whole associator is in associator/rules.tests.
import random
import ./listener
import ./messages
import ./networks { row_with_s }
import ./samples { exact, row_criteria, two_wave_criteria }
import ./search

fn on_the_row(has_s_times: Bool = false, min_shift: MinShift? = none) -> Associator {
  Associator.new(Settings {
    criteria: if has_s_times { two_wave_criteria() } else { row_criteria() },
    chatter_limit: ChatterLimit { max_reports: 3, window: 10_000 },
    time_limit: 1s,
    min_shift,
  })
}

// Thirty stations feel the one location at the same moment, and four have to agree within 500 ms.
fn in_a_ring() -> Associator {
  names = List.filled_by(30, n => "S{n}").join(",")
  times = travel.parse("location,{names}\ncenter{",0".repeat(30)}")
  Associator.new(Settings {
    criteria: Criteria { times: Frozen.of(times), min_stations: 4, tolerance: 500 },
    chatter_limit: ChatterLimit { max_reports: 5, window: 10_000 },
    time_limit: 1s,
  })
}

fn from_c(times: [Time]) -> List<Report> { times.map(time => Report { station: 2, time }) }

// Returns reports from C that are 500 ms apart.
fn burst(first: Time, count: Int) -> List<Report> {
  from_c(List.filled_by(count, n => Time(first + 500 * n)))
}

// Returns reports from long ago that agree with nothing, as many as a station remembers.
fn strays_of(station: Station) -> List<Report> {
  List.filled_by(100, n => Report { station, time: -60_000 * (1000 - 6 * n - station) })
}

// Returns the reports of quakes that overlap a great deal, with some noise, roughly in order.
fn tangle(edit rng: random.Rng, has_s_times: Bool) -> List<Report> {
  var reports = List<Report>()
  s_stations: List<Station> = if has_s_times { [1, 2, 3, 4] } else { [] }
  for _ in 0..8 {
    for report in exact(rng.below(3), 2000 * rng.below(15), [0, 1, 2, 3, 4], s_stations).reports() {
      if rng.chance(0.8) {
        reports.push(Report { ..report, time: report.time + 50 * rng.between(-2, 2) })
      }
    }

    reports.push(Report { station: rng.below(6), time: 2000 * rng.below(20) })
  }

  // A burst of chatter, some of which fits those quakes.
  chatterer = rng.below(6)
  start = 2000 * rng.below(15)
  for n in 0..rng.below(16) {
    reports.push(Report { station: chatterer, time: start + 500 * n })
  }

  reports
    .map(report => (report.time + rng.below(3000), report))
    .sorted_by(pair => pair.0)
    .map(pair => pair.1)
}

fn Associator.start(edit self, now: Duration) -> Assignment {
  @start_search(now) else panic("a search is waiting")
}

fn Associator.complete(edit self, assignment: Assignment, now: Duration = 0s) {
  var best: search.Finding? = none
  if assignment.snapshot.is_worth_searching() {
    for pass in 0..search.pass_count(assignment.snapshot) {
      best = search.better(best, search.run_pass(assignment.snapshot, pass))
    }
  }

  @finish_search(assignment, Outcome { estimate: best?.estimate, is_complete: true }, now)
}

// Runs the searches that are waiting, as one searcher would, and returns the stations it names.
fn Associator.catch_up(edit self, now: Duration = 0s) -> List<Station> {
  var named = List<Station>()
  loop {
    named.extend(@judge_bursts(now).filter(each => each.is_new).map(each => each.station))
    assignment = @start_search(now) else return named
    @complete(assignment, now)
  }
}

// Hears each report and runs its searches before the next.
fn Associator.play(edit self, reports: [Report], now: Duration = 0s) {
  for report in reports {
    _ = @hear(report, now)
    _ = @catch_up(now)
  }
}

fn Associator.hear_backlog(edit self, reports: [Report], now: Duration = 0s) {
  for report in reports { expect @hear(report, now).verdict == :accepted }
}

fn Associator.play_backlog(edit self, reports: [Report]) {
  for report in reports { _ = @hear(report, 0s) }
  _ = @catch_up()
}

// Takes the updates, and returns each one's quake, number, location and stations.
fn Associator.outline(edit self) -> List<Text> {
  @take_updates().map(update => {
    estimate = update.estimate else return "{update.quake}.{update.number} withdrawn"
    times = @known.criteria.times
    names = estimate.onsets.keys().sorted().map(station => times.stations[station]).join("")
    "{update.quake}.{update.number} {times.locations[estimate.location]} {names}"
  })
}

fn Receipt.begins_chatter(self) -> Bool { @verdict is :chatter(chatter) and chatter.is_new }

fn Receipt.continues_chatter(self) -> Bool { @verdict is :chatter(chatter) and not chatter.is_new }

type Step = hear | start | judge | finish | print

// What a step did.
type Event =
  | heard(Report, Receipt)
  | started(Assignment)
  | judged(List<Chatterer>)
  | finished(Assignment)
  | printed(List<Update>)

// An associator whose reports come, and whose searches start and end, in a random order.
type Race {
  associator: Associator,
  // The steps to draw from. One that's listed twice is twice as likely.
  steps: List<Step>,
  coming: List<Report> = [],
  running: List<Assignment> = [],
  now: Duration = 0s,
}

fn Race.has_work(self) -> Bool {
  not @coming.is_empty() or not @associator.searches.jobs.is_empty()
}

// Returns none if the step that it drew had nothing to do.
fn Race.step(edit self, edit rng: random.Rng) -> Event? {
  match @steps[rng.below(@steps.size)] {
    :hear => {
      if @coming.is_empty() { return none }
      report = @coming.remove(0)
      :heard(report, @associator.hear(report, @now))
    }
    :start => :started(try @start())
    :judge => :judged(@associator.judge_bursts(@now))
    :finish => {
      if @running.is_empty() { return none }
      assignment = @running.remove(rng.below(@running.size))
      @associator.complete(assignment, @now)
      :finished(assignment)
    }
    :print => :printed(@associator.take_updates())
  }
}

fn Race.start(edit self) -> Assignment? {
  assignment = try @associator.start_search(@now)
  @running.push(assignment)
  assignment
}

// Returns what's printed when searches end, and updates are taken, in an order that the seed sets.
fn print_at_random(reports: [Report], seed: u32, min_shift: MinShift?) -> Text {
  var rng = random.new(seed), printed = List<Update>()
  var race = Race {
    associator: on_the_row(has_s_times: true, min_shift: min_shift),
    steps: [:hear, :start, :start, :print, :finish, :finish, :finish],
    coming: reports,
  }

  while race.has_work() or not race.associator.is_idle() {
    _ = race.associator.judge_bursts(0s)
    if race.step(edit rng) is some(:printed(updates)) { printed += updates }
  }

  times = race.associator.known.criteria.times
  printed.map(update => messages.format_update(times, update)).join("")
}

test "a shift leaves out what a slow model does, and the rules hold of the rest" (seed: u32) {
  var rng = random.new(seed)
  reports = tangle(edit rng, true)
  times = row_criteria().times
  input = reports.map(report => messages.format_report(times, report)).join("")
  whole = print_at_random(reports, seed, none)
  current = listener.check_output(row_with_s, input, whole)

  for milliseconds in [1, rng.between(2, 60), 86_400_000] {
    shift = listener.Seconds.units(milliseconds)
    output = print_at_random(reports, seed, 1ms * milliseconds)
    expect output == listener.leave_out_small_moves(whole, shift)

    shown = listener.check_output(row_with_s, input, output, may_skip: true)
    expect shown.map(last => (last.quake, last.location))
      == current.map(quake => (quake.quake, quake.location))
    for at, last in shown { expect (last.origin - current[at].origin).abs() < shift }
  }
}
