// The worker's tasks: one reads reports, several search, and one prints updates. They share an
// Associator, whose methods never wait, so each change to it is whole.
import cores
import io
import system
import tasks
import ./associator { Assignment, Associator, Outcome, Settings, Totals }
import ./catalog { Update }
import ./estimates { Report }
import ./messages
import ./notices { Notice, Notices }
import ./receipts { Receipt }
import ./schedule { SearchId }
import ./search
import ./travel { Station, Table }

// The reader waits while this many updates are unprinted, so a stuck subscriber can't fill memory.
const max_unprinted = 1000

// Live reports are taken as they come. A recording would come all at once and miss its deadlines,
// so each of its reports waits until the searches before it have ended.
pub type Pace = live | recorded

pub data Options {
  pace: Pace,
  settings: Settings,
  searcher_count: Int,
  // A pause before each pass of a search, to rehearse a slower machine.
  drag: Duration,
}

pub data Summary { totals: Totals, bad_lines: Int }
pub data OutputLost { cause: io.Error }

// Searchers wait for the first, and the reader and the printer for the second. With just one, idle
// searchers would keep waking each other.
const jobs_changed = tasks.Notify.new()
const progressed = tasks.Notify.new()

shared port Desk = Shared {
  hear,
  end_input,
  start_search,
  is_wanted,
  time_left,
  finish_search,
  take_updates,
  is_ready_for_report,
  totals,
}

type Shared {
  times: Frozen<Table>,
  state: Associator,
  started: MonotonicTime,
  has_input_ended: Bool = false,
}

fn Shared.now(self) -> Duration { Clock.monotonic() - @started }

fn Shared.hear(edit self, report: Report) -> Receipt {
  jobs_changed.wake_all()
  progressed.wake_all()
  @state.hear(report, @now())
}

fn Shared.end_input(edit self) {
  progressed.wake_all()
  @has_input_ended = true
}

// A searcher calls this after each search, so it's also when bursts are judged again.
fn Shared.start_search(edit self) -> Assignment? {
  progressed.wake_all()
  now = @now()
  for chatterer in @state.judge_bursts(now) {
    jobs_changed.wake_all()
    if chatterer.is_new {
      Log.line("tremor: {Notice.chatter.wording(@times.stations[chatterer.station])}")
    }
  }

  @state.start_search(now)
}

fn Shared.is_wanted(self, id: SearchId) -> Bool { @state.is_wanted(id) }

fn Shared.time_left(self, deadline: Duration) -> Duration { deadline - @now() }

fn Shared.finish_search(edit self, assignment: Assignment, outcome: Outcome) {
  jobs_changed.wake_all()
  progressed.wake_all()
  @state.finish_search(assignment, outcome, @now())
}

// Returns none if there are none yet, and an empty list if there will be no more.
fn Shared.take_updates(edit self) -> List<Update>? {
  // The reader may be waiting for these to go, even if they're all left out.
  if @state.update_count() > 0 { progressed.wake_all() }
  updates = @state.take_updates()
  if updates.is_empty() and not (@has_input_ended and @state.is_idle()) { return none }
  updates
}

fn Shared.is_ready_for_report(self, pace: Pace) -> Bool {
  match pace {
    :live => @state.update_count() < max_unprinted
    :recorded => @state.is_idle()
  }
}

fn Shared.totals(self) -> Totals { @state.totals }

// Returns once the input has ended, and so have the searches that it led to.
pub fn run(options: Options, take input: io.Reader) -> Summary {
  times = options.settings.criteria.times
  var reader = input
  with Desk = Shared {
    times,
    state: Associator.new(options.settings),
    started: Clock.monotonic(),
  } {
    (bad_lines, _) = tasks.all(
      () => read_reports(times, options.pace, edit reader),
      () => tasks.cancel_when(
        () => print_updates(times),
        () => tasks.each_index(options.searcher_count, _ => keep_searching(options.drag)),
      ),
    )
    Summary { totals: Desk.totals(), bad_lines }
  }
}

// Returns how many lines weren't reports.
fn read_reports(times: Table, pace: Pace, edit input: io.Reader) -> Int {
  var intake = Intake {}
  while input.read_line() is some(line) and wait_for_turn(pace) { intake.hear_line(times, line) }
  Desk.end_input()
  intake.bad_lines
}

// Waits until the worker is ready for another line. Returns false if the reader has been canceled.
fn wait_for_turn(pace: Pace) -> Bool {
  // Even in a flood of input, the searchers and the printer get their turns.
  tasks.yield_now() and progressed.wait_until(forever, () => Desk.is_ready_for_report(pace))
}

// What the reader has made of its input so far.
type Intake { line_number: Int = 0, bad_lines: Int = 0, notices: Notices = Notices.new() }

fn Intake.hear_line(edit self, times: Table, line: [u8]) {
  @line_number += 1
  if line.trim().is_empty() { return }
  report = messages.parse_report(times, line) catch e {
    @log(system.unquoted_line(e.message))
    @bad_lines += 1
    return
  }

  receipt = Desk.hear(report)
  for notice in @notices.take_due(report.station, receipt) {
    @log(notice.wording(times.stations[report.station]))
  }
}

fn Intake.log(self, message: LogLine) { Log.line("tremor: line {@line_number}: {message}") }

fn keep_searching(drag: Duration) {
  while jobs_changed.wait_for_item(() => Desk.start_search()) is :ok(assignment) {
    outcome = if assignment.snapshot.is_worth_searching() {
      tasks.cancel_when(() => run_passes(assignment, drag), () => wait_until_over(assignment))
    } else {
      Outcome { estimate: none, is_complete: true }
    }

    Desk.finish_search(assignment, outcome)

    // Even with a backlog, the other searchers get the turns that they need to stop on time.
    if not tasks.yield_now() { return }
  }
}

// Waits until a search is outdated or its deadline comes.
fn wait_until_over(assignment: Assignment) {
  _ = jobs_changed.wait_until(
    Desk.time_left(assignment.deadline),
    () => not Desk.is_wanted(assignment.id),
  )
}

// Searches on a helper thread. If it's canceled, it returns the best of the passes that had ended.
fn run_passes(assignment: Assignment, drag: Duration) -> Outcome {
  var best: search.Finding? = none
  for pass in 0..search.pass_count(assignment.snapshot) {
    if drag > 0s { _ = tasks.sleep(drag) }  // If a cancel ends this, compute returns none.
    some(found) = cores.compute(() => search.run_pass(assignment.snapshot, pass))
      else return Outcome { estimate: best?.estimate, is_complete: false }
    best = search.better(best, found)
  }

  Outcome { estimate: best?.estimate, is_complete: true }
}

// This is the only task that prints, so updates leave in the order that the catalog made them.
fn print_updates(times: Table) {
  while progressed.wait_for_item(() => Desk.take_updates()) is :ok(updates)
      and not updates.is_empty() {
    lines = updates.map(update => messages.format_update(times, update))
    io.write_stdout(lines.join("")) catch cause { fail OutputLost { cause } }
  }
}
