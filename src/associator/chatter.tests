import random
import ../samples { east, exact, west }

// Returns eight quakes in the west at A, B and C, which are all within one window.
fn dense_quakes() -> List<Report> {
  List.filled_by(8, n => exact(west, 700 * n, [0, 1, 2])).flat_map(quake => quake.reports())
}

// Has C send just enough around this time to be taken for chatter.
fn Associator.chatter_at(edit self, time: Time) {
  @play(from_c([time - 1000, time, time + 500, time + 1000, time + 1500]))
}

fn Associator.hear_chatter(edit self, from: Time, to: Time) {
  flood = from_c(List.filled_by(12, n => Time(from + n)) + [to])
  expect flood.map(report => @hear(report, 0s).begins_chatter()).last() == true
}

// Returns the reports of each quake that stands, and how well it explains them.
fn Associator.standing(self) -> List<(Set<Report>, Int)> {
  @known.quakes.map((_, quake) => {
    (Set.of(quake.estimate.reports()), snapshots.score(@known.criteria, quake.estimate))
  })
}

test "a backlog of real reports isn't taken for chatter" {
  var associator = on_the_row()
  for n in 0..8 {
    for report in exact(west, 700 * n, [0, 1, 2]).reports() {
      expect associator.hear(report, 0s).verdict == :accepted
    }
  }

  expect associator.catch_up() == [] and associator.known.quakes.size == 8
}

test "a backlog isn't chatter even if its first searches began before the rest was read" (
  seed: u32,
) {
  var rng = random.new(seed), backlog = dense_quakes()
  if rng.chance(0.5) {
    rng.shuffle(edit backlog)
  } else {
    backlog.sort_by(report => report.station)
  }

  var race = Race { associator: on_the_row(), steps: [:start, :finish, :finish] }
  for report in backlog {
    race.associator.hear_backlog([report])
    if rng.chance(0.7) { _ = race.start() }
  }

  while race.has_work() {
    expect race.associator.judge_bursts(0s) == []
    _ = race.step(edit rng)
  }

  expect race.associator.catch_up() == [] and race.associator.known.quakes.size == 8
}

test "a backlog is chatter once searches have left more than the limit unexplained" {
  (count, is_one_explained) = (each(1..=12), each(true, false))
  var associator = on_the_row()
  if is_one_explained { associator.play(exact(west, 0, [0, 1]).reports()) }
  associator.hear_backlog(burst(4000, count))
  expect associator.probation.suspects.size == max(count - 3, 0)
  unexplained = if is_one_explained { count - 1 } else { count }
  expect associator.catch_up() == if unexplained > 3 { [2] } else { [] }
  expect associator.senders.loose_reports().size == if unexplained > 3 { 0 } else { unexplained }

  // The first came before the chatter began.
  expect associator.known.quakes.size == if is_one_explained { 1 } else { 0 }
  expect associator.totals.chatter == 0 and associator.probation.suspects.is_empty()
}

test "a report that needed an excuse is judged again even if a quake has taken it" {
  var associator = on_the_row()
  others = exact(west, 0, [0, 1]).reports()
  associator.play(others)
  associator.hear_backlog(burst(2000, 5))
  expect associator.catch_up() == [2]
  expect associator.outline() == ["1.1 west ABC", "1.2 withdrawn"]
  expect associator.senders.loose_reports() == others
}

test "a report whose search was skipped or cut short stays excused" {
  (searched, is_cut_short) = (each(0..=5), each(true, false))
  var associator = on_the_row()
  associator.hear_backlog(burst(0, 8))
  for _ in 0..searched { associator.complete(associator.start(0s)) }
  while is_cut_short and associator.start_search(0s) is some(assignment) {
    associator.finish_search(assignment, Outcome { estimate: none, is_complete: false }, 1s)
  }

  expect associator.catch_up(1s) == if searched > 3 { [2] } else { [] }
  expect associator.is_idle()
}

test "a report whose time was settled while it waited stays excused" {
  var associator = on_the_row()
  associator.hear_backlog(burst(10_000, 8))

  // The first 17 are settled, and C's two nearest stretches are on either side of the burst.
  for n in 0..117 {
    _ = associator.known.adopt(exact(west, 20_000 * n + n * n, [0, 1, 2]), 0, none)
    associator.known.settle_old_quakes()
  }

  expect burst(10_000, 8).all(report => associator.known.is_settled_time(report))
  expect associator.catch_up() == []
}

test "a burst isn't judged while a search could explain it, but a stream can't put that off" {
  // The burst's deadline is at 1 s, and the last of these is too far away to explain any of it.
  (time, read, waits) = each((21_700, 1s, true), (0, 1001ms, false), (21_701, 1s, false))
  var associator = on_the_row()
  associator.hear_backlog(burst(0, 4))
  running = List.filled_by(4, _ => associator.start(0s))
  associator.hear_backlog([Report { station: 0, time }], read)
  for assignment in running { associator.complete(assignment, read) }
  expect associator.judge_bursts(read).is_empty() == waits
  expect associator.catch_up(read) == if waits { [2] } else { [] }
}

test "quakes that fall with one station's burst don't make chatterers of their other stations" {
  var associator = on_the_row()
  honest = dense_quakes().filter(report => report.station != 2)
  associator.hear_backlog(from_c([3000, 3200, 3400, 3600]))
  associator.hear_backlog(dense_quakes().filter(report => report.station == 2))
  associator.hear_backlog(honest, 500ms)
  while associator.start_search(500ms) is some(assignment) {
    associator.complete(assignment, 500ms)
  }

  expect associator.known.quakes.size == 8

  // A and B wait for this one's search, and C doesn't, so their quakes fall before they're judged.
  strays = List.filled(each(0, 1), Report { station: 5, time: 20_000 })
  associator.hear_backlog(strays, 1200ms)
  expect associator.catch_up(1200ms) == [2] and associator.known.quakes.is_empty()
  expect Set.of(associator.senders.loose_reports()) == Set.of(honest + strays)
}

test "a report that turns out to be chatter is struck, which revises or withdraws its quake" {
  (others, expected) = if each(true, false) {
    (exact(west, 0, [0, 1, 3]), "1.3 west ABD")
  } else {
    (exact(west, 0, [0, 1]), "1.2 withdrawn")
  }

  var associator = on_the_row()
  associator.play(others.reports() + from_c([3000, 4000]))
  _ = associator.outline()
  associator.play(from_c([4500, 5000, 5500]))
  expect associator.outline() == [expected]
}

test "a quake that chatter has moved goes back, and regains the report that it gave up" {
  var associator = on_the_row()
  associator.play([Report { station: 0, time: 50 }] + exact(west, 0, [2, 3, 4]).reports())
  associator.play(List.filled_by(5, n => Report { station: 5, time: 9500 + 500 * n }))
  expect associator.outline()
    == ["1.1 west ACD", "1.2 west ACDE", "1.3 middle CDEF", "1.4 middle CDE", "1.5 west ACDE"]
}

test "a quake's search after a strike outlives its stations' next reports" {
  var associator = on_the_row()
  associator.play([Report { station: 0, time: 50 }] + exact(west, 0, [2, 3, 4]).reports())
  associator.play(List.filled_by(4, n => Report { station: 5, time: 9500 + 500 * n }))
  _ = associator.hear(Report { station: 5, time: 11_500 }, 0s)
  for report in exact(east, 500_000, [2, 3, 4]).reports() { _ = associator.hear(report, 0s) }
  while associator.start_search(0s) is some(assignment) { associator.complete(assignment) }
  expect associator.outline().has("1.5 west ACDE")
}

test "a report that came before its station began to chatter still counts" {
  var associator = on_the_row()
  associator.play(exact(west, 0, [0, 1, 2]).reports() + from_c([4500, 5000, 5500, 6000, 6500]))
  expect associator.outline() == ["1.1 west ABC"] and associator.totals.chatter == 2
}

test "quakes that chatter announces and withdraws don't settle a real one" {
  var associator = on_the_row()
  real = exact(east, 100_000, [0, 1, 3, 4, 5])
  waiting = exact(west, 0, [0, 1, 3])
  associator.play(waiting.reports()[..2] + real.reports()[..4])
  for n in 0..120 {
    strays = exact(west, 1_000_000 + 60_000 * n, [0, 1]).reports()
    associator.play(strays)
    associator.chatter_at(strays[0].time + 4000)

    // A and B would otherwise run out of room for their reports that are waiting.
    for stray in strays { associator.senders.remove(stray) }
  }

  expect associator.outline().count(line => line.ends_with("withdrawn")) == 120
  associator.play(waiting.reports()[2..] + real.reports()[4..])
  expect associator.outline() == ["122.1 west ABD", "1.3 east ABDEF"]
}

test "striking chatter costs other stations nothing, even if their memories are full" {
  var associator = on_the_row()

  // C's chatter makes as many quakes as can be open, each with one report from A and one from B.
  var misled = List<Report>()
  for n in reverse 0..200 {
    reports = exact(west, 20 * n, [0, 1, 2])
    _ = associator.known.adopt(reports, 0, none)
    misled.extend(reports.reports()[..2])
  }

  associator.play(strays_of(0) + strays_of(1))
  for report in from_c([3000] + List.filled_by(12, n => Time(9000 + n))) {
    _ = associator.hear(report, 0s)
  }

  expect associator.known.quakes.is_empty()
  expect Set.of(associator.senders.loose_reports()) == Set.of(misled + strays_of(0) + strays_of(1))
  expect Set.of(associator.searches.jobs.map(job => job.seed)) == Set.of(misled)
}

test "striking chatter costs other stations none of their S reports" {
  var associator = on_the_row(has_s_times: true), misled = List<Report>()
  for n in reverse 0..200 {
    estimate = exact(west, 2 * n, [0, 1, 2], [1, 3])
    _ = associator.known.adopt(estimate, 0, none)
    misled.extend(estimate.reports().filter(report => report.station != 2))
  }

  associator.play(strays_of(1))
  associator.hear_chatter(3000, 9000)
  expect Set.of(associator.senders.loose_reports()) == Set.of(misled + strays_of(1))
  expect Set.of(associator.searches.jobs.map(job => job.seed)) == Set.of(misled)
}

// C's P is at 4 s, and its S at 7 s.
test "chatter strikes each wave by its own time, in one update" {
  (from, to, left) = each(
    (3000, 6999, exact(west, 0, [0, 1, 3], [1, 2])),
    (4001, 8000, exact(west, 0, [0, 1, 2, 3], [1])),
    (3000, 8000, exact(west, 0, [0, 1, 3], [1])),
  )
  var associator = on_the_row(has_s_times: true)
  _ = associator.known.adopt(exact(west, 0, [0, 1, 2, 3], [1, 2]), 0, none)
  associator.hear_chatter(from, to)
  expect associator.outbox.map(update => update.estimate) == [left]
  expect associator.searches.jobs.size == 1
}

test "a quake that falls with a chatterer's P lets its S go with the rest" {
  var associator = on_the_row(has_s_times: true)
  _ = associator.known.adopt(exact(west, 0, [0, 1, 2], [1, 2, 3, 4]), 0, none)
  associator.hear_chatter(3000, 6999)
  expect associator.outline() == ["1.2 withdrawn"]

  let_go = Set.of(exact(west, 0, [0, 1], [1, 2, 3, 4]).reports())
  expect Set.of(associator.senders.loose_reports()) == let_go
  expect Set.of(associator.searches.jobs.map(job => job.seed)) == let_go
}

test "once chatter has been struck, a quake is as good as if there had been none" (seed: u32) {
  var rng = random.new(seed), stations: List<Station> = [0, 1, 2, 3, 4, 5]
  rng.shuffle(edit stations)
  chatterer = stations[0]
  place = rng.below(3)
  honest = stations[1..rng.between(4, 6)].filter(station => place != west or station != 5)
  real = exact(place, 0, honest)
    .reports()
    .map(report => Report { ..report, time: report.time + rng.between(-100, 100) })
  var quiet = on_the_row()
  quiet.play(real)

  // The burst's second report may fit this quake or another. The others fit nothing.
  lure = 2000 * rng.between(-2, 7) + rng.between(-100, 100)
  burst =
    [-1000, 0, 500, 1000, 1500].map(after => Report { station: chatterer, time: lure + after })
  begins = rng.between(0, real.size)
  ends = rng.between(begins, real.size)
  var noisy = on_the_row()
  noisy.play(real[..begins] + burst[..2] + real[begins..ends] + burst[2..] + real[ends..])
  expect noisy.standing() == quiet.standing()
}
