// Makes up a swarm of quakes for a rehearsal, and what the stations would report of it.
import random
import ./estimates { Report }
import ./millis { Span, Time }
import ./travel { Location, Station, Table, Wave }

// Every station misses a few quakes, and now and then reports shaking that isn't one.
const miss_chance = 0.05
const mean_false_alarm_gap = 120_000

// A station that chatters does so all the time.
const mean_chatter_gap = 200

// A million quakes a day apart still fit in a Time.
pub type QuakeCount = Int where 1 <= it <= 1_000_000

pub data Plan {
  seed: Int,
  quake_count: QuakeCount,
  mean_gap: Span,
  // How far a report may be from the table's time.
  jitter: Span,
  chatterer_count: Size,
}

pub data TrueQuake { location: Location, origin: Time }

pub type Event = quake(TrueQuake) | report(Report)

type Cause = quake | shaking(Station) | noise(Station)
data Due { time: Time, cause: Cause }

// Events are made up as they're needed, so a long rehearsal takes no more memory than a short one.
pub type Swarm {
  times: Table,
  plan: Plan,
  pub readonly chatterers: List<Station>,
  rng: random.Rng,
  agenda: Heap<Due> = Heap(),
  // S reports have their own random numbers and their own agenda, so that they change nothing else.
  // In one heap, they would change the order of events that are due at the same time.
  s_rng: random.Rng,
  s_agenda: Heap<Due> = Heap(),
  quakes_left: Size,
  // The noise stops here. It's known once the last quake has begun.
  end: Int? = none,
}

pub fn Swarm.new(times: Table, plan: Plan) -> Swarm {
  require plan.chatterer_count <= times.stations.size

  var rng = random.new(plan.seed)
  stations = List.filled_by(times.stations.size, station => Station(station))
  chatterers = rng.sample(stations, plan.chatterer_count).sorted()
  s_rng = random.stream(plan.seed, 1)
  var swarm = Swarm { times, plan, chatterers, rng, s_rng, quakes_left: plan.quake_count }
  swarm.add_after(0, plan.mean_gap, :quake)
  for station in stations { swarm.add_noise(station, 0) }
  swarm
}

// The reports come in order of time, and each quake comes before its reports.
pub Swarm is Iterator {
  fn next(edit self) -> Event? {
    while @take_next() is some(due) {
      match due.cause {
        :quake => return :quake(@begin_quake(due.time))
        :shaking(station) => return :report(Report { station, time: due.time })
        :noise(station) => {
          if @end is some(end) and due.time > end { continue }
          @add_noise(station, due.time)
          return :report(Report { station, time: due.time })
        }
      }
    }

    none
  }
}

fn Swarm.take_next(edit self) -> Due? {
  s_due = @s_agenda.peek() else return @agenda.pop(is_earlier)
  if @agenda.peek() is some(due) and due.time <= s_due.time {
    @agenda.pop(is_earlier)
  } else {
    @s_agenda.pop(is_earlier)
  }
}

fn Swarm.begin_quake(edit self, now: Time) -> TrueQuake {
  jitter = @plan.jitter
  origin = now + jitter  // Then even the earliest report isn't in the past.
  location = @rng.below(@times.locations.size)
  for station in 0..@times.stations.size {
    for wave in Wave.all {
      edit rng = if wave is :p { @rng } else { @s_rng }
      edit agenda = if wave is :p { @agenda } else { @s_agenda }
      travel_time = @times.travel_time(location, station, wave) else continue
      if rng.chance(miss_chance) { continue }
      time = origin + travel_time + rng.between(-jitter, jitter)
      agenda.push(Due { time, cause: :shaking(station) }, is_earlier)
    }
  }

  @quakes_left -= 1
  if @quakes_left > 0 {
    @add_after(now, @plan.mean_gap, :quake)
  } else {
    @end = origin + @times.longest_p
  }

  TrueQuake { location, origin }
}

fn Swarm.add_noise(edit self, station: Station, now: Time) {
  mean_gap = if @chatterers.has(station) { mean_chatter_gap } else { mean_false_alarm_gap }
  @add_after(now, mean_gap, :noise(station))
}

// The gaps are those between events that come at random, so some quakes come close together.
fn Swarm.add_after(edit self, now: Time, mean_gap: Span, cause: Cause) {
  gap = (-F64(mean_gap) * (1.0 - @rng.float()).ln()).round().to_int()
    else panic("it's at most 37 times the mean")
  @agenda.push(Due { time: now + gap, cause }, is_earlier)
}

fn is_earlier(first: Due, second: Due) -> Bool { first.time < second.time }
