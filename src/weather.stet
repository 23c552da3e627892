// What the network does to each message. Its faults last as long as the digging, and then stop.
import random { Rng }
import ./notes { TabletId }
import ./settings { Percent, Settings }

const fastest_trip = 10ms
const slowest_trip = 50ms
const late_percent = 25

// The time that a message takes, and the time that its copy takes if it's repeated.
pub type Fate = lost | arrives(Duration) | arrives_twice(Duration, Duration)

pub type Weather {
  settings: Settings,
  away_until: Map<TabletId, Duration> = Map(),
  pub readonly quiet_at: Duration,  // when the faults have stopped, and all they delayed has landed
}

pub fn Weather.new(settings: Settings) -> Weather {
  Weather { settings, quiet_at: settings.duration }
}

pub fn time_between(edit rng: Rng, low: Duration, high: Duration) -> Duration {
  Duration.from_ms(rng.between(low.ms(), high.ms()))
}

fn happens(edit rng: Rng, chance: Percent) -> Bool { rng.below(100) < chance }

// Takes a tablet out of range for up to half the digging. Returns which, and when it will be back.
pub fn Weather.start_outage(edit self, edit rng: Rng, now: Duration) -> (TabletId, Duration) {
  // It really is back then, unless a later outage keeps it away.
  claim @is_in_range(result.0, result.1)

  id: TabletId = rng.between(1, @settings.reachable())
  end = min(now + time_between(edit rng, 0s, @settings.duration / 2), @settings.duration)
  edit until = @away_until.get_or_insert(id, end)
  until = max(until, end)
  (id, until)
}

pub fn Weather.is_in_range(self, id: TabletId, now: Duration) -> Bool {
  if @away_until.get(id) is some(until) and now < until { return false }
  id <= @settings.reachable()
}

// Decides what becomes of a message to or from this tablet.
pub fn Weather.fate(edit self, edit rng: Rng, id: TabletId, now: Duration) -> Fate {
  if not @is_in_range(id, now) { return :lost }
  if now >= @settings.duration {
    return :arrives(time_between(edit rng, fastest_trip, slowest_trip))
  }

  if happens(edit rng, @settings.loss) { return :lost }

  trip = @stormy_trip(edit rng, now)
  if not happens(edit rng, @settings.repeat) { return :arrives(trip) }
  :arrives_twice(trip, @stormy_trip(edit rng, now))
}

fn Weather.stormy_trip(edit self, edit rng: Rng, now: Duration) -> Duration {
  var trip = time_between(edit rng, fastest_trip, slowest_trip)
  if happens(edit rng, late_percent) { trip += time_between(edit rng, 0s, @settings.delay) }
  @quiet_at = max(@quiet_at, now + trip)
  trip
}
