// The simulation's clock, and the events that are still to come.

data Appointment<T> { time: Duration, order: Int, event: T }

pub type Agenda<T> {
  pub readonly now: Duration = 0s,
  upcoming: Heap<Appointment<T>> = Heap(),
  added: Int = 0,
}

pub fn Agenda.new<T>() -> Agenda<T> { Agenda {} }

// Events at the same time keep the order in which they were added.
fn is_sooner<T>(a: Appointment<T>, b: Appointment<T>) -> Bool {
  (a.time, a.order) < (b.time, b.order)
}

pub fn Agenda.add(edit self, wait: Duration, take event: T) {
  require wait >= 0s

  @added += 1
  @upcoming.push(Appointment { time: @now + wait, order: @added, event }, (a, b) => is_sooner(a, b))
}

// Moves the clock on to the next event, and returns it.
pub fn Agenda.next(edit self) -> T? {
  Appointment { time, event, .. } = try @upcoming.pop((a, b) => is_sooner(a, b))
  @now = time
  event
}

test "events come in order of time, and then of being added" {
  var agenda = Agenda.new<Char>()
  for (wait, event) in [(2s, 'c'), (1s, 'a'), (1s, 'b')] { agenda.add(wait, event) }
  expect agenda.next() == 'a' and agenda.now == 1s

  agenda.add(1s, 'd')
  for event in "bcd".chars { expect agenda.next() == event }
  expect agenda.next() is none and agenda.now == 2s
}
