// When a tablet next calls the registrar. It never gives up.

pub const first_retry = 1s
pub const longest_retry = 30s
pub const poll_interval = 5s

// Times are readings of the tablet's own clock.
pub type Schedule {
  pub readonly last_call: Duration,  // or when the tablet started, if it hasn't called yet
  pub readonly due: Duration,
  retry: Duration = first_retry,
}
  claim 1s <= @retry <= 30s

  // Whatever happens after a call, the next is due within 30 seconds of it.
  claim @due <= @last_call + 30s

pub fn Schedule.new(now: Duration) -> Schedule { Schedule { last_call: now, due: now } }

// A request has just left. Each one that goes unanswered doubles the wait.
pub fn Schedule.back_off(edit self, now: Duration) {
  @last_call = now
  @due = now + @retry
  @retry = min(@retry * 2, longest_retry)
}

// There's something new to send or to fetch.
pub fn Schedule.hurry(edit self, now: Duration) {
  @due = min(@due, now)
  @retry = first_retry
}

// The tablet is up to date, and only has to watch for other tablets' notes. The wait runs from
// the call and not from the answer, since any number of old answers may still turn up.
pub fn Schedule.rest(edit self) {
  @due = @last_call + poll_interval
  @retry = first_retry
}

test "retries slow down to one every 30 seconds, and start again after an answer" {
  var schedule = Schedule.new(0s)
  for due in [1s, 3s, 7s, 15s, 31s, 61s, 91s] {
    schedule.back_off(schedule.due)
    expect schedule.due == due
  }

  schedule.rest()
  expect schedule.due == 66s
  schedule.back_off(66s)
  expect schedule.due == 67s
}
