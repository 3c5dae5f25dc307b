// Keeps the simulation in step with real time.
import shared_state
import tasks
import ./state { Shared }

// Simulated seconds for each real one.
pub type Speed = Int where 1 <= it <= 1000

const interval = 20ms

// After a long pause, the machine catches up in steps, so that clients are answered meanwhile.
const max_seconds_at_once = 10_000

// Runs until it's canceled.
pub fn run(speed: Speed) {
  start = Clock.monotonic()
  var done = 0
  while tasks.sleep(interval) is :woke {
    due = (Clock.monotonic() - start).ms() * speed / 1000
    seconds = min(due - done, max_seconds_at_once)
    if seconds > 0 {
      shared_state.change(Shared, (state, _) => state.run(seconds))
      done += seconds
    }
  }
}
