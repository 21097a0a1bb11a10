// Runs a call that's meant to panic.
import runtime
import sim
import tasks

// Returns none if the call doesn't panic.
pub fn panic_message(run: fn()) -> Text? {
  sim.allow_panics(1)
  tasks.isolated(() => run()) catch stop {
    return if stop.reason is :panic { runtime.last_stop()?.message } else { none }
  }

  none
}

pub fn panics(run: fn()) -> Bool { panic_message(run) is not none }
