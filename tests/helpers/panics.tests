// The one way that these tests check for a panic.
import runtime
import sim
import tasks
import ../../hashbag { Overflow, Shortage }

// Returns the message of the panic that a call ends in, or none if it returns. The message is empty
// if it was a guard that failed.
pub fn panic_of(call: concurrent fn() fails Overflow | Shortage) -> Text? {
  sim.allow_panics(1)
  tasks.isolated(call) catch tasks.StopReport(_) { return runtime.last_stop()?.message }
  none
}
