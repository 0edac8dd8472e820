// Every connection shares one core, so long work has to pause for the others.
import tasks
import ./refusal { Refusal }

// Lets other stewards go in between two steps. Fails if this connection is being closed.
pub fn serve_others() {
  if not tasks.yield_now() { fail Refusal.canceled }
}
