// Ends the turns that have taken too long.
import shared_state
import tasks
import ./roost { Shared }

// A turn may run a second over its time. `grace` lets its prompt reach the player, so that it never
// seems short, and what's left after a tick is for the work of ending a crowd's turns.
const grace = 200ms
const tick = 50ms

// Runs until the server stops.
pub fn keep_time() {
  while tasks.sleep(tick) is :woke {
    late = shared_state.read(Shared, state => state.late_nights(Clock.monotonic() - grace))
    for night_id in late {
      tasks.isolated(() => {
        if roost.is_closing() { return }
        shared_state.change(Shared, (state, tx) => state.time_out(edit tx, night_id))
      }) catch why {
        Log.line("couldn't end a late turn: {why}")
      }
    }
  }
}
