// The state that all connections share. A change runs on a draft, so if it fails or panics, the
// state stays as it was and the other connections carry on.
import shared_state { SharedState }
import ./machine { Machine }

pub shared port Shared = SharedState<State>

pub type State { pub readonly machine: Machine = Machine() }

pub fn new() -> SharedState<State> { shared_state.new(State {}) }

pub fn State.run(edit self, seconds: Int) {
  for _ in 0..seconds { @machine.tick() }
}
