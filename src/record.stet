// The record that a rack comes out with.
import ./rack { Rack }

pub type Record { pub readonly rack: Rack, pub readonly entered_at: Int, pub readonly left_at: Int }

pub fn Record.new(take rack: Rack, entered_at: Int, left_at: Int) -> Record {
  Record { rack, entered_at, left_at }
}
