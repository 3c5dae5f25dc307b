// The whole dishwasher, which moves forward one simulated second at a time. It uses no clock of its
// own, so the same commands at the same seconds always give the same results.
import ./meters { Meters }
import ./tanks { Tanks }

pub type Machine {
  pub readonly now: Int = 0,  // simulated seconds since it started
  pub readonly tanks: Tanks = Tanks(),
  pub readonly meters: Meters = Meters {},
}

pub fn Machine.new() -> Machine { Machine {} }

// Runs the machine for one second.
pub fn Machine.tick(edit self) {
  @now += 1
  @tanks.tick(edit @meters)
}
