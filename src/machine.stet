// The whole dishwasher, which moves forward one simulated second at a time. It uses no clock of its
// own, so the same commands at the same seconds always give the same results.
import ./conveyor { Conveyor }
import ./meters { Meters }
import ./rack { Load, Rack }
import ./record { Record }
import ./tanks { Tanks }

pub type Machine {
  pub readonly now: Int = 0,  // simulated seconds since it started
  pub readonly conveyor: Conveyor = Conveyor(),
  pub readonly tanks: Tanks = Tanks(),
  pub readonly meters: Meters = Meters {},
}

pub fn Machine.new() -> Machine { Machine {} }

pub fn Machine.feed(edit self, load: Load) { @conveyor.feed(Rack(load, @now)) }

// Runs the machine for one second, and returns the record of the rack that came out, if one did.
pub fn Machine.tick(edit self) -> Record? {
  @conveyor.admit(@now)
  @tanks.tick(edit @meters)
  @now += 1
  @conveyor.advance(conveyor.top_speed, @now)
}
