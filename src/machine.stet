// The whole dishwasher, which moves forward one simulated second at a time. It uses no clock of its
// own, so the same commands at the same seconds always give the same results.
import ./conveyor { Conveyor }
import ./meters { Meters }
import ./rack { Load, Rack }
import ./record { Record }
import ./tanks { Tanks }
import ./water { Quantity }

pub type Machine {
  pub readonly now: Int = 0,  // simulated seconds since it started
  pub readonly conveyor: Conveyor = Conveyor(),
  pub readonly tanks: Tanks,
  pub readonly meters: Meters,
}
  // No water, heat, soil or detergent appears from nowhere, or vanishes.
  claim every quantity: Quantity {
    @tanks.amount(quantity) + @conveyor.amount(quantity) == @meters.balance(quantity)
  }

pub fn Machine.new() -> Machine {
  tanks = Tanks()
  Machine { tanks, meters: Meters { came_in: tanks.contents() } }
}

pub fn Machine.feed(edit self, load: Load) {
  rack = Rack(load, @now)
  @meters.came_in.add(rack.contents())
  @conveyor.feed(rack)
}

// Runs the machine for one second, and returns the record of the rack that came out, if one did.
pub fn Machine.tick(edit self) -> Record? {
  @conveyor.admit(@now)
  @conveyor.spray(edit @tanks)
  @tanks.tick(edit @meters)
  @now += 1

  record = try @conveyor.advance(conveyor.top_speed, @now)
  @meters.went_out.add(record.rack.contents())
  record
}
