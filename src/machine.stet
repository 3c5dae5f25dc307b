// The whole dishwasher, which moves forward one simulated second at a time. It uses no clock of its
// own, so the same commands at the same seconds always give the same results.
import ./controller { Pace }
import ./conveyor { Conveyor }
import ./meters { Meters }
import ./rack { Load, Rack }
import ./record { Record }
import ./tanks { Tanks }
import ./water { Quantity }

pub type Machine {
  pub readonly now: Int = 0,  // simulated seconds since it started
  pub readonly conveyor: Conveyor = Conveyor(),
  pub readonly tanks: Tanks,
  pub readonly meters: Meters,
}
  // No water, heat, soil or detergent appears from nowhere, or vanishes.
  claim every quantity: Quantity {
    @tanks.amount(quantity) + @conveyor.amount(quantity) == @meters.balance(quantity)
  }

// A new machine is ready to wash.
pub fn Machine.new() -> Machine {
  var tanks = Tanks(), meters = Meters { came_in: tanks.contents() }
  tanks.dose(controller.missing_detergent(tanks.wash), edit meters)
  Machine { tanks, meters }
}

pub fn Machine.feed(edit self, load: Load) {
  rack = Rack(load, @now)
  @meters.came_in.add(rack.contents())
  @conveyor.feed(rack)
}

// How the belt will run in the next second.
pub fn Machine.pace(self) -> Pace {
  if @conveyor.racks.is_empty() { return controller.stopped_by(:no_racks) }
  controller.pace(@tanks)
}

// Runs the machine for one second, and returns the record of the rack that came out, if one did.
pub fn Machine.tick(edit self) -> Record? {
  speed = @pace().speed

  // The sprays stop with the belt, so that a stop doesn't use up water and heat.
  if speed > 0 {
    @conveyor.admit(@now)
    @conveyor.spray(edit @tanks)
  }

  @tanks.dose(controller.dose(@tanks.wash), edit @meters)
  @tanks.tick(edit @meters)
  @now += 1
  if speed == 0 { return none }

  record = try @conveyor.advance(speed, @now)
  @meters.went_out.add(record.rack.contents())
  record
}
