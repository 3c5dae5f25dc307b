// The whole dishwasher, which moves forward one simulated second at a time. It uses no clock of its
// own, so the same commands at the same seconds always give the same results.
import ./controller { Pace }
import ./conveyor { Conveyor }
import ./dumping { DumpPlan }
import ./meters { Meters }
import ./rack { Load, Rack }
import ./record { Record }
import ./tanks { Tanks }
import ./water { Quantity }

pub type Machine {
  pub readonly now: Int = 0,  // simulated seconds since it started
  pub readonly conveyor: Conveyor = Conveyor(),
  pub readonly tanks: Tanks,
  pub readonly meters: Meters,
  pub readonly is_exit_blocked: Bool = false,
  pub readonly dump_plan: DumpPlan = DumpPlan(),
}
  // No water, heat, soil or detergent appears from nowhere, or vanishes.
  claim every quantity: Quantity {
    @tanks.amount(quantity) + @conveyor.amount(quantity) == @meters.balance(quantity)
  }

// A new machine is ready to wash.
pub fn Machine.new() -> Machine {
  var tanks = Tanks(), meters = Meters { came_in: tanks.contents() }
  tanks.dose(controller.missing_detergent(tanks.wash), edit meters)
  Machine { tanks, meters }
}

pub fn Machine.feed(edit self, load: Load) {
  claim @conveyor.loads() == old @conveyor.loads() + [load]

  rack = Rack(load, @now)
  @meters.came_in.add(rack.contents())
  @conveyor.feed(rack)
}

pub fn Machine.set_exit_blocked(edit self, is_blocked: Bool) { @is_exit_blocked = is_blocked }

// How the belt will run in the next second.
pub fn Machine.pace(self) -> Pace {
  if @is_exit_blocked { return controller.stopped_by(:exit_blocked) }
  if @conveyor.racks.is_empty() { return controller.stopped_by(:no_racks) }
  controller.pace(@tanks)
}

// Runs the machine for one second, and returns the record of the rack that came out, if one did.
pub fn Machine.tick(edit self) -> Record? {
  // While the exit is blocked, no rack moves, goes in or comes out.
  claim if old @is_exit_blocked { result is none and @conveyor == old @conveyor }

  // No rack is lost, repeated or overtaken. Only the oldest can leave, and only with its record.
  claim match result {
    some(record) => old @conveyor.loads() == [record.rack.load] + @conveyor.loads()
    none => @conveyor.loads() == old @conveyor.loads()
  }

  if @dump_plan.tick(@tanks, @conveyor) { @tanks.dump_where(dumping.is_stale) }

  speed = @pace().speed

  // The sprays stop with the belt, so that a stop doesn't use up water and heat.
  if speed > 0 {
    if not @dump_plan.is_due { @conveyor.admit(@now) }
    @conveyor.spray(edit @tanks)
  }

  @tanks.dose(controller.dose(@tanks.wash), edit @meters)
  @tanks.tick(edit @meters)
  @now += 1
  if speed == 0 { return none }

  record = try @conveyor.advance(speed, @now)
  @meters.went_out.add(record.rack.contents())
  record
}
