// Says when the pile will be cleared, by running a copy of the machine until it is. So an estimate
// allows for every slowdown and dump that's still to come.
import ./machine { Machine }

// Nobody can tell when a blocked exit or a dry supply will be put right, so an estimate supposes
// that it happens at once, and says so.
pub type Assumption = exit_clear | water_on

pub data Estimate { racks: Size, made_at: Int, clear_at: Int, assumptions: List<Assumption> }

// Far longer than a rack takes at a crawl, even with a dump of its own.
const max_seconds_per_rack = 3600

pub fn of(machine: Machine) -> Estimate {
  claim result.racks == machine.conveyor.racks.size and result.made_at == machine.now
  claim result.assumptions.has(:exit_clear) == machine.is_exit_blocked
  claim result.assumptions.has(:water_on) == not machine.has_supply
  claim result.assumptions is [] | [_] | [:exit_clear, :water_on]

  var future = copy machine, assumptions = List<Assumption>()
  if machine.is_exit_blocked {
    future.handle(:exit_cleared)
    assumptions.push(:exit_clear)
  }

  if not machine.has_supply {
    future.handle(:water_on)
    assumptions.push(:water_on)
  }

  racks = machine.conveyor.racks.size
  while not future.conveyor.racks.is_empty() {
    if future.now - machine.now > racks * max_seconds_per_rack { panic("the machine is stuck") }
    _ = future.tick()
  }

  Estimate { racks, made_at: machine.now, clear_at: future.now, assumptions }
}
