// Says when the pile or a batch will be cleared, by running a copy of the machine until it is. So
// an estimate allows for every slowdown and dump that's still to come.
import ./machine { Machine }
import ./rack { Name, Rack }

// Nobody can tell when a blocked exit or a dry supply will be put right, so an estimate supposes
// that it happens at once, and says so.
pub type Assumption = exit_clear | water_on

pub data Estimate { racks: Size, made_at: Int, clear_at: Int, assumptions: List<Assumption> }

// Far longer than a rack takes at a crawl, even with a dump of its own.
const max_seconds_per_rack = 3600

// With no batch, the estimate is for all the racks in the machine.
pub fn of(machine: Machine, batch: Name? = none) -> Estimate {
  claim result.racks
    == if batch is none {
      machine.conveyor.racks.size
    } else {
      machine.conveyor.racks.count(rack => rack.load.batch == batch)
    }

  claim result.made_at == machine.now
  claim if result.racks == 0 { result.clear_at == machine.now }
  claim result.assumptions.has(:exit_clear) == machine.is_exit_blocked
  claim result.assumptions.has(:water_on) == not machine.has_supply
  claim result.assumptions is [] | [_] | [:exit_clear, :water_on]

  var future = copy machine, assumptions = List<Assumption>()
  if machine.is_exit_blocked {
    future.handle(:exit_cleared)
    assumptions.push(:exit_clear)
  }

  if not machine.has_supply {
    future.handle(:water_on)
    assumptions.push(:water_on)
  }

  max_seconds = machine.conveyor.racks.size * max_seconds_per_rack
  racks = machine.conveyor.racks.count(rack => is_awaited(rack, batch))
  var racks_left = racks
  while racks_left > 0 {
    if future.now - machine.now > max_seconds { panic("the machine is stuck") }
    if future.tick() is some(record) and is_awaited(record.rack, batch) { racks_left -= 1 }
  }

  Estimate { racks, made_at: machine.now, clear_at: future.now, assumptions }
}

fn is_awaited(rack: Rack, batch: Name?) -> Bool { batch is none or rack.load.batch == batch }
