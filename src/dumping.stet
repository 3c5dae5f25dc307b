// The controller's choice of when to dump dirty water. A dump costs more time than clean water wins
// back, so it's left for a lull, unless even a crawling belt can't keep a tank within its limit.
import ./controller
import ./conveyor { Conveyor }
import ./tank { Tank }
import ./tanks { Tanks }

const lull_seconds = 60

pub type DumpPlan {
  // While a dump is due, no rack goes in, so that the tunnel empties.
  pub readonly is_due: Bool = false,
  idle_seconds: Int = 0,
}

pub fn DumpPlan.new() -> DumpPlan { DumpPlan {} }

// Call this each second. It returns true when it's time to dump every tank that `is_stale`.
pub fn DumpPlan.tick(edit self, tanks: Tanks, conveyor: Conveyor, has_supply: Bool) -> Bool {
  // A dump never begins while a rack is in the tunnel, or when the tank couldn't be refilled.
  claim if result { conveyor.slots.is_empty() and has_supply }

  @idle_seconds = if conveyor.racks.is_empty() { @idle_seconds + 1 } else { 0 }
  if tanks.all().any(tank => is_spent(tank)) { @is_due = true }
  if not conveyor.slots.is_empty() or not has_supply { return false }

  was_due = replace(edit @is_due, false)
  was_due or @idle_seconds >= lull_seconds
}

// Stale water is dirty enough to slow the belt, and spent water is over its limit.
pub fn is_stale(tank: Tank) -> Bool { is_dirtier_than(tank, 50) }
fn is_spent(tank: Tank) -> Bool { is_dirtier_than(tank, 100) }

fn is_dirtier_than(tank: Tank, percent_of_limit: Int) -> Bool {
  limit = controller.soil_limit_ppm(tank.zone) else return false
  ppm = tank.water.soil_ppm() else return false
  ppm * 100 > limit * percent_of_limit
}
