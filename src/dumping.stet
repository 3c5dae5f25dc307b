// The controller's choice of when to dump dirty water. A dump costs more time than clean water wins
// back, so it's left for a lull, unless even a crawling belt can't keep a tank within its limit.
import ./controller
import ./conveyor { Conveyor }
import ./tank { Tank }
import ./tanks { Tanks }
import ./water { Amount }

const lull_seconds = 60

pub type DumpPlan {
  // While a dump is due, no rack goes in, so that the tunnel empties.
  pub readonly is_due: Bool = false,
  pub readonly idle_seconds: Amount = 0,  // since there was last a rack in the machine
}

pub fn DumpPlan.new() -> DumpPlan { DumpPlan {} }

// Whether a dump is due, going by the tanks as they are now. It stays due while the tunnel empties,
// and after that for as long as there's dirty water.
pub fn DumpPlan.is_due_now(self, tanks: Tanks, conveyor: Conveyor) -> Bool {
  claim result == @keeps_racks_out(tanks, conveyor)

  if tanks.all().any(tank => is_over_limit(tank)) { return true }
  @is_due and (not conveyor.slots.is_empty() or tanks.all().any(tank => is_dirty(tank)))
}

// Call this each second. It returns true when it's time to dump every tank that `is_dirty`.
pub fn DumpPlan.tick(edit self, tanks: Tanks, conveyor: Conveyor, has_supply: Bool) -> Bool {
  claim result == (old self).is_time_to_dump(tanks, conveyor, has_supply)
  claim @is_due == ((old self).keeps_racks_out(tanks, conveyor) and not result)
  claim @idle_seconds == if conveyor.racks.is_empty() { old @idle_seconds + 1 } else { 0 }

  @idle_seconds = if conveyor.racks.is_empty() { @idle_seconds + 1 } else { 0 }
  @is_due = @is_due_now(tanks, conveyor)
  if not conveyor.slots.is_empty() or not has_supply { return false }

  was_due = replace(edit @is_due, false)
  was_due or @idle_seconds >= lull_seconds
}

// A tank is dirty when it's over half of its soil limit, which is enough to slow the belt.
pub fn is_dirty(tank: Tank) -> Bool {
  claim result == controller.is_dirty(tank)

  is_dirtier_than(tank, 50)
}

fn is_over_limit(tank: Tank) -> Bool { is_dirtier_than(tank, 100) }

fn is_dirtier_than(tank: Tank, percent_of_limit: Int) -> Bool {
  limit = controller.soil_limit_ppm(tank.zone) else return false
  ppm = tank.water.soil_ppm() else return false
  ppm * 100 > limit * percent_of_limit
}

// ## The rules for dumps
// These repeat the numbers in NOTES.md on purpose, so that a slip in the code above is caught.

pub spec fn is_any_over_limit(tanks: Tanks) -> Bool {
  tanks.prewash.water.has_soil_over(20_000)
    or tanks.wash.water.has_soil_over(5000)
    or tanks.power_rinse.water.has_soil_over(500)
}

pub spec fn is_any_dirty(tanks: Tanks) -> Bool {
  tanks.prewash.water.has_soil_over(10_000)
    or tanks.wash.water.has_soil_over(2500)
    or tanks.power_rinse.water.has_soil_over(250)
}

pub spec fn DumpPlan.keeps_racks_out(self, tanks: Tanks, conveyor: Conveyor) -> Bool {
  is_any_over_limit(tanks) or (@is_due and (conveyor.slots.size > 0 or is_any_dirty(tanks)))
}

// A dump never begins while a rack is in the tunnel, or when the tank couldn't be refilled.
pub spec fn DumpPlan.is_time_to_dump(
  self,
  tanks: Tanks,
  conveyor: Conveyor,
  has_supply: Bool,
) -> Bool {
  is_lull = conveyor.racks.is_empty() and @idle_seconds + 1 >= 60
  conveyor.slots.is_empty() and has_supply and (@keeps_racks_out(tanks, conveyor) or is_lull)
}

// Whether a second left this tank dumped if it's time and it's over half of its limit, and
// otherwise didn't open its drain. A dump that has begun goes on until the tank is empty.
pub spec fn is_dumped_rightly(before: Tank, after: Tank, is_time: Bool) -> Bool {
  begins = is_time and controller.is_dirty(before) and not before.is_draining
  after.dumps == before.dumps + Int(begins)
    and after.is_draining == ((begins or before.is_draining) and after.water.ml > 0)
}
