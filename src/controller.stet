// The controller's choices, made from what its sensors read in the tanks. It tries to give each
// rack the full treatment, but has no say in whether a rack is marked clean.
import ./conveyor { BeltSpeed, top_speed }
import ./tank { Tank, Zone }
import ./tanks { Tanks }
import ./treatment { min_detergent_ppm, min_rinse_temperature, min_wash_temperature }
import ./water { Amount, degree }

// ## The belt

const crawl_speed = 8

// What keeps the belt below its top speed.
pub type Limit = exit_blocked | no_racks | dump | low_water | detergent | heat | soil

pub data Pace { speed: BeltSpeed, limit: Limit? = none }

pub fn stopped_by(limit: Limit) -> Pace { Pace { speed: 0, limit } }

// The belt runs at the pace that suits the tank that's furthest behind.
pub fn pace(tanks: Tanks) -> Pace {
  claim is_right_pace(result, tanks)

  // The belt never carries a rack through water that wouldn't count toward its treatment.
  claim if result.speed > 0 {
    tanks.wash.water.is_as_hot_as(60)
      and tanks.wash.water.has_detergent(1000)
      and tanks.final_rinse.water.is_as_hot_as(82)
  }

  // No tank is hurried because another would allow it.
  claim every tank in tanks.all() {
    if speed_for_heat(tank) returns speed { result.speed <= speed }
  }

  claim every tank in tanks.all() {
    if speed_for_soil(tank) returns speed { result.speed <= speed }
  }

  if tanks.all().any(tank => tank.is_draining) { return stopped_by(:dump) }
  if tanks.all().any(tank => lacks_water(tank)) { return stopped_by(:low_water) }
  if lacks_detergent(tanks.wash) { return stopped_by(:detergent) }

  var slowest = Pace { speed: top_speed }
  for i, tank in tanks.all() {
    invariant suits_heat_and_soil(slowest, tanks.all()[..i])

    slowest.limit_to(speed_for_heat(tank), :heat)
    slowest.limit_to(speed_for_soil(tank), :soil)
  }

  slowest
}

fn Pace.limit_to(edit self, speed: BeltSpeed, limit: Limit) {
  if speed < @speed { self = Pace { speed, limit } }
}

// This is well above the low mark, so that washing never uncovers a heater.
fn lacks_water(tank: Tank) -> Bool { tank.water.ml < tank.zone.full_ml * 3 / 4 }

// The limits on detergent and heat leave a margin, since racks change the water within a second.
fn lacks_detergent(wash: Tank) -> Bool {
  not (wash.water.detergent_ppm() is some(ppm) and ppm >= min_detergent_ppm + 100)
}

// The belt stops below the first temperature, and can run at top speed from the second.
table heat_band(zone: Zone) -> (Int, Int) {
  :prewash     => (25 * degree, 30 * degree)
  :wash        => (min_wash_temperature + degree, 65 * degree)
  :power_rinse => (66 * degree, 71 * degree)
  :final_rinse => (min_rinse_temperature + degree, 85 * degree)
}

fn speed_for_heat(tank: Tank) -> BeltSpeed {
  claim (result == 0) == is_too_cold(tank)
  claim (result < 25) == is_cool(tank) and result is 0 | 8..=25

  (lowest, enough) = heat_band(tank.zone)
  temperature = tank.water.temperature() else return 0
  if temperature < lowest { 0 } else { ramp(temperature - lowest, enough - lowest) }
}

// A slower belt gives each rack a longer wash and more fresh water. The final rinse has no soil.
pub table soil_limit_ppm(zone: Zone) -> Int? {
  :prewash     => 20_000
  :wash        => 5000
  :power_rinse => 500
  :final_rinse => none
}

// The belt begins to slow at half of the tank's limit, and crawls at the limit.
fn speed_for_soil(tank: Tank) -> BeltSpeed {
  claim (result < 25) == is_dirty(tank) and result >= 8

  limit = soil_limit_ppm(tank.zone) else return top_speed
  ppm = tank.water.soil_ppm() else return top_speed
  ramp(limit - ppm, limit / 2)
}

// Rises from a crawl when there's no margin to top speed when there's `enough`.
fn ramp(margin: Int, enough: Int) -> BeltSpeed {
  if margin <= 0 { return crawl_speed }
  if margin >= enough { return top_speed }
  crawl_speed + (top_speed - crawl_speed) * margin / enough
}

// ## The belt's rules
// These repeat the numbers in NOTES.md on purpose, so that a slip in the code above is caught.

// Whether this is the right speed for the belt, and the right reason for it.
pub spec fn is_right_pace(pace: Pace, tanks: Tanks) -> Bool {
  if tanks.is_draining() { return pace.is_stop_for(:dump) }
  if tanks.all().any(tank => 4 * tank.water.ml < 3 * tank.zone.full_ml) {
    return pace.is_stop_for(:low_water)
  }

  if not tanks.wash.water.has_detergent(1100) { return pace.is_stop_for(:detergent) }
  suits_heat_and_soil(pace, tanks.all())
}

spec fn suits_heat_and_soil(pace: Pace, tanks: [Tank]) -> Bool {
  if tanks.any(tank => is_too_cold(tank)) { return pace.is_stop_for(:heat) }

  is_any_cool = tanks.any(tank => is_cool(tank))
  is_any_dirty = tanks.any(tank => is_dirty(tank))
  match pace.limit {
    none => pace.speed == 25 and not is_any_cool and not is_any_dirty
    some(:heat) => 8 <= pace.speed < 25 and is_any_cool
    some(:soil) => 8 <= pace.speed < 25 and is_any_dirty
    else => false
  }
}

pub spec fn Pace.is_stop_for(self, limit: Limit) -> Bool { @speed == 0 and @limit == limit }

spec fn is_too_cold(tank: Tank) -> Bool {
  celsius = match tank.zone {
    :prewash => 25
    :wash => 61
    :power_rinse => 66
    :final_rinse => 83
  }

  not tank.water.is_as_hot_as(celsius)
}

spec fn is_cool(tank: Tank) -> Bool {
  celsius = match tank.zone {
    :prewash => 30
    :wash => 65
    :power_rinse => 71
    :final_rinse => 85
  }

  not tank.water.is_as_hot_as(celsius)
}

// Whether a tank is over half of its soil limit.
pub spec fn is_dirty(tank: Tank) -> Bool {
  match tank.zone {
    :prewash => tank.water.has_soil_over(10_000)
    :wash => tank.water.has_soil_over(2500)
    :power_rinse => tank.water.has_soil_over(250)
    :final_rinse => false
  }
}

// ## Dosing

const clean_water_detergent_ppm = 1500
const max_dose_mg_per_second = 3000

// The mg of detergent that the wash tank lacks. Dirtier water needs more.
pub fn missing_detergent(wash: Tank) -> Amount {
  wanted = wash.water.ml * clean_water_detergent_ppm / 1000 + wash.water.soil / 4
  max(wanted - wash.water.detergent, 0)
}

// The mg of detergent to add to the wash tank in this second.
pub fn dose(wash: Tank) -> Amount {
  // It's dosed to 1,500 ppm plus a quarter of its soil, by a pump that gives 3 g a second.
  claim result
    == (wash.water.ml * 3 / 2 + wash.water.soil / 4 - wash.water.detergent).clamp(0, 3000)

  min(missing_detergent(wash), max_dose_mg_per_second)
}
