// The controller's choices, made from what its sensors read in the tanks. It tries to give each
// rack the full treatment, but has no say in whether a rack is marked clean.
import ./conveyor { BeltSpeed, top_speed }
import ./tank { Tank, Zone }
import ./tanks { Tanks }
import ./treatment { min_detergent_ppm, min_rinse_temperature, min_wash_temperature }
import ./water { Amount, degree }

// ## The belt

const crawl_speed = 8

// What keeps the belt below its top speed.
pub type Limit = exit_blocked | no_racks | dump | low_water | detergent | heat | soil

pub data Pace { speed: BeltSpeed, limit: Limit? = none }

pub fn stopped_by(limit: Limit) -> Pace { Pace { speed: 0, limit } }

// The belt runs at the pace that suits the tank that's furthest behind.
pub fn pace(tanks: Tanks) -> Pace {
  if tanks.all().any(tank => tank.is_draining) { return stopped_by(:dump) }
  if tanks.all().any(tank => lacks_water(tank)) { return stopped_by(:low_water) }
  if lacks_detergent(tanks.wash) { return stopped_by(:detergent) }

  var slowest = Pace { speed: top_speed }
  for tank in tanks.all() {
    slowest.limit_to(speed_for_heat(tank), :heat)
    slowest.limit_to(speed_for_soil(tank), :soil)
  }

  slowest
}

fn Pace.limit_to(edit self, speed: BeltSpeed, limit: Limit) {
  if speed < @speed { self = Pace { speed, limit } }
}

// This is well above the low mark, so that washing never uncovers a heater.
fn lacks_water(tank: Tank) -> Bool { tank.water.ml < tank.zone.full_ml * 3 / 4 }

// The limits on detergent and heat leave a margin, since racks change the water within a second.
fn lacks_detergent(wash: Tank) -> Bool {
  not (wash.water.detergent_ppm() is some(ppm) and ppm >= min_detergent_ppm + 100)
}

// The belt stops below the first temperature, and can run at top speed from the second.
table heat_band(zone: Zone) -> (Int, Int) {
  :prewash     => (25 * degree, 30 * degree)
  :wash        => (min_wash_temperature + degree, 65 * degree)
  :power_rinse => (66 * degree, 71 * degree)
  :final_rinse => (min_rinse_temperature + degree, 85 * degree)
}

fn speed_for_heat(tank: Tank) -> BeltSpeed {
  (lowest, enough) = heat_band(tank.zone)
  temperature = tank.water.temperature() else return 0
  if temperature < lowest { 0 } else { ramp(temperature - lowest, enough - lowest) }
}

// A slower belt gives each rack a longer wash and more fresh water. The final rinse has no soil.
pub table soil_limit_ppm(zone: Zone) -> Int? {
  :prewash     => 20_000
  :wash        => 5000
  :power_rinse => 500
  :final_rinse => none
}

// The belt begins to slow at half of the tank's limit, and crawls at the limit.
fn speed_for_soil(tank: Tank) -> BeltSpeed {
  limit = soil_limit_ppm(tank.zone) else return top_speed
  ppm = tank.water.soil_ppm() else return top_speed
  ramp(limit - ppm, limit / 2)
}

// Rises from a crawl when there's no margin to top speed when there's `enough`.
fn ramp(margin: Int, enough: Int) -> BeltSpeed {
  if margin <= 0 { return crawl_speed }
  if margin >= enough { return top_speed }
  crawl_speed + (top_speed - crawl_speed) * margin / enough
}

// ## Dosing

const clean_water_detergent_ppm = 1500
const max_dose_mg_per_second = 3000

// The mg of detergent that the wash tank lacks. Dirtier water needs more.
pub fn missing_detergent(wash: Tank) -> Amount {
  wanted = wash.water.ml * clean_water_detergent_ppm / 1000 + wash.water.soil / 4
  max(wanted - wash.water.detergent, 0)
}

// The mg of detergent to add to the wash tank in this second.
pub fn dose(wash: Tank) -> Amount { min(missing_detergent(wash), max_dose_mg_per_second) }
