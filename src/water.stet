// A body of water and all that it carries. Amounts are whole numbers of small units, so that moving
// water about never creates or loses anything by rounding.

pub type Amount = Int where it >= 0

// Temperatures are in thousandths of a degree Celsius.
pub const degree = 1000

pub data Water {
  ml: Amount = 0,
  heat: Amount = 0,       // above 0 °C, in millicalories, each of which warms 1 ml by 0.001 °C
  soil: Amount = 0,       // mg
  detergent: Amount = 0,  // mg
}

pub fn fresh(ml: Amount, temperature: Amount) -> Water { Water { ml, heat: ml * temperature } }

// Each reading is none if there's no water to measure.
pub fn Water.temperature(self) -> Amount? {
  if @ml == 0 { none } else { @heat / @ml }
}

pub fn Water.soil_ppm(self) -> Amount? { @ppm(@soil) }
pub fn Water.detergent_ppm(self) -> Amount? { @ppm(@detergent) }

fn Water.ppm(self, mg: Amount) -> Amount? {
  if @ml == 0 { none } else { mg * 1000 / @ml }
}

expect fresh(500, 60 * degree).temperature() == 60_000
expect Water { ml: 2000, soil: 300 }.soil_ppm() == 150
expect Water {}.temperature() is none
