// A body of water and all that it carries. Amounts are whole numbers of small units, so that moving
// water about never creates or loses anything by rounding.

pub type Amount = Int where it >= 0

// Temperatures are in thousandths of a degree Celsius.
pub const degree = 1000

pub data Water {
  ml: Amount = 0,
  heat: Amount = 0,       // above 0 °C, in millicalories, each of which warms 1 ml by 0.001 °C
  soil: Amount = 0,       // mg
  detergent: Amount = 0,  // mg
}

// The four things that the simulation conserves, so that one claim can cover them all.
pub type Quantity = ml | heat | soil | detergent

pub spec fn Water.amount(self, quantity: Quantity) -> Int {
  match quantity {
    :ml => @ml
    :heat => @heat
    :soil => @soil
    :detergent => @detergent
  }
}

pub fn fresh(ml: Amount, temperature: Amount) -> Water { Water { ml, heat: ml * temperature } }

pub fn Water.add(edit self, other: Water) {
  @ml += other.ml
  @heat += other.heat
  @soil += other.soil
  @detergent += other.detergent
}

// Takes out `ml`, or all the water if there's less, with its share of all that the water carries.
pub fn Water.draw(edit self, ml: Amount) -> Water {
  // What's drawn is as hot as the water was, and as soapy.
  claim if ml > 0 and old @ml > 0 {
    result.ml > 0
      and result.heat / result.ml == old @heat / old @ml
      and (result.detergent >= result.ml) == (old @detergent >= old @ml)
  }

  if ml >= @ml { return replace(edit self, Water {}) }

  drawn = Water {
    ml,
    heat: @heat * ml / @ml,
    soil: @soil * ml / @ml,
    detergent: @detergent * ml / @ml,
  }

  @ml -= drawn.ml
  @heat -= drawn.heat
  @soil -= drawn.soil
  @detergent -= drawn.detergent
  drawn
}

// Each reading is none if there's no water to measure.
pub fn Water.temperature(self) -> Amount? {
  if @ml == 0 { none } else { @heat / @ml }
}

pub fn Water.soil_ppm(self) -> Amount? { @ppm(@soil) }
pub fn Water.detergent_ppm(self) -> Amount? { @ppm(@detergent) }

fn Water.ppm(self, mg: Amount) -> Amount? {
  if @ml == 0 { none } else { mg * 1000 / @ml }
}

// What the claims mean by a reading. They don't call the functions above, so a slip there can't
// change a rule as well.
pub spec fn Water.is_as_hot_as(self, celsius: Int) -> Bool {
  @ml > 0 and @heat >= celsius * 1000 * @ml
}

pub spec fn Water.has_detergent(self, ppm: Int) -> Bool {
  @ml > 0 and @detergent * 1000 >= ppm * @ml
}

// A reading is in whole ppm, rounded down.
pub spec fn Water.has_soil_over(self, ppm: Int) -> Bool {
  @ml > 0 and @soil * 1000 >= (ppm + 1) * @ml
}

expect fresh(500, 60 * degree).temperature() == 60_000
expect Water { ml: 2000, soil: 300 }.soil_ppm() == 150
expect Water {}.temperature() is none

test "drawn water takes its share, and what doesn't divide evenly stays behind" {
  var water = Water { ml: 30, heat: 900, soil: 10, detergent: 2 }
  expect water.draw(10) == Water { ml: 10, heat: 300, soil: 3, detergent: 0 }
  expect water.draw(99) == Water { ml: 20, heat: 600, soil: 7, detergent: 2 }
  expect water == Water {}
}
