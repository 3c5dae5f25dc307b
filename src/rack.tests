fn greasy_rack() -> Rack {
  Rack(Load { name: "a", plates: 10, soil_grams: 100, celsius: 10 }, 0, 0)
}

// A liter of water, so that each mg is one ppm.
fn liter(celsius: Amount, soil: Amount = 0, detergent: Amount = 0) -> Water {
  Water { ..water.fresh(1000, celsius * degree), soil, detergent }
}

test "a spray warms the plates, takes some soil and leaves a film" {
  var rack = greasy_rack(), spray = liter(70)
  rack.spray(:prewash, edit spray)
  expect rack.temperature() == 30 * degree
  expect spray == Water { ..water.fresh(850, 30 * degree), soil: 4250 }
  expect rack.contents().ml == 150 and rack.contents().soil == 95_750
}

test "the film carries one zone's detergent into the next" {
  var rack = greasy_rack(), wash = liter(66, detergent: 2000), rinse = liter(74)
  rack.spray(:wash, edit wash)
  rack.spray(:power_rinse, edit rinse)
  expect rinse.detergent == 261
}

test "water cleans better when it's hot, soapy and not too dirty" {
  best = cleaning_power(liter(66, detergent: 1500))
  expect cleaning_power(liter(40, detergent: 1500)) < best
  expect cleaning_power(liter(66)) < best
  expect cleaning_power(liter(66, soil: 4000, detergent: 1500)) < best
  expect cleaning_power(Water {}) == 0
}
