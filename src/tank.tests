fn Tank.run(edit self, seconds: Int) {
  var meters = Meters {}
  for _ in 0..seconds { @tick(has_supply: true, edit meters) }
}

test "the thermostat makes up for what the walls lose" {
  var tank = Tank(each(Zone.all))
  tank.run(3600)
  expect tank.water.temperature() == tank.zone.setpoint
  expect tank.is_heating
}

test "the heater is cut as soon as the tank is less than half full" {
  (zone, half_ml) = each(
    (Zone.prewash, 20_000),
    (Zone.wash, 30_000),
    (Zone.power_rinse, 20_000),
    (Zone.final_rinse, 10_000),
  )
  var tank = Tank(zone)
  tank.run(1)
  _ = tank.draw(half_ml)
  expect tank.is_heating
  _ = tank.draw(1)
  expect not tank.is_heating
}

test "a dumped tank empties and refills, and isn't heated until its heater is covered" {
  var tank = Tank(:wash)
  tank.pour(Water { soil: 500_000, detergent: 90_000 })
  tank.dump()
  tank.run(30)
  expect tank.water == Water {} and not tank.is_heating

  tank.run(29)
  expect tank.water.ml == 29_000 and not tank.is_heating
  expect tank.water.temperature() is some(temperature) and temperature < 60 * degree

  tank.run(1)
  expect tank.is_heating

  tank.run(600)
  expect tank.water == water.fresh(60_000, 66 * degree)
}
