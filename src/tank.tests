fn Tank.run(edit self, seconds: Int) {
  var meters = Meters {}
  for _ in 0..seconds { @tick(edit meters) }
}

test "the thermostat makes up for what the walls lose" {
  var tank = Tank(each(Zone.all))
  tank.run(3600)
  expect tank.water.temperature() == tank.zone.setpoint
  expect tank.is_heating
}

test "the heater is cut as soon as the water drops below the low mark" {
  var tank = Tank(:wash)
  tank.run(1)
  _ = tank.draw(30_000)
  expect tank.is_heating
  _ = tank.draw(1)
  expect not tank.is_heating
}

test "an empty tank fills, and isn't heated until its heater is covered" {
  var tank = Tank(:wash)
  _ = tank.draw(60_000)
  tank.run(59)
  expect tank.water.ml == 29_500 and not tank.is_heating
  expect tank.water.temperature() is some(temperature) and temperature < 50 * degree

  tank.run(1)
  expect tank.is_heating

  tank.run(600)
  expect tank.water == water.fresh(60_000, 66 * degree)
}
