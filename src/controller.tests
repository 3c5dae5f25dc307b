import ./meters { Meters }
import ./water { Water }

// A full tank at this temperature, with this much soil.
fn tank_with(zone: Zone, celsius: Amount, soil_ppm: Amount = 0) -> Tank {
  var tank = Tank(zone)
  _ = tank.draw(zone.full_ml)
  soil = zone.full_ml * soil_ppm / 1000
  tank.pour(Water { ..water.fresh(zone.full_ml, celsius * degree), soil })
  tank
}

test "the belt slows as the wash cools, and stops before it's too cool to count" {
  speeds = [66, 65, 63, 61, 60].map(celsius => speed_for_heat(tank_with(:wash, celsius)))
  expect speeds == [25, 25, 16, 8, 0]
}

expect speed_for_heat(tank_with(:final_rinse, 82)) == 0

test "the belt crawls when any tank is only just hot enough, or is at its soil limit" {
  expect speed_for_heat(tank_with(:prewash, 25)) == 8
  expect speed_for_heat(tank_with(:power_rinse, 66)) == 8
  expect speed_for_heat(tank_with(:final_rinse, 83)) == 8
  expect speed_for_soil(tank_with(:prewash, 40, 20_000)) == 8
  expect speed_for_soil(tank_with(:power_rinse, 74, 500)) == 8
}

test "the belt slows as the wash gets dirty, but soil alone never stops it" {
  speeds = [0, 2500, 3750, 5000, 90_000].map(ppm => speed_for_soil(tank_with(:wash, 66, ppm)))
  expect speeds == [25, 25, 16, 8, 8]
}

expect pace(Tanks()) == stopped_by(:detergent)

test "the belt stays stopped until the wash has 1,100 ppm of detergent" {
  var tanks = Tanks(), meters = Meters {}
  for mg in [30_000, 30_000, 5999] {
    tanks.dose(mg, edit meters)
    expect pace(tanks) == stopped_by(:detergent)
  }

  tanks.dose(1, edit meters)
  expect tanks.wash.water.detergent_ppm() == 1100 and pace(tanks) == Pace { speed: 25 }
}

test "dirtier water gets more detergent, at the pump's rate" {
  expect missing_detergent(tank_with(:wash, 66)) == 90_000
  expect missing_detergent(tank_with(:wash, 66, 2000)) == 120_000
  expect dose(tank_with(:wash, 66)) == 3000
}
