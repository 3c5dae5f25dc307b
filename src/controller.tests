import ./helpers { tank_with }
import ./meters { Meters }

test "the belt slows as the wash cools, and stops before it's too cool to count" {
  speeds = [66, 65, 63, 61, 60].map(celsius => speed_for_heat(tank_with(:wash, celsius)))
  expect speeds == [25, 25, 16, 8, 0]
}

expect speed_for_heat(tank_with(:final_rinse, celsius: 82)) == 0

test "the belt crawls when any tank is only just hot enough, or is at its soil limit" {
  expect speed_for_heat(tank_with(:prewash, celsius: 25)) == 8
  expect speed_for_heat(tank_with(:power_rinse, celsius: 66)) == 8
  expect speed_for_heat(tank_with(:final_rinse, celsius: 83)) == 8
  expect speed_for_soil(tank_with(:prewash, soil_ppm: 20_000)) == 8
  expect speed_for_soil(tank_with(:power_rinse, soil_ppm: 500)) == 8
}

test "the belt slows as the wash gets dirty, but soil alone never stops it" {
  speeds = [0, 2500, 3750, 5000, 90_000].map(ppm => speed_for_soil(tank_with(:wash, soil_ppm: ppm)))
  expect speeds == [25, 25, 16, 8, 8]
}

expect pace(Tanks()) == stopped_by(:detergent)

test "the belt stays stopped until the wash has 1,100 ppm of detergent" {
  var tanks = Tanks(), meters = Meters {}
  for mg in [30_000, 30_000, 5999] {
    tanks.dose(mg, edit meters)
    expect pace(tanks) == stopped_by(:detergent)
  }

  tanks.dose(1, edit meters)
  expect tanks.wash.water.detergent_ppm() == 1100 and pace(tanks) == Pace { speed: 25 }
}

test "dirtier water gets more detergent, at the pump's rate" {
  expect missing_detergent(tank_with(:wash)) == 90_000
  expect missing_detergent(tank_with(:wash, soil_ppm: 2000)) == 120_000
  expect dose(tank_with(:wash)) == 3000
}
