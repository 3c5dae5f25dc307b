import ./helpers { tank_with }
import ./tank { Zone }

test "a tank is dirty above half of its limit, and over the limit only above all of it" {
  (zone, limit) = each((Zone.prewash, 20_000), (Zone.wash, 5000), (Zone.power_rinse, 500))
  expect not is_dirty(tank_with(zone, soil_ppm: limit / 2))
  expect is_dirty(tank_with(zone, soil_ppm: limit / 2 + 1))
  expect not is_over_limit(tank_with(zone, soil_ppm: limit))
  expect is_over_limit(tank_with(zone, soil_ppm: limit + 1))
}
