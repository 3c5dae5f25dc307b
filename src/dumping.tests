import ./helpers { tank_with }
import ./tank { Zone }

test "water is stale over half of its tank's limit, and spent over the limit" {
  (zone, limit) = each((Zone.prewash, 20_000), (Zone.wash, 5000), (Zone.power_rinse, 500))
  expect not is_stale(tank_with(zone, soil_ppm: limit / 2))
  expect is_stale(tank_with(zone, soil_ppm: limit / 2 + 1))
  expect not is_spent(tank_with(zone, soil_ppm: limit))
  expect is_spent(tank_with(zone, soil_ppm: limit + 1))
}
