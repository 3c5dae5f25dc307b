import ./tank { Zone }
import ./water { Water }

fn tank_with(zone: Zone, soil_ppm: Amount) -> Tank {
  var tank = Tank(zone)
  tank.pour(Water { soil: zone.full_ml * soil_ppm / 1000 })
  tank
}

test "water is stale over half of its tank's limit, and spent over the limit" {
  (zone, limit) = each((Zone.prewash, 20_000), (Zone.wash, 5000), (Zone.power_rinse, 500))
  expect not is_stale(tank_with(zone, limit / 2)) and is_stale(tank_with(zone, limit / 2 + 1))
  expect not is_spent(tank_with(zone, limit)) and is_spent(tank_with(zone, limit + 1))
}
