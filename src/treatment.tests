const wash_water = Water { ..water.fresh(400, 60 * degree), detergent: 400 }
const rinse_water = water.fresh(200, 82 * degree)

fn Treatment.note_for(edit self, seconds: Int, zone: Zone, spray: Water) {
  for _ in 0..seconds { @note(zone, spray) }
}

fn treatment(wash_seconds: Int, rinse_seconds: Int) -> Treatment {
  var treatment = Treatment()
  treatment.note_for(wash_seconds, :wash, wash_water)
  treatment.note_for(rinse_seconds, :final_rinse, rinse_water)
  treatment
}

expect treatment(40, 10).shortfall() is none
expect treatment(39, 10).shortfall() == :short_wash
expect treatment(40, 9).shortfall() == :short_rinse

test "cool water, weak detergent, no water and other zones don't count as washing" {
  var almost = treatment(39, 10)
  almost.note(:wash, Water { ..wash_water, heat: wash_water.heat - 1 })
  almost.note(:wash, Water { ..wash_water, detergent: 399 })
  almost.note(:wash, Water {})
  almost.note(each(Zone.prewash, Zone.power_rinse), wash_water)
  expect almost.shortfall() == :short_wash
}

test "more hot rinsing doesn't make up for one cold second" {
  var spoiled = treatment(40, 10)
  spoiled.note(:final_rinse, Water { ..rinse_water, heat: rinse_water.heat - 1 })
  spoiled.note_for(10, :final_rinse, rinse_water)
  expect spoiled.shortfall() == :cold_rinse
}
