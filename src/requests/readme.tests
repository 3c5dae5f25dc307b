// The replies that README.md shows.
import ../state { Shared }
import ../talk { ask, run_until }

with Shared = state.new()

const mains = "2027-01-09-gala-mains"

fn feed_table(number: Int) -> Text { ask("FEED 2027-01-09-gala-table-{number} 18 40 10 {mains}") }

test "the example gives the same replies, however slowly its lines arrive" {
  pause = each(0, 1, 3600)
  expect ask("EXIT BLOCKED") == "OK"
  for number in 1..=3 {
    run_until(number * pause)
    expect feed_table(number) == "OK ahead={number - 1}"
  }

  start = 4 * pause
  run_until(start)
  expect ask("ESTIMATE") == "OK racks=3 seconds=145 clear_at={start + 145} assuming=exit_clear"
  expect ask("EXIT CLEAR") == "OK"

  run_until(start + 4 * 60)
  expect ask("BATCH {mains}") == "OK waiting=0 on_belt=0 clean=3 rewash=0 clean_plates=54 rushed=no"
  expect ask("RACK 2027-01-09-gala-table-1")
    == "OK state=finished verdict=clean fed_at={pause} entered_at={start} left_at={start + 104}"
      + " wash_s=42 rinse_s=12 rinse_c=86.0 plates_c=80.0 soil_mg=26 detergent_mg=0"
}

test "the sample replies are those of 71 seconds into the example's wash" {
  for number in 1..=3 { _ = feed_table(number) }
  run_until(71)
  expect ask("STATUS")
    == "OK now=71 pile=0 on_belt=3 belt_mm_s=20 limited_by=heat sprays=on supply=on"
      + " water_used_ml=160450 detergent_used_mg=103028"
  expect ask("RACK 2027-01-09-gala-table-1") == "OK state=on_belt zone=power_rinse position_mm=1706"
  expect ask("TANKS").lines() == [
    "OK 4",
    "tank=prewash water_ml=40000 temp_c=35.7 soil_ppm=1406 detergent_ppm=0 heater=on dumps=0",
    "tank=wash water_ml=60000 temp_c=63.9 soil_ppm=818 detergent_ppm=1704 heater=on dumps=0",
    "tank=power_rinse water_ml=40000 temp_c=73.8 soil_ppm=3 detergent_ppm=6 heater=on dumps=0",
    "tank=final_rinse water_ml=20000 temp_c=86.0 soil_ppm=0 detergent_ppm=0 heater=on dumps=0",
  ]
}
