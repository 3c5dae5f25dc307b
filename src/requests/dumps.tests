// What a caller sees of a dump.
import ../state { Shared }
import ../talk { ask, run_until }

with Shared = state.new()

test "a dump waits for the water, and STATUS blames it only once a rack is waiting" {
  for rack in ["a", "b"] { _ = ask("FEED {rack} 20 500 10") }
  run_until(260)
  _ = ask("WATER OFF")
  run_until(400)
  wash = copy ask("TANKS").lines()[2]
  expect wash.starts_with("tank=wash ")
  expect wash.contains(" soil_ppm=6858 ") and wash.ends_with(" dumps=0")
  expect ask("STATUS").contains(" limited_by=no_racks ")

  _ = ask("FEED c 18 40 10")
  expect ask("STATUS").contains(" limited_by=dump ")
  expect ask("ESTIMATE") == "OK racks=1 seconds=235 clear_at=635 assuming=water_on"

  _ = ask("WATER ON")
  run_until(635)
  expect ask("RACK c").contains(" verdict=clean fed_at=400 entered_at=491 left_at=635 ")
}
