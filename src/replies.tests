import ./helpers { run_for }
import ./rack { Load, Plates, Rack, SoilGrams }
import ./tank { Zone }
import ./water { Water }

fn machine_with_rack(plates: Plates = 6, soil_grams: SoilGrams = 10) -> Machine {
  var machine = Machine()
  machine.feed(Load { name: "a", plates, soil_grams, celsius: 30 })
  machine
}

fn reply_for(records: [Record]) -> Text {
  [record] = records else panic("one rack came out")
  whereabouts(:finished(record))
}

test "a record gives the rack's own times and temperatures" {
  var machine = Machine()
  _ = run_for(edit machine, 3)
  machine.handle(:exit_blocked)
  machine.feed(Load { name: "a", plates: 6, soil_grams: 10, celsius: 30 })
  _ = run_for(edit machine, 4)
  machine.handle(:exit_cleared)
  expect reply_for(run_for(edit machine, 94))
    == "OK state=finished verdict=clean fed_at=3 entered_at=7 left_at=101 wash_s=40 rinse_s=10"
      + " rinse_c=86.0 plates_c=82.0 soil_mg=7 detergent_mg=0"
}

test "a rack that's run out of the wash has had no rinse" {
  var machine = machine_with_rack()
  _ = run_for(edit machine, 30)
  machine.handle(:run_out)
  expect status(machine).contains(" belt_mm_s=25 limited_by=none sprays=off ")
  expect reply_for(run_for(edit machine, 64))
    == "OK state=finished verdict=rewash reason=short_wash fed_at=0 entered_at=0 left_at=94"
      + " wash_s=6 rinse_s=0 rinse_c=none plates_c=58.6 soil_mg=2817 detergent_mg=225"
}

test "plates keep the temperature of their last spray through a stop and a run-out" {
  var machine = machine_with_rack()
  _ = run_for(edit machine, 70)
  expect machine.conveyor.slots[0].zone() is :power_rinse
  sprayed = machine.conveyor.racks[0].temperature()

  machine.handle(:exit_blocked)
  _ = run_for(edit machine, 3600)
  machine.handle(:run_out)
  machine.handle(:exit_cleared)
  expect reply_for(run_for(edit machine, 60)).contains(" plates_c={celsius(sprayed)} ")
}

test "a rack that's still dirty says so" {
  var machine = machine_with_rack(plates: 1, soil_grams: 100)
  expect reply_for(run_for(edit machine, 200))
    .starts_with("OK state=finished verdict=rewash reason=still_soiled ")
}

test "one cold second of rinse is what the record shows" {
  var rack = Rack(Load { name: "a", plates: 1, soil_grams: 0, celsius: 30 }, 0, 0)
  for second in 0..50 {
    var spray = Water {
      ..water.fresh(400, if second == 45 { 81_999 } else { 86_000 }),
      detergent: 400,
    }

    rack.spray(if second < 40 { Zone.wash } else { Zone.final_rinse }, edit spray)
  }

  reply = reply_for([Record(rack, 0, 94)])
  expect reply.starts_with("OK state=finished verdict=rewash reason=cold_rinse ")
  expect reply.contains(" wash_s=40 rinse_s=10 rinse_c=81.9 ")
}

// The tanks hold 160 liters, and the wash has 1,500 ppm. A rack takes 200 ml for each second of its
// final rinse, and the 150 ml that it carries out of the prewash has to be made up.
test "the water and detergent that were used are those that came in" {
  var machine = machine_with_rack(soil_grams: 0)
  expect status(machine)
    == "OK now=0 pile=1 on_belt=0 belt_mm_s=25 limited_by=none sprays=on supply=on"
      + " water_used_ml=160000 detergent_used_mg=90000"

  _ = run_for(edit machine, 100)
  expect status(machine).contains(" water_used_ml=162150 detergent_used_mg=93204")
}

test "an empty tank has no readings, and its heater is off" {
  var tank = Tank(:wash), meters = Machine().meters
  tank.dump()
  for _ in 0..30 { tank.tick(has_supply: false, edit meters) }
  expect tank_line(tank)
    == "tank=wash water_ml=0 temp_c=none soil_ppm=none detergent_ppm=none heater=off dumps=1"
}
