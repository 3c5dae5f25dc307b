// What the tests of several modules share.
import ./machine { Machine }
import ./record { Record }
import ./tank { Tank, Zone }
import ./water { Amount, Water, degree }

// Returns the records of the racks that came out.
pub fn run_for(edit machine: Machine, seconds: Int) -> List<Record> {
  var records = List<Record>()
  for _ in 0..seconds {
    if machine.tick() is some(record) { records.push(record) }
  }

  records
}

// A full tank, which is clean and at its setpoint unless the test says otherwise.
pub fn tank_with(zone: Zone, celsius: Amount? = none, soil_ppm: Amount = 0) -> Tank {
  var tank = Tank(zone)
  _ = tank.draw(zone.full_ml)
  temperature = celsius.map(it => it * degree) else zone.setpoint
  soil = zone.full_ml * soil_ppm / 1000
  tank.pour(Water { ..water.fresh(zone.full_ml, temperature), soil })
  tank
}

// Returns the number that follows `key=` in a reply.
pub fn number(reply: Str, key: Str) -> Int {
  value = reply.words().filter_map(word => word.strip_prefix("{key}=")?.to_int()).first()
  value else panic("no {key} in {reply}")
}
