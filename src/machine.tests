import ./rack { Celsius, Plates, SoilGrams }
import ./water { degree }

fn Machine.feed_racks(
  edit self,
  count: Int,
  plates: Plates = 18,
  soil_grams: SoilGrams = 40,
  celsius: Celsius = 10,
) {
  for i in 0..count {
    @feed(Load { name: "r{@now}-{i}", plates, soil_grams, celsius })
  }
}

fn Machine.run(edit self, seconds: Int) -> List<Record> {
  var records = List<Record>()
  for _ in 0..seconds {
    if @tick() is some(record) { records.push(record) }
  }

  records
}

test "cold plates take heat from the tanks, and come out hot" {
  var machine = Machine()
  machine.feed_racks(5)
  records = machine.run(150)
  expect machine.tanks.wash.water.temperature() is some(wash) and wash < 65 * degree
  expect records[0].rack.temperature() > 71 * degree
}

test "rinse water flows backward, so each tank is cleaner than the one before it" {
  var machine = Machine()
  machine.feed_racks(10)
  expect machine.run(300).size == 10

  soil = machine.tanks.all().map(tank => tank.water.soil_ppm() else panic("it's full"))
  expect soil[0] > soil[1] > soil[2] > soil[3] == 0
  expect machine.tanks.all().all(tank => tank.water.ml == tank.zone.full_ml)

  expect machine.meters.went_out.ml >= 10 * 2000
  expect machine.meters.went_out.soil + machine.tanks.contents().soil == 400_000
}
