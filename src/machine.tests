import ./helpers { run_for }
import ./rack { Celsius, Name, Plates, SoilGrams }
import ./record { Verdict }
import ./water { Water, degree }

fn Machine.feed_racks(
  edit self,
  count: Int,
  plates: Plates = 18,
  soil_grams: SoilGrams = 40,
  celsius: Celsius = 10,
) {
  for i in 0..count {
    @feed(Load { name: "r{@now}-{i}", plates, soil_grams, celsius })
  }
}

fn Machine.run_until_clear(edit self) -> List<Record> {
  var records = List<Record>()
  deadline = @now + 3600 + 600 * @conveyor.racks.size
  while not @conveyor.racks.is_empty() {
    expect @now < deadline
    records.append(run_for(edit self, 1))
  }

  records
}

// ## Washing

test "cold plates take heat from the tanks, and come out hot" {
  var machine = Machine()
  machine.feed_racks(5)
  records = run_for(edit machine, 150)
  expect machine.tanks.wash.water.temperature() is some(wash) and wash < 65 * degree
  expect records[0].rack.temperature() > 71 * degree
}

test "rinse water flows backward, so each tank is cleaner than the one before it" {
  var machine = Machine()
  machine.feed_racks(10)
  expect machine.run_until_clear().size == 10

  soil = machine.tanks.all().map(tank => tank.water.soil_ppm() else panic("it's full"))
  expect soil[0] > soil[1] > soil[2] > soil[3] == 0
  expect machine.tanks.all().all(tank => tank.water.ml == tank.zone.full_ml)

  expect machine.meters.went_out.ml >= 10 * 2000
  expect machine.meters.went_out.soil + machine.tanks.contents().soil == 400_000
}

test "light, warm racks go through at top speed, with just the full treatment" {
  var machine = Machine()
  machine.feed_racks(20, plates: 6, soil_grams: 10, celsius: 30)
  for i, record in machine.run_until_clear() {
    expect record.verdict is :clean and record.left_at == 94 + 20 * i
    expect record.rack.treatment.wash_seconds == 40 and record.rack.treatment.rinse_seconds == 10
  }

  expect machine.pace() == controller.stopped_by(:no_racks)
}

test "cold plates slow the belt for heat" {
  var machine = Machine()
  machine.feed_racks(20, soil_grams: 5, celsius: 5)
  _ = run_for(edit machine, 200)
  expect machine.pace() is Pace { speed: 8..=20, limit: some(:heat) }
  expect machine.run_until_clear().all(record => record.verdict is :clean)
}

test "greasy plates slow the belt for soil, and get more detergent" {
  var machine = Machine()
  machine.feed_racks(20, plates: 6, soil_grams: 70, celsius: 40)
  _ = run_for(edit machine, 200)
  expect machine.pace() is Pace { speed: 8..=20, limit: some(:soil) }
  expect machine.tanks.wash.water.detergent_ppm() is some(ppm) and ppm > 2000
  expect machine.run_until_clear().all(record => record.verdict is :clean)
}

test "a plate that's still dirty after the full treatment isn't marked clean" {
  var machine = Machine()
  machine.feed_racks(1, plates: 1, soil_grams: 100)
  expect machine.run_until_clear().map(record => record.verdict) == [:still_soiled]
}

// ## Stops and run-outs

test "an exit that's blocked at any second only delays the racks" {
  var machine = Machine()
  machine.feed_racks(6)
  var records = run_for(edit machine, each(0..130))

  machine.handle(:exit_blocked)
  before = copy machine.conveyor
  expect run_for(edit machine, 300).is_empty()
  expect machine.conveyor.racks == before.racks and machine.conveyor.slots == before.slots

  machine.handle(:exit_cleared)
  records.append(machine.run_until_clear())
  expect records.map(record => record.rack.load.name) == List.filled_by(6, i => "r0-{i}")
  expect records.all(record => record.verdict is :clean)
}

test "without fresh water the belt stops, and its racks are finished when the water is back" {
  var machine = Machine()
  machine.feed_racks(8)
  machine.handle(:water_off)
  var records = run_for(edit machine, 3600)
  expect records.size == 1 and machine.pace() == controller.stopped_by(:low_water)

  machine.handle(:water_on)
  records.append(machine.run_until_clear())
  expect records.count(record => record.verdict is :clean) == 8
}

test "racks that are run out are only clean if their treatment was already complete" {
  (seconds, verdict) = each(
    (63, Verdict.undertreated(:short_wash)),
    (64, Verdict.undertreated(:short_rinse)),
    (93, Verdict.undertreated(:short_rinse)),
  )
  var machine = Machine()
  machine.feed_racks(1, plates: 6, soil_grams: 10, celsius: 30)
  _ = run_for(edit machine, seconds)
  machine.handle(:run_out)
  expect machine.run_until_clear().map(record => record.verdict) == [verdict]
}

test "a run-out waits for a blocked exit, and leaves the pile to be washed" {
  var machine = Machine()
  machine.feed_racks(4)
  _ = run_for(edit machine, 30)
  machine.handle(:exit_blocked)
  machine.handle(:run_out)
  expect run_for(edit machine, 300).is_empty()

  machine.handle(:exit_cleared)
  are_clean = machine.run_until_clear().map(record => record.verdict is :clean)
  expect are_clean == [false, false, true, true]
}

// ## Dumps

// A machine in which just this tank is dirty, with a little over `ppm` of soil.
fn machine_with_soil(zone: Zone, ppm: Int) -> Machine {
  var tanks = Machine().tanks, meters = Meters {}
  while tanks.all()[Int(zone)].water.soil_ppm() is some(reading) and reading <= ppm {
    var rack = Rack(Load { name: "dirt", plates: 1, soil_grams: ppm / 40, celsius: 60 }, 0, 0)
    tanks.spray(zone, edit rack)
    tanks.tick(has_supply: true, edit meters)
  }

  Machine { tanks, meters: Meters { came_in: tanks.contents() } }
}

fn Machine.dumps(self) -> List<Int> { @tanks.all().map(tank => tank.dumps) }

fn only(zone: Zone) -> List<Int> { Zone.all.map(other => Int(other == zone)) }

test "dirty water is kept through a rush, and dumped after a quiet minute" {
  var machine = Machine()
  machine.feed_racks(20, soil_grams: 40)
  _ = machine.run_until_clear()
  _ = run_for(edit machine, 59)
  expect machine.tanks.wash.dumps == 0 and dumping.is_dirty(machine.tanks.wash)

  _ = run_for(edit machine, 1)
  expect machine.tanks.wash.is_draining

  _ = run_for(edit machine, 600)
  expect machine.tanks.all().map(tank => tank.dumps) == [0, 1, 0, 0]
  expect machine.tanks.wash.water.soil == 0 and machine.tanks.wash.water.detergent_ppm() == 1500
  expect controller.pace(machine.tanks) == Pace { speed: 25 }
}

test "water that's over its limit is dumped in a rush, once the tunnel has emptied" {
  var machine = Machine()
  machine.feed_racks(12, soil_grams: 400)
  while not machine.dump_plan.is_due { _ = run_for(edit machine, 1) }

  waiting = machine.conveyor.pile_size()
  while not machine.tanks.wash.is_draining { _ = run_for(edit machine, 1) }

  expect machine.conveyor.slots.is_empty() and machine.conveyor.pile_size() == waiting > 0
  expect machine.pace() == controller.stopped_by(:dump)
  expect machine.run_until_clear().count(record => record.verdict is :clean) == waiting
}

test "any tank that's over its limit is dumped before a rack goes in, once there's water" {
  (zone, limit) = each((Zone.prewash, 20_000), (Zone.wash, 5000), (Zone.power_rinse, 500))
  var machine = machine_with_soil(zone, limit)
  machine.handle(:water_off)
  machine.feed_racks(1)
  _ = run_for(edit machine, 300)
  expect machine.dumps() == [0, 0, 0, 0] and machine.conveyor.slots.is_empty()

  machine.handle(:water_on)
  _ = run_for(edit machine, 1)
  expect machine.dumps() == only(zone) and machine.conveyor.slots.is_empty()
  expect machine.run_until_clear().map(record => record.verdict) == [:clean]
}

test "any tank that's over half of its limit is dumped after a quiet minute" {
  (zone, half) = each((Zone.prewash, 10_000), (Zone.wash, 2500), (Zone.power_rinse, 250))
  var machine = machine_with_soil(zone, half)
  _ = run_for(edit machine, 59)
  expect machine.dumps() == [0, 0, 0, 0]

  _ = run_for(edit machine, 1)
  expect machine.dumps() == only(zone)

  _ = run_for(edit machine, 600)
  expect machine.dumps() == only(zone) and machine.tanks.contents().soil == 0
}

test "a dumped tank refills and is dosed even while the exit is blocked" {
  var machine = machine_with_soil(:wash, 5000)
  machine.handle(:exit_blocked)
  _ = run_for(edit machine, 600)
  expect machine.dumps() == only(:wash)
  expect machine.tanks.wash.water == Water { ..water.fresh(60_000, 66 * degree), detergent: 90_000 }
}

test "a tank that can't refill after a dump stays unheated" {
  var machine = Machine()
  machine.feed_racks(20)
  while not machine.tanks.wash.is_draining { _ = run_for(edit machine, 1) }

  machine.handle(:water_off)
  _ = run_for(edit machine, 3600)
  expect machine.tanks.wash.water.ml == 0 and not machine.tanks.wash.is_heating
}

test "once a dump has drained its tanks, a belt that waits for water says so" {
  var machine = Machine()
  machine.feed_racks(12, soil_grams: 400)
  while not machine.tanks.wash.is_draining { _ = run_for(edit machine, 1) }

  machine.handle(:water_off)
  while machine.tanks.wash.is_draining {
    expect machine.pace() == controller.stopped_by(:dump)
    _ = run_for(edit machine, 1)
  }

  for _ in 0..60 {
    expect machine.pace() == controller.stopped_by(:low_water)
    _ = run_for(edit machine, 1)
  }

  machine.handle(:water_on)
  expect machine.pace() == controller.stopped_by(:low_water)
}

test "an empty belt doesn't say that it's running when a dump is about to begin" {
  var machine = machine_with_soil(:power_rinse, 500)
  machine.feed_racks(1)
  expect machine.pace() == controller.stopped_by(:dump)
}

// ## Moving up

// Feeds a rack to a rushed batch, and returns the number of racks that are then ahead of it.
fn Machine.feed_rushed(edit self, name: Name) -> Size {
  var rushed = Rushed()
  rushed.add("x")
  @feed(Load { name, plates: 18, soil_grams: 40, celsius: 10, batch: "x" })
  @move_up(@conveyor.racks.size - 1, :rush, rushed)
}

test "a rushed rack goes to the front of the pile, whatever is holding the belt" {
  var machine = Machine()
  machine.feed_racks(5)
  _ = run_for(edit machine, 30)
  machine.handle(each(Event.all))
  belt = copy machine.conveyor.slots
  expect machine.feed_rushed("x1") == 2 and machine.feed_rushed("x2") == 3
  expect machine.conveyor.slots == belt

  machine.handle(:exit_cleared)
  machine.handle(:water_on)
  records = machine.run_until_clear()
  expect records.map(record => record.rack.load.name)
    == ["r0-0", "r0-1", "x1", "x2", "r0-2", "r0-3", "r0-4"]
  expect records[2..].all(record => record.verdict is :clean)
}

test "a rushed rack waits for a dump that's due" {
  var machine = Machine()
  machine.feed_racks(12, soil_grams: 400)
  while not machine.dump_plan.is_due { _ = run_for(edit machine, 1) }

  expect machine.feed_rushed("x1") == machine.conveyor.slots.size
  while not machine.tanks.wash.is_draining { _ = run_for(edit machine, 1) }

  expect machine.conveyor.slots.is_empty() and machine.conveyor.find("x1") == 0
  expect machine.feed_rushed("x2") == 1
}

test "a rack is passed 50 times in all, even by racks that have since come out" {
  var machine = Machine()
  machine.feed_racks(1)
  for i in 0..50 {
    expect machine.feed_rushed("x{i}") == machine.conveyor.racks.size - 2
    while machine.conveyor.pile_size() > 1 { _ = run_for(edit machine, 1) }
  }

  expect machine.feed_rushed("x50") == machine.conveyor.racks.size - 1
}

test "a rack that wins its place back is no longer counted as overtaken" {
  var machine = Machine(), rushed = Rushed()
  machine.feed_racks(1)
  machine.feed(Load { name: "y1", plates: 18, soil_grams: 40, celsius: 10, batch: "y" })
  expect machine.feed_rushed("x1") == 0
  expect machine.conveyor.racks.map(rack => rack.overtakers) == [0, 1, 1]

  rushed.add("y")
  expect machine.move_up(2, :rush, rushed) == 0
  expect machine.conveyor.racks.map(rack => rack.overtakers) == [0, 0, 2]
}
