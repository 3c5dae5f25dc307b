import ./machine { Event }
import ./rack { Load, SoilGrams }

fn machine_with(racks: Int, soil_grams: SoilGrams) -> Machine {
  var machine = Machine()
  for i in 0..racks {
    machine.feed(Load { name: "r{i}", plates: 6, soil_grams, celsius: 30 })
  }

  machine
}

expect of(Machine()) == Estimate { racks: 0, made_at: 0, clear_at: 0, assumptions: [] }

// The first rack takes 94 seconds at top speed, and another follows every 20.
expect of(machine_with(10, 10)).clear_at == 94 + 9 * 20

test "the estimate holds all the way through a pile that needs dumps" {
  var machine = machine_with(12, 400)
  clear_at = of(machine).clear_at
  while not machine.conveyor.racks.is_empty() {
    if machine.now % 50 == 0 { expect of(machine).clear_at == clear_at }
    _ = machine.tick()
  }

  expect machine.now == clear_at and machine.tanks.wash.dumps > 1
}

test "a held machine's estimate says what has to be put right" {
  var machine = machine_with(10, 10)
  machine.handle(:exit_blocked)
  machine.handle(:water_off)
  expect of(machine)
    == Estimate { racks: 10, made_at: 0, clear_at: 274, assumptions: [:exit_clear, :water_on] }
}

test "an estimate only supposes what it has to" {
  (event, assumption) =
    each((Event.exit_blocked, Assumption.exit_clear), (Event.water_off, Assumption.water_on))
  var machine = machine_with(1, 10)
  machine.handle(event)
  expect of(machine).assumptions == [assumption]
}

// A tank that's under half full isn't heated, so one rack can be kept waiting for a long time.
test "an estimate allows for a tank that went cold while it was refilling" {
  var machine = machine_with(1, 500)
  while not machine.tanks.wash.is_draining { _ = machine.tick() }
  while machine.tanks.wash.is_draining { _ = machine.tick() }
  while machine.tanks.wash.water.ml < 29_000 { _ = machine.tick() }

  machine.handle(:water_off)
  machine.feed(Load { name: "late", plates: 20, soil_grams: 500, celsius: 0 })
  for _ in 0..24 * 3600 { _ = machine.tick() }

  estimate = of(machine)
  machine.handle(:water_on)
  while not machine.conveyor.racks.is_empty() { _ = machine.tick() }

  expect machine.now == estimate.clear_at and estimate.clear_at - estimate.made_at > 600
}

test "a batch of one rack may wait for over an hour behind the others" {
  var machine = machine_with(200, 10)
  machine.feed(Load { name: "last", plates: 6, soil_grams: 10, celsius: 30, batch: "x" })
  expect of(machine, "x") == Estimate { ..of(machine), racks: 1 }
  expect of(machine, "x").clear_at > 3600
}
