// An inspector watches random banquets with a stopwatch and a thermometer of its own, and checks
// the rules in NOTES.md every second. Its numbers come from README.md, and not from the code.
import ./estimate
import ./machine { Event, Machine }
import ./rack { Celsius, Load, Plates, SoilGrams }
import ./record { Record }
import ./replies
import ./rushing { Rushed }
import ./tank { Tank }

type RackCount = Int where 1 <= it <= 6
type Seconds = Int where 1 <= it <= 300

type Step =
  | feed(RackCount, Plates, SoilGrams, Celsius)
  | feed_rushed(Plates, SoilGrams, Celsius)
  | happen(Event)
  | wait(Seconds)

// What the inspector has seen of a rack that hasn't come out yet.
type Notes {
  load: Load,
  fed_at: Int,
  entered_at: Int? = none,
  wash_seconds: Int = 0,
  rinse_seconds: Int = 0,
  was_run_out: Bool = false,
}

type Inspector {
  machine: Machine = Machine(),
  racks: List<Notes> = [],
  racks_fed: Int = 0,
  now: Int = 0,
  is_exit_blocked: Bool = false,
}

fn Inspector.take_step(edit self, step: Step) {
  match step {
    :feed(count, plates, soil_grams, celsius) => for _ in 0..count {
      load = Load { name: "r{@racks_fed}", plates, soil_grams, celsius }
      @machine.feed(load)
      @racks.push(Notes { load, fed_at: @now })
      @racks_fed += 1
    }
    // Where it belongs is checked in state.tests. Here it has to be treated like any other.
    :feed_rushed(plates, soil_grams, celsius) => {
      load = Load { name: "r{@racks_fed}", plates, soil_grams, celsius, batch: "x" }
      var rushed = Rushed()
      rushed.add("x")
      @machine.feed(load)
      @racks.insert(@machine.move_up(@racks.size, :rush, rushed), Notes { load, fed_at: @now })
      @racks_fed += 1
    }
    :happen(event) => {
      @machine.handle(event)
      match event {
        :exit_blocked => @is_exit_blocked = true
        :exit_cleared => @is_exit_blocked = false
        :run_out => for i in 0..@machine.conveyor.slots.size { @racks[i].was_run_out = true }
        :water_off | :water_on => {}
      }
    }
    :wait(seconds) => for _ in 0..seconds { @watch_one_second() }
  }

  @check_status()
}

// STATUS warns of a run-out just while a rack that was in the tunnel for one has yet to come out.
fn Inspector.check_status(self) {
  status = replies.status(@machine)
  if @racks.any(notes => notes.was_run_out) {
    expect status.ends_with(if @is_exit_blocked { " runout=waiting" } else { " runout=running" })
  } else {
    expect not status.contains("runout")
  }
}

fn is_at_least(tank: Tank, celsius: Int) -> Bool {
  tank.water.ml > 0 and tank.water.heat >= tank.water.ml * celsius * 1000
}

fn Inspector.watch_one_second(edit self) {
  before = copy @machine.conveyor.slots
  tanks = copy @machine.tanks
  speed = @machine.pace().speed
  record = @machine.tick()
  after = copy @machine.conveyor.slots
  on_belt = after.size + Int(record is not none)
  if on_belt > before.size { @racks[before.size].entered_at = @now }
  @now += 1

  has_moved = record is not none or after != before
  expect not (has_moved and @is_exit_blocked)

  // What STATUS gives as the belt's speed is what it does, even for a rack that's about to go in.
  expect has_moved == (speed > 0)
  if on_belt > before.size { expect after.last()?.position_mm == speed }

  for i, slot in before {
    edit notes = @racks[i]
    if not has_moved or notes.was_run_out { continue }
    if 600 <= slot.position_mm < 1600 and is_at_least(tanks.wash, 60) { notes.wash_seconds += 1 }
    if slot.position_mm >= 2100 and is_at_least(tanks.final_rinse, 82) { notes.rinse_seconds += 1 }
  }

  for tank in @machine.tanks.all() {
    expect not (tank.is_heating and tank.water.ml < tank.zone.full_ml / 2)
    expect not (tank.is_draining and not after.is_empty())
    expect not is_at_least(tank, 87)
  }

  if record is some(finished) { check_record(finished, @racks.remove(0), @now) }
  @check_status()
}

fn check_record(record: Record, notes: Notes, now: Int) {
  expect record.rack.load == notes.load and record.rack.fed_at == notes.fed_at
  expect record.entered_at == notes.entered_at and record.left_at == now
  expect record.rack.treatment.wash_seconds == notes.wash_seconds
  expect record.rack.treatment.rinse_seconds == notes.rinse_seconds

  was_fully_treated = notes.wash_seconds >= 40 and notes.rinse_seconds >= 10
  expect (record.verdict is :undertreated(_)) == not was_fully_treated

  // The controller never shortchanges a rack by itself.
  expect was_fully_treated or notes.was_run_out
}

fn inspect(steps: [Step]) {
  var inspector = Inspector {}
  for step in steps { inspector.take_step(step) }

  clear_at = estimate.of(inspector.machine).clear_at
  inspector.take_step(:happen(:exit_cleared))
  inspector.take_step(:happen(:water_on))
  while not inspector.racks.is_empty() {
    expect inspector.machine.now < clear_at
    inspector.watch_one_second()
  }

  expect inspector.machine.now == clear_at and inspector.machine.conveyor.racks.is_empty()
}

test "every rule holds through any banquet, which ends when estimated" (steps: List<Step>) {
  set_time_limit(120s)
  inspect(steps)
}

// Random banquets are mostly too short to exhaust the heaters.
test "every rule holds through a long banquet of extreme racks" {
  plates: Plates = each(1, 20)
  soil_grams: SoilGrams = each(0, 50, 500)
  celsius: Celsius = each(0, 60)
  inspect(List.filled(10, Step.feed(6, plates, soil_grams, celsius)))
}
