// One tank, with its heater and its valves. Only this module can change a tank's water, so no other
// code can get around the heater's cutoff.
import ./meters { Meters }
import ./water { Amount, Quantity, Water, degree }

// The tunnel's zones, in the order that a rack meets them. Each ends `end_mm` from the entrance,
// and has a tank of its own. A heater is covered at `low_ml`, and its thermostat aims for
// `setpoint`.
pub table Zone | end_mm: Int | full_ml: Amount | low_ml: Amount | watts: Amount | setpoint: Amount {
  prewash      | 600         | 40_000          | 20_000         | 3_000         | 40 * degree
  wash         | 1600        | 60_000          | 30_000         | 9_000         | 66 * degree
  power_rinse  | 2100        | 40_000          | 20_000         | 6_000         | 74 * degree
  final_rinse  | 2350        | 20_000          | 10_000         | 24_000        | 86 * degree
}

const supply_temperature = 60 * degree
const room_temperature = 20 * degree
const fill_ml_per_second = 1000
const drain_ml_per_second = 2000
const millicalories_per_joule = 239

// Each second, a tank loses this fraction of the heat that it has above room temperature.
const cooling_divisor = 10_000

pub type Tank {
  pub readonly zone: Zone,
  pub readonly water: Water,
  pub readonly is_heating: Bool = false,
  pub readonly is_draining: Bool = false,
  pub readonly dumps: Int = 0,
}
  // A heater is never on in a tank whose water is too low.
  claim if @is_heating { @water.ml >= @zone.low_ml }
  claim if @is_heating { @is_half_full() }

// The claims go by this as well as the low mark, so that a slip in the table can't lower the mark.
pub spec fn Tank.is_half_full(self) -> Bool { 2 * @water.ml >= @zone.full_ml }

// A tank starts full and hot, as it would be when a banquet is about to end.
pub fn Tank.new(zone: Zone) -> Tank {
  Tank { zone, water: water.fresh(zone.full_ml, zone.setpoint) }
}

pub fn Tank.is_low(self) -> Bool {
  claim result == not @is_half_full()

  @water.ml < @zone.low_ml
}

// Takes out up to `ml`. Like a float switch, this cuts the heater as soon as the water is too low.
pub fn Tank.draw(edit self, ml: Amount) -> Water {
  drawn = @water.draw(ml)
  if @water.ml < @zone.low_ml { @is_heating = false }
  drawn
}

pub fn Tank.pour(edit self, poured: Water) { @water.add(poured) }

// Takes out whatever is above the overflow.
pub fn Tank.spill(edit self) -> Water { @draw(max(@water.ml - @zone.full_ml, 0)) }

// Opens the drain, which closes again once the tank is empty. The tank then refills.
pub fn Tank.dump(edit self) {
  if not @is_draining { @dumps += 1 }
  @is_draining = true
}

// Runs the tank for one second.
pub fn Tank.tick(edit self, has_supply: Bool, edit meters: Meters) {
  claim every quantity: Quantity {
    @water.amount(quantity) - meters.balance(quantity)
      == old @water.amount(quantity) - old meters.balance(quantity)
  }

  // The only heat that reaches a tank under half full is what its fresh water brings, at 60 °C.
  claim if not @is_half_full() {
    @water.heat - old @water.heat <= 60_000 * max(@water.ml - old @water.ml, 0)
  }

  // Only the water that goes into the tank is metered in, and there's none without a supply.
  claim meters.came_in.ml - old meters.came_in.ml == max(@water.ml - old @water.ml, 0)
  claim has_supply or @water.ml <= old @water.ml
  claim meters.came_in.detergent == old meters.came_in.detergent

  // With a supply, a tank that isn't being drained fills at a liter a second.
  claim if has_supply and not old @is_draining {
    @water.ml >= min(old @water.ml + 1000, @zone.full_ml)
  }

  if @is_draining { @drain(edit meters) } else if has_supply { @top_up(edit meters) }
  @cool(edit meters)
  @heat(edit meters)
}

fn Tank.drain(edit self, edit meters: Meters) {
  meters.went_out.add(@draw(drain_ml_per_second))
  @is_draining = @water.ml > 0
}

fn Tank.top_up(edit self, edit meters: Meters) {
  missing_ml = max(@zone.full_ml - @water.ml, 0)
  supplied = water.fresh(min(missing_ml, fill_ml_per_second), supply_temperature)
  @water.add(supplied)
  meters.came_in.add(supplied)
}

fn Tank.cool(edit self, edit meters: Meters) {
  lost = max(@water.heat - @water.ml * room_temperature, 0) / cooling_divisor
  @water.heat -= lost
  meters.went_out.heat += lost
}

// The heater runs for as much of the second as it takes to reach the setpoint.
fn Tank.heat(edit self, edit meters: Meters) {
  // Low water gets no heat, whatever the heater's light says.
  claim if old @water.ml < old @zone.low_ml { @water == old @water and meters == old meters }

  // Cold water that is deep enough does get heated.
  claim if not (old self).is_low() and old @water.heat < @water.ml * @zone.setpoint {
    @is_heating and @water.heat > old @water.heat
  }

  wanted = @water.ml * @zone.setpoint - @water.heat
  @is_heating = wanted > 0 and not @is_low()
  if not @is_heating { return }

  added = min(wanted, @zone.watts * millicalories_per_joule)
  @water.heat += added
  meters.came_in.heat += added
}
