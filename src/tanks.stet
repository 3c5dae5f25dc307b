// The four tanks, and the plumbing between them.
import ./meters { Meters }
import ./rack { Rack }
import ./tank { Tank, Zone }
import ./treatment
import ./water { Amount, Quantity, Water }

// How much water reaches a rack in a second.
const pump_ml = 400
const final_rinse_ml = 200

pub type Tanks {
  pub readonly prewash: Tank = Tank(:prewash),
  pub readonly wash: Tank = Tank(:wash),
  pub readonly power_rinse: Tank = Tank(:power_rinse),
  pub readonly final_rinse: Tank = Tank(:final_rinse),
}
  claim @prewash.zone is :prewash and @wash.zone is :wash
  claim @power_rinse.zone is :power_rinse and @final_rinse.zone is :final_rinse
  // Used water never gets into the final rinse.
  claim @final_rinse.water.soil == 0 and @final_rinse.water.detergent == 0

pub fn Tanks.new() -> Tanks { Tanks {} }

pub fn Tanks.all(self) -> [Tank; 4] { [@prewash, @wash, @power_rinse, @final_rinse] }

pub fn Tanks.contents(self) -> Water {
  var total = @prewash.water
  total.add(@wash.water)
  total.add(@power_rinse.water)
  total.add(@final_rinse.water)
  total
}

pub spec fn Tanks.amount(self, quantity: Quantity) -> Int {
  @prewash.water.amount(quantity)
    + @wash.water.amount(quantity)
    + @power_rinse.water.amount(quantity)
    + @final_rinse.water.amount(quantity)
}

pub spec fn Tanks.at(self, zone: Zone) -> Tank {
  match zone {
    :prewash => @prewash
    :wash => @wash
    :power_rinse => @power_rinse
    :final_rinse => @final_rinse
  }
}

pub spec fn Tanks.is_draining(self) -> Bool {
  @prewash.is_draining or @wash.is_draining or @power_rinse.is_draining or @final_rinse.is_draining
}

// Whether the water is good enough to count for every rack that it meets in the next second.
pub spec fn Tanks.are_ready(self) -> Bool {
  has_margin(@wash.water) and @final_rinse.water.is_as_hot_as(82)
}

spec fn has_margin(wash: Water) -> Bool {
  wash.ml >= 45_000 and wash.is_as_hot_as(61) and wash.has_detergent(1100)
}

// Sprays a rack for one second. The final rinse is used once and runs off into the tank before it,
// while the other zones pump their own water around.
pub fn Tanks.spray(edit self, zone: Zone, edit rack: Rack) {
  claim every quantity: Quantity {
    @amount(quantity) + rack.amount(quantity) == old @amount(quantity) + old rack.amount(quantity)
  }

  // The second counts toward the rack's treatment only if this zone's own water was good enough.
  claim treatment.counts_one_second(old rack.treatment, rack.treatment, zone, old @at(zone).water)

  // A zone's spray runs back into its own tank, except that the final rinse's goes to the one
  // before.
  claim every other: Zone {
    other == zone
      or (zone is :final_rinse and other is :power_rinse)
      or @at(other) == old @at(other)
  }

  // Two racks fit in the wash, and the first can't spoil the water for the second.
  claim if has_margin(old @wash.water) {
    @wash.water.is_as_hot_as(60) and @wash.water.has_detergent(1000)
  }

  match zone {
    :prewash => recirculate(edit @prewash, edit rack)
    :wash => recirculate(edit @wash, edit rack)
    :power_rinse => recirculate(edit @power_rinse, edit rack)
    :final_rinse => {
      var spray = @final_rinse.draw(final_rinse_ml)
      rack.spray(zone, edit spray)
      @power_rinse.pour(spray)
    }
  }
}

fn recirculate(edit tank: Tank, edit rack: Rack) {
  var spray = tank.draw(pump_ml)
  rack.spray(tank.zone, edit spray)
  tank.pour(spray)
}

// Detergent goes into the wash tank, and reaches the others with the overflow and on the racks.
pub fn Tanks.dose(edit self, mg: Amount, edit meters: Meters) {
  @wash.pour(Water { detergent: mg })
  meters.came_in.detergent += mg
}

// The final rinse only ever holds fresh water, so it's never dumped.
pub fn Tanks.dump_where(edit self, is_chosen: fn(Tank) -> Bool) {
  if is_chosen(@prewash) { @prewash.dump() }
  if is_chosen(@wash) { @wash.dump() }
  if is_chosen(@power_rinse) { @power_rinse.dump() }
}

// Runs the tanks for one second.
pub fn Tanks.tick(edit self, has_supply: Bool, edit meters: Meters) {
  claim every quantity: Quantity {
    @amount(quantity) - meters.balance(quantity)
      == old @amount(quantity) - old meters.balance(quantity)
  }

  // Fresh water comes in only if there's a supply, and then every tank fills unless it's draining.
  claim has_supply or meters.came_in.ml == old meters.came_in.ml
  claim if has_supply { are_filling(old self, self) }
  claim meters.came_in.detergent == old meters.came_in.detergent

  // Soil only ever moves toward the entrance.
  claim @power_rinse.water.soil <= old @power_rinse.water.soil
  claim @power_rinse.water.soil + @wash.water.soil
    <= old @power_rinse.water.soil + old @wash.water.soil

  // No dump begins here, and one that has begun goes on until its tank is empty.
  claim every zone: Zone {
    @at(zone).dumps == old @at(zone).dumps
      and @at(zone).is_draining == (old @at(zone).is_draining and @at(zone).water.ml > 0)
  }

  @overflow(edit meters)
  @final_rinse.tick(has_supply, edit meters)
  @power_rinse.tick(has_supply, edit meters)
  @wash.tick(has_supply, edit meters)
  @prewash.tick(has_supply, edit meters)
}

pub spec fn are_filling(before: Tanks, after: Tanks) -> Bool {
  every zone: Zone {
    before.at(zone).is_draining
      or after.at(zone).water.ml >= min(before.at(zone).water.ml + 1000, zone.full_ml)
  }
}

// Each tank overflows into the dirtier one before it, and the first overflows into the drain.
fn Tanks.overflow(edit self, edit meters: Meters) {
  // An overflow never carries soil toward the exit.
  claim @power_rinse.water.soil <= old @power_rinse.water.soil
  claim @power_rinse.water.soil + @wash.water.soil
    <= old @power_rinse.water.soil + old @wash.water.soil

  // What a tank can't hold goes into the next one, and skips none on its way to the drain.
  spec from_power_rinse = max(old @power_rinse.water.ml - 40_000, 0)
  spec from_wash = max(old @wash.water.ml + from_power_rinse - 60_000, 0)
  claim @power_rinse.water.ml == old @power_rinse.water.ml - from_power_rinse
  claim @wash.water.ml == old @wash.water.ml + from_power_rinse - from_wash
  claim @prewash.water.ml == min(old @prewash.water.ml + from_wash, 40_000)
  claim @final_rinse == old @final_rinse

  @wash.pour(@power_rinse.spill())
  @prewash.pour(@wash.spill())
  meters.went_out.add(@prewash.spill())
}
